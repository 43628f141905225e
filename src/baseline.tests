const nothing = Work {}
const computing = Work { cpu: 20_000 }

fn times(count: Size, each: Work) -> List<Work> { List.filled(count, each) }

fn quiet_idle() -> Idle { Idle.of(times(100, nothing)) }

fn with_cleanup(steps: List<Work>) -> Baseline { Baseline.of(quiet_idle(), [Aftermath { steps }]) }

// Writes 4 KB in one step of every 30.
fn heartbeat(count: Size, phase: Size) -> List<Work> {
  List.filled_by(count, at => Work { written: if (at + phase) % 30 == 0 { 4096 } else { 0 } })
}

test "a periodic chore is idling, at any phase and for however long" {
  expect Idle.of(heartbeat(100, each(0..30))).explains(heartbeat(3000, each(0, 7, 29)))
}

test "a burst beyond the usual chores isn't idling" {
  idle = Idle.of(heartbeat(100, 0))
  expect not idle.explains(heartbeat(100, 0) + [Work { written: 8192 }] + heartbeat(100, 5))
}

test "cleanup is taken off the end of what follows a cancel" {
  baseline = with_cleanup(times(8, computing))
  after_cancel = times(30, computing) + times(8, computing) + times(50, nothing)
  expect baseline.abandoned(after_cancel) == Work { cpu: 600_000 }
  expect baseline.steps_to_stop(after_cancel) == 27  // The margins cost three steps.
  expect baseline.cleanup_steps == 7
}

test "cleanup isn't counted even if it comes late" {
  baseline = with_cleanup(times(8, computing))
  after_cancel = times(70, nothing) + times(8, computing)
  expect baseline.abandoned(after_cancel) == nothing and baseline.steps_to_stop(after_cancel) == 0
}

test "a chore that happens to fall in the cleanup isn't abandoned work" {
  flush = [Work { written: 9000 }] + times(19, nothing)
  baseline = Baseline.of(Idle.of(heartbeat(100, 0)), [Aftermath { steps: flush }])
  after_cancel = [Work { written: 9000 + 4096 }] + heartbeat(100, 1)
  expect baseline.abandoned(after_cancel) == nothing
}

test "a cleanup on top of idling is neither abandoned nor late, however the two line up" {
  (chore_steps, chore) = each((1, 500_000), (8, 20_000))
  (cleanup_steps, cleanup) = each((1, 20_000), (1, 900_000), (12, 20_000), (45, 3000))
  measured_phase = each(0, 10, 25)
  trial_phase = each(0..30)
  traces = [(100, 0, 0), (90, measured_phase, cleanup), (200, trial_phase, cleanup)].map(
    ((size, phase, extra)) => List.filled_by(size, at => {
      idling = if (at + phase) % 30 < chore_steps { chore } else { 0 }
      Work { written: idling + if 20 <= at < 20 + cleanup_steps { extra } else { 0 } }
    })
  )

  baseline = Baseline.of(Idle.of(traces[0]), [Aftermath { steps: traces[1] }])
  expect baseline.steps_to_stop(traces[2]) == 0
  expect baseline.abandoned(traces[2]) == nothing
}

test "nor is a cleanup that's too small to show unless it falls on a chore" {
  chore = [Work { written: 500_000 }] + times(29, nothing)
  cleanup = each(1..=15) * 1000
  baseline = Baseline.of(Idle.of(chore + chore), [Aftermath { steps: [Work { written: cleanup }] }])
  expect baseline.steps_to_stop([Work { written: 500_000 + cleanup }]) == 0
}

test "cleanup of one kind doesn't excuse work of another" {
  baseline = with_cleanup(times(50, Work { written: 4096 }))
  expect baseline.abandoned(times(10, computing)) == Work { cpu: 200_000 }
  expect baseline.steps_to_stop(times(10, computing)) == 9
}

test "the largest cleanup of each kind is allowed, whichever job it followed" {
  baseline = Baseline.of(quiet_idle(), [
    Aftermath { steps: times(9, computing), gain: Counts { files: 2 } },
    Aftermath { steps: times(3, Work { cpu: 20_000, written: 900 }), gain: Counts { helpers: 1 } },
  ])

  expect baseline.cleanup == Work { cpu: 180_000, written: 2700 }
  expect baseline.usual_gain == Counts { helpers: 1, files: 2 }
}

test "a steady load that drifts a little is still idling" {
  idle = Idle.of(times(100, Work { cpu: 10_000 }))
  expect idle.explains(times(500, Work { cpu: 10_800 }))
  expect not idle.explains(times(500, Work { cpu: 12_000 }))
}

fn is_noise(one: Work) -> Bool { quiet_idle().explains([one]) }

// The claims take these limits from the code.
test is_noise {
  Work { cpu: 30_000, written: 1024, helpers: 60_000, files: 60_000 } => true
  Work { cpu: 30_001 }     => false
  Work { written: 1025 }   => false
  Work { helpers: 60_001 } => false
  Work { files: 60_001 }   => false
}

test "the time worked leaves out waits, and the allowance for noise" {
  burst = times(2, Work { helpers: 20_000 }) + times(30, nothing)
  expect quiet_idle().working_steps(burst) == 0
  expect quiet_idle().working_steps(List.filled(10, burst).join([])) == 17
}

test "work of several kinds at once is counted once" {
  busy = Work { cpu: 80_000, written: 5000, helpers: 20_000 }
  expect quiet_idle().working_steps(times(12, busy)) == 12
}

test "a burst of work doesn't make work of the chores or the log lines around it" {
  burst = times(5, Work { written: 1_000_000 })
  chores = heartbeat(3000, each(0, 7, 29))
  expect Idle.of(heartbeat(100, 0)).working_steps(chores[..1500] + burst + chores[1500..]) == 5

  log_lines = times(25, Work { written: 20 })
  expect quiet_idle().working_steps(log_lines + burst + log_lines) == 5
}
