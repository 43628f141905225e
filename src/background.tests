// Whole experiments on services that have helpers and files of their own, with or without a job.
import ./conclusion
import ./fake_experiment { findings_of }
import ./fake_service {
  Heartbeat, Design, FakeStage, JobHelper, KeepAlive, Reaction, steady_heartbeat,
}
import ./report
import ./work { step }

// The idle period is 50 steps, which is long enough to see each of these. A period that isn't a
// whole number of steps can drift slowly past the samples, and so be seen more rarely than that.
type Period = Int where 3 <= it <= 50
type Percent = Int where 1 <= it <= 100
type Files = Int where 0 <= it <= 2
type AnyHeartbeat { steps: Period, busy: Percent, files: Files }

fn AnyHeartbeat.built(self) -> Heartbeat {
  period = step * @steps
  Heartbeat { period, busy: period * @busy / 100, files: @files }
}

test "no heartbeat or spare helper makes a good cancel late" (
  heartbeat: AnyHeartbeat,
  job_helper: JobHelper,
  announces: Bool,
  resubmits: Bool,
) {
  design = Design { stages: [FakeStage {}], heartbeat: heartbeat.built(), job_helper, announces }
  findings = findings_of(design, resubmits: resubmits)
  expect conclusion.of(findings) == :clean and findings.restarts == 0
}

test "nor does one hide a helper or a file that outlives every cancel" (
  heartbeat: AnyHeartbeat,
  job_helper: JobHelper,
  is_file: Bool,
) {
  reaction: Reaction = if is_file { :leave_file(3s) } else { :leave_helper(3s) }
  design = Design { stages: [FakeStage { reaction }], heartbeat: heartbeat.built(), job_helper }
  for trial in findings_of(design).results[0].trials {
    expect trial.outcome is :counted(verdict) and verdict.is_late

    // All of it is seen, but for the gaps in a heartbeat that has a helper for most of the time.
    seen = if is_file { trial.abandoned.files } else { trial.abandoned.helpers }
    expect seen <= 3_000_000
    if heartbeat.busy >= 99 { expect seen >= 2_700_000 }
  }
}

test "a service that waits for each job in a helper doesn't hide the one that takes its place" {
  stage = FakeStage { activity: :waiting, reaction: :finish_job }
  design = Design { stages: [stage], idles_in_helper: true, job_helper: :fresh, hangs_up: true }
  expect findings_of(design).results[0].verdict() == :at_end
}

test "a heartbeat that's about as slow as --idle can be measured" {
  heartbeat = Heartbeat { period: each(793ms, 970ms, 1s), busy: each(230ms, 640ms, 790ms) }
  design = Design { stages: [FakeStage {}], heartbeat, job_helper: :fresh, announces: false }
  expect conclusion.of(findings_of(design)) == :clean
}

test "a heartbeat whose gaps only some samples fall in doesn't hide a spare helper" {
  period = each(70ms, 503ms)
  design = Design {
    stages: [FakeStage { reaction: :leave_helper(3s) }],
    heartbeat: Heartbeat { period, busy: period - each(1ms, 10ms) },
    job_helper: :spare,
  }

  expect findings_of(design).results[0].trials.all(each => each.outcome == :counted(:at_end))
}

const three_stages: List<FakeStage> = [FakeStage {}, FakeStage {}, FakeStage {}]

test "a connection that closes 5 s after each 3 s job began isn't blamed on the cancel" {
  findings =
    findings_of(Design { stages: three_stages, keep_alive: KeepAlive { files: 1, time: 5s } })
  expect findings.results.all(result => result.verdict() == :prompt)
  expect findings.results.all(result => result.trials.all(each => each.abandoned.files == 0))
  expect conclusion.of(findings) == :clean
  expect report.text(findings)
    .contains("complete job          3.00s      3.00s      0 B    0.00s  3.00s")
}

// The connections close from 0.3 s to 3 s after a 3 s job's end.
type Tenths = Int where 33 <= it <= 60
type Connections = Int where 1 <= it <= 3
type AnyKeepAlive { files: Connections, tenths: Tenths }

fn AnyKeepAlive.built(self) -> KeepAlive { KeepAlive { files: @files, time: @tenths * 100ms } }

test "no connections that outlast every job make a good cancel late" (
  keep_alive: AnyKeepAlive,
  heartbeat: AnyHeartbeat?,
  has_cleanup: Bool,
  resubmits: Bool,
) {
  design = Design {
    stages: three_stages,
    keep_alive: keep_alive.built(),
    heartbeat: heartbeat?.built(),
    cleanup: if has_cleanup { 160ms } else { 0s },
    cleanup_has_file: true,
  }

  findings = findings_of(design, resubmits: resubmits)
  expect conclusion.of(findings) == :clean and findings.restarts == 0
}

test "nor do they hide one more file, a helper, or themselves if they're held for longer" (
  keep_alive: AnyKeepAlive,
) {
  usual = keep_alive.built()
  (reaction, longer) = each<(Reaction, Duration)>(
    (:leave_file(1500ms), 0s),
    (:leave_helper(1500ms), 0s),
    (:stop, 1500ms),
  )
  design = Design {
    stages: [FakeStage { reaction }] + three_stages[1..],
    keep_alive: KeepAlive { ..usual, trial_time: usual.time + longer },
  }

  for trial in findings_of(design).results[0].trials {
    expect trial.outcome is :counted(verdict) and verdict.is_late
    expect 1_480_000 <= trial.abandoned.files + trial.abandoned.helpers <= 1_500_000
  }
}

test "a connection that closes between two of a heartbeat's helpers is kept too" {
  design = Design {
    stages: three_stages[..2],
    announces: false,
    heartbeat: Heartbeat { period: 440ms, busy: 172ms, files: 2 },
    keep_alive: KeepAlive { files: 2, time: 2400ms },
  }

  expect conclusion.of(findings_of(design)) == :clean
}

test "a stage that only waits, holding a connection, does too little to tell" {
  waiting = FakeStage { activity: :waiting, reaction: each(Reaction.stop, :finish_stage) }
  design = Design { stages: [FakeStage {}, waiting], keep_alive: KeepAlive { files: 1, time: 3s } }
  findings = findings_of(design)
  expect findings.results[1].verdict() == :too_quiet and conclusion.of(findings) == :clean
}

test "a cleanup's file isn't abandoned work, even after a job that's much slower" {
  design = Design {
    stages: [FakeStage { trial_length: 5s }, FakeStage { activity: :writing, length: 3s }],
    cleanup: 600ms,
    cleanup_has_file: true,
  }

  trials = findings_of(design).results[1].trials
  expect trials.all(each => each.outcome == :counted(:prompt) and each.abandoned.files == 0)
}

test "a loop that's slower than --idle doesn't hide a helper" {
  period = 100ms * each(11..=60)
  design = Design {
    stages: [FakeStage { reaction: :leave_helper(3s) }],
    heartbeat: Heartbeat { period, busy: period, files: 1 },
  }

  expect conclusion.of(findings_of(design)) == :wasteful
}

test "a loop that's a little slower than --idle doesn't make a good cancel late" {
  period = 20ms * each(51..=75)
  design = Design { stages: three_stages, heartbeat: Heartbeat { period, busy: period, files: 1 } }
  expect conclusion.of(findings_of(design)) == :clean
}

test "a cleanup's file doesn't hide the socket of a stage that only waits" {
  query = FakeStage { activity: :waiting, length: 2s, reaction: :finish_stage }
  design = Design {
    stages: [query, FakeStage {}],
    has_socket: true,
    cleanup: each(100ms, 220ms, 300ms),
    cleanup_has_file: true,
    reuses_descriptor: each(false, true),
  }

  findings = findings_of(design)
  expect findings.results.map(result => result.verdict()) == [:at_boundary, :prompt]
  expect findings.results[0].trials[0].abandoned.files == 1_580_000
  expect conclusion.of(findings) == :wasteful

  good = findings_of(Design { ..design, stages: [FakeStage { ..query, reaction: :stop }] })
  expect good.results[0].verdict() == :prompt and conclusion.of(good) == :clean
}

type Steps = Int where 1 <= it <= 75
type Delay = Int where 0 <= it <= 15
type AnyCleanup { steps: Steps, delay: Delay, is_announced: Bool, reuses_descriptor: Bool }

// Each job holds a socket, and its cleanup then opens a file.
fn AnyCleanup.after(self, take stages: List<FakeStage>) -> Design {
  Design {
    stages,
    has_socket: true,
    cleanup: step * @steps,
    cleanup_delay: step * @delay,
    cleanup_has_file: true,
    reuses_descriptor: @reuses_descriptor,
    replies_after_cleanup: @is_announced,
  }
}

fn expect_wait_is_seen(cleanup: AnyCleanup, keep_alive: AnyKeepAlive?) {
  query = FakeStage { activity: :waiting, length: 3s, reaction: :finish_stage }
  design = Design { ..cleanup.after([query]), keep_alive: keep_alive?.built() else KeepAlive {} }
  findings = findings_of(design)
  expect findings.calibration.kept.files == design.keep_alive.files

  // The very end of the warm-up job's connection can pass for idling. Otherwise this is 0.
  idle = findings.calibration.baseline.idle
  idling = idle.chore.files + idle.rate.files * (design.keep_alive.time / step)

  // Near its end, the wait may fit in that and the quarter that a long cleanup has to spare.
  trials = findings.results[0].trials
  expect trials[0].outcome == :counted(:at_end)
  expect trials[1].outcome == :counted(:at_end)
    or (idling > 0 and trials[1].outcome == :counted(:too_quiet))

  for trial in trials {
    // The socket closes as the job ends, which may be just before a sample.
    times = trial.timeline else panic("it was canceled")
    ended = times.cleanup_began else times.announced?.ended else panic("the job ended")
    waited = step * (ended - times.returned)
    expect (waited - step).micros() - idling <= trial.abandoned.files <= waited.micros()
  }
}

test "whatever a cleanup opens, all of the time for which a canceled job waits on is seen" (
  cleanup: AnyCleanup,
  keep_alive: AnyKeepAlive?,
) {
  expect_wait_is_seen(cleanup, keep_alive)
}

test "so it is if a connection outlasts a late cleanup, or passes for idling" {
  (steps, delay, is_announced, tenths) =
    each((1, 2, false, 33), (63, 8, true, 55), (73, 13, true, 58))
  cleanup = AnyCleanup { steps, delay, is_announced, reuses_descriptor: false }
  expect_wait_is_seen(cleanup, AnyKeepAlive { files: 1, tenths })
}

test "nor does it make a good cancel late, however many connections close during it" (
  cleanup: AnyCleanup,
  files: Connections?,
  first: Tenths,
  third: Tenths,
) {
  design = Design {
    ..cleanup.after([FakeStage { activity: :waiting, length: 3s }]),
    keep_alive: KeepAlive {
      files: files else 0,
      time: min(first, third) * 100ms,
      stagger: (third - first).abs() * 50ms,
    },
  }

  // Near its end, the wait may fit in the quarter that a long cleanup has to spare.
  trials = findings_of(design).results[0].trials
  expect trials[0].outcome == :counted(:prompt)
  expect trials[1].outcome is :counted(:prompt | :too_quiet)
  expect trials.all(each => each.abandoned.files == 0)
}

// The connection may be briefer than --idle, as a heartbeat's files are.
type Brief = Int where 40 <= it <= 60

test "beside a heartbeat's files and a cleanup's, just the connections are kept" (
  cleanup: AnyCleanup,
  period: Period,
  connection_steps: Brief?,
) {
  design = Design {
    ..cleanup.after([FakeStage { length: 500ms }]),
    heartbeat: Heartbeat { period: step * period, busy: step * period, files: 1 },
    keep_alive: connection_steps.map(steps => KeepAlive { files: 1, time: step * steps })
      else KeepAlive {},
  }

  expect findings_of(design).calibration.kept.files == design.keep_alive.files
}

test "a loop's file isn't taken for a connection or a cleanup's file that lasts as long" {
  cleanup = AnyCleanup { steps: 40, delay: 1, is_announced: false, reuses_descriptor: false }
  design = Design {
    ..cleanup.after([FakeStage { length: 500ms }]),
    heartbeat: Heartbeat { period: 800ms, busy: 800ms, files: 1 },
    keep_alive: KeepAlive { files: each(0, 1), time: 820ms },
  }

  expect findings_of(design).calibration.kept.files == design.keep_alive.files
}

test "a cleanup's file that's only measured in a heartbeat's pauses isn't blamed on a cancel" {
  (steps, delay, heartbeat) = each(
    (15, 8, AnyHeartbeat { steps: 35, busy: 46, files: 1 }),
    (14, 10, AnyHeartbeat { steps: 35, busy: 50, files: 2 }),
  )
  cleanup = AnyCleanup { steps, delay, is_announced: false, reuses_descriptor: false }
  design = Design { ..cleanup.after(three_stages), heartbeat: heartbeat.built() }
  expect conclusion.of(findings_of(design)) == :clean
}

test "no heartbeat lets a cleanup's file make a good cancel late" (
  cleanup: AnyCleanup,
  keep_alive: AnyKeepAlive?,
  heartbeat: AnyHeartbeat,
) {
  design = Design {
    ..cleanup.after(three_stages),
    keep_alive: keep_alive?.built() else KeepAlive {},
    heartbeat: heartbeat.built(),
  }

  expect conclusion.of(findings_of(design)) == :clean
}

test "all of a cleanup's file is allowed for, wherever it falls in a heartbeat" (
  cleanup: AnyCleanup,
  heartbeat: AnyHeartbeat,
) {
  design = Design { ..cleanup.after([FakeStage {}]), heartbeat: heartbeat.built() }
  baseline = findings_of(design).calibration.baseline

  // Its first step may be counted as the job's. A heartbeat that's a chore has a rate.
  idling = baseline.idle.rate.files * cleanup.steps
  expect baseline.cleanup.files >= (design.cleanup - step).micros() - idling
}

test "a measured job that's too brief to keep its connection doesn't make a good cancel late" {
  design = Design {
    stages: three_stages,
    keep_alive: KeepAlive { files: 1, time: 3300ms },
    cached_job: each(2, 3),
  }

  findings = findings_of(design)
  expect findings.calibration.kept.files == 0 and conclusion.of(findings) == :clean
}

test "a helper that was started ahead of its job is seen to outlive the cancel" {
  design = Design { stages: [FakeStage { reaction: :leave_helper(2500ms) }], job_helper: :spare }
  result = findings_of(design).results[0]
  expect result.verdict() == :at_end
  expect result.trials.all(each => each.abandoned.helpers == 2_480_000)
}

test "a loop that keeps starting helpers doesn't hide one that a cancel leaves running" {
  design = Design {
    stages: [FakeStage { reaction: :leave_helper(3s) }],
    heartbeat: steady_heartbeat,
  }

  result = findings_of(design).results[0]
  expect result.verdict() == :at_end
  expect result.trials.all(each => each.abandoned.helpers == 2_980_000)
}
