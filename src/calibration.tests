import ./fake_service { Design, FakeService, FakeStage, usual_settings }
import ./target { Jobs, Service }
import ./work { Work }

const plain = Design { stages: [FakeStage { name: "parse" }, FakeStage { name: "layout" }] }

fn calibrate(design: Design, is_starting: Bool = false) -> Calibration {
  with Service, Jobs = FakeService.new(design) { measure(usual_settings, is_starting) }
}

test "complete jobs are measured, with their marks" {
  result = calibrate(plain)
  expect result.jobs.size == 2 and result.typical_length() == 100
  expect result.jobs[0].marks.map(mark => "{mark.name} {mark.at}") == ["parse 1", "layout 50"]
  expect result.baseline.idle.rate == Work {} and result.baseline.cleanup == Work {}
}

test "cleanup is measured even after a lull, and isn't taken for idling" {
  baseline = calibrate(Design { ..plain, cleanup: 300ms, cleanup_delay: each(0s, 1.5s) }).baseline
  expect baseline.cleanup == Work { cpu: 300_000, written: 300_000 }
  expect baseline.idle.rate == Work {}
}

test "all of a cleanup is measured, wherever in a step the job ends" {
  cleanup = each(3ms, 30ms)
  design = Design {
    stages: [FakeStage { length: 1s + each(0..20) * 1ms }],
    cleanup,
    replies_after_cleanup: each(false, true),
  }

  // The fake writes a byte in each microsecond.
  expect calibrate(design).baseline.cleanup.written == cleanup.micros()
}

test "a long, steady cleanup isn't taken for idling either" {
  baseline = calibrate(Design { ..plain, cleanup: 2.5s }).baseline
  expect baseline.idle.rate == Work {} and baseline.cleanup.cpu == 2_500_000
}

test "nor is it if the service was just as busy while it started" {
  design = Design { ..plain, cleanup: 2.5s, startup: 1s, is_startup_busy: true }
  expect calibrate(design, is_starting: true).baseline.idle.rate == Work {}
}

test "the idle rate is the service's own, whatever it does to start and to clean up" {
  bare = Design { ..plain, has_idle_load: each(false, true) }
  design = Design {
    ..bare,
    cleanup: each(0s, 700ms, 2s, 2.9s),
    startup: each(300ms, 1s, 3s),
    is_startup_busy: true,
  }

  // The idle load is a twentieth of a processor, and the rate has some room to spare.
  expect calibrate(design, is_starting: true).baseline.idle.rate.cpu
    <= if bare.has_idle_load { 1250 } else { 0 }
}

test "a service that won't be idle within the time allowed is refused" {
  expect calibrate(Design { ..plain, cleanup: 4.5s }) fails Trouble.other(
    "the service's load isn't steady when it has no job. "
      + "Keep other traffic away from it, or raise --idle or --settle"
  )
}

test "a job ends where it announces its cleanup" {
  result = calibrate(Design { ..plain, cleanup: 300ms, replies_after_cleanup: true })
  expect result.typical_length() == 100 and result.baseline.cleanup.cpu == 300_000
}

test "a file that every job leaves open is usual" {
  expect calibrate(Design { ..plain, always_leaks_file: true }).baseline.usual_gain
    == Counts { files: 1 }
}

test "only a service that has just been started is waited for, and not forever" {
  expect calibrate(Design { ..plain, startup: 2s }, is_starting: true).jobs.size == 2
  refused = Trouble.other("the submit command exited with 7")
  expect calibrate(Design { ..plain, startup: 2s }) fails refused
  expect calibrate(Design { ..plain, startup: 1m }, is_starting: true) fails refused
}

test "a submit command that doesn't wait for its job is refused" {
  message = {
    _ = calibrate(Design { stages: [FakeStage { length: 30ms }] })
    ""
  } catch e {
    e.message()
  }

  expect message.starts_with("a job took only 40ms")
}

test "however little patience there is, the first job's cleanup gets a period to pass in" {
  with Service, Jobs = FakeService.new(Design { ..plain, cleanup: 100ms }) {
    expect measure(Settings { ..usual_settings, patience: 5 }, false).baseline.idle.rate == Work {}
  }
}
