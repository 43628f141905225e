import ./fake_service { Design, FakeService, FakeStage, usual_settings }
import ./target { Service }

// A job takes 50 steps, and is stuck after 250.
const plain = Design { stages: [FakeStage {}] }

fn usual_of(design: Design) -> Usual {
  var service = FakeService.new(design)
  usual = with Service, Jobs = edit service {
    measure(calibration.measure(usual_settings, false), usual_settings)
  }

  expect service.submits_while_unsettled == 0
  usual
}

fn usual_time(design: Design) -> Int { usual_of(design).time }

test usual_time {
  plain                                        => 50
  Design { ..plain, after_job: :waits(600ms) } => 80
  Design { ..plain, cleanup: 400ms }           => 70
  Design { ..plain, cleanup: 400ms, replies_after_cleanup: true } => 70
  Design { ..plain, cleanup: 400ms, has_spare_worker: true } => 50
  Design { ..plain, cleanup: 100ms, cleanup_delay: 1s } => 105
  Design { stages: [FakeStage { trial_length: 600ms }] } => 50
  Design { ..plain, after_job: :waits(4s) }    => 250
}

test "a pair may leave more than a job does" {
  expect usual_of(Design { ..plain, always_leaks_file: true }).gain == Counts { files: 2 }
  expect usual_of(Design { ..plain, after_job: :leaks_file }).gain == Counts { files: 1 }
}

fn trouble_with(design: Design) -> Text {
  _ = usual_of(design) catch e { return e.message() }
  "none"
}

test trouble_with {
  Design { ..plain, fails_from_job: 5 }                         =>
    "the first job of a pair failed: its submit command exited with 7"
  Design { ..plain, after_job: :is_refused }                    =>
    "the second job of a pair failed: its submit command exited with 9"
  Design { ..plain, hangs_at_job: 5 }                           => "the first job of a pair got stuck"
  Design { ..plain, after_job: :hangs }                         => "the second job of a pair got stuck"
  Design { ..plain, after_job: :waits(4020ms) }                 => "the second job of a pair got stuck"
  Design { ..plain, after_job: :crashes }                       => "the service exited"
  Design { ..plain, trial_cleanup: 1h, has_spare_worker: true } =>
    "the service is still busy long after a pair of jobs. Try a longer --settle"
}

test "a first job that announces its cleanup still has to exit" {
  design = Design {
    ..plain,
    trial_cleanup: 1h,
    replies_after_cleanup: true,
    has_spare_worker: true,
  }

  expect trouble_with(design) == "the first job of a pair got stuck"
}
