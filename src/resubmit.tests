import ./fake_service { Design, FakeService, FakeStage, Reaction, Sequel, usual_settings }
import ./target { Service }

// One job warms the service up, two are measured and two begin the pairs.
const first_trial_job = 6

// Cancels 200 ms into the first stage. If the service settles, it has to be fit for the next job.
fn first_trial(design: Design) -> Resubmission {
  var service = FakeService.new(Design { ..design, trials_from_job: first_trial_job })
  done = with Service, Jobs = edit service {
    measured = calibration.measure(usual_settings, false)
    usual = pairs.measure(measured, usual_settings)
    stage = stages.of(measured.jobs, measured.baseline.idle, 10)[0]
    result = run(stage, 10, measured, usual, usual_settings)
    if result.is_settled { _ = Watch.of_new_job(measured.baseline.idle.headcount) }
    result
  }

  expect service.submits_while_unsettled == 0
  done
}

// A job takes 100 steps, is delayed after 120 and is stuck after 350.
fn trial_of(reaction: Reaction, extras: Design = Design { stages: [] }) -> Resubmission {
  first_trial(Design { ..extras, stages: [FakeStage { reaction }, FakeStage {}] })
}

fn summary(reaction: Reaction, after_cancel: Sequel) -> (Outcome<Impact>, Int?, Bool) {
  done = trial_of(reaction, Design { stages: [], after_cancel })
  (done.outcome, done.time, done.is_settled)
}

// The outcome, the second job's time, and whether the service settled.
test summary {
  :stop, :runs          => (:counted(:not_delayed), 100, true)
  :stop, :waits(400ms)  => (:counted(:not_delayed), 120, true)
  :stop, :waits(420ms)  => (:counted(:delayed), 121, true)
  :stop, :waits(5s)     => (:counted(:delayed), 350, true)
  :stop, :waits(5020ms) => (:counted(:stuck), none, false)
  :stop, :is_refused    => (:counted(:failed), 1, true)
  :stop, :crashes       => (:counted(:kills_service), none, false)
  :stop, :leaks_file    => (:counted(:not_delayed), 100, false)
  :finish_stage, :runs  => (:counted(:delayed), 138, true)
  :finish_job, :runs    => (:counted(:delayed), 188, true)
  :jam, :runs           => (:counted(:stuck), none, false)
  :crash, :runs         => (:counted(:kills_service), none, false)
  :refuse, :hangs       => (:excluded(:cancel_failed), none, true)
}

test "a delay that also follows a complete job isn't blamed on the cancel" {
  delay = Sequel.waits(each(0s, 300ms, 2s))
  extras = Design {
    stages: [],
    after_job: delay,
    after_cancel: delay,
    cleanup: each(0s, 800ms),
    cleanup_delay: each(0s, 700ms),
    replies_after_cleanup: each(false, true),
  }

  done = trial_of(:stop, extras)
  expect done.outcome == :counted(:not_delayed) and done.is_settled
}

test "a spare worker hides abandoned work, but the service still has to settle from it" {
  spare = Design { stages: [], has_spare_worker: true, hangs_up: each(false, true) }
  slow = FakeStage { reaction: :stop_after(3s), length: 1s }
  waiting = FakeStage { activity: :waiting, reaction: :finish_job }
  done = first_trial(Design { ..spare, stages: [each(slow, waiting), FakeStage {}] })
  expect done.outcome == :counted(:not_delayed) and done.time == 100 and done.is_settled
  expect not trial_of(:spin, spare).is_settled
}

test "the second job doesn't wait for the first submit, which may be slow or never answered" {
  extras = each(
    Design { stages: [], answers_canceled: false },
    Design { stages: [], reply_delay: 1s, replies_after_cleanup: true },
  )

  done = trial_of(:stop, extras)
  expect done.outcome == :counted(:not_delayed) and done.time == 100 and done.is_settled
}

test "the service may gain as much as a pair left, and no more" {
  leaky = Design { stages: [], always_leaks_file: true }
  expect trial_of(:stop, leaky).is_settled
  expect not trial_of(:stop, Design { ..leaky, after_cancel: :leaks_file }).is_settled
}

test "a first job that finishes first never counts, even if its reply is slow" {
  design = Design {
    stages: [FakeStage { trial_length: each(100ms, 210ms), reaction: :finish_job }],
    reply_delay: each(0s, 150ms),
    after_cancel: :is_refused,
  }

  expect first_trial(design).outcome is :excluded(:finished_first | :completed_soon)
}

fn outcome_of(extras: Design) -> Outcome<Impact> { trial_of(:stop, extras).outcome }

test outcome_of {
  Design { stages: [], fails_from_job: first_trial_job } => :excluded(:job_failed)
  Design { stages: [], hangs_at_job: first_trial_job }   => :excluded(:stuck)
}

test "a first job that's over before its point is excluded" {
  fast = FakeStage { trial_length: 100ms }
  expect first_trial(Design { stages: [fast, fast] }).outcome == :excluded(:finished_first)
}

test "a second job that's stuck calls for a restart, even if its trial is excluded" {
  built = [FakeStage { trial_length: 100ms }, FakeStage {}]
  done = first_trial(Design { stages: built, after_cancel: :hangs })
  expect done.outcome == :excluded(:missed_stage) and done.is_second_stuck and not done.is_settled
}
