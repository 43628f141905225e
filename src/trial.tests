import ./fake_service { Design, FakeService, FakeStage, Reaction, usual_settings }
import ./outcome { worst }
import ./verdict { Verdict }

// Cancels 200 ms into the first stage.
fn first_trial(design: Design) -> Trial {
  with Service, Jobs = FakeService.new(design) {
    measured = calibration.measure(usual_settings, false)
    run(stages.of(measured.jobs, measured.baseline.idle, 10)[0], 10, measured, usual_settings)
  }
}

// The job has three stages of a second each.
fn trial_of(reaction: Reaction, extras: Design = Design { stages: [] }) -> Trial {
  first_trial(Design { ..extras, stages: [FakeStage { reaction }, FakeStage {}, FakeStage {}] })
}

fn verdict_of(reaction: Reaction) -> Verdict? { worst([trial_of(reaction).outcome]) }

test verdict_of {
  :stop               => :prompt
  :stop_after(100ms)  => :prompt
  :stop_after(400ms)  => :within_stage
  :finish_stage       => :at_boundary
  :stop_after(1600ms) => :past_boundary
  :finish_job         => :at_end
  :spin               => :never_stops
  :crash              => :kills_service
  :refuse             => none
}

test "a job that passes through a stage that only waits hasn't stopped at its boundary" {
  built = [
    FakeStage { reaction: :stop_after(1790ms) },
    FakeStage { activity: :waiting },
    FakeStage {},
  ]

  expect first_trial(Design { stages: built }).outcome == :counted(:past_boundary)
}

test "a slower job that ends by waiting is watched until it reports success" {
  waiting = FakeStage { activity: :waiting, length: 8s, trial_length: 10s }
  design = Design {
    stages: [FakeStage { reaction: :finish_job }, waiting],
    announces: each(true, false),
    cleanup: each(0s, 300ms),
  }

  trial = first_trial(design)
  expect trial.outcome == :counted(:at_end) and trial.timeline?.completed is not none
  expect trial.is_settled
}

fn outcome_of_skipping(names: List<Text>, skipped: Size) -> Outcome<Verdict> {
  var built = names.map(name => FakeStage { name, reaction: :finish_job })
  built[skipped].trial_length = 0s
  first_trial(Design { stages: built }).outcome
}

// The job reports success, but one of its stages is left out.
test outcome_of_skipping {
  ["parse", "images", "save"], 1 => :counted(:at_end)
  ["parse", "images", "save"], 2 => :excluded(:completed_early)
  ["parse", "page", "page"], 2   => :excluded(:completed_early)
}

test "the abandoned work is the rest of the stage, without the cleanup" {
  trial = trial_of(:finish_stage, Design { stages: [], cleanup: each(0s, 300ms) })
  expect trial.abandoned == Work { cpu: 760_000 } and trial.is_settled
}

test "cleanup alone is never abandoned work, however long or late it is" {
  extras = Design {
    stages: [],
    cleanup: each(100ms, 500ms),
    cleanup_delay: each(0s, 2s),
    replies_after_cleanup: each(false, true),
  }

  trial = trial_of(:stop, extras)
  expect trial.outcome == :counted(:prompt) and trial.abandoned == Work {} and trial.is_settled
}

test "a cleanup that's over within a step of the job's end isn't abandoned work" {
  built = [FakeStage { reaction: :finish_stage }, FakeStage { length: 1005ms }]
  expect first_trial(Design { stages: built, cleanup: 10ms }).abandoned.written == 0
}

test "a leaked file is named, and leaves the service unsettled" {
  trial = trial_of(:leak_file, Design { stages: [], always_leaks_file: each(false, true) })
  expect trial.outcome == :counted(:prompt) and not trial.is_settled
  expect trial.left == Counts { files: 1 } and trial.left_names.has("/tmp/draft")
}

test "a file that a complete job leaves too isn't blamed on the cancel" {
  trial = trial_of(:stop, Design { stages: [], always_leaks_file: true })
  expect trial.left == Counts {} and trial.left_names.is_empty() and trial.is_settled
}

test "a busy or dead service isn't settled" {
  expect not trial_of(each(Reaction.spin, :crash)).is_settled
}

test "a job that finishes first is excluded, even if its reply is slow" {
  fast = FakeStage { trial_length: 100ms }
  trial = first_trial(Design { stages: [fast], announces: false, reply_delay: each(0s, 150ms) })
  expect trial.outcome is :excluded(:finished_first | :completed_quietly) and trial.is_settled
}

test "a job that begins its cleanup before the cancel returns is excluded, however long that takes" {
  design = Design {
    stages: [FakeStage { trial_length: 230ms, reaction: :finish_job }],
    cleanup: 100ms,
    trial_cleanup: each(2s, 600ms, 100ms),
    replies_after_cleanup: true,
  }

  expect first_trial(design).outcome == :excluded(:finished_first)
}

test "a cancel that lands in another stage is excluded" {
  fast = FakeStage { trial_length: 100ms }
  expect first_trial(Design { stages: [fast, fast, fast] }).outcome == :excluded(:missed_stage)
}
