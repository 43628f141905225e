// Whole experiments with `--resubmit`.
import ./fake_experiment { findings_of, resubmitted }
import ./fake_service { Design, FakeStage, Fate, Reaction, Sequel, renderer }
import ./findings { StageResult }

test "each stage that's long enough gets its resubmit trials, at the same points, after all others" {
  built = [FakeStage {}, FakeStage { length: 60ms }, FakeStage { reaction: :finish_stage }]
  findings = findings_of(Design { stages: built }, resubmits: true)
  expect resubmitted(findings) == ["not_delayed and not_delayed", "", "delayed and delayed"]
  expect findings.results.flat_map(result => result.resubmissions.map(each => each.number))
    == [5, 6, 7, 8]
  for result in findings.results {
    expect result.resubmissions.map(each => each.sent)
      == result.trials.map(each => each.timeline?.sent)
  }
}

test "both parts of a stage that was divided get resubmit trials" {
  alike = [1200ms, 1600ms].map(length => FakeStage { length, reaction: :finish_stage })
  findings = findings_of(Design { stages: alike, announces: false }, 3, resubmits: true)
  expect findings.results.map(result => result.resubmissions.size) == [3, 3]
}

test "whatever becomes of the second jobs, the ordinary trials find the same" {
  design = Design {
    stages: renderer,
    cleanup: 200ms,
    after_cancel: each(Fate.all).sequel,
    has_spare_worker: each(false, true),
  }

  with_second = findings_of(design, trials: 1, resubmits: true)
  without = findings_of(design, trials: 1)
  expect with_second.calibration == without.calibration
  expect with_second.results.map(result => StageResult { ..result, resubmissions: [] })
    == without.results
}

fn restarts_for(reaction: Reaction, after_cancel: Sequel) -> Int {
  findings_of(Design { stages: [FakeStage { reaction }], after_cancel }, resubmits: true).restarts
}

// There are two trials of each kind, and no restart follows the last.
test restarts_for {
  :stop, :is_refused => 0
  :stop, :hangs      => 1
  :stop, :crashes    => 1
  :stop, :leaks_file => 1
  :leak_file, :runs  => 3
}
