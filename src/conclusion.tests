import tasks
import ./fake_experiment { findings_of }
import ./fake_service { Design, FakeStage, Sequel }
import ./report

fn conclusion_of(stage: FakeStage) -> Conclusion { of(findings_of(Design { stages: [stage] })) }

test conclusion_of {
  FakeStage { reaction: :stop }       => :clean
  FakeStage { activity: :waiting }    => :incomplete
  FakeStage { reaction: :finish_job } => :wasteful
  FakeStage { reaction: :leak_file }  => :wasteful
  FakeStage { reaction: :crash }      => :wasteful
  FakeStage { reaction: :refuse }     => :incomplete
}

test "a job that gets stuck with no cancel to blame leaves the test incomplete" {
  findings = findings_of(Design { stages: [FakeStage {}], hangs_at_job: 4 })
  expect findings.results[0].verdict() == :prompt and of(findings) == :incomplete
}

test "so does a cancel after which every job fails" {
  findings = findings_of(Design { stages: [FakeStage {}], fails_from_job: 5 })
  expect of(findings) == :incomplete
  expect report.text(findings).contains("stops promptly (1 of 1 trial, 1 more excluded)\n")
  expect report.text(findings).contains("\n1 job failed before it could be canceled.")
}

test "it's enough that one measured job worked in an untested stage" {
  var findings = findings_of(Design { stages: [FakeStage {}, FakeStage { activity: :waiting }] })
  expect of(findings) == :clean

  edit job = findings.calibration.jobs[each(0, 1)]
  for edit work in job.steps[60..81] { work.written = 5000 }
  expect of(findings) == :incomplete
}

test "a job whose stages are all too short isn't called clean" {
  blink = FakeStage { length: 100ms }
  expect of(findings_of(Design { stages: [blink, blink, blink] })) == :incomplete
}

test "a run that's interrupted isn't called clean, even if every stage has stopped promptly" {
  findings = tasks.limit_waits(11500ms, () => findings_of(Design { stages: [FakeStage {}] }))
  expect findings.results.map(result => result.verdict()?.name else "none") == ["prompt"]
  expect of(findings) == :incomplete
  expect report.text(findings).contains("The trials ended early: interrupted.")
}

fn conclusion_after(after_cancel: Sequel) -> Conclusion {
  of(findings_of(Design { stages: [FakeStage {}], after_cancel }, resubmits: true))
}

test conclusion_after {
  :runs       => :clean
  :leaks_file => :clean
  :waits(2s)  => :hurts_next_job
  :is_refused => :hurts_next_job
  :hangs      => :hurts_next_job
  :crashes    => :hurts_next_job
}

test "each stage needs a resubmit trial that counts, and no job may have got stuck" {
  var findings = findings_of(Design { stages: [FakeStage {}] }, resubmits: true)
  findings.results[0].resubmissions[0].outcome = :excluded(:missed_stage)
  expect of(findings) == :clean
  expect report.text(findings).contains("isn't delayed (1 of 1 trial, 1 more excluded)\n")

  edit trials = findings.results[0].resubmissions
  match each(0..3) {
    0 => trials[1].outcome = :excluded(:cancel_failed)
    1 => trials[0].outcome = :excluded(:stuck)
    else => trials[0].is_second_stuck = true
  }

  expect of(findings) == :incomplete
}
