import tasks
import ./fake_experiment { findings_of, outline, resubmitted, run_on }
import ./fake_service { Design, FakeService, FakeStage, Reaction, usual_settings }
import ./settings { Settings }
import ./work { step }

const jamming: List<FakeStage> = [
  FakeStage { name: "parse", reaction: :jam },
  FakeStage { name: "save" },
]

test "a service that's too jammed to begin a job is restarted" {
  findings = tasks.limit_waits(2m, () => findings_of(Design { stages: jamming }))
  expect findings.trouble is none and findings.restarts == 1
  expect findings.results[0].trials[1].outcome == :excluded(:stuck)
  expect outline(findings) == "parse: jams_service, save: prompt"
}

// The stages that a jam is blamed on, where each has one trial.
fn blamed_stages(design: Design) -> List<Bool> {
  findings_of(design, trials: 1).results.map(result => result.verdict() == :jams_service)
}

test "just the cancels that jammed the service are blamed, if a job came after them" {
  reactions = List.filled_by(3, _ => each(Reaction.stop, :jam, :refuse, :leak_file, :crash))
  built = reactions.map(reaction => FakeStage { reaction, length: 500ms })

  // The job after a jam is stuck, so it's never canceled.
  first = reactions[0] is :jam
  second = reactions[1] is :jam and not first
  expect blamed_stages(Design { stages: built }) == [first, second, false]
}

fn blamed_for_hang(second: Reaction, hangs_at_job: Int) -> List<Bool> {
  blamed_stages(Design {
    stages: [FakeStage {}, FakeStage { reaction: second }, FakeStage {}],
    hangs_at_job,
  })
}

// The service hangs by itself. Job 4 is the first trial's, and a restart takes one to warm up.
test blamed_for_hang {
  :stop, 4         => [false, false, false]
  :stop, 5         => [true, false, false]
  :finish_stage, 6 => [false, true, false]
  :refuse, 6       => [false, false, false]
  :leak_file, 7    => [false, false, false]
  :crash, 7        => [false, false, false]
}

test "a jam is blamed on the trial just before it, even if the stage is divided in between" {
  alike = [1200ms, 1600ms, 1400ms].map(length => FakeStage { length, reaction: :finish_stage })
  hangs_at_job = each(5..=14)
  var service = FakeService.new(Design { stages: alike, announces: false, hangs_at_job })
  findings = run_on(edit service, Settings { ..usual_settings, trials: 3 })
  blamed = findings.results
    .flat_map(result => result.trials)
    .filter(each => each.outcome is :counted(:jams_service))

  expect blamed.filter_map(each => each.timeline?.sent)
    == [service.cancels[hangs_at_job - 5] / step]
}

test "the trials end if a restart doesn't clear the jam" {
  design = Design { stages: jamming, jam_survives_restart: true }
  expect tasks.limit_waits(2m, () => findings_of(design)).trouble
    == :other("the service couldn't finish a job, even after a restart")
}

test "a job that a jammed service never began isn't said to stop promptly" {
  built = [FakeStage { reaction: :jam }, FakeStage { activity: :writing, reaction: :finish_job }]
  expect outline(findings_of(Design { stages: built, announces: false }))
    == "computing: jams_service, writing: at_end"
}

fn after_hang(hangs_at_job: Int) -> (Text, List<Text>) {
  design = Design { stages: [FakeStage { name: "a" }, FakeStage { name: "b" }], hangs_at_job }
  findings = findings_of(design, trials: 1, resubmits: true)
  (outline(findings), resubmitted(findings))
}

// Jobs 6 and 7 are the ordinary trials', and 8 and 9 are the resubmit trials' first jobs.
test after_hang {
  8 => ("a: prompt, b: jams_service", ["excluded as stuck", "not_delayed"])
  9 => ("a: prompt, b: prompt", ["not_delayed", "excluded as stuck"])
}

test "a jam is blamed on the trial that was run before it, though its stage comes later" {
  built = [FakeStage { name: "parse" }, FakeStage { name: "save", reaction: :jam }]
  expect outline(findings_of(Design { stages: built }, 1, chosen: ["save", "parse"]))
    == "parse: none, save: jams_service"
}
