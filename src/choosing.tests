// Whole experiments with `--stage`.
import ./fake_experiment { findings_of, outline, resubmitted, run_on }
import ./fake_service { Design, FakeService, FakeStage, renderer, usual_settings }
import ./findings { Findings }
import ./phases { Activity }
import ./settings { Settings }
import ./target { Trouble }

test "only the chosen stages get trials, of either kind" {
  findings = findings_of(Design { stages: renderer }, resubmits: true, chosen: ["parse", "save"])
  expect outline(findings) == "parse: prompt, images: none, save: at_end, index: none"
  expect findings.results.map(result => result.resubmissions.size) == [2, 0, 2, 0]
  expect findings.trials_run == 8
}

test "an inferred stage is chosen by its name, which several may have" {
  design = Design { stages: renderer, announces: false }
  expect outline(findings_of(design, chosen: ["computing"]))
    == "computing: prompt, running a helper: none, writing: none, computing: at_end"
  expect outline(findings_of(design, chosen: ["running a helper"]))
    == "computing: none, running a helper: at_boundary, writing: none, computing: none"
}

// Two stages that nothing tells apart, and then one that's announced.
const late_announcer: List<FakeStage> = [
  FakeStage { name: "", length: 1500ms, reaction: :finish_stage },
  FakeStage { name: "", length: 1500ms, reaction: :finish_stage },
  FakeStage { name: "save" },
]

test "both parts of a chosen stage that gets divided are chosen" {
  design = Design { stages: late_announcer }
  findings = findings_of(design, 4, resubmits: true, chosen: ["before save"])
  expect outline(findings) == "before save: at_boundary, before save: at_boundary, save: none"
  expect findings.results.map(result => result.resubmissions.size) == [4, 4, 0]
}

test "a name that no stage has ends the experiment before any cancel" {
  var service = FakeService.new(Design { stages: renderer, announces: false })
  names: List<Text> = ["writing", "parse", "Computing", "parse", "running"]
  settings = Settings { ..usual_settings, stages: names, resubmit: each(false, true) }
  expect run_on(edit service, settings) fails Trouble.other(
    `no stage is named "parse" or "Computing" or "running". `
      + `The stages are "computing", "running a helper", "writing"`
  )

  expect service.cancels.is_empty()
}

// The index of each trial's stage, in the order in which the trials were run.
fn order(findings: Findings) -> List<Int> {
  var tried = List<(Int, Int)>()
  for index, result in findings.results {
    for each in result.trials { tried.push((each.number, index)) }
    for each in result.resubmissions { tried.push((each.number, index)) }
  }

  tried.sorted().map(((_, index)) => index)
}

const paged: List<FakeStage> = [
  FakeStage { name: "parse", length: 400ms },
  FakeStage { name: "page", length: 400ms },
  FakeStage { name: "check", length: 60ms },
  FakeStage { name: "page", length: 400ms },
  FakeStage { name: "store", length: 400ms },
]

test "stages are tried in the order of their names, and then resubmitted in the same order" {
  names = List.filled_by(3, _ => each(["parse", "page", "check", "store"]))
  var expected = List<Int>()
  for name in names {
    for index, stage in paged {
      if stage.name == name and name != "check" { expected.push_unique(index) }
    }
  }

  findings =
    findings_of(Design { stages: paged }, 1, resubmits: true, chosen: names.map(name => "{name}"))
  expect order(findings) == expected + expected
  expect findings.results.map(result => result.stage.name) == paged.map(stage => stage.name)
}

test "a stage that's divided keeps its turn, and the one that it moves is still found" {
  design = Design { stages: late_announcer }
  findings = findings_of(design, 4, resubmits: true, chosen: ["save", "before save"])
  expect outline(findings) == "before save: at_boundary, before save: at_boundary, save: prompt"
  expect order(findings).first_items(4) == [2, 2, 2, 2] and findings.results[2].trials.size == 4
  expect order(findings).last_items(12) == [2, 2, 2, 2, 0, 0, 0, 0, 1, 1, 1, 1]

  expect order(findings_of(design, 4, chosen: ["before save", "save"]))
    == order(findings_of(design, 4))
}

test "a stage isn't blamed for what a later one, which was tried first, left running" {
  period = each(20ms, 300ms, 700ms, 1900ms, 3500ms)
  bytes_per_second = each(100, 300, 1000, 5000, 100_000)
  built = [
    FakeStage { name: "parse", length: 2s },
    FakeStage { name: "layout", length: 2s },
    FakeStage {
      name: "save",
      activity: each(Activity.computing, :waiting),
      length: 400ms,
      reaction: :leave_poller(period, bytes_per_second * period.ms() / 1000),
    },
  ]

  chosen: List<Text> = each(["save", "parse"], ["save", "layout", "parse"])
  results = findings_of(Design { stages: built }, 1, chosen: chosen).results
  expect results[0].verdict() == :prompt
  expect results[1].verdict() == if chosen.has("layout") { :prompt } else { none }
}

test "a job that has announced a stage that wasn't chosen isn't canceled there" {
  store = FakeStage { name: "store", reaction: :crash }
  (built, name): (List<FakeStage>, Text) = each(
    // The jobs in the trials are faster, have an extra stage, or skip one.
    ([FakeStage { name: "parse", trial_length: 60ms }, store], "parse"),
    ([FakeStage { name: "", trial_length: 60ms }, store], "before store"),
    (
      [FakeStage { ..store, length: 0s, trial_length: 1s }, FakeStage { trial_length: 0s }],
      "stage",
    ),
    ([FakeStage { name: "parse", trial_length: 0s }, store], "parse"),
  )

  var service = FakeService.new(Design { stages: built, trials_from_job: 6 })
  settings = Settings { ..usual_settings, stages: [name], resubmit: true }
  findings = run_on(edit service, settings)
  expect service.cancels.is_empty()
  expect findings.results[0].trials.map(each => each.outcome)
    == [:excluded(:finished_first), :excluded(:finished_first)]
  expect resubmitted(findings)[0] == "excluded as finished_first and excluded as finished_first"
}
