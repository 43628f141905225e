// Runs whole experiments on a fake service, and sums up their findings for a test to compare.
import ./experiment
import ./fake_service { Design, FakeService, usual_settings }
import ./findings { Findings }
import ./settings { Settings }
import ./target { Jobs, Service }

pub fn findings_of(
  design: Design,
  trials: Size = usual_settings.trials,
  jobs: Int = usual_settings.jobs,
  resubmits: Bool = false,
  chosen: List<Text> = [],
) -> Findings {
  var service = FakeService.new(design)
  run_on(edit service, Settings {
    ..usual_settings,
    jobs,
    trials,
    resubmit: resubmits,
    stages: chosen,
  })
}

// Every experiment goes through here, so each checks that no job was submitted to an unsettled
// service. A test calls it directly only if it looks at the service afterward.
pub fn run_on(edit service: FakeService, settings: Settings) -> Findings {
  findings = with Service, Jobs = edit service { experiment.run(settings, true) }
  expect service.submits_while_unsettled == 0 and service.restarts == findings.restarts
  findings
}

// Each stage's name and verdict.
pub fn outline(findings: Findings) -> Text {
  stages = findings.results.map(each => "{each.stage.name}: {each.verdict()?.name else "none"}")
  stages.join(", ")
}

// The outcomes of each stage's resubmit trials.
pub fn resubmitted(findings: Findings) -> List<Text> {
  findings.results.map(result => {
    names = result.resubmissions.map(each => match each.outcome {
      :counted(impact) => impact.name
      :excluded(reason) => "excluded as {reason.name}"
    })

    names.join(" and ")
  })
}
