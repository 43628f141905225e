import ./conclusion
import ./fake_experiment { findings_of, run_on }
import ./fake_service { Design, FakeService, FakeStage, Mishap, usual_settings }
import ./settings { Settings }

const whole_report: [u8] = embed "report.expected.txt"
const resubmit_report: [u8] = embed "report.resubmit.expected.txt"

test "the whole report" {
  findings = findings_of(Design {
    stages: [
      FakeStage { name: "parse", reaction: :leak_file },
      FakeStage { name: "check", length: 100ms },
      FakeStage { name: "images", activity: :helper, reaction: :finish_stage },
      FakeStage { name: "fonts", reaction: :refuse },
      FakeStage { name: "save", activity: :writing, reaction: :finish_job },
    ],
    cleanup: 100ms,
    always_leaks_file: true,
  })

  expect text(findings) == whole_report.utf8_lossy()
}

test "a job whose work stops, but which goes on through stages that only wait, isn't passed" {
  findings = findings_of(Design {
    stages: [
      FakeStage { name: "parse", reaction: :skip_stage },
      FakeStage { name: "query", activity: :waiting, reaction: :skip_stage },
      FakeStage { name: "store", activity: :waiting, length: 100ms },
    ],
  })

  expect conclusion.of(findings) == :wasteful
  expect text(findings).contains(
    "1 parse             0.16s    1.02s      0.01s      0 B    0.00s  0.00s  "
      + "stops late, in a later stage\n"
  )
}

test "a cancel that jams the service isn't passed" {
  findings = findings_of(Design { stages: [FakeStage { reaction: :jam }] })
  expect conclusion.of(findings) == :wasteful
  expect text(findings).contains("jams the service (1 of 1 trial, 1 more excluded)")
}

test "a run is passed only if no job failed before its cancel, whichever trial it was in" {
  // Jobs 6 and 7 are the ordinary trials', and 8 and 9 are the resubmit trials' first jobs.
  mishap = Mishap { job: each(6..=9), delay: each(0ms, 100ms, 300ms) }
  (replies_after_cleanup, reply_delay) = each((false, 0s), (true, 40ms), (true, 1s))
  var service = FakeService.new(Design {
    stages: [FakeStage {}],
    mishap,
    announces: each(true, false),
    replies_after_cleanup,
    reply_delay,
  })

  settings = Settings { ..usual_settings, resubmit: true }
  findings = run_on(edit service, settings)
  was_any_spared = service.cancels.size < findings.trials_run
  expect text(findings).contains("\n1 job failed before it could be canceled.") == was_any_spared
  if was_any_spared { expect conclusion.of(findings) == :incomplete }
}

test "a process in which no job shows any work isn't passed, and may be the wrong one" {
  findings = findings_of(Design {
    stages: [FakeStage { activity: :waiting, reaction: :finish_job }],
    hangs_up: true,
    has_idle_load: each(false, true),
  })

  expect conclusion.of(findings) == :incomplete
  expect text(findings).ends_with(
    "\nThe measured jobs showed no work at all. Check that --pid or --start gives the right process."
      + "\nNo stage was seen to stop promptly."
      + "\nNo abandoned work was found, but the test is incomplete.\n"
  )
}

test "the process isn't doubted if a job or its cleanup showed any work" {
  waiting = FakeStage { activity: :waiting }
  design = each(
    Design { stages: [waiting, FakeStage { length: 100ms }] },
    Design { stages: [waiting], cleanup: 100ms },
  )

  report = text(findings_of(design))
  expect report.contains("\nNo stage was seen to stop promptly.\n")
  expect not report.contains("no work at all")
}

test "eight short stages in a row that ignore a cancel aren't passed" {
  page = FakeStage { length: 100ms, reaction: :finish_job }
  findings = findings_of(Design { stages: [FakeStage {}] + List.filled(8, page) })
  expect conclusion.of(findings) == :incomplete
  expect text(findings).contains("\nNot tested: stages 2 to 9,")
}

test "nor is a stage that ignores it, hidden by a long cleanup" {
  render = FakeStage { length: 600ms, reaction: :finish_stage }
  findings = findings_of(Design { stages: [render], cleanup: 2600ms })
  expect findings.results[0].verdict() == :too_quiet and conclusion.of(findings) == :incomplete
  expect text(findings).contains("\nNot tested: stage 1,")
}

test "untested work is reported beside a late verdict, which outranks it" {
  page = FakeStage { length: 160ms, activity: :writing }
  findings =
    findings_of(Design { stages: [FakeStage { reaction: :finish_stage }, page, page, page] })
  expect conclusion.of(findings) == :wasteful
  expect text(findings).ends_with(
    "\nNot tested: stages 2 to 4, where a job worked for 0.48s. "
      + "Try a job that works for longer in each stage, a shorter --prompt or less cleanup.\n"
      + "Cancel didn't always cancel.\n"
  )
}

// The numbers are steps, and a prompt stop takes up to 10.
type Part = tested | wait(Int) | work(Int)

fn Part.built(self) -> FakeStage {
  match self {
    :tested => FakeStage {}
    :wait(steps) => FakeStage { activity: :waiting, length: step * steps }
    :work(steps) => FakeStage { activity: :writing, length: step * steps }
  }
}

// How each "Not tested" line should begin.
fn untested_by_design(parts: [Part]) -> List<Text> {
  var lines = List<Text>(), first = 1
  for run in parts.split_where(part => part is :tested) {
    last = first + run.size - 1
    if run.sum(part => if part is :work(steps) { steps } else { 0 }) > 20 {
      lines.push("Not tested: stages {first} to {last}")
    }

    first = last + 2
  }

  lines
}

test "just the untested runs with more than twice --prompt of work are reported" {
  // Each of these has exactly that much, so any more work takes it over.
  at_limit: List<Part> = [:work(9), :work(9), :work(2)]
  others = List.filled_by(3, _ => each(Part.tested, :wait(5), :wait(30), :work(1)))
  parts = [Part.tested, others[0]] + at_limit + others[1..] + at_limit
  (cleanup, has_idle_load) = each((0s, false), (200ms, true))
  findings = findings_of(Design { stages: parts.map(part => part.built()), cleanup, has_idle_load })

  expected = untested_by_design(parts)
  lines = text(findings)
    .lines()
    .filter(line => line.starts_with("Not tested"))
    .map(line => line.cut(',').0)
  expect lines.join("; ") == expected.join("; ")
  expect conclusion.of(findings) == if expected.is_empty() { :clean } else { :incomplete }
}

test "trials that end early are reported as such" {
  design = Design { stages: [FakeStage { reaction: :spin }, FakeStage {}], can_restart: false }
  report = text(findings_of(design))
  expect report.contains("not tested")
    and report.contains("The trials ended early: the service didn't")
}

test "a cancel command's error isn't put down to a job that finished first" {
  var findings = findings_of(Design { stages: [FakeStage { reaction: :refuse }] })
  findings.results[0].trials[0].outcome = :excluded(:finished_first)
  expect text(findings).contains("excluded: the job finished before the cancellation\n")
}

test "an exclusion gives a command's error only if it says that something failed" {
  reason = each(Exclusion.all)
  var findings = findings_of(Design { stages: [FakeStage {}] })
  findings.results[0].trials[0] = Trial { outcome: :excluded(reason), complaint: "exited with 22" }
  is_failure = reason.label.contains("failed") or reason.label.contains("didn't succeed")
  expect text(findings).contains("(it exited with 22)") == is_failure
}

test "a stage's name can't control the terminal" {
  expect not text(findings_of(Design { stages: [FakeStage { name: "a\u{1b}[2J" }] }))
    .contains("\u{1b}")
}

test "samples that came far apart are pointed out" {
  var findings = findings_of(Design { stages: [FakeStage {}] })
  expect not text(findings).contains("Samples")
  findings.results[0].trials[1].longest_gap = 12
  expect text(findings).contains("Samples were up to 0.24s apart")
}

test "pairs give the usual time, and change nothing before it" {
  design = Design { stages: [FakeStage {}, FakeStage {}], cleanup: 300ms, after_job: :leaks_file }
  (before, after) = text(findings_of(design, resubmits: true)).cut_text("The usual time is ")
  expect after?.starts_with("2.30s,") == true
  expect text(findings_of(design)) == "{before}No abandoned work outlasted a prompt stop.\n"
}

test "the report's part on resubmitted jobs" {
  design = Design {
    stages: [
      FakeStage { name: "parse" },
      FakeStage { name: "check", length: 100ms },
      FakeStage { name: "images", reaction: :finish_stage },
      FakeStage { name: "fonts", reaction: :refuse },
      FakeStage { name: "save", reaction: :crash },
    ],
    cleanup: 100ms,
  }

  expect text(findings_of(design, resubmits: true)).ends_with(resubmit_report.utf8_lossy())
}

test "a second job that's quicker than usual has no excess" {
  findings = findings_of(Design { stages: [FakeStage {}], after_job: :waits(1s) }, resubmits: true)
  expect text(findings).contains("  1.00s   0.00s  isn't delayed\n")
}

test "resubmit trials that end early are reported so far" {
  design = Design { stages: [FakeStage {}, FakeStage {}], after_cancel: :hangs, can_restart: false }
  expect text(findings_of(design, resubmits: true)).ends_with(
    "1 stage  gets stuck (1 of 1 trial)\n2 stage  not tested\n\n"
      + "The trials ended early: the service didn't settle. To carry on, use --start or --restart.\n"
      + "A cancel hurt the next job.\n"
  )
}

const fetch = FakeStage { name: "fetch", activity: :waiting, reaction: :finish_job }

test "a stage that wasn't named is not chosen in both tables, even if it's too short" {
  built = [
    fetch,
    FakeStage { name: "check", length: 100ms },
    FakeStage { name: "render" },
    FakeStage { name: "store", length: 100ms },
  ]

  report = text(findings_of(Design { stages: built }, resubmits: true, chosen: ["render", "store"]))
  expect report.contains("""
    1 fetch   0.02s  1.00s  not chosen
    2 check   1.00s  1.10s  not chosen
    3 render  1.10s  2.10s  stops promptly (2 of 2 trials)
    4 store   2.10s  2.20s  too short to test
    """)

  expect report.ends_with("""
    1 fetch   not chosen
    2 check   not chosen
    3 render  isn't delayed (2 of 2 trials)
    4 store   too short to test

    No abandoned work outlasted a prompt stop.

    """)
}

test "the test is incomplete if no chosen stage is long enough" {
  design = Design { stages: [fetch, FakeStage { name: "store", length: 100ms }] }
  findings = findings_of(design, resubmits: each(false, true), chosen: ["store"])
  expect findings.trials_run == 0 and conclusion.of(findings) == :incomplete
}

test "work in stages that weren't chosen isn't passed" {
  design = Design { stages: [FakeStage { activity: :writing }, FakeStage { name: "store" }] }
  findings = findings_of(design, chosen: ["store"])
  expect conclusion.of(findings) == :incomplete
  expect text(findings).contains(
    "\nNot tested: stage 1, where a job worked for 0.98s. Try choosing more stages with --stage.\n"
  )
}

test "a stage that wasn't chosen joins the short ones on each side of it in one run" {
  page = FakeStage { name: "page", activity: :writing, length: 160ms }
  design = Design { stages: [FakeStage {}, page, page, fetch, page] }
  findings = findings_of(design, chosen: ["stage", "page"])
  expect conclusion.of(findings) == :incomplete
  expect text(findings).contains("\nNot tested: stages 2 to 5, where a job worked for 0.48s.")
}

test "choosing more stages isn't suggested if they're too short to test anyway" {
  page = FakeStage { name: "page", activity: :writing, length: 160ms }
  design = Design { stages: [FakeStage {}, page, page, page] }
  expect text(findings_of(design, chosen: ["stage"]))
    .contains("where a job worked for 0.48s. Try a job that works for longer")
}
