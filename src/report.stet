// Words the findings, and sums them up as an exit code.
import printf
import unicode
import ./calibration { Calibration }
import ./counts { Counts }
import ./findings { Findings, StageResult }
import ./outcome { Exclusion, Outcome, Ranked }
import ./resubmit { Resubmission }
import ./trial { Trial }
import ./untested { Run }
import ./work { Work, step }

pub table Conclusion | exit_code: u8 | text: Str {
  clean              | 0             | "No abandoned work outlasted a prompt stop."
  wasteful           | 1             | "Cancel didn't always cancel."
  hurts_next_job     | 1             | "A cancel hurt the next job."
  incomplete         | 3             | "No abandoned work was found, but the test is incomplete."
}

pub fn conclusion(findings: Findings) -> Conclusion {
  // The run is wasteful exactly if a trial that counts was late or left something behind.
  claim (result is :wasteful) == any stage in findings.results {
    any trial in stage.trials {
      trial.outcome is :counted(verdict)
        and (verdict.is_late or trial.left.helpers > 0 or trial.left.files > 0)
    }
  }

  // Otherwise a cancel hurt the next job exactly if a resubmit trial that counts says so.
  claim if result is not :wasteful {
    (result is :hurts_next_job) == any stage in findings.results {
      any trial in stage.resubmissions {
        trial.outcome is :counted(:delayed | :failed | :stuck | :kills_service)
      }
    }
  }

  // Otherwise it's clean exactly if the test is complete, and so never on the strength of excluded
  // trials, or of none.
  claim if result is :clean | :incomplete { (result is :clean) == is_complete(findings) }

  // It's never clean after a stuck job.
  claim if result is :clean {
    every stage in findings.results {
      every trial in stage.trials { trial.outcome != :excluded(:stuck) }
    }
  }

  claim if result is :clean {
    every stage in findings.results {
      every trial in stage.resubmissions {
        trial.outcome is not (:excluded(:stuck) | :counted(:stuck)) and not trial.is_second_stuck
      }
    }
  }

  // Nor after a job that failed before its cancel, in a trial of either kind.
  claim if result is :clean {
    every stage in findings.results {
      (every trial in stage.trials { trial.outcome != :excluded(:job_failed) })
        and every trial in stage.resubmissions { trial.outcome != :excluded(:job_failed) }
    }
  }

  // Nor unless some stage was seen to stop promptly.
  claim if result is :clean {
    any stage in findings.results { stage.verdict() == :prompt }
  }

  results = findings.results
  if results.any(result => result.trials.any(each => shows_waste(each))) { return :wasteful }
  if results.any(
    result => result.resubmissions.any(
      each => each.outcome is :counted(impact) and impact.is_harm()
    )
  ) {
    return :hurts_next_job
  }

  runs = untested.runs(findings)
  prove if runs.first() is some(run) { untested.has_too_much_work(findings, run.start, run.end) }
  has_tested_all = findings.trouble is none
    and results.any(result => not result.is_passed_over())
    and has_prompt_stage(results)
    and results.all(result => result.is_passed_over() or result.verdict() is not none)
    and not results.any(result => result.trials.any(each => each.is_stuck()))
    and results.all(result => failed_jobs(result) == 0)
    and runs.is_empty()
    and (findings.usual is none
      or results.all(result => result.is_passed_over() or result.impact() is not none))
    and not results.any(
      result => result.resubmissions.any(each => each.is_first_stuck() or each.is_second_stuck)
    )
  if has_tested_all { :clean } else { :incomplete }
}

// The trials weren't cut short, no job got stuck or failed before its cancel, some chosen stage is
// long enough to test, and each of those has a trial that counts, of each kind that's due. Some
// stage stops promptly, and no run of untested stages has too much work in it.
pub spec fn is_complete(findings: Findings) -> Bool {
  findings.trouble is none
    and (every stage in findings.results {
      every trial in stage.trials { trial.outcome is not :excluded(:stuck | :job_failed) }
    })
    and (every stage in findings.results {
      every trial in stage.resubmissions {
        trial.outcome is not :excluded(:stuck | :job_failed) and not trial.is_second_stuck
      }
    })
    and (findings.usual is none or every stage in findings.results {
      stage.is_passed_over() or any trial in stage.resubmissions { trial.outcome is :counted(_) }
    })
    and (every start: Size, end: Size { not untested.has_too_much_work(findings, start, end) })
    and (any stage in findings.results { not stage.is_passed_over() })
    and (any stage in findings.results { stage.verdict() == :prompt })
    and every stage in findings.results {
      stage.is_passed_over() or any trial in stage.trials { trial.outcome is :counted(_) }
    }
}

fn has_prompt_stage(results: [StageResult]) -> Bool {
  results.any(result => result.verdict() == :prompt)
}

// How many of the trials' jobs failed before their cancels.
fn failed_jobs(result: StageResult) -> Int {
  result.trials.count(each => each.outcome is :excluded(:job_failed))
    + result.resubmissions.count(each => each.outcome is :excluded(:job_failed))
}

fn shows_waste(trial: Trial) -> Bool {
  trial.outcome is :counted(verdict) and (verdict.is_late or trial.left != Counts {})
}

pub fn text(findings: Findings) -> Text {
  var sections: List<Text> = [
    baseline_table(findings.calibration),
    trial_table(findings.results, findings.prompt),
    stage_table(findings.results),
  ]

  if findings.usual is some(usual) {
    sections.push("The usual time is {time(usual.time)}, the longest that a complete job took.")
    sections.push(resubmission_table(findings.results, usual.time))
    sections.push(impact_table(findings.results))
  }

  sections.push(closing(findings))
  sections.map(section => "{section.trim_end()}\n").join("\n")
}

fn baseline_table(measured: Calibration) -> Text {
  baseline = measured.baseline
  per_second = 1s / step
  idle = Work.by(measure => baseline.idle.rate.get(measure) * per_second)
  table = unicode.format_table(
    [
      heading(["Baseline", "Time"]),
      row(["idle, at most", seconds(1s)], idle),
      row(["complete job", time(measured.typical_length())], measured.typical_work),
      row(["its cleanup, at most", time(baseline.cleanup_steps)], baseline.cleanup),
    ],
    [:left, :right, :right, :right, :right, :right],
  )

  if baseline.usual_gain == Counts {} { return table }
  "{table.trim_end()}\nA complete job leaves up to {counts_text(baseline.usual_gain)} behind."
}

fn heading(take first: List<Text>) -> List<Text> {
  first + ["Processor", "Written", "Helpers", "Files"]
}

fn row(take first: List<Text>, work: Work) -> List<Text> {
  first + [
    seconds(work.cpu * 1us),
    printf.format_size(work.written, :decimal),
    seconds(work.helpers * 1us),
    seconds(work.files * 1us),
  ]
}

fn trial_table(results: [StageResult], prompt: Size) -> Text {
  var rows: List<List<Text>> = [heading(["Abandoned in", "Canceled at", "Went on"]) + ["Outcome"]]
  for index, result in results {
    for trial in result.trials.sorted_by(each => each.timeline?.sent else 0) {
      rows.push(trial_row(label(index, result), result, trial, prompt))
    }
  }

  unicode.format_table(rows, [:left, :right, :right, :right, :right, :right, :right])
}

fn trial_row(take name: Text, result: StageResult, trial: Trial, prompt: Size) -> List<Text> {
  canceled_at = trial.timeline.map(times => time(result.stage.origin() + times.sent)) else "-"
  match trial.outcome {
    :counted(verdict) => {
      times = trial.timeline else panic("a trial that counts was canceled")
      went_on = time(times.went_on(prompt))
      row([name, canceled_at, went_on], trial.abandoned) + [verdict.label + leftovers(trial)]
    }
    :excluded(reason) => [
      name,
      canceled_at,
      "-",
      "-",
      "-",
      "-",
      "-",
      exclusion(reason, trial.complaint),
    ]
  }
}

fn exclusion(reason: Exclusion, complaint: Text?) -> Text {
  is_failure = reason is :job_failed | :cancel_failed
  why = if is_failure and complaint is some(text) { " (it {text})" } else { "" }
  "excluded: {reason.label}{why}"
}

fn leftovers(trial: Trial) -> Text {
  if trial.left == Counts {} { return "" }
  ", and leaves {counts_text(trial.left)} (new: {trial.left_names.join(", ")})"
}

fn stage_table(results: [StageResult]) -> Text {
  var rows: List<List<Text>> = [["Stage", "From", "To", "Verdict"]]
  for index, result in results {
    start = result.stage.origin() + result.stage.start()
    end = start + result.stage.length()
    rows.push([label(index, result), time(start), time(end), stage_verdict(result)])
  }

  unicode.format_table(rows, [:left, :right, :right])
}

fn stage_verdict(result: StageResult) -> Text {
  var left = Counts {}
  for each in result.trials {
    if each.outcome is :counted(_) { left = left.max(each.left) }
  }

  text = summary(result, result.trials.map(each => each.outcome), "verdict", worst => worst.label)
  if left == Counts {} { text } else { "{text}, and leaves {counts_text(left)}" }
}

// Sums up a stage's trials of one kind. `noun` is the report's word for what they find.
fn summary<T: Ranked + Equal + Copy>(
  result: StageResult,
  outcomes: [Outcome<T>],
  noun: Str,
  label_of: fn(T) -> Text,
) -> Text {
  if not result.is_chosen() { return "not chosen" }
  if result.is_too_short { return "too short to test" }
  if outcomes.is_empty() { return "not tested" }
  worst = outcome.worst(outcomes) else return "no {noun}, since every trial was excluded"

  agreeing = outcomes.count(each => each == :counted(worst))
  counted = outcomes.count(each => each is :counted(_))
  excluded = if outcomes.size > counted { ", {outcomes.size - counted} more excluded" } else { "" }
  "{label_of(worst)} ({agreeing} of {counted.with_noun("trial", "trials")}{excluded})"
}

fn resubmission_table(results: [StageResult], usual: Size) -> Text {
  var rows: List<List<Text>> = [["Resubmitted in", "Canceled at", "Time", "Excess", "Outcome"]]
  for index, result in results {
    for trial in result.resubmissions {
      canceled_at = trial.sent.map(sent => time(result.stage.origin() + sent)) else "-"
      rows.push([label(index, result), canceled_at] + second_job_cells(trial, usual))
    }
  }

  unicode.format_table(rows, [:left, :right, :right, :right])
}

fn second_job_cells(trial: Resubmission, usual: Size) -> List<Text> {
  match trial.outcome {
    :counted(impact) => {
      took = trial.time else return ["-", "-", impact.label]
      [time(took), time(max(took - usual, 0)), impact.label]
    }
    :excluded(reason) => {
      also = if trial.is_second_stuck { ", and the second job got stuck" } else { "" }
      ["-", "-", exclusion(reason, trial.complaint) + also]
    }
  }
}

fn impact_table(results: [StageResult]) -> Text {
  var rows: List<List<Text>> = [["Stage", "The next job"]]
  for index, result in results { rows.push([label(index, result), stage_impact(result)]) }

  unicode.format_table(rows, [:left])
}

fn stage_impact(result: StageResult) -> Text {
  summary(result, result.resubmissions.map(each => each.outcome), "outcome", worst => worst.label)
}

// Reading a very large service, or sharing a busy machine, can hold the samples up.
const gap_worth_a_warning = 5

fn closing(findings: Findings) -> Text {
  var lines = List<Text>()
  gaps = findings.results.flat_map(result => {
    result.trials.map(each => each.longest_gap) + result.resubmissions.map(each => each.longest_gap)
  })

  if gaps.max() is some(gap) and gap >= gap_worth_a_warning {
    lines.push("Samples were up to {time(gap)} apart, so --prompt should be at least twice that.")
  }

  if findings.restarts > 0 {
    lines.push("The service was restarted {findings.restarts.with_noun("time", "times")}.")
  }

  if findings.trouble is some(trouble) {
    lines.push("The trials ended early: {printf.replace_control_chars(trouble.message())}.")
  } else if not findings.is_settled {
    lines.push("The service didn't settle after the last trial.")
  }

  failed = findings.results.sum(result => failed_jobs(result))
  if failed > 0 {
    lines.push(
      "{failed.with_noun("job failed before it", "jobs failed before they")} could be canceled. "
        + "That may be chance, or an earlier cancel may have broken the service."
    )
  }

  for run in untested.runs(findings) { lines.push(untested_line(run, findings.results)) }
  if findings.calibration.shows_no_work() {
    lines.push(
      "The measured jobs showed no work at all. Check that --pid or --start gives the right process."
    )
  }

  concluded = conclusion(findings)
  if concluded is :incomplete and not has_prompt_stage(findings.results) {
    lines.push("No stage was seen to stop promptly.")
  }

  lines.push(concluded.text)
  lines.join("\n")
}

fn untested_line(run: Run, results: [StageResult]) -> Text {
  which = if run.end == run.start + 1 {
    "stage {run.end}"
  } else {
    "stages {run.start + 1} to {run.end}"
  }

  advice = if results[run.start..run.end].any(
    each => not each.is_chosen() and not each.is_too_short
  ) {
    "Try choosing more stages with --stage."
  } else {
    "Try a job that works for longer in each stage, a shorter --prompt or less cleanup."
  }

  "Not tested: {which}, where a job worked for {time(run.worked)}. {advice}"
}

fn label(index: Size, result: StageResult) -> Text { "{index + 1} {result.stage.name}" }

fn counts_text(counts: Counts) -> Text {
  var parts = List<Text>()
  if counts.helpers > 0 { parts.push(counts.helpers.with_noun("helper", "helpers")) }
  if counts.files > 0 {
    parts.push(counts.files.with_noun("open file", "open files"))
  }

  parts.join(" and ")
}

fn time(steps: Int) -> Text { seconds(step * steps) }

fn seconds(time: Duration) -> Text { "{time.float_seconds().to_fixed(2)}s" }
