// Words the findings.
import printf
import unicode
import ./calibration { Calibration }
import ./conclusion
import ./counts { Counts }
import ./findings { Findings, StageResult }
import ./outcome { Exclusion, Outcome, Ranked }
import ./resubmit { Resubmission }
import ./trial { Trial }
import ./untested { Run }
import ./work { Work, step }

pub fn text(findings: Findings) -> Text {
  var sections: List<Text> = [
    baseline_table(findings.calibration),
    trial_table(findings.results, findings.prompt),
    stage_table(findings.results),
  ]

  if findings.usual is some(usual) {
    sections.push("The usual time is {time(usual.time)}, the longest that a complete job took.")
    sections.push(resubmission_table(findings.results, usual.time))
    sections.push(impact_table(findings.results))
  }

  sections.push(closing(findings))
  sections.map(section => "{section.trim_end()}\n").join("\n")
}

fn baseline_table(measured: Calibration) -> Text {
  baseline = measured.baseline
  per_second = 1s / step
  idle = Work.by(measure => baseline.idle.rate.get(measure) * per_second)
  table = unicode.format_table(
    [
      heading(["Baseline", "Time"]),
      row(["idle, at most", seconds(1s)], idle),
      row(["complete job", time(measured.typical_length())], measured.typical_work),
      row(["its cleanup, at most", time(baseline.cleanup_steps)], baseline.cleanup),
    ],
    [:left, :right, :right, :right, :right, :right],
  )

  if baseline.usual_gain == Counts {} { return table }
  "{table.trim_end()}\nA complete job leaves up to {counts_text(baseline.usual_gain)} behind."
}

fn heading(take first: List<Text>) -> List<Text> {
  first + ["Processor", "Written", "Helpers", "Files"]
}

fn row(take first: List<Text>, work: Work) -> List<Text> {
  first + [
    seconds(work.cpu * 1us),
    printf.format_size(work.written, :decimal),
    seconds(work.helpers * 1us),
    seconds(work.files * 1us),
  ]
}

fn trial_table(results: [StageResult], prompt: Size) -> Text {
  var rows: List<List<Text>> = [heading(["Abandoned in", "Canceled at", "Went on"]) + ["Outcome"]]
  for index, result in results {
    for trial in result.trials.sorted_by(each => each.timeline?.sent else 0) {
      rows.push(trial_row(label(index, result), result, trial, prompt))
    }
  }

  unicode.format_table(rows, [:left, :right, :right, :right, :right, :right, :right])
}

fn trial_row(take name: Text, result: StageResult, trial: Trial, prompt: Size) -> List<Text> {
  canceled_at = trial.timeline.map(times => time(result.stage.origin() + times.sent)) else "-"
  match trial.outcome {
    :counted(verdict) => {
      times = trial.timeline else panic("a trial that counts was canceled")
      went_on = time(times.went_on(prompt))
      row([name, canceled_at, went_on], trial.abandoned) + [verdict.label + leftovers(trial)]
    }
    :excluded(reason) => [
      name,
      canceled_at,
      "-",
      "-",
      "-",
      "-",
      "-",
      exclusion(reason, trial.complaint),
    ]
  }
}

fn exclusion(reason: Exclusion, complaint: Text?) -> Text {
  is_failure = reason is :job_failed | :cancel_failed
  why = if is_failure and complaint is some(text) { " (it {text})" } else { "" }
  "excluded: {reason.label}{why}"
}

fn leftovers(trial: Trial) -> Text {
  if trial.left == Counts {} { return "" }
  ", and leaves {counts_text(trial.left)} (new: {trial.left_names.join(", ")})"
}

fn stage_table(results: [StageResult]) -> Text {
  var rows: List<List<Text>> = [["Stage", "From", "To", "Verdict"]]
  for index, result in results {
    start = result.stage.origin() + result.stage.start()
    end = start + result.stage.length()
    rows.push([label(index, result), time(start), time(end), stage_verdict(result)])
  }

  unicode.format_table(rows, [:left, :right, :right])
}

fn stage_verdict(result: StageResult) -> Text {
  var left = Counts {}
  for each in result.trials {
    if each.outcome is :counted(_) { left = left.max(each.left) }
  }

  text = summary(result, result.trials.map(each => each.outcome), "verdict", worst => worst.label)
  if left == Counts {} { text } else { "{text}, and leaves {counts_text(left)}" }
}

// Sums up a stage's trials of one kind. `noun` is the report's word for what they find.
fn summary<T: Ranked + Equal + Copy>(
  result: StageResult,
  outcomes: [Outcome<T>],
  noun: Str,
  label_of: fn(T) -> Text,
) -> Text {
  if not result.is_chosen() { return "not chosen" }
  if result.is_too_short { return "too short to test" }
  if outcomes.is_empty() { return "not tested" }
  worst = outcome.worst(outcomes) else return "no {noun}, since every trial was excluded"

  agreeing = outcomes.count(each => each == :counted(worst))
  counted = outcomes.count(each => each is :counted(_))
  excluded = if outcomes.size > counted { ", {outcomes.size - counted} more excluded" } else { "" }
  "{label_of(worst)} ({agreeing} of {counted.with_noun("trial", "trials")}{excluded})"
}

fn resubmission_table(results: [StageResult], usual: Size) -> Text {
  var rows: List<List<Text>> = [["Resubmitted in", "Canceled at", "Time", "Excess", "Outcome"]]
  for index, result in results {
    for trial in result.resubmissions {
      canceled_at = trial.sent.map(sent => time(result.stage.origin() + sent)) else "-"
      rows.push([label(index, result), canceled_at] + second_job_cells(trial, usual))
    }
  }

  unicode.format_table(rows, [:left, :right, :right, :right])
}

fn second_job_cells(trial: Resubmission, usual: Size) -> List<Text> {
  match trial.outcome {
    :counted(impact) => {
      took = trial.time else return ["-", "-", impact.label]
      [time(took), time(max(took - usual, 0)), impact.label]
    }
    :excluded(reason) => {
      also = if trial.is_second_stuck { ", and the second job got stuck" } else { "" }
      ["-", "-", exclusion(reason, trial.complaint) + also]
    }
  }
}

fn impact_table(results: [StageResult]) -> Text {
  var rows: List<List<Text>> = [["Stage", "The next job"]]
  for index, result in results { rows.push([label(index, result), stage_impact(result)]) }

  unicode.format_table(rows, [:left])
}

fn stage_impact(result: StageResult) -> Text {
  summary(result, result.resubmissions.map(each => each.outcome), "outcome", worst => worst.label)
}

// Reading a very large service, or sharing a busy machine, can hold the samples up.
const gap_worth_a_warning = 5

fn closing(findings: Findings) -> Text {
  var lines = List<Text>()
  gaps = findings.results.flat_map(result => {
    result.trials.map(each => each.longest_gap) + result.resubmissions.map(each => each.longest_gap)
  })

  if gaps.max() is some(gap) and gap >= gap_worth_a_warning {
    lines.push("Samples were up to {time(gap)} apart, so --prompt should be at least twice that.")
  }

  if findings.restarts > 0 {
    lines.push("The service was restarted {findings.restarts.with_noun("time", "times")}.")
  }

  if findings.trouble is some(trouble) {
    lines.push("The trials ended early: {printf.replace_control_chars(trouble.message())}.")
  } else if not findings.is_settled {
    lines.push("The service didn't settle after the last trial.")
  }

  failed = findings.results.sum(result => result.failed_jobs())
  if failed > 0 {
    lines.push(
      "{failed.with_noun("job failed before it", "jobs failed before they")} could be canceled. "
        + "That may be chance, or an earlier cancel may have broken the service."
    )
  }

  for run in untested.runs(findings) { lines.push(untested_line(run, findings.results)) }
  if findings.calibration.shows_no_work() {
    lines.push(
      "The measured jobs showed no work at all. Check that --pid or --start gives the right process."
    )
  }

  concluded = conclusion.of(findings)
  if concluded is :incomplete and not findings.has_prompt_stage() {
    lines.push("No stage was seen to stop promptly.")
  }

  lines.push(concluded.text)
  lines.join("\n")
}

fn untested_line(run: Run, results: [StageResult]) -> Text {
  which = if run.end == run.start + 1 {
    "stage {run.end}"
  } else {
    "stages {run.start + 1} to {run.end}"
  }

  advice = if results[run.start..run.end].any(
    each => not each.is_chosen() and not each.is_too_short
  ) {
    "Try choosing more stages with --stage."
  } else {
    "Try a job that works for longer in each stage, a shorter --prompt or less cleanup."
  }

  "Not tested: {which}, where a job worked for {time(run.worked)}. {advice}"
}

fn label(index: Size, result: StageResult) -> Text { "{index + 1} {result.stage.name}" }

fn counts_text(counts: Counts) -> Text {
  var parts = List<Text>()
  if counts.helpers > 0 { parts.push(counts.helpers.with_noun("helper", "helpers")) }
  if counts.files > 0 {
    parts.push(counts.files.with_noun("open file", "open files"))
  }

  parts.join(" and ")
}

fn time(steps: Int) -> Text { seconds(step * steps) }

fn seconds(time: Duration) -> Text { "{time.float_seconds().to_fixed(2)}s" }
