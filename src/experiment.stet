// The whole experiment: calibrates, runs each stage's trials, and then any resubmit trials.
part experiment_terms

import ./boundaries
import ./calibration { Calibration }
import ./counts { Counts }
import ./findings { Findings, StageResult, trial_count }
import ./jams
import ./pairs { Usual }
import ./recovery { restart }
import ./resubmit { Resubmission }
import ./settings { Settings }
import ./settling
import ./stages { Stage }
import ./target { Jobs }
import ./trial { Trial }
import ./watch { Watch, is_left_alone, is_left_at, quiet_rest }
import ./work { step }

// Each round visits all of the chosen stages, with one kind of trial.
type Round = ordinary | resubmit(Usual)

// Fails if the service or its pairs can't be measured, or no stage has one of the chosen names.
// After that, any trouble is one of the findings.
pub fn run(settings: Settings, is_starting: Bool) -> Findings {
  claim before trial.run(_, _, measured, _, _) { is_fit_for_trial(measured, Counts {}, settings) }
  claim before resubmit.run(_, _, measured, usual, _) {
    is_fit_for_trial(measured, usual.gain, settings)
  }

  // No trial is aimed at a stage that wasn't chosen.
  claim before trial.run(stage, _, _, _, _) { settings.chooses(stage.name) }
  claim before resubmit.run(stage, _, _, _, _) { settings.chooses(stage.name) }

  // Nothing is canceled, and there are no findings, unless each of the names is some stage's.
  claim before Jobs.cancel() { stages.check_names(settings.stages, _) returned _ }
  claim before stages.check_names(_, known) { last stages.of returned found and found == known }
  claim if succeeds { stages.check_names(settings.stages, _) returned _ }

  // A second job is judged by what the pairs showed.
  claim before resubmit.run(_, _, _, usual, _) {
    last pairs.measure returned measured and measured == usual
  }

  // No ordinary trial comes after a resubmit trial, so none can see its second job's work.
  claim before trial.run(_, _, _, _, _) { resubmit.run never called }
  claim if not settings.resubmit { Jobs.submit_second never called }
  claim if succeeds { (result.usual is not none) == settings.resubmit }

  // The findings report trouble exactly if a trial or a restart was cut short.
  claim if succeeds { (result.trouble is none) == is_never_cut_short() }

  // If none was, each stage had all of its trials, unless it wasn't chosen or is shorter than a
  // prompt stop.
  claim if succeeds and result.trouble is none {
    every each in result.results { is_finished(each, :ordinary, settings) }
  }

  claim if succeeds and result.trouble is none and settings.resubmit {
    every each in result.results {
      each.is_passed_over() or each.resubmissions.size >= settings.trials
    }
  }

  // And no trial was dropped, even from a stage that was divided.
  claim if succeeds and result.trouble is none {
    trial_count(result.results) == trial.run.calls.size
  }

  measured = calibration.measure(settings, is_starting)
  all_stages = stages.of(measured.jobs, measured.baseline.idle, settings.prompt)
  stages.check_names(settings.stages, all_stages)
  usual: Usual? = if settings.resubmit { pairs.measure(measured, settings) } else { none }
  var findings = Findings {
    calibration: measured,
    prompt: settings.prompt,
    results: all_stages.map(stage => StageResult {
      stage,
      is_too_short: stage.length() < settings.prompt,
      turn: settings.turn_of(stage.name),
    }),
    usual,
  }

  {
    try_all_stages(edit findings, :ordinary, settings)
    if usual is some(of_pairs) { try_all_stages(edit findings, :resubmit(of_pairs), settings) }
  } catch trouble {
    findings.trouble = trouble
  }

  // This comes last, since dividing a stage moves its trials and judges them again.
  findings.results = jams.blamed(findings.results)
  findings
}

fn try_all_stages(edit findings: Findings, round: Round, settings: Settings) {
  proved require every each in findings.results { is_fairly_marked(each, settings) }

  claim before trial.run(stage, _, measured, _, _) {
    settings.chooses(stage.name) and may_try(old findings, measured, round, settings)
  }

  claim before resubmit.run(stage, _, measured, usual, _) {
    settings.chooses(stage.name) and may_resubmit(old findings, measured, usual, round, settings)
  }

  claim succeeds == is_never_cut_short()
  claim if succeeds { is_in_order(findings, old findings, round, settings) }
  claim if round is :resubmit(_) { has_same_trials(findings.results, old findings.results) }
  claim if succeeds {
    every each in findings.results { is_finished(each, round, settings) }
  }

  for turn in 0..settings.turns() {
    invariant is_never_cut_short() and is_in_order(findings, old findings, round, settings)
    invariant every each in findings.results { is_finished_before(each, turn, round, settings) }

    try_stages_in_turn(edit findings, turn, round, settings)
  }
}

fn try_stages_in_turn(edit findings: Findings, turn: Size, round: Round, settings: Settings) {
  proved require every each in findings.results { is_finished_before(each, turn, round, settings) }

  claim before trial.run(stage, _, measured, _, _) {
    settings.turn_of(stage.name) == turn and may_try(old findings, measured, round, settings)
  }

  claim before resubmit.run(stage, _, measured, usual, _) {
    settings.turn_of(stage.name) == turn
      and may_resubmit(old findings, measured, usual, round, settings)
  }

  claim succeeds == is_never_cut_short()
  claim if succeeds { is_in_order(findings, old findings, round, settings) }
  claim if round is :resubmit(_) { has_same_trials(findings.results, old findings.results) }
  claim if succeeds {
    every each in findings.results { is_finished_before(each, turn + 1, round, settings) }
  }

  var index = 0
  while index < findings.results.size {
    invariant is_never_cut_short() and is_in_order(findings, old findings, round, settings)
    invariant if round is :resubmit(_) { has_same_trials(findings.results, old findings.results) }
    invariant every each in findings.results { is_finished_before(each, turn, round, settings) }
    invariant every at in 0..index {
      is_finished_before(findings.results[at], turn + 1, round, settings)
    }

    if findings.results[index].is_due(turn) {
      try_stage(edit findings, index, round, settings)
      if round is :ordinary and split_at_hidden_boundary(edit findings, index, settings) {
        continue  // Both parts need trials too.
      }
    }

    index += 1
  }
}

fn try_stage(edit findings: Findings, index: Size, round: Round, settings: Settings) {
  claim before trial.run(stage, _, measured, _, _) {
    stage == (old findings.results)[index].stage
      and may_try(old findings, measured, round, settings)
  }

  claim before resubmit.run(stage, _, measured, usual, _) {
    stage == (old findings.results)[index].stage
      and may_resubmit(old findings, measured, usual, round, settings)
  }

  claim succeeds == is_never_cut_short()
  claim if succeeds { is_in_order(findings, old findings, round, settings) }
  claim if round is :resubmit(_) { has_same_trials(findings.results, old findings.results) }
  claim if succeeds {
    has_more_trials(findings.results, old findings.results, index, round, settings.trials)
  }

  claim if succeeds and round is :ordinary { trial.run.calls.size == settings.trials }

  for count, point in findings.results[index].stage.cancel_points(
    settings.trials, settings.prompt,
  ) {
    invariant is_never_cut_short() and is_in_order(findings, old findings, round, settings)
    invariant if round is :resubmit(_) { has_same_trials(findings.results, old findings.results) }
    invariant has_more_trials(findings.results, old findings.results, index, round, count)

    try_point(edit findings, index, point, round, settings)
  }
}

// Runs one trial, and adds it to the stage at `index`.
fn try_point(edit findings: Findings, index: Size, point: Int, round: Round, settings: Settings) {
  claim before trial.run(stage, _, measured, _, _) {
    stage == (old findings.results)[index].stage
      and may_try(old findings, measured, round, settings)
  }

  claim before resubmit.run(stage, _, measured, usual, _) {
    stage == (old findings.results)[index].stage
      and may_resubmit(old findings, measured, usual, round, settings)
  }

  claim succeeds == is_never_cut_short()
  claim if succeeds { is_in_order(findings, old findings, round, settings) }
  claim if round is :resubmit(_) { has_same_trials(findings.results, old findings.results) }
  claim if fails { findings.results == old findings.results }
  claim if succeeds {
    has_more_trials(findings.results, old findings.results, index, round, 1)
  }

  claim if succeeds and round is :ordinary { trial.run.calls.size == 1 }

  // A trial that follows an unsettled one always has a successful restart before it, and no other
  // trial has one.
  claim before trial.run(_, _, _, _, _) { old findings.is_settled or restart returned _ }
  claim before resubmit.run(_, _, _, _, _) { old findings.is_settled or restart returned _ }
  claim if old findings.is_settled { restart never called }

  // It's added as it was run, with a number that's one higher than the last.
  claim if succeeds { findings.trials_run == old findings.trials_run + 1 }
  claim if succeeds {
    was = (old findings.results)[index]
    number = findings.trials_run
    if round is :ordinary {
      last trial.run returned done
        and findings.is_settled == done.is_settled
        and findings.results[index].trials == was.trials + [Trial { ..done, number }]
        and findings.results[index].resubmissions == was.resubmissions
    } else {
      last resubmit.run returned done
        and findings.is_settled == done.is_settled
        and findings.results[index].resubmissions
          == was.resubmissions + [Resubmission { ..done, number }]
    }
  }

  if not findings.is_settled {
    restart(findings.calibration, settings, edit findings.restarts)
  }

  stage = findings.results[index].stage
  time = step * (stage.origin() + point)
  number = findings.trials_run + 1
  findings.is_settled = false
  match round {
    :ordinary => {
      Log.line("canceling a job at {time}, in stage {stage.name}")
      least_remaining = longest_remainder_after(findings, index)
      done = trial.run(stage, point, findings.calibration, settings, least_remaining)
      findings.is_settled = done.is_settled
      findings.results[index].trials.push(Trial { ..done, number })
    }
    :resubmit(usual) => {
      Log.line("resubmitting a job at {time}, in stage {stage.name}")
      done = resubmit.run(stage, point, findings.calibration, usual, settings)
      findings.is_settled = done.is_settled
      findings.results[index].resubmissions.push(Resubmission { ..done, number })
    }
  }

  findings.trials_run = number
}

// A stage that's earlier in the job has longer trials. If it has a later turn, light work that's
// left running could pass for idling now, and yet add up in those.
fn longest_remainder_after(findings: Findings, index: Size) -> Size {
  now = findings.results[index].turn else panic("a stage that's tried was chosen")
  var longest: Size = 0
  for later in findings.results {
    if later.turn is some(turn) and turn > now and not later.is_too_short {
      longest = max(longest, trial.longest_remainder(later.stage, findings.calibration))
    }
  }

  longest
}

// Returns whether it found one. Each trial so far then goes to the part that it was made in.
fn split_at_hidden_boundary(edit findings: Findings, index: Size, settings: Settings) -> Bool {
  claim before trial.run(stage, _, measured, _, _) {
    stage == (old findings.results)[index].stage
      and may_try(old findings, measured, :ordinary, settings)
  }

  claim succeeds == is_never_cut_short()
  claim if succeeds { is_in_order(findings, old findings, :ordinary, settings) }
  claim if succeeds and not result {
    has_more_trials(findings.results, old findings.results, index, :ordinary, trial.run.calls.size)
  }

  claim if succeeds and result {
    findings.results.size == old findings.results.size + 1
      and findings.results[..index] == (old findings.results)[..index]
      and findings.results[index + 2..] == (old findings.results)[index + 1..]
      and is_part_of(findings.results[index], (old findings.results)[index])
      and is_part_of(findings.results[index + 1], (old findings.results)[index])
  }

  stage = findings.results[index].stage
  clue = boundaries.clue(stage, findings.results[index].trials) else return false
  point = boundaries.second_point(stage, clue, settings.prompt) else return false
  (first, second) =
    boundaries.split(stage, clue, findings.calibration, settings.prompt) else return false
  try_point(edit findings, index, point, :ordinary, settings)
  StageResult { trials, turn, .. } = findings.results[index]
  if not boundaries.is_confirmed(clue, trials[trials.size - 1]) { return false }

  var earlier = StageResult { stage: first, is_too_short: false, turn }
  var later = StageResult { stage: second, is_too_short: false, turn }
  for done in trials {
    is_in_second = done.timeline is some(times) and times.returned >= second.start()
    edit part = if is_in_second { later } else { earlier }
    part.trials.push(
      boundaries.judge_again(done, part.stage, findings.calibration, settings.prompt)
    )
  }

  prove earlier.trials.size + later.trials.size == findings.results[index].trials.size
  prove trial_count(findings.results) == trial_count(old findings.results) + 1
  findings.results[index] = earlier
  findings.results.insert(index + 1, later)
  true
}
