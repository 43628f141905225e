// The whole experiment: calibrates, runs each stage's trials, and then any resubmit trials.
import ./boundaries
import ./calibration { Calibration }
import ./findings { Findings, StageResult, trial_count }
import ./jams
import ./pairs { Usual }
import ./recording { Gain }
import ./recovery { restart }
import ./resubmit { Resubmission }
import ./settings { Settings }
import ./settling
import ./stages { Stage }
import ./target { Jobs }
import ./trial { Trial }
import ./watch { Watch, is_left_alone, is_left_at, quiet_rest }
import ./work { step }

spec fn is_finished(stage: StageResult, settings: Settings) -> Bool {
  is_fairly_marked(stage, settings)
    and (stage.is_passed_over() or stage.trials.size >= settings.trials)
}

spec fn is_finished_before(stage: StageResult, turn: Int, settings: Settings) -> Bool {
  is_fairly_marked(stage, settings)
    and if stage.turn is some(own) and own < turn { is_finished(stage, settings) }
}

spec fn has_resubmissions(stage: StageResult, count: Size) -> Bool {
  stage.is_passed_over() or stage.resubmissions.size >= count
}

spec fn is_fairly_marked(stage: StageResult, settings: Settings) -> Bool {
  stage.turn == settings.turn_of(stage.stage.name)
    and if stage.is_too_short { stage.stage.length() < settings.prompt }
}

// The service has just been seen to be quiet. It has also gained no more than a complete job
// leaves, unless it has had no trial since it was calibrated or restarted.
spec fn is_fit_for_trial(measured: Calibration, settings: Settings) -> Bool {
  is_left_at(settling.settled_rest(measured.baseline, settings, Gain {}))
    or (is_left_at(quiet_rest(measured.baseline.idle, settings))
      and after trial.run returned _ { restart returned _ })
}

// The same, for a method that began with the findings `was`. It may rely on their flag for as long
// as it leaves the service alone.
spec fn is_ready(was: Findings, measured: Calibration, settings: Settings) -> Bool {
  is_untouched = is_left_alone() and Watch.is_at never called and trial.run never called
  is_checked = is_left_at(settling.settled_rest(measured.baseline, settings, Gain {}))
    or (is_fit_for_trial(measured, settings) and restart returned _)
  measured == was.calibration and (is_checked or (was.is_settled and is_untouched))
}

spec fn has_true_flag(findings: Findings, was: Findings, settings: Settings) -> Bool {
  findings.calibration == was.calibration
    and if findings.is_settled { is_ready(was, findings.calibration, settings) }
}

// Likewise for a resubmit trial, after which it may have gained as much as a pair left.
spec fn is_fit_to_resubmit(measured: Calibration, usual: Usual, settings: Settings) -> Bool {
  is_left_at(settling.settled_rest(measured.baseline, settings, usual.gain))
    or (is_left_at(quiet_rest(measured.baseline.idle, settings))
      and (after trial.run returned _ { restart returned _ })
      and after resubmit.run returned _ { restart returned _ })
}

// The same, for a method that began with the findings `was`, and runs no ordinary trial.
spec fn is_ready_to_resubmit(
  was: Findings,
  measured: Calibration,
  usual: Usual,
  settings: Settings,
) -> Bool {
  is_untouched = is_left_alone() and Watch.is_at never called and resubmit.run never called
  is_restarted = is_left_at(quiet_rest(measured.baseline.idle, settings))
    and restart returned _
    and after resubmit.run returned _ { restart returned _ }
  measured == was.calibration
    and (is_left_at(settling.settled_rest(measured.baseline, settings, usual.gain))
      or is_restarted
      or (was.is_settled and is_untouched))
}

spec fn has_true_resubmit_flag(
  findings: Findings,
  was: Findings,
  usual: Usual,
  settings: Settings,
) -> Bool {
  findings.calibration == was.calibration
    and if findings.is_settled {
      is_ready_to_resubmit(was, findings.calibration, usual, settings)
    }
}

// Fails if the service or its pairs can't be measured, or no stage has one of the chosen names.
// After that, any trouble is one of the findings.
pub fn run(settings: Settings, is_starting: Bool) -> Findings {
  claim before trial.run(_, _, measured, _, _) { is_fit_for_trial(measured, settings) }
  claim before resubmit.run(_, _, measured, usual, _) {
    is_fit_to_resubmit(measured, usual, settings)
  }

  // No trial is aimed at a stage that wasn't chosen.
  claim before trial.run(stage, _, _, _, _) { settings.chooses(stage.name) }
  claim before resubmit.run(stage, _, _, _, _) { settings.chooses(stage.name) }

  // Nothing is canceled, and there are no findings, unless each of the names is some stage's.
  claim before Jobs.cancel() { stages.check_names(settings.stages, _) returned _ }
  claim before stages.check_names(_, known) { last stages.of returned found and found == known }
  claim if succeeds { stages.check_names(settings.stages, _) returned _ }

  // A second job is judged by what the pairs showed.
  claim before resubmit.run(_, _, _, usual, _) {
    last pairs.measure returned measured and measured == usual
  }

  // No ordinary trial comes after a resubmit trial, so none can see its second job's work.
  claim before trial.run(_, _, _, _, _) { resubmit.run never called }
  claim if not settings.resubmit { Jobs.submit_second never called }
  claim if succeeds { (result.usual is not none) == settings.resubmit }

  // The findings report trouble exactly if a trial or a restart was cut short.
  claim if succeeds {
    (result.trouble is none)
      == (trial.run never failed and resubmit.run never failed and restart never failed)
  }

  // If none was, each stage had all of its trials, unless it wasn't chosen or is shorter than a
  // prompt stop.
  claim if succeeds and result.trouble is none {
    every each in result.results { is_finished(each, settings) }
  }

  claim if succeeds and result.trouble is none and settings.resubmit {
    every each in result.results { has_resubmissions(each, settings.trials) }
  }

  // And no trial was dropped, even from a stage that was divided.
  claim if succeeds and result.trouble is none {
    trial_count(result.results) == trial.run.calls.size
  }

  measured = calibration.measure(settings, is_starting)
  all_stages = stages.of(measured.jobs, measured.baseline.idle, settings.prompt)
  stages.check_names(settings.stages, all_stages)
  usual: Usual? = if settings.resubmit { pairs.measure(measured, settings) } else { none }
  var findings = Findings {
    calibration: measured,
    prompt: settings.prompt,
    results: all_stages.map(stage => StageResult {
      stage,
      is_too_short: stage.length() < settings.prompt,
      turn: settings.turn_of(stage.name),
    }),
    usual,
  }

  {
    try_all_stages(edit findings, settings)
    if usual is some(of_pairs) { resubmit_in_all_stages(edit findings, of_pairs, settings) }
  } catch trouble {
    findings.trouble = trouble
  }

  // This comes last, since dividing a stage moves its trials and judges them again.
  findings.results = jams.blamed(findings.results)
  findings
}

fn try_all_stages(edit findings: Findings, settings: Settings) {
  proved require every each in findings.results { is_fairly_marked(each, settings) }

  claim before trial.run(_, _, measured, _, _) { is_ready(old findings, measured, settings) }
  claim before trial.run(stage, _, _, _, _) { settings.chooses(stage.name) }
  claim if succeeds {
    every each in findings.results { is_finished(each, settings) }
  }

  claim if succeeds {
    trial_count(findings.results) == trial_count(old findings.results) + trial.run.calls.size
  }

  claim succeeds == (trial.run never failed and restart never failed)
  claim if succeeds { has_true_flag(findings, old findings, settings) }

  for turn in 0..settings.turns() {
    invariant has_true_flag(findings, old findings, settings)
    invariant trial.run never failed and restart never failed
    invariant every each in findings.results { is_finished_before(each, turn, settings) }
    invariant trial_count(findings.results)
      == trial_count(old findings.results) + trial.run.calls.size

    try_stages_in_turn(edit findings, turn, settings)
  }
}

fn try_stages_in_turn(edit findings: Findings, turn: Size, settings: Settings) {
  proved require every each in findings.results { is_finished_before(each, turn, settings) }

  claim before trial.run(_, _, measured, _, _) { is_ready(old findings, measured, settings) }
  claim before trial.run(stage, _, _, _, _) { settings.turn_of(stage.name) == turn }
  claim if succeeds {
    every each in findings.results { is_finished_before(each, turn + 1, settings) }
  }

  claim if succeeds {
    trial_count(findings.results) == trial_count(old findings.results) + trial.run.calls.size
  }

  claim succeeds == (trial.run never failed and restart never failed)
  claim if succeeds { has_true_flag(findings, old findings, settings) }

  var index = 0
  while index < findings.results.size {
    invariant has_true_flag(findings, old findings, settings)
    invariant trial.run never failed and restart never failed
    invariant every each in findings.results { is_finished_before(each, turn, settings) }
    invariant every at in 0..index { is_finished_before(findings.results[at], turn + 1, settings) }
    invariant trial_count(findings.results)
      == trial_count(old findings.results) + trial.run.calls.size

    if findings.results[index].is_due(turn) {
      try_stage(edit findings, index, settings)

      // Both parts need trials too.
      if split_at_hidden_boundary(edit findings, index, settings) { continue }
    }

    index += 1
  }
}

fn try_stage(edit findings: Findings, index: Size, settings: Settings) {
  claim before trial.run(tried, _, _, _, _) { tried == (old findings.results)[index].stage }
  claim before trial.run(_, _, measured, _, _) { is_ready(old findings, measured, settings) }
  claim if succeeds { has_true_flag(findings, old findings, settings) }
  claim if succeeds {
    has_more_trials(findings.results, old findings.results, index, settings.trials)
  }

  claim if succeeds { trial.run.calls.size == settings.trials }
  claim if succeeds {
    trial_count(findings.results) == trial_count(old findings.results) + settings.trials
  }

  stage = findings.results[index].stage
  for point in stage.cancel_points(settings.trials, settings.prompt) {
    invariant has_true_flag(findings, old findings, settings)

    done = try_point(edit findings, index, point, settings)
    findings.results[index].trials.push(done)
  }
}

// All that has changed is that the stage at `index` has `count` more trials.
spec fn has_more_trials(now: [StageResult], was: [StageResult], index: Size, count: Int) -> Bool {
  index < now.size == was.size
    and now[..index] == was[..index]
    and now[index + 1..] == was[index + 1..]
    and now[index].is_too_short == was[index].is_too_short
    and now[index].turn == was[index].turn
    and now[index].stage == was[index].stage
    and now[index].trials.size == was[index].trials.size + count
}

// Returns whether it found one. Each trial so far then goes to the part that it was made in.
fn split_at_hidden_boundary(edit findings: Findings, index: Size, settings: Settings) -> Bool {
  claim before trial.run(tried, _, _, _, _) { tried == (old findings.results)[index].stage }
  claim before trial.run(_, _, measured, _, _) { is_ready(old findings, measured, settings) }
  claim if succeeds { has_true_flag(findings, old findings, settings) }
  claim if succeeds and not result {
    has_more_trials(findings.results, old findings.results, index, trial.run.calls.size)
  }

  claim if succeeds and result {
    findings.results.size == old findings.results.size + 1
      and findings.results[..index] == (old findings.results)[..index]
      and findings.results[index + 2..] == (old findings.results)[index + 1..]
      and is_part_of(findings.results[index], (old findings.results)[index])
      and is_part_of(findings.results[index + 1], (old findings.results)[index])
  }

  claim if succeeds {
    trial_count(findings.results) == trial_count(old findings.results) + trial.run.calls.size
  }

  stage = findings.results[index].stage
  clue = boundaries.clue(stage, findings.results[index].trials) else return false
  point = boundaries.second_point(stage, clue, settings.prompt) else return false
  (first, second) =
    boundaries.split(stage, clue, findings.calibration, settings.prompt) else return false
  follow_up = try_point(edit findings, index, point, settings)
  findings.results[index].trials.push(follow_up)
  if not boundaries.is_confirmed(clue, follow_up) { return false }

  turn = findings.results[index].turn
  var earlier = StageResult { stage: first, is_too_short: false, turn }
  var later = StageResult { stage: second, is_too_short: false, turn }
  for done in findings.results[index].trials {
    is_in_second = done.timeline is some(times) and times.returned >= second.start()
    edit part = if is_in_second { later } else { earlier }
    part.trials.push(
      boundaries.judge_again(done, part.stage, findings.calibration, settings.prompt)
    )
  }

  prove earlier.trials.size + later.trials.size == findings.results[index].trials.size
  prove trial_count(findings.results) == trial_count(old findings.results) + 1
  findings.results[index] = earlier
  findings.results.insert(index + 1, later)
  true
}

spec fn is_part_of(stage: StageResult, whole: StageResult) -> Bool {
  not stage.is_too_short and stage.turn == whole.turn and stage.stage.name == whole.stage.name
}

fn try_point(edit findings: Findings, index: Size, point: Int, settings: Settings) -> Trial {
  claim before trial.run(tried, _, _, _, _) { tried == (old findings.results)[index].stage }
  claim before trial.run(_, _, measured, _, _) { is_ready(old findings, measured, settings) }
  claim if succeeds { has_true_flag(findings, old findings, settings) }
  claim findings.results == old findings.results
  claim if succeeds { trial.run.calls.size == 1 }

  // A trial that follows an unsettled one always has a successful restart before it.
  claim before trial.run(_, _, _, _, _) { old findings.is_settled or restart returned _ }
  claim if succeeds {
    last trial.run returned done and findings.is_settled == done.is_settled
  }

  // No other trial has a restart before it, and each is numbered one higher than the last.
  claim if old findings.is_settled { restart never called }
  claim if succeeds {
    findings.trials_run == old findings.trials_run + 1
      and last trial.run returned done
      and result == Trial { ..done, number: findings.trials_run }
  }

  if not findings.is_settled {
    restart(findings.calibration, settings, edit findings.restarts)
  }

  stage = findings.results[index].stage
  Log.line("canceling a job at {step * (stage.origin() + point)}, in stage {stage.name}")
  findings.is_settled = false
  done = trial.run(
    stage,
    point,
    findings.calibration,
    settings,
    longest_remainder_after(findings, index),
  )
  findings.is_settled = done.is_settled
  findings.trials_run += 1
  Trial { ..done, number: findings.trials_run }
}

// A stage that's earlier in the job has longer trials. If it has a later turn, light work that's
// left running could pass for idling now, and yet add up in those.
fn longest_remainder_after(findings: Findings, index: Size) -> Size {
  now = findings.results[index].turn else panic("a stage that's tried was chosen")
  var longest: Size = 0
  for later in findings.results {
    if later.turn is some(turn) and turn > now and not later.is_too_short {
      longest = max(longest, trial.longest_remainder(later.stage, findings.calibration))
    }
  }

  longest
}

fn resubmit_in_all_stages(edit findings: Findings, usual: Usual, settings: Settings) {
  proved require every each in findings.results { is_fairly_marked(each, settings) }

  claim before resubmit.run(stage, _, _, _, _) { settings.chooses(stage.name) }
  claim before resubmit.run(_, _, measured, given, _) {
    given == usual and is_ready_to_resubmit(old findings, measured, usual, settings)
  }

  // The stages and their ordinary trials stay as they were.
  claim has_same_trials(findings.results, old findings.results)
  claim if succeeds {
    every each in findings.results { has_resubmissions(each, settings.trials) }
  }

  claim succeeds == (resubmit.run never failed and restart never failed)

  for turn in 0..settings.turns() {
    invariant has_true_resubmit_flag(findings, old findings, usual, settings)
    invariant every each in findings.results { has_resubmissions_before(each, turn, settings) }

    resubmit_in_turn(edit findings, turn, usual, settings)
  }
}

spec fn has_resubmissions_before(stage: StageResult, turn: Int, settings: Settings) -> Bool {
  is_fairly_marked(stage, settings)
    and if stage.turn is some(own) and own < turn { has_resubmissions(stage, settings.trials) }
}

fn resubmit_in_turn(edit findings: Findings, turn: Size, usual: Usual, settings: Settings) {
  proved require every each in findings.results { has_resubmissions_before(each, turn, settings) }

  claim before resubmit.run(stage, _, _, _, _) { settings.turn_of(stage.name) == turn }
  claim before resubmit.run(_, _, measured, given, _) {
    given == usual and is_ready_to_resubmit(old findings, measured, usual, settings)
  }

  claim if succeeds {
    has_true_resubmit_flag(findings, old findings, usual, settings)
  }

  claim has_same_trials(findings.results, old findings.results)
  claim if succeeds {
    every each in findings.results { has_resubmissions_before(each, turn + 1, settings) }
  }

  claim succeeds == (resubmit.run never failed and restart never failed)

  for index in 0..findings.results.size {
    invariant has_true_resubmit_flag(findings, old findings, usual, settings)
    invariant every each in findings.results { has_resubmissions_before(each, turn, settings) }
    invariant every at in 0..index {
      has_resubmissions_before(findings.results[at], turn + 1, settings)
    }

    if findings.results[index].is_due(turn) {
      resubmit_in_stage(edit findings, index, usual, settings)
    }
  }
}

fn resubmit_in_stage(edit findings: Findings, index: Size, usual: Usual, settings: Settings) {
  claim before resubmit.run(tried, _, _, _, _) { tried == (old findings.results)[index].stage }
  claim before resubmit.run(_, _, measured, given, _) {
    given == usual and is_ready_to_resubmit(old findings, measured, usual, settings)
  }

  claim if succeeds {
    has_true_resubmit_flag(findings, old findings, usual, settings)
  }

  claim has_same_trials(findings.results, old findings.results)
  claim if succeeds {
    findings.results[index].resubmissions.size >= settings.trials
      and findings.results[..index] == (old findings.results)[..index]
      and findings.results[index + 1..] == (old findings.results)[index + 1..]
  }

  claim succeeds == (resubmit.run never failed and restart never failed)

  stage = findings.results[index].stage
  for point in stage.cancel_points(settings.trials, settings.prompt) {
    invariant has_true_resubmit_flag(findings, old findings, usual, settings)

    done = resubmit_at(edit findings, stage, point, usual, settings)
    findings.results[index].resubmissions.push(done)
  }
}

spec fn has_same_trials(now: [StageResult], was: [StageResult]) -> Bool {
  now.size == was.size and every at, each in now {
    each == StageResult { ..was[at], resubmissions: each.resubmissions }
  }
}

fn resubmit_at(
  edit findings: Findings,
  stage: Stage,
  point: Int,
  usual: Usual,
  settings: Settings,
) -> Resubmission {
  claim before resubmit.run(tried, _, _, _, _) { tried == stage }
  claim before resubmit.run(_, _, measured, given, _) {
    given == usual and is_ready_to_resubmit(old findings, measured, usual, settings)
  }

  claim if succeeds {
    has_true_resubmit_flag(findings, old findings, usual, settings)
  }

  claim findings.results == old findings.results
  claim if succeeds {
    findings.trials_run == old findings.trials_run + 1
      and last resubmit.run returned done
      and result == Resubmission { ..done, number: findings.trials_run }
      and findings.is_settled == done.is_settled
  }

  // One that follows an unsettled trial of either kind always has a successful restart before it.
  claim before resubmit.run(_, _, _, _, _) { old findings.is_settled or restart returned _ }

  if not findings.is_settled {
    restart(findings.calibration, settings, edit findings.restarts)
  }

  Log.line("resubmitting a job at {step * (stage.origin() + point)}, in stage {stage.name}")
  findings.is_settled = false
  done = resubmit.run(stage, point, findings.calibration, usual, settings)
  findings.is_settled = done.is_settled
  findings.trials_run += 1
  Resubmission { ..done, number: findings.trials_run }
}
