// The whole experiment: calibrates, runs each stage's trials, and then any resubmit trials.
import ./boundaries
import ./calibration { Calibration }
import ./impact { Impact }
import ./pairs { Usual }
import ./recording { Gain }
import ./resubmit { Resubmission }
import ./settings { Settings }
import ./settling
import ./stages { Stage }
import ./target { Jobs, Service, Trouble }
import ./trial { Trial }
import ./verdict { Verdict }
import ./watch { Rest, Watch, is_left_alone, is_left_at, quiet_rest }
import ./work { step }

pub data StageResult {
  stage: Stage,
  is_too_short: Bool,
  turn: Size?,  // when it's tried, or none if it wasn't chosen
  trials: List<Trial> = [],
  resubmissions: List<Resubmission> = [],
}

pub fn StageResult.is_chosen(self) -> Bool { @turn is not none }

// A stage that's shorter than a prompt stop isn't tried, since it would be over either way.
pub fn StageResult.is_passed_over(self) -> Bool {
  claim result == (@is_too_short or @turn is none)

  @is_too_short or not @is_chosen()
}

fn StageResult.is_due(self, turn: Size) -> Bool { @turn == turn and not @is_too_short }

pub fn StageResult.verdict(self) -> Verdict? {
  // It's the verdict of a trial that counts, and is late if any of those was.
  claim if result is some(worst) {
    any each in @trials { each.outcome == :counted(worst) }
  }

  claim every each in @trials {
    if each.outcome is :counted(found) {
      result is some(worst) and Int(found) <= Int(worst) and (worst.is_late or not found.is_late)
    }
  }

  verdict.overall(@trials.map(each => each.outcome))
}

pub fn StageResult.impact(self) -> Impact? {
  // It's the worst among the resubmit trials that count.
  claim if result is some(worst) {
    any each in @resubmissions { each.outcome == :counted(worst) }
  }

  claim every each in @resubmissions {
    if each.outcome is :counted(found) { result is some(worst) and Int(found) <= Int(worst) }
  }

  impact.worst(@resubmissions.map(each => each.outcome))
}

spec fn StageResult.is_finished(self, settings: Settings) -> Bool {
  @is_fairly_marked(settings) and (@is_passed_over() or @trials.size >= settings.trials)
}

spec fn StageResult.is_finished_before(self, turn: Int, settings: Settings) -> Bool {
  @is_fairly_marked(settings) and if @turn is some(own) and own < turn { @is_finished(settings) }
}

spec fn StageResult.has_resubmissions(self, count: Size) -> Bool {
  @is_passed_over() or @resubmissions.size >= count
}

spec fn StageResult.is_fairly_marked(self, settings: Settings) -> Bool {
  @turn == settings.turn_of(@stage.name) and if @is_too_short { @stage.length() < settings.prompt }
}

spec fn trial_count(results: [StageResult]) -> Int { results.sum(each => each.trials.size) }

pub data Findings {
  calibration: Calibration,
  prompt: Size,  // how many steps a prompt stop may take
  results: List<StageResult>,
  usual: Usual? = none,  // none unless jobs are to be resubmitted
  trials_run: Size = 0,
  restarts: Size = 0,
  is_settled: Bool = true,
  trouble: Trouble? = none,  // why the trials ended early
}

// The service has just been seen to be quiet. It has also gained no more than a complete job
// leaves, unless it has had no trial since it was calibrated or restarted.
spec fn is_fit_for_trial(measured: Calibration, settings: Settings) -> Bool {
  is_left_at(settling.settled_rest(measured.baseline, settings, Gain {}))
    or (is_left_at(quiet_rest(measured.baseline.idle, settings))
      and after trial.run returned _ { restart returned _ })
}

// The same, for a method that began with the findings `was`. It may rely on their flag for as long
// as it leaves the service alone.
spec fn is_ready(was: Findings, measured: Calibration, settings: Settings) -> Bool {
  is_untouched = is_left_alone() and Watch.is_at never called and trial.run never called
  is_checked = is_left_at(settling.settled_rest(measured.baseline, settings, Gain {}))
    or (is_fit_for_trial(measured, settings) and restart returned _)
  measured == was.calibration and (is_checked or (was.is_settled and is_untouched))
}

spec fn Findings.has_true_flag(self, was: Findings, settings: Settings) -> Bool {
  @calibration == was.calibration and if @is_settled { is_ready(was, @calibration, settings) }
}

// Likewise for a resubmit trial, after which it may have gained as much as a pair left.
spec fn is_fit_to_resubmit(measured: Calibration, usual: Usual, settings: Settings) -> Bool {
  is_left_at(settling.settled_rest(measured.baseline, settings, usual.gain))
    or (is_left_at(quiet_rest(measured.baseline.idle, settings))
      and (after trial.run returned _ { restart returned _ })
      and after resubmit.run returned _ { restart returned _ })
}

// The same, for a method that began with the findings `was`, and runs no ordinary trial.
spec fn is_ready_to_resubmit(
  was: Findings,
  measured: Calibration,
  usual: Usual,
  settings: Settings,
) -> Bool {
  is_untouched = is_left_alone() and Watch.is_at never called and resubmit.run never called
  is_restarted = is_left_at(quiet_rest(measured.baseline.idle, settings))
    and restart returned _
    and after resubmit.run returned _ { restart returned _ }
  measured == was.calibration
    and (is_left_at(settling.settled_rest(measured.baseline, settings, usual.gain))
      or is_restarted
      or (was.is_settled and is_untouched))
}

spec fn Findings.has_true_resubmit_flag(
  self,
  was: Findings,
  usual: Usual,
  settings: Settings,
) -> Bool {
  @calibration == was.calibration
    and if @is_settled { is_ready_to_resubmit(was, @calibration, usual, settings) }
}

// Fails if the service or its pairs can't be measured, or no stage has one of the chosen names.
// After that, any trouble is one of the findings.
pub fn run(settings: Settings, is_starting: Bool) -> Findings {
  claim before trial.run(_, _, measured, _, _) { is_fit_for_trial(measured, settings) }
  claim before resubmit.run(_, _, measured, usual, _) {
    is_fit_to_resubmit(measured, usual, settings)
  }

  // No trial is aimed at a stage that wasn't chosen.
  claim before trial.run(stage, _, _, _, _) { settings.chooses(stage.name) }
  claim before resubmit.run(stage, _, _, _, _) { settings.chooses(stage.name) }

  // Nothing is canceled, and there are no findings, unless each of the names is some stage's.
  claim before Jobs.cancel() { stages.check_names(settings.stages, _) returned _ }
  claim before stages.check_names(_, known) { last stages.of returned found and found == known }
  claim if succeeds { stages.check_names(settings.stages, _) returned _ }

  // A second job is judged by what the pairs showed.
  claim before resubmit.run(_, _, _, usual, _) {
    last pairs.measure returned measured and measured == usual
  }

  // No ordinary trial comes after a resubmit trial, so none can see its second job's work.
  claim before trial.run(_, _, _, _, _) { resubmit.run never called }
  claim if not settings.resubmit { Jobs.submit_second never called }
  claim if succeeds { (result.usual is not none) == settings.resubmit }

  // The findings report trouble exactly if a trial or a restart was cut short.
  claim if succeeds {
    (result.trouble is none)
      == (trial.run never failed and resubmit.run never failed and restart never failed)
  }

  // If none was, each stage had all of its trials, unless it wasn't chosen or is shorter than a
  // prompt stop.
  claim if succeeds and result.trouble is none {
    every each in result.results { each.is_finished(settings) }
  }

  claim if succeeds and result.trouble is none and settings.resubmit {
    every each in result.results { each.has_resubmissions(settings.trials) }
  }

  // And no trial was dropped, even from a stage that was divided.
  claim if succeeds and result.trouble is none {
    trial_count(result.results) == trial.run.calls.size
  }

  measured = calibration.measure(settings, is_starting)
  all_stages = stages.of(measured.jobs, measured.baseline.idle, settings.prompt)
  stages.check_names(settings.stages, all_stages)
  usual: Usual? = if settings.resubmit { pairs.measure(measured, settings) } else { none }
  var findings = Findings {
    calibration: measured,
    prompt: settings.prompt,
    results: all_stages.map(stage => StageResult {
      stage,
      is_too_short: stage.length() < settings.prompt,
      turn: settings.turn_of(stage.name),
    }),
    usual,
  }

  {
    findings.try_all_stages(settings)
    if usual is some(of_pairs) { findings.resubmit_in_all_stages(of_pairs, settings) }
  } catch trouble {
    findings.trouble = trouble
  }

  // This comes last, since dividing a stage moves its trials and judges them again.
  findings.results = with_jams_blamed(findings.results)
  findings
}

fn with_jams_blamed(results: [StageResult]) -> List<StageResult> {
  claim trial_count(result) == trial_count(results)

  results.map(result => StageResult {
    ..result,
    trials: result.trials.map(each => blamed_if_jammed(each, results)),
  })
}

// A jammed service looks idle, so a jam only shows when the next job gets stuck.
fn blamed_if_jammed(suspect: Trial, results: [StageResult]) -> Trial {
  // Only the outcome changes. An excluded trial stays excluded, and a late one stays late.
  claim result == suspect
    or (suspect.outcome is :counted(_)
      and result == Trial { ..suspect, outcome: :counted(:jams_service) })

  // A trial that didn't settle is followed by a restart, so it isn't to blame for the next job.
  if suspect.outcome is :excluded(_) or not suspect.is_settled { return suspect }

  is_next_stuck = results.any(result => {
    result.trials.any(next => next.number == suspect.number + 1 and next.is_stuck())
      or result.resubmissions.any(
        next => next.number == suspect.number + 1 and next.is_first_stuck()
      )
  })

  if is_next_stuck { Trial { ..suspect, outcome: :counted(:jams_service) } } else { suspect }
}

fn Findings.try_all_stages(edit self, settings: Settings) {
  proved require every each in @results { each.is_fairly_marked(settings) }

  claim before trial.run(_, _, measured, _, _) { is_ready(old self, measured, settings) }
  claim before trial.run(stage, _, _, _, _) { settings.chooses(stage.name) }
  claim if succeeds {
    every each in @results { each.is_finished(settings) }
  }

  claim if succeeds {
    trial_count(@results) == trial_count(old @results) + trial.run.calls.size
  }

  claim succeeds == (trial.run never failed and restart never failed)
  claim if succeeds { @has_true_flag(old self, settings) }

  for turn in 0..settings.turns() {
    invariant @has_true_flag(old self, settings)
    invariant trial.run never failed and restart never failed
    invariant every each in @results { each.is_finished_before(turn, settings) }
    invariant trial_count(@results) == trial_count(old @results) + trial.run.calls.size

    @try_stages_in_turn(turn, settings)
  }
}

fn Findings.try_stages_in_turn(edit self, turn: Size, settings: Settings) {
  proved require every each in @results { each.is_finished_before(turn, settings) }

  claim before trial.run(_, _, measured, _, _) { is_ready(old self, measured, settings) }
  claim before trial.run(stage, _, _, _, _) { settings.turn_of(stage.name) == turn }
  claim if succeeds {
    every each in @results { each.is_finished_before(turn + 1, settings) }
  }

  claim if succeeds {
    trial_count(@results) == trial_count(old @results) + trial.run.calls.size
  }

  claim succeeds == (trial.run never failed and restart never failed)
  claim if succeeds { @has_true_flag(old self, settings) }

  var index = 0
  while index < @results.size {
    invariant @has_true_flag(old self, settings)
    invariant trial.run never failed and restart never failed
    invariant every each in @results { each.is_finished_before(turn, settings) }
    invariant every at in 0..index { @results[at].is_finished_before(turn + 1, settings) }
    invariant trial_count(@results) == trial_count(old @results) + trial.run.calls.size

    if @results[index].is_due(turn) {
      @try_stage(index, settings)
      if @split_at_hidden_boundary(index, settings) { continue }  // Both parts need trials too.
    }

    index += 1
  }
}

fn Findings.try_stage(edit self, index: Size, settings: Settings) {
  claim before trial.run(tried, _, _, _, _) { tried == (old @results)[index].stage }
  claim before trial.run(_, _, measured, _, _) { is_ready(old self, measured, settings) }
  claim if succeeds { @has_true_flag(old self, settings) }
  claim if succeeds {
    has_more_trials(@results, old @results, index, settings.trials)
  }

  claim if succeeds { trial.run.calls.size == settings.trials }
  claim if succeeds {
    trial_count(@results) == trial_count(old @results) + settings.trials
  }

  stage = @results[index].stage
  for point in stage.cancel_points(settings.trials, settings.prompt) {
    invariant @has_true_flag(old self, settings)

    done = @try_point(index, point, settings)
    @results[index].trials.push(done)
  }
}

// All that has changed is that the stage at `index` has `count` more trials.
spec fn has_more_trials(now: [StageResult], was: [StageResult], index: Size, count: Int) -> Bool {
  index < now.size == was.size
    and now[..index] == was[..index]
    and now[index + 1..] == was[index + 1..]
    and now[index].is_too_short == was[index].is_too_short
    and now[index].turn == was[index].turn
    and now[index].stage == was[index].stage
    and now[index].trials.size == was[index].trials.size + count
}

// Returns whether it found one. Each trial so far then goes to the part that it was made in.
fn Findings.split_at_hidden_boundary(edit self, index: Size, settings: Settings) -> Bool {
  claim before trial.run(tried, _, _, _, _) { tried == (old @results)[index].stage }
  claim before trial.run(_, _, measured, _, _) { is_ready(old self, measured, settings) }
  claim if succeeds { @has_true_flag(old self, settings) }
  claim if succeeds and not result {
    has_more_trials(@results, old @results, index, trial.run.calls.size)
  }

  claim if succeeds and result {
    @results.size == old @results.size + 1
      and @results[..index] == (old @results)[..index]
      and @results[index + 2..] == (old @results)[index + 1..]
      and @results[index].is_part_of((old @results)[index])
      and @results[index + 1].is_part_of((old @results)[index])
  }

  claim if succeeds {
    trial_count(@results) == trial_count(old @results) + trial.run.calls.size
  }

  stage = @results[index].stage
  clue = boundaries.clue(stage, @results[index].trials) else return false
  point = boundaries.second_point(stage, clue, settings.prompt) else return false
  (first, second) = boundaries.split(stage, clue, @calibration, settings.prompt) else return false
  follow_up = @try_point(index, point, settings)
  @results[index].trials.push(follow_up)
  if not boundaries.is_confirmed(clue, follow_up) { return false }

  turn = @results[index].turn
  var earlier = StageResult { stage: first, is_too_short: false, turn }
  var later = StageResult { stage: second, is_too_short: false, turn }
  for done in @results[index].trials {
    is_in_second = done.timeline is some(times) and times.returned >= second.start()
    edit part = if is_in_second { later } else { earlier }
    part.trials.push(boundaries.judge_again(done, part.stage, @calibration, settings.prompt))
  }

  prove earlier.trials.size + later.trials.size == @results[index].trials.size
  prove trial_count(@results) == trial_count(old @results) + 1
  @results[index] = earlier
  @results.insert(index + 1, later)
  true
}

spec fn StageResult.is_part_of(self, whole: StageResult) -> Bool {
  not @is_too_short and @turn == whole.turn and @stage.name == whole.stage.name
}

fn Findings.try_point(edit self, index: Size, point: Int, settings: Settings) -> Trial {
  claim before trial.run(tried, _, _, _, _) { tried == (old @results)[index].stage }
  claim before trial.run(_, _, measured, _, _) { is_ready(old self, measured, settings) }
  claim if succeeds { @has_true_flag(old self, settings) }
  claim @results == old @results
  claim if succeeds { trial.run.calls.size == 1 }

  // A trial that follows an unsettled one always has a successful restart before it.
  claim before trial.run(_, _, _, _, _) { old @is_settled or restart returned _ }
  claim if succeeds {
    last trial.run returned done and @is_settled == done.is_settled
  }

  // No other trial has a restart before it, and each is numbered one higher than the last.
  claim if old @is_settled { restart never called }
  claim if succeeds {
    @trials_run == old @trials_run + 1
      and last trial.run returned done
      and result == Trial { ..done, number: @trials_run }
  }

  if not @is_settled { restart(@calibration, settings, edit @restarts) }

  stage = @results[index].stage
  Log.line("canceling a job at {step * (stage.origin() + point)}, in stage {stage.name}")
  @is_settled = false
  done = trial.run(stage, point, @calibration, settings, @longest_remainder_after(index))
  @is_settled = done.is_settled
  @trials_run += 1
  Trial { ..done, number: @trials_run }
}

// A stage that's earlier in the job has longer trials. If it has a later turn, light work that's
// left running could pass for idling now, and yet add up in those.
fn Findings.longest_remainder_after(self, index: Size) -> Size {
  now = @results[index].turn else panic("a stage that's tried was chosen")
  var longest: Size = 0
  for later in @results {
    if later.turn is some(turn) and turn > now and not later.is_too_short {
      longest = max(longest, trial.longest_remainder(later.stage, @calibration))
    }
  }

  longest
}

fn Findings.resubmit_in_all_stages(edit self, usual: Usual, settings: Settings) {
  proved require every each in @results { each.is_fairly_marked(settings) }

  claim before resubmit.run(stage, _, _, _, _) { settings.chooses(stage.name) }
  claim before resubmit.run(_, _, measured, given, _) {
    given == usual and is_ready_to_resubmit(old self, measured, usual, settings)
  }

  // The stages and their ordinary trials stay as they were.
  claim has_same_trials(@results, old @results)
  claim if succeeds {
    every each in @results { each.has_resubmissions(settings.trials) }
  }

  claim succeeds == (resubmit.run never failed and restart never failed)

  for turn in 0..settings.turns() {
    invariant @has_true_resubmit_flag(old self, usual, settings)
    invariant every each in @results { each.has_resubmissions_before(turn, settings) }

    @resubmit_in_turn(turn, usual, settings)
  }
}

spec fn StageResult.has_resubmissions_before(self, turn: Int, settings: Settings) -> Bool {
  @is_fairly_marked(settings)
    and if @turn is some(own) and own < turn { @has_resubmissions(settings.trials) }
}

fn Findings.resubmit_in_turn(edit self, turn: Size, usual: Usual, settings: Settings) {
  proved require every each in @results { each.has_resubmissions_before(turn, settings) }

  claim before resubmit.run(stage, _, _, _, _) { settings.turn_of(stage.name) == turn }
  claim before resubmit.run(_, _, measured, given, _) {
    given == usual and is_ready_to_resubmit(old self, measured, usual, settings)
  }

  claim if succeeds { @has_true_resubmit_flag(old self, usual, settings) }
  claim has_same_trials(@results, old @results)
  claim if succeeds {
    every each in @results { each.has_resubmissions_before(turn + 1, settings) }
  }

  claim succeeds == (resubmit.run never failed and restart never failed)

  for index in 0..@results.size {
    invariant @has_true_resubmit_flag(old self, usual, settings)
    invariant every each in @results { each.has_resubmissions_before(turn, settings) }
    invariant every at in 0..index { @results[at].has_resubmissions_before(turn + 1, settings) }

    if @results[index].is_due(turn) { @resubmit_in_stage(index, usual, settings) }
  }
}

fn Findings.resubmit_in_stage(edit self, index: Size, usual: Usual, settings: Settings) {
  claim before resubmit.run(tried, _, _, _, _) { tried == (old @results)[index].stage }
  claim before resubmit.run(_, _, measured, given, _) {
    given == usual and is_ready_to_resubmit(old self, measured, usual, settings)
  }

  claim if succeeds { @has_true_resubmit_flag(old self, usual, settings) }
  claim has_same_trials(@results, old @results)
  claim if succeeds {
    @results[index].resubmissions.size >= settings.trials
      and @results[..index] == (old @results)[..index]
      and @results[index + 1..] == (old @results)[index + 1..]
  }

  claim succeeds == (resubmit.run never failed and restart never failed)

  stage = @results[index].stage
  for point in stage.cancel_points(settings.trials, settings.prompt) {
    invariant @has_true_resubmit_flag(old self, usual, settings)

    done = @resubmit_at(stage, point, usual, settings)
    @results[index].resubmissions.push(done)
  }
}

spec fn has_same_trials(now: [StageResult], was: [StageResult]) -> Bool {
  now.size == was.size and every at, each in now {
    each == StageResult { ..was[at], resubmissions: each.resubmissions }
  }
}

fn Findings.resubmit_at(
  edit self,
  stage: Stage,
  point: Int,
  usual: Usual,
  settings: Settings,
) -> Resubmission {
  claim before resubmit.run(tried, _, _, _, _) { tried == stage }
  claim before resubmit.run(_, _, measured, given, _) {
    given == usual and is_ready_to_resubmit(old self, measured, usual, settings)
  }

  claim if succeeds { @has_true_resubmit_flag(old self, usual, settings) }
  claim @results == old @results
  claim if succeeds {
    @trials_run == old @trials_run + 1
      and last resubmit.run returned done
      and result == Resubmission { ..done, number: @trials_run }
      and @is_settled == done.is_settled
  }

  // One that follows an unsettled trial of either kind always has a successful restart before it.
  claim before resubmit.run(_, _, _, _, _) { old @is_settled or restart returned _ }

  if not @is_settled { restart(@calibration, settings, edit @restarts) }

  Log.line("resubmitting a job at {step * (stage.origin() + point)}, in stage {stage.name}")
  @is_settled = false
  done = resubmit.run(stage, point, @calibration, usual, settings)
  @is_settled = done.is_settled
  @trials_run += 1
  Resubmission { ..done, number: @trials_run }
}

// A restart is counted even if the service doesn't recover.
fn restart(measured: Calibration, settings: Settings, edit restarts: Size) {
  claim if succeeds {
    Service.restart returned :restarted and last Watch.settle returned true
  }

  claim if succeeds { is_left_at(quiet_rest(measured.baseline.idle, settings)) }

  Log.line("the service hasn't settled, so it needs a restart")
  match Service.restart() {
    :restarted => restarts += 1
    :no_way =>
      fail Trouble.other("the service didn't settle. To carry on, use --start or --restart")
    :failed(reason) => fail Trouble.other(reason)
    :timed_out | :canceled | :malformed => fail Trouble.interrupted
  }

  var warm =
    calibration.warm_up(settings.patience, measured.baseline.idle.headcount, measured.stuck_after)
  rest = Rest { idle: measured.baseline.idle, quiet: settings.quiet(), gain_limit: none }
  earliest = warm.now() + measured.baseline.cleanup_steps + settings.quiet()
  if not warm.settle(rest, earliest, settings.patience) {
    fail Trouble.other("the service didn't settle, even after a restart")
  }
}
