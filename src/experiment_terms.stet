// The terms that the experiment's claims are written in.
part of experiment

// The service has just been seen to be quiet. It has also gained no more than a complete job
// leaves, or than `pair_gain`, unless it has had no trial since it was calibrated or restarted.
spec fn is_fit_for_trial(measured: Calibration, pair_gain: Counts, settings: Settings) -> Bool {
  is_left_at(settling.settled_rest(measured.baseline, settings, pair_gain))
    or (is_left_at(quiet_rest(measured.baseline.idle, settings))
      and (after trial.run returned _ { restart returned _ })
      and after resubmit.run returned _ { restart returned _ })
}

// The same, for a function that began with the findings `was`. It may rely on their flag for as
// long as it leaves the service alone.
spec fn is_ready(was: Findings, measured: Calibration, round: Round, settings: Settings) -> Bool {
  pair_gain = if round is :resubmit(usual) { usual.gain } else { Counts {} }
  is_untouched = is_left_alone()
    and Watch.is_at never called
    and trial.run never called
    and resubmit.run never called
  is_checked = is_left_at(settling.settled_rest(measured.baseline, settings, pair_gain))
    or (is_fit_for_trial(measured, pair_gain, settings) and restart returned _)
  measured == was.calibration and (is_checked or (was.is_settled and is_untouched))
}

// An ordinary trial may start.
spec fn may_try(was: Findings, measured: Calibration, round: Round, settings: Settings) -> Bool {
  round is :ordinary and resubmit.run never called and is_ready(was, measured, round, settings)
}

// A resubmit trial may start, and be judged by `usual`.
spec fn may_resubmit(
  was: Findings,
  measured: Calibration,
  usual: Usual,
  round: Round,
  settings: Settings,
) -> Bool {
  round == :resubmit(usual) and is_ready(was, measured, round, settings)
}

// Since the findings `was`, the calibration is unchanged and each ordinary trial has been added. An
// ordinary round has run no other kind, and the service is only called settled if it's ready.
spec fn is_in_order(now: Findings, was: Findings, round: Round, settings: Settings) -> Bool {
  now.calibration == was.calibration
    and trial_count(now.results) == trial_count(was.results) + trial.run.calls.size
    and (round is :resubmit(_) or resubmit.run never called)
    and if now.is_settled { is_ready(was, now.calibration, round, settings) }
}

spec fn is_never_cut_short() -> Bool {
  trial.run never failed and resubmit.run never failed and restart never failed
}

spec fn is_fairly_marked(each: StageResult, settings: Settings) -> Bool {
  each.turn == settings.turn_of(each.stage.name)
    and if each.is_too_short { each.stage.length() < settings.prompt }
}

spec fn trials_in(each: StageResult, round: Round) -> Int {
  if round is :ordinary { each.trials.size } else { each.resubmissions.size }
}

spec fn is_finished(each: StageResult, round: Round, settings: Settings) -> Bool {
  is_fairly_marked(each, settings)
    and (each.is_passed_over() or trials_in(each, round) >= settings.trials)
}

spec fn is_finished_before(each: StageResult, turn: Int, round: Round, settings: Settings) -> Bool {
  is_fairly_marked(each, settings)
    and if each.turn is some(own) and own < turn { is_finished(each, round, settings) }
}

// All that has changed is that the stage at `index` has `count` more of this round's trials.
spec fn has_more_trials(
  now: [StageResult],
  was: [StageResult],
  index: Size,
  round: Round,
  count: Int,
) -> Bool {
  index < now.size == was.size
    and now[..index] == was[..index]
    and now[index + 1..] == was[index + 1..]
    and now[index].is_too_short == was[index].is_too_short
    and now[index].turn == was[index].turn
    and now[index].stage == was[index].stage
    and trials_in(now[index], round) == trials_in(was[index], round) + count
}

// The stages and their ordinary trials are as they were.
spec fn has_same_trials(now: [StageResult], was: [StageResult]) -> Bool {
  now.size == was.size and every at, each in now {
    each == StageResult { ..was[at], resubmissions: each.resubmissions }
  }
}

spec fn is_part_of(part: StageResult, whole: StageResult) -> Bool {
  not part.is_too_short and part.turn == whole.turn and part.stage.name == whole.stage.name
}
