// Finds the boundaries that /proc doesn't show, as between two stages that both only compute. A job
// that stops late inside a stage may have reached one, or may just take that long to stop. A second
// cancellation, at another point, tells which: at a boundary it stops at the same time as the
// first.
import ./calibration { Calibration }
import ./stages { Stage }
import ./trial { Trial }
import ./verdict { Landmarks, Timeline }

// Returns the trial to follow up, which is the one that went on the longest inside the stage.
pub fn clue(stage: Stage, trials: [Trial]) -> Timeline? {
  // An excluded trial never leads to a division, and an announced stage is never divided.
  claim if result is some(times) {
    stage.marks_seen == 0
      and any each in trials { each.outcome is :counted(_) and each.timeline == times }
  }

  if stage.marks_seen > 0 { return none }  // The user has said where this stage ends.

  late = trials.filter(each => each.outcome is :counted(:within_stage))
  late.filter_map(each => each.timeline).max_by(times => times.stopped - times.sent)
}

// The two cancellations have to be at least `gap` apart, or chance could make them stop together.
// A later one is safer, since an earlier one may be on the far side of another boundary.
pub fn second_point(stage: Stage, clue: Timeline, gap: Size) -> Int? {
  if clue.stopped - clue.sent >= 2 * gap { return (clue.sent + clue.stopped) / 2 }
  if clue.sent - gap >= stage.start() { clue.sent - gap } else { none }
}

pub fn is_confirmed(clue: Timeline, second: Trial) -> Bool {
  claim if result {
    second.outcome is :counted(_) and second.timeline?.completed is none
  }

  if second.outcome is :excluded(_) { return false }
  times = second.timeline else panic("a trial that counts was canceled")
  if times.completed is not none { return false }  // It stopped at its end, and not at a boundary.

  2 * (times.stopped - clue.stopped).abs() < (times.sent - clue.sent).abs()
}

// Divides the stage where the clue stopped, unless a part would be too short to test.
pub fn split(stage: Stage, clue: Timeline, measured: Calibration, prompt: Size) -> (Stage, Stage)? {
  claim if result is some((first, second)) {
    first.name == stage.name and second.name == stage.name
  }

  // A job is seen to stop a little before it does, by as much as the complete jobs would be.
  (rough, _) = try split_at(stage, clue.stopped, prompt)
  seen = Landmarks.of(rough, measured.jobs, measured.baseline, prompt).boundary.latest
  split_at(stage, clue.stopped + max(clue.stopped - seen, 0), prompt)
}

fn split_at(stage: Stage, at: Int, shortest: Size) -> (Stage, Stage)? {
  is_inside = stage.start() + shortest < at < stage.start() + stage.length() - shortest
  if is_inside { stage.split(at) } else { none }
}

// Judges a trial again, now that it's known to have been made in this part of its stage.
pub fn judge_again(trial: Trial, part: Stage, measured: Calibration, prompt: Size) -> Trial {
  // Only the outcome changes, and it still comes from the trial's own timeline.
  claim result == Trial { ..trial, outcome: result.outcome }
  claim result.outcome == match trial.timeline {
    some(times) =>
      verdict.judge(times, Landmarks.of(part, measured.jobs, measured.baseline, prompt), prompt)
    none => trial.outcome
  }

  times = trial.timeline else return trial
  landmarks = Landmarks.of(part, measured.jobs, measured.baseline, prompt)
  Trial { ..trial, outcome: verdict.judge(times, landmarks, prompt) }
}
