// Proves that the landmarks and the clock's verdicts agree with the jobs that were measured.
part of verdict

// A job that does just what a measured one did, and stops at its boundary or at its end, gets that
// verdict from the clock alone. `steps` is the trial's recording, from its stage's origin on.
pub proof fn measured_pace_gets_its_verdict(
  stage: Stage,
  span: Span,
  jobs: [CompleteJob],
  baseline: Baseline,
  steps: [Work],
  trial: Timeline,
  prompt: Size,
) {
  require stage.spans.has(span) and span.job < jobs.size
  require 0 <= trial.sent <= trial.returned and baseline.stops_at(steps, trial.sent, trial.stopped)
  require trial.is_late_stop(prompt) and trial.completed is none
  require not trial.announced_later_stage() and not trial.was_seen_to_stop(prompt)

  claim if Landmarks.of(stage, jobs, baseline, prompt) returns landmarks {
    if steps == cut_short(jobs[span.job], span, span.origin + span.end)
        and not landmarks.is_last_stage {
      judge(trial, landmarks, prompt) == :counted(:at_boundary)
    }
  }

  claim if Landmarks.of(stage, jobs, baseline, prompt) returns landmarks {
    is_end_distinct = landmarks.is_last_stage or landmarks.boundary.latest < landmarks.end.earliest
    if steps == cut_short(jobs[span.job], span, jobs[span.job].finished) and is_end_distinct {
      judge(trial, landmarks, prompt) == :counted(:at_end)
    }
  }

  if Landmarks.of(stage, jobs, baseline, prompt) returns landmarks {
    stops_in_range(landmarks.boundary, baseline, steps, trial.sent, trial.stopped)

    // The same goes for a job that runs to its end.
    stops_in_range(landmarks.end, baseline, steps, trial.sent, trial.stopped)
  }
}

// A trial is measured from its cancel and a landmark from the origin, but both find the same stop.
proof fn stops_in_range(range: Range, baseline: Baseline, steps: [Work], sent: Size, stopped: Int) {
  require baseline.stops_at(steps, sent, stopped) and stopped > sent

  claim if range.has_stop(steps, baseline) { range.has(stopped) }
}
