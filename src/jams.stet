// Blames a jam on the trial that came just before it.
import ./findings { StageResult, trial_count }
import ./trial { Trial }

pub fn blamed(results: [StageResult]) -> List<StageResult> {
  claim trial_count(result) == trial_count(results)

  results.map(result => StageResult {
    ..result,
    trials: result.trials.map(each => blamed_if_jammed(each, results)),
  })
}

// A jammed service looks idle, so a jam only shows when the next job gets stuck.
fn blamed_if_jammed(suspect: Trial, results: [StageResult]) -> Trial {
  // Only the outcome changes. An excluded trial stays excluded, and a late one stays late.
  claim result == suspect
    or (suspect.outcome is :counted(_)
      and result == Trial { ..suspect, outcome: :counted(:jams_service) })

  // A trial that didn't settle is followed by a restart, so it isn't to blame for the next job.
  if suspect.outcome is :excluded(_) or not suspect.is_settled { return suspect }

  is_next_stuck = results.any(result => {
    result.trials.any(next => next.number == suspect.number + 1 and next.is_stuck())
      or result.resubmissions.any(
        next => next.number == suspect.number + 1 and next.is_first_stuck()
      )
  })

  if is_next_stuck { Trial { ..suspect, outcome: :counted(:jams_service) } } else { suspect }
}
