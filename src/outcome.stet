// What a trial of either kind comes to, and what a stage's trials come to together.

pub table Exclusion | label: Str {
  finished_first    | "the job finished before the cancellation"
  job_failed        | "the job failed before the cancellation"
  stuck             | "the job got stuck before it could be canceled"
  missed_stage      | "the job wasn't in this stage"
  cancel_failed     | "the cancel command didn't succeed"
  slow_cancel       | "the work stopped at some point during a slow cancel command"
  completed_quietly | "the job completed with no more work, so it may have finished first"
  completed_early   | "the submit command reported success for a job that was cut short"
  completed_soon    | "the job completed just after the cancellation, so it may have finished first"
}

// An ordinary trial that counts has a verdict, and a resubmit trial has an impact.
pub type Outcome<T> = counted(T) | excluded(Exclusion)

// The worse that something is, the higher its rank.
pub trait Ranked { rank(self) -> Int }

// A stage is as bad as the worst of its trials that count.
pub fn worst<T: Ranked + Equal + Copy>(outcomes: [Outcome<T>]) -> T? {
  claim (result is none) == outcomes.all(each => each is :excluded(_))
  claim if result is some(found) { outcomes.has(:counted(found)) }
  claim every each in outcomes {
    if each is :counted(one) { result is some(found) and one.rank() <= found.rank() }
  }

  outcomes
    .filter_map(each => if each is :counted(one) { one } else { none })
    .max_by(one => one.rank())
}
