import ./outcome { worst }

const canceled = Timeline { sent: 10, returned: 11, stopped: 12 }

// It's submitted at 11, and its submit command exits after `time`.
fn second_job(time: Size) -> SecondJob {
  SecondJob { submitted: 11, exit: Exited { how: :succeeded, at: 11 + time } }
}

const refused = Exited { how: :failed("exited with 9"), at: 30 }

// The usual time is 59, so a job may take 74.9.
fn outcome_of(second: SecondJob?) -> Outcome<Impact> { judge(canceled, second, 59, 10) }

test outcome_of {
  second_job(1)                              => :counted(:not_delayed)
  second_job(74)                             => :counted(:not_delayed)
  second_job(75)                             => :counted(:delayed)
  SecondJob { ..second_job(200), cleanup_began: 85 } => :counted(:not_delayed)
  SecondJob { ..second_job(200), cleanup_began: 86 } => :counted(:delayed)
  SecondJob { submitted: 11, exit: refused } => :counted(:failed)
  SecondJob { submitted: 11, cleanup_began: 20, exit: refused } => :counted(:failed)
  SecondJob { submitted: 11 }                => :counted(:stuck)
  SecondJob { submitted: 11, cleanup_began: 20 } => :counted(:stuck)
  none                                       => :excluded(:cancel_failed)
}

fn outcome_after(first: Timeline) -> Outcome<Impact> { judge(first, second_job(100), 59, 10) }

test outcome_after {
  Timeline { ..canceled, completed: 11 }                      => :excluded(:finished_first)
  Timeline { ..canceled, completed: 90, cleanup_began: 11 }   => :excluded(:finished_first)
  Timeline { ..canceled, completed: 11, ending: :exited }     => :excluded(:finished_first)
  Timeline { ..canceled, completed: 21 }                      => :excluded(:completed_soon)
  Timeline { ..canceled, completed: 22 }                      => :counted(:delayed)
  Timeline { ..canceled, cleanup_began: 11 }                  => :counted(:delayed)
  Timeline { ..canceled, is_in_stage: false }                 => :excluded(:missed_stage)
  Timeline { ..canceled, sent: 0, returned: 50, stopped: 40 } => :counted(:delayed)
  Timeline { ..canceled, ending: :busy }                      => :counted(:delayed)
  Timeline { ..canceled, ending: :exited }                    => :counted(:kills_service)
}

test "a cancel that kills the service counts, even if it's never answered" {
  fatal = Timeline { ..canceled, is_accepted: false, ending: :exited }
  expect judge(fatal, none, 59, 10) == :counted(:kills_service)
}

expect worst<Impact>([:excluded(:stuck)]) is none
expect worst<Impact>([:counted(:delayed), :excluded(:stuck), :counted(:not_delayed)]) == :delayed
expect worst<Impact>([:counted(:delayed), :counted(:failed)]) == :failed
expect worst<Impact>([:counted(:stuck), :counted(:failed)]) == :stuck
expect worst<Impact>([:counted(:stuck), :counted(:kills_service)]) == :kills_service
