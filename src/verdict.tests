import ./baseline { Aftermath, Idle }
import ./outcome { worst }
import ./work { Work }

const middle_stage = Landmarks {
  boundary: Range { earliest: 48, latest: 52 },
  end: Range { earliest: 145, latest: 155 },
  telling_boundary: 48,
}

fn stopping_at(stopped: Int) -> Timeline { Timeline { sent: 10, returned: 11, stopped } }

fn outcome_of(trial: Timeline) -> Outcome<Verdict> { judge(trial, middle_stage, 10) }

fn verdict_of_stop(stopped: Int) -> Verdict? { worst([outcome_of(stopping_at(stopped))]) }

test verdict_of_stop {
  10  => :prompt
  21  => :prompt
  22  => :within_stage
  37  => :within_stage
  38  => :at_boundary
  62  => :at_boundary
  63  => :past_boundary
  124 => :past_boundary
  125 => :at_end
  400 => :at_end
}

test "a job that finished first is excluded, even on a tie or if the cancel was then refused" {
  trial = Timeline { ..stopping_at(150), completed: each(9, 11), is_accepted: each(true, false) }
  expect outcome_of(trial) == :excluded(:finished_first)
}

test "a job that completes later ran to its end, if the service went on working" {
  expect outcome_of(Timeline { ..stopping_at(12), completed: 40 }) == :excluded(:completed_quietly)
  expect outcome_of(Timeline { ..stopping_at(50), completed: 51 }) == :counted(:at_end)
  expect outcome_of(Timeline { ..stopping_at(100), completed: 150 }) == :counted(:at_end)
}

test "the allowance for noise doesn't excuse a job that worked until its late success" {
  // This is what was recorded of a helper that ran for 200 ms after the cancel.
  trial = Timeline { sent: 8, returned: 9, stopped: 16, completed: 20 }
  expect judge(trial, middle_stage, 7) == :counted(:at_end)

  in_doubt = each(
    Timeline { ..trial, stopped: 13 },
    Timeline { ..trial, completed: 16 },
    Timeline { ..trial, cleanup_began: 16 },
    Timeline { ..trial, announced: Announcements { has_last_stage: false } },
  )

  expect judge(in_doubt, middle_stage, 7) == :excluded(:completed_quietly)
}

test "a job that reports success without its last stage counts only if it took long enough" {
  early = Timeline {
    ..stopping_at(50),
    completed: 51,
    announced: Announcements { has_last_stage: false },
  }

  expect outcome_of(early) == :excluded(:completed_early)
  expect outcome_of(Timeline { ..early, stopped: 150, completed: 150 }) == :counted(:at_end)
}

fn verdict_of_silence(stopped: Int, ended: Int?) -> Verdict? {
  worst([outcome_of(Timeline { ..stopping_at(stopped), announced: Announcements { ended } })])
}

// No later stage was announced, which says nothing once the submit command has exited.
test verdict_of_silence {
  30, 30   => :within_stage
  80, none => :at_boundary
  80, 70   => :at_boundary
  80, 69   => :past_boundary
  150, 140 => :at_boundary
  150, 139 => :at_end
}

fn verdict_after_next(began: Int, stopped: Int, has_last_stage: Bool) -> Verdict? {
  announced = Announcements { has_last_stage }
  worst([outcome_of(Timeline { ..stopping_at(stopped), later_stages: [began], announced })])
}

// The next stage was announced, and may be the last.
test verdict_after_next {
  15, 21, false  => :prompt
  25, 35, false  => :at_boundary
  25, 36, false  => :past_boundary
  140, 150, true => :at_boundary
  50, 100, true  => :past_boundary
  50, 150, false => :past_boundary
  50, 150, true  => :at_end
}

// The work stops at once, and the time for a prompt stop is up at 21.
fn quietly_announcing(later_stages: List<Int>) -> Timeline {
  Timeline { ..stopping_at(12), later_stages, announced: Announcements { ended: 200 } }
}

fn verdict_and_time(later_stages: List<Int>) -> (Verdict?, Int) {
  trial = quietly_announcing(later_stages)
  (worst([outcome_of(trial)]), trial.went_on(10))
}

test verdict_and_time {
  []       => (:prompt, 1)
  [15, 21] => (:prompt, 1)
  [22]     => (:at_boundary, 11)
  [22, 22] => (:past_boundary, 11)
  [15, 90] => (:past_boundary, 79)
}

test "a late announcement isn't the next stage's if that one is inferred" {
  trial = quietly_announcing([50])
  expect outcome_of(Timeline { ..trial, announced: none }) == :counted(:past_boundary)
  expect judge(trial, Landmarks { ..middle_stage, is_next_inferred: true }, 10)
    == :counted(:past_boundary)
}

test "a quiet success after a late announcement is judged as it is after late work" {
  trial = Timeline {
    ..quietly_announcing([50]),
    completed: each(51, 124, 125),
    announced: Announcements { has_last_stage: each(false, true) },
  }

  expect outcome_of(trial) == outcome_of(Timeline { ..trial, stopped: 50 })
}

test "a late announcement changes nothing for a trial that's excluded, or is late anyway" {
  trial = quietly_announcing([90])
  other = each(
    Timeline { ..trial, completed: 11 },
    Timeline { ..trial, is_accepted: false },
    Timeline { ..trial, is_in_stage: false },
    Timeline { ..trial, ending: :exited },
  )

  expect outcome_of(other) == outcome_of(Timeline { ..other, later_stages: [] })
  expect Timeline { ..trial, stopped: 40 }.went_on(10) == 29
}

fn outcome_after_slow_cancel(later_stages: List<Int>) -> Outcome<Verdict> {
  outcome_of(Timeline { ..quietly_announcing(later_stages), returned: 51, stopped: 50 })
}

// The work stops during the cancel command, and the time for a prompt stop is up at 61.
test outcome_after_slow_cancel {
  []       => :excluded(:slow_cancel)
  [61]     => :excluded(:slow_cancel)
  [62]     => :counted(:at_boundary)
  [55, 90] => :counted(:past_boundary)
}

test "a cancel that's refused, or misses its stage, shows nothing" {
  expect outcome_of(Timeline { ..stopping_at(150), is_accepted: false })
    == :excluded(:cancel_failed)
  expect outcome_of(Timeline { ..stopping_at(150), is_in_stage: false }) == :excluded(:missed_stage)
}

test "a cancel command that waits for the boundary doesn't make the stop look prompt" {
  expect outcome_of(Timeline { sent: 10, returned: 51, stopped: 50 }) == :excluded(:slow_cancel)
  expect outcome_of(Timeline { sent: 10, returned: 30, stopped: 12 }) == :counted(:prompt)
}

test "a service that dies or never goes quiet hasn't stopped promptly" {
  expect outcome_of(Timeline { ..stopping_at(10), ending: :exited }) == :counted(:kills_service)
  expect outcome_of(Timeline { ..stopping_at(10), ending: :busy }) == :counted(:never_stops)
}

test "a cancel next to the boundary can't show that the stage stops promptly" {
  expect outcome_of(Timeline { sent: 40, returned: 41, stopped: 42 }) == :counted(:too_quiet)
}

test "where the boundary looks like the end, only the last stage is said to run to it" {
  same = Landmarks { ..middle_stage, end: middle_stage.boundary }
  expect judge(stopping_at(51), same, 10) == :counted(:at_boundary)
  expect judge(stopping_at(51), Landmarks { ..same, is_last_stage: true }, 10) == :counted(:at_end)
}

test "where the measured jobs' boundaries and ends overlap, a job gets the benefit of the doubt" {
  overlapping = Landmarks {
    boundary: Range { earliest: 40, latest: 60 },
    end: Range { earliest: 55, latest: 80 },
    telling_boundary: 40,
  }

  expect judge(stopping_at(each(55, 71)), overlapping, 10) == :counted(:at_boundary)
  expect judge(stopping_at(72), overlapping, 10) == :counted(:at_end)
}

test "landmarks leave out a wait that can't be seen" {
  computing = List.filled(20, Work { cpu: 20_000 })
  waiting = List.filled(20, Work {})
  job = CompleteJob { steps: computing + waiting + computing + waiting, finished: 60 }
  baseline = Baseline.of(Idle.of(waiting), [Aftermath { steps: waiting }])
  stage = Stage { name: "a", spans: [Span { job: 0, origin: 0, start: 0, end: 40 }] }
  expect Landmarks.of(stage, [job], baseline, 10) == Landmarks {
    boundary: Range { earliest: 19, latest: 19 },
    end: Range { earliest: 59, latest: 59 },
    telling_boundary: 19,
  }
}

// One measured job computes for this many steps, and the other for 50.
fn outcome_beside(length: Size) -> Outcome<Verdict> {
  jobs = [length, 50].map(finished => {
    CompleteJob { steps: List.filled(finished, Work { cpu: 20_000 }), finished }
  })

  spans = List.filled_by(2, job => Span { job, origin: 0, start: 0, end: jobs[job].finished })
  baseline = Baseline.of(Idle.of([Work {}]), [])
  judge(stopping_at(11), Landmarks.of(Stage { name: "a", spans }, jobs, baseline, 10), 10)
}

test outcome_beside {
  0  => :counted(:prompt)
  9  => :counted(:prompt)
  10 => :counted(:too_quiet)
  50 => :counted(:prompt)
}

expect worst<Verdict>([]) is none
expect worst<Verdict>([:excluded(:finished_first)]) is none

expect worst<Verdict>([:counted(:too_quiet), :counted(:prompt), :excluded(:finished_first)])
  == :prompt

expect worst<Verdict>([:counted(:prompt), :counted(:at_boundary), :counted(:prompt)])
  == :at_boundary

expect worst<Verdict>([:counted(:jams_service), :counted(:never_stops)]) == :jams_service
expect worst<Verdict>([:counted(:jams_service), :counted(:kills_service)]) == :kills_service
