// Decides what one ordinary trial shows.
part measured_pace

import ./baseline { Baseline }
import ./outcome { Outcome, Ranked }
import ./stages { CompleteJob, Span, Stage }
import ./work { Measure, Work, step }

// These are in order, from the least evidence of waste to the most.
pub table Verdict | label: Str                            | is_late: Bool {
  too_quiet       | "does too little to tell"             | false
  prompt          | "stops promptly"                      | false
  within_stage    | "stops late, within the stage"        | true
  at_boundary     | "stops only at the next boundary"     | true
  past_boundary   | "stops late, in a later stage"        | true
  at_end          | "runs to the end regardless"          | true
  never_stops     | "is still working long after its end" | true
  jams_service    | "jams the service"                    | true
  kills_service   | "brings the service down"             | true
}

pub Verdict is Ranked {
  fn rank(self) -> Int { Int(self) }
}

pub type Ending = quiet | busy | exited

// What the submit command said of a canceled job's progress.
pub data Announcements {
  has_last_stage: Bool = false,
  ended: Int? = none,  // when it exited, and so could announce no more
}

// What happened in a trial, in steps from its stage's origin. The service got the cancellation at
// some moment between `sent` and `returned`.
pub data Timeline {
  sent: Int,
  returned: Int,
  stopped: Int,                      // from here on, there was only cleanup and idling
  completed: Int? = none,            // when the submit command reported success
  cleanup_began: Int? = none,        // when it announced the cleanup
  later_stages: List<Int> = [],      // when it announced each one after the canceled one
  announced: Announcements? = none,  // none if the stages are inferred
  is_accepted: Bool = true,
  is_in_stage: Bool = true,
  ending: Ending = :quiet,
}

// When the job itself was over, if it completed.
pub fn Timeline.finished(self) -> Int? {
  reported = try @completed
  min(reported, @cleanup_began else reported)
}

fn Timeline.lacks_last_stage(self) -> Bool {
  @announced is some(announced) and not announced.has_last_stage
}

// The allowance for noise hides this many of a helper's last steps.
const hidden_steps = Measure.helpers.noise / step.micros()

// If a job that completed was still running in those steps, they weren't noise.
fn Timeline.worked_until_success(self, prompt: Size) -> Bool {
  at = @finished() else return false
  @stopped > @returned
    and min(at, @stopped + hidden_steps) > @returned + prompt
    and not @lacks_last_stage()
}

// When it last announced a stage, if that was after the time for a prompt stop.
fn Timeline.late_announcement(self, prompt: Size) -> Int? {
  latest = try @later_stages.max()
  if latest > @returned + prompt { latest } else { none }
}

// For how long the job went on after the cancel command returned.
pub fn Timeline.went_on(self, prompt: Size) -> Int {
  // That's until its work stopped, unless only its announcements make it late.
  claim if @is_late_only_by_announcement(prompt) {
    @later_stages.has(@returned + result) and every at in @later_stages { at <= @returned + result }
  } else {
    result == max(@stopped - @returned, 0)
  }

  is_otherwise_late =
    @ending is not :quiet or @stopped > @returned + prompt or @worked_until_success(prompt)
  until = if is_otherwise_late { @stopped } else { @late_announcement(prompt) else @stopped }
  max(until - @returned, 0)
}

spec fn Timeline.announced_late(self, prompt: Size) -> Bool {
  any at in @later_stages { at > @returned + prompt }
}

spec fn Timeline.is_late_only_by_announcement(self, prompt: Size) -> Bool {
  @announced_late(prompt) and @ending is :quiet and not @outlasted(prompt)
}

spec fn Timeline.outlasted(self, prompt: Size) -> Bool {
  @stopped > @returned + prompt or @worked_to_late_success(prompt)
}

// The job went through its last stage and completed after the time for a prompt stop, and its work
// was seen to go on until then, but for the three steps that the allowance for noise can hide.
spec fn Timeline.worked_to_late_success(self, prompt: Size) -> Bool {
  @completed is some(at)
    and at > @returned + prompt
    and not (@cleanup_began is some(began) and began <= @returned + prompt)
    and not (@announced is some(announced) and not announced.has_last_stage)
    and @stopped > @returned
    and @stopped + 3 > @returned + prompt
}

// The cancel was accepted in its stage, and the work outlasted a prompt stop and then ended.
spec fn Timeline.is_late_stop(self, prompt: Size) -> Bool {
  @is_accepted and @is_in_stage and @ending is :quiet and @outlasted(prompt)
}

// The submit command saw the work out, and never reported success.
spec fn Timeline.was_seen_to_stop(self, prompt: Size) -> Bool {
  @completed is none
    and @announced is some(announced)
    and not (announced.ended is some(at) and at < @stopped - prompt)
}

spec fn Timeline.announced_later_stage(self) -> Bool {
  @announced is not none and @later_stages.size > 0
}

pub data Range { earliest: Int, latest: Int }

spec fn Range.has(self, time: Int) -> Bool { 0 <= @earliest <= time <= @latest }

// A job's pace may be off by a tenth, and by half of the time for a prompt stop.
spec fn Range.is_well_after(self, time: Int, prompt: Size) -> Bool {
  0 <= @earliest <= @latest and @earliest - time > @latest / 10 + prompt / 2
}

spec fn Range.is_well_before(self, time: Int, prompt: Size) -> Bool {
  0 <= @earliest <= @latest and time - @latest > @latest / 10 + prompt / 2
}

// When a canceled job would be seen to stop, if it went on to its stage's boundary or to its end.
pub data Landmarks {
  boundary: Range,
  end: Range,
  // The earliest boundary among the jobs that have a say in whether the stage does too little to
  // tell. One that passed through it in less than a prompt stop's time, as from a cache, has none.
  telling_boundary: Int?,
  is_last_stage: Bool = false,
  // The time before the first announcement may be divided into inferred stages, and another of
  // those follows this one.
  is_next_inferred: Bool = false,
}

spec fn Landmarks.is_between(self, time: Int, prompt: Size) -> Bool {
  @boundary.is_well_before(time, prompt) and @end.is_well_after(time, prompt)
}

spec fn Landmarks.is_plainly_the_end(self, time: Int, prompt: Size) -> Bool {
  @end.has(time)
    and (@is_last_stage
      or @boundary.latest < @end.earliest
      or @boundary.is_well_before(time, prompt))
}

// Work too light to measure makes a job seem to stop early. So this cuts the complete jobs short,
// and measures them just as a trial is measured.
pub fn Landmarks.of(
  stage: Stage,
  jobs: [CompleteJob],
  baseline: Baseline,
  prompt: Size,
) -> Landmarks {
  claim every span in stage.spans {
    job = jobs[span.job]
    result.boundary.has_stop(cut_short(job, span, span.origin + span.end), baseline)
      and result.end.has_stop(cut_short(job, span, job.finished), baseline)
  }

  // The ranges are no wider than that takes.
  claim every time in [result.boundary.earliest, result.boundary.latest] {
    any span in stage.spans {
      baseline.stops_at(cut_short(jobs[span.job], span, span.origin + span.end), 0, time)
    }
  }

  claim every time in [result.end.earliest, result.end.latest] {
    any span in stage.spans {
      baseline.stops_at(cut_short(jobs[span.job], span, jobs[span.job].finished), 0, time)
    }
  }

  // The telling boundary is the earliest among the jobs that spent `prompt` or more in the stage.
  claim every span in stage.spans {
    if span.end - span.start >= prompt {
      result.telling_boundary is some(earliest)
        and Range { earliest, latest: result.boundary.latest }.has_stop(
          cut_short(jobs[span.job], span, span.origin + span.end),
          baseline,
        )
    }
  }

  claim if result.telling_boundary is some(time) {
    any span in stage.spans {
      span.end - span.start >= prompt
        and baseline.stops_at(cut_short(jobs[span.job], span, span.origin + span.end), 0, time)
    }
  }

  claim if result.is_last_stage { result.boundary == result.end }
  claim result.is_last_stage
    == every span in stage.spans { span.origin + span.end == jobs[span.job].finished }

  Landmarks {
    boundary: range_of(stage.spans.map(span => {
      seen_to_stop(jobs[span.job], span, span.origin + span.end, baseline)
    })),
    end: range_of(stage.spans.map(span => {
      seen_to_stop(jobs[span.job], span, jobs[span.job].finished, baseline)
    })),
    telling_boundary: stage.spans
      .filter(span => span.end - span.start >= prompt)
      .map(span => Int(seen_to_stop(jobs[span.job], span, span.origin + span.end, baseline)))
      .min(),
    is_last_stage: stage.spans.all(span => span.origin + span.end == jobs[span.job].finished),
    is_next_inferred: stage.spans.any(span => {
      jobs[span.job].marks.get(stage.marks_seen) is some(next) and span.origin + span.end < next.at
    }),
  }
}

// What a complete job would have done from the span's origin on, had it stopped and cleaned up at
// `cut_at`.
spec fn cut_short(job: CompleteJob, span: Span, cut_at: Int) -> [Work] {
  if not (span.origin <= cut_at <= job.steps.size and job.finished <= job.steps.size) { return [] }
  job.steps[span.origin..cut_at] + job.steps[job.finished..]
}

spec fn Range.has_stop(self, steps: [Work], baseline: Baseline) -> Bool {
  any time: Size { @has(time) and baseline.stops_at(steps, 0, time) }
}

fn seen_to_stop(job: CompleteJob, span: Span, cut_at: Size, baseline: Baseline) -> Size {
  claim baseline.stops_at(cut_short(job, span, cut_at), 0, result)

  baseline.steps_to_stop(job.steps[span.origin..cut_at] + job.steps[job.finished..])
}

fn range_of(times: [Size]) -> Range {
  claim times.has(result.earliest) and times.has(result.latest)
  claim every time in times { result.has(time) }

  Range {
    earliest: times.min() else panic("a stage has a span"),
    latest: times.max() else panic("a stage has a span"),
  }
}

// `prompt` is how many steps a prompt stop may take.
pub fn judge(trial: Timeline, landmarks: Landmarks, prompt: Size) -> Outcome<Verdict> {
  // A job that finished before the cancel command returned is excluded, even if its success was
  // reported only after its cleanup.
  claim if trial.completed is some(at) {
    (result == :excluded(:finished_first))
      == (at <= trial.returned or (trial.cleanup_began is some(began) and began <= trial.returned))
  }

  // The submit command may be slow to report, so a job that completed at any time counts only if
  // the service went on working or announcing stages, and is never said to have stopped short.
  claim if trial.completed is not none and result is :counted(verdict) {
    verdict is :kills_service | :never_stops
      or (verdict is :at_end and (trial.outlasted(prompt) or trial.announced_late(prompt)))
  }

  // A trial that counts is late exactly when the work outlasted the time for a prompt stop, or a
  // later stage was announced after it.
  claim if result is :counted(verdict) {
    verdict.is_late
      == (trial.ending is not :quiet or trial.outlasted(prompt) or trial.announced_late(prompt))
  }

  // Where only that makes it late, a job without success stopped at the boundary if it announced
  // just the very next stage, and otherwise in a later one. It counts however slow the cancel was.
  claim if trial.is_late_only_by_announcement(prompt) and trial.completed is none {
    is_just_next = trial.later_stages.size == 1
      and trial.announced is not none
      and not landmarks.is_next_inferred
    (result is :excluded(_) and not (trial.is_accepted and trial.is_in_stage))
      or result == :counted(if is_just_next { :at_boundary } else { :past_boundary })
  }

  // One that succeeded isn't excluded for being quiet. It ran to its end, unless it never announced
  // its last stage and was also quicker than the complete jobs.
  claim if trial.is_late_only_by_announcement(prompt)
      and trial.is_accepted
      and trial.is_in_stage
      and trial.completed is some(at) {
    result is :counted(:at_end) | :excluded(:finished_first)
      or (result is :excluded(:completed_early)
        and trial.announced is some(Announcements { has_last_stage: false, .. })
        and (landmarks.end.latest < 0 or at < landmarks.end.earliest))
  }

  // A job that worked on and reported success ran to its end, however fast or slow it was. Only one
  // that never announced its last stage is in doubt.
  claim if trial.is_late_stop(prompt) and trial.completed is not none {
    result is :counted(:at_end) | :excluded(:finished_first)
      or (trial.announced is some(announced) and not announced.has_last_stage)
  }

  // While the submit command runs, a job is never said to have gone further than it announced.
  claim if trial.was_seen_to_stop(prompt) and trial.announced is some(announced) {
    match result {
      :counted(:at_end) => announced.has_last_stage
      :counted(:past_boundary) => trial.later_stages.size > 0 or landmarks.is_next_inferred
      else => true
    }
  }

  // If it only overran its own stage, it stopped at the boundary.
  claim if trial.is_late_stop(prompt) and trial.was_seen_to_stop(prompt) {
    if trial.announced is some(Announcements { has_last_stage: false, .. })
        and trial.later_stages.is_empty()
        and not landmarks.is_next_inferred
        and 0 <= landmarks.boundary.earliest <= landmarks.boundary.latest <= trial.stopped {
      result == :counted(:at_boundary)
    }
  }

  // Nor is it said to have stopped short of a stage that it announced. It stopped at the boundary
  // exactly if it announced the very next stage, and then promptly fell idle and silent.
  claim if trial.is_late_stop(prompt) and trial.completed is none {
    if trial.announced_later_stage() {
      later = trial.later_stages
      if landmarks.is_next_inferred
          or trial.stopped - later[0] > prompt
          or later[later.size - 1] - later[0] > prompt {
        result is :counted(:past_boundary | :at_end)
      } else {
        result == :counted(:at_boundary)
      }
    }
  }

  // The rest is up to the clock. Unless a later stage was announced, a job stopped at the boundary
  // if it did so when the complete jobs reached that, and within the stage if it did so well
  // before.
  claim if trial.is_late_stop(prompt)
      and trial.completed is none
      and not trial.announced_later_stage() {
    Landmarks { boundary, end, is_last_stage, .. } = landmarks
    if is_last_stage {
      if boundary == end and end.is_well_after(trial.stopped, prompt) {
        result == :counted(:within_stage)
      }
    } else if boundary.has(trial.stopped) {
      result == :counted(:at_boundary)
    } else {
      if boundary.is_well_after(trial.stopped, prompt) { result == :counted(:within_stage) }
    }
  }

  // One that's well clear of both the boundary and the end stopped in a later stage, unless the
  // submit command saw it out, or it announced one. Those are covered above.
  claim if trial.is_late_stop(prompt)
      and trial.completed is none
      and landmarks.is_between(trial.stopped, prompt) {
    result == :counted(:past_boundary)
      or trial.was_seen_to_stop(prompt)
      or trial.announced_later_stage()
  }

  // One that stops when the complete jobs ended ran to the end, unless that could as well be the
  // boundary, or its announcements say otherwise.
  claim if trial.is_late_stop(prompt)
      and trial.completed is none
      and landmarks.is_plainly_the_end(trial.stopped, prompt) {
    result == :counted(:at_end)
      or (trial.was_seen_to_stop(prompt)
        and trial.announced is some(announced)
        and not announced.has_last_stage)
      or (trial.announced_later_stage() and result == :counted(:at_boundary))
  }

  // Without its success, a job that stopped well before the end is never said to have run to it.
  claim if trial.completed is none and landmarks.end.is_well_after(trial.stopped, prompt) {
    result != :counted(:at_end)
  }

  // Nor is one that outlasted its stage in any complete job said to have stopped within it.
  claim if result == :counted(:within_stage) and landmarks.boundary.latest >= 0 {
    trial.stopped < landmarks.boundary.earliest
  }

  // A trial that counts and isn't late is prompt exactly if a stop at the boundary would have been
  // late.
  claim if result is :counted(verdict) and not verdict.is_late {
    (verdict is :prompt)
      == (landmarks.telling_boundary is some(at) and at - trial.returned > prompt)
  }

  // A quick, accepted cancel of a job that's in its stage, and never completes, always counts.
  claim if trial.completed is none and trial.is_accepted and trial.is_in_stage {
    trial.returned - trial.sent > prompt or result is :counted(_)
  }

  if trial.finished() is some(at) and at <= trial.returned { return :excluded(:finished_first) }
  if not trial.is_in_stage { return :excluded(:missed_stage) }

  // A service that dies of a cancellation may well not answer it.
  if trial.ending is :exited { return :counted(:kills_service) }
  if not trial.is_accepted { return :excluded(:cancel_failed) }
  if trial.ending is :busy { return :counted(:never_stops) }

  if trial.stopped <= trial.returned + prompt {
    judge_quick_stop(trial, landmarks, prompt)
  } else {
    judge_late_stop(trial, landmarks, prompt)
  }
}

fn judge_quick_stop(trial: Timeline, landmarks: Landmarks, prompt: Size) -> Outcome<Verdict> {
  // A stage that only waits shows no work, but its announcement shows that the job went on.
  announced_late = trial.late_announcement(prompt) is not none
  if trial.completed is some(at) {
    went_on = announced_late or trial.worked_until_success(prompt)
    if not went_on { return :excluded(:completed_quietly) }
    return judge_late_success(trial, at, landmarks, prompt)
  }

  if announced_late {
    is_next_announced = trial.announced is not none and not landmarks.is_next_inferred
    is_just_next = is_next_announced and trial.later_stages.size == 1
    return :counted(if is_just_next { :at_boundary } else { :past_boundary })
  }

  // The command may have been slow to reach the service, or have waited for the job to stop.
  is_slow = trial.returned - trial.sent > prompt
  if is_slow and trial.stopped > trial.sent + prompt { return :excluded(:slow_cancel) }

  boundary_would_look_late = landmarks.telling_boundary is some(at) and at > trial.returned + prompt
  :counted(if boundary_would_look_late { :prompt } else { :too_quiet })
}

fn judge_late_stop(trial: Timeline, landmarks: Landmarks, prompt: Size) -> Outcome<Verdict> {
  if trial.completed is some(at) { return judge_late_success(trial, at, landmarks, prompt) }

  guess = by_clock(trial.stopped, landmarks, prompt)
  announced = trial.announced else return :counted(guess)
  :counted(announced.correct(guess, trial, landmarks.is_next_inferred, prompt))
}

fn judge_late_success(
  trial: Timeline,
  at: Int,
  landmarks: Landmarks,
  prompt: Size,
) -> Outcome<Verdict> {
  is_whole =
    not trial.lacks_last_stage() or has_reached(max(trial.stopped, at), landmarks.end, prompt)
  if is_whole { :counted(:at_end) } else { :excluded(:completed_early) }
}

// Where a job stopped, if it ran at the same pace as the complete ones.
fn by_clock(stopped: Int, landmarks: Landmarks, prompt: Size) -> Verdict {
  Landmarks { boundary, end, is_last_stage, .. } = landmarks

  // Where the two can't be told apart, the job is given the benefit of the doubt.
  is_nearer_end =
    end.earliest > boundary.latest and end.earliest - stopped < stopped - boundary.latest
  is_past_boundary = stopped > boundary.latest + leeway(boundary, prompt)
  if has_reached(stopped, end, prompt) and (is_last_stage or is_nearer_end or is_past_boundary) {
    :at_end
  } else if is_past_boundary {
    :past_boundary
  } else if has_reached(stopped, boundary, prompt) {
    :at_boundary
  } else {
    :within_stage
  }
}

// Jobs differ in length, so what one announced outranks the clock's guess.
fn Announcements.correct(
  self,
  guess: Verdict,
  trial: Timeline,
  is_next_inferred: Bool,
  prompt: Size,
) -> Verdict {
  // After a hang-up, the job may have begun stages that nobody heard of.
  was_cut_off = @ended is some(at) and at + prompt < trial.stopped
  may_have_ended = @has_last_stage or was_cut_off
  if trial.later_stages.first() is some(first) and trial.later_stages.last() is some(latest) {
    // A stage that only waits shows no work, so a further announcement counts as going on.
    went_on = is_next_inferred or max(trial.stopped, latest) > first + prompt
    if not went_on { return :at_boundary }
    return if guess is :at_end and may_have_ended { :at_end } else { :past_boundary }
  }

  may_have_left = is_next_inferred or was_cut_off
  match guess {
    :at_end if may_have_ended => :at_end
    :at_end | :past_boundary => if may_have_left { :past_boundary } else { :at_boundary }
    else => guess
  }
}

fn has_reached(time: Int, landmark: Range, prompt: Size) -> Bool {
  time >= landmark.earliest - leeway(landmark, prompt)
}

// A trial may run a little faster or slower than any complete job did.
fn leeway(landmark: Range, prompt: Size) -> Int { prompt / 2 + landmark.latest / 10 }
