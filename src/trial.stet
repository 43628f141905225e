// Submits one job, cancels it, and follows what the service does next.
import ./baseline { Baseline }
import ./calibration { Calibration }
import ./counts { Counts }
import ./history
import ./meter { Resource }
import ./outcome { Exclusion, Outcome }
import ./phases
import ./settings { Settings }
import ./settling { Terms, settle_after, settled_rest, wind_up }
import ./stages { Stage }
import ./target { Jobs, Service, Trouble }
import ./timeline
import ./verdict { Ending, Landmarks, Timeline, Verdict }
import ./watch { Exited, Rest, Watch, is_left_at, quiet_rest }
import ./work { Work }

pub data Trial {
  outcome: Outcome<Verdict>,
  timeline: Timeline? = none,  // none if the job was never canceled
  abandoned: Work = Work {},
  left: Counts = Counts {},  // beyond what a complete job leaves
  left_names: List<Text> = [],
  complaint: Text? = none,   // why a command failed
  longest_gap: Size = 0,     // between two samples
  is_settled: Bool = false,  // whether the service is fit for another trial
  number: Size = 0,          // its place in the order in which the trials were run
}

pub fn Trial.is_stuck(self) -> Bool { @outcome is :excluded(:stuck) }

// A trial of either kind whose job never got to its point, and so wasn't canceled.
pub data Missed { reason: Exclusion, complaint: Text? = none, is_settled: Bool = false }

// Cancels a job `point` steps after the origin of the stage. It's watched as if it had at least
// `least_remaining` steps to go.
pub fn run(
  stage: Stage,
  point: Int,
  calibration: Calibration,
  settings: Settings,
  least_remaining: Size = 0,
) -> Trial {
  // One job is submitted, and it's canceled at most once, straight after the wait for the point.
  claim Jobs.submit.calls.size <= 1 and Jobs.cancel.calls.size <= 1
  claim Jobs.submit_second never called
  claim before Jobs.cancel() {
    last wait_for_point returned some(_)
      and after wait_for_point returned _ { Jobs.wait never called }
  }

  claim before wait_for_point(_, aimed_at, _, _, given) { aimed_at == stage and given == settings }

  // It's assessed by all that its commands did, with that moment and its stage's origin in this
  // job.
  claim before assess(watch, judged, origin, sent, ending, measured, chosen) {
    Jobs.cancel returned :started
      and history.events(watch.heard) == history.reported()
      and judged == stage
      and measured == calibration
      and chosen == settings
      and last cancel_and_follow returned seen
      and seen == ending
      and any wait_for_point(waited, _, _, _, _) returned some(found) {
        found == origin and waited.now() == sent and is_at_point(waited, stage, origin, point)
      }
  }

  // The service was watched until any measured job would have ended and been cleaned up after, and
  // the ending is how it was then.
  claim before assess(watch, _, _, sent, ending, _, _) {
    is_ending_of(watch, ending, terms_of(stage, calibration, settings, least_remaining))
      and every span in stage.spans {
        remainder = calibration.jobs[span.job].finished - span.origin - span.start
        ending is :exited or watch.now() >= sent + remainder + calibration.baseline.cleanup_steps
      }
  }

  // A job that was never canceled is excluded, and any other is reported as it was assessed.
  claim if succeeds {
    (Jobs.cancel never called and result.outcome is :excluded(_) and result.timeline is none)
      or (last assess returned done and result == Trial { ..done, is_settled: result.is_settled })
  }

  // Its commands are only taken to have ended once they've been heard to exit.
  claim before wind_up(watch, ended, _) {
    if ended is some(at) {
      (watch.submit is some(submit) and submit.at <= at)
        and (Jobs.cancel never called or (watch.cancel is some(cancel) and cancel.at <= at))
    }
  }

  // The service is only called settled if it was left quiet, with no more than a usual gain.
  claim if succeeds and result.is_settled {
    is_left_at(settled_rest(calibration.baseline, settings, Counts {}))
  }

  // It has also done nothing that a trial would call work, for as long as this stage's are watched.
  claim if succeeds and result.is_settled {
    terms_of(stage, calibration, settings, least_remaining).is_left_clear()
  }

  terms = terms_of(stage, calibration, settings, least_remaining)
  var watch = Watch.of_new_job(calibration.baseline.idle.headcount, calibration.kept)
  origin = wait_for_point(edit watch, stage, point, calibration, settings) else {
    Missed { reason, complaint, is_settled } = end_without_cancel(edit watch, terms)
    return Trial { outcome: :excluded(reason), complaint, is_settled }
  }

  // A quiet service may only be between stages, so it's watched until the job would have ended.
  sent = watch.now()
  ending = cancel_and_follow(edit watch, terms)
  var trial = assess(watch, stage, origin, sent, ending, calibration, settings)
  if ending is :exited {
    watch.stop_commands()
  } else {
    trial.is_settled = wind_up(edit watch, watch.commands_ended(), terms)
  }

  trial
}

// Returns the stage's origin in this job, or none if the job ends or gets stuck first.
pub fn wait_for_point(
  edit watch: Watch,
  stage: Stage,
  point: Int,
  calibration: Calibration,
  settings: Settings,
) -> Size? {
  claim watch.has_heard_all(since: old watch)
  claim if succeeds and result is some(origin) { is_at_point(watch, stage, origin, point) }

  // The job hasn't said that it's in a stage that wasn't chosen.
  claim if succeeds and result is not none and history.marks(watch.heard).last() is some(latest) {
    settings.chooses(latest.name)
  }

  while not watch.is_job_over() and watch.now() < calibration.stuck_after {
    invariant watch.has_heard_all(since: old watch)

    origin: Size? = if stage.marks_seen == 0 {
      0
    } else {
      watch.marks.get(stage.marks_seen - 1)?.at
    }

    if origin is some(at)
        and watch.now() >= at + point
        and not is_in_unchosen_stage(watch, settings)
        and looks_like(stage, watch, calibration.baseline, settings) {
      return at
    }

    watch.advance()
  }

  none
}

// A job that's faster than the measured ones, or has other stages, may be there at its point.
fn is_in_unchosen_stage(watch: Watch, settings: Settings) -> Bool {
  watch.marks.last() is some(latest) and settings.turn_of(latest.name) is none
}

// Nothing announces an inferred stage, so the job has to be seen doing that stage's kind of work.
fn looks_like(stage: Stage, watch: Watch, baseline: Baseline, settings: Settings) -> Bool {
  activity = stage.activity else return true

  // A helper isn't in the steps until it has exited.
  if activity is :helper {
    return watch.recording.still_held().any(each => each is :helper(_, _))
  }

  has_helper = watch.recording.gain(baseline.stock).helpers > baseline.usual_gain.helpers
  if has_helper and phases.would_show_helper(baseline.idle, settings.prompt) { return false }

  since_start = watch.recording.steps.last_items(max(watch.now() - stage.start(), 0))
  phases.is_in(activity, since_start, baseline.idle, settings.prompt)
}

// The job isn't over, and `point` steps have passed since its submission or its stage's
// announcement.
spec fn is_at_point(watch: Watch, stage: Stage, origin: Size, point: Int) -> Bool {
  watch.submit is none
    and watch.cleanup_began is none
    and watch.now() >= origin + point
    and if stage.marks_seen == 0 {
      origin == 0
    } else {
      watch.marks.get(stage.marks_seen - 1)?.at == origin
    }
}

// Ends a trial whose job never got to its point.
pub fn end_without_cancel(edit watch: Watch, terms: Terms) -> Missed {
  // An earlier cancel may have jammed the service, which then looks idle but needs a restart.
  if not watch.is_job_over() {
    watch.stop_commands()
    return Missed { reason: :stuck }
  }

  // A job that has announced its cleanup has yet to say whether it succeeded.
  _ = follow(edit watch, watch.now(), terms)
  var missed = if watch.submit?.how is some(:failed(complaint)) {
    Missed { reason: :job_failed, complaint }
  } else {
    Missed { reason: :finished_first }
  }

  missed.is_settled = wind_up(edit watch, watch.submit?.at, terms)
  missed
}

pub fn terms_of(
  stage: Stage,
  calibration: Calibration,
  settings: Settings,
  least_remaining: Size = 0,
) -> Terms {
  Terms {
    remaining: max(longest_remainder(stage, calibration), least_remaining),
    baseline: calibration.baseline,
    settings,
  }
}

pub fn longest_remainder(stage: Stage, calibration: Calibration) -> Size {
  claim every span in stage.spans {
    result >= calibration.jobs[span.job].finished - span.origin - span.start
  }

  remainders =
    stage.spans.map(span => calibration.jobs[span.job].finished - span.origin - span.start)
  remainders.max() else panic("a stage has a span")
}

fn cancel_and_follow(edit watch: Watch, terms: Terms) -> Ending {
  claim watch.has_heard_all(since: old watch)
  claim if succeeds { Jobs.cancel returned :started }

  // The service is said to have exited only if a sample said so, and no failure is passed over.
  claim if succeeds and result is :exited { Service.sample returned :exited }
  claim if succeeds and result is not :exited { Watch.advance never failed }

  claim if succeeds { is_ending_of(watch, result, terms) }
  claim if succeeds and result is not :exited {
    watch.now() >= old watch.now() + terms.remaining + terms.baseline.cleanup_steps
  }

  :started = Jobs.cancel() else fail Trouble.interrupted
  {
    watch.wait_for_cancel_until(watch.now() + terms.trial_length() + terms.settings.patience)
    follow(edit watch, watch.now() + terms.remaining, terms)
  } catch Trouble.service_exited {
    :exited
  }
}

// Watches a canceled job, which would have been over at `end`, until the service settles.
pub fn follow(edit watch: Watch, end: Int, terms: Terms) -> Ending {
  is_settled = settle_after(edit watch, end, terms)

  // A slower job may only be waiting, or its reply may be on the way, and the verdict depends on
  // both. The service may also never answer, so there's a limit.
  if is_settled and watch.submit is none {
    _ = watch.wait_for_submit_until(
      watch.now() + max(terms.trial_length(), terms.settings.patience)
    )
    _ = settle_after(edit watch, watch.now(), terms)
  }

  if watch.is_at(Rest { ..terms.rest(), gain_limit: none }) { :quiet } else { :busy }
}

spec fn is_ending_of(watch: Watch, ending: Ending, terms: Terms) -> Bool {
  is_quiet = watch.shows(quiet_rest(terms.baseline.idle, terms.settings))
  ending is :exited or (ending is :quiet) == (is_quiet and terms.is_clear(watch))
}

fn assess(
  watch: Watch,
  stage: Stage,
  origin: Size,
  sent: Size,
  ending: Ending,
  calibration: Calibration,
  settings: Settings,
) -> Trial {
  claim if succeeds {
    times = timeline.of(watch, stage, origin, sent, ending, calibration)
    landmarks = Landmarks.of(stage, calibration.jobs, calibration.baseline, settings.prompt)
    result.timeline == times and result.outcome == verdict.judge(times, landmarks, settings.prompt)
  }

  claim if succeeds { not result.is_settled }

  // A job whose success was heard no later than the cancel command's return never counts.
  claim if succeeds and history.submit_exit(watch.heard) is some(Exited { how: :succeeded, at }) {
    if at <= (history.cancel_exit(watch.heard)?.at else watch.now()) {
      result.outcome == :excluded(:finished_first)
    }
  }

  // Nor is a stop called prompt if the service was still working once the time for that was up.
  claim if succeeds and result.outcome is :counted(verdict) and not verdict.is_late {
    history.cancel_exit(watch.heard) is some(exit)
      and exit.how is :succeeded
      and every at in max(exit.at + settings.prompt, sent)..watch.now() {
        not calibration.baseline.is_still_working(watch.recording.steps[at..])
      }
  }

  // Or if the job announced a later stage after that.
  claim if succeeds and result.outcome is :counted(verdict) and not verdict.is_late {
    marks = history.marks(watch.heard)
    history.cancel_exit(watch.heard) is some(exit)
      and every at in stage.marks_seen..marks.size { marks[at].at <= exit.at + settings.prompt }
  }

  // The amounts are those of the time since the cancel command returned. If that had no more than
  // a cleanup or idling in it, nothing is abandoned, and the work isn't why a stop is called late.
  claim if succeeds
      and history.cancel_exit(watch.heard) is some(exit)
      and sent <= exit.at <= watch.now() {
    after_cancel = watch.recording.steps[exit.at..]
    marks = history.marks(watch.heard)
    result.abandoned == calibration.baseline.abandoned(after_cancel)
      and if calibration.baseline.is_usual(after_cancel) and ending is :quiet {
        result.abandoned == Work {}
          and if result.outcome is :counted(verdict) and verdict.is_late {
            any at in stage.marks_seen..marks.size { marks[at].at > exit.at + settings.prompt }
          }
      }
  }

  // It's blamed for helpers or files exactly if it gained more than any complete job left.
  claim if succeeds {
    Baseline { usual_gain, stock, .. } = calibration.baseline
    (result.left == Counts {})
      == (ending is :exited or watch.recording.has_gained_at_most(usual_gain, stock))
  }

  baseline = calibration.baseline
  times = timeline.of(watch, stage, origin, sent, ending, calibration)

  // If the service exited, the last step has events but was never recorded.
  after_cancel = watch.steps_from(min(origin + times.returned, watch.now()))
  left = if ending is :exited {
    Counts {}
  } else {
    watch.recording.gain(baseline.stock).beyond(baseline.usual_gain)
  }

  landmarks = Landmarks.of(stage, calibration.jobs, baseline, settings.prompt)
  Trial {
    outcome: verdict.judge(times, landmarks, settings.prompt),
    timeline: times,
    abandoned: baseline.abandoned(after_cancel),
    left,
    longest_gap: watch.recording.longest_gap,
    left_names: names_of(watch.recording.still_held(), left),
    complaint: match watch.cancel?.how {
      some(:succeeded) => none
      some(:failed(reason)) => reason
      none => "never returned"
    },
  }
}

// A few examples are enough to find a leak by.
const most_names = 3

fn names_of(held: [Resource], left: Counts) -> List<Text> {
  helpers = held.filter(resource => resource is :helper(_, _) and left.helpers > 0)
  files = held.filter(resource => resource is :file(_, _) and left.files > 0)
  var names = List<Text>()
  for resource in helpers.first_items(most_names) + files.first_items(most_names) {
    :ok(name) = Service.describe(resource) else fail Trouble.interrupted
    names.push_unique(name)
  }

  names
}
