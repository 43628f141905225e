// Sums up what was watched in a trial, as the timeline that it's judged by.
import ./calibration { Calibration }
import ./history { Heard }
import ./stages { Mark, Stage }
import ./verdict { Announcements, Ending, Timeline }
import ./watch { Watch }

// `origin` is the stage's origin in this job, and `sent` is when the cancel command was started.
pub fn of(
  watch: Watch,
  stage: Stage,
  origin: Size,
  sent: Size,
  ending: Ending,
  calibration: Calibration,
) -> Timeline {
  require origin <= sent

  claim origin + result.sent == sent and result.ending == ending
  claim tells_of_cancel(result, watch.heard, origin, watch.now())
  claim tells_of_success(result, watch.heard, origin)
  claim tells_of_stage(result, history.marks(watch.heard), stage, origin)
  claim tells_of_later_stages(result, history.marks(watch.heard), stage, origin)
  claim tells_of_progress(result, watch.heard, origin, calibration.jobs[stage.spans[0].job].marks)
  claim calibration.baseline.stops_at(watch.recording.steps, sent, origin + result.stopped)

  baseline = calibration.baseline
  returned = watch.cancel?.at else watch.now()
  Timeline {
    sent: sent - origin,
    returned: returned - origin,
    stopped: sent + baseline.steps_to_stop(watch.steps_from(sent)) - origin,
    completed: if watch.submit is some(exited) and exited.how is :succeeded {
      exited.at - origin
    } else {
      none
    },
    cleanup_began: watch.cleanup_began.map(at => at - origin),
    later_stages: watch.marks[min(stage.marks_seen, watch.marks.size)..].map(
      mark => mark.at - origin
    ),
    announced: announcements(watch, stage, origin, calibration),
    is_accepted: watch.cancel?.how is some(:succeeded),
    is_in_stage: is_in_stage(watch, stage, returned),
    ending,
  }
}

// A cancel command that never returned wasn't accepted, and is taken to have lasted until `now`.
spec fn tells_of_cancel(times: Timeline, heard: [Heard], origin: Size, now: Size) -> Bool {
  match history.cancel_exit(heard) {
    some(exit) =>
      origin + times.returned == exit.at and times.is_accepted == (exit.how is :succeeded)
    none => origin + times.returned == now and not times.is_accepted
  }
}

spec fn tells_of_success(times: Timeline, heard: [Heard], origin: Size) -> Bool {
  exit = history.submit_exit(heard)
  is_at(times.completed, origin, if exit?.how is some(:succeeded) { exit?.at } else { none })
    and is_at(times.cleanup_began, origin, history.cleanup_began(heard))
}

// The job was in its stage if that's the latest that it had announced when the cancel returned, and
// it had announced as many as the measured jobs had by then.
spec fn tells_of_stage(times: Timeline, marks: [Mark], stage: Stage, origin: Size) -> Bool {
  seen = marks.filter(mark => mark.at <= origin + times.returned)
  times.is_in_stage
    == (seen.size == stage.marks_seen
      and (seen.size == 0 or seen[seen.size - 1].name == stage.name))
}

// Each stage that was announced after the canceled one is there, even if the stages are inferred.
spec fn tells_of_later_stages(times: Timeline, marks: [Mark], stage: Stage, origin: Size) -> Bool {
  times.later_stages.size == max(marks.size - stage.marks_seen, 0)
    and every at in stage.marks_seen..marks.size {
      origin + times.later_stages[at - stage.marks_seen] == marks[at].at
    }
}

// `usual` is what a measured job announced.
spec fn tells_of_progress(times: Timeline, heard: [Heard], origin: Size, usual: [Mark]) -> Bool {
  last = usual.last() else return times.announced is none
  announced = times.announced else return false
  marks = history.marks(heard)
  is_at(announced.ended, origin, history.submit_exit(heard)?.at)
    and announced.has_last_stage
      == (marks.count(mark => mark.name == last.name)
        >= usual.count(mark => mark.name == last.name))
}

// A time that's counted from `origin` is that step of the watch, or else both are none.
spec fn is_at(time: Int?, origin: Size, step: Size?) -> Bool {
  match step {
    some(at) => time is some(since_origin) and origin + since_origin == at
    none => time is none
  }
}

fn announcements(
  watch: Watch,
  stage: Stage,
  origin: Size,
  calibration: Calibration,
) -> Announcements? {
  usual = calibration.jobs[stage.spans[0].job].marks
  last = try usual.last()
  Announcements {
    // A job may skip or add a stage, so this goes by the name, which earlier stages may have too.
    has_last_stage: times_named(watch.marks, last) >= times_named(usual, last),
    ended: watch.submit.map(exited => exited.at - origin),
  }
}

fn times_named(marks: [Mark], like: Mark) -> Int { marks.count(mark => mark.name == like.name) }

fn is_in_stage(watch: Watch, stage: Stage, time: Size) -> Bool {
  seen = watch.marks.filter(mark => mark.at <= time)
  seen.size == stage.marks_seen and (seen.last() is none or seen.last()?.name == stage.name)
}
