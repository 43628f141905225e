// Submits one job, cancels it, and times a second job that's submitted at once.
import ./calibration { Calibration }
import ./history
import ./impact { Impact }
import ./outcome { Outcome }
import ./pairs { Usual }
import ./settings { Settings }
import ./settling { Terms, settled_rest, wind_up }
import ./stages { Stage }
import ./target { Jobs, Trouble }
import ./timeline
import ./trial { Missed }
import ./verdict { Ending }
import ./watch { Watch, is_left_at }

// A resubmit trial. It holds no work, since the two jobs' can't be told apart.
pub data Resubmission {
  outcome: Outcome<Impact>,
  sent: Int? = none,              // when the first job was canceled, from its stage's origin
  time: Int? = none,              // the second job's, if it ended
  is_second_stuck: Bool = false,  // even if the trial is excluded
  complaint: Text? = none,        // why a command of the first job failed
  longest_gap: Size = 0,          // between two samples
  is_settled: Bool = false,       // whether the service is fit for another trial
  number: Size = 0,               // its place in the order in which all of the trials were run
}

pub fn Resubmission.is_first_stuck(self) -> Bool { @outcome is :excluded(:stuck) }

// Cancels a job `point` steps after the origin of the stage.
pub fn run(
  stage: Stage,
  point: Int,
  calibration: Calibration,
  usual: Usual,
  settings: Settings,
) -> Resubmission {
  // Only the first job is ever canceled.
  claim Jobs.submit.calls.size <= 1 and Jobs.cancel.calls.size <= 1
  claim Jobs.submit_second.calls.size <= 1
  claim before Jobs.cancel() { Jobs.submit_second never called }

  // That's straight after the wait for the point in this stage.
  claim before trial.wait_for_point(_, aimed_at, _, _, given) {
    aimed_at == stage and given == settings
  }

  claim before Jobs.cancel() {
    last trial.wait_for_point returned some(_)
      and after trial.wait_for_point returned _ { Jobs.wait never called }
  }

  // It's assessed by all that its commands did, against the usual time.
  claim before assess(watch, _, _, _, _, _, time, prompt) {
    history.events(watch.heard) == history.reported()
      and time == usual.time
      and prompt == settings.prompt
  }

  // A trial whose job was never canceled is excluded, and any other is reported as it was assessed.
  claim if succeeds {
    (Jobs.cancel never called and result.outcome is :excluded(_))
      or (last assess returned done
        and result == Resubmission { ..done, is_settled: result.is_settled })
  }

  // The service is only called settled if it was left quiet, with no more than a pair's gain, and
  // has done nothing that a trial would call work for as long as this stage's are watched.
  claim if succeeds and result.is_settled {
    is_left_at(settled_rest(calibration.baseline, settings, usual.gain))
      and trial.terms_of(stage, calibration, settings).is_left_clear()
  }

  // A stuck job always calls for a restart.
  claim if succeeds and result.is_settled {
    not result.is_second_stuck and not result.is_first_stuck()
  }

  terms = Terms { ..trial.terms_of(stage, calibration, settings), pair_gain: usual.gain }
  var watch = Watch.of_new_job(calibration.baseline.idle.headcount)
  origin = trial.wait_for_point(edit watch, stage, point, calibration, settings) else {
    Missed { reason, complaint, is_settled } = trial.end_without_cancel(edit watch, terms)
    return Resubmission { outcome: :excluded(reason), complaint, is_settled }
  }

  // This step keeps the proof quick.
  prove history.events(watch.heard) == history.reported()

  sent = watch.now()
  limit = calibration.stuck_after
  ending = cancel_and_resubmit(edit watch, terms, limit) catch Trouble.service_exited { :exited }
  var done = assess(watch, stage, origin, sent, ending, calibration, usual.time, settings.prompt)
  if ending is :exited or done.is_second_stuck {
    watch.stop_commands()
  } else {
    done.is_settled = wind_up(edit watch, watch.commands_ended(), terms)
  }

  done
}

fn cancel_and_resubmit(edit watch: Watch, terms: Terms, stuck_after: Size) -> Ending {
  claim watch.has_heard_all(since: old watch)

  // The second job is submitted only once the cancel command has been heard to succeed.
  claim before Watch.submit_second(seen) { seen.cancel?.how is some(:succeeded) }

  // It's given all of the time for a stuck job.
  claim if succeeds {
    after Jobs.submit_second() returned _ { Watch.wait_for_second(_, stuck_after) returned _ }
  }

  // The cancel command gets as long as an ordinary trial is sure to listen for it.
  :started = Jobs.cancel() else fail Trouble.interrupted
  deadline = watch.now() + 2 * terms.trial_length() + terms.settings.patience
  watch.wait_for_cancel_until(deadline, urgent: [:cancel_exited(:succeeded)])
  if watch.cancel?.how is some(:succeeded) {
    watch.submit_second()
    if watch.wait_for_second(stuck_after).exit is none { return :busy }
  }

  // The rest of the first job may have been held up by the second, and each has a cleanup.
  trial.follow(edit watch, watch.now() + terms.remaining + terms.baseline.cleanup_steps, terms)
}

fn assess(
  watch: Watch,
  stage: Stage,
  origin: Size,
  sent: Size,
  ending: Ending,
  calibration: Calibration,
  usual: Size,
  prompt: Size,
) -> Resubmission {
  claim if succeeds {
    first = timeline.of(watch, stage, origin, sent, ending, calibration)
    result.outcome == impact.judge(first, watch.second, usual, prompt)
  }

  // The second job's time is by its own events.
  claim if succeeds and watch.second?.submitted is some(submitted) {
    ended = history.second_cleanup_began(watch.heard) else history.second_exit(watch.heard)?.at
    result.time == ended.map(at => at - submitted)
      and result.is_second_stuck
        == (ending is not :exited and history.second_exit(watch.heard) is none)
  }

  first = timeline.of(watch, stage, origin, sent, ending, calibration)
  second = watch.second
  Resubmission {
    outcome: impact.judge(first, second, usual, prompt),
    sent: first.sent,
    time: second?.time(),
    is_second_stuck: ending is not :exited and watch.is_second_running(),
    longest_gap: watch.recording.longest_gap,
    complaint: match watch.cancel?.how {
      some(:failed(reason)) => reason
      else => if second is none { "didn't return in time" } else { none }
    },
  }
}
