// Measures complete jobs that follow each other at once, as a resubmitted job follows its cancel.
import ./calibration { Calibration }
import ./counts { Counts }
import ./settings { Settings }
import ./target { Jobs, Trouble }
import ./watch { Exited, Watch, is_left_at, quiet_rest }

// `time` is the second job's, and `gain` is what the service gained by both.
pub data Pair { time: Int, gain: Counts }

// The usual time, and the most that any pair left.
pub data Usual { time: Size, gain: Counts = Counts {} }

pub fn Usual.of(measured: Calibration, pairs: [Pair]) -> Usual {
  // The time is the longest among the measured jobs and the pairs' second jobs.
  claim every job in measured.jobs { job.finished <= result.time }
  claim every pair in pairs { pair.time <= result.time }
  claim (any job in measured.jobs { job.finished == result.time })
    or any pair in pairs { pair.time == result.time }

  claim every pair in pairs { pair.gain.is_within(result.gain) }
  claim result.gain.helpers == 0 or any pair in pairs { pair.gain.helpers == result.gain.helpers }
  claim result.gain.files == 0 or any pair in pairs { pair.gain.files == result.gain.files }

  time = measured.jobs.map(job => job.finished).max() else panic("a job was measured")
  var usual = Usual { time }
  for pair in pairs {
    usual = Usual { time: max(usual.time, pair.time), gain: usual.gain.max(pair.gain) }
  }

  usual
}

pub fn measure(measured: Calibration, settings: Settings) -> Usual {
  claim Jobs.cancel never called

  // Every pair that was asked for is measured, and allowed for.
  claim if succeeds { measure_pair.calls.size == settings.jobs }
  claim if succeeds {
    every measure_pair(_, _) returned pair { pair.time <= result.time }
  }

  claim if succeeds {
    every job in measured.jobs { job.finished <= result.time }
  }

  // The usual time is no longer than that takes.
  claim if succeeds {
    (any job in measured.jobs { job.finished == result.time })
      or any measure_pair(_, _) returned pair { pair.time == result.time }
  }

  // It leaves the service quiet for the first trial.
  claim if succeeds { is_left_at(quiet_rest(measured.baseline.idle, settings)) }

  var pairs = List<Pair>()
  for index in 0..settings.jobs {
    invariant every measure_pair(_, _) returned pair { pairs.has(pair) }

    invariant index == 0 or is_left_at(quiet_rest(measured.baseline.idle, settings))

    Log.line("measuring pair {index + 1} of {settings.jobs}")
    pairs.push(measure_pair(measured, settings))
  }

  Usual.of(measured, pairs)
}

fn measure_pair(measured: Calibration, settings: Settings) -> Pair {
  // The second job isn't submitted until the first has ended, and both have to succeed.
  claim before Watch.submit_second(watch) { watch.is_job_over() }
  claim before Watch.wait_for_second(watch, _) { watch.submit?.how is some(:succeeded) }
  claim if succeeds {
    last Watch.wait_for_second returned second
      and second.exit?.how is some(:succeeded)
      and second.time() == result.time
  }

  claim if succeeds { is_left_at(quiet_rest(measured.baseline.idle, settings)) }

  var watch = Watch.of_new_job(measured.baseline.idle.headcount)
  watch.wait_for_end_until(measured.stuck_after)
  if watch.cleanup_began is none { check_success("first", watch.submit) }
  watch.submit_second()

  _ = watch.wait_for_submit_until(measured.stuck_after)
  check_success("first", watch.submit)
  second = watch.wait_for_second(measured.stuck_after)
  check_success("second", second.exit)

  if not calibration.settle(edit watch, watch.now(), measured.baseline.idle, settings) {
    fail Trouble.other("the service is still busy long after a pair of jobs. Try a longer --settle")
  }

  time = second.time() else panic("the second job has exited")
  Pair { time, gain: watch.recording.gain() }
}

fn check_success(which: Str, exit: Exited?) {
  exited = exit else fail Trouble.other("the {which} job of a pair got stuck")
  if exited.how is :failed(reason) {
    fail Trouble.other("the {which} job of a pair failed: its submit command {reason}")
  }
}
