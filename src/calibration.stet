// Measures the idle service and some complete jobs, before anything is canceled.
import tasks
import ./baseline { Aftermath, Baseline, Idle }
import ./counts { Counts }
import ./extras { JobFiles, Kept }
import ./headcount { Headcount }
import ./idling
import ./ledger { Tenure }
import ./settings { Settings }
import ./stages { CompleteJob }
import ./target { Trouble }
import ./watch { Rest, Watch, is_left_at, quiet_rest }
import ./work { Work, step }

const retry_pause = 200ms

pub data Calibration {
  baseline: Baseline,
  kept: Kept,
  jobs: List<CompleteJob>,
  typical_work: Work,  // all that a job does, including the files that it keeps
  stuck_after: Size,   // A job that takes more steps than this is taken to be stuck.
}

pub fn Calibration.typical_length(self) -> Int {
  stages.median(@jobs.map(job => Int(job.finished)))
}

// The service only idled, during every job and after it.
pub fn Calibration.shows_no_work(self) -> Bool {
  @jobs.all(job => @baseline.idle.explains(job.steps))
}

// `is_starting` says that the service has only just been started.
pub fn measure(settings: Settings, is_starting: Bool) -> Calibration {
  // Whatever followed the end of a measured job is allowed for.
  claim if succeeds {
    result.jobs.size == settings.jobs and every job in result.jobs {
      job.finished <= job.steps.size and result.baseline.is_usual(job.steps[job.finished..])
    }
  }

  // It leaves the service quiet for the first trial.
  claim if succeeds { is_left_at(quiet_rest(result.baseline.idle, settings)) }

  Log.line("measuring the idle service")
  var untouched = Watch.new(Headcount {})
  untouched.advance_to(settings.idle)

  Log.line("running a job to warm the service up")
  var warm = warm_up(if is_starting { settings.patience } else { 0 }, Headcount {})
  warm_up_time = warm.now()
  if warm_up_time < settings.prompt {
    fail Trouble.other(
      "a job took only {step * warm_up_time}, which is too short to cancel. "
        + "The submit command has to wait until its job is done"
    )
  }

  Log.line("measuring the idle service again")
  idle = idling.measure(edit warm, Idle.of(untouched.recording.steps), is_starting, settings)
  idle_files = idling.files(warm.recording, settings.idle)

  var measured = List<MeasuredJob>()
  for number in 1..=settings.jobs {
    invariant number == 1 or is_left_at(quiet_rest(idle, settings))

    Log.line("measuring complete job {number} of {settings.jobs}")
    measured.push(measure_job(idle, idle_files, settings))
  }

  longest = measured.map(job => job.recorded.finished).max() else panic("a job was measured")
  Calibration.of(measured, idle, stuck_after: 2 * max(longest, warm_up_time) + settings.patience)
}

// A complete job as it was recorded, with what the service held before it and gained by it.
data MeasuredJob { recorded: CompleteJob, files: JobFiles, held_before: Counts, gain: Counts }

fn Calibration.of(measured: [MeasuredJob], idle: Idle, stuck_after: Size) -> Calibration {
  require measured.size > 0

  claim result.jobs.size == measured.size and result.baseline.idle == idle
  claim every job in result.jobs {
    job.finished <= job.steps.size and result.baseline.is_usual(job.steps[job.finished..])
  }

  kept = Kept.of(measured.map(job => job.files))
  jobs = measured.map(job => {
    CompleteJob { ..job.recorded, steps: job.files.timed(job.recorded.steps, kept) }
  })

  // The baseline comes from just what followed each of the jobs.
  aftermaths = List.filled_by(jobs.size, at => {
    Aftermath { steps: jobs[at].steps[jobs[at].finished..], gain: measured[at].gain }
  })

  var stock = measured[0].held_before
  for job in measured { stock = stock.min(job.held_before) }

  typical_work = Work.by(measure => stages.median(measured.map(job => {
    work.total(job.recorded.steps[..job.recorded.finished], measure)
  })))

  proof cleanups_are_usual(idle, aftermaths, stock, jobs)
  Calibration {
    baseline: Baseline.of(idle, aftermaths, stock),
    kept,
    jobs,
    typical_work,
    stuck_after,
  }
}

spec fn are_aftermaths_of(aftermaths: [Aftermath], jobs: [CompleteJob]) -> Bool {
  aftermaths.size == jobs.size and every at, job in jobs {
    job.finished <= job.steps.size and aftermaths[at].steps == job.steps[job.finished..]
  }
}

proof fn cleanups_are_usual(
  idle: Idle,
  aftermaths: [Aftermath],
  stock: Counts,
  jobs: [CompleteJob],
) {
  require are_aftermaths_of(aftermaths, jobs)

  claim if Baseline.of(idle, aftermaths, stock) returns baseline {
    every job in jobs { baseline.is_usual(job.steps[job.finished..]) }
  }
}

// A service's first job may load code and open connections that it then keeps, so that one isn't
// measured. It also shows that the service is ready, and is retried for up to `patience` steps.
// Only after a restart is it known how the service idles, and how long a job should take.
pub fn warm_up(patience: Size, idle: Headcount, stuck_after: Size? = none) -> Watch {
  deadline = Clock.monotonic() + step * patience
  loop {
    var watch = Watch.of_new_job(idle)
    if stuck_after is some(limit) and not watch.wait_for_submit_until(limit) {
      fail Trouble.other("the service couldn't finish a job, even after a restart")
    }

    :failed(reason) = watch.wait_for_submit().how else return watch
    if Clock.monotonic() >= deadline { fail Trouble.other("the submit command {reason}") }
    :woke = tasks.sleep(retry_pause) else fail Trouble.interrupted
  }
}

fn measure_job(idle: Idle, idle_files: [Tenure], settings: Settings) -> MeasuredJob {
  // Only a job that succeeded is measured. It ends at that, unless it announced its cleanup.
  claim if succeeds {
    MeasuredJob { recorded: job, files, gain, .. } = result
    last Watch.is_at(seen, _) returned true
      and job.steps == seen.recording.steps
      and job.marks == seen.marks
      and files.finished == job.finished
      and seen.recording.has_gained_at_most(gain, Counts {})
      and any Watch.wait_for_submit(_) returned exited {
        exited.how is :succeeded and job.finished == (seen.cleanup_began else exited.at)
      }
  }

  claim if succeeds { is_left_at(quiet_rest(idle, settings)) }

  var watch = Watch.of_new_job(idle.headcount)
  watch.tell_files_apart()
  exited = watch.wait_for_submit()
  if exited.how is :failed(reason) { fail Trouble.other("the submit command {reason}") }

  if not settle(edit watch, exited.at, idle, settings) {
    fail Trouble.other("the service is still busy long after a complete job. Try a longer --settle")
  }

  finished = watch.cleanup_began else exited.at
  MeasuredJob {
    recorded: CompleteJob { steps: watch.recording.steps, finished, marks: watch.marks },
    files: JobFiles.of(watch.recording, finished, idle_files, settings),
    held_before: watch.recording.held_at_first(),
    gain: watch.recording.gain(),
  }
}

// Returns whether the service settles after complete jobs, whose commands had exited by `ended`.
pub fn settle(edit watch: Watch, ended: Size, idle: Idle, settings: Settings) -> Bool {
  // A trial that stops at once is watched for as long as its job would have run. Cleanup may come
  // after a delay, and whatever a trial could see of it has to be seen here first.
  lull = ended + settings.quiet()
  rest = Rest { idle, quiet: lull, gain_limit: Counts {} }
  if watch.settle(rest, ended + lull, settings.patience) { return true }

  // Failing that, whatever it still holds is what a complete job leaves behind.
  watch.is_at(Rest { idle, quiet: settings.quiet(), gain_limit: none })
}
