// Files that outlast every complete job, as a keep-alive connection does. They close a fixed time
// after the submission, and so are open for longer after a cancel than after the job's end.
import ./recording { Recording }
import ./stages { CompleteJob }
import ./watch { Settings }

// This many extra files aren't work in the steps before `until`.
pub data Kept { files: Size = 0, until: Size = 0 }

// What a trial may keep. Each of the jobs has its recording.
pub fn Kept.of(jobs: [CompleteJob], recordings: [Recording], settings: Settings) -> Kept {
  require jobs.size == recordings.size > 0

  each_job = List.filled_by(jobs.size, at => {
    kept_at(jobs[at].finished + settings.prompt, recordings[at], settings.idle)
  })

  files = each_job.map(kept => kept.files).min() else panic("there's a job")
  if files == 0 { return Kept {} }

  // Their time after a job's end was measured as cleanup, which is taken off every trial anyway.
  // Allowing for it twice would hide that much of another file's time.
  released = each_job.map(kept => kept.until).max() else panic("there's a job")
  in_cleanup = List.filled_by(jobs.size, at => {
    after_end = recordings[at].extra_files()[jobs[at].finished..each_job[at].until]
    after_end.count(extra => 0 < extra <= files)
  })

  Kept { files, until: released - (in_cleanup.min() else panic("there's a job")) }
}

// The extra files that the service held at this time and later released, and when it did.
fn kept_at(time: Int, recording: Recording, idle_period: Size) -> Kept {
  held = recording.released_files.filter(file => file.start < time <= file.end)
  until = held.map(file => file.end).max() else return Kept {}

  // That one sample may have fallen between two of a loop's helpers, and so show too few. But no
  // file of the loop's lasts for longer than the idle period.
  lasting = held.count(file => file.end - file.start > idle_period)
  Kept { files: max(recording.extra_files()[time - 1], lasting), until }
}

// A trial is compared with the complete jobs, so the kept files are no part of their work either.
pub fn Kept.taken_from(self, job: CompleteJob, recording: Recording) -> CompleteJob {
  require job.finished <= job.steps.size

  claim result.finished == job.finished and result.steps.size == job.steps.size
  claim result.steps[job.finished..] == job.steps[job.finished..]

  extra = recording.extra_files()
  var steps = copy job.steps[..job.finished]
  for at, edit work in steps {
    if extra[at] <= @files { work.files = 0 }
  }

  CompleteJob { ..job, steps: steps + job.steps[job.finished..] }
}
