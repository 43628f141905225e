// Files that outlast every complete job, as a keep-alive connection does. They close a fixed time
// after the submission, and so are open for longer after a cancel than after the job's end.
import ./ledger { Tenure }
import ./recording { Recording }
import ./settings { Settings }
import ./stages { CompleteJob }

// This many extra files aren't work in the steps before `until`, or in those that they shared with
// a measured cleanup's own file.
pub data Kept { files: Size = 0, until: Size = 0, shared: Set<Size> = Set() }

pub fn Kept.files_in(self, step: Size) -> Size {
  if step < @until or @shared.has(step) { @files } else { 0 }
}

// What a trial may keep. Each of the jobs has its recording. `idling` are the files that the idle
// service was seen to open and release.
pub fn Kept.of(
  jobs: [CompleteJob],
  recordings: [Recording],
  idling: [Tenure],
  settings: Settings,
) -> Kept {
  require jobs.size == recordings.size > 0

  each_job = List.filled_by(jobs.size, at => kept_by(jobs[at], recordings[at], idling, settings))

  files = each_job.map(kept => kept.size).min() else panic("there's a job")
  if files == 0 { return Kept {} }

  // Their time after a job's end was measured as cleanup, which is taken off every trial anyway.
  // Allowing for it twice would hide that much of another file's time. But what they shared with a
  // cleanup's file is needed for that one, since a cancel moves the two apart.
  tails = List.filled_by(jobs.size, at => Tail.of(each_job[at], files, jobs[at], recordings[at]))
  Tail { alone, shared } = tails.min_by(tail => tail.alone) else panic("there's a job")
  var until = each_job.flat_map(kept => kept.map(file => file.end)).max() else panic("it kept one")
  for _ in 0..alone {
    until -= 1
    while shared.has(until) { until -= 1 }
  }

  Kept { files, until, shared }
}

// The extra files that were open from `prompt` before the job's end until `prompt` after it.
fn kept_by(
  job: CompleteJob,
  recording: Recording,
  idling: [Tenure],
  settings: Settings,
) -> List<Tenure> {
  // No file that was opened after the job's end is among them.
  claim every file in result { file.start < job.finished }

  from = job.finished - settings.prompt
  to = job.finished + settings.prompt
  held = recording.ledger.released_files.filter(file => file.covers(to, to))
  if held.is_empty() { return [] }

  // Any that aren't extra are a loop's, so they're those that are most like the idle service's.
  extra = held
    .sorted_by(file => (file.distance_from(idling), file.start))
    .last_items(recording.extra_files()[to - 1])
    .filter(file => file.covers(from, to))

  // That one sample may have fallen between two of a loop's helpers, and so show too few. But no
  // file of the loop's lasts for longer than the idle period.
  lasting = held.filter(file => file.covers(from, to) and file.length() > settings.idle)
  if lasting.size > extra.size { lasting } else { extra }
}

// The steps from a job's end until it released its kept files: how many had no other file in them,
// and which did.
data Tail { alone: Size = 0, shared: Set<Size> = Set() }

// Only `most` of its files are kept by every job.
fn Tail.of(kept: [Tenure], most: Size, job: CompleteJob, recording: Recording) -> Tail {
  extra = recording.extra_files()
  var tail = Tail {}
  for at in job.finished..extra.size {
    open = min(kept.count(file => at < file.end), most)
    if open == 0 { break }
    if extra[at] > open { tail.shared.add(at) } else if extra[at] > 0 { tail.alone += 1 }
  }

  tail
}

// A trial is compared with the complete jobs, so the kept files are no part of their work either.
pub fn Kept.taken_from(self, job: CompleteJob, recording: Recording) -> CompleteJob {
  require job.finished <= job.steps.size

  claim result.finished == job.finished and result.steps.size == job.steps.size
  claim result.steps[job.finished..] == job.steps[job.finished..]

  extra = recording.extra_files()
  var steps = copy job.steps[..job.finished]
  for at, edit work in steps {
    if extra[at] <= @files { work.files = 0 }
  }

  CompleteJob { ..job, steps: steps + job.steps[job.finished..] }
}
