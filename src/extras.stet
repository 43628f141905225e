// Decides which of the helpers and files that a service held were work. `Allowance` is the rule for
// any recording. `JobFiles` sorts out a measured job's files, and `Kept` is what follows from those
// for a trial.
import ./counts { Counts }
import ./headcount { Headcount }
import ./ledger { Interval, Ledger, Tally, Tenure }
import ./recording { Recording }
import ./settings { Settings }
import ./work { Work, step }

// What the service may hold in one recording, without that being work.
pub data Allowance { resting: Counts, idle: Headcount, kept: read Kept }

// What the service has with no job: what it began with, and anything that it has gained. `departed`
// is what it began with, and no longer has.
pub fn resting(first: Counts, latest: Counts, departed: Counts, idle: Headcount) -> Counts {
  // An earlier job's connection may close at any time, and is no part of this job's work.
  closed = Counts { files: departed.beyond(idle.replaced).files }
  idle.corrected(first, departed).max(latest).plus(closed)
}

// How many were work in the step `at`. A resource counts as work only once it's released. One that
// never is, such as a leaked file or a pool's new worker, is a gain instead, and doesn't make the
// service look busy forever. A helper may have been started ahead of its job, so it also counts if
// there were more than `resting`.
pub fn Allowance.extra(self, ledger: Ledger, at: Size) -> Counts {
  Tally { held, released } = ledger.tallies[at]
  kept = Counts { files: @kept.files_in(at) }
  released.beyond(@idle.replaced).max(held.beyond(@resting)).beyond(kept)
}

// Sets the helpers' and the files' time in the steps, which are the ledger's from `start` on.
pub fn Allowance.mark(self, edit steps: [Work], ledger: Ledger, start: Size) {
  claim every at, was in old steps {
    steps[at].cpu == was.cpu and steps[at].written == was.written
  }

  for at, edit work in steps {
    extra = @extra(ledger, start + at)
    work.helpers = if extra.helpers > 0 { step.micros() } else { 0 }
    work.files = if extra.files > 0 { step.micros() } else { 0 }
  }
}

// The files of a measured job, which ended at `finished`.
pub type JobFiles {
  pub readonly finished: Size,
  extra: List<Size>,  // how many were extra in each step
  kept: List<Tenure>,
  of_cleanup: List<Tenure>,  // those that could pass for a heartbeat's
}

// `idle_files` are the files that the idle service was seen to open and release.
pub fn JobFiles.of(
  recording: Recording,
  finished: Size,
  idle_files: [Tenure],
  settings: Settings,
) -> JobFiles {
  // No file that was opened after the job's end is kept.
  claim every file in result.kept { file.start < finished }
  claim result.finished == finished

  released = recording.ledger.released_files
  extra = recording.extra_files()
  around_end = Interval { from: finished - settings.prompt, to: finished + settings.prompt }
  JobFiles {
    finished,
    kept: kept_among(released, around_end, extra, idle_files, settings.idle),
    // While a loop pauses, a cleanup's file passes for the loop's own, and yet in a trial it may
    // come beside that. Its kind of owner tells the two apart.
    of_cleanup: released.filter(file => {
      file.end > finished and not file.covers(around_end) and file.has_other_owner_than(idle_files)
    }),
    extra,
  }
}

// The extra files that were open all through `around_end`.
fn kept_among(
  released: [Tenure],
  around_end: Interval,
  extra: [Size],
  idle_files: [Tenure],
  idle_period: Size,
) -> List<Tenure> {
  held = released.filter(file => file.is_open_at(around_end.to))
  if held.is_empty() { return [] }

  // Any that aren't extra are a loop's, so they're those that are most like the idle service's.
  unusual = held
    .sorted_by(file => (file.distance_from(idle_files), file.start))
    .last_items(extra[around_end.to - 1])
    .filter(file => file.covers(around_end))

  // That one sample may have fallen between two of a loop's helpers, and so show too few. But no
  // file of the loop's lasts for longer than the idle period.
  lasting = held.filter(file => file.covers(around_end) and file.length() > idle_period)
  if lasting.size > unusual.size { lasting } else { unusual }
}

// The job's steps, as a trial is compared with them. The kept files are no part of its work, and
// all of its cleanup's files are part of that cleanup.
pub fn JobFiles.timed(self, recorded: [Work], kept: Kept) -> List<Work> {
  claim result.size == recorded.size

  // Only the files' time can change. The job's own can only lose it, and its cleanup's only gain.
  claim every at, was in recorded {
    result[at] == was
      or result[at] == Work { ..was, files: if at < @finished { 0 } else { step.micros() } }
  }

  has_cleanup_file = open_steps(@of_cleanup, recorded.size)
  List.filled_by(recorded.size, at => {
    files = if at < @finished {
      if @extra[at] > kept.files { recorded[at].files } else { 0 }
    } else {
      if has_cleanup_file[at] { step.micros() } else { recorded[at].files }
    }

    Work { ..recorded[at], files }
  })
}

// Whether any of the files was open, in each of `count` steps.
fn open_steps(files: [Tenure], count: Size) -> List<Bool> {
  var is_open = List.filled(count, false)
  for file in files {
    for at in file.start..file.end { is_open[at] = true }
  }

  is_open
}

// Files that outlast every complete job, as a keep-alive connection does. They close a fixed time
// after the submission, and so are open for longer after a cancel than after the job's end.
//
// This many extra files aren't work in the steps before `until`, or in those that they shared with
// a measured cleanup's own file.
pub data Kept { files: Size = 0, until: Size = 0, shared: Set<Size> = Set() }

pub fn Kept.files_in(self, at: Size) -> Size {
  if at < @until or @shared.has(at) { @files } else { 0 }
}

// What a trial may keep.
pub fn Kept.of(jobs: [JobFiles]) -> Kept {
  require jobs.size > 0

  files = jobs.map(job => job.kept.size).min() else panic("there's a job")
  if files == 0 { return Kept {} }

  // Their time after a job's end was measured as cleanup, which is taken off every trial anyway.
  // Allowing for it twice would hide that much of another file's time, so their last steps are left
  // to that. But what they shared with a cleanup's file is needed for that one, since a cancel
  // moves the two apart.
  Tail { alone, shared } =
    jobs.map(job => job.tail(files)).min_by(tail => tail.alone) else panic("there's a job")
  released = jobs.flat_map(job => job.kept.map(file => file.end)).max() else panic("it kept one")
  unshared = List<Size>.filled_by(released, at => at).filter(at => not shared.has(at))
  left_to_cleanup = unshared.last_items(alone)
  Kept { files, until: left_to_cleanup.first() else released, shared }
}

// The steps from a job's end until it released its kept files: how many had no other file in them,
// and which did.
data Tail { alone: Size = 0, shared: Set<Size> = Set() }

// Only `most` of its files are kept by every job.
fn JobFiles.tail(self, most: Size) -> Tail {
  var tail = Tail {}
  for at in @finished..@extra.size {
    open = min(@kept.count(file => at < file.end), most)
    if open == 0 { break }
    if @extra[at] > open { tail.shared.add(at) } else if @extra[at] > 0 { tail.alone += 1 }
  }

  tail
}
