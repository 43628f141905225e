// Decides what a cancel cost the job that was submitted straight after it.
import ./outcome { Outcome, Ranked }
import ./verdict { Timeline }
import ./watch { Exited, SecondJob }

// These are in order, from best to worst.
pub table Impact | label: Str {
  not_delayed    | "isn't delayed"
  delayed        | "is delayed"
  failed         | "fails"
  stuck          | "gets stuck"
  kills_service  | "brings the service down"
}

pub Impact is Ranked {
  fn rank(self) -> Int { Int(self) }
}

pub fn Impact.is_harm(self) -> Bool { self is not :not_delayed }

// `first` is the canceled job's timeline. Its work can't be told from the second job's, so this
// goes only by what the commands did, and by whether the service exited.
pub fn judge(first: Timeline, second: SecondJob?, usual: Size, prompt: Size) -> Outcome<Impact> {
  // A job that finished before the cancel command returned never counts, and nor does one that may
  // have, unless the service died.
  claim (result == :excluded(:finished_first)) == has_completed_by(first, first.returned)
  claim if has_completed_by(first, first.returned + prompt) {
    result is :excluded(_) | :counted(:kills_service)
  }

  // Nothing else excludes a trial but a cancel that missed its stage or had no second job after it.
  claim (result is :counted(_))
    == (first.is_in_stage
      and not has_completed_by(first, first.returned)
      and (first.ending is :exited
        or (second is not none and not has_completed_by(first, first.returned + prompt))))

  claim if result is :counted(impact) {
    (impact is :kills_service) == (first.ending is :exited)
      and (impact is :kills_service
        or (second is some(job) and is_impact_on(job, impact, usual, prompt)))
  }

  // A second job that succeeds within the usual time is never held against a cancel.
  claim if second is some(job) and job.exit is some(exited) and exited.how is :succeeded {
    if (job.cleanup_began else exited.at) <= job.submitted + usual {
      result is :excluded(_) | :counted(:not_delayed | :kills_service)
    }
  }

  finished = first.finished()
  if finished is some(at) and at <= first.returned { return :excluded(:finished_first) }
  if not first.is_in_stage { return :excluded(:missed_stage) }

  // A service that dies of a cancellation may well not answer it.
  if first.ending is :exited { return :counted(:kills_service) }
  job = second else return :excluded(:cancel_failed)

  // The submit command may be slow to report.
  if finished is some(at) and at <= first.returned + prompt { return :excluded(:completed_soon) }

  exited = job.exit else return :counted(:stuck)
  if exited.how is :failed(_) { return :counted(:failed) }

  time = job.time() else panic("a job that has exited has ended")
  :counted(if time - usual > prompt + usual / 10 { :delayed } else { :not_delayed })
}

// The job reported success, and had ended by then.
spec fn has_completed_by(job: Timeline, time: Int) -> Bool {
  job.completed is some(at) and (at <= time or (job.cleanup_began is some(began) and began <= time))
}

spec fn is_impact_on(job: SecondJob, impact: Impact, usual: Size, prompt: Size) -> Bool {
  match job.exit {
    none => impact is :stuck
    some(Exited { how: :failed(_), .. }) => impact is :failed
    some(Exited { how: :succeeded, at }) => {
      time = (job.cleanup_began else at) - job.submitted
      if 10 * (time - prompt) > 11 * usual { impact is :delayed } else { impact is :not_delayed }
    }
  }
}
