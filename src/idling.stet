// Measures the idle service, after the job that warmed it up.
import ./baseline { Idle }
import ./headcount { Headcount }
import ./ledger { Tenure }
import ./recording { Recording }
import ./settings { Settings }
import ./target { Trouble }
import ./watch { Watch }
import ./work { Work }

// The first job's cleanup mustn't be taken for idling, so this waits for two periods that agree.
// A long cleanup may be steady too, so while patience lasts they have to be as quiet as `cold`.
// If that was the service starting up, it may be as busy as a cleanup, so any load is waited out.
pub fn measure(edit watch: Watch, cold: Idle, is_starting: Bool, settings: Settings) -> Idle {
  start = watch.now()
  watch.advance_to(start + settings.idle)
  var earlier = watch.recording.headcount(settings.idle)
  watch.advance_to(start + 2 * settings.idle)
  deadline = watch.now() + settings.patience
  silence = Idle.of([Work {}])
  var latest: Idle? = none
  loop {
    later = watch.recording.headcount(settings.idle)
    headcount = headcount_of(watch.recording, earlier, later, since: start + settings.quiet())
    is_last_chance = watch.now() >= deadline

    // A cleanup may keep starting helpers too, so here those are a load.
    load = watch.recording.steps.last_items(2 * settings.idle)
    if (is_last_chance or cold.explains(load))
        and steady_idle(watch.recording, headcount, settings.idle) is some(idle) {
      if not is_starting or silence.explains(load) { return idle }
      latest = idle
    }

    if is_last_chance { return latest else fail unsteady() }
    earlier = later
    watch.advance_to(watch.now() + settings.idle)
  }
}

fn unsteady() -> Trouble {
  :other(
    "the service's load isn't steady when it has no job. "
      + "Keep other traffic away from it, or raise --idle or --settle"
  )
}

// What the idle service has, by two periods' counts and by what it has replaced from `since` on.
fn headcount_of(
  recording: Recording,
  earlier: Headcount,
  later: Headcount,
  since: Int,
) -> Headcount {
  // A helper or a file that only one of the periods has may be left from the job.
  both = earlier.min(later)

  // A slower loop doesn't show in each period. What's replaced just after the job may be no loop's.
  Headcount { ..both, replaced: both.replaced.max(recording.replaced_since(since, both.usual)) }
}

// The idling in the latest two periods, if each of them explains the other.
fn steady_idle(recording: Recording, headcount: Headcount, period: Size) -> Idle? {
  both = recording.idle_steps(2 * period, headcount)
  first = both[..period]
  second = both[period..]
  is_steady = Idle.of(first).explains(second) and Idle.of(second).explains(first)
  if is_steady { Idle.of(both, headcount) } else { none }
}

// The files that the service opened and released in the latest two periods.
pub fn files(recording: Recording, period: Size) -> List<Tenure> {
  recording.ledger.released_files.filter(file => file.start >= recording.now() - 2 * period)
}
