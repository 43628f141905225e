// Divides a job into phases by what the service was visibly doing, for jobs that don't announce
// their stages.
import ./baseline { Idle }
import ./work { Measure, Work, step }

pub table Activity | label: Str {
  waiting          | "waiting"
  computing        | "computing"
  writing          | "writing"
  helper           | "running a helper"
}

pub data Phase { activity: Activity, start: Size, end: Size }

data Stretch { start: Size, end: Size }

// Returns phases that cover all the steps. Each is at least `shortest` long, unless the job isn't.
pub fn of(steps: [Work], idle: Idle, shortest: Size) -> List<Phase> {
  var activities = List.filled(steps.size, Activity.waiting)

  // Helpers and writes use the processor too, so later rows take precedence.
  signs: [(Measure, Activity); 3] = [(:cpu, :computing), (:written, :writing), (:helpers, :helper)]
  for (measure, activity) in signs {
    if activity is :helper and not would_show_helper(idle, shortest) { continue }
    for stretch in busy_stretches(steps, idle, measure, shortest) {
      for at in stretch.start..stretch.end { activities[at] = activity }
    }
  }

  var phases = List<Phase>(), start = 0
  for same in activities.chunks_by(activity => activity) {
    append(edit phases, Phase { activity: same[0], start, end: start + same.size }, shortest)
    start += same.size
  }

  phases
}

// Whether a job that has no helper is in this kind of phase at the end of its latest steps.
pub fn is_in(activity: Activity, steps: [Work], idle: Idle, shortest: Size) -> Bool {
  // The phase's own work may come in bursts, so that's looked for further back than another's.
  recent = steps.last_items(shortest + 1)
  latest = steps.last_items(shortest / 2)
  match activity {
    :waiting => not idle.is_exceeded(latest, :cpu) and not idle.is_exceeded(latest, :written)
    :computing => idle.is_exceeded(recent, :cpu) and not idle.is_exceeded(latest, :written)
    :writing => idle.is_exceeded(recent, :written)
    :helper => false
  }
}

// A job's helper doesn't make a phase if the idle service runs as much of its own. Nor does it
// beside a loop of helpers, since it would seem to come and go with the gaps between those.
pub fn would_show_helper(idle: Idle, shortest: Size) -> Bool {
  idle.headcount.replaced.helpers == 0
    and idle.is_exceeded(List.filled(shortest, Work { helpers: step.micros() }), :helpers)
}

// Work often comes in bursts, so a pause of less than `shortest` doesn't end a stretch.
fn busy_stretches(steps: [Work], idle: Idle, measure: Measure, shortest: Size) -> List<Stretch> {
  var stretches = List<Stretch>()
  for at, work in steps {
    if work.get(measure) <= idle.rate.get(measure) { continue }
    nearby = steps[max(at - shortest / 2, 0)..min(at + shortest / 2 + 1, steps.size)]
    if not idle.is_exceeded(nearby, measure) { continue }

    if edit stretches.last() is some(last) and at - last.end < shortest {
      last.end = at + 1
    } else {
      stretches.push(Stretch { start: at, end: at + 1 })
    }
  }

  stretches.filter(stretch => stretch.end - stretch.start >= shortest)
}

// A phase that's too short joins the one before it, or the one after if it's the first.
fn append(edit phases: List<Phase>, next: Phase, shortest: Size) {
  edit last = phases.last() else return phases.push(next)
  if last.end - last.start < shortest {
    last = Phase { ..next, start: last.start }
  } else if next.activity == last.activity or next.end - next.start < shortest {
    last.end = next.end
  } else {
    phases.push(next)
  }
}
