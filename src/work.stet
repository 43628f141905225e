// The four measures of a service's work, and the steps of time that they're recorded in.

// All times in a recording are counts of these steps.
pub const step = 20ms

pub fn steps_in(time: Duration) -> Int { time.micros().ceil_div(step.micros()) }

// `noise` is how much may come from rounding and a few log lines, and so is never a sign of work.
pub table Measure | noise: Size {
  cpu             | 30_000
  written         | 1024
  helpers         | 60_000
  files           | 60_000
}

pub data Work {
  cpu: Size = 0,      // microseconds of processor time
  written: Size = 0,  // bytes
  helpers: Size = 0,  // microseconds for which any extra process was running
  files: Size = 0,    // microseconds for which any extra file was open
}

pub fn Work.by(amount: fn(Measure) -> Size) -> Work {
  Work {
    cpu: amount(:cpu),
    written: amount(:written),
    helpers: amount(:helpers),
    files: amount(:files),
  }
}

pub fn Work.get(self, measure: Measure) -> Size {
  match measure {
    :cpu => @cpu
    :written => @written
    :helpers => @helpers
    :files => @files
  }
}

pub fn total(steps: [Work], measure: Measure) -> Int { steps.sum(work => Int(work.get(measure))) }

// The same as `total`, for claims, where it can't overflow.
pub spec fn exact_total(steps: [Work], measure: Measure) -> Int {
  steps.sum(work => Int(work.get(measure)))
}

// The most by which any stretch that begins with the first step exceeds `rate` per step.
pub spec fn excess_at_start(steps: [Work], measure: Measure, rate: Size) -> Int {
  claim 0 <= result <= exact_total(steps, measure)
  claim result >= exact_total(steps, measure) - rate * steps.size

  first = steps.first() else return 0
  max(first.get(measure) - rate + excess_at_start(steps[1..], measure, rate), 0)
}

// No stretch of the steps exceeds `rate` per step by more than `limit`.
pub spec fn stays_within(steps: [Work], measure: Measure, rate: Size, limit: Int) -> Bool {
  every at in 0..steps.size { excess_at_start(steps[at..], measure, rate) <= limit }
}

// For each step, returns the most by which any stretch that begins there exceeds `rate` per step.
// Unlike a plain total, this doesn't let a long lull make up for a burst of work.
fn excesses(steps: [Work], measure: Measure, rate: Size) -> List<Size> {
  claim result.size == steps.size
  claim every at in 0..steps.size { result[at] == excess_at_start(steps[at..], measure, rate) }

  var excess_from = List<Size>.filled(steps.size, 0), excess: Size = 0
  for at, work in reverse steps {
    invariant excess == excess_at_start(steps[at..], measure, rate)

    excess = max(excess + work.get(measure) - rate, 0)
    excess_from[at] = excess
  }

  excess_from
}

// The most by which any stretch of steps exceeds `rate` per step.
pub fn peak(steps: [Work], measure: Measure, rate: Size) -> Size {
  claim stays_within(steps, measure, rate, result)
  claim result == 0 or not stays_within(steps, measure, rate, result - 1)
  claim exact_total(steps, measure) - rate * steps.size <= result <= exact_total(steps, measure)

  excesses(steps, measure, rate).max() else 0
}

// How many steps there are in the stretch that has the peak.
pub fn peak_length(steps: [Work], measure: Measure, rate: Size) -> Size {
  claim result <= steps.size

  excess_from = excesses(steps, measure, rate)
  start = excess_from.find_max_by(excess => excess) else return 0
  excess_from[start..].find(0) else steps.size - start
}

// The first step from which the peak of what's left is within the allowance.
pub fn busy_until(steps: [Work], measure: Measure, rate: Size, allowance: Size) -> Size {
  claim (result == 0) == stays_within(steps, measure, rate, allowance)
  claim result <= steps.size
  claim every at in result..steps.size { excess_at_start(steps[at..], measure, rate) <= allowance }
  claim result == 0 or excess_at_start(steps[result - 1..], measure, rate) > allowance

  last = excesses(steps, measure, rate).find_last_where(excess => excess > allowance) else return 0
  last + 1
}
