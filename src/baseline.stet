// What the service does anyway, when it's idle and after a complete job. Only work beyond that can
// have been abandoned.
import ./counts { Counts }
import ./headcount { Headcount }
import ./work { Measure, Work }

pub type Idle {
  pub readonly rate: Work,   // in each step
  pub readonly burst: Work,  // the most by which any stretch exceeded that rate
  pub readonly chore: Work,  // all of the work in that stretch
  pub readonly headcount: Headcount,
}
  claim every measure: Measure { @chore.get(measure) >= @burst.get(measure) }

pub fn Idle.of(steps: [Work], headcount: Headcount = Headcount {}) -> Idle {
  require steps.size > 0

  claim result.allows(steps, result.burst)

  claim every measure: Measure {
    rate = result.rate.get(measure)
    rate == idle_rate(steps, measure)
      and result.burst.get(measure) == work.peak(steps, measure, rate)
      and result.chore.get(measure) <= result.burst.get(measure) + rate * steps.size
  }

  rate = Work.by(measure => idle_rate(steps, measure))
  burst = Work.by(measure => work.peak(steps, measure, rate.get(measure)))
  chore = Work.by(measure => {
    burst.get(measure) + rate.get(measure) * work.peak_length(steps, measure, rate.get(measure))
  })

  Idle { rate, burst, chore, headcount }
}

// A periodic chore may fall just outside the measurement, so the rate has room for one more. It
// also has room for a steady load to drift by a tenth.
fn idle_rate(steps: [Work], measure: Measure) -> Size {
  require steps.size > 0

  // It has no more room than that.
  spec sum = work.exact_total(steps, measure)
  claim (result - 1) * steps.size
    < sum + sum / 10 + work.peak(steps, measure, sum.ceil_div(steps.size))

  total = work.total(steps, measure)
  one_more = work.peak(steps, measure, total.ceil_div(steps.size))
  (total + total / 10 + one_more).ceil_div(steps.size)
}

// In no measure do the steps exceed the idle rate by more than `extra`.
pub spec fn Idle.allows(self, steps: [Work], extra: Work) -> Bool {
  every measure: Measure {
    work.stays_within(steps, measure, @rate.get(measure), extra.get(measure))
  }
}

fn Idle.peak(self, steps: [Work], measure: Measure) -> Size {
  work.peak(steps, measure, @rate.get(measure))
}

// Whether the steps show a sign of work in this measure.
pub fn Idle.is_exceeded(self, steps: [Work], measure: Measure) -> Bool {
  @peak(steps, measure) > @burst.get(measure) + measure.noise
}

// No stretch of the steps exceeds the idle rate by more than the idle service's did, and noise.
pub spec fn Idle.is_quiet(self, steps: [Work]) -> Bool {
  every measure: Measure {
    work.stays_within(steps, measure, @rate.get(measure), @burst.get(measure) + measure.noise)
  }
}

pub fn Idle.explains(self, steps: [Work]) -> Bool {
  claim result == @is_quiet(steps)

  @busy_until(steps, @burst) == 0
}

// How many of the steps have work in them. Idling and noise get their allowance once, and a step
// is work if it doesn't fit in what's left of that. So a wait never counts, however long it is.
pub fn Idle.working_steps(self, steps: [Work]) -> Size {
  claim (result == 0) == @is_quiet(steps)

  // A step that's beyond idling and noise by itself always counts, and one that's within the idle
  // rate never does.
  claim result >= steps.count(one => @is_plainly_work(one))
  claim result <= steps.count(one => @is_above_rate(one))

  var count: Size = 0, used = Work {}
  for at, one in reverse steps {
    invariant if count == 0 { @is_quiet(steps[at..]) } else { not @is_quiet(steps) }
    invariant every measure: Measure {
      used.get(measure) <= @burst.get(measure) + measure.noise
        and (count > 0
          or used.get(measure) == work.excess_at_start(steps[at..], measure, @rate.get(measure)))
    }

    invariant count >= steps[at..].count(each => @is_plainly_work(each))
    invariant count <= steps[at..].count(each => @is_above_rate(each))

    needed = Work.by(measure => max(used.get(measure) + one.get(measure) - @rate.get(measure), 0))
    fits = Measure.all.all(measure => needed.get(measure) <= @burst.get(measure) + measure.noise)
    if fits { used = needed } else { count += 1 }
  }

  count
}

spec fn Idle.is_above_rate(self, one: Work) -> Bool {
  any measure: Measure { one.get(measure) > @rate.get(measure) }
}

spec fn Idle.is_plainly_work(self, one: Work) -> Bool {
  any measure: Measure {
    one.get(measure) > @rate.get(measure) + @burst.get(measure) + measure.noise
  }
}

// The first step from which there's nothing left but the idle rate, noise and at most `extra`.
fn Idle.busy_until(self, steps: [Work], extra: Work) -> Size {
  ends = Work.by(measure => {
    work.busy_until(steps, measure, @rate.get(measure), measure.noise + extra.get(measure))
  })

  max(max(ends.cpu, ends.written), max(ends.helpers, ends.files))
}

// What followed a complete job, until the service had settled.
pub data Aftermath { steps: List<Work>, gain: Counts = Counts {} }

pub type Baseline {
  pub readonly idle: Idle,
  // The helpers and files that the service has between jobs. A cancel may kill some of them, and
  // it's no leak if a later job replaces those.
  pub readonly stock: Counts,
  // Each of these is the most that followed any complete job.
  pub readonly cleanup: Work = Work {},
  pub readonly cleanup_steps: Size = 0,
  pub readonly usual_gain: Counts = Counts {},
}

pub fn Baseline.of(idle: Idle, aftermaths: [Aftermath], stock: Counts = Counts {}) -> Baseline {
  claim result.idle == idle and result.stock == stock
  claim every aftermath in aftermaths { result.allows(aftermath) }

  claim result.allows_only(aftermaths)

  var baseline = Baseline { idle, stock }
  for aftermath in aftermaths { baseline.include(aftermath) }

  baseline
}

spec fn Baseline.allows(self, aftermath: Aftermath) -> Bool {
  aftermath.gain.is_within(@usual_gain) and @idle.allows(aftermath.steps, @cleanup)
}

// Each amount that it allows for did follow one of these jobs.
spec fn Baseline.allows_only(self, aftermaths: [Aftermath]) -> Bool {
  (@usual_gain.helpers == 0 or any one in aftermaths { one.gain.helpers == @usual_gain.helpers })
    and (@usual_gain.files == 0 or any one in aftermaths { one.gain.files == @usual_gain.files })
    and every measure: Measure {
      cleanup = @cleanup.get(measure)
      cleanup == 0 or any one in aftermaths {
        not work.stays_within(one.steps, measure, @idle.rate.get(measure), cleanup - 1)
      }
    }
}

fn Baseline.include(edit self, aftermath: Aftermath) {
  @cleanup = Work.by(measure => max(@cleanup.get(measure), @idle.peak(aftermath.steps, measure)))
  @cleanup_steps = max(@cleanup_steps, @idle.busy_until(aftermath.steps, @idle.burst))
  @usual_gain = @usual_gain.max(aftermath.gain)
}

// The steps have no more than idling and a cleanup in them. A chore may fall in the cleanup, which
// has already had the idle rate taken off, so all of that chore is allowed for.
pub spec fn Baseline.is_usual(self, steps: [Work]) -> Bool {
  every measure: Measure {
    usual = @cleanup.get(measure) + @idle.chore.get(measure)
    work.stays_within(steps, measure, @idle.rate.get(measure), usual)
  }
}

// Some stretch that begins with the first step has more work than idling, noise and a cleanup with
// a quarter to spare can account for.
pub spec fn Baseline.is_still_working(self, steps: [Work]) -> Bool {
  any measure: Measure {
    cleanup = @cleanup.get(measure)
    work.excess_at_start(steps, measure, @idle.rate.get(measure))
      > @idle.chore.get(measure) + measure.noise + cleanup + cleanup / 4
  }
}

// `time` is the first step, from `start` on, after which the service is never still working.
pub spec fn Baseline.stops_at(self, steps: [Work], start: Size, time: Int) -> Bool {
  start <= time <= steps.size
    and (time == start or @is_still_working(steps[time - 1..]))
    and every at in time..steps.size { not @is_still_working(steps[at..]) }
}

// How many steps pass before all that's left could be cleanup and idling. A few complete jobs won't
// have shown the largest cleanup that there can be, so it may be a quarter larger.
pub fn Baseline.steps_to_stop(self, after_cancel: [Work]) -> Size {
  claim if @is_usual(after_cancel) { result == 0 }
  claim @stops_at(after_cancel, 0, result)

  generous = Work.by(measure => {
    @idle.chore.get(measure) + @cleanup.get(measure) + @cleanup.get(measure) / 4
  })

  @idle.busy_until(after_cancel, generous)
}

// The work that neither cleanup nor idling accounts for.
pub fn Baseline.abandoned(self, after_cancel: [Work]) -> Work {
  claim if @is_usual(after_cancel) { result == Work {} }

  // A whole cleanup is always taken off, but nothing else is, apart from idling.
  claim every measure: Measure {
    result.get(measure) <= max(work.exact_total(after_cancel, measure) - @cleanup.get(measure), 0)
  }

  claim every measure: Measure {
    idling = @idle.rate.get(measure) * after_cancel.size + @idle.chore.get(measure)
    result.get(measure) >= work.exact_total(after_cancel, measure) - @cleanup.get(measure) - idling
  }

  Work.by(measure => {
    usual = @cleanup.get(measure) + @idle.chore.get(measure)
    max(@idle.peak(after_cancel, measure) - usual, 0)
  })
}

// If a cancel is followed by just what followed some complete job, nothing is held against it.
// The calls here return unless a total passes 2^56, which is 72 petabytes or 2,000 years.
pub proof fn cleanup_is_never_abandoned(idle: Idle, aftermaths: [Aftermath], one: Aftermath) {
  require aftermaths.has(one)

  claim if Baseline.of(idle, aftermaths) returns baseline {
    finds_nothing(baseline, one.steps) and one.gain.beyond(baseline.usual_gain) == Counts {}
  }
}

// Nor is anything if it's followed by just what the idle service did.
pub proof fn idling_is_never_abandoned(idling: [Work], aftermaths: [Aftermath]) {
  require idling.size > 0

  claim if Idle.of(idling) returns idle {
    if Baseline.of(idle, aftermaths) returns baseline { finds_nothing(baseline, idling) }
  }
}

spec fn finds_nothing(baseline: Baseline, steps: [Work]) -> Bool {
  (if baseline.abandoned(steps) returns abandoned { abandoned == Work {} })
    and (if baseline.steps_to_stop(steps) returns time { time == 0 })
}
