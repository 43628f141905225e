// What the service does anyway, when it's idle and after a complete job. Only work beyond that can
// have been abandoned.
import ./recording { Gain }
import ./work { Measure, Work }

pub type Idle {
  pub readonly rate: Work,   // in each step
  pub readonly burst: Work,  // the most by which any stretch exceeded that rate
}

pub fn Idle.of(steps: [Work]) -> Idle {
  require steps.size > 0

  // A periodic chore may fall just outside the measurement, so the rate has room for one more. It
  // also has room for a steady load to drift by a tenth.
  rate = Work.by(measure => {
    total = work.total(steps, measure)
    one_more = work.peak(steps, measure, total.ceil_div(steps.size))
    (total + total / 10 + one_more).ceil_div(steps.size)
  })

  Idle { rate, burst: Work.by(measure => work.peak(steps, measure, rate.get(measure))) }
}

pub fn Idle.peak(self, steps: [Work], measure: Measure) -> Size {
  work.peak(steps, measure, @rate.get(measure))
}

// The largest peak that isn't a sign of work.
pub fn Idle.allowance(self, measure: Measure) -> Size { @burst.get(measure) + measure.noise }

pub fn Idle.explains(self, steps: [Work]) -> Bool { @busy_until(steps, Work {}) == 0 }

// The first step from which there's nothing left but idling, and at most `extra`.
fn Idle.busy_until(self, steps: [Work], extra: Work) -> Size {
  ends = Work.by(measure => {
    work.busy_until(steps, measure, @rate.get(measure), @allowance(measure) + extra.get(measure))
  })

  max(max(ends.cpu, ends.written), max(ends.helpers, ends.files))
}

// What followed a complete job, until the service had settled.
pub data Aftermath { steps: List<Work>, gain: Gain = Gain {} }

pub type Baseline {
  pub readonly idle: Idle,
  // Each of these is the most that followed any complete job.
  pub readonly cleanup: Work = Work {},
  pub readonly cleanup_steps: Size = 0,
  pub readonly usual_gain: Gain = Gain {},
}

pub fn Baseline.of(idle: Idle, aftermaths: [Aftermath]) -> Baseline {
  var baseline = Baseline { idle }
  for aftermath in aftermaths { baseline.include(aftermath) }
  baseline
}

fn Baseline.include(edit self, aftermath: Aftermath) {
  @cleanup = Work.by(measure => max(@cleanup.get(measure), @idle.peak(aftermath.steps, measure)))
  @cleanup_steps = max(@cleanup_steps, @idle.busy_until(aftermath.steps, Work {}))
  @usual_gain = @usual_gain.max(aftermath.gain)
}

// How many steps pass before all that's left could be cleanup and idling. A few complete jobs won't
// have shown the largest cleanup that there can be, so it may be a quarter larger.
pub fn Baseline.steps_to_stop(self, after_cancel: [Work]) -> Size {
  generous = Work.by(measure => @cleanup.get(measure) + @cleanup.get(measure) / 4)
  @idle.busy_until(after_cancel, generous)
}

// The work that neither cleanup nor idling accounts for.
pub fn Baseline.abandoned(self, after_cancel: [Work]) -> Work {
  Work.by(measure => {
    usual = max(@cleanup.get(measure), @idle.burst.get(measure))
    max(@idle.peak(after_cancel, measure) - usual, 0)
  })
}
