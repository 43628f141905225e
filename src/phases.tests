const nothing = Work {}
const computing = Work { cpu: 20_000 }
const writing = Work { cpu: 10_000, written: 50_000 }
const helping = Work { cpu: 20_000, written: 50_000, helpers: 20_000 }

fn times(count: Size, each: Work) -> List<Work> { List.filled(count, each) }

fn outline(steps: [Work]) -> Text {
  phases = of(steps, Idle.of(times(100, nothing)), 10)
  phases.map(phase => "{phase.activity.name} {phase.start}-{phase.end}").join(", ")
}

test "each kind of work is a phase" {
  steps = times(20, computing) + times(30, helping) + times(15, nothing) + times(25, writing)
  expect outline(steps) == "computing 0-20, helper 20-50, waiting 50-65, writing 65-90"
}

test "writes that come in bursts are one phase" {
  burst = times(1, writing) + times(7, nothing)
  expect outline(times(20, computing) + burst + burst + burst + burst)
    == "computing 0-20, writing 20-52"
}

test "a log line, a short pause and a slow start aren't phases" {
  logging = times(1, Work { cpu: 20_000, written: 2000 })
  steps =
    times(3, nothing) + times(20, computing) + logging + times(5, nothing) + times(20, computing)
  expect outline(steps) == "computing 0-49"
}

type Burst { activity: Activity, length: Int where 1 <= it <= 25 }
type Bursts = List<Burst> where it.size <= 12

test "phases cover the job in order, and none is too short" (bursts: Bursts) {
  steps = bursts.flat_map(burst => {
    times(burst.length, [nothing, computing, writing, helping][Int(burst.activity)])
  })

  var covered = 0
  for phase in of(steps, Idle.of(times(100, nothing)), 10) {
    expect phase.start == covered and phase.end - phase.start >= min(10, steps.size)
    covered = phase.end
  }

  expect covered == steps.size
}
