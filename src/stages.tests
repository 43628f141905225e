fn quiet_idle() -> Idle { Idle.of(List.filled(100, Work {})) }

fn announcing(marks: [(Str, Size)], finished: Size) -> CompleteJob {
  CompleteJob {
    steps: List.filled(finished, Work {}),
    finished,
    marks: marks.map(((name, at)) => Mark { name, at }),
  }
}

fn outline(jobs: [CompleteJob]) -> Text {
  lines = of(jobs, quiet_idle(), 10).map(stage => {
    "{stage.name} {stage.origin()}+{stage.start()} for {stage.length()} in {stage.spans.size}"
  })

  lines.join(", ")
}

test "announced stages take their typical times" {
  expect outline([
    announcing([("parse", 1), ("layout", 21)], 51),
    announcing([("parse", 2), ("layout", 92)], 124),
    announcing([("parse", 3), ("layout", 25)], 56),
  ]) == "parse 2+0 for 22 in 3, layout 25+0 for 31 in 3"
}

test "a job with unusual stages is left out" {
  usual = announcing([("parse", 0), ("layout", 20)], 50)
  expect outline([announcing([("fetch", 0), ("parse", 9), ("layout", 70)], 99), usual, usual])
    == "parse 0+0 for 20 in 2, layout 20+0 for 30 in 2"
}

test "a long wait for the first mark is a stage too" {
  expect outline([announcing([("parse", 15)], 40)])
    == "before parse 0+0 for 15 in 1, parse 15+0 for 25 in 1"
}

test "without marks the stages are inferred, and cleanup isn't one of them" {
  computing = List.filled(20, Work { cpu: 20_000 })
  steps = computing + List.filled(30, Work { written: 9000 }) + computing
  expect outline([CompleteJob { steps, finished: 50 }])
    == "computing 0+0 for 20 in 1, writing 0+20 for 30 in 1"
}

fn stage_from(start: Size, end: Size) -> Stage {
  Stage { name: "layout", spans: [Span { job: 0, origin: 0, start, end }] }
}

expect stage_from(100, 180).cancel_points(3, 10) == [110, 130, 150]

test "every cancellation falls inside its stage" (start: u8, length: u8, count: u8, prompt: u8) {
  end = Int(start) + length + 1
  points = stage_from(start, end).cancel_points(count, prompt)
  expect points.size == count and points.is_sorted() and points.all(point => start <= point < end)
}

test "a stage is split at the same fraction of every job" {
  spans = [100, 200, 400].map(end => Span { job: 0, origin: 0, start: 0, end })
  (first, second) = Stage { name: "computing", spans }.split(50)
  expect first.spans.map(span => (span.start, span.end)) == [(0, 25), (0, 50), (0, 100)]
  expect second.spans.map(span => (span.start, span.end)) == [(25, 100), (50, 200), (100, 400)]
}

test "a job with unusual stages did a stage's work where it announced it" {
  usual = announcing([("page", 0), ("save", 20), ("page", 30)], 50)
  jobs = [usual, usual, announcing([("fetch", 0), ("page", 9), ("page", 16)], 99)]
  expect of(jobs, quiet_idle(), 10).map(stage => stage.steps_in(2, jobs).size) == [7, 0, 83]
}
