// Whole experiments on jobs that are faster or slower than the measured ones, or that wait.
import ./fake_experiment { findings_of, outline }
import ./fake_service { Design, FakeStage, Reaction, varying }
import ./verdict { Verdict }

fn outline_of(stages: List<FakeStage>, announces: Bool = true) -> Text {
  outline(findings_of(Design { stages, announces }, trials: 1))
}

test "a faster job that ignores its cancel runs to the end" {
  faster = [varying("parse", 2s, 1500ms, :finish_job), varying("save", 1s, 750ms, :finish_job)]
  expect outline_of(faster) == "parse: at_end, save: at_end"
  expect outline_of(faster, announces: false) == "running a helper: at_end"
}

test "a slower job that stops at its boundary is said to, whatever the next stage's length" {
  parse = varying("parse", 2s, 2500ms, :finish_stage)
  save = FakeStage { name: "save", length: each(600ms, 2s) }
  expect outline_of([parse, save]) == "parse: at_boundary, save: prompt"
}

test "a faster job that goes on through the next stage stops in a later one" {
  faster = [
    varying("parse", 800ms, 450ms, :finish_next_stage),
    varying("images", 450ms, 450ms, :finish_stage),
    varying("save", 60ms, 60ms, :stop),
  ]

  expect outline_of(faster) == "parse: past_boundary, images: at_boundary, save: none"
}

test "a faster job that goes on through a next stage that's the last runs to the end" {
  faster = [varying("parse", 700ms, 525ms, :finish_next_stage), FakeStage { name: "save" }]
  expect outline_of(faster) == "parse: at_end, save: prompt"
}

test "a job that announces the next stage and then stops has stopped at the boundary" {
  parse = varying("parse", 2s, each(2s, 1500ms, 2500ms), :begin_next_stage)
  expect outline_of([parse, FakeStage { name: "save", length: 600ms }])
    == "parse: at_boundary, save: prompt"
}

test "only the clock can tell where a job stopped after a hang-up, or with inferred stages" {
  slower = [varying("parse", 2s, 2500ms, :finish_stage), FakeStage { length: 2s }]
  (announces, hangs_up) = each((true, true), (false, false))
  findings = findings_of(Design { stages: slower, announces, hangs_up }, trials: 1)
  expect findings.results[0].verdict() == :past_boundary
}

test "faster and slower jobs that stop at once stop promptly" {
  expect outline_of([varying("parse", 700ms, 500ms, :stop), varying("save", 600ms, 800ms, :stop)])
    == "parse: prompt, save: prompt"
}

test "a client that's never answered doesn't hide a stop at the boundary" {
  slower = [varying("parse", 2s, 2500ms, :finish_stage), FakeStage { name: "save" }]
  expect outline(findings_of(Design { stages: slower, answers_canceled: false }))
    == "parse: at_boundary, save: prompt"
}

// The job waits for longer than usual, as for a database, and then works whether it's wanted or
// not.
fn kept_waiting(wait: Duration) -> List<FakeStage> {
  [
    FakeStage { activity: :waiting, length: 100ms, trial_length: wait, reaction: :finish_job },
    FakeStage { name: "", activity: :writing, reaction: :finish_job },
  ]
}

test "a job that's only waiting when it's canceled isn't taken to have stopped" {
  expect outline(findings_of(Design { stages: kept_waiting(3s) })) == "stage: at_end"
}

test "a job is followed through a wait of up to --settle more, while its submit command runs" {
  design = Design {
    stages: kept_waiting(each(2..=8) * 500ms),
    cleanup: each(0s, 200ms),
    reply_delay: each(0s, 100ms),
  }

  expect findings_of(design).results[0].trials.all(each => each.outcome == :counted(:at_end))
}

table Course    | reaction: Reaction | expected: Verdict {
  stops         | :stop              | :prompt
  boundary      | :finish_stage      | :at_boundary
  begins_next   | :begin_next_stage  | :at_boundary
  finishes_next | :finish_next_stage | :past_boundary
  runs_on       | :finish_job        | :at_end
}

type Milliseconds = Int where 700 <= it <= 1500
type Percent = Int where 75 <= it <= 125
type VariedPart { course: Course, length: Milliseconds, pace: Percent }
type VariedParts = List<VariedPart> where 1 <= it.size <= 3

test "announced stages get the verdicts that they were built to, at any pace" (
  parts: VariedParts,
  closing_wait: u8,
  closing_pace: Percent,
) {
  wait = Int(closing_wait) * 50ms
  var built = parts.map(part => {
    length = part.length * 1ms
    varying("part", length, length * part.pace / 100, part.course.reaction)
  })

  built.push(FakeStage { name: "save" })
  built.push(FakeStage {
    activity: :waiting,
    length: wait,
    trial_length: wait * closing_pace / 100,
  })

  findings = findings_of(Design { stages: built }, trials: 1)
  for index, part in parts {
    found = findings.results[index].verdict()

    // A boundary that came early, and unannounced, looks just like a late stop within the stage.
    came_early = part.course is :boundary and part.pace < 100

    // If the stage that it finishes is the last, it ran to the end, and only the clock can tell.
    finished_last = part.course is :finishes_next and index == parts.size - 1 and wait == 0s
    expect found == part.course.expected
      or (came_early and found == :within_stage)
      or (finished_last and found == :at_end)
  }
}

// The first stage is canceled at 1.3 s, and the next ones begin at 3 s and 4 s.
test "a job that does nothing visible is judged by how far its announcements go" {
  (reaction, expected) = each(
    (Reaction.stop, Verdict.too_quiet),
    (:finish_stage, :too_quiet),  // Only its submit command's exit is late.
    (:begin_next_stage, :at_boundary),
    (:finish_next_stage, :at_boundary),
    (:stop_after(3s), :past_boundary),
    (:skip_stage, :past_boundary),
    (:finish_job, :at_end),
  )

  waiting = FakeStage { activity: :waiting }
  design = Design {
    stages: [FakeStage { ..waiting, length: 3s, reaction }, waiting, waiting],
    cleanup: each(0s, 200ms),
    replies_after_cleanup: each(false, true),
    has_idle_load: each(false, true),
  }

  expect findings_of(design, trials: 1).results[0].verdict() == expected
}

type SteadyPart { course: Course, length: Milliseconds }
type SteadyParts = List<SteadyPart> where 1 <= it.size <= 3

test "after a hang-up, the clock gives a job at the measured pace the verdict that it was built to" (
  parts: SteadyParts,
  cleanup: u8,
  has_idle_load: Bool,
) {
  built = parts.map(part => FakeStage { length: part.length * 1ms, reaction: part.course.reaction })
  design = Design {
    stages: built + [FakeStage {}, FakeStage {}],
    hangs_up: true,
    cleanup: Int(cleanup) * 1ms,
    has_idle_load,
  }

  findings = findings_of(design, trials: 1)
  for index, part in parts {
    expect findings.results[index].verdict() == part.course.expected
  }
}
