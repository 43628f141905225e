import tasks
import ./fake_experiment { findings_of, outline }
import ./fake_service { Design, FakeStage, Reaction, renderer }
import ./phases { Activity }
import ./target { Trouble }
import ./verdict { Verdict }

test "announced stages get their verdicts, whatever the background and the cleanup" {
  design = Design { stages: renderer, has_idle_load: each(false, true), cleanup: each(0s, 300ms) }
  findings = findings_of(design)
  expect outline(findings) == "parse: prompt, images: at_boundary, save: at_end, index: at_end"
  expect findings.restarts == 0 and findings.is_settled and findings.trouble is none
}

test "so do inferred ones" {
  design = Design {
    stages: renderer,
    announces: false,
    has_idle_load: each(false, true),
    cleanup: 200ms,
  }

  expect outline(findings_of(design))
    == "computing: prompt, running a helper: at_boundary, writing: at_end, computing: at_end"
}

test "a stage that does nothing visible, or is very short, isn't praised" {
  waiting = FakeStage { name: "wait", activity: :waiting, reaction: :finish_stage }
  findings = findings_of(Design { stages: [waiting, FakeStage { name: "blink", length: 60ms }] })
  expect outline(findings) == "wait: too_quiet, blink: none"
  expect findings.results[1].is_too_short and findings.results[1].trials.is_empty()
}

test "jobs that all finish first give no verdict" {
  design = Design { stages: [FakeStage { length: 2s, trial_length: 200ms }], announces: false }
  expect outline(findings_of(design)) == "computing: none"
}

// With three measured jobs, those are jobs 2 to 4.
test "one measured job that came from a cache doesn't make the stages too quiet" {
  design = Design { stages: [FakeStage {}, FakeStage {}], cached_job: 3 }
  expect outline(findings_of(design, jobs: 3)) == "stage: prompt, stage: prompt"
}

test "an interruption ends the trials" {
  findings = tasks.limit_waits(35s, () => findings_of(Design { stages: renderer }))
  expect findings.trouble == :interrupted and findings.results[3].trials.is_empty()
}

test "a job that fails by itself is excluded, or stops the calibration" {
  findings = findings_of(Design { stages: [FakeStage {}], fails_from_job: 4 })
  expect findings.results[0].trials.all(each => each.outcome == :excluded(:job_failed))
  expect findings_of(Design { stages: [FakeStage {}], fails_from_job: 3 }) fails Trouble.other(
    "the submit command exited with 7"
  )
}

table Habit | reaction: Reaction {
  stops     | :stop
  boundary  | :finish_stage
  runs_on   | :finish_job
}

type Milliseconds = Int where 700 <= it <= 1500
type Part { activity: Activity, habit: Habit, length: Milliseconds }
type Parts = List<Part> where 1 <= it.size <= 3

test "each visible stage's verdict is how it was built" (
  parts: Parts,
  cleanup: u8,
  has_idle_load: Bool,
) {
  built = parts.map(part => FakeStage {
    activity: if part.activity is :waiting { :computing } else { part.activity },
    length: part.length * 1ms,
    reaction: part.habit.reaction,
  })

  findings = findings_of(Design { stages: built, cleanup: Int(cleanup) * 1ms, has_idle_load })
  for index, part in parts {
    expected: Verdict = match part.habit {
      :stops => :prompt
      :boundary if index < parts.size - 1 => :at_boundary
      :boundary | :runs_on => :at_end
    }

    expect findings.results[index].verdict() == expected
  }
}

type MeasuredJob = Int where 2 <= it <= 4

fn expect_cache_changes_nothing(parts: Parts, cached_job: MeasuredJob, has_idle_load: Bool) {
  built = parts.map(part => FakeStage {
    activity: part.activity,
    length: part.length * 1ms,
    reaction: if part.activity is :waiting { :stop } else { part.habit.reaction },
  })

  findings = findings_of(Design { stages: built, cached_job, has_idle_load }, jobs: 3)
  uncached = findings_of(Design { stages: built, has_idle_load }, jobs: 3)
  for index, stage in built {
    found = findings.results[index].verdict()
    if stage.reaction is not :stop {
      expect found?.is_late == true
    } else if stage.activity is not :waiting {
      expect found == :prompt
    } else if built.get(index + 1)?.activity != :writing {
      expect found == :too_quiet
    } else {
      // The next stage's first writes may share a wait's last step, and so be taken for its own.
      // From 2 to 7 ms of them only show if one or two of the idle load's writes are near, and a
      // cached job moves those. README.md gives this limit.
      shared_ms = (-parts[..=index].sum(part => Int(part.length))).floor_mod(step.ms())
      if has_idle_load and 2 <= shared_ms <= 7 {
        expect found is some(:prompt | :too_quiet)
      } else {
        expect found == uncached.results[index].verdict()
      }
    }
  }
}

test "a stage is prompt, quiet or late as it was built to be, whichever measured job was cached" (
  parts: Parts,
  cached_job: MeasuredJob,
  has_idle_load: Bool,
) {
  expect_cache_changes_nothing(parts, cached_job, has_idle_load)
}

test "so it is wherever in a step a wait gives way to writes" {
  (wait, write) = each((760, 700), (1200, 1065))
  parts: List<Part> = [
    Part { activity: :waiting, habit: :stops, length: wait + each(0..20) },
    Part { activity: :writing, habit: :stops, length: write },
    Part { activity: each(Activity.computing, :writing), habit: :stops, length: 700 },
  ]

  expect_cache_changes_nothing(parts, each(2..=4), has_idle_load: true)
}
