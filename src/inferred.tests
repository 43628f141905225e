// Whole experiments on jobs that don't announce their stages.
import ./fake_experiment { findings_of, outline }
import ./fake_service { Design, FakeStage, Heartbeat, Reaction, steady_heartbeat }
import ./phases { Activity }
import ./verdict { Announcements, Landmarks, Timeline, Verdict }

test "a slower job isn't canceled in an inferred stage that it hasn't begun" {
  (first, second) = each((Reaction.stop, Reaction.finish_job), (:finish_stage, :stop))
  built = [
    FakeStage { length: 2s, trial_length: 2500ms, reaction: first },
    FakeStage { activity: :writing, reaction: second },
  ]

  findings = findings_of(Design { stages: built, announces: false }, trials: 1)
  expect findings.results[1].verdict() == if second is :stop { :prompt } else { :at_end }
}

test "an inferred stage is recognized among the idle service's own helpers" {
  (idles_in_helper, heartbeat) =
    each<(Bool, Heartbeat?)>((false, none), (true, none), (false, steady_heartbeat))
  design = Design {
    stages: [FakeStage { activity: each(Activity.helper, :computing, :writing) }],
    announces: false,
    idles_in_helper,
    heartbeat,
  }

  expect findings_of(design).results[0].trials.all(each => each.outcome == :counted(:prompt))
}

test "an inferred stage is late exactly if it was built to be, however late it begins" {
  (before, activity) = each(
    (Activity.waiting, Activity.computing),
    (:waiting, :writing),
    (:waiting, :helper),
    (:computing, :writing),
    (:computing, :helper),
    (:writing, :computing),
    (:writing, :helper),
    (:helper, :writing),
    (:helper, :computing),
  )

  stops = each(true, false)
  trial_length = each(1250ms, 1600ms, 2500ms)
  built = [
    FakeStage { activity: before, trial_length, reaction: if stops { :finish_job } else { :stop } },
    FakeStage { activity, reaction: if stops { :stop } else { :finish_job } },
  ]

  // By the clock, a job that's canceled after the measured ones had ended may be about to end too.
  on_time: Verdict = if trial_length > 2s { :too_quiet } else { :prompt }
  findings = findings_of(Design { stages: built, announces: false })
  expect findings.results[1].verdict() == if stops { on_time } else { :at_end }
}

test "boundaries between stages that look alike are found by canceling" {
  alike = [1200ms, 1600ms, 1400ms].map(length => FakeStage { length, reaction: :finish_stage })

  // With two trials, the first lands so near its boundary that the follow-up has to be earlier. The
  // margin for cleanup would hide that stop altogether, so that case needs a third trial.
  (trials, cleanup) = each((2, 0s), (3, 0s), (3, 200ms))
  findings = findings_of(Design { stages: alike, announces: false, cleanup }, trials)
  expect outline(findings) == "computing: at_boundary, computing: at_boundary, computing: at_end"
  expect (findings.results[1].stage.start() - 60).abs() <= 2
  expect (findings.results[2].stage.start() - 140).abs() <= 2
}

test "the stages before the first announcement are told apart by the clock" {
  built = [
    FakeStage { name: "", length: 1500ms, reaction: :finish_stage },
    FakeStage { name: "", length: 1500ms, reaction: :finish_stage },
    FakeStage { name: "save" },
  ]

  findings = findings_of(Design { stages: built }, trials: 4)
  expect outline(findings) == "before save: at_boundary, before save: at_boundary, save: prompt"

  // A job that's canceled in the first of them, and gets as far as the announcement, went past one.
  measured = findings.calibration
  landmarks =
    findings.results.map(each => Landmarks.of(each.stage, measured.jobs, measured.baseline, 10))
  expect landmarks.map(each => each.is_next_inferred) == [true, false, false]
  later_stages: List<Int> = each([], [150])
  overrun = Timeline {
    sent: 10,
    returned: 11,
    stopped: 150,
    later_stages,
    announced: Announcements {},
  }

  expect verdict.judge(overrun, landmarks[0], 10) == :counted(:past_boundary)
}

test "a stop that always takes the same time isn't taken for a boundary" {
  slow = FakeStage { length: 5s, reaction: :stop_after(each(300ms, 500ms, 900ms)) }
  findings = findings_of(Design { stages: [slow], announces: false })
  expect outline(findings) == "computing: within_stage"
}
