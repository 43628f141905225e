import tasks
import ./fake_experiment { findings_of, outline, resubmitted, run_on }
import ./fake_service {
  Design, FakeService, FakeStage, Heartbeat, Reaction, Sequel, steady_heartbeat, usual_settings,
}
import ./phases { Activity }
import ./recording { Gain }
import ./verdict { Announcements, Landmarks, Outcome, Timeline }
import ./work { Work }

const renderer: List<FakeStage> = [
  FakeStage { name: "parse", activity: :computing, reaction: :stop },
  FakeStage { name: "images", activity: :helper, reaction: :finish_stage },
  FakeStage { name: "save", activity: :writing, reaction: :finish_job },
  FakeStage { name: "index", activity: :computing, reaction: :finish_job },
]

test "announced stages get their verdicts, whatever the background and the cleanup" {
  design = Design { stages: renderer, has_idle_load: each(false, true), cleanup: each(0s, 300ms) }
  findings = findings_of(design)
  expect outline(findings) == "parse: prompt, images: at_boundary, save: at_end, index: at_end"
  expect findings.restarts == 0 and findings.is_settled and findings.trouble is none
}

test "so do inferred ones" {
  design = Design {
    stages: renderer,
    announces: false,
    has_idle_load: each(false, true),
    cleanup: 200ms,
  }

  expect outline(findings_of(design))
    == "computing: prompt, running a helper: at_boundary, writing: at_end, computing: at_end"
}

test "a stage that does nothing visible, or is very short, isn't praised" {
  waiting = FakeStage { name: "wait", activity: :waiting, reaction: :finish_stage }
  findings = findings_of(Design { stages: [waiting, FakeStage { name: "blink", length: 60ms }] })
  expect outline(findings) == "wait: too_quiet, blink: none"
  expect findings.results[1].is_too_short and findings.results[1].trials.is_empty()
}

test "a service that doesn't settle is restarted before the next trial" {
  bad = FakeStage { name: "bad", reaction: each(Reaction.leak_file, :spin, :crash) }
  findings = findings_of(Design { stages: [bad, FakeStage {}], startup: 1s, cleanup: 200ms })
  expect findings.restarts == 2 and findings.results[1].verdict() == :prompt
}

// The first stage stops but leaves a poller running, and the second just stops.
fn with_poller(period: Duration, bytes: Size) -> Design {
  Design {
    stages: [
      FakeStage { name: "parse", reaction: :leave_poller(period, bytes) },
      FakeStage { name: "save", length: 3s },
    ],
  }
}

test "light work that never ends isn't blamed on the next stage" {
  findings = findings_of(with_poller(100ms, 100), trials: 1)
  expect outline(findings) == "parse: never_stops, save: prompt" and findings.restarts == 1
}

test "a stage isn't blamed for what an earlier one left running, however light or sparse" {
  period = each(20ms, 300ms, 700ms, 1900ms, 3500ms)
  bytes_per_second = each(100, 300, 1000, 5000, 100_000)
  poller = with_poller(period, bytes_per_second * period.ms() / 1000)
  findings = findings_of(Design { ..poller, cleanup: each(0s, 20ms) }, trials: 1)
  expect findings.results[1].verdict() == :prompt
}

test "a worker that one cancel kills, and the next job replaces, isn't left behind" {
  design = Design {
    stages: [FakeStage { reaction: :drop_pool }, FakeStage {}],
    pool: Gain { helpers: 1 },
  }

  findings = findings_of(design)
  expect findings.results[1].trials[0].left == Gain {} and findings.restarts == 0
}

test "a trial leaves just what its cancel leaked, whatever the ones before it did" {
  reactions = List.filled_by(3, _ => each(Reaction.stop, :drop_pool, :leak_file))
  (pool, always_leaks_file) = each(
    (Gain { helpers: 2 }, false),
    (Gain { helpers: 2 }, true),
    (Gain { helpers: 1, files: 3 }, false),
  )

  design = Design {
    stages: reactions.map(reaction => FakeStage { reaction, length: 500ms }),
    pool,
    always_leaks_file,
  }

  expect findings_of(design, trials: 1).results.map(result => result.trials[0].left)
    == reactions.map(reaction => Gain { files: if reaction is :leak_file { 1 } else { 0 } })
}

test "a helper that was started ahead of its job is seen to outlive the cancel" {
  design = Design { stages: [FakeStage { reaction: :leave_helper(2500ms) }], job_helper: :spare }
  result = findings_of(design).results[0]
  expect result.verdict() == :at_end
  expect result.trials.all(each => each.abandoned.helpers == 2_480_000)
}

test "a loop that keeps starting helpers doesn't hide one that a cancel leaves running" {
  design = Design {
    stages: [FakeStage { reaction: :leave_helper(3s) }],
    heartbeat: steady_heartbeat,
  }

  result = findings_of(design).results[0]
  expect result.verdict() == :at_end
  expect result.trials.all(each => each.abandoned.helpers == 2_980_000)
}

// README.md gives this limit.
test "a reopened pool's files look leaked if every job leaks a file too" {
  design = Design {
    stages: [FakeStage { reaction: :drop_pool }, FakeStage {}],
    pool: Gain { helpers: 1, files: 3 },
    always_leaks_file: true,
  }

  expect findings_of(design, trials: 1).results[1].trials[0].left == Gain { files: 3 }
}

test "with no way to restart it, the trials end and what was found is kept" {
  spinning = FakeStage { name: "bad", reaction: :spin }
  findings =
    findings_of(Design { stages: [spinning, FakeStage { name: "next" }], can_restart: false })
  expect outline(findings) == "bad: never_stops, next: none" and not findings.is_settled
  expect findings.trouble
    == :other("the service didn't settle. To carry on, use --start or --restart")
}

const jamming: List<FakeStage> = [
  FakeStage { name: "parse", reaction: :jam },
  FakeStage { name: "save" },
]

test "a service that's too jammed to begin a job is restarted" {
  findings = tasks.limit_waits(2m, () => findings_of(Design { stages: jamming }))
  expect findings.trouble is none and findings.restarts == 1
  expect findings.results[0].trials[1].outcome == :excluded(:stuck)
  expect outline(findings) == "parse: jams_service, save: prompt"
}

// The stages that a jam is blamed on, where each has one trial.
fn blamed_stages(design: Design) -> List<Bool> {
  findings_of(design, trials: 1).results.map(result => result.verdict() == :jams_service)
}

test "just the cancels that jammed the service are blamed, if a job came after them" {
  reactions = List.filled_by(3, _ => each(Reaction.stop, :jam, :refuse, :leak_file, :crash))
  built = reactions.map(reaction => FakeStage { reaction, length: 500ms })

  // The job after a jam is stuck, so it's never canceled.
  first = reactions[0] is :jam
  second = reactions[1] is :jam and not first
  expect blamed_stages(Design { stages: built }) == [first, second, false]
}

fn blamed_for_hang(second: Reaction, hangs_at_job: Int) -> List<Bool> {
  blamed_stages(Design {
    stages: [FakeStage {}, FakeStage { reaction: second }, FakeStage {}],
    hangs_at_job,
  })
}

// The service hangs by itself. Job 4 is the first trial's, and a restart takes one to warm up.
test blamed_for_hang {
  :stop, 4         => [false, false, false]
  :stop, 5         => [true, false, false]
  :finish_stage, 6 => [false, true, false]
  :refuse, 6       => [false, false, false]
  :leak_file, 7    => [false, false, false]
  :crash, 7        => [false, false, false]
}

test "a jam is blamed on the trial just before it, even if the stage is divided in between" {
  alike = [1200ms, 1600ms, 1400ms].map(length => FakeStage { length, reaction: :finish_stage })
  hangs_at_job = each(5..=14)
  var service = FakeService.new(Design { stages: alike, announces: false, hangs_at_job })
  findings = run_on(edit service, Settings { ..usual_settings, trials: 3 })
  blamed = findings.results
    .flat_map(result => result.trials)
    .filter(each => each.outcome is :counted(:jams_service))

  expect blamed.filter_map(each => each.timeline?.sent)
    == [service.cancels[hangs_at_job - 5] / step]
}

test "the trials end if a restart doesn't clear the jam" {
  design = Design { stages: jamming, jam_survives_restart: true }
  expect tasks.limit_waits(2m, () => findings_of(design)).trouble
    == :other("the service couldn't finish a job, even after a restart")
}

test "jobs that all finish first give no verdict" {
  design = Design { stages: [FakeStage { length: 2s, trial_length: 200ms }], announces: false }
  expect outline(findings_of(design)) == "computing: none"
}

// With three measured jobs, those are jobs 2 to 4.
test "one measured job that came from a cache doesn't make the stages too quiet" {
  design = Design { stages: [FakeStage {}, FakeStage {}], cached_job: 3 }
  expect outline(findings_of(design, jobs: 3)) == "stage: prompt, stage: prompt"
}

test "an interruption ends the trials" {
  findings = tasks.limit_waits(35s, () => findings_of(Design { stages: renderer }))
  expect findings.trouble == :interrupted and findings.results[3].trials.is_empty()
}

// A stage that takes `trial_length` in the jobs that are canceled.
fn varying(name: Str, length: Duration, trial_length: Duration, reaction: Reaction) -> FakeStage {
  FakeStage { name, activity: :helper, length, trial_length, reaction }
}

fn outline_of(stages: List<FakeStage>, announces: Bool = true) -> Text {
  outline(findings_of(Design { stages, announces }, trials: 1))
}

test "a faster job that ignores its cancel runs to the end" {
  faster = [varying("parse", 2s, 1500ms, :finish_job), varying("save", 1s, 750ms, :finish_job)]
  expect outline_of(faster) == "parse: at_end, save: at_end"
  expect outline_of(faster, announces: false) == "running a helper: at_end"
}

test "a slower job that stops at its boundary is said to, whatever the next stage's length" {
  parse = varying("parse", 2s, 2500ms, :finish_stage)
  save = FakeStage { name: "save", length: each(600ms, 2s) }
  expect outline_of([parse, save]) == "parse: at_boundary, save: prompt"
}

test "a faster job that goes on through the next stage stops in a later one" {
  faster = [
    varying("parse", 800ms, 450ms, :finish_next_stage),
    varying("images", 450ms, 450ms, :finish_stage),
    varying("save", 60ms, 60ms, :stop),
  ]

  expect outline_of(faster) == "parse: past_boundary, images: at_boundary, save: none"
}

test "a faster job that goes on through a next stage that's the last runs to the end" {
  faster = [varying("parse", 700ms, 525ms, :finish_next_stage), FakeStage { name: "save" }]
  expect outline_of(faster) == "parse: at_end, save: prompt"
}

test "a job that announces the next stage and then stops has stopped at the boundary" {
  parse = varying("parse", 2s, each(2s, 1500ms, 2500ms), :begin_next_stage)
  expect outline_of([parse, FakeStage { name: "save", length: 600ms }])
    == "parse: at_boundary, save: prompt"
}

test "only the clock can tell where a job stopped after a hang-up, or with inferred stages" {
  slower = [varying("parse", 2s, 2500ms, :finish_stage), FakeStage { length: 2s }]
  (announces, hangs_up) = each((true, true), (false, false))
  findings = findings_of(Design { stages: slower, announces, hangs_up }, trials: 1)
  expect findings.results[0].verdict() == :past_boundary
}

test "a slower job isn't canceled in an inferred stage that it hasn't begun" {
  (first, second) = each((Reaction.stop, Reaction.finish_job), (:finish_stage, :stop))
  built = [
    FakeStage { length: 2s, trial_length: 2500ms, reaction: first },
    FakeStage { activity: :writing, reaction: second },
  ]

  findings = findings_of(Design { stages: built, announces: false }, trials: 1)
  expect findings.results[1].verdict() == if second is :stop { :prompt } else { :at_end }
}

test "an inferred stage is recognized among the idle service's own helpers" {
  (idles_in_helper, heartbeat) =
    each<(Bool, Heartbeat?)>((false, none), (true, none), (false, steady_heartbeat))
  design = Design {
    stages: [FakeStage { activity: each(Activity.helper, :computing, :writing) }],
    announces: false,
    idles_in_helper,
    heartbeat,
  }

  expect findings_of(design).results[0].trials.all(each => each.outcome == :counted(:prompt))
}

test "a job that a jammed service never began isn't said to stop promptly" {
  built = [FakeStage { reaction: :jam }, FakeStage { activity: :writing, reaction: :finish_job }]
  expect outline(findings_of(Design { stages: built, announces: false }))
    == "computing: jams_service, writing: at_end"
}

test "an inferred stage is late exactly if it was built to be, however late it begins" {
  (before, activity) = each(
    (Activity.waiting, Activity.computing),
    (:waiting, :writing),
    (:waiting, :helper),
    (:computing, :writing),
    (:computing, :helper),
    (:writing, :computing),
    (:writing, :helper),
    (:helper, :writing),
    (:helper, :computing),
  )

  stops = each(true, false)
  trial_length = each(1250ms, 1600ms, 2500ms)
  built = [
    FakeStage { activity: before, trial_length, reaction: if stops { :finish_job } else { :stop } },
    FakeStage { activity, reaction: if stops { :stop } else { :finish_job } },
  ]

  // By the clock, a job that's canceled after the measured ones had ended may be about to end too.
  on_time: Verdict = if trial_length > 2s { :too_quiet } else { :prompt }
  findings = findings_of(Design { stages: built, announces: false })
  expect findings.results[1].verdict() == if stops { on_time } else { :at_end }
}

test "faster and slower jobs that stop at once stop promptly" {
  expect outline_of([varying("parse", 700ms, 500ms, :stop), varying("save", 600ms, 800ms, :stop)])
    == "parse: prompt, save: prompt"
}

table Habit | reaction: Reaction {
  stops     | :stop
  boundary  | :finish_stage
  runs_on   | :finish_job
}

type Milliseconds = Int where 700 <= it <= 1500
type Part { activity: Activity, habit: Habit, length: Milliseconds }
type Parts = List<Part> where 1 <= it.size <= 3

test "each visible stage's verdict is how it was built" (
  parts: Parts,
  cleanup: u8,
  has_idle_load: Bool,
) {
  built = parts.map(part => FakeStage {
    activity: if part.activity is :waiting { :computing } else { part.activity },
    length: part.length * 1ms,
    reaction: part.habit.reaction,
  })

  findings = findings_of(Design { stages: built, cleanup: Int(cleanup) * 1ms, has_idle_load })
  for index, part in parts {
    expected: Verdict = match part.habit {
      :stops => :prompt
      :boundary if index < parts.size - 1 => :at_boundary
      :boundary | :runs_on => :at_end
    }

    expect findings.results[index].verdict() == expected
  }
}

type MeasuredJob = Int where 2 <= it <= 4

test "a stage is prompt, quiet or late as it was built to be, whichever measured job was cached" (
  parts: Parts,
  cached_job: MeasuredJob,
  has_idle_load: Bool,
) {
  built = parts.map(part => FakeStage {
    activity: part.activity,
    length: part.length * 1ms,
    reaction: if part.activity is :waiting { :stop } else { part.habit.reaction },
  })

  findings = findings_of(Design { stages: built, cached_job, has_idle_load }, jobs: 3)
  uncached = findings_of(Design { stages: built, has_idle_load }, jobs: 3)
  for index, stage in built {
    found = findings.results[index].verdict()
    if stage.reaction is not :stop {
      expect found?.is_late == true
    } else if stage.activity is not :waiting {
      expect found == :prompt
    } else {
      // The next stage's first writes may share a wait's last step, and so be taken for its own.
      is_before_writes = built.get(index + 1)?.activity == :writing
      expect found == if is_before_writes { uncached.results[index].verdict() } else { :too_quiet }
    }
  }
}

table Course    | reaction: Reaction | expected: Verdict {
  stops         | :stop              | :prompt
  boundary      | :finish_stage      | :at_boundary
  begins_next   | :begin_next_stage  | :at_boundary
  finishes_next | :finish_next_stage | :past_boundary
  runs_on       | :finish_job        | :at_end
}

type Percent = Int where 75 <= it <= 125
type VariedPart { course: Course, length: Milliseconds, pace: Percent }
type VariedParts = List<VariedPart> where 1 <= it.size <= 3

test "announced stages get the verdicts that they were built to, at any pace" (
  parts: VariedParts,
  closing_wait: u8,
  closing_pace: Percent,
) {
  wait = Int(closing_wait) * 50ms
  var built = parts.map(part => {
    length = part.length * 1ms
    varying("part", length, length * part.pace / 100, part.course.reaction)
  })

  built.push(FakeStage { name: "save" })
  built.push(FakeStage {
    activity: :waiting,
    length: wait,
    trial_length: wait * closing_pace / 100,
  })

  findings = findings_of(Design { stages: built }, trials: 1)
  for index, part in parts {
    found = findings.results[index].verdict()

    // A boundary that came early, and unannounced, looks just like a late stop within the stage.
    came_early = part.course is :boundary and part.pace < 100

    // If the stage that it finishes is the last, it ran to the end, and only the clock can tell.
    finished_last = part.course is :finishes_next and index == parts.size - 1 and wait == 0s
    expect found == part.course.expected
      or (came_early and found == :within_stage)
      or (finished_last and found == :at_end)
  }
}

// The first stage is canceled at 1.3 s, and the next ones begin at 3 s and 4 s.
test "a job that does nothing visible is judged by how far its announcements go" {
  (reaction, expected) = each(
    (Reaction.stop, Verdict.too_quiet),
    (:finish_stage, :too_quiet),  // Only its submit command's exit is late.
    (:begin_next_stage, :at_boundary),
    (:finish_next_stage, :at_boundary),
    (:stop_after(3s), :past_boundary),
    (:skip_stage, :past_boundary),
    (:finish_job, :at_end),
  )

  waiting = FakeStage { activity: :waiting }
  design = Design {
    stages: [FakeStage { ..waiting, length: 3s, reaction }, waiting, waiting],
    cleanup: each(0s, 200ms),
    replies_after_cleanup: each(false, true),
    has_idle_load: each(false, true),
  }

  expect findings_of(design, trials: 1).results[0].verdict() == expected
}

type SteadyPart { course: Course, length: Milliseconds }
type SteadyParts = List<SteadyPart> where 1 <= it.size <= 3

test "after a hang-up, the clock gives a job at the measured pace the verdict that it was built to" (
  parts: SteadyParts,
  cleanup: u8,
  has_idle_load: Bool,
) {
  built = parts.map(part => FakeStage { length: part.length * 1ms, reaction: part.course.reaction })
  design = Design {
    stages: built + [FakeStage {}, FakeStage {}],
    hangs_up: true,
    cleanup: Int(cleanup) * 1ms,
    has_idle_load,
  }

  findings = findings_of(design, trials: 1)
  for index, part in parts {
    expect findings.results[index].verdict() == part.course.expected
  }
}

test "boundaries between stages that look alike are found by canceling" {
  alike = [1200ms, 1600ms, 1400ms].map(length => FakeStage { length, reaction: :finish_stage })

  // With two trials, the first lands so near its boundary that the follow-up has to be earlier. The
  // margin for cleanup would hide that stop altogether, so that case needs a third trial.
  (trials, cleanup) = each((2, 0s), (3, 0s), (3, 200ms))
  findings = findings_of(Design { stages: alike, announces: false, cleanup }, trials)
  expect outline(findings) == "computing: at_boundary, computing: at_boundary, computing: at_end"
  expect (findings.results[1].stage.start() - 60).abs() <= 2
  expect (findings.results[2].stage.start() - 140).abs() <= 2
}

test "the stages before the first announcement are told apart by the clock" {
  built = [
    FakeStage { name: "", length: 1500ms, reaction: :finish_stage },
    FakeStage { name: "", length: 1500ms, reaction: :finish_stage },
    FakeStage { name: "save" },
  ]

  findings = findings_of(Design { stages: built }, trials: 4)
  expect outline(findings) == "before save: at_boundary, before save: at_boundary, save: prompt"

  // A job that's canceled in the first of them, and gets as far as the announcement, went past one.
  measured = findings.calibration
  landmarks =
    findings.results.map(each => Landmarks.of(each.stage, measured.jobs, measured.baseline, 10))
  expect landmarks.map(each => each.is_next_inferred) == [true, false, false]
  later_stages: List<Int> = each([], [150])
  overrun = Timeline {
    sent: 10,
    returned: 11,
    stopped: 150,
    later_stages,
    announced: Announcements {},
  }

  expect verdict.judge(overrun, landmarks[0], 10) == :counted(:past_boundary)
}

test "a stop that always takes the same time isn't taken for a boundary" {
  slow = FakeStage { length: 5s, reaction: :stop_after(each(300ms, 500ms, 900ms)) }
  findings = findings_of(Design { stages: [slow], announces: false })
  expect outline(findings) == "computing: within_stage"
}

test "a client that's never answered is stopped, and the service settles after that too" {
  findings = findings_of(Design { stages: [FakeStage {}], answers_canceled: false })
  expect outline(findings) == "stage: prompt" and findings.restarts == 0
}

test "a client that's never answered doesn't hide a stop at the boundary" {
  slower = [varying("parse", 2s, 2500ms, :finish_stage), FakeStage { name: "save" }]
  expect outline(findings_of(Design { stages: slower, answers_canceled: false }))
    == "parse: at_boundary, save: prompt"
}

test "the service settles after the client of a job that finished first is stopped" {
  // The job announces its cleanup before it can be canceled, and its reply is slow. The tool
  // gives up on that after 3 s.
  design = Design {
    stages: [FakeStage { trial_length: 60ms }],
    replies_after_cleanup: true,
    reply_delay: each(1s, 5s),
    answers_canceled: false,
  }

  trials = findings_of(design).results[0].trials
  expect trials.map(each => each.outcome) == List.filled(2, Outcome.excluded(:finished_first))
}

// The job waits for longer than usual, as for a database, and then works whether it's wanted or
// not.
fn kept_waiting(wait: Duration) -> List<FakeStage> {
  [
    FakeStage { activity: :waiting, length: 100ms, trial_length: wait, reaction: :finish_job },
    FakeStage { name: "", activity: :writing, reaction: :finish_job },
  ]
}

test "a job that's only waiting when it's canceled isn't taken to have stopped" {
  expect outline(findings_of(Design { stages: kept_waiting(3s) })) == "stage: at_end"
}

test "a job is followed through a wait of up to --settle more, while its submit command runs" {
  design = Design {
    stages: kept_waiting(each(2..=8) * 500ms),
    cleanup: each(0s, 200ms),
    reply_delay: each(0s, 100ms),
  }

  expect findings_of(design).results[0].trials.all(each => each.outcome == :counted(:at_end))
}

test "a slower job's delayed cleanup isn't left to be counted in the next trial" {
  // The job only waits, and ends just before its trial would.
  waiting = FakeStage { activity: :waiting, trial_length: 2500ms, reaction: :finish_job }
  findings = findings_of(Design { stages: [waiting], cleanup: 300ms, cleanup_delay: 1s })
  expect findings.results[0].trials.all(each => each.abandoned == Work {})
  expect outline(findings) == "stage: none" and findings.restarts == 0
}

test "nor is it after a hang-up, when only the work shows that the job was slower" {
  slower = varying("parse", 1s, 1700ms, :finish_job)
  design = Design { stages: [slower], cleanup: 30ms, cleanup_delay: 480ms, hangs_up: true }
  expect outline(findings_of(design)) == "parse: at_end"
}

table Response | reaction: Reaction {
  stops        | :stop
  boundary     | :finish_stage
  runs_on      | :finish_job
  leaks        | :leak_file
  spins        | :spin
  crashes      | :crash
  refuses      | :refuse
  jams         | :jam
}

type Tenths = Int where 0 <= it <= 12
type AnyPart { response: Response, activity: Activity, trial_length: Tenths, is_slow: Bool }
type AnyParts = List<AnyPart> where 1 <= it.size <= 2

type Manners {
  cleanup: Tenths,
  cleanup_delay: Tenths,
  reply_delay: Tenths,
  announces: Bool,
  replies_after_cleanup: Bool,
  answers_canceled: Bool,
  hangs_up: Bool,
}

test "no job is submitted while an earlier one has work to do" (parts: AnyParts, manners: Manners) {
  expect tasks.limit_waits(5m, () => findings_of(design_of(parts, manners))).trouble is none
}

table Fate   | sequel: Sequel {
  runs       | :runs
  waits      | :waits(1500ms)
  is_refused | :is_refused
  hangs      | :hangs
  crashes    | :crashes
}

test "nor while either of two jobs has" (
  parts: AnyParts,
  manners: Manners,
  fate: Fate,
  has_spare_worker: Bool,
) {
  // The pairs are as long as the measured jobs.
  design = Design {
    ..design_of(parts, manners),
    after_cancel: fate.sequel,
    has_spare_worker,
    trials_from_job: 6,
  }

  expect tasks.limit_waits(10m, () => findings_of(design, resubmits: true)).trouble is none
}

fn design_of(parts: AnyParts, manners: Manners) -> Design {
  // After a hang-up, a job that's still waiting long after the measured ones had ended looks just
  // like one that's over. So then a job that's much slower has no waits.
  may_wait = not (manners.hangs_up and parts.any(part => part.is_slow))
  built = parts.map(part => FakeStage {
    activity: if part.activity is :waiting and not may_wait { :computing } else { part.activity },
    trial_length: part.trial_length * 100ms + if part.is_slow { 1200ms } else { 0s },
    reaction: part.response.reaction,
  })

  // Unless the cleanup is announced, the time until the reply is such a wait too.
  Manners { announces, replies_after_cleanup, answers_canceled, hangs_up, .. } = manners
  may_reply_slowly = may_wait or replies_after_cleanup
  Design {
    stages: built,
    cleanup: manners.cleanup * 30ms,
    cleanup_delay: manners.cleanup_delay * 80ms,
    reply_delay: if may_reply_slowly { manners.reply_delay * 100ms } else { 0s },
    announces,
    replies_after_cleanup,
    answers_canceled,
    hangs_up,
  }
}

test "the experiment ends by itself, whatever a cancel does" {
  design = Design {
    stages: [FakeStage { reaction: each(Response.all).reaction }, FakeStage { activity: :writing }],
    announces: each(true, false),
    hangs_up: each(true, false),
    jam_survives_restart: each(true, false),
  }

  expect tasks.limit_waits(3m, () => findings_of(design)).trouble != :interrupted
}

test "a job that fails by itself is excluded, or stops the calibration" {
  findings = findings_of(Design { stages: [FakeStage {}], fails_from_job: 4 })
  expect findings.results[0].trials.all(each => each.outcome == :excluded(:job_failed))
  expect findings_of(Design { stages: [FakeStage {}], fails_from_job: 3 }) fails Trouble.other(
    "the submit command exited with 7"
  )
}

test "each stage that's long enough gets its resubmit trials, at the same points, after all others" {
  built = [FakeStage {}, FakeStage { length: 60ms }, FakeStage { reaction: :finish_stage }]
  findings = findings_of(Design { stages: built }, resubmits: true)
  expect resubmitted(findings) == ["not_delayed and not_delayed", "", "delayed and delayed"]
  expect findings.results.flat_map(result => result.resubmissions.map(each => each.number))
    == [5, 6, 7, 8]
  for result in findings.results {
    expect result.resubmissions.map(each => each.sent)
      == result.trials.map(each => each.timeline?.sent)
  }
}

test "both parts of a stage that was divided get resubmit trials" {
  alike = [1200ms, 1600ms].map(length => FakeStage { length, reaction: :finish_stage })
  findings = findings_of(Design { stages: alike, announces: false }, 3, resubmits: true)
  expect findings.results.map(result => result.resubmissions.size) == [3, 3]
}

test "whatever becomes of the second jobs, the ordinary trials find the same" {
  design = Design {
    stages: renderer,
    cleanup: 200ms,
    after_cancel: each(Fate.all).sequel,
    has_spare_worker: each(false, true),
  }

  with_second = findings_of(design, trials: 1, resubmits: true)
  without = findings_of(design, trials: 1)
  expect with_second.calibration == without.calibration
  expect with_second.results.map(result => StageResult { ..result, resubmissions: [] })
    == without.results
}

fn restarts_for(reaction: Reaction, after_cancel: Sequel) -> Int {
  findings_of(Design { stages: [FakeStage { reaction }], after_cancel }, resubmits: true).restarts
}

// There are two trials of each kind, and no restart follows the last.
test restarts_for {
  :stop, :is_refused => 0
  :stop, :hangs      => 1
  :stop, :crashes    => 1
  :stop, :leaks_file => 1
  :leak_file, :runs  => 3
}

fn after_hang(hangs_at_job: Int) -> (Text, List<Text>) {
  design = Design { stages: [FakeStage { name: "a" }, FakeStage { name: "b" }], hangs_at_job }
  findings = findings_of(design, trials: 1, resubmits: true)
  (outline(findings), resubmitted(findings))
}

// Jobs 6 and 7 are the ordinary trials', and 8 and 9 are the resubmit trials' first jobs.
test after_hang {
  8 => ("a: prompt, b: jams_service", ["excluded as stuck", "not_delayed"])
  9 => ("a: prompt, b: prompt", ["not_delayed", "excluded as stuck"])
}

test "only the chosen stages get trials, of either kind" {
  findings = findings_of(Design { stages: renderer }, resubmits: true, chosen: ["parse", "save"])
  expect outline(findings) == "parse: prompt, images: none, save: at_end, index: none"
  expect findings.results.map(result => result.resubmissions.size) == [2, 0, 2, 0]
  expect findings.trials_run == 8
}

test "an inferred stage is chosen by its name, which several may have" {
  design = Design { stages: renderer, announces: false }
  expect outline(findings_of(design, chosen: ["computing"]))
    == "computing: prompt, running a helper: none, writing: none, computing: at_end"
  expect outline(findings_of(design, chosen: ["running a helper"]))
    == "computing: none, running a helper: at_boundary, writing: none, computing: none"
}

// Two stages that nothing tells apart, and then one that's announced.
const late_announcer: List<FakeStage> = [
  FakeStage { name: "", length: 1500ms, reaction: :finish_stage },
  FakeStage { name: "", length: 1500ms, reaction: :finish_stage },
  FakeStage { name: "save" },
]

test "both parts of a chosen stage that gets divided are chosen" {
  design = Design { stages: late_announcer }
  findings = findings_of(design, 4, resubmits: true, chosen: ["before save"])
  expect outline(findings) == "before save: at_boundary, before save: at_boundary, save: none"
  expect findings.results.map(result => result.resubmissions.size) == [4, 4, 0]
}

test "a name that no stage has ends the experiment before any cancel" {
  var service = FakeService.new(Design { stages: renderer, announces: false })
  names: List<Text> = ["writing", "parse", "Computing", "parse", "running"]
  settings = Settings { ..usual_settings, stages: names, resubmit: each(false, true) }
  expect run_on(edit service, settings) fails Trouble.other(
    `no stage is named "parse" or "Computing" or "running". `
      + `The stages are "computing", "running a helper", "writing"`
  )

  expect service.cancels.is_empty()
}

// The index of each trial's stage, in the order in which the trials were run.
fn order(findings: Findings) -> List<Int> {
  var tried = List<(Int, Int)>()
  for index, result in findings.results {
    for each in result.trials { tried.push((each.number, index)) }
    for each in result.resubmissions { tried.push((each.number, index)) }
  }

  tried.sorted().map(((_, index)) => index)
}

const paged: List<FakeStage> = [
  FakeStage { name: "parse", length: 400ms },
  FakeStage { name: "page", length: 400ms },
  FakeStage { name: "check", length: 60ms },
  FakeStage { name: "page", length: 400ms },
  FakeStage { name: "store", length: 400ms },
]

test "stages are tried in the order of their names, and then resubmitted in the same order" {
  names = List.filled_by(3, _ => each(["parse", "page", "check", "store"]))
  var expected = List<Int>()
  for name in names {
    for index, stage in paged {
      if stage.name == name and name != "check" { expected.push_unique(index) }
    }
  }

  findings =
    findings_of(Design { stages: paged }, 1, resubmits: true, chosen: names.map(name => "{name}"))
  expect order(findings) == expected + expected
  expect findings.results.map(result => result.stage.name) == paged.map(stage => stage.name)
}

test "a stage that's divided keeps its turn, and the one that it moves is still found" {
  design = Design { stages: late_announcer }
  findings = findings_of(design, 4, resubmits: true, chosen: ["save", "before save"])
  expect outline(findings) == "before save: at_boundary, before save: at_boundary, save: prompt"
  expect order(findings).first_items(4) == [2, 2, 2, 2] and findings.results[2].trials.size == 4
  expect order(findings).last_items(12) == [2, 2, 2, 2, 0, 0, 0, 0, 1, 1, 1, 1]

  expect order(findings_of(design, 4, chosen: ["before save", "save"]))
    == order(findings_of(design, 4))
}

test "a jam is blamed on the trial that was run before it, though its stage comes later" {
  built = [FakeStage { name: "parse" }, FakeStage { name: "save", reaction: :jam }]
  expect outline(findings_of(Design { stages: built }, 1, chosen: ["save", "parse"]))
    == "parse: none, save: jams_service"
}

test "a stage isn't blamed for what a later one, which was tried first, left running" {
  period = each(20ms, 300ms, 700ms, 1900ms, 3500ms)
  bytes_per_second = each(100, 300, 1000, 5000, 100_000)
  built = [
    FakeStage { name: "parse", length: 2s },
    FakeStage { name: "layout", length: 2s },
    FakeStage {
      name: "save",
      activity: each(Activity.computing, :waiting),
      length: 400ms,
      reaction: :leave_poller(period, bytes_per_second * period.ms() / 1000),
    },
  ]

  chosen: List<Text> = each(["save", "parse"], ["save", "layout", "parse"])
  results = findings_of(Design { stages: built }, 1, chosen: chosen).results
  expect results[0].verdict() == :prompt
  expect results[1].verdict() == if chosen.has("layout") { :prompt } else { none }
}

test "a job that has announced a stage that wasn't chosen isn't canceled there" {
  store = FakeStage { name: "store", reaction: :crash }
  (built, name): (List<FakeStage>, Text) = each(
    // The jobs in the trials are faster, have an extra stage, or skip one.
    ([FakeStage { name: "parse", trial_length: 60ms }, store], "parse"),
    ([FakeStage { name: "", trial_length: 60ms }, store], "before store"),
    (
      [FakeStage { ..store, length: 0s, trial_length: 1s }, FakeStage { trial_length: 0s }],
      "stage",
    ),
    ([FakeStage { name: "parse", trial_length: 0s }, store], "parse"),
  )

  var service = FakeService.new(Design { stages: built, trials_from_job: 6 })
  settings = Settings { ..usual_settings, stages: [name], resubmit: true }
  findings = run_on(edit service, settings)
  expect service.cancels.is_empty()
  expect findings.results[0].trials.map(each => each.outcome)
    == List.filled(2, Outcome.excluded(:finished_first))
  expect resubmitted(findings)[0] == "excluded as finished_first and excluded as finished_first"
}
