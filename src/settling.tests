import tasks
import ./fake_experiment { findings_of, outline }
import ./fake_service { Design, FakeStage, Fate, Reaction, varying }
import ./phases { Activity }
import ./work { Work }

test "a service that doesn't settle is restarted before the next trial" {
  bad = FakeStage { name: "bad", reaction: each(Reaction.leak_file, :spin, :crash) }
  findings = findings_of(Design { stages: [bad, FakeStage {}], startup: 1s, cleanup: 200ms })
  expect findings.restarts == 2 and findings.results[1].verdict() == :prompt
}

// The first stage stops but leaves a poller running, and the second just stops.
fn with_poller(period: Duration, bytes: Size) -> Design {
  Design {
    stages: [
      FakeStage { name: "parse", reaction: :leave_poller(period, bytes) },
      FakeStage { name: "save", length: 3s },
    ],
  }
}

test "light work that never ends isn't blamed on the next stage" {
  findings = findings_of(with_poller(100ms, 100), trials: 1)
  expect outline(findings) == "parse: never_stops, save: prompt" and findings.restarts == 1
}

test "a stage isn't blamed for what an earlier one left running, however light or sparse" {
  period = each(20ms, 300ms, 700ms, 1900ms, 3500ms)
  bytes_per_second = each(100, 300, 1000, 5000, 100_000)
  poller = with_poller(period, bytes_per_second * period.ms() / 1000)
  findings = findings_of(Design { ..poller, cleanup: each(0s, 20ms) }, trials: 1)
  expect findings.results[1].verdict() == :prompt
}

test "with no way to restart it, the trials end and what was found is kept" {
  spinning = FakeStage { name: "bad", reaction: :spin }
  findings =
    findings_of(Design { stages: [spinning, FakeStage { name: "next" }], can_restart: false })
  expect outline(findings) == "bad: never_stops, next: none" and not findings.is_settled
  expect findings.trouble
    == :other("the service didn't settle. To carry on, use --start or --restart")
}

test "a client that's never answered is stopped, and the service settles after that too" {
  findings = findings_of(Design { stages: [FakeStage {}], answers_canceled: false })
  expect outline(findings) == "stage: prompt" and findings.restarts == 0
}

test "the service settles after the client of a job that finished first is stopped" {
  // The job announces its cleanup before it can be canceled, and its reply is slow. The tool
  // gives up on that after 3 s.
  design = Design {
    stages: [FakeStage { trial_length: 60ms }],
    replies_after_cleanup: true,
    reply_delay: each(1s, 5s),
    answers_canceled: false,
  }

  trials = findings_of(design).results[0].trials
  expect trials.map(each => each.outcome)
    == [:excluded(:finished_first), :excluded(:finished_first)]
}

test "a slower job's delayed cleanup isn't left to be counted in the next trial" {
  // The job only waits, and ends just before its trial would.
  waiting = FakeStage { activity: :waiting, trial_length: 2500ms, reaction: :finish_job }
  findings = findings_of(Design { stages: [waiting], cleanup: 300ms, cleanup_delay: 1s })
  expect findings.results[0].trials.all(each => each.abandoned == Work {})
  expect outline(findings) == "stage: none" and findings.restarts == 0
}

test "nor is it after a hang-up, when only the work shows that the job was slower" {
  slower = varying("parse", 1s, 1700ms, :finish_job)
  design = Design { stages: [slower], cleanup: 30ms, cleanup_delay: 480ms, hangs_up: true }
  expect outline(findings_of(design)) == "parse: at_end"
}

table Response | reaction: Reaction {
  stops        | :stop
  boundary     | :finish_stage
  runs_on      | :finish_job
  leaks        | :leak_file
  spins        | :spin
  crashes      | :crash
  refuses      | :refuse
  jams         | :jam
}

type Tenths = Int where 0 <= it <= 12
type AnyPart { response: Response, activity: Activity, trial_length: Tenths, is_slow: Bool }
type AnyParts = List<AnyPart> where 1 <= it.size <= 2

type Manners {
  cleanup: Tenths,
  cleanup_delay: Tenths,
  reply_delay: Tenths,
  announces: Bool,
  replies_after_cleanup: Bool,
  answers_canceled: Bool,
  hangs_up: Bool,
}

test "no job is submitted while an earlier one has work to do" (parts: AnyParts, manners: Manners) {
  expect tasks.limit_waits(5m, () => findings_of(design_of(parts, manners))).trouble is none
}

test "nor while either of two jobs has" (
  parts: AnyParts,
  manners: Manners,
  fate: Fate,
  has_spare_worker: Bool,
) {
  // The pairs are as long as the measured jobs.
  design = Design {
    ..design_of(parts, manners),
    after_cancel: fate.sequel,
    has_spare_worker,
    trials_from_job: 6,
  }

  expect tasks.limit_waits(10m, () => findings_of(design, resubmits: true)).trouble is none
}

fn design_of(parts: AnyParts, manners: Manners) -> Design {
  // After a hang-up, a job that's still waiting long after the measured ones had ended looks just
  // like one that's over. So then a job that's much slower has no waits.
  may_wait = not (manners.hangs_up and parts.any(part => part.is_slow))
  built = parts.map(part => FakeStage {
    activity: if part.activity is :waiting and not may_wait { :computing } else { part.activity },
    trial_length: part.trial_length * 100ms + if part.is_slow { 1200ms } else { 0s },
    reaction: part.response.reaction,
  })

  // Unless the cleanup is announced, the time until the reply is such a wait too.
  Manners { announces, replies_after_cleanup, answers_canceled, hangs_up, .. } = manners
  may_reply_slowly = may_wait or replies_after_cleanup
  Design {
    stages: built,
    cleanup: manners.cleanup * 30ms,
    cleanup_delay: manners.cleanup_delay * 80ms,
    reply_delay: if may_reply_slowly { manners.reply_delay * 100ms } else { 0s },
    announces,
    replies_after_cleanup,
    answers_canceled,
    hangs_up,
  }
}

test "the experiment ends by itself, whatever a cancel does" {
  design = Design {
    stages: [FakeStage { reaction: each(Response.all).reaction }, FakeStage { activity: :writing }],
    announces: each(true, false),
    hangs_up: each(true, false),
    jam_survives_restart: each(true, false),
  }

  expect tasks.limit_waits(3m, () => findings_of(design)).trouble != :interrupted
}
