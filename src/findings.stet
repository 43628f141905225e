// What the experiment found, stage by stage.
import ./calibration { Calibration }
import ./impact { Impact }
import ./outcome
import ./pairs { Usual }
import ./resubmit { Resubmission }
import ./stages { Stage }
import ./target { Trouble }
import ./trial { Trial }
import ./verdict { Verdict }

pub data StageResult {
  stage: Stage,
  is_too_short: Bool,
  turn: Size?,  // when it's tried, or none if it wasn't chosen
  trials: List<Trial> = [],
  resubmissions: List<Resubmission> = [],
}

pub fn StageResult.is_chosen(self) -> Bool { @turn is not none }

// A stage that's shorter than a prompt stop isn't tried, since it would be over either way.
pub fn StageResult.is_passed_over(self) -> Bool {
  claim result == (@is_too_short or @turn is none)

  @is_too_short or not @is_chosen()
}

pub fn StageResult.is_due(self, turn: Size) -> Bool { @turn == turn and not @is_too_short }

pub fn StageResult.verdict(self) -> Verdict? {
  // It's the verdict of a trial that counts, and is late if any of those was.
  claim (result is none) == @trials.all(each => each.outcome is :excluded(_))
  claim if result is some(worst) {
    any each in @trials { each.outcome == :counted(worst) }
  }

  claim every each in @trials {
    if each.outcome is :counted(found) {
      result is some(worst) and Int(found) <= Int(worst) and (worst.is_late or not found.is_late)
    }
  }

  outcome.worst(@trials.map(each => each.outcome))
}

pub fn StageResult.impact(self) -> Impact? {
  // It's the worst among the resubmit trials that count.
  claim if result is some(worst) {
    any each in @resubmissions { each.outcome == :counted(worst) }
  }

  claim every each in @resubmissions {
    if each.outcome is :counted(found) { result is some(worst) and Int(found) <= Int(worst) }
  }

  outcome.worst(@resubmissions.map(each => each.outcome))
}

pub fn StageResult.has_stuck_job(self) -> Bool {
  @trials.any(each => each.is_stuck())
    or @resubmissions.any(each => each.is_first_stuck() or each.is_second_stuck)
}

// How many of the trials' jobs failed before their cancels.
pub fn StageResult.failed_jobs(self) -> Int {
  @trials.count(each => each.outcome is :excluded(:job_failed))
    + @resubmissions.count(each => each.outcome is :excluded(:job_failed))
}

pub spec fn trial_count(results: [StageResult]) -> Int { results.sum(each => each.trials.size) }

pub data Findings {
  calibration: Calibration,
  prompt: Size,  // how many steps a prompt stop may take
  results: List<StageResult>,
  usual: Usual? = none,  // none unless jobs are to be resubmitted
  trials_run: Size = 0,
  restarts: Size = 0,
  is_settled: Bool = true,
  trouble: Trouble? = none,  // why the trials ended early
}

pub fn Findings.has_prompt_stage(self) -> Bool { @results.any(each => each.verdict() == :prompt) }
