// Sums the findings up as an exit code.
import ./counts { Counts }
import ./findings { Findings }
import ./resubmit { Resubmission }
import ./trial { Trial }
import ./untested

pub table Conclusion | exit_code: u8 | text: Str {
  clean              | 0             | "No abandoned work outlasted a prompt stop."
  wasteful           | 1             | "Cancel didn't always cancel."
  hurts_next_job     | 1             | "A cancel hurt the next job."
  incomplete         | 3             | "No abandoned work was found, but the test is incomplete."
}

pub fn of(findings: Findings) -> Conclusion {
  // The run is wasteful exactly if a trial that counts was late or left something behind.
  claim (result is :wasteful) == any stage in findings.results {
    any trial in stage.trials {
      trial.outcome is :counted(verdict)
        and (verdict.is_late or trial.left.helpers > 0 or trial.left.files > 0)
    }
  }

  // Otherwise a cancel hurt the next job exactly if a resubmit trial that counts says so.
  claim if result is not :wasteful {
    (result is :hurts_next_job) == any stage in findings.results {
      any trial in stage.resubmissions {
        trial.outcome is :counted(:delayed | :failed | :stuck | :kills_service)
      }
    }
  }

  // Otherwise it's clean exactly if the test is complete, and so never on the strength of excluded
  // trials, or of none.
  claim if result is :clean | :incomplete { (result is :clean) == is_complete(findings) }

  // It's never clean after a stuck job.
  claim if result is :clean {
    every stage in findings.results {
      every trial in stage.trials { trial.outcome != :excluded(:stuck) }
    }
  }

  claim if result is :clean {
    every stage in findings.results {
      every trial in stage.resubmissions {
        trial.outcome is not (:excluded(:stuck) | :counted(:stuck)) and not trial.is_second_stuck
      }
    }
  }

  // Nor after a job that failed before its cancel, in a trial of either kind.
  claim if result is :clean {
    every stage in findings.results {
      (every trial in stage.trials { trial.outcome != :excluded(:job_failed) })
        and every trial in stage.resubmissions { trial.outcome != :excluded(:job_failed) }
    }
  }

  // Nor unless some stage was seen to stop promptly.
  claim if result is :clean {
    any stage in findings.results { stage.verdict() == :prompt }
  }

  results = findings.results
  if results.any(result => result.trials.any(each => shows_waste(each))) { return :wasteful }
  if results.any(result => result.resubmissions.any(each => shows_harm(each))) {
    return :hurts_next_job
  }

  if has_tested_all(findings) { :clean } else { :incomplete }
}

fn has_tested_all(findings: Findings) -> Bool {
  claim result == is_complete(findings)

  results = findings.results
  runs = untested.runs(findings)
  prove if runs.first() is some(run) { untested.has_too_much_work(findings, run.start, run.end) }

  was_cut_short = findings.trouble is not none
  has_lost_job = results.any(result => result.has_stuck_job() or result.failed_jobs() > 0)
  has_untested_work = not runs.is_empty()
  if was_cut_short or has_lost_job or has_untested_work { return false }

  has_stage_to_test = results.any(result => not result.is_passed_over())
  has_all_verdicts = results.all(result => result.is_passed_over() or result.verdict() is not none)
  has_all_impacts = findings.usual is none
    or results.all(result => result.is_passed_over() or result.impact() is not none)
  has_stage_to_test and has_all_verdicts and has_all_impacts and findings.has_prompt_stage()
}

// The trials weren't cut short, no job got stuck or failed before its cancel, some chosen stage is
// long enough to test, and each of those has a trial that counts, of each kind that's due. Some
// stage stops promptly, and no run of untested stages has too much work in it.
pub spec fn is_complete(findings: Findings) -> Bool {
  findings.trouble is none
    and (every stage in findings.results {
      every trial in stage.trials { trial.outcome is not :excluded(:stuck | :job_failed) }
    })
    and (every stage in findings.results {
      every trial in stage.resubmissions {
        trial.outcome is not :excluded(:stuck | :job_failed) and not trial.is_second_stuck
      }
    })
    and (findings.usual is none or every stage in findings.results {
      stage.is_passed_over() or any trial in stage.resubmissions { trial.outcome is :counted(_) }
    })
    and (every start: Size, end: Size { not untested.has_too_much_work(findings, start, end) })
    and (any stage in findings.results { not stage.is_passed_over() })
    and (any stage in findings.results { stage.verdict() == :prompt })
    and every stage in findings.results {
      stage.is_passed_over() or any trial in stage.trials { trial.outcome is :counted(_) }
    }
}

fn shows_waste(trial: Trial) -> Bool {
  trial.outcome is :counted(verdict) and (verdict.is_late or trial.left != Counts {})
}

fn shows_harm(trial: Resubmission) -> Bool {
  trial.outcome is :counted(impact) and impact.is_harm()
}
