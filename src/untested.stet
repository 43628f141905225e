// Finds the work that no trial could test. A stage that's too short, too quiet or not chosen may
// ignore its cancel unseen, and several in a row can add up to a long time.
import ./calibration { Calibration }
import ./findings { Findings, StageResult }

// The stages in `start..end`, and the most steps for which a measured job worked in them.
pub data Run { start: Size, end: Size, worked: Size }

// Returns each run of untested stages that has more than twice a prompt stop's time of work.
pub fn runs(findings: Findings) -> List<Run> {
  claim every run in result { has_too_much_work(findings, run.start, run.end) }
  claim every start: Size, end: Size {
    if has_too_much_work(findings, start, end) {
      any run in result { run.start == start and run.end == end }
    }
  }

  results = findings.results
  var found = List<Run>(), start: Size = 0
  while start < results.size {
    invariant start == 0 or start > results.size or not is_untested(results[start - 1])

    rest = results[start..]
    end = start + (rest.find_where(each => not is_untested(each)) else rest.size)
    worked = most_work(results[start..end], findings.calibration)
    if start < end and worked > 2 * findings.prompt { found.push(Run { start, end, worked }) }
    start = end + 1
  }

  found
}

// These stages are all untested, their neighbors aren't, and some measured job worked in them for
// more than twice a prompt stop's time.
pub spec fn has_too_much_work(findings: Findings, start: Size, end: Size) -> Bool {
  Findings { results, calibration, prompt, .. } = findings
  start < end <= results.size
    and (every at in start..end { is_untested(results[at]) })
    and (start == 0 or not is_untested(results[start - 1]))
    and (end == results.size or not is_untested(results[end]))
    and any job in 0..calibration.jobs.size {
      work_of(job, results[start..end], calibration) > 2 * prompt
    }
}

fn is_untested(stage: StageResult) -> Bool {
  // One that was tried is untested if the trials that count all did too little to tell.
  claim if not stage.is_passed_over() {
    result
      == ((any each in stage.trials { each.outcome == :counted(:too_quiet) })
        and every each in stage.trials { each.outcome is :excluded(_) | :counted(:too_quiet) })
  }

  stage.is_passed_over() or stage.verdict() == :too_quiet
}

fn most_work(run: [StageResult], measured: Calibration) -> Size {
  claim every job in 0..measured.jobs.size { work_of(job, run, measured) <= result }
  claim any job in 0..measured.jobs.size { work_of(job, run, measured) == result }

  List.filled_by(measured.jobs.size, job => work_of(job, run, measured)).max()
    else panic("a job was measured")
}

fn work_of(job: Size, run: [StageResult], measured: Calibration) -> Size {
  steps = run.flat_map(result => result.stage.steps_in(job, measured.jobs))
  measured.baseline.idle.working_steps(steps)
}
