// The whole experiment: calibrates, and then runs each stage's trials.
import ./boundaries
import ./calibration { Calibration }
import ./stages { Stage }
import ./target { Service, Trouble }
import ./trial { Trial }
import ./verdict { Verdict }
import ./watch { Rest, Settings }
import ./work { step }

// A stage that's shorter than a prompt stop isn't tried, since it would be over either way.
pub data StageResult { stage: Stage, is_too_short: Bool, trials: List<Trial> = [] }

pub fn StageResult.verdict(self) -> Verdict? { verdict.overall(@trials.map(each => each.outcome)) }

pub data Findings {
  calibration: Calibration,
  results: List<StageResult>,
  restarts: Size = 0,
  is_settled: Bool = true,
  trouble: Trouble? = none,  // why the trials ended early
}

// Fails if the service can't be calibrated. After that, any trouble is one of the findings.
pub fn run(settings: Settings, is_starting: Bool) -> Findings {
  measured = calibration.measure(settings, is_starting)
  all_stages = stages.of(measured.jobs, measured.baseline.idle, settings.prompt)
  var findings = Findings {
    calibration: measured,
    results: all_stages.map(stage => {
      StageResult { stage, is_too_short: stage.length() < settings.prompt }
    }),
  }

  findings.try_all_stages(settings) catch trouble { findings.trouble = trouble }
  findings
}

fn Findings.try_all_stages(edit self, settings: Settings) {
  var index = 0
  while index < @results.size {
    if not @results[index].is_too_short {
      @try_stage(index, settings)
      if @split_at_hidden_boundary(index, settings) { continue }  // Both parts need trials too.
    }

    index += 1
  }
}

fn Findings.try_stage(edit self, index: Size, settings: Settings) {
  stage = @results[index].stage
  for point in stage.cancel_points(settings.trials, settings.prompt) {
    done = @try_point(stage, point, settings)
    @results[index].trials.push(done)
  }
}

// Returns whether it found one. Each trial so far then goes to the part that it was made in.
fn Findings.split_at_hidden_boundary(edit self, index: Size, settings: Settings) -> Bool {
  stage = @results[index].stage
  clue = boundaries.clue(stage, @results[index].trials) else return false
  point = boundaries.second_point(stage, clue, settings.prompt) else return false
  (first, second) = boundaries.split(stage, clue, @calibration, settings.prompt) else return false
  follow_up = @try_point(stage, point, settings)
  @results[index].trials.push(follow_up)
  if not boundaries.is_confirmed(clue, follow_up) { return false }

  whole = replace(edit @results[index], StageResult { stage: first, is_too_short: false })
  @results.insert(index + 1, StageResult { stage: second, is_too_short: false })
  for done in whole.trials {
    is_in_second = done.timeline is some(times) and times.returned >= second.start()
    edit part = @results[if is_in_second { index + 1 } else { index }]
    part.trials.push(boundaries.judge_again(done, part.stage, @calibration, settings.prompt))
  }

  true
}

fn Findings.try_point(edit self, stage: Stage, point: Int, settings: Settings) -> Trial {
  // A trial that follows an unsettled one always has a successful restart before it.
  claim before trial.run(_, _, _, _) { old @is_settled or restart returned _ }
  claim if succeeds {
    last trial.run returned done and @is_settled == done.is_settled
  }

  if not @is_settled {
    restart(@calibration, settings)
    @restarts += 1
  }

  Log.line("canceling a job at {step * (stage.origin() + point)}, in stage {stage.name}")
  @is_settled = false
  done = trial.run(stage, point, @calibration, settings)
  @is_settled = done.is_settled
  done
}

fn restart(measured: Calibration, settings: Settings) {
  claim if succeeds {
    Service.restart returned :restarted and last watch.Watch.settle returned true
  }

  Log.line("the service hasn't settled, so it needs a restart")
  match Service.restart() {
    :restarted => {}
    :no_way =>
      fail Trouble.other("the service didn't settle. To carry on, use --start or --restart")
    :failed(reason) => fail Trouble.other(reason)
    :timed_out | :canceled | :malformed => fail Trouble.interrupted
  }

  var warm = calibration.warm_up(settings.patience)
  rest = Rest { idle: measured.baseline.idle, quiet: settings.quiet(), gain_limit: none }
  earliest = warm.now() + measured.baseline.cleanup_steps + settings.quiet()
  if not warm.settle(rest, earliest, settings.patience) {
    fail Trouble.other("the service didn't settle, even after a restart")
  }
}
