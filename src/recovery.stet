// Restarts a service that hasn't settled, and waits until it's fit for another trial.
import ./calibration { Calibration }
import ./settings { Settings }
import ./target { Service, Trouble }
import ./watch { Rest, Watch, is_left_at, quiet_rest }

// A restart is counted even if the service doesn't recover.
pub fn restart(measured: Calibration, settings: Settings, edit restarts: Size) {
  claim if succeeds {
    Service.restart returned :restarted and last Watch.settle returned true
  }

  claim if succeeds { is_left_at(quiet_rest(measured.baseline.idle, settings)) }

  Log.line("the service hasn't settled, so it needs a restart")
  match Service.restart() {
    :restarted => restarts += 1
    :no_way =>
      fail Trouble.other("the service didn't settle. To carry on, use --start or --restart")
    :failed(reason) => fail Trouble.other(reason)
    :timed_out | :canceled | :malformed => fail Trouble.interrupted
  }

  var warm =
    calibration.warm_up(settings.patience, measured.baseline.idle.headcount, measured.stuck_after)
  rest = Rest { idle: measured.baseline.idle, quiet: settings.quiet(), gain_limit: none }
  earliest = warm.now() + measured.baseline.cleanup_steps + settings.quiet()
  if not warm.settle(rest, earliest, settings.patience) {
    fail Trouble.other("the service didn't settle, even after a restart")
  }
}
