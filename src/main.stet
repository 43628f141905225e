// cancelcheck --submit COMMAND --cancel COMMAND (--start COMMAND | --pid PID)
import cli
import io
import sockets
import system
import ./commands { Commands }
import ./conclusion
import ./experiment
import ./proc { Pid }
import ./report
import ./service { RealService, Source }
import ./settings { Settings }
import ./target { Jobs, Service }
import ./work { steps_in }

// Cancels test jobs at different stages, and measures the work that a service carries on doing.
data Options {
  submit: Text,            // submits the job $JOB, waits, and exits with 0 only if it was completed
  cancel: Text,            // cancels the job $JOB
  start: Text?,            // runs the service in the foreground
  pid: Pid?,               // the main process of a service that's already running
  restart: Text?,          // with --pid: restarts the service, and prints its new pid
  stages: List<Text>,      // tries only the stages that are named, in that order
  jobs: Count = 3,         // how many complete jobs to measure
  trials: Count = 3,       // how many jobs to cancel in each stage
  prompt: Period = 200ms,  // how long a prompt stop may take
  idle: Period = 2s,       // how long it takes to see all of the idle service's chores
  settle: Period = 15s,    // how long the service may take to start, or to settle
  resubmit: Bool,          // also submit a second job straight after a cancel, and time it
}
  where (start is none) != (pid is none), "give either --start or --pid",
    restart is none or pid is not none, "--restart goes with --pid"

Options is cli.Cli {
  submit as "--submit COMMAND"
  cancel as "--cancel COMMAND"
  start as "--start COMMAND"
  pid as "--pid PID"
  restart as "--restart COMMAND"
  stages as "--stage NAME"
  prompt as "--prompt TIME"
  idle as "--idle TIME"
  settle as "--settle TIME"
}

type Count = Int where 1 <= it <= 1_000_000
type Period = Duration where it >= 100ms, "must be at least 100ms, since /proc is read every 20ms"

fn Options.source(self) -> Source {
  if @start is some(line) { return :start(line) }
  :attach(@pid else panic("there's a pid if there's no start command"), @restart)
}

fn Options.settings(self) -> Settings {
  Settings {
    jobs: @jobs,
    trials: @trials,
    prompt: steps_in(@prompt),
    idle: steps_in(@idle),
    patience: steps_in(@settle),
    resubmit: @resubmit,
    stages: @stages,
  }
}

fn run(options: Options) -> u8 {
  // The exit code is that of the experiment's findings, and 0 needs a complete test.
  claim if succeeds {
    last experiment.run returned findings and match conclusion.of(findings) {
      :clean => result == 0 and conclusion.is_complete(findings)
      :wasteful | :hurts_next_job => result == 1
      :incomplete => result == 3
    }
  }

  var real = RealService.new(options.source())
  findings = with Service = edit real, Jobs = Commands.new(options.submit, options.cancel) {
    experiment.run(options.settings(), options.start is not none)
  } catch trouble {
    real.close()
    fail trouble
  }

  real.close()
  Console.print(report.text(findings).trim_end())
  conclusion.of(findings).exit_code
}

fn main() -> u8 {
  options = cli.read<Options>("cancelcheck") catch e { return cli.report(e) }
  (exit_code, received) = sockets.until_signal([:int, :term, :hup], service.grace * 3, () => {
    run(options) catch trouble {
      io.report(2, "cancelcheck: {system.unquoted_line(trouble.message())}")
    }
  })

  if received is some(signal) { Signals.exit_with_signal(signal) }
  exit_code
}
