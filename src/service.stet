// The real service: starts it or attaches to it, samples it through /proc, and restarts it.
import exec
import io
import unix
import ./commands
import ./meter { Meter, Resource }
import ./proc { Pid, Status }
import ./target { Service, Trouble }

// Each Text is a shell command.
pub type Source = start(Text) | attach(pid: Pid, restart: Text?)

// How long a service that this tool started has between SIGTERM and SIGKILL.
pub const grace = 3s

pub type RealService { source: Source, meter: Meter, child: exec.Child? = none }

pub fn RealService.new(source: Source) -> RealService {
  match source {
    :attach(pid, _) => RealService { source, meter: meter_for(status_of(pid), []) }
    :start(line) => {
      // In a tree, orphaned helpers pass to the child's parent, and end when the service does.
      options = exec.Start { error: :inherit, group: :tree(0s) }
      :started(child) = exec.start(commands.shell(line), options)
        else fail Trouble.other("the --start command couldn't be started")

      main = status_of(Pid.of(Exec.pid(child)) else fail Trouble.service_exited)
      keeper = status_of(Pid.of(main.parent) else fail Trouble.service_exited)
      others: List<Status> = if keeper.pid == Process.pid() { [] } else { [keeper] }
      RealService { source, meter: meter_for(main, others), child }
    }
  }
}

fn meter_for(main: Status, take others: List<Status>) -> Meter {
  Meter.new(main, others, status_of(Process.pid()))
}

fn status_of(pid: Pid) -> Status {
  status = proc.status(pid) catch e { fail Trouble.other(cannot_read(e)) }
  status else fail Trouble.other("process {pid} isn't running")
}

fn cannot_read(e: io.Error) -> Text {
  advice = if e.reason is :denied { ". Run this as the service's user, or as root" } else { "" }
  "can't read {e.unquoted()}{advice}"
}

// Stops the service if this tool started it.
pub fn RealService.close(edit self) {
  if @child.take() is some(child) { _ = exec.stop(child, :term, grace) }
}

pub RealService is Service {
  fn sample(edit self) -> Service.sample {
    sample = @meter.sample() catch e {
      return if e.reason is :canceled { :canceled } else { :failed(cannot_read(e)) }
    }

    :ok(sample else return :exited)
  }

  fn identify(self, pid: Pid, descriptor: Int) -> Service.identify {
    identity = proc.identity(pid, descriptor) catch e {
      return if e.reason is :canceled { :canceled } else { :failed(cannot_read(e)) }
    }

    :ok(identity)
  }

  fn describe(self, resource: Resource) -> Service.describe {
    :ok(match resource {
      :helper(pid, _) => "{(proc.status(pid)?.name catch _ { none }) else "process"} {pid}"
      :file(pid, descriptor) => path_of(pid, descriptor) else "descriptor {descriptor} of {pid}"
    })
  }

  fn restart(edit self) -> Service.restart {
    next: Source = match @source {
      :start(line) => :start(line)
      :attach(_, none) => return :no_way
      :attach(pid, some(line)) => {
        :attach(run_restart(line, pid) catch e { return :failed(e.message()) }, line)
      }
    }

    @close()
    self = RealService.new(next) catch e { return :failed(e.message()) }
    :restarted
  }
}

// Stet's file calls don't read the links in /proc/PID/fd. This is only for the report's wording.
fn path_of(pid: Pid, descriptor: Int) -> Text? {
  link: Path = "/proc/{pid}/fd/{descriptor}"
  exec.output("readlink -- {exec.any_argument(link)}", timeout: 5s).trim() catch _ { none }
}

// Returns the pid that the command prints last.
fn run_restart(line: Str, old_pid: Pid) -> Pid {
  // The command may leave the new service running, and that may still have the output open.
  options = exec.Start {
    error: :inherit,
    group: :tree_until_exit,
    env: [exec.Variable { name: "SERVICE_PID", value: "{old_pid}" }],
  }

  stop = exec.StopOptions { read_after: 200ms }
  result = exec.run(commands.shell(line), options, stop: stop) catch e { e.result }
  if result.status is :canceled { fail Trouble.interrupted }
  if commands.exit_of(result.status, []) is :failed(reason) {
    fail Trouble.other("the restart command {reason}")
  }

  last_pid(result.unchecked_output)
    else fail Trouble.other("the restart command didn't end by printing the service's pid")
}

fn last_pid(output: [u8]) -> Pid? {
  Pid.of(try output.trim().split('\n').last()?.trim().to_int())
}

test last_pid {
  "stopping\nstarted\n 4242\n\n" => 4242
  "4242\nstarted\n"              => none
  "0\n"                          => none
  ""                             => none
}
