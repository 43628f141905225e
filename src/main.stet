import cli
import io
import ./proc

// Measures the work that a service carries on doing for a job that was canceled.
data Options {
  pid: proc.Pid,  // the service's main process
}

Options is cli.Cli { pid as "--pid PID" }

fn main() -> u8 {
  options = cli.read<Options>("cancelcheck") catch e { return cli.report(e) }
  status = proc.status(options.pid) else return io.report(2, "cancelcheck: there's no such process")
  written =
    proc.written(options.pid) else return io.report(2, "cancelcheck: the process has exited")
  files = proc.descriptors(options.pid).size
  Console.print("{status.own_cpu * 1us} of processor, {written} bytes written, {files} open files")
  0
}
