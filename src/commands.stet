// Runs the user's submit and cancel commands, and reads what they print.
import children { Children }
import exec
import printf
import tasks
import unix
import ./target { Event, Exit, Jobs }

type Role = submit | cancel | second_submit

pub type Commands {
  submit_line: Text,
  cancel_line: Text,
  running: Children<Role> = Children<Role>.new(0),
  job_number: Size = 0,
  submit_group: Int = 0,
  output: Output = Output {},
  second_output: Output = Output {},
  errors: Map<Role, List<u8>> = Map(),  // the end of each command's standard error
}

pub fn Commands.new(submit_line: Str, cancel_line: Str) -> Commands {
  Commands { submit_line, cancel_line }
}

pub Commands is Jobs {
  fn submit(edit self) -> Jobs.submit {
    @job_number += 1
    @output = Output {}
    @errors.clear()
    @start(:submit, @submit_line, [])
    @submit_group = @running.child(:submit).map(child => Exec.pid(child)) else 0
    :started
  }

  fn cancel(edit self) -> Jobs.cancel {
    @start(:cancel, @cancel_line, [
      exec.Variable { name: "SUBMIT_GROUP", value: "{@submit_group}" },
      exec.Variable { name: "SUBMIT_OUTPUT", value: @output.first_line() },
    ])

    :started
  }

  fn submit_second(edit self) -> Jobs.submit_second {
    @job_number += 1
    @second_output = Output {}
    @start(:second_submit, @submit_line, [])
    :started
  }

  fn wait(edit self, time: Duration, urgent: [Event]) -> Jobs.wait {
    deadline = Clock.monotonic() + time
    var events = List<Event>()
    loop {
      tasks.limit_waits(deadline - Clock.monotonic(), () => @running.wait())
      if tasks.is_canceled() { return :canceled }
      while @running.next() is some(news) { events.extend(@events_from(news)) }
      if Clock.monotonic() >= deadline or urgent.any(event => events.has(event)) {
        return :ok(events)
      }
    }
  }

  fn stop_commands(edit self) -> Jobs.stop_commands {
    @running.stop_all()
    :stopped
  }
}

fn Commands.start(edit self, role: Role, line: Str, take variables: List<exec.Variable>) {
  variables.push(exec.Variable { name: "JOB", value: "cancelcheck-{Process.pid()}-{@job_number}" })

  // As a tree, a command takes all that it started with it when it ends.
  options = exec.Start { output: :pipe, error: :pipe, group: :tree(0s), env: variables }
  if not @running.add(role, exec.start(shell(line), options)) {
    panic("a job's commands are stopped before the next job")
  }
}

// The line has to be the user's own. Anything that a command printed goes in a variable.
pub fn shell(line: Str) -> Command { exec.any_program("sh", ["-c", line]) }

// A submit command may print a whole rendered page, so only this much of any line is kept.
const longest_line = 4096

fn Commands.events_from(edit self, news: children.Event<Role>) -> List<Event> {
  // Each exit is reported once, as that command's, and as a success exactly if its code was 0.
  claim if news is :exited(role, ended) {
    match result {
      [:submit_exited(how)] =>
        role is :submit and (how is :succeeded) == (ended.status is :exited(0))
      [:cancel_exited(how)] =>
        role is :cancel and (how is :succeeded) == (ended.status is :exited(0))
      [:second_exited(how)] =>
        role is :second_submit and (how is :succeeded) == (ended.status is :exited(0))
      else => false
    }
  }

  // Nothing else is taken for an exit, and only a job's own submit command announces its stages.
  claim if news is not :exited(_, _) {
    every event in result {
      (event is :stage(_) and news is :output(:submit, _))
        or (event is :second_stage(_) and news is :output(:second_submit, _))
    }
  }

  match news {
    :output(:submit, bytes) => @output.add(bytes).map(name => Event.stage(name))
    :output(:second_submit, bytes) =>
      @second_output.add(bytes).map(name => Event.second_stage(name))
    :output(:cancel, _) | :writable(_) => []
    :error(role, bytes) => {
      edit kept = @errors.get_or_insert(role, [])
      kept = copy concat([kept, bytes]).last_items(longest_line)
      []
    }
    :exited(role, result) => {
      exit = exit_of(result.status, @errors.get(role) else [])
      match role {
        :submit => [:submit_exited(exit)]
        :cancel => [:cancel_exited(exit)]
        :second_submit => [:second_exited(exit)]
      }
    }
  }
}

// `errors` is the command's standard error, whose last line usually says what went wrong.
pub fn exit_of(status: exec.ExitStatus, errors: [u8]) -> Exit {
  claim (result is :succeeded) == (status is :exited(0))

  how = match status {
    :exited(0) => return :succeeded
    :exited(code) => "exited with {code}"
    :killed(signal) => "was killed by signal {signal}"
    :not_runnable => "couldn't be started"
    :failed(cause) => "couldn't be started: {cause}"
    :needs_terminal => "tried to use the terminal"
    :timed_out | :too_large | :canceled => "was stopped"
  }

  last_line = printf.replace_control_chars(errors.utf8_lossy().trim().lines().last() else "")
  :failed(if last_line.is_empty() { how } else { "{how}: {last_line}" })
}

// What the submit command has printed.
type Output { unfinished: List<u8> = [], first: Text? = none }

// Returns the stages that are announced by the lines that these bytes complete.
fn Output.add(edit self, bytes: [u8]) -> List<Text> {
  var announced = List<Text>(), rest = bytes
  loop {
    (piece, after) = rest.cut('\n')
    @unfinished.extend(piece.first_items(longest_line - @unfinished.size))
    rest = after else return announced

    line = printable(replace(edit @unfinished, []))
    if line.strip_prefix("stage:") is some(name) {
      announced.push(name.trim())
    } else if @first is none and not line.is_empty() {
      @first = line
    }
  }
}

// The first line that isn't an announcement. An id often comes without a newline after it.
fn Output.first_line(self) -> Text { @first else printable(@unfinished) }

fn printable(line: [u8]) -> Text { printf.replace_control_chars(line.trim().utf8_lossy()) }
