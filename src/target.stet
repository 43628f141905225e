// All that the experiment can do to the service under test.
import ./meter { Resource, Sample }
import ./proc { Identity, Pid }

pub port Service {
  sample() within forever -> ok(Sample) | exited | failed(Text)

  // What one of its descriptors refers to now, or none if that has been closed.
  identify(pid: Pid, descriptor: Int) within forever -> ok(Identity?) | failed(Text)

  // A helper's name or a file's path, for the report.
  describe(resource: Resource) within forever -> Text
  restart() within forever -> restarted | no_way | failed(Text)
}

// A failure holds the reason, for the user.
pub type Exit = succeeded | failed(Text)

pub type Event =
  | stage(Text)
  | submit_exited(Exit)
  | cancel_exited(Exit)
  | second_stage(Text)
  | second_exited(Exit)

// Runs the user's commands, for one job at a time, and perhaps a second that's submitted straight
// after it. The submits and `cancel` only start theirs.
pub port Jobs {
  submit() within forever -> started
  cancel() within forever -> started
  submit_second() within forever -> started

  // Lets all of the time pass, unless one of the `urgent` events comes first, and returns what the
  // commands did meanwhile.
  wait(time: Duration, urgent: [Event]) within forever -> List<Event>
  stop_commands() within forever -> stopped
}

// The ways in which the experiment can be cut short.
pub type Trouble = interrupted | service_exited | other(Text)

pub fn Trouble.message(self) -> Text {
  match self {
    :interrupted => "interrupted"
    :service_exited => "the service exited"
    :other(message) => message
  }
}
