// Follows the service and one job's commands, and any second job's, a step at a time.
import ./baseline { Baseline, Idle }
import ./counts { Counts }
import ./extras { Kept }
import ./headcount { Headcount }
import ./history { Heard }
import ./meter { Sample }
import ./recording { Recording }
import ./settings { Settings }
import ./stages { Mark }
import ./target { Event, Exit, Jobs, Service, Trouble }
import ./work { Work, step }

pub data Exited { how: Exit, at: Size }

// A job that was submitted straight after another, and is never canceled.
pub data SecondJob { submitted: Size, cleanup_began: Size? = none, exit: Exited? = none }

// From its submission to its own end, if it has ended.
pub fn SecondJob.time(self) -> Int? {
  claim if @cleanup_began is some(began) { result == began - @submitted }
  claim if @cleanup_began is none { result == @exit.map(exited => exited.at - @submitted) }

  ended = try (@cleanup_began else @exit?.at)
  ended - @submitted
}

// A stage with this name begins when the job itself is over.
const cleanup_stage = "cleanup"

pub type Watch {
  pub readonly recording: Recording,
  pub readonly marks: List<Mark> = [],
  pub readonly cleanup_began: Size? = none,
  pub readonly submit: Exited? = none,
  pub readonly cancel: Exited? = none,
  pub readonly heard: ProofOnly<List<Heard>> = proof_only([]),
  pub readonly second: SecondJob? = none,
  began: MonotonicTime,
  identifies_files: Bool = false,
}
  // Each job's fields come from its own events alone.
  claim @submit == history.submit_exit(@heard)
  claim @cancel == history.cancel_exit(@heard)
  claim @marks == history.marks(@heard) and @cleanup_began == history.cleanup_began(@heard)
  claim @second?.exit == history.second_exit(@heard)
  claim @second?.cleanup_began == history.second_cleanup_began(@heard)

pub fn Watch.new(idle: Headcount, kept: Kept = Kept {}) -> Watch {
  Watch { recording: Recording.new(take_sample(), idle, kept), began: Clock.monotonic() }
}

// Submits a job. Step 0 is the one in which it's submitted.
pub fn Watch.of_new_job(idle: Headcount, kept: Kept = Kept {}) -> Watch {
  watch = Watch.new(idle, kept)
  :started = Jobs.submit() else fail Trouble.interrupted
  watch
}

// A descriptor can pass to another file between two samples. This makes the later steps notice
// that, at the cost of one more read for each new file.
pub fn Watch.tell_files_apart(edit self) { @identifies_files = true }

pub fn Watch.submit_second(edit self) {
  require @second is none

  // The latest sample may have been slow, and that's no part of the job's time.
  @second = SecondJob { submitted: max((Clock.monotonic() - @began) / step, @now()) }
  :started = Jobs.submit_second() else fail Trouble.interrupted
}

pub fn Watch.is_second_running(self) -> Bool { @second is some(job) and job.exit is none }

fn take_sample() -> Sample {
  match Service.sample() {
    :ok(sample) => sample
    :exited => fail Trouble.service_exited
    :failed(reason) => fail Trouble.other(reason)
    :timed_out | :canceled | :malformed => fail Trouble.interrupted
  }
}

pub fn Watch.now(self) -> Size { @recording.now() }

// What it has heard since then is all that the commands did in this function's waits, and no more.
pub spec fn Watch.has_heard_all(self, since: Watch) -> Bool {
  history.events(@heard) == history.events(since.heard) + history.reported()
}

// Waits for the next step, and records it. An `urgent` event ends the step early.
pub fn Watch.advance(edit self, urgent: [Event] = []) {
  // Each event is noted once, in order, at the step that this records.
  claim if succeeds {
    last Jobs.wait returned :ok(events)
      and @heard == old @heard + history.stamped(events, @now())
      and @now() > old @now()
  }

  claim @has_heard_all(since: old self)

  // The step ends with a fresh sample.
  claim before Service.sample() { Jobs.wait returned :ok(_) }
  claim if succeeds {
    last Service.sample returned :ok(sample) and identical(@recording.latest, sample)
  }

  claim (fails :service_exited) == (Service.sample returned :exited)

  due = @began + step * (@now() + 1)
  :ok(events) = Jobs.wait(due - Clock.monotonic(), urgent) else fail Trouble.interrupted
  now = max((Clock.monotonic() - @began) / step, @now() + 1)
  for index, event in events {
    invariant @heard == old @heard + history.stamped(events[..index], now)

    @heard = proof_only(@heard + [Heard { event, at: now }])
    match event {
      :stage(name) if name == cleanup_stage => @cleanup_began = @cleanup_began else now
      :stage(name) => if @cleanup_began is none { @marks.push(Mark { name, at: now }) }
      :submit_exited(how) => @submit = Exited { how, at: now }
      :cancel_exited(how) => @cancel = Exited { how, at: now }
      :second_stage(name) => if name == cleanup_stage {
        edit second = @second else panic("a second job was submitted")
        second.cleanup_began = second.cleanup_began else now
      }
      :second_exited(how) => {
        edit second = @second else panic("a second job was submitted")
        second.exit = Exited { how, at: now }
      }
    }
  }

  @recording.add(now, take_sample())
  if @identifies_files { identify_files(edit @recording) }
}

fn identify_files(edit recording: Recording) {
  for resource in recording.still_held() {
    :file(pid, descriptor) = resource else continue
    match Service.identify(pid, descriptor) {
      :ok(identity) => recording.identify(resource, identity)
      :failed(reason) => fail Trouble.other(reason)
      :timed_out | :canceled | :malformed => fail Trouble.interrupted
    }
  }
}

pub fn Watch.advance_to(edit self, time: Int) {
  claim @has_heard_all(since: old self)

  claim if fails :service_exited { Service.sample returned :exited }
  claim if succeeds { Watch.advance never failed }
  claim if succeeds { @now() >= time and @now() >= old @now() }

  while @now() < time {
    invariant @has_heard_all(since: old self)

    @advance()
  }
}

const job_endings: List<Event> = [:stage(cleanup_stage), :submit_exited(:succeeded)]

// The service is sampled as soon as the job ends, so that no step holds both the job and its
// cleanup.
pub fn Watch.wait_for_submit(edit self) -> Exited {
  claim if succeeds { @submit == result }

  loop {
    if @submit is some(exited) { return exited }
    if @cleanup_began is none { @advance(urgent: job_endings) } else { @advance() }
  }
}

// Returns as soon as the job ends.
pub fn Watch.wait_for_end_until(edit self, deadline: Int) {
  while not @is_job_over() and @now() < deadline { @advance(urgent: job_endings) }
}

// Returns whether the submit command has exited by then.
pub fn Watch.wait_for_submit_until(edit self, deadline: Int) -> Bool {
  claim @has_heard_all(since: old self)

  claim if fails :service_exited { Service.sample returned :exited }
  claim if succeeds { Watch.advance never failed and @now() >= old @now() }
  claim if succeeds {
    result == (@submit is not none) and (result or @now() >= deadline)
  }

  while @submit is none and @now() < deadline {
    invariant @has_heard_all(since: old self)

    @advance()
  }

  @submit is not none
}

pub fn Watch.wait_for_cancel_until(edit self, deadline: Int, urgent: [Event] = []) {
  claim @has_heard_all(since: old self)

  claim if fails :service_exited { Service.sample returned :exited }
  claim if succeeds { Watch.advance never failed and @now() >= old @now() }

  while @cancel is none and @now() < deadline {
    invariant @has_heard_all(since: old self)

    @advance(urgent)
  }
}

// Waits until the second job's submit command exits, or has run for `limit` steps.
pub fn Watch.wait_for_second(edit self, limit: Size) -> SecondJob {
  claim @has_heard_all(since: old self)

  claim if succeeds { @second == result }
  claim if succeeds and result.exit is none { @now() >= result.submitted + limit }

  loop {
    invariant @has_heard_all(since: old self)

    second = @second else panic("a second job was submitted")
    if second.exit is not none or @now() >= second.submitted + limit { return second }
    @advance()
  }
}

// What it takes for the service to have settled.
pub data Rest {
  idle: Idle,
  quiet: Size,  // for how many steps it has done no more than when it's idle
  gain_limit: Counts?,
  stock: Counts = Counts {},  // Getting back up to this isn't a gain.
  lull: Lull? = none,
}

// Work that's light or sparse can pass for idling in a short time, and yet add up in a trial. So
// for this many steps there has been nothing that a trial would call work.
pub data Lull { baseline: Baseline, steps: Size }

// The service has only idled for half of `--idle`.
pub spec fn quiet_rest(idle: Idle, settings: Settings) -> Rest {
  Rest { idle, quiet: settings.idle / 2, gain_limit: none }
}

// For all of the latest `rest.quiet` steps, the service did no more than when it's idle. It has
// gained no more than is allowed, and has had its lull.
pub spec fn Watch.shows(self, rest: Rest) -> Bool {
  @now() >= rest.quiet
    and rest.idle.is_quiet(@recording.steps[@now() - rest.quiet..])
    and (if rest.gain_limit is some(limit) { @recording.has_gained_at_most(limit, rest.stock) })
    and if rest.lull is some(lull) { @has_stopped_for(lull.steps, lull.baseline) }
}

pub spec fn Watch.has_stopped_for(self, steps: Int, baseline: Baseline) -> Bool {
  baseline.stops_at(@recording.steps[(@now() - steps).clamp(0, @now())..], 0, 0)
}

// The latest check showed a rest at least as strict as this, and since then nothing has been done
// to the service, and no more has been seen of it.
pub spec fn is_left_at(rest: Rest) -> Bool {
  (last Watch.is_at(watch, _) returned true and watch.shows(rest))
    and after Watch.is_at returned _ { Watch.is_at called or is_left_alone() }
}

pub spec fn is_left_alone() -> Bool {
  Service.sample never called
    and Service.restart never called
    and Jobs.submit never called
    and Jobs.submit_second never called
    and Jobs.cancel never called
    and Jobs.stop_commands never called
}

pub fn Watch.is_at(self, rest: Rest) -> Bool {
  claim if @now() >= rest.quiet { result == @shows(rest) }

  if rest.gain_limit is some(limit) and not @recording.gain(rest.stock).is_within(limit) {
    return false
  }

  if not rest.idle.explains(@recording.steps.last_items(rest.quiet)) { return false }
  lull = rest.lull else return true
  lull.baseline.steps_to_stop(@recording.steps.last_items(lull.steps)) == 0
}

// Watches until `earliest`, and then for up to `patience` more. Returns whether it has settled.
pub fn Watch.settle(edit self, rest: Rest, earliest: Int, patience: Size) -> Bool {
  claim @has_heard_all(since: old self)

  claim if fails :service_exited { Service.sample returned :exited }
  claim if succeeds { Watch.advance never failed and @now() >= earliest }
  claim if succeeds and earliest >= rest.quiet { result == @shows(rest) }
  claim if succeeds and earliest >= rest.quiet and result { is_left_at(rest) }

  // It doesn't give up early.
  claim if succeeds and not result { @now() >= earliest + patience }

  @advance_to(earliest)
  deadline = @now() + patience
  while not @is_at(rest) {
    invariant @has_heard_all(since: old self)

    if @now() >= deadline { return false }
    @advance()
  }

  true
}

pub fn Watch.steps_from(self, start: Size) -> [Work] { @recording.steps[start..] }

pub fn Watch.is_job_over(self) -> Bool { @submit is not none or @cleanup_began is not none }

// When the last of the submit and cancel commands exited, if they all have.
pub fn Watch.commands_ended(self) -> Size? {
  if @is_second_running() { return none }
  max(max(try @submit?.at, try @cancel?.at), @second?.exit?.at else 0)
}

// Stops whichever of the commands are still running.
pub fn Watch.stop_commands(self) {
  claim if succeeds and (@submit is none or @cancel is none or @is_second_running()) {
    Jobs.stop_commands returned :stopped
  }

  if @commands_ended() is not none { return }
  :stopped = Jobs.stop_commands() else fail Trouble.interrupted
}
