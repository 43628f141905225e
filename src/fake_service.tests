// A service in simulated time, whose stages react to a cancellation as a test chooses.
import sim
import tasks
import ./counts { Counts }
import ./meter { Resource, Sample }
import ./phases { Activity }
import ./proc { Identity, Pid }
import ./settings { Settings }
import ./target { Event, Jobs, Service }

pub const usual_settings = Settings { jobs: 2, trials: 2, prompt: 10, idle: 50, patience: 150 }

pub type Reaction =
  | stop
  | finish_stage
  | begin_next_stage  // It announces that one, and then stops.
  | finish_next_stage
  | finish_job
  | skip_stage  // It goes straight on through the other stages, and then says that it was canceled.
  | stop_after(Duration)
  | leave_helper(Duration)  // It stops, but its helper, or else a new one, waits on for this long.
  | leave_file(Duration)    // It stops, but a new file stays open for this long.
  | leak_file
  | drop_pool  // It stops by killing the pool's workers and closing its connections.
  | spin
  | leave_poller(period: Duration, bytes: Size)  // It stops, but something goes on writing.
  | crash
  | refuse
  | jam  // It stops, but keeps a lock that every later job waits for.

pub data FakeStage {
  name: Text = "stage",  // One with no name isn't announced.
  activity: Activity = :computing,
  length: Duration = 1s,
  trial_length: Duration? = none,  // its length once the calibration is over, if that differs
  reaction: Reaction = :stop,
}

// In each period, a new helper runs for the first `busy` of it, with this many files open.
pub data Heartbeat { period: Duration, busy: Duration, files: Size = 0 }

// As in `while sleep 0.1`, there's always one helper.
pub const steady_heartbeat = Heartbeat { period: 100ms, busy: 100ms }

// Each job first opens this many files, which close after this time, even if it's canceled. Each
// lasts `stagger` longer than the one before.
pub data KeepAlive {
  files: Size = 0,
  time: Duration = 0s,
  trial_time: Duration? = none,
  stagger: Duration = 0s,
}

// A job may have a helper that only waits, until the job stops. A spare one was started by the job
// before.
pub type JobHelper = no_helper | fresh | spare

// What becomes of a second job, which is submitted straight after another.
pub type Sequel = runs | waits(Duration) | is_refused | hangs | crashes | leaks_file

// One job fails by itself, this long after its submission.
pub data Mishap { job: Int, delay: Duration }

pub data Design {
  stages: List<FakeStage>,
  announces: Bool = true,
  cleanup: Duration = 0s,  // It computes and writes, and follows canceled jobs too.
  trial_cleanup: Duration? = none,
  cleanup_delay: Duration = 0s,
  cleanup_has_file: Bool = false,
  has_socket: Bool = false,         // Each job holds its request's socket until it stops.
  reuses_descriptor: Bool = false,  // The cleanup's file gets that socket's.
  replies_after_cleanup: Bool = false,
  reply_delay: Duration = 0s,
  answers_canceled: Bool = true,  // If not, it has work to do when the client gives up.
  hangs_up: Bool = false,         // The cancel command kills the submit command.
  fails_from_job: Int = 1000,
  mishap: Mishap? = none,
  hangs_at_job: Int = 1000,  // It jams by itself just before this job.
  always_leaks_file: Bool = false,
  pool: Counts = Counts {},       // what a job opens if it isn't there, and leaves for the next
  has_idle_load: Bool = false,    // It always computes a little, and writes now and then.
  idles_in_helper: Bool = false,  // It waits for each job in a helper, as a shell script may.
  heartbeat: Heartbeat? = none,
  job_helper: JobHelper = :no_helper,
  keep_alive: KeepAlive = KeepAlive {},
  startup: Duration = 0s,
  is_startup_busy: Bool = false,  // It computes and writes while it first starts.
  can_restart: Bool = true,
  jam_survives_restart: Bool = false,
  cached_job: Int = 1000,                          // This one takes a twentieth of the time.
  trials_from_job: Int = 2 + usual_settings.jobs,  // Second jobs have no numbers of their own.
  after_job: Sequel = :runs,
  after_cancel: Sequel = :runs,
  has_spare_worker: Bool = false,  // If not, a second job waits for all earlier work.
}

pub const renderer: List<FakeStage> = [
  FakeStage { name: "parse", activity: :computing, reaction: :stop },
  FakeStage { name: "images", activity: :helper, reaction: :finish_stage },
  FakeStage { name: "save", activity: :writing, reaction: :finish_job },
  FakeStage { name: "index", activity: :computing, reaction: :finish_job },
]

// A stage that takes `trial_length` in the jobs that are canceled.
pub fn varying(
  name: Str,
  length: Duration,
  trial_length: Duration,
  reaction: Reaction,
) -> FakeStage {
  FakeStage { name, activity: :helper, length, trial_length, reaction }
}

pub table Fate | sequel: Sequel {
  runs         | :runs
  waits        | :waits(1500ms)
  is_refused   | :is_refused
  hangs        | :hangs
  crashes      | :crashes
}

// Times count from when the fake was made.
data Task { id: Int, activity: Activity, from: Duration, to: Duration, reaction: Reaction? = none }

data Hold { resource: Resource, from: Duration, to: Duration }

data Poller { from: Duration, period: Duration, bytes: Size }

pub type FakeService {
  pub design: Design,
  pub restarts: Int = 0,
  pub cancels: List<Duration> = [],  // how far into its job each one came
  pub submits_while_unsettled: Int = 0,
  epoch: MonotonicTime,
  booted: Duration = 0s,
  submits: Int = 0,
  submitted: Duration = 0s,
  jobs_run: Int = 0,
  tasks: List<Task> = [],
  holds: List<Hold> = [],
  connections: List<Hold> = [],
  events: List<(Duration, Event)> = [],
  leaked_files: Int = 0,
  pool: List<Resource> = [],
  pollers: List<Poller> = [],
  was_canceled: Bool = false,
  is_dirty: Bool = false,
  has_crashed: Bool = false,
  is_jammed: Bool = false,
}

pub fn FakeService.new(design: Design) -> FakeService {
  sim.set_max_delay(0ms)
  var service = FakeService { design, epoch: Clock.monotonic() }
  if design.is_startup_busy {
    service.add(:computing, 0s, design.startup, none)
    service.add(:writing, 0s, design.startup, none)
  }

  service
}

fn FakeService.now(self) -> Duration { Clock.monotonic() - @epoch }

// One job warms the service up, and the next ones are measured.
fn FakeService.in_this_job(self, usual: Duration, in_trials: Duration?) -> Duration {
  if @submits >= @design.trials_from_job { in_trials else usual } else { usual }
}

fn FakeService.speed(self) -> Int {
  if @submits == @design.cached_job { 20 } else { 1 }
}

fn FakeService.add(
  edit self,
  activity: Activity,
  from: Duration,
  to: Duration,
  reaction: Reaction?,
) {
  @tasks.push(Task { id: @tasks.size, activity, from, to, reaction })
}

fn FakeService.hold(edit self, resource: Resource, from: Duration, to: Duration) {
  @holds.push(Hold { resource, from, to })
}

fn FakeService.run_job(edit self, start: Duration) {
  if @is_jammed { return }

  if @pool.is_empty() {
    for n in 0..@design.pool.helpers { @pool.push(:helper(60 + n, @submits)) }
    for n in 0..@design.pool.files { @pool.push(:file(50, 1000 + n)) }
  }

  var at = start
  for stage in copy @design.stages {
    length = @in_this_job(stage.length, stage.trial_length)
    if length == 0s { continue }

    end = at + length / @speed()
    if @design.announces and not stage.name.is_empty() { @events.push((at, :stage(stage.name))) }
    @add(stage.activity, at, end, stage.reaction)
    at = end
  }

  @jobs_run += 1
  if @design.job_helper is not :no_helper { @hold(:helper(53, @jobs_run), start, at) }
  if @design.has_socket { @hold(:file(55, @jobs_run), start, at) }
  for n in 0..@design.keep_alive.files {
    to = start
      + @in_this_job(@design.keep_alive.time, @design.keep_alive.trial_time)
      + @design.keep_alive.stagger * n
    @connections.push(Hold { resource: :file(100 + @jobs_run, 3 + n), from: start, to })
  }

  if @design.always_leaks_file { @leaked_files += 1 }
  @end_job(at, :submit_exited(:succeeded))
}

fn of_second_job(event: Event) -> Event {
  match event {
    :stage(name) => :second_stage(name)
    :submit_exited(how) => :second_exited(how)
    else => panic("a job only announces its stages and exits")
  }
}

fn FakeService.end_job(edit self, at: Duration, reply: Event) {
  start = at + @design.cleanup_delay
  end = start + @in_this_job(@design.cleanup, @design.trial_cleanup)
  if end > start {
    @add(:computing, start, end, none)
    @add(:writing, start, end, none)
    owner = if @design.reuses_descriptor { 55 } else { 54 }
    if @design.cleanup_has_file { @hold(:file(owner, @jobs_run), start, end) }
  }

  if @design.replies_after_cleanup { @events.push((at, :stage("cleanup"))) }
  replied = if @design.replies_after_cleanup { end } else { at }
  @events.push((replied + @design.reply_delay, reply))
}

fn FakeService.cut_job(edit self, at: Duration) {
  @tasks.retain(task => task.from < at)
  for edit task in @tasks { task.to = min(task.to, at) }
  for edit hold in @holds { hold.to = min(hold.to, at) }
  @events.retain(event => event.0 < at)
  @end_job(at, :submit_exited(:failed("exited with 22")))
  if not @design.answers_canceled { _ = @events.pop() }
}

// Leaves out the time between the two, so that all that follows comes sooner.
fn FakeService.skip(edit self, from: Duration, to: Duration) {
  for edit task in @tasks {
    if task.from >= to { task.from -= to - from }
    if task.to >= to { task.to -= to - from }
  }

  for edit event in @events {
    if event.0 >= to { event.0 -= to - from }
  }
}

pub FakeService is Service {
  fn sample(self) -> Service.sample {
    if @has_crashed { return :exited }
    now = @now()
    var sample = Sample {
      held: Set.of(List.filled_by(@leaked_files, n => Resource.file(50, 9 + n))),
    }

    sample.held.extend(@pool)
    if @design.job_helper is :spare { sample.held.add(:helper(53, @jobs_run + 1)) }
    for hold in @holds + @connections {
      if hold.from <= now < hold.to { sample.held.add(hold.resource) }
    }

    if @design.heartbeat is some(beat) and now - beat.period * (now / beat.period) < beat.busy {
      pid = 1000 + now / beat.period
      sample.held.add(:helper(pid, 0))
      for n in 0..beat.files { sample.held.add(:file(pid, 3 + n)) }
    }

    if @design.idles_in_helper and @tasks.all(task => task.to <= now) {
      sample.held.add(:helper(52, @submits))
    }

    if @design.has_idle_load {
      sample.written += 3000 * (now / 330ms)
      sample.cpu += now.micros() / 20
    }

    for poller in @pollers {
      sample.written += poller.bytes * (max(now - poller.from, 0s) / poller.period)
    }

    var cpu = 0
    for task in @tasks {
      spent = (now.clamp(task.from, task.to) - task.from).micros()
      if task.activity is :computing | :helper { cpu += spent }
      if task.activity is :writing { sample.written += spent }
      if task.activity is :helper and task.from <= now < task.to {
        sample.held.add(:helper(51, task.id))
      }
    }

    sample.cpu = (sample.cpu + cpu) / 10_000 * 10_000
    :ok(sample)
  }

  // Files that share a descriptor differ in when they were opened.
  fn identify(self, pid: Pid, descriptor: Int) -> Service.identify {
    now = @now()
    hold = @holds.first_where(each => {
      each.resource == :file(pid, descriptor) and each.from <= now < each.to
    })

    :ok(Identity { inode: hold?.from.micros() })
  }

  fn describe(self, _resource: Resource) -> Service.describe { :ok("/tmp/draft") }

  fn restart(edit self) -> Service.restart {
    if not @design.can_restart { return :no_way }
    @restarts += 1
    @booted = @now()
    @tasks.clear()
    @holds.clear()
    @connections.clear()
    @pollers.clear()
    @pool.clear()
    @leaked_files = 0
    @is_dirty = false
    @has_crashed = false
    @is_jammed = @is_jammed and @design.jam_survives_restart
    :restarted
  }
}

pub FakeService is Jobs {
  fn submit(edit self) -> Jobs.submit {
    at = @now()
    if at < @booted + @design.startup or @submits + 1 >= @design.fails_from_job {
      @events.push((at, :submit_exited(:failed("exited with 7"))))
      return :started
    }

    is_busy =
      @tasks.any(task => task.to > at) or @holds.any(hold => hold.to > at) or not @events.is_empty()
    if @is_dirty or is_busy { @submits_while_unsettled += 1 }
    @submits += 1
    @was_canceled = false
    @submitted = at
    if @submits == @design.hangs_at_job { @is_jammed = true }
    @run_job(at)
    if @design.mishap is some(mishap) and mishap.job == @submits { @cut_job(at + mishap.delay) }
    :started
  }

  fn submit_second(edit self) -> Jobs.submit_second {
    now = @now()
    free = if @design.has_spare_worker { now } else { @tasks.map(task => task.to).max() else now }
    start = max(free, now)
    of_first = replace(edit @events, [])
    match if @was_canceled { @design.after_cancel } else { @design.after_job } {
      :runs => @run_job(start)
      :waits(delay) => @run_job(start + delay)
      :is_refused => @events.push((now, :submit_exited(:failed("exited with 9"))))
      :hangs => @is_dirty = true
      :crashes => @has_crashed = true
      :leaks_file => {
        @leaked_files += 1
        @run_job(start)
      }
    }

    @events = of_first + @events.map(((at, event)) => (at, of_second_job(event)))
    :started
  }

  fn cancel(edit self) -> Jobs.cancel {
    @cancels.push(@now() - @submitted)
    @was_canceled = true
    now = @now() + 1ms
    running = @tasks.filter(task => task.reaction is not none and task.to > now)
    reaction = running.first()?.reaction else :finish_job
    match reaction {
      :stop | :leak_file | :drop_pool | :spin | :leave_poller(_, _) | :jam => @cut_job(now)
      :leave_helper(time) => {
        @cut_job(now)
        @hold(:helper(53, @jobs_run), now, now + time)
      }
      :leave_file(time) => {
        @cut_job(now)
        @hold(:file(53, @jobs_run), now, now + time)
      }
      :finish_stage => @cut_job(running[0].to)
      :begin_next_stage => @cut_job(running[0].to + 1ms)
      :finish_next_stage => @cut_job(running[1].to)
      :skip_stage => {
        noticed = now + 30ms
        @skip(noticed, running[0].to)
        @cut_job(noticed + (running[running.size - 1].to - running[0].to))
      }
      :stop_after(delay) => @cut_job(now + delay)
      :finish_job | :refuse => {}
      :crash => @has_crashed = true
    }

    if @design.hangs_up {
      @events = [(now, :submit_exited(:failed("was killed by signal 15")))]
    }

    if reaction is :leak_file { @leaked_files += 1 }
    if reaction is :leave_poller(period, bytes) {
      @pollers.push(Poller { from: now, period, bytes })
    }

    if reaction is :drop_pool { @pool.clear() }
    if reaction is :jam { @is_jammed = true }
    if reaction is :spin { @add(:computing, now, now + 24h, none) }
    @is_dirty = @is_dirty or reaction is :leak_file
    is_refused = reaction is :refuse | :crash
    @events.push(
      (now, :cancel_exited(if is_refused { :failed("exited with 22") } else { :succeeded }))
    )
    :started
  }

  fn wait(edit self, time: Duration, urgent: [Event]) -> Jobs.wait {
    soonest = @events.filter(event => urgent.has(event.1)).map(event => event.0 - @now()).min()
    :woke = tasks.sleep(min(time, soonest else time)) else return :canceled
    now = @now()
    due = @events.filter(event => event.0 <= now)
    @events.retain(event => event.0 > now)
    :ok(due.map(event => event.1))
  }

  fn stop_commands(edit self) -> Jobs.stop_commands {
    if not @design.answers_canceled { @add(:computing, @now(), @now() + 800ms, none) }
    @events.clear()
    :stopped
  }
}
