import sim
import tasks
import ./meter { Resource }
import ./proc { Pid }
import ./target { Event }

// Each wait overruns by the next of these times, and reports its events.
type Script { waits: List<(Duration, List<Event>)> }

Script is Jobs {
  fn submit(self) -> Jobs.submit { :started }
  fn cancel(self) -> Jobs.cancel { :started }
  fn submit_second(self) -> Jobs.submit_second { :started }
  fn stop_commands(self) -> Jobs.stop_commands { :stopped }

  fn wait(edit self, time: Duration, _urgent: [Event]) -> Jobs.wait {
    (overrun, events) = @waits.remove(0)
    :woke = tasks.sleep(time + overrun) else return :canceled
    :ok(events)
  }
}

Script is Service {
  fn sample(self) -> Service.sample { :ok(Sample {}) }
  fn identify(self, _pid: Pid, _descriptor: Int) -> Service.identify { :ok(none) }
  fn describe(self, _resource: Resource) -> Service.describe { :ok("") }
  fn restart(self) -> Service.restart { :no_way }
}

fn watch_of(waits: List<(Duration, List<Event>)>, second_after: Int? = none) -> Watch {
  sim.set_max_delay(0ms)
  with Service, Jobs = Script { waits } {
    var watch = Watch.of_new_job(Headcount {})
    for index, _ in waits {
      if index == second_after { watch.submit_second() }
      watch.advance()
    }

    watch
  }
}

test "events are timed by the clock, even when a wait ends late" {
  watch = watch_of([
    (0ms, [:stage("parse")]),
    (19ms, [:stage("save")]),
    (100ms, [:cancel_exited(:succeeded)]),
    (0ms, [:submit_exited(:failed("exited with 22"))]),
  ])

  expect watch.marks == [Mark { name: "parse", at: 1 }, Mark { name: "save", at: 2 }]
  expect watch.cancel == Exited { how: :succeeded, at: 8 }
  expect watch.submit == Exited { how: :failed("exited with 22"), at: 9 }
  expect watch.now() == 9 and watch.recording.longest_gap == 6
}

test "the cleanup begins when it's first announced, and nothing after that is a stage" {
  watch = watch_of([
    (0ms, [:stage("parse")]),
    (0ms, [:stage("cleanup"), :stage("flush")]),
    (0ms, [:stage("cleanup")]),
  ])

  expect watch.marks == [Mark { name: "parse", at: 1 }] and watch.cleanup_began == 2
}

test "neither job's announcements or exit are taken for the other's" {
  refused = Exit.failed("exited with 22")
  watch = watch_of(
    [
      (0ms, [:stage("parse")]),
      (0ms, [:second_stage("parse"), :stage("save")]),
      (0ms, [:stage("cleanup")]),
      (0ms, [:submit_exited(refused)]),
      (0ms, [:second_stage("cleanup")]),
      (0ms, [:second_stage("cleanup"), :second_exited(:succeeded)]),
    ],
    second_after: 1,
  )

  expect watch.marks == [Mark { name: "parse", at: 1 }, Mark { name: "save", at: 2 }]
  expect watch.cleanup_began == 3 and watch.submit == Exited { how: refused, at: 4 }
  expect watch.second
    == SecondJob { submitted: 1, cleanup_began: 5, exit: Exited { how: :succeeded, at: 6 } }
}

fn time_of_second(cleanup_began: Size?, exited: Size?) -> Int? {
  exit = exited.map(at => Exited { how: :succeeded, at })
  SecondJob { submitted: 10, cleanup_began, exit }.time()
}

test time_of_second {
  none, 40   => 30
  25, 40     => 15
  25, none   => 15
  none, none => none
}
