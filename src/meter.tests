import system { FakeDisk }
import ./fake_proc { FakeProcess, set_processes }

with Fs, Disk, FileInfo, FileControl = FakeDisk.new()

const service = FakeProcess { pid: 50 }
const helper = FakeProcess { pid: 51, parent: 50, own_ticks: 7, written: 700 }
const service_after_reaping = FakeProcess { pid: 50, reaped_ticks: 8, written: 800 }

fn meter() -> Meter { Meter.new(Status { pid: 50 }, [], Status { pid: 2 }) }

fn Meter.sample_of(edit self, processes: List<FakeProcess>) -> Sample? {
  set_processes(processes)
  @sample()
}

// Returns the totals, in ticks and in bytes.
fn Meter.totals_of(edit self, processes: List<FakeProcess>) -> (Int, Int) {
  sample = @sample_of(processes) else panic("the service is running")
  (sample.cpu / 10_000, sample.written)
}

test "a helper's work isn't counted again when it's reaped" {
  var meter = meter()
  expect meter.totals_of([service, helper]) == (7, 700)
  expect meter.totals_of([service_after_reaping]) == (8, 800)
}

test "nor is it if the parent was read just before it reaped the helper" {
  var meter = meter()
  expect meter.totals_of([service, helper]) == (7, 700)
  expect meter.totals_of([service]) == (7, 700)
  expect meter.totals_of([service_after_reaping]) == (8, 800)
}

test "nor if it's reaped in the middle of a sample" {
  var meter = meter()
  expect meter.totals_of([service, helper]) == (7, 700)
  meter.family.refresh()
  set_processes([service_after_reaping])
  expect meter.read_members().written == 800
  expect meter.totals_of([service_after_reaping]) == (8, 800)
}

test "a helper that came and went between samples is counted" {
  var meter = meter()
  expect meter.totals_of([service]) == (0, 0)
  expect meter.totals_of([service_after_reaping]) == (8, 800)
}

test "an orphan's exit hides none of the service's own work" {
  var meter = meter()
  expect meter.totals_of([service, helper]) == (7, 700)
  expect meter.totals_of([service, FakeProcess { ..helper, parent: 1 }]) == (7, 700)
  expect meter.totals_of([FakeProcess { ..service, own_ticks: 2, written: 5 }]) == (9, 705)
}

test "a helper that's never reaped hides nothing after two samples" {
  var meter = meter()
  expect meter.totals_of([service, helper]) == (7, 700)
  expect meter.totals_of([service]) == (7, 700)
  expect meter.totals_of([service]) == (7, 700)
  expect meter.totals_of([FakeProcess { ..service, written: 5 }]) == (7, 705)
}

test "a zombie that can't be read keeps its totals, and holds nothing" {
  var meter = meter()
  expect meter.totals_of([service, helper]) == (7, 700)
  set_processes([service, FakeProcess { ..helper, is_zombie: true }])
  Fs.denied = ["/proc/51/io"]
  expect meter.sample()
    == Sample { cpu: 70_000, written: 700, held: Set.of([Resource.helper(50, 0)]) }

  Fs.denied = []
  expect meter.totals_of([service_after_reaping]) == (8, 800)
}

test "processes and their files are held, apart from the standard streams" {
  var meter = meter()
  expect meter.sample_of([service, FakeProcess { ..helper, descriptors: [0, 1, 2, 3] }])?.held
    == Set.of([Resource.helper(50, 0), :helper(51, 0), :file(51, 3)])
}

test "there's no sample once the main process has exited" {
  var meter = meter()
  exited = each(
    FakeProcess { pid: 60 },
    FakeProcess { pid: 50, is_zombie: true },
    FakeProcess { pid: 50, started: 9 },
  )

  expect meter.sample_of([exited]) is none
}

type Slot = Int where 0 <= it < 3
type Change = work(Slot, u8) | start(Slot) | reap(Slot) | sample
type Changes = List<Change> where it.size <= 24

test "the totals are all that the service and its helpers did" (changes: Changes) {
  var meter = meter(), parent = service, helpers = Map<Slot, FakeProcess>(), done = 0, next_pid = 51
  neighbor = FakeProcess { pid: 40, own_ticks: 1000, written: 1000 }
  for change in changes + [Change.sample] {
    match change {
      :start(slot) => if not helpers.has(slot) {
        helpers[slot] = FakeProcess { pid: next_pid, parent: 50 }
        next_pid += 1
      }
      :work(slot, amount) => {
        edit worker = if edit helpers.get(slot) is some(found) { found } else { parent }
        worker.own_ticks += amount
        worker.written += amount
        done += amount
      }
      :reap(slot) => if helpers.swap_remove(slot) is some(child) {
        parent.reaped_ticks += child.own_ticks
        parent.written += child.written
      }
      :sample => expect meter.totals_of(helpers.values() + [parent, neighbor]) == (done, done)
    }
  }
}

type TreeChange = work(Slot, u8) | fork(Slot, Slot) | exit(Slot) | sample
type TreeChanges = List<TreeChange> where it.size <= 24

// A service from --start has a keeper, which adopts and reaps its orphans. Otherwise init does.
test "helpers of helpers are counted once, whoever reaps them" (
  changes: TreeChanges,
  has_keeper: Bool,
) {
  reaper = if has_keeper { 49 } else { 1 }
  others: List<Status> = if has_keeper { [Status { pid: 49 }] } else { [] }
  var meter = Meter.new(Status { pid: 50 }, others, Status { pid: 2 })
  var running =
    Map.of_pairs([(49, FakeProcess { pid: 49 }), (50, FakeProcess { pid: 50, parent: reaper })])

  // An empty slot stands for the main process. Each new pid is lower, as after a wrap around.
  var slots = [50, 50, 50], next_pid = 48, done = 0, has_lost_orphan = false
  for change in changes + [TreeChange.sample] {
    match change {
      :fork(slot, parent) => if slots[slot] == 50 {
        running[next_pid] = FakeProcess { pid: next_pid, parent: slots[parent] }
        slots[slot] = next_pid
        next_pid -= 1
      }
      :work(slot, amount) => {
        running[slots[slot]].own_ticks += amount
        running[slots[slot]].written += amount
        done += amount
      }
      :exit(slot) => if slots[slot] != 50 {
        child = running.swap_remove(replace(edit slots[slot], 50)) else panic("it's running")
        if edit running.get(child.parent) is some(parent) {
          parent.reaped_ticks += child.own_ticks + child.reaped_ticks
          parent.written += child.written
        }

        for _, edit orphan in running {
          if orphan.parent != child.pid { continue }
          orphan.parent = reaper
          has_lost_orphan = not has_keeper
        }
      }
      :sample => {
        (cpu, written) = meter.totals_of(running.values())

        // An orphan's last work goes to init with it, so then the totals can only be too low.
        expect (cpu, written) == (done, done) or (has_lost_orphan and max(cpu, written) <= done)
      }
    }
  }
}
