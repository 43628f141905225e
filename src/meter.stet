// Adds up the work of a service and its helpers, as they come and go.
import ./family { Family }
import ./proc { Pid, Status }

// Something that a service has for a while, and should then let go of.
pub type Resource = helper(pid: Pid, started: Int) | file(pid: Pid, descriptor: Int)

// The service at one moment. `cpu`, in microseconds, and `written`, in bytes, are running totals.
pub data Sample { cpu: Size = 0, written: Size = 0, held: Set<Resource> = Set() }

// Standard input, output and error come with a process, so they aren't counted apart from it.
const first_own_descriptor = 3

pub type Meter {
  main: Status,
  family: Family,
  readings: Map<(Int, Int), Reading> = Map(),  // by pid and start time
  own_cpu: Size = 0,
  reaped_cpu: Total = Total {},
  written: Total = Total {},
}

data Reading { status: Status, written: Size }

// When a process reaps a child, Linux adds the child's totals to its own. That's how work by
// helpers too brief to be seen gets counted, but what was seen mustn't be counted again. The parent
// may have been read just before the child went, so the addition shows in that sample or the next.
// After that it's no longer expected, since a parent that ignores SIGCHLD never gets it.
type Total { counted: Size = 0, still_expected: Size = 0 }

// `departed` is what had been counted in the children that were reaped since the last call.
fn Total.add(edit self, growth: Size, departed: Size) {
  // The total never falls, and grows by no more than the processes' own totals did.
  claim old @counted <= @counted <= old @counted + growth

  // Nothing is taken off but what was counted in children that have just departed.
  claim @counted >= old @counted + growth - departed - old @still_expected
  claim @still_expected <= departed

  repeated_late = min(growth, @still_expected)
  repeated = min(growth - repeated_late, departed)
  @counted += growth - repeated_late - repeated
  @still_expected = departed - repeated
}

// `others` are any processes that belong to the service without being descendants of `main`. They
// have to be its ancestors, if they're related to it at all.
pub fn Meter.new(main: Status, others: List<Status>, observer: Status) -> Meter {
  Meter { main, family: Family.new(others + [main], observer) }
}

// Returns none once the service's main process has exited.
pub fn Meter.sample(edit self) -> Sample? {
  @family.refresh()
  main = try @family.members.get(@main.pid)
  if main.started != @main.started or not main.is_running() { return none }
  @read_members()
}

fn Meter.read_members(edit self) -> Sample {
  var readings = Map<(Int, Int), Reading>(), held = Set<Resource>()
  for _, status in @family.members {
    key = (Int(status.pid), status.started)
    written = proc.written(status.pid) else {
      // If it has been reaped since the refresh, the parent that was just read may include it.
      if proc.status(status.pid) is none { continue }
      @readings.get(key)?.written else 0
    }

    readings[key] = Reading { status, written }
    if status.is_running() { held.extend(resources_of(status)) }
  }

  @account_for(readings)
  Sample { cpu: @own_cpu + @reaped_cpu.counted, written: @written.counted, held }
}

fn resources_of(process: Status) -> List<Resource> {
  var resources: List<Resource> = [:helper(process.pid, process.started)]
  for descriptor in proc.descriptors(process.pid) {
    if descriptor >= first_own_descriptor { resources.push(:file(process.pid, descriptor)) }
  }

  resources
}

fn Meter.account_for(edit self, take readings: Map<(Int, Int), Reading>) {
  var reaped_cpu_growth = 0, written_growth = 0
  for key, now in readings {
    before = @readings.get(key) else Reading { status: Status { pid: now.status.pid }, written: 0 }
    @own_cpu += growth(before.status.own_cpu, now.status.own_cpu)
    reaped_cpu_growth += growth(before.status.reaped_cpu, now.status.reaped_cpu)
    written_growth += growth(before.written, now.written)
  }

  // An orphan's totals go to a process outside the service, so they aren't expected back.
  possible_parents = Set.of(@readings.map((key, _) => key.0))
  var departed_cpu = 0, departed_written = 0
  for key, last in @readings {
    if not readings.has(key) and possible_parents.has(last.status.parent) {
      departed_cpu += last.status.own_cpu + last.status.reaped_cpu
      departed_written += last.written
    }
  }

  @reaped_cpu.add(reaped_cpu_growth, departed_cpu)
  @written.add(written_growth, departed_written)
  @readings = readings
}

// A counter can only seem to fall if the pid was reused between two of one sample's reads.
fn growth(before: Size, now: Size) -> Size { max(now - before, 0) }
