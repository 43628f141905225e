// Puts processes in a fake disk's /proc.
import io

pub data FakeProcess {
  pid: Int,
  parent: Int = 1,
  group: Int = 1,
  session: Int = 1,
  started: Int = 0,
  own_ticks: Int = 0,
  reaped_ticks: Int = 0,
  written: Int = 0,
  descriptors: List<Int> = [],
  is_zombie: Bool = false,
}

// Makes these the only processes, apart from init and the tool itself, whose pids are 1 and 2.
pub fn set_processes(processes: List<FakeProcess>) {
  io.remove_tree("/proc")
  always_there: List<FakeProcess> = [FakeProcess { pid: 1, parent: 0 }, FakeProcess { pid: 2 }]
  for process in always_there + processes {
    FakeProcess { pid, parent, group, session, started, own_ticks, reaped_ticks, .. } = process
    flags = if process.is_zombie { 4 } else { 0 }
    io.make_folders("/proc/{pid}/fd")
    io.save("/proc/{pid}/io", "wchar: {process.written}\n")
    io.save(
      "/proc/{pid}/stat",
      "{pid} (p{pid}) S {parent} {group} {session} 0 -1 {flags} 0 0 0 0 "
        + "{own_ticks} 0 {reaped_ticks} 0 20 0 1 0 {started} 0 0\n",
    )
    for descriptor in process.descriptors { io.save("/proc/{pid}/fd/{descriptor}", "") }
  }
}
