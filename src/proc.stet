// Reads what Linux says about a process in /proc. A process can exit between any two reads, so
// each function here has an answer for one that has gone.
import io

pub type Pid = Int where it > 0

// /proc counts processor time in hundredths of a second, whatever the kernel's own tick is.
const microseconds_per_tick = 10_000

// PF_EXITING, among the flags in /proc/PID/stat.
const exiting_flag = 4

// The fields of /proc/PID/stat that this tool uses. Processor time is in microseconds.
pub data Status {
  pid: Pid,
  name: Text = "",
  parent: Int = 0,
  group: Int = 0,
  session: Int = 0,
  started: Int = 0,  // With the pid, this names one process, even after the pid is reused.
  own_cpu: Size = 0,
  reaped_cpu: Size = 0,  // what was used by the children that it has waited for
  threads: Size = 1,
  is_main_thread_exiting: Bool = false,
}

// A zombie isn't running, but a process whose main thread left the others to carry on is.
pub fn Status.is_running(self) -> Bool { not @is_main_thread_exiting or @threads > 1 }

pub fn parse_status(line: [u8]) -> Status? {
  // The name is in parentheses, and may itself contain spaces and parentheses.
  (head, tail) = line.cut_last(')')
  (pid, name) = head.cut('(')
  fields = (try tail).words().list()
  Status {
    pid: try Pid.of(try pid.trim().to_int()),
    name: (try name).utf8_lossy(),
    parent: try field(fields, 4),
    group: try field(fields, 5),
    session: try field(fields, 6),
    started: try field(fields, 22),
    own_cpu: try processor_time(fields, 14),
    reaped_cpu: try processor_time(fields, 16),
    threads: try Size.of(try field(fields, 20)),
    is_main_thread_exiting: ((try field(fields, 9)) & exiting_flag) != 0,
  }
}

// Fields are numbered as in proc(5), where the first one after the name is 3.
fn field(fields: [[u8]], number: Size) -> Int? { (try fields.get(number - 3)).to_int() }

// Adds the user time in one field to the system time in the next.
fn processor_time(fields: [[u8]], user_field: u8) -> Size? {
  user = try field(fields, user_field)
  system = try field(fields, Int(user_field) + 1)
  Size.of(try (try user.checked_add(system)).checked_mul(microseconds_per_tick))
}

pub fn parse_written(contents: [u8]) -> Size? {
  Size.of(try value_of(contents, "wchar:")?.to_int())
}

// The rest of the first line that begins with this label.
fn value_of(contents: [u8], label: Literal) -> [u8]? {
  for line in contents.split('\n') {
    if line.strip_prefix(label) is some(value) { return value.trim() }
  }

  none
}

pub fn all_pids() -> List<Pid> {
  io.list_names("/proc").filter_map(name => Pid.of(try name.to_int()))
}

// Returns none if there's no such process.
pub fn status(pid: Pid) -> Status? {
  path: Path = "/proc/{pid}/stat"
  line = io.read(path) catch e {
    // A process that's reaped in the middle of the read gives an error other than :missing.
    if e.reason is :missing or not io.exists("/proc/{pid}") { return none }
    fail e
  }

  parse_status(line) else fail io.error(path, :invalid)
}

// Like `status`, but also none if the system hides the process, as it may another user's.
pub fn visible_status(pid: Pid) -> Status? {
  status(pid) catch io.Error { reason: :denied, .. } { none }
}

// Returns the bytes written so far by the process and the children that it has waited for, or none
// if it's too far gone to say.
pub fn written(pid: Pid) -> Size? {
  path: Path = "/proc/{pid}/io"
  contents = io.read(path) catch e {
    if is_exiting(pid) { return none }
    fail e
  }

  parse_written(contents) else fail io.error(path, :invalid)
}

pub fn descriptors(pid: Pid) -> List<Int> {
  names = io.list_names("/proc/{pid}/fd") catch e {
    if is_exiting(pid) { return [] }
    fail e
  }

  names.filter_map(name => name.to_int())
}

// What a descriptor refers to, and whether it's for reading or writing. Linux gives the inode only
// from 5.14 on.
pub data Identity { mount: Int? = none, inode: Int? = none, access: Int? = none }

// O_ACCMODE. The other flags can change while a file is open.
const access_flags = 3

pub fn parse_identity(contents: [u8]) -> Identity {
  Identity {
    mount: value_of(contents, "mnt_id:")?.to_int(),
    inode: value_of(contents, "ino:")?.to_int(),
    access: value_of(contents, "flags:")?.parse_digits(8).map(flags => flags & access_flags),
  }
}

// Returns none if the descriptor has been closed.
pub fn identity(pid: Pid, descriptor: Int) -> Identity? {
  contents = io.read("/proc/{pid}/fdinfo/{descriptor}") catch e {
    if e.reason is :missing or is_exiting(pid) { return none }
    fail e
  }

  parse_identity(contents)
}

// Once a process begins to exit, its files in /proc belong to root, so even its owner is denied.
fn is_exiting(pid: Pid) -> Bool { status(pid)?.is_main_thread_exiting else true }
