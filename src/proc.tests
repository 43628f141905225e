import io
import system { FakeDisk }

const running =
  "42 (a) b (c) S 7 40 30 0 -1 4194304 72 22 0 0 11 2 30 4 20 0 3 0 10295 2654208 384\n"

const zombie = "42 (a) Z 7 40 30 0 -1 4227084 72 22 0 0 11 2 30 4 20 0 1 0 10295 0 0\n"

with Fs, Disk, FileInfo, FileControl = FakeDisk.new()

test "a name with spaces and parentheses doesn't shift the fields" {
  expect parse_status(running) == Status {
    pid: 42,
    name: "a) b (c",
    parent: 7,
    group: 40,
    session: 30,
    started: 10295,
    own_cpu: 130_000,
    reaped_cpu: 340_000,
    threads: 3,
  }
}

test "a zombie isn't running, unless it still has other threads" {
  expect parse_status(zombie)?.is_running() == false
  expect parse_status(zombie.replace("20 0 1 0", "20 0 2 0"))?.is_running() == true
}

test "a line that's cut short is refused" { expect parse_status(running[..each(0..65)]) is none }

expect parse_written("rchar: 1\nwchar: 25\nwrite_bytes: 4096\n") == 25
expect parse_written("rchar: 1\n") is none

test "a process that has gone has no status, writes or descriptors" {
  expect status(42) is none
  expect written(42) is none
  expect descriptors(42).is_empty()
}

test "being denied is an error only while the process is running" {
  Fs.files["/proc/42/stat"] = running.bytes
  Fs.files["/proc/42/io"] = "wchar: 25\n".bytes
  Fs.files["/proc/42/fd/3"] = []
  Fs.files["/proc/uptime"] = []
  expect all_pids() == [42] and written(42) == 25 and descriptors(42) == [3]

  Fs.denied = ["/proc/42/io", "/proc/42/fd"]
  expect written(42) fails io.Error { reason: :denied, .. }
  expect descriptors(42) fails io.Error { reason: :denied, .. }

  Fs.files["/proc/42/stat"] = zombie.bytes
  expect written(42) is none
  expect descriptors(42).is_empty()
}

const socket = "pos:\t0\nflags:\t02000002\nmnt_id:\t14\nino:\t9337\n"

test "a file's identity outlasts a seek or a change of flags, but not another file or mode" {
  known = parse_identity(socket)
  expect known == Identity { mount: 14, inode: 9337, access: 2 }
  expect parse_identity(socket.replace("pos:\t0", "pos:\t512")) == known
  expect parse_identity(socket.replace("02000002", "04002")) == known
  expect parse_identity(socket.replace("02000002", "02000001")) != known
  expect parse_identity(socket.replace("ino:\t9337\n", "")) == Identity { mount: 14, access: 2 }
}

test "a descriptor that has been closed has no identity, and being denied is an error" {
  Fs.files["/proc/42/stat"] = running.bytes
  Fs.files["/proc/42/fdinfo/3"] = socket.bytes
  expect identity(42, 3) == parse_identity(socket) and identity(42, 4) is none

  Fs.denied = ["/proc/42/fdinfo/3"]
  expect identity(42, 3) fails io.Error { reason: :denied, .. }

  Fs.files["/proc/42/stat"] = zombie.bytes
  expect identity(42, 3) is none
}
