import system { FakeDisk }
import ./fake_proc { FakeProcess, set_processes }

with Fs, Disk, FileInfo, FileControl = FakeDisk.new()

const service = FakeProcess { pid: 50, group: 50 }

fn family_of_service() -> Family {
  Family.new([Status { pid: 50, group: 50, session: 1 }], Status { pid: 2, group: 1, session: 1 })
}

fn Family.members_among(edit self, processes: List<FakeProcess>) -> List<Int> {
  set_processes(processes)
  @refresh()
  @members.keys()
}

test "descendants are members, parents first, even if their pids have wrapped around" {
  var family = family_of_service()
  child = FakeProcess { pid: 90, parent: 50, group: 90 }
  grandchild = FakeProcess { pid: 10, parent: 90, group: 10 }
  neighbor = FakeProcess { pid: 60 }
  expect family.members_among([service, child, grandchild, neighbor]) == [50, 90, 10]
}

test "a helper stays a member when it's orphaned, but a reuse of its pid isn't one" {
  var family = family_of_service()
  expect family.members_among([service, FakeProcess { pid: 51, parent: 50 }]) == [50, 51]
  expect family.members_among([service, FakeProcess { pid: 51 }]) == [50, 51]
  expect family.members_among([service, FakeProcess { pid: 51, started: 9 }]) == [50]
}

test "a helper that's already an orphan is known by its group" {
  var family = family_of_service()
  expect family.members_among([service, FakeProcess { pid: 52, group: 50 }]) == [50, 52]
}

test "so is one whose service was left alone in a group by the shell that started it" {
  var family =
    Family.new([Status { pid: 50, group: 49, session: 1 }], Status { pid: 2, group: 1, session: 1 })
  daemon = FakeProcess { pid: 50, group: 49 }
  expect family.members_among([daemon]) == [50]
  expect family.members_among([daemon, FakeProcess { pid: 52, group: 49 }]) == [50, 52]
}

test "an orphan is a member exactly if its group or its session is the service's own" {
  // 1 is the tool's, 50 is led by the service, and 40 and 49 have lost their leaders.
  (group, session) = each((1, 1), (49, 1), (50, 1), (49, 40), (50, 40), (40, 40), (50, 50))
  shared_id = each(0, 40, 49)
  daemon = FakeProcess { pid: 50, group, session }
  neighbor = match shared_id {
    40 => FakeProcess { pid: 60, group: 60, session: 40 }
    49 => FakeProcess { pid: 60, group: 49, session }
    else => FakeProcess { pid: 60 }
  }

  var family =
    Family.new([Status { pid: 50, group, session }], Status { pid: 2, group: 1, session: 1 })
  is_own = [group, session].map(id => id == 50 or not [1, neighbor.group, neighbor.session].has(id))
  has_left_group = each(false, true)
  orphan = FakeProcess { pid: 70, group: if has_left_group { 70 } else { group }, session }
  if session == 50 and neighbor.session == 50 { return }  // That's no neighbor, but an orphan.

  expect family.members_among([daemon, neighbor]) == [50]
  expect family.members_among([daemon, neighbor, orphan]).has(70)
    == (is_own[1] or (is_own[0] and not has_left_group))
}

test "a stranger's pid may be reused by a helper, and a helper's group by a stranger" {
  var family = family_of_service()
  helper = FakeProcess { pid: 70, parent: 50, group: 70 }
  expect family.members_among([service, helper, FakeProcess { pid: 60 }]) == [50, 70]
  expect family.members_among([service]) == [50]
  reused = [service, FakeProcess { pid: 60, parent: 50 }, FakeProcess { pid: 70, group: 70 }]
  expect family.members_among(copy reused[..]) == [50, 60]
}

test "the tool and its commands aren't members, even if the service started the tool" {
  tool = Status { pid: 60, parent: 50, group: 50, session: 50 }
  var family = Family.new([Status { pid: 50, group: 50, session: 50 }], tool)
  expect family.members_among([
    FakeProcess { pid: 50, group: 50, session: 50 },
    FakeProcess { pid: 60, parent: 50, group: 50, session: 50 },
    FakeProcess { pid: 61, parent: 60, group: 61, session: 50 },
  ]) == [50]
}

test "a process that the system hides is passed over" {
  var family = family_of_service()
  set_processes([service, FakeProcess { pid: 60 }])
  Fs.denied = ["/proc/60/stat"]
  family.refresh()
  expect family.members.keys() == [50]
}
