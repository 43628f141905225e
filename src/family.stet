// Works out which processes belong to the service: those that it starts, and those that they start
// in turn, even after their parents have gone.
import ./proc { Status }

pub type Family {
  // Parents come before their children. Reading them in this order means that a child's work is
  // never seen both in the child and in the parent that has just reaped it.
  pub readonly members: Map<Int, Status>,
  // Processes that are known to be someone else's, and so needn't be read again.
  strangers: Set<Int>,
  // The process groups and sessions that members began, or had to themselves at first. They
  // identify a helper that was orphaned before it was first seen.
  circles: Set<Int> = Set(),
  observer: Status,
  has_refreshed: Bool = false,
}

// `observer` is this tool, which with its commands is never part of the service.
pub fn Family.new(founders: [Status], observer: Status) -> Family {
  var family = Family {
    members: Map.of(founders, founder => (Int(founder.pid), founder)),
    strangers: Set.of([Int(observer.pid)]),
    observer,
  }

  for founder in founders { family.note_circles(founder) }
  family
}

// Reads the members again, drops those that have been reaped, and adds any new ones.
pub fn Family.refresh(edit self) {
  listed = proc.all_pids()
  var remaining = Map<Int, Status>()
  for pid, before in @members {
    if proc.status(before.pid) is some(now) and now.started == before.started {
      remaining[pid] = now
    }
  }

  @members = remaining

  present = Set.of(listed.map(pid => Int(pid)))
  @strangers.retain(pid => present.has(pid))
  unknown = listed.filter(pid => not @members.has(pid) and not @strangers.has(pid))
  newcomers = unknown.filter_map(pid => proc.visible_status(pid))
  @sort_out(newcomers)
  if not @has_refreshed { @note_unshared_circles(newcomers) }
  @has_refreshed = true

  // The number of a group or a session that has emptied may be reused by anyone.
  var in_use = Set<Int>()
  for _, member in copy @members {
    @note_circles(member)
    in_use.extend([member.group, member.session])
  }

  @circles.retain(circle => in_use.has(circle))
}

// Pids wrap around, so a child may be listed before its parent. One whose parent wasn't listed at
// all is left for the next refresh.
fn Family.sort_out(edit self, take newcomers: List<Status>) {
  loop {
    var undecided = List<Status>()
    for process in newcomers {
      if @is_related(process) {
        @members[process.pid] = process
        @note_circles(process)
      } else if process.parent == 0 or @strangers.has(process.parent) {
        @strangers.add(process.pid)
      } else {
        undecided.push(process)
      }
    }

    if undecided.size == newcomers.size { return }
    newcomers = undecided
  }
}

fn Family.is_related(self, process: Status) -> Bool {
  @members.has(process.parent) or @circles.has(process.group) or @circles.has(process.session)
}

fn Family.note_circles(edit self, member: Status) {
  is_leader = member.pid == member.group or member.pid == member.session
  holds_observer = member.pid == @observer.group or member.pid == @observer.session
  if is_leader and not holds_observer { @circles.add(member.pid) }
}

// A daemon leads neither its group nor its session. But if nobody else is in one, then whatever
// turns up in it later comes from the service.
fn Family.note_unshared_circles(edit self, everyone: [Status]) {
  // A group or a session that began outside this pid namespace shows as 0.
  var taken = Set.of([0, @observer.group, @observer.session])
  for process in everyone {
    if not @members.has(process.pid) { taken.extend([process.group, process.session]) }
  }

  for _, member in @members {
    @circles.extend([member.group, member.session].filter(circle => not taken.has(circle)))
  }
}
