// Keeps track of the helpers and files that a service holds, and of when it held them.
import ./counts { Counts }
import ./meter { Resource, Sample }
import ./proc { Identity }

// What the service had in one step. Those that are `released` were acquired since the ledger began,
// and have since been let go.
pub data Tally { held: Counts, released: Counts = Counts {} }

// The steps in which a descriptor was held.
pub data Tenure {
  start: Size,
  end: Size,
  is_in_new_helper: Bool,
  reopened: List<Size>,  // the steps in which it passed to another file
}

pub fn Tenure.length(self) -> Int { @end - @start }

pub fn Tenure.is_open_at(self, time: Int) -> Bool { @start < time <= @end }

pub data Interval { from: Int, to: Int }

// Whether one file was open at both ends of the interval, and in between.
pub fn Tenure.covers(self, interval: Interval) -> Bool {
  Interval { from, to } = interval
  @start < from and to <= @end and not @reopened.any(at => from <= at < to)
}

// Whether it's in a new helper and none of the others is, or the reverse.
pub fn Tenure.has_other_owner_than(self, others: [Tenure]) -> Bool {
  not others.is_empty() and others.all(other => other.is_in_new_helper != @is_in_new_helper)
}

// A key to sort by. It's how the file differs from the most similar of the others: first in its
// kind of owner, and then in its length.
pub fn Tenure.distance_from(self, others: [Tenure]) -> (Bool, Int) {
  differences = others.map(other => {
    (@is_in_new_helper != other.is_in_new_helper, (@length() - other.length()).abs())
  })

  differences.min() else (false, 0)
}

// What a descriptor last referred to, and the steps in which that changed.
data Uses { latest: Identity?, reopened: List<Size> = [] }

pub type Ledger {
  pub readonly tallies: List<Tally> = [],          // one for each step
  pub readonly released_files: List<Tenure> = [],  // those that were new
  // The step in which each resource was acquired, for those that are new and are still held.
  acquired: Map<Resource, Size> = Map(),
  uses: Map<Resource, Uses> = Map(),  // for those that have been identified
}

pub fn Ledger.new() -> Ledger { Ledger {} }

// Adds the steps between two samples, up to `now`. Returns the first step whose tally has changed.
pub fn Ledger.add(edit self, now: Int, before: Sample, after: Sample) -> Size {
  require now > @tallies.size

  changed = @release_all_but(after.held)
  for resource in after.held {
    if not before.held.has(resource) { @acquired[resource] = now - 1 }
  }

  // In any steps that a late sample skipped, it had only as many as both samples show.
  held = Counts.of(after)
  @tallies.grow_to(now - 1, Tally { held: held.min(Counts.of(before)) })
  @tallies.push(Tally { held })
  changed
}

// Returns the first step in which any of the released ones was held, or else the next step.
fn Ledger.release_all_but(edit self, held: Set<Resource>) -> Size {
  new_helpers = Set.of(@acquired.filter_map((resource, _) => {
    if resource is :helper(pid, _) { pid } else { none }
  }))

  var earliest: Size = @tallies.size
  for resource, since in @acquired {
    if held.has(resource) { continue }
    for edit tally in @tallies[since..] { tally.released.add(resource) }
    if resource is :file(pid, _) {
      @released_files.push(Tenure {
        start: since,
        end: @tallies.size,
        is_in_new_helper: new_helpers.has(pid),
        reopened: @uses.swap_remove(resource)?.reopened else [],
      })
    }

    earliest = min(earliest, since)
  }

  @acquired.retain((resource, _) => held.has(resource))
  earliest
}

// Notes what a new descriptor referred to in the latest step.
pub fn Ledger.identify(edit self, file: Resource, identity: Identity?) {
  require @tallies.size > 0

  edit known = @uses.get_or_insert(file, Uses { latest: identity })
  if known.latest != identity { known.reopened.push(@tallies.size - 1) }
  known.latest = identity
}

// What's held now, and wasn't when the ledger began.
pub fn Ledger.still_held(self) -> List<Resource> { @acquired.keys() }

// How many of those were acquired in this step or later.
pub fn Ledger.acquired_since(self, start: Int) -> Counts {
  var newer = Counts {}
  for resource, since in @acquired {
    if since >= start { newer.add(resource) }
  }

  newer
}
