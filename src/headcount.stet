// How many helpers and files the idle service has. A loop such as `while sleep 1` always has a new
// helper, so only their number can tell a job's helper from that one.
import ./counts { Counts }

pub data Headcount {
  usual: Counts = Counts {},
  most: Counts = Counts {},
  replaced: Counts = Counts {},  // how many of the usual ones it keeps replacing
}

// `counts` are those of each step in a period, and `lasting` were held all through it.
pub fn Headcount.of(counts: [Counts], lasting: Counts) -> Headcount {
  require counts.size > 0

  usual = Counts {
    helpers: usual_count(counts.map(each => each.helpers)),
    files: usual_count(counts.map(each => each.files)),
  }

  var most = Counts {}
  for each in counts { most = most.max(each) }
  Headcount { usual, most, replaced: usual.beyond(lasting) }
}

// The most that there are for over a third of the time. Any more are a chore, which is allowed for
// by its time. A longer chore would leave too little of the time for anything else to show in.
fn usual_count(counts: [Size]) -> Size {
  require counts.size > 0

  counts.sorted()[counts.size - 1 - counts.size / 3]
}

pub fn Headcount.min(self, other: Headcount) -> Headcount {
  Headcount {
    usual: @usual.min(other.usual),
    most: @most.min(other.most),
    replaced: @replaced.min(other.replaced),
  }
}

// One sample may catch a chore, or fall between two of a loop's helpers. This corrects its counts,
// `seen`, toward the usual ones. `departed` is how many of those that it saw have since gone.
pub fn Headcount.corrected(self, seen: Counts, departed: Counts) -> Counts {
  // It's lowered by no more than the idle service's chores, and raised by no more than its loops.
  claim seen.beyond(result).is_within(@most.beyond(@usual))
  claim result.beyond(seen).is_within(@replaced)

  chores = @most.beyond(@usual).min(departed)
  @usual.max(seen.beyond(chores)).min(seen.plus(@replaced))
}
