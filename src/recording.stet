// Turns a series of samples into the work that was done in each step of time.
import ./counts { Counts }
import ./extras { Allowance, Kept }
import ./headcount { Headcount }
import ./ledger { Ledger }
import ./meter { Resource, Sample }
import ./proc { Identity }
import ./work { Work, exact_total }

pub type Recording {
  pub readonly steps: List<Work> = [],
  pub readonly longest_gap: Size = 0,  // the most steps between two samples
  pub readonly first: Sample,
  pub readonly latest: Sample,
  pub readonly ledger: Ledger,
  idle: Headcount,
  kept: Kept,
}
  // All that the samples counted is in the steps, once.
  claim exact_total(@steps, :cpu) == @latest.cpu - @first.cpu
  claim exact_total(@steps, :written) == @latest.written - @first.written

pub fn Recording.new(
  first: Sample,
  idle: Headcount = Headcount {},
  kept: Kept = Kept {},
) -> Recording {
  Recording { first, latest: first, ledger: Ledger.new(), idle, kept }
}

pub fn Recording.now(self) -> Size { @steps.size }

// Adds the steps up to `now`. There are several if the sample came late, and they share its work.
pub fn Recording.add(edit self, now: Int, take sample: Sample) {
  require now > @steps.size
  require sample.cpu >= @latest.cpu and sample.written >= @latest.written

  claim @now() == now and identical(@latest, sample) and identical(@first, old @first)

  // The new work goes in the new steps.
  claim every at, was in old @steps {
    @steps[at].cpu == was.cpu and @steps[at].written == was.written
  }

  was_resting = @resting()
  count = now - @steps.size
  @longest_gap = max(@longest_gap, count)
  add_shares(edit @steps, count, sample.cpu - @latest.cpu, sample.written - @latest.written)
  changed = @ledger.add(now, @latest, sample)
  @latest = sample

  resting = @resting()
  start = if resting == was_resting { changed } else { 0 }
  Allowance { resting, idle: @idle, kept: @kept }.mark(edit @steps[start..], @ledger, start)
}

// Notes what one of the latest sample's new descriptors refers to.
pub fn Recording.identify(edit self, file: Resource, identity: Identity?) {
  @ledger.identify(file, identity)
}

fn Recording.resting(self) -> Counts {
  extras.resting(Counts.of(@first), Counts.of(@latest), @departed(), @idle)
}

// What it began with, and no longer has.
fn Recording.departed(self) -> Counts { Counts.of(@first).beyond(@held_since(0)) }

// What it has now, and already had before this step.
fn Recording.held_since(self, start: Int) -> Counts {
  Counts.of(@latest).beyond(@ledger.acquired_since(start))
}

// That of the latest `count` steps, if the service was idle in them.
pub fn Recording.headcount(self, count: Size) -> Headcount {
  Headcount.of(
    @ledger.tallies.last_items(count).map(tally => tally.held),
    @held_since(@now() - count),
  )
}

// How many of the `usual` helpers and files have been replaced by new ones, from this step on.
pub fn Recording.replaced_since(self, start: Int, usual: Counts) -> Counts {
  usual.min(Counts.of(@latest)).beyond(@held_since(start))
}

// The latest `count` steps, as they'd be if the idle service had been known to have this headcount.
pub fn Recording.idle_steps(self, count: Size, idle: Headcount) -> List<Work> {
  // A chore that's still running is part of the idling too.
  resting = idle.corrected(Counts.of(@latest), departed: idle.most)
  var steps = copy @steps.last_items(count)
  Allowance { resting, idle, kept: @kept }.mark(edit steps, @ledger, @now() - steps.size)
  steps
}

// How many files were work in each step.
pub fn Recording.extra_files(self) -> List<Size> {
  allowance = Allowance { resting: @resting(), idle: @idle, kept: @kept }
  List.filled_by(@now(), at => allowance.extra(@ledger, at).files)
}

// Adds `count` steps, which share these amounts.
fn add_shares(edit steps: List<Work>, count: Size, cpu: Size, written: Size) {
  for index in 0..count {
    invariant exact_total(steps, :cpu) == exact_total(old steps, :cpu) + shared(cpu, index, count)
    invariant exact_total(steps, :written)
      == exact_total(old steps, :written) + shared(written, index, count)

    steps.push(Work { cpu: share(cpu, index, count), written: share(written, index, count) })
  }
}

// One of `count` nearly equal parts that add up to `amount`.
fn share(amount: Size, index: Size, count: Size) -> Size {
  require index < count

  claim result == shared(amount, index + 1, count) - shared(amount, index, count)

  amount / count + if index < amount % count { 1 } else { 0 }
}

// What the first `parts` of them add up to.
spec fn shared(amount: Int, parts: Int, count: Int) -> Int {
  if count <= 0 { 0 } else { amount / count * parts + min(parts, amount % count) }
}

// This compares counts, so replacing a worker with a new one is no gain. Nor is getting back up to
// `stock`, if the service began with less than that.
pub fn Recording.gain(self, stock: Counts = Counts {}) -> Counts {
  claim result.helpers == max(@helpers_gained(stock), 0)
  claim result.files == max(@files_gained(stock), 0)

  Counts.of(@latest).beyond(@held_at_first().max(stock))
}

pub spec fn Recording.has_gained_at_most(self, limit: Counts, stock: Counts) -> Bool {
  @helpers_gained(stock) <= limit.helpers and @files_gained(stock) <= limit.files
}

spec fn Recording.helpers_gained(self, stock: Counts) -> Int {
  @latest.held.count(each => each is :helper(_, _)) - max(@held_at_first().helpers, stock.helpers)
}

spec fn Recording.files_gained(self, stock: Counts) -> Int {
  @latest.held.count(each => each is :file(_, _)) - max(@held_at_first().files, stock.files)
}

// All that the service held when the recording began, but for the idle service's comings and
// goings.
pub fn Recording.held_at_first(self) -> Counts {
  claim if @idle.most == @idle.usual and @idle.replaced == Counts {} {
    result.helpers == @first.held.count(each => each is :helper(_, _))
      and result.files == @first.held.count(each => each is :file(_, _))
  }

  @idle.corrected(Counts.of(@first), @departed())
}

// What the service holds now, and didn't when the recording began.
pub fn Recording.still_held(self) -> List<Resource> { @ledger.still_held() }
