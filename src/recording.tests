const service: Resource = :helper(50, 0)
const worker: Resource = :helper(51, 0)
const output: Resource = :file(50, 3)

fn holding(resources: [Resource]) -> Sample { Sample { held: Set.of(resources) } }

fn recording_of(samples: [Sample]) -> Recording {
  var recording = Recording.new(samples[0])
  for now in 1..samples.size { recording.add(now, samples[now]) }
  recording
}

test "a late sample's work is shared among its steps, and none is lost" (cpu: u32, late: u8) {
  var recording = Recording.new(Sample { cpu: 5, written: 9 })
  recording.add(Int(late) + 1, Sample { cpu: Int(cpu) + 5, written: 16 })
  expect recording.now() == Int(late) + 1 and recording.longest_gap == recording.now()
  expect work.total(recording.steps, :cpu) == cpu and work.total(recording.steps, :written) == 7
  expect recording.steps.all(each => (each.cpu - recording.steps[0].cpu).abs() <= 1)
}

test "a helper or a file counts for the steps in which it was held" {
  recording = recording_of([
    holding([service]),
    holding([service, output]),
    holding([service, output, worker]),
    holding([service, worker]),
    holding([service]),
  ])

  expect recording.steps.map(each => each.files) == [20_000, 20_000, 0, 0]
  expect recording.steps.map(each => each.helpers) == [0, 20_000, 20_000, 0]
  expect recording.gain() == Counts {}
}

test "what's never released is a gain, and isn't work" {
  recording = recording_of([holding([service]), holding([service, output, worker])])
  expect recording.steps == [Work {}]
  expect recording.gain() == Counts { helpers: 1, files: 1 }
  expect Set.of(recording.still_held()) == Set.of([output, worker])
}

test "replacing a worker is neither work nor a gain" {
  recording = recording_of([holding([service, worker]), holding([service, :helper(52, 0)])])
  expect recording.steps == [Work {}] and recording.gain() == Counts {}
}

type Holding { has_worker: Bool, has_output: Bool }
type Holdings = List<Holding> where 1 <= it.size <= 12

// Whether it was held after the step `at`, having been acquired since the start, and was then
// released.
fn counts_in(at: Size, is_held: [Bool]) -> Bool {
  is_held[at + 1] and is_held[..=at].has(false) and is_held[at + 1..].has(false)
}

test "what's acquired and released counts for just the steps between" (holdings: Holdings) {
  recording = recording_of(holdings.map(each => {
    var held: List<Resource> = [service]
    if each.has_worker { held.push(worker) }
    if each.has_output { held.push(output) }
    holding(held)
  }))

  expect recording.steps == List.filled_by(holdings.size - 1, at => Work {
    helpers: if counts_in(at, holdings.map(each => each.has_worker)) { 20_000 } else { 0 },
    files: if counts_in(at, holdings.map(each => each.has_output)) { 20_000 } else { 0 },
  })
}

type Workers = List<[Bool; 3]> where 1 <= it.size <= 12

test "a step with more helpers than there were at first or at last is work, whichever they are" (
  is_running: Workers,
) {
  recording = recording_of(is_running.map(each => {
    holding([0, 1, 2].filter(n => each[n]).map(n => Resource.helper(51 + n, 0)))
  }))

  counts = is_running.map(each => each.count(one => one))
  for at, work in recording.steps {
    is_crowded = counts[at + 1] > max(counts[0], counts[counts.size - 1])
    has_new_one = [0, 1, 2].any(n => counts_in(at, is_running.map(each => each[n])))
    expect work.helpers == if is_crowded or has_new_one { 20_000 } else { 0 }
  }
}
