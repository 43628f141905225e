import ./fake_service { usual_settings }
import ./meter { Resource, Sample }
import ./proc { Identity }

// A file was seen in the samples from one of these times to the other. From `reopened` on, its
// descriptor held another.
type Seen { first: Time, last: Time, reopened: Time = 1 }
type Time = Int where 1 <= it <= 100

// Each job ends at step 30, and its recording at 100. A prompt stop takes 10 steps.
fn kept_of(each_job: [List<Seen>]) -> Kept {
  jobs = each_job.map(files => {
    var recording = Recording.new(Sample {})
    for now in 1..=100 {
      var held = Set<Resource>()
      for n, file in files {
        if file.first <= now <= file.last { held.add(:file(50, 3 + n)) }
      }

      recording.add(now, Sample { held })
      for n, file in files {
        identity = Identity { inode: if now < file.reopened { 1 } else { 2 } }
        if held.has(:file(50, 3 + n)) { recording.identify(:file(50, 3 + n), identity) }
      }
    }

    JobFiles.of(recording, finished: 30, idle_files: [], settings: usual_settings)
  })

  Kept.of(jobs)
}

// Each job opened its files at once. They were last seen at these times, or else never closed.
fn kept_after(closings: List<List<Time>>) -> (Size, Size) {
  kept = kept_of(closings.map(times => times.map(last => Seen { first: 1, last })))
  (kept.files, kept.until)
}

// The rest of their time, until the latest closing, is left to the allowance for cleanup.
test kept_after {
  [[40]]               => (1, 30)
  [[39]]               => (0, 0)
  [[100]]              => (0, 0)
  [[60], []]           => (0, 0)
  [[60], [70]]         => (1, 40)
  [[60, 80], [60, 80]] => (2, 30)
  [[60, 60], [60, 35]] => (1, 60)
}

test "a file is kept only if it was open by a prompt stop's time before the end" {
  expect kept_of([[Seen { first: 20, last: 40 }]]).files == 1
  expect kept_of([[Seen { first: each(21, 30, 31, 40), last: each(40, 99) }]]).files == 0
}

test "nor if its descriptor passed to another file in that time" {
  expect kept_of([[Seen { first: 1, last: 60, reopened: each(20, 41) }]]).files == 1
  expect kept_of([[Seen { first: 1, last: 60, reopened: each(21, 30, 31, 40) }]]).files == 0
}

type Measured = List<List<Seen>> where 1 <= it.size <= 3

test "as many are kept as every job held on both sides of its end, and released" (jobs: Measured) {
  counts = jobs.map(files => files.count(file => {
    file.first <= 20 and 40 <= file.last < 100 and not (20 < file.reopened <= 40)
  }))

  expect kept_of(jobs).files == counts.min()
}

test "a connection is also kept in the steps that it shared with a cleanup's file" {
  kept = kept_of([[Seen { first: 1, last: 60 }, Seen { first: 41, last: 50 }]])
  for at in 0..100 {
    expect (kept.files_in(at) == 1) == (at < 30 or 40 <= at < 50)
  }
}
