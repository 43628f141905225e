import ./fake_service { usual_settings }
import ./meter { Resource, Sample }

// Each job ends at step 30, and opened its files at once. They were last seen at these times, or
// else never closed. A prompt stop takes 10 steps.
fn kept_after(closings: List<List<Int>>) -> (Size, Size) {
  recordings = closings.map(times => {
    var recording = Recording.new(Sample {})
    for now in 1..=100 {
      var held = Set<Resource>()
      for n, time in times {
        if now <= time { held.add(:file(50, 3 + n)) }
      }

      recording.add(now, Sample { held })
    }

    recording
  })

  jobs = recordings.map(recording => CompleteJob { steps: recording.steps, finished: 30 })
  kept = Kept.of(jobs, recordings, usual_settings)
  (kept.files, kept.until)
}

// The rest of their time, until the latest closing, is left to the allowance for cleanup.
test kept_after {
  [[40]]               => (1, 30)
  [[39]]               => (0, 0)
  [[100]]              => (0, 0)
  [[60], []]           => (0, 0)
  [[60], [70]]         => (1, 40)
  [[60, 80], [60, 80]] => (2, 30)
  [[60, 60], [60, 35]] => (1, 60)
}
