// Waits for the service to settle after a trial's job.
import ./baseline { Baseline }
import ./counts { Counts }
import ./settings { Settings }
import ./target { Trouble }
import ./watch { Lull, Rest, Watch, is_left_at }

// What settling takes in one stage's trials. `remaining` is how long a job goes on from that
// stage's start, or from that of an earlier one that's still to be tried. After two jobs, the
// service may also have gained as much as a pair left.
pub data Terms {
  remaining: Size,
  baseline: Baseline,
  settings: Settings,
  pair_gain: Counts = Counts {},
}

// How long the service takes to settle after a complete job.
fn Terms.wind_down(self) -> Int { @baseline.cleanup_steps + @settings.quiet() }

// A canceled job is watched for at least this long.
pub fn Terms.trial_length(self) -> Int { @remaining + @wind_down() }

// No ordinary trial has more `remaining` than the one before it, so a lull that's as long as this
// trial will do for the next.
pub fn Terms.rest(self) -> Rest {
  Rest {
    idle: @baseline.idle,
    quiet: @settings.quiet(),
    gain_limit: @baseline.usual_gain.max(@pair_gain),
    stock: @baseline.stock,
    lull: Lull { baseline: @baseline, steps: @trial_length() },
  }
}

// The service has only idled for half of `--idle`, and has gained no more than a complete job
// leaves, or than `pair_gain`.
pub spec fn settled_rest(baseline: Baseline, settings: Settings, pair_gain: Counts) -> Rest {
  Rest {
    idle: baseline.idle,
    quiet: settings.idle / 2,
    gain_limit: baseline.usual_gain.max(pair_gain),
    stock: baseline.stock,
  }
}

// It has done no work for the rest of a job's time, a cleanup's, and half of `--idle`.
pub spec fn Terms.is_clear(self, seen: Watch) -> Bool {
  seen.has_stopped_for(@remaining + @baseline.cleanup_steps + @settings.idle / 2, @baseline)
}

pub spec fn Terms.is_left_clear(self) -> Bool {
  last Watch.is_at(seen, _) returned true and @is_clear(seen)
}

// Returns whether the service settles, once a job that's over at `end` has had time to clean up.
pub fn settle_after(edit watch: Watch, end: Int, terms: Terms) -> Bool {
  // The lull doesn't come out of the time that the service has to stop in.
  watch.settle(terms.rest(), end + terms.wind_down(), terms.settings.patience + terms.remaining)
}

// Returns whether the service settles. `ended` is when the job's commands had all exited, if they
// have.
pub fn wind_up(edit watch: Watch, ended: Size?, terms: Terms) -> Bool {
  claim if succeeds and result {
    is_left_at(settled_rest(terms.baseline, terms.settings, terms.pair_gain))
  }

  claim if succeeds and result { terms.is_left_clear() }

  // By then a whole cleanup has had time to pass, and the quiet time too, since the commands ended.
  claim if succeeds and result {
    watch.now()
      >= (ended else old watch.now()) + terms.baseline.cleanup_steps + terms.settings.idle / 2
  }

  claim if succeeds and ended is none { Watch.stop_commands returned _ }

  if ended is none {
    // A service may never answer a canceled request, and then has work to do when its client goes.
    watch.stop_commands()
  } else if not watch.is_at(terms.rest()) {
    return false  // It has already had its time to settle.
  }

  // A slower job may only just have ended, with its cleanup still to come.
  last_sign = max(ended else watch.now(), terms.baseline.steps_to_stop(watch.recording.steps))
  settle_after(edit watch, last_sign, terms) catch Trouble.service_exited { false }
}
