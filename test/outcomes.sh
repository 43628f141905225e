#!/bin/sh
# What's reported of a cancel that leaks or crashes, and of a trial that can't count.
set -e
. "$(dirname "$0")/support/worker.sh"

try_job leaks-a-file 1 --settle 500ms <<'END'
# `render` stops at a cancel, but then leaves a file open for good.
job() { exec 6< job.sh; echo stage: render; compute_until 600; is_canceled || exec 6<&-; }
END
expect_line out '^1 render .*  stops promptly \(1 of 1 trial\), and leaves 1 open file$'

try_job crashes 1 <<'END'
# A cancel in `parse` makes the service exit. `render` stops at a cancel.
job() {
  echo stage: parse; compute_until 500
  if is_canceled; then rm go; echo failed; exit 1; fi
  echo stage: render; compute_until 1000
}
END
expect_verdict '1 parse' 'brings the service down'
expect_verdict '2 render' 'stops promptly'
expect_line out '^The service was restarted 1 time\.$'

try_job finishes-first 3 <<'END'
# Job 3, the trial's, comes from a cache and completes at once.
job() { echo stage: render; [ $n = 3 ] || compute_until 600; }
END
expect_line out '^1 render .*  excluded: the job finished before the cancellation$'

try_job first-stage-not-chosen 3 --stage render <<'END'
# Both stages compute, and stop at a cancel.
job() {
  echo stage: parse; compute_until 600
  if is_canceled; then return; fi
  echo stage: render; compute_until 1200
}
END
expect_line out '^1 parse .*  not chosen$'
expect_verdict '2 render' 'stops promptly'
expect_line out '^Not tested: stage 1,'

cancel_job='touch canceled-$SUBMIT_OUTPUT'
try_job picks-its-own-ids 0 <<'END'
# The service picks each job's id, and prints it first. It's canceled by that id alone.
is_canceled() { [ -e canceled-ticket$n ]; }
job() { echo ticket$n; echo stage: render; compute_until 600; }
END
expect_verdict '1 render' 'stops promptly'

cancel_job='touch canceled-$JOB; exit 1'
try_job cancel-fails 3 <<'END'
# `render` stops at a cancel, but the cancel command reports a failure.
job() { echo stage: render; compute_until 600; }
END
expect_line out "^1 render .*  excluded: the cancel command didn't succeed"
