#!/bin/sh
# What it takes for a test to be complete.
set -e
. "$(dirname "$0")/common.sh"
. "$(dirname "$0")/timed_worker.sh"

incomplete='^No abandoned work was found, but the test is incomplete\.$'

try_job broken-by-a-cancel 3 --trials 2 <<'END'
# Once a job has been canceled, every later one fails.
job() {
  if [ $broken ]; then reply=failed; return; fi
  echo stage: render; compute_until 600
  if is_canceled; then broken=1; fi
}
END
expect_line out '^1 render .*  stops promptly \(1 of 1 trial, 1 more excluded\)$'
expect_line out '^1 job failed before it could be canceled\.'
expect_line out "$incomplete"
