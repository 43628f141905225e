#!/bin/sh
# What it takes for a test to be complete.
set -e
. "$(dirname "$0")/support/worker.sh"

incomplete='^No abandoned work was found, but the test is incomplete\.$'

try_job broken-by-a-cancel 3 --trials 2 <<'END'
# Once a job has been canceled, every later one fails.
job() {
  if [ $broken ]; then reply=failed; return; fi
  echo stage: render; compute_until 600
  if is_canceled; then broken=1; fi
}
END
expect_line out '^1 render .*  stops promptly \(1 of 1 trial, 1 more excluded\)$'
expect_line out '^1 job failed before it could be canceled\.'
expect_line out "$incomplete"

echo wrong-process
expect_exit 3 --jobs 1 --trials 1 --idle 100ms --prompt 140ms --start 'sleep 30' \
  --submit 'echo stage: render; sleep 0.6' --cancel 'kill -TERM -$SUBMIT_GROUP'
expect_verdict '1 render' 'does too little to tell'
expect_line out '^The measured jobs showed no work at all\. Check that .* the right process\.$'
expect_line out "$incomplete"

try_job one-cached-job 0 --jobs 3 <<'END'
# The second of the three measured jobs is served from a cache.
job() { echo stage: render; if [ $n = 3 ]; then compute_until 40; else compute_until 600; fi; }
END
expect_verdict '1 render' 'stops promptly'
