#!/bin/sh
# What a trial can still show when its cancel command is slow.
set -e
. "$(dirname "$0")/support/worker.sh"

cancel_job='touch canceled-$JOB; sleep 0.2'
try_job returns-near-the-boundary 3 <<'END'
# The job stops at once, but one that ran on to its boundary would have looked prompt too.
job() { echo stage: render; work_until_canceled 0.3; }
END
expect_verdict '1 render' 'does too little to tell'
expect_line out '^No stage was seen to stop promptly\.$'

# A late announcement counts, even if the work stopped during the cancel command.
cancel_job='touch canceled-$JOB; sleep 0.4'
try_job announces-late 1 <<'END'
# A canceled job works on during the slow cancel command, waits, and goes on to its next stage.
job() {
  echo stage: parse; work_until_canceled 0.6
  if is_canceled; then work 0.25; pause 0.5; fi
  echo stage: store; pause 0.1
}
END
expect_verdict '1 parse' 'stops only at the next boundary'
