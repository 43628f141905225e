#!/bin/sh
# A late announcement counts, even if the work stopped during a slow cancel command.
set -e
. "$(dirname "$0")/common.sh"
. "$(dirname "$0")/one_worker.sh"

cancel="$cancel; sleep 0.4"
try_job announces-late 1 <<'END'
# A canceled job works on during the slow cancel command, waits, and goes on to its next stage.
job() {
  echo stage: parse; work_until_canceled 0.6
  if is_canceled; then work 0.25; pause 0.5; fi
  echo stage: store; pause 0.1
}
END
expect_line out '^1 parse .*  stops only at the next boundary \(1 of 1 trial\)$'
