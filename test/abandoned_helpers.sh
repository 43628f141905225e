#!/bin/sh
# A helper that outlives a cancel is seen among those that the service has anyway.
set -e
. "$(dirname "$0")/support/worker.sh"

late='(stops late|stops only|runs to the end)'

# Takes a row's first words, and the least and the most seconds in its Helpers column.
expect_helpers() {
  seconds=$(sed -En "s/^$1 .*B +([0-9.]+)s .*/\1/p" out)
  awk "BEGIN { exit !($2 <= $seconds && $seconds <= $3) }" || fail "expected $2 to $3 s of helpers"
}

try_job abandoned-spare 1 <<'END'
# Each job takes the spare helper and starts the next. A canceled job's helper runs on.
sleep 30 & spare=$!
end_helper() { kill $helper; wait $helper 2> /dev/null; }
job() {
  helper=$spare; sleep 30 & spare=$!
  echo stage: render; compute_until 600
  is_canceled || end_helper
}
after_reply() { if is_canceled; then wait_until 1300; end_helper; fi; }
END
expect_line out "^1 render .*  $late.* \(1 of 1 trial\)$"
expect_helpers 'complete job' 0.45 0.75
expect_helpers '1 render' 0.85 1.3

try_job abandoned-beside-a-heartbeat 1 --idle 400ms --settle 2s <<'END'
# There's a heartbeat, and a cancel leaves a helper running for 1 s.
while sleep 0.1; do :; done &
job() { echo stage: render; compute_until 600; }
after_reply() { if is_canceled; then sleep 1; fi; }
END
expect_line out "^1 render .*  $late.* \(1 of 1 trial\)$"
expect_helpers '1 render' 0.7 1.3

try_job heartbeat-and-spare 0 --idle 400ms --settle 2s <<'END'
# There's a heartbeat and a spare helper. Every job ends its helper when it stops.
while sleep 0.1; do :; done &
sleep 30 & spare=$!
end_helper() { kill $helper; wait $helper 2> /dev/null; }
job() {
  helper=$spare; sleep 30 & spare=$!
  echo stage: render; compute_until 600
  end_helper
}
END
expect_verdict '1 render' 'stops promptly'
