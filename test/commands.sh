#!/bin/sh
# What the commands are told, and what becomes of them and the service at a signal.
set -e
. "$(dirname "$0")/support/common.sh"

quick='--jobs 1 --trials 1 --idle 600ms'

# This client makes up its own id, and its cancel goes by what it printed.
expect_exit 0 $quick --start "exec $renderer save=stop" \
  --submit "JOB=id\$\$; echo \$JOB; $submit" --cancel "JOB=\$SUBMIT_OUTPUT; $cancel"
expect_line out '^1 save .* stops promptly \(1 of 1 trial\)$'

# The renderer takes no notice of a client that hangs up.
expect_exit 1 $quick --start "exec $renderer save=stop" \
  --submit "$submit" --cancel 'kill -TERM -$SUBMIT_GROUP'
expect_line out '^1 save .* runs to the end regardless'

expect_exit 3 $quick --start "exec $renderer save=stop" --submit "$submit" --cancel "sleep 1.2; $cancel"
expect_line out 'excluded: the job finished before the cancellation'

"$PROGRAM" --start 'setsid sleep 60 & echo $! > helper.pid; exec sleep 60' --cancel true \
  --submit 'sleep 60 & echo $! > submit.pid; wait' > out 2> err &
tool=$!
for _ in $(seq 100); do
  if [ -s helper.pid ] && [ -s submit.pid ]; then break; fi
  sleep 0.1
done

kill -TERM "$tool"
code=0
wait "$tool" || code=$?
[ "$code" = 143 ] || fail "expected the tool to end by SIGTERM, but got $code"
expect_gone "$(cat helper.pid)"
expect_gone "$(cat submit.pid)"
