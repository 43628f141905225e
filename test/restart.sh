#!/bin/sh
# A service that leaks or crashes is restarted, whether the tool started it or only attached to it.
set -e
. "$(dirname "$0")/support/common.sh"

quick='--jobs 1 --trials 1 --idle 600ms --settle 3s'

expect_exit 1 --submit "$submit" --cancel "$cancel" $quick --start "exec $renderer parse=leak save=stop"
expect_line out '^1 parse .* and leaves 1 helper and 1 open file \(new: sleep [0-9]+, .*/renderer.py\)'
expect_line out '^2 save .* stops promptly \(1 of 1 trial\)$'
expect_line out 'restarted 1 time'
expect_gone "$(sed -n 's/.*new: sleep \([0-9]*\).*/\1/p' out)"

restart="$renderer parse=crash save=stop > /dev/null 2>&1 & echo \$! | tee service.pid"
sh -c "$restart" > /dev/null
trap 'kill "$(cat service.pid)"' EXIT
curl --noproxy '*' -s --retry 30 --retry-delay 1 --retry-connrefused "$URL/cancel/none" > /dev/null

expect_exit 1 --submit "$submit" --cancel "$cancel" $quick --pid "$(cat service.pid)" --restart "$restart"
expect_line out '^1 parse .* brings the service down'
expect_line out '^2 save .* stops promptly \(1 of 1 trial\)$'
curl --noproxy '*' -s "$URL/cancel/none" > /dev/null || fail "the restarted service should be left running"
