#!/bin/sh
# Each announced stage of a real service gets the verdict that it was built to get.
set -e
. "$(dirname "$0")/support/common.sh"

expect_exit 1 --submit "$submit" --cancel "$cancel" --jobs 2 --trials 1 --idle 1s \
  --start "echo \$\$ > service.pid; exec $renderer parse=stop images=boundary save=ignore layout=ignore"
expect_line out '^1 parse .* stops promptly \(1 of 1 trial\)$'
expect_line out '^2 images .* stops only at the next boundary \(1 of 1 trial\)$'
expect_line out '^3 save .* runs to the end regardless \(1 of 1 trial\)$'
expect_line out '^4 layout .* runs to the end regardless \(1 of 1 trial\)$'
expect_gone "$(cat service.pid)"
