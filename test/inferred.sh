#!/bin/sh
# With no announcements, the stages come from /proc.
set -e
. "$(dirname "$0")/support/common.sh"

expect_exit 1 --submit "$submit > /dev/null" --cancel "$cancel" --jobs 1 --trials 1 --idle 1s \
  --start "exec $renderer images=boundary save=stop"
expect_line out '^1 running a helper .* stops only at the next boundary'
expect_line out '^2 writing .* stops promptly'
