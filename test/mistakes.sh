#!/bin/sh
# A run that can't measure anything says why, and exits with 2.
set -e
. "$(dirname "$0")/support/common.sh"

expect_exit 0 --help
expect_line out usage

expect_exit 2 --submit true --cancel true
expect_line err 'give either --start or --pid'

expect_exit 2 --submit true --cancel true --start 'sleep 5' --pid 1
expect_line err 'give either --start or --pid'

expect_exit 2 --submit true --cancel true --start true --restart true
expect_line err 'goes with --pid'

for pid in 4194304 99999999; do
  expect_exit 2 --submit true --cancel true --pid $pid
  expect_line err "process $pid isn't running"
done

expect_exit 2 --submit 'sleep 5' --cancel true --start 'sleep 0.5'
expect_line err 'the service exited'

expect_exit 2 --submit 'echo no such page >&2; exit 4' --cancel true --start 'sleep 60' --settle 1s
expect_line err 'the submit command exited with 4: no such page'

expect_exit 2 --submit true --cancel true --start 'sleep 60' --prompt 2s
expect_line err 'has to wait until its job is done'
