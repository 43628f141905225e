#!/bin/sh
# Runs the built program, $PROGRAM, on a real process.
set -e

"$PROGRAM" --pid $$ | grep -q 'bytes written'
