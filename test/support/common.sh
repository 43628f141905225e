# Helpers for the scripts in test/, which run the built program, $PROGRAM, in an empty folder.

renderer="python3 $(dirname "$0")/../demo/renderer.py $PORT"
submit='curl --noproxy "*" -fsSN "$URL/render/$JOB"'
cancel='curl --noproxy "*" -fsS "$URL/cancel/$JOB"'
export URL="http://127.0.0.1:$PORT"

# Runs the program, saves what it prints in the files out and err, and checks its exit code.
expect_exit() {
  expected_code=$1
  shift
  code=0
  "$PROGRAM" "$@" > out 2> err || code=$?
  [ "$code" = "$expected_code" ] || fail "expected exit code $expected_code, but got $code"
}

# Checks that a line of a file matches an extended regular expression.
expect_line() {
  grep -qE -- "$2" "$1" || fail "expected a line like '$2' in $1"
}

# Checks that a process has gone, or at least is a zombie.
expect_gone() {
  ! grep -qs '^State:.[^Z]' "/proc/$1/status" || fail "process $1 is still running"
}

fail() {
  echo "$1"
  cat out err
  exit 1
}
