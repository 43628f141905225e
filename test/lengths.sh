#!/bin/sh
# The verdicts are right when the canceled jobs are faster or slower than the measured one.
set -e
. "$(dirname "$0")/common.sh"

cat > service.sh <<'END'
mkfifo go out
n=0
while read _ < go; do
  n=$((n + 1))
  rm -f canceled completed
  { sh job.sh $n && touch completed; } > out
done
END

cat > helpers.sh <<'END'
# Job 1 warms up, job 2 is measured, and the others are canceled.
n=$1
time_of() { case $n in 1) echo 0.2 ;; 2) echo $1 ;; *) echo $2 ;; esac; }
work() { sleep $(time_of $1 $2); }
work_until_canceled() { timeout $(time_of $1 $2) sh -c 'until [ -e canceled ]; do sleep 0.02; done'; }
check() { [ ! -e canceled ] || exit 1; }
END

# Takes a name, an exit code and each stage's verdict, and reads the job from standard input.
expect_verdicts() (
  echo "$1"
  mkdir -p "$1/service"
  cp service.sh "$1/service"
  cat helpers.sh - > "$1/service/job.sh"
  cd "$1"
  expect_exit "$2" --jobs 1 --trials 1 --idle 100ms --prompt 140ms --start 'cd service; exec sh service.sh' \
    --submit 'cd service; echo > go; cat out; test -e completed' --cancel 'touch service/canceled'
  shift 2
  number=0
  for verdict in "$@"; do
    number=$((number + 1))
    expect_line out "^$number .*  $verdict( \(1 of 1 trial\))?$"
  done
)

promptly='stops promptly'
boundary='stops only at the next boundary'
later='stops late, in a later stage'
end='runs to the end regardless'

expect_verdicts faster 1 "$end" "$end" <<'END'
echo stage: parse; work 0.7 0.5
echo stage: save; work 0.6 0.4
END

expect_verdicts faster-and-silent 1 "$end" <<'END'
work 1.3 0.9
END

expect_verdicts slower-before-short 1 "$boundary" "$promptly" <<'END'
echo stage: parse; work 0.7 1.15; check
echo stage: save; work_until_canceled 0.45 0.45; check
END

expect_verdicts slower-before-long 1 "$boundary" "$promptly" <<'END'
echo stage: parse; work 0.5 0.85; check
echo stage: save; work_until_canceled 0.8 0.8; check
END

expect_verdicts faster-through-images 1 "$later" "$boundary" 'too short to test' <<'END'
echo stage: parse; work 0.8 0.45
echo stage: images; work 0.45 0.45; check
echo stage: save; work 0.06 0.06
END

expect_verdicts announces-and-stops 1 "$boundary" "$promptly" <<'END'
echo stage: parse; work 0.7 0.7
echo stage: save; check; work_until_canceled 0.6 0.6; check
END

expect_verdicts stops-at-once 0 "$promptly" "$promptly" <<'END'
echo stage: parse; work_until_canceled 0.7 0.5; check
echo stage: save; work_until_canceled 0.6 0.8; check
END
