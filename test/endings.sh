#!/bin/sh
# However the tool ends, nothing that it started is still running, and nothing else is stopped.
set -e
. "$(dirname "$0")/support/common.sh"

quick='--jobs 1 --trials 2 --idle 200ms --settle 1s'

# The service and each command start a helper in a session of its own, and note both pids.
spawn='setsid sleep 60 > /dev/null 2>&1 & echo $! $$ >> pids'
service="$spawn; exec sleep 60"
job="$spawn; echo stage: wait; sleep 0.8"

# Checks that at least this many processes were noted, and that they've all gone.
expect_all_gone() {
  [ "$(wc -w < pids)" -ge "$1" ] || fail "expected at least $1 pids, but got: $(cat pids)"
  for pid in $(cat pids); do expect_gone "$pid"; done
  rm pids
}

# Takes a signal, an exit code and the options, and sends the signal once the file ready is there.
expect_end_by() {
  signal=$1
  expected_code=$2
  shift 2
  rm -f ready
  env --default-signal "$PROGRAM" $quick "$@" > out 2> err &
  tool=$!
  for _ in $(seq 300); do
    if [ -e ready ]; then break; fi
    sleep 0.1
  done

  kill "-$signal" "$tool"
  code=0
  wait "$tool" || code=$?
  [ "$code" = "$expected_code" ] || fail "expected exit code $expected_code, but got $code"
}

echo 'a cancel command that never returns'
expect_exit 3 $quick --start "$service" --submit "$job" --cancel "$spawn; sleep 60"
expect_all_gone 14

echo "a run that can't measure a service that ignores SIGTERM"
expect_exit 2 $quick --submit "$spawn; exit 4" --cancel true \
  --start "trap 'touch termed' TERM; $spawn; for _ in \$(seq 60); do sleep 1; done"
[ -e termed ] || fail 'the service should get SIGTERM first'
expect_all_gone 4

# The first cancel returns, and the second is still running when the signal comes.
second_hangs="$spawn; if [ -e canceled ]; then rm canceled; touch ready; sleep 60; fi; touch canceled"
for ending in INT:130 HUP:129 TERM:143; do
  echo "SIG${ending%:*} during the trials"
  expect_end_by "${ending%:*}" "${ending#*:}" --start "$service" --submit "$job" --cancel "$second_hangs"
  expect_line out '^1 wait .* excluded: the job completed with no more work'
  expect_line out '^The trials ended early: interrupted\.$'
  expect_all_gone 14
done

# Job 8 is the first resubmit trial's second. Both it and the canceled job are still running.
second_job_hangs="case \$JOB in *-8) $spawn; touch ready; sleep 60 ;; esac; $job"
echo 'a signal while two jobs are running'
expect_end_by TERM 143 --resubmit --start "$service" --submit "$second_job_hangs" --cancel true
expect_line out '^Resubmitted in'
expect_line out '^The trials ended early: interrupted\.$'
expect_all_gone 18

echo 'a pair whose first job gets stuck in its cleanup'
pair_hangs="case \$JOB in *-3) $job; echo stage: cleanup; sleep 60 ;; esac; $job"
expect_exit 2 $quick --resubmit --start "$service" --submit "$pair_hangs" --cancel true
expect_line err 'the first job of a pair got stuck'
expect_all_gone 8

echo 'SIGKILL, which gives the tool no time to stop anything itself'
expect_end_by KILL 137 --start "$service" --submit "$spawn; touch ready; sleep 60" --cancel true
sleep 2
expect_all_gone 4

echo 'a signal during the restart of a service that the tool only attached to'
mkfifo leaks
setsid sh -c 'while read -r _ < leaks; do sleep 20 & done' > /dev/null 2>&1 &
attached=$!
trap 'kill -TERM "-$attached"' EXIT
expect_end_by TERM 143 --pid "$attached" --submit "$job" --cancel 'echo > leaks' \
  --restart "$spawn; touch ready; sleep 60"
expect_all_gone 8
kill -0 "$attached" || fail 'a service from --pid should be left running'
