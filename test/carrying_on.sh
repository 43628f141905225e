#!/bin/sh
# A cancel isn't passed just because no work was seen to follow it.
set -e
. "$(dirname "$0")/common.sh"

cat > service.sh <<'END'
# The pipes stay open throughout, so a job that waits shows no work at all.
rm -f go out idle; mkfifo go out idle; exec 3<> idle 4<> go 1<> out
time_of() { if [ $n = 1 ]; then t=0.1; else t=$1; fi; }  # job 1 only warms up
work() { time_of $1; sleep $t; }
work_until_canceled() { time_of $1; timeout $t sh -c 'until [ -e canceled ]; do sleep 0.02; done; sleep 0.03'; }
wait_for_database() { time_of $1; read -t $t -u 3; }
is_canceled() { [ -e canceled ]; }
after() { :; }
. ./job.sh
n=0
while read -u 4; do
  n=$((n + 1))
  rm -f canceled
  job
  if is_canceled; then echo canceled; else echo completed; fi
  after
done
END

cat > submit.sh <<'END'
echo > go
while read line; do
  case $line in completed) exit 0 ;; canceled) exit 1 ;; *) echo "$line" ;; esac
done < out
END

# Takes a name, an exit code and any more options, and reads the job from standard input.
try_job() {
  echo "$1"
  folder=$1
  exit_code=$2
  shift 2
  mkdir "$folder"
  cp service.sh submit.sh "$folder"
  cat > "$folder/job.sh"
  expect_exit "$exit_code" --jobs 1 --trials 1 --idle 100ms --prompt 140ms "$@" \
    --start "cd $folder; exec bash service.sh" --submit "cd $folder; sh submit.sh" \
    --cancel "touch $folder/canceled"
}

# Takes a stage's number and name, and its verdict.
expect_verdict() {
  expect_line out "^$1 .*  $2 \(1 of 1 trial\)$"
}

expect_nothing_untested() {
  ! grep -q '^Not tested' out || fail "expected no 'Not tested' line"
}

try_job waits-through-two-stages 1 <<'END'
job() {
  echo stage: parse; work_until_canceled 0.6
  echo stage: query; wait_for_database 0.4
  echo stage: store; wait_for_database 0.1
}
END
expect_verdict '1 parse' 'stops late, in a later stage'
expect_verdict '2 query' 'stops only at the next boundary'

try_job waits-to-its-boundary 1 <<'END'
job() {
  echo stage: fetch; wait_for_database 0.6
  echo stage: layout; is_canceled || work_until_canceled 0.6
}
END
expect_verdict '1 fetch' 'stops only at the next boundary'
expect_verdict '2 layout' 'stops promptly'

try_job announces-in-time 0 <<'END'
job() {
  echo stage: parse; work_until_canceled 0.6
  echo stage: query; is_canceled || wait_for_database 0.6
}
END
expect_verdict '1 parse' 'stops promptly'
expect_verdict '2 query' 'does too little to tell'
expect_nothing_untested

try_job jams 1 --settle 500ms <<'END'
job() {
  echo stage: parse; work_until_canceled 0.5
  if is_canceled; then jammed=yes; return; fi
  echo stage: save; work_until_canceled 0.5
}
after() { [ -z "$jammed" ] || read -u 3; }
END
expect_verdict '1 parse' 'jams the service'
expect_line out '^2 save .*  no verdict, since every trial was excluded$'

try_job eight-short-stages 3 <<'END'
job() {
  echo stage: parse; work_until_canceled 0.6
  if is_canceled; then return; fi
  for page in 1 2 3 4 5 6 7 8; do echo stage: page $page; work 0.08; done
}
END
expect_verdict '1 parse' 'stops promptly'
expect_line out '^Not tested: stages 2 to 9,'

try_job a-few-short-stages 0 <<'END'
job() {
  echo stage: open; work 0.06
  echo stage: check; work 0.06
  echo stage: parse; work_until_canceled 0.6
  if is_canceled; then return; fi
  echo stage: close; work 0.06
}
END
expect_verdict '3 parse' 'stops promptly'
expect_nothing_untested

try_job hidden-by-cleanup 3 <<'END'
job() {
  echo stage: render; sleep 0.5
}
after() { work 1.6; }  # the cleanup
END
expect_verdict '1 render' 'does too little to tell'
expect_line out '^Not tested: stage 1,'
