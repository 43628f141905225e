#!/bin/sh
# What a cancel costs the job that's submitted straight after it.
set -e
. "$(dirname "$0")/support/worker.sh"

# Takes the second job's outcome. The ordinary trial always stops promptly.
expect_outcome() {
  expect_verdict '1 render' 'stops promptly'
  expect_line out "^1 render  $1 \(1 of 1 trial\)$"
}

# Takes a pattern for a line, the number of a word in it, and the time that it should be about.
expect_time() {
  awk -v word="$2" -v time="$3" "/$1/"' { found = $word + 0 }
    END { exit !(found > time - 0.06 && found < time + 0.2) }' out ||
    fail "expected a time of about ${3}s in the line like '$1'"
}

expect_last_line() {
  [ "$(tail -n 1 out)" = "$1" ] || fail "expected the last line to be '$1'"
}

try_job locked-by-cancel 1 --resubmit <<'END'
# A cancel leaves the worker locked for a while.
after_reply() { if is_canceled; then pause 0.5; fi; }
END
expect_outcome 'is delayed'
expect_time '^The usual time' 5 0.5
expect_time 'is delayed$' 4 1.0
expect_last_line 'A cancel hurt the next job.'

try_job kept-by-every-job 0 --resubmit <<'END'
# Every job keeps the worker for a while after its reply, canceled or not.
after_reply() { pause 0.4; }
END
expect_outcome "isn't delayed"
expect_time '^The usual time' 5 0.9

try_job cleans-up-before-reply 0 --resubmit <<'END'
# Every job cleans up before its reply, and says so.
job() {
  echo stage: render; work_until_canceled 0.5
  echo stage: cleanup; pause 0.35
}
END
expect_outcome "isn't delayed"
expect_time '^The usual time' 5 0.85

try_job hits-the-next-job 1 --resubmit <<'END'
# A cancel also hits a job that comes just after it.
after_reply() {
  if is_canceled && next_job_comes_within 0.2; then echo failed > out-$next; fi
}
END
expect_outcome 'fails'
expect_last_line 'A cancel hurt the next job.'

try_job loses-the-next-job 1 --resubmit --settle 500ms <<'END'
# A job that comes just after a cancel is lost.
after_reply() { is_canceled && next_job_comes_within 0.2; }
END
expect_outcome 'gets stuck'
expect_last_line 'A cancel hurt the next job.'

try_job dies-of-the-next-job 1 --resubmit <<'END'
after_reply() { if is_canceled && next_job_comes_within 0.2; then exit; fi; }
END
expect_outcome 'brings the service down'
expect_last_line 'A cancel hurt the next job.'

try_job refuses-a-pair 2 --resubmit <<'END'
# A job that comes just after any other is refused.
after_reply() {
  if next_job_comes_within 0.2; then echo failed > out-$next; fi
}
END
[ ! -s out ] || fail 'expected no report'
expect_line err 'the second job of a pair failed'

cancel_job="mkdir once && $cancel_job"
try_job refuses-the-cancel 3 --resubmit <<'END'
# The service is sound, but only the first cancel is accepted.
END
expect_verdict '1 render' 'stops promptly'
expect_line out "^1 render .*  excluded: the cancel command didn't succeed"
expect_last_line 'No abandoned work was found, but the test is incomplete.'
