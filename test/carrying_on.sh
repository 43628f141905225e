#!/bin/sh
# A cancel isn't passed just because no work was seen to follow it.
set -e
. "$(dirname "$0")/support/worker.sh"

expect_nothing_untested() {
  ! grep -q '^Not tested' out || fail "expected no 'Not tested' line"
}

try_job waits-through-two-stages 1 <<'END'
job() {
  echo stage: parse; work_until_canceled 0.6
  echo stage: query; pause 0.4
  echo stage: store; pause 0.1
}
END
expect_verdict '1 parse' 'stops late, in a later stage'
expect_verdict '2 query' 'stops only at the next boundary'

try_job waits-to-its-boundary 1 <<'END'
job() {
  echo stage: fetch; pause 0.6
  echo stage: layout; is_canceled || work_until_canceled 0.6
}
END
expect_verdict '1 fetch' 'stops only at the next boundary'
expect_verdict '2 layout' 'stops promptly'

try_job announces-in-time 0 <<'END'
job() {
  echo stage: parse; work_until_canceled 0.6
  echo stage: query; is_canceled || pause 0.6
}
END
expect_verdict '1 parse' 'stops promptly'
expect_verdict '2 query' 'does too little to tell'
expect_nothing_untested

try_job jams 1 --settle 500ms <<'END'
job() {
  echo stage: parse; work_until_canceled 0.5
  if is_canceled; then jammed=yes; return; fi
  echo stage: save; work_until_canceled 0.5
}
after_reply() { [ -z "$jammed" ] || read -u 3; }
END
expect_verdict '1 parse' 'jams the service'
expect_line out '^2 save .*  no verdict, since every trial was excluded$'

try_job eight-short-stages 3 <<'END'
job() {
  echo stage: parse; work_until_canceled 0.6
  if is_canceled; then return; fi
  for page in 1 2 3 4 5 6 7 8; do echo stage: page $page; work 0.08; done
}
END
expect_verdict '1 parse' 'stops promptly'
expect_line out '^Not tested: stages 2 to 9,'

try_job a-few-short-stages 0 <<'END'
job() {
  echo stage: open; work 0.06
  echo stage: check; work 0.06
  echo stage: parse; work_until_canceled 0.6
  if is_canceled; then return; fi
  echo stage: close; work 0.06
}
END
expect_verdict '3 parse' 'stops promptly'
expect_nothing_untested

try_job hidden-by-cleanup 3 <<'END'
job() {
  echo stage: render; sleep 0.5
}
after_reply() { if [ $n = 1 ]; then sleep 0.1; else sleep 1.6; fi; }  # the cleanup
END
expect_verdict '1 render' 'does too little to tell'
expect_line out '^Not tested: stage 1,'
