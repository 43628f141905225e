#!/bin/sh
# The verdicts are right when the canceled jobs are faster or slower than the measured one.
set -e
. "$(dirname "$0")/support/worker.sh"

promptly='stops promptly'
boundary='stops only at the next boundary'
later='stops late, in a later stage'
end='runs to the end regardless'

try_job faster 1 <<'END'
job() {
  echo stage: parse; work 0.7 0.5
  echo stage: save; work 0.6 0.4
  reply=completed
}
END
expect_verdict '1 parse' "$end"
expect_verdict '2 save' "$end"

try_job faster-and-silent 1 <<'END'
job() { work 1.3 0.9; reply=completed; }
END
expect_verdict '1 running a helper' "$end"

try_job slower-before-short 1 <<'END'
job() {
  echo stage: parse; work 0.7 1.15
  if is_canceled; then return; fi
  echo stage: save; work_until_canceled 0.45
}
END
expect_verdict '1 parse' "$boundary"
expect_verdict '2 save' "$promptly"

try_job slower-before-long 1 <<'END'
job() {
  echo stage: parse; work 0.5 0.85
  if is_canceled; then return; fi
  echo stage: save; work_until_canceled 0.8
}
END
expect_verdict '1 parse' "$boundary"
expect_verdict '2 save' "$promptly"

try_job faster-through-images 1 <<'END'
job() {
  echo stage: parse; work 0.8 0.45
  echo stage: images; work 0.45
  if is_canceled; then return; fi
  echo stage: save; work 0.06
}
END
expect_verdict '1 parse' "$later"
expect_verdict '2 images' "$boundary"
expect_line out '^3 save .*  too short to test$'

try_job announces-and-stops 1 <<'END'
job() {
  echo stage: parse; work 0.7
  echo stage: save; is_canceled || work_until_canceled 0.6
}
END
expect_verdict '1 parse' "$boundary"
expect_verdict '2 save' "$promptly"

try_job stops-at-once 0 <<'END'
job() {
  echo stage: parse; work_until_canceled 0.7 0.5
  if is_canceled; then return; fi
  echo stage: save; work_until_canceled 0.6 0.8
}
END
expect_verdict '1 parse' "$promptly"
expect_verdict '2 save' "$promptly"
