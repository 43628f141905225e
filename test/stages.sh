#!/bin/sh
# Choosing which stages to try, and in what order.
set -e
. "$(dirname "$0")/support/worker.sh"

incomplete='^No abandoned work was found, but the test is incomplete\.$'

expect_exit 0 --help
expect_line out '^  --stage NAME '

cat > two_stages <<'END'
# `parse` stops at a cancel, and `store` ignores one.
job() {
  echo stage: parse; work_until_canceled 0.5
  if is_canceled; then return; fi
  echo stage: store; work 0.6
}
END

try_job last-stage-alone 1 --stage store < two_stages
expect_line out '^1 parse .*  not chosen$'
expect_verdict '2 store' 'runs to the end regardless'

try_job leaves-work-untested 3 --stage parse < two_stages
expect_verdict '1 parse' 'stops promptly'
expect_line out '^Not tested: stage 2, .* Try choosing more stages with --stage\.$'
expect_line out "$incomplete"

try_job passes-over-a-wait 0 --stage render <<'END'
# `fetch` only waits, and ignores a cancel. `render` stops at one.
job() {
  echo stage: fetch; pause 0.5
  echo stage: render
  if is_canceled; then return; fi
  work_until_canceled 0.5
}
END
expect_line out '^1 fetch .*  not chosen$'
expect_verdict '2 render' 'stops promptly'

try_job misspelled 2 --stage store --stage layuot < two_stages
[ ! -s out ] || fail 'expected no report'
[ -z "$(ls misspelled | grep canceled)" ] || fail 'expected no cancel'
expect_line err 'no stage is named "layuot"\. The stages are "parse", "store"$'

try_job shared-name 1 --stage page --stage page <<'END'
# The first `page` stops at a cancel, and the second ignores one.
job() {
  echo stage: page; work_until_canceled 0.5
  if is_canceled; then return; fi
  echo stage: page; work 0.6
}
END
expect_verdict '1 page' 'stops promptly'
expect_verdict '2 page' 'runs to the end regardless'

try_job too-short 3 --stage store <<'END'
# `fetch` only waits, and `store` is over at once.
job() {
  echo stage: fetch; pause 0.5
  echo stage: store; work 0.06
}
END
expect_line out '^1 fetch .*  not chosen$'
expect_line out '^2 store .*  too short to test$'
expect_line out "$incomplete"

try_job resubmitted 0 --resubmit --stage render <<'END'
# `fetch` only waits, and ignores a cancel. `render` stops at one.
job() {
  echo stage: fetch; pause 0.32
  echo stage: render
  if is_canceled; then return; fi
  work_until_canceled 0.5
}
END
expect_line out '^1 fetch .*s  not chosen$'
expect_line out '^1 fetch +not chosen$'
expect_verdict '2 render' 'stops promptly'
expect_line out "^2 render  isn't delayed \(1 of 1 trial\)$"

try_job many-names 2 --stage layuot <<'END'
job() { seq -f 'stage: page %g' 10000; work 0.4; }
END
[ "$(grep -o '"page [0-9]*"' err | wc -l)" = 10000 ] || fail 'expected the error to give every name'

cancel_job="mkdir once && $cancel_job"
try_job last-stage-first 1 --stage store --stage parse < two_stages
expect_line out "^1 parse .*  excluded: the cancel command didn't succeed"
expect_verdict '2 store' 'runs to the end regardless'
[ "$(grep -o '^[12] [a-z]*' out | tr '\n' ,)" = '1 parse,2 store,1 parse,2 store,' ] ||
  fail "expected the tables to keep the job's order"
