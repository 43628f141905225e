#!/bin/sh
# A file that a cleanup opens is allowed for as cleanup, and excuses no other file.
set -e
. "$(dirname "$0")/support/worker.sh"

try_job stops-at-the-boundary 1 <<'END'
# `query` waits with a file open, and ignores a cancel until its end. Each job's cleanup opens another file.
clean_up() { [ $n = 1 ] || { exec 7< job.sh; read -t 0.25 -u 3; exec 7<&-; }; }
job() {
  echo stage: query; exec 6< job.sh; wait_until 600; exec 6<&-
  if is_canceled; then return; fi
  echo stage: layout; compute_until 1100
}
after_reply() { clean_up; }
END
expect_verdict '1 query' 'stops only at the next boundary'
expect_verdict '2 layout' 'stops promptly'

try_job stops-at-once 0 <<'END'
# `query` waits with a file open, and stops at a cancel. Each job's cleanup opens another file.
clean_up() { [ $n = 1 ] || { exec 7< job.sh; read -t 0.25 -u 3; exec 7<&-; }; }
job() { echo stage: query; exec 6< job.sh; wait_unless_canceled_until 800; exec 6<&-; }
after_reply() { clean_up; }
END
expect_verdict '1 query' 'stops promptly'

try_job announces-its-cleanup 1 <<'END'
# `query` waits with a file open, and ignores a cancel. Each job announces its cleanup, which opens another file.
clean_up() { [ $n = 1 ] || { exec 7< job.sh; read -t 0.25 -u 3; exec 7<&-; }; }
job() {
  echo stage: query; exec 6< job.sh; wait_until 800; exec 6<&-
  echo stage: cleanup; clean_up
}
END
expect_verdict '1 query' 'runs to the end regardless'

try_job waits-beside-a-connection 1 <<'END'
# A connection closes 1.4 s after each job began. `query` waits with a second file open, and ignores a cancel.
clean_up() { [ $n = 1 ] || { exec 7< job.sh; read -t 0.25 -u 3; exec 7<&-; }; }
job() { exec 8< job.sh; echo stage: query; exec 6< job.sh; wait_until 900; exec 6<&-; }
after_reply() { clean_up; [ $n = 1 ] || wait_until 1400; exec 8<&-; }
END
expect_line out '^1 query .*  0\.[567][0-9]s  runs to the end regardless$'

try_job stops-beside-a-connection 0 <<'END'
# A connection closes 1.4 s after each job began. `render` stops at a cancel. Each job's cleanup opens another file.
clean_up() { [ $n = 1 ] || { exec 7< job.sh; read -t 0.25 -u 3; exec 7<&-; }; }
job() { exec 8< job.sh; echo stage: render; compute_until 900; }
after_reply() { clean_up; [ $n = 1 ] || wait_until 1400; exec 8<&-; }
END
expect_verdict '1 render' 'stops promptly'

try_job reuses-the-descriptor 1 <<'END'
# The cleanup's file gets the descriptor that the job has only just closed, as the lowest free one.
job() { echo stage: query; exec 6< job.sh; wait_until 800; }
after_reply() { exec 6<&- 6< submit.sh; [ $n = 1 ] || read -t 0.25 -u 3; exec 6<&-; }
END
expect_verdict '1 query' 'runs to the end regardless'
