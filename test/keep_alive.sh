#!/bin/sh
# A connection that outlasts every job isn't blamed on a cancel, unless that keeps it for longer.
set -e
. "$(dirname "$0")/support/worker.sh"

try_job closed-as-usual 0 <<'END'
# Each job opens a connection, which closes 1.1 s later, canceled or not.
job() { exec 6< job.sh; echo stage: render; compute_until 800; }
after_reply() { [ $n = 1 ] || wait_until 1100; exec 6<&-; }
END
expect_verdict '1 render' 'stops promptly'

try_job closed-late 1 <<'END'
# A complete job's connection closes after 1.1 s, and a canceled job's after 2.2 s.
job() { exec 6< job.sh; echo stage: render; compute_until 800; }
after_reply() { if is_canceled; then wait_until 2200; elif [ $n != 1 ]; then wait_until 1100; fi; exec 6<&-; }
END
expect_verdict '1 render' 'runs to the end regardless'

try_job waits-with-only-a-connection 3 <<'END'
# A connection closes 1.1 s after each job began. `query` only waits, with no other file, and stops at a cancel.
job() { exec 8< job.sh; echo stage: query; wait_unless_canceled_until 800; }
after_reply() { [ $n = 1 ] || wait_until 1100; exec 8<&-; }
END
expect_verdict '1 query' 'does too little to tell'
expect_line out '^No stage was seen to stop promptly\.$'
