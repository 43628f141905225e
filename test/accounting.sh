#!/bin/sh
# A large service's writes are counted once, whichever helper makes them, and a neighbor's aren't.
set -e
. "$(dirname "$0")/support/common.sh"

# Each job writes 3 MB in a grandchild, 1 MB in helpers too brief to see, and 2 MB in an orphan.
cat > service.sh <<'END'
for _ in $(seq 200); do sleep 120 3< /dev/null 4< /dev/null 5< /dev/null 6< /dev/null & done
while read -r _ < requests; do
  sh -c 'sh -c "head -c 3000000 /dev/zero; sleep 0.3"; sleep 0.1'
  for _ in $(seq 100); do head -c 10000 /dev/zero; done
  (setsid sh -c 'head -c 2000000 /dev/zero; sleep 0.3' &)
  sleep 1
  echo > replies
done
END

mkfifo requests replies
timeout 120 sh -c 'while sleep 0.1; do head -c 1000000 /dev/zero; done' > /dev/null &
neighbor=$!
trap "kill $neighbor" EXIT

expect_exit 1 --start 'exec sh service.sh' --submit 'echo stage: all; echo > requests; read -r _ < replies' \
  --cancel true --jobs 3 --trials 1 --idle 600ms
expect_line out '^complete job .* 6\.0 MB'
expect_line out '^1 all .* runs to the end regardless'

# A daemon doesn't lead its group or its session, and this one's helper is an orphan from the start.
cat > daemon.sh <<'END'
while read -r _ < requests; do
  (sh -c 'head -c 2000000 /dev/zero; sleep 0.8' &)
  read -r _ < release
done
END

mkfifo release
daemon=$(setsid sh -c 'sh daemon.sh > /dev/null 2>&1 & echo $!')
trap "kill $neighbor $daemon" EXIT
expect_exit 1 --pid "$daemon" --submit 'echo stage: all; echo > requests; sleep 1; echo > release' \
  --cancel true --jobs 1 --trials 1 --idle 600ms
expect_line out '^complete job .* 2\.0 MB'
