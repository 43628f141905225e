# The same as one_worker.sh, but the worker computes without helpers, and goes by the clock.
. "$(dirname "$0")/one_worker.sh"

cat > service.sh <<'END'
# One worker takes the jobs in order. Its pipes stay open, so a wait shows no work at all.
rm -f go idle; mkfifo idle go; exec 3<> idle 4<> go
# Times are in milliseconds since the job began. Job 1 only warms up, and takes a quarter as long.
is_before() { (( ${EPOCHREALTIME/[.,]/} < began + $1 * (n == 1 ? 250 : 1000) )); }
is_canceled() { [ -e canceled-$id ]; }
compute_until() { while is_before $1 && ! is_canceled; do :; done; }
wait_until() { while is_before $1; do read -t 0.02 -u 3; done; }
job() { echo stage: render; compute_until 600; }
after_reply() { :; }
. ./job.sh
n=0
while read -u 4 id; do
  n=$((n + 1)); began=${EPOCHREALTIME/[.,]/}; reply=completed
  exec 1<> out-$id
  job
  if is_canceled; then reply=failed; fi
  echo $reply
  after_reply
done
END
