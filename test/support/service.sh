# A service for bash, with one worker that takes the jobs in order. Each case's job.sh defines `job`,
# and may define `after_reply`. A job fails if it was canceled, unless it sets `reply` itself.
#
# Give a stage 0.5 s or more if it should stop promptly. In a shorter one, a cancel command that's
# held up by a busy machine returns so near the boundary that the stage does too little to tell.

# The pipes stay open, so a wait shows no work at all.
rm -f go idle; mkfifo idle go; exec 3<> idle 4<> go
is_canceled() { [ -e canceled-$id ]; }

# These work in a helper. They take the seconds for job 2, which is measured, and then any other
# time for the later jobs. Job 1 only warms up.
time_of() { case $n in 1) t=0.16 ;; 2) t=$1 ;; *) t=${2:-$1} ;; esac; }
work() { time_of "$@"; sleep $t; }
work_until_canceled() {
  time_of "$@"
  timeout $t sh -c "until [ -e canceled-$id ]; do sleep 0.02; done; sleep 0.03"
}

# These wait for some seconds, except in job 1.
pause() { [ $n = 1 ] || read -t $1 -u 3; }
next_job_comes_within() { [ $n != 1 ] && read -t $1 -u 4 next; }

# These need no helper. They take the milliseconds since the job began, or a quarter of that in job 1.
is_before() { (( ${EPOCHREALTIME/[.,]/} < began + $1 * (n == 1 ? 250 : 1000) )); }
compute_until() { while is_before $1 && ! is_canceled; do :; done; }
wait_until() { while is_before $1; do read -t 0.02 -u 3; done; }
wait_unless_canceled_until() { while is_before $1 && ! is_canceled; do read -t 0.02 -u 3; done; }

job() { echo stage: render; work_until_canceled 0.5; }
after_reply() { :; }
. ./job.sh

n=0
while read -u 4 id; do
  n=$((n + 1)); began=${EPOCHREALTIME/[.,]/}; reply=
  exec 1<> out-$id
  job
  if is_canceled; then echo ${reply:-failed}; else echo ${reply:-completed}; fi
  after_reply
done
