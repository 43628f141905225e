# A service with one worker, whose job each case defines. It needs common.sh.
# Give a stage 0.5 s or more if it should stop promptly. In a shorter one, a cancel command that's
# held up by a busy machine returns so near the boundary that the stage does too little to tell.

cat > service.sh <<'END'
# One worker takes the jobs in order. Its pipes stay open, so a wait shows no work at all.
rm -f go idle; mkfifo idle go; exec 3<> idle 4<> go
time_of() { if [ $n = 1 ]; then t=0.16; else t=$1; fi; }  # job 1 only warms up
is_canceled() { [ -e canceled-$id ]; }
work() { time_of $1; sleep $t; }
work_until_canceled() { time_of $1; timeout $t sh -c "until [ -e canceled-$id ]; do sleep 0.02; done; sleep 0.03"; }
pause() { [ $n = 1 ] || read -t $1 -u 3; }
next_job_comes_within() { [ $n != 1 ] && read -t $1 -u 4 next; }
job() { echo stage: render; work_until_canceled 0.5; }
after_reply() { :; }
. ./job.sh
n=0
while read -u 4 id; do
  n=$((n + 1))
  exec 1<> out-$id
  job
  if is_canceled; then echo failed; else echo completed; fi
  after_reply
done
END

cat > submit.sh <<'END'
[ -p go ] && mkfifo out-$JOB || exit 1
exec 5<> out-$JOB
echo $JOB > go
while read line <&5; do
  case $line in completed) exit 0 ;; failed) exit 1 ;; *) echo "$line" ;; esac
done
END

cancel='touch canceled-$JOB'

# Takes a name, an exit code and any more options, and reads the job from standard input.
try_job() {
  echo "$1"
  folder=$1
  exit_code=$2
  shift 2
  mkdir "$folder"
  cp service.sh submit.sh "$folder"
  cat > "$folder/job.sh"
  expect_exit "$exit_code" --jobs 1 --trials 1 --idle 100ms --prompt 140ms "$@" \
    --start "cd $folder; exec bash service.sh" --submit "cd $folder; sh submit.sh" \
    --cancel "cd $folder; $cancel"
}
