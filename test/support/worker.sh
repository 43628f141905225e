# Runs the program on service.sh, whose job each case defines.
. "$(dirname "$0")/support/common.sh"

# A case may change this.
cancel_job='touch canceled-$JOB'

# Takes a name, an exit code and any more options, and reads the job from standard input.
try_job() {
  echo "$1"
  folder=$1
  exit_code=$2
  shift 2
  mkdir "$folder"
  cp "$(dirname "$0")/support/service.sh" "$(dirname "$0")/support/submit.sh" "$folder"
  cat > "$folder/job.sh"
  expect_exit "$exit_code" --jobs 1 --trials 1 --idle 100ms --prompt 140ms "$@" \
    --start "cd $folder; exec bash service.sh" --submit "cd $folder; sh submit.sh" \
    --cancel "cd $folder; $cancel_job"
}

# Takes a stage's number and name, and the verdict of its one trial.
expect_verdict() {
  expect_line out "^$1 .*  $2 \(1 of 1 trial\)$"
}
