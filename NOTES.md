# Notes

## Rules that must always hold
These hold whether one job is running or two.

1. A job that finished before my cancellation never affects a verdict.
2. What also happens without a cancel is never held against one. That covers the cleanup that follows a normal job, what the idle service does anyway, and a delay that was also measured after a complete job. It also covers a heartbeat, spare helper, connection or cleanup's file that behaves as in the measured jobs.
3. No trial starts until the service has settled or has been restarted.
4. A job that's seen to work, or to announce a later stage, after the time for a prompt stop is never called prompt. Nor is its stage, if its trial counts.
5. All of my service's work is counted once, including its helpers', and nobody else's is. A helper that outlives a cancel is seen, whenever it started, if there are more than when idle.
6. When the tool ends, nothing that it started is still running, except a service that my own restart command brought back.
7. A late verdict never contradicts the stages that my job announced, except that one which reports success in about the usual time is taken to have skipped a last stage that it never announced.
8. Exit code 0 never follows a stuck job, a job that failed before its cancel, a test in which no stage stops promptly, or a run of untested stages with more than twice `--prompt` of work.
9. The second job's work is never counted as abandoned, and neither job's announcements or exit are ever taken for the other's.
10. No cancel is aimed at a stage that I didn't choose.
11. A file that's opened after a job's end is never kept, however long the cleanup holds it, provided that /proc can tell it from the one that had its descriptor.

## Other rules

### Measuring the service
- After each start or restart, one job warms the service up and isn't measured. It's retried for up to `--settle`, since it's also the sign that the service is ready.
- Idling is measured after that job, over two periods of `--idle` that agree. If they're busier than the service was before it, the tool first waits out `--settle`, in case that's a long cleanup. With `--start` it does so for any load at all.
- /proc is read every 20 ms, and times are counted in those steps. Up to 30 ms of processor, 1 KiB written and 60 ms of a helper or a file are noise, and don't make a stop late, unless the job also completes late. Nor does an idle load that's a tenth higher, with one more chore.
- A cleanup and the largest idle chore are both taken off the abandoned amounts, whether or not they happened in that trial.
- The measured jobs "showed no work at all" if idling and noise explain each of them and its cleanup. The report then says so, whatever the exit code, since the tool may be watching the wrong process.

### Helpers and files
- Any process in a group or a session that the service leads is one of its helpers, such as `tee` in `service | tee log` at a prompt. Standard input, output and error aren't counted, and nor are threads or zombies.
- A trial's gain counts from what the service had at its start, or from the least that it had before a measured job if that's more. Replacing a worker isn't a leak.
- The idle service's *usual* number of helpers, or of files, is the most that it has for over a third of each idle period. Any more are a chore. It *keeps replacing* those of them that don't last through either period, or that were replaced more than half of `--idle` after the warm-up job. What it had at a job's start is corrected toward that number, by no more than its own chores and loops explain.
- A helper is extra while there are more than at the job's start and at the end of the watch. A helper or a file is also extra if it's new and is later released, beyond as many as the idle service keeps replacing. A file that was already open is never extra.
- The number of kept files is the fewest that any measured job kept. In a trial, that many aren't abandoned work until the latest time at which a measured job released its kept ones, counted from the submission. More files than that, or files that are held for longer, count as usual.
- Kept files aren't work in the measured jobs either, when it comes to what a stage can show or how much work went untested. The baseline table still shows their time. Their time after a job's end stays part of its cleanup, and is allowed for only once.
- Among the files that a measured job holds `--prompt` after its end, a heartbeat's are taken to be those that are most like the idle service's: first in whether a new helper holds them, and then in how long they last. One that lasts for longer than `--idle` is never a heartbeat's.

### Stages
- If jobs differ in their stages, the commonest sequence is used. A stage that's shorter than `--prompt` isn't tested.
- An inferred stage is divided where two cancellations stop at the same point in it, and so is the one before the first announcement. A job isn't canceled in an inferred stage until it's seen doing that kind of work. If the idle service keeps replacing a helper, no stage is inferred as "running a helper".
- Whether a stage "does too little to tell" goes by the earliest boundary among the measured jobs. One that spent less than `--prompt` in the stage, as a cached one may, has no say in that, but its times still count for the kind of a late verdict.
- The work in a run of untested stages is the 20 ms steps that have any, so the pauses between bursts don't count. Waiting isn't work, unless an extra helper or file is held meanwhile, other than a kept one. Noise and one idle chore are allowed for once in each run, so 60 ms of a helper's time are left out. A measured job with an unusual sequence of stages counts too, in just those that it announced under the same names. The report has a "Not tested" line for each run with too much work, with what to try.

### Verdicts
- Besides the spec's three verdicts, a stage may stop late within itself or in a later stage, keep working long after the job's end, jam the service or bring it down. Those are in order, with the worst last.
- A job that announces a later stage after the time for a prompt stop is late, even with no work to see. If only that makes it late, "Went on" runs to its last announcement. Without success, it then stopped at the boundary if it announced just the very next stage, and otherwise in a later stage. A submit command that only exits late is no evidence.
- A late job that reports success ran to the end, however soon. But if stages are announced and it never announced the last, it counts only if it took about the usual time.
- If late work ends without success, the job's announcements outrank the clock. One that announces the very next stage and then stops promptly stopped at the boundary. If it works on, it stopped in a later stage or ran to the end. If submit runs to within `--prompt` of the stop, an overrun with no announcement is a stop at the boundary.
- By the clock, a late stop is within the stage if it came well before the boundary, in a later stage if it's well clear of both the boundary and the end, and otherwise at one of those two. "Well" means that it misses the measured jobs' times by more than half of `--prompt`, plus a tenth of the latest of those times. They count from the stage's announcement, or else from the submission.
- Any stage that's announced after the canceled one is a later stage, whatever its name, apart from `cleanup` and whatever follows that. The first is the very next stage, even if the job skipped one, unless the measured jobs' next stage is inferred. If its work outlasted a prompt stop, a job that announces yet another, more than `--prompt` after the first, has gone on even if no more work was seen.
- A job has announced its last stage once it has announced that name as often as the measured jobs did. A success without it took about the usual time if it lasted as long as the measured jobs' visible work, so waits at their end don't count.

### Excluded trials
- A job finished first if it reports success, and had exited or announced `stage: cleanup` by the time that the cancel command returned. One that announces that and then fails is taken to have stopped for the cancel. In an ordinary trial, a later success is excluded too, unless the job is late.
- A trial is also excluded if its cancel is refused or lands in another announced stage. So is an ordinary one whose work stops at some point during a cancel command that takes longer than `--prompt`, unless its job announces a later stage late.
- A job failed before its cancel if its submit command failed and no cancel command was started for it. Its trial is excluded, nothing is blamed, and the report says why the test is incomplete. If it announced `stage: cleanup` first, its exit is waited for as a canceled job's is. A failure once the cancel command has started can't be told from one that the cancel caused.
- A job is stuck if it hasn't got to the point of its cancel in twice the time of the longest warm-up or measured job, plus `--settle`. Its trial is excluded, and the service needs a restart. If the job after a restart takes that long too, the trials end.
- The trial just before a stuck job "jams the service". If that one was excluded or was a resubmit trial, there was none, or there's been a restart since, nothing is blamed.

### Settling, restarting and ending
- A trial is watched at least until its job would have ended. If the submit command is still running then, it's watched for up to as long again, or `--settle` if that's longer. So every trial of a service that never answers a canceled request takes that long.
- The service has settled once it has only idled for half of `--idle`, and has gained no more helpers or files than a complete job leaves. After a trial, it must also have done nothing that a trial would call work, for as long as that stage's trials are watched. It gets a usual cleanup's time and half of `--idle`, counted from when the job's commands had all exited or been stopped, or from its last work if that's later.
- Light or sparse work that goes on for `--settle` after the job would have ended is "still working long after its end".
- The service is restarted only when another trial needs it, so the last trial may leave a `--pid` service unsettled. The report says so.
- A service from `--start` gets SIGTERM, and SIGKILL 3 s later. Its standard output is discarded.
- At a signal during the trials, the tool reports what it has so far, and then ends by that signal. One that comes before them, during the measured jobs or the pairs, gives no report.

### With `--resubmit`
- The tool measures `--jobs` pairs before any cancel, and submits each second job as soon as the first ends. If a job of a pair fails or gets stuck, or the service doesn't settle after it, the tool exits with 2.
- A second job's time ends at its own `stage: cleanup`, or else at its exit. One that fails has a time too. One that never ends has none, and an excluded trial shows none.
- Each submit in a pair, and a trial's second, is stuck if it hasn't exited within the limit for a stuck job. That counts from its own submission, even if it has announced its cleanup.
- A pair is watched until the service has been quiet for as long again as the whole pair took.
- A second job is submitted after every cancel that succeeds, even in a trial that's excluded. If it gets stuck there, nothing is blamed, the service needs a restart and the test is incomplete.
- A resubmit trial "brings the service down" if the service exits at any time from the cancel until it has settled, even if the cancel command failed. In a trial of either kind, an exit after the tool has stopped a command only calls for a restart.
- Once the second submit has exited, the canceled job gets the rest of its time, and then each job gets a cleanup's. The service may have gained as much as any pair or measured job left.
- A resubmit trial gives no amounts, leftovers or stage verdict, whatever its canceled job announced. Rules 4 and 7 are about the verdicts, which come from ordinary trials.
- A resubmit trial waits for its cancel command for twice as long as a trial is watched, plus `--settle`. After that it's excluded, with no second job.

### With `--stage`
- The named stages get their trials, of either kind, in the order of their names. A name means every stage that has it, in the job's order, including both parts of one that gets divided. A name that's given again is ignored.
- The names are checked after the complete jobs and before any pairs. If no stage has one of them, the tool exits with 2. The error gives every such name, and each name that there is once.
- The tables keep the job's order and numbers. A stage that wasn't named is "not chosen" even if it's also too short.
- If a job completes while its cancel is held back from a stage that wasn't chosen, it "finished before the cancellation".
- An ordinary trial is watched for as long as those of any stage whose name comes later, so that light work which it leaves running isn't blamed on that stage.
