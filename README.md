# cancelcheck
When someone cancels a job, does your service really stop working on it? This Linux tool finds out. You give it one command that submits a job and another that cancels it. It measures the idle service and some complete jobs, and then cancels jobs in each of their stages. Through /proc, it follows the processor time, writes, helper processes and open files that remain, and it reports which stages stop promptly.

## Try it
The demo is a pretend page renderer that handles a cancel well in only one of its four stages. It needs Python 3 and curl. Run these commands in this folder, and allow just over a minute.

    stet build
    tmp/main --trials 1 \
      --start 'python3 demo/renderer.py 8123' \
      --submit 'curl -fsSN 127.0.0.1:8123/render/$JOB' \
      --cancel 'curl -fsS 127.0.0.1:8123/cancel/$JOB'

The tool logs its progress, prints a report like this one, and exits with 1. Your amounts will differ a little.

    Baseline               Time  Processor  Written  Helpers  Files
    idle, at most         1.00s      0.00s      0 B    0.00s  0.00s
    complete job          4.04s      2.04s   2.0 MB    1.00s  4.00s
    its cleanup, at most  0.26s      0.29s      0 B    0.00s  0.00s

    Abandoned in  Canceled at  Went on  Processor  Written  Helpers  Files  Outcome
    1 parse             0.32s    0.00s      0.00s      0 B    0.00s  0.00s  stops promptly
    2 images            1.32s    0.60s      0.02s      0 B    0.66s  0.66s  stops only at the next boundary
    3 save              2.32s    1.60s      1.02s   1.3 MB    0.00s  1.66s  runs to the end regardless
    4 layout            3.32s    0.60s      0.67s      0 B    0.00s  0.66s  runs to the end regardless

    Stage      From     To  Verdict
    1 parse   0.02s  1.02s  stops promptly (1 of 1 trial)
    2 images  1.02s  2.02s  stops only at the next boundary (1 of 1 trial)
    3 save    2.02s  3.02s  runs to the end regardless (1 of 1 trial)
    4 layout  3.02s  4.02s  runs to the end regardless (1 of 1 trial)

    Cancel didn't always cancel.

## Reading the report
The first table shows what the service does when nothing is canceled. The second has a row for each *trial*, which is one canceled job, with the work that was left after taking off the usual idling and cleanup. The third gives each stage the worst verdict among its trials.

Helpers and Files are the time for which any extra process was running, or any extra file or socket was open. Those that are never released are reported as left behind.

A job "stops promptly" if it stops within `--prompt` of the cancel command's return, which is 200 ms unless you change it. A job that goes on for longer is *late*. A stage "does too little to tell" if a job that ran on to the stage's end would look prompt too. A trial *counts* unless it's excluded, as it is when its job finished before the cancel.

| Exit code | Meaning |
|-|-|
| 0 | Nothing wrong was found, and the test is complete. Read "Limits" before you rely on that. |
| 1 | A trial that counts was late, left something behind, jammed the service, brought it down or hurt a resubmitted job. |
| 2 | An option was wrong, or the service couldn't be measured. |
| 3 | Nothing wrong was found, but the test is incomplete. |

The test is complete if all of these hold:
- No trial or restart was cut short, and no job got stuck or failed before its cancel.
- At least one stage stops promptly.
- Some chosen stage is long enough to test, and each such stage has a trial that counts, of each kind with `--resubmit`.
- No measured job worked for more than twice `--prompt` in one run of untested stages. Those are the ones that are "too short to test", are "not chosen" or do "too little to tell".

## Testing your own service
Use a copy of the service that has no other traffic, and run the tool as the same user or as root. Each command is run by `sh`. `--help` lists the counts and times that you can change.

- **`--submit`** has to submit a job and **wait for it**, and exit with 0 only if the job was completed. `$JOB` is a fresh id. If the service picks its own ids, print the id and then wait for the job.
- **`--cancel`** has to ask for the cancellation, without waiting for the job to stop, and exit with 0 if it was accepted. It gets `$JOB`, and the first line that submit printed as `$SUBMIT_OUTPUT`. To cancel by hanging up, use `kill -TERM -$SUBMIT_GROUP`.
- **`--start`** runs the service in the foreground, so that the tool can restart it and stop it.
- **`--pid`** names a service that's already running, in place of `--start`. If it doesn't settle after a trial, the trials end, unless you give **`--restart`**. That command gets the old pid as `$SERVICE_PID`, and has to print the new one as its last line. It should send the new service's output to a file.

### Announcing stages
Have submit print a line such as `stage: layout` as soon as each stage begins. Otherwise the tool infers the stages from what it sees, as computing, writing, running a helper or waiting.

Whatever follows the submit command's exit is cleanup, and is allowed for in every trial. If the service cleans up before it replies, or submit is slow to notice the end, print `stage: cleanup` where the job itself ends. **But if the service replies more than `--prompt` after that line, a stage that only waits can ignore a cancel and still give exit code 0.**

### Choosing stages
Every stage is tried unless you name some. For example, add `--stage layout --stage parse` to the demo's command to try its last stage and then its first. A name is exactly what the report shows after the stage's number, such as `'before parse'` or `'running a helper'`. The other stages go untested, so if they have much work in them, the exit code is 3 at best.

### Resubmitting
A cancel can hold up the next job with no work to show for it, as when it keeps a worker locked. Add `--resubmit` to test that too. The tool then measures pairs of complete jobs, one straight after the other. After the ordinary trials, it runs as many again in which a second job is submitted as soon as the cancel succeeds.

From best to worst, the second job "isn't delayed", "is delayed", "fails", "gets stuck" or "brings the service down". Any outcome but the first gives exit code 1. The *usual time* is the longest that a measured job or a pair's second job took. A job is delayed if it exceeds that by more than `--prompt` plus a tenth of the usual time.

## Limits
A *chore* here is a burst of work that the idle service does. A *heartbeat* is a loop that keeps starting helpers, such as `while sleep 1`. An extra file is *kept* if every measured job holds one from `--prompt` before its end until `--prompt` after it, and later releases it. The tool takes that for a keep-alive connection, and doesn't count it as work until the measured jobs had released theirs.

### A bad cancel can give exit code 0
Some cancels are never tried, or don't count:
- A verdict speaks only for the points that were tried, so raise `--trials` for a long job with inferred stages.
- One trial that counts is enough for a stage, even if the others were excluded because their cancels missed the stage and crashed the service.
- All but one of the stages may do "too little to tell". Runs of untested stages with little work in them are passed over, however many there are.
- A stage that only some jobs have may never be mentioned. A real stage that's named `cleanup` hides those after it.

Some harm goes unnoticed:
- A crash passes if the service runs under a supervisor that restarts it.
- A jam only shows when the next job never gets to its stage, so a jam by the last cancel goes unseen. So does one while the trials are in a stage that submit announces by itself, one before the first announcement, or an inferred wait.
- A spare worker can hide abandoned work from a resubmitted job. The demo has a thread for each job, so its second jobs needn't wait.

Some work can't be seen:
- Work that's handed to another service, such as a database, isn't counted.
- Writes by `send`, by `splice` or through a memory map aren't counted.
- If a parent ignores SIGCHLD, its helpers that last less than 20 ms aren't counted, and nor are some writes just after a helper's exit.
- No files are seen once the service's main thread has exited. A file that was opened ahead of its job isn't timed.
- With `--pid`, a helper that's orphaned within 20 ms is lost, unless it stays in a process group or a session that the service leads or has to itself. So if one script starts both the service and this tool, start the service with `setsid`.

A job that only waits can look as if it has stopped:
- A job may wait, doing nothing visible, until well after the measured ones had ended, or for `--settle` more if submit is still running. The next trial may then start. After a hang-up there's no submit left to wait for or to announce stages, so such a job can be called prompt.
- A job that waits holding only a kept file "does too little to tell", whether or not it heeds the cancel. If the service replies more than `--prompt` after `stage: cleanup`, the request's own socket is kept. A stage that only waits can then ignore a cancel and still give 0.
- A file that's closed and opened again within 20 ms, on the same descriptor and in the same mode, looks as if it had stayed open, and so can be kept. So does a new file that also gets a deleted one's inode, or before Linux 5.14, any other on the same file system.
- A stage's last 20 ms can hold the start of the next one's work. So a wait that's followed by writes can be said to stop promptly, where it really does too little to tell.

Abandoned work can pass for something usual:
- If a canceled job skips its cleanup and does other work of the same kind, up to one cleanup's worth goes unreported. A leftover that does no more in a trial than a cleanup does can pass too.
- After the time at which the measured jobs ended, the kept files pass as cleanup. Another file that's open beside them then adds nothing to the Files time, except when a measured cleanup had one too.
- If a heartbeat pauses between its helpers, an abandoned helper isn't timed during those pauses. If the idle service has its own helper for less than a third of the time, one that's abandoned for up to about twice as long can pass for that chore.
- Helpers and files are compared by count, and a trial may get back up to what the service had before the measured jobs. That can hide a leak for as long as the service has less than it had then, as when a cancel has closed a pool. In the same way, a restart can hide a later leak.
- If a complete job leaves a helper behind, one that a cancel leaves can pass for it, unless it exits while the trial is watched.

### A good cancel can be blamed
- A complete job is watched until the service has been quiet for as long as the job took, plus half of `--idle`. Cleanup that comes later than that can fall in a trial. So can a chore that's rarer than `--idle`, or a heartbeat whose helpers each last for much longer than `--idle`. Raise `--idle` for such a service.
- Cleanup that comes before both `stage: cleanup` and submit's exit counts as part of the job. So does any that's done in the few milliseconds that the tool takes to hear of either.
- A connection isn't kept if it closes sooner than `--prompt` after a job's end. Nor is it if a measured job isn't seen to release it, because it outlasts `--settle` or takes the place of an earlier job's.
- If the service never answers a canceled request, the tool's own connection can be called a leak.
- A cleanup's file can be missed if it falls in a heartbeat's pauses in every measured job, and both it and the heartbeat's files are held by new helpers, or neither is.
- If every job leaks files anyway, a trial that reopens a pool is blamed for those files. If every job leaks helpers or files, a trial that begins between two of a heartbeat's helpers can be blamed too.
- Work that an earlier cancel left unseen, such as that of a long wait or a light leftover, can fall in the next trial.
- A service that hangs by itself looks the same as one that the last cancel jammed.
- An announcement is timed when the tool hears it, so one that submit holds back can make a job late.
- If submit wrongly exits with 0 for a slow job that was canceled, that job is said to run to the end.
- Only the clock decides whether a resubmitted job is delayed, so one that's slow by chance can be blamed. If submit can take more than `--prompt` to notice a job's end, and doesn't print `stage: cleanup` there, a resubmit trial whose first job had finished can count.

### Other limits
- The restart command and the measured jobs have no time limit, and nor does the first job that warms the service up.
- A cancel can land in a stage that you didn't choose, if the job moves on during the cancel command or the stages are inferred. With inferred stages, a much faster or slower job may be canceled in another stage of the same kind.
- Sometimes only the clock can tell where a late job stopped. That's so after a hang-up, with inferred stages, between a stop within the stage and a boundary that came early, and between a stop in the last stage and the end, if there's no success. A job that's much faster or slower than the measured ones can then get the wrong kind of late verdict.
- If some measured job had ended by the time that another reached a boundary, a job that runs to the end can be said to stop at that boundary. The clock only tells them apart if it's well past that.

## What's proved
The proofs take the samples from /proc, and the commands' exits and announcements, as they come. They cover how a trial is judged from those, and how the exit code follows from the trials in the report.

**What's counted**
- No processor time or write in the samples is lost or counted twice. No exit or announcement that a trial hears is dropped or made up, and only an exit code of 0 is a success.
- If a cancel is followed by just what was measured after a complete job, or in the idle service, no work is counted as abandoned. The largest measured cleanup is always taken off the amounts, and nothing else is, apart from idling and one chore.
- The work is taken to have stopped as soon as all that's left could be idling, noise and a cleanup that's up to a quarter larger than the measured one.
- Unless the service dies, an ordinary trial is watched until every measured job with the same stages would have ended and been cleaned up after. It left something behind exactly if it gained more helpers or files than the baseline allows.

**An ordinary trial's verdict**
- A trial is excluded if its job was never canceled or finished first. A job that completed later is never said to have stopped short of the end.
- Unless it's blamed for a jam, a trial that counts is late exactly when the work outlasted `--prompt`, a later stage was announced after that, or the service died or stayed busy. For a job that completed after `--prompt`, that includes work that was seen to within 60 ms of it.
- One that counts and isn't late "stops promptly" exactly if a stop at the boundary would have been late.
- With announced stages, a late job that gets to a later stage, and stops without success, is never said to have stopped within its own. If submit saw the work out without success, the job is never said to have gone further than it announced, unless the next stage is inferred.
- Where only the clock can tell, a late job that does just what a measured one did, as far as its boundary or its end, is said to stop there. For the end, its stage has to be the last, or all of the measured jobs have to have reached the boundary before any of them ended.
- Blaming a trial for a jam changes nothing but its outcome, and an excluded trial is never blamed.

**Resubmitting**
- Each job's exit and announcements come from its own submit command alone. A trial's second job is submitted only after the cancel command has succeeded, and is never canceled. Without `--resubmit` there's no second job.
- The usual time and the second job's outcome follow the rules above. So a second job that succeeds within the usual time is never held against a cancel, unless the service died.
- A trial is excluded if its first job was never canceled, finished first or wasn't in its stage. Unless the service died, it's also excluded if there was no second job, or the first completed within `--prompt` of the cancel command's return. Nothing else excludes it.
- No ordinary trial comes after a resubmit trial, and the resubmit trials leave the ordinary ones' findings as they were, until a jam is blamed.

**The whole run**
- Every trial is aimed at a stage that you chose, and no cancel command is started while the job's latest announcement is of another. If a name that you give matches no stage, nothing is canceled.
- No trial starts unless the service has just been seen to do no more than idle for half of `--idle`. It has also gained no more helpers or files than the complete jobs allow for, unless it has had no trial since it was measured or restarted.
- A trial follows another without a restart only if the service has also done nothing that a trial would call work, for as long as the earlier one had to be watched.
- Unless the trials end early, each chosen stage that's long enough gets at least `--trials` trials of each kind, and the report has as many ordinary trials as were run.
- A stage's verdict, and its outcome for the next job, are the worst among its trials that count.
- If there's a report and no signal, the exit code is 0, 1 or 3 exactly as "Reading the report" says.

## What's only tested
- The tests cover reading the options, running the commands, finding the announcements in what submit prints, and keeping time with the clock.
- They cover reading /proc, finding all of the service's processes, counting their work once, and timing its helpers and files. That includes telling a job's helpers and files from a heartbeat's, a spare, a pool, kept connections and a cleanup's files. The proofs take the Helpers and Files times, and what the service usually has, as they come from this.
- They cover choosing a period that's really idle, the size of a chore, and a chore that falls in a cleanup.
- They cover working out the stages and their times, dividing them, trying them in the order of their names, choosing where to cancel, and seeing that a job is in an inferred stage. So too for finding a measured job's work in untested stages, and whether it showed any work at all.
- They cover the kind of a late verdict, where the clock puts a stop near a boundary or the end but not at it.
- They check that a job which fails or gets stuck is found to have, that a jam is blamed on the right trial, and that the trials end by themselves.
- They check that a quiet service has no work still to come, and that no ordinary trial has to be watched for longer than the one before it.
- They check that a second job is submitted at once with a fresh `$JOB`, when its time starts, and when it's stuck. In a resubmit trial, they also cover canceling at the right point, noticing that the service exited, and waiting for both jobs' work.
- They check that each trial reaches the report unchanged, that the report is printed, that the tool exits with the right code or signal, and that it stops whatever it started.

The tests in src/ run whole experiments on a simulated service, and the scripts in test/ run the built program on real ones. They all ran as root, so another user's view of /proc is only simulated.

## Changing it
Run `stet prove` and `stet test --scripts` to check a change. NOTES.md has the program's finer rules. To read the code, begin with `run` in src/experiment.stet, which calls calibration.stet to measure the service, and trial.stet and resubmit.stet to run each trial. verdict.stet and impact.stet judge the trials, conclusion.stet picks the exit code, and report.stet words the report.
