# cancelcheck
Did cancel really cancel? This Linux tool cancels test jobs at different stages, and measures through /proc the work that a service carries on doing: processor time, writes, helper processes and open files.

Build it, and try it on the demo renderer, which needs Python 3 and curl. This takes just over a minute.

    stet build
    tmp/main --trials 1 \
      --start 'python3 demo/renderer.py 8123' \
      --submit 'curl -fsSN 127.0.0.1:8123/render/$JOB' \
      --cancel 'curl -fsS 127.0.0.1:8123/cancel/$JOB'

It measures the idle service and some complete jobs, cancels jobs at points in each stage, and prints:

    Baseline               Time  Processor  Written  Helpers  Files
    idle, at most         1.00s      0.00s      0 B    0.00s  0.00s
    complete job          4.04s      2.04s   2.0 MB    1.00s  4.00s
    its cleanup, at most  0.26s      0.29s      0 B    0.00s  0.00s

    Abandoned in  Canceled at  Went on  Processor  Written  Helpers  Files  Outcome
    1 parse             0.32s    0.00s      0.00s      0 B    0.00s  0.00s  stops promptly
    2 images            1.32s    0.60s      0.02s      0 B    0.66s  0.66s  stops only at the next boundary
    3 save              2.32s    1.60s      1.02s   1.3 MB    0.00s  1.66s  runs to the end regardless
    4 layout            3.32s    0.60s      0.67s      0 B    0.00s  0.66s  runs to the end regardless

    Stage      From     To  Verdict
    1 parse   0.02s  1.02s  stops promptly (1 of 1 trial)
    2 images  1.02s  2.02s  stops only at the next boundary (1 of 1 trial)
    3 save    2.02s  3.02s  runs to the end regardless (1 of 1 trial)
    4 layout  3.02s  4.02s  runs to the end regardless (1 of 1 trial)

    Cancel didn't always cancel.

Helpers and Files are the time for which any extra process was running, or any extra file or socket was open. Those that are never released are reported as left behind.

It exits with 0 if some stage stops promptly and no job was seen to outlast a prompt stop, 1 if one was, something was left behind, or a cancel jammed the service or hurt a resubmitted job, 2 if it couldn't measure the service, and 3 if it found nothing but the test is incomplete.

The test is incomplete if no stage's verdict is "stops promptly". If the measured jobs showed no work at all, the report says so, since you may be watching the wrong process.

Stages that are "too short to test", are "not chosen" or do "too little to tell" also make it incomplete if a measured job worked for more than twice `--prompt` in one run of such neighbors. The report then has a line such as "Not tested: stages 2 to 9", with what you could try. Waiting isn't work, unless an extra helper or file is held meanwhile, other than a kept connection. Runs with less work are passed over, however many there are.

If a job fails before its cancel, in a trial of either kind, that trial is excluded and nothing is blamed, since jobs can fail by chance. But an earlier cancel may have broken the service, so the test is incomplete, and the report says why.

## Choosing stages
Every stage is tried unless you name some with `--stage NAME`. Then only those get trials, of either kind, in the order in which you name them. This tries the demo's last stage and then its first:

    tmp/main --stage layout --stage parse --start ... --submit ... --cancel ...

A name is exactly what the report shows after the stage's number, such as `layout`, `'before parse'` or `'running a helper'`. It means every stage that has it, in the job's order, including both parts of one that gets divided. A name that's given again is ignored. If no stage has one of the names, the tool lists those that there are and exits with 2, before any cancel.

The tables keep the job's order and numbers, and the other stages are "not chosen". Those are untested, so **if they have much work in them the exit code is 3 at best**, even if all that you chose stop promptly.

A cancel is held back while the job's latest announcement is of a stage that you didn't choose. It can still land in one, if the job moves on during the cancel command or the stages are inferred.

## Resubmitting
A cancel can hold up the next job with no work to show for it, as when it keeps a worker locked. Add `--resubmit` to test that too.

Before any cancel, it measures `--jobs` pairs of complete jobs, where the second is submitted as soon as the first ends. The *usual time* is the longest among those second jobs and the measured jobs. If a job of a pair fails or gets stuck, or the service doesn't settle after it, the tool exits with 2. After all of the ordinary trials, each chosen stage that isn't too short gets `--trials` more, in which a second job is submitted as soon as the cancel command succeeds. The report then goes on:

    The usual time is 0.42s, the longest that a complete job took.

    Resubmitted in  Canceled at   Time  Excess  Outcome
    1 render              0.08s  0.94s   0.52s  is delayed

    Stage     The next job
    1 render  is delayed (1 of 1 trial)

    A cancel hurt the next job.

From best to worst, the second job "isn't delayed", "is delayed", "fails", "gets stuck" or "brings the service down". It's delayed if it exceeds the usual time by more than `--prompt` plus a tenth of the usual time. Any outcome but the first gives exit code 1. Otherwise the test is incomplete if one of those stages has no such trial that counts, or any job got stuck. These trials give no amounts, leftovers or stage verdicts.

Its limits:
- Only the clock decides a delay, so a job that's slow by chance can be blamed on the cancel.
- A spare worker can hide abandoned work from the second job. The demo renderer has a thread for each job, so its second jobs needn't wait.
- A first job that completes within `--prompt` of the cancel command's return may have finished first, so its trial is excluded. If submit can be slower than that to notice the end, print `stage: cleanup` there, or a job that had finished can count.

## Testing your own service
Use a copy that has no other traffic, and run the tool as the same user or as root. Each command is run by `sh`. `--help` lists the counts and times that you can change.

- **`--submit`** submits a job and **waits for it**, and exits with 0 only if the job was completed. `$JOB` is a fresh id. If the service picks its own ids, print the id and then wait for the job.
- **`--cancel`** asks for the cancellation, without waiting for the job to stop, and exits with 0 if it was accepted. It gets `$JOB`, and the first line that submit printed as `$SUBMIT_OUTPUT`. To cancel by hanging up, use `kill -TERM -$SUBMIT_GROUP`.
- **`--start`** runs the service in the foreground, so that the tool can restart it and stop it.
- Or **`--pid`** names one that's running. **`--restart`** then restarts it, and prints the new pid as its last line. It gets the old one as `$SERVICE_PID`, and should send the new service's output to a file. Without it, the trials end if the service doesn't settle.

**Stages.** If submit prints a line such as `stage: layout` as each stage begins, those are the stages. Otherwise they're inferred as computing, writing, running a helper or waiting, and one is divided where two cancellations stop at the same point in it. A job isn't canceled in an inferred stage until it's seen doing that kind of work, but a much faster or slower one may then be in another stage of the same kind. A verdict speaks only for the points that were tried, so raise `--trials` for a long job with inferred stages.

**Stages that only wait.** A job is late if it announces a later stage more than `--prompt` after the cancel command returns, even with no work to see, and even if its work stopped during a slow cancel command. If only that makes it late, "Went on" runs to its last announcement. Without success, it then stopped at the boundary if it announced just the very next stage, and otherwise in a later stage. A success is judged as below. A submit command that only exits late is no evidence. An announcement is timed when the tool hears it, so submit mustn't hold them back.

A stage's last 20 ms can hold the start of the next one's work. So a wait that's followed by writes can be said to stop promptly, where it really does too little to tell.

**Jams.** If a job gets stuck before it can be canceled, its trial is excluded, and the trial just before it "jams the service". If that one was excluded or was a resubmit trial, there was none, or there's been a restart since, nothing is blamed and the test is incomplete. A service that hangs by itself looks the same as one that a cancel jammed, and a jam by the last cancel goes unseen. A job is only found to be stuck if its stage's announcement or work never comes, so a jam also goes unseen while the trials are in a stage that submit announces by itself, one that comes before the first announcement, or an inferred wait.

**Jobs that differ in length.** A measured job that spent less than `--prompt` in a stage, as a cached one may, has no say in whether that stage "does too little to tell".

When work outlasts a prompt stop and then ends, what submit says outranks the clock. These verdicts rely on the announcements continuing after a cancel.

- A job that reports success ran to the end, however soon. But if stages are announced and it never announced the last, it counts only if it took about as long as a complete job. So if submit wrongly exits with 0 for a slow job that was canceled, that job is said to run to the end.
- Noise doesn't excuse a job that goes through its last stage and completes after `--prompt`. If its work was seen to within 60 ms of that time, it ran to the end.
- One that announces the next stage and then stops promptly stopped at the boundary. If it works on, it stopped in a later stage or ran to the end. `stage: cleanup` isn't a later stage.
- If submit runs to within `--prompt` of the work's stop, a job didn't reach a stage that it never announced, and an overrun is a stop at the boundary.

Elsewhere only the clock can tell: after a hang-up, with inferred stages, between "within the stage" and a boundary that came early, and between a stop in the last stage and the end, if there's no success. There a job that's much faster or slower than the measured ones can get the wrong kind of late verdict. So can one that runs to the end, if some measured job had ended by the time that another reached the boundary: it's said to stop at the boundary unless it's well past that, even at exactly a measured job's pace.

**Cleanup** is what follows the submit command's exit. If the service cleans up before it replies, or submit is slow to notice the end, print `stage: cleanup` where the job itself ends. But if the service replies more than `--prompt` after that, its request's own socket is kept, so a stage that only waits can ignore a cancel and still give 0. The tool takes a few milliseconds to hear of either, and cleanup that's done by then counts as part of the job.

**Heartbeats and spare helpers.** A helper counts while there are more than the idle service has, whenever it was started. So a loop such as `while sleep 1` doesn't hide one, and nor does starting it ahead of its job. But if the loop pauses between its helpers, an abandoned one isn't timed during those pauses. If the idle service has its own helper for less than a third of the time, that's a chore, and one that's abandoned for up to about twice as long can pass for it. A cleanup's file that falls in those pauses in every measured job can be missed, and then be blamed on a cancel, if both it and the loop's files are held by new helpers, or neither is. A file that was opened ahead of its job isn't timed. **A loop whose helpers each last for much longer than `--idle` may not be seen to be one, and can be blamed on a cancel,** like any chore that's that rare. Raise `--idle` for it.

**Connections.** A keep-alive connection may close a fixed time after its job began, canceled or not. So a measured job's extra file is *kept* if it was open all the way from `--prompt` before that job's end until `--prompt` after it, and was later released. The end is at `stage: cleanup`, or else at submit's exit. The tool takes the fewest that any measured job kept. In a trial, that many files aren't abandoned work until the latest time at which a measured job released its kept ones, counted from the submission. More files than that, or files that are held for longer, count as usual, and so does all other work. A file that a cleanup opens isn't kept, however long it's held, and is allowed for as cleanup. That's so even if it gets the descriptor of one that the job has just closed, unless /proc shows no difference between the two: **a file that's closed and opened again within 20 ms, on the same descriptor and in the same mode, looks as if it had stayed open.** So does a new file that also gets a deleted one's inode, or before Linux 5.14, any other on the same file system.

**A canceled job that only waits, holding such a file, looks the same** as one that has stopped. So a stage with no other sign of work "does too little to tell". After the time at which the measured jobs ended, the kept files pass as cleanup, and another file that's open beside them adds nothing to the Files time, except when a measured cleanup had one too. A connection that closes sooner than `--prompt` after a job's end isn't kept, and can be blamed on the cancel. So can one that a measured job isn't seen to release, because it outlasts `--settle` or takes the place of an earlier job's.

**Pools.** Helpers and files are compared by count, so a trial may get back up to what the service had before the measured jobs, as when it reopens a pool that an earlier cancel closed. That can hide a leak for as long as the service has less than it had then. And if every job leaks files anyway, the service is soon above that mark, so the trial that reopens the pool is blamed for it. If a complete job leaves a helper behind, one that a cancel leaves can pass for it, unless it exits while the trial is watched. If every job leaks helpers or files, a trial that begins between two of a heartbeat's helpers can be blamed too.

**Time limits.** The restart command, the first job to warm up and the measured jobs have none.

**What it can't see.** Work that's handed to another service, such as a database. Writes by `send` or through a memory map. Helpers that last less than 20 ms, if their parent ignores SIGCHLD. With `--pid`, a helper that's orphaned within 20 ms, unless it stays in a process group or a session that the service leads or has to itself. So if a script starts both the service and this tool, start the service with `setsid`. A job that waits, doing nothing visible, until well after the measured ones had ended, or for `--settle` more if submit is still running: it looks as if it has stopped, and the next trial may start. After a hang-up there's no submit left to wait for or to announce stages, so such a job can be called prompt, and its later work can fall in the next trial.

## What's proved
The proofs take the samples from /proc, and the commands' exits and announced stages, as they come. They cover how a trial is judged from those, and how the exit code follows from the trials in the report. That each trial reaches the report unchanged is only tested.

Times are counted in steps of 20 ms. A trial *counts* if it isn't excluded, and is *late* if its verdict is anything but "stops promptly" or "does too little to tell". A *chore* is the largest burst of work that the idle service was seen to do. Up to "Resubmitting" below, a trial is an ordinary one, with no second job.

**What was watched**
- A trial's timeline says what its commands were heard to do: when the cancel returned and whether it succeeded, whether and when submit succeeded, and which stages were announced, and when. No event is dropped or made up, and only an exit code of 0 is a success.
- The work is taken to have stopped as soon as all that's left could be idling, noise and a cleanup that's up to a quarter larger than the measured one.
- No processor time or write in the samples is lost or counted twice. Whether the samples have all of the service's work is only tested.
- Unless the service dies, a canceled job is watched until every measured job with the same stages would have ended, and for the measured cleanup's time after that.

**Cleanup and idling**

Cleanup is never meant to count as abandoned work, but that's proved only for the cleanup and idling that were measured. A complete job is watched until the service has been quiet for as long as the job took, plus half of `--idle`. **Cleanup that comes later than that, or a chore that's rarer than `--idle`, can fall in a trial and be blamed on its cancel.** Raise `--idle` for such a service.

- If a cancel is followed by just what was seen after a complete job, or just what the idle service was seen to do, no work is counted as abandoned.
- The largest cleanup is always taken off the abandoned amounts. Nothing else is, apart from idling and one chore, and if there's no more than those three together, nothing is counted. The chore's size is only tested, and so is the case of a chore that falls in a cleanup.
- That cleanup is no larger than one that was measured. The idle rate is no more than the measured one, with a tenth and one more chore to spare.
- Unless the service died, a trial left something behind exactly if it gained more helpers or files than the baseline allows. Getting back up to the service's usual stock isn't a gain. Measuring that stock is only tested, and so is allowing for a heartbeat or a chore in what the service began with.

**A trial's verdict**
- A trial is excluded if its job was never canceled, or finished first. That means that it reported success, and had exited or announced `stage: cleanup` by the time that the cancel command returned.
- A job that completed later is never said to have stopped short of the end. It counts only if the service went on working or died, or it announced a later stage after `--prompt`.
- Unless it's later blamed for a jam, a trial that counts is called late exactly when the work outlasted `--prompt`, a later stage was announced after that, or the service died or stayed busy. For a job that completed after `--prompt`, that includes work that was seen to within 60 ms of it.
- One that counts and isn't late "stops promptly" exactly if a stop at the boundary would have been late. That goes by the earliest boundary among the measured jobs that spent `--prompt` or more in the stage.

The next rules are about a late job that didn't finish first, and whose cancel was accepted in its stage.

- If only an announcement makes it late, "Went on" runs to the last announcement, and a slow cancel command doesn't exclude it. Without success, it's said to stop at the boundary if it announced just one more stage and the next stage isn't inferred, and otherwise in a later stage. With success, it's said to run to the end, unless it never announced its last stage and was quicker than the measured jobs.
- If late work ends and the job reports success, it's said to run to the end, unless it never announced its last stage.
- If late work ends without success, and a later stage was announced, the job is said to stop at the boundary if that was the very next stage and it then stopped promptly, and otherwise in a later stage or at the end.
- If submit ran to within `--prompt` of the stop without success, a job is never said to run to the end without having announced the last stage, or to stop in a later one without having announced any, unless that one is inferred.
- Where only the clock can tell, a late stop is at the boundary if it came when the measured jobs reached that and the stage isn't the last, within the stage if it came well before, and in a later stage if it's well clear of both the boundary and the end. NOTES.md gives the margin. Verdicts inside the margin are only tested.
- Likewise, a stop that came when the measured jobs ended is at the end, provided that its stage is the last, or they had all reached the boundary before any of them ended. With that proviso, a job that does exactly what a measured one did, as far as its boundary or its end, is said to stop there.

**Resubmitting**
- Each job's exit and announcements come from its own submit command alone. The second job's time ends at its own `stage: cleanup`, or else at its own exit.
- A pair's second job isn't submitted until the first has ended, and a pair is measured only if both succeed. The usual time is the longest among the measured jobs and the pairs' second jobs, and every resubmit trial is judged by it.
- A trial's second job is submitted only after the cancel command has succeeded, and no cancel follows it. Without `--resubmit` there's no second job.
- A trial is excluded if its first job was never canceled, finished first or wasn't in its stage. Unless the service died, it's also excluded if there was no second job, or the first completed within `--prompt` of the cancel command's return. Nothing else excludes it.
- One that counts brings the service down exactly if the service was found to have exited. Otherwise the second job is stuck if its submit never exited, fails if that didn't succeed, and is delayed exactly if it's over the margin above. So one that succeeds within the usual time is never held against a cancel, unless the service died.
- No ordinary trial comes after a resubmit trial, and the resubmit trials leave the ordinary ones' findings as they were, until a jam is blamed. A stage's outcome is the worst among its resubmit trials that count.

**Choosing stages**
- If you name stages, every trial of either kind is aimed at one of them, and the cancel command isn't started while the job's latest announcement is of any other. The cancel can still land in another, if the job moves on meanwhile or the stages are inferred.
- If any name that you give matches no stage, nothing is canceled and there's no report.

**The whole run**
- Blaming a trial for a jam changes nothing but its outcome, and an excluded trial is never blamed.
- A stage's verdict is the worst among its trials that count, and it has none if they were all excluded.
- No trial starts unless the service has just been seen to do no more than idle for half of `--idle`, with nothing done to it since. It has also gained no more helpers or files than the baseline allows, or before a resubmit trial than a pair left, unless it has had no trial since it was measured or restarted. A helper or a file that's still held counts as a gain here, and not as work.
- A trial is followed by another without a restart only if the service has also done nothing that a trial would call work, for as long as a canceled job has to be watched in the earlier one's stage.
- Unless the trials end early, each chosen stage that's long enough gets at least `--trials` trials of each kind, and the report has as many ordinary trials as were run.

**The exit code**, if there's a report and no signal
- It's 1 exactly when an ordinary trial that counts was late or left something behind, or a resubmit trial that counts is anything but "isn't delayed".
- Otherwise it's 0 if all of these hold, and 3 if not:
  - No trial or restart was cut short, and no job was found to be stuck or to have failed before its cancel.
  - At least one stage's verdict is "stops promptly".
  - At least one chosen stage is long enough to test, and each such stage has a trial that counts, of each kind with `--resubmit`.
  - No run of untested stages has more than twice `--prompt` of work.
- The work in such a run is zero exactly if idling and noise explain all of it. It includes each step that's beyond those by itself, and none that's within the idle rate.

So **0 doesn't prove that every cancel was harmless.** One trial that counts is enough for a stage, even if the others were excluded because their cancels missed the stage and crashed the service. All but one of the stages may do "too little to tell".

## What's only tested
- Reading the options, and passing them on.
- Reading /proc, finding the service's processes, counting their work once, and the time for which helpers and files were held.
- Telling a job's helpers and files from a heartbeat's, a spare, kept connections and a cleanup's files. That's tried on simulated services with drawn heartbeats, connections and cleanups, and on real ones. The proofs above take the Helpers and Files times as they come from this.
- Whether the measured jobs showed no work at all, and that a job which fails before its cancel is found to have.
- Running the commands, finding the announcements in what submit prints, and keeping the steps in time with the clock.
- Choosing a period that's really idle, working out the stages and their times, dividing them, choosing where to cancel, and seeing that a job is in an inferred stage.
- Finding each measured job's steps in a run of untested stages, and how many steps of light work count, such as a helper's.
- That a second job is submitted at once with a fresh `$JOB`, when its time starts, and the limit for a stuck one. In a resubmit trial, also canceling at the right point, noticing that the service exited, and waiting long enough for both jobs' work.
- That chosen stages are tried in the order of their names, and that no ordinary trial has to be watched for longer than the one before it.
- That the trials end by themselves, even if a cancel jams the service, and that a jam is blamed on the right trial.
- That a quiet service has no work still to come. It's tried on simulated jobs that are faster or slower, wait for a long time, clean up after a short delay, lose their client or leave a poller running. A leftover that does no more in a trial than a cleanup does can still pass, and add to the next trial's work.
- Printing the report, exiting with the code that was chosen, or with 2, or by a signal, and stopping whatever the tool started.

The tests in src/ run whole experiments on a simulated service, and the scripts in test/ run the built program on real ones. They all ran as root, so another user's view of /proc is only simulated.
