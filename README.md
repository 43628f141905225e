# cancelcheck
Did cancel really cancel? This Linux tool cancels test jobs at different stages, and measures through /proc the work that a service carries on doing: processor time, writes, helper processes and open files.

Build it, and try it on the demo renderer, which needs Python 3 and curl. This takes about a minute.

    stet build
    tmp/main --trials 1 \
      --start 'python3 demo/renderer.py 8123' \
      --submit 'curl -fsSN 127.0.0.1:8123/render/$JOB' \
      --cancel 'curl -fsS 127.0.0.1:8123/cancel/$JOB'

It measures the idle service and some complete jobs, cancels jobs at points in each stage, and prints:

    Baseline               Time  Processor  Written  Helpers  Files
    idle, at most         1.00s      0.00s      0 B    0.00s  0.00s
    complete job          4.04s      2.04s   2.0 MB    1.00s  4.00s
    its cleanup, at most  0.26s      0.29s      0 B    0.00s  0.00s

    Abandoned in  Canceled at  Went on  Processor  Written  Helpers  Files  Outcome
    1 parse             0.32s    0.00s      0.00s      0 B    0.00s  0.00s  stops promptly
    2 images            1.32s    0.60s      0.02s      0 B    0.66s  0.66s  stops only at the next boundary
    3 save              2.32s    1.60s      1.02s   1.3 MB    0.00s  1.66s  runs to the end regardless
    4 layout            3.32s    0.60s      0.67s      0 B    0.00s  0.66s  runs to the end regardless

    Stage      From     To  Verdict
    1 parse   0.02s  1.02s  stops promptly (1 of 1 trial)
    2 images  1.02s  2.02s  stops only at the next boundary (1 of 1 trial)
    3 save    2.02s  3.02s  runs to the end regardless (1 of 1 trial)
    4 layout  3.02s  4.02s  runs to the end regardless (1 of 1 trial)

    Cancel didn't always cancel.

Helpers and Files are the time for which any extra process was running, or any extra file or socket was open. Those that are never released are reported as left behind.

It exits with 0 if no work outlasted a prompt stop, 1 if some did or something was left behind, 2 if it couldn't measure the service, and 3 if it found nothing but couldn't test every stage.

## Testing your own service
Use a copy that has no other traffic, and run the tool as the same user or as root. Each command is run by `sh`. `--help` lists the counts and times that you can change.

- **`--submit`** submits a job and **waits for it**, and exits with 0 only if the job was completed. `$JOB` is a fresh id. If the service picks its own ids, print the id and then wait for the job.
- **`--cancel`** asks for the cancellation, without waiting for the job to stop, and exits with 0 if it was accepted. It gets `$JOB`, and the first line that submit printed as `$SUBMIT_OUTPUT`. To cancel by hanging up, use `kill -TERM -$SUBMIT_GROUP`.
- **`--start`** runs the service in the foreground, so that the tool can restart it and stop it.
- Or **`--pid`** names one that's running. **`--restart`** then restarts it, and prints the new pid as its last line. It gets the old one as `$SERVICE_PID`, and should send the new service's output to a file. Without it, the trials end if the service doesn't settle.

**Stages.** If submit prints a line such as `stage: layout` as each stage begins, those are the stages. Otherwise they're inferred as computing, writing, running a helper or waiting, and one is divided where two cancellations stop at the same point in it. A verdict speaks only for the points that were tried, so raise `--trials` for a long job with inferred stages.

**Jobs that differ in length.** When work outlasts a prompt stop and then ends, what submit says outranks the clock. These verdicts rely on the announcements continuing after a cancel.

- A job that reports success ran to the end, however soon. But if stages are announced and it never announced the last, it counts only if it took about as long as a complete job.
- One that announces the next stage and then stops promptly stopped at the boundary. If it works on, it stopped in a later stage or ran to the end. `stage: cleanup` isn't a later stage.
- If submit runs to within `--prompt` of the work's stop, a job didn't reach a stage that it never announced, and an overrun is a stop at the boundary.

Elsewhere only the clock can tell: after a hang-up, with inferred stages, between "within the stage" and a boundary that came early, and between a stop in the last stage and the end, if there's no success. There a job that's much faster or slower than the measured ones can get the wrong kind of late verdict.

**Cleanup** is what follows the submit command's exit. If the service cleans up before it replies, or submit is slow to notice the end, print `stage: cleanup` where the job itself ends.

**What it can't see.** Work that's handed to another service, such as a database. Writes by `send` or through a memory map. With `--pid`, a helper that leaves both its parent and its process group or session within 20 ms.

## What's proved
These are about the recorded numbers. Taking the samples, timing the commands and printing the report are only tested.

- A trial is excluded if its job completed by the time that the cancel command returned, or had announced `stage: cleanup` by then and went on to report success. If it completed later, it counts only if the service went on working or died, and it's never said to have stopped short of the end.
- If a cancel is followed by just what followed a complete job, or just what the idle service did, no work is counted as abandoned. The largest cleanup is always taken off the abandoned amounts, and nothing else is but idling.
- A trial that counts is called late exactly when the work outlasted `--prompt`, or the service died or stayed busy. For a job that completed after `--prompt`, that includes work that was seen to within 60 ms of it.
- If such work ends and the job reports success, it's said to run to the end, unless it finished first, its cancel was refused or missed the stage, or it never announced its last stage.
- If such work ends without success, and a later stage was announced, the job is said to stop at the boundary if that was the very next stage and it then stopped promptly, and otherwise in a later stage or at the end.
- If submit ran to within `--prompt` of the stop without success, a job is never said to run to the end without having announced the last stage, or to stop in a later one without having announced any, unless that one is inferred. Reading the announcements, and the verdicts that only the clock can give, are only tested.
- A stage's verdict is the worst among its trials that count, and it has none if they were all excluded.
- The conclusion behind exit code 1 is reached exactly when a trial that counts was late or left something behind. That behind 0 needs a trial that counts in every stage that's long enough to test.
- After a trial that left the service unsettled, the next one starts only after a successful restart. Deciding that it has settled is only tested.

## What's only tested
Finding the service's processes and counting their work once, inferring stages, and stopping whatever the tool started. The tests in src/ run whole experiments on a simulated service, and the scripts in test/ run the built program on real ones. They all ran as root, so another user's view of /proc is only simulated.
