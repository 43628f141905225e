# Reviews

## 2027-01-09, of bc59aa2
I read the code and ran the built program, as root, on small Python services. These went as documented: `--stage` with odd names (empty, a leading dash, commas, quotes, tabs, Japanese, invalid UTF-8), with inferred and divided stages, and out of order with `--resubmit` and a cancel that crashes the service; a hang-up with `--pid`; 30,000 stages; 500 MB of output from submit; and a helper that lingers after each job. SIGTERM, HUP, QUIT, USR1 and KILL left nothing running, even a service that ignores SIGTERM and helpers in sessions of their own. I found no bug in `--stage` itself, and didn't try `--restart`.

### Bugs
Both use a changed copy of demo/renderer.py, with README.md's `--submit` and `--cancel`.

**1. Cleanup that follows every job after a delay is counted as abandoned work, and a good service fails.**
- Input: in the copy, change `threading.Thread(target=clean_up)` to `threading.Timer(8, clean_up)`. Start it with `parse=stop`, and leave the tool's options at their defaults. Every cancel stops its job at once, and every job, canceled or not, gets the same 0.3 s cleanup 8 s later.
- Right answer: "stops promptly" and exit code 0, or else a refusal to judge. SPEC.md and rule 2 say that cleanup which also follows a normal job is never counted.
- What it did, in three runs of three: `1 parse  0.12s  0.70s  0.29s … runs to the end regardless`, or much the same, then "Cancel didn't always cancel" and exit code 1, with no warning. NOTES.md says how long a cleanup is watched for, but nothing says that a later one can be blamed on a cancel.
- On a like service, delays of 3, 5 and 10 s happened to pass, and so did 8 s with `--idle 16s`. With 4 s, and a service that never answers a canceled request, the job was again said to run to the end.

**2. If the service ignores SIGCHLD, what it writes just after a helper exits isn't counted.**
- Input: in the copy, call `signal.signal(signal.SIGCHLD, signal.SIG_IGN)` at the start, and add this stage. Start it with `parse=ignore convert=ignore`, and give the tool `--stage parse --trials 1`.

      def convert(_):
          subprocess.call("head -c 5000000 /dev/zero > a; sleep 1", shell=True)
          with open("b", "wb") as copy: copy.write(bytes(5000000))

- Right answer: 10.0 MB written, for the complete job and for the trial, by rule 5. That's what it reports without the `signal` line. README.md's limit on SIGCHLD is only for helpers that last less than 20 ms.
- What it did: 5.0 MB in both, with no warning. The verdict was right.

### For the owner to decide
I saw each of these. They follow the written rules or a stated limit, but could hurt a user. The first five give exit code 0 for a cancel that does harm.

1. **A cancel that makes every later job fail passes.** With one stage, and a service that refuses all jobs after its first cancel, the report has "stops promptly (1 of 1 trial, 2 more excluded)". The service isn't restarted. A job that gets stuck is held against the cancel before it, and one that fails isn't. `--stage` makes runs with one stage common. With `--resubmit` the exit code was 3.
2. **Watching the wrong process passes.** I gave `--pid` an unrelated `sleep`, and canceled by hanging up on a service that ignores that. The only stage "does too little to tell", the baseline is all zeros, and the report ends "No abandoned work outlasted a prompt stop". The right pid gives 1. Should 0 need some stage that was seen to stop promptly?
3. **A cancel that crashes the service passes if it misses its stage.** One job in three was faster, so its cancel landed in a short last stage, and the service exited. The trial is "excluded: the job wasn't in this stage", and the only other sign is "The service didn't settle after the last trial".
4. **A real stage that's named `cleanup` hides all that follows it.** With `parse`, `cleanup`, `layout` and `save`, where only `parse` heeds a cancel, the report has that one stage. `--stage layout` says that there's no such stage.
5. **Stated limits that gave 0:** a jam by the last cancel; a job that's answered as canceled, waits 4 s and then computes for 1 s; a cancel that closes a pool of eight files and leaks one each time; and 2.5 MB sent by `sendto` after the cancel.
6. **A canceled job that skips its 1 s cleanup and computes for 1 s instead** shows 0.00s of processor. Only its open socket made it late.
7. **A cancel can reach a stage that wasn't chosen.** With `--stage parse` and a cancel command that takes 0.6 s, one in three landed in the next stage, `publish`. That matters if a stage is left out because canceling it is unsafe.
8. **Trying one good stage alone gives 3** if the others have work. That's the open question in NOTES.md.
