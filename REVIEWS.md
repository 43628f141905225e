# Reviews

## 2027-01-09, of bc59aa2
I read the code and ran the built program, as root, on small Python services. These went as documented: `--stage` with odd names (empty, a leading dash, commas, quotes, tabs, Japanese, invalid UTF-8), with inferred and divided stages, and out of order with `--resubmit` and a cancel that crashes the service; a hang-up with `--pid`; 30,000 stages; 500 MB of output from submit; and a helper that lingers after each job. SIGTERM, HUP, QUIT, USR1 and KILL left nothing running, even a service that ignores SIGTERM and helpers in sessions of their own. I found no bug in `--stage` itself, and didn't try `--restart`.

### Bugs
Both use a changed copy of demo/renderer.py, with README.md's `--submit` and `--cancel`.

**1. Cleanup that follows every job after a delay is counted as abandoned work, and a good service fails.**
- Input: in the copy, change `threading.Thread(target=clean_up)` to `threading.Timer(8, clean_up)`. Start it with `parse=stop`, and leave the tool's options at their defaults. Every cancel stops its job at once, and every job, canceled or not, gets the same 0.3 s cleanup 8 s later.
- Right answer: "stops promptly" and exit code 0, or else a refusal to judge. SPEC.md and rule 2 say that cleanup which also follows a normal job is never counted.
- What it did, in three runs of three: `1 parse  0.12s  0.70s  0.29s … runs to the end regardless`, or much the same, then "Cancel didn't always cancel" and exit code 1, with no warning. NOTES.md says how long a cleanup is watched for, but nothing says that a later one can be blamed on a cancel.
- On a like service, delays of 3, 5 and 10 s happened to pass, and so did 8 s with `--idle 16s`. With 4 s, and a service that never answers a canceled request, the job was again said to run to the end.

**2. If the service ignores SIGCHLD, what it writes just after a helper exits isn't counted.**
- Input: in the copy, call `signal.signal(signal.SIGCHLD, signal.SIG_IGN)` at the start, and add this stage. Start it with `parse=ignore convert=ignore`, and give the tool `--stage parse --trials 1`.

      def convert(_):
          subprocess.call("head -c 5000000 /dev/zero > a; sleep 1", shell=True)
          with open("b", "wb") as copy: copy.write(bytes(5000000))

- Right answer: 10.0 MB written, for the complete job and for the trial, by rule 5. That's what it reports without the `signal` line. README.md's limit on SIGCHLD is only for helpers that last less than 20 ms.
- What it did: 5.0 MB in both, with no warning. The verdict was right.

### For the owner to decide
I saw each of these. They follow the written rules or a stated limit, but could hurt a user. The first five give exit code 0 for a cancel that does harm.

1. **A cancel that makes every later job fail passes.** With one stage, and a service that refuses all jobs after its first cancel, the report has "stops promptly (1 of 1 trial, 2 more excluded)". The service isn't restarted. A job that gets stuck is held against the cancel before it, and one that fails isn't. `--stage` makes runs with one stage common. With `--resubmit` the exit code was 3.
2. **Watching the wrong process passes.** I gave `--pid` an unrelated `sleep`, and canceled by hanging up on a service that ignores that. The only stage "does too little to tell", the baseline is all zeros, and the report ends "No abandoned work outlasted a prompt stop". The right pid gives 1. Should 0 need some stage that was seen to stop promptly?
3. **A cancel that crashes the service passes if it misses its stage.** One job in three was faster, so its cancel landed in a short last stage, and the service exited. The trial is "excluded: the job wasn't in this stage", and the only other sign is "The service didn't settle after the last trial".
4. **A real stage that's named `cleanup` hides all that follows it.** With `parse`, `cleanup`, `layout` and `save`, where only `parse` heeds a cancel, the report has that one stage. `--stage layout` says that there's no such stage.
5. **Stated limits that gave 0:** a jam by the last cancel; a job that's answered as canceled, waits 4 s and then computes for 1 s; a cancel that closes a pool of eight files and leaks one each time; and 2.5 MB sent by `sendto` after the cancel.
6. **A canceled job that skips its 1 s cleanup and computes for 1 s instead** shows 0.00s of processor. Only its open socket made it late.
7. **A cancel can reach a stage that wasn't chosen.** With `--stage parse` and a cancel command that takes 0.6 s, one in three landed in the next stage, `publish`. That matters if a stage is left out because canceling it is unsafe.
8. **Trying one good stage alone gives 3** if the others have work. That's the open question in NOTES.md.

## 2027-01-09, of c3c750b
I read the code and ran the built program, as root, where the review above hadn't: `--restart`, idle services that aren't silent, and helpers and files that don't begin and end with a job. These went as documented: `--restart` after a leak and a crash, with `--resubmit`, and with a command that restarts nothing, prints a pid that isn't running or finds the port taken; SIGTERM after three restarts, which left the last service running; an ignored SIGHUP; a 40 s job; times of 2,000,000 hours; and a page with a line that begins `stage:`. I didn't try another user, or the two bugs above again.

### Bugs
Each uses a changed copy of demo/renderer.py, with README.md's `--submit` and `--cancel` and the default options. I saw the first four at least twice each. None gives a warning.

**1. A heartbeat loop hides a helper that a cancel leaves running, and the run passes.**
- Input: in `Job.cancel`, add `threading.Thread(target=subprocess.call, args=[["sleep", "3"]]).start()`. Use `--start 'while sleep 0.5; do :; done & python3 copy.py 8123 parse=stop'`.
- Right answer: about 3 s of Helpers, a late verdict and exit code 1, by SPEC.md and rules 4 and 5, or else a refusal to judge. Without the loop it gives 2.98s and 1. The idle service never runs that second helper, and "What it can't see" has no such case.
- What it did: Helpers 0.00s, "stops promptly (3 of 3 trials)" and exit code 0. So did `sleep 0.2`. With `sleep 1` it exited with 2 and advised raising `--idle`, and `--idle 5s` then gave the same false pass.

**2. A helper that was started ahead of its job can outlive the cancel unseen, and the run passes.**
- Input: the service keeps one spare helper. Each job takes it and starts the next. A complete job kills its helper, and a canceled one leaves it to finish. Start it with `parse=stop`.

      def spawn(): return subprocess.Popen(["sh", "-c", "read x; exec sleep 3"], stdin=subprocess.PIPE)
      spare = [spawn()]

      # in Job.run, at the start:
      spare.append(spawn()); helper = spare.pop(0); helper.stdin.close()
      # before `return False`:
      threading.Thread(target=helper.wait).start()
      # before `return True`:
      helper.kill(); helper.wait()

- Right answer: over 2 s of Helpers, a late verdict and exit code 1. README.md says that Helpers is "the time for which any extra process was running", and that helpers are compared by count. `ps` showed two after the cancel, where the idle service has one. With `spare = []` it gives 2.66s and 1.
- What it did: Helpers 0.00s, even for the complete job, "stops promptly (3 of 3 trials)" and exit code 0.
- A like service that kills its helper at a cancel, and announces no stages, can't be tested. Each cancel came at 1.02s of a 1.04s job, so every trial was excluded and the exit code was 3. With no spare it stops promptly.

**3. A keep-alive connection is counted as abandoned work, and a good service fails.**
- Input: each job first opens a connection that's closed 5 s later, whether or not the job is canceled, as an HTTP client's pool does. At the start of `Job.run`, add `threading.Timer(5, open(__file__).close).start()`. A socket to another process does the same. Start it with `parse=stop layout=stop save=stop`.
- Right answer: every stage "stops promptly", and exit code 0. Each job stops at once, and the connection lasts exactly as long as a normal job's. SPEC.md and rule 2 say that cleanup which also follows a normal job is never counted. Unlike the earlier review's first bug, this cleanup was measured: the baseline shows 1.98s of Files.
- What it did: 7 of 9 trials were late, such as `1 parse  0.14s  2.32s … 2.86s  stops late, in a later stage`, with no processor time to speak of. Then "Cancel didn't always cancel" and exit code 1.

**4. If the service's main thread has exited, none of its files are seen, and a leak passes.**
- Input: run `serve_forever` in a thread, and then call `ctypes.CDLL(None).pthread_exit(0)`, as some C servers end `main`. Remove the line that leaks `sleep 600`, and start it with `parse=leak`.
- Right answer: "leaves 1 open file" and exit code 1, as when the main thread serves.
- What it did: Files 0.00s, even for the complete job, "stops promptly (3 of 3 trials)" and exit code 0. Its processor time was counted.

**5. Writes by `splice` aren't counted.**
- Input: open /dev/zero as `Z`, a pipe as `R` and `W`, and a file as `O`, once. At each cancel, a thread does `os.splice(R, O, os.splice(Z, W, 65536)); time.sleep(0.05)` 40 times. Start it with `parse=stop`.
- Right answer: 2.6 MB written over 2 s and exit code 1, by rule 5. README.md excepts only `send` and memory maps.
- What it did: 0 B, "stops promptly (3 of 3 trials)" and exit code 0, while the file grew to 7.9 MB.

### For the owner to decide
I saw each of these. They follow the written rules or a stated limit, but could hurt a user.

1. **A cancel that crashes a supervised service passes.** With `--start 'while :; do python3 copy.py 8123 parse=crash; done'`, and the crash 50 ms after the cancel is accepted, every trial "stops promptly" and the exit code is 0.
2. **A stage that only some jobs have is never mentioned.** One job in three, including a measured one, had a 1 s `layout` that ignores a cancel. The report lists only `parse`, has no "Not tested" line, and gives 0. NOTES.md leaves such stages out, though rule 9 reads as if it covered them.
3. **A restart can hide a later stage's leak.** A `--pid` service had five more files open than a fresh one, as an old process may. With `parse=crash save=leak` and `--restart`, `save` leaked a file in each of three trials, and none was reported. That's the limit under "Pools", which doesn't mention restarts.
4. **The restart command has no time limit.** One that sends SIGTERM and waits for the old service, which ignored it, was still waiting after two minutes with `--settle 3s`. SIGTERM to the tool then gave the report so far. An unattended run would hang.
5. **A service that never answers a canceled request is blamed for the tool's own connection.** It stopped at once, and closed the socket as soon as curl went. The report has "leaves 1 open file (new: socket:[…])" and exit code 1.
