# Notes

## Open questions
SPEC.md is a brief, so these are decisions that its owner may want to change.

- **How does the tool know that a job has finished?** The submit command has to wait for its job, and exit with 0 only if the job was completed.
- **Where do stages come from?** The submit command may announce them. Otherwise they're inferred from what complete jobs do.
- **What is "promptly"?** Within 200 ms of the cancel command's return, unless the user sets another time.
- **What if a canceled job skips its cleanup, and does other work of the same kind instead?** /proc can't tell the two apart. The spec says that cleanup is never counted, so up to one cleanup's worth of such work goes unreported.

## Rules that must always hold
1. A job that finished before my cancellation never affects a verdict.
2. Cleanup that also follows a normal job is never counted as abandoned work, and nor is what the idle service does anyway.
3. No trial starts until the service has settled or has been restarted.
4. A stage is never said to stop promptly if a trial that counts saw it carry on.
5. All of my service's work is counted once, including its helpers', and nobody else's is.
6. When the tool ends, nothing that it started is still running, except a service that my own restart command brought back.
