Baseline               Time  Processor   Written  Helpers  Files
idle, at most         1.00s      0.00s       0 B    0.00s  0.00s
complete job          4.10s      3.10s    1.0 MB    1.00s  0.00s
its cleanup, at most  0.10s      0.10s  100.0 kB    0.00s  0.00s
A complete job leaves up to 1 open file behind.

Abandoned in  Canceled at  Went on  Processor   Written  Helpers  Files  Outcome
1 parse             0.16s    0.00s      0.00s       0 B    0.00s  0.00s  stops promptly, and leaves 1 open file (new: /tmp/draft)
1 parse             0.44s    0.00s      0.00s       0 B    0.00s  0.00s  stops promptly, and leaves 1 open file (new: /tmp/draft)
3 images            1.24s    0.80s      0.84s       0 B    0.82s  0.00s  stops only at the next boundary
3 images            1.54s    0.50s      0.54s       0 B    0.52s  0.00s  stops only at the next boundary
4 fonts             2.24s        -          -         -        -      -  excluded: the cancel command didn't succeed (it exited with 22)
4 fonts             2.54s        -          -         -        -      -  excluded: the cancel command didn't succeed (it exited with 22)
5 save              3.24s    0.82s      0.00s  840.0 kB    0.00s  0.00s  runs to the end regardless
5 save              3.54s    0.52s      0.00s  540.0 kB    0.00s  0.00s  runs to the end regardless

Stage      From     To  Verdict
1 parse   0.02s  1.00s  stops promptly (2 of 2 trials), and leaves 1 open file
2 check   1.00s  1.10s  too short to test
3 images  1.10s  2.10s  stops only at the next boundary (2 of 2 trials)
4 fonts   2.10s  3.10s  no verdict, since every trial was excluded
5 save    3.10s  4.10s  runs to the end regardless (2 of 2 trials)

The service was restarted 2 times.
Cancel didn't always cancel.
