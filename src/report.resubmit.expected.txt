The usual time is 4.20s, the longest that a complete job took.

Resubmitted in  Canceled at   Time  Excess  Outcome
1 parse               0.16s  4.20s   0.00s  isn't delayed
1 parse               0.44s  4.20s   0.00s  isn't delayed
3 images              1.24s  5.04s   0.84s  is delayed
3 images              1.54s  4.74s   0.54s  isn't delayed
4 fonts               2.24s      -       -  excluded: the cancel command didn't succeed (it exited with 22)
4 fonts               2.54s      -       -  excluded: the cancel command didn't succeed (it exited with 22)
5 save                3.24s      -       -  brings the service down
5 save                3.54s      -       -  brings the service down

Stage     The next job
1 parse   isn't delayed (2 of 2 trials)
2 check   too short to test
3 images  is delayed (1 of 2 trials)
4 fonts   no outcome, since every trial was excluded
5 save    brings the service down (2 of 2 trials)

The service was restarted 3 times.
The service didn't settle after the last trial.
Cancel didn't always cancel.
