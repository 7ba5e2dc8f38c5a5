9 steps on 3 simulated workers took 1.1s: 1 succeeded, 7 failed, 1 skipped
Failed: t1, t2, t3, t4, t5 and 2 more

Timeline    0s                                                          1.1s
worker 1    ██████████████████████████████████████████████████████████░·····
worker 2    ████████████████████████████████████████████████████████████████
worker 3    ██████████████████████████████████████████████████████████░·····
stretch                                                               AAAAAA
            █ busy  ▓ mostly busy  ░ mostly idle  · idle

Idle stretches, when too few steps were ready
A  At 1s, for 100ms: 2.0 of 3 workers idle, until the run ended. They waited for:
    100ms  t2

Where the workers' time went
   3.1s  93.9%  doing the steps' work
  200ms   6.1%  idle, with no step ready
     0s   0.0%  idle, with a ready step not yet handed over (8 handovers)
     0s   0.0%  in steps that overran, as when a thread has to wait for a core

The longest chain is 700ms of the 3.1s of work, which limits the speedup to 4.43x
  700ms  t7

With a core for each worker, and if handovers took no time
  workers   time  speedup    busy
        1   3.1s    1.00x  100.0%
        2   1.6s    1.94x   96.9%
        3   1.1s    2.82x   93.9%
        4  800ms    3.88x   96.9%
        8  700ms    4.43x   55.4%
