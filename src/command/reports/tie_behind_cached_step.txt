9 steps on 3 simulated workers took 15s: 8 succeeded, 1 cached, 0 failed, 0 skipped

Timeline    0s                                                           15s
worker 1    ████████████████████████████████████████████████████████████████
worker 2    ████████████████████████████████████████████████████████████████
worker 3    ·····················▓██████████████████████████████████████████
stretch     AAAAAAAAAAAAAAAAAAAAA
            █ busy  ▓ mostly busy  ░ mostly idle  · idle

Idle stretches, when too few steps were ready
A  At 0s, for 5s: 1.0 of 3 workers idle, until y released 6 steps. They waited for:
    5s  y

Where the workers' time went
  40s  88.9%  doing the steps' work
   5s  11.1%  idle, with no step ready
   0s   0.0%  idle, with a ready step not yet handed over (8 handovers)
   0s   0.0%  in steps that overran, as when a thread has to wait for a core

The longest chain is 10s of the 40s of work, which limits the speedup to 4.00x
  5s  x
  5s  d1

With a core for each worker, and if handovers took no time
  workers  time  speedup    busy
        1   40s    1.00x  100.0%
        2   20s    2.00x  100.0%
        3   15s    2.67x   88.9%
        4   15s    2.67x   66.7%
        8   10s    4.00x   50.0%
