10 steps on 5 simulated workers took 11s: 10 succeeded, 0 failed, 0 skipped

Timeline    0s                                                           11s
worker 1    ████████████████████████████████████████████████████████████████
worker 2    ████████████████████████████████████████████████████████████████
worker 3    ·····░··························································
worker 4    ·····░··························································
worker 5    ·····░··························································
stretch     AAAAAABBBBBBBBBBBBBBBBBBBBBBBBBBBBBBBBBBBBBBBBBBBBBBBBBBBBBBBBBB
            █ busy  ▓ mostly busy  ░ mostly idle  · idle

Idle stretches, when too few steps were ready
A  At 0s, for 1s: 3.0 of 5 workers idle, until y released 6 steps. They waited for:
    1s  y
B  At 1.02s, for 9.98s: 3.0 of 5 workers idle, until the run ended. They waited for:
    9.98s  b1

Where the workers' time went
  22s  40.1%  doing the steps' work
  33s  59.9%  idle, with no step ready
   0s   0.0%  idle, with a ready step not yet handed over (10 handovers)
   0s   0.0%  in steps that overran, as when a thread has to wait for a core

The longest chain is 11s of the 22s of work, which limits the speedup to 2.00x
   1s  x
  10s  b1

With a core for each worker, and if handovers took no time
  workers  time  speedup    busy
        1   22s    1.00x  100.0%
        2   11s    2.00x  100.0%
        4   11s    2.00x   50.1%
        5   11s    2.00x   40.1%
        8   11s    2.00x   25.1%
       16   11s    2.00x   12.5%
