8 steps on 4 simulated workers took 3s: 6 succeeded, 2 cached, 0 failed, 0 skipped

Timeline    0s                                                            3s
worker 1    ████████████████████████████████████████████████████████████████
worker 2    ··········································░█████████████████████
worker 3    ··········································░█████████████████████
worker 4    ··········································░█████████████████████
stretch     AAAAAAAAAAAAAAAAAAAAAAAAAAAAAAAAAAAAAAAAAAA
            █ busy  ▓ mostly busy  ░ mostly idle  · idle

Idle stretches, when too few steps were ready
A  At 0s, for 2s: 3.0 of 4 workers idle, until gen released 5 steps. They waited for:
    2s  gen

Where the workers' time went
  6s  50.0%  doing the steps' work
  6s  50.0%  idle, with no step ready
  0s   0.0%  idle, with a ready step not yet handed over (6 handovers)
  0s   0.0%  in steps that overran, as when a thread has to wait for a core

The longest chain is 3s of the 6s of work, which limits the speedup to 2.00x
  2s  gen
  1s  u1

With a core for each worker, and if handovers took no time
  workers  time  speedup    busy
        1    6s    1.00x  100.0%
        2    4s    1.50x   75.0%
        4    3s    2.00x   50.0%
        8    3s    2.00x   25.0%
