13 steps on 2 simulated workers took 3s: 3 succeeded, 10 cached, 0 failed, 0 skipped

Timeline    0s                                                            3s
worker 1    ████████████████████████████████████████████████████████████████
worker 2    ··········································░█████████████████████
stretch     AAAAAAAAAAAAAAAAAAAAAAAAAAAAAAAAAAAAAAAAAAA
            █ busy  ▓ mostly busy  ░ mostly idle  · idle

Idle stretches, when too few steps were ready
A  At 0s, for 2s: 1.0 of 2 workers idle, until gen released 2 steps. They waited for:
    2s  gen

Where the workers' time went
  4s  66.7%  doing the steps' work
  2s  33.3%  idle, with no step ready
  0s   0.0%  idle, with a ready step not yet handed over (3 handovers)
  0s   0.0%  in steps that overran, as when a thread has to wait for a core

The longest chain is 3s of the 4s of work, which limits the speedup to 1.33x
  2s  gen
  1s  u1

With a core for each worker, and if handovers took no time
  workers  time  speedup    busy
        1    4s    1.00x  100.0%
        2    3s    1.33x   66.7%
        4    3s    1.33x   33.3%
        8    3s    1.33x   16.7%
