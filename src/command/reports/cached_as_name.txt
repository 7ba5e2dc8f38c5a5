2 steps on 1 simulated worker took 3s: 2 succeeded, 0 failed, 0 skipped

Timeline    0s                                                            3s
worker 1    ████████████████████████████████████████████████████████████████
            █ busy  ▓ mostly busy  ░ mostly idle  · idle

No idle stretches: there was always a step for every worker

Where the workers' time went
  3s  100.0%  doing the steps' work
  0s    0.0%  idle, with no step ready
  0s    0.0%  idle, with a ready step held back by a pool
  0s    0.0%  idle, with a ready step not yet handed over (2 handovers)
  0s    0.0%  in steps that overran, as when a thread has to wait for a core

The longest chain is 3s of the 3s of work, which limits the speedup to 1.00x
  2s  cached
  1s  next

With a core for each worker, and if handovers took no time
  workers  time  speedup    busy
        1    3s    1.00x  100.0%
        2    3s    1.00x   50.0%
        4    3s    1.00x   25.0%
        8    3s    1.00x   12.5%
