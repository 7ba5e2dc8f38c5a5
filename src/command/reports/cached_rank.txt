5 steps on 2 simulated workers took 3s: 3 succeeded, 2 cached, 0 failed, 0 skipped

Timeline    0s                                                            3s
worker 1    ████████████████████████████████████████████████████████████████
worker 2    ████████████████████████████████████████████████████████████████
            █ busy  ▓ mostly busy  ░ mostly idle  · idle

No idle stretches: there was always a step for every worker

Where the workers' time went
  6s  100.0%  doing the steps' work
  0s    0.0%  idle, with no step ready
  0s    0.0%  idle, with a ready step not yet handed over (3 handovers)
  0s    0.0%  in steps that overran, as when a thread has to wait for a core

The longest chain is 3s of the 6s of work, which limits the speedup to 2.00x
  3s  large

With a core for each worker, and if handovers took no time
  workers  time  speedup    busy
        1    6s    1.00x  100.0%
        2    3s    2.00x  100.0%
        4    3s    2.00x   50.0%
        8    3s    2.00x   25.0%
