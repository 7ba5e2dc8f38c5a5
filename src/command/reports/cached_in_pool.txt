3 steps on 2 simulated workers took 10s: 2 succeeded, 1 cached, 0 failed, 0 skipped

Timeline    0s                                                           10s
worker 1    ████████████████████████████████████████████████████████████████
worker 2    ███████████████████████████████████████████████████░············
stretch                                                        AAAAAAAAAAAAA
            █ busy  ▓ mostly busy  ░ mostly idle  · idle

Idle stretches, when too few steps could start
A  At 8s, for 2s: 1.0 of 2 workers idle, until the run ended. They waited for:
    2s  big

Where the workers' time went
  18s  90.0%  doing the steps' work
   2s  10.0%  idle, with no step ready
   0s   0.0%  idle, with a ready step held back by a pool
   0s   0.0%  idle, with a ready step not yet handed over (2 handovers)
   0s   0.0%  in steps that overran, as when a thread has to wait for a core

The longest chain is 10s of the 18s of work, which limits the speedup to 1.80x
  10s  big

With a core for each worker, and if handovers took no time
  workers  time  speedup    busy
        1   18s    1.00x  100.0%
        2   10s    1.80x   90.0%
        4   10s    1.80x   45.0%
        8   10s    1.80x   22.5%
