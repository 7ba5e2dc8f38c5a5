8 steps on 1 simulated worker took 65us: 8 succeeded, 0 failed, 0 skipped

Timeline    0s                                                          65us
worker 1    ████████████████████████████████████████████████████████████████
            █ busy  ▓ mostly busy  ░ mostly idle  · idle

No idle stretches: there was always a step for every worker

Where the workers' time went
  65us  100.0%  doing the steps' work
    0s    0.0%  idle, with no step ready
    0s    0.0%  idle, with a ready step held back by a pool
    0s    0.0%  idle, with a ready step not yet handed over (5 handovers)
    0s    0.0%  in steps that overran, as when a thread has to wait for a core

The longest chain is 50us of the 65us of work, which limits the speedup to 1.30x
  10us  a
  10us  b
  10us  c
  10us  d
  10us  e

With a core for each worker, and if handovers took no time
  workers  time  speedup    busy
        1  65us    1.00x  100.0%
        2  50us    1.30x   65.0%
        4  50us    1.30x   32.5%
        8  50us    1.30x   16.3%

Pools that held steps back, and the forecast if each were larger
  pool  slots  held for  one more slot  no limit
  db        1      10us           65us      65us
