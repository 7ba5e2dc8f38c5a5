6 steps on 4 simulated workers took 6s: 6 succeeded, 0 failed, 0 skipped

Timeline    0s                                                            6s
worker 1    ███████████████████████████████████████████████████████░········
worker 2    ··········░█████████████████████████████████████████████████████
worker 3    ································································
worker 4    ································································
stretch     AAAAAAAAAAAAAAAAAAAAAAAAAAAAAAAAAAAAAAAAAAAAAAAAAAAAAAAAAAAAAAAA
            █ busy  ▓ mostly busy  ░ mostly idle  · idle

Idle stretches, when too few steps could start
A  At 0s, for 6s: 2.3 of 4 workers idle, until the run ended. They waited for:
       1s  lib
     2.5s  tests
       2s  bench (waited for a slot in link)
    500ms  package

Where the workers' time went
  10.2s  42.5%  doing the steps' work
   8.3s  34.6%  idle, with no step ready
   5.5s  22.9%  idle, with a ready step held back by a pool
     0s   0.0%  idle, with a ready step not yet handed over (6 handovers)
     0s   0.0%  in steps that overran, as when a thread has to wait for a core

The longest chain is 4.5s of the 10.2s of work, which limits the speedup to 2.27x
     1s  lib
     3s  app
  500ms  package

With a core for each worker, and if handovers took no time
  workers   time  speedup    busy
        1  10.2s    1.00x  100.0%
        2     6s    1.70x   85.0%
        4     6s    1.70x   42.5%
        8     6s    1.70x   21.3%

Pools that held steps back, and the forecast if each were larger
  pool  slots  held for  one more slot  no limit
  link      2        3s           4.7s      4.5s
