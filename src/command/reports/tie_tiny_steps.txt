11 steps on 4 simulated workers took 1.5s: 11 succeeded, 0 failed, 0 skipped

Timeline    0s                                                          1.5s
worker 1    ████████████████████████████████████████████████████████████████
worker 2    ████████████████████████████████████████████████████████████████
worker 3    ··········································░█████████████████████
worker 4    ··········································░█████████████████████
stretch     AAAAAAAAAAAAAAAAAAAAAAAAAAAAAAAAAAAAAAAAAAA                    B
            █ busy  ▓ mostly busy  ░ mostly idle  · idle

Idle stretches, when too few steps were ready
A  At 0s, for 1s: 2.0 of 4 workers idle, until gen released 4 steps. They waited for:
    1s  gen
B  At 1.5s, for 10us: 3.0 of 4 workers idle, until the run ended. They waited for:
    10us  s5

Where the workers' time went
  4s  66.7%  doing the steps' work
  2s  33.3%  idle, with no step ready
  0s   0.0%  idle, with a ready step not yet handed over (11 handovers)
  0s   0.0%  in steps that overran, as when a thread has to wait for a core

The longest chain is 1.5s of the 4s of work, which limits the speedup to 2.67x
     1s  gen
  500ms  c1

With a core for each worker, and if handovers took no time
  workers  time  speedup    busy
        1    4s    1.00x  100.0%
        2    2s    2.00x  100.0%
        4  1.5s    2.67x   66.7%
        8  1.5s    2.67x   33.3%
