6 steps on 2 simulated workers took 9s: 4 succeeded, 2 cached, 0 failed, 0 skipped

Timeline    0s                                                            9s
worker 1    ████████████████████████████████████████████████████████████████
worker 2    ███████░························································
stretch            AAAAAAAAAAAAAAAAAAAAAAAAAAAAAAAAAAAAAAAAAAAAAAAAAAAAAAAAA
            █ busy  ▓ mostly busy  ░ mostly idle  · idle

Idle stretches, when too few steps were ready
A  At 1s, for 8s: 1.0 of 2 workers idle, until the run ended. They waited for:
    3s  parser
    2s  link
    3s  test

Where the workers' time went
  10s  55.6%  doing the steps' work
   8s  44.4%  idle, with no step ready
   0s   0.0%  idle, with a ready step not yet handed over (4 handovers)
   0s   0.0%  in steps that overran, as when a thread has to wait for a core

The longest chain is 9s of the 10s of work, which limits the speedup to 1.11x
  4s  parser
  2s  link
  3s  test

With a core for each worker, and if handovers took no time
  workers  time  speedup    busy
        1   10s    1.00x  100.0%
        2    9s    1.11x   55.6%
        4    9s    1.11x   27.8%
        8    9s    1.11x   13.9%
