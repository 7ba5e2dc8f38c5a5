4 steps on 2 simulated workers took 3s: 1 succeeded, 1 cached, 1 failed, 1 skipped
Failed: app

Timeline    0s                                                            3s
worker 1    ██████████████████████████████████████████▓·····················
worker 2    ████████████████████████████████████████████████████████████████
stretch                                                AAAAAAAAAAAAAAAAAAAAA
            █ busy  ▓ mostly busy  ░ mostly idle  · idle

Idle stretches, when too few steps were ready
A  At 2s, for 1s: 1.0 of 2 workers idle, until the run ended. They waited for:
    1s  tool

Where the workers' time went
  5s  83.3%  doing the steps' work
  1s  16.7%  idle, with no step ready
  0s   0.0%  idle, with a ready step not yet handed over (2 handovers)
  0s   0.0%  in steps that overran, as when a thread has to wait for a core

The longest chain is 3s of the 5s of work, which limits the speedup to 1.67x
  3s  tool

With a core for each worker, and if handovers took no time
  workers  time  speedup    busy
        1    5s    1.00x  100.0%
        2    3s    1.67x   83.3%
        4    3s    1.67x   41.7%
        8    3s    1.67x   20.8%
