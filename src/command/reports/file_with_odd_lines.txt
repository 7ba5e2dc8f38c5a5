4 steps on 2 simulated workers took 1.75s: 4 succeeded, 0 failed, 0 skipped

Timeline    0s                                                         1.75s
worker 1    ████████████████████████████████████████████████████████████████
worker 2    ██████████████████░·············································
stretch                       AAAAAAAAAAAAAAAAAAAAAAAAAAAAAAAAAAAAAAAAAAAAAA
            █ busy  ▓ mostly busy  ░ mostly idle  · idle

Idle stretches, when too few steps were ready
A  At 500ms, for 1.25s: 1.0 of 2 workers idle, until the run ended. They waited for:
    1.25s  app

Where the workers' time went
  2.25s  64.3%  doing the steps' work
  1.25s  35.7%  idle, with no step ready
     0s   0.0%  idle, with a ready step not yet handed over (4 handovers)
     0s   0.0%  in steps that overran, as when a thread has to wait for a core

The longest chain is 1.75s of the 2.25s of work, which limits the speedup to 1.29x
  250ms  lib#1
   1.5s  app
     0s  all

With a core for each worker, and if handovers took no time
  workers   time  speedup    busy
        1  2.25s    1.00x  100.0%
        2  1.75s    1.29x   64.3%
        4  1.75s    1.29x   32.1%
        8  1.75s    1.29x   16.1%
