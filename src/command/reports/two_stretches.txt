4 steps on 2 simulated workers took 64ms: 4 succeeded, 0 failed, 0 skipped

Timeline    0s                                                          64ms
worker 1    ████████████████████████████████████████████████████████████████
worker 2    ················████████████████································
stretch     AAAAAAAAAAAAAAAA                BBBBBBBBBBBBBBBBBBBBBBBBBBBBBBBB
            █ busy  ▓ mostly busy  ░ mostly idle  · idle

Idle stretches, when too few steps were ready
A  At 0s, for 16ms: 1.0 of 2 workers idle, until setup released 2 steps. They waited for:
    16ms  setup
B  At 32ms, for 32ms: 1.0 of 2 workers idle, until the run ended. They waited for:
    16ms  slow
    16ms  link

Where the workers' time went
  80ms  62.5%  doing the steps' work
  48ms  37.5%  idle, with no step ready
    0s   0.0%  idle, with a ready step not yet handed over (4 handovers)
    0s   0.0%  in steps that overran, as when a thread has to wait for a core

The longest chain is 64ms of the 80ms of work, which limits the speedup to 1.25x
  16ms  setup
  32ms  slow
  16ms  link

With a core for each worker, and if handovers took no time
  workers  time  speedup    busy
        1  80ms    1.00x  100.0%
        2  64ms    1.25x   62.5%
        4  64ms    1.25x   31.3%
        8  64ms    1.25x   15.6%
