3 steps on 2 simulated workers took 400ms: 3 succeeded, 0 failed, 0 skipped

Timeline    0s                                                         400ms
worker 1    ████████████████████████████████████████████████████████████████
worker 2    ················████████████████████████████████················
stretch     AAAAAAAAAAAAAAAA                                BBBBBBBBBBBBBBBB
            █ busy  ▓ mostly busy  ░ mostly idle  · idle

Idle stretches, when too few steps could start
A  At 0s, for 100ms: 1.0 of 2 workers idle, until pool released 2 steps. They waited for:
    100ms  pool
B  At 300ms, for 100ms: 1.0 of 2 workers idle, until the run ended. They waited for:
    100ms  link

Where the workers' time went
  600ms  75.0%  doing the steps' work
  200ms  25.0%  idle, with no step ready
     0s   0.0%  idle, with a ready step held back by a pool
     0s   0.0%  idle, with a ready step not yet handed over (3 handovers)
     0s   0.0%  in steps that overran, as when a thread has to wait for a core

The longest chain is 400ms of the 600ms of work, which limits the speedup to 1.50x
  100ms  pool
  300ms  link

With a core for each worker, and if handovers took no time
  workers   time  speedup    busy
        1  600ms    1.00x  100.0%
        2  400ms    1.50x   75.0%
        4  400ms    1.50x   37.5%
        8  400ms    1.50x   18.8%
