5 steps on 2 simulated workers took 900ms: 3 succeeded, 1 failed, 1 skipped
Failed: migrate

Timeline    0s                                                         900ms
worker 1    ████████████████████████████████████████████████████████████████
worker 2    █████████████████▓··············································
stretch                       AAAAAAAAAAAAAAAAAAAAAAAAAAAAAAAAAAAAAAAAAAAAAA
            █ busy  ▓ mostly busy  ░ mostly idle  · idle

Idle stretches, when too few steps could start
A  At 250ms, for 650ms: 1.0 of 2 workers idle, until the run ended. They waited for:
    150ms  migrate
    300ms  seed (waited for a slot in db)
    200ms  backup (waited for a slot in db)

Where the workers' time went
  1.15s  63.9%  doing the steps' work
  200ms  11.1%  idle, with no step ready
  450ms  25.0%  idle, with a ready step held back by a pool
     0s   0.0%  idle, with a ready step not yet handed over (4 handovers)
     0s   0.0%  in steps that overran, as when a thread has to wait for a core

The longest chain is 400ms of the 1.15s of work, which limits the speedup to 2.88x
  400ms  migrate

With a core for each worker, and if handovers took no time
  workers   time  speedup    busy
        1  1.15s    1.00x  100.0%
        2  900ms    1.28x   63.9%
        4  900ms    1.28x   31.9%
        8  900ms    1.28x   16.0%

Pools that held steps back, and the forecast if each were larger
  pool  slots  held for  one more slot  no limit
  db        1     700ms          600ms     600ms
