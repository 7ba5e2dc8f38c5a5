13 steps on 8 simulated workers took 1.7s: 13 succeeded, 0 failed, 0 skipped

Timeline    0s                                                          1.7s
worker 1    ████████████████████████████████████████████████████████████████
worker 2    ███████████████████████████████████▓····························
worker 3    ██████████████▓·················································
worker 4    ███████████████░················································
worker 5    ████████▓·······················································
worker 6    ████▓···························································
worker 7    ██▓·····························································
worker 8    ································································
stretch     AAAAAAAAAAAAAAAAAAAAAAAAAAAAAAAAAAAAAAAAAAAAAAAAAAAAAAAAAAAAAAAA
            █ busy  ▓ mostly busy  ░ mostly idle  · idle

Idle stretches, when too few steps could start
A  At 0s, for 1.7s: 5.7 of 8 workers idle, until the run ended. They waited for:
    900ms  gpu1
    800ms  gpu2 (waited for a slot in gpu)

Where the workers' time went
  3.87s  28.5%  doing the steps' work
  8.05s  59.2%  idle, with no step ready
  1.68s  12.4%  idle, with a ready step held back by a pool
     0s   0.0%  idle, with a ready step not yet handed over (13 handovers)
     0s   0.0%  in steps that overran, as when a thread has to wait for a core

The longest chain is 900ms of the 3.87s of work, which limits the speedup to 4.30x
  900ms  gpu1

With a core for each worker, and if handovers took no time
  workers   time  speedup    busy
        1  3.87s    1.00x  100.0%
        2  1.94s    1.99x   99.7%
        4   1.7s    2.28x   56.9%
        8   1.7s    2.28x   28.5%
       16   1.7s    2.28x   14.2%

Pools that held steps back, and the forecast if each were larger
  pool   slots  held for  one more slot  no limit
  gpu        1     900ms          950ms     950ms
  disk       1     500ms           1.7s      1.7s
  db         1     350ms           1.7s      1.7s
  net        1     350ms           1.7s      1.7s
  cache      1     200ms           1.7s      1.7s
And 1 more pool
