10 steps on 4 simulated workers took 24s: 10 succeeded, 0 failed, 0 skipped

Timeline    0s                                                           24s
worker 1    ████████████████████████████████████████████████████████████████
worker 2    ██████████████████████████▓·····································
worker 3    ██████████████████████████▓·····································
worker 4    ·············▓████████████▓·····································
stretch     AAAAAAAAAAAAA              BBBBBBBBBBBBBBBBBBBBBBBBBBBBBBBBBBBBB
            █ busy  ▓ mostly busy  ░ mostly idle  · idle

Idle stretches, when too few steps could start
A  At 0s, for 5s: 1.0 of 4 workers idle, until y released 3 steps. They waited for:
    5s  y
B  At 10s, for 14s: 3.0 of 4 workers idle, until the run ended. They waited for:
    10s  big
     1s  l1 (waited for a slot in link)
     1s  l2 (waited for a slot in link)
     1s  l3 (waited for a slot in link)
     1s  l4 (waited for a slot in link)

Where the workers' time went
  49s  51.0%  doing the steps' work
  11s  11.5%  idle, with no step ready
  36s  37.5%  idle, with a ready step held back by a pool
   0s   0.0%  idle, with a ready step not yet handed over (10 handovers)
   0s   0.0%  in steps that overran, as when a thread has to wait for a core

The longest chain is 20s of the 49s of work, which limits the speedup to 2.45x
  20s  big

With a core for each worker, and if handovers took no time
  workers  time  speedup    busy
        1   49s    1.00x  100.0%
        2   25s    1.96x   98.0%
        4   24s    2.04x   51.0%
        8   24s    2.04x   25.5%

Pools that held steps back, and the forecast if each were larger
  pool  slots  held for  one more slot  no limit
  link      1       18s            20s       20s
