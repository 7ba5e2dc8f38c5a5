6 steps on 2 simulated workers took 6s: 2 succeeded, 1 cached, 1 failed, 2 skipped
Failed: tool

Timeline    0s                                                            6s
worker 1    ████████████████████████████████████████████████████████████████
worker 2    ································································
stretch     AAAAAAAAAAAAAAAAAAAAAAAAAAAAAAAAAAAAAAAAAAAAAAAAAAAAAAAAAAAAAAAA
            █ busy  ▓ mostly busy  ░ mostly idle  · idle

Idle stretches, when too few steps could start
A  At 0s, for 6s: 1.0 of 2 workers idle, until the run ended. They waited for:
    1s  gen
    0s  hit
    3s  app
    2s  tool (waited for a slot in link)

Where the workers' time went
  6s  50.0%  doing the steps' work
  3s  25.0%  idle, with no step ready
  3s  25.0%  idle, with a ready step held back by a pool
  0s   0.0%  idle, with a ready step not yet handed over (3 handovers)
  0s   0.0%  in steps that overran, as when a thread has to wait for a core

The longest chain is 4s of the 6s of work, which limits the speedup to 1.50x
  1s  gen
  3s  app

With a core for each worker, and if handovers took no time
  workers  time  speedup    busy
        1    6s    1.00x  100.0%
        2    6s    1.00x   50.0%
        4    6s    1.00x   25.0%
        8    6s    1.00x   12.5%

Pools that held steps back, and the forecast if each were larger
  pool  slots  held for  one more slot  no limit
  link      1        3s             4s        4s
step	outcome	chain_us	worker	start_us	end_us	waited_for
gen	succeeded	5000000	1	0	1000000	
hit	cached	4000000		1000000	1000000	gen
app	succeeded	4000000	1	1000000	4000000	hit
tool	failed	3000000	1	4000000	6000000	app
wrap	skipped	1000000				tool
ship	skipped	1000000				wrap
