9 steps on 2 simulated workers took 13us: 7 succeeded, 1 failed, 1 skipped
Failed: d

Timeline    0s                                                          13us
worker 1    █████████████████████████████████████████████████░··············
worker 2    ████████████████████████████████████████████████████████████████
stretch                                                      AAAAAAAAAAAAAAA
            █ busy  ▓ mostly busy  ░ mostly idle  · idle

Idle stretches, when too few steps were ready
A  At 10us, for 3us: 1.0 of 2 workers idle, until the run ended. They waited for:
    2us  c
    1us  d

Where the workers' time went
  23us  88.5%  doing the steps' work
   3us  11.5%  idle, with no step ready
    0s   0.0%  idle, with a ready step not yet handed over (5 handovers)
    0s   0.0%  in steps that overran, as when a thread has to wait for a core

The longest chain is 13us of the 23us of work, which limits the speedup to 1.77x
  4us  a
  4us  b
  4us  c
  1us  d

With a core for each worker, and if handovers took no time
  workers  time  speedup    busy
        1  23us    1.00x  100.0%
        2  13us    1.77x   88.5%
        4  13us    1.77x   44.2%
        8  13us    1.77x   22.1%
step	outcome	chain_us	worker	start_us	end_us	waited_for
a	succeeded	14	1	0	4	
b	succeeded	10	1	4	8	a
c	succeeded	6	2	8	12	b
d	failed	2	2	12	13	c
e	skipped	1				d
f	succeeded	3	2	0	3	
g	succeeded	3	2	3	6	
h	succeeded	2	2	6	8	
i	succeeded	2	1	8	10	
