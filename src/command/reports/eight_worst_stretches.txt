32 steps on 2 simulated workers took 76ms: 32 succeeded, 0 failed, 0 skipped

Timeline    0s                                                          76ms
worker 1    ▓·····░█░·▓▓·······▓█░··▓█░·······░█░▓▓····░█░··█▓······▓█░···▓█
worker 2    ████████████████████████████████████████████████████████████████
stretch      AAAAAA     BBBBBBB  CCC  DDDDDDDDD    EEEEE FFF  GGGGGG  HHHH
            █ busy  ▓ mostly busy  ░ mostly idle  · idle

Idle stretches, when too few steps were ready
A  At 1ms, for 7ms: 1.0 of 2 workers idle, until gate1 released 2 steps. They waited for:
    7ms  gate1
B  At 14ms, for 9ms: 1.0 of 2 workers idle, until gate3 released 2 steps. They waited for:
    9ms  gate3
C  At 25ms, for 4ms: 1.0 of 2 workers idle, until gate4 released 2 steps. They waited for:
    4ms  gate4
D  At 31ms, for 10ms: 1.0 of 2 workers idle, until gate5 released 2 steps. They waited for:
    10ms  gate5
E  At 46ms, for 6ms: 1.0 of 2 workers idle, until gate7 released 2 steps. They waited for:
    6ms  gate7
F  At 54ms, for 3ms: 1.0 of 2 workers idle, until gate8 released 2 steps. They waited for:
    3ms  gate8
G  At 59ms, for 8ms: 1.0 of 2 workers idle, until gate9 released 2 steps. They waited for:
    8ms  gate9
H  At 69ms, for 5ms: 1.0 of 2 workers idle, until gate10 released 2 steps. They waited for:
    5ms  gate10
And 2 smaller stretches, with 3ms of idle time in all

Where the workers' time went
  97ms  63.8%  doing the steps' work
  55ms  36.2%  idle, with no step ready
    0s   0.0%  idle, with a ready step not yet handed over (32 handovers)
    0s   0.0%  in steps that overran, as when a thread has to wait for a core

The longest chain is 76ms of the 97ms of work, which limits the speedup to 1.28x
   7ms  gate1
   9ms  gate3
  10ms  gate5
   6ms  gate7
   8ms  gate9
  36ms  (16 other steps)

With a core for each worker, and if handovers took no time
  workers  time  speedup    busy
        1  97ms    1.00x  100.0%
        2  76ms    1.28x   63.8%
        4  76ms    1.28x   31.9%
        8  76ms    1.28x   16.0%
