# critpath

Runs a graph of simulated build steps on real threads, longest remaining chain first, and prints a
timeline that explains where the workers were idle, and what more of them would gain.

    stet build -o tmp/critpath
    tmp/critpath examples/app.steps --workers 4

## Steps
Steps come from a file or from standard input, one to a line, in any order:

    # NAME COST [fails] [after STEP...]
    configure  120ms
    compile    1.5s   after configure
    lint       50us   fails after configure
    all        0s     after compile lint

A step keeps its thread busy for its cost, and then succeeds, unless it's marked `fails`.

| Option | What it does |
|-|-|
| `-j`, `--workers N` | Runs on 1 to 256 threads. The default is one for each core. |
| `--fuse TIME` | Hands tiny neighbors to a worker together, up to this total cost. The default is `50us`, and `0s` turns it off. |
| `--simulate` | Uses the same scheduler on a simulated clock. It doesn't wait, gives the same answer every time, and suits more workers than you have cores. |
| `-o`, `--out FILE` | Also saves each step's outcome, chain, worker and times, and the step that it waited for, as tab-separated values. |

The exit code is 0 if every step succeeded, 1 if one failed, 2 if the input was refused, as for a
cycle, and 3 if the output couldn't be written.

## The report
This is from `tmp/critpath examples/app.steps --workers 4 --simulate`. Its last two parts show why
eight workers would finish barely sooner than four.

```text
16 steps on 4 simulated workers took 780ms: 16 succeeded, 0 failed, 0 skipped

Timeline    0s                                                         780ms
worker 1    █████████████████████████████████████████████████████████░······
worker 2    ·········░██████████████████████▓·················▓██████░······
worker 3    ················▓██████████▓······················▓█████████████
worker 4    ················▓██████████████░··················▓█████▓·······
stretch     AAAAAAAAAAAAAAAA            BBBBBBBBBBBBBBBBBBBBBB       CCCCCCC
            █ busy  ▓ mostly busy  ░ mostly idle  · idle

Idle stretches, when too few steps were ready
A  At 0s, for 200ms: 2.6 of 4 workers idle, until codegen released 6 steps. They waited for:
    120ms  configure
     80ms  codegen
B  At 340ms, for 270ms: 2.6 of 4 workers idle, until link released 5 steps. They waited for:
    120ms  parser
    150ms  link
C  At 690ms, for 90ms: 2.8 of 4 workers idle, until the run ended. They waited for:
    30ms  examples
    60ms  package

Where the workers' time went
  1.64s  52.6%  doing the steps' work
  1.48s  47.4%  idle, with no step ready
     0s   0.0%  idle, with a ready step not yet handed over (16 handovers)
     0s   0.0%  in steps that overran, as when a thread has to wait for a core

The longest chain is 760ms of the 1.64s of work, which limits the speedup to 2.16x
  120ms  configure
   80ms  codegen
  260ms  parser
  150ms  link
   90ms  unit
   60ms  (1 other step)

With a core for each worker, and if handovers took no time
  workers   time  speedup    busy
        1  1.64s    1.00x  100.0%
        2  980ms    1.67x   83.7%
        4  780ms    2.10x   52.6%
        8  760ms    2.16x   27.0%
```

## Speed
These are whole commands on four million steps and four cores, from `python3 bench/time.py
tmp/critpath`. On four threads, the steps' own work takes 3.2 s in the first, and 2.5 s in the others.

| Graph | `--workers 4` | With `--fuse 0s` | `--simulate --workers 64 --out FILE` | Memory |
|-|-:|-:|-:|-:|
| A repository's build, of 40,000 packages | 3.8 s | 4.2 s | 0.9 s | 280 MB |
| Three prerequisites each, from anywhere | 3.4 s | 3.8 s | 1.1 s | 350 MB |
| Three prerequisites each, from close by | 3.6 s | 3.6 s | 0.9 s | 300 MB |

The file is read in pieces on all cores, and is never all in memory. Steps are numbered by rank and
kept in flat arrays, and the ready queue is a tree of bits. A worker takes one lock for each
handover. Where every tiny step is its own handover, that takes 10 to 20% of the workers' time.

## What's proved, checked and tested
**Checked on every run,** before it's reported: no step ran twice, none started before all its
prerequisites had succeeded, and none was skipped unless a prerequisite failed or was skipped. A run
that broke one of these would panic.

**Proved:** that check lets through no record of a run in which a step started too soon, or was
skipped without such a reason. The record keeps each step's times exactly as it's given them, takes
them only once, and makes none up. The scheduler itself isn't proved, and nor is reading the
prerequisites from the file, or copying a thread's times into the record.

**Only tested:**
- Reading the file, chain lengths, the choice of the next step, fusing, the skipped steps, the cycle
  that's shown, the idle time, the critical path and the `--out` file are compared with slow, plain
  versions on generated input. Estimates that are inferred are compared with simulated ones.
- The threads are run under many simulated interleavings. They're also run for real, on up to a
  million steps, and a separate script checks every step's times.
- Writing the report is tested by example.
