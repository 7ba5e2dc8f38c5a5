# critpath

critpath shows a build engineer why eight cores finish a build barely sooner than four. You give it
the build's steps, with their costs and prerequisites. It runs them as synthetic work on real
threads, and reports when the workers were idle, which steps they waited for, and what more workers
would gain.

A free worker takes the ready step with the longest *remaining chain*. That's the step's own
cost, plus the longest remaining chain among the steps that depend on it. If chains are equal, the
step that's first in the file goes first.

## A first run
Build the program, and run the sixteen steps of [examples/app.steps](examples/app.steps) on four
workers. `--simulate` uses a simulated clock, so you'll get exactly this report. Leave it out to run
the steps on real threads.

    stet build -o tmp/critpath
    tmp/critpath examples/app.steps --workers 4 --simulate

```text
16 steps on 4 simulated workers took 780ms: 16 succeeded, 0 failed, 0 skipped

Timeline    0s                                                         780ms
worker 1    █████████████████████████████████████████████████████████░······
worker 2    ·········░██████████████████████▓·················▓██████░······
worker 3    ················▓██████████▓······················▓█████████████
worker 4    ················▓██████████████░··················▓█████▓·······
stretch     AAAAAAAAAAAAAAAA            BBBBBBBBBBBBBBBBBBBBBB       CCCCCCC
            █ busy  ▓ mostly busy  ░ mostly idle  · idle

Idle stretches, when too few steps were ready
A  At 0s, for 200ms: 2.6 of 4 workers idle, until codegen released 6 steps. They waited for:
    120ms  configure
     80ms  codegen
B  At 340ms, for 270ms: 2.6 of 4 workers idle, until link released 5 steps. They waited for:
    120ms  parser
    150ms  link
C  At 690ms, for 90ms: 2.8 of 4 workers idle, until the run ended. They waited for:
    30ms  examples
    60ms  package

Where the workers' time went
  1.64s  52.6%  doing the steps' work
  1.48s  47.4%  idle, with no step ready
     0s   0.0%  idle, with a ready step not yet handed over (16 handovers)
     0s   0.0%  in steps that overran, as when a thread has to wait for a core

The longest chain is 760ms of the 1.64s of work, which limits the speedup to 2.16x
  120ms  configure
   80ms  codegen
  260ms  parser
  150ms  link
   90ms  unit
   60ms  (1 other step)

With a core for each worker, and if handovers took no time
  workers   time  speedup    busy
        1  1.64s    1.00x  100.0%
        2  980ms    1.67x   83.7%
        4  780ms    2.10x   52.6%
        8  760ms    2.16x   27.0%
```

Read the report from the top:
1. **The timeline** has a row for each worker, and time runs from left to right. The letters under
   it mark the *idle stretches*, in which some worker had no step that it could start.
2. **Each stretch** is blamed on the chain of steps that the idle workers waited for, with the time
   that each ran during the stretch. These are the steps to shorten or split. In B, most of the
   workers waited for `parser`, and then for `link`.
3. **The workers' time** is all accounted for. Here nearly half of it was idle, with no step ready.
   A *handover* is the moment when a worker reports what it ran, and is given more.
4. **The longest chain** is a limit that no number of workers can beat. Here it takes 760ms.
5. **The forecast** gives the time on other numbers of workers. Four already finish in 780ms, so
   eight would save only 20ms.

## Describing your build
Steps come from a file or from standard input, one to a line, in any order:

    # NAME COST [fails|cached] [in POOL] [after STEP...]
    configure  120ms
    compile    1.5s   after configure
    lint       50us   fails after configure
    all        0s     after compile lint

A step keeps its thread busy for its cost, and then succeeds, unless it's marked `fails`. A failure
skips the steps that depend on it, and the rest keep going. A graph with a cycle is refused, and the
cycle is shown.

Lines end in LF or CR LF. A comment with anything but white space after a CR is refused, as it may
hide steps.

### Cached steps
A step that's marked `cached`, in place of `fails`, has its result already:

    codegen  8s  cached  after configure

It takes no time, needs no slot, and is never handed to a worker. Its cost has to be valid, but
counts as nothing in chains, ranks, the total work and every forecast, and the step is left out of
the longest chain's steps. It counts as a success as soon as its own prerequisites have succeeded.
If it depends on a failure, it's skipped like any other step. If any step has the mark, the report's
first line counts them apart, as in `4 succeeded, 2 cached, 0 failed, 0 skipped`. In `--out`, such a
step's outcome is `cached` and its worker is empty.

### Pools
Steps can share a pool, which lets only so many of them run at once. Its line may come anywhere:

    # pool NAME SLOTS
    pool link 2
    app  3s  in link  after compile

A pool has 1 to 256 slots, and may share its name with a step. If a cost follows `pool`, the line is
a step. A step in a pool needs a free slot to start, even if it costs nothing, and holds it until it
ends, even if it fails. Ready steps beyond the free slots are held back and occupy no worker, and a
free worker takes the best step that can start. Chains ignore pools. A step in a pool is never
fused.

## Options and exit codes
| Option | What it does |
|-|-|
| `-j`, `--workers N` | Runs on 1 to 256 threads. The default is one for each core. |
| `--fuse TIME` | Hands tiny neighbors to a worker together, up to this total cost. The default is `50us`, and `0s` turns it off. |
| `--simulate` | Uses the same scheduler on a simulated clock. It doesn't wait, gives the same answer every time, and suits more workers than you have cores. |
| `-o`, `--out FILE` | Also saves each step's outcome, chain, worker and times, and the step that it waited for, as tab-separated values. |

The exit code is 0 if every step succeeded or was cached, 1 if one failed, 2 if the input was
refused, and 3 if the output couldn't be written.

`--out` is checked before any step runs:
- It won't replace the file that the steps come from.
- If it names a folder, or its folder doesn't exist, the program says so and exits with 3.
- If it names the file that standard output goes to, by any name or link, the program says
  `--out would overwrite the report`, and exits with 3. `--out /dev/stdout` and its like are
  allowed, and add the times after the report, wherever that goes.

Refused input is reported ahead of the last two. A file that's reached through a pipe isn't
protected. So `cat steps | critpath --out steps` replaces the steps, and `--out log | tee log`
replaces the report.

## How idle time is explained
### Stretches
A moment's work doesn't end an idle stretch. In order of time, each stretch joins the one before it,
if the gap between them and the gaps already in that earlier one add up to at most 1% of the earlier
one's length so far. A longer gap still ends a stretch. A joined stretch has its parts' idle time,
averaged over its whole length. It's blamed on the chain of steps that ended its last part, back to
the start of its first.

### When steps end together
When a step ends, it *releases* the steps that become ready at that moment and come after it,
directly or through steps that also end at that moment. Several steps may release the same one, and
a skipped step is never released. "Released N steps" counts each once, held back or not, but leaves
out cached steps.

Of the steps that end just as a stretch does, leaving out cached ones, the one that released the
most work is blamed. Each released step counts once, for its cost, but for at most 1% of the joined
stretch's length, unrounded. One that then waited for a slot counts for nothing. If the work is
equal, the larger N wins, and then the first in the file. This is a rule of thumb: another tied step
may need shortening too.

### With pools
Every forecast obeys the pools, and the report of a file that declares one says more. These parts
are from `tmp/critpath examples/links.steps --workers 4 --simulate`:

```text
Idle stretches, when too few steps could start
A  At 0s, for 6s: 2.3 of 4 workers idle, until the run ended. They waited for:
       1s  lib
     2.5s  tests
       2s  bench (waited for a slot in link)
    500ms  package

Where the workers' time went
  10.2s  42.5%  doing the steps' work
   8.3s  34.6%  idle, with no step ready
   5.5s  22.9%  idle, with a ready step held back by a pool
     0s   0.0%  idle, with a ready step not yet handed over (6 handovers)
     0s   0.0%  in steps that overran, as when a thread has to wait for a core

Pools that held steps back, and the forecast if each were larger
  pool  slots  held for  one more slot  no limit
  link      2        3s           4.7s      4.5s
```

- At each moment, idle workers count first toward ready steps that can start, then one toward each
  step that's held back, and the rest as having no step ready. Stretches cover those last two kinds.
  What ended one, and how many steps it released, still go by prerequisites.
- If a step's pool was full for some time while it was ready, it waited for the step whose end last
  made room there, or the first in the file if several did. Blamed chains and `--out` follow that.
- A pool's `held for` is the time in which it was full while another of its steps was ready. The
  five longest are shown, and the rest counted. Each is forecast on this run's workers, with the
  other pools as they are.

## Speed and its limits
These are whole commands on four million steps and four cores, from `python3 bench/time.py
tmp/critpath`. On four threads, the steps' own work takes 3.2 s in the first, and 2.5 s in the
others.

| Graph | `--workers 4` | With `--fuse 0s` | `--simulate --workers 64 --out FILE` | Memory |
|-|-:|-:|-:|-:|
| A repository's build, of 40,000 packages | 3.8 s | 4.2 s | 0.9 s | 280 MB |
| Three prerequisites each, from anywhere | 3.4 s | 3.8 s | 1.1 s | 350 MB |
| Three prerequisites each, from close by | 3.6 s | 3.6 s | 0.9 s | 300 MB |

The file is read in pieces on all cores, and is never all in memory. Steps are numbered by rank and
kept in flat arrays, and the ready queue is a tree of bits. A worker takes one lock for each
handover. Where every tiny step is its own handover, that takes 10 to 20% of the workers' time.

A million steps, in one pool or in ten thousand, take 0.5 to 2.5 s with `--simulate`, and about
200 MB. Each pool that's shown costs two more simulations.

Releasing a million steps at once adds little to a run's time, however many workers' steps tie. The
exception is a pool that held back a great many `0s` steps, if each then releases a different part
of a large tangle of other `0s` or cached steps. The blame is kept exact even there, so the worst
that was found, with half a million of each, takes 50 s.

## What's proved, and what's only tested
`stet prove` checks the proofs, and `stet test --scripts` runs the tests. The proofs start from the
graph as it was read, and end before anything is printed. They don't rule out a panic, or a run that
never ends.

**These are proved:**
- Each step's remaining chain is right, and steps are ranked by it, and then by the file's order.
- Unless it's fused behind its prerequisite, a step becomes ready just when its count of unfinished
  prerequisites reaches zero. No ready step is lost.
- If any step can start, a free thread is given the best one first, and isn't told to sleep. Steps
  that are fused cost at most the fuse limit in all.
- A pool never gives out more slots than it has, and a step in a pool is never fused.
- A cached step is never given a worker or a slot, and is recorded as taking no time.
- A thread records each step's outcome, and a time of at least its cost.
- The chain that's blamed for a stretch is unbroken, from the step that's named back to the
  stretch's start. Joining stretches keeps the total of idle time.
- No step runs until the early check of `--out` has passed, and that check changes no file.

**These are checked on every run,** by checks that are proved. The program panics if one fails.
- A graph that's run has no cycle, and every link of a cycle that's shown is in the graph.
- No step ran twice, none started before all its prerequisites had succeeded, and none was skipped
  unless a prerequisite failed or was skipped.
- A step that's blamed for another's wait for a slot was in its pool, and ended during that wait.

**Everything else is only tested,** mostly against slow, plain versions on generated builds:
- Reading the file, listing each step's dependents, and choosing which steps to fuse are only
  tested. The proofs about running rely on all three.
- So are simulated runs, the forecasts and the longest chain that the report shows.
- So are finding the idle stretches, which step ended each, and which steps waited for a slot.
- So are the report's text, the `--out` file, and which paths `--out` refuses.
- That sleeping threads wake, and that every thread's times reach the report, is tested under many
  simulated interleavings. The scripts in test/ also check real threads, on up to a million steps.

## Finding your way around
src/main.stet is the command, and each other module in src/ begins by saying what it's for. A
module's tests are beside it, those of the whole command are in src/command/, and the slow versions
are src/model.tests and src/plain_*.tests. [NOTES.md](NOTES.md) has the rules that must always hold,
and the finer ones that aren't given here.
