# critpath

Runs a graph of simulated build steps on real threads, longest remaining chain first, and prints a
timeline that explains where the workers were idle, and what more of them would gain.

    stet build -o tmp/critpath
    tmp/critpath examples/app.steps --workers 4

## Steps
Steps come from a file or from standard input, one to a line, in any order:

    # NAME COST [fails|cached] [in POOL] [after STEP...]
    configure  120ms
    compile    1.5s   after configure
    lint       50us   fails after configure
    all        0s     after compile lint

A step's remaining chain is its own cost plus the longest remaining chain among its dependents.
A step keeps its thread busy for its cost, and then succeeds, unless it's marked `fails`. Lines end
in LF or CR LF. A comment with anything but white space after a CR is refused, as it may hide steps.

A step that's marked `cached`, in place of `fails`, has its result already:

    codegen  8s  cached  after configure

It takes no time, needs no slot, and is never handed to a worker. Its cost has to be valid, but
counts as nothing in chains, ranks, the total work and every forecast, and the step is left out of
the longest chain's steps. It counts as a success as soon as its own prerequisites have succeeded.
If it depends on a failure, it's skipped like any other step. If any step has the mark, the report's
first line counts them apart, as in `4 succeeded, 2 cached, 0 failed, 0 skipped`. In `--out`, such a
step's outcome is `cached` and its worker is empty.

Steps can share a pool, which lets only so many of them run at once. Its line may come anywhere:

    # pool NAME SLOTS
    pool link 2
    app  3s  in link  after compile

A pool has 1 to 256 slots, and may share its name with a step. If a cost follows `pool`, the line is
a step. A step in a pool needs a free slot to start, even if it costs nothing, and holds it until it
ends, even if it fails. Ready steps beyond the free slots are held back and occupy no worker, and a
free worker takes the best step that can start. Chains ignore pools. A step in a pool is never
fused.

| Option | What it does |
|-|-|
| `-j`, `--workers N` | Runs on 1 to 256 threads. The default is one for each core. |
| `--fuse TIME` | Hands tiny neighbors to a worker together, up to this total cost. The default is `50us`, and `0s` turns it off. |
| `--simulate` | Uses the same scheduler on a simulated clock. It doesn't wait, gives the same answer every time, and suits more workers than you have cores. |
| `-o`, `--out FILE` | Also saves each step's outcome, chain, worker and times, and the step that it waited for, as tab-separated values. |

The exit code is 0 if every step succeeded or was cached, 1 if one failed, 2 if the input was
refused, as for a cycle, and 3 if the output couldn't be written. If `--out` names a folder, or its
folder doesn't exist, the program says so and exits with 3 before any step runs. If it names the file
that standard output goes to, by any name or link, it says `--out would overwrite the report`, and
exits in the same way. Refused input still comes first. `--out /dev/stdout` and its like add the
times after the report, wherever that goes.

`--out` won't replace the steps' own file either. But steps that are read from a pipe aren't
protected from it, so `cat steps | critpath --out steps` replaces them. Nor is a file that the
report reaches through a pipe, as with `| tee log`.

## The report
This is from `tmp/critpath examples/app.steps --workers 4 --simulate`. Its last two parts show why
eight workers would finish barely sooner than four.

```text
16 steps on 4 simulated workers took 780ms: 16 succeeded, 0 failed, 0 skipped

Timeline    0s                                                         780ms
worker 1    █████████████████████████████████████████████████████████░······
worker 2    ·········░██████████████████████▓·················▓██████░······
worker 3    ················▓██████████▓······················▓█████████████
worker 4    ················▓██████████████░··················▓█████▓·······
stretch     AAAAAAAAAAAAAAAA            BBBBBBBBBBBBBBBBBBBBBB       CCCCCCC
            █ busy  ▓ mostly busy  ░ mostly idle  · idle

Idle stretches, when too few steps were ready
A  At 0s, for 200ms: 2.6 of 4 workers idle, until codegen released 6 steps. They waited for:
    120ms  configure
     80ms  codegen
B  At 340ms, for 270ms: 2.6 of 4 workers idle, until link released 5 steps. They waited for:
    120ms  parser
    150ms  link
C  At 690ms, for 90ms: 2.8 of 4 workers idle, until the run ended. They waited for:
    30ms  examples
    60ms  package

Where the workers' time went
  1.64s  52.6%  doing the steps' work
  1.48s  47.4%  idle, with no step ready
     0s   0.0%  idle, with a ready step not yet handed over (16 handovers)
     0s   0.0%  in steps that overran, as when a thread has to wait for a core

The longest chain is 760ms of the 1.64s of work, which limits the speedup to 2.16x
  120ms  configure
   80ms  codegen
  260ms  parser
  150ms  link
   90ms  unit
   60ms  (1 other step)

With a core for each worker, and if handovers took no time
  workers   time  speedup    busy
        1  1.64s    1.00x  100.0%
        2  980ms    1.67x   83.7%
        4  780ms    2.10x   52.6%
        8  760ms    2.16x   27.0%
```

An idle stretch is a time when some worker had no step ready. A moment's work doesn't end one. In
order of time, each stretch joins the one before it, if the gap between them and the gaps already in
that earlier one add up to at most 1% of the earlier one's length so far. A longer gap still ends a
stretch. A joined stretch has its parts' idle time, averaged over its whole length. It's blamed on
the chain of steps that ended its last part, back to the start of its first.

When a step ends, it *releases* the steps that become ready at that moment and come after it,
directly or through steps that also end at that moment. Several steps may release the same one, and
a skipped step is never released. "Released N steps" counts each once, held back or not, but leaves
out cached steps.

Of the steps that end just as a stretch does, leaving out cached ones, the one that released the
most work is blamed. Each released step counts once, for its cost, but for at most 1% of the joined
stretch's length, unrounded. One that then waited for a slot counts for nothing. If the work is
equal, the larger N wins, and then the first in the file. This is a rule of thumb: another tied step
may need shortening too.

### With pools
Every forecast obeys the pools, and the report of a file that declares one says more. These parts
are from `tmp/critpath examples/links.steps --workers 4 --simulate`:

```text
Idle stretches, when too few steps could start
A  At 0s, for 6s: 2.3 of 4 workers idle, until the run ended. They waited for:
       1s  lib
     2.5s  tests
       2s  bench (waited for a slot in link)
    500ms  package

Where the workers' time went
  10.2s  42.5%  doing the steps' work
   8.3s  34.6%  idle, with no step ready
   5.5s  22.9%  idle, with a ready step held back by a pool
     0s   0.0%  idle, with a ready step not yet handed over (6 handovers)
     0s   0.0%  in steps that overran, as when a thread has to wait for a core

Pools that held steps back, and the forecast if each were larger
  pool  slots  held for  one more slot  no limit
  link      2        3s           4.7s      4.5s
```

- At each moment, idle workers count first toward ready steps that can start, then one toward each
  step that's held back, and the rest as having no step ready. Stretches cover those last two kinds.
  What ended one, and how many steps it released, still go by prerequisites.
- If a step's pool was full for some time while it was ready, it waited for the step whose end last
  made room there, or the first in the file if several did. Blamed chains and `--out` follow that.
- A pool's `held for` is the time in which it was full while another of its steps was ready. The
  five longest are shown, and the rest counted. Each is forecast on this run's workers, with the
  other pools as they are.

## Speed
These are whole commands on four million steps and four cores, from `python3 bench/time.py
tmp/critpath`. On four threads, the steps' own work takes 3.2 s in the first, and 2.5 s in the
others.

| Graph | `--workers 4` | With `--fuse 0s` | `--simulate --workers 64 --out FILE` | Memory |
|-|-:|-:|-:|-:|
| A repository's build, of 40,000 packages | 3.8 s | 4.2 s | 0.9 s | 280 MB |
| Three prerequisites each, from anywhere | 3.4 s | 3.8 s | 1.1 s | 350 MB |
| Three prerequisites each, from close by | 3.6 s | 3.6 s | 0.9 s | 300 MB |

The file is read in pieces on all cores, and is never all in memory. Steps are numbered by rank and
kept in flat arrays, and the ready queue is a tree of bits. A worker takes one lock for each
handover. Where every tiny step is its own handover, that takes 10 to 20% of the workers' time.

A million steps, in one pool or in ten thousand, take 0.5 to 2.5 s with `--simulate`, and about
200 MB. Each pool that's shown costs two more simulations.

Releasing a million steps at once adds little to a run's time, however many workers' steps tie. The
exception is a pool that held back a great many `0s` steps, if each then releases a different part
of a large tangle of other `0s` or cached steps. The worst that was found, with half a million of
each, takes 50 s.

## What's proved, checked and tested
The proofs start from the graph as it was read, and end before anything is printed. Unless it says
otherwise, a proof doesn't rule out a panic, or a run that never ends.

During a run, each step has a *count* of its prerequisites that haven't succeeded yet. The *queue*
has the steps that can start, and the *best* is the one with the longest remaining chain. In a
*handover*, a worker reports what it ran and gets its next *batch*: one step, or several fused ones.

Two jobs are only tested, though the proofs about running rely on them: listing the dependents whose
counts a step lowers, and choosing which of them to fuse with it. If either started a step too soon
or left one out, the check of the run, below, would stop the program.

**Proved:**
- **Chains and ranks.** A step's remaining chain is its cost plus the longest among its dependents.
  Ranks follow the chains, and then the file's order. Each rank keeps its step's cost, marks, pool
  and count. The longest chain that the report shows is found separately, and is only tested.
- **The counts and the queue.** Unless it's fused behind its prerequisite, a step becomes ready just
  when its count reaches zero, or at the start if it has no prerequisites. Lowering one count
  changes no other. The queue loses no step and makes none up. If it has any, it finds the best, and
  can't panic or loop while it looks.
- **Pools.** A pool never gives out more slots than it has. A ready step stays queued or held back
  until it's handed over, and is only held back if each slot is taken or kept for a better step in
  the queue. A step in a pool takes a slot when it's handed over, and is never fused. A thread frees
  just the slot that it took, at its next handover. That a simulation does so is only tested.
- **Cached steps.** One is never queued, held back or put in a worker's batch, so it takes no worker
  and no slot, on threads, simulated or in a forecast. When it becomes ready, its dependents' counts
  are lowered, once, before any worker chooses. It's recorded with no worker, and as taking no time.
  That its cost counts as nothing in chains and totals, the moment that's recorded for it, and
  fusing across it are only tested.
- **A handover between threads.** If a step can start, the worker gets a batch that starts with the
  best such step, and isn't told to sleep. A batch of several steps costs at most the fuse limit,
  and what it takes from the queue is better than all that it leaves and that can start. While any
  worker is listed as asleep, another is busy, and one is free and awake for each queued step. That
  a sleeping thread really wakes when it's told to is only tested.
- **The record.** A thread times each step of a batch, one after another, with that step's outcome,
  and for at least its cost. Apart from cached steps, the run's record has just the times that the
  threads hand in, unchanged. That every thread hands its times in is only tested.
- **Blame.** A step that ran waited for the prerequisite that ended last, unless it waited for a
  slot. A skipped step waited for a prerequisite that didn't succeed: the one that's defined first
  in the file. An idle stretch is blamed on an unbroken chain of those waits, from the step that
  ended it back to its start. Finding the stretches, what ended each, and which steps waited for a
  slot, is only tested.
- **Joining stretches.** Joining keeps the total of idle time. If the parts are in order and apart,
  so are the joined stretches, and each is a run of neighboring parts, with their idle time, and
  with gaps of at most 1% of its length. That the parts are so, and that they're joined just when
  the rule says, is only tested.
- **The early check of `--out`.** It changes no file, and no step runs unless it has passed. Which
  paths it stops is only tested.
- **The report's file.** The times are only saved to a path if it was found not to be the report's
  file, the last time that it was checked. That the check is right is only tested.

**Checked on every run,** by checks that are proved. The program panics if one fails.
- Before anything runs, the steps are in an order that puts each after its prerequisites, which is
  proved to rule out a cycle. Or else every link of the cycle that's shown is in the graph. Finding
  the order or the cycle is only tested.
- Before a run is reported, no step ran twice, none started before all its prerequisites had
  succeeded, and none was skipped unless a prerequisite failed or was skipped. If the graph's arrays
  are well formed, which is only tested, two more things are proved of the check of prerequisites:
  it never stops a step that kept the rules, and a run that passes has skipped exactly the steps
  that depend on a failure, however indirectly.
- A step that's blamed for another's wait for a slot was in the same pool, and ended after the
  other's prerequisites had, and by the time that it started.
- No step is queued while it's in the queue, and no count goes below zero.

**Only tested:**
- Reading the file, each step's dependents, fusing, the simulation, the idle time, the critical path
  and the `--out` file are compared with slow, plain versions on generated input. The idle time is
  also tried with late starts and overruns. Inferred estimates are compared with simulated ones.
- Scheduling and idle time are tried both with and without pools, and cached steps. Each pool's held
  time, its forecasts and the waits for its slots are compared with plain versions too.
- Marking steps as cached changes no other step's outcome. Putting a cached step between a step and
  all its dependents changes no simulated time, and adds no handover.
- Before a run is reported, its times are checked for a step that started in a full pool. That
  check isn't proved, and forecasts don't go through it.
- The threads are run under many simulated interleavings, where the run has to end, and every
  handover is compared with a plain model of which steps are ready and who may sleep.
- They're also run for real. One script checks every step's times, on up to a million steps. Another
  checks that, without fusing, no thread passed over a better step that was surely ready. A third
  works out from a run's times where its stretches end, and compares that with the report. A
  fourth checks the pools' limits, each step's outcome and what it waited for, on a million steps.
  A fifth checks the outcomes and times of a million steps of which most are cached.
- The check of a run doesn't look at a step's cost or `fails` mark, or for two steps on one worker
  at once. So in a simulated run, those are only tested.
- In simulated runs with many ties, and no fusing, pools or cached steps, the step that's blamed for
  ending a stretch had work behind it for an idle worker. If one step has work behind it for every
  worker, and the others only tiny, cached, held, skipped or shared steps, that one is blamed.
- What each tied step released, and which is blamed, are compared with a plain version of the rule.
  A script checks the blame where a million steps are released at once, and on real threads.
- With any mix of line endings, a file is refused or has every step that was written in it.
- Writing the report is tested by example, and its times are read back at every size.
- A script tries to make `--out` replace the steps, through links and standard input. Another gives
  it folders, missing folders, links, pipes and devices. A third tries to make it replace the
  report, by many names and redirections.
