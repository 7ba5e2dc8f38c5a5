# Reviews

## 2027-01-07, at 1291617, after cached steps
**No bug found.** What was tried, all on the built program:
- 23,000 simulated runs and 12,000 on threads, of random graphs with cached steps, pools, failures,
  ties and shuffled lines, against a model written for this review. It compared outcomes, chains,
  the pools' limits and the idle totals. Without fusing, it also compared every forecast and every
  simulated start. Changing a cached step's cost or pool changed nothing in a simulation.
- 14 shapes of 250,000 to two million steps, on 4 and 256 threads and simulated: chains, combs, fans
  and a cycle of cached steps, one pool, 500,000 pools, and long names. The slowest took 6.7 s.
- Odd costs, 500 years of work, keywords as names, CRs, byte order marks, a mistake on line
  1,000,004, the same file twice, a file over 2 GiB, and one cut short while it was read.
- `--out` through links, pipes, devices and standard output, the program piped into itself, pipes
  that stall for 40 to 70 s, a 70 s step, and four threads on one core.

### For the owner to decide
Each of these follows a rule in NOTES.md, so none is counted as a bug. The worst is first.

1. **With a pool, a tie can blame a step that the idle workers didn't wait for.** Run this with
   `-j 4 --simulate`:

       pool link 1
       big 20s in link
       x 5s
       y 5s
       l1 1s in link after x
       l2 1s in link after x
       l3 1s in link after x
       f1 10s after y
       f2 10s after y
       f3 10s after y

   The first stretch lasts 5s, "until x released 3 steps", and is blamed on `x`. But those three
   can't start until 20s, and it's `y`'s steps that end the stretch. With `x 1s` it still lasts 5s,
   and with `y 1s` it lasts 1s. The tie goes by the steps released, held back or not, while rule 5
   speaks of "steps that the workers really waited for". Should held-back steps count in a tie?
2. **A cached step passes on its prerequisites' wait, and their failure.** This is the open question
   in NOTES.md. `conf 5s`, `gen 8s cached after conf` and `use 5s after gen` take 10s on two
   workers. If `gen`'s result counted as already there, they'd take 5s. If `conf` fails, both of
   the others are skipped, and the first line says `0 cached`.
3. **A cached step can add handovers, by stopping other steps from being fused.** The ticket says
   that it "adds no handover". A chain of 100,000 steps of 1us takes 2,000 handovers. Give each of
   them one more dependent, which is cached and which nothing needs, and it takes 100,000. The
   run's time was the same here, on threads and simulated.
4. **Cached steps count among those that a step released.** After `a 5s`, put four cached steps and
   two of 1s. On two workers, the stretch lasts "until a released 6 steps", though only two of them
   were work for anyone.
5. **`cat steps | critpath --out steps` replaces the steps** with their times, and gives no warning.
   Naming the file, or `< steps`, is refused.
6. **An `--out` that can't be written is only found after the whole run,** unless it's a folder or
   its folder is missing. `a 3s` with `--out /proc/x` ran for 3s, printed its report, and then said
   "access is denied". The steps' times are lost.

## 2027-01-07, at 1777d79, where the review above didn't look
**Two bugs found.** Both blame idle time on a step that isn't worth shortening, when two steps end
at the same moment, as round costs often do with `--simulate`. Neither needs a pool or a cached
step, and the schedule and the totals are right in both.

### Bugs, with the worst first
1. **If the tied steps share dependents, the blame goes by the order of the lines.** Run this with
   `-j 3 --simulate`:

       x 5s
       y 5s
       d1 5s after x y
       d2 5s after x y
       d3 5s after x y
       e1 5s after y
       e2 5s after y
       e3 5s after y

   - *The right answer* is `y`. NOTES.md blames "the one that released the most steps with a cost".
     That's 6 for `y` and 3 for `x`, or 3 and 0 if the shared steps count for neither. With `y 1s`
     the stretch lasts 1s, and with `x 1s` it still lasts 5s.
   - *The program* says `At 0s, for 5s: 1.0 of 3 workers idle, until x released 3 steps`, and lists
     only `x`. Swap the first two lines, and it says `until y released 6 steps`.
2. **In a tie, a step that releases only a moment's work can take all the blame.** Run this with
   `-j 4 --simulate`, with or without `--fuse 0s`:

       docs 1s
       gen 1s
       s1 10us after docs
       s2 10us after docs
       s3 10us after docs
       s4 10us after docs
       s5 10us after docs
       c1 500ms after gen
       c2 500ms after gen
       c3 500ms after gen
       c4 500ms after gen

   - *The right answer* is `gen`. README.md says "Steps that release only a moment's work take no
     blame", and the ticket at 895cb10 asked for that on nearly this graph. With `docs 1ms` the
     stretch still lasts 1s and the build 1.5s. With `gen 1ms` they take 1ms and 1s.
   - *The program* says `At 0s, for 1s: 2.0 of 4 workers idle, until docs released 5 steps`, and
     lists only `docs`. It blames `gen` with `docs 999ms` or `docs 1001ms`, and did so in six runs
     out of six on threads.
   - The rule for ties in NOTES.md gives the program's answer here, so it and README.md disagree.
     Case 1 of the review above is about the same rule.

### What else was tried, with nothing wrong
- 20,000 simulated runs and 6,000 on threads, with fuse limits from 0s to 1s, against a new
  model. It compared the timeline's rows, the joined stretches, their chains, what each step waited
  for, the pools' table and every forecast, and in simulations each fused start and the handovers.
  It took the program's word for which of several tied steps ended a stretch.
- Rule 11, against a build of 4abbf31: the same report and `--out` on 4,000 graphs. On four million
  steps, the two tangles' median times were within 6% either way. Memory is as README.md says.
- 400 files of up to 90,000 steps with one to five mistakes each, by name and by pipe. The right
  line was always shown.
- Every Unicode character in a name. Beyond those in NOTES.md, only 128 for private use are refused.
- 20 million steps on threads (17 s) and 70 million simulated (20 s, 3 GB). Exactly 2 GiB of blank
  lines, and of one line that repeats a prerequisite (44 s, 15 GB). A name of 1 GiB.
- Odd options, file names that aren't UTF-8, closed and full streams, and a run that's interrupted,
  or stopped and continued.

### For the owner to decide
1. **`critpath steps --out log >> log` loses the report and all that `log` held.** The steps' times
   replace the file, and it exits with 0 and no warning. With `> log`, the report is lost too.
   NOTES.md only protects the steps' own file. Should standard output's file be refused as well?
