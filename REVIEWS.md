# Reviews

## 2027-01-07, at 1291617, after cached steps
**No bug found.** What was tried, all on the built program:
- 23,000 simulated runs and 12,000 on threads, of random graphs with cached steps, pools, failures,
  ties and shuffled lines, against a model written for this review. It compared outcomes, chains,
  the pools' limits and the idle totals. Without fusing, it also compared every forecast and every
  simulated start. Changing a cached step's cost or pool changed nothing in a simulation.
- 14 shapes of 250,000 to two million steps, on 4 and 256 threads and simulated: chains, combs, fans
  and a cycle of cached steps, one pool, 500,000 pools, and long names. The slowest took 6.7 s.
- Odd costs, 500 years of work, keywords as names, CRs, byte order marks, a mistake on line
  1,000,004, the same file twice, a file over 2 GiB, and one cut short while it was read.
- `--out` through links, pipes, devices and standard output, the program piped into itself, pipes
  that stall for 40 to 70 s, a 70 s step, and four threads on one core.

### For the owner to decide
Each of these follows a rule in NOTES.md, so none is counted as a bug. The worst is first.

1. **With a pool, a tie can blame a step that the idle workers didn't wait for.** Run this with
   `-j 4 --simulate`:

       pool link 1
       big 20s in link
       x 5s
       y 5s
       l1 1s in link after x
       l2 1s in link after x
       l3 1s in link after x
       f1 10s after y
       f2 10s after y
       f3 10s after y

   The first stretch lasts 5s, "until x released 3 steps", and is blamed on `x`. But those three
   can't start until 20s, and it's `y`'s steps that end the stretch. With `x 1s` it still lasts 5s,
   and with `y 1s` it lasts 1s. The tie goes by the steps released, held back or not, while rule 5
   speaks of "steps that the workers really waited for". Should held-back steps count in a tie?
2. **A cached step passes on its prerequisites' wait, and their failure.** This is the open question
   in NOTES.md. `conf 5s`, `gen 8s cached after conf` and `use 5s after gen` take 10s on two
   workers. If `gen`'s result counted as already there, they'd take 5s. If `conf` fails, both of
   the others are skipped, and the first line says `0 cached`.
3. **A cached step can add handovers, by stopping other steps from being fused.** The ticket says
   that it "adds no handover". A chain of 100,000 steps of 1us takes 2,000 handovers. Give each of
   them one more dependent, which is cached and which nothing needs, and it takes 100,000. The
   run's time was the same here, on threads and simulated.
4. **Cached steps count among those that a step released.** After `a 5s`, put four cached steps and
   two of 1s. On two workers, the stretch lasts "until a released 6 steps", though only two of them
   were work for anyone.
5. **`cat steps | critpath --out steps` replaces the steps** with their times, and gives no warning.
   Naming the file, or `< steps`, is refused.
6. **An `--out` that can't be written is only found after the whole run,** unless it's a folder or
   its folder is missing. `a 3s` with `--out /proc/x` ran for 3s, printed its report, and then said
   "access is denied". The steps' times are lost.
