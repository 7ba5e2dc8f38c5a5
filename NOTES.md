# Notes

## Rules that must always hold
1. No step starts, or counts as cached, before all its prerequisites have succeeded. A failure skips
   exactly the steps that depend on it, cached or not, and whatever the pools. Every other step is
   cached, or runs once.
2. Of the ready steps that can start, a free worker takes the one with the longest remaining chain.
   No worker sleeps while a ready step could start.
3. A graph with a cycle is refused before anything runs, and the cycle that's shown is really in it.
4. A pool never has more steps running than it has slots, on threads, simulated or in a forecast.
5. A cached step never takes a worker's time or a pool's slot.
6. The timeline accounts for all of every worker's time. Stretches never overlap, their idle times
   add up to all the time that was idle with no step ready or with one held back, and the gaps
   inside one are at most 1% of its length.
7. A stretch is blamed only on steps that the workers really waited for: an unbroken chain, each of
   which the next one waited for, as a prerequisite or for its slot. No step is named as ending it
   if another that ended with it released more work.
8. `--out` never replaces the file that standard output goes to, and its early check creates and
   changes nothing.

## Other rules

### Reading the file
- A name is any UTF-8 without ASCII white space, control characters, line or paragraph separators,
  or marks that change the text's direction. A prerequisite that's named twice counts once.
- A `#` that starts a word begins a comment. A line ends only at LF, and outside a comment a CR
  counts as a space. After a CR in a comment, white space means spaces, tabs, CRs and form feeds.
- Costs are rounded down to whole microseconds.
- A pool can't have a name that reads as a cost, and SLOTS is only digits. The word after `in` is
  always a pool's name, even if it's `after`. A cached step's pool still has to be declared.
- A step that's defined twice is refused with its line. So is the first prerequisite that isn't
  defined or pool that isn't declared, but only if the file has no other mistake.
- A file may have up to 2 GiB, and the costs of steps that aren't cached may add up to 500 years.
  Those are what the arrays' indexes and the sums can hold.
- Only one cycle is shown, in full, and it may not be the shortest.

### Choosing a step
- Steps are ranked once, before the run, and a failure doesn't shorten the chains. So a 10ms step
  that only a skipped one needs can go before a 20ms step.

### Fusing
- A worker is given the best step that can start. Unless that's in a pool, it's then given these,
  while the total cost is within the fuse limit. A step that costs nothing counts as 1us here.
  - First comes that step's dependent, if it has only one, and that one is in no pool and waits for
    nothing else, and so on. If that dependent is cached, it uses none of the limit, and fusing goes
    on from its dependents. Any other cached dependent counts as a dependent. Steps in such a chain
    that are skipped still use up the limit.
  - Then comes the next best step that can start, unless that's in a pool, a dependent of a step
    that the worker has been given ranks higher, or the worker already has its share. A share goes
    by the count of the steps that can start. So of steps that cost 25, 25, 1 and 1us, one of two
    workers takes both long ones.
- A worker counts as free only between handovers. So a fused dependent may go ahead of any better
  step, in a pool or not, and fused steps release others only once all of them have run. Each keeps
  its own outcome and times. `--fuse 0s` is strict.

### Time
- A step spins until a deadline on the clock, whether or not it has a core, and one that fails takes
  its whole cost first. The report warns when threads outnumber cores, but not when other programs
  take them.
- A cached step starts and ends at the moment when its last prerequisite ends, or at 0 if it has
  none. `--out` gives those times. On threads, counting off its dependents is part of the handover
  that made it ready.
- The clock counts whole microseconds, so a shorter handover may count as part of the next step.
- A worker with nothing to do keeps its core for up to 200us before it sleeps, unless there are more
  workers than cores.
- A run's time includes starting its threads, but not reading or ranking the steps.

### The report
- It shows the eight stretches with the most idle time once they're joined, the five costliest steps
  of a chain and the first five failures, and counts the rest. A run that takes no time has only a
  summary.
- The rule for ties in README.md also picks the step whose chain is shown when the run ends.
- In a blamed chain, a cached step counts like any step that took no time.
- The longest chain and the forecasts leave out steps that were skipped. In the forecast with no
  limit on a pool's slots, its steps still aren't fused.

### Making room in a pool
- A step makes room only if it took some time, and its end found the pool full. A pool is full by
  its steps' recorded times, so on threads it isn't full during a handover.
- Making room releases nothing. So a `0s` step that waited for a slot can be named as ending a
  stretch, with the step that made room before it in the chain.

### `--out`
- The steps' own file, by name or by standard input, is refused first, with 2, even if it's also the
  report's. So is a path in a folder that the user may not enter, as it can't be compared.
- The early check follows links, and takes a name that ends in a slash for a folder's.
- The streams that it may name, when they lead to the report's file, are `/dev/stdout`,
  `/dev/stderr`, a descriptor such as `/dev/fd/3`, and a link straight to one of those. A link to
  such a link is refused.
- It's saved last, whole or not at all. So a full disk, a read-only folder, or a name that only came
  to be the report's file during the run is found after the report. Nothing is saved if the report
  couldn't be printed. A closed pipe exits with 141.
