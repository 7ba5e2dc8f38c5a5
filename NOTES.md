# Notes

## Open questions about the spec
1. Should a link to a link to `/dev/stdout` count as one of "its like"? The limits only let the
   program read the link that `--out` names, so it can't tell that from two links to the report's
   file. For now both are refused, if standard output goes to a file. Telling them apart needs
   `may read anything` in package.stet.
2. May the blame be approximate when thousands of steps tie? Only a pool's held `0s` steps can do
   that. If they share a large tangle of dependents, no way is known to keep both rule 11 and rule
   13. For now the blame is exact, and may be slow, as README.md says under Speed.

## Rules that must always hold
1. No step starts before all its prerequisites have succeeded.
2. A failure skips exactly the steps that depend on it. Every other step is cached, or runs once.
3. Of the ready steps that can start, a free worker takes the one with the longest remaining chain.
   No worker sleeps while a ready step could start.
4. A graph with a cycle is refused before anything runs, and the cycle that's shown is really in it.
5. The timeline accounts for all of every worker's time, and blames an idle stretch only on steps
   that the workers really waited for: an unbroken chain, each of which the next one waited for, as
   a prerequisite or for its slot.
6. Stretches never overlap, their idle times add up to all the time that was idle with no step
   ready or with one held back, and the gaps inside one are at most 1% of its length.
7. The early check of `--out` leaves nothing behind, and never changes a file that's already there.
8. A pool never has more steps running than it has slots, on threads, simulated or in a forecast.
9. Pools never change which steps succeed, fail or are skipped.
10. A cached step never takes a worker's time or a pool's slot.
11. A file with no cached step is as fast as it was before there were any, also where a million
    steps are released at once.
12. A cached step counts as a success only once its prerequisites do, and is skipped if one of them
    fails or is skipped.
13. No step is named as ending a stretch if another that ended with it released more work.
14. `--out` never replaces the file that standard output goes to.

## Other rules
- A step's remaining chain is its own cost plus the longest remaining chain among its dependents. A
  tie goes to the step that's first in the file.
- Steps are ranked once, before the run, and a failure doesn't shorten the chains. So a 10ms step
  that only a skipped one needs can go before a 20ms step.
- Fusing may come before the longest chain, within the fuse limit, since a worker counts as free only
  between handovers. `--fuse 0s` is strict.
- A worker is given the best step that can start. Unless that's in a pool, it's then given,
  while the total cost is within the fuse limit:
  - that step's dependent, if it has only one, and that one is in no pool and waits for nothing
    else, and so on;
  - the next best step that can start, unless that's in a pool, the worker already has its share of
    the steps that can start, or a dependent of a step that it has been given ranks higher.
- A step's only dependent may be fused ahead of a pool's step, as ahead of any other ready step.
- If a step's only dependent is cached and waits for nothing else, fusing goes on from that one's
  dependents, and it uses none of the limit. Any other cached dependent counts as a dependent.
- A worker's share of tiny steps goes by count. Of steps that cost 25, 25, 1 and 1us, one of two
  workers takes both long ones. Steps that are held back don't count toward a share.
- For fusing, a step that costs nothing counts as 1us, unless it's cached.
- Fused steps keep their own outcomes and times, but release other steps only once all have run.
- A step spins until a deadline on the clock, whether or not it has a core. The report warns when
  threads outnumber cores, but not when other programs take them.
- A step that fails takes its whole cost first. The rest of the graph keeps going.
- A cached step starts and ends at the moment when its last prerequisite ends, or at 0 if it has
  none. `--out` gives those times. In a blamed chain, it counts like any step that took no time.
- On threads, counting off a cached step's dependents is part of the handover that made it ready.
- A cached step's pool still has to be declared.
- Costs are rounded down to whole microseconds. The clock counts those too, so a handover that's
  shorter than one may be counted as part of the next step.
- A worker with nothing to do keeps its core for up to 200us before it sleeps, unless there are more
  workers than cores.
- A run's time includes starting its threads, but not reading or ranking the steps.
- A name is any UTF-8 without ASCII white space, control characters, line or paragraph separators,
  or marks that change the text's direction. A prerequisite that's named twice counts once.
- A `#` that starts a word begins a comment. A line ends only at LF, and outside a comment a CR
  counts as a space. After a CR in a comment, white space means spaces, tabs, CRs and form feeds.
- A step that's defined twice, or a prerequisite that isn't defined, is refused with its line.
- A pool can't have a name that reads as a cost, since that line is a step. SLOTS is only digits.
- The word after `in` is always a pool's name, even if it's `after`.
- A pool that isn't declared, like a prerequisite that isn't defined, is only looked for once the
  file has no other mistake. Then the first of either is shown.
- A file may have up to 2 GiB, and the costs of steps that aren't cached may add up to 500 years.
  Those are what the arrays' indexes and the sums can hold.
- Only one cycle is shown, in full, and it may not be the shortest.
- The report shows the eight stretches with the most idle time once they're joined, the five
  costliest steps of a chain and the first five failures, and counts the rest. A run that takes no
  time has only a summary.
- The rule for ties in README.md also picks the step whose chain is shown when the run ends.
- Freeing a slot releases nothing. So a `0s` step that waited for a slot can be named, with the step
  that made room before it in the chain.
- Only an end that finds its pool full makes room there. A later end, with a slot already free,
  takes no blame.
- A step that took no time never makes room in a pool.
- A pool is full by its steps' recorded times. So on threads, it isn't full during a handover.
- In the forecast with no limit on a pool's slots, its steps still aren't fused.
- The longest chain and the estimates in the report leave out steps that were skipped.
- `--out` refuses to replace the file that the steps came from, by name or by standard input.
- If that file is also the report's, the refusal is the one for the steps, with 2.
- The streams that `--out` may name, when they lead to the report's file, are `/dev/stdout`,
  `/dev/stderr`, a descriptor such as `/dev/fd/3`, and a link straight to one of those.
- If `--out` only comes to name the report's file during the run, it's refused after the report.
- The early check of `--out` follows links, and takes a name that ends in a slash for a folder's.
- An `--out` in a folder that the user may not enter is refused with 2, as it can't be compared with
  the steps' file.
- `--out` is saved last, whole or not at all. So a full disk or a read-only folder is only found after
  the run, and nothing is saved if the report couldn't be printed. A closed pipe exits with 141.
