# Notes

## Open questions about the spec
- **May fusing come before "longest chain first"?** The spec asks for both, and they can disagree.
  A worker counts as free only between handovers. So when it has been given a tiny step together
  with that step's only dependent, it runs the dependent even if a step with a longer chain is
  ready. That lasts for at most the fuse limit, and `--fuse 0s` turns it off.
- **Does a failure shorten the chains?** Here it doesn't. Steps are ranked once, before the run, so
  a chain still counts steps that a failure has since ruled out.

## Rules that must always hold
1. No step starts before all its prerequisites have succeeded.
2. A failure skips exactly the steps that depend on it. Every other step runs, and runs once.
3. A free worker takes the ready step with the longest remaining chain, and doesn't sleep while a
   step is waiting for a worker.
4. A graph with a cycle is refused before anything runs, and the cycle that's shown is really in it.
5. The timeline accounts for all of every worker's time, and blames an idle stretch only on steps
   that the workers really waited for.
