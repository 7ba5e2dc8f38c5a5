// Chooses a free worker's next batch: the best step that can start, and the tiny neighbors that are
// fused with it.
//
// A step's *follower* is its only dependent, if that waits for nothing else, is in no pool and fits
// in the batch. Running it on the same worker takes nothing away from the others, since they
// couldn't have started it any sooner.
part of scheduler

// A step to run. Once it has, it counts toward the dependents at `from..to` in the plan's targets.
//
// A step whose follower is in the batch has none there, since that mustn't be queued as well. Nor
// does one that fails. Its dependents' counts never reach zero, and so nor do their dependents',
// which leaves exactly those steps unstarted when the run is over.
pub data Job { rank: Rank, from: u32, to: u32 }

// The steps that a worker is given in one handover, and their total cost. It's reused for the next.
pub type Batch {
  pub readonly jobs: List<Job> = [],
  pub readonly cost: Micros = 0,
  // The pool in which its one step holds a slot, which the worker has to free.
  pub readonly pool: u32? = none,
}

pub spec fn cost_of(plan: Plan, jobs: [Job]) -> Int {
  jobs.sum(job => plan.costs.list().get(job.rank) else 0)
}

pub fn Batch.new() -> Batch { Batch {} }

// Even a step that costs nothing takes a moment, so it uses up some of a batch's room.
inline fn weight(plan: Plan, rank: Rank) -> Micros { max(plan.costs.at(rank), 1) }

// Goes on from a step for as long as the only dependent is cached and waits for nothing else.
fn Scheduler.past_cached(self, plan: Plan, first: Rank) -> Rank {
  claim dependents_of(plan, result) is not [only]
    or not @ready.cached.has(only)
    or @unfinished.of(only) != 1

  var last = first
  while plan.dependents.of(last) is [only]
      and @ready.cached.has(only)
      and @unfinished.at(only) == 1 {
    last = only
  }

  last
}

// Ranks below every step.
const worst_rank = Rank.max_value()

// Where a chain could go after a step: its best dependent, and whether that's its follower.
data Link { job: Job, best: Rank = worst_rank, is_follower: Bool = false }

// A full batch needs only the job, so with no `room` this doesn't look at the dependents.
inline fn Scheduler.link_from(self, plan: Plan, rank: Rank, room: Micros) -> Link {
  // The step takes over the dependents of any cached steps that wait only for it.
  last = if room > 0 and @ready.has_cached { @past_cached(plan, rank) } else { rank }
  job = Job { rank, from: plan.dependents.starts[last], to: plan.dependents.starts[Int(last) + 1] }
  if room <= 0 or job.from >= job.to { return Link { job } }

  best = plan.dependents.targets[job.from]
  is_follower = job.to - job.from == 1
    and @unfinished.at(best) == 1
    and weight(plan, best) <= room
    and not @ready.is_pooled(best)
  Link { job, best, is_follower }
}

// As `add_chain`, for the followers of a step that fails. They're skipped, so they aren't added,
// but they use up `room` all the same.
inline fn Scheduler.skip_chain(self, plan: Plan, edit room: Micros, first: Rank) -> Rank {
  var rank = first
  loop {
    room -= weight(plan, rank)
    link = @link_from(plan, rank, room)
    if not link.is_follower { return link.best }
    rank = link.best
  }
}

// Adds `first` to the batch, and then its followers, and takes their weights from `room`. Returns
// the best dependent of the last of them, or `worst_rank` if there's none or no room is left.
inline fn Scheduler.add_chain(
  self,
  plan: Plan,
  edit batch: Batch,
  edit room: Micros,
  first: Rank,
) -> Rank {
  claim (old batch.jobs).is_prefix_of(batch.jobs)
    and batch.jobs.get(old batch.jobs.size)?.rank == first
  claim batch.cost - old batch.cost == cost_of(plan, batch.jobs) - cost_of(plan, old batch.jobs)
  claim batch.cost + room <= old batch.cost + old room
  claim room >= 0 or batch.jobs.size == old batch.jobs.size + 1 and weight(plan, first) > old room
  claim batch.pool == old batch.pool
    and (old room > 0 or batch.jobs.size == old batch.jobs.size + 1)
  claim every at in old batch.jobs.size + 1..batch.jobs.size {
    not @ready.is_pooled(batch.jobs[at].rank) and not @ready.cached.has(batch.jobs[at].rank)
  }

  var rank = first
  loop {
    // The first time around adds `first`, and later ones leave it in its place.
    invariant if batch.jobs.get(old batch.jobs.size) is some(job) {
      job.rank == first
    } else {
      rank == first and room == old room
    }

    invariant batch.cost - old batch.cost
      == cost_of(plan, batch.jobs) - cost_of(plan, old batch.jobs)

    batch.cost += plan.costs.at(rank)
    room -= weight(plan, rank)
    Link { job, best, is_follower } = @link_from(plan, rank, room)
    will_fail = plan.failing.has(rank)
    batch.jobs.push(Job { ..job, to: if is_follower or will_fail { job.from } else { job.to } })

    if not is_follower { return best }
    if will_fail { return @skip_chain(plan, edit room, best) }
    rank = best
  }
}

// Whether only steps that are among the jobs were lost, and the queue lost its best ones.
spec fn is_dealt(before: ReadySteps, after: ReadySteps, jobs: [Job]) -> Bool {
  has_lost_its_best(before.queue, after.queue)
    and has_same_held_back(before, after)
    and every rank: Rank {
      if before.queue.has(rank) and not after.queue.has(rank) {
        any job in jobs { job.rank == rank }
      }
    }
}

spec fn has_same_held_back(before: ReadySteps, after: ReadySteps) -> Bool {
  every rank: Rank { after.holds_back(rank) == before.holds_back(rank) }
}

spec fn has_lost_its_best(before: ReadyQueue, after: ReadyQueue) -> Bool {
  every kept: Rank {
    if after.has(kept) {
      before.has(kept) and every worse: Rank {
        if worse > kept and before.has(worse) { after.has(worse) }
      }
    }
  }
}

// Gives a free worker the step with the longest remaining chain of those that can start. If that
// step is tiny and in no pool, it's fused with its neighbors: those that follow it in the graph,
// and then those that are next in the queue, up to the first that's in a pool.
pub inline fn Scheduler.fill(edit self, plan: Plan, edit batch: Batch) {
  require @ready.size() > 0
  claim batch.jobs.size > 0
    and (old @ready).queue.is_smallest(batch.jobs[0].rank)
    and not @ready.queue.has(batch.jobs[0].rank)
  claim batch.cost == cost_of(plan, batch.jobs)
    and (batch.jobs.size == 1 or batch.cost <= @fuse_limit)
  claim is_dealt(old @ready, @ready, batch.jobs)
  claim identical(self, Scheduler { ..old self, ready: @ready })

  // A step in a pool takes a slot there, and is never fused.
  claim batch.pool == @ready.membership.pool_of(batch.jobs[0].rank)
    and @ready.has_slots_of(old @ready, none, batch.pool)
  claim batch.jobs.size == 1 or every job in batch.jobs { not @ready.is_pooled(job.rank) }

  // No worker is given a cached step, so none takes a slot either.
  claim every job in batch.jobs { not @ready.cached.has(job.rank) }

  // Taking more than a fair share of the queue could leave another worker with nothing.
  var unshared = @ready.size() - @workers, best_dependent = worst_rank
  var best = @ready.peek()
  batch.pool = @ready.take_peeked(best)
  batch.jobs.clear()
  batch.cost = 0
  var room = if batch.pool is none { @fuse_limit } else { 0 }
  while room > 1 and unshared >= @workers {
    invariant (old @ready).queue.is_smallest(batch.jobs.first()?.rank else best)
      and not @ready.queue.has(batch.jobs.first()?.rank else best)
    invariant batch.jobs.is_empty() or weight(plan, best) <= room
    invariant batch.cost == cost_of(plan, batch.jobs)
    invariant batch.pool is not none or batch.cost + room <= @fuse_limit
    invariant not @ready.cached.has(best)
      and every job in batch.jobs { not @ready.cached.has(job.rank) }
    invariant has_lost_its_best(old @ready.queue, @ready.queue)
    invariant every rank: Rank {
      if (old @ready).queue.has(rank) and not @ready.queue.has(rank) {
        rank == best or any job in batch.jobs { job.rank == rank }
      }
    }

    best_dependent = min(best_dependent, @add_chain(plan, edit batch, edit room, best))

    // A batch's dependents aren't released until all of it has run. So it mustn't go on to a step
    // that ranks below one of them, or tiny steps on the critical path would wait for filler.
    best = @ready.peek()
    if weight(plan, best) > room or best > best_dependent or @ready.is_pooled(best) { return }
    _ = @ready.take_peeked(best)
    unshared -= @workers
  }

  _ = @add_chain(plan, edit batch, edit room, best)
}
