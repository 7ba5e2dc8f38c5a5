// Decides what each free worker does next. It knows nothing of clocks or threads, so the threads
// and the simulation share it.
import masks
import ./counts { Counts }
import ./plan { Plan }
import ./ranking { Rank }
import ./ready_queue { ReadyQueue }
import ./ready_steps { ReadySteps }
import ./steps { Micros }
import ./trace { WorkerCount }

// A step to run. Once it has, it counts toward the dependents at `from..to` in the plan's targets.
//
// A step whose follower is in the batch has none there, since that mustn't be queued as well. Nor
// does one that fails. Its dependents' counts never reach zero, and so nor do their dependents',
// which leaves exactly those steps unstarted when the run is over.
pub data Job { rank: Rank, from: u32, to: u32 }

// The steps that a worker is given in one handover, and their total cost. It's reused for the next.
pub type Batch {
  pub readonly jobs: List<Job> = [],
  pub readonly cost: Micros = 0,
  // The pool in which its one step holds a slot, which the worker has to free.
  pub readonly pool: u32? = none,
}

pub spec fn cost_of(plan: Plan, jobs: [Job]) -> Int {
  jobs.sum(job => plan.costs.list().get(job.rank) else 0)
}

pub fn Batch.new() -> Batch { Batch {} }

// The steps whose counts have to go down by one, listed once for each prerequisite that succeeded.
pub type Decrements { ranks: List<Rank> = [], pub readonly size: Size = 0 }
  claim @size <= @ranks.size

pub fn Decrements.new() -> Decrements { Decrements {} }

pub inline fn Decrements.items(self) -> [Rank] { @ranks[..@size] }

// Most steps have no more dependents than this.
const few = 8

pub inline fn Decrements.add(edit self, ranks: [Rank], from: Int, to: Int) {
  require 0 <= from <= to <= ranks.size
  claim @items() == (old self).items() + ranks[from..to]

  end = @size + (to - from)
  if end + few > @ranks.size { @ranks.grow_to(end + few, 0) }

  // Copying a fixed number saves a loop whose length can't be predicted.
  if to - from <= few and from + few <= ranks.size {
    @ranks[@size..@size + few].copy_from(ranks[from..from + few])
  } else {
    @ranks[@size..end].copy_from(ranks[from..to])
  }

  @size = end
}

pub type Scheduler {
  pub unfinished: Counts,
  pub ready: ReadySteps,
  pub workers: WorkerCount,
  // A batch of several steps costs at most this much.
  pub fuse_limit: Micros,
  // The cached steps that became ready in the last `finish`, or at the start.
  pub passed: List<Rank>,
}

fn cached_at_start(plan: Plan) -> List<Rank> {
  claim every rank: Rank {
    result.count_of(rank) == Int(plan.cached.has(rank) and plan.ready_at_start.has(rank))
  }

  var found = List<Rank>()
  for rank in plan.cached.iter() {
    invariant every it: Rank {
      found.count_of(it)
        == Int(plan.cached.has(it) and not _rest.has(it) and plan.ready_at_start.has(it))
    }

    if plan.ready_at_start.is_queued(Rank(rank)) { found.push(Rank(rank)) }
  }

  found
}

// `limits` stands in for the plan's own.
pub fn Scheduler.new(
  plan: Plan,
  limits: [Size?],
  workers: WorkerCount,
  fuse_limit: Micros,
) -> Scheduler {
  // It starts as the plan says, with the cached steps that need nothing else already counted off.
  claim every rank: Rank {
    lowered_by = result.counted(plan, []).count_of(rank)
    count = plan.prerequisite_counts.of(rank)
    times_ready = Int(plan.ready_at_start.has(rank)) + Int(0 < lowered_by and lowered_by == count)
    result.unfinished.of(rank) == count - lowered_by
      and result.ready.has(rank) == (times_ready > 0 and not plan.cached.has(rank))
      and result.passed.count_of(rank) == if plan.cached.has(rank) { times_ready } else { 0 }
  }

  claim result.workers == workers and result.fuse_limit == fuse_limit
  claim result.ready.is_unused(plan.membership, limits)
    and identical(result.ready.cached, plan.cached)

  var scheduler = Scheduler {
    unfinished: plan.prerequisite_counts,
    ready: ReadySteps.new(plan, limits),
    workers,
    fuse_limit,
    passed: cached_at_start(plan),
  }

  scheduler.pass_on(plan, [])
  scheduler
}

// Even a step that costs nothing takes a moment, so it uses up some of a batch's room.
inline fn weight(plan: Plan, rank: Rank) -> Micros { max(plan.costs.at(rank), 1) }

// Goes on from a step for as long as the only dependent is cached and waits for nothing else.
fn Scheduler.past_cached(self, plan: Plan, first: Rank) -> Rank {
  claim dependents_of(plan, result) is not [only]
    or not @ready.cached.has(only)
    or @unfinished.of(only) != 1

  var last = first
  while plan.dependents.of(last) is [only]
      and @ready.cached.has(only)
      and @unfinished.at(only) == 1 {
    last = only
  }

  last
}

// Adds `first` to the batch, and then its followers for as long as they fit in `room`. If there's
// room left, it returns the best dependent of the last of them, or else a rank below all others.
//
// A step's follower is its only dependent, if that waits for nothing else and is in no pool.
// Running it on the same worker takes nothing away from the others, since they couldn't have
// started it any sooner. If that dependent is cached, the step takes over its dependents instead.
inline fn Scheduler.add_chain(
  self,
  plan: Plan,
  edit batch: Batch,
  edit room: Micros,
  first: Rank,
) -> Rank {
  claim (old batch.jobs).is_prefix_of(batch.jobs)
    and batch.jobs.get(old batch.jobs.size)?.rank == first
  claim batch.cost - old batch.cost == cost_of(plan, batch.jobs) - cost_of(plan, old batch.jobs)
  claim batch.cost + room <= old batch.cost + old room
  claim room >= 0 or batch.jobs.size == old batch.jobs.size + 1 and weight(plan, first) > old room
  claim batch.pool == old batch.pool
    and (old room > 0 or batch.jobs.size == old batch.jobs.size + 1)
  claim every at in old batch.jobs.size + 1..batch.jobs.size {
    not @ready.is_pooled(batch.jobs[at].rank) and not @ready.cached.has(batch.jobs[at].rank)
  }

  var last = first, is_skipped = false
  loop {
    invariant if batch.jobs.get(old batch.jobs.size) is some(job) {
      job.rank == first
    } else {
      last == first and not is_skipped and room == old room
    }

    invariant batch.cost - old batch.cost
      == cost_of(plan, batch.jobs) - cost_of(plan, old batch.jobs)

    cost = plan.costs.at(last)
    room -= max(cost, 1)
    tail = if room > 0 and @ready.has_cached { @past_cached(plan, last) } else { last }
    (from, to) = (plan.dependents.starts[tail], plan.dependents.starts[Int(tail) + 1])
    var next = Rank.max_value(), is_followed = false
    if room > 0 and from < to {
      next = plan.dependents.targets[from]
      is_followed = to - from == 1
        and @unfinished.at(next) == 1
        and weight(plan, next) <= room
        and not @ready.is_pooled(next)
    }

    if not is_skipped {
      is_skipped = plan.failing.has(last)
      batch.jobs.push(Job {
        rank: last,
        from,
        to: if is_followed or is_skipped { from } else { to },
      })

      batch.cost += cost
    }

    if not is_followed { return next }
    last = next
  }
}

// Whether only steps that are among the jobs were lost, and the queue lost its best ones.
spec fn is_dealt(before: ReadySteps, after: ReadySteps, jobs: [Job]) -> Bool {
  has_lost_its_best(before.queue, after.queue)
    and has_same_held_back(before, after)
    and every rank: Rank {
      if before.queue.has(rank) and not after.queue.has(rank) {
        any job in jobs { job.rank == rank }
      }
    }
}

spec fn has_same_held_back(before: ReadySteps, after: ReadySteps) -> Bool {
  every rank: Rank { after.holds_back(rank) == before.holds_back(rank) }
}

spec fn has_lost_its_best(before: ReadyQueue, after: ReadyQueue) -> Bool {
  every kept: Rank {
    if after.has(kept) {
      before.has(kept) and every worse: Rank {
        if worse > kept and before.has(worse) { after.has(worse) }
      }
    }
  }
}

// Gives a free worker the step with the longest remaining chain of those that can start. If that
// step is tiny and in no pool, it's fused with its neighbors: those that follow it in the graph,
// and then those that are next in the queue, up to the first that's in a pool.
pub inline fn Scheduler.fill(edit self, plan: Plan, edit batch: Batch) {
  require @ready.size() > 0
  claim batch.jobs.size > 0
    and (old @ready).queue.is_smallest(batch.jobs[0].rank)
    and not @ready.queue.has(batch.jobs[0].rank)
  claim batch.cost == cost_of(plan, batch.jobs)
    and (batch.jobs.size == 1 or batch.cost <= @fuse_limit)
  claim is_dealt(old @ready, @ready, batch.jobs)
  claim identical(self, Scheduler { ..old self, ready: @ready })

  // A step in a pool takes a slot there, and is never fused.
  claim batch.pool == @ready.membership.pool_of(batch.jobs[0].rank)
    and @ready.has_slots_of(old @ready, none, batch.pool)
  claim batch.jobs.size == 1 or every job in batch.jobs { not @ready.is_pooled(job.rank) }

  // No worker is given a cached step, so none takes a slot either.
  claim every job in batch.jobs { not @ready.cached.has(job.rank) }

  // Taking more than a fair share of the queue could leave another worker with nothing.
  var unshared = @ready.size() - @workers, best_dependent = Rank.max_value()
  var best = @ready.peek()
  batch.pool = @ready.take_peeked(best)
  batch.jobs.clear()
  batch.cost = 0
  var room = if batch.pool is none { @fuse_limit } else { 0 }
  while room > 1 and unshared >= @workers {
    invariant (old @ready).queue.is_smallest(batch.jobs.first()?.rank else best)
      and not @ready.queue.has(batch.jobs.first()?.rank else best)
    invariant batch.jobs.is_empty() or weight(plan, best) <= room
    invariant batch.cost == cost_of(plan, batch.jobs)
    invariant batch.pool is not none or batch.cost + room <= @fuse_limit
    invariant not @ready.cached.has(best)
      and every job in batch.jobs { not @ready.cached.has(job.rank) }
    invariant has_lost_its_best(old @ready.queue, @ready.queue)
    invariant every rank: Rank {
      if (old @ready).queue.has(rank) and not @ready.queue.has(rank) {
        rank == best or any job in batch.jobs { job.rank == rank }
      }
    }

    best_dependent = min(best_dependent, @add_chain(plan, edit batch, edit room, best))

    // A batch's dependents aren't released until all of it has run. So it mustn't go on to a step
    // that ranks below one of them, or tiny steps on the critical path would wait for filler.
    best = @ready.peek()
    if weight(plan, best) > room or best > best_dependent or @ready.is_pooled(best) { return }
    _ = @ready.take_peeked(best)
    unshared -= @workers
  }

  _ = @add_chain(plan, edit batch, edit room, best)
}

// Whether these decrements are the last that the step was waiting for.
pub spec fn Scheduler.is_released_by(self, decrements: [Rank], rank: Rank) -> Bool {
  0 < decrements.count_of(rank) and decrements.count_of(rank) == @unfinished.of(rank)
}

// Whether the step is ready for a worker once these decrements have been counted off.
pub spec fn Scheduler.is_ready_after(self, decrements: [Rank], rank: Rank) -> Bool {
  @ready.has(rank) or @is_released_by(decrements, rank) and not @ready.cached.has(rank)
}

// Whether `passed` has gained just the cached steps that these decrements make ready, once each.
pub spec fn Scheduler.has_passed(
  self,
  before: Scheduler,
  earlier: [Rank],
  decrements: [Rank],
) -> Bool {
  every rank: Rank {
    @passed.count_of(rank)
      == earlier.count_of(rank)
        + Int(before.ready.cached.has(rank) and before.is_released_by(decrements, rank))
  }
}

spec fn dependents_of(plan: Plan, rank: Rank) -> [Rank] {
  (starts, targets) = (plan.dependents.starts, plan.dependents.targets)
  if rank + 1 < starts.size and starts[rank] <= starts[rank + 1] <= targets.size {
    targets[starts[rank]..starts[rank + 1]]
  } else {
    []
  }
}

spec fn with_dependents(plan: Plan, decrements: [Rank], passed: [Rank]) -> [Rank] {
  decrements + passed.flat_map(rank => dependents_of(plan, rank))
}

// All that was last counted off: these decrements, and the dependents of the steps that were
// passed.
pub spec fn Scheduler.counted(self, plan: Plan, decrements: [Rank]) -> [Rank] {
  with_dependents(plan, decrements, @passed)
}

spec fn Scheduler.has_counted_off(self, before: Scheduler, decrements: [Rank]) -> Bool {
  @workers == before.workers
    and @fuse_limit == before.fuse_limit
    and @ready.has_slots_of(before.ready, none, none)
    and every rank: Rank {
      @unfinished.of(rank) == before.unfinished.of(rank) - decrements.count_of(rank)
        and @ready.has(rank) == before.is_ready_after(decrements, rank)
    }
}

inline fn Scheduler.count_off(edit self, ranks: [Rank]) {
  require ranks.size <= 64
  proved require not @ready.has_cached
  claim @has_counted_off(old self, ranks) and @passed == old @passed

  // Nothing in this loop waits for a count, so its trips to memory overlap.
  var released: u64 = 0
  for at, rank in ranks {
    invariant every it: Rank {
      @unfinished.of(it) == (old @unfinished).of(it) - ranks[..at].count_of(it)
    }

    invariant every bit in 0..64 {
      if has_bit(released, bit) { bit < at and @unfinished.of(ranks[bit]) == 0 }
    }

    invariant every it: Rank {
      if ranks[..at].count_of(it) > 0 and @unfinished.of(it) == 0 { is_marked(ranks, released, it) }
    }

    is_ready = @unfinished.lower(rank) == 0
    released |= u64(is_ready) << at
  }

  while released != 0 {
    invariant every it: Rank {
      (@ready.has(it) or is_marked(ranks, released, it)) == (old self).is_ready_after(ranks, it)
    }

    @ready.add(ranks[masks.first_set_bit(released)])
    released = masks.clear_first_set_bit(released)
  }
}

spec fn is_marked(ranks: [Rank], marks: u64, rank: Rank) -> Bool {
  any bit in 0..ranks.size { has_bit(marks, bit) and ranks[bit] == rank }
}

// As `count_off`, for a plan with cached steps.
inline fn Scheduler.count_off_or_pass(edit self, ranks: [Rank]) {
  claim @has_counted_off(old self, ranks) and @has_passed(old self, old @passed, ranks)
  claim (old @passed).is_prefix_of(@passed)

  for at, rank in ranks {
    invariant @has_counted_off(old self, ranks[..at])
      and @has_passed(old self, old @passed, ranks[..at])
    invariant (old @passed).is_prefix_of(@passed)

    if @unfinished.lower(rank) > 0 { continue }
    if @ready.cached.has(rank) { @passed.push(rank) } else { @ready.add(rank) }
  }
}

// A cached step succeeds as soon as it's ready. So after `ranks`, this counts off the dependents of
// each step that's been passed, which may pass more.
fn Scheduler.pass_on(edit self, plan: Plan, ranks: [Rank]) {
  claim @has_counted_off(old self, @counted(plan, ranks))
  claim @has_passed(old self, old @passed, @counted(plan, ranks))

  @count_off_or_pass(ranks)
  var done = 0
  while done < @passed.size {
    invariant 0 <= done <= @passed.size
    invariant @has_counted_off(old self, with_dependents(plan, ranks, @passed[..done]))
    invariant @has_passed(old self, old @passed, with_dependents(plan, ranks, @passed[..done]))

    @count_off_or_pass(plan.dependents.of(@passed[done]))
    done += 1
  }
}

// Counts off `decrements`, readies the steps that were waiting only for those or for cached steps
// after them, and empties the list.
pub inline fn Scheduler.finish(edit self, plan: Plan, edit decrements: Decrements) {
  claim @has_counted_off(old self, @counted(plan, (old decrements).items()))
    and decrements.size == 0
  claim @has_passed(old self, [], @counted(plan, (old decrements).items()))

  ranks = decrements.items()
  @passed.clear()
  if @ready.has_cached {
    @pass_on(plan, ranks)
  } else {
    var done = 0
    while done < ranks.size {
      end = min(done + 64, ranks.size)
      @count_off(ranks[done..end])
      done = end
    }
  }

  decrements.size = 0
}
