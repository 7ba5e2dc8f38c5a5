// Counts off the steps that have succeeded. That lowers their dependents' counts, and a dependent
// whose count reaches zero becomes ready, or is passed if it's cached.
part of scheduler

// The steps whose counts have to go down by one, listed once for each prerequisite that succeeded.
pub type Decrements { ranks: List<Rank> = [], pub readonly size: Size = 0 }
  claim @size <= @ranks.size

pub fn Decrements.new() -> Decrements { Decrements {} }

pub inline fn Decrements.items(self) -> [Rank] { @ranks[..@size] }

// Most steps have no more dependents than this.
const few = 8

pub inline fn Decrements.add(edit self, ranks: [Rank], from: Int, to: Int) {
  require 0 <= from <= to <= ranks.size
  claim @items() == (old self).items() + ranks[from..to]

  end = @size + (to - from)
  if end + few > @ranks.size { @ranks.grow_to(end + few, 0) }

  // Copying a fixed number saves a loop whose length can't be predicted.
  if to - from <= few and from + few <= ranks.size {
    @ranks[@size..@size + few].copy_from(ranks[from..from + few])
  } else {
    @ranks[@size..end].copy_from(ranks[from..to])
  }

  @size = end
}

// Whether these decrements are the last that the step was waiting for.
pub spec fn Scheduler.is_released_by(self, decrements: [Rank], rank: Rank) -> Bool {
  0 < decrements.count_of(rank) and decrements.count_of(rank) == @unfinished.of(rank)
}

// Whether the step is ready for a worker once these decrements have been counted off.
pub spec fn Scheduler.is_ready_after(self, decrements: [Rank], rank: Rank) -> Bool {
  @ready.has(rank) or @is_released_by(decrements, rank) and not @ready.cached.has(rank)
}

// Whether `passed` has gained just the cached steps that these decrements make ready, once each.
pub spec fn Scheduler.has_passed(
  self,
  before: Scheduler,
  earlier: [Rank],
  decrements: [Rank],
) -> Bool {
  every rank: Rank {
    @passed.count_of(rank)
      == earlier.count_of(rank)
        + Int(before.ready.cached.has(rank) and before.is_released_by(decrements, rank))
  }
}

spec fn dependents_of(plan: Plan, rank: Rank) -> [Rank] {
  (starts, targets) = (plan.dependents.starts, plan.dependents.targets)
  if rank + 1 < starts.size and starts[rank] <= starts[rank + 1] <= targets.size {
    targets[starts[rank]..starts[rank + 1]]
  } else {
    []
  }
}

spec fn with_dependents(plan: Plan, decrements: [Rank], passed: [Rank]) -> [Rank] {
  decrements + passed.flat_map(rank => dependents_of(plan, rank))
}

// All that was last counted off: these decrements, and the dependents of the steps that were
// passed.
pub spec fn Scheduler.counted(self, plan: Plan, decrements: [Rank]) -> [Rank] {
  with_dependents(plan, decrements, @passed)
}

spec fn Scheduler.has_counted_off(self, before: Scheduler, decrements: [Rank]) -> Bool {
  @workers == before.workers
    and @fuse_limit == before.fuse_limit
    and @ready.has_slots_of(before.ready, none, none)
    and every rank: Rank {
      @unfinished.of(rank) == before.unfinished.of(rank) - decrements.count_of(rank)
        and @ready.has(rank) == before.is_ready_after(decrements, rank)
    }
}

// `count_off` marks the steps that became ready in the bits of one u64, so it takes this many.
const most_at_once = 64

// Counts off `ranks` in a plan with no cached steps. Every handover of such a plan comes here, so
// it's built for speed: it lowers all the counts first, and only then queues the steps.
inline fn Scheduler.count_off(edit self, ranks: [Rank]) {
  require ranks.size <= most_at_once
  proved require not @ready.has_cached
  claim @has_counted_off(old self, ranks) and @passed == old @passed

  // Nothing in this loop waits for a count, so its trips to memory overlap.
  var released: u64 = 0
  for at, rank in ranks {
    invariant every it: Rank {
      @unfinished.of(it) == (old @unfinished).of(it) - ranks[..at].count_of(it)
    }

    invariant every bit in 0..64 {
      if has_bit(released, bit) { bit < at and @unfinished.of(ranks[bit]) == 0 }
    }

    invariant every it: Rank {
      if ranks[..at].count_of(it) > 0 and @unfinished.of(it) == 0 { is_marked(ranks, released, it) }
    }

    is_ready = @unfinished.lower(rank) == 0
    released |= u64(is_ready) << at
  }

  while released != 0 {
    invariant every it: Rank {
      (@ready.has(it) or is_marked(ranks, released, it)) == (old self).is_ready_after(ranks, it)
    }

    @ready.add(ranks[masks.first_set_bit(released)])
    released = masks.clear_first_set_bit(released)
  }
}

spec fn is_marked(ranks: [Rank], marks: u64, rank: Rank) -> Bool {
  any bit in 0..ranks.size { has_bit(marks, bit) and ranks[bit] == rank }
}

// Does the job of `count_off` in a plan with cached steps. It has to ask of each step that becomes
// ready whether it's cached, and it's kept apart so that other plans don't pay for that.
inline fn Scheduler.count_off_or_pass(edit self, ranks: [Rank]) {
  claim @has_counted_off(old self, ranks) and @has_passed(old self, old @passed, ranks)
  claim (old @passed).is_prefix_of(@passed)

  for at, rank in ranks {
    invariant @has_counted_off(old self, ranks[..at])
      and @has_passed(old self, old @passed, ranks[..at])
    invariant (old @passed).is_prefix_of(@passed)

    if @unfinished.lower(rank) > 0 { continue }
    if @ready.cached.has(rank) { @passed.push(rank) } else { @ready.add(rank) }
  }
}

// A cached step succeeds as soon as it's ready. So after `ranks`, this counts off the dependents of
// each step that's been passed, which may pass more.
fn Scheduler.pass_on(edit self, plan: Plan, ranks: [Rank]) {
  claim @has_counted_off(old self, @counted(plan, ranks))
  claim @has_passed(old self, old @passed, @counted(plan, ranks))

  @count_off_or_pass(ranks)
  var done = 0
  while done < @passed.size {
    invariant 0 <= done <= @passed.size
    invariant @has_counted_off(old self, with_dependents(plan, ranks, @passed[..done]))
    invariant @has_passed(old self, old @passed, with_dependents(plan, ranks, @passed[..done]))

    @count_off_or_pass(plan.dependents.of(@passed[done]))
    done += 1
  }
}

// Counts off `decrements`, readies the steps that were waiting only for those or for cached steps
// after them, and empties the list.
pub inline fn Scheduler.finish(edit self, plan: Plan, edit decrements: Decrements) {
  claim @has_counted_off(old self, @counted(plan, (old decrements).items()))
    and decrements.size == 0
  claim @has_passed(old self, [], @counted(plan, (old decrements).items()))

  ranks = decrements.items()
  @passed.clear()
  if @ready.has_cached {
    @pass_on(plan, ranks)
  } else {
    var done = 0
    while done < ranks.size {
      end = min(done + most_at_once, ranks.size)
      @count_off(ranks[done..end])
      done = end
    }
  }

  decrements.size = 0
}
