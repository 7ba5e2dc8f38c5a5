// The steps that are ready and haven't been handed over, whether they can start or are held back.
// A cached step is never among them.
import bitset { BitSet }
import ./plan { Plan }
import ./pools { Membership }
import ./ranking { Rank }
import ./ready_queue { ReadyQueue }
import ./slots { Slots }

pub type ReadySteps {
  // Those that can start.
  pub readonly queue: ReadyQueue,
  pub readonly membership: Membership,
  pub readonly pools: List<Slots>,
  pub readonly cached: BitSet,
  // Without any, a run needn't ask of each step whether it's cached.
  pub readonly has_cached: Bool,
}
  claim @has_cached or every rank: Rank { not @cached.has(rank) }
  // Nothing can give a cached step to a worker, now or when a slot is freed.
  claim every rank: Rank {
    if @cached.has(rank) {
      not @queue.has(rank) and every slots in @pools { not slots.lists(rank) }
    }
  }
  claim every pool in 0..@pools.size { @pools[pool].is_backed_by(@queue) }
  claim every pool in 0..@pools.size {
    every rank: Rank {
      if @pools[pool].lists(rank) { @membership.pool_of(rank) is some(own) and own == pool }
    }
  }

pub spec fn ReadySteps.holds_back(self, rank: Rank) -> Bool {
  @membership.pool_of(rank) is some(pool) and pool < @pools.size and @pools[pool].holds_back(rank)
}

pub spec fn ReadySteps.has(self, rank: Rank) -> Bool { @queue.has(rank) or @holds_back(rank) }

// How many of the pool's slots are taken.
pub spec fn ReadySteps.running_in(self, pool: Int) -> Int { @pools.get(pool)?.running else 0 }

pub spec fn ReadySteps.limit_of(self, pool: Int) -> Size? {
  if 0 <= pool < @pools.size { @pools[pool].limit } else { none }
}

// Whether the step is in a pool whose slots are all taken.
pub spec fn ReadySteps.is_full_for(self, rank: Rank) -> Bool {
  @membership.pool_of(rank) is some(pool) and @limit_of(pool) == @running_in(pool)
}

// Whether the same steps need a slot or are cached, and the slots are as before, but for one that's
// `freed` and one `taken`.
pub spec fn ReadySteps.has_slots_of(self, before: ReadySteps, freed: u32?, taken: u32?) -> Bool {
  identical(@membership, before.membership)
    and identical(@cached, before.cached)
    and @has_cached == before.has_cached
    and @pools.size == before.pools.size
    and every pool: u32 {
      @limit_of(pool) == before.limit_of(pool)
        and @running_in(pool) == before.running_in(pool) - Int(freed == pool) + Int(taken == pool)
    }
}

// Whether it has just these pools, with every slot free.
pub spec fn ReadySteps.is_unused(self, membership: Membership, limits: [Size?]) -> Bool {
  identical(@membership, membership)
    and @pools.size == limits.size
    and every pool, limit in limits { @limit_of(pool) == limit and @running_in(pool) == 0 }
}

// No step waits for a free slot. If it isn't in the queue, a better one is, which will take that.
pub proof fn queues_what_can_start(ready: ReadySteps) {
  claim every rank: Rank {
    if ready.has(rank) and not ready.is_full_for(rank) {
      any other: Rank { other <= rank and ready.queue.has(other) }
    }
  }
}

// `limits` has each pool's number of slots, or none if it has no limit.
pub fn ReadySteps.new(plan: Plan, limits: [Size?]) -> ReadySteps {
  claim every rank: Rank {
    result.has(rank) == (plan.ready_at_start.has(rank) and not plan.cached.has(rank))
  }

  claim result.is_unused(plan.membership, limits) and identical(result.cached, plan.cached)

  (membership, cached) = (plan.membership, plan.cached)
  pools = limits.map(limit => Slots.new(limit))
  has_cached = not cached.is_empty()
  if pools.is_empty() and not has_cached {
    return ReadySteps { queue: plan.ready_at_start, membership, pools, cached, has_cached }
  }

  queue = ready_queue.empty(plan.costs.size())
  var ready = ReadySteps { queue, membership, pools, cached, has_cached }
  var rest = copy plan.ready_at_start
  while rest.size > 0 {
    invariant every rank: Rank {
      plan.cached.has(rank) or (ready.has(rank) or rest.has(rank)) == plan.ready_at_start.has(rank)
    }

    best = rest.peek()
    if not cached.has(best) { ready.add(best) }
    rest.remove_peeked()
  }

  proof ready_queue.size_says_if_empty(rest)
  ready
}

// How many steps can start.
pub inline fn ReadySteps.size(self) -> Int { @queue.size }

pub inline fn ReadySteps.is_pooled(self, rank: Rank) -> Bool {
  @membership.pool_of(rank) is not none
}

pub inline fn ReadySteps.add(edit self, rank: Rank) {
  proved require not @cached.has(rank)
  claim every other: Rank { @has(other) == ((old self).has(other) or other == rank) }
  claim @has_slots_of(old self, none, none)

  if @membership.pool_of(rank) is some(pool) {
    @pools[pool].add(edit @queue, rank)
  } else {
    @queue.push(rank)
  }
}

// Returns the best step that can start.
pub inline fn ReadySteps.peek(edit self) -> Rank {
  require @size() > 0
  claim @queue.is_smallest(result) and @queue.is_peeked() and @size() == old @size()
  claim every rank: Int { @queue.has(rank) == (old @queue).has(rank) }
  claim identical(@pools, old @pools) and identical(@membership, old @membership)

  @queue.peek()
}

// Removes the step that `peek` has just returned. If it's in a pool, it takes a slot there, and
// this returns the pool.
pub inline fn ReadySteps.take_peeked(edit self, rank: Rank) -> u32? {
  proved require @queue.is_peeked() and @queue.is_smallest(rank)
  claim result == @membership.pool_of(rank) and @has_slots_of(old self, none, result)
  claim every other: Int {
    @queue.has(other) == ((old @queue).has(other) and other != rank)
  }

  claim every other: Rank { @holds_back(other) == (old self).holds_back(other) }

  @queue.remove_peeked()
  pool = try @membership.pool_of(rank)
  @pools[pool].start(rank)
  pool
}

pub fn ReadySteps.free_slot(edit self, pool: u32) {
  claim every rank: Rank { @has(rank) == (old self).has(rank) }
  claim @has_slots_of(old self, pool, none)

  @pools[pool].end(edit @queue)
}
