// One pool's slots during a run, and its steps that are ready.
//
// The best of those, one for each free slot, are admitted to the queue that all workers take from.
// The rest are held back here. So that queue has just the steps that can start, and its size says
// how many workers they need.
import ./ranking { Rank }
import ./ready_queue { ReadyQueue }

fn is_better(rank: Rank, other: Rank) -> Bool { rank < other }

pub type Slots {
  // A pool with no limit holds nothing back, so it lists none of its steps.
  pub readonly limit: Size?,
  pub readonly running: Int = 0,
  // The best one is first.
  pub readonly admitted: List<Rank> = [],
  held: Heap<Rank> = Heap(),
}
  // No more steps run than there are slots, and none is held back while there's a slot for it.
  claim if @limit is some(limit) {
    @running + @admitted.size <= limit and (@held.size == 0 or @running + @admitted.size == limit)
  } else {
    @admitted.size == 0 and @held.size == 0
  }
  // A step is only held back for better ones.
  claim every rank in @admitted {
    every other in @held.items() { rank <= other }
  }
  claim every later in 0..@admitted.size {
    every at in 0..later { @admitted[at] < @admitted[later] }
  }
  claim is_heap(@held.items(), is_better)

pub spec fn Slots.holds_back(self, rank: Rank) -> Bool { @held.items().has(rank) }

pub spec fn Slots.lists(self, rank: Rank) -> Bool { @admitted.has(rank) or @holds_back(rank) }

pub spec fn Slots.is_backed_by(self, queue: ReadyQueue) -> Bool {
  every rank in @admitted { queue.has(rank) }
}

pub fn Slots.new(limit: Size?) -> Slots {
  claim result.limit == limit and result.running == 0
  claim every rank: Rank { not result.lists(rank) }

  Slots { limit }
}

// Takes in a step that has become ready. It may displace a worse one from the queue.
pub fn Slots.add(edit self, edit queue: ReadyQueue, rank: Rank) {
  proved require @is_backed_by(queue)
  claim @is_backed_by(queue) and @limit == old @limit and @running == old @running
  claim every other: Rank {
    (queue.has(other) or @holds_back(other))
      == ((old queue).has(other) or (old self).holds_back(other) or other == rank)
  }

  // It only moves its own steps.
  claim every other: Rank {
    if other != rank and not (old self).lists(other) {
      not @lists(other) and queue.has(other) == (old queue).has(other)
    }
  }

  queue.push(rank)
  limit = @limit else return
  @admitted.insert(@admitted.partition_point(other => other < rank), rank)
  if @running + @admitted.size > limit {
    worst = @admitted.remove(@admitted.size - 1)
    queue.remove(worst)
    @held.push(worst, is_better)
  }
}

// Gives a slot to the pool's best step, which a worker has taken from the queue.
pub fn Slots.start(edit self, rank: Rank) {
  claim @limit == old @limit and @running == old @running + 1
  claim every other: Rank {
    @holds_back(other) == (old self).holds_back(other)
      and @admitted.has(other) == ((old @admitted).has(other) and other != rank)
  }

  if @limit is not none and @admitted.remove(0) != rank { panic("a step started out of turn") }
  @running += 1
}

// Frees the slot of a step that has ended, for the best one that's held back.
pub fn Slots.end(edit self, edit queue: ReadyQueue) {
  require @running > 0
  proved require @is_backed_by(queue)
  claim @is_backed_by(queue) and @limit == old @limit and @running == old @running - 1
  claim every other: Rank {
    (queue.has(other) or @holds_back(other))
      == ((old queue).has(other) or (old self).holds_back(other))
  }

  claim every other: Rank {
    if not (old self).lists(other) {
      not @lists(other) and queue.has(other) == (old queue).has(other)
    }
  }

  @running -= 1
  best = @held.pop(is_better) else return
  queue.push(best)
  @admitted.push(best)
}
