// Decides what each free worker does next. It knows nothing of clocks or threads, so the threads
// and the simulation share it.
import ./counts { Counts }
import ./plan { Plan }
import ./ranking { Rank }
import ./ready_queue { ReadyQueue }
import ./steps { Micros }
import ./trace { WorkerCount }

// A step to run. Once it has, it counts toward the dependents at `from..to` in the plan's targets.
//
// A step whose follower is in the batch has none there, since that mustn't be queued as well. Nor
// does one that fails. Its dependents' counts never reach zero, and so nor do their dependents',
// which leaves exactly those steps unstarted when the run is over.
pub data Job { rank: Rank, from: u32, to: u32 }

// The steps that a worker is given in one handover, and their total cost. It's reused for the next.
pub type Batch { pub readonly jobs: List<Job> = [], pub readonly cost: Micros = 0 }

pub fn Batch.new() -> Batch { Batch {} }

// The dependents of steps that have succeeded, once for each such prerequisite.
pub type Releases { ranks: List<Rank> = [], pub readonly size: Size = 0 }

pub fn Releases.new() -> Releases { Releases {} }

pub inline fn Releases.items(self) -> [Rank] { @ranks[..@size] }

// Most steps have no more dependents than this.
const few = 8

pub inline fn Releases.add(edit self, ranks: [Rank], from: Int, to: Int) {
  require 0 <= from <= to <= ranks.size

  end = @size + (to - from)
  if end + few > @ranks.size { @ranks.grow_to(end + few, 0) }

  // Copying a fixed number saves a loop whose length can't be predicted.
  if to - from <= few and from + few <= ranks.size {
    @ranks[@size..@size + few].copy_from(ranks[from..from + few])
  } else {
    @ranks[@size..end].copy_from(ranks[from..to])
  }

  @size = end
}

// Counts off the prerequisites, passes `is_ready` the steps that were waiting only for those, and
// empties the list.
pub inline fn Releases.count_off(edit self, edit unfinished: Counts, is_ready: fn(Rank)) {
  for chunk in @items().chunks(64) {
    // Nothing in this loop depends on a count, so its trips to memory overlap.
    var released: u64 = 0
    for at, rank in chunk { released |= u64(unfinished.lower(rank) == 0) << at }
    while released != 0 {
      is_ready(chunk[released.trailing_zeros()])
      released &= released - 1
    }
  }

  @size = 0
}

pub type Scheduler {
  pub unfinished: Counts,
  pub ready: ReadyQueue,
  pub workers: WorkerCount,
  // A batch of several steps costs at most this much.
  pub fuse_limit: Micros,
}

pub fn Scheduler.new(plan: Plan, workers: WorkerCount, fuse_limit: Micros) -> Scheduler {
  Scheduler {
    unfinished: plan.prerequisite_counts,
    ready: plan.ready_at_start,
    workers,
    fuse_limit,
  }
}

// Even a step that costs nothing takes a moment, so it uses up some of a batch's room.
inline fn weight(plan: Plan, rank: Rank) -> Micros { max(plan.costs.at(rank), 1) }

// Adds `first` to the batch, and then its followers for as long as they fit in `room`. If there's
// room left, it returns the best dependent of the last of them, or else a rank below all others.
//
// A step's follower is its only dependent, if that waits for nothing else. Running it on the same
// worker takes nothing away from the others, since they couldn't have started it any sooner.
inline fn Scheduler.add_chain(
  self,
  plan: Plan,
  edit batch: Batch,
  edit room: Micros,
  first: Rank,
) -> Rank {
  var last = first, is_skipped = false
  loop {
    cost = plan.costs.at(last)
    room -= max(cost, 1)
    (from, to) = (plan.dependents.starts[last], plan.dependents.starts[Int(last) + 1])
    var next = Rank.max_value(), is_followed = false
    if room > 0 and from < to {
      next = plan.dependents.targets[from]
      is_followed = to - from == 1 and @unfinished.at(next) == 1 and weight(plan, next) <= room
    }

    if not is_skipped {
      is_skipped = plan.failing.has(last)
      batch.jobs.push(Job {
        rank: last,
        from,
        to: if is_followed or is_skipped { from } else { to },
      })

      batch.cost += cost
    }

    if not is_followed { return next }
    last = next
  }
}

// Gives a free worker the ready step with the longest remaining chain. If that step is tiny, it's
// fused with its neighbors: those that follow it in the graph, and then those that are next in the
// queue.
pub inline fn Scheduler.fill(edit self, plan: Plan, edit batch: Batch) {
  require @ready.size > 0

  // Taking more than a fair share of the queue could leave another worker with nothing.
  var unshared = @ready.size - @workers, room = @fuse_limit, best_held_back = Rank.max_value()
  var best = @ready.peek()
  @ready.remove_peeked()
  batch.jobs.clear()
  batch.cost = 0
  while room > 1 and unshared >= @workers {
    best_held_back = min(best_held_back, @add_chain(plan, edit batch, edit room, best))

    // A batch's dependents aren't released until all of it has run. So it mustn't go on to a step
    // that ranks below one of them, or tiny steps on the critical path would wait for filler.
    best = @ready.peek()
    if weight(plan, best) > room or best > best_held_back { return }
    @ready.remove_peeked()
    unshared -= @workers
  }

  _ = @add_chain(plan, edit batch, edit room, best)
}

// Counts off `releases`, and queues the steps that were waiting only for those.
pub inline fn Scheduler.finish(edit self, edit releases: Releases) {
  releases.count_off(edit @unfinished, rank => @ready.push(rank))
}
