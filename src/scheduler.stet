// Decides what each free worker does next. It knows nothing of clocks or threads, so the threads
// and the simulation share it.
//
// A handover has two halves, and each is a part of this module. In counting_off.stet, `finish`
// lowers the counts of the steps that waited for a worker's last batch, which makes some ready. In
// fusing.stet, `fill` gives the worker its next batch.
//
// A cached step is never given to a worker. When it becomes ready it's *passed*: it succeeds there
// and then, and its own dependents are counted off in the same call.
part counting_off, fusing

import masks
import ./counts { Counts }
import ./plan { Plan }
import ./ranking { Rank }
import ./ready_queue { ReadyQueue }
import ./ready_steps { ReadySteps }
import ./steps { Micros }
import ./trace { WorkerCount }

pub type Scheduler {
  // For each step, how many of its prerequisites haven't succeeded yet.
  pub unfinished: Counts,
  pub ready: ReadySteps,
  pub workers: WorkerCount,
  // A batch of several steps costs at most this much.
  pub fuse_limit: Micros,
  // The cached steps that were passed in the last `finish`, or at the start.
  pub passed: List<Rank>,
}

fn cached_at_start(plan: Plan) -> List<Rank> {
  claim every rank: Rank {
    result.count_of(rank) == Int(plan.cached.has(rank) and plan.ready_at_start.has(rank))
  }

  var found = List<Rank>()
  for rank in plan.cached.iter() {
    invariant every it: Rank {
      found.count_of(it)
        == Int(plan.cached.has(it) and not _rest.has(it) and plan.ready_at_start.has(it))
    }

    if plan.ready_at_start.is_queued(Rank(rank)) { found.push(Rank(rank)) }
  }

  found
}

// `limits` stands in for the plan's own.
pub fn Scheduler.new(
  plan: Plan,
  limits: [Size?],
  workers: WorkerCount,
  fuse_limit: Micros,
) -> Scheduler {
  // It starts as the plan says, with the cached steps that need nothing else already counted off.
  claim every rank: Rank {
    lowered_by = result.counted(plan, []).count_of(rank)
    count = plan.prerequisite_counts.of(rank)
    times_ready = Int(plan.ready_at_start.has(rank)) + Int(0 < lowered_by and lowered_by == count)
    result.unfinished.of(rank) == count - lowered_by
      and result.ready.has(rank) == (times_ready > 0 and not plan.cached.has(rank))
      and result.passed.count_of(rank) == if plan.cached.has(rank) { times_ready } else { 0 }
  }

  claim result.workers == workers and result.fuse_limit == fuse_limit
  claim result.ready.is_unused(plan.membership, limits)
    and identical(result.ready.cached, plan.cached)

  var scheduler = Scheduler {
    unfinished: plan.prerequisite_counts,
    ready: ReadySteps.new(plan, limits),
    workers,
    fuse_limit,
    passed: cached_at_start(plan),
  }

  scheduler.pass_on(plan, [])
  scheduler
}
