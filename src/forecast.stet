// Says what more workers, or fewer, or larger pools would do for the same graph.
import parallel
import ./plan { Plan }
import ./simulation { Summary }
import ./steps { Micros }
import ./trace { WorkerCount, max_workers }

// The powers of two up to at least 8 and twice `workers`, and `workers` itself.
fn counts_to_compare(workers: WorkerCount) -> List<WorkerCount> {
  var counts: List<WorkerCount> = [1], count = 1
  while count < max(8, 2 * workers) and count < max_workers {
    count *= 2
    counts.push(count)
  }

  counts.push_unique(workers)
  counts.sorted()
}

pub data Estimate { workers: WorkerCount, elapsed: Micros }

fn simulated(plan: Plan, counts: [WorkerCount], fuse_limit: Micros) -> List<Estimate> {
  parallel.map(counts, workers => Estimate {
    workers,
    elapsed: simulation.elapsed(plan, plan.limits, workers, fuse_limit),
  })
}

// Returns some estimates that a simulated run on `workers` is unlikely to imply.
pub fn head_start(plan: Plan, workers: WorkerCount, fuse_limit: Micros) -> List<Estimate> {
  simulated(
    plan,
    counts_to_compare(workers).filter(count => 1 < count <= 8 and count != workers),
    fuse_limit,
  )
}

// Returns the estimates that follow from a simulated run on `workers`. If there was always a worker
// for every step that could start, the run goes the same way on any number for which that's so.
pub fn implied_by(run: Summary, workers: WorkerCount) -> List<Estimate> {
  counts_to_compare(workers)
    .filter(count => count == workers or run.widest <= min(count, workers))
    .map(count => Estimate { workers: count, elapsed: run.elapsed })
}

// Returns the estimates for two workers and more, and only simulates those that aren't `known`.
pub fn estimates(
  plan: Plan,
  workers: WorkerCount,
  fuse_limit: Micros,
  known: [Estimate],
) -> List<Estimate> {
  counts = counts_to_compare(workers).filter(count => count > 1)
  unknown = counts.filter(count => not known.any(it => it.workers == count))
  all = simulated(plan, unknown, fuse_limit) + known
  counts.map(count => all.first_where(it => it.workers == count) else panic("it was simulated"))
}

// How long the run would take if just this pool had more slots.
pub data PoolEstimate { pool: Int, with_one_more: Micros, with_no_limit: Micros }

pub fn with_larger_pools(
  plan: Plan,
  workers: WorkerCount,
  fuse_limit: Micros,
  pools: [Int],
) -> List<PoolEstimate> {
  parallel.map(pools, pool => {
    var one_more = copy plan.limits, no_limit = copy plan.limits
    one_more[pool] = plan.limits[pool].map(slots => slots + 1)
    no_limit[pool] = none
    (with_one_more, with_no_limit) = parallel.both_complete(
      () => simulation.elapsed(plan, one_more, workers, fuse_limit),
      () => simulation.elapsed(plan, no_limit, workers, fuse_limit),
    )

    PoolEstimate { pool, with_one_more, with_no_limit }
  })
}
