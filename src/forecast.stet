// Says what more workers, or fewer, would do for the same graph.
import parallel
import ./chains { Chains }
import ./numbers { Numbers }
import ./outcomes { Outcomes }
import ./plan { Plan }
import ./simulation { Summary }
import ./steps { Micros, Steps }
import ./trace { WorkerCount, max_workers }

// The powers of two up to at least 8 and twice `workers`, and `workers` itself.
fn counts_to_compare(workers: WorkerCount) -> List<WorkerCount> {
  var counts: List<WorkerCount> = [1], count = 1
  while count < max(8, 2 * workers) and count < max_workers {
    count *= 2
    counts.push(count)
  }

  counts.push_unique(workers)
  counts.sorted()
}

pub data Estimate { workers: WorkerCount, elapsed: Micros }

fn simulated(plan: Plan, counts: [WorkerCount], fuse_limit: Micros) -> List<Estimate> {
  parallel.map(counts, workers => Estimate {
    workers,
    elapsed: simulation.elapsed(plan, workers, fuse_limit),
  })
}

// Returns some estimates that a simulated run on `workers` is unlikely to imply.
pub fn head_start(plan: Plan, workers: WorkerCount, fuse_limit: Micros) -> List<Estimate> {
  simulated(
    plan,
    counts_to_compare(workers).filter(count => 1 < count <= 8 and count != workers),
    fuse_limit,
  )
}

// Returns the estimates that follow from a simulated run on `workers`. If there was always a worker
// for every ready step, the run goes the same way on any number for which that's so.
pub fn implied_by(run: Summary, workers: WorkerCount) -> List<Estimate> {
  counts_to_compare(workers)
    .filter(count => count == workers or run.widest <= min(count, workers))
    .map(count => Estimate { workers: count, elapsed: run.elapsed })
}

// Returns the estimates for two workers and more, and only simulates those that aren't `known`.
pub fn estimates(
  plan: Plan,
  workers: WorkerCount,
  fuse_limit: Micros,
  known: [Estimate],
) -> List<Estimate> {
  counts = counts_to_compare(workers).filter(count => count > 1)
  unknown = counts.filter(count => not known.any(it => it.workers == count))
  all = simulated(plan, unknown, fuse_limit) + known
  counts.map(count => all.first_where(it => it.workers == count) else panic("it was simulated"))
}

// Returns the costliest chain among the steps that ran, with each step's cost. No number of workers
// can finish sooner than that. The ranks can't give it, since they count skipped steps too.
pub fn critical_path(steps: Steps, chains: Chains, outcomes: Outcomes) -> List<(u32, Micros)> {
  // One more than when each step would end if it started as soon as it was ready, or else 0.
  var ends = Numbers.zeros(steps.count()), last: u32? = none, latest = 0
  ends.make_room_for(chains.longest + 1)
  for position in 0..steps.count() {
    step = chains.step_at(position)
    if outcomes.at(step) is none { continue }
    end = max(ends.largest_of(steps.prerequisites.of(step)), 1) + steps.costs.at(step)
    ends.set(step, end)
    latest = max(latest, end)
  }

  ends.each((step, end) => {
    if end == latest and last is none { last = u32(step) }
  })

  var path = List<(u32, Micros)>(), next = last
  while next is some(step) {
    path.push((step, steps.costs.at(step)))
    next = steps.prerequisites.of(step).max_by(other => ends.at(other))
  }

  path.reverse()
  path
}
