// Says what more workers, or fewer, would do for the same graph.
import parallel
import ./chains { Chains }
import ./numbers { Numbers }
import ./outcomes { Outcomes }
import ./plan { Plan }
import ./simulation
import ./steps { Micros, Steps }
import ./trace { WorkerCount, max_workers }

// The powers of two up to at least 8 and twice `workers`, and `workers` itself.
fn counts_to_compare(workers: WorkerCount) -> List<WorkerCount> {
  var counts: List<WorkerCount> = [1], count = 1
  while count < max(8, 2 * workers) and count < max_workers {
    count *= 2
    counts.push(count)
  }

  counts.push_unique(workers)
  counts.sorted()
}

pub data Estimate { workers: WorkerCount, elapsed: Micros }

pub fn estimates(plan: Plan, workers: WorkerCount, fuse_limit: Micros) -> List<Estimate> {
  parallel.map(counts_to_compare(workers), count => Estimate {
    workers: count,
    elapsed: simulation.elapsed(plan, count, fuse_limit),
  })
}

// Returns the costliest chain among the steps that ran, with each step's cost. No number of workers
// can finish sooner than that. The ranks can't give it, since they count skipped steps too.
pub fn critical_path(steps: Steps, chains: Chains, outcomes: Outcomes) -> List<(u32, Micros)> {
  // One more than when each step would end if it started as soon as it was ready, or else 0.
  var ends = Numbers.zeros(steps.count()), last: u32? = none, latest = 0
  ends.make_room_for(chains.longest + 1)
  for position in 0..steps.count() {
    step = chains.step_at(position)
    if outcomes.spans.at(step) is none { continue }
    end = max(ends.largest_of(steps.prerequisites.of(step)), 1) + steps.costs.at(step)
    ends.set(step, end)
    latest = max(latest, end)
  }

  ends.each((step, end) => {
    if end == latest and last is none { last = u32(step) }
  })

  var path = List<(u32, Micros)>(), next = last
  while next is some(step) {
    path.push((step, steps.costs.at(step)))
    next = steps.prerequisites.of(step).max_by(other => ends.at(other))
  }

  path.reverse()
  path
}
