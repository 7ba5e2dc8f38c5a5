// Measures the chain of work behind each step, and refuses a graph that has a cycle.
import parallel
import ./edges { Edges }
import ./numbers { Numbers }
import ./order { Order }
import ./steps { Micros, Steps }

// Only `measure` makes one of these, so code that's given one has a graph with no cycle.
pub type Chains {
  // For each step, the cost of the costliest chain of dependents that starts with it.
  pub readonly remaining: Numbers,
  pub readonly longest: Micros,
  // The costliest chain among the steps that won't be skipped. No number of workers can finish
  // sooner than that. `remaining` can't give it, since it counts skipped steps too.
  pub readonly critical_path: List<u32>,
}

// How many edges ahead a pass asks for a prerequisite's time.
const lookahead = 96

// These two passes can't be shared among cores, so their loops are kept as plain as they can be.
// They keep times as a T, which `narrow` and `widen` convert.
inline fn remaining_chains<T: Ordered + Plain>(
  steps: Steps,
  order: Order,
  narrow: fn(Micros) -> T,
  widen: fn(T) -> Micros,
) -> (Numbers, Micros) {
  Edges { starts, targets } = steps.prerequisites

  // Until the loop reaches a step, its entry is the longest chain among its dependents.
  var remaining = List.filled(steps.count(), narrow(0)), longest = narrow(0)
  for position in reverse 0..remaining.size {
    step = order.at(position)
    chain = narrow(widen(remaining[step]) + steps.costs.at(step))
    remaining[step] = chain

    // The processor doesn't foresee that these are read backward.
    targets.prefetch(Int(starts[step]) - 8 * lookahead)
    starts.prefetch(step - 4 * lookahead)
    for edge in starts[step]..starts[step + 1] {
      if edge >= lookahead { remaining.prefetch(targets[edge - lookahead]) }
      remaining[targets[edge]] = max(remaining[targets[edge]], chain)
    }

    longest = max(longest, chain)
  }

  (
    Numbers.filled_by(remaining.size, widen(longest), step => widen(remaining[step])),
    widen(longest),
  )
}

inline fn critical_path<T: Ordered + Plain + Equal>(
  steps: Steps,
  order: Order,
  narrow: fn(Micros) -> T,
  widen: fn(T) -> Micros,
) -> List<u32> {
  Edges { starts, targets } = steps.prerequisites

  // One more than when each step would end if it started as soon as it was ready, or 0 if it's
  // skipped.
  var ends = List.filled(steps.count(), narrow(0)), latest = narrow(0)
  has_failures = not steps.failing.is_empty()
  for position in 0..ends.size {
    step = order.at(position)
    prerequisites = steps.prerequisites.of(step)
    if has_failures
        and prerequisites.any(other => widen(ends[other]) == 0 or steps.failing.has(other)) {
      continue
    }

    var start = narrow(1)
    for edge in starts[step]..starts[step + 1] {
      if Int(edge) + lookahead < targets.size { ends.prefetch(targets[Int(edge) + lookahead]) }
      start = max(start, ends[targets[edge]])
    }

    ends[step] = narrow(widen(start) + steps.costs.at(step))
    latest = max(latest, ends[step])
  }

  var path = List<u32>(), next = ends.find(latest).map(step => u32(step))
  while next is some(step) {
    path.push(step)
    next = steps.prerequisites.of(step).max_by(other => ends[other])
  }

  path.reverse()
  path
}

simd fn measure_remaining(steps: Steps, order: Order) -> (Numbers, Micros) {
  if steps.total_cost < u32.max_value() {
    remaining_chains(steps, order, it => u32(it), it => Int(it))
  } else {
    remaining_chains(steps, order, it => it, it => it)
  }
}

simd fn find_critical_path(steps: Steps, order: Order) -> List<u32> {
  if steps.total_cost < u32.max_value() {
    critical_path(steps, order, it => u32(it), it => Int(it))
  } else {
    critical_path(steps, order, it => it, it => it)
  }
}

pub fn measure(steps: Steps) -> Chains {
  sorted = order.find(steps)
  (path, (remaining, longest)) = parallel.both_complete(
    () => find_critical_path(steps, sorted),
    () => measure_remaining(steps, sorted),
  )
  Chains { remaining, longest, critical_path: path }
}

// Frees `remaining`, for a caller that only needs the critical path from now on.
pub fn Chains.drop_remaining(edit self) { @remaining = Numbers.new() }
