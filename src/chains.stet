// Measures the chain of work behind each step, and refuses a graph that has a cycle.
import parallel
import ./edges { Edges }
import ./numbers { Numbers }
import ./order { Cycle, Order }
import ./steps { Micros, Steps }

// Only `measure` makes one of these, so code that's given one has a graph with no cycle.
pub type Chains {
  // For each step, the cost of the costliest chain of dependents that starts with it.
  pub readonly remaining: Numbers,
  pub readonly longest: Micros,
  // The costliest chain among the steps that won't be skipped. No number of workers can finish
  // sooner than that. `remaining` can't give it, since it counts skipped steps too. The chain
  // may pass through cached steps, which are left out.
  pub readonly critical_path: List<u32>,
}

// Each step's chain is its own cost, plus the longest chain among its dependents.
pub spec fn are_longest(steps: Steps, chains: [Int]) -> Bool {
  costs = steps.costs.list()
  chains.size == steps.count() and chains.size <= costs.size and every step in 0..chains.size {
    is_longest_behind(steps.prerequisites, chains, step, chains[step] - costs[step])
  }
}

// Whether `length` is the longest chain among the step's dependents, or 0 if it has none.
pub spec fn is_longest_behind(needs: Edges, chains: [Int], step: Int, length: Int) -> Bool {
  length >= 0
    and (every other in 0..chains.size { not needs.has(other, step) or chains[other] <= length })
    and (length == 0
      or any other in 0..chains.size { needs.has(other, step) and chains[other] == length })
}

// What `remaining_chains` knows once the steps from `position` on are done. `behind` has a chain of
// each step's dependents among those, and `via` says whose it is.
spec fn is_partly_measured(
  steps: Steps,
  order: Order,
  position: Int,
  entry: fn(Int) -> Int,
  behind: [Int],
  via: [Int],
) -> Bool {
  (count, costs) = (steps.count(), steps.costs.list())
  behind.size == count and via.size == count and every step in 0..count {
    is_done = order.position_of(step) >= position
    is_real = 0 <= via[step] < count
      and steps.prerequisites.has(via[step], step)
      and order.position_of(via[step]) >= position
      and entry(via[step]) == behind[step]
    (behind[step] == 0 or behind[step] > 0 and is_real)
      and if is_done {
        step < costs.size and entry(step) == behind[step] + costs[step]
      } else {
        entry(step) == behind[step]
      }
  }
}

// No step from `position` on has a longer chain than `behind` has for its prerequisites.
spec fn is_passed_on(
  needs: Edges,
  order: Order,
  position: Int,
  entry: fn(Int) -> Int,
  behind: [Int],
) -> Bool {
  every done in 0..behind.size {
    every step in 0..behind.size {
      if order.position_of(done) >= position and needs.has(done, step) {
        entry(done) <= behind[step]
      }
    }
  }
}

// How many edges ahead a pass asks for a prerequisite's time.
const lookahead = 96

// These two passes can't be shared among cores, so their loops are kept as plain as they can be.
// They keep times as a T, which `narrow` and `widen` convert.
inline fn remaining_chains<T: Ordered + Plain>(
  steps: Steps,
  order: Order,
  narrow: fn(Micros) -> T,
  widen: fn(T) -> Micros,
) -> (Numbers, Micros) {
  proved require order.suits(steps.prerequisites)
  claim are_longest(steps, result.0.list())

  Edges { starts, targets } = steps.prerequisites

  // Until the loop reaches a step, its entry is the longest chain among its dependents.
  var remaining = List.filled(steps.count(), narrow(0)), longest = narrow(0)
  spec count = steps.count()
  spec needs = steps.prerequisites
  spec var behind = range_list(0, count).map(_ => 0)
  spec var via = range_list(0, count)
  for position in reverse 0..remaining.size {
    invariant is_partly_measured(steps, order, position, it => widen(remaining[it]), behind, via)
    invariant is_passed_on(needs, order, position, it => widen(remaining[it]), behind)

    step = order.at(position)
    length = widen(remaining[step]) + steps.costs.at(step)
    chain = narrow(length)
    remaining[step] = chain

    // The processor doesn't foresee that these are read backward.
    targets.prefetch(Int(starts[step]) - 8 * lookahead)
    starts.prefetch(step - 4 * lookahead)
    for edge in starts[step]..starts[step + 1] {
      invariant remaining.size == count and widen(remaining[step]) == length
      invariant is_partly_measured(steps, order, position, it => widen(remaining[it]), behind, via)
      invariant is_passed_on(needs, order, position + 1, it => widen(remaining[it]), behind)
      invariant every seen in starts[step]..edge {
        seen < targets.size and targets[seen] < count and length <= behind[targets[seen]]
      }

      if edge >= lookahead { remaining.prefetch(targets[edge - lookahead]) }
      need = targets[edge]
      remaining[need] = max(remaining[need], chain)
      spec via = if length > behind[need] { via.with_item_at(need, step) } else { via }
      spec behind = behind.with_item_at(need, max(behind[need], length))
    }

    longest = max(longest, chain)
  }

  (
    Numbers.filled_by(remaining.size, widen(longest), step => widen(remaining[step])),
    widen(longest),
  )
}

inline fn critical_path<T: Ordered + Plain + Equal>(
  steps: Steps,
  order: Order,
  narrow: fn(Micros) -> T,
  widen: fn(T) -> Micros,
) -> List<u32> {
  Edges { starts, targets } = steps.prerequisites

  // One more than when each step would end if it started as soon as it was ready, or 0 if it's
  // skipped.
  var ends = List.filled(steps.count(), narrow(0)), latest = narrow(0)
  has_failures = not steps.failing.is_empty()
  for position in 0..ends.size {
    step = order.at(position)
    prerequisites = steps.prerequisites.of(step)
    if has_failures
        and prerequisites.any(other => widen(ends[other]) == 0 or steps.failing.has(other)) {
      continue
    }

    var start = narrow(1)
    for edge in starts[step]..starts[step + 1] {
      if Int(edge) + lookahead < targets.size { ends.prefetch(targets[Int(edge) + lookahead]) }
      start = max(start, ends[targets[edge]])
    }

    ends[step] = narrow(widen(start) + steps.costs.at(step))
    latest = max(latest, ends[step])
  }

  var path = List<u32>(), next = ends.find(latest).map(step => u32(step))
  while next is some(step) {
    if not steps.cached.has(step) { path.push(step) }
    next = steps.prerequisites.of(step).max_by(other => ends[other])
  }

  path.reverse()
  path
}

simd fn measure_remaining(steps: Steps, order: Order) -> (Numbers, Micros) {
  proved require order.suits(steps.prerequisites)
  claim are_longest(steps, result.0.list())

  if steps.total_cost < u32.max_value() {
    remaining_chains(steps, order, it => u32(it), it => Int(it))
  } else {
    remaining_chains(steps, order, it => it, it => it)
  }
}

simd fn find_critical_path(steps: Steps, order: Order) -> List<u32> {
  if steps.total_cost < u32.max_value() {
    critical_path(steps, order, it => u32(it), it => Int(it))
  } else {
    critical_path(steps, order, it => it, it => it)
  }
}

pub fn measure(steps: Steps) -> Chains {
  claim if succeeds { are_longest(steps, result.remaining.list()) }
  claim if succeeds {
    every path: List<u32> { not order.is_cycle(steps.prerequisites, path) }
  }

  claim if fails Cycle { steps: shown } { order.is_cycle(steps.prerequisites, shown) }

  sorted = order.find(steps)
  (path, (remaining, longest)) = parallel.both_complete(
    () => find_critical_path(steps, sorted),
    () => measure_remaining(steps, sorted),
  )
  Chains { remaining, longest, critical_path: path }
}

// Frees `remaining`, for a caller that only needs the critical path from now on.
pub fn Chains.drop_remaining(edit self) { @remaining = Numbers.new() }
