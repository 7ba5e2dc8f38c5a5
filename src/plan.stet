// The graph as the scheduler wants it, with each step numbered by its rank.
//
// Rank 0 has the longest remaining chain, and a tie goes to the step that's first in the file. So
// the best ready step is just the smallest number. Steps also run roughly in the order of their
// ranks, so a run moves through these arrays from front to back.
import graph { Graph }
import ./chains { Chains }
import ./steps { Micros, Steps }

pub type Rank = u32

// `step` is the step's number in the file.
pub data Task { cost: Micros, step: u32, will_fail: Bool }

pub type Plan {
  pub readonly tasks: List<Task>,
  pub readonly prerequisite_counts: List<u32>,
  // Each step's dependents, best rank first.
  pub readonly dependents: Graph,
}

pub fn Plan.new(steps: Steps, chains: Chains) -> Plan {
  count = steps.count()
  var ranked = List.filled_by(count, step => (chains.remaining.at(step), u32(step)))
  ranked.sort_by_int(((chain, _)) => -chain)

  var ranks = List.filled(count, Rank(0))
  for rank, (_, step) in ranked { ranks[step] = Rank(rank) }

  tasks = ranked.map(((_, step)) => Task {
    cost: steps.costs.at(step),
    step,
    will_fail: steps.failing.has(step),
  })

  prerequisites = Graph.of(tasks, (edit edges, task) => {
    for prerequisite in steps.prerequisites.of(task.step) { edges.add(ranks[prerequisite]) }
  })

  Plan {
    tasks,
    prerequisite_counts: List.filled_by(count, rank => u32(prerequisites.successors(rank).size)),
    dependents: prerequisites.reversed(),
  }
}
