// Measures the chain of work behind each step, and refuses a graph that has a cycle.
import ./steps { Micros, Steps }

// Each of these steps needs the next, and the last needs the first.
pub data Cycle { steps: List<u32> }

pub fn Cycle.message(self, steps: Steps) -> Text {
  var message = "the steps have a cycle, so nothing was run:"
  for at, step in @steps {
    next = @steps[(at + 1) % @steps.size]
    message.add("\n  {steps.names[step]} needs {steps.names[next]}")
  }

  message
}

// Only `measure` makes one of these, so code that's given one has a graph with no cycle.
pub type Chains {
  // Every step, each after its prerequisites.
  pub readonly order: List<u32>,
  // For each step, the cost of the costliest chain of dependents that starts with it.
  pub readonly remaining: List<Micros>,
}

pub fn measure(steps: Steps) -> Chains {
  order = steps.prerequisites.reverse_toposort() catch cycle { fail Cycle { steps: cycle.nodes } }

  // Until the loop reaches a step, its entry is the longest chain among its dependents.
  var remaining = List<Micros>.filled(order.size, 0)
  for step in reverse order {
    chain = remaining[step] + steps.costs[step]
    remaining[step] = chain
    for prerequisite in steps.prerequisites.successors(step) {
      remaining[prerequisite] = max(remaining[prerequisite], chain)
    }
  }

  Chains { order, remaining }
}
