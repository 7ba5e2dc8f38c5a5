// Measures the chain of work behind each step, and refuses a graph that has a cycle.
import ./numbers { Numbers }
import ./steps { Steps }

// Each of these steps needs the next, and the last needs the first.
pub data Cycle { steps: List<u32> }

pub fn Cycle.message(self, steps: Steps) -> Text {
  var message = "the steps have a cycle, so nothing was run:"
  for at, step in @steps {
    next = @steps[(at + 1) % @steps.size]
    message.add("\n  {steps.names.at(step)} needs {steps.names.at(next)}")
  }

  message
}

// Only `measure` makes one of these, so code that's given one has a graph with no cycle.
pub type Chains {
  // Every step, each after its prerequisites, or nothing if the file's own order is such.
  order: List<u32>,
  // For each step, the cost of the costliest chain of dependents that starts with it.
  pub readonly remaining: Numbers,
  pub readonly longest: Int = 0,
}

// Returns the step at this position in an order that has each step after its prerequisites.
pub inline fn Chains.step_at(self, position: Int) -> Int {
  if @order.is_empty() { position } else { Int(@order[position]) }
}

pub fn measure(steps: Steps) -> Chains {
  order = if steps.is_in_order {
    List<u32>()
  } else {
    steps.prerequisites.graph().reverse_toposort() catch cycle { fail Cycle { steps: cycle.nodes } }
  }

  // Until the loop reaches a step, its entry is the longest chain among its dependents.
  var remaining = Numbers.zeros(steps.count()), longest = 0
  for position in reverse 0..steps.count() {
    step = if order.is_empty() { position } else { Int(order[position]) }
    chain = remaining.at(step) + steps.costs.at(step)
    remaining.set_and_raise(step, chain, steps.prerequisites.of(step))
    longest = max(longest, chain)
  }

  Chains { order, remaining, longest }
}
