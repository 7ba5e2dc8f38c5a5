// Puts every step after its prerequisites, or refuses a graph that has a cycle.
//
// The loader or the graph library proposes the order or the cycle, and a proved check decides.
import parallel
import ./edges { Edges }
import ./steps { Steps }

// Each of these steps needs the next, and the last needs the first.
pub data Cycle { steps: List<u32> }

pub fn Cycle.message(self, steps: Steps) -> Text {
  var message = "the steps have a cycle, so nothing was run:"
  for at, step in @steps {
    next = @steps[(at + 1) % @steps.size]
    message.add("\n  {steps.names.at(step)} needs {steps.names.at(next)}")
  }

  message
}

pub spec fn is_cycle(needs: Edges, steps: [u32]) -> Bool {
  steps.size > 0
    and needs.has(steps[steps.size - 1], steps[0])
    and every at in 1..steps.size { needs.has(steps[at - 1], steps[at]) }
}

fn confirms_cycle(needs: Edges, steps: [u32]) -> Bool {
  claim result == is_cycle(needs, steps)

  last = steps.last() else return false
  for at in 1..steps.size {
    if not needs.leads_to(steps[at - 1], steps[at]) { return false }
  }

  needs.leads_to(last, steps[0])
}

// The steps in some order, and each step's position in it. Both are empty for the file's own order.
pub type Order { steps: List<u32> = [], positions: List<u32> = [] }

fn Order.of(take steps: List<u32>) -> Order {
  var positions = List.filled(steps.size, u32(0))
  for position, step in steps { positions[step] = u32(position) }
  Order { steps, positions }
}

pub inline fn Order.at(self, position: Int) -> Int {
  if @steps.get(position) is some(step) { Int(step) } else { position }
}

pub inline fn Order.position_of(self, step: Int) -> Int {
  if @positions.get(step) is some(position) { Int(position) } else { step }
}

// Whether every step is in the order just once, and after all its prerequisites.
pub spec fn Order.suits(self, needs: Edges) -> Bool {
  every step in 0..needs.node_count() { @places(needs, step) }
}

pub spec fn Order.places(self, needs: Edges, step: Int) -> Bool {
  0 <= step < needs.node_count()
    and 0 <= @position_of(step) < needs.node_count()
    and @at(@position_of(step)) == step
    and 0 <= @at(step) < needs.node_count()
    and @position_of(@at(step)) == step
    and every other: u32 {
      if needs.has(step, other) {
        other < needs.node_count() and @position_of(other) < @position_of(step)
      }
    }
}

inline fn Order.misplaces(self, needs: Edges, step: Int) -> Bool {
  claim result == not @places(needs, step)

  (count, position, placed) = (needs.node_count(), @position_of(step), @at(step))
  if not (0 <= position < count and @at(position) == step) { return true }
  if not (0 <= placed < count and @position_of(placed) == step) { return true }
  needs.of(step).any(other => other >= count or @position_of(other) >= position)
}

fn Order.is_confirmed(self, needs: Edges) -> Bool {
  claim result == @suits(needs)

  is_misplaced = parallel.filled_by(needs.node_count(), step => @misplaces(needs, step))
  not is_misplaced.has(true)
}

pub proof fn rules_out_cycle(order: Order, needs: Edges, steps: [u32]) {
  require order.suits(needs)
  claim not is_cycle(needs, steps)

  if is_cycle(needs, steps) { comes_no_later(order, needs, steps, steps.size - 1) }
}

proof fn comes_no_later(order: Order, needs: Edges, steps: [u32], at: Int) {
  require order.suits(needs) and is_cycle(needs, steps) and 0 <= at < steps.size
  claim order.position_of(steps[at]) <= order.position_of(steps[0])

  if at > 0 { comes_no_later(order, needs, steps, at - 1) }
}

pub fn find(steps: Steps) -> Order {
  claim if succeeds { result.suits(steps.prerequisites) }
  claim if succeeds {
    every path: List<u32> { not is_cycle(steps.prerequisites, path) }
  }

  claim if fails Cycle { steps: shown } { is_cycle(steps.prerequisites, shown) }

  needs = steps.prerequisites
  var order = Order {}
  if not steps.is_in_order {
    sorted = needs.graph().reverse_toposort() catch cycle {
      if not confirms_cycle(needs, cycle.nodes) { panic("the cycle isn't in the graph") }
      fail Cycle { steps: cycle.nodes }
    }

    order = Order.of(sorted)
  }

  if not order.is_confirmed(needs) { panic("a step was put before its prerequisite") }
  prove every path: List<u32> { not is_cycle(needs, path) } by {
    rules_out_cycle(order, needs, path)
  }

  order
}
