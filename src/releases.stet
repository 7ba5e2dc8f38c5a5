// Of the steps that end at one moment, finds the one that released the most work.
//
// A step releases those that become ready as it ends and come after it, directly or through steps
// that end at that moment too. So a step that ends the moment that it's ready, as a cached one
// does, has released no more than the step before it. Only the other steps are rivals.
import graph { Graph }
import ./outcomes { Outcomes }
import ./steps { Micros, Steps }

// The steps that one moment concerns, in the file's order. Each of the `rivals` ended then, and was
// ready before. Each of the `released` became ready then, and wasn't skipped.
pub data Tie { rivals: List<u32> = [], released: List<u32> = [] }

// What a step released. `work` is in hundredths of a microsecond, so that 1% of a time is exact.
data Share { work: Int = 0, count: Int = 0 }

fn Share.add(edit self, other: Share) {
  @work += other.work
  @count += other.count
}

// What one released step counts for, at the end of a stretch of this length.
fn share_of(steps: Steps, outcomes: Outcomes, step: u32, length: Micros) -> Share {
  is_held = outcomes.occupancy.made_room_for(step) is not none
  Share {
    work: if is_held { 0 } else { min(100 * steps.costs.at(step), length) },
    count: Int(not steps.cached.has(step)),
  }
}

// Returns each step's prerequisites that ended at the moment. The nodes are the rivals, and then
// the released steps.
fn Tie.needs(self, steps: Steps, outcomes: Outcomes, moment: Micros) -> Graph {
  members = @rivals + @released
  var ending = Map<u32, Int>()
  for node, step in members {
    if outcomes.span(step).end == moment { ending[step] = node }
  }

  Graph.of(members, (edit edges, step) => {
    for need in steps.prerequisites.of(step) {
      if ending.get(need) is some(node) { edges.add(node) }
    }
  })
}

// Returns the step to blame for the stretch from `from` to `to`, and how many steps it released.
pub fn Tie.settle(self, steps: Steps, outcomes: Outcomes, from: Micros, to: Micros) -> (u32, u32) {
  dependents = @needs(steps, outcomes, to).reversed()
  shares = List.filled_by(@rivals.size, rival => {
    var total = Share {}
    for node in dependents.reachable([rival]).filter(it => it >= @rivals.size) {
      total.add(share_of(steps, outcomes, @released[node - @rivals.size], to - from))
    }

    total
  })

  best = shares.find_max_by(it => (it.work, it.count)) else panic("some step ended the stretch")
  (@rivals[best], u32(shares[best].count))
}
