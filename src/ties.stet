// Of the steps that end at one moment, finds the one that released the most work.
//
// A step releases those that become ready as it ends and come after it, directly or through steps
// that end at that moment too. So a step that ends the moment that it's ready, as a cached one
// does, has released no more than the step before it. Only the other steps are rivals.
import bitset { BitSet }
import graph { Graph }
import ./outcomes { Outcomes }
import ./steps { Micros, Steps }

// The steps that one moment concerns, in the file's order. Each of the `rivals` ended then, and was
// ready before. Each of the `released` became ready then, and wasn't skipped.
pub data Tie { rivals: List<u32> = [], released: List<u32> = [] }

// What a step released. `work` is in hundredths of a microsecond, so that 1% of a time is exact.
data Share { work: Int = 0, count: Int = 0 }

fn Share.add(edit self, other: Share) {
  @work += other.work
  @count += other.count
}

// What one released step counts for, at the end of a stretch of this length.
fn share_of(steps: Steps, outcomes: Outcomes, step: u32, length: Micros) -> Share {
  waited_for_slot = outcomes.occupancy.made_room_for(step) is not none
  Share {
    work: if waited_for_slot { 0 } else { min(100 * steps.costs.at(step), length) },
    count: Int(not steps.cached.has(step)),
  }
}

// The released steps, in groups whose members were all released by the same rivals. A rival's own
// group has its number, and the rest come after all those that lead to them.
type Groups { shares: List<Share>, dependents: Graph }

// Most of a large tie usually lies behind one step, or a few, so there are far fewer groups.
fn Tie.groups(self, steps: Steps, outcomes: Outcomes, from: Micros, to: Micros) -> Groups {
  var shares = List.filled(@rivals.size, Share {}), links = Graph.of(@rivals, (edit _, _) => {})
  var group_of = List.filled(steps.count(), u32(0)), placed = BitSet.new()
  for group, rival in @rivals {
    group_of[rival] = u32(group)
    placed.add(rival)
  }

  // A step may come before its prerequisites in the file, so it stays here until they're placed.
  var stack = @released.reversed(), before = List<u32>()
  while stack.last() is some(step) {
    if placed.has(step) {
      _ = stack.pop()
      continue
    }

    size = stack.size
    before.clear()
    for need in steps.prerequisites.of(step) {
      if outcomes.span(need).end != to { continue }
      if placed.has(need) { before.push(group_of[need]) } else { stack.push(need) }
    }

    if stack.size > size { continue }
    before.sort()
    before.dedup()
    if before.size > 1 and before[..] != links.successors(shares.size - 1) {
      for group in before { links.add(group) }
      links.end_node()
      shares.push(Share {})
    }

    group_of[step] = if before is [only] { only } else { u32(shares.size - 1) }
    placed.add(step)
    shares[group_of[step]].add(share_of(steps, outcomes, step, to - from))
  }

  Groups { shares, dependents: links.reversed() }
}

// How many rivals are followed at once, each by a bit of a mask.
const lanes = 64

// Returns all that each of these rivals released. `masks` has a 0 for each group, before and after.
fn Groups.released_by(self, rivals: [Int], edit masks: [u64]) -> List<Share> {
  require rivals.size <= lanes

  var pending = BitSet.new(), next = 0
  for lane, rival in rivals {
    masks[rival] = u64(1) << lane
    pending.add(rival)
  }

  // Shares are added up by each byte of their masks, which is quicker than by each bit.
  var by_byte = [[Share {}; 256]; lanes / 8]
  while pending.first_from(next) is some(group) {
    mask = replace(edit masks[group], 0)
    for at, byte in mask.le_bytes() { by_byte[at][byte].add(@shares[group]) }
    for dependent in @dependents.successors(group) {
      masks[dependent] |= mask
      pending.add(dependent)
    }

    next = group + 1
  }

  List.filled_by(rivals.size, lane => {
    var total = Share {}
    for byte, share in by_byte[lane / 8] {
      if (byte >> (lane % 8)) & 1 == 1 { total.add(share) }
    }

    total
  })
}

// Returns an upper bound on each group's share, with those of all the groups that it leads to. The
// sum of its dependents' bounds counts some twice, so it's capped by the total of the groups from
// its first dependent on.
fn Groups.bounds(self) -> List<Share> {
  var bounds = copy @shares, onward = copy @shares
  for group in reverse 0..bounds.size {
    if group + 1 < onward.size { onward[group].add(onward[group + 1]) }
    dependents = @dependents.successors(group)
    most = onward[dependents.first() else continue]
    var behind = Share {}
    for dependent in dependents {
      behind.add(bounds[dependent])
      behind = Share { work: min(behind.work, most.work), count: min(behind.count, most.count) }
    }

    bounds[group].add(behind)
  }

  bounds
}

// The rival with the lowest of these is blamed.
fn Share.rank(self, rival: Int) -> (Int, Int, Int) { (-@work, -@count, rival) }

// Returns the step to blame for the stretch from `from` to `to`, and how many steps it released.
pub fn Tie.settle(
  self,
  steps: Steps,
  outcomes: Outcomes,
  from: Micros,
  to: Micros,
  at_once: Size = lanes,
) -> (u32, u32) {
  groups = @groups(steps, outcomes, from, to)

  // There are fewer rivals than workers, except that a pool may have held back any number that cost
  // nothing. So the likeliest are followed first, and the rest only while one could still win.
  bounds = groups.bounds()
  var likeliest = List.filled_by(@rivals.size, rival => rival)
  likeliest.sort_by(rival => bounds[rival].rank(rival))
  var masks = List.filled(bounds.size, u64(0)), best = Share {}, blamed = 0
  for rivals in likeliest.chunks(at_once) {
    if best.rank(blamed) < bounds[rivals[0]].rank(rivals[0]) { break }
    for lane, share in groups.released_by(rivals, edit masks) {
      if share.rank(rivals[lane]) < best.rank(blamed) { (best, blamed) = (share, rivals[lane]) }
    }
  }

  (@rivals[blamed], u32(best.count))
}
