// The graph as the scheduler wants it, with each step numbered by its rank.
//
// Rank 0 has the longest remaining chain, and a tie goes to the step that's first in the file. So
// the best ready step is just the smallest number. Steps also run roughly in the order of their
// ranks, so a run moves through these arrays from front to back.
import bitset { BitSet }
import ./chains { Chains }
import ./counts { Counts }
import ./edges { Edges }
import ./numbers { Numbers }
import ./ready_queue { ReadyQueue }
import ./reversal
import ./steps { Steps }

pub type Rank = u32

pub type Plan {
  // Each step's number in the file.
  pub readonly steps: List<u32>,
  pub readonly costs: Numbers,
  pub readonly failing: BitSet,
  pub readonly prerequisite_counts: Counts,
  pub readonly ready_at_start: ReadyQueue,
  // Each step's dependents, with the best one first.
  pub readonly dependents: Edges,
}

// Frees `steps`, for a caller that only needs estimates from now on.
pub fn Plan.drop_steps(edit self) { @steps = [] }

// Returns each step's rank, and each rank's step. It takes a counter for each length of chain.
fn rank_by_counting(chains: Chains) -> (List<Rank>, List<u32>) {
  count = chains.remaining.size()
  var next = List.filled(chains.longest + 1, Rank(0)), total = Rank(0)
  chains.remaining.each((_, chain) => { next[chain] += 1 })
  for chain in reverse 0..next.size { (next[chain], total) = (total, total + next[chain]) }

  var ranks = List.filled(count, Rank(0)), steps = List.filled(count, u32(0))
  chains.remaining.each((step, chain) => {
    rank = next[chain]
    next[chain] = rank + 1
    ranks[step] = rank
    steps[rank] = u32(step)
  })

  (ranks, steps)
}

fn rank_by_sorting(chains: Chains) -> (List<Rank>, List<u32>) {
  count = chains.remaining.size()
  var ranked = List.filled_by(count, step => (chains.remaining.at(step), u32(step)))
  ranked.sort_by_int(((chain, _)) => -chain)

  var ranks = List.filled(count, Rank(0))
  for rank, (_, step) in ranked { ranks[step] = Rank(rank) }
  (ranks, ranked.map(((_, step)) => step))
}

// Returns the most prerequisites that any step has, and a queue of the steps that have none.
fn survey(steps: Steps, ranks: [Rank]) -> (u32, ReadyQueue) {
  var largest: u32 = 0, ready = ready_queue.empty(ranks.size)
  for step, rank in ranks {
    count = steps.prerequisites.count_of(step)
    largest = max(largest, count)
    if count == 0 { ready.push(rank) }
  }

  (largest, ready)
}

pub fn Plan.new(steps: Steps, chains: Chains) -> Plan {
  is_short = chains.longest <= 4 * steps.count()
  (ranks, ranked) = if is_short { rank_by_counting(chains) } else { rank_by_sorting(chains) }
  var failing = BitSet.new()
  for step in steps.failing.iter() { failing.add(ranks[step]) }
  dependents = reversal.reversed(steps.prerequisites, ranks)
  costs = steps.costs.picked(ranked)
  (largest, ready_at_start) = survey(steps, ranks)
  prerequisite_counts =
    counts.packed(ranked.size, largest, rank => steps.prerequisites.count_of(ranked[rank]))
  Plan { steps: ranked, costs, failing, prerequisite_counts, ready_at_start, dependents }
}
