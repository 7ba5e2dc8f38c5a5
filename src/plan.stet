// The graph as the scheduler wants it, with each step numbered by its rank.
//
// Rank 0 has the longest remaining chain, and a tie goes to the step that's first in the file. So
// the best ready step is just the smallest number. Steps also run roughly in the order of their
// ranks, so a run moves through these arrays from front to back.
import bitset { BitSet }
import ./chains { Chains }
import ./counts { Counts }
import ./edges { Edges }
import ./numbers { Numbers }
import ./pools { Membership }
import ./ranking { Rank, Ranking }
import ./ready_queue { ReadyQueue }
import ./reversal
import ./steps { Steps }

pub type Plan {
  // Each step's number in the file.
  pub readonly steps: List<u32>,
  // Each step's rank, by that number.
  pub readonly ranks: ProofOnly<List<Rank>>,
  pub readonly costs: Numbers,
  pub readonly failing: BitSet,
  pub readonly cached: BitSet,
  pub readonly prerequisite_counts: Counts,
  pub readonly ready_at_start: ReadyQueue,
  // Each step's dependents, with the best one first.
  pub readonly dependents: Edges,
  pub readonly membership: Membership,
  // Each pool's number of slots. Only a forecast has none, for no limit.
  pub readonly limits: List<Size?>,
}

// Frees `steps`, for a caller that only needs estimates from now on.
pub fn Plan.drop_steps(edit self) { @steps = [] }

fn renumbered(steps: BitSet, ranks: [Rank]) -> BitSet {
  claim every rank: Rank {
    result.has(rank) == any step in 0..ranks.size { steps.has(step) and ranks[step] == rank }
  }

  var ranked = BitSet.new()
  for step in steps.iter() {
    invariant every added: Rank {
      ranked.has(added) == any done in 0..ranks.size {
        steps.has(done) and not _rest.has(done) and ranks[done] == added
      }
    }

    ranked.add(ranks[step])
  }

  ranked
}

// Returns the most prerequisites that any step has, and a queue of the steps that have none.
fn survey(steps: Steps, ranks: [Rank]) -> (u32, ReadyQueue) {
  claim every rank: Int {
    result.1.has(rank) == any step in 0..ranks.size {
      ranks[step] == rank and steps.prerequisites.count_of(step) == 0
    }
  }

  var largest: u32 = 0, ready = ready_queue.empty(ranks.size)
  for step, rank in ranks {
    count = steps.prerequisites.count_of(step)
    largest = max(largest, count)
    if count == 0 { ready.push(rank) }
  }

  (largest, ready)
}

pub fn Plan.new(steps: Steps, chains: Chains) -> Plan {
  claim ranking.is_ranking(chains.remaining.list(), result.ranks, result.steps)
  claim every step, rank in result.ranks {
    result.costs.list().get(rank) == steps.costs.list().get(step)
      and result.failing.has(rank) == steps.failing.has(step)
      and result.cached.has(rank) == steps.cached.has(step)
      and result.membership.pool_of(rank) == steps.membership.pool_of(step)
  }

  claim result.limits.size == steps.pools.size
    and every number, pool in steps.pools { result.limits[number] == pool.slots }
  claim every step, rank in result.ranks {
    count = steps.prerequisites.count_of(step)
    result.prerequisite_counts.of(rank) == count and result.ready_at_start.has(rank) == (count == 0)
  }

  Ranking { ranks, steps: ranked } = take ranking.rank(chains.remaining, chains.longest)
  failing = renumbered(steps.failing, ranks)
  cached = renumbered(steps.cached, ranks)
  dependents = reversal.reversed(steps.prerequisites, ranks)
  costs = steps.costs.picked(ranked)
  (largest, ready_at_start) = survey(steps, ranks)
  prerequisite_counts =
    counts.packed(ranked.size, largest, rank => steps.prerequisites.count_of(ranked[rank]))
  membership = steps.membership.picked(ranked)
  Plan {
    steps: ranked,
    ranks: proof_only(ranks),
    costs,
    failing,
    cached,
    prerequisite_counts,
    ready_at_start,
    dependents,
    membership,
    limits: steps.pools.map(pool => Size.of(pool.slots)),
  }
}
