// Numbers the steps by their remaining chains. Rank 0 has the longest, and a tie goes to the step
// that's first in the file.
import ./numbers { Numbers }
import ./steps { Micros }

pub type Rank = u32

// Each step's rank, and each rank's step.
pub data Ranking { ranks: List<Rank>, steps: List<u32> }

pub spec fn outranks(chains: [Int], step: Int, other: Int) -> Bool {
  0 <= step < chains.size
    and 0 <= other < chains.size
    and (chains[step] > chains[other] or chains[step] == chains[other] and step < other)
}

pub spec fn is_ranking(chains: [Int], ranks: [Rank], steps: [u32]) -> Bool {
  ranks.size == chains.size
    and steps.size == chains.size
    and (every step in 0..chains.size { ranks[step] < chains.size and steps[ranks[step]] == step })
    and every step in 0..chains.size {
      every other in 0..chains.size {
        if outranks(chains, step, other) { ranks[step] < ranks[other] }
      }
    }
}

spec fn count_longer(chains: [Int], length: Int) -> Int { chains.count(it => it > length) }
spec fn count_equal(chains: [Int], length: Int) -> Int { chains.count(it => it == length) }

// The rank of the first step from `step` on that has a chain of this length.
spec fn next_rank(chains: [Int], step: Int, length: Int) -> Int {
  if 0 <= step <= chains.size {
    count_longer(chains, length) + count_equal(chains[..step], length)
  } else {
    0
  }
}

// This takes a counter for each length of chain, up to `longest`.
fn by_counting(chains: Numbers, longest: Micros) -> Ranking {
  claim is_ranking(chains.list(), result.ranks, result.steps)

  spec all = chains.list()
  count = chains.size()
  var next = List.filled(longest + 1, Rank(0)), total = Rank(0)
  for step in 0..count {
    invariant next.size == longest + 1 and every done in 0..step { all[done] <= longest }

    // Each counter has the number of chains of its length so far.
    invariant every length in 0..next.size { next[length] == count_equal(all[..step], length) }

    next[chains.at(step)] += 1
  }

  for chain in reverse 0..next.size {
    invariant next.size == longest + 1 and total == count_longer(all, chain - 1)
    invariant every length in 0..next.size {
      next[length]
        == if length < chain { count_equal(all, length) } else { count_longer(all, length) }
    }

    (next[chain], total) = (total, total + next[chain])
  }

  var ranks = List.filled(count, Rank(0)), steps = List.filled(count, u32(0))
  for step in 0..count {
    invariant every length in 0..next.size { next[length] == next_rank(all, step, length) }
    invariant every done in 0..step {
      ranks[done] == next_rank(all, done, all[done])
        and ranks[done] < count
        and steps[ranks[done]] == done
    }

    chain = chains.at(step)
    rank = next[chain]
    prove every done in 0..step { ranks[done] != rank } by {
      keeps_order(all, done, step)
      keeps_order(all, step, done)
    }

    next[chain] = rank + 1
    ranks[step] = rank
    steps[rank] = u32(step)
  }

  Ranking { ranks, steps }
}

proof fn counts_add_up(chains: [Int], long: Int, short: Int) {
  require short < long
  claim count_longer(chains, long) + count_equal(chains, long) <= count_longer(chains, short)
}

proof fn keeps_order(chains: [Int], step: Int, other: Int) {
  claim if outranks(chains, step, other) {
    next_rank(chains, step, chains[step]) < next_rank(chains, other, chains[other])
  }

  if outranks(chains, step, other) and chains[step] != chains[other] {
    counts_add_up(chains, chains[step], chains[other])
  }
}

fn by_sorting(chains: Numbers) -> Ranking {
  claim is_ranking(chains.list(), result.ranks, result.steps)

  count = chains.size()
  var ranked = List.filled_by(count, step => (chains.at(step), u32(step)))

  // Unlike `-chain`, this key can't overflow, which the proof needs to know.
  ranked.sort_by_int(((chain, _)) => -1 - chain)

  var ranks = List.filled(count, Rank(0))
  for rank, (_, step) in ranked {
    invariant ranks.size == count and every done in 0..rank { ranks[ranked[done].1] == done }

    ranks[step] = Rank(rank)
  }

  prove every step in 0..count { ranks[step] < count and ranked[ranks[step]].1 == step }
  Ranking { ranks, steps: ranked.map(((_, step)) => step) }
}

// No chain may be longer than `longest`.
pub fn rank(chains: Numbers, longest: Micros) -> Ranking {
  claim is_ranking(chains.list(), result.ranks, result.steps)

  if longest <= 4 * chains.size() { by_counting(chains, longest) } else { by_sorting(chains) }
}
