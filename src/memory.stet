// Where a scheduler keeps its counts and its queue. A simulation has them to itself, in a plain
// list, and threads share them.

pub trait Memory {
  get(self, index: Int) -> u64
  set(edit self, index: Int, word: u64)
  set_bits(edit self, index: Int, bits: u64)

  // Returns what's left. Unlike the other changes, threads may make this one at the same time.
  subtract(edit self, index: Int, amount: u64) -> u64
  prefetch(self, index: Int)
}

pub data Private { words: List<u64> }

pub Private is Memory {
  inline fn get(self, index: Int) -> u64 { @words[index] }
  inline fn set(edit self, index: Int, word: u64) { @words[index] = word }
  inline fn set_bits(edit self, index: Int, bits: u64) { @words[index] |= bits }

  inline fn subtract(edit self, index: Int, amount: u64) -> u64 {
    @words[index] -= amount
    @words[index]
  }

  inline fn prefetch(self, index: Int) { @words.prefetch(index) }
}
