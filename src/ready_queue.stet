// A priority queue for the numbers below a fixed limit, which gives the smallest first.
//
// It's a tree of bits, in three levels. The leaves have a bit for each number, and each level above
// has a bit for each word of the one below, which is set unless that word is known to be 0. The
// smallest number is usually in the same leaf as last time, so the queue starts by looking there.

pub type ReadyQueue {
  words: List<u64>,
  // Where the upper levels start. The leaves start at 0.
  middle: u32,
  top: u32,
  pub readonly size: Int = 0,
  // Every leaf before this one is empty.
  front: u32 = 0,
}

// Returns an empty queue for the numbers in `0..limit`.
pub fn empty(limit: Size) -> ReadyQueue {
  middle = limit.ceil_div(64)
  top = middle + middle.ceil_div(64)
  words = List.filled(top + middle.ceil_div(64 * 64), u64(0))
  ReadyQueue { words, middle: u32(middle), top: u32(top), front: u32(middle) }
}

inline fn bit(number: u32) -> u64 { u64(1) << (number % 64) }

// The number mustn't be in the queue already.
pub inline fn ReadyQueue.push(edit self, number: u32) {
  leaf = number / 64
  @words[leaf] |= bit(number)

  // A write that changed nothing would still take the word from every other core's cache.
  if (@words[Int(@middle) + leaf / 64] & bit(leaf)) == 0 {
    @words[Int(@middle) + leaf / 64] |= bit(leaf)
    @words[Int(@top) + leaf / (64 * 64)] |= bit(leaf / 64)
  }

  @front = min(@front, leaf)
  @size += 1
}

// The bits of a word that come after this number's.
inline fn bits_after(number: u32) -> u64 { (u64.max_value() - 1) <<% (number % 64) }

// Returns the first leaf after `leaf` that isn't known to be empty. There has to be one.
inline fn ReadyQueue.leaf_after(self, leaf: u32) -> u32 {
  var group = leaf / 64
  var leaves = @words[@middle + group] & bits_after(leaf)
  if leaves == 0 {
    var at = group / 64, groups = @words[@top + group / 64] & bits_after(group)
    while groups == 0 {
      at += 1
      groups = @words[@top + at]
    }

    group = 64 * at + u32(groups.trailing_zeros())
    leaves = @words[@middle + group]
  }

  64 * group + u32(leaves.trailing_zeros())
}

// Moves `front` from a leaf that's empty to the next that isn't. The one that it leaves keeps its
// bit in the level above, since it's likely to be used again soon.
fn ReadyQueue.advance(edit self) {
  loop {
    leaf = @leaf_after(@front)
    @front = leaf
    if @words[leaf] != 0 { return }
    @words[@middle + leaf / 64] &= ~bit(leaf)
    if @words[@middle + leaf / 64] == 0 { @words[@top + leaf / (64 * 64)] &= ~bit(leaf / 64) }
  }
}

pub inline fn ReadyQueue.peek(edit self) -> u32 {
  require @size > 0

  if @words[@front] == 0 { @advance() }
  u32(64 * Int(@front) + @words[@front].trailing_zeros())
}

// Removes the number that `peek` has just returned.
pub inline fn ReadyQueue.remove_peeked(edit self) {
  word = @words[@front]
  @words[@front] = word & (word - 1)
  @size -= 1
}

pub inline fn ReadyQueue.prefetch(self, number: u32) { @words.prefetch(number / 64) }
