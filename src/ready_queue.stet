// A priority queue for the numbers below a fixed limit, which gives the smallest first.
//
// It's a tree of bits, in three levels. The leaves have a bit for each number, and each level above
// has a bit for each word of the one below, which is set unless that word is known to be 0. The
// smallest number is usually in the same leaf as last time, so the queue starts by looking there.

pub type ReadyQueue {
  words: List<u64>,
  // Where the upper levels start. The leaves start at 0.
  middle: u32,
  top: u32,
  pub readonly size: Int = 0,
  // No leaf before this one has a bit set, in itself or in the level above.
  front: u32 = 0,
}

// Returns an empty queue for the numbers in `0..limit`.
pub fn empty(limit: Size) -> ReadyQueue {
  middle = limit.ceil_div(64)
  top = middle + middle.ceil_div(64)
  words = List.filled(top + middle.ceil_div(64 * 64), u64(0))
  ReadyQueue { words, middle: u32(middle), top: u32(top), front: u32(middle) }
}

inline fn bit(number: u32) -> u64 { u64(1) << (number % 64) }

// The number mustn't be in the queue already.
pub inline fn ReadyQueue.push(edit self, number: u32) {
  leaf = number / 64
  @words[leaf] |= bit(number)
  @words[Int(@middle) + leaf / 64] |= bit(leaf)
  @words[Int(@top) + leaf / (64 * 64)] |= bit(leaf / 64)
  @front = min(@front, leaf)
  @size += 1
}

// Moves `front` from a leaf that's empty to the next that may not be.
fn ReadyQueue.advance(edit self) {
  var group = @front / 64
  var leaves = @words[@middle + group] & ~bit(@front)
  @words[@middle + group] = leaves
  if leaves == 0 {
    var at = group / 64
    @words[@top + at] &= ~bit(group)
    while @words[@top + at] == 0 { at += 1 }
    group = 64 * at + u32(@words[@top + at].trailing_zeros())
    leaves = @words[@middle + group]
  }

  @front = 64 * group + u32(leaves.trailing_zeros())
}

pub inline fn ReadyQueue.peek(edit self) -> u32 {
  require @size > 0

  loop {
    word = @words[@front]
    if word != 0 { return u32(64 * Int(@front) + word.trailing_zeros()) }
    @advance()
  }
}

// Removes the number that `peek` has just returned.
pub inline fn ReadyQueue.remove_peeked(edit self) {
  word = @words[@front]
  @words[@front] = word & (word - 1)
  @size -= 1
}

pub inline fn ReadyQueue.prefetch(self, number: u32) { @words.prefetch(number / 64) }
