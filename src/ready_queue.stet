// A priority queue for the numbers below a fixed limit, which gives the smallest first.
//
// It's a tree of bits. Level 0 has a bit for each number, and each level above has a bit for each
// word of the one below, which is set if that word isn't 0. A million numbers take four levels and
// 127 KB, so every operation touches at most four words, which are usually in the cache.

pub type ReadyQueue { levels: List<List<u64>>, pub readonly size: Int = 0 }

// Returns an empty queue for the numbers in `0..limit`.
pub fn ReadyQueue.new(limit: Size) -> ReadyQueue {
  var levels = List<List<u64>>(), bits = max(limit, 1)
  loop {
    words = bits.ceil_div(64)
    levels.push(List.filled(words, u64(0)))
    if words == 1 { return ReadyQueue { levels } }
    bits = words
  }
}

pub fn ReadyQueue.has(self, number: u32) -> Bool {
  @levels[0][number / 64] & (u64(1) << (number % 64)) != 0
}

pub fn ReadyQueue.push(edit self, number: u32) {
  require not @has(number)

  var at = number
  for edit level in @levels {
    before = level[at / 64]
    level[at / 64] = before | (u64(1) << (at % 64))
    if before != 0 { break }
    at /= 64
  }

  @size += 1
}

pub fn ReadyQueue.peek(self) -> u32? {
  if @size == 0 { return none }
  var at = 0
  for level in reverse @levels { at = at * 64 + level[at].trailing_zeros() }
  u32(at)
}

pub fn ReadyQueue.remove(edit self, number: u32) {
  require @has(number)

  var at = number
  for edit level in @levels {
    level[at / 64] &= ~(u64(1) << (at % 64))
    if level[at / 64] != 0 { break }
    at /= 64
  }

  @size -= 1
}
