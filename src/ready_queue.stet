// A priority queue for the numbers below a fixed limit, which gives the smallest first.
//
// It's a tree of bits, in three levels. The leaves have a bit for each number, and each level above
// has a bit for each word of the one below, which is set unless that word is known to be 0. The
// smallest number is usually in the same leaf as last time, so the queue starts by looking there.
import masks

pub type ReadyQueue {
  words: List<u64>,
  // Where the upper levels start. The leaves start at 0.
  middle: u32,
  top: u32,
  pub readonly size: Int = 0,
  // Every leaf before this one is empty.
  front: u32 = 0,
}
  claim @top == @middle + (Int(@middle) + 63) / 64
    and @words.size == @top + (@top - @middle + 63) / 64
  claim @front <= @middle <= 1 << 26 and every leaf in 0..@front { @words[leaf] == 0 }
  claim marks_leaves(@words, @middle, @top)
  claim marks_groups(@words, @middle, @top)
  claim @size == count_bits(@words, @middle)

// Whether the level that starts at `level` has this bit set.
spec fn is_set(words: [u64], level: Int, number: Int) -> Bool {
  has_bit(words.get(level + number / 64) else 0, number % 64)
}

spec fn count_bits(words: [u64], leaves: Int) -> Int {
  range_list(0, 64 * leaves).count(number => is_set(words, 0, number))
}

// The middle level marks each leaf that isn't empty, and nothing past the last leaf.
spec fn marks_leaves(words: [u64], middle: Int, top: Int) -> Bool {
  0 <= middle <= top <= words.size and every leaf in 0..64 * (top - middle) {
    if is_set(words, middle, leaf) { leaf < middle } else { leaf >= middle or words[leaf] == 0 }
  }
}

// The top level marks just the middle's words that aren't 0.
spec fn marks_groups(words: [u64], middle: Int, top: Int) -> Bool {
  0 <= middle <= top <= words.size and every group in 0..64 * (words.size - top) {
    is_set(words, top, group) == (middle + group < top and words[middle + group] != 0)
  }
}

pub spec fn ReadyQueue.has(self, number: Int) -> Bool {
  0 <= number < 64 * Int(@middle) and is_set(@words, 0, number)
}

pub spec fn ReadyQueue.is_smallest(self, number: Int) -> Bool {
  @has(number) and every other in 0..number { not @has(other) }
}

pub proof fn size_says_if_empty(queue: ReadyQueue) {
  claim queue.size >= 0
  claim if queue.size == 0 {
    every number: u32 { not queue.has(number) }
  }

  claim if queue.size > 0 {
    any number in 0..64 * Int(queue.middle) { queue.has(number) }
  }
}

// Returns an empty queue for the numbers in `0..limit`.
pub fn empty(limit: Size) -> ReadyQueue {
  require limit <= 1 << 32
  claim result.size == 0 and every number: Int { not result.has(number) }

  middle = limit.ceil_div(64)
  top = middle + middle.ceil_div(64)
  words = List.filled(top + middle.ceil_div(64 * 64), u64(0))
  ReadyQueue { words, middle: u32(middle), top: u32(top), front: u32(middle) }
}

inline fn bit(number: u32) -> u64 { u64(1) << (number % 64) }

inline fn with_bit(word: u64, number: u32) -> u64 {
  claim result != 0
  claim every at in 0..64 {
    has_bit(result, at) == (has_bit(word, at) or at == number % 64)
  }

  word | bit(number)
}

inline fn without_bit(word: u64, number: u32) -> u64 {
  claim if word == 0 { result == 0 }
  claim every at in 0..64 {
    has_bit(result, at) == (has_bit(word, at) and at != number % 64)
  }

  word & ~bit(number)
}

inline fn lacks_bit(word: u64, number: u32) -> Bool {
  claim result == not has_bit(word, number % 64)

  (word & bit(number)) == 0
}

// The bits of a word that come after this number's.
inline fn bits_after(word: u64, number: u32) -> u64 {
  claim every at in 0..64 {
    has_bit(result, at) == (has_bit(word, at) and at > number % 64)
  }

  word & ((u64.max_value() - 1) <<% (number % 64))
}

pub inline fn ReadyQueue.push(edit self, number: u32) {
  claim not (old self).has(number) and @size == old @size + 1
  claim every other: Int { @has(other) == ((old self).has(other) or other == number) }

  leaf = number / 64
  if leaf >= @middle or not lacks_bit(@words[leaf], number) {
    panic("a number was queued twice, or is past the limit")
  }

  @words[leaf] = with_bit(@words[leaf], number)

  // A write that changed nothing would still take the word from every other core's cache.
  (group, tier) = (Int(@middle) + leaf / 64, Int(@top) + leaf / 64 / 64)
  if lacks_bit(@words[group], leaf) {
    @words[group] = with_bit(@words[group], leaf)
    @words[tier] = with_bit(@words[tier], leaf / 64)
  }

  @front = min(@front, leaf)
  @size += 1
  proof one_more_bit(old @words, @words, @middle, number)
}

proof fn one_more_bit(fewer: [u64], more: [u64], leaves: Int, number: Int) {
  require 0 <= number < 64 * leaves and is_set(more, 0, number) and not is_set(fewer, 0, number)
  require every other in 0..64 * leaves {
    other == number or is_set(fewer, 0, other) == is_set(more, 0, other)
  }

  claim count_bits(more, leaves) == count_bits(fewer, leaves) + 1

  count_differs_at(
    range_list(0, 64 * leaves),
    number,
    it => is_set(fewer, 0, it),
    it => is_set(more, 0, it),
  )
}

// Returns the first group after `group` that marks a leaf. There has to be one.
inline fn ReadyQueue.group_after(self, group: u32) -> u32 {
  proved require any later in Int(group) + 1..Int(@top) - @middle { is_set(@words, @top, later) }
  claim never panics
  claim terminates
  claim group < result < @top - @middle and @words[@middle + result] != 0
  claim every between in Int(group) + 1..result { not is_set(@words, @top, between) }

  var at = group / 64, groups = bits_after(@words[@top + group / 64], group)
  while groups == 0 {
    decreases @words.size - at
    invariant every between in Int(group) + 1..64 * Int(at) { not is_set(@words, @top, between) }
    invariant every k in 0..64 {
      has_bit(groups, k) == (has_bit(@words[@top + at], k) and 64 * Int(at) + k > group)
    }

    at += 1
    groups = @words[@top + at]
  }

  found = 64 * at + u32(masks.first_set_bit(groups))
  prove is_set(@words, @top, found)
  found
}

// Returns the first leaf after `leaf` that isn't known to be empty. There has to be one.
inline fn ReadyQueue.leaf_after(self, leaf: u32) -> u32 {
  proved require any later in Int(leaf) + 1..@middle { @words[later] != 0 }
  claim never panics
  claim terminates
  claim leaf < result < @middle
  claim every between in Int(leaf) + 1..result { @words[between] == 0 }

  prove every later in 0..@middle {
    @words[later] == 0 or is_set(@words, @middle, later) and is_set(@words, @top, later / 64)
  }

  var group = leaf / 64
  var leaves = bits_after(@words[@middle + group], leaf)
  if leaves == 0 {
    group = @group_after(group)
    leaves = @words[@middle + group]
  }

  64 * group + u32(masks.first_set_bit(leaves))
}

// Moves `front` from a leaf that's empty to the next that isn't. The one that it leaves keeps its
// bit in the level above, since it's likely to be used again soon.
fn ReadyQueue.advance(edit self) {
  proved require @front < @middle and @words[@front] == 0
  proved require any leaf in 0..@middle { @words[leaf] != 0 }
  claim never panics
  claim terminates
  claim @front < @middle and @words[@front] != 0
  claim @size == old @size and @middle == old @middle
  claim every leaf in 0..@middle { @words[leaf] == (old @words)[leaf] }

  loop {
    decreases @middle - @front
    invariant @front < @middle and @words[@front] == 0 and @words.size == old @words.size
    invariant marks_leaves(@words, @middle, @top)
    invariant marks_groups(@words, @middle, @top)

    leaf = @leaf_after(@front)
    @front = leaf
    if @words[leaf] != 0 { return }
    spec before = @words
    (group, tier) = (Int(@middle) + leaf / 64, Int(@top) + leaf / 64 / 64)
    @words[group] = without_bit(@words[group], leaf)
    if @words[group] == 0 { @words[tier] = without_bit(@words[tier], leaf / 64) }
    proof count_same(
      range_list(0, 64 * Int(@middle)),
      it => is_set(before, 0, it),
      it => is_set(@words, 0, it),
    )
  }
}

pub inline fn ReadyQueue.peek(edit self) -> u32 {
  require @size > 0
  claim never panics
  claim terminates
  claim @is_smallest(result) and @is_peeked()
  claim @size == old @size and every number: Int { @has(number) == (old self).has(number) }

  proof size_says_if_empty(self)
  proof zero_has_no_bits()
  prove @front < @middle
  if @words[@front] == 0 { @advance() }
  u32(64 * Int(@front) + masks.first_set_bit(@words[@front]))
}

pub spec fn ReadyQueue.is_peeked(self) -> Bool { @front < @middle and @words[@front] != 0 }

// Removes the number that `peek` has just returned.
pub inline fn ReadyQueue.remove_peeked(edit self) {
  proved require @is_peeked()
  claim @size == old @size - 1
  claim every number: Int {
    @has(number) == ((old self).has(number) and not (old self).is_smallest(number))
  }

  spec smallest = 64 * Int(@front) + masks.first_set_bit(@words[@front])
  prove @is_smallest(smallest)
  @words[@front] = masks.clear_first_set_bit(@words[@front])
  @size -= 1
  proof one_more_bit(@words, old @words, @middle, smallest)
}

pub fn ReadyQueue.is_queued(self, number: u32) -> Bool {
  claim result == @has(number)

  number / 64 < @middle and not lacks_bit(@words[number / 64], number)
}

// Removes any number that's queued. Its leaf keeps its bit in the level above, even if it's now
// empty.
pub fn ReadyQueue.remove(edit self, number: u32) {
  require @is_queued(number)
  claim @size == old @size - 1
  claim every other: Int { @has(other) == ((old self).has(other) and other != number) }

  @words[number / 64] = without_bit(@words[number / 64], number)
  @size -= 1
  proof one_more_bit(@words, old @words, @middle, number)
}

pub inline fn ReadyQueue.prefetch(self, number: u32) { @words.prefetch(number / 64) }
