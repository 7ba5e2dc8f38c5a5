// For each step, how many of its prerequisites haven't succeeded yet.
//
// A run changes these at random, so they're packed as tightly as the largest allows. If no step has
// more than three prerequisites, four million counts take a megabyte, and stay in a core's cache.

// Each count takes `1 << scale` bits.
type Scale = Int where 0 <= it <= 5

pub type Counts { words: List<u64>, scale: Scale }

const words_per_part = 4096

// `count_of` gives the count of each number in `0..size`, and none may be above `largest`.
pub fn packed(size: Size, largest: u32, count_of: pure fn(Int) -> u32) -> Counts {
  scale: Scale = u64(max(u64(largest).bit_width(), 1) - 1).bit_width()
  per_word = 64 >> scale
  var words = List.filled(size.ceil_div(per_word), u64(0))
  words.parallel_chunks(words_per_part, (first_word, edit part) => {
    for at, edit word in part {
      first = (first_word + at) * per_word
      var lanes: u64 = 0
      for lane in 0..min(per_word, size - first) {
        lanes |= u64(count_of(first + lane)) << (lane << scale)
      }

      word = lanes
    }
  })

  Counts { words, scale }
}

inline fn Counts.lane(self, word: u64, bit: Int) -> u64 {
  (word >> (bit % 64)) & ((u64(1) << (1 << @scale)) - 1)
}

pub inline fn Counts.at(self, step: u32) -> u64 {
  bit = Int(step) << @scale
  @lane(@words[bit / 64], bit)
}

// Takes one from the step's count, and returns what's left.
pub inline fn Counts.lower(edit self, step: u32) -> u64 {
  bit = Int(step) << @scale
  @words[bit / 64] -= u64(1) << (bit % 64)
  @lane(@words[bit / 64], bit)
}

pub inline fn Counts.prefetch(self, step: u32) { @words.prefetch((Int(step) << @scale) / 64) }
