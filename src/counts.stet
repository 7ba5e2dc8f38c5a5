// For each step, how many of its prerequisites haven't succeeded yet.
//
// A run changes these at random, so they're packed as tightly as the largest allows. If no step has
// more than three prerequisites, four million counts take a megabyte, and stay in a core's cache.

// Each count takes `1 << scale` bits.
type Scale = Int where 0 <= it <= 5

pub type Counts { words: List<u64>, scale: Scale }

// Which word a step's count is in, and which lane of it.
spec fn word_of(step: Int, scale: Scale) -> Int { step >> (6 - scale) }
spec fn lane_of(step: Int, scale: Scale) -> Int { step % (64 >> scale) }

spec fn field(word: u64, scale: Scale, lane: Int) -> u64 {
  if 0 <= lane < (64 >> scale) { bits_at(word, scale, lane << scale) } else { 0 }
}

inline fn bits_at(word: u64, scale: Scale, shift: Int) -> u64 {
  require 0 <= shift < 64

  (word >> shift) & ((u64(1) << (1 << scale)) - 1)
}

pub spec fn Counts.of(self, step: u32) -> Int {
  field(@words.get(word_of(step, @scale)) else 0, @scale, lane_of(step, @scale))
}

// Moves each count up a lane, and puts this one in the first.
inline fn shifted_in(word: u64, scale: Scale, count: u32) -> u64 {
  require u64(count) >> (1 << scale) == 0
  claim field(result, scale, 0) == count
  claim every lane in 1..64 {
    lane >= (64 >> scale) or field(result, scale, lane) == field(word, scale, lane - 1)
  }

  (word <<% (1 << scale)) | bits_at(count, scale, 0)
}

inline fn lowered(word: u64, scale: Scale, shift: Int) -> u64 {
  proved require 0 <= shift < 64 and ((shift >> scale) << scale) == shift
  proved require bits_at(word, scale, shift) > 0
  claim every lane in 0..64 {
    field(result, scale, lane) == field(word, scale, lane) - u64(lane == (shift >> scale))
  } by {
    cases scale
  }

  word - (u64(1) << shift)
}

fn scale_for(largest: u32) -> Scale {
  claim largest < 1 << (1 << result)

  u64(max(u64(largest).bit_width(), 1) - 1).bit_width()
}

inline fn word_from(first: Int, size: Int, scale: Scale, count_of: pure fn(Int) -> u32) -> u64 {
  proved require 0 <= first
  claim every step in first..min(first + (64 >> scale), size) {
    field(result, scale, step - first) == count_of(step)
  }

  used = min(64 >> scale, size - first)
  var lanes: u64 = 0
  for step in reverse first..first + used {
    invariant every later in step..first + used {
      field(lanes, scale, later - step) == count_of(later)
    }

    lanes = shifted_in(lanes, scale, count_of(step))
  }

  lanes
}

const words_per_part = 4096

// `count_of` gives the count of each number in `0..size`, and none may be above `largest`.
pub fn packed(size: Size, largest: u32, count_of: pure fn(Int) -> u32) -> Counts {
  claim every step: u32 {
    if step < size { result.of(step) == count_of(step) }
  }

  scale = scale_for(largest)
  per_word = 64 >> scale
  var words = List.filled(size.ceil_div(per_word), u64(0))
  prove every step in 0..size {
    0 <= word_of(step, scale) < words.size
      and 0 <= lane_of(step, scale) < per_word
      and step == word_of(step, scale) * per_word + lane_of(step, scale)
  } by {
    cases scale
  }

  words.parallel_chunks(words_per_part, (first_word, edit part) => {
    invariant every step in 0..size {
      if word_of(step, scale) < first_word {
        field(words[word_of(step, scale)], scale, lane_of(step, scale)) == count_of(step)
      }
    }

    for at in 0..part.size {
      invariant every step in 0..size {
        if first_word <= word_of(step, scale) < first_word + at {
          field(part[word_of(step, scale) - first_word], scale, lane_of(step, scale))
            == count_of(step)
        }
      }

      part[at] = word_from((first_word + at) * per_word, size, scale, count_of)
    }
  })

  Counts { words, scale }
}

proof fn finds_lane(step: u32, scale: Scale) {
  claim (Int(step) << scale) / 64 == word_of(step, scale)
  claim (Int(step) << scale) % 64 == lane_of(step, scale) << scale
  claim (((Int(step) << scale) % 64) >> scale) == lane_of(step, scale)
}

pub inline fn Counts.at(self, step: u32) -> u64 {
  claim result == @of(step)

  bit = Int(step) << @scale
  bits_at(@words[bit / 64], @scale, bit % 64)
}

// Takes one from the step's count, and returns what's left. A count of 0 is a bug, and panics.
pub inline fn Counts.lower(edit self, step: u32) -> u64 {
  claim result == @of(step) and result == (old self).of(step) - 1
  claim every other: u32 {
    if other != step { @of(other) == (old self).of(other) }
  }

  proof finds_lane(step, @scale)
  prove every other: u32 {
    other == step
      or word_of(other, @scale) != word_of(step, @scale)
      or lane_of(other, @scale) != lane_of(step, @scale)
  }

  bit = Int(step) << @scale
  left = bits_at(@words[bit / 64], @scale, bit % 64) - 1
  @words[bit / 64] = lowered(@words[bit / 64], @scale, bit % 64)
  left
}

pub inline fn Counts.prefetch(self, step: u32) { @words.prefetch((Int(step) << @scale) / 64) }
