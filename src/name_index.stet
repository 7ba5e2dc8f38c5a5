// A hash table from names to step numbers, which is built and searched on several cores.
//
// It's far larger than a core's cache, so it only handles names in bulk, and asks for each one's
// memory some names before it's needed.
import masks
import parallel
import ./names { Names }

const hash_bits = 31
const lookahead = 24

// Fewer names than this aren't worth starting threads for.
const names_per_shard = 1 << 15
const max_shards = 4

// Each run has a random key, so that no file can be made to collide.
pub data Hasher { key: u64 }

inline fn fold(a: u64, b: u64) -> u64 { (a *% b) ^ a.mul_high(b) }

// Returns a hash of `text[from..to]`, which mustn't be empty. `text` has to go on for seven more
// bytes.
pub inline fn Hasher.hash(self, text: [u8], from: Int, to: Int) -> u32 {
  var state = @key.rotate_left(29) +% u64(to - from), at = from
  while to - at > 8 {
    state = fold(state ^ text.load_le64(at), @key)
    at += 8
  }

  state = fold(state ^ (text.load_le64(at) <<% (64 - 8 * (to - at))), @key)
  u32((state *% 0x9e37_79b9_7f4a_7c15) >> (64 - hash_bits))
}

// A name that has yet to be looked up is marked by this bit, beside its hash.
pub const unresolved = u32(1) << hash_bits

// A hash picks a shard, and a slot to search from. An empty slot is 0. Any other has a step's
// number plus one in its low `step_bits`, and above that as much of the name's hash as fits.
pub type NameIndex { shards: List<List<u32>>, step_bits: Int where 0 <= it < 32 }

inline fn shard_of(hash: u32, shard_count: Int) -> Int { (Int(hash) * shard_count) >> hash_bits }

inline fn first_slot(hash: u32, shard_count: Int, slot_count: Int) -> Int {
  (((Int(hash) * shard_count) & ((1 << hash_bits) - 1)) * slot_count) >> hash_bits
}

// `step` has the same name as the earlier step `first`.
pub data Repeat { step: Int, first: Int }

// The hashes that belong to a shard.
data HashRange { low: u32, size: u32 }

inline fn HashRange.has(self, hash: u32) -> Bool { (hash -% @low) < @size }

// Returns a bit for each of up to 64 hashes, which is set if it's in the range.
inline fn HashRange.mask(self, hashes: [u32]) -> u64 {
  if hashes.size == 64 { return masks.bitmask_x64(lane => @has(hashes[lane])) }
  var found: u64 = 0
  for lane, hash in hashes { found |= u64(@has(hash)) << lane }
  found
}

// How many steps' slots are fetched before any of them is filled.
const steps_per_round = 128

// Returns the shard's slots, and its first repeated name.
simd fn NameIndex.build_shard(
  self,
  names: Names,
  hashes: [u32],
  shard: Int,
  shard_count: Int,
) -> (List<u32>, Repeat?) {
  low = u32((shard << hash_bits).ceil_div(shard_count))
  range = HashRange { low, size: u32(((shard + 1) << hash_bits).ceil_div(shard_count)) - low }
  var count = 0
  for row in hashes.chunks(64) { count += range.mask(row).count_ones() }

  var slots = List.filled(2 * count + 1, u32(0)), round = List<(u32, u32)>()
  for first in 0..hashes.size by 64 {
    var found = range.mask(hashes[first..min(first + 64, hashes.size)])
    while found != 0 {
      step = first + masks.first_set_bit(found)
      start = first_slot(hashes[step], shard_count, slots.size)
      slots.prefetch(start)
      round.push((u32(step), u32(start)))
      found = masks.clear_first_set_bit(found)
    }

    if round.size < steps_per_round and first + 64 < hashes.size { continue }
    for (step, start) in round {
      hash = hashes[step]
      slot = @search(
        slots,
        hash,
        start,
        other => hashes[other] == hash and names.at(other) == names.at(step),
      )
      if slots[slot] != 0 {
        return (slots, Repeat { step, first: @step_in(slots[slot]) })
      }

      slots[slot] = (hash <<% @step_bits) | (step + 1)
    }

    round.clear()
  }

  (slots, none)
}

// `hashes` has the hash of each name. Fails with the first step that repeats a name.
pub fn NameIndex.new(names: Names, hashes: [u32]) -> NameIndex {
  shard_count = min(hashes.size / names_per_shard + 1, max_shards)
  var index = NameIndex { shards: [], step_bits: u64(hashes.size).bit_width() }
  built = parallel.filled_by(shard_count, it => index.build_shard(names, hashes, it, shard_count))
  if built.filter_map(shard => shard.1).min_by(it => it.step) is some(repeat) { fail repeat }
  for (slots, _) in take built { index.shards.push(slots) }
  index
}

inline fn NameIndex.step_in(self, entry: u32) -> Int {
  Int(entry & ((u32(1) << @step_bits) - 1)) - 1
}

// Returns the first slot from `start` that's empty, or has a step that `is_wanted` accepts.
inline fn NameIndex.search(
  self,
  slots: [u32],
  hash: u32,
  start: Int,
  is_wanted: fn(Int) -> Bool,
) -> Int {
  var slot = start
  loop {
    entry = slots[slot]
    if entry == 0 { return slot }
    if (entry ^ (hash <<% @step_bits)) >> @step_bits == 0 and is_wanted(@step_in(entry)) {
      return slot
    }

    slot = if slot + 1 == slots.size { 0 } else { slot + 1 }
  }
}

// Returns the first step with this hash that `is_wanted` accepts, or -1.
inline fn NameIndex.find(self, hash: u32, is_wanted: fn(Int) -> Bool) -> Int {
  slots = @shards[shard_of(hash, @shards.size)]
  @step_in(slots[@search(slots, hash, first_slot(hash, @shards.size, slots.size), is_wanted)])
}

inline fn NameIndex.prefetch(self, hash: u32) {
  slots = @shards[shard_of(hash, @shards.size)]
  slots.prefetch(first_slot(hash, @shards.size, slots.size))
}

// No step has this name, which belongs at `position` in the targets.
pub data Unknown { position: Int, name: Text }

// Replaces each of `targets` that's `unresolved` with a step's number. `wanted` has their names in
// the same order, each followed by a space.
pub simd fn NameIndex.resolve(self, names: Names, edit targets: [u32], wanted: [u8]) {
  var positions = List.filled(targets.size, u32(0)), count = 0
  for position, target in targets {
    positions[count] = u32(position)
    count += Int(target >= unresolved)
  }

  // First guess each step from its hash alone. That's nearly always right.
  var guesses = List.filled(count, u32(0))
  for at in 0..count {
    if at + lookahead < count { @prefetch(targets[positions[at + lookahead]] - unresolved) }
    guesses[at] = u32(max(@find(targets[positions[at]] - unresolved, _ => true), 0))
  }

  var from = 0
  for at, guess in guesses {
    if at + 2 * lookahead < count { names.prefetch_start(guesses[at + 2 * lookahead]) }
    if at + lookahead < count { names.prefetch_name(guesses[at + lookahead]) }
    edit target = targets[positions[at]]
    if names.match_start(guess, wanted[from..]) is some(size) and wanted[from + size] == ' ' {
      target = guess
      from += size + 1
      continue
    }

    (name, _) = wanted[from..].cut(' ')
    step = @find(target - unresolved, other => names.match_start(other, name) == name.size)
    if step < 0 {
      fail Unknown { position: positions[at], name: name.utf8_lossy() }
    }

    target = u32(step)
    from += name.size + 1
  }
}
