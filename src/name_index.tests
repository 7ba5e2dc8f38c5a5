fn hash_of(hasher: Hasher, name: Str) -> u32 { hasher.hash(name + " ".repeat(7), 0, name.size) }

fn index_of(hasher: Hasher, all: [Text]) -> (Names, NameIndex) {
  var names = Names.new()
  for name in all { names.push(name) }
  index = NameIndex.new(names, all.map(name => hash_of(hasher, name)))
  (names, index)
}

fn look_up(hasher: Hasher, all: [Text], wanted: [Text]) -> List<u32> {
  (names, index) = index_of(hasher, all)
  var targets = wanted.map(name => hash_of(hasher, name) | unresolved)
  index.resolve(names, edit targets, wanted.map(name => name + " ").join(""))
  targets
}

// With a key of 0, every name has the same hash.
const keys: List<u64> = [0, 0x2545_f491_4f6c_dd1d]

test "names are found, even if they collide or one starts with another" {
  hasher = Hasher { key: each(keys) }
  all: List<Text> = ["ab", "a", "a-name-of-several-words", "abc", "é"]
  expect look_up(hasher, all, ["abc", "a", "é", "ab", "a-name-of-several-words"]) == [3, 1, 4, 0, 2]
  expect look_up(hasher, all, ["a", "abcd", "b"]) fails Unknown { position: 1, name: "abcd" }
  expect index_of(hasher, ["a", "b", "c", "b", "a"]) fails Repeat { step: 3, first: 1 }
}

test "a hash doesn't depend on what follows the name" {
  size = each(1..20)
  hasher = Hasher { key: keys[1] }
  expect hasher.hash("x".repeat(size) + "12345678", 0, size) == hash_of(hasher, "x".repeat(size))
}

test "several shards find every name, and the first repeat" {
  hasher = Hasher { key: keys[1] }
  all = List.filled_by(2 * names_per_shard, step => "s{step}")
  expect look_up(hasher, all, all) == List.filled_by(all.size, step => u32(step))
  expect index_of(hasher, all + all[7..40].list()) fails Repeat { step: 65_536, first: 7 }
}
