type Change = push(u32) | push_nearby(u8) | remove_smallest

test "the queue agrees with a sorted list" (changes: List<Change>) {
  // These limits are on both sides of each point where the tree gains a level.
  limit = each(1, 64, 65, 4096, 4097, 262_144, 262_145)
  var queue = ReadyQueue.new(limit), sorted = List<u32>()
  for change in changes {
    number: u32? = match change {
      :push(any_number) => u32(Int(any_number) % limit)
      :push_nearby(distance) => u32(limit - 1 - Int(distance) % limit)
      :remove_smallest => none
    }

    if number is some(added) {
      expect queue.has(added) == sorted.has(added)
      if sorted.has(added) { continue }
      queue.push(added)
      sorted.push(added)
      sorted.sort()
    } else if not sorted.is_empty() {
      queue.remove(sorted.remove(0))
    }

    expect queue.size == sorted.size and queue.peek() == sorted.first()
  }
}

test "a full queue empties in order" {
  limit = each(0, 4097)
  var queue = ReadyQueue.new(limit)
  for number in reverse 0..limit { queue.push(u32(number)) }
  for number in 0..limit {
    expect queue.peek() == u32(number)
    queue.remove(u32(number))
  }

  expect queue.peek() is none
}
