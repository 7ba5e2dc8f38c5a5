import sim
import tasks

type Change = push(u32) | push_nearby(u8) | remove_smallest | remove(u8)

test "the queue agrees with a sorted list" (changes: List<Change>) {
  // These limits are on both sides of each point where a level gains a word.
  limit = each(1, 64, 65, 4096, 4097, 262_144, 262_145)
  var queue = empty(limit), sorted = List<u32>()
  for change in changes {
    number: u32? = match change {
      :push(any_number) => u32(Int(any_number) % limit)
      :push_nearby(distance) => u32(limit - 1 - Int(distance) % limit)
      :remove_smallest | :remove(_) => none
    }

    if number is some(added) {
      if sorted.has(added) { continue }
      queue.push(added)
      sorted.push(added)
      sorted.sort()
    } else if change is :remove(at) and not sorted.is_empty() {
      queue.remove(sorted.remove(Int(at) % sorted.size))
    } else if not sorted.is_empty() {
      expect queue.peek() == sorted.remove(0)
      queue.remove_peeked()
    }

    expect queue.size == sorted.size
    if sorted.first() is some(smallest) { expect queue.peek() == smallest }
  }
}

test "a full queue empties in order" {
  limit = each(0, 4097)
  var queue = empty(limit)
  for number in reverse 0..limit { queue.push(u32(number)) }
  for number in 0..limit {
    expect queue.peek() == u32(number)
    queue.remove_peeked()
  }

  expect queue.size == 0
}

test "a number can't be queued twice, or into the levels above the leaves" {
  sim.allow_panics(1)
  number: u32 = each(5, 64)
  expect tasks.isolated(() => {
    var queue = empty(64)
    queue.push(5)
    queue.push(number)
  }) fails tasks.StopReport { .. }
}
