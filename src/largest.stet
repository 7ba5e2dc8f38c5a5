// Picks the few largest of many items, without sorting them all.

// Returns the `count` items that have the largest keys, in their original order.
pub fn largest<T: Copy>(items: [T], count: Size, key: fn(T) -> Int) -> List<T> {
  // The best so far, as (key, index), with the largest key first. A tie goes to the earlier item.
  var best = List<(Int, Int)>()
  for index, item in items {
    size = key(item)
    if best.size == count and best.last()?.0 is some(least) and size <= least { continue }
    best.insert(best.partition_point(((other, _)) => other >= size), (size, index))
    best.truncate(count)
  }

  best.map(((_, index)) => index).sorted().map(index => items[index])
}
