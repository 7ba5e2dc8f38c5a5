test "the largest items are those that a sort would pick" (items: List<u8>) {
  indexes = List.filled_by(items.size, index => index)
  expect largest(indexes, 3, index => items[index] % 4)
    == indexes.sorted_by(index => -Int(items[index] % 4)).first_items(3).sorted()
}
