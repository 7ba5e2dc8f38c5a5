import ./helpers { list_of }

type Width = Int where 0 <= it <= 62

test "numbers of every width are kept as in a plain list" (additions: List<(Width, Bool)>) {
  var numbers = Numbers.filled_by(2, 0, _ => 0), plain: List<Int> = [0, 0]
  for (bits, is_one_less) in additions {
    more = [1, (1 << bits) - Int(is_one_less)]
    numbers.extend(more)
    plain.extend(more)
    expect list_of(numbers) == plain
    expect list_of(numbers.picked([u32(plain.size - 1), 2])) == [more[1], 1]
  }
}

test "a list is widened only when it has to be" {
  var numbers = Numbers.new()
  numbers.extend([255])
  expect numbers.items is :bytes(_)
  numbers.extend([256, 65_535])
  expect numbers.items is :shorts(_)
  numbers.extend([(1 << 32) - 1])
  expect numbers.items is :words(_)
}
