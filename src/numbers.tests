type Width = Int where 0 <= it <= 62
type Change = add(bits: Width, is_one_less: Bool) | set(u8, Width) | raise(u8, Width, other: u8)

test "numbers of every width are kept as in a plain list" (changes: List<Change>) {
  var numbers = Numbers.zeros(2), plain: List<Int> = [0, 0]
  for change in changes {
    match change {
      :add(bits, is_one_less) => {
        more = [1, (1 << bits) - Int(is_one_less)]
        numbers.extend(more)
        plain.extend(more)
      }
      :set(index, bits) => {
        numbers.set(Int(index) % plain.size, 1 << bits)
        plain[Int(index) % plain.size] = 1 << bits
      }
      :raise(index, bits, other) => {
        (at, raised) = (Int(index) % plain.size, Int(other) % plain.size)
        numbers.set_and_raise(at, 1 << bits, [u32(raised)])
        plain[at] = 1 << bits
        plain[raised] = max(plain[raised], 1 << bits)
      }
    }

    expect numbers.list() == plain
    expect numbers.picked([1, 0, 1]).list() == [plain[1], plain[0], plain[1]]
  }
}

test "a list is widened only when it has to be" {
  var numbers = Numbers.new()
  numbers.extend([255])
  expect numbers.items is :bytes(_)
  numbers.extend([256, 65_535])
  expect numbers.items is :shorts(_)
  numbers.set(0, (1 << 32) - 1)
  expect numbers.items is :words(_)
}
