// A list of numbers that aren't negative, kept at the narrowest width that holds them all.
//
// A cost may be centuries, but a large graph's usually fit in a byte. Narrow lists save memory, and
// also time, since much of the program reads them at random.

import parallel

type Items = bytes(List<u8>) | shorts(List<u16>) | words(List<u32>) | full(List<Int>)

pub type Numbers { items: Items = :bytes([]) }

pub fn Numbers.new() -> Numbers { Numbers {} }

pub spec fn Numbers.list(self) -> [Int] {
  match @items {
    :bytes(items) => items.map(it => Int(it))
    :shorts(items) => items.map(it => Int(it))
    :words(items) => items.map(it => Int(it))
    :full(items) => items
  }
}

// `number_at` gives the number at each index, which has to be from 0 to `largest`.
pub inline fn Numbers.filled_by(size: Size, largest: Int, number_at: fn(Int) -> Int) -> Numbers {
  claim result.list().size == size
    and every index in 0..size { result.list()[index] == number_at(index) }

  if largest <= u8.max_value() {
    Numbers { items: :bytes(List.filled_by(size, index => u8(number_at(index)))) }
  } else if largest <= u16.max_value() {
    Numbers { items: :shorts(List.filled_by(size, index => u16(number_at(index)))) }
  } else if largest <= u32.max_value() {
    Numbers { items: :words(List.filled_by(size, index => u32(number_at(index)))) }
  } else {
    Numbers { items: :full(List.filled_by(size, number_at)) }
  }
}

pub inline fn Numbers.size(self) -> Size {
  claim result == @list().size

  match @items {
    :bytes(items) => items.size
    :shorts(items) => items.size
    :words(items) => items.size
    :full(items) => items.size
  }
}

pub inline fn Numbers.at(self, index: Int) -> Int {
  claim 0 <= index < @list().size and result == @list()[index]

  match @items {
    :bytes(items) => Int(items[index])
    :shorts(items) => Int(items[index])
    :words(items) => Int(items[index])
    :full(items) => items[index]
  }
}

// Calls `visit` with each index and its number, in order.
pub inline fn Numbers.each(self, visit: fn(Int, Int)) {
  match @items {
    :bytes(items) => for index, number in items { visit(index, number) }
    :shorts(items) => for index, number in items { visit(index, number) }
    :words(items) => for index, number in items { visit(index, number) }
    :full(items) => for index, number in items { visit(index, number) }
  }
}

// Returns the numbers at these indexes.
pub fn Numbers.picked(self, indexes: [u32]) -> Numbers {
  claim result.list().size == indexes.size
  claim every at, index in indexes { @list().get(index) == result.list()[at] }

  Numbers {
    items: match @items {
      :bytes(items) => :bytes(picked(items, indexes))
      :shorts(items) => :shorts(picked(items, indexes))
      :words(items) => :words(picked(items, indexes))
      :full(items) => :full(picked(items, indexes))
    },
  }
}

fn picked<T: Plain>(items: [T], indexes: [u32]) -> List<T> {
  if indexes.size < 1 << 15 { return indexes.map(index => items[index]) }
  parallel.map(indexes, index => items[index])
}

// The numbers mustn't be negative.
pub simd fn Numbers.extend(edit self, more: [Int]) {
  largest = more.max() else return
  fits = match @items {
    :bytes(_) => largest <= u8.max_value()
    :shorts(_) => largest <= u16.max_value()
    :words(_) => largest <= u32.max_value()
    :full(_) => true
  }

  if not fits {
    self = Numbers.filled_by(@size(), largest, index => @at(index))
  }

  match edit @items {
    :bytes(items) => for number in more { items.push(u8(number)) }
    :shorts(items) => for number in more { items.push(u16(number)) }
    :words(items) => for number in more { items.push(u32(number)) }
    :full(items) => items.extend(more)
  }
}
