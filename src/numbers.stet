// A list of numbers that aren't negative, kept at the narrowest width that holds them all.
//
// A cost may be centuries, but a large graph's usually fit in a byte. Narrow lists save memory, and
// also time, since much of the program reads them at random.

import hint
import parallel

type Items = bytes(List<u8>) | shorts(List<u16>) | words(List<u32>) | full(List<Int>)

pub type Numbers { items: Items = :bytes([]) }

pub fn Numbers.new() -> Numbers { Numbers {} }

pub fn Numbers.zeros(size: Size) -> Numbers { Numbers { items: :bytes(List.filled(size, 0)) } }

pub inline fn Numbers.size(self) -> Size {
  match @items {
    :bytes(items) => items.size
    :shorts(items) => items.size
    :words(items) => items.size
    :full(items) => items.size
  }
}

pub inline fn Numbers.at(self, index: Int) -> Int {
  match @items {
    :bytes(items) => Int(items[index])
    :shorts(items) => Int(items[index])
    :words(items) => Int(items[index])
    :full(items) => items[index]
  }
}

pub inline fn Numbers.prefetch(self, index: Int) {
  match @items {
    :bytes(items) => items.prefetch(index)
    :shorts(items) => items.prefetch(index)
    :words(items) => items.prefetch(index)
    :full(items) => items.prefetch(index)
  }
}

pub fn Numbers.list(self) -> List<Int> { List.filled_by(@size(), index => @at(index)) }

// Returns the largest of the numbers at these indexes, or 0 if there are none.
pub inline fn Numbers.largest_of(self, indexes: [u32]) -> Int {
  var largest = 0
  match @items {
    :bytes(items) => for index in indexes { largest = max(largest, items[index]) }
    :shorts(items) => for index in indexes { largest = max(largest, items[index]) }
    :words(items) => for index in indexes { largest = max(largest, items[index]) }
    :full(items) => for index in indexes { largest = max(largest, items[index]) }
  }

  largest
}

// Calls `visit` with each index and its number, in order.
pub inline fn Numbers.each(self, visit: fn(Int, Int)) {
  match @items {
    :bytes(items) => for index, number in items { visit(index, number) }
    :shorts(items) => for index, number in items { visit(index, number) }
    :words(items) => for index, number in items { visit(index, number) }
    :full(items) => for index, number in items { visit(index, number) }
  }
}

// Returns the numbers at these indexes.
pub fn Numbers.picked(self, indexes: [u32]) -> Numbers {
  Numbers {
    items: match @items {
      :bytes(items) => :bytes(picked(items, indexes))
      :shorts(items) => :shorts(picked(items, indexes))
      :words(items) => :words(picked(items, indexes))
      :full(items) => :full(picked(items, indexes))
    },
  }
}

fn picked<T: Plain>(items: [T], indexes: [u32]) -> List<T> {
  if indexes.size < 1 << 15 { return indexes.map(index => items[index]) }
  parallel.map(indexes, index => items[index])
}

// Makes the items wide enough to hold `number`, which mustn't be negative.
pub inline fn Numbers.make_room_for(edit self, number: Int) {
  require number >= 0

  fits = match @items {
    :bytes(_) => number <= u8.max_value()
    :shorts(_) => number <= u16.max_value()
    :words(_) => number <= u32.max_value()
    :full(_) => true
  }

  if not fits { @widen_for(number) }
}

fn Numbers.widen_for(edit self, number: Int) {
  hint.no_inline()
  @items = if number <= u16.max_value() {
    :shorts(List.filled_by(@size(), index => u16(@at(index))))
  } else if number <= u32.max_value() {
    :words(List.filled_by(@size(), index => u32(@at(index))))
  } else {
    :full(@list())
  }
}

// Stores `number` at `index`, and raises the numbers at `others` that are smaller than it.
pub inline fn Numbers.set_and_raise(edit self, index: Int, number: Int, others: [u32]) {
  @make_room_for(number)
  match edit @items {
    :bytes(items) => set_and_raise(edit items, index, u8(number), others)
    :shorts(items) => set_and_raise(edit items, index, u16(number), others)
    :words(items) => set_and_raise(edit items, index, u32(number), others)
    :full(items) => set_and_raise(edit items, index, number, others)
  }
}

inline fn set_and_raise<T: Ordered + Plain>(edit items: [T], index: Int, number: T, others: [u32]) {
  items[index] = number
  for other in others { items[other] = max(items[other], number) }
}

pub inline fn Numbers.set(edit self, index: Int, number: Int) { @set_and_raise(index, number, []) }

pub fn Numbers.extend(edit self, more: [Int]) {
  @make_room_for(more.max() else 0)
  match edit @items {
    :bytes(items) => for number in more { items.push(u8(number)) }
    :shorts(items) => for number in more { items.push(u16(number)) }
    :words(items) => for number in more { items.push(u32(number)) }
    :full(items) => items.extend(more)
  }
}
