// Words that all threads can read and change, each in one indivisible step.
import shared_memory
import ./memory { Memory }

pub trait Cells {
  get(self, index: Int) -> u64
  set(self, index: Int, word: u64)

  // Like `set`, but other threads may not see it until this one's next `set`.
  set_soon(self, index: Int, word: u64)

  // These return what the word was.
  swap(self, index: Int, word: u64) -> u64
  add(self, index: Int, amount: u64) -> u64
  prefetch(self, index: Int)
}

pub type Atomics { words: shared_memory.Words }

// The words start as 0.
pub fn Atomics.new(size: Size) -> Atomics {
  Atomics { words: shared_memory.new_words(size) else panic("there's no memory for the threads") }
}

pub Atomics is Cells {
  inline fn get(self, index: Int) -> u64 { @words.get(index) }
  inline fn set(self, index: Int, word: u64) { @words.set(index, word) }
  inline fn set_soon(self, index: Int, word: u64) { @words.set_soon(index, word) }
  inline fn swap(self, index: Int, word: u64) -> u64 { @words.swap(index, word) }
  inline fn add(self, index: Int, amount: u64) -> u64 { @words.add(index, amount) }
  inline fn prefetch(self, index: Int) { @words.prefetch(index) }
}

// The cells from `start` on, as a scheduler's memory. Only a lock's holder may set them.
//
// The word at `held_index` is in `held`, and its own cell is out of date. That lets the busiest
// word travel from core to core with the lock.
pub data Region<C: Cells> { cells: read C, start: u32, held_index: Int = -1, held: u64 = 0 }

pub Region<C: Cells> is Memory {
  inline fn get(self, index: Int) -> u64 {
    if index == @held_index { @held } else { @cells.get(@start + index) }
  }

  inline fn set(edit self, index: Int, word: u64) {
    if index == @held_index { @held = word } else { @cells.set_soon(@start + index, word) }
  }

  // A write that changed nothing would still take the word from every other core's cache.
  inline fn set_bits(edit self, index: Int, bits: u64) {
    word = @get(index)
    if (word | bits) != word { @set(index, word | bits) }
  }

  inline fn subtract(edit self, index: Int, amount: u64) -> u64 {
    @cells.add(@start + index, 0 -% amount) - amount
  }

  inline fn prefetch(self, index: Int) { @cells.prefetch(@start + index) }
}

// Puts the held word back, and returns the one at `index`, to be held from now on.
pub inline fn Region.exchange_held<C: Cells>(self, index: Int) -> u64 {
  if index == @held_index { return @held }
  @cells.set_soon(@start + @held_index, @held)
  @cells.get(@start + index)
}
