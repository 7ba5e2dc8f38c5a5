// Cells for tests. Each use is a call to a locked port, so a simulation can switch threads there.
import ./cells { Cells }

pub type Words { all: List<u64> }

pub fn Words.new(size: Size) -> Words { Words { all: List.filled(size, 0) } }

pub fn Words.get(self, index: Int) -> u64 { @all[index] }
pub fn Words.swap(edit self, index: Int, word: u64) -> u64 { replace(edit @all[index], word) }
pub fn Words.add(edit self, index: Int, amount: u64) -> u64 { @swap(index, @all[index] +% amount) }

pub locked port Shared = Words { get, swap, add }

pub data FakeCells {}

pub FakeCells is Cells {
  fn get(self, index: Int) -> u64 { Shared.get(index) }
  fn set(self, index: Int, word: u64) { _ = Shared.swap(index, word) }
  fn set_soon(self, index: Int, word: u64) { _ = Shared.swap(index, word) }
  fn swap(self, index: Int, word: u64) -> u64 { Shared.swap(index, word) }
  fn add(self, index: Int, amount: u64) -> u64 { Shared.add(index, amount) }
  fn prefetch(self, _index: Int) {}
}
