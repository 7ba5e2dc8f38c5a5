// The steps' names, end to end in one list of bytes.

// Step n's name is `bytes[starts[n]..starts[n + 1]]`.
pub type Names { bytes: List<u8> = [], starts: List<u32> = [0] }

pub fn Names.new() -> Names { Names {} }

pub inline fn Names.size(self) -> Int { @starts.size - 1 }

// The name has to be UTF-8.
pub inline fn Names.push(edit self, name: [u8]) {
  @bytes.extend(name)
  @starts.push(u32(@bytes.size))
}

pub simd fn Names.append(edit self, more: Names) {
  offset = u32(@bytes.size)
  @bytes.extend(more.bytes)
  for end in more.starts[1..] { @starts.push(offset + end) }
}

pub inline fn Names.stored(self, step: Int) -> [u8] { @bytes[@starts[step]..@starts[step + 1]] }

pub fn Names.at(self, step: Int) -> Text { @stored(step).utf8() else panic("names are UTF-8") }

// Returns the size of the step's name, if `text` starts with that name.
pub inline fn Names.match_start(self, step: Int, text: [u8]) -> Int? {
  name = @stored(step)
  if text.starts_with(name) { name.size } else { none }
}

// Reading a name at random takes two trips to memory. Call these in turn, some steps ahead.
pub inline fn Names.prefetch_start(self, step: Int) { @starts.prefetch(step) }
pub inline fn Names.prefetch_name(self, step: Int) { @bytes.prefetch(@starts[step]) }
