// The steps' names, end to end in one list of bytes.
//
// In a real build, a name usually has the same long path as its neighbors. Such a name is stored as
// a link to the last name that was stored whole, and then the part that differs.

// A link is this byte, which no name has, then how many bytes are shared, and then in two bytes how
// far back they are.
const link_mark: u8 = 0
const link_size = 4
const shortest_linked_name = 16

// Step n's name is stored in `bytes[starts[n]..starts[n + 1]]`.
pub type Names { bytes: List<u8> = [], starts: List<u32> = [0], last_whole: (u32, u32) = (0, 0) }

pub fn Names.new() -> Names { Names {} }

// The name has to be UTF-8, with no control character, and not empty.
pub inline fn Names.push(edit self, name: [u8]) {
  start = @bytes.size
  (from, to) = @last_whole
  var shared = 0
  if name.size >= shortest_linked_name and start - from <= u16.max_value() {
    shared = min(name.common_prefix(@bytes[from..to]).size, u8.max_value())
  }

  if 2 * shared >= name.size {
    @bytes.put_le32(u32(link_mark) | (u32(shared) << 8) | (u32(start - from) << 16))
    @bytes.extend(name[shared..])
  } else {
    @bytes.extend(name)
    @last_whole = (u32(start), u32(@bytes.size))
  }

  @starts.push(u32(@bytes.size))
}

pub simd fn Names.append(edit self, more: Names) {
  offset = u32(@bytes.size)
  @bytes.extend(more.bytes)
  for end in more.starts[1..] { @starts.push(offset + end) }
}

// Returns the name in two parts, which may divide a character.
pub inline fn Names.parts(self, step: Int) -> ([u8], [u8]) {
  start = @starts[step]
  stored = @bytes[start..@starts[step + 1]]
  if stored[0] != link_mark { return (stored[..0], stored) }
  from = Int(start) - stored.load_le16(2)
  (@bytes[from..from + stored[1]], stored[link_size..])
}

pub fn Names.at(self, step: Int) -> Text {
  (shared, rest) = @parts(step)
  concat([shared, rest]).into_text() else panic("names are UTF-8")
}

// Returns the size of the step's name, if `text` starts with that name.
pub inline fn Names.match_start(self, step: Int, text: [u8]) -> Int? {
  // A short name is compared as one word, with no branch on its size.
  (start, size) = (Int(@starts[step]), Int(@starts[step + 1]) - @starts[step])
  if 1 <= size <= 8 and start + 8 <= @bytes.size and text.size >= 8 {
    if (@bytes.load_le64(start) ^ text.load_le64(0)) <<% (64 - 8 * size) == 0
        and text[0] != link_mark {
      return size
    }
  }

  (shared, rest) = @parts(step)
  if not shared.is_empty() and not text.starts_with(shared) { return none }
  if text[shared.size..].starts_with(rest) { shared.size + rest.size } else { none }
}

// Reading a name at random takes two trips to memory. Call these in turn, some steps ahead.
pub inline fn Names.prefetch_start(self, step: Int) { @starts.prefetch(step) }
pub inline fn Names.prefetch_name(self, step: Int) { @bytes.prefetch(@starts[step]) }
