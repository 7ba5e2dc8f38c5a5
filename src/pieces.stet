// Reads a piece of a file of steps, without knowing the rest, so that cores can share the file.
// Each line describes one step or one pool:
//
//     NAME COST [fails|cached] [in POOL] [after PREREQUISITE...]
//     pool NAME SLOTS
import masks
import time
import ./edges { Edges }
import ./name_index { Hasher, unresolved }
import ./names { Names }
import ./pools { Pool, SlotCount }
import ./steps { Micros, Problem }

// From `step` on, a step's line is this many further down than its number alone would put it.
pub data Gap { step: u32, skipped_lines: u32 }

pub data PoolLine { pool: Pool, line_number: Int }

// Steps and lines are numbered from the start of the piece.
pub data Piece {
  names: Names = Names.new(),
  hashes: List<u32> = [],
  costs: List<Micros> = [],
  failing: List<u32> = [],
  cached: List<u32> = [],
  // A prerequisite is `unresolved` unless it's one of the piece's recent steps.
  prerequisites: Edges = Edges {},
  // The names of the unresolved prerequisites, each followed by a space.
  wanted: List<u8> = [],
  pool_lines: List<PoolLine> = [],
  // The steps that are in a pool, and the name of each one's.
  pooled: List<u32> = [],
  wanted_pools: Names = Names.new(),
  gaps: List<Gap> = [],
  // How many lines had no step.
  skipped_lines: u32 = 0,
  // What's wrong with the line after those that were read, if anything.
  problem: Problem? = none,
}

// Words are scanned this many bytes at a time.
const block = 32

// `read` adds this many bytes to the text.
pub const padding = block + 1

// The steps that were defined lately, by the low bits of their hashes. Most files name steps that
// are close by, and finding those here saves storing the name and searching the whole index.
data Recent { hash: u32, step: u32 }

const recent_count = 4096

inline fn is_blank(byte: u8) -> Bool { byte == ' ' or byte == '\t' or byte == '\r' }

inline fn ends_word(byte: u8) -> Bool { byte == ' ' or byte == '\n' or is_blank(byte) }

// Returns where the run of printable ASCII that starts at `from` ends.
inline fn end_of_ascii(text: [u8], from: Int) -> Int {
  var at = from
  loop {
    bytes = text[at..at + block]
    others = masks.bitmask_x32(lane => (bytes[lane] -% '!') > '~' - '!')
    if others != 0 { return at + others.trailing_zeros() }
    at += block
  }
}

// Returns where the comment's line ends. What follows a CR may look like a line of its own, so it
// mustn't be skipped without a word.
fn end_of_comment(text: [u8], from: Int) -> Int {
  comment = text[from..].cut('\n').0
  if comment.trim_end().has('\r') { fail Problem.text_after_cr }
  from + comment.size
}

// Returns where the next word starts, or else where the line ends. A comment starts at a # that
// begins a word, so a name may have one inside it.
inline fn start_of_word(text: [u8], from: Int) -> Int {
  var at = from
  while is_blank(text[at]) { at += 1 }
  if text[at] == '#' { end_of_comment(text, at) } else { at }
}

inline fn end_of_word(text: [u8], from: Int) -> Int {
  var at = end_of_ascii(text, from)
  while not ends_word(text[at]) { at += 1 }
  at
}

// Moves `at` to the next word, if `keyword` is the word there.
inline fn skip_keyword(text: [u8], edit at: Int, keyword: [u8]) -> Bool {
  word = text.load_le64(at) <<% (64 - 8 * keyword.size)
  if word != keyword.load_le64_padded() << (64 - 8 * keyword.size) { return false }
  if not ends_word(text[at + keyword.size]) { return false }
  at = start_of_word(text, at + keyword.size)
  true
}

fn as_text(word: [u8]) -> Str { word.utf8() else panic("the piece is UTF-8") }

fn parse_cost(word: [u8]) -> Micros {
  cost = time.parse_duration(as_text(word)) else fail Problem.invalid_cost(as_text(word))
  if cost < 0s { fail Problem.invalid_cost(as_text(word)) }
  cost.micros()
}

// Reads the cost at `at`, and moves to its end. A whole number of us or ms needs no general parser.
inline fn read_cost(text: [u8], edit at: Int) -> Micros {
  from = at
  var number = 0
  while text[at].is_digit() and at - from < 9 {
    number = 10 * number + Int(text[at] - '0')
    at += 1
  }

  unit = text[at]
  if at > from
      and (unit == 'u' or unit == 'm')
      and text[at + 1] == 's'
      and ends_word(text[at + 2]) {
    at += 2
    return if unit == 'u' { number } else { 1000 * number }
  }

  at = end_of_word(text, from)
  if at == from { fail Problem.missing_cost }
  parse_cost(text[from..at])
}

// Returns the end of the name at `from`.
inline fn end_of_name(text: [u8], from: Int) -> Int {
  ascii_end = end_of_ascii(text, from)
  if ends_word(text[ascii_end]) { return ascii_end }
  end = end_of_word(text, ascii_end)
  for char in as_text(text[from..end]).chars {
    if char.is_unsafe_to_print() { fail Problem.unprintable_name }
  }

  end
}

inline fn Piece.want(edit self, text: [u8], from: Int, to: Int) {
  // Copying a fixed size saves a branch on the name's own.
  end = @wanted.size + (to - from)
  if to - from < 16 {
    @wanted.extend(text[from..from + 16])
  } else {
    @wanted.extend(text[from..to + 1])
  }

  @wanted.truncate(end + 1)
  @wanted[end] = ' '
}

fn Piece.skip_line(edit self) {
  @skipped_lines += 1
  gap = Gap { step: u32(@hashes.size), skipped_lines: @skipped_lines }
  if @gaps.last()?.step == gap.step { @gaps[@gaps.size - 1] = gap } else { @gaps.push(gap) }
}

// Reads the pool's name at `at`, and moves to the next word.
fn read_pool_name(text: [u8], edit at: Int) -> [u8] {
  end = end_of_name(text, at) catch _ { fail Problem.unprintable_pool }
  name = text[at..end]
  at = start_of_word(text, end)
  name
}

// Reads what follows the word `pool`, and returns where the line ends.
fn Piece.read_pool_line(edit self, text: [u8], from: Int) -> Int {
  var at = from
  name = read_pool_name(text, edit at)
  end = end_of_word(text, at)
  number = text[at..end].parse_digits(10) else fail Problem.invalid_pool
  slots = SlotCount.of(number) else fail Problem.invalid_pool
  at = start_of_word(text, end)
  if text[at] != '\n' { fail Problem.invalid_pool }

  @skip_line()
  line_number = @hashes.size + @skipped_lines
  @pool_lines.push(PoolLine { pool: Pool { name: as_text(name), slots }, line_number })
  at
}

// Reads the lines in `text[..size]`, up to the first mistake.
simd fn Piece.read_lines(edit self, text: [u8], size: Int, hasher: Hasher) {
  var recent = [Recent { hash: unresolved, step: 0 }; recent_count], at = 0
  while at < size {
    name = start_of_word(text, at)
    if text[name] == '\n' {
      @skip_line()
      at = name + 1
      continue
    }

    name_end = end_of_name(text, name)
    at = start_of_word(text, name_end)
    var cost = read_cost(text, edit at) catch problem {
      // A step may be named `pool`, so it's only a keyword if no cost follows.
      if text[name..name_end] != "pool" { fail problem }
      at = @read_pool_line(text, start_of_word(text, name_end)) + 1
      continue
    }

    at = start_of_word(text, at)
    will_fail = skip_keyword(text, edit at, "fails")
    if text[at] == 'c' and skip_keyword(text, edit at, "cached") {
      if will_fail or skip_keyword(text, edit at, "fails") { fail Problem.fails_and_cached }
      @cached.push(u32(@hashes.size))
      cost = 0
    }

    if skip_keyword(text, edit at, "in") {
      if text[at] == '\n' { fail Problem.missing_pool }
      @wanted_pools.push(read_pool_name(text, edit at))
      @pooled.push(u32(@hashes.size))
    }

    if text[at] != '\n' {
      if not skip_keyword(text, edit at, "after") {
        fail Problem.unexpected_word(as_text(text[at..end_of_word(text, at)]))
      }

      if text[at] == '\n' { fail Problem.missing_prerequisite }
    }

    while text[at] != '\n' {
      end = end_of_word(text, at)
      hash = hasher.hash(text, at, end)
      near = recent[hash % recent_count]
      if near.hash == hash and @names.match_start(near.step, text[at..]) == end - at {
        @prerequisites.targets.push(near.step)
      } else {
        @prerequisites.targets.push(hash | unresolved)
        @want(text, at, end)
      }

      at = start_of_word(text, end)
    }

    step = u32(@hashes.size)
    hash = hasher.hash(text, name, name_end)
    recent[hash % recent_count] = Recent { hash, step }
    @names.push(text[name..name_end])
    @hashes.push(hash)
    @costs.push(cost)
    if will_fail { @failing.push(step) }
    @prerequisites.starts.push(u32(@prerequisites.targets.size))
    at += 1
  }
}

// `text` has whole lines, though the file's last needs no line break.
pub fn read(take text: List<u8>, hasher: Hasher) -> Piece {
  var piece = Piece {}
  if text.find_invalid_utf8() is some(invalid) {
    text.truncate((text[..invalid].find_last('\n') else -1) + 1)
    piece.problem = :not_utf8
  }

  size = text.size
  text.grow_by(padding, '\n')
  piece.read_lines(text, size, hasher) catch problem { piece.problem = problem }
  piece
}
