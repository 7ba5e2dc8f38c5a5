// Reads a file of steps on all cores, a piece at a time, so that it's never all in memory.
import cores
import io
import ./name_index { Hasher }
import ./pieces
import ./steps { Loader, max_file_bytes }

// A piece and what's made of it should fit in a core's cache.
const piece_bytes = 1 << 18

// Cuts a stream of bytes into pieces, between lines.
pub data Cutter {
  buffer: List<u8> = [],
  // No line ends in this much of `buffer`, so a long line isn't searched again and again.
  searched: Int = 0,
  is_at_start: Bool = true,
}

// Removes and returns all that's in the buffer, if there's anything.
pub fn Cutter.rest(edit self) -> List<u8>? {
  var lines = @buffer.take()
  if @is_at_start and lines.starts_with("\u{feff}") { lines.remove_range(0, "\u{feff}".size) }
  @is_at_start = false
  if lines.is_empty() { none } else { lines }
}

// Removes and returns the buffer's whole lines, if there are any.
pub fn Cutter.whole_lines(edit self) -> List<u8>? {
  from = replace(edit @searched, @buffer.size)
  last_break = from + try @buffer[from..].find_last('\n')
  unfinished = @buffer.split_off(last_break + 1)
  lines = @rest()
  @searched = unfinished.size
  @buffer = unfinished
  lines
}

// A large file is read straight into its pieces, which saves the copy that a Reader would make.
type Bytes = large_file(file: io.File, size: Int) | stream(io.Reader)

type Source { bytes: Bytes, cutter: Cutter = Cutter {}, position: Int = 0 }

// Adds some more of the input to the cutter, and returns how much, which is 0 only at the end.
fn Source.read_more(edit self) -> Int {
  edit buffer = @cutter.buffer
  match edit @bytes {
    :large_file(file, size) => {
      if size > max_file_bytes { fail file.error(:too_large) }
      (from, count) = (buffer.size, min(piece_bytes, size - @position))
      buffer.reserve(count + pieces.padding)
      buffer.grow_by(count, 0)
      if file.read_at(@position, edit buffer[from..]) < count { fail file.error(:busy) }
      count
    }
    :stream(reader) => {
      count = reader.fill(1)
      if @position + count > max_file_bytes {
        fail io.Error { path: reader.name, reason: :too_large }
      }

      buffer.extend(reader.buffered())
      reader.skip(count)
      count
    }
  }
}

fn Source.next(edit self) -> List<u8>? {
  loop {
    count = @read_more()
    if count == 0 { return @cutter.rest() }
    @position += count
    if @cutter.buffer.size >= piece_bytes and @cutter.whole_lines() is some(lines) { return lines }
  }
}

fn read(take bytes: Bytes) -> Loader {
  hasher = Hasher { key: Random.bytes(8).load_le64(0) }
  var source = Source { bytes }, loader = Loader.new()

  // Most files have only one piece, and needn't wait for threads to start.
  first = source.next() else return loader
  loader.add(pieces.read(first, hasher))
  if source.position < piece_bytes { return loader }

  // Huge pages save a large graph about a tenth of its time, and would only slow a small one.
  cores.use_huge_pages()
  (whole, _) = cores.fold_stream(
    source,
    Source.next,
    :in_order,
    loader,
    (take lines) => pieces.read(lines, hasher),
    (edit loaded, take piece) => loaded.add(piece),
  )

  whole
}

pub fn read_stream(take reader: io.Reader) -> Loader { read(:stream(reader)) }

pub fn read_file(take file: io.File) -> Loader {
  stat = file.stat()
  if stat.kind is :file and stat.size > piece_bytes {
    read(:large_file(file, stat.size))
  } else {
    read_stream(file.into_reader())
  }
}
