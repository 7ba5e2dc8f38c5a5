// Draws the timeline: a row for each worker, shaded by how busy it was in each column of time.
import ./idle { Stretch }
import ./steps { Micros }
import ./trace { Trace }

pub const columns = 64
pub const legend = "█ busy  ▓ mostly busy  ░ mostly idle  · idle"

// A run can be shorter than a microsecond for each column. So times are multiplied by `columns`
// here, which makes every column exactly `elapsed` wide.
fn shade(busy: Int, elapsed: Micros) -> Str {
  if busy == 0 { return "·" }
  if busy < elapsed - busy { return "░" }

  // Without some slack, the handovers between real steps would leave no column full.
  if elapsed - busy > elapsed / 20 { "▓" } else { "█" }
}

pub fn worker_rows(trace: Trace, elapsed: Micros) -> List<Text> {
  if elapsed == 0 { return [] }

  var busy = List.filled(trace.workers, [0; columns])
  for step in 0..trace.spans.size() {
    span = trace.spans.at(step) else continue
    worker = span.worker else continue
    start = span.start * columns
    end = span.end * columns
    var column = start / elapsed, from = start
    while end > (column + 1) * elapsed {
      busy[worker][column] += (column + 1) * elapsed - from
      column += 1
      from = column * elapsed
    }

    if from < end { busy[worker][column] += end - from }
  }

  busy.map(row => row.map(time => shade(time, elapsed)).join(""))
}

pub fn label(index: Int) -> Char { Char(u8('A' + index)) }

// Puts each stretch's label in the columns whose middle it covers, or in its own middle column if
// there's none and that's free.
pub fn stretch_row(stretches: [Stretch], elapsed: Micros) -> Text {
  require elapsed > 0

  var row = List.filled_by(columns, column => {
    middle = (2 * column + 1) * elapsed / (2 * columns)
    stretches.find_where(stretch => stretch.from <= middle < stretch.to)
  })

  for index, stretch in stretches {
    column = (stretch.from + stretch.to) * columns / (2 * elapsed)
    if row[column] is none { row[column] = index }
  }

  var text = ""
  for entry in row {
    text.push_char(if entry is some(index) { label(index) } else { ' ' })
  }

  text.trim_end()
}
