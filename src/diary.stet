// The spans that one thread has run, in order. It's compact and quick to add to, since a thread
// writes it between one step and the next.
import ./steps { Micros }
import ./trace { Ledger, Span, Worker }

// A span that started `gap` after the last entry's end.
data Entry { step: u32, length: u16, gap: u8, succeeded: Bool }

pub type Diary {
  worker: Worker,
  entries: List<Entry> = [],
  // The spans that wouldn't fit in an entry, each with the number of entries before it.
  others: List<(Int, Span)> = [],
  last_end: Micros = 0,
}

pub fn Diary.new(worker: Worker, expected_spans: Size) -> Diary {
  var diary = Diary { worker }
  diary.entries.reserve(expected_spans)
  diary
}

pub inline fn Diary.add(edit self, step: u32, succeeded: Bool, start: Micros, end: Micros) {
  if u16.of(end - start) is some(length) and u8.of(start - @last_end) is some(gap) {
    @entries.push(Entry { step, length, gap, succeeded })
  } else {
    @others.push((@entries.size, Span { step, worker: @worker, succeeded, start, end }))
  }

  @last_end = end
}

const lookahead = 32

fn Diary.copy_entries(self, from: Int, to: Int, first_end: Micros, edit ledger: Ledger) {
  var end = first_end
  for at in from..to {
    if @entries.get(at + lookahead) is some(later) { ledger.prefetch(later.step) }
    Entry { step, length, gap, succeeded } = @entries[at]
    start = end + gap
    end = start + length
    ledger.add(Span { step, worker: @worker, succeeded, start, end })
  }
}

pub fn Diary.copy_to(self, edit ledger: Ledger) {
  var copied = 0, last_end = 0
  for (entries_before, span) in @others {
    @copy_entries(copied, entries_before, last_end, edit ledger)
    ledger.add(span)
    (copied, last_end) = (entries_before, span.end)
  }

  @copy_entries(copied, @entries.size, last_end, edit ledger)
}
