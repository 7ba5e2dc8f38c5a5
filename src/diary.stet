// The spans that one thread has run, in order. It's compact and quick to add to, since a thread
// writes it between one step and the next.
import ./steps { Micros }
import ./trace { Ledger, Span, Worker }

// A span that started `gap` after the last entry's end.
data Entry { step: u32, length: u16, gap: u8, succeeded: Bool }

pub type Diary {
  pub readonly worker: Worker,
  entries: List<Entry> = [],
  // The spans that wouldn't fit in an entry, each with the number of entries before it.
  others: List<(Int, Span)> = [],
  last_end: Micros = 0,
  // The spans as the thread measured them.
  pub readonly measured: ProofOnly<List<Span>> = proof_only([]),
}
  claim @measured.size == @entries.size + @others.size
  claim @last_end == end_before(@measured, @measured.size)
  claim every run in 0..=@others.size {
    0 <= run_start(@others, run) <= run_end(@others, @entries.size, run) <= @entries.size
  }
  claim every at in 0..@others.size { @measured.get(@others[at].0 + at) == @others[at].1 }
  claim every run in 0..=@others.size {
    every at in run_start(@others, run)..run_end(@others, @entries.size, run) {
      stands_for(@entries, at, @worker, @measured, run)
    }
  }

// The others cut the entries into runs, so run n comes after n of them.
spec fn run_start(others: [(Int, Span)], run: Int) -> Int {
  if 0 < run <= others.size { others[run - 1].0 } else { 0 }
}

spec fn run_end(others: [(Int, Span)], entries: Int, run: Int) -> Int {
  if 0 <= run < others.size { others[run].0 } else { entries }
}

spec fn end_before(spans: [Span], at: Int) -> Int {
  if 0 < at <= spans.size { spans[at - 1].end } else { 0 }
}

// Whether the entry at `at`, which is in that run, unpacks to its span.
spec fn stands_for(entries: [Entry], at: Int, worker: Worker, spans: [Span], run: Int) -> Bool {
  if not (0 <= at < entries.size and 0 <= at + run < spans.size) { return false }
  (entry, span) = (entries[at], spans[at + run])
  span.step == entry.step
    and span.worker == worker
    and span.succeeded == entry.succeeded
    and span.start == end_before(spans, at + run) + entry.gap
    and span.end == span.start + entry.length
}

pub fn Diary.new(worker: Worker, expected_spans: Size) -> Diary {
  claim result.worker == worker and result.measured == []

  var diary = Diary { worker }
  diary.entries.reserve(expected_spans)
  diary
}

pub inline fn Diary.add(edit self, step: u32, succeeded: Bool, start: Micros, end: Micros) {
  claim @worker == old @worker
  claim @measured == old @measured + [Span { step, worker: @worker, succeeded, start, end }]

  if u16.of(end - start) is some(length) and u8.of(start - @last_end) is some(gap) {
    @entries.push(Entry { step, length, gap, succeeded })
  } else {
    @others.push((@entries.size, Span { step, worker: @worker, succeeded, start, end }))
  }

  @last_end = end
  @measured = proof_only(@measured + [Span { step, worker: @worker, succeeded, start, end }])
}

const lookahead = 32

fn Diary.copy_run(self, run: Int, edit ledger: Ledger) {
  require 0 <= run <= @others.size
  claim ledger.size() == old ledger.size()
  claim ledger.added
    == old ledger.added
      + @measured[run_start(@others, run) + run..run_end(@others, @entries.size, run) + run]

  from = if run > 0 { @others[run - 1].0 } else { 0 }
  to = if run < @others.size { @others[run].0 } else { @entries.size }
  var end = if run > 0 { @others[run - 1].1.end } else { 0 }
  for at in from..to {
    invariant end == end_before(@measured, at + run) and ledger.size() == old ledger.size()
    invariant ledger.added == old ledger.added + @measured[from + run..at + run]

    if @entries.get(at + lookahead) is some(later) { ledger.prefetch(later.step) }
    Entry { step, length, gap, succeeded } = @entries[at]
    start = end + gap
    end = start + length
    ledger.add(Span { step, worker: @worker, succeeded, start, end })
  }
}

pub fn Diary.copy_to(self, edit ledger: Ledger) {
  claim ledger.added == old ledger.added + @measured and ledger.size() == old ledger.size()

  for run, (_, span) in @others {
    // The ledger has been given every span before this run.
    invariant ledger.added == old ledger.added + @measured[..run_start(@others, run) + run]

    @copy_run(run, edit ledger)
    ledger.add(span)
  }

  @copy_run(@others.size, edit ledger)
}
