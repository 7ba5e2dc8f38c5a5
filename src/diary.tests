import sim

test "a diary's spans reach the ledger unchanged, however long they or their gaps are" (
  successes: List<Bool>,
) {
  var diary = Diary.new(7, 0), spans = List<Span>(), end = 0
  for at, succeeded in successes {
    start = end + sim.one_of([0, 1, 255, 256, 1 << 40])
    end = start + sim.one_of([0, 3, 65_535, 65_536])
    step = u32(successes.size - 1 - at)
    diary.add(step, succeeded, start, end)
    spans.push(Span { step, worker: 7, succeeded, start, end })
  }

  var ledger = Ledger.new(spans.size)
  diary.copy_to(edit ledger)
  for span in spans { expect ledger.at(span.step) == span }
}
