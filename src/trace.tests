test "a ledger gives back a span of any length, at any time" (other: Span) {
  end = each(65_536, (1 << 32) - 1, 1 << 32, 1 << 54)
  start = end - each(0, 65_535, 65_536)
  worker: Worker? = each(255, none)
  span = Span { step: 2, worker, succeeded: each(true, false), start, end }
  var ledger = Ledger.new(3)
  ledger.add(Span { ..other, step: 0 })
  ledger.add(span)
  expect ledger.at(0) == Span { ..other, step: 0 } and ledger.at(1) is none and ledger.at(2) == span
}
