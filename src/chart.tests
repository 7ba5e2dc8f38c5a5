import ./helpers { trace_of }
import ./trace { Span }

fn row_of(times: [(Int, Int)], elapsed: Micros) -> Text {
  spans = List.filled_by(times.size, step => {
    (start, end) = times[step]
    Span { step: u32(step), worker: 0, succeeded: true, start, end }
  })

  worker_rows(trace_of(spans.size, 1, spans), elapsed)[0]
}

fn stretch(from: Micros, to: Micros) -> Stretch { Stretch { from, to, starved: 1 } }

test "a column is shaded by how much of it was busy" {
  expect row_of([(0, 150), (200, 249), (300, 395), (6399, 6400)], 6400) == "█▓░█{"·".repeat(59)}░"
}

test "the shortest and the longest runs fill the width" {
  expect row_of([(1, 2), (2, 2)], 2) == "·".repeat(32) + "█".repeat(32)
  five_centuries = 500 * 365 * 24h.micros()
  expect row_of([(0, five_centuries)], five_centuries) == "█".repeat(64)
  expect stretch_row([stretch(0, five_centuries)], five_centuries) == "A".repeat(64)
}

test "even a stretch that's narrower than a column is marked" {
  expect stretch_row([stretch(0, 200), stretch(401, 402)], 6400) == "AA  B"
}
