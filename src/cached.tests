import sim
import tasks
import ./helpers { steps_of, trace_of }

fn ran(step: u32, end: Micros, succeeded: Bool = true) -> Span {
  Span { step, worker: 0, succeeded, start: end - 1, end }
}

// When each step ended, given the spans of those that workers ran.
fn ends(file: Str, measured: [Span]) -> List<Micros?> {
  parsed = steps_of(file)
  var spans = trace_of(parsed.count(), 1, measured).spans
  add_spans(parsed, edit spans)
  for step in parsed.cached.iter() {
    span = spans.at(step) else continue
    expect span.worker is none and span.succeeded and span.start == span.end
  }

  List.filled_by(parsed.count(), step => spans.at(step)?.end)
}

test "a cached step is over when its last prerequisite is, wherever that is in the file" {
  file = "all 1s cached after x b\nx 1s cached after a y\ny 1s cached\na 1us\nb 1us"
  expect ends(file, [ran(3, 7), ran(4, 5)]) == [7, 7, 0, 7, 5]
  expect ends(file, [ran(3, 2), ran(4, 5)]) == [5, 2, 0, 2, 5]
}

test "a cached step that depends on a failure has no span" {
  file = "y 1s cached after x z\nx 1s cached after a\na 1us fails\nz 1s cached"
  expect ends(file, [ran(2, 1, false)]) == [none, none, 1, 0]
}

test "a run is stopped if a worker ran a cached step" {
  sim.allow_panics(1)
  file = "a 1s cached after b\nb 1s cached"
  step: u32 = each(0, 1)
  expect tasks.isolated(() => ends(file, [ran(step, 1)])) fails tasks.StopReport { .. }
}
