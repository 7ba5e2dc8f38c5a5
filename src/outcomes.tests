import sim
import tasks
import ./helpers { steps_of, trace_of }

const file = "a 1us\nb 1us after a"

fn ran(step: u32, start: Int, succeeded: Bool = true) -> Span {
  Span { step, worker: 0, succeeded, start, end: start + 1 }
}

fn tally_of(spans: List<Span>) -> Tally? {
  tasks.isolated(() => Outcomes.check(steps_of(file), trace_of(2, 1, spans)).tally()) catch _ {
    none
  }
}

test "a sound run is counted" {
  expect tally_of([ran(0, 0), ran(1, 1)]) == Tally { succeeded: 2, failed: 0, skipped: 0 }
  expect tally_of([ran(0, 0, false)]) == Tally { succeeded: 0, failed: 1, skipped: 1 }
}

test "a run that breaks a rule is stopped" {
  sim.allow_panics(5)
  expect tally_of([ran(0, 0), ran(1, 0)]) is none
  expect tally_of([ran(0, 0, false), ran(1, 1)]) is none
  expect tally_of([ran(0, 0)]) is none
  expect tally_of([]) is none
  expect tally_of([ran(0, 0), ran(1, 1), ran(1, 2)]) is none
}
