import sim
import tasks
import ./helpers { steps_of, trace_of }

const file = "a 1us\nb 1us after a"

fn ran(step: u32, start: Int, succeeded: Bool = true) -> Span {
  Span { step, worker: 0, succeeded, start, end: start + 1 }
}

fn tally_of(spans: List<Span>) -> Tally? {
  tasks.isolated(() => Outcomes.check(steps_of(file), trace_of(2, 1, spans)).tally()) catch _ {
    none
  }
}

test "a sound run is counted" {
  expect tally_of([ran(0, 0), ran(1, 1)])
    == Tally { succeeded: 2, cached: 0, failed: 0, skipped: 0 }
  expect tally_of([ran(0, 0, false)]) == Tally { succeeded: 0, cached: 0, failed: 1, skipped: 1 }
}

test "a run that breaks a rule is stopped" {
  sim.allow_panics(5)
  expect tally_of([ran(0, 0), ran(1, 0)]) is none
  expect tally_of([ran(0, 0, false), ran(1, 1)]) is none
  expect tally_of([ran(0, 0)]) is none
  expect tally_of([]) is none
  expect tally_of([ran(0, 0), ran(1, 1), ran(1, 2)]) is none
}

test "a join waited for the prerequisite that ended last, or the first of those that tie" {
  (a, b, c) = (each(0..3), each(0..3), each(0..3))
  parsed = steps_of("a 1us\nb 1us\nc 1us\njoin 1us after c b a")
  traced = trace_of(4, 3, [ran(0, a), ran(1, b), ran(2, c), ran(3, 3)])
  expect Int(check_sound_step(parsed, traced.spans, 3)) == [a, b, c].find(max(a, max(b, c)))
}

test "a join is stopped if any one of its many prerequisites ends too late" {
  sim.allow_panics(1)
  count = 2 * lookahead
  late = each(0, lookahead - 1, lookahead, count - 1)
  names = List.filled_by(count, step => "s{step}")
  parsed = steps_of(names.map(name => "{name} 1us\n").join("") + "join 1us after {names.join(" ")}")
  spans = List.filled_by(count + 1, step => ran(u32(step), Int(step == late or step == count)))
  expect tasks.isolated(
    () => Outcomes.check(parsed, trace_of(count + 1, 1, spans)).tally()
  ) fails tasks.StopReport { .. }
}
