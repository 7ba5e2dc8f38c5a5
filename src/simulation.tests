import ./helpers { expect_sound, plan_of, span_of }
import ./model { Sketches }

type FewWorkers = Int where 1 <= it <= 4

fn start_times(trace: Trace, count: Size) -> List<Int?> {
  List.filled_by(count, step => span_of(trace, step)?.start)
}

test "a short step goes first if a long chain is behind it" {
  plan = plan_of("big 5us\nbigger 6us\nsmall 1us\nhuge 10us after small")
  expect start_times(run(plan, 2), 4) == [6, 0, 0, 1]
}

test "a failure skips what depends on it, however indirectly, and nothing else" {
  plan = plan_of("a 1us fails\nb 1us after a\nc 1us after b d\nd 1us\ne 1us after d")
  expect start_times(run(plan, 1), 5) == [0, none, none, 1, 2]
}

test "a graph with no steps is over at once" { expect run(plan_of(""), 256).spans.is_empty() }

test "each step starts when the model says" (sketches: Sketches, workers: FewWorkers) {
  build = model.acyclic_build(sketches)
  simulated = run(plan_of(build.file()), workers)
  expect_sound(build, simulated)
  expect start_times(simulated, sketches.size) == build.start_times(workers)
}
