import ./helpers { critical_path_of, list_of, steps_of }
import ./model { Sketches }
import ./plain_chains
import ./plain_run

fn refusal(file: Str) -> Text {
  parsed = steps_of(file)
  _ = measure(parsed) catch cycle { return cycle.message(parsed) }
  "accepted"
}

test "a chain is measured by its cost, and not by its number of steps" {
  parsed = steps_of("a 1us\nb 1us after a\nc 1us after b\nd 9us after a")
  expect list_of(measure(parsed).remaining) == [10, 2, 1, 9]
}

test "chains match the model's" (sketches: Sketches) {
  build = model.acyclic_build(sketches)
  file = build.file()
  expect list_of(measure(steps_of(file)).remaining)
    == List.filled_by(sketches.size, step => build.remaining_chain(step))
}

test "a cycle is shown without the steps that only lead to it" {
  expect refusal("top 1s after a\na 1s after b\nb 1s after leaf a\nleaf 1s")
    == "the steps have a cycle, so nothing was run:\n  a needs b\n  b needs a"
  expect refusal("a 0s after a") == "the steps have a cycle, so nothing was run:\n  a needs a"
}

test "a graph is refused just when it has a cycle, and with a real one" (sketches: Sketches) {
  build = model.any_build(sketches)
  file = build.file()
  parsed = steps_of(file)
  _ = measure(parsed) catch cycle {
    expect cycle.steps.size > 0 and Set.of(cycle.steps).size == cycle.steps.size
    for at, step in cycle.steps {
      expect build.steps[step].needs.has(cycle.steps[(at + 1) % cycle.steps.size])
    }

    return
  }

  for step in 0..sketches.size { expect not build.depends_on(step, step) }
}

test "chains are right on both sides of the total cost that 32 bits hold" {
  total = (1 << 32) + each(-2..=1)
  measured = measure(steps_of("b {total - 1}us after a\na 1us\nc 0s"))
  expect list_of(measured.remaining) == [total - 1, total, 0] and measured.critical_path == [1, 0]
}

test "the critical path leaves out steps that were skipped" {
  expect critical_path_of("a 1us fails\nb 9us after a\nd 3us after c\nc 2us") == [(3, 2), (2, 3)]
}

test "the critical path goes through cached steps, and leaves them out" {
  file =
    "x 9s cached\na 2us after x\ny 9s cached after a\nb 2us after y\nc 3us\nz 9s cached after c"
  expect critical_path_of(file) == [(1, 2), (3, 2)]
}

test "the critical path takes as long as a worker for every step would" (sketches: Sketches) {
  build = model.acyclic_build(sketches)
  path = critical_path_of(build.file())
  for at in 1..path.size { expect build.steps[path[at].0].needs.has(path[at - 1].0) }
  var end = 0
  for step, start in build.start_times(sketches.size) {
    if start is some(time) { end = max(end, time + build.steps[step].cost) }
  }

  expect path.sum(((_, cost)) => cost) == end
}

test "of several longest chains, the plain search's is shown" (seed: u32) {
  build = model.larger_build(seed).with_and_without_cached()
  (spans, _) = plain_run.simulated(build, 1, 0)
  expect critical_path_of(build.file()) == plain_chains.critical_path(build, spans)
}
