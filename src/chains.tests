import ./helpers { list_of, steps_of }
import ./model { Sketches }

fn refusal(file: Str) -> Text {
  parsed = steps_of(file)
  _ = measure(parsed) catch cycle { return cycle.message(parsed) }
  "accepted"
}

test "a chain is measured by its cost, and not by its number of steps" {
  parsed = steps_of("a 1us\nb 1us after a\nc 1us after b\nd 9us after a")
  expect list_of(measure(parsed).remaining) == [10, 2, 1, 9]
}

test "chains match the model's" (sketches: Sketches) {
  build = model.acyclic_build(sketches)
  file = build.file()
  expect list_of(measure(steps_of(file)).remaining)
    == List.filled_by(sketches.size, step => build.remaining_chain(step))
}

test "a cycle is shown without the steps that only lead to it" {
  expect refusal("top 1s after a\na 1s after b\nb 1s after leaf a\nleaf 1s")
    == "the steps have a cycle, so nothing was run:\n  a needs b\n  b needs a"
  expect refusal("a 0s after a") == "the steps have a cycle, so nothing was run:\n  a needs a"
}

test "a graph is refused just when it has a cycle, and with a real one" (sketches: Sketches) {
  build = model.any_build(sketches)
  file = build.file()
  parsed = steps_of(file)
  _ = measure(parsed) catch cycle {
    expect cycle.steps.size > 0 and Set.of(cycle.steps).size == cycle.steps.size
    for at, step in cycle.steps {
      expect build.steps[step].needs.has(cycle.steps[(at + 1) % cycle.steps.size])
    }

    return
  }

  for step in 0..sketches.size { expect not build.depends_on(step, step) }
}

test "chains are right on both sides of the total cost that 32 bits hold" {
  total = (1 << 32) + each(-2..=1)
  measured = measure(steps_of("b {total - 1}us after a\na 1us\nc 0s"))
  expect list_of(measured.remaining) == [total - 1, total, 0] and measured.critical_path == [1, 0]
}
