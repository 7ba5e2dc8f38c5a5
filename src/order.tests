import sim
import tasks
import ./helpers { steps_of }

test "a cycle is only confirmed if every link of it is in the graph" {
  needs = steps_of("a 1s after b\nb 1s after c\nc 1s after a").prerequisites
  expect confirms_cycle(needs, [0, 1, 2]) and confirms_cycle(needs, [2, 0, 1])
  expect not confirms_cycle(needs, [2, 1, 0])
  expect not confirms_cycle(needs, [0, 1])
  expect not confirms_cycle(needs, [])
}

test "an order is only confirmed if it has each step once, after its prerequisites" {
  needs = steps_of("a 1s after c\nb 1s after a\nc 1s").prerequisites
  proposed: List<u32> = [u32(each(0..3)), u32(each(0..3)), u32(each(0..3))]
  expect Order.of(proposed).is_confirmed(needs) == (proposed == [2, 0, 1])
}

test "a loader that took a file for sorted can't get a cycle or a wrong order through" {
  sim.allow_panics(1)
  var parsed = steps_of(each("a 1s after a", "a 1s after b\nb 1s"))
  parsed.is_in_order = true
  expect tasks.isolated(() => find(parsed).at(0)) fails tasks.StopReport { .. }
}
