import sim
import tasks
import ./helpers { completed_run, spans_by_step, steps_of, trace_of }
import ./model
import ./outcomes { Outcomes }
import ./plain_idle
import ./trace { Span }

// Each step is in one pool, and is given as when it became ready, started and ended.
fn occupancy_of(slots: Int, times: [(Int, Int, Int)]) -> Occupancy {
  file = "pool p {slots}\n" + List.filled_by(times.size, step => "s{step} 0s in p\n").join("")
  spans = List.filled_by(times.size, step => {
    (_, start, end) = times[step]
    Span { step: u32(step), worker: 0, succeeded: true, start, end }
  })

  Occupancy.new(steps_of(file), trace_of(times.size, 1, spans).spans, step => times[step].0)
}

fn made_room(slots: Int, times: [(Int, Int, Int)]) -> List<u32?> {
  occupancy = occupancy_of(slots, times)
  List.filled_by(times.size, step => occupancy.made_room_for(step))
}

test "a step waited for the end that last found its pool full, or the first of those that tie" {
  expect made_room(1, [(0, 0, 3), (0, 3, 5), (0, 7, 9)]) == [none, 0, 1]
  expect made_room(2, [(0, 0, 4), (0, 0, 3), (0, 5, 9)]) == [none, none, 1]
  expect made_room(2, [(0, 1, 4), (0, 0, 4), (0, 4, 9), (0, 4, 9)]) == [none, none, 0, 0]
}

test "a step didn't wait for a slot unless its pool was full for some time while it was ready" {
  expect made_room(1, [(0, 0, 3), (3, 4, 5)]) == [none, none]
  expect made_room(2, [(0, 0, 3), (0, 3, 5)]) == [none, none]
  expect made_room(1, [(0, 2, 2), (0, 2, 5)]) == [none, none]
}

test "steps that take no time wait for a slot, but not for each other" {
  expect made_room(1, [(0, 3, 3), (0, 3, 3), (0, 0, 3), (0, 3, 4)]) == [2, 2, none, 2]
}

test "a run is stopped if a step started in a full pool, even one that took no time" {
  sim.allow_panics(1)
  end = each(2, 3, 9)
  expect tasks.isolated(() => made_room(2, [
    (0, 0, 3),
    (0, 1, 3),
    (0, 2, end),
  ])) fails tasks.StopReport { .. }
}

test "what each step waited for is what a plain search finds" (seed: u32) {
  unpooled = if each(false, true) { model.tied_build(seed) } else { model.larger_build(seed) }
  build = unpooled.with_and_without_pools().with_and_without_cached()
  traced = completed_run(build.file(), sim.one_of([1, 2, 4, 30]), sim.one_of([0, 50]))
  spans = spans_by_step(traced)
  checked = Outcomes.check(steps_of(build.file()), traced)
  for step in 0..spans.size {
    expect checked.waited_for(step).map(it => Int(it)) == plain_idle.waited_for(build, spans, step)
  }
}
