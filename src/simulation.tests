import sim
import ./helpers {
  FewWorkers, SmallLimit, completed_run, expect_sound, plan_of, simulated_run, span_of,
  spans_by_step,
}
import ./model { ModelStep, Sketches }
import ./plain_run

fn start_times(trace: Trace) -> List<Int?> { spans_by_step(trace).map(span => span?.start) }

test "a short step goes first if a long chain is behind it" {
  plan = plan_of("big 5us\nbigger 6us\nsmall 1us\nhuge 10us after small")
  expect start_times(simulated_run(plan, 2, 0)) == [6, 0, 0, 1]
}

test "a failure skips what depends on it, however indirectly, and nothing else" {
  plan = plan_of("a 1us fails\nb 1us after a\nc 1us after b d\nd 1us\ne 1us after d")
  expect start_times(simulated_run(plan, 1, 0)) == [0, none, none, 1, 2]
}

test "a step holds its slot until it ends, even if it fails, and one that's free needs a slot too" {
  plan = plan_of("pool p 1\na 5us fails in p\nb 3us in p\nc 0s in p\nd 1us")
  expect start_times(simulated_run(plan, 2, 50)) == [0, 5, 8, 0]
}

test "a cached step needs no worker or slot, so what comes after it starts at once" {
  file = "pool p 1\nbig 9us in p\ngen 2us\nhit 6us cached in p after gen\nnext 1us after hit"
  traced = completed_run(file, 2, 0)
  expect start_times(traced) == [0, 0, 2, 2] and traced.handovers == 3
}

test "a cached step doesn't hide a failure from the steps after it" {
  file = "a 1us fails\nb 1us cached after a\nc 1us after b\nd 1us cached\ne 1us after d"
  expect start_times(completed_run(file, 1, each(0, 50))) == [0, none, none, 0, 1]
}

test "a graph with no steps is over at once" {
  expect simulated_run(plan_of(""), 256, 0).handovers == 0
}

test "each step starts when the model says" (sketches: Sketches, workers: FewWorkers) {
  build = model.acyclic_build(sketches).with_and_without_pools().with_and_without_cached()
  simulated = completed_run(build.file(), workers, 0)
  expect_sound(build, simulated)
  expect start_times(simulated) == build.start_times(workers)
}

test "fusing never changes which steps run, or starts one early" (
  sketches: Sketches,
  workers: FewWorkers,
  fuse_limit: SmallLimit,
) {
  build = model.acyclic_build(sketches).with_and_without_pools().with_and_without_cached()
  expect_sound(build, completed_run(build.file(), workers, fuse_limit))
}

test "a failure in a fused chain skips the rest of that chain, and not of the batch" {
  plan = plan_of("a 1us\nb 1us fails after a\nc 1us after b\nd 1us after c\ne 1us\nf 1us after e")
  fused = simulated_run(plan, 1, 50)
  expect fused.handovers == 1
  expect start_times(fused) == [0, 1, none, none, 2, 3]
}

test "with fusing too, every step runs when and where the plain simulation says" (seed: u32) {
  build = model.larger_build(seed).with_and_without_pools().with_and_without_cached()
  workers: WorkerCount = sim.one_of([1, 2, 3, 8, 64, 65, 256])
  fuse_limit = sim.one_of([0, 1, 2, 7, 50, 500])
  plan = plan_of(build.file())
  (spans, handovers) = plain_run.simulated(build, workers, fuse_limit)
  simulated = completed_run(build.file(), workers, fuse_limit)
  expect spans_by_step(simulated) == spans
  expect simulated.handovers == handovers
  expect elapsed(plan, plan.limits, workers, fuse_limit)
    == spans.filter_map(span => span?.end).max()
}

// The new steps go last in the file, so that the others break their ties as before.
test "a cached step between a step and all its dependents adds no time or handover" (seed: u32) {
  build = model.larger_build(seed).with_and_without_pools()
  var padded = copy build
  for number in 0..build.steps.size {
    if Sim.below(2) == 0 { continue }
    added = padded.steps.size
    for edit step in padded.steps {
      step.needs = step.needs.map(need => if need == number { added } else { need })
    }

    padded.steps.push(ModelStep { cost: 0, will_fail: false, needs: [number], is_cached: true })
  }

  workers: WorkerCount = sim.one_of([1, 3, 64])
  fuse_limit = sim.one_of([0, 7, 500])
  plain = completed_run(build.file(), workers, fuse_limit)
  with_cached = completed_run(padded.file(), workers, fuse_limit)
  expect with_cached.handovers == plain.handovers
  for step in 0..build.steps.size { expect span_of(with_cached, step) == span_of(plain, step) }
}
