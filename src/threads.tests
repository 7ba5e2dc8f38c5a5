import ./helpers { FewWorkers, SmallLimit, expect_sound, plan_of, span_of, spans_of }
import ./model { Sketches }
import ./plain_run

// A test's usual clock stands still while a step spins. This one moves on whenever it's read.
locked type TickingClock { micros: Int = 0 }

TickingClock is Clock {
  fn now(edit self) -> Moment { panic("workers only read monotonic_micros") }
  fn monotonic(edit self) -> MonotonicTime { panic("workers only read monotonic_micros") }

  fn monotonic_micros(edit self) -> Int {
    @micros += 1
    @micros
  }
}

fn run_ticking(file: Str, workers: WorkerCount, fuse_limit: Micros, patience: Micros = 0) -> Trace {
  plan = plan_of(file)
  with Clock = TickingClock {} {
    run_with(plan, Run { workers, fuse_limit, patience }).into_trace()
  }
}

test "however the threads interleave, the run ends and is sound" (
  sketches: Sketches,
  workers: FewWorkers,
  fuse_limit: SmallLimit,
  patience: SmallLimit,
) {
  build = model.acyclic_build(sketches)
  expect_sound(
    build,
    simulate(only: [], () => run_ticking(build.file(), workers, fuse_limit, patience)),
  )
}

test "one thread runs the steps in the model's order" (sketches: Sketches) {
  var build = model.acyclic_build(sketches)

  // The model only gives start times, which tell the order if no step is free.
  for edit step in build.steps { step.cost += 1 }
  starts = build.start_times(1)
  ran = spans_of(run_ticking(build.file(), 1, 0))
    .map(span => starts[span.step] else panic("it's skipped"))
  expect ran == starts.filter_map(start => start).sorted()
}

// These builds fill several of the queue's leaves.
test "a larger build is sound on threads too" (
  seed: u32,
  workers: FewWorkers,
  fuse_limit: SmallLimit,
) {
  var build = model.larger_build(seed)
  for edit step in build.steps { step.cost %= 3 }
  (expected, _) = plain_run.simulated(build, 1, 0)
  traced = simulate(only: [], () => run_ticking(build.file(), workers, fuse_limit))
  for number, step in build.steps {
    expect span_of(traced, number)?.succeeded == expected[number]?.succeeded
    span = span_of(traced, number) else continue
    expect step.needs.all(need => span_of(traced, need) is some(it) and it.end <= span.start)
  }
}

test "one thread keeps the plain simulation's order across the queue's leaves" (seed: u32) {
  var build = model.larger_build(seed)
  for edit step in build.steps { step.cost = step.cost % 3 + 1 }
  fuse_limit = each(0, 10)
  (expected, _) = plain_run.simulated(build, 1, fuse_limit)
  expect spans_of(run_ticking(build.file(), 1, fuse_limit)).map(span => span.step)
    == expected.filter_map(span => span).sorted_by(span => span.start).map(span => span.step)
}
