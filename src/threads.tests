import ./helpers { FewWorkers, SmallLimit, expect_sound, plan_of, spans_of }
import ./model { Sketches }

// A test's usual clock stands still while a step spins. This one moves on whenever it's read.
locked type TickingClock { micros: Int = 0 }

TickingClock is Clock {
  fn now(edit self) -> Moment { panic("workers only read monotonic_micros") }
  fn monotonic(edit self) -> MonotonicTime { panic("workers only read monotonic_micros") }

  fn monotonic_micros(edit self) -> Int {
    @micros += 1
    @micros
  }
}

fn run_ticking(file: Str, workers: WorkerCount, fuse_limit: Micros) -> Trace {
  with Clock = TickingClock {} { run(plan_of(file), workers, fuse_limit) }
}

test "however the threads interleave, the run ends and is sound" (
  sketches: Sketches,
  workers: FewWorkers,
  fuse_limit: SmallLimit,
) {
  build = model.acyclic_build(sketches)
  expect_sound(build, simulate(only: [], () => run_ticking(build.file(), workers, fuse_limit)))
}

test "one thread runs the steps in the model's order" (sketches: Sketches) {
  var build = model.acyclic_build(sketches)

  // The model only gives start times, which tell the order if no step is free.
  for edit step in build.steps { step.cost += 1 }
  starts = build.start_times(1)
  ran = spans_of(run_ticking(build.file(), 1, 0))
    .map(span => starts[span.step] else panic("it's skipped"))
  expect ran == starts.filter_map(start => start).sorted()
}

test "a step that releases three others wakes two sleepers" {
  plan = plan_of("a 1s\nb 1s after a\nc 1s after a\nd 1s after a")
  dealer = scheduler.private(plan, 4, 0)
  var dispatcher = Dispatcher { plan: Frozen.of(plan), scheduler: dealer, on_their_way: 4 }
  var batch = Batch.new(), releases = Releases.new(), to_wake = List<Worker>()
  expect dispatcher.hand_over(0, false, edit releases, edit batch, edit to_wake) == :run_batch
  for worker in 1..4 {
    expect dispatcher.hand_over(Worker(worker), false, edit releases, edit batch, edit to_wake)
      == :sleep
  }

  expect to_wake.is_empty()
  releases.add(plan.dependents.targets, 0, 3)
  expect dispatcher.hand_over(0, true, edit releases, edit batch, edit to_wake) == :run_batch
  expect to_wake == [3, 2] and dispatcher.asleep == [1]
}
