import ./dispatch { Next }
import ./helpers {
  FewWorkers, SmallLimit, completed, expect_sound, expect_within_slots, plan_of, span_of,
  spans_by_time,
}
import ./model { Build, Progress, Sketches }
import ./plain_run

// A test's usual clock stands still while a step spins. This one moves on whenever it's read.
locked type TickingClock { micros: Int = 0 }

TickingClock is Clock {
  fn now(edit self) -> Moment { panic("workers only read monotonic_micros") }
  fn monotonic(edit self) -> MonotonicTime { panic("workers only read monotonic_micros") }

  fn monotonic_micros(edit self) -> Int {
    @micros += 1
    @micros
  }
}

fn run_ticking(file: Str, workers: WorkerCount, fuse_limit: Micros, patience: Micros = 0) -> Trace {
  plan = plan_of(file)
  with Clock = TickingClock {} {
    completed(file, run_with(plan, Settings { workers, fuse_limit, patience }).into_trace())
  }
}

test "however the threads interleave, the run ends and is sound" (
  sketches: Sketches,
  workers: FewWorkers,
  fuse_limit: SmallLimit,
  patience: SmallLimit,
) {
  build = model.acyclic_build(sketches).with_and_without_pools().with_and_without_cached()
  expect_sound(
    build,
    simulate(only: [], () => run_ticking(build.file(), workers, fuse_limit, patience)),
  )
}

test "one thread runs the steps in the model's order" (sketches: Sketches) {
  var build = model.acyclic_build(sketches).with_and_without_pools()

  // The model only gives start times, which tell the order if no step is free.
  for edit step in build.steps { step.cost += 1 }
  starts = build.start_times(1)
  ran = spans_by_time(run_ticking(build.file(), 1, 0))
    .map(span => starts[span.step] else panic("it's skipped"))
  expect ran == starts.filter_map(start => start).sorted()
}

// These builds fill several of the queue's leaves.
test "a larger build is sound on threads too" (
  seed: u32,
  workers: FewWorkers,
  fuse_limit: SmallLimit,
) {
  var build = model.larger_build(seed).with_and_without_pools()
  for edit step in build.steps { step.cost %= 3 }
  build = build.with_and_without_cached()
  (expected, _) = plain_run.simulated(build, 1, 0)
  traced = simulate(only: [], () => run_ticking(build.file(), workers, fuse_limit))
  expect_within_slots(build, traced)
  for number, step in build.steps {
    expect span_of(traced, number)?.succeeded == expected[number]?.succeeded
    span = span_of(traced, number) else continue
    expect step.needs.all(need => span_of(traced, need) is some(it) and it.end <= span.start)
  }
}

test "one thread keeps the plain simulation's order across the queue's leaves" (seed: u32) {
  var build = model.larger_build(seed).with_and_without_pools()
  for edit step in build.steps { step.cost = step.cost % 3 + 1 }
  fuse_limit = each(0, 10)
  (expected, _) = plain_run.simulated(build, 1, fuse_limit)
  expect spans_by_time(run_ticking(build.file(), 1, fuse_limit)).map(span => span.step)
    == expected.filter_map(span => span).sorted_by(span => span.start).map(span => span.step)
}

// Stands between the threads and the dispatcher, and compares every handover with the model.
locked type Auditor {
  dispatcher: Dispatcher,
  build: Build,
  fuse_limit: Micros,
  progress: Progress = Progress {},
  // Each worker's current batch, and all the steps that it has been given.
  batches: List<List<Int>>,
  given: List<List<Int>>,
  asleep: Set<Worker> = Set(),
}

Auditor is Dispatch {
  fn hand_over(edit self, plan: Plan, may_sleep: Bool, edit tray: Tray) -> Next {
    expect not @asleep.has(tray.worker) and tray.to_wake.is_empty()
    @progress.end(@build, @batches[tray.worker])

    next = @dispatcher.hand_over(plan, may_sleep, edit tray)
    var batch = List<Int>()
    if next is :run_batch {
      batch = tray.batch.jobs.map(job => Int(plan.steps[job.rank]))
    }

    @progress.expect_right_batch(@build, batch, @fuse_limit)
    @given[tray.worker].extend(batch)
    @batches[tray.worker] = batch

    for woken in tray.to_wake { expect @asleep.swap_remove(woken) }
    if next is :sleep { @asleep.add(tray.worker) }
    free = @batches.count(it => it.is_empty())
    expect @asleep.is_empty() or @progress.can_start(@build).size <= free - @asleep.size
    expect (next is :stop) == (free == @batches.size)
    next
  }

  fn is_asleep(self, worker: Worker) -> Bool { @dispatcher.is_asleep(worker) }
}

test "however the threads interleave, each gets the best ready step, and none sleeps through one" (
  sketches: Sketches,
  workers: FewWorkers,
  fuse_limit: SmallLimit,
  patience: SmallLimit,
) {
  build = model.acyclic_build(sketches).with_and_without_pools().with_and_without_cached()
  plan = plan_of(build.file())
  nothing_yet = List.filled(workers, List<Int>())
  simulate(only: [], () => {
    dispatcher = Dispatcher.new(plan, workers, fuse_limit)
    with Clock = TickingClock {},
        Dispatch = Auditor {
          dispatcher,
          build,
          fuse_limit,
          batches: nothing_yet,
          given: nothing_yet,
        } {
      spans =
        spans_by_time(run_workers(plan, Settings { workers, fuse_limit, patience }).into_trace())
      for worker, steps in Dispatch.given {
        expect spans.filter(it => it.worker == worker).map(it => Int(it.step)).sorted()
          == steps.sorted()
      }
    }
  })
}
