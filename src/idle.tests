import random
import sim
import ./helpers {
  FewWorkers, SmallLimit, completed_run, span_of, spans_by_step, spans_by_time, steps_of, trace_of,
}
import ./model { Build, ModelStep, Sketches }
import ./plain_idle
import ./plain_run
import ./trace { Span, WorkerCount }

// A run that has been checked and measured. Unlike a report, it explains all of its stretches.
data Examined { outcomes: Outcomes, usage: Usage, blames: List<Blame> }

fn examined(file: Str, traced: Trace) -> Examined {
  parsed = steps_of(file)
  outcomes = Outcomes.check(parsed, traced)
  usage = measure(parsed, outcomes)
  blames = explain(parsed, outcomes, usage.stretches)
  Examined { outcomes, usage, blames }
}

fn simulated(file: Str, workers: WorkerCount, fuse_limit: Micros = 0) -> Examined {
  examined(file, completed_run(file, workers, fuse_limit))
}

fn Examined.spans(self) -> List<Span?> { spans_by_step(@outcomes.trace) }

fn Examined.expect_plain_stretches(self, build: Build) {
  expect @blames == plain_idle.blames(build, @spans(), @outcomes.trace.workers)
}

test "a stretch is blamed on the chain that held it up, and not on a bystander" {
  file = """
    fetch 2us
    configure 4us after fetch
    bystander 3us
    a 5us after configure
    b 5us after configure
    link 7us after a b
    """
  run = simulated(file, 2)
  expect run.blames == [
    Blame { stretch: Stretch { from: 3, to: 6, starved: 3 }, ended_by: 1, released: 2 },
    Blame { stretch: Stretch { from: 11, to: 18, starved: 7 }, ended_by: 5, released: 0 },
  ]
  expect run.blames[0].causes(run.outcomes) == [(1, 3)]
  expect run.blames[1].causes(run.outcomes) == [(5, 7)]
}

test "work that's released through steps that cost nothing counts for the step before them" {
  file = """
    bystander 5us
    next 5us after bystander
    gen 5us
    left 0s after gen
    right 0s after gen
    a 5us after left
    b 5us after right
    """
  expect simulated(file, 3).blames
    == [Blame { stretch: Stretch { from: 0, to: 5, starved: 5 }, ended_by: 2, released: 4 }]
}

test "1% of a stretch isn't rounded, either down or up" {
  // Two long steps count for 2.5us each.
  rivals = "x 250us\ny 250us\na 9us after x\nb 9us after x\nc 2us after y\nd 2us after y\n"
  for (more, blamed) in [("e 0s after y", 0), ("e 1us after y", 1)] {
    file = rivals + more
    expect simulated(file, 3).blames[0].ended_by == blamed
  }
}

test "in a tie, the 1% is of the whole of a joined stretch" {
  // Its last part is only 99us long, and x would win if no step counted for more than 1% of that.
  file = "early 900us\nblip1 1us after early\nblip2 1us after early\nx 1ms\ny 1ms\n"
    + "a 1us after x\nb 1us after x\nc 1us after x\nd 9us after y\ne 9us after y\n"
    + "f 99us after x y\ng 99us after x y\nh 99us after x y\ni 99us after x y"
  expect simulated(file, 4).blames[0]
    == Blame { stretch: Stretch { from: 0, to: 1000, starved: 1098 }, ended_by: 4, released: 6 }
}

test "a blamed chain goes on through a cached step, to the one that kept it waiting" {
  file = "gen 5us\nhit 9s cached after gen\nlink 3us after hit"
  run = simulated(file, 2)
  expect run.blames[0].causes(run.outcomes) == [(0, 5), (1, 0), (2, 3)]
}

test "a late start is handover, and a late end is overrun" {
  traced = trace_of(1, 2, [Span { step: 0, worker: 1, succeeded: true, start: 3, end: 10 }])
  usage = examined("a 5us", traced).usage
  expect (usage.working, usage.overrun, usage.none_ready, usage.handover) == (5, 2, 10, 3)
}

test "idle workers count first toward steps that can start, and then toward those held back" {
  spans = List.filled_by(3, step => {
    Span { step: u32(step), worker: 0, succeeded: true, start: 1 + 5 * step, end: 6 + 5 * step }
  })

  file = "pool p 1\na 5us in p\nb 5us in p\nc 5us in p"
  usage = examined(file, trace_of(3, 2, spans)).usage
  expect (usage.working, usage.handover, usage.held_back, usage.none_ready) == (15, 1, 11, 5)
}

// How many workers are running a step, and how many steps are ready but waiting, at one moment.
fn running_and_waiting(build: Build, traced: Trace, spans: [Span], now: Int) -> (Int, Int) {
  running = spans.count(span => span.start <= now < span.end)
  waiting = spans.count(
    span => now < span.start
      and build.steps[span.step].needs.all(
        need => span_of(traced, need) is some(earlier) and earlier.end <= now
      )
  )
  (running, waiting)
}

fn Examined.expect_time_accounted_for(self, build: Build, overrun: Micros) {
  (traced, usage, workers) = (@outcomes.trace, @usage, @outcomes.trace.workers)
  (spans, by_step) = (spans_by_time(traced), @spans())
  var starved = List<Int>(), handover = 0, held_back = 0
  for now in 0..usage.elapsed {
    (running, waiting) = running_and_waiting(build, traced, spans, now)
    held = plain_idle.held_back(build, by_step, now)
    starved.push(max(workers - running - (waiting - held), 0))
    handover += min(workers - running, waiting - held)
    held_back += min(starved[now], held)
    expect starved[now] == 0 or usage.stretches.any(stretch => stretch.from <= now < stretch.to)
  }

  expect (usage.none_ready, usage.held_back, usage.handover, usage.overrun)
    == (starved.sum() - held_back, held_back, handover, overrun)
  expect @outcomes.occupancy.held_for == List.filled_by(
    build.slots.size,
    pool => plain_idle.held_for(build, by_step, pool, usage.elapsed),
  )
  expect usage.working + overrun + usage.none_ready + held_back + handover
    == usage.elapsed * workers
  for at, stretch in usage.stretches {
    inside = starved[stretch.from..stretch.to]
    gaps = inside.count(idle => idle == 0)
    expect stretch.starved == inside.sum()
    expect inside[0] > 0 and inside[inside.size - 1] > 0 and 100 * gaps <= inside.size
    if usage.stretches.get(at + 1) is some(next) {
      expect stretch.to < next.from and 100 * (gaps + next.from - stretch.to) > inside.size
    }
  }
}

test "the idle time matches a count at each microsecond" (
  sketches: Sketches,
  workers: FewWorkers,
  fuse_limit: SmallLimit,
) {
  build = model.acyclic_build(sketches).with_and_without_pools().with_and_without_cached()
  simulated(build.file(), workers, fuse_limit).expect_time_accounted_for(build, 0)
}

// A simulated step never starts late or overruns, as one on a thread does. This delays each by a
// little, and returns the new run and its total overrun. No step may be free, unless it's cached.
fn delayed(build: Build, traced: Trace) -> (Trace, Micros) {
  var by_step = plain_run.with_cached_spans(build, List.filled(build.steps.size, none)), overrun = 0
  for span in spans_by_time(traced).filter(it => it.worker is not none) {
    (step, spans) = (build.steps[span.step], by_step.filter_map(it => it))
    earlier = spans.filter(it => it.worker == span.worker or step.needs.has(it.step))
    var start = (earlier.map(it => it.end).max() else 0) + sim.one_of([0, 0, 1, 7])
    while not build.has_slot_for(
      span.step,
      spans.filter(it => it.end > start).map(it => Int(it.step)),
    ) {
      start += 1 + sim.one_of([0, 0, 0, 2])
    }

    extra = sim.one_of([0, 0, 1, 5])
    by_step[span.step] = Span { ..span, start, end: start + step.cost + extra }
    by_step = plain_run.with_cached_spans(build, by_step)
    overrun += extra
  }

  (trace_of(build.steps.size, traced.workers, by_step.filter_map(it => it)), overrun)
}

test "with late starts and overruns too, all the time is counted, and the blame is right" (
  sketches: Sketches,
  workers: FewWorkers,
) {
  var build = model.acyclic_build(sketches).with_and_without_pools()
  for edit step in build.steps { step.cost += 1 }
  build = build.with_and_without_cached()
  (traced, overrun) = delayed(build, completed_run(build.file(), workers, 0))
  run = examined(build.file(), traced)
  run.expect_time_accounted_for(build, overrun)
  run.expect_plain_stretches(build)
  for blame in run.blames { run.expect_unbroken(build, blame.causes(run.outcomes)) }
}

test "stretches are joined across short gaps, and still count all the idle time" (seed: u32) {
  build = model.gapped_build(seed).with_and_without_pools().with_and_without_cached()
  on_time = completed_run(build.file(), sim.one_of([2, 3, 4]), 0)
  (traced, overrun) = if sim.one_of([false, true]) { delayed(build, on_time) } else { (on_time, 0) }

  run = examined(build.file(), traced)
  run.expect_time_accounted_for(build, overrun)
  run.expect_plain_stretches(build)
}

// All the real work waits for step 0, so no other step before it is worth shortening.
test "steps that release only a moment's work take none of the blame" (seed: u32) {
  var rng = random.new(seed)
  workers = 3 + rng.below(6)
  var steps: List<ModelStep> = [ModelStep { cost: 2_000_000, will_fail: false, needs: [] }]
  for _ in 0..workers {
    steps.push(ModelStep { cost: 500_000, will_fail: false, needs: [0] })
  }

  for _ in 0..=rng.below(workers - 2) {
    bystander = steps.size
    steps.push(ModelStep { cost: 500_000 + rng.below(1_400_000), will_fail: false, needs: [] })
    for _ in 0..rng.below(2 * workers) {
      steps.push(ModelStep { cost: 1 + rng.below(20), will_fail: false, needs: [bystander] })
    }
  }

  build = Build { steps }
  on_time = completed_run(build.file(), workers, sim.one_of([0, 50]))
  traced = if each(false, true) { delayed(build, on_time).0 } else { on_time }
  run = examined(build.file(), traced)
  first = run.blames[0]
  expect first.stretch.from == 0 and first.stretch.to == span_of(traced, 0)?.end
  expect first.causes(run.outcomes).map(((step, _)) => step) == [0]
}

// Only the gate has work behind it for every worker. The steps that end with it have more steps
// behind them, but those are tiny, cached, held back or skipped, or else wait for the gate too.
fn gate_and_bystanders(edit rng: random.Rng, workers: Int) -> Build {
  long = ModelStep { cost: 1_000_000, will_fail: false, needs: [] }
  var steps: List<ModelStep> = [
    ModelStep { ..long, cost: 2_000_000 },
    ModelStep { ..long, cost: 50_000_000, pool: 0 },
    ModelStep { ..long, cost: 1, will_fail: true },
  ]
  for _ in 0..workers { steps.push(ModelStep { ..long, needs: [0] }) }
  for _ in 0..=rng.below(workers - 3) {
    bystander = steps.size
    steps.push(ModelStep { ..long, cost: 2_000_000 })
    for _ in 0..rng.below(4 * workers) {
      steps.push(match rng.below(5) {
        0 => ModelStep { ..long, cost: rng.below(20), needs: [bystander] }
        1 => ModelStep { ..long, cost: 0, is_cached: true, needs: [bystander] }
        2 => ModelStep { ..long, pool: 0, needs: [bystander] }
        3 => ModelStep { ..long, needs: [bystander, 2] }
        else => ModelStep { ..long, needs: [bystander, 0] }
      })
    }
  }

  Build { steps, slots: [1] }.shuffled(edit rng)
}

test "of steps that end together, the one that's worth shortening is blamed" (seed: u32) {
  var rng = random.new(seed)
  workers = 4 + rng.below(5)
  var build = gate_and_bystanders(edit rng, workers)
  fuse_limit = sim.one_of([0, 50])
  before = simulated(build.file(), workers, fuse_limit).blames[0]
  expect before.stretch.to == 2_000_000

  build.steps[before.ended_by].cost /= 2
  after = simulated(build.file(), workers, fuse_limit).blames[0]
  expect after.stretch.to == 1_000_000
}

test "however steps that end together share dependents, the blame is the plain one" (seed: u32) {
  build = model.crowded_build(seed).with_and_without_cached()
  run = simulated(build.file(), sim.one_of([2, 6, 8, 30]), sim.one_of([0, 50]))
  run.expect_plain_stretches(build)
}

// Each step needed the one before it, or was ready while that one held the last slot of their pool.
fn Examined.expect_unbroken(self, build: Build, causes: [(u32, Micros)]) {
  spans = @spans()
  for at in 1..causes.size {
    (earlier, step) = (causes[at - 1].0, causes[at].0)
    if build.steps[step].needs.has(earlier) { continue }
    pool = build.steps[step].pool else panic("a step in no pool only waits for prerequisites")
    last_moment = (spans[earlier]?.end else panic("it ran")) - 1
    expect build.steps[earlier].pool == pool and build.steps[earlier].cost > 0
    expect plain_idle.waiting_and_free(build, spans, pool, last_moment).1 == 0
    expect spans[step] is some(span)
      and plain_idle.ready_at(build, spans, step) <= last_moment < span.start
  }
}

test "without fusing, a stretch's causes are a chain that fills it" (
  sketches: Sketches,
  workers: FewWorkers,
) {
  build = model.acyclic_build(sketches).with_and_without_pools().with_and_without_cached()
  run = simulated(build.file(), workers)
  expect run.usage.handover == 0
  for blame in run.blames {
    causes = blame.causes(run.outcomes)
    expect causes.sum(((_, time)) => time) == blame.stretch.to - blame.stretch.from
    run.expect_unbroken(build, causes)
  }
}

// In a gap every worker is busy, so a step of the chain may have had to wait for one.
test "without fusing, a joined stretch's causes are a chain that fills all but its gaps" (
  seed: u32,
) {
  build = model.gapped_build(seed).with_and_without_pools().with_and_without_cached()
  run = simulated(build.file(), sim.one_of([2, 3, 4]))
  for blame in run.blames {
    causes = blame.causes(run.outcomes)
    length = blame.stretch.to - blame.stretch.from
    expect 99 * length <= 100 * causes.sum(((_, time)) => time) <= 100 * length
    run.expect_unbroken(build, causes)
  }
}

// A step that ends frees its own worker, so it takes two steps with work in them to occupy another.
test "a stretch is blamed on a step that had work behind it for an idle worker" (seed: u32) {
  build = model.tied_build(seed)
  for workers in 2..=8 {
    run = simulated(build.file(), workers)
    (traced, elapsed) = (run.outcomes.trace, run.usage.elapsed)
    for blame in run.blames.filter(it => it.stretch.to < elapsed) {
      causes = blame.causes(run.outcomes)
      (blamed, _) = causes.last_where(((_, time)) => time > 0) else panic("its causes fill it")
      work_held_up = spans_by_time(traced).count(span => {
        step = build.steps[span.step]
        step.cost > 0
          and step.needs.filter_map(need => span_of(traced, need)?.end).max() == blame.stretch.to
          and build.depends_on(span.step, blamed)
      })

      expect work_held_up >= 2
    }
  }
}

// Runs of tiny steps are swept by counting, and the others by sorting.
test "the stretches are the plain ones" (seed: u32) {
  unpooled = if each(false, true) { model.tied_build(seed) } else { model.larger_build(seed) }
  build = unpooled.with_and_without_pools().with_and_without_cached()
  run = simulated(build.file(), sim.one_of([1, 2, 4, 30]), sim.one_of([0, 50]))
  run.expect_plain_stretches(build)
}
