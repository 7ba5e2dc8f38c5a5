// Runs a plan on real threads, one for each worker.
import cores
import tasks
import ./diary { Diary }
import ./dispatch { Dispatch, Dispatcher, Tray }
import ./plan { Plan }
import ./ranking { Rank }
import ./steps { Micros }
import ./trace { Ledger, Span, Trace, Worker, WorkerCount }

// What a run's threads have in common. `patience` is how long a worker with nothing to do keeps
// looking before it sleeps.
data Settings { workers: WorkerCount, fuse_limit: Micros, patience: Micros }

// Waking a thread takes far longer than a tiny step does, so this is a few wakes' worth.
const patience_with_own_core = 200

// Keeps the core busy until `deadline`, and returns the time. This is a step's synthetic work.
inline fn spin(origin: Micros, start: Micros, deadline: Micros) -> Micros {
  var now = start
  while now < deadline { now = Clock.monotonic_micros() - origin }
  now
}

// Runs the tray's jobs one after another from `first_start`, and returns when the last one ended.
inline fn run_batch(
  plan: Plan,
  tray: Tray,
  origin: Micros,
  first_start: Micros,
  edit diary: Diary,
) -> Micros {
  // A sleeper mustn't have to wait for this batch before it's woken.
  proved require tray.to_wake.is_empty()
  claim (old diary.measured).is_prefix_of(diary.measured)
  claim diary.measured.size == old diary.measured.size + tray.batch.jobs.size
  claim every at, job in tray.batch.jobs {
    is_turn_of(plan, job.rank, diary.measured[old diary.measured.size + at])
  }

  // No time is counted toward two steps.
  claim every at in old diary.measured.size..diary.measured.size {
    diary.measured[at].start
      == if at == old diary.measured.size { first_start } else { diary.measured[at - 1].end }
  }

  var now = first_start
  for job in tray.batch.jobs {
    (step, succeeded) = (plan.steps[job.rank], not plan.failing.has(job.rank))
    start = replace(edit now, spin(origin, now, now + plan.costs.at(job.rank)))
    diary.add(step, succeeded, start, now)
  }

  now
}

// Whether the span has that step, its outcome, and at least its cost.
spec fn is_turn_of(plan: Plan, rank: Rank, span: Span) -> Bool {
  plan.steps.get(rank) == span.step
    and span.succeeded != plan.failing.has(rank)
    and plan.costs.list().get(rank) is some(cost)
    and span.end - span.start >= cost
}

// Returns what the worker ran, and in how many batches.
simd fn work(
  plan: Plan,
  settings: Settings,
  worker: Worker,
  alarms: [tasks.Notify],
  origin: Micros,
) -> (Diary, Int) {
  var diary = Diary.new(worker, plan.steps.size / settings.workers * 9 / 8), handovers = 0
  var tray = Tray { worker }, now = 0, idle_since = 0
  loop {
    next = dispatch.hand_over_in_turn(plan, now - idle_since >= settings.patience, edit tray)
    while tray.to_wake.pop() is some(sleeper) { alarms[sleeper].wake_all() }
    now = Clock.monotonic_micros() - origin
    match next {
      :run_batch => {
        handovers += 1
        now = run_batch(plan, tray, origin, now, edit diary)
        idle_since = now
      }
      :look_again => while now - idle_since < settings.patience and not tray.is_out_of_date() {
        now = Clock.monotonic_micros() - origin
      }
      :sleep => {
        was_woken = alarms[worker].wait_until(forever, () => not Dispatch.is_asleep(worker))
        if not was_woken { panic("nothing cancels a worker") }
        now = Clock.monotonic_micros() - origin
        idle_since = now
      }
      :stop => return (diary, handovers)
    }
  }
}

// What the threads ran.
pub type Diaries {
  steps: Size,
  workers: WorkerCount,
  diaries: List<Diary> = [],
  handovers: Int = 0,
}

locked port Desk = Diaries { hand_in, collect }

fn Diaries.hand_in(edit self, take diary: Diary, handovers: Int) {
  @diaries.push(diary)
  @handovers += handovers
}

fn Diaries.collect(edit self) -> Diaries {
  replace(edit self, Diaries { steps: @steps, workers: @workers })
}

pub fn Diaries.into_trace(take self) -> Trace {
  // The record has just the spans that the threads measured.
  claim result.spans.added == (old @diaries).flat_map(diary => diary.measured)

  var spans = Ledger.new(@steps)
  for diary in take @diaries { diary.copy_to(edit spans) }
  Trace { workers: @workers, spans, handovers: @handovers }
}

fn run_workers(plan: Plan, settings: Settings) -> Diaries {
  // Each worker has its own, so that one new step doesn't wake every sleeper.
  alarms = List.filled_by(settings.workers, _ => tasks.Notify.new())
  with Desk = Diaries { steps: plan.steps.size, workers: settings.workers } {
    origin = Clock.monotonic_micros()
    cores.each(settings.workers, worker => {
      (diary, handovers) = work(plan, settings, Worker(worker), alarms, origin)
      Desk.hand_in(diary, handovers)
    })

    Desk.collect()
  }
}

fn run_with(plan: Plan, settings: Settings) -> Diaries {
  with Dispatch = Dispatcher.new(plan, settings.workers, settings.fuse_limit) {
    run_workers(plan, settings)
  }
}

pub fn run(plan: Plan, workers: WorkerCount, fuse_limit: Micros) -> Diaries {
  // A thread that shares a core mustn't keep it from one that has a step to run.
  patience = if workers <= cores.count() { patience_with_own_core } else { 0 }
  run_with(plan, Settings { workers, fuse_limit, patience })
}
