// Runs a plan on real threads, one for each worker.
import cores
import tasks
import ./cells { Atomics, Cells }
import ./diary { Diary }
import ./dispatch
import ./plan { Plan }
import ./scheduler { Batch }
import ./steps { Micros }
import ./trace { Ledger, Trace, Worker, WorkerCount }

// What a run's threads have in common. `patience` is how long a worker with nothing to do keeps
// looking before it sleeps.
data Run { workers: WorkerCount, fuse_limit: Micros, patience: Micros }

// Waking a thread takes far longer than a tiny step does, so this is a few wakes' worth.
const patience_with_own_core = 200

// Keeps the core busy until `deadline`, and returns the time. This is a step's synthetic work.
inline fn spin(origin: Micros, start: Micros, deadline: Micros) -> Micros {
  var now = start
  while now < deadline { now = Clock.monotonic_micros() - origin }
  now
}

// Each look takes the lock's word from the core that's using it, so a few clock readings pass
// first.
const readings_between_looks = 4

// Returns true once there's news for a free worker, or false if there's none by `deadline`.
fn watch<C: Cells>(cells: C, deadline: Micros) -> Bool {
  loop {
    for _ in 0..readings_between_looks {
      if Clock.monotonic_micros() >= deadline { return false }
    }

    if dispatch.has_news(cells) { return true }
  }
}

// Returns what the worker ran, and in how many batches.
simd fn work<C: Cells>(
  cells: C,
  plan: Plan,
  run: Run,
  worker: Worker,
  alarms: [tasks.Notify],
  origin: Micros,
) -> (Diary, Int) {
  var desk = dispatch.new(cells, plan, worker, run.workers, run.fuse_limit)
  var diary = Diary.new(worker, plan.steps.size / run.workers * 9 / 8), handovers = 0
  var batch = Batch.new(), to_wake = List<Worker>(), may_sleep = run.patience == 0
  loop {
    next = desk.hand_over(plan, may_sleep, edit batch, edit to_wake)
    while to_wake.pop() is some(sleeper) { alarms[sleeper].wake_all() }
    may_sleep = run.patience == 0
    match next {
      :run_batch => {
        handovers += 1
        var now = Clock.monotonic_micros() - origin
        for job in batch.jobs {
          (step, succeeded) = (plan.steps[job.rank], not plan.failing.has(job.rank))
          desk.begin(plan, job)
          start = replace(edit now, spin(origin, now, now + plan.costs.at(job.rank)))
          diary.add(step, succeeded, start, now)
        }
      }
      :look_again => may_sleep = not watch(cells, Clock.monotonic_micros() + run.patience)
      :sleep => {
        was_woken = alarms[worker].wait_until(forever, () => not dispatch.is_asleep(cells, worker))
        if not was_woken { panic("nothing cancels a worker") }
      }
      :stop => return (diary, handovers)
    }
  }
}

// What the threads ran.
pub type Diaries {
  steps: Size,
  workers: WorkerCount,
  diaries: List<Diary> = [],
  handovers: Int = 0,
}

locked port Desk = Diaries { hand_in, collect }

fn Diaries.hand_in(edit self, take diary: Diary, handovers: Int) {
  @diaries.push(diary)
  @handovers += handovers
}

fn Diaries.collect(edit self) -> Diaries {
  replace(edit self, Diaries { steps: @steps, workers: @workers })
}

pub fn Diaries.into_trace(take self) -> Trace {
  var spans = Ledger.new(@steps)
  for diary in take @diaries { diary.copy_to(edit spans) }
  Trace { workers: @workers, spans, handovers: @handovers }
}

fn run_in<C: Cells>(cells: C, plan: Plan, run: Run) -> Diaries {
  // Each worker has its own, so that one new step doesn't wake every sleeper.
  alarms = List.filled_by(run.workers, _ => tasks.Notify.new())
  dispatch.prepare(cells, plan)
  with Desk = Diaries { steps: plan.steps.size, workers: run.workers } {
    origin = Clock.monotonic_micros()
    cores.each(run.workers, worker => {
      (diary, handovers) = work(cells, plan, run, Worker(worker), alarms, origin)
      Desk.hand_in(diary, handovers)
    })

    Desk.collect()
  }
}

pub fn run(plan: Plan, workers: WorkerCount, fuse_limit: Micros) -> Diaries {
  // A thread that shares a core mustn't keep it from one that has a step to run.
  patience = if workers <= cores.count() { patience_with_own_core } else { 0 }
  run_in(Atomics.new(dispatch.cells_needed(plan)), plan, Run { workers, fuse_limit, patience })
}
