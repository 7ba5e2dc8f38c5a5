// Runs a plan on real threads, one for each worker.
//
// The scheduler is behind one lock, which a worker takes once for each handover: it reports what it
// ran and gets its next batch in the same call. It writes its spans to a list of its own.
import cores
import tasks
import ./diary { Diary }
import ./memory { Private }
import ./plan { Plan }
import ./scheduler { Batch, Releases, Scheduler }
import ./steps { Micros }
import ./trace { Ledger, Trace, Worker, WorkerCount }

type Dispatcher {
  plan: Frozen<Plan>,
  scheduler: Scheduler<Private>,
  asleep: List<Worker> = [],
  // How many workers have been started or woken, and haven't asked for a batch since.
  on_their_way: Int,
  busy_workers: Int = 0,
  handovers: Int = 0,
  diaries: List<Diary> = [],
}

locked port Dispatch = Dispatcher { hand_over, is_asleep, add_diary, take_trace }

type Next = run_batch | sleep | stop

// Takes back what a worker has done, and refills its batch. The caller has to wake the workers that
// this adds to `to_wake`, which it does without the lock, since a wake may be a system call.
fn Dispatcher.hand_over(
  edit self,
  worker: Worker,
  was_busy: Bool,
  edit releases: Releases,
  edit batch: Batch,
  edit to_wake: List<Worker>,
) -> Next {
  if was_busy { @busy_workers -= 1 } else { @on_their_way -= 1 }
  @scheduler.finish(edit releases)
  is_busy = @scheduler.ready.size > 0
  if is_busy {
    @scheduler.fill(@plan.value, edit batch, _ => {})
    @busy_workers += 1
    @handovers += 1
  }

  is_over = @busy_workers == 0
  while (is_over or @scheduler.ready.size > @on_their_way) and @asleep.pop() is some(sleeper) {
    to_wake.push(sleeper)
    @on_their_way += 1
  }

  if is_over { return :stop }
  if is_busy { return :run_batch }
  @asleep.push(worker)
  :sleep
}

fn Dispatcher.is_asleep(self, worker: Worker) -> Bool { @asleep.has(worker) }

fn Dispatcher.add_diary(edit self, take diary: Diary) { @diaries.push(diary) }

fn Dispatcher.take_trace(edit self, workers: WorkerCount) -> Trace {
  var spans = Ledger.new(@plan.steps.size)
  for diary in @diaries.take() { diary.copy_to(edit spans) }
  Trace { workers, spans, handovers: @handovers }
}

// A step's synthetic work is to keep its core busy until its cost has passed.
fn spin(origin: Micros, start: Micros, cost: Micros) -> Micros {
  var now = start
  while now < start + cost { now = Clock.monotonic_micros() - origin }
  now
}

fn work(plan: Plan, worker: Worker, alarms: [tasks.Notify], origin: Micros) {
  var batch = Batch.new(), to_wake = List<Worker>(), diary = Diary.new(worker, 0)
  var releases = Releases.new(), next = Next.sleep
  loop {
    next = Dispatch.hand_over(worker, next is :run_batch, edit releases, edit batch, edit to_wake)
    while to_wake.pop() is some(sleeper) { alarms[sleeper].wake_all() }
    match next {
      :run_batch => {
        var now = Clock.monotonic_micros() - origin
        for job in batch.jobs {
          releases.add(plan.dependents.targets, job.from, job.to)
          start = replace(edit now, spin(origin, now, plan.costs.at(job.rank)))
          succeeded = not plan.failing.has(job.rank)
          diary.add(plan.steps[job.rank], succeeded, start, now)
        }
      }
      :sleep => {
        was_woken = alarms[worker].wait_until(forever, () => not Dispatch.is_asleep(worker))
        if not was_woken { panic("nothing cancels a worker") }
      }
      :stop => break
    }
  }

  Dispatch.add_diary(diary)
}

pub fn run(plan: Plan, workers: WorkerCount, fuse_limit: Micros) -> Trace {
  // Each worker has its own, so that one new step doesn't wake every sleeper.
  alarms = List.filled_by(workers, _ => tasks.Notify.new())
  dealer = scheduler.private(plan, workers, fuse_limit)
  with Dispatch = Dispatcher { plan: Frozen.of(plan), scheduler: dealer, on_their_way: workers } {
    origin = Clock.monotonic_micros()
    cores.each(workers, worker => work(plan, Worker(worker), alarms, origin))
    Dispatch.take_trace(workers)
  }
}
