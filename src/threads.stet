// Runs a plan on real threads, one for each worker.
//
// The scheduler is behind one lock, which a worker takes once for each handover: it reports what it
// ran and gets its next batch in the same call. It writes its spans to a list of its own.
import cores
import tasks
import ./plan { Plan }
import ./scheduler { Batch, Scheduler }
import ./steps { Micros }
import ./trace { Span, Trace, Worker, WorkerCount }

type Dispatcher {
  scheduler: Scheduler,
  asleep: List<Worker> = [],
  // How many workers have been started or woken, and haven't asked for a batch since.
  on_their_way: Int,
  spans: List<Span> = [],
}

locked port Dispatch = Dispatcher { hand_over, is_asleep, add_spans, take_trace }

type Next = run_batch | sleep | stop

// Takes back `batch` and refills it. The caller has to wake the workers that this adds to
// `to_wake`, which it does without the lock, since a wake may be a system call.
fn Dispatcher.hand_over(
  edit self,
  worker: Worker,
  edit batch: Batch,
  edit to_wake: List<Worker>,
) -> Next {
  if batch.is_empty() { @on_their_way -= 1 } else { @scheduler.finish(edit batch) }
  @scheduler.fill(edit batch)

  is_over = @scheduler.is_over()
  while (is_over or @scheduler.ready_count() > @on_their_way) and @asleep.pop() is some(sleeper) {
    to_wake.push(sleeper)
    @on_their_way += 1
  }

  if is_over { return :stop }
  if not batch.is_empty() { return :run_batch }
  @asleep.push(worker)
  :sleep
}

fn Dispatcher.is_asleep(self, worker: Worker) -> Bool { @asleep.has(worker) }

fn Dispatcher.add_spans(edit self, take spans: List<Span>) { @spans.append(spans) }

fn Dispatcher.take_trace(edit self, workers: WorkerCount) -> Trace {
  Trace { workers, spans: replace(edit @spans, []), handovers: @scheduler.handovers }
}

// A step's synthetic work is to keep its core busy until its cost has passed.
fn spin(origin: Micros, start: Micros, cost: Micros) -> Micros {
  var now = start
  while now < start + cost { now = Clock.monotonic_micros() - origin }
  now
}

fn work(plan: Plan, worker: Worker, alarms: [tasks.Notify], origin: Micros) {
  var batch = Batch.new(), to_wake = List<Worker>(), spans = List<Span>()
  loop {
    next = Dispatch.hand_over(worker, edit batch, edit to_wake)
    while to_wake.pop() is some(sleeper) { alarms[sleeper].wake_all() }
    match next {
      :run_batch => _ = batch.run(
        plan,
        worker,
        Clock.monotonic_micros() - origin,
        (start, cost) => spin(origin, start, cost),
        span => spans.push(span),
      )
      :sleep => {
        was_woken = alarms[worker].wait_until(forever, () => not Dispatch.is_asleep(worker))
        if not was_woken { panic("nothing cancels a worker") }
      }
      :stop => break
    }
  }

  Dispatch.add_spans(spans)
}

pub fn run(plan: Frozen<Plan>, workers: WorkerCount, fuse_limit: Micros) -> Trace {
  // Each worker has its own, so that one new step doesn't wake every sleeper.
  alarms = List.filled_by(workers, _ => tasks.Notify.new())
  scheduler = Scheduler.new(plan, workers, fuse_limit)
  with Dispatch = Dispatcher { scheduler, on_their_way: workers } {
    origin = Clock.monotonic_micros()
    cores.each(workers, worker => work(plan.value, Worker(worker), alarms, origin))
    Dispatch.take_trace(workers)
  }
}
