// Runs a plan on a simulated clock, where each step takes exactly its cost and a handover is free.
import ./plan { Plan }
import ./scheduler { Batch, Scheduler }
import ./steps { Micros }
import ./trace { Span, Trace, Worker, WorkerCount }

data Busy { until: Micros, worker: Worker }

fn ends_first(a: Busy, b: Busy) -> Bool { (a.until, a.worker) < (b.until, b.worker) }

// Passes each span to `record`, and returns the number of handovers.
fn play(plan: Frozen<Plan>, workers: WorkerCount, fuse_limit: Micros, record: fn(Span)) -> Int {
  var scheduler = Scheduler.new(plan, workers, fuse_limit), now = 0
  var batches = List.filled_by(workers, _ => Batch.new()), busy = Heap<Busy>()

  // The worker that became free last goes first, so a chain tends to stay on one worker.
  var free = List.filled_by(workers, at => Worker(workers - 1 - at))
  while not scheduler.is_over() {
    while scheduler.ready_count() > 0 and free.pop() is some(worker) {
      edit batch = batches[worker]
      scheduler.fill(edit batch)
      until = batch.run(plan.value, worker, now, (start, cost) => start + cost, record)
      busy.push(Busy { until, worker }, ends_first)
    }

    // Everything that ends at the same moment is finished before any worker chooses again.
    now = busy.peek()?.until else panic("a run that isn't over has a busy worker")
    while busy.peek()?.until == now and busy.pop(ends_first) is some(ended) {
      scheduler.finish(edit batches[ended.worker])
      free.push(ended.worker)
    }
  }

  scheduler.handovers
}

pub fn run(plan: Frozen<Plan>, workers: WorkerCount, fuse_limit: Micros) -> Trace {
  var spans = List<Span>()
  handovers = play(plan, workers, fuse_limit, span => spans.push(span))
  Trace { workers, spans, handovers }
}

// Returns how long `run` would take, without the memory for its spans.
pub fn elapsed(plan: Frozen<Plan>, workers: WorkerCount, fuse_limit: Micros) -> Micros {
  var end = 0
  _ = play(plan, workers, fuse_limit, span => { end = max(end, span.end) })
  end
}
