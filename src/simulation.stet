// Runs a plan on a simulated clock, where each step takes exactly its cost and a handover is free.
import ./plan { Plan }
import ./scheduler { Batch, Decrements, Scheduler }
import ./steps { Micros }
import ./trace { Ledger, Span, Trace, Worker, WorkerCount, max_workers }

// What happens at one moment: these workers become free, and their steps' successes count.
data Ending { workers: [u64; max_workers / 64] = [0; max_workers / 64], decrements: Decrements }

// A worker that's busy for longer than the wheel reaches.
data Distant { until: Micros, worker: Worker }

fn ends_first(a: Distant, b: Distant) -> Bool { a.until < b.until }

// The busy workers, by when they'll be free. Most batches are short, and go straight to their
// moment's slot in a wheel. All that ends at one moment is then finished in one loop.
const wheel_size = 64

type Calendar {
  wheel: List<Ending>,
  // A bit for each slot of the wheel that's in use.
  in_use: u64 = 0,
  distant: Heap<Distant> = Heap(),
  // Each distant worker's decrements, which go to the wheel when its moment comes.
  deferred: List<Decrements>,
}

inline fn Calendar.mark(edit self, until: Micros, worker: Worker) {
  slot = until & (wheel_size - 1)
  @in_use |= u64(1) << slot
  @wheel[slot].workers[worker / 64] |= u64(1) << (worker % 64)
}

// Returns the next moment when a worker will be free, whose slot then has all that ends then.
inline fn Calendar.next_moment(edit self, now: Micros) -> Micros {
  ahead = @in_use.rotate_right(now & (wheel_size - 1))
  next = if ahead == 0 { Int.max_value() } else { now + ahead.trailing_zeros() }
  if @distant.peek() is some(soonest) and soonest.until <= next {
    @bring_near(soonest.until)
  } else {
    next
  }
}

fn Calendar.bring_near(edit self, moment: Micros) -> Micros {
  while @distant.peek()?.until == moment and @distant.pop(ends_first) is some(ended) {
    @mark(moment, ended.worker)
    deferred = replace(edit @deferred[ended.worker], Decrements.new())
    @wheel[moment & (wheel_size - 1)].decrements.add(deferred.items(), 0, deferred.size)
  }

  moment
}

// `widest` is the most batches, and steps that could start, that there ever were at once.
pub data Summary { elapsed: Micros, handovers: Int, widest: Int }

// Passes each batch, its worker and its start to `record`.
inline fn play(
  plan: Plan,
  limits: [Size?],
  workers: WorkerCount,
  fuse_limit: Micros,
  record: fn(Batch, Worker, Micros),
) -> Summary {
  var dealer = Scheduler.new(plan, limits, workers, fuse_limit), batch = Batch.new()
  var calendar = Calendar {
    wheel: List.filled(wheel_size, Ending { decrements: Decrements.new() }),
    deferred: List.filled(workers, Decrements.new()),
  }

  // The worker that became free last goes first, so a chain tends to stay on one worker.
  var free = [Worker(0); max_workers], free_count: Int = workers
  for at in 0..workers { free[at] = Worker(workers - 1 - at) }

  // The pool in which each busy worker holds a slot.
  var pools = List<u32?>.filled(workers, none)
  var now = 0, handovers = 0, widest = 0
  loop {
    widest = max(widest, workers - free_count + dealer.ready.size())
    while min(dealer.ready.size(), free_count) > 0 {
      free_count -= 1
      handovers += 1
      worker = free[free_count]
      dealer.fill(plan, edit batch)
      pools[worker] = batch.pool
      until = now + batch.cost
      record(batch, worker, now)
      is_near = until - now < wheel_size
      if is_near {
        calendar.mark(until, worker)
      } else {
        calendar.distant.push(Distant { until, worker }, ends_first)
      }

      edit decrements = if is_near {
        calendar.wheel[until & (wheel_size - 1)].decrements
      } else {
        calendar.deferred[worker]
      }

      for job in batch.jobs { decrements.add(plan.dependents.targets, job.from, job.to) }
    }

    if free_count == workers { return Summary { elapsed: now, handovers, widest } }

    // Everything that ends at the same moment is finished before any worker chooses again.
    now = calendar.next_moment(now)
    calendar.in_use &= ~(u64(1) << (now & (wheel_size - 1)))
    edit ending = calendar.wheel[now & (wheel_size - 1)]
    dealer.finish(plan, edit ending.decrements)
    for word in 0..workers.ceil_div(64) {
      var ended = replace(edit ending.workers[word], 0)
      while ended != 0 {
        worker = Worker(64 * word + ended.trailing_zeros())
        if pools[worker] is some(pool) { dealer.ready.free_slot(pool) }
        free[free_count] = worker
        free_count += 1
        ended &= ended - 1
      }
    }
  }
}

pub simd fn run(plan: Plan, workers: WorkerCount, fuse_limit: Micros) -> (Trace, Summary) {
  var spans = Ledger.new(plan.steps.size)
  summary = play(plan, plan.limits, workers, fuse_limit, (batch, worker, first_start) => {
    var now = first_start
    for job in batch.jobs {
      start = replace(edit now, now + plan.costs.at(job.rank))
      succeeded = not plan.failing.has(job.rank)
      if plan.steps.get(Int(job.rank) + 32) is some(later) { spans.prefetch(later) }
      spans.add(Span { step: plan.steps[job.rank], worker, succeeded, start, end: now })
    }
  })

  (Trace { workers, spans, handovers: summary.handovers }, summary)
}

// Returns how long `run` would take if the pools had these limits, without the memory for its
// spans.
pub simd fn elapsed(
  plan: Plan,
  limits: [Size?],
  workers: WorkerCount,
  fuse_limit: Micros,
) -> Micros {
  play(plan, limits, workers, fuse_limit, (_, _, _) => {}).elapsed
}
