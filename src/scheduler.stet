// Decides what each free worker does next. It knows nothing of clocks or threads, so the threads
// and the simulation share it.
import ./plan { Plan, Rank }
import ./ready_queue { ReadyQueue }
import ./steps { Micros }
import ./trace { Span, Worker, WorkerCount }

// If `leads_next` is true, the next job in the batch is this one's only dependent.
data Job { rank: Rank, leads_next: Bool, succeeded: Bool = false }

// The steps that a worker is given in one handover. Each worker keeps one, and reuses it.
pub type Batch { jobs: List<Job> }

pub fn Batch.new() -> Batch { Batch { jobs: [] } }

pub fn Batch.is_empty(self) -> Bool { @jobs.is_empty() }

// Runs the steps from time `start`, and returns the time when the last one ended. `work` is given a
// step's start and cost, and returns its end.
pub fn Batch.run(
  edit self,
  plan: Plan,
  worker: Worker,
  start: Micros,
  work: fn(Micros, Micros) -> Micros,
  record: fn(Span),
) -> Micros {
  var now = start, is_skipping = false
  for edit job in @jobs {
    if is_skipping {
      is_skipping = job.leads_next
      continue
    }

    end = work(now, plan.costs.at(job.rank))
    job.succeeded = not plan.failing.has(job.rank)
    record(Span { step: plan.steps[job.rank], worker, succeeded: job.succeeded, start: now, end })
    now = end
    is_skipping = job.leads_next and not job.succeeded
  }

  now
}

pub type Scheduler {
  plan: Frozen<Plan>,
  workers: WorkerCount,
  // A batch of several steps costs at most this much.
  fuse_limit: Micros,
  // For each rank, how many of the step's prerequisites haven't succeeded yet.
  unfinished: List<u32>,
  ready: ReadyQueue,
  busy_workers: Int = 0,
  pub readonly handovers: Int = 0,
}

pub fn Scheduler.new(plan: Frozen<Plan>, workers: WorkerCount, fuse_limit: Micros) -> Scheduler {
  var ready = ReadyQueue.new(plan.steps.size)
  for rank, count in plan.prerequisite_counts {
    if count == 0 { ready.push(Rank(rank)) }
  }

  Scheduler { plan, workers, fuse_limit, unfinished: plan.prerequisite_counts, ready }
}

pub fn Scheduler.ready_count(self) -> Int { @ready.size }

pub fn Scheduler.is_over(self) -> Bool { @ready.size == 0 and @busy_workers == 0 }

// Even a step that costs nothing takes a moment, so it uses up some of a batch's room.
fn Scheduler.weight(self, rank: Rank) -> Micros { max(@plan.costs.at(rank), 1) }

// Returns the step's only dependent, if it waits for nothing else. Running it on the same worker
// takes nothing away from the others, since they couldn't have started it any sooner.
fn Scheduler.follower(self, rank: Rank) -> Rank? {
  [only] = @plan.dependents.of(rank) else return none
  if @unfinished[only] == 1 { only } else { none }
}

// Adds `first` to the batch, and then its followers for as long as they fit in `room`. Returns the
// last step that it added.
fn Scheduler.add_chain(self, edit batch: Batch, edit room: Micros, first: Rank) -> Rank {
  var last = first
  room -= @weight(first)
  while room > 0 and @follower(last) is some(next) and @weight(next) <= room {
    batch.jobs.push(Job { rank: last, leads_next: true })
    room -= @weight(next)
    last = next
  }

  batch.jobs.push(Job { rank: last, leads_next: false })
  last
}

// Gives a free worker the ready step with the longest remaining chain, if any step is ready. If
// that step is tiny, it's fused with its neighbors: those that follow it in the graph, and then
// those that are next in the queue.
pub fn Scheduler.fill(edit self, edit batch: Batch) {
  require batch.is_empty()

  if @ready.size == 0 { return }

  // Taking more than this from the queue could leave another worker with nothing.
  fair_share = max(@ready.size / @workers, 1)
  var room = @fuse_limit, best_held_back = Rank.max_value()
  for taken in 0..fair_share {
    best = @ready.peek() else panic("a fair share is at most the whole queue")

    // A batch's dependents aren't released until all of it has run. So it mustn't go on to a step
    // that ranks below one of them, or tiny steps on the critical path would wait for filler.
    if taken > 0 and (@weight(best) > room or best > best_held_back) { break }
    @ready.remove(best)
    last = @add_chain(edit batch, edit room, best)
    if @plan.dependents.of(last).first() is some(dependent) {
      best_held_back = min(best_held_back, dependent)
    }
  }

  @busy_workers += 1
  @handovers += 1
}

// Takes back a batch that has run, and releases the steps that were waiting only for it.
//
// A failure needs no work here. Its dependents' counts never reach zero, and so nor do their
// dependents', which leaves exactly those steps unstarted when the run is over.
pub fn Scheduler.finish(edit self, edit batch: Batch) {
  require not batch.is_empty()

  for job in batch.jobs {
    // A follower was in this batch, so it mustn't be queued as well.
    if job.leads_next or not job.succeeded { continue }
    for dependent in @plan.dependents.of(job.rank) {
      @unfinished[dependent] -= 1
      if @unfinished[dependent] == 0 { @ready.push(dependent) }
    }
  }

  batch.jobs.clear()
  @busy_workers -= 1
}
