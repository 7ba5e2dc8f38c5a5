// Decides what each free worker does next. It knows nothing of clocks or threads, so the threads
// and the simulation share it.
import ./plan { Plan, Rank }
import ./ready_queue { ReadyQueue }
import ./steps { Micros }
import ./trace { Span, Worker }

data Job { rank: Rank, succeeded: Bool = false }

// The steps that a worker is given in one handover. Each worker keeps one, and reuses it.
pub type Batch { jobs: List<Job> }

pub fn Batch.new() -> Batch { Batch { jobs: [] } }

pub fn Batch.is_empty(self) -> Bool { @jobs.is_empty() }

// Runs the steps from time `start`, and returns the time when the last one ended. `work` is given a
// step's start and cost, and returns its end.
pub fn Batch.run(
  edit self,
  plan: Plan,
  worker: Worker,
  start: Micros,
  work: fn(Micros, Micros) -> Micros,
  record: fn(Span),
) -> Micros {
  var now = start
  for edit job in @jobs {
    task = plan.tasks[job.rank]
    end = work(now, task.cost)
    job.succeeded = not task.will_fail
    record(Span { step: task.step, worker, succeeded: job.succeeded, start: now, end })
    now = end
  }

  now
}

pub type Scheduler {
  plan: Frozen<Plan>,
  // For each rank, how many of the step's prerequisites haven't succeeded yet.
  unfinished: List<u32>,
  ready: ReadyQueue,
  busy_workers: Int = 0,
  pub readonly handovers: Int = 0,
}

pub fn Scheduler.new(plan: Frozen<Plan>) -> Scheduler {
  var ready = ReadyQueue.new(plan.tasks.size)
  for rank, count in plan.prerequisite_counts {
    if count == 0 { ready.push(Rank(rank)) }
  }

  Scheduler { plan, unfinished: plan.prerequisite_counts, ready }
}

pub fn Scheduler.ready_count(self) -> Int { @ready.size }

pub fn Scheduler.is_over(self) -> Bool { @ready.size == 0 and @busy_workers == 0 }

// Gives a free worker the ready step with the longest remaining chain, if any step is ready.
pub fn Scheduler.fill(edit self, edit batch: Batch) {
  require batch.is_empty()

  best = @ready.peek() else return
  @ready.remove(best)
  batch.jobs.push(Job { rank: best })
  @busy_workers += 1
  @handovers += 1
}

// Takes back a batch that has run, and releases the steps that were waiting only for it.
//
// A failure needs no work here. Its dependents' counts never reach zero, and so nor do their
// dependents', which leaves exactly those steps unstarted when the run is over.
pub fn Scheduler.finish(edit self, edit batch: Batch) {
  require not batch.is_empty()

  for job in batch.jobs {
    if not job.succeeded { continue }
    for dependent in @plan.dependents.successors(job.rank) {
      @unfinished[dependent] -= 1
      if @unfinished[dependent] == 0 { @ready.push(dependent) }
    }
  }

  batch.jobs.clear()
  @busy_workers -= 1
}
