// The scheduler as threads share it.
//
// It's behind one lock, which a worker takes once for each handover: it reports what it ran and
// gets its next batch in the same call.
import net { ProcessCounters }
import serving
import tasks
import ./plan { Plan }
import ./ranking { Rank }
import ./ready_queue
import ./ready_steps
import ./scheduler { Batch, Decrements, Job, Scheduler }
import ./steps { Micros }
import ./trace { Worker, WorkerCount }

pub type Dispatcher { scheduler: Scheduler, busy_workers: Int = 0, asleep: List<Worker> = [] }
  // While anyone sleeps, there's a worker free and awake for each step that can start.
  claim @asleep.is_empty()
    or @scheduler.ready.size() <= max(@scheduler.workers - @busy_workers - @asleep.size, 0)
  // And a worker is busy, who will be back to wake the sleepers.
  claim @asleep.is_empty() or @busy_workers > 0

pub fn Dispatcher.new(plan: Plan, workers: WorkerCount, fuse_limit: Micros) -> Dispatcher {
  claim result.scheduler.workers == workers and result.scheduler.fuse_limit == fuse_limit
  claim result.scheduler.ready.is_unused(plan.membership, plan.limits)
  claim identical(result.scheduler.ready.cached, plan.cached)

  Dispatcher { scheduler: Scheduler.new(plan, plan.limits, workers, fuse_limit) }
}

pub locked port Dispatch = Dispatcher { hand_over, is_asleep }

// With `look_again` or `sleep`, no step could start.
pub type Next = run_batch | look_again | sleep | stop

// What a worker brings to a handover, and takes away from it.
pub data Tray {
  worker: Worker,
  batch: Batch = Batch.new(),
  is_busy: Bool = false,
  // What the batch's steps count toward, once they've run.
  decrements: Decrements = Decrements.new(),
  // The worker has to wake these, which it does without the lock, since a wake may be a system
  // call.
  to_wake: List<Worker> = [],
  // Whether the workers that are free and awake have to be told to look again.
  has_news: Bool = false,
  news_seen: Int = 0,
}

// A batch with more dependents than this would hold the lock too long to fetch them all.
const most_prefetched = 128

// What the last handover counted off, given the tray as it was brought.
spec fn Dispatcher.counted(self, plan: Plan, tray: Tray) -> [Rank] {
  @scheduler.counted(plan, tray.decrements.items())
}

// The pool whose slot the worker holds, if any.
inline fn Tray.pool(self) -> u32? {
  if @is_busy { @batch.pool } else { none }
}

// Whether the step is ready, and has a free slot if it needs one, once the tray's batch has ended.
spec fn Dispatcher.can_start_after(self, tray: Tray, counted: [Rank], rank: Rank) -> Bool {
  ready = @scheduler.ready
  @scheduler.is_ready_after(counted, rank)
    and (not ready.is_full_for(rank) or ready.membership.pool_of(rank) == tray.pool())
}

spec fn decrements_of(plan: Plan, job: Job) -> [Rank] {
  targets = plan.dependents.targets
  if job.from <= job.to <= targets.size { targets[job.from..job.to] } else { [] }
}

// Finishes the tray's batch, and refills it.
pub fn Dispatcher.hand_over(edit self, plan: Plan, may_sleep: Bool, edit tray: Tray) -> Next {
  require @busy_workers >= Int(tray.is_busy)

  // If any step can start, the worker gets a batch that starts with the best of them.
  claim every rank: Rank {
    if (old self).can_start_after(old tray, @counted(plan, old tray), rank) {
      result is :run_batch and tray.batch.jobs.first() is some(job) and job.rank <= rank
    }
  }

  claim if result is :run_batch {
    tray.batch.jobs.first() is some(job)
      and (old self).can_start_after(old tray, @counted(plan, old tray), job.rank)
  }

  // No ready step is lost, and none is queued early.
  claim every rank: Rank {
    if (old @scheduler).is_ready_after(@counted(plan, old tray), rank) {
      @scheduler.ready.has(rank) or any job in tray.batch.jobs { job.rank == rank }
    } else {
      not @scheduler.ready.has(rank)
    }
  }

  // Whatever it takes from the queue is better than all that it leaves and that can start.
  claim every left: Rank {
    if @scheduler.ready.has(left) and not @scheduler.ready.is_full_for(left) {
      every worse: Rank {
        if worse > left and (old @scheduler).is_ready_after(@counted(plan, old tray), worse) {
          @scheduler.ready.has(worse)
        }
      }
    }
  }

  // A batch of several steps is within the fuse limit, which stays as it was.
  claim @scheduler.fuse_limit == old @scheduler.fuse_limit
    and @scheduler.workers == old @scheduler.workers
  claim if result is :run_batch and tray.batch.jobs.size > 1 {
    scheduler.cost_of(plan, tray.batch.jobs) <= @scheduler.fuse_limit
  }

  // The worker frees the slot that it held, and takes one for a step in a pool, which isn't fused.
  claim @scheduler.ready.has_slots_of(old @scheduler.ready, (old tray).pool(), tray.pool())
  claim if result is :run_batch {
    every job in tray.batch.jobs {
      @scheduler.ready.membership.pool_of(job.rank) == tray.pool()
        and (tray.pool() is none or tray.batch.jobs.size == 1)
    }
  }

  // A cached step is passed just when it becomes ready, and is never handed over.
  claim @scheduler.has_passed(old @scheduler, [], @counted(plan, old tray))
  claim if result is :run_batch {
    every job in tray.batch.jobs { not @scheduler.ready.cached.has(job.rank) }
  }

  // Each count goes down by just what the worker brought, and what those cached steps release.
  claim every rank: Rank {
    @scheduler.unfinished.of(rank)
      == (old @scheduler).unfinished.of(rank) - @counted(plan, old tray).count_of(rank)
  }

  // What it will count off next time is just what those jobs release.
  claim if result is :run_batch {
    tray.decrements.items() == tray.batch.jobs.flat_map(job => decrements_of(plan, job))
  } else {
    tray.decrements.size == 0
  }

  // The run ends just when nobody is busy.
  claim tray.is_busy == (result is :run_batch) and (result is :stop) == (@busy_workers == 0)
  claim @busy_workers - old @busy_workers == Int(tray.is_busy) - Int(old tray.is_busy)

  // A worker is among the sleepers from when it's told to sleep until another is told to wake it.
  claim if result is :sleep { may_sleep and @asleep.has(tray.worker) }
  claim every worker in old @asleep { @asleep.has(worker) or tray.to_wake.has(worker) }

  // The workers that are free and awake hear of any step that's left to start, and of the end.
  claim if @busy_workers + old @asleep.size < @scheduler.workers {
    tray.has_news == (result is :stop or @scheduler.ready.size() > 0)
  }

  // The queue's front is usually near the last batch, and this fetches it along with the counts.
  if tray.batch.jobs.first() is some(job) { @scheduler.ready.queue.prefetch(job.rank) }
  @scheduler.finish(plan, edit tray.decrements)
  if tray.pool() is some(pool) { @scheduler.ready.free_slot(pool) }
  proof ready_queue.size_says_if_empty(@scheduler.ready.queue)
  proof ready_steps.queues_what_can_start(@scheduler.ready)
  was_busy = replace(edit tray.is_busy, @scheduler.ready.size() > 0)
  if was_busy != tray.is_busy {
    @busy_workers += if was_busy { -1 } else { 1 }
  }

  if tray.is_busy {
    @scheduler.fill(plan, edit tray.batch)
    proof ready_steps.queues_what_can_start(@scheduler.ready)
    for job in tray.batch.jobs {
      tray.decrements.add(plan.dependents.targets, job.from, job.to)
    }

    // What the next handover will change is fetched while the batch runs.
    for dependent in tray.decrements.items().first_items(most_prefetched) {
      @scheduler.unfinished.prefetch(dependent)
      @scheduler.ready.queue.prefetch(dependent)
    }
  }

  is_over = @busy_workers == 0
  is_anyone_looking = @busy_workers + @asleep.size < @scheduler.workers
  tray.has_news = is_anyone_looking and (is_over or @scheduler.ready.size() > 0)

  // A sleeper is woken for each queued step that no other free worker is about to take.
  while not @asleep.is_empty()
      and (is_over or @scheduler.ready.size() > @scheduler.workers - @busy_workers - @asleep.size) {
    tray.to_wake.push(@asleep.remove(@asleep.size - 1))
  }

  if is_over { return :stop }
  if tray.is_busy { return :run_batch }
  if not may_sleep { return :look_again }
  @asleep.push(tray.worker)
  :sleep
}

pub fn Dispatcher.is_asleep(self, worker: Worker) -> Bool { @asleep.has(worker) }

// `turn` is 1 while a worker is at the lock. `news` changes when free workers should look again.
const counters = serving.Counters.new(2)
const turn = counters.id(0)
const news = counters.id(1)

// A turn takes about half a microsecond, unless its worker has lost its core. Then the others have
// to stay out of its way, so each pause is twice as long as the last.
const tries_before_pause = 400
const longest_pause = 16ms

// Tiny steps often end together, and a worker that found the lock taken would back off for longer
// than such a step takes. So workers take turns by a counter, and find the lock free. The lock
// still protects the scheduler, and the counter only saves time.
pub inline fn hand_over_in_turn(plan: Plan, may_sleep: Bool, edit tray: Tray) -> Next {
  claim if tray.has_news { ProcessCounters.take(news, 1, _) called }

  var tries = 0, pause = 50us
  while not ProcessCounters.take(turn, 1, 1) {
    // Trying again at once would slow the worker whose turn it is. This is about the right delay.
    _ = Clock.monotonic_micros()
    tries += 1
    if tries >= tries_before_pause {
      if tasks.sleep(pause) is not :woke { panic("nothing cancels a worker") }
      pause = min(2 * pause, longest_pause)
    }
  }

  next = Dispatch.hand_over(plan, may_sleep, edit tray)
  if next is :look_again { tray.news_seen = ProcessCounters.count(news) }
  ProcessCounters.give(turn, 1)
  if tray.has_news { _ = ProcessCounters.take(news, 1, Int.max_value()) }
  next
}

// Whether it's worth looking again. This doesn't hold up the busy workers, as a look would.
pub inline fn Tray.is_out_of_date(self) -> Bool { ProcessCounters.count(news) != @news_seen }
