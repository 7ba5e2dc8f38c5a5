// The scheduler as threads share it.
//
// A handover's time goes on moving memory between cores, at about 0.1us for each cache line. So a
// worker counts off its steps' dependents without a lock, and only locks the ready queue. The lock
// is one word, which also holds the queue's state, and the queue's front leaf is kept beside it. So
// taking the lock usually brings along all that the worker needs.
import hint
import tasks
import ./cells { Cells, Region }
import ./counts
import ./plan { Plan, Rank }
import ./ready_queue { ReadyQueue }
import ./scheduler { Batch, Releases, Scheduler }
import ./steps { Micros }
import ./trace { Worker, WorkerCount, max_workers }

// Where things are in the cells. A multiple of 16 starts a new cache line.
const state_at = 0
const front_leaf_at = 1
const sleeper_count_at = 16
const sleepers_at = sleeper_count_at + 1
const is_asleep_at = sleepers_at + max_workers
const queue_at = (is_asleep_at + max_workers).round_up(16)

fn counts_at(plan: Plan) -> Int {
  queue_at + plan.ready_at_start.memory.words.size.round_up(16)
}

pub fn cells_needed(plan: Plan) -> Size {
  counts_at(plan) + plan.prerequisite_counts.memory.words.size
}

// What the lock's word holds while nobody has it. A step takes five bytes of a file or more, so
// there are fewer than 2^29, and the queue has fewer than 2^23 leaves.
data State { ready: Int, front: Int, busy_workers: Int }

const locked = u64.max_value()

inline fn State.word(self) -> u64 { u64(@ready | (@front << 30) | (@busy_workers << 54)) }

inline fn State.of(word: u64) -> State {
  State {
    ready: Int(word % (1 << 30)),
    front: Int((word >> 30) % (1 << 24)),
    busy_workers: Int(word >> 54),
  }
}

// Sets the cells up for the start of a run. They have to be 0.
pub fn prepare<C: Cells>(cells: C, plan: Plan) {
  for at, word in plan.ready_at_start.memory.words { cells.set_soon(queue_at + at, word) }
  for at, word in plan.prerequisite_counts.memory.words {
    cells.set_soon(counts_at(plan) + at, word)
  }

  queue = plan.ready_at_start
  cells.set_soon(front_leaf_at, queue.memory.words.get(queue.front) else 0)
  cells.set(state_at, State { ready: queue.size, front: queue.front, busy_workers: 0 }.word())
}

// One worker's access to the shared scheduler. The size and front of its queue are only right while
// the worker has the lock.
pub type Dispatch<C: Cells> {
  cells: read C,
  scheduler: Scheduler<Region<C>>,
  worker: Worker,
  is_busy: Bool = false,
  // What the steps that the worker has run count toward, and then those of them that are ready.
  releases: Releases = Releases.new(),
  released: List<Rank> = [],
}

pub fn new<C: Cells>(
  cells: C,
  plan: Plan,
  worker: Worker,
  workers: WorkerCount,
  fuse_limit: Micros,
) -> Dispatch<C> {
  unfinished = counts.moved(plan.prerequisite_counts, Region { cells, start: u32(counts_at(plan)) })
  ready = ready_queue.moved(plan.ready_at_start, Region { cells, start: u32(queue_at) })
  Dispatch { cells, scheduler: Scheduler { unfinished, ready, workers, fuse_limit }, worker }
}

// A step with more dependents than this would be held up by fetching them all.
const most_prefetched = 16

// Notes that the worker is starting this job, and has the next handover's memory fetched meanwhile.
pub inline fn Dispatch.begin<C: Cells>(edit self, plan: Plan, job: scheduler.Job) {
  @releases.add(plan.dependents.targets, job.from, job.to)
  for dependent in plan.dependents.targets[job.from..job.to].first_items(most_prefetched) {
    @scheduler.unfinished.prefetch(dependent)
    @scheduler.ready.prefetch(dependent)
  }
}

// The lock is held for well under a microsecond, unless its holder has lost its core. Then the
// others have to stay out of its way, so each pause is twice as long as the last.
const tries_before_pause = 400
const longest_pause = 16ms

inline fn Dispatch.lock<C: Cells>(self) -> State {
  var tries = 0, pause = 50us
  loop {
    word = @cells.swap(state_at, locked)
    if word != locked { return State.of(word) }

    // Trying again at once would keep the word from the holder, who needs it to unlock. Reading the
    // clock is about the right delay.
    _ = Clock.monotonic_micros()
    tries += 1
    if tries >= tries_before_pause {
      hint.cold_path()
      _ = tasks.sleep(pause)
      pause = min(2 * pause, longest_pause)
    }
  }
}

// With `look_again` or `sleep`, no step was ready.
pub type Next = run_batch | look_again | sleep | stop

// Finishes the jobs that were begun, and refills `batch`. The caller has to wake the workers that
// this adds to `to_wake`, which it does without the lock, since a wake may be a system call.
pub inline fn Dispatch.hand_over<C: Cells>(
  edit self,
  plan: Plan,
  may_sleep: Bool,
  edit batch: Batch,
  edit to_wake: List<Worker>,
) -> Next {
  @releases.count_off(edit @scheduler.unfinished, rank => @released.push(rank))

  state = @lock()
  @scheduler.ready.size = state.ready
  @scheduler.ready.front = u32(state.front)
  @scheduler.ready.memory.held_index = state.front
  @scheduler.ready.memory.held = @cells.get(front_leaf_at)
  for rank in @released { @scheduler.ready.push(rank) }
  @released.clear()

  others_busy = state.busy_workers - Int(@is_busy)
  @is_busy = @scheduler.ready.size > 0
  (cells, workers) = (@cells, @scheduler.workers)
  if @is_busy {
    @scheduler.fill(plan, edit batch, queue => {
      after = State { ready: queue.size, front: queue.front, busy_workers: others_busy + 1 }
      cells.set_soon(front_leaf_at, queue.memory.exchange_held(queue.front))
      unlock(cells, after, workers, edit to_wake)
    })

    return :run_batch
  }

  next: Next = if others_busy == 0 { :stop } else if may_sleep { :sleep } else { :look_again }
  if next is :sleep {
    asleep = cells.add(sleeper_count_at, 1)
    cells.set(sleepers_at + Int(asleep), @worker)
    cells.set(is_asleep_at + Int(@worker), 1)
  }

  after = State { ready: 0, front: @scheduler.ready.front, busy_workers: others_busy }
  unlock(cells, after, workers, edit to_wake)
  next
}

// First it wakes a sleeper for each ready step that no other free worker is about to take, or all
// of them if the run is over.
inline fn unlock<C: Cells>(
  cells: C,
  state: State,
  workers: WorkerCount,
  edit to_wake: List<Worker>,
) {
  var asleep = Int(cells.get(sleeper_count_at))
  while asleep > 0
      and (state.busy_workers == 0 or state.ready > workers - state.busy_workers - asleep) {
    asleep -= 1
    sleeper = Worker(cells.get(sleepers_at + asleep))
    cells.set(sleeper_count_at, u64(asleep))
    cells.set(is_asleep_at + Int(sleeper), 0)
    to_wake.push(sleeper)
  }

  cells.set(state_at, state.word())
}

pub fn is_asleep<C: Cells>(cells: C, worker: Worker) -> Bool {
  cells.get(is_asleep_at + Int(worker)) != 0
}

// Whether a free worker would be given a batch, or told to stop. This doesn't take the lock.
pub inline fn has_news<C: Cells>(cells: C) -> Bool {
  word = cells.get(state_at)
  word != locked and (State.of(word).ready > 0 or State.of(word).busy_workers == 0)
}
