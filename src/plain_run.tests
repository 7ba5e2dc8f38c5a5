// The plain way to schedule and simulate a build, with fusing, which the fast one is compared with.
import ./model { Build }
import ./trace { Span, Worker }

// `leads_next` says that the next job in the batch is this one's only dependent, but for cached
// steps between them.
data Job { step: Int, leads_next: Bool }

data Scheduler {
  build: Build,
  dependents: List<List<Int>>,
  // The smaller of two keys is the better step.
  keys: List<(Int, Int)>,
  unfinished: List<Int>,
  ready: List<Int>,
  // The steps that hold a slot.
  holding: List<Int> = [],
}

fn Scheduler.new(build: Build) -> Scheduler {
  var dependents = List.filled(build.steps.size, List<Int>())
  for number, step in build.steps {
    for need in step.needs { dependents[need].push(number) }
  }

  var chains = List.filled(build.steps.size, 0)
  loop {
    longer = List.filled_by(chains.size, step => {
      build.steps[step].cost + (dependents[step].map(other => chains[other]).max() else 0)
    })

    if longer == chains { break }
    chains = longer
  }

  keys = List.filled_by(chains.size, step => (-chains[step], step))
  unfinished = build.steps.map(step => step.needs.size)
  var scheduler = Scheduler { build, dependents, keys, unfinished, ready: [] }
  for number, step in build.steps {
    if step.needs.is_empty() { scheduler.release(number) }
  }

  scheduler
}

fn Scheduler.is_cached(self, step: Int) -> Bool { @build.steps[step].is_cached }

fn Scheduler.release(edit self, step: Int) {
  if @is_cached(step) { @finish(step) } else { @ready.push(step) }
}

fn Scheduler.weight(self, step: Int) -> Int { max(@build.steps[step].cost, 1) }

fn Scheduler.is_pooled(self, step: Int) -> Bool { @build.steps[step].pool is not none }

// The step's dependents, as fusing sees them.
fn Scheduler.next_after(self, step: Int) -> List<Int> {
  if @dependents[step] is [only] and @is_cached(only) and @unfinished[only] == 1 {
    return @next_after(only)
  }

  @dependents[step]
}

// The ready steps that aren't held back, with the best one first.
fn Scheduler.can_start(self) -> List<Int> {
  var found = List<Int>(), with_slots = copy @holding
  for step in @ready.sorted_by(step => @keys[step]) {
    if not @build.has_slot_for(step, with_slots) { continue }
    found.push(step)
    if @is_pooled(step) { with_slots.push(step) }
  }

  found
}

fn Scheduler.fill(edit self, workers: Int, fuse_limit: Int) -> List<Job> {
  var jobs = List<Job>(), room = fuse_limit, unreleased = List<Int>()
  can_start = @can_start()
  for taken, best in can_start[..max(can_start.size / workers, 1)] {
    is_outranked = unreleased.any(step => @keys[step] < @keys[best])
    if taken > 0 and (@weight(best) > room or is_outranked or @is_pooled(best)) { break }
    var last = best
    @ready.retain(step => step != last)
    if @is_pooled(best) {
      @holding.push(best)
      return [Job { step: best, leads_next: false }]
    }

    room -= @weight(last)
    while @next_after(last) is [only]
        and @unfinished[only] == 1
        and @weight(only) <= room
        and not @is_pooled(only) {
      jobs.push(Job { step: last, leads_next: true })
      room -= @weight(only)
      last = only
    }

    jobs.push(Job { step: last, leads_next: false })
    unreleased.extend(@next_after(last))
  }

  jobs
}

fn Scheduler.finish(edit self, step: Int) {
  for dependent in copy @dependents[step] {
    @unfinished[dependent] -= 1
    if @unfinished[dependent] == 0 { @release(dependent) }
  }
}

// `releasing` has the batch's steps that succeeded, apart from those that had a follower.
data Busy { until: Int, worker: Worker, releasing: List<Int> }

// Gives a span to each cached step whose prerequisites succeeded, at the end of the last of them.
pub fn with_cached_spans(build: Build, take spans: List<Span?>) -> List<Span?> {
  for number, step in build.steps {
    if not step.is_cached or spans[number] is not none { continue }
    if step.needs.any(need => spans[need]?.succeeded != true) { continue }
    end = step.needs.filter_map(need => spans[need]?.end).max() else 0
    spans[number] = Span { step: u32(number), worker: none, succeeded: true, start: end, end }
    return with_cached_spans(build, spans)
  }

  spans
}

// Returns each step's span, and the number of handovers.
pub fn simulated(build: Build, workers: Int, fuse_limit: Int) -> (List<Span?>, Int) {
  var scheduler = Scheduler.new(build), spans = List<Span?>.filled(build.steps.size, none)
  var free = List.filled_by(workers, at => Worker(workers - 1 - at)), busy = List<Busy>()
  var now = 0, handovers = 0
  loop {
    while not free.is_empty() and not scheduler.can_start().is_empty() {
      worker = free.remove(free.size - 1)
      var until = now, releasing = List<Int>(), is_skipping = false
      for job in scheduler.fill(workers, fuse_limit) {
        if is_skipping {
          is_skipping = job.leads_next
          continue
        }

        (start, succeeded) = (until, not build.steps[job.step].will_fail)
        until += build.steps[job.step].cost
        spans[job.step] = Span { step: u32(job.step), worker, succeeded, start, end: until }
        is_skipping = job.leads_next and not succeeded
        if succeeded and not job.leads_next { releasing.push(job.step) }
      }

      busy.push(Busy { until, worker, releasing })
      handovers += 1
    }

    now = busy.map(it => it.until).min() else return (with_cached_spans(build, spans), handovers)
    for ended in busy.filter(it => it.until == now).sorted_by(it => it.worker) {
      for step in ended.releasing { scheduler.finish(step) }
      scheduler.holding.retain(step => spans[step]?.worker != ended.worker)
      free.push(ended.worker)
    }

    busy.retain(it => it.until != now)
  }
}
