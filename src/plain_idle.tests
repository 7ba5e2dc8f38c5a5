// The plain ways to find what a step waited for and the idle stretches, which the fast ones are
// compared with. `spans` has each step's span, or none if it was skipped.
import ./idle { Blame, Stretch }
import ./model { Build }
import ./trace { Span }

pub fn blamed_prerequisite(build: Build, spans: [Span?], step: Int) -> Int? {
  needs = build.steps[step].needs.sorted()
  if spans[step] is none {
    return try needs.first_where(need => spans[need]?.succeeded != true)
  }

  try needs.max_by(need => spans[need]?.end else panic("it ran"))
}

pub fn ready_at(build: Build, spans: [Span?], step: Int) -> Int {
  build.steps[step].needs.filter_map(need => spans[need]?.end).max() else 0
}

// The spans of the pool's steps, in the file's order.
fn spans_in(build: Build, spans: [Span?], pool: Int) -> List<Span> {
  spans.filter_map(span => span).filter(span => build.steps[span.step].pool == pool)
}

fn running_at(spans: [Span], now: Int) -> List<Span> {
  spans.filter(span => span.start <= now < span.end)
}

// How many of the pool's steps are ready but haven't started, and how many of its slots are free.
pub fn waiting_and_free(build: Build, spans: [Span?], pool: Int, now: Int) -> (Int, Int) {
  members = spans_in(build, spans, pool)
  waiting = members.count(span => now < span.start and ready_at(build, spans, span.step) <= now)
  (waiting, build.slots[pool] - running_at(members, now).size)
}

// How many ready steps are beyond their pools' free slots.
pub fn held_back(build: Build, spans: [Span?], now: Int) -> Int {
  List
    .filled_by(build.slots.size, pool => waiting_and_free(build, spans, pool, now))
    .sum(((waiting, free)) => max(waiting - free, 0))
}

// Counts the microseconds in which the pool was full while another of its steps was ready.
pub fn held_for(build: Build, spans: [Span?], pool: Int, elapsed: Int) -> Int {
  List
    .filled_by(elapsed, now => waiting_and_free(build, spans, pool, now))
    .count(((waiting, free)) => waiting > 0 and free == 0)
}

// Looks back from the step's start for the last microsecond in which its pool was full.
pub fn made_room_for(build: Build, spans: [Span?], step: Int) -> Int? {
  (pool, span) = (try build.steps[step].pool, try spans[step])
  members = spans_in(build, spans, pool)
  ready = ready_at(build, spans, step)
  for end in reverse members.map(it => it.end).filter(it => ready < it <= span.start).sorted() {
    running = running_at(members, end - 1)
    if running.size == build.slots[pool] {
      return Int(try running.first_where(it => it.end == end)?.step)
    }
  }

  none
}

pub fn waited_for(build: Build, spans: [Span?], step: Int) -> Int? {
  made_room_for(build, spans, step) else blamed_prerequisite(build, spans, step)
}

// The steps that become ready just as `step` ends, and come after it, directly or through steps
// that also end then. `ready` has all the steps that become ready then.
fn released_by(build: Build, spans: [Span?], ready: [Span], step: Int) -> List<Int> {
  var released = Set<Int>(), passers: List<Int> = [step]
  while passers.pop() is some(passer) {
    for span in ready {
      is_new = build.steps[span.step].needs.has(passer) and released.add(span.step)
      if is_new and span.end == spans[step]?.end { passers.push(span.step) }
    }
  }

  released.keys()
}

// `work` is in hundredths of a microsecond.
pub data Score { step: u32, work: Int, count: Int }

// What each step released, of those that end as a stretch does and aren't cached.
pub fn scores(build: Build, spans: [Span?], from: Int, to: Int) -> List<Score> {
  ran = spans.filter_map(span => span)
  ready = ran.filter(span => ready_at(build, spans, span.step) == to)
  held = ready.map(span => Int(span.step)).filter(it => made_room_for(build, spans, it) is not none)
  ran.filter(it => it.end == to and not build.steps[it.step].is_cached).map(span => {
    released =
      released_by(build, spans, ready, span.step).filter(it => not build.steps[it].is_cached)
    work = released
      .filter(step => not held.has(step))
      .sum(step => min(100 * build.steps[step].cost, to - from))
    Score { step: span.step, work, count: released.size }
  })
}

// The first of those that released the most work, and then the most steps.
pub fn winner(tied: [Score]) -> (u32, u32) {
  best = tied.max_by(it => (it.work, it.count)) else panic("some step ended the stretch")
  (best.step, u32(best.count))
}

// The times in which some worker had no step that it could start.
fn lulls(build: Build, spans: [Span?], workers: Int) -> List<Stretch> {
  ran = spans.filter_map(span => span)
  ready_times = ran.map(span => ready_at(build, spans, span.step))
  var found = List<Stretch>(), active = ready_times.count(it => it == 0)
  var now = 0, from = 0, starved = 0, held = held_back(build, spans, 0)
  for together in ran.map(span => span.end).sorted().chunks_by(end => end) {
    starved += max(workers - (active - held), 0) * (together[0] - now)
    now = together[0]
    active += ready_times.count(it => it > 0 and it == now) - together.size
    held = held_back(build, spans, now)

    is_lull_over = active - held >= workers or active == 0
    if not is_lull_over and starved > 0 { continue }
    if starved > 0 { found.push(Stretch { from, to: now, starved }) }
    from = now
    starved = 0
  }

  found
}

fn as_one(group: [Stretch]) -> Stretch {
  Stretch { ..group[group.size - 1], from: group[0].from, starved: group.sum(lull => lull.starved) }
}

// Every stretch, and what ended it.
pub fn blames(build: Build, spans: [Span?], workers: Int) -> List<Blame> {
  var groups = List<List<Stretch>>()
  for lull in lulls(build, spans, workers) {
    may_join = groups.last() is some(group)
      and 100 * (lull.from - group[0].from - group.sum(it => it.to - it.from))
        <= as_one(group).to - as_one(group).from
    if may_join { groups[groups.size - 1].push(lull) } else { groups.push([lull]) }
  }

  groups.map(group => {
    stretch = as_one(group)
    (ended_by, released) = winner(scores(build, spans, stretch.from, stretch.to))
    Blame { stretch, ended_by, released }
  })
}
