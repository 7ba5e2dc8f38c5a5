// Works out when workers had nothing to do, and which steps they were waiting for.
//
// A step is active from the moment its last prerequisite ends until it ends itself, except while a
// pool holds it back. Whenever fewer steps are active than there are workers, the rest of the
// workers are starved: there's nothing that they could start. Any other time between steps is the
// cost of handing them over.
//
// A lull lasts for as long as some worker is starved without a break. The report shows stretches,
// each of which is one lull, or several with only short gaps between them.
import bitset { BitSet }
import ./occupancy { Hold }
import ./outcomes { Outcomes }
import ./steps { Micros, Steps }
import ./ties { Tie }
import ./trace { Trace }

// `starved` is the time that workers were starved between `from` and `to`, added up over them all.
pub data Stretch { from: Micros, to: Micros, starved: Micros }

// A stretch that has no gaps.
type Lull = Stretch

// The step whose end ended a stretch, and how many steps that released, but for cached ones.
pub data Blame { stretch: Stretch, ended_by: u32, released: u32 }

// The five amounts of time add up to `elapsed` for each worker.
pub data Usage {
  elapsed: Micros,
  // The costs of the steps that ran.
  working: Micros,
  // What steps took beyond their costs, as when the system took a thread off its core.
  overrun: Micros,
  // The two ways to be starved: with no step ready, and with one that a pool held back.
  none_ready: Micros,
  held_back: Micros,
  handover: Micros,
  stretches: List<Stretch>,
}

// The starved time of all the stretches.
pub fn Usage.starved(self) -> Micros { @none_ready + @held_back }

// Follows the number of active steps through a run, and collects the lulls.
type Sweep {
  workers: Int,
  active: Int = 0,
  lull: Lull = Lull { from: 0, to: 0, starved: 0 },
  lulls: List<Lull> = [],
}

// `change` is all that happens at `now`, which mustn't be before the last call's.
inline fn Sweep.advance(edit self, now: Micros, change: Int) {
  @lull.starved += max(@workers - @active, 0) * (now - @lull.to)
  @lull.to = now
  @active += change
  if @lull.starved > 0 {
    if 0 < @active < @workers { return }
    @lulls.push(@lull)
  }

  @lull = Lull { from: now, to: now, starved: 0 }
}

// How many steps' times are fetched at once.
const steps_per_round = 1024

// Passes `visit` when steps became ready and when they ended, a round at a time. The loops that
// read and write at random are kept apart, so that each one's trips to memory overlap.
//
// A hold is passed with its end first, so that it cancels a step's activity for as long as it
// lasts.
inline fn each_activity(outcomes: Outcomes, holds: [Hold], visit: fn([(Micros, Micros)])) {
  var times = List<(Micros, Micros)>()
  for first in 0..outcomes.size() by steps_per_round {
    times.clear()
    for step in first..min(first + steps_per_round, outcomes.size()) {
      span = outcomes.at(step) else continue
      times.push((outcomes.ready_at(step), span.end))
    }

    visit(times)
  }

  for hold in holds { visit([(hold.to, hold.from)]) }
}

// This takes a counter for each microsecond, so it suits a run of tiny steps.
fn Sweep.by_counting(edit self, outcomes: Outcomes, holds: [Hold], elapsed: Micros) {
  var changes = List.filled(elapsed + 1, i32(0))
  each_activity(outcomes, holds, times => {
    for (ready, end) in times {
      changes[ready] += 1
      changes[end] -= 1
    }
  })

  for now, change in changes { @advance(now, change) }
}

fn Sweep.by_sorting(edit self, outcomes: Outcomes, holds: [Hold]) {
  // Each event is twice its time, plus 1 if a step became ready then.
  var events = List<Int>(), change = 0
  each_activity(outcomes, holds, times => {
    for (ready, end) in times { events.extend([2 * ready + 1, 2 * end]) }
  })

  events.sort_by_int(event => event)
  for at, event in events {
    change += 2 * (event % 2) - 1
    is_last_then = at + 1 == events.size or events[at + 1] / 2 != event / 2
    if is_last_then { @advance(event / 2, replace(edit change, 0)) }
  }
}

fn find_lulls(outcomes: Outcomes, holds: [Hold], elapsed: Micros) -> List<Lull> {
  var sweep = Sweep { workers: outcomes.trace.workers }
  if elapsed <= 4 * outcomes.size() {
    sweep.by_counting(outcomes, holds, elapsed)
  } else {
    sweep.by_sorting(outcomes, holds)
  }

  sweep.lulls
}

spec fn are_in_order(stretches: [Stretch]) -> Bool {
  (every stretch in stretches { stretch.from < stretch.to })
    and every at in 1..stretches.size { stretches[at - 1].to < stretches[at].from }
}

// Whether the stretch is just these lulls, with gaps of at most 1% of its length between them.
spec fn Stretch.is_made_of(self, lulls: [Lull]) -> Bool {
  lulls.size > 0
    and @from == lulls[0].from
    and @to == lulls[lulls.size - 1].to
    and @starved == lulls.sum(lull => lull.starved)
    and 100 * lulls.sum(lull => lull.to - lull.from) >= 99 * (@to - @from)
}

spec fn Stretch.is_run_of(self, lulls: [Lull]) -> Bool {
  any end in 0..=lulls.size {
    any first in 0..end { @is_made_of(lulls[first..end]) }
  }
}

// A moment's work doesn't end the workers' wait. So each lull joins the stretch before it, if that
// stretch's gaps and the new one add up to at most 1% of its length so far.
fn join(lulls: [Lull]) -> List<Stretch> {
  claim result.sum(stretch => stretch.starved) == lulls.sum(lull => lull.starved)
  claim if are_in_order(lulls) {
    are_in_order(result) and every stretch in result { stretch.is_run_of(lulls) }
  }

  var stretches = List<Stretch>(), gaps = 0
  spec var first = 0
  for at, lull in lulls {
    // The last stretch is made of the lulls from `first` on.
    invariant if stretches.last() is some(last) {
      0 <= first < at
        and last.from == lulls[first].from
        and last.to == lulls[at - 1].to
        and last.starved == lulls[first..at].sum(it => it.starved)
        and gaps == last.to - last.from - lulls[first..at].sum(it => it.to - it.from)
        and if are_in_order(lulls) { 100 * gaps <= last.to - last.from }
    }

    if stretches.last() is some(last)
        and gaps + (lull.from - last.to) <= (last.to - last.from) / 100 {
      gaps += lull.from - last.to
      stretches[stretches.size - 1] = Stretch {
        ..last,
        to: lull.to,
        starved: last.starved + lull.starved,
      }
    } else {
      gaps = 0
      spec first = at
      stretches.push(lull)
    }

    prove if are_in_order(lulls) {
      stretches[stretches.size - 1].is_made_of(lulls[first..at + 1])
    }
  }

  stretches
}

pub fn measure(steps: Steps, outcomes: Outcomes) -> Usage {
  var elapsed = 0, working = 0, in_steps = 0
  steps.costs.each((step, cost) => {
    if outcomes.at(step) is some(span) {
      elapsed = max(elapsed, span.end)
      working += cost
      in_steps += span.end - span.start
    }
  })

  holds = outcomes.occupancy.holds
  lulls = find_lulls(outcomes, holds, elapsed)
  starved = lulls.sum(lull => lull.starved)

  // With no step ready, a worker would be starved even if none were held back.
  none_ready = if holds.is_empty() {
    starved
  } else {
    find_lulls(outcomes, [], elapsed).sum(lull => lull.starved)
  }

  Usage {
    elapsed,
    working,
    overrun: in_steps - working,
    none_ready,
    held_back: starved - none_ready,
    handover: elapsed * outcomes.trace.workers - in_steps - starved,
    stretches: join(lulls),
  }
}

// Finds what ended each of these stretches, of which there should be only a few.
pub fn explain(steps: Steps, outcomes: Outcomes, stretches: [Stretch]) -> List<Blame> {
  if stretches.is_empty() { return [] }

  // Nearly every step is ruled out by the low bits of its end.
  var may_end_one = [false; 4096], enders = BitSet.new()
  var ties = List.filled(stretches.size, Tie {})
  for stretch in stretches { may_end_one[stretch.to & 4095] = true }
  for step in 0..outcomes.size() {
    end = outcomes.at(step)?.end else continue
    if may_end_one[end & 4095] and stretches.find_where(it => it.to == end) is some(at) {
      enders.add(step)
      if outcomes.ready_at(step) < end { ties[at].rivals.push(u32(step)) }
    }
  }

  for step in 0..outcomes.size() {
    other = outcomes.blamed_prerequisite(step) else continue
    if not enders.has(other) or outcomes.at(step) is none { continue }
    ready = outcomes.ready_at(step)
    at = stretches.find_where(it => it.to == ready) else panic("its prerequisite ended one")
    ties[at].released.push(u32(step))
  }

  List.filled_by(stretches.size, at => {
    stretch = stretches[at]
    (ended_by, released) = ties[at].settle(steps, outcomes, stretch.from, stretch.to)
    Blame { stretch, ended_by, released }
  })
}

// Whether the step ended after the stretch began, and ran for this long since then.
spec fn Stretch.ran_for(self, outcomes: Outcomes, step: u32, time: Int) -> Bool {
  outcomes.at(step) is some(span)
    and span.end > @from
    and time == min(span.end - span.start, span.end - @from)
}

// Returns the chain of steps that held up the end of the stretch, each of which waited for the one
// before it, with the time that each ran during the stretch.
pub fn Blame.causes(self, outcomes: Outcomes) -> List<(u32, Micros)> {
  claim if outcomes.span(@ended_by).end > @stretch.from {
    result.last()?.0 == @ended_by
  } else {
    result.is_empty()
  }

  claim every at in 1..result.size { outcomes.waited_for(result[at].0) == result[at - 1].0 }
  claim every cause in result { @stretch.ran_for(outcomes, cause.0, cause.1) }

  // It goes back as far as the stretch does.
  claim if result.first() is some((first, _)) and outcomes.waited_for(first) is some(earlier) {
    outcomes.span(earlier).end <= @stretch.from
  }

  var chain = List<(u32, Micros)>(), next: u32? = @ended_by
  while next is some(step) and outcomes.span(step).end > @stretch.from {
    invariant next
      == if chain.last() is some((last, _)) { outcomes.waited_for(last) } else { @ended_by }
    invariant if chain.first() is some((first, _)) { first == @ended_by }
    invariant every at in 1..chain.size { outcomes.waited_for(chain[at - 1].0) == chain[at].0 }
    invariant every cause in chain { @stretch.ran_for(outcomes, cause.0, cause.1) }

    span = outcomes.span(step)
    chain.push((step, span.end - max(span.start, @stretch.from)))
    next = outcomes.waited_for(step)
  }

  chain.reverse()
  chain
}
