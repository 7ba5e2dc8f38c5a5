// Works out when workers had nothing to do, and which steps they were waiting for.
//
// A step is active from the moment its last prerequisite ends until it ends itself. Whenever fewer
// steps are active than there are workers, the rest of the workers are starved: no scheduler could
// have given them anything. Any other time between steps is the cost of handing them over.
import ./outcomes { Outcomes }
import ./steps { Micros, Steps }
import ./trace { Trace }

// A time in which at least one worker was starved throughout, and which can't be made longer.
pub data Stretch {
  from: Micros,
  to: Micros,
  // The time that workers were starved in it, added up over the workers.
  starved: Micros,
  // The step whose end ended the stretch, and how many steps that made ready.
  ended_by: u32,
  released: u32,
}

// The four amounts of time add up to `elapsed` for each worker.
pub data Usage {
  elapsed: Micros,
  // The costs of the steps that ran.
  working: Micros,
  // What steps took beyond their costs, as when the system took a thread off its core.
  overrun: Micros,
  starved: Micros,
  handover: Micros,
  stretches: List<Stretch>,
}

data Ending { time: Micros, step: u32, released: u32 }

// Returns the end of each step that ran, in order of time, and how many were ready from the start.
fn endings(outcomes: Outcomes) -> (List<Ending>, Int) {
  var released = List.filled(outcomes.spans.size(), u32(0)), ready_at_start = 0
  for ran in 0..released.size {
    if outcomes.spans.at(ran) is none { continue }
    match outcomes.waited_for(ran) {
      some(step) => released[step] += 1
      none => ready_at_start += 1
    }
  }

  var sorted = List<Ending>()
  for step, count in released {
    span = outcomes.spans.at(step) else continue
    sorted.push(Ending { time: span.end, step: span.step, released: count })
  }

  sorted.sort_by_int(ending => ending.time)
  (sorted, ready_at_start)
}

fn find_stretches(outcomes: Outcomes, workers: Int) -> List<Stretch> {
  (sorted, ready_at_start) = endings(outcomes)
  var stretches = List<Stretch>(), active = ready_at_start, now = 0, from = 0, starved = 0
  for together in sorted.chunks_by(ending => ending.time) {
    starved += max(workers - active, 0) * (together[0].time - now)
    now = together[0].time
    active += together.sum(ending => Int(ending.released) - 1)

    is_stretch_over = active >= workers or active == 0
    if not is_stretch_over and starved > 0 { continue }
    if starved > 0 {
      last = together.max_by(ending => ending.released) else panic("a chunk isn't empty")
      stretches.push(Stretch {
        from,
        to: now,
        starved,
        ended_by: last.step,
        released: last.released,
      })
    }

    from = now
    starved = 0
  }

  stretches
}

pub fn measure(steps: Steps, outcomes: Outcomes, trace: Trace) -> Usage {
  var elapsed = 0, working = 0, in_steps = 0
  for step in 0..steps.count() {
    span = outcomes.spans.at(step) else continue
    elapsed = max(elapsed, span.end)
    working += steps.costs.at(span.step)
    in_steps += span.end - span.start
  }

  stretches = find_stretches(outcomes, trace.workers)
  starved = stretches.sum(stretch => stretch.starved)
  handover = elapsed * trace.workers - in_steps - starved
  Usage { elapsed, working, overrun: in_steps - working, starved, handover, stretches }
}

// Returns the chain of steps that held up the end of the stretch, each released by the one before
// it, with the time that each ran during the stretch.
pub fn Stretch.causes(self, outcomes: Outcomes) -> List<(u32, Micros)> {
  var chain = List<(u32, Micros)>(), next: u32? = @ended_by
  while next is some(step) and outcomes.span(step).end > @from {
    span = outcomes.span(step)
    chain.push((step, span.end - max(span.start, @from)))
    next = outcomes.waited_for(step)
  }

  chain.reverse()
  chain
}
