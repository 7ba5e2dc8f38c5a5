// Puts the cached steps in a run's record. No worker is given one, so nothing measures it. It's
// over at the moment when its last prerequisite succeeds, and it's skipped if one of them never
// does.
import ./steps { Micros, Steps }
import ./trace { Ledger, Span }

// Returns when the last of these steps ended, or none unless all of them succeeded.
fn all_succeeded_at(spans: Ledger, needs: [u32]) -> Micros? {
  var latest = 0
  for need in needs {
    span = try spans.at(need)
    if not span.succeeded { return none }
    latest = max(latest, span.end)
  }

  latest
}

// Whether no cached step has a worker or takes any time, and every other step's span is as before.
spec fn adds_no_work(steps: Steps, before: Ledger, after: Ledger) -> Bool {
  after.size() == before.size() and every step in 0..after.size() {
    if steps.cached.has(step) {
      after.at(step) is not some(span) or span.worker is none and span.start == span.end
    } else {
      after.at(step) == before.at(step)
    }
  }
}

// `spans` has the steps that workers ran, and the graph mustn't have a cycle.
pub fn add_spans(steps: Steps, edit spans: Ledger) {
  claim adds_no_work(steps, old spans, spans)

  for step in steps.cached.iter() {
    invariant every done in 0..spans.size() {
      if steps.cached.has(done) and not _rest.has(done) { spans.at(done) is none }
    }

    if spans.at(step) is not none { panic("a worker was given a cached step") }
  }

  // A step may come before its prerequisites in the file, so it stays here until they're settled.
  var stack = List<u32>(), unsettled = copy steps.cached
  for first in steps.cached.iter() {
    stack.push(u32(first))
    while stack.last() is some(step) {
      invariant adds_no_work(steps, old spans, spans)
        and every it: u32 { not unsettled.has(it) or steps.cached.has(it) }

      if not unsettled.has(step) {
        _ = stack.pop()
        continue
      }

      (needs, size) = (steps.prerequisites.of(step), stack.size)
      for need in needs {
        if unsettled.has(need) { stack.push(need) }
      }

      if stack.size > size { continue }
      unsettled.remove(step)
      moment = all_succeeded_at(spans, needs) else continue
      spans.add(Span { step, worker: none, succeeded: true, start: moment, end: moment })
    }
  }
}
