// Checks a finished run against the file's own graph, so that a fault in the ranks, the fusing or
// the threads stops the program, and can't end up in a report.
import parallel
import ./steps { Steps }
import ./trace { Ledger, Span, Trace }

// Stands for no step, in less space than an optional.
const no_step = u32.max_value()

// How many edges ahead the check asks for a prerequisite's span.
const lookahead = 48

pub type Outcomes { pub readonly trace: Trace, waited_for: List<u32> }

spec fn waited_for_prerequisites(steps: Steps, spans: Ledger, step: Int) -> Bool {
  if spans.at(step) is some(span) {
    every prerequisite in steps.prerequisites.of(step) {
      spans.at(prerequisite) is some(earlier) and earlier.succeeded and earlier.end <= span.start
    }
  } else {
    true
  }
}

spec fn had_reason_if_skipped(steps: Steps, spans: Ledger, step: Int) -> Bool {
  spans.at(step) is not none or any prerequisite in steps.prerequisites.of(step) {
    not (spans.at(prerequisite) is some(earlier) and earlier.succeeded)
  }
}

// Panics if the step broke a rule, and otherwise returns what it waited for.
inline fn check_step(steps: Steps, spans: Ledger, step: Int) -> u32 {
  claim waited_for_prerequisites(steps, spans, step) and had_reason_if_skipped(steps, spans, step)

  prerequisites = steps.prerequisites.of(step)
  span = spans.at(step) else {
    return prerequisites.first_where(other => spans.at(other)?.succeeded != true)
      else panic("a step was wrongly skipped")
  }

  upcoming = steps.prerequisites.targets[steps.prerequisites.starts[step]..]
  var last = no_step, last_end = Int.min_value()
  for at, other in prerequisites {
    if at + lookahead < upcoming.size { spans.prefetch(upcoming[at + lookahead]) }
    earlier = spans.at(other) else panic("a step ran without a prerequisite")
    if not earlier.succeeded or earlier.end > span.start { panic("a step ran too soon") }
    last = if earlier.end > last_end { other } else { last }
    last_end = max(last_end, earlier.end)
  }

  last
}

pub fn Outcomes.check(steps: Steps, take trace: Trace) -> Outcomes {
  require trace.spans.size() == steps.count()
  claim every step in 0..steps.count() { result.at(step) == (old trace).spans.at(step) }
  claim every step in 0..steps.count() {
    waited_for_prerequisites(steps, result.trace.spans, step)
      and had_reason_if_skipped(steps, result.trace.spans, step)
  }

  waited_for = parallel.filled_by(steps.count(), step => check_step(steps, trace.spans, step))
  Outcomes { trace, waited_for }
}

pub inline fn Outcomes.size(self) -> Size { @trace.spans.size() }

// Returns the step's span, by its number in the file, or none if it was skipped.
pub inline fn Outcomes.at(self, step: Int) -> Span? { @trace.spans.at(step) }

pub inline fn Outcomes.span(self, step: Int) -> Span { @at(step) else panic("the step ran") }

// For a step that ran, this is the prerequisite that ended last, and so released it. For one that
// was skipped, it's the first that didn't succeed.
pub inline fn Outcomes.waited_for(self, step: Int) -> u32? {
  if @waited_for[step] == no_step { none } else { @waited_for[step] }
}

pub data Tally { succeeded: Int, failed: Int, skipped: Int }

pub fn Outcomes.tally(self) -> Tally {
  var succeeded = 0, skipped = 0
  for step in 0..@size() {
    if @at(step) is some(span) { succeeded += Int(span.succeeded) } else { skipped += 1 }
  }

  Tally { succeeded, failed: @size() - succeeded - skipped, skipped }
}
