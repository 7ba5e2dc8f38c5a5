// Checks a finished run against the file's own graph, so that a fault in the ranks, the fusing or
// the threads stops the program, and can't end up in a report.
import ./steps { Steps }
import ./trace { Span, Trace }

// Each step's span, by its number in the file, or none if it was skipped.
pub type Outcomes { pub readonly spans: List<Span?> }

spec fn waited_for_prerequisites(steps: Steps, spans: [Span?], step: Int) -> Bool {
  require 0 <= step < steps.prerequisites.node_count(), step < spans.size

  if spans[step] is some(span) {
    every prerequisite in steps.prerequisites.of(step) {
      prerequisite < spans.size
        and spans[prerequisite] is some(earlier)
        and earlier.succeeded
        and earlier.end <= span.start
    }
  } else {
    true
  }
}

spec fn had_reason_if_skipped(steps: Steps, spans: [Span?], step: Int) -> Bool {
  require 0 <= step < steps.prerequisites.node_count(), step < spans.size

  spans[step] is not none or any prerequisite in steps.prerequisites.of(step) {
    prerequisite < spans.size and not (spans[prerequisite] is some(earlier) and earlier.succeeded)
  }
}

fn keeps_rules(steps: Steps, spans: [Span?], step: Size) -> Bool {
  require step < steps.prerequisites.node_count(), step < spans.size
  claim result
    == (waited_for_prerequisites(steps, spans, step) and had_reason_if_skipped(steps, spans, step))

  prerequisites = steps.prerequisites.of(step)
  span = spans[step] else return prerequisites.any(other => spans[other]?.succeeded != true)
  prerequisites.all(
    other => spans[other] is some(earlier) and earlier.succeeded and earlier.end <= span.start
  )
}

pub fn Outcomes.check(steps: Steps, trace: Trace) -> Outcomes {
  claim result.spans.size == steps.prerequisites.node_count()
  claim every span in trace.spans {
    span.step < result.spans.size and result.spans[span.step] == span
  }

  claim every step in 0..result.spans.size {
    if result.spans[step] is some(span) { span.step == step and trace.spans.has(span) }
  }

  claim every step in 0..result.spans.size {
    waited_for_prerequisites(steps, result.spans, step)
      and had_reason_if_skipped(steps, result.spans, step)
  }

  var spans = List<Span?>.filled(steps.prerequisites.node_count(), none)
  for span in trace.spans {
    if spans[span.step] is not none { panic("a step ran twice") }
    spans[span.step] = span
  }

  for step in 0..spans.size {
    if not keeps_rules(steps, spans, step) { panic("a step ran too soon, or was wrongly skipped") }
  }

  Outcomes { spans }
}

pub fn Outcomes.span(self, step: u32) -> Span { @spans[step] else panic("the step ran") }

pub data Tally { succeeded: Int, failed: Int, skipped: Int }

pub fn Outcomes.tally(self) -> Tally {
  succeeded = @spans.count(span => span?.succeeded == true)
  skipped = @spans.count(span => span is none)
  Tally { succeeded, failed: @spans.size - succeeded - skipped, skipped }
}
