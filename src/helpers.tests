// What the tests of the simulation and of the threads share.
import ./chains
import ./model { Build }
import ./plan { Plan }
import ./steps
import ./trace { Span, Trace }

pub type FewWorkers = Int where 1 <= it <= 4
pub type SmallLimit = Int where 0 <= it <= 30

pub fn plan_of(file: Str) -> Frozen<Plan> {
  parsed = steps.parse(file)
  Frozen.of(Plan.new(parsed, chains.measure(parsed)))
}

pub fn span_of(trace: Trace, step: Int) -> Span? {
  try trace.spans.first_where(span => span.step == step)
}

// Expects what must be true of any run, whatever the order and the timing.
pub fn expect_sound(build: Build, trace: Trace) {
  for number, step in build.steps {
    expect trace.spans.count(span => span.step == number) == Int(not build.is_skipped(number))
    span = span_of(trace, number) else continue
    expect span.succeeded == not step.will_fail and span.end - span.start >= step.cost
    for need in step.needs {
      expect span_of(trace, need) is some(earlier)
        and earlier.succeeded
        and earlier.end <= span.start
    }
  }

  var free_at = List.filled(trace.workers, 0)
  for span in trace.spans {
    expect span.start >= free_at[span.worker]
    free_at[span.worker] = span.end
  }
}
