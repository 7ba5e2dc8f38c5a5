// What the tests share.
import ./analysis
import ./cached
import ./chains
import ./forecast { Estimate }
import ./input
import ./model { Build }
import ./name_index { Hasher }
import ./numbers { Numbers }
import ./pieces
import ./plan { Plan }
import ./simulation
import ./steps { Loader, Steps }
import ./trace { Ledger, Span, Trace, WorkerCount }

pub type FewWorkers = Int where 1 <= it <= 4
pub type SmallLimit = Int where 0 <= it <= 30

pub const some_key: u64 = 0x2545_f491_4f6c_dd1d

// Reads the file in pieces of about `piece_bytes`.
pub fn steps_of(file: [u8], piece_bytes: Size = 4096, key: u64 = some_key) -> Steps {
  var loader = Loader.new(), cutter = input.Cutter {}
  for chunk in file.chunks(piece_bytes) {
    cutter.buffer.extend(chunk)
    if cutter.whole_lines() is some(lines) { loader.add(pieces.read(lines, Hasher { key })) }
  }

  if cutter.rest() is some(lines) { loader.add(pieces.read(lines, Hasher { key })) }
  loader.finish()
}

pub fn list_of(numbers: Numbers) -> List<Int> {
  List.filled_by(numbers.size(), it => numbers.at(it))
}

// The critical path's steps, each with its cost.
pub fn critical_path_of(file: Str) -> List<(u32, Int)> {
  parsed = steps_of(file)
  chains.measure(parsed).critical_path.map(step => (step, parsed.costs.at(step)))
}

pub fn plan_of(file: Str) -> Plan {
  parsed = steps_of(file)
  Plan.new(parsed, chains.measure(parsed))
}

pub fn simulated_run(plan: Plan, workers: WorkerCount, fuse_limit: Int) -> Trace {
  simulation.run(plan, workers, fuse_limit).0
}

// The run as it's reported, with spans for the cached steps too.
pub fn completed(file: Str, take trace: Trace) -> Trace {
  cached.add_spans(steps_of(file), edit trace.spans)
  trace
}

pub fn completed_run(file: Str, workers: WorkerCount, fuse_limit: Int) -> Trace {
  completed(file, simulated_run(plan_of(file), workers, fuse_limit))
}

pub fn estimates_of(file: Str, workers: WorkerCount, fuse_limit: Int) -> List<Estimate> {
  (parsed, plan) = (steps_of(file), plan_of(file))
  recording = analysis.simulate(plan, workers, fuse_limit)
  analysis.analyze(parsed, plan, workers, fuse_limit, recording).1.by_workers
}

pub fn span_of(trace: Trace, step: Int) -> Span? { trace.spans.at(step) }

// Each step's span in the file's order, or none if it was skipped.
pub fn spans_by_step(trace: Trace) -> List<Span?> {
  List.filled_by(trace.spans.size(), step => span_of(trace, step))
}

// The spans of the steps that weren't skipped, in order of time.
pub fn spans_by_time(trace: Trace) -> List<Span> {
  spans_by_step(trace).filter_map(span => span).sorted_by(span => (span.start, span.end))
}

pub fn trace_of(steps: Size, workers: WorkerCount, spans: [Span]) -> Trace {
  var ledger = Ledger.new(steps)
  for span in spans { ledger.add(span) }
  Trace { workers, spans: ledger, handovers: 1 }
}

// Expects what must be true of any run, whatever the order and the timing.
pub fn expect_sound(build: Build, trace: Trace) {
  for number, step in build.steps {
    expect (span_of(trace, number) is none) == build.is_skipped(number)
    span = span_of(trace, number) else continue
    expect span.succeeded == not step.will_fail and span.end - span.start >= step.cost
    expect (span.worker is none) == step.is_cached
    for need in step.needs {
      expect span_of(trace, need) is some(earlier)
        and earlier.succeeded
        and earlier.end <= span.start
    }
  }

  var free_at = List.filled(trace.workers, 0)
  for span in spans_by_time(trace) {
    worker = span.worker else continue
    expect span.start >= free_at[worker]
    free_at[worker] = span.end
  }

  expect_within_slots(build, trace)
}

// Even a step that takes no time needs a slot, but it only keeps one from others for no time.
pub fn expect_within_slots(build: Build, trace: Trace) {
  spans = spans_by_time(trace)
  for at, span in spans {
    running = spans[..at].filter(other => other.end > span.start).map(other => Int(other.step))
    expect build.has_slot_for(span.step, running)
  }
}
