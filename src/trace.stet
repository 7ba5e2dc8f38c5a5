// What happened in a run, whether on threads or on a simulated clock.
import ./steps { Micros }

// The runtime starts at most this many threads.
pub const max_workers = 256

pub type WorkerCount = Int where 1 <= it <= max_workers
pub type Worker = u8

// One step's turn on a worker. `step` is its number in the file, and the run begins at time 0. A
// cached step's span has no worker.
pub data Span { step: u32, worker: Worker?, succeeded: Bool, start: Micros, end: Micros }

// A span in a third of the space, if it's short and early enough. If it isn't, its kind is `long`,
// and `end` is its index in a list of whole spans.
data Brief { end: u32, length: u16, worker: Worker, kind: Kind }
type Kind = skipped | succeeded | failed | cached | long

// Each step's span, by its number in the file. A step has none until it has run.
pub type Ledger {
  briefs: List<Brief>,
  long: List<Span> = [],
  // The spans as `add` was given them.
  pub readonly added: ProofOnly<List<Span>> = proof_only([]),
}
  claim every brief in @briefs {
    if brief.kind is :long { brief.end < @long.size }
  }
  // It has every span that was added, and no others.
  claim every span in @added {
    span.step < @briefs.size and unpack(@briefs, @long, span.step) == span
  }
  claim every step in 0..@briefs.size {
    @briefs[step].kind is :skipped or any span in @added { span.step == step }
  }

inline fn unpack(briefs: [Brief], long: [Span], step: Int) -> Span? {
  Brief { end, length, worker, kind } = briefs[step]
  if kind is :long { return long[end] }
  if kind is :skipped { return none }
  Span {
    step: u32(step),
    worker: if kind is :cached { none } else { worker },
    succeeded: kind is not :failed,
    start: Int(end) - length,
    end,
  }
}

pub fn Ledger.new(steps: Size) -> Ledger {
  claim result.size() == steps and result.added == []
  claim every step in 0..steps { result.at(step) is none }

  Ledger { briefs: List.filled(steps, Brief { end: 0, length: 0, worker: 0, kind: :skipped }) }
}

pub inline fn Ledger.size(self) -> Size { @briefs.size }

pub inline fn Ledger.at(self, step: Int) -> Span? {
  claim every span in @added {
    if span.step == step { result == span }
  }

  claim if result is some(span) { span.step == step and @added.has(span) }

  unpack(@briefs, @long, step)
}

pub inline fn Ledger.prefetch(self, step: Int) { @briefs.prefetch(step) }

pub inline fn Ledger.add(edit self, span: Span) {
  // The span is kept exactly, it's its step's first, and no other step's changes.
  claim @at(span.step) == span and (old self).at(span.step) is none
  claim @size() == old @size() and @added == old @added + [span]
  claim every step in 0..@size() {
    if step != span.step { @at(step) == (old self).at(step) }
  }

  Span { step, worker, succeeded, start, end } = span
  if @briefs[step].kind is not :skipped { panic("a step ran twice") }
  is_brief = 0 <= start <= end <= u32.max_value() and end - start <= u16.max_value()
  if is_brief and worker is some(number) {
    kind: Kind = if succeeded { :succeeded } else { :failed }
    @briefs[step] = Brief { end: u32(end), length: u16(end - start), worker: number, kind }
  } else if is_brief and succeeded {
    @briefs[step] = Brief { end: u32(end), length: u16(end - start), worker: 0, kind: :cached }
  } else {
    @long.push(span)
    @briefs[step] = Brief { end: u32(@long.size - 1), length: 0, worker: 0, kind: :long }
  }

  @added = proof_only(@added + [span])
}

// `handovers` counts the times that a worker was given something to do.
pub data Trace { workers: WorkerCount, spans: Ledger, handovers: Int }
