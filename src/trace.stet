// What happened in a run, whether on threads or on a simulated clock.
import ./steps { Micros }

// The runtime starts at most this many threads.
pub const max_workers = 256

pub type WorkerCount = Int where 1 <= it <= max_workers
pub type Worker = u8

// One step's turn on a worker. `step` is its number in the file, and the run begins at time 0.
pub data Span { step: u32, worker: Worker, succeeded: Bool, start: Micros, end: Micros }

// `spans` has each worker's spans in the order that it ran them. A skipped step has none.
// `handovers` counts the times that a worker was given something to do.
pub data Trace { workers: WorkerCount, spans: List<Span>, handovers: Int }
