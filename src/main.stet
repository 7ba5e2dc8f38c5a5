// critpath [OPTIONS] [FILE]
//
// Runs a graph of simulated build steps on threads, and explains where the workers were idle.
import cli
import cores
import io
import system
import ./chains
import ./outcomes { Outcomes }
import ./plan { Plan }
import ./simulation
import ./steps
import ./threads
import ./trace { WorkerCount }

const exit_step_failed: u8 = 1
const exit_refused: u8 = 2

type FuseLimit = Duration where it >= 0s, "can't be negative"

// Runs simulated build steps, longest chain first, and explains the idle time.
// Each line of FILE, or of standard input, is: NAME COST [fails] [after STEP...]
data Options {
  file: cli.File?,
  workers: WorkerCount?,   // how many steps may run at once (default: one for each core)
  fuse: FuseLimit = 50us,  // hand over tiny steps together, up to this total cost (0s: never)
  simulate: Bool,          // use a simulated clock in place of threads, and finish at once
}

Options is cli.Cli {
  file as "FILE", workers as "-j --workers N", fuse as "--fuse TIME"
}

fn report_error(exit_code: u8, message: Str) -> u8 {
  io.report(exit_code, "critpath: {system.unquoted_line(message)}")
}

fn main() -> u8 {
  options = cli.read<Options>("critpath") catch e { return cli.report(e) }
  file = io.reader_or_stdin(options.file?.path())
      .read_all(max_bytes: steps.max_file_bytes) catch e {
    return report_error(exit_refused, "{e}")
  }

  parsed = steps.parse(file) catch e { return report_error(exit_refused, e.message()) }
  measured = chains.measure(parsed) catch cycle {
    io.print_error("critpath: {cycle.message(parsed)}")
    return exit_refused
  }

  workers = options.workers else min(cores.count(), trace.max_workers)
  planned = Frozen.of(Plan.new(parsed, measured))
  traced = if options.simulate {
    simulation.run(planned, workers, options.fuse.micros())
  } else {
    threads.run(planned, workers, options.fuse.micros())
  }

  tally = Outcomes.check(parsed, traced).tally()
  Console.print("{tally.succeeded} succeeded, {tally.failed} failed, {tally.skipped} skipped")
  if tally.failed == 0 { 0 } else { exit_step_failed }
}
