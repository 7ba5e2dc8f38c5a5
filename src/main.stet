// critpath [OPTIONS] [FILE]
//
// Runs a graph of simulated build steps on threads, and explains where the workers were idle.
import cli
import cores
import io
import system
import ./analysis { Findings, Forecasts, Recording }
import ./chains { Chains }
import ./input
import ./listing
import ./out_file
import ./plan { Plan }
import ./report { Machine }
import ./steps { Loader, Steps }
import ./threads
import ./trace { WorkerCount }

const exit_step_failed: u8 = 1
const exit_refused: u8 = 2
const exit_output_lost: u8 = 3

type FuseLimit = Duration where it >= 0s, "can't be negative"

// Runs simulated build steps, longest chain first, and explains the idle time.
// Each line of FILE, or of standard input, is a step or a pool of slots:
//   NAME COST [fails|cached] [in POOL] [after STEP...]
//   pool NAME SLOTS
data Options {
  file: cli.File?,
  workers: WorkerCount?,   // how many steps may run at once (default: one for each core)
  fuse: FuseLimit = 50us,  // hand over tiny steps together, up to this total cost (0s: never)
  simulate: Bool,          // use a simulated clock in place of threads, and finish at once
  out: cli.File?,          // also save every step's times here, as tab-separated values
}

Options is cli.Cli {
  file as "FILE", workers as "-j --workers N", fuse as "--fuse TIME", out as "-o --out FILE"
}

fn report_error(exit_code: u8, message: Str) -> u8 {
  io.report(exit_code, "critpath: {system.unquoted_line(message)}")
}

fn run_steps(
  options: Options,
  workers: WorkerCount,
  parsed: Steps,
  take planned: Plan,
) -> (Findings, Forecasts) {
  fuse_limit = options.fuse.micros()
  recording: Recording = if options.simulate {
    analysis.simulate(planned, workers, fuse_limit)
  } else {
    :on_threads(threads.run(planned, workers, fuse_limit))
  }

  planned.drop_steps()
  analysis.analyze(parsed, planned, workers, fuse_limit, recording)
}

// Runs the steps, prints the report, and returns the exit code.
fn run(options: Options, parsed: Steps, take measured: Chains) -> u8 {
  claim before run_steps(_, _, _, _) {
    options.out is none or out_file.check_destination returned _
  }

  claim before io.save_or_print(path, _) {
    if path is some(file) { last out_file.holds_report(file) returned false }
  }

  if options.out is some(out) { out_file.check_destination(out.path()) }
  workers = options.workers else min(cores.count(), trace.max_workers)
  planned = Plan.new(parsed, measured)
  if options.out is none { measured.drop_remaining() }
  (findings, forecasts) = run_steps(options, workers, parsed, planned)

  machine: Machine = if options.simulate { :simulated } else { :real(cores.count()) }
  text = report.whole(parsed, measured.critical_path, findings, forecasts, machine)
  io.with_stdout(add => add(text))
  if options.out is some(out) {
    destination = out_file.destination(out.path())
    io.save_or_print(destination, add => listing.write(parsed, measured, findings.outcomes, add))
  }

  if findings.tally.failed == 0 { 0 } else { exit_step_failed }
}

fn read_input(options: Options) -> Loader {
  // Standard input may be a file even if `open_stdin` won't open it, as when it's been partly read.
  source: Path = options.file?.path() else "/dev/stdin"
  if options.out is some(out) { out_file.check_spares_steps(out.path(), source) }

  if options.file is some(named) { return input.read_file(io.open(named.path())) }
  redirected = io.open_stdin() else return input.read_stream(io.stdin())
  input.read_file(redirected)
}

fn main() -> u8 {
  options = cli.read<Options>("critpath") catch e { return cli.report(e) }
  loader = read_input(options) catch e { return report_error(exit_refused, "{e}") }
  parsed = loader.finish() catch e { return report_error(exit_refused, e.message()) }
  measured = chains.measure(parsed) catch cycle {
    io.print_error("critpath: {cycle.message(parsed)}")
    return exit_refused
  }

  run(options, parsed, measured) catch e { report_error(exit_output_lost, "{e}") }
}
