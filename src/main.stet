// critpath [OPTIONS] [FILE]
//
// Runs a graph of simulated build steps on threads, and explains where the workers were idle.
import cli
import cores
import io
import system
import ./analysis { Findings, Run }
import ./chains { Chains }
import ./forecast { Estimate, PoolEstimate }
import ./input
import ./listing
import ./out_file
import ./plan { Plan }
import ./report
import ./steps { Loader, Steps }
import ./threads
import ./trace { WorkerCount }

const exit_step_failed: u8 = 1
const exit_refused: u8 = 2
const exit_output_lost: u8 = 3

type FuseLimit = Duration where it >= 0s, "can't be negative"

// Runs simulated build steps, longest chain first, and explains the idle time.
// Each line of FILE, or of standard input, is a step or a pool of slots:
//   NAME COST [fails|cached] [in POOL] [after STEP...]
//   pool NAME SLOTS
data Options {
  file: cli.File?,
  workers: WorkerCount?,   // how many steps may run at once (default: one for each core)
  fuse: FuseLimit = 50us,  // hand over tiny steps together, up to this total cost (0s: never)
  simulate: Bool,          // use a simulated clock in place of threads, and finish at once
  out: cli.File?,          // also save every step's times here, as tab-separated values
}

Options is cli.Cli {
  file as "FILE", workers as "-j --workers N", fuse as "--fuse TIME", out as "-o --out FILE"
}

fn report_error(exit_code: u8, message: Str) -> u8 {
  io.report(exit_code, "critpath: {system.unquoted_line(message)}")
}

fn run_steps(
  options: Options,
  workers: WorkerCount,
  parsed: Steps,
  take planned: Plan,
) -> (Findings, List<Estimate>, List<PoolEstimate>) {
  fuse_limit = options.fuse.micros()
  ran: Run = if options.simulate {
    analysis.simulate(planned, workers, fuse_limit)
  } else {
    :on_threads(threads.run(planned, workers, fuse_limit))
  }

  planned.drop_steps()
  analysis.analyze(parsed, planned, workers, fuse_limit, ran)
}

// Runs the steps, prints the report, and returns the exit code.
fn run(options: Options, parsed: Steps, take measured: Chains) -> u8 {
  claim before run_steps(_, _, _, _) {
    options.out is none or out_file.check_destination returned _
  }

  claim before io.save_or_print(path, _) {
    if path is some(file) { last out_file.holds_report(file) returned false }
  }

  if options.out is some(out) { out_file.check_destination(out.path()) }
  workers = options.workers else min(cores.count(), trace.max_workers)
  planned = Plan.new(parsed, measured)
  if options.out is none { measured.drop_remaining() }
  (findings, estimates, pool_estimates) = run_steps(options, workers, parsed, planned)
  Findings { outcomes, tally, usage, worst, rows } = findings
  who = if options.simulate {
    workers.with_noun("simulated worker", "simulated workers")
  } else {
    workers.with_noun("thread", "threads")
  }

  var summary = report.summary(parsed, outcomes, tally, usage.elapsed, who)
  if not options.simulate { summary.add(report.crowding_note(workers, cores.count())) }
  var sections: List<Text> = [summary]
  if usage.elapsed > 0 {
    sections.push(report.timeline(rows, usage.elapsed, worst))
    sections.push(report.idle_stretches(parsed, outcomes, usage, worst, workers))
    sections.push(report.time_spent(parsed, usage, outcomes.trace))
  }

  if usage.working > 0 {
    path = measured.critical_path.map(step => (step, parsed.costs.at(step)))
    sections.push(report.scaling(parsed, path, estimates, usage.working))
  }

  if not pool_estimates.is_empty() {
    sections.push(report.pools(parsed, outcomes, pool_estimates))
  }

  io.with_stdout(add => add(sections.join("\n")))
  if options.out is some(out) {
    destination = out_file.destination(out.path())
    io.save_or_print(destination, add => listing.write(parsed, measured, outcomes, add))
  }

  if tally.failed == 0 { 0 } else { exit_step_failed }
}

fn read_input(options: Options) -> Loader {
  // Standard input may be a file even if `open_stdin` won't open it, as when it's been partly read.
  source: Path = options.file?.path() else "/dev/stdin"
  if options.out is some(out) { out_file.check_spares_steps(out.path(), source) }

  if options.file is some(named) { return input.read_file(io.open(named.path())) }
  redirected = io.open_stdin() else return input.read_stream(io.stdin())
  input.read_file(redirected)
}

fn main() -> u8 {
  options = cli.read<Options>("critpath") catch e { return cli.report(e) }
  loader = read_input(options) catch e { return report_error(exit_refused, "{e}") }
  parsed = loader.finish() catch e { return report_error(exit_refused, e.message()) }
  measured = chains.measure(parsed) catch cycle {
    io.print_error("critpath: {cycle.message(parsed)}")
    return exit_refused
  }

  run(options, parsed, measured) catch e { report_error(exit_output_lost, "{e}") }
}
