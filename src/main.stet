// critpath [OPTIONS] [FILE]
//
// Runs a graph of simulated build steps on threads, and explains where the workers were idle.
import cli
import cores
import error
import io
import system
import ./chains { Chains }
import ./forecast
import ./idle
import ./input
import ./listing
import ./outcomes { Outcomes }
import ./plan { Plan }
import ./report
import ./simulation
import ./steps { Loader, Steps }
import ./threads
import ./trace { WorkerCount }

const exit_step_failed: u8 = 1
const exit_refused: u8 = 2
const exit_output_lost: u8 = 3

type FuseLimit = Duration where it >= 0s, "can't be negative"

// Runs simulated build steps, longest chain first, and explains the idle time.
// Each line of FILE, or of standard input, is: NAME COST [fails] [after STEP...]
data Options {
  file: cli.File?,
  workers: WorkerCount?,   // how many steps may run at once (default: one for each core)
  fuse: FuseLimit = 50us,  // hand over tiny steps together, up to this total cost (0s: never)
  simulate: Bool,          // use a simulated clock in place of threads, and finish at once
  out: cli.File?,          // also save every step's times here, as tab-separated values
}

Options is cli.Cli {
  file as "FILE", workers as "-j --workers N", fuse as "--fuse TIME", out as "-o --out FILE"
}

fn report_error(exit_code: u8, message: Str) -> u8 {
  io.report(exit_code, "critpath: {system.unquoted_line(message)}")
}

// Runs the steps, prints the report, and returns the exit code.
fn run(options: Options, parsed: Steps, measured: Chains) -> u8 {
  workers = options.workers else min(cores.count(), trace.max_workers)
  planned = Plan.new(parsed, measured)
  (traced, who) = if options.simulate {
    (
      simulation.run(planned, workers, options.fuse.micros()),
      workers.with_noun("simulated worker", "simulated workers"),
    )
  } else {
    (
      threads.run(planned, workers, options.fuse.micros()).into_trace(),
      workers.with_noun("thread", "threads"),
    )
  }

  checked = Outcomes.check(parsed, traced)
  usage = idle.measure(parsed, checked, traced)
  var summary = report.summary(parsed, checked, usage.elapsed, who)
  if not options.simulate { summary.add(report.crowding_note(workers, cores.count())) }
  var sections: List<Text> = [summary]
  if usage.elapsed > 0 {
    worst = report.worst_stretches(checked, usage)
    sections.push(report.timeline(traced, usage.elapsed, worst))
    sections.push(report.idle_stretches(parsed, checked, usage, worst, workers))
    sections.push(report.time_spent(usage, traced))
  }

  if usage.working > 0 {
    path = forecast.critical_path(parsed, measured, checked)
    estimates = forecast.estimates(planned, workers, options.fuse.micros())
    sections.push(report.scaling(parsed, path, estimates, usage.working))
  }

  io.with_stdout(add => add(sections.join("\n")))
  if options.out is some(out) {
    io.save_or_print(out.path(), add => listing.write(parsed, measured, checked, add))
  }

  if checked.tally().failed == 0 { 0 } else { exit_step_failed }
}

fn refuse_to_overwrite(source: io.Stat?, out: cli.File?) {
  if out is some(named)
      and io.stat(named.path()) is some(output)
      and source?.is_same_file(output) == true {
    fail error.other("--out would overwrite the steps")
  }
}

fn read_input(options: Options) -> Loader {
  if options.file is some(named) {
    refuse_to_overwrite(io.stat(named.path()), options.out)
    return input.read_file(io.open(named.path()))
  }

  redirected = io.open_stdin() else return input.read_stream(io.stdin())
  refuse_to_overwrite(redirected.stat(), options.out)
  input.read_file(redirected)
}

fn main() -> u8 {
  options = cli.read<Options>("critpath") catch e { return cli.report(e) }
  loader = read_input(options) catch e { return report_error(exit_refused, "{e}") }
  parsed = loader.finish() catch e { return report_error(exit_refused, e.message()) }
  measured = chains.measure(parsed) catch cycle {
    io.print_error("critpath: {cycle.message(parsed)}")
    return exit_refused
  }

  run(options, parsed, measured) catch e { report_error(exit_output_lost, "{e}") }
}
