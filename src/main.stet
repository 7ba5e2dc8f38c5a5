// critpath [FILE]
//
// Runs a graph of simulated build steps on threads, and explains where the workers were idle.
import cli
import io
import system
import ./chains
import ./steps

const exit_refused: u8 = 2

// Runs simulated build steps, longest chain first, and explains the idle time.
// Each line of FILE, or of standard input, is: NAME COST [fails] [after STEP...]
data Options { file: cli.File? }

Options is cli.Cli { file as "FILE" }

fn report_error(exit_code: u8, message: Str) -> u8 {
  io.report(exit_code, "critpath: {system.unquoted_line(message)}")
}

fn main() -> u8 {
  options = cli.read<Options>("critpath") catch e { return cli.report(e) }
  file = io.reader_or_stdin(options.file?.path())
      .read_all(max_bytes: steps.max_file_bytes) catch e {
    return report_error(exit_refused, "{e}")
  }

  parsed = steps.parse(file) catch e { return report_error(exit_refused, e.message()) }
  measured = chains.measure(parsed) catch cycle {
    io.print_error("critpath: {cycle.message(parsed)}")
    return exit_refused
  }

  Console.print("the longest chain takes {measured.remaining.max() else 0}us")
  0
}
