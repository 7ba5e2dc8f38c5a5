// What the tests in command/ share. They run the real main on a simulated machine, and each file
// there has one subject. The machine's clock stands still while a step spins, so they pass
// --simulate, and leave real threads to the scripts in test/.
import server/scenarios { CommandResult, read_file }

pub fn with_tool(scene: fn()) {
  scenarios.run(main, autostart: false, files: [("build", "a 1ms\nb 2ms after a\n")], scene)
}

pub fn refused(message: Str) -> CommandResult {
  CommandResult { exit_code: 2, stderr: "critpath: {message}\n" }
}

const saved_reports = embed "command/reports/"

// A run that printed just the report in command/reports/NAME.txt. A test first expects the lines
// that it's about, and then this, so that no other line changes unnoticed.
pub fn saved_report(name: Str, exit_code: u8 = 0) -> CommandResult {
  (_, report) = saved_reports.first_where(((file, _)) => file == "{name}.txt")
    else panic("no report has that name")
  CommandResult { exit_code, stdout: report.utf8_lossy() }
}

// The part of the report that starts with `heading`, without its first line.
pub fn section(ran: CommandResult, heading: Str) -> Text {
  found = ran.stdout.split_text("\n\n").first_where(it => it.starts_with(heading))
    else panic("the report has no such part")
  (found.cut('\n').1 else "").trim_suffix("\n")
}

// The counts of the outcomes, from the end of the report's first line.
pub fn outcome_counts(ran: CommandResult) -> Text {
  ran.stdout.lines()[0].cut_text(": ").1 else panic("the first line has them")
}

// The first three columns of each line that `--out` saved.
pub fn outcomes_and_chains(out: Str) -> List<Text> {
  (read_file(out) else panic("it was saved")).lines()
    .map(line => line.split('\t').list()[..3].join(" "))
}
