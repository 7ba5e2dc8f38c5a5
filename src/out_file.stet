// Decides whether the path that `--out` names may be written, and where the times then go.
//
// If several things are wrong, the first of these is the one that's reported:
// 1. The path is the steps' own file. `check_spares_steps` asks before they're read.
// 2. The steps have a mistake or a cycle, which main finds as it reads them.
// 3. The path is a folder or the report's file, or its folder is missing. `check_destination` asks
//    before any step runs.
// 4. The path has become the report's file during the run. `destination` asks again, after the
//    report has been printed.
import error
import file_details
import io
import unix { FileInfo }

// Whether saving to `out` would replace the file at `other`. Writing to a pipe, a terminal or
// another device replaces nothing, so those don't count.
fn would_replace(out: Path, other: Path) -> Bool {
  io.stat(out)?.kind == :file and io.is_same_file(other, out)
}

fn holds_report(out: Path) -> Bool { would_replace(out, "/dev/stdout") }

// Whether `out` is an open stream's name, like /dev/stdout or /dev/fd/3, or a link straight to one.
// Those names are links themselves. The limits don't let us read a link beyond the first.
fn is_stream(out: Path) -> Bool {
  // Only the link that stands for a descriptor is denied, and any other file is invalid.
  target = file_details.link_target(out) catch e { return e.reason is :denied }
  match target.split('/').filter(name => name != "" and name != ".") {
    [.., "dev", "stdout" | "stderr"] => true
    [.., "fd", number] => number.to_u64() is not none
    else => false
  }
}

// Fails if `out` is the file that the steps come from.
pub fn check_spares_steps(out: Path, source: Path) {
  // A path that can't lead anywhere is reported later, by the code that tries to use it.
  holds_steps = would_replace(out, source) catch io.Error { reason: :invalid, .. } { false }
  if holds_steps { fail error.other("--out would overwrite the steps") }
}

// Fails if `out` is a folder or the report's file, or its folder isn't there.
pub fn check_destination(out: Path) {
  claim never uses files except [files.read]

  if io.stat(out) is some(found) {
    if found.kind is :folder { fail io.error(out, :is_folder) }
    _ = destination(out)
    return
  }

  // A link to a new file is saved where it leads.
  file = file_details.resolve_link(out) catch io.Error { reason: :denied, .. } {
    fail error.other("{out} is a link that can't be followed. Check the folder that it leads to")
  }

  if file.display().ends_with("/") { fail io.error(out, :missing) }

  // The limits cover only the file, so this is the way to ask about its folder.
  if FileInfo.open_parent(file, :read) is :failed(reason) and reason is :missing | :not_folder {
    fail io.error(out, reason)
  }
}

// Returns where to save the times, or none if they're to be printed after the report.
pub fn destination(out: Path) -> Path? {
  if not holds_report(out) { return out }
  if not is_stream(out) { fail error.other("--out would overwrite the report") }
  none
}
