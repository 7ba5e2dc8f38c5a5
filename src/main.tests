// These tests run the real main on a simulated machine. Its clock stands still while a step spins,
// so they pass --simulate, and leave real threads to the scripts in test/.
import server/scenarios { CommandResult, run_command }

fn with_tool(scene: fn()) {
  scenarios.run(main, autostart: false, files: [("build", "a 1ms\nb 2ms after a\n")], scene)
}

fn refused(message: Str) -> CommandResult {
  CommandResult { exit_code: 2, stderr: "critpath: {message}\n" }
}

test "steps come from a file or from standard input" with scenarios {
  with_tool(() => {
    expect run_command("--simulate build")
      == CommandResult { stdout: "2 succeeded, 0 failed, 0 skipped\n" }
    expect run_command("--simulate", input: "a 1ms")
      == CommandResult { stdout: "1 succeeded, 0 failed, 0 skipped\n" }
  })
}

test "input that can't be used is refused" with scenarios {
  with_tool(() => {
    expect run_command("x") == refused("\"x\": no such file or folder")
    expect run_command("", input: "a 1ms after b") == refused("line 1: no step is named 'b'")
    expect run_command("", input: "a 1ms after b\nb 1ms after a")
      == refused("the steps have a cycle, so nothing was run:\n  a needs b\n  b needs a")
  })
}

test "a step that fails makes the exit code 1" with scenarios {
  with_tool(() => {
    expect run_command("--simulate", input: "a 1ms fails").exit_code == 1
  })
}

test "there are from 1 to 256 workers" with scenarios {
  with_tool(() => {
    expect run_command("--simulate build -j {each(0, 257)}").exit_code == 2
    expect run_command("--simulate build -j 256").exit_code == 0
  })
}

test "the fuse limit can't be negative" with scenarios {
  with_tool(() => {
    expect run_command("--simulate build --fuse=-1us").exit_code == 2
  })
}
