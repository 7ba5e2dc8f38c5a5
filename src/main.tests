// These tests run the real main on a simulated machine.
import server/scenarios { CommandResult, run_command }

fn with_tool(scene: fn()) {
  scenarios.run(main, autostart: false, files: [("build", "a 1ms\nb 2ms after a\n")], scene)
}

fn refused(message: Str) -> CommandResult {
  CommandResult { exit_code: 2, stderr: "critpath: {message}\n" }
}

test "steps come from a file or from standard input" with scenarios {
  with_tool(() => {
    expect run_command("build") == CommandResult { stdout: "the longest chain takes 3000us\n" }
    expect run_command("", input: "a 1ms")
      == CommandResult { stdout: "the longest chain takes 1000us\n" }
  })
}

test "input that can't be used is refused" with scenarios {
  with_tool(() => {
    expect run_command("x") == refused("\"x\": no such file or folder")
    expect run_command("", input: "a 1ms after b") == refused("line 1: no step is named 'b'")
    expect run_command("", input: "a 1ms after b\nb 1ms after a")
      == refused("the steps have a cycle, so nothing was run:\n  a needs b\n  b needs a")
  })
}
