// The options, and which input is read and which is refused.
import server/scenarios { run_command, write_file }
import /src/main { refused, saved_report, section, with_tool }

test "--help gives the forms of a line" with scenarios {
  with_tool(() => {
    expect run_command("--help").stdout
      .contains("\nNAME COST [fails|cached] [in POOL] [after STEP...]\npool NAME SLOTS\n")
  })
}

test "there are from 1 to 256 workers" with scenarios {
  with_tool(() => {
    expect run_command("--simulate build -j {each(0, 257)}").exit_code == 2
    expect run_command("--simulate build -j 256").exit_code == 0
  })
}

test "the fuse limit can't be negative" with scenarios {
  with_tool(() => {
    expect run_command("--simulate build --fuse=-1us").exit_code == 2
  })
}

test "a file may have a byte-order mark, CR LF, tabs, comments and a # in a name" with scenarios {
  with_tool(() => {
    file = "\u{feff}# nightly\r\nall\t0s after lib#1 app app\r\n\r\n"
      + "app 1.5s after lib#1 # the slow one\r\nlib#1 0.25s\r\ndocs 500ms"
    write_file("ci/nightly.steps", file)
    ran = run_command("ci/nightly.steps -j 2 --simulate")
    expect section(ran, "The longest chain") == "  250ms  lib#1\n   1.5s  app\n     0s  all"
    expect ran == saved_report("file_with_odd_lines")
  })
}

test "input that can't be used is refused" with scenarios {
  with_tool(() => {
    expect run_command("x") == refused("\"x\": no such file or folder")
    expect run_command("", input: "a 1ms after b") == refused("line 1: no step is named 'b'")
    expect run_command("", input: "a 1ms after b\nb 1ms after a")
      == refused("the steps have a cycle, so nothing was run:\n  a needs b\n  b needs a")
  })
}

test "a cycle through a cached step is refused before any step runs" with scenarios {
  with_tool(() => {
    file =
      "ship 1s after app\napp 2s after lib\nlib 1s cached after gen\ngen 60s after app\ndocs 60s\n"
    cycle = "  app needs lib\n  lib needs gen\n  gen needs app"
    expect run_command("-j 2", input: file)
      == refused("the steps have a cycle, so nothing was run:\n{cycle}")
  })
}

test "a step that's defined twice is shown before an earlier unknown prerequisite" with scenarios {
  with_tool(() => {
    expect run_command("-j 2", input: "a 60s after missing\n# b is next\nb 1s\n\nb 2s\n")
      == refused("line 5: 'b' is already defined on line 3")
  })
}

test "steps whose lines end in CR alone don't vanish into a comment" with scenarios {
  with_tool(() => {
    expect run_command("-j 2 --simulate", input: "# build\ra 1s\rb 1s after a\r")
      == refused("line 1: a comment goes on after a CR, but only LF or CR LF ends a line")
  })
}

test "a mistake about a pool is refused with its line" with scenarios {
  with_tool(() => {
    expect run_command(
      "-j 2 --simulate",
      input: "pool link 2\na 1s in link\nb 1s in linker after a\n",
    ) == refused("line 3: no pool is named 'linker'")
    expect run_command("-j 2 --simulate", input: "pool link 2\na 1s in link\n\npool link 2\n")
      == refused("line 4: the pool 'link' is already declared on line 1")
    expect run_command("-j 2 --simulate", input: "a 1s\npool link 0\n")
      == refused("line 2: expected pool NAME SLOTS, with a whole number of slots from 1 to 256")
  })
}

test "a step that both fails and is cached is refused with its line" with scenarios {
  with_tool(() => {
    expect run_command("-j 2 --simulate", input: "a 1s cached\nb 1s fails cached after a\n")
      == refused("line 2: a step can't be marked both 'fails' and 'cached'")
    expect run_command("-j 2", input: "a 1s cached\nb 1s cached after a\nc 1s cached fails\n")
      == refused("line 3: a step can't be marked both 'fails' and 'cached'")
  })
}
