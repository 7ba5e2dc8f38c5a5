// These tests run the real main on a simulated machine. Its clock stands still while a step spins,
// so they pass --simulate, and leave real threads to the scripts in test/.
import server/scenarios { CommandResult, read_file, run_command, write_file }
import ./helpers { FewWorkers }
import ./model { Sketches }

fn with_tool(scene: fn()) {
  scenarios.run(main, autostart: false, files: [("build", "a 1ms\nb 2ms after a\n")], scene)
}

fn refused(message: Str) -> CommandResult {
  CommandResult { exit_code: 2, stderr: "critpath: {message}\n" }
}

test "the report explains each idle stretch" with scenarios {
  with_tool(() => {
    file = "setup 16ms\nslow 32ms after setup\nquick 16ms after setup\nlink 16ms after slow quick"
    expect run_command("--simulate -j 2", input: file) == CommandResult {
      stdout: """
        4 steps on 2 simulated workers took 64ms: 4 succeeded, 0 failed, 0 skipped

        Timeline    0s{" ".repeat(58)}64ms
        worker 1    {"█".repeat(64)}
        worker 2    {"·".repeat(16)}{"█".repeat(16)}{"·".repeat(32)}
        stretch     {"A".repeat(16)}{" ".repeat(16)}{"B".repeat(32)}
                    █ busy  ▓ mostly busy  ░ mostly idle  · idle

        Idle stretches, when too few steps were ready
        A  At 0s, for 16ms: 1.0 of 2 workers idle, until setup released 2 steps. They waited for:
            16ms  setup
        B  At 32ms, for 32ms: 1.0 of 2 workers idle, until the run ended. They waited for:
            16ms  slow
            16ms  link

        Where the workers' time went
          80ms  62.5%  doing the steps' work
          48ms  37.5%  idle, with no step ready
            0s   0.0%  idle, with a ready step not yet handed over (4 handovers)
            0s   0.0%  in steps that overran, as when a thread has to wait for a core

        The longest chain is 64ms of the 80ms of work, which limits the speedup to 1.25x
          16ms  setup
          32ms  slow
          16ms  link

        With a core for each worker, and if handovers took no time
          workers  time  speedup    busy
                1  80ms    1.00x  100.0%
                2  64ms    1.25x   62.5%
                4  64ms    1.25x   31.3%
                8  64ms    1.25x   15.6%

        """,
    }
  })
}

test "idle time isn't blamed on a step that only released steps with no work" with scenarios {
  with_tool(() => {
    file = """
      docs 100ms
      html 0s after docs
      man 0s after docs
      pdf 0s after docs
      gen 100ms
      a 50ms after gen
      b 50ms after gen
      c 50ms after gen
      """
    printed = run_command("--simulate -j 3", input: file).stdout
    expect printed.contains("until gen released 3 steps. They waited for:\n    100ms  gen\n")
  })
}

// What the report says of the stretches in a simulated run.
fn stretches_printed(file: Str, workers: Int) -> Text {
  printed = run_command("--simulate -j {workers}", input: file).stdout
  (_, rest) = printed.cut_text("Idle stretches, when too few steps were ready\n")
  (rest else panic("some worker was idle")).cut_text("\nWhere the workers' time went").0
}

// Returns `count` steps that each cost this much, and come after `gate`.
fn fan(gate: Str, count: Size, cost: Str) -> Text {
  List.filled_by(count, step => "{gate}{step} {cost} after {gate}\n").join("")
}

fn docs_and_gen(cost_after_docs: Str) -> Text {
  "docs 900ms\ngen 1s\n" + fan("docs", 3, cost_after_docs) + fan("gen", 4, "500ms")
}

test "idle time isn't blamed on a step that released only a moment's work" with scenarios {
  with_tool(() => {
    expect stretches_printed(docs_and_gen(each("0s", "10us", "9ms")), 4) == """
      A  At 0s, for 1s: 2.1 of 4 workers idle, until gen released 4 steps. They waited for:
          1s  gen

      """
  })
}

test "a gap of more than 1% ends a stretch" with scenarios {
  with_tool(() => {
    expect stretches_printed(docs_and_gen("9001us"), 4) == """
      A  At 0s, for 900ms: 2.0 of 4 workers idle, until docs released 3 steps. They waited for:
          900ms  docs
      B  At 909ms, for 91ms: 3.0 of 4 workers idle, until gen released 4 steps. They waited for:
          91ms  gen

      """
  })
}

test "the gaps that are already in a stretch count toward its 1%" with scenarios {
  with_tool(() => {
    file = "docs 600ms\nlint 800ms\ngen 1s\n"
      + fan("docs", 2, "5ms")
      + fan("lint", 3, "5ms")
      + fan("gen", 4, "500ms")
    expect stretches_printed(file, 4) == """
      A  At 0s, for 800ms: 1.2 of 4 workers idle, until lint released 3 steps. They waited for:
          800ms  lint
      B  At 805ms, for 195ms: 3.0 of 4 workers idle, until gen released 4 steps. They waited for:
          195ms  gen

      """
  })
}

test "the chain that's blamed goes back to the start of a joined stretch" with scenarios {
  with_tool(() => {
    file = """
      gen 1s
      a 2ms after gen
      b 1ms after gen
      link 2s after a b
      c 4ms after link
      d 3ms after link
      pack 500ms after c d
      """
    expect stretches_printed(file, 2) == """
      A  At 0s, for 3.51s: 1.0 of 2 workers idle, until the run ended. They waited for:
             1s  gen
            2ms  a
             2s  link
            4ms  c
          500ms  pack

      """
  })
}

test "stretches are joined before the worst eight are chosen and the rest counted" with scenarios {
  with_tool(() => {
    // Each of ten stretches has two halves, with a gap of 1ms between them.
    var file = "a0 1s\nb0 1s\n"
    for n in 1..=20 {
      cost = if n % 2 == 1 { "1ms" } else { "1s" }
      file.add("gate{n} {100 + n}ms after a{n - 1} b{n - 1}\n")
      file.add("a{n} {cost} after gate{n}\nb{n} {cost} after gate{n}\n")
    }

    lines = stretches_printed(file, 2).lines().map(line => copy line)
    expect lines[0].starts_with("A  At 3.41s, for 212ms: 1.0 of 2 workers idle, until gate6 ")
    expect lines.last() == "And 2 smaller stretches, with 410ms of idle time in all"
  })
}

test "the largest pool can be forecast with one more slot" with scenarios {
  with_tool(() => {
    file = "pool p 256\n" + List.filled_by(257, step => "s{step} 1s in p\n").join("")
    printed = run_command("--simulate -j 256", input: file).stdout
    expect printed.ends_with("\n  p       256        1s             2s        2s\n")
  })
}

test "a run that takes no time has only a summary" with scenarios {
  with_tool(() => {
    expect run_command("--simulate -j 1").stdout
      == "0 steps on 1 simulated worker took 0s: 0 succeeded, 0 failed, 0 skipped\n"
    expect run_command("--simulate -j 1", input: "all 0s").stdout
      == "1 step on 1 simulated worker took 0s: 1 succeeded, 0 failed, 0 skipped\n"
  })
}

test "any graph is reported, and the exit code says whether a step failed" (
  sketches: Sketches,
  workers: FewWorkers,
) with scenarios {
  build = model.acyclic_build(sketches)
  skipped = List.filled_by(sketches.size, step => build.is_skipped(step)).count(it => it)
  with_tool(() => {
    ran = run_command("--simulate -j {workers}", input: build.file())
    expect ran.exit_code == Int(build.steps.any(step => step.will_fail)) and ran.stderr == ""
    expect ran.stdout.lines()[0].ends_with(", {skipped} skipped")
  })
}

test "input that can't be used is refused" with scenarios {
  with_tool(() => {
    expect run_command("x") == refused("\"x\": no such file or folder")
    expect run_command("", input: "a 1ms after b") == refused("line 1: no step is named 'b'")
    expect run_command("", input: "a 1ms after b\nb 1ms after a")
      == refused("the steps have a cycle, so nothing was run:\n  a needs b\n  b needs a")
  })
}

test "steps whose lines end in CR alone don't vanish into a comment" with scenarios {
  with_tool(() => {
    expect run_command("-j 2 --simulate", input: "# build\ra 1s\rb 1s after a\r")
      == refused("line 1: a comment goes on after a CR, but only LF or CR LF ends a line")
  })
}

test "the costliest graph can be reported on the most workers" with scenarios {
  with_tool(() => {
    ran = run_command("--simulate -j 256", input: "a 500y")
    expect ran.exit_code == 0
    expect ran.stdout.lines().has("  {255 * 500 * 365 * 24}h0m0s  99.6%  idle, with no step ready")
  })
}

test "there are from 1 to 256 workers" with scenarios {
  with_tool(() => {
    expect run_command("--simulate build -j {each(0, 257)}").exit_code == 2
    expect run_command("--simulate build -j 256").exit_code == 0
  })
}

test "the fuse limit can't be negative" with scenarios {
  with_tool(() => {
    expect run_command("--simulate build --fuse=-1us").exit_code == 2
  })
}

test "--out lists every step, and what it waited for" with scenarios {
  with_tool(() => {
    file = "a 2us\nb 3us fails\nc 1us after a b\nd 1us after c\ne 1us after a"
    expect run_command("--simulate -j 2 --out times", input: file).exit_code == 1
    expect read_file("times") == """
      step\toutcome\tchain_us\tworker\tstart_us\tend_us\twaited_for
      a\tsucceeded\t4\t2\t0\t2\t
      b\tfailed\t5\t1\t0\t3\t
      c\tskipped\t2\t\t\t\tb
      d\tskipped\t1\t\t\t\tc
      e\tsucceeded\t1\t2\t2\t3\ta

      """
  })
}

test "--out gives the step that made room for one that waited for a slot" with scenarios {
  with_tool(() => {
    file = "pool p 1\na 1us\nb 5us fails in p\nc 2us in p after a\nd 1us in p after b"
    expect run_command("--simulate -j 2 --out times", input: file).exit_code == 1
    expect read_file("times") == """
      step\toutcome\tchain_us\tworker\tstart_us\tend_us\twaited_for
      a\tsucceeded\t3\t2\t0\t1\t
      b\tfailed\t6\t1\t0\t5\t
      c\tsucceeded\t2\t1\t5\t7\tb
      d\tskipped\t1\t\t\t\tb

      """
  })
}

test "--out can't replace the steps, and a failure to save it is reported" with scenarios {
  with_tool(() => {
    expect run_command("--simulate build --out ./build")
      == refused("--out would overwrite the steps")
    expect run_command("--simulate build --out missing/times").exit_code == 3
  })
}

test "a mistyped --out is found before any step runs" with scenarios {
  with_tool(() => {
    write_file("results/keep.txt", "keep\n")
    expect run_command("--simulate -j 1 --out nodir/times.tsv", input: "a 60s\n") == CommandResult {
      exit_code: 3,
      stderr: "critpath: \"nodir/times.tsv\": no such file or folder\n",
    }

    expect run_command("--simulate -j 1 --out results", input: "a 60s\n")
      == CommandResult { exit_code: 3, stderr: "critpath: \"results\": it's a folder\n" }
    expect read_file("results/keep.txt") == "keep\n"
  })
}
