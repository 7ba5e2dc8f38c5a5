// What --out saves, and the paths that it refuses. The scripts in test/ try links and streams.
import server/scenarios { CommandResult, read_file, run_command, write_file }
import /src/main { refused, saved_report, with_tool }

test "--out lists every step, and what it waited for" with scenarios {
  with_tool(() => {
    file = "a 2us\nb 3us fails\nc 1us after a b\nd 1us after c\ne 1us after a"
    expect run_command("--simulate -j 2 --out times", input: file).exit_code == 1
    expect read_file("times") == """
      step\toutcome\tchain_us\tworker\tstart_us\tend_us\twaited_for
      a\tsucceeded\t4\t2\t0\t2\t
      b\tfailed\t5\t1\t0\t3\t
      c\tskipped\t2\t\t\t\tb
      d\tskipped\t1\t\t\t\tc
      e\tsucceeded\t1\t2\t2\t3\ta

      """
  })
}

test "--out gives the step that made room for one that waited for a slot" with scenarios {
  with_tool(() => {
    file = "pool p 1\na 1us\nb 5us fails in p\nc 2us in p after a\nd 1us in p after b"
    expect run_command("--simulate -j 2 --out times", input: file).exit_code == 1
    expect read_file("times") == """
      step\toutcome\tchain_us\tworker\tstart_us\tend_us\twaited_for
      a\tsucceeded\t3\t2\t0\t1\t
      b\tfailed\t6\t1\t0\t5\t
      c\tsucceeded\t2\t1\t5\t7\tb
      d\tskipped\t1\t\t\t\tb

      """
  })
}

test "--out gives a cached step no worker, and the time when it became ready" with scenarios {
  with_tool(() => {
    file = "x 9s cached\na 2us after x\ny 9s cached after a\nb 3us after y"
    expect run_command("--simulate -j 2 --out times", input: file).exit_code == 0
    expect read_file("times") == """
      step\toutcome\tchain_us\tworker\tstart_us\tend_us\twaited_for
      x\tcached\t5\t\t0\t0\t
      a\tsucceeded\t5\t1\t0\t2\tx
      y\tcached\t3\t\t2\t2\ta
      b\tsucceeded\t3\t1\t2\t5\ty

      """
  })
}

test "--out gives fused steps their own outcomes and times" with scenarios {
  with_tool(() => {
    file = "a 4us\nb 4us after a\nc 4us after b\nd 1us fails after c\ne 1us after d\n"
      + "f 3us\ng 3us\nh 2us\ni 2us\n"
    ran = run_command("-j 2 --simulate --fuse 10us --out /dev/stdout", input: file)
    expect ran.stdout.contains("(5 handovers)")
    expect ran.stdout.contains("\nc\tsucceeded\t6\t2\t8\t12\tb\nd\tfailed\t2\t2\t12\t13\tc\n")
    expect ran == saved_report("out_fused_steps", exit_code: 1)
  })
}

test "--out /dev/stdout adds the times after the report" with scenarios {
  with_tool(() => {
    file = """
      pool link 1
      gen 1s
      hit 9s cached after gen
      app 3s in link after hit
      tool 2s fails in link after gen
      wrap 1s cached after tool
      ship 1s after app wrap
      """
    ran = run_command("-j 2 --simulate --out /dev/stdout", input: file)
    report = run_command("-j 2 --simulate", input: file).stdout
    expect ran.stdout.starts_with("{report}step\toutcome\t")
    expect ran == saved_report("out_after_report", exit_code: 1)
  })
}

test "--out can't replace the steps, and a failure to save it is reported" with scenarios {
  with_tool(() => {
    expect run_command("--simulate build --out ./build")
      == refused("--out would overwrite the steps")
    expect run_command("--simulate build --out missing/times").exit_code == 3
  })
}

test "an --out that names the steps is refused before any of them runs" with scenarios {
  with_tool(() => {
    write_file("build", "a 60s\n")
    expect run_command("build --out ./build") == refused("--out would overwrite the steps")
    expect read_file("build") == "a 60s\n"
  })
}

test "a mistyped --out is found before any step runs" with scenarios {
  with_tool(() => {
    write_file("results/keep.txt", "keep\n")
    expect run_command("--simulate -j 1 --out nodir/times.tsv", input: "a 60s\n") == CommandResult {
      exit_code: 3,
      stderr: "critpath: \"nodir/times.tsv\": no such file or folder\n",
    }

    expect run_command("--simulate -j 1 --out results", input: "a 60s\n")
      == CommandResult { exit_code: 3, stderr: "critpath: \"results\": it's a folder\n" }
    expect read_file("results/keep.txt") == "keep\n"
  })
}
