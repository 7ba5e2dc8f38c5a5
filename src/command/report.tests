// The report as a whole, and the exit code.
import server/scenarios { run_command }
import /src/helpers { FewWorkers }
import /src/main { saved_report, section, with_tool }
import /src/model { Sketches }

test "the report explains each idle stretch" with scenarios {
  with_tool(() => {
    file = "setup 16ms\nslow 32ms after setup\nquick 16ms after setup\nlink 16ms after slow quick"
    ran = run_command("--simulate -j 2", input: file)
    expect section(ran, "Idle stretches") == """
      A  At 0s, for 16ms: 1.0 of 2 workers idle, until setup released 2 steps. They waited for:
          16ms  setup
      B  At 32ms, for 32ms: 1.0 of 2 workers idle, until the run ended. They waited for:
          16ms  slow
          16ms  link
      """
    expect ran == saved_report("two_stretches")
  })
}

test "the eight stretches with the most idle time are shown" with scenarios {
  with_tool(() => {
    var file = "a0 1ms\nb0 1ms\n"
    for at, cost in [7, 2, 9, 4, 10, 1, 6, 3, 8, 5] {
      n = at + 1
      file.add("gate{n} {cost}ms after a{at} b{at}\n")
      file.add("a{n} 2ms after gate{n}\nb{n} 2ms after gate{n}\n")
    }

    ran = run_command("-j 2 --simulate", input: file)
    shown = section(ran, "Idle stretches")
    expect not shown.contains("gate2") and not shown.contains("gate6")
    expect shown.ends_with("And 2 smaller stretches, with 3ms of idle time in all")
    expect ran == saved_report("eight_worst_stretches")
  })
}

test "the first five failures are named, and the rest are counted" with scenarios {
  with_tool(() => {
    failures = List.filled_by(7, at => "t{at + 1} {100 * (at + 1)}ms fails\n").join("")
    ran = run_command("-j 3 --simulate", input: failures + "report 1s after t1 t7\nlint 300ms\n")
    expect ran.stdout.lines()[1] == "Failed: t1, t2, t3, t4, t5 and 2 more"
    expect ran == saved_report("many_failures", exit_code: 1)
  })
}

test "a run that takes no time has only a summary" with scenarios {
  with_tool(() => {
    expect run_command("--simulate -j 1").stdout
      == "0 steps on 1 simulated worker took 0s: 0 succeeded, 0 failed, 0 skipped\n"
    expect run_command("--simulate -j 1", input: "all 0s").stdout
      == "1 step on 1 simulated worker took 0s: 1 succeeded, 0 failed, 0 skipped\n"
  })
}

test "the costliest graph can be reported on the most workers" with scenarios {
  with_tool(() => {
    ran = run_command("--simulate -j 256", input: "a 500y")
    expect ran.exit_code == 0
    expect ran.stdout.lines().has("  {255 * 500 * 365 * 24}h0m0s  99.6%  idle, with no step ready")
  })
}

test "any graph is reported, and the exit code says whether a step failed" (
  sketches: Sketches,
  workers: FewWorkers,
) with scenarios {
  build = model.acyclic_build(sketches)
  skipped = List.filled_by(sketches.size, step => build.is_skipped(step)).count(it => it)
  with_tool(() => {
    ran = run_command("--simulate -j {workers}", input: build.file())
    expect ran.exit_code == Int(build.steps.any(step => step.will_fail)) and ran.stderr == ""
    expect ran.stdout.lines()[0].ends_with(", {skipped} skipped")
  })
}
