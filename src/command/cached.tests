// What cached steps do to a run, and how they're counted.
import server/scenarios { CommandResult, run_command }
import /src/helpers { FewWorkers }
import /src/main { outcome_counts, outcomes_and_chains, saved_report, section, with_tool }
import /src/model { Sketches }

test "cached steps are counted apart, and aren't in the longest chain" with scenarios {
  with_tool(() => {
    file = """
      configure 2s cached
      codegen 8s cached after configure
      parser 4s after codegen
      lexer 1s after codegen
      link 2s after parser lexer
      test 3s after link
      """
    ran = run_command("-j 2 --simulate", input: file)
    expect outcome_counts(ran) == "4 succeeded, 2 cached, 0 failed, 0 skipped"
    expect section(ran, "The longest chain is 9s ") == "  4s  parser\n  2s  link\n  3s  test"
    expect ran == saved_report("cached_counted_apart")
  })
}

test "a cached step doesn't wait for a slot in its pool" with scenarios {
  with_tool(() => {
    file = """
      pool link 1
      big 10s in link
      hit 6s cached in link
      test 8s after hit
      """
    ran = run_command("-j 2 --simulate", input: file)

    // If `hit` had waited for `big`'s slot, `test` would have ended at 18s.
    expect ran.stdout.starts_with("3 steps on 2 simulated workers took 10s:")
    expect ran == saved_report("cached_in_pool")
  })
}

test "a cached step's cost doesn't raise its rank" with scenarios {
  with_tool(() => {
    file = """
      sdk 40s cached
      small 1s after sdk
      medium 2s
      large 3s
      docs 50s cached
      """
    expect run_command("-j 2 --simulate --out times", input: file).exit_code == 0
    expect outcomes_and_chains("times").has("sdk cached 1000000")
    expect run_command("-j 2 --simulate", input: file) == saved_report("cached_rank")
  })
}

test "a failure after a cached step skips only what depends on the failure" with scenarios {
  with_tool(() => {
    file = """
      lib 5s cached
      app 2s fails after lib
      ship 1s after app lib
      tool 3s after lib
      """
    ran = run_command("-j 2 --simulate", input: file)
    expect outcome_counts(ran) == "1 succeeded, 1 cached, 1 failed, 1 skipped"
    expect ran == saved_report("cached_before_failure", exit_code: 1)
  })
}

test "a cached step that depends on a failure is skipped, and so is the next" with scenarios {
  with_tool(() => {
    ran = run_command(
      "--simulate -j 1 --out times",
      input: "a 1us fails\nx 1s cached after a\nb 1us after x",
    )
    expect ran.exit_code == 1
    expect ran.stdout.lines()[0].ends_with(": 0 succeeded, 0 cached, 1 failed, 2 skipped")
    expect outcomes_and_chains("times")[1..] == ["a failed 2", "x skipped 1", "b skipped 1"]
  })
}

test "a build that's all cached has only a summary" with scenarios {
  with_tool(() => {
    file = """
      all 1s cached after a b
      a 2s cached
      b 3s cached after a
      """
    expect run_command("-j 2 --simulate", input: file) == CommandResult {
      stdout: """
        3 steps on 2 simulated workers took 0s: 0 succeeded, 3 cached, 0 failed, 0 skipped

        """,
    }
  })
}

test "a step or a pool that's named cached isn't cached" with scenarios {
  with_tool(() => {
    file = """
      pool cached 1
      cached 2s in cached
      next 1s in cached after cached
      """
    ran = run_command("-j 1 --simulate", input: file)
    expect outcome_counts(ran) == "2 succeeded, 0 failed, 0 skipped"
    expect ran == saved_report("cached_as_name")
  })
}

test "marking steps as cached changes no other outcome, and they're counted" (
  sketches: Sketches,
  workers: FewWorkers,
  seed: u32,
) with scenarios {
  unmarked = model.acyclic_build(sketches).with_and_without_pools()
  build = unmarked.with_cached(seed)
  expected = List.filled_by(sketches.size, step => {
    if unmarked.is_skipped(step) { return "skipped" }
    if build.steps[step].is_cached { return "cached" }
    if build.steps[step].will_fail { "failed" } else { "succeeded" }
  })

  counts = ["succeeded", "cached", "failed", "skipped"]
    .filter(outcome => outcome != "cached" or build.steps.any(step => step.is_cached))
    .map(outcome => "{expected.count(it => it == outcome)} {outcome}")
  with_tool(() => {
    ran = run_command("--simulate -j {workers} --out times", input: build.file())
    expect ran.exit_code == Int(expected.has("failed")) and ran.stderr == ""
    expect ran.stdout.lines()[0].ends_with(": {counts.join(", ")}")
    expect outcomes_and_chains("times")[1..]
      == List.filled_by(sketches.size, it => "s{it} {expected[it]} {build.remaining_chain(it)}")
  })
}
