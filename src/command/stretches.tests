// How idle stretches are joined across a moment's work.
import server/scenarios { run_command }
import /src/main { with_tool }

// What the report says of the stretches in a simulated run.
fn stretches_printed(file: Str, workers: Int) -> Text {
  printed = run_command("--simulate -j {workers}", input: file).stdout
  (_, rest) = printed.cut_text("Idle stretches, when too few steps were ready\n")
  (rest else panic("some worker was idle")).cut_text("\nWhere the workers' time went").0
}

// Returns `count` steps that each cost this much, and come after `gate`.
fn fan(gate: Str, count: Size, cost: Str) -> Text {
  List.filled_by(count, step => "{gate}{step} {cost} after {gate}\n").join("")
}

fn docs_and_gen(cost_after_docs: Str) -> Text {
  "docs 900ms\ngen 1s\n" + fan("docs", 3, cost_after_docs) + fan("gen", 4, "500ms")
}

test "idle time isn't blamed on a step that released only a moment's work" with scenarios {
  with_tool(() => {
    expect stretches_printed(docs_and_gen(each("0s", "10us", "9ms")), 4) == """
      A  At 0s, for 1s: 2.1 of 4 workers idle, until gen released 4 steps. They waited for:
          1s  gen

      """
  })
}

test "a gap of more than 1% ends a stretch" with scenarios {
  with_tool(() => {
    expect stretches_printed(docs_and_gen("9001us"), 4) == """
      A  At 0s, for 900ms: 2.0 of 4 workers idle, until docs released 3 steps. They waited for:
          900ms  docs
      B  At 909ms, for 91ms: 3.0 of 4 workers idle, until gen released 4 steps. They waited for:
          91ms  gen

      """
  })
}

test "the gaps that are already in a stretch count toward its 1%" with scenarios {
  with_tool(() => {
    file = "docs 600ms\nlint 800ms\ngen 1s\n"
      + fan("docs", 2, "5ms")
      + fan("lint", 3, "5ms")
      + fan("gen", 4, "500ms")
    expect stretches_printed(file, 4) == """
      A  At 0s, for 800ms: 1.2 of 4 workers idle, until lint released 3 steps. They waited for:
          800ms  lint
      B  At 805ms, for 195ms: 3.0 of 4 workers idle, until gen released 4 steps. They waited for:
          195ms  gen

      """
  })
}

test "the chain that's blamed goes back to the start of a joined stretch" with scenarios {
  with_tool(() => {
    file = """
      gen 1s
      a 2ms after gen
      b 1ms after gen
      link 2s after a b
      c 4ms after link
      d 3ms after link
      pack 500ms after c d
      """
    expect stretches_printed(file, 2) == """
      A  At 0s, for 3.51s: 1.0 of 2 workers idle, until the run ended. They waited for:
             1s  gen
            2ms  a
             2s  link
            4ms  c
          500ms  pack

      """
  })
}

test "stretches are joined before the worst eight are chosen and the rest counted" with scenarios {
  with_tool(() => {
    // Each of ten stretches has two halves, with a gap of 1ms between them.
    var file = "a0 1s\nb0 1s\n"
    for n in 1..=20 {
      cost = if n % 2 == 1 { "1ms" } else { "1s" }
      file.add("gate{n} {100 + n}ms after a{n - 1} b{n - 1}\n")
      file.add("a{n} {cost} after gate{n}\nb{n} {cost} after gate{n}\n")
    }

    lines = stretches_printed(file, 2).lines().map(line => copy line)
    expect lines[0].starts_with("A  At 3.41s, for 212ms: 1.0 of 2 workers idle, until gate6 ")
    expect lines.last() == "And 2 smaller stretches, with 410ms of idle time in all"
  })
}
