// Which of the steps that end together is blamed for a stretch, and how many steps it released.
import server/scenarios { CommandResult, run_command }
import /src/main { saved_report, section, with_tool }

// What the report says ended its first stretch.
fn first_stretch_end(ran: CommandResult) -> Text {
  rest = section(ran, "Idle stretches").cut_text(", until ").1 else panic("there's a stretch")
  rest.cut_text(". They waited for").0
}

test "tied steps that share dependents each count them all" with scenarios {
  with_tool(() => {
    file = """
      x 5s
      y 5s
      d1 5s after x y
      d2 5s after x y
      d3 5s after x y
      e1 5s after y
      e2 5s after y
      e3 5s after y
      """
    ran = run_command("-j 3 --simulate", input: file)
    expect first_stretch_end(ran) == "y released 6 steps"
    expect ran == saved_report("tie_shared_dependents")
  })
}

test "tied steps both release what's behind a cached step" with scenarios {
  with_tool(() => {
    file = """
      lib 9s cached after x y
      x 5s
      y 5s
      d1 5s after lib
      d2 5s after lib
      d3 5s after lib
      e1 5s after y
      e2 5s after y
      e3 5s after y
      """
    ran = run_command("-j 3 --simulate", input: file)
    expect first_stretch_end(ran) == "y released 6 steps"
    expect ran == saved_report("tie_behind_cached_step")
  })
}

test "idle time isn't blamed on a step that only released steps with no work" with scenarios {
  with_tool(() => {
    file = """
      docs 100ms
      html 0s after docs
      man 0s after docs
      pdf 0s after docs
      gen 100ms
      a 50ms after gen
      b 50ms after gen
      c 50ms after gen
      """
    printed = run_command("--simulate -j 3", input: file).stdout
    expect printed.contains("until gen released 3 steps. They waited for:\n    100ms  gen\n")
  })
}

test "a tie isn't blamed on many steps of a moment's work" with scenarios {
  with_tool(() => {
    file = """
      docs 1s
      gen 1s
      s1 10us after docs
      s2 10us after docs
      s3 10us after docs
      s4 10us after docs
      s5 10us after docs
      c1 500ms after gen
      c2 500ms after gen
      c3 500ms after gen
      c4 500ms after gen
      """
    ran = run_command("-j 4 --simulate", input: file)
    expect first_stretch_end(ran) == "gen released 4 steps"
    expect ran == saved_report("tie_tiny_steps")
  })
}

test "a tie isn't blamed on steps that then wait for a slot" with scenarios {
  with_tool(() => {
    file = """
      pool link 1
      big 20s in link
      x 5s
      y 5s
      l1 1s in link after x
      l2 1s in link after x
      l3 1s in link after x
      l4 1s in link after x
      f1 5s after y
      f2 5s after y
      f3 5s after y
      """
    ran = run_command("-j 4 --simulate", input: file)
    expect first_stretch_end(ran) == "y released 3 steps"
    expect ran == saved_report("tie_held_back_steps")
  })
}

test "in a tie, a long step counts for only 1% of the stretch" with scenarios {
  with_tool(() => {
    file = """
      x 1s
      y 1s
      b1 10s after x
      b2 10s after x
      s1 8ms after y
      s2 8ms after y
      s3 8ms after y
      s4 8ms after y
      s5 8ms after y
      s6 8ms after y
      """
    ran = run_command("-j 5 --simulate", input: file)
    expect first_stretch_end(ran) == "y released 6 steps"
    expect ran == saved_report("tie_long_steps")
  })
}

test "cached steps aren't counted among those released" with scenarios {
  with_tool(() => {
    file = """
      gen 2s
      u1 1s after gen
      u2 1s after gen
      c1 1s cached after gen
      c2 1s cached after gen
      c3 1s cached after gen
      c4 1s cached after gen
      c5 1s cached after gen
      c6 1s cached after gen
      c7 1s cached after gen
      c8 1s cached after gen
      c9 1s cached after gen
      c10 1s cached after gen
      """
    ran = run_command("-j 2 --simulate", input: file)
    expect first_stretch_end(ran) == "gen released 2 steps"
    expect ran == saved_report("released_without_cached")
  })
}

test "a step is released once, and what passes an end along isn't named" with scenarios {
  with_tool(() => {
    file = """
      h1 3s cached after gen
      h2 3s cached after gen
      ready 0s after h1
      gen 2s
      u1 1s after h1 h2
      u2 1s after h2
      u3 1s after ready
      u4 1s after ready gen
      """
    ran = run_command("-j 4 --simulate", input: file)
    expect first_stretch_end(ran) == "gen released 5 steps"
    expect ran == saved_report("released_once")
  })
}

test "what's released through a cached step counts, unless it's skipped" with scenarios {
  with_tool(() => {
    file = """
      conf 2s
      bad 1s fails
      gen 8s cached after conf
      old 8s cached after bad
      u1 1s after gen
      u2 1s after gen
      v 1s after old
      w 1s after conf bad
      """
    ran = run_command("-j 2 --simulate", input: file)
    expect first_stretch_end(ran) == "conf released 2 steps"
    expect ran == saved_report("released_without_skipped", exit_code: 1)
  })
}
