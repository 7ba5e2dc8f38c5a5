// These tests run the real main on a simulated machine. Its clock stands still while a step spins,
// so they pass --simulate, and leave real threads to the scripts in test/.
import server/scenarios { CommandResult, read_file, run_command, write_file }
import ./helpers { FewWorkers }
import ./model { Sketches }

fn with_tool(scene: fn()) {
  scenarios.run(main, autostart: false, files: [("build", "a 1ms\nb 2ms after a\n")], scene)
}

fn refused(message: Str) -> CommandResult {
  CommandResult { exit_code: 2, stderr: "critpath: {message}\n" }
}

test "the report explains each idle stretch" with scenarios {
  with_tool(() => {
    file = "setup 16ms\nslow 32ms after setup\nquick 16ms after setup\nlink 16ms after slow quick"
    expect run_command("--simulate -j 2", input: file) == CommandResult {
      stdout: """
        4 steps on 2 simulated workers took 64ms: 4 succeeded, 0 failed, 0 skipped

        Timeline    0s{" ".repeat(58)}64ms
        worker 1    {"█".repeat(64)}
        worker 2    {"·".repeat(16)}{"█".repeat(16)}{"·".repeat(32)}
        stretch     {"A".repeat(16)}{" ".repeat(16)}{"B".repeat(32)}
                    █ busy  ▓ mostly busy  ░ mostly idle  · idle

        Idle stretches, when too few steps were ready
        A  At 0s, for 16ms: 1.0 of 2 workers idle, until setup released 2 steps. They waited for:
            16ms  setup
        B  At 32ms, for 32ms: 1.0 of 2 workers idle, until the run ended. They waited for:
            16ms  slow
            16ms  link

        Where the workers' time went
          80ms  62.5%  doing the steps' work
          48ms  37.5%  idle, with no step ready
            0s   0.0%  idle, with a ready step not yet handed over (4 handovers)
            0s   0.0%  in steps that overran, as when a thread has to wait for a core

        The longest chain is 64ms of the 80ms of work, which limits the speedup to 1.25x
          16ms  setup
          32ms  slow
          16ms  link

        With a core for each worker, and if handovers took no time
          workers  time  speedup    busy
                1  80ms    1.00x  100.0%
                2  64ms    1.25x   62.5%
                4  64ms    1.25x   31.3%
                8  64ms    1.25x   15.6%

        """,
    }
  })
}

test "idle time isn't blamed on a step that only released steps with no work" with scenarios {
  with_tool(() => {
    file = """
      docs 100ms
      html 0s after docs
      man 0s after docs
      pdf 0s after docs
      gen 100ms
      a 50ms after gen
      b 50ms after gen
      c 50ms after gen
      """
    printed = run_command("--simulate -j 3", input: file).stdout
    expect printed.contains("until gen released 3 steps. They waited for:\n    100ms  gen\n")
  })
}

// What the report says of the stretches in a simulated run.
fn stretches_printed(file: Str, workers: Int) -> Text {
  printed = run_command("--simulate -j {workers}", input: file).stdout
  (_, rest) = printed.cut_text("Idle stretches, when too few steps were ready\n")
  (rest else panic("some worker was idle")).cut_text("\nWhere the workers' time went").0
}

// Returns `count` steps that each cost this much, and come after `gate`.
fn fan(gate: Str, count: Size, cost: Str) -> Text {
  List.filled_by(count, step => "{gate}{step} {cost} after {gate}\n").join("")
}

fn docs_and_gen(cost_after_docs: Str) -> Text {
  "docs 900ms\ngen 1s\n" + fan("docs", 3, cost_after_docs) + fan("gen", 4, "500ms")
}

test "idle time isn't blamed on a step that released only a moment's work" with scenarios {
  with_tool(() => {
    expect stretches_printed(docs_and_gen(each("0s", "10us", "9ms")), 4) == """
      A  At 0s, for 1s: 2.1 of 4 workers idle, until gen released 4 steps. They waited for:
          1s  gen

      """
  })
}

test "a gap of more than 1% ends a stretch" with scenarios {
  with_tool(() => {
    expect stretches_printed(docs_and_gen("9001us"), 4) == """
      A  At 0s, for 900ms: 2.0 of 4 workers idle, until docs released 3 steps. They waited for:
          900ms  docs
      B  At 909ms, for 91ms: 3.0 of 4 workers idle, until gen released 4 steps. They waited for:
          91ms  gen

      """
  })
}

test "the gaps that are already in a stretch count toward its 1%" with scenarios {
  with_tool(() => {
    file = "docs 600ms\nlint 800ms\ngen 1s\n"
      + fan("docs", 2, "5ms")
      + fan("lint", 3, "5ms")
      + fan("gen", 4, "500ms")
    expect stretches_printed(file, 4) == """
      A  At 0s, for 800ms: 1.2 of 4 workers idle, until lint released 3 steps. They waited for:
          800ms  lint
      B  At 805ms, for 195ms: 3.0 of 4 workers idle, until gen released 4 steps. They waited for:
          195ms  gen

      """
  })
}

test "the chain that's blamed goes back to the start of a joined stretch" with scenarios {
  with_tool(() => {
    file = """
      gen 1s
      a 2ms after gen
      b 1ms after gen
      link 2s after a b
      c 4ms after link
      d 3ms after link
      pack 500ms after c d
      """
    expect stretches_printed(file, 2) == """
      A  At 0s, for 3.51s: 1.0 of 2 workers idle, until the run ended. They waited for:
             1s  gen
            2ms  a
             2s  link
            4ms  c
          500ms  pack

      """
  })
}

test "stretches are joined before the worst eight are chosen and the rest counted" with scenarios {
  with_tool(() => {
    // Each of ten stretches has two halves, with a gap of 1ms between them.
    var file = "a0 1s\nb0 1s\n"
    for n in 1..=20 {
      cost = if n % 2 == 1 { "1ms" } else { "1s" }
      file.add("gate{n} {100 + n}ms after a{n - 1} b{n - 1}\n")
      file.add("a{n} {cost} after gate{n}\nb{n} {cost} after gate{n}\n")
    }

    lines = stretches_printed(file, 2).lines().map(line => copy line)
    expect lines[0].starts_with("A  At 3.41s, for 212ms: 1.0 of 2 workers idle, until gate6 ")
    expect lines.last() == "And 2 smaller stretches, with 410ms of idle time in all"
  })
}

test "the largest pool can be forecast with one more slot" with scenarios {
  with_tool(() => {
    file = "pool p 256\n" + List.filled_by(257, step => "s{step} 1s in p\n").join("")
    printed = run_command("--simulate -j 256", input: file).stdout
    expect printed.ends_with("\n  p       256        1s             2s        2s\n")
  })
}

test "a run that takes no time has only a summary" with scenarios {
  with_tool(() => {
    expect run_command("--simulate -j 1").stdout
      == "0 steps on 1 simulated worker took 0s: 0 succeeded, 0 failed, 0 skipped\n"
    expect run_command("--simulate -j 1", input: "all 0s").stdout
      == "1 step on 1 simulated worker took 0s: 1 succeeded, 0 failed, 0 skipped\n"
  })
}

test "any graph is reported, and the exit code says whether a step failed" (
  sketches: Sketches,
  workers: FewWorkers,
) with scenarios {
  build = model.acyclic_build(sketches)
  skipped = List.filled_by(sketches.size, step => build.is_skipped(step)).count(it => it)
  with_tool(() => {
    ran = run_command("--simulate -j {workers}", input: build.file())
    expect ran.exit_code == Int(build.steps.any(step => step.will_fail)) and ran.stderr == ""
    expect ran.stdout.lines()[0].ends_with(", {skipped} skipped")
  })
}

test "input that can't be used is refused" with scenarios {
  with_tool(() => {
    expect run_command("x") == refused("\"x\": no such file or folder")
    expect run_command("", input: "a 1ms after b") == refused("line 1: no step is named 'b'")
    expect run_command("", input: "a 1ms after b\nb 1ms after a")
      == refused("the steps have a cycle, so nothing was run:\n  a needs b\n  b needs a")
  })
}

test "steps whose lines end in CR alone don't vanish into a comment" with scenarios {
  with_tool(() => {
    expect run_command("-j 2 --simulate", input: "# build\ra 1s\rb 1s after a\r")
      == refused("line 1: a comment goes on after a CR, but only LF or CR LF ends a line")
  })
}

test "the costliest graph can be reported on the most workers" with scenarios {
  with_tool(() => {
    ran = run_command("--simulate -j 256", input: "a 500y")
    expect ran.exit_code == 0
    expect ran.stdout.lines().has("  {255 * 500 * 365 * 24}h0m0s  99.6%  idle, with no step ready")
  })
}

test "there are from 1 to 256 workers" with scenarios {
  with_tool(() => {
    expect run_command("--simulate build -j {each(0, 257)}").exit_code == 2
    expect run_command("--simulate build -j 256").exit_code == 0
  })
}

test "the fuse limit can't be negative" with scenarios {
  with_tool(() => {
    expect run_command("--simulate build --fuse=-1us").exit_code == 2
  })
}

test "--out lists every step, and what it waited for" with scenarios {
  with_tool(() => {
    file = "a 2us\nb 3us fails\nc 1us after a b\nd 1us after c\ne 1us after a"
    expect run_command("--simulate -j 2 --out times", input: file).exit_code == 1
    expect read_file("times") == """
      step\toutcome\tchain_us\tworker\tstart_us\tend_us\twaited_for
      a\tsucceeded\t4\t2\t0\t2\t
      b\tfailed\t5\t1\t0\t3\t
      c\tskipped\t2\t\t\t\tb
      d\tskipped\t1\t\t\t\tc
      e\tsucceeded\t1\t2\t2\t3\ta

      """
  })
}

test "--out gives the step that made room for one that waited for a slot" with scenarios {
  with_tool(() => {
    file = "pool p 1\na 1us\nb 5us fails in p\nc 2us in p after a\nd 1us in p after b"
    expect run_command("--simulate -j 2 --out times", input: file).exit_code == 1
    expect read_file("times") == """
      step\toutcome\tchain_us\tworker\tstart_us\tend_us\twaited_for
      a\tsucceeded\t3\t2\t0\t1\t
      b\tfailed\t6\t1\t0\t5\t
      c\tsucceeded\t2\t1\t5\t7\tb
      d\tskipped\t1\t\t\t\tb

      """
  })
}

test "--out can't replace the steps, and a failure to save it is reported" with scenarios {
  with_tool(() => {
    expect run_command("--simulate build --out ./build")
      == refused("--out would overwrite the steps")
    expect run_command("--simulate build --out missing/times").exit_code == 3
  })
}

test "a mistyped --out is found before any step runs" with scenarios {
  with_tool(() => {
    write_file("results/keep.txt", "keep\n")
    expect run_command("--simulate -j 1 --out nodir/times.tsv", input: "a 60s\n") == CommandResult {
      exit_code: 3,
      stderr: "critpath: \"nodir/times.tsv\": no such file or folder\n",
    }

    expect run_command("--simulate -j 1 --out results", input: "a 60s\n")
      == CommandResult { exit_code: 3, stderr: "critpath: \"results\": it's a folder\n" }
    expect read_file("results/keep.txt") == "keep\n"
  })
}

test "four links share two linkers" with scenarios {
  with_tool(() => {
    file = """
      pool link 2
      lib 1s
      app 3s in link after lib
      tests 2500ms in link after lib
      bench 2s in link after lib
      tool 1200ms in link after lib
      package 500ms after app tests bench tool
      """
    expect run_command("-j 4 --simulate", input: file) == CommandResult {
      stdout: """
        6 steps on 4 simulated workers took 6s: 6 succeeded, 0 failed, 0 skipped

        Timeline    0s                                                            6s
        worker 1    ███████████████████████████████████████████████████████░········
        worker 2    ··········░█████████████████████████████████████████████████████
        worker 3    ································································
        worker 4    ································································
        stretch     AAAAAAAAAAAAAAAAAAAAAAAAAAAAAAAAAAAAAAAAAAAAAAAAAAAAAAAAAAAAAAAA
                    █ busy  ▓ mostly busy  ░ mostly idle  · idle

        Idle stretches, when too few steps could start
        A  At 0s, for 6s: 2.3 of 4 workers idle, until the run ended. They waited for:
               1s  lib
             2.5s  tests
               2s  bench (waited for a slot in link)
            500ms  package

        Where the workers' time went
          10.2s  42.5%  doing the steps' work
           8.3s  34.6%  idle, with no step ready
           5.5s  22.9%  idle, with a ready step held back by a pool
             0s   0.0%  idle, with a ready step not yet handed over (6 handovers)
             0s   0.0%  in steps that overran, as when a thread has to wait for a core

        The longest chain is 4.5s of the 10.2s of work, which limits the speedup to 2.27x
             1s  lib
             3s  app
          500ms  package

        With a core for each worker, and if handovers took no time
          workers   time  speedup    busy
                1  10.2s    1.00x  100.0%
                2     6s    1.70x   85.0%
                4     6s    1.70x   42.5%
                8     6s    1.70x   21.3%

        Pools that held steps back, and the forecast if each were larger
          pool  slots  held for  one more slot  no limit
          link      2        3s           4.7s      4.5s

        """,
    }
  })
}

test "a failure frees its slot, and skips only its dependents" with scenarios {
  with_tool(() => {
    file = """
      migrate 400ms fails in db
      seed 300ms in db
      report 100ms in db after migrate
      docs 250ms
      backup 200ms in db
      pool db 1
      """
    expect run_command("-j 2 --simulate", input: file) == CommandResult {
      exit_code: 1,
      stdout: """
        5 steps on 2 simulated workers took 900ms: 3 succeeded, 1 failed, 1 skipped
        Failed: migrate

        Timeline    0s                                                         900ms
        worker 1    ████████████████████████████████████████████████████████████████
        worker 2    █████████████████▓··············································
        stretch                       AAAAAAAAAAAAAAAAAAAAAAAAAAAAAAAAAAAAAAAAAAAAAA
                    █ busy  ▓ mostly busy  ░ mostly idle  · idle

        Idle stretches, when too few steps could start
        A  At 250ms, for 650ms: 1.0 of 2 workers idle, until the run ended. They waited for:
            150ms  migrate
            300ms  seed (waited for a slot in db)
            200ms  backup (waited for a slot in db)

        Where the workers' time went
          1.15s  63.9%  doing the steps' work
          200ms  11.1%  idle, with no step ready
          450ms  25.0%  idle, with a ready step held back by a pool
             0s   0.0%  idle, with a ready step not yet handed over (4 handovers)
             0s   0.0%  in steps that overran, as when a thread has to wait for a core

        The longest chain is 400ms of the 1.15s of work, which limits the speedup to 2.88x
          400ms  migrate

        With a core for each worker, and if handovers took no time
          workers   time  speedup    busy
                1  1.15s    1.00x  100.0%
                2  900ms    1.28x   63.9%
                4  900ms    1.28x   31.9%
                8  900ms    1.28x   16.0%

        Pools that held steps back, and the forecast if each were larger
          pool  slots  held for  one more slot  no limit
          db        1     700ms          600ms     600ms

        """,
    }
  })
}

test "fusing stops at a step in a pool" with scenarios {
  with_tool(() => {
    file = """
      pool db 1
      a 10us
      b 10us after a
      c 10us in db after b
      d 10us after c
      e 10us after d
      x 6us
      y 5us in db
      z 4us
      """
    expect run_command("-j 1 --simulate", input: file) == CommandResult {
      stdout: """
        8 steps on 1 simulated worker took 65us: 8 succeeded, 0 failed, 0 skipped

        Timeline    0s                                                          65us
        worker 1    ████████████████████████████████████████████████████████████████
                    █ busy  ▓ mostly busy  ░ mostly idle  · idle

        No idle stretches: there was always a step for every worker

        Where the workers' time went
          65us  100.0%  doing the steps' work
            0s    0.0%  idle, with no step ready
            0s    0.0%  idle, with a ready step held back by a pool
            0s    0.0%  idle, with a ready step not yet handed over (5 handovers)
            0s    0.0%  in steps that overran, as when a thread has to wait for a core

        The longest chain is 50us of the 65us of work, which limits the speedup to 1.30x
          10us  a
          10us  b
          10us  c
          10us  d
          10us  e

        With a core for each worker, and if handovers took no time
          workers  time  speedup    busy
                1  65us    1.00x  100.0%
                2  50us    1.30x   65.0%
                4  50us    1.30x   32.5%
                8  50us    1.30x   16.3%

        Pools that held steps back, and the forecast if each were larger
          pool  slots  held for  one more slot  no limit
          db        1      10us           65us      65us

        """,
    }
  })
}

test "five pools are shown, with the longest held first, and the rest are counted" with scenarios {
  with_tool(() => {
    file = """
      pool gpu 1
      pool db 1
      pool net 1
      pool disk 1
      pool sign 1
      pool cache 1
      pool spare 1
      gpu1 900ms in gpu
      gpu2 800ms in gpu
      net1 350ms in net
      net2 40ms in net
      db1 350ms in db
      db2 60ms in db
      disk1 500ms in disk
      disk2 450ms in disk
      sign1 100ms in sign
      sign2 20ms in sign
      cache1 200ms in cache
      cache2 30ms in cache
      spare1 70ms in spare
      """
    expect run_command("-j 8 --simulate", input: file) == CommandResult {
      stdout: """
        13 steps on 8 simulated workers took 1.7s: 13 succeeded, 0 failed, 0 skipped

        Timeline    0s                                                          1.7s
        worker 1    ████████████████████████████████████████████████████████████████
        worker 2    ███████████████████████████████████▓····························
        worker 3    ██████████████▓·················································
        worker 4    ███████████████░················································
        worker 5    ████████▓·······················································
        worker 6    ████▓···························································
        worker 7    ██▓·····························································
        worker 8    ································································
        stretch     AAAAAAAAAAAAAAAAAAAAAAAAAAAAAAAAAAAAAAAAAAAAAAAAAAAAAAAAAAAAAAAA
                    █ busy  ▓ mostly busy  ░ mostly idle  · idle

        Idle stretches, when too few steps could start
        A  At 0s, for 1.7s: 5.7 of 8 workers idle, until the run ended. They waited for:
            900ms  gpu1
            800ms  gpu2 (waited for a slot in gpu)

        Where the workers' time went
          3.87s  28.5%  doing the steps' work
          8.05s  59.2%  idle, with no step ready
          1.68s  12.4%  idle, with a ready step held back by a pool
             0s   0.0%  idle, with a ready step not yet handed over (13 handovers)
             0s   0.0%  in steps that overran, as when a thread has to wait for a core

        The longest chain is 900ms of the 3.87s of work, which limits the speedup to 4.30x
          900ms  gpu1

        With a core for each worker, and if handovers took no time
          workers   time  speedup    busy
                1  3.87s    1.00x  100.0%
                2  1.94s    1.99x   99.7%
                4   1.7s    2.28x   56.9%
                8   1.7s    2.28x   28.5%
               16   1.7s    2.28x   14.2%

        Pools that held steps back, and the forecast if each were larger
          pool   slots  held for  one more slot  no limit
          gpu        1     900ms          950ms     950ms
          disk       1     500ms           1.7s      1.7s
          db         1     350ms           1.7s      1.7s
          net        1     350ms           1.7s      1.7s
          cache      1     200ms           1.7s      1.7s
        And 1 more pool

        """,
    }
  })
}

test "a pool that never holds a step back isn't listed" with scenarios {
  with_tool(() => {
    file = """
      pool 100ms
      link 300ms in link after pool
      in 200ms in link after pool
      pool link 2 # never holds a step back
      """
    expect run_command("-j 2 --simulate", input: file) == CommandResult {
      stdout: """
        3 steps on 2 simulated workers took 400ms: 3 succeeded, 0 failed, 0 skipped

        Timeline    0s                                                         400ms
        worker 1    ████████████████████████████████████████████████████████████████
        worker 2    ················████████████████████████████████················
        stretch     AAAAAAAAAAAAAAAA                                BBBBBBBBBBBBBBBB
                    █ busy  ▓ mostly busy  ░ mostly idle  · idle

        Idle stretches, when too few steps could start
        A  At 0s, for 100ms: 1.0 of 2 workers idle, until pool released 2 steps. They waited for:
            100ms  pool
        B  At 300ms, for 100ms: 1.0 of 2 workers idle, until the run ended. They waited for:
            100ms  link

        Where the workers' time went
          600ms  75.0%  doing the steps' work
          200ms  25.0%  idle, with no step ready
             0s   0.0%  idle, with a ready step held back by a pool
             0s   0.0%  idle, with a ready step not yet handed over (3 handovers)
             0s   0.0%  in steps that overran, as when a thread has to wait for a core

        The longest chain is 400ms of the 600ms of work, which limits the speedup to 1.50x
          100ms  pool
          300ms  link

        With a core for each worker, and if handovers took no time
          workers   time  speedup    busy
                1  600ms    1.00x  100.0%
                2  400ms    1.50x   75.0%
                4  400ms    1.50x   37.5%
                8  400ms    1.50x   18.8%

        """,
    }
  })
}

test "a mistake about a pool is refused with its line" with scenarios {
  with_tool(() => {
    expect run_command(
      "-j 2 --simulate",
      input: "pool link 2\na 1s in link\nb 1s in linker after a\n",
    ) == refused("line 3: no pool is named 'linker'")
    expect run_command("-j 2 --simulate", input: "pool link 2\na 1s in link\n\npool link 2\n")
      == refused("line 4: the pool 'link' is already declared on line 1")
    expect run_command("-j 2 --simulate", input: "a 1s\npool link 0\n")
      == refused("line 2: expected pool NAME SLOTS, with a whole number of slots from 1 to 256")
  })
}

test "pools change no step's outcome, and a graph with them is always reported" (
  sketches: Sketches,
  workers: FewWorkers,
  seed: u32,
) with scenarios {
  build = model.acyclic_build(sketches)
  with_tool(() => {
    plain = run_command("--simulate -j {workers} --out plain", input: build.file())
    pooled =
      run_command("--simulate -j {workers} --out pooled", input: build.with_pools(seed).file())
    expect pooled.exit_code == plain.exit_code and pooled.stderr == ""
    expect outcomes_and_chains("pooled") == outcomes_and_chains("plain")
  })
}

fn outcomes_and_chains(out: Str) -> List<Text> {
  (read_file(out) else panic("it was saved")).lines()
    .map(line => line.split('\t').list()[..3].join(" "))
}

test "cached steps are counted apart, and aren't in the longest chain" with scenarios {
  with_tool(() => {
    file = """
      configure 2s cached
      codegen 8s cached after configure
      parser 4s after codegen
      lexer 1s after codegen
      link 2s after parser lexer
      test 3s after link
      """
    expect run_command("-j 2 --simulate", input: file) == CommandResult {
      stdout: """
        6 steps on 2 simulated workers took 9s: 4 succeeded, 2 cached, 0 failed, 0 skipped

        Timeline    0s                                                            9s
        worker 1    ████████████████████████████████████████████████████████████████
        worker 2    ███████░························································
        stretch            AAAAAAAAAAAAAAAAAAAAAAAAAAAAAAAAAAAAAAAAAAAAAAAAAAAAAAAAA
                    █ busy  ▓ mostly busy  ░ mostly idle  · idle

        Idle stretches, when too few steps were ready
        A  At 1s, for 8s: 1.0 of 2 workers idle, until the run ended. They waited for:
            3s  parser
            2s  link
            3s  test

        Where the workers' time went
          10s  55.6%  doing the steps' work
           8s  44.4%  idle, with no step ready
           0s   0.0%  idle, with a ready step not yet handed over (4 handovers)
           0s   0.0%  in steps that overran, as when a thread has to wait for a core

        The longest chain is 9s of the 10s of work, which limits the speedup to 1.11x
          4s  parser
          2s  link
          3s  test

        With a core for each worker, and if handovers took no time
          workers  time  speedup    busy
                1   10s    1.00x  100.0%
                2    9s    1.11x   55.6%
                4    9s    1.11x   27.8%
                8    9s    1.11x   13.9%

        """,
    }
  })
}

test "a cached link doesn't queue for a linker" with scenarios {
  with_tool(() => {
    file = """
      pool link 1
      big 10s in link
      hit 6s cached in link
      test 8s after hit
      """
    expect run_command("-j 2 --simulate", input: file) == CommandResult {
      stdout: """
        3 steps on 2 simulated workers took 10s: 2 succeeded, 1 cached, 0 failed, 0 skipped

        Timeline    0s                                                           10s
        worker 1    ████████████████████████████████████████████████████████████████
        worker 2    ███████████████████████████████████████████████████░············
        stretch                                                        AAAAAAAAAAAAA
                    █ busy  ▓ mostly busy  ░ mostly idle  · idle

        Idle stretches, when too few steps could start
        A  At 8s, for 2s: 1.0 of 2 workers idle, until the run ended. They waited for:
            2s  big

        Where the workers' time went
          18s  90.0%  doing the steps' work
           2s  10.0%  idle, with no step ready
           0s   0.0%  idle, with a ready step held back by a pool
           0s   0.0%  idle, with a ready step not yet handed over (2 handovers)
           0s   0.0%  in steps that overran, as when a thread has to wait for a core

        The longest chain is 10s of the 18s of work, which limits the speedup to 1.80x
          10s  big

        With a core for each worker, and if handovers took no time
          workers  time  speedup    busy
                1   18s    1.00x  100.0%
                2   10s    1.80x   90.0%
                4   10s    1.80x   45.0%
                8   10s    1.80x   22.5%

        """,
    }
  })
}

test "a cached step's cost doesn't raise its rank" with scenarios {
  with_tool(() => {
    file = """
      sdk 40s cached
      small 1s after sdk
      medium 2s
      large 3s
      docs 50s cached
      """
    expect run_command("-j 2 --simulate", input: file) == CommandResult {
      stdout: """
        5 steps on 2 simulated workers took 3s: 3 succeeded, 2 cached, 0 failed, 0 skipped

        Timeline    0s                                                            3s
        worker 1    ████████████████████████████████████████████████████████████████
        worker 2    ████████████████████████████████████████████████████████████████
                    █ busy  ▓ mostly busy  ░ mostly idle  · idle

        No idle stretches: there was always a step for every worker

        Where the workers' time went
          6s  100.0%  doing the steps' work
          0s    0.0%  idle, with no step ready
          0s    0.0%  idle, with a ready step not yet handed over (3 handovers)
          0s    0.0%  in steps that overran, as when a thread has to wait for a core

        The longest chain is 3s of the 6s of work, which limits the speedup to 2.00x
          3s  large

        With a core for each worker, and if handovers took no time
          workers  time  speedup    busy
                1    6s    1.00x  100.0%
                2    3s    2.00x  100.0%
                4    3s    2.00x   50.0%
                8    3s    2.00x   25.0%

        """,
    }
  })
}

test "a failure after a cached step skips only what depends on the failure" with scenarios {
  with_tool(() => {
    file = """
      lib 5s cached
      app 2s fails after lib
      ship 1s after app lib
      tool 3s after lib
      """
    expect run_command("-j 2 --simulate", input: file) == CommandResult {
      exit_code: 1,
      stdout: """
        4 steps on 2 simulated workers took 3s: 1 succeeded, 1 cached, 1 failed, 1 skipped
        Failed: app

        Timeline    0s                                                            3s
        worker 1    ██████████████████████████████████████████▓·····················
        worker 2    ████████████████████████████████████████████████████████████████
        stretch                                                AAAAAAAAAAAAAAAAAAAAA
                    █ busy  ▓ mostly busy  ░ mostly idle  · idle

        Idle stretches, when too few steps were ready
        A  At 2s, for 1s: 1.0 of 2 workers idle, until the run ended. They waited for:
            1s  tool

        Where the workers' time went
          5s  83.3%  doing the steps' work
          1s  16.7%  idle, with no step ready
          0s   0.0%  idle, with a ready step not yet handed over (2 handovers)
          0s   0.0%  in steps that overran, as when a thread has to wait for a core

        The longest chain is 3s of the 5s of work, which limits the speedup to 1.67x
          3s  tool

        With a core for each worker, and if handovers took no time
          workers  time  speedup    busy
                1    5s    1.00x  100.0%
                2    3s    1.67x   83.3%
                4    3s    1.67x   41.7%
                8    3s    1.67x   20.8%

        """,
    }
  })
}

test "a build that's all cached has only a summary" with scenarios {
  with_tool(() => {
    file = """
      all 1s cached after a b
      a 2s cached
      b 3s cached after a
      """
    expect run_command("-j 2 --simulate", input: file) == CommandResult {
      stdout: """
        3 steps on 2 simulated workers took 0s: 0 succeeded, 3 cached, 0 failed, 0 skipped

        """,
    }
  })
}

test "a step or a pool that's named cached isn't cached" with scenarios {
  with_tool(() => {
    file = """
      pool cached 1
      cached 2s in cached
      next 1s in cached after cached
      """
    expect run_command("-j 1 --simulate", input: file) == CommandResult {
      stdout: """
        2 steps on 1 simulated worker took 3s: 2 succeeded, 0 failed, 0 skipped

        Timeline    0s                                                            3s
        worker 1    ████████████████████████████████████████████████████████████████
                    █ busy  ▓ mostly busy  ░ mostly idle  · idle

        No idle stretches: there was always a step for every worker

        Where the workers' time went
          3s  100.0%  doing the steps' work
          0s    0.0%  idle, with no step ready
          0s    0.0%  idle, with a ready step held back by a pool
          0s    0.0%  idle, with a ready step not yet handed over (2 handovers)
          0s    0.0%  in steps that overran, as when a thread has to wait for a core

        The longest chain is 3s of the 3s of work, which limits the speedup to 1.00x
          2s  cached
          1s  next

        With a core for each worker, and if handovers took no time
          workers  time  speedup    busy
                1    3s    1.00x  100.0%
                2    3s    1.00x   50.0%
                4    3s    1.00x   25.0%
                8    3s    1.00x   12.5%

        """,
    }
  })
}

test "a step that both fails and is cached is refused with its line" with scenarios {
  with_tool(() => {
    expect run_command("-j 2 --simulate", input: "a 1s cached\nb 1s fails cached after a\n")
      == refused("line 2: a step can't be marked both 'fails' and 'cached'")
    expect run_command("-j 2", input: "a 1s cached\nb 1s cached after a\nc 1s cached fails\n")
      == refused("line 3: a step can't be marked both 'fails' and 'cached'")
  })
}

test "--out gives a cached step no worker, and the time when it became ready" with scenarios {
  with_tool(() => {
    file = "x 9s cached\na 2us after x\ny 9s cached after a\nb 3us after y"
    expect run_command("--simulate -j 2 --out times", input: file).exit_code == 0
    expect read_file("times") == """
      step\toutcome\tchain_us\tworker\tstart_us\tend_us\twaited_for
      x\tcached\t5\t\t0\t0\t
      a\tsucceeded\t5\t1\t0\t2\tx
      y\tcached\t3\t\t2\t2\ta
      b\tsucceeded\t3\t1\t2\t5\ty

      """
  })
}

test "a cached step that depends on a failure is skipped, and so is the next" with scenarios {
  with_tool(() => {
    ran = run_command(
      "--simulate -j 1 --out times",
      input: "a 1us fails\nx 1s cached after a\nb 1us after x",
    )
    expect ran.exit_code == 1
    expect ran.stdout.lines()[0].ends_with(": 0 succeeded, 0 cached, 1 failed, 2 skipped")
    expect outcomes_and_chains("times")[1..] == ["a failed 2", "x skipped 1", "b skipped 1"]
  })
}

test "marking steps as cached changes no other outcome, and they're counted" (
  sketches: Sketches,
  workers: FewWorkers,
  seed: u32,
) with scenarios {
  unmarked = model.acyclic_build(sketches).with_and_without_pools()
  build = unmarked.with_cached(seed)
  expected = List.filled_by(sketches.size, step => {
    if unmarked.is_skipped(step) { return "skipped" }
    if build.steps[step].is_cached { return "cached" }
    if build.steps[step].will_fail { "failed" } else { "succeeded" }
  })

  counts = ["succeeded", "cached", "failed", "skipped"]
    .filter(outcome => outcome != "cached" or build.steps.any(step => step.is_cached))
    .map(outcome => "{expected.count(it => it == outcome)} {outcome}")
  with_tool(() => {
    ran = run_command("--simulate -j {workers} --out times", input: build.file())
    expect ran.exit_code == Int(expected.has("failed")) and ran.stderr == ""
    expect ran.stdout.lines()[0].ends_with(": {counts.join(", ")}")
    expect outcomes_and_chains("times")[1..]
      == List.filled_by(sketches.size, it => "s{it} {expected[it]} {build.remaining_chain(it)}")
  })
}

test "tied steps that share dependents each count them all" with scenarios {
  with_tool(() => {
    file = """
      x 5s
      y 5s
      d1 5s after x y
      d2 5s after x y
      d3 5s after x y
      e1 5s after y
      e2 5s after y
      e3 5s after y
      """
    expect run_command("-j 3 --simulate", input: file) == CommandResult {
      stdout: """
        8 steps on 3 simulated workers took 15s: 8 succeeded, 0 failed, 0 skipped

        Timeline    0s                                                           15s
        worker 1    ████████████████████████████████████████████████████████████████
        worker 2    ████████████████████████████████████████████████████████████████
        worker 3    ·····················▓██████████████████████████████████████████
        stretch     AAAAAAAAAAAAAAAAAAAAA
                    █ busy  ▓ mostly busy  ░ mostly idle  · idle

        Idle stretches, when too few steps were ready
        A  At 0s, for 5s: 1.0 of 3 workers idle, until y released 6 steps. They waited for:
            5s  y

        Where the workers' time went
          40s  88.9%  doing the steps' work
           5s  11.1%  idle, with no step ready
           0s   0.0%  idle, with a ready step not yet handed over (8 handovers)
           0s   0.0%  in steps that overran, as when a thread has to wait for a core

        The longest chain is 10s of the 40s of work, which limits the speedup to 4.00x
          5s  x
          5s  d1

        With a core for each worker, and if handovers took no time
          workers  time  speedup    busy
                1   40s    1.00x  100.0%
                2   20s    2.00x  100.0%
                3   15s    2.67x   88.9%
                4   15s    2.67x   66.7%
                8   10s    4.00x   50.0%

        """,
    }
  })
}

test "a tie isn't blamed on many steps of a moment's work" with scenarios {
  with_tool(() => {
    file = """
      docs 1s
      gen 1s
      s1 10us after docs
      s2 10us after docs
      s3 10us after docs
      s4 10us after docs
      s5 10us after docs
      c1 500ms after gen
      c2 500ms after gen
      c3 500ms after gen
      c4 500ms after gen
      """
    expect run_command("-j 4 --simulate", input: file) == CommandResult {
      stdout: """
        11 steps on 4 simulated workers took 1.5s: 11 succeeded, 0 failed, 0 skipped

        Timeline    0s                                                          1.5s
        worker 1    ████████████████████████████████████████████████████████████████
        worker 2    ████████████████████████████████████████████████████████████████
        worker 3    ··········································░█████████████████████
        worker 4    ··········································░█████████████████████
        stretch     AAAAAAAAAAAAAAAAAAAAAAAAAAAAAAAAAAAAAAAAAAA                    B
                    █ busy  ▓ mostly busy  ░ mostly idle  · idle

        Idle stretches, when too few steps were ready
        A  At 0s, for 1s: 2.0 of 4 workers idle, until gen released 4 steps. They waited for:
            1s  gen
        B  At 1.5s, for 10us: 3.0 of 4 workers idle, until the run ended. They waited for:
            10us  s5

        Where the workers' time went
          4s  66.7%  doing the steps' work
          2s  33.3%  idle, with no step ready
          0s   0.0%  idle, with a ready step not yet handed over (11 handovers)
          0s   0.0%  in steps that overran, as when a thread has to wait for a core

        The longest chain is 1.5s of the 4s of work, which limits the speedup to 2.67x
             1s  gen
          500ms  c1

        With a core for each worker, and if handovers took no time
          workers  time  speedup    busy
                1    4s    1.00x  100.0%
                2    2s    2.00x  100.0%
                4  1.5s    2.67x   66.7%
                8  1.5s    2.67x   33.3%

        """,
    }
  })
}

test "a tie isn't blamed on steps that then wait for a slot" with scenarios {
  with_tool(() => {
    file = """
      pool link 1
      big 20s in link
      x 5s
      y 5s
      l1 1s in link after x
      l2 1s in link after x
      l3 1s in link after x
      l4 1s in link after x
      f1 5s after y
      f2 5s after y
      f3 5s after y
      """
    expect run_command("-j 4 --simulate", input: file) == CommandResult {
      stdout: """
        10 steps on 4 simulated workers took 24s: 10 succeeded, 0 failed, 0 skipped

        Timeline    0s                                                           24s
        worker 1    ████████████████████████████████████████████████████████████████
        worker 2    ██████████████████████████▓·····································
        worker 3    ██████████████████████████▓·····································
        worker 4    ·············▓████████████▓·····································
        stretch     AAAAAAAAAAAAA              BBBBBBBBBBBBBBBBBBBBBBBBBBBBBBBBBBBBB
                    █ busy  ▓ mostly busy  ░ mostly idle  · idle

        Idle stretches, when too few steps could start
        A  At 0s, for 5s: 1.0 of 4 workers idle, until y released 3 steps. They waited for:
            5s  y
        B  At 10s, for 14s: 3.0 of 4 workers idle, until the run ended. They waited for:
            10s  big
             1s  l1 (waited for a slot in link)
             1s  l2 (waited for a slot in link)
             1s  l3 (waited for a slot in link)
             1s  l4 (waited for a slot in link)

        Where the workers' time went
          49s  51.0%  doing the steps' work
          11s  11.5%  idle, with no step ready
          36s  37.5%  idle, with a ready step held back by a pool
           0s   0.0%  idle, with a ready step not yet handed over (10 handovers)
           0s   0.0%  in steps that overran, as when a thread has to wait for a core

        The longest chain is 20s of the 49s of work, which limits the speedup to 2.45x
          20s  big

        With a core for each worker, and if handovers took no time
          workers  time  speedup    busy
                1   49s    1.00x  100.0%
                2   25s    1.96x   98.0%
                4   24s    2.04x   51.0%
                8   24s    2.04x   25.5%

        Pools that held steps back, and the forecast if each were larger
          pool  slots  held for  one more slot  no limit
          link      1       18s            20s       20s

        """,
    }
  })
}

test "cached steps aren't counted among those released" with scenarios {
  with_tool(() => {
    file = """
      gen 2s
      u1 1s after gen
      u2 1s after gen
      c1 1s cached after gen
      c2 1s cached after gen
      c3 1s cached after gen
      c4 1s cached after gen
      c5 1s cached after gen
      c6 1s cached after gen
      c7 1s cached after gen
      c8 1s cached after gen
      c9 1s cached after gen
      c10 1s cached after gen
      """
    expect run_command("-j 2 --simulate", input: file) == CommandResult {
      stdout: """
        13 steps on 2 simulated workers took 3s: 3 succeeded, 10 cached, 0 failed, 0 skipped

        Timeline    0s                                                            3s
        worker 1    ████████████████████████████████████████████████████████████████
        worker 2    ··········································░█████████████████████
        stretch     AAAAAAAAAAAAAAAAAAAAAAAAAAAAAAAAAAAAAAAAAAA
                    █ busy  ▓ mostly busy  ░ mostly idle  · idle

        Idle stretches, when too few steps were ready
        A  At 0s, for 2s: 1.0 of 2 workers idle, until gen released 2 steps. They waited for:
            2s  gen

        Where the workers' time went
          4s  66.7%  doing the steps' work
          2s  33.3%  idle, with no step ready
          0s   0.0%  idle, with a ready step not yet handed over (3 handovers)
          0s   0.0%  in steps that overran, as when a thread has to wait for a core

        The longest chain is 3s of the 4s of work, which limits the speedup to 1.33x
          2s  gen
          1s  u1

        With a core for each worker, and if handovers took no time
          workers  time  speedup    busy
                1    4s    1.00x  100.0%
                2    3s    1.33x   66.7%
                4    3s    1.33x   33.3%
                8    3s    1.33x   16.7%

        """,
    }
  })
}

test "tied steps both release what's behind a cached step" with scenarios {
  with_tool(() => {
    file = """
      lib 9s cached after x y
      x 5s
      y 5s
      d1 5s after lib
      d2 5s after lib
      d3 5s after lib
      e1 5s after y
      e2 5s after y
      e3 5s after y
      """
    expect run_command("-j 3 --simulate", input: file) == CommandResult {
      stdout: """
        9 steps on 3 simulated workers took 15s: 8 succeeded, 1 cached, 0 failed, 0 skipped

        Timeline    0s                                                           15s
        worker 1    ████████████████████████████████████████████████████████████████
        worker 2    ████████████████████████████████████████████████████████████████
        worker 3    ·····················▓██████████████████████████████████████████
        stretch     AAAAAAAAAAAAAAAAAAAAA
                    █ busy  ▓ mostly busy  ░ mostly idle  · idle

        Idle stretches, when too few steps were ready
        A  At 0s, for 5s: 1.0 of 3 workers idle, until y released 6 steps. They waited for:
            5s  y

        Where the workers' time went
          40s  88.9%  doing the steps' work
           5s  11.1%  idle, with no step ready
           0s   0.0%  idle, with a ready step not yet handed over (8 handovers)
           0s   0.0%  in steps that overran, as when a thread has to wait for a core

        The longest chain is 10s of the 40s of work, which limits the speedup to 4.00x
          5s  x
          5s  d1

        With a core for each worker, and if handovers took no time
          workers  time  speedup    busy
                1   40s    1.00x  100.0%
                2   20s    2.00x  100.0%
                3   15s    2.67x   88.9%
                4   15s    2.67x   66.7%
                8   10s    4.00x   50.0%

        """,
    }
  })
}

test "a step is released once, and what passes an end along isn't named" with scenarios {
  with_tool(() => {
    file = """
      h1 3s cached after gen
      h2 3s cached after gen
      ready 0s after h1
      gen 2s
      u1 1s after h1 h2
      u2 1s after h2
      u3 1s after ready
      u4 1s after ready gen
      """
    expect run_command("-j 4 --simulate", input: file) == CommandResult {
      stdout: """
        8 steps on 4 simulated workers took 3s: 6 succeeded, 2 cached, 0 failed, 0 skipped

        Timeline    0s                                                            3s
        worker 1    ████████████████████████████████████████████████████████████████
        worker 2    ··········································░█████████████████████
        worker 3    ··········································░█████████████████████
        worker 4    ··········································░█████████████████████
        stretch     AAAAAAAAAAAAAAAAAAAAAAAAAAAAAAAAAAAAAAAAAAA
                    █ busy  ▓ mostly busy  ░ mostly idle  · idle

        Idle stretches, when too few steps were ready
        A  At 0s, for 2s: 3.0 of 4 workers idle, until gen released 5 steps. They waited for:
            2s  gen

        Where the workers' time went
          6s  50.0%  doing the steps' work
          6s  50.0%  idle, with no step ready
          0s   0.0%  idle, with a ready step not yet handed over (6 handovers)
          0s   0.0%  in steps that overran, as when a thread has to wait for a core

        The longest chain is 3s of the 6s of work, which limits the speedup to 2.00x
          2s  gen
          1s  u1

        With a core for each worker, and if handovers took no time
          workers  time  speedup    busy
                1    6s    1.00x  100.0%
                2    4s    1.50x   75.0%
                4    3s    2.00x   50.0%
                8    3s    2.00x   25.0%

        """,
    }
  })
}

test "in a tie, a long step counts for only 1% of the stretch" with scenarios {
  with_tool(() => {
    file = """
      x 1s
      y 1s
      b1 10s after x
      b2 10s after x
      s1 8ms after y
      s2 8ms after y
      s3 8ms after y
      s4 8ms after y
      s5 8ms after y
      s6 8ms after y
      """
    expect run_command("-j 5 --simulate", input: file) == CommandResult {
      stdout: """
        10 steps on 5 simulated workers took 11s: 10 succeeded, 0 failed, 0 skipped

        Timeline    0s                                                           11s
        worker 1    ████████████████████████████████████████████████████████████████
        worker 2    ████████████████████████████████████████████████████████████████
        worker 3    ·····░··························································
        worker 4    ·····░··························································
        worker 5    ·····░··························································
        stretch     AAAAAABBBBBBBBBBBBBBBBBBBBBBBBBBBBBBBBBBBBBBBBBBBBBBBBBBBBBBBBBB
                    █ busy  ▓ mostly busy  ░ mostly idle  · idle

        Idle stretches, when too few steps were ready
        A  At 0s, for 1s: 3.0 of 5 workers idle, until y released 6 steps. They waited for:
            1s  y
        B  At 1.02s, for 9.98s: 3.0 of 5 workers idle, until the run ended. They waited for:
            9.98s  b1

        Where the workers' time went
          22s  40.1%  doing the steps' work
          33s  59.9%  idle, with no step ready
           0s   0.0%  idle, with a ready step not yet handed over (10 handovers)
           0s   0.0%  in steps that overran, as when a thread has to wait for a core

        The longest chain is 11s of the 22s of work, which limits the speedup to 2.00x
           1s  x
          10s  b1

        With a core for each worker, and if handovers took no time
          workers  time  speedup    busy
                1   22s    1.00x  100.0%
                2   11s    2.00x  100.0%
                4   11s    2.00x   50.1%
                5   11s    2.00x   40.1%
                8   11s    2.00x   25.1%
               16   11s    2.00x   12.5%

        """,
    }
  })
}

test "what's released through a cached step counts, unless it's skipped" with scenarios {
  with_tool(() => {
    file = """
      conf 2s
      bad 1s fails
      gen 8s cached after conf
      old 8s cached after bad
      u1 1s after gen
      u2 1s after gen
      v 1s after old
      w 1s after conf bad
      """
    expect run_command("-j 2 --simulate", input: file) == CommandResult {
      exit_code: 1,
      stdout: """
        8 steps on 2 simulated workers took 3s: 3 succeeded, 1 cached, 1 failed, 3 skipped
        Failed: bad

        Timeline    0s                                                            3s
        worker 1    ████████████████████████████████████████████████████████████████
        worker 2    █████████████████████░····················░█████████████████████
        stretch                          AAAAAAAAAAAAAAAAAAAAAA
                    █ busy  ▓ mostly busy  ░ mostly idle  · idle

        Idle stretches, when too few steps were ready
        A  At 1s, for 1s: 1.0 of 2 workers idle, until conf released 2 steps. They waited for:
            1s  conf

        Where the workers' time went
          5s  83.3%  doing the steps' work
          1s  16.7%  idle, with no step ready
          0s   0.0%  idle, with a ready step not yet handed over (4 handovers)
          0s   0.0%  in steps that overran, as when a thread has to wait for a core

        The longest chain is 3s of the 5s of work, which limits the speedup to 1.67x
          2s  conf
          1s  u1

        With a core for each worker, and if handovers took no time
          workers  time  speedup    busy
                1    5s    1.00x  100.0%
                2    3s    1.67x   83.3%
                4    3s    1.67x   41.7%
                8    3s    1.67x   20.8%

        """,
    }
  })
}

test "--help gives the forms of a line" with scenarios {
  with_tool(() => {
    expect run_command("--help").stdout
      .contains("\nNAME COST [fails|cached] [in POOL] [after STEP...]\npool NAME SLOTS\n")
  })
}
