// What pools do to a run, and what the report says of them.
import server/scenarios { run_command }
import /src/helpers { FewWorkers }
import /src/main { outcome_counts, outcomes_and_chains, saved_report, section, with_tool }
import /src/model { Sketches }

test "the report shows the wait for a pool's slots, and what more would gain" with scenarios {
  with_tool(() => {
    file = """
      pool link 2
      lib 1s
      app 3s in link after lib
      tests 2500ms in link after lib
      bench 2s in link after lib
      tool 1200ms in link after lib
      package 500ms after app tests bench tool
      """
    ran = run_command("-j 4 --simulate", input: file)
    expect ran.stdout.contains("2s  bench (waited for a slot in link)\n")
    expect ran.stdout.contains("5.5s  22.9%  idle, with a ready step held back by a pool\n")
    expect section(ran, "Pools that held steps back") == """
        pool  slots  held for  one more slot  no limit
        link      2        3s           4.7s      4.5s
      """
    expect ran == saved_report("pool_two_linkers")
  })
}

test "a failure frees its slot, and skips only its dependents" with scenarios {
  with_tool(() => {
    file = """
      migrate 400ms fails in db
      seed 300ms in db
      report 100ms in db after migrate
      docs 250ms
      backup 200ms in db
      pool db 1
      """
    ran = run_command("-j 2 --simulate", input: file)
    expect ran.stdout.contains("150ms  migrate\n    300ms  seed (waited for a slot in db)\n")
    expect outcome_counts(ran) == "3 succeeded, 1 failed, 1 skipped"
    expect ran == saved_report("pool_failure", exit_code: 1)
  })
}

test "fusing stops at a step in a pool" with scenarios {
  with_tool(() => {
    file = """
      pool db 1
      a 10us
      b 10us after a
      c 10us in db after b
      d 10us after c
      e 10us after d
      x 6us
      y 5us in db
      z 4us
      """
    ran = run_command("-j 1 --simulate", input: file)

    // The batches are [a b], [c], [d e x], [y] and [z].
    expect ran.stdout.contains("(5 handovers)")
    expect ran == saved_report("pool_fusing")
  })
}

test "five pools are shown, with the longest held first, and the rest are counted" with scenarios {
  with_tool(() => {
    file = """
      pool gpu 1
      pool db 1
      pool net 1
      pool disk 1
      pool sign 1
      pool cache 1
      pool spare 1
      gpu1 900ms in gpu
      gpu2 800ms in gpu
      net1 350ms in net
      net2 40ms in net
      db1 350ms in db
      db2 60ms in db
      disk1 500ms in disk
      disk2 450ms in disk
      sign1 100ms in sign
      sign2 20ms in sign
      cache1 200ms in cache
      cache2 30ms in cache
      spare1 70ms in spare
      """
    ran = run_command("-j 8 --simulate", input: file)
    expect section(ran, "Pools that held steps back") == """
        pool   slots  held for  one more slot  no limit
        gpu        1     900ms          950ms     950ms
        disk       1     500ms           1.7s      1.7s
        db         1     350ms           1.7s      1.7s
        net        1     350ms           1.7s      1.7s
        cache      1     200ms           1.7s      1.7s
      And 1 more pool
      """
    expect ran == saved_report("pool_five_shown")
  })
}

test "a pool that never holds a step back isn't listed" with scenarios {
  with_tool(() => {
    file = """
      pool 100ms
      link 300ms in link after pool
      in 200ms in link after pool
      pool link 2 # never holds a step back
      """
    ran = run_command("-j 2 --simulate", input: file)
    expect not ran.stdout.contains("Pools that held steps back")
    expect ran == saved_report("pool_never_full")
  })
}

test "the largest pool can be forecast with one more slot" with scenarios {
  with_tool(() => {
    file = "pool p 256\n" + List.filled_by(257, step => "s{step} 1s in p\n").join("")
    printed = run_command("--simulate -j 256", input: file).stdout
    expect printed.ends_with("\n  p       256        1s             2s        2s\n")
  })
}

test "pools change no step's outcome, and a graph with them is always reported" (
  sketches: Sketches,
  workers: FewWorkers,
  seed: u32,
) with scenarios {
  build = model.acyclic_build(sketches)
  with_tool(() => {
    plain = run_command("--simulate -j {workers} --out plain", input: build.file())
    pooled =
      run_command("--simulate -j {workers} --out pooled", input: build.with_pools(seed).file())
    expect pooled.exit_code == plain.exit_code and pooled.stderr == ""
    expect outcomes_and_chains("pooled") == outcomes_and_chains("plain")
  })
}
