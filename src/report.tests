import ./helpers { plan_of, simulated_run, steps_of }

fn findings_of(file: Str, workers: Int) -> Findings {
  analysis.examine(steps_of(file), simulated_run(plan_of(file), workers, 0))
}

fn stretches_text(file: Str, workers: Int) -> Text {
  idle_stretches(steps_of(file), findings_of(file, workers))
}

test "a time is rounded to what a reader can take in" {
  expect [0, 999, 1004, 1005, 12_345, 999_500, 1_234_567].map(time_text)
    == ["0s", "999us", "1ms", "1.01ms", "12.3ms", "1s", "1.23s"]
  expect [59_940_000, 61_500_000, 7_201_400_000].map(time_text) == ["59.9s", "1m2s", "2h0m1s"]
}

// The hours are read by themselves, since there may be more than a Duration holds.
fn micros_in(text: Str) -> Micros? {
  if text.cut('h') is (hours, some(rest)) {
    return (try hours.to_int()) * 1h.micros() + (try micros_in(rest))
  }

  time.parse_duration(text)?.micros()
}

// 500 years on each of 256 workers take 62 bits.
test "a time of any size reads back as itself, within 0.5% or half a second" (noise: u64) {
  for bits in 0..62 {
    micros = (1 << bits) + Int(noise % (u64(1) << bits))
    read_back = micros_in(time_text(micros)) else panic("it isn't a time")
    expect (read_back - micros).abs() <= if micros < 1m.micros() { micros / 200 } else { 500_000 }
  }
}

fn letter(step: u32) -> Text { "{Char(u8('a' + step))}" }

test "a long chain shows its costliest steps in order, and adds up the rest" {
  expect chain_table([(6, 5), (5, 1), (4, 90), (3, 2), (2, 7), (1, 6), (0, 8)], 120, letter)
    == "   5us  g\n  90us  e\n   7us  c\n   6us  b\n   8us  a\n   3us  (2 other steps)\n"
  expect chain_table([(0, 1)], 900, letter) == "    1us  a\n  899us  (handover)\n"
}

test "many failures are counted" {
  file = List.filled_by(7, step => "s{step} 1us fails\n").join("") + "last 1us after s6"
  expect summary(steps_of(file), findings_of(file, 1), :real(1)) == """
    8 steps on 1 thread took 7us: 0 succeeded, 7 failed, 1 skipped
    Failed: s0, s1, s2, s3, s4 and 2 more

    """
}

test "the worst stretches are explained, and the rest are counted" {
  // Ten gates, each slower than the last, with two steps between one and the next.
  var file = "a0 1ms\nb0 1ms\n"
  for n in 1..=10 {
    file.add("gate{n} {n}ms after a{n - 1} b{n - 1}\n")
    file.add("a{n} 1ms after gate{n}\nb{n} 1ms after gate{n}\n")
  }

  lines = stretches_text(file, 2)
  expect lines.lines()[1]
    == "A  At 6ms, for 3ms: 1.0 of 2 workers idle, until gate3 released 2 steps. They waited for:"
  expect lines.ends_with("10ms  gate10\nAnd 2 smaller stretches, with 3ms of idle time in all\n")
}

test "the idle time of the smaller stretches includes that with a step held back" {
  var file = "pool p 1\na0 1ms\nb0 1ms\n"
  for n in 1..=9 {
    for half in ["x", "y"] { file.add("{half}{n} {n}ms in p after a{n - 1} b{n - 1}\n") }
    for half in ["a", "b"] { file.add("{half}{n} 1ms after x{n} y{n}\n") }
  }

  lines = stretches_text(file, 2)
  expect lines.starts_with("Idle stretches, when too few steps could start\n")
  expect lines.ends_with("And 1 smaller stretch, with 2ms of idle time in all\n")
}

test "a blamed step says so if it waited for a slot" {
  file = "pool link 1\na 3ms in link\nb 2ms in link\nc 1ms in link after b"
  expect stretches_text(file, 4)
    .ends_with(":\n    3ms  a\n    2ms  b (waited for a slot in link)\n    1ms  c\n")
}

test "there's a note only if there are more threads than cores" {
  expect crowding_note(4, 4) == ""
  expect crowding_note(8, 4).starts_with("Note: 8 threads shared 4 cores, ")
}
