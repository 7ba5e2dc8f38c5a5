import sim
import ./helpers { completed_run, steps_of }
import ./model

fn field(number: Int) -> Text {
  var out = List.filled(32, u8(0))
  end = put_field(edit out, 0, number)
  out[..end].utf8_lossy()
}

test "a number is written in decimal" (number: u32) {
  expect field(number) == "{number}\t"
  expect field(number % 100_000_000) == "{number % 100_000_000}\t"
}

test "so is every group of four digits, and each number at which one gains a digit" {
  for group in 0..10_000 { expect field(group * 10_001) == "{group * 10_001}\t" }
  number = 10.pow(each(0..=18)) - each(0, 1)
  expect field(number) == "{number}\t"
}

fn plain_listing(steps: Steps, measured: Chains, outcomes: Outcomes) -> Text {
  var text: Text = header
  for step in 0..steps.count() {
    (name, chain) = (steps.names.at(step), measured.remaining.at(step))
    if outcomes.at(step) is some(span) {
      ran = if span.succeeded { "succeeded" } else { "failed" }
      outcome = if steps.cached.has(step) { "cached" } else { ran }
      worker = span.worker.map(it => "{Int(it) + 1}") else ""
      text.add("{name}\t{outcome}\t{chain}\t{worker}\t{span.start}\t{span.end}\t")
    } else {
      text.add("{name}\tskipped\t{chain}\t\t\t\t")
    }

    if outcomes.waited_for(step) is some(other) { text.add(steps.names.at(other)) }
    text.push('\n')
  }

  text
}

test "the listing is the plain one, however it's cut into pages" (seed: u32) {
  var build = model.larger_build(seed).with_and_without_cached()
  scale = sim.one_of([1, 100_000_000])
  for edit step in build.steps { step.cost *= scale }
  file = build.file().replace("s1", sim.one_of(["s1", "//a/long/name/".repeat(30)]))
  parsed = steps_of(file)
  measured = chains.measure(parsed)
  checked = Outcomes.check(parsed, completed_run(file, 256, 50))
  var written = List<u8>()
  write(parsed, measured, checked, bytes => written.extend(bytes), sim.one_of([1, 5, 100]))
  expect written.utf8_lossy() == plain_listing(parsed, measured, checked)
}
