// Lists every step's part in the run as tab-separated values, in the file's order. A name has no
// tabs or line breaks, so nothing needs quoting.
import ./chains { Chains }
import ./outcomes { Outcomes }
import ./steps { Steps }

const header = "step\toutcome\tchain_us\tworker\tstart_us\tend_us\twaited_for\n"

pub fn write<E>(steps: Steps, chains: Chains, outcomes: Outcomes, add: fn([u8]) fails E) {
  add(header)
  var line = ""
  for step in 0..steps.count() {
    name = steps.names.at(step)
    line.clear()
    chain = chains.remaining.at(step)
    if outcomes.at(step) is some(span) {
      outcome = if span.succeeded { "succeeded" } else { "failed" }
      line.add("{name}\t{outcome}\t{chain}\t{Int(span.worker) + 1}\t{span.start}\t{span.end}\t")
    } else {
      line.add("{name}\tskipped\t{chain}\t\t\t\t")
    }

    if outcomes.waited_for(step) is some(other) { line.add(steps.names.at(other)) }
    line.push('\n')
    add(line)
  }
}
