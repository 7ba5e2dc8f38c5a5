// Puts a run into words.
import time
import unicode
import ./analysis { Findings, Forecasts }
import ./chart
import ./forecast { Estimate, PoolEstimate }
import ./idle { Stretch, Usage }
import ./largest { largest }
import ./outcomes { Outcomes }
import ./steps { Micros, Steps }
import ./trace { Trace }

// A chain, or the list of failures, shows this many steps and counts the rest.
const steps_shown = 5

const margin = "worker 256  ".size

// Rounds to three digits, or from a minute on to the second.
fn time_text(micros: Micros) -> Text {
  var unit = 1
  while micros / unit >= 1000 and unit < 1_000_000 { unit *= 10 }
  if micros >= 1m.micros() { unit = 1_000_000 }
  rounded = (micros + unit / 2) / unit * unit
  if rounded < 1h.micros() { return time.format_duration(rounded * 1us).replace("µ", "u") }

  // A total over all the workers may be more than a Duration holds.
  seconds = rounded / 1_000_000
  "{seconds / 3600}h{seconds / 60 % 60}m{seconds % 60}s"
}

fn ratio(part: Int, whole: Int) -> F64 { F64(part) / F64(whole) }

fn percent(part: Int, whole: Int) -> Text { "{(100.0 * ratio(part, whole)).to_fixed(1)}%" }

fn indented(lines: Str) -> Text { lines.lines().map(line => "  {line}\n").join("") }

// Lists the steps of a chain that took longest, with their times. `length` is the time from the
// chain's start to its end.
fn chain_table(chain: [(u32, Micros)], length: Micros, label: fn(u32) -> Text) -> Text {
  in_steps = chain.sum(((_, micros)) => micros)
  shown = largest(chain, steps_shown, ((_, micros)) => micros)
  var rows = List<List<Text>>()
  for (step, micros) in shown { rows.push([time_text(micros), label(step)]) }
  if chain.size > shown.size {
    rest = in_steps - shown.sum(((_, micros)) => micros)
    others = (chain.size - shown.size).with_noun("other step", "other steps")
    rows.push([time_text(rest), "({others})"])
  }

  // Every chain on real threads has some gaps, which are only worth a line above 1%.
  if length - in_steps > length / 100 { rows.push([time_text(length - in_steps), "(handover)"]) }
  indented(unicode.format_table(rows, [:right]))
}

// What the steps ran on.
pub type Machine = simulated | real(cores: Int)

fn summary(steps: Steps, findings: Findings, machine: Machine) -> Text {
  Findings { outcomes, tally, usage, .. } = findings
  workers = match machine {
    :simulated => outcomes.trace.workers.with_noun("simulated worker", "simulated workers")
    :real(_) => outcomes.trace.workers.with_noun("thread", "threads")
  }

  var text = "{steps.count().with_noun("step", "steps")} on {workers} "
  text.add("took {time_text(usage.elapsed)}: {tally.succeeded.with_commas()} succeeded, ")
  if not steps.cached.is_empty() { text.add("{tally.cached.with_commas()} cached, ") }
  text.add("{tally.failed.with_commas()} failed, {tally.skipped.with_commas()} skipped\n")
  if tally.failed == 0 { return text }

  var failed = List<Text>()
  for step in 0..steps.count() {
    if outcomes.at(step)?.succeeded == false { failed.push(steps.names.at(step)) }
    if failed.size == steps_shown { break }
  }

  text.add("Failed: {failed.join(", ")}")
  if tally.failed > steps_shown {
    text.add(" and {(tally.failed - steps_shown).with_commas()} more")
  }

  text + "\n"
}

// Steps spin until a deadline, so they go on "working" while their thread has no core. A reader has
// to know when the times can't be taken at face value.
fn crowding_note(threads: Int, cores: Int) -> Text {
  if threads <= cores { return "" }
  "Note: {threads} threads shared {cores.with_noun("core", "cores")}, which distorts these times. "
    + "--simulate gives each worker its own.\n"
}

fn timeline(rows: [Text], elapsed: Micros, worst: [Stretch]) -> Text {
  var text = "{"Timeline".pad_end(margin)}0s{time_text(elapsed).pad_start(chart.columns - 2)}\n"
  for index, row in rows { text.add("{"worker {index + 1}".pad_end(margin)}{row}\n") }

  if not worst.is_empty() {
    text.add("{"stretch".pad_end(margin)}{chart.stretch_row(worst, elapsed)}\n")
  }

  text + "{"".pad_end(margin)}{chart.legend}\n"
}

fn cause_label(steps: Steps, outcomes: Outcomes, step: u32) -> Text {
  name = steps.names.at(step)
  if outcomes.occupancy.made_room_for(step) is none { return name }
  pool = steps.membership.pool_of(step) else panic("only a step in a pool waits for a slot")
  "{name} (waited for a slot in {steps.pools[pool].name})"
}

fn idle_stretches(steps: Steps, findings: Findings) -> Text {
  Findings { outcomes, usage, worst, .. } = findings
  if worst.is_empty() {
    return "No idle stretches: there was always a step for every worker\n"
  }

  lacking = if steps.pools.is_empty() { "were ready" } else { "could start" }
  var text = "Idle stretches, when too few steps {lacking}\n"
  for index, blame in worst {
    stretch = blame.stretch
    length = stretch.to - stretch.from
    idle_workers = ratio(stretch.starved, length).to_fixed(1)
    text.add("{chart.label(index)}  At {time_text(stretch.from)}, for {time_text(length)}: ")
    text.add("{idle_workers} of {outcomes.trace.workers} workers idle, until ")
    if stretch.to == usage.elapsed {
      text.add("the run ended")
    } else {
      released = Int(blame.released).with_noun("step", "steps")
      text.add("{steps.names.at(blame.ended_by)} released {released}")
    }

    text.add(". They waited for:\n")
    causes = blame.causes(outcomes)
    text.add(indented(chain_table(causes, length, step => cause_label(steps, outcomes, step))))
  }

  if usage.stretches.size > worst.size {
    others = (usage.stretches.size - worst.size).with_noun("smaller stretch", "smaller stretches")
    rest = usage.starved() - worst.sum(blame => blame.stretch.starved)
    text.add("And {others}, with {time_text(rest)} of idle time in all\n")
  }

  text
}

fn time_spent(steps: Steps, usage: Usage, trace: Trace) -> Text {
  handovers = trace.handovers.with_noun("handover", "handovers")
  var parts: List<(Micros, Text)> = [
    (usage.working, "doing the steps' work"),
    (usage.none_ready, "idle, with no step ready"),
    (usage.handover, "idle, with a ready step not yet handed over ({handovers})"),
    (usage.overrun, "in steps that overran, as when a thread has to wait for a core"),
  ]
  if not steps.pools.is_empty() {
    parts.insert(2, (usage.held_back, "idle, with a ready step held back by a pool"))
  }

  total = usage.elapsed * trace.workers
  var rows = List<List<Text>>()
  for (micros, use) in parts { rows.push([time_text(micros), percent(micros, total), use]) }

  "Where the workers' time went\n" + indented(unicode.format_table(rows, [:right, :right]))
}

fn scaling(steps: Steps, path: [(u32, Micros)], estimates: [Estimate], work: Micros) -> Text {
  require work > 0

  length = path.sum(((_, cost)) => cost)
  var text = "The longest chain is {time_text(length)} of the {time_text(work)} of work, "
  text.add("which limits the speedup to {ratio(work, length).to_fixed(2)}x\n")
  text.add(chain_table(path, length, step => steps.names.at(step)))

  var rows: List<List<Text>> = [["workers", "time", "speedup", "busy"]]
  for estimate in estimates {
    speedup = ratio(work, estimate.elapsed)
    busy = percent(work, estimate.elapsed * estimate.workers)
    rows.push(["{estimate.workers}", time_text(estimate.elapsed), "{speedup.to_fixed(2)}x", busy])
  }

  text.add("\nWith a core for each worker, and if handovers took no time\n")
  text + indented(unicode.format_table(rows, [:right, :right, :right, :right]))
}

fn pools(steps: Steps, outcomes: Outcomes, estimates: [PoolEstimate]) -> Text {
  held_for = outcomes.occupancy.held_for
  var rows: List<List<Text>> = [["pool", "slots", "held for", "one more slot", "no limit"]]
  for PoolEstimate { pool, with_one_more, with_no_limit } in estimates {
    times = [held_for[pool], with_one_more, with_no_limit].map(time_text)
    rows.push([steps.pools[pool].name, "{steps.pools[pool].slots}"] + times)
  }

  var text = "Pools that held steps back, and the forecast if each were larger\n"
  text.add(indented(unicode.format_table(rows, [:left, :right, :right, :right, :right])))
  others = held_for.count(micros => micros > 0) - estimates.size
  if others > 0 {
    text.add("And {others.with_noun("more pool", "more pools")}\n")
  }

  text
}

// The whole report. A part that would have nothing to say is left out.
pub fn whole(
  steps: Steps,
  critical_path: [u32],
  findings: Findings,
  forecasts: Forecasts,
  machine: Machine,
) -> Text {
  Findings { outcomes, usage, worst, rows, .. } = findings
  var opening = summary(steps, findings, machine)
  if machine is :real(cores) { opening.add(crowding_note(outcomes.trace.workers, cores)) }

  var parts: List<Text> = [opening]
  if usage.elapsed > 0 {
    parts.push(timeline(rows, usage.elapsed, worst.map(blame => blame.stretch)))
    parts.push(idle_stretches(steps, findings))
    parts.push(time_spent(steps, usage, outcomes.trace))
  }

  if usage.working > 0 {
    path = critical_path.map(step => (step, steps.costs.at(step)))
    parts.push(scaling(steps, path, forecasts.by_workers, usage.working))
  }

  if not forecasts.by_pool.is_empty() { parts.push(pools(steps, outcomes, forecasts.by_pool)) }
  parts.join("\n")
}
