// Runs the steps and works out all that the report needs, keeping the cores busy throughout.
//
// The estimates for other numbers of workers are simulations of their own, which don't depend on
// the run. So they share the cores with the analysis, and with a simulated run, but never with
// threads, whose times they would spoil.
import parallel
import ./cached
import ./chart
import ./forecast { Estimate, PoolEstimate }
import ./idle { Blame, Usage }
import ./largest { largest }
import ./outcomes { Outcomes, Tally }
import ./plan { Plan }
import ./simulation
import ./steps { Micros, Steps }
import ./threads { Diaries }
import ./trace { Trace, WorkerCount }

// A report has to stay readable for a million steps, so it shows this many, and counts the rest.
const stretches_shown = 8
const pools_shown = 5

// A finished run, before it's been checked. A simulated one comes with some of the estimates.
pub type Recording = simulated(Trace, known: List<Estimate>) | on_threads(Diaries)

pub fn simulate(plan: Plan, workers: WorkerCount, fuse_limit: Micros) -> Recording {
  ((traced, summary), early) = parallel.both_complete(
    () => simulation.run(plan, workers, fuse_limit),
    () => forecast.head_start(plan, workers, fuse_limit),
  )

  :simulated(traced, early + forecast.implied_by(summary, workers))
}

// The stretches that the timeline labels and explains.
fn worst_stretches(steps: Steps, outcomes: Outcomes, usage: Usage) -> List<Blame> {
  worst = largest(usage.stretches, stretches_shown, stretch => stretch.starved)
  idle.explain(steps, outcomes, worst)
}

// The pools that held steps back for longest, with the longest first.
fn worst_pools(outcomes: Outcomes) -> List<Int> {
  held_for = outcomes.occupancy.held_for
  holding = List.filled_by(held_for.size, pool => pool).filter(pool => held_for[pool] > 0)
  largest(holding, pools_shown, pool => held_for[pool]).sorted_by(pool => -held_for[pool])
}

// `rows` are the timeline's, and `worst` the stretches that it labels.
pub data Findings {
  outcomes: Outcomes,
  tally: Tally,
  usage: Usage,
  worst: List<Blame>,
  rows: List<Text>,
}

// Checks a run, and works out what the report says of it.
pub fn examine(steps: Steps, take traced: Trace) -> Findings {
  cached.add_spans(steps, edit traced.spans)
  outcomes = Outcomes.check(steps, traced)
  usage = idle.measure(steps, outcomes)
  (worst, (rows, tally)) = parallel.both_complete(
    () => worst_stretches(steps, outcomes, usage),
    () => (chart.worker_rows(outcomes.trace, usage.elapsed), outcomes.tally()),
  )

  Findings { outcomes, tally, usage, worst, rows }
}

// How long the run would take on other numbers of workers, and with each of the worst pools larger.
pub data Forecasts { by_workers: List<Estimate>, by_pool: List<PoolEstimate> }

pub fn analyze(
  steps: Steps,
  plan: Plan,
  workers: WorkerCount,
  fuse_limit: Micros,
  take recording: Recording,
) -> (Findings, Forecasts) {
  known = if recording is :simulated(_, early) { copy early } else { List<Estimate>() }
  var unexamined: Recording? = recording
  (findings, estimates) = parallel.both_complete(
    () => examine(steps, match take (unexamined.take() else panic("this is called once")) {
      :simulated(traced, _) => traced
      :on_threads(diaries) => diaries.into_trace()
    }),
    () => forecast.estimates(plan, workers, fuse_limit, known),
  )

  // One worker is never idle, so that needs no simulation.
  alone = Estimate { workers: 1, elapsed: findings.usage.working }
  by_pool = forecast.with_larger_pools(plan, workers, fuse_limit, worst_pools(findings.outcomes))
  (findings, Forecasts { by_workers: [alone] + estimates, by_pool })
}
