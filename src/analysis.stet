// Runs the steps and works out all that the report needs, keeping the cores busy throughout.
//
// The estimates for other numbers of workers are simulations of their own, which don't depend on
// the run. So they share the cores with the analysis, and with a simulated run, but never with
// threads, whose times they would spoil.
import parallel
import ./cached
import ./chart
import ./forecast { Estimate, PoolEstimate }
import ./idle { Stretch, Usage }
import ./outcomes { Outcomes, Tally }
import ./plan { Plan }
import ./report
import ./simulation
import ./steps { Micros, Steps }
import ./threads { Diaries }
import ./trace { Trace, WorkerCount }

pub type Run = simulated(Trace, known: List<Estimate>) | on_threads(Diaries)

pub fn simulate(plan: Plan, workers: WorkerCount, fuse_limit: Micros) -> Run {
  ((traced, summary), early) = parallel.both_complete(
    () => simulation.run(plan, workers, fuse_limit),
    () => forecast.head_start(plan, workers, fuse_limit),
  )

  :simulated(traced, early + forecast.implied_by(summary, workers))
}

// `rows` are the timeline's, and `worst` the stretches that it labels.
pub data Findings {
  outcomes: Outcomes,
  tally: Tally,
  usage: Usage,
  worst: List<Stretch>,
  rows: List<Text>,
}

fn examine(steps: Steps, take traced: Trace) -> Findings {
  cached.add_spans(steps, edit traced.spans)
  outcomes = Outcomes.check(steps, traced)
  usage = idle.measure(steps, outcomes)
  (worst, (rows, tally)) = parallel.both_complete(
    () => report.worst_stretches(steps, outcomes, usage),
    () => (chart.worker_rows(outcomes.trace, usage.elapsed), outcomes.tally()),
  )

  Findings { outcomes, tally, usage, worst, rows }
}

pub fn analyze(
  steps: Steps,
  plan: Plan,
  workers: WorkerCount,
  fuse_limit: Micros,
  take run: Run,
) -> (Findings, List<Estimate>, List<PoolEstimate>) {
  known = if run is :simulated(_, early) { copy early } else { List<Estimate>() }
  var unexamined: Run? = run
  (findings, estimates) = parallel.both_complete(
    () => examine(steps, match take (unexamined.take() else panic("this is called once")) {
      :simulated(traced, _) => traced
      :on_threads(diaries) => diaries.into_trace()
    }),
    () => forecast.estimates(plan, workers, fuse_limit, known),
  )

  // One worker is never idle, so that needs no simulation.
  alone = Estimate { workers: 1, elapsed: findings.usage.working }
  pools = report.worst_pools(findings.outcomes)
  (findings, [alone] + estimates, forecast.with_larger_pools(plan, workers, fuse_limit, pools))
}
