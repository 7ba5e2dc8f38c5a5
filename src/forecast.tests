import sim
import ./helpers { FewWorkers, critical_path_of, estimates_of, plan_of }
import ./model { Sketches }
import ./plain_run

test "the counts go past the one that was used" {
  expect counts_to_compare(1) == [1, 2, 4, 8]
  expect counts_to_compare(6) == [1, 2, 4, 6, 8, 16]
  expect counts_to_compare(256) == [1, 2, 4, 8, 16, 32, 64, 128, 256]
}

// The upper limit is Graham's, which holds for any scheduler that never idles while a step is
// ready.
test "an estimate is within the known limits" (sketches: Sketches, workers: FewWorkers) {
  build = model.acyclic_build(sketches).with_and_without_cached()
  chain = critical_path_of(build.file()).sum(((_, cost)) => cost)
  var work = 0
  for number, step in build.steps {
    if not build.is_skipped(number) { work += step.cost }
  }

  for estimate in estimates_of(build.file(), workers, 0) {
    expect estimate.elapsed >= max(chain, work.ceil_div(estimate.workers))
    expect estimate.elapsed <= chain + (work - chain) / estimate.workers
  }
}

test "an estimate that's inferred is what a simulation would give" (seed: u32) {
  build = model.larger_build(seed).with_and_without_pools().with_and_without_cached()
  workers: WorkerCount = sim.one_of([1, 3, 8, 20, 64])
  fuse_limit = sim.one_of([0, 50])
  plan = plan_of(build.file())
  expect estimates_of(build.file(), workers, fuse_limit)
    == counts_to_compare(workers).map(count => {
      Estimate { workers: count, elapsed: simulation.elapsed(plan, plan.limits, count, fuse_limit) }
    })
}

test "a pool's forecasts are plain simulations of the build with only that pool changed" (
  seed: u32,
) {
  build = model.larger_build(seed).with_pools(seed).with_and_without_cached()
  workers: WorkerCount = sim.one_of([1, 3, 8, 64])
  fuse_limit = sim.one_of([0, 50])
  pool = Sim.below(build.slots.size)
  expected = [build.slots[pool] + 1, 1000].map(slots => {
    var larger = copy build
    larger.slots[pool] = slots
    plain_run.simulated(larger, workers, fuse_limit).0.filter_map(span => span?.end).max() else 0
  })

  expect with_larger_pools(plan_of(build.file()), workers, fuse_limit, [pool])
    == [PoolEstimate { pool, with_one_more: expected[0], with_no_limit: expected[1] }]
}
