import ./helpers { FewWorkers, SmallLimit, plan_of }
import ./model { Progress, Sketches }

fn steps_in(plan: Plan, batch: Batch) -> List<Int> {
  batch.jobs.map(job => Int(plan.steps[job.rank]))
}

test "in whatever order workers come back, each is given the best ready step" (
  sketches: Sketches,
  workers: FewWorkers,
  fuse_limit: SmallLimit,
  turns: [u8; 48],
) {
  build = model.acyclic_build(sketches).with_and_without_pools().with_and_without_cached()
  plan = plan_of(build.file())
  var dealer = Scheduler.new(plan, plan.limits, workers, fuse_limit), progress = Progress {}
  var batches = List.filled_by(workers, _ => Batch.new()), decrements = Decrements.new()
  for turn in turns {
    edit batch = batches[Int(turn) % workers]
    for job in batch.jobs { decrements.add(plan.dependents.targets, job.from, job.to) }
    progress.end(build, steps_in(plan, batch))
    dealer.finish(plan, edit decrements)
    if batch.pool.take() is some(pool) { dealer.ready.free_slot(pool) }
    batch.jobs.clear()
    if dealer.ready.size() > 0 { dealer.fill(plan, edit batch) }
    progress.expect_right_batch(build, steps_in(plan, batch), fuse_limit)
  }
}
