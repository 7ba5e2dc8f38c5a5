import ./helpers { plan_of }
import ./model { Sketches }

// Short chains are ranked by counting, and long ones by sorting.
test "steps are ranked by their chains, and then by their places" (sketches: Sketches) {
  var build = model.acyclic_build(sketches).with_and_without_cached()
  scale = each(1, 1_000_000_000)
  for edit step in build.steps { step.cost *= scale }
  plan = plan_of(build.file())
  expect plan.steps
    == List.filled_by(sketches.size, step => u32(step)).sorted_by(it => -build.remaining_chain(it))
  for rank, step in plan.steps {
    expect plan.costs.at(rank) == build.steps[step].cost
    expect plan.failing.has(rank) == build.steps[step].will_fail
    expect plan.cached.has(rank) == build.steps[step].is_cached
  }
}
