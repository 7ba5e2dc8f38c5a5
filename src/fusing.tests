import ./helpers { plan_of }

fn first_batch(file: Str, workers: WorkerCount, fuse_limit: Micros) -> List<Int> {
  plan = plan_of(file)
  var dealer = Scheduler.new(plan, plan.limits, workers, fuse_limit), batch = Batch.new()
  dealer.fill(plan, edit batch)
  steps_in(plan, batch)
}

test "a chain is fused up to the limit" {
  file = "a 2us\nb 2us after a\nc 0s after b\nd 2us after c"
  expect first_batch(file, 4, 7) == [0, 1, 2, 3]
  expect first_batch(file, 4, 6) == [0, 1, 2]
  expect first_batch(file, 4, 4) == [0, 1]
  expect first_batch(file, 4, 3) == [0]
  expect first_batch("a 0s\nb 0s after a\nc 0s", 1, 0) == [0]
}

test "a chain isn't fused across a fork, or a join that's still waiting" {
  expect first_batch("a 1us\nb 1us after a\nc 1us after a", 4, 50) == [0]
  expect first_batch("a 1us\nb 1us\nc 1us after a b", 4, 50) == [0]
}

test "a chain is fused across cached steps, which use none of the limit" {
  file = "a 2us\nx 1s cached after a\ny 1s cached after x\nb 2us after y"
  expect first_batch(file, 4, 4) == [0, 3]
  expect first_batch(file, 4, 3) == [0]
  expect first_batch("a 2us\nx 1s cached\nb 2us after a x", 4, 4) == [0, 2]
  expect first_batch("a 2us\nb 1us\nx 1s cached after a b\nc 1us after x", 4, 50) == [0]
}

test "ready steps are fused up to a fair share" {
  file = "a 1us\nb 1us\nc 1us\nd 1us\ne 1us\nf 1us"
  expect first_batch(file, 2, 50) == [0, 1, 2]
  expect first_batch(file, 2, 2) == [0, 1]
  expect first_batch(file, 4, 50) == [0]
}

test "a tiny step that a long one waits for isn't fused with filler" {
  expect first_batch("gate 1us\nlong 1s after gate\nfiller 1us\nmore 1us", 1, 50) == [0]
}

test "a step in a pool is never fused, and isn't passed over if it can start" {
  expect first_batch("pool p 9\na 1us in p\nb 1us after a\nc 1us", 1, 50) == [0]
  expect first_batch("pool p 9\na 1us\nb 1us after a\nc 1us in p after b", 1, 50) == [0, 1]
  expect first_batch("pool p 9\na 4us\nb 3us\nc 2us in p\nd 1us", 1, 50) == [0, 1]
}

test "steps that are held back don't add to a fair share" {
  file = "a 2us\nb 2us\n" + List.filled_by(4, step => "s{step} 1us in p\n").join("")
  expect first_batch(file + "pool p 1", 2, 50) == [0]
  expect first_batch(file + "pool p 2", 2, 50) == [0, 1]
}
