import ./helpers { plan_of }

test "a step that releases three others wakes two sleepers, unless a worker is still looking" {
  is_one_looking = each(false, true)
  plan = plan_of("a 1s\nb 1s after a\nc 1s after a\nd 1s after a")
  var dispatcher = Dispatcher.new(plan, 4, 0), first = Tray { worker: 0 }
  expect dispatcher.hand_over(plan, true, edit first) == :run_batch
  for worker in 1..4 {
    may_sleep = worker > 1 or not is_one_looking
    var other = Tray { worker: Worker(worker) }
    expect dispatcher.hand_over(plan, may_sleep, edit other)
      == if may_sleep { Next.sleep } else { Next.look_again }
    expect other.to_wake.is_empty()
  }

  expect dispatcher.hand_over(plan, true, edit first) == :run_batch
  expect first.has_news == is_one_looking
  if is_one_looking {
    expect first.to_wake == [3] and dispatcher.asleep == [2]
  } else {
    expect first.to_wake == [3, 2] and dispatcher.asleep == [1]
  }
}

test "workers sleep while steps are held back, and one is woken when a slot is left free" {
  plan = plan_of("pool p 1\na 1s in p\nb 1s in p\nc 1s in p\nlong 9s after a")
  var dispatcher = Dispatcher.new(plan, 3, 0), first = Tray { worker: 0 }
  expect dispatcher.hand_over(plan, true, edit first) == :run_batch
  for worker in 1..3 {
    var other = Tray { worker: Worker(worker) }
    expect dispatcher.hand_over(plan, true, edit other) == :sleep
  }

  expect dispatcher.hand_over(plan, true, edit first) == :run_batch
  expect first.pool() is none and first.to_wake == [2] and dispatcher.asleep == [1]
}
