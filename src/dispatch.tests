import ./fake_cells { FakeCells, Shared, Words }
import ./helpers { plan_of }

test "the lock's word holds the largest state" {
  state = State { ready: 1 << 29, front: 1 << 23, busy_workers: max_workers }
  expect State.of(state.word()) == state and state.word() != locked
}

test "a step that releases three others wakes two sleepers, unless a worker is still looking" {
  is_one_looking = each(false, true)
  plan = plan_of("a 1s\nb 1s after a\nc 1s after a\nd 1s after a")
  fake = FakeCells {}
  with Shared = Words.new(cells_needed(plan)) {
    prepare(fake, plan)
    var first = new(fake, plan, 0, 4, 0), batch = Batch.new(), to_wake = List<Worker>()
    expect first.hand_over(plan, true, edit batch, edit to_wake) == :run_batch
    first.begin(plan, batch.jobs[0])
    for worker in 1..4 {
      may_sleep = worker > 1 or not is_one_looking
      var other = new(fake, plan, Worker(worker), 4, 0)
      expect other.hand_over(plan, may_sleep, edit batch, edit to_wake)
        == if may_sleep { Next.sleep } else { Next.look_again }
    }

    expect to_wake.is_empty() and not has_news(fake)
    expect first.hand_over(plan, true, edit batch, edit to_wake) == :run_batch
    expect has_news(fake) and not is_asleep(fake, 3)
    if is_one_looking {
      expect to_wake == [3] and is_asleep(fake, 2)
    } else {
      expect to_wake == [3, 2] and is_asleep(fake, 1)
    }
  }
}
