import ./helpers { plan_of }

type Change = add(u8) | take_best | free_slot(u8)
type Limit = Int where 1 <= it <= 3

const count = 12

// Every third step is in no pool. The first four are ready at the start, and ranks follow the file.
fn plan_with_two_pools() -> Plan {
  lines = List.filled_by(count, step => {
    "s{step} 0s {["in p", "in q", ""][step % 3]} {if step < 4 { "" } else { "after s0" }}\n"
  })

  plan_of("pool p 1\npool q 1\n" + lines.join(""))
}

test "the steps that can start are each pool's best, one for each free slot" (
  changes: List<Change>,
  first_limit: Limit,
  second_limit: Limit?,
) {
  limits: List<Size?> = [first_limit, second_limit, none]
  var ready = ReadySteps.new(plan_with_two_pools(), limits[..2])
  var waiting: List<Rank> = [0, 1, 2, 3], running = [0, 0, 0]
  for change in changes {
    can_start = waiting.filter(rank => {
      ahead = waiting.count(other => other % 3 == rank % 3 and other < rank)
      running[rank % 3] + ahead < (limits[rank % 3] else Int.max_value())
    })

    expect ready.size() == can_start.size
    for rank in 0..u32(count) { expect ready.queue.is_queued(rank) == can_start.has(rank) }
    match change {
      :add(number) => if not waiting.has(number % count) {
        waiting.push(number % count)
        ready.add(number % count)
      }
      :take_best => if can_start.min() is some(best) {
        expect ready.peek() == best
        expect ready.take_peeked(ready.peek()) == if best % 3 < 2 { best % 3 } else { none }
        waiting.retain(rank => rank != best)
        running[best % 3] += 1
      }
      :free_slot(number) => if running[number % 2] > 0 {
        running[number % 2] -= 1
        ready.free_slot(number % 2)
      }
    }
  }
}
