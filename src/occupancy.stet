// Works out from a run's times when each pool was full, and who waited there for whom. It stops the
// program if a pool ever had more steps running than slots.
import parallel
import ./steps { Micros, Steps, no_step }
import ./trace { Ledger }

// A time in which a pool held back one step, though not always the same one.
pub data Hold { from: Micros, to: Micros }

pub type Occupancy {
  // By step. It's empty in a file without pools.
  made_room_for: List<u32> = [],
  // At each moment, as many of these overlap as there are steps held back.
  pub readonly holds: List<Hold> = [],
  // For each pool, how long it was full while another of its steps was ready.
  pub readonly held_for: List<Micros> = [],
}

// For a file without pools.
pub fn Occupancy.empty() -> Occupancy { Occupancy {} }

// If the step's pool was full for some time while it was ready, this is the step whose end last
// made room there.
pub inline fn Occupancy.made_room_for(self, step: Int) -> u32? {
  other = try @made_room_for.get(step)
  if other == no_step { none } else { other }
}

// What happens at one moment is taken in this order. A step that takes no time only `passes`: it
// needs a free slot, but keeps it from nobody.
type Change = ends | becomes_ready | passes | starts

data Event { time: Micros, step: u32, change: Change }

// Ties keep the order of `members`.
fn events_of(members: [u32], spans: Ledger, ready_at: pure fn(Int) -> Micros) -> List<Event> {
  var events = List<Event>()
  events.reserve(3 * members.size)
  for step in members {
    span = spans.at(step) else continue
    events.push(Event { time: ready_at(step), step, change: :becomes_ready })
    if span.start == span.end {
      events.push(Event { time: span.start, step, change: :passes })
    } else {
      events.push(Event { time: span.start, step, change: :starts })
      events.push(Event { time: span.end, step, change: :ends })
    }
  }

  events.sort_by_int(event => 4 * event.time + Int(event.change))
  events
}

// What happened in one pool.
data History {
  // Each step that waited for a slot, and the one that made room.
  waits: List<(u32, u32)> = [],
  holds: List<Hold> = [],
  held_for: Micros = 0,
}

fn replay(events: [Event], slots: Int, ready_at: pure fn(Int) -> Micros) -> History {
  var history = History {}, running = 0, waiting = 0, made_room: Event? = none
  var held_since = List<Micros>(), now = 0
  for event in events {
    if running == slots and waiting > 0 { history.held_for += event.time - now }
    now = event.time
    match event.change {
      :ends => {
        if running == slots { made_room = event }
        running -= 1
      }
      :becomes_ready => waiting += 1
      :passes | :starts => {
        if running == slots { panic("a step started in a pool that was full") }
        if made_room is some(end) and end.time > ready_at(event.step) {
          history.waits.push((event.step, end.step))
        }

        waiting -= 1
        running += Int(event.change is :starts)
      }
    }

    // The waiting steps beyond the free slots are held back. An event changes that by at most one.
    held = waiting - (slots - running)
    if held > held_since.size { held_since.push(now) }
    if held < held_since.size and held_since.pop() is some(from) {
      history.holds.push(Hold { from, to: now })
    }
  }

  history
}

// `ready_at` says when a step that ran became ready.
pub fn Occupancy.new(steps: Steps, spans: Ledger, ready_at: pure fn(Int) -> Micros) -> Occupancy {
  var members = List.filled(steps.pools.size, List<u32>())
  for step in 0..steps.count() {
    if steps.membership.pool_of(step) is some(pool) { members[pool].push(u32(step)) }
  }

  histories = parallel.filled_by(members.size, pool => {
    replay(events_of(members[pool], spans, ready_at), steps.pools[pool].slots, ready_at)
  })

  var occupancy = Occupancy { made_room_for: List.filled(steps.count(), no_step) }
  for history in histories {
    for (step, other) in history.waits { occupancy.made_room_for[step] = other }
    occupancy.holds.extend(history.holds)
    occupancy.held_for.push(history.held_for)
  }

  occupancy
}
