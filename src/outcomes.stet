// Checks a finished run against the file's own graph, so that a fault in the ranks, the fusing or
// the threads stops the program, and can't end up in a report.
import parallel
import ./occupancy { Occupancy }
import ./order { Order }
import ./steps { Micros, Steps, no_step }
import ./trace { Ledger, Span, Trace }

// How many edges ahead the check asks for a prerequisite's span.
const lookahead = 48

pub type Outcomes {
  pub readonly trace: Trace,
  blamed: List<u32>,
  pub readonly occupancy: Occupancy,
}

spec fn waited_for_prerequisites(steps: Steps, spans: Ledger, step: Int) -> Bool {
  if spans.at(step) is some(span) {
    every prerequisite in steps.prerequisites.of(step) {
      spans.at(prerequisite) is some(earlier) and earlier.succeeded and earlier.end <= span.start
    }
  } else {
    true
  }
}

spec fn had_reason_if_skipped(steps: Steps, spans: Ledger, step: Int) -> Bool {
  spans.at(step) is not none or any prerequisite in steps.prerequisites.of(step) {
    not (spans.at(prerequisite) is some(earlier) and earlier.succeeded)
  }
}

spec fn keeps_rules(steps: Steps, spans: Ledger, step: Int) -> Bool {
  waited_for_prerequisites(steps, spans, step) and had_reason_if_skipped(steps, spans, step)
}

spec fn has_succeeded(spans: Ledger, step: Int) -> Bool {
  spans.at(step) is some(span) and span.succeeded
}

spec fn end_of(spans: Ledger, step: Int) -> Int { spans.at(step)?.end else 0 }

// A step that ran waited for the prerequisite that ended last, and one that was skipped for a
// prerequisite that didn't succeed. If several fit, it's the first.
spec fn is_to_blame(steps: Steps, spans: Ledger, step: Int, blamed: u32) -> Bool {
  needs = steps.prerequisites.of(step)
  if needs.is_empty() { return blamed == no_step }
  any at in 0..needs.size {
    needs[at] == blamed
      and if spans.at(step) is none {
        is_first_unmet(spans, needs, at)
      } else {
        is_latest(spans, needs, needs.size, at)
      }
  }
}

spec fn is_first_unmet(spans: Ledger, needs: [u32], at: Int) -> Bool {
  0 <= at < needs.size
    and not has_succeeded(spans, needs[at])
    and every before in 0..at { has_succeeded(spans, needs[before]) }
}

// Whether `needs[at]` is the first to end last, among the first `count`.
spec fn is_latest(spans: Ledger, needs: [u32], count: Int, at: Int) -> Bool {
  0 <= at < count <= needs.size
    and (every other in 0..count { end_of(spans, needs[other]) <= end_of(spans, needs[at]) })
    and every before in 0..at { end_of(spans, needs[before]) < end_of(spans, needs[at]) }
}

// Returns the prerequisite that the step waited for, or none if it broke a rule.
inline fn judge_step(steps: Steps, spans: Ledger, step: Int) -> u32? {
  claim (result is not none) == keeps_rules(steps, spans, step)
  claim if result is some(blamed) { is_to_blame(steps, spans, step, blamed) }

  prerequisites = steps.prerequisites.of(step)
  span = spans.at(step)
    else return prerequisites[
      try prerequisites.find_where(other => spans.at(other)?.succeeded != true)
    ]

  upcoming = steps.prerequisites.targets[steps.prerequisites.starts[step]..]
  var last = prerequisites.first() else no_step, last_end = Int.min_value()
  spec var last_at = 0
  for at, other in prerequisites {
    invariant if at == 0 {
      last_at == 0 and last_end == Int.min_value()
    } else {
      is_latest(spans, prerequisites, at, last_at) and last_end == end_of(spans, last)
    }

    invariant last == (prerequisites.get(last_at) else no_step)

    if at + lookahead < upcoming.size { spans.prefetch(upcoming[at + lookahead]) }
    earlier = try spans.at(other)
    if not earlier.succeeded or earlier.end > span.start { return none }
    spec last_at = if earlier.end > last_end { at } else { last_at }
    last = if earlier.end > last_end { other } else { last }
    last_end = max(last_end, earlier.end)
  }

  last
}

inline fn check_step(steps: Steps, spans: Ledger, step: Int) -> u32 {
  judge_step(steps, spans, step) else panic("a step ran too soon, or was wrongly skipped")
}

// The check never stops a step that kept the rules. `never panics` can't have a condition, so it
// needs a function of its own, which only the tests call.
fn check_sound_step(steps: Steps, spans: Ledger, step: Int) -> u32 {
  proved require steps.prerequisites.is_well_formed() and spans.size() == steps.count()
  proved require 0 <= step < steps.count() and keeps_rules(steps, spans, step)
  claim never panics

  check_step(steps, spans, step)
}

spec fn is_sound(steps: Steps, spans: Ledger) -> Bool {
  every step in 0..steps.count() { keeps_rules(steps, spans, step) }
}

// Whether the step needs one that failed, through at most `links` prerequisites.
spec fn depends_on_failure(steps: Steps, spans: Ledger, step: Int, links: Int) -> Bool {
  decreases links

  links > 0 and any other in 0..spans.size() {
    steps.prerequisites.has(step, other)
      and (spans.at(other)?.succeeded == false
        or depends_on_failure(steps, spans, other, links - 1))
  }
}

// The check only looks at a step's own prerequisites. In a graph with no cycle, that's enough.
pub proof fn skips_just_what_depends_on_failure(
  steps: Steps,
  order: Order,
  spans: Ledger,
  step: Int,
  links: Int,
) {
  require steps.prerequisites.is_well_formed() and order.suits(steps.prerequisites)
  require spans.size() == steps.count() and is_sound(steps, spans)
  require 0 <= step < steps.count() and links >= order.position_of(step)
  claim (spans.at(step) is none) == depends_on_failure(steps, spans, step, links)
  decreases links

  prove every other: u32 {
    if steps.prerequisites.has(step, other) {
      links > 0 and (spans.at(other) is none) == depends_on_failure(steps, spans, other, links - 1)
    }
  } by {
    skips_just_what_depends_on_failure(steps, order, spans, other, links - 1)
  }

  prove keeps_rules(steps, spans, step)
}

// When a step that ran became ready, given the prerequisite that's blamed for each.
inline fn ready_time(spans: Ledger, blamed: [u32], step: Int) -> Micros {
  if blamed[step] == no_step { return 0 }
  spans.at(blamed[step])?.end else panic("the step's prerequisites ran")
}

// Whether `other` gave up a slot in the step's pool, after the step was ready and before it
// started.
spec fn could_make_room(steps: Steps, spans: Ledger, step: Int, other: Int) -> Bool {
  steps.membership.pool_of(step) is some(pool)
    and steps.membership.pool_of(other) == pool
    and spans.at(step) is some(span)
    and spans.at(other) is some(earlier)
    and earlier.start < earlier.end <= span.start
    and every need in steps.prerequisites.of(step) { end_of(spans, need) < earlier.end }
}

fn confirms_room(steps: Steps, spans: Ledger, step: Int, other: Int) -> Bool {
  claim result == could_make_room(steps, spans, step, other)

  pool = steps.membership.pool_of(step) else return false
  if steps.membership.pool_of(other) != pool { return false }
  span = spans.at(step) else return false
  earlier = spans.at(other) else return false
  earlier.start < earlier.end <= span.start
    and steps.prerequisites.of(step).all(need => (spans.at(need)?.end else 0) < earlier.end)
}

fn check_pools(steps: Steps, spans: Ledger, blamed: [u32]) -> Occupancy {
  claim every step in 0..steps.count() {
    if result.made_room_for(step) is some(other) { could_make_room(steps, spans, step, other) }
  }

  if steps.pools.is_empty() { return Occupancy.empty() }
  found = Occupancy.new(steps, spans, step => ready_time(spans, blamed, step))
  for step in 0..steps.count() {
    if found.made_room_for(step) is some(other) and not confirms_room(steps, spans, step, other) {
      panic("a step was blamed for a slot that it didn't free in time")
    }
  }

  found
}

pub fn Outcomes.check(steps: Steps, take trace: Trace) -> Outcomes {
  require trace.spans.size() == steps.count()
  claim every step in 0..steps.count() { result.at(step) == (old trace).spans.at(step) }
  claim is_sound(steps, result.trace.spans)
  claim every step in 0..steps.count() {
    is_to_blame(steps, result.trace.spans, step, result.blamed_prerequisite(step) else no_step)
  }

  // A step waited for that prerequisite, or else for a step that freed a slot in its pool.
  claim every step in 0..steps.count() {
    if result.occupancy.made_room_for(step) is some(other) {
      result.waited_for(step) == other and could_make_room(steps, result.trace.spans, step, other)
    } else {
      result.waited_for(step) == result.blamed_prerequisite(step)
    }
  }

  blamed = parallel.filled_by(steps.count(), step => check_step(steps, trace.spans, step))
  occupancy = check_pools(steps, trace.spans, blamed)
  Outcomes { trace, blamed, occupancy }
}

pub inline fn Outcomes.size(self) -> Size { @trace.spans.size() }

// Returns the step's span, by its number in the file, or none if it was skipped.
pub inline fn Outcomes.at(self, step: Int) -> Span? { @trace.spans.at(step) }

pub inline fn Outcomes.span(self, step: Int) -> Span { @at(step) else panic("the step ran") }

// For a step that ran, this is the prerequisite that ended last, and so released it. For one that
// was skipped, it's the first that didn't succeed.
pub inline fn Outcomes.blamed_prerequisite(self, step: Int) -> u32? {
  if @blamed[step] == no_step { none } else { @blamed[step] }
}

pub inline fn Outcomes.ready_at(self, step: Int) -> Micros {
  ready_time(@trace.spans, @blamed, step)
}

// A step that had to wait for a slot is said to have waited for that, and not for a prerequisite.
pub inline fn Outcomes.waited_for(self, step: Int) -> u32? {
  @occupancy.made_room_for(step) else @blamed_prerequisite(step)
}

pub data Tally { succeeded: Int, cached: Int, failed: Int, skipped: Int }

pub fn Outcomes.tally(self) -> Tally {
  var succeeded = 0, cached = 0, skipped = 0
  for step in 0..@size() {
    match @at(step) {
      none => skipped += 1
      some(span) if span.worker is none => cached += 1
      some(span) => succeeded += Int(span.succeeded)
    }
  }

  Tally { succeeded, cached, failed: @size() - succeeded - cached - skipped, skipped }
}
