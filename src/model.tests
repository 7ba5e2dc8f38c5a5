// Small generated builds, and slow, plain answers about them. These are written from the spec, and
// call none of the program's code.

import random
import sim

// A cached step has no cost or pool here, though its line in the file does.
pub data ModelStep {
  cost: Int,
  will_fail: Bool,
  needs: List<Int>,
  pool: Int? = none,
  is_cached: Bool = false,
}

// `slots` has each pool's number of them.
pub data Build { steps: List<ModelStep>, slots: List<Int> = [] }

type Cost = Int where 0 <= it <= 6
type Luck = Int where 0 <= it <= 7
type Needs = List<u8> where it.size <= 3

// What a test generates for each step. The costs are small, so that there are many ties.
pub data Sketch { cost: Cost, luck: Luck, needs: Needs, depth: u8 }
pub type Sketches = List<Sketch> where it.size <= 14

// Any step may need any other, or itself.
pub fn any_build(sketches: Sketches) -> Build {
  Build {
    steps: sketches.map(sketch => ModelStep {
      cost: sketch.cost,
      will_fail: sketch.luck == 5,
      needs: Set.of(sketch.needs.map(need => Int(need) % sketches.size)).keys(),
    }),
  }
}

// A step only needs shallower ones, which may be above or below it in the file.
pub fn acyclic_build(sketches: Sketches) -> Build {
  var build = any_build(sketches)
  for step in 0..sketches.size {
    build.steps[step].needs.retain(
      need => (sketches[need].depth, need) < (sketches[step].depth, step)
    )
  }

  build
}

// A build of up to 200 steps, which may be wide or narrow, tiny or slow, and in any order.
pub fn larger_build(seed: Int) -> Build {
  var rng = random.new(seed)
  count = 1 + rng.below(200)
  reach = [3, 20, count][rng.below(3)]
  costs = [3, 6, 150, 100_000][rng.below(4)]
  most_needs = [1, 3, 20][rng.below(3)]
  var places = List.filled_by(count, step => step)
  if rng.below(2) == 0 { rng.shuffle(edit places) }

  var steps = List.filled(count, ModelStep { cost: 0, will_fail: false, needs: [] })
  for depth, place in places {
    steps[place].cost = rng.below(costs)
    steps[place].will_fail = rng.below(100) == 0
    for _ in 0..min(rng.below(most_needs + 1), depth) {
      steps[place].needs.push_unique(places[depth - 1 - rng.below(min(reach, depth))])
    }
  }

  Build { steps }
}

// A few trees of steps, in any order, where many end together and half cost nothing.
pub fn tied_build(seed: Int) -> Build {
  var rng = random.new(seed)
  trees = 2 + rng.below(3)
  var places = List.filled_by(trees + rng.below(25), step => step)
  rng.shuffle(edit places)

  var steps = List.filled(places.size, ModelStep { cost: 1, will_fail: false, needs: [] })
  for depth in trees..places.size {
    edit step = steps[places[depth]]
    step.cost = rng.below(2)
    step.will_fail = rng.below(30) == 0
    for _ in 0..=Int(rng.below(5) == 0) { step.needs.push_unique(places[rng.below(depth)]) }
  }

  Build { steps }
}

// Many steps, in any order, that end together and share dependents. Of those, some cost nothing,
// some about 1% of the wait for them, and some need a slot. Up to 140 of the steps that end
// together cost nothing themselves, and have been held back until then.
pub fn crowded_build(seed: Int) -> Build {
  var rng = random.new(seed), steps = List<ModelStep>()
  wait = [250, 1000, 1050][rng.below(3)]
  steps.push(ModelStep { cost: wait, will_fail: false, needs: [], pool: 0 })
  for _ in 0..rng.below([1, 5, 140][rng.below(3)]) {
    steps.push(ModelStep { cost: 0, will_fail: false, needs: [], pool: 0 })
  }

  for _ in 0..rng.below(5) {
    steps.push(ModelStep { cost: wait, will_fail: false, needs: [] })
  }

  (reach, most_needs, free_tenths) = ([4, 1000][rng.below(2)], 1 + rng.below(4), rng.below(10))
  for _ in 0..rng.below([15, 100][rng.below(2)]) {
    var needs = List<Int>()
    for _ in 0..=rng.below(most_needs) {
      needs.push_unique(steps.size - 1 - rng.below(min([reach, 1000][rng.below(2)], steps.size)))
    }

    cost = if rng.below(10) < free_tenths { 0 } else { [1, 2, 3, 10, 11, 400][rng.below(6)] }
    pool: Int? = if rng.below(8) == 0 { rng.below(2) } else { none }
    steps.push(ModelStep { cost, will_fail: rng.below(40) == 0, needs, pool })
  }

  Build { steps, slots: [1, 1] }.shuffled(edit rng)
}

// The same steps, with their lines in another order.
pub fn Build.shuffled(self, edit rng: random.Rng) -> Build {
  var places = List.filled_by(@steps.size, step => step), build = copy self
  rng.shuffle(edit places)
  for number, step in @steps {
    build.steps[places[number]] = ModelStep { ..step, needs: step.needs.map(need => places[need]) }
  }

  build
}

// Mostly one step after another, and each either long or tiny, so that idle time has short gaps.
pub fn gapped_build(seed: Int) -> Build {
  var rng = random.new(seed), steps = List<ModelStep>(), needs = List<Int>()
  for _ in 0..=rng.below(6) {
    gate = steps.size
    steps.push(ModelStep { cost: [3, 99, 100, 101, 250][rng.below(5)], will_fail: false, needs })
    needs = [gate]
    for _ in 0..rng.below(5) {
      if rng.below(3) > 0 { needs.push(steps.size) }
      cost = [1, 1, 1, 2, 3, 120][rng.below(6)]
      steps.push(ModelStep { cost, will_fail: rng.below(40) == 0, needs: [gate] })
    }
  }

  Build { steps }
}

// The same steps, with some or all of them in up to three small pools.
pub fn Build.with_pools(self, seed: Int) -> Build {
  var rng = random.new(seed)
  slots = List.filled_by(1 + rng.below(3), _ => [1, 1, 2, 3][rng.below(4)])
  choices = slots.size + rng.below(3)
  steps = @steps.map(step => {
    choice = rng.below(choices)
    ModelStep { ..step, pool: if choice < slots.size { choice } else { none } }
  })

  Build { steps, slots }
}

// A test that calls this runs both on the build as it is, and with pools.
pub fn Build.with_and_without_pools(self) -> Build {
  if each(false, true) { @with_pools(Sim.below(1 << 30)) } else { self }
}

// The same steps, with a few or most of them cached.
pub fn Build.with_cached(self, seed: Int) -> Build {
  var rng = random.new(seed), build = copy self
  quarters = 1 + rng.below(3)
  for edit step in build.steps {
    if rng.below(4) < quarters and not step.will_fail {
      step = ModelStep { cost: 0, will_fail: false, needs: step.needs, is_cached: true }
    }
  }

  build
}

// A test that calls this runs both on the build as it is, and with cached steps.
pub fn Build.with_and_without_cached(self) -> Build {
  if each(false, true) { @with_cached(Sim.below(1 << 30)) } else { self }
}

// Whether `step` has succeeded once these have. A cached one has, if all its prerequisites have.
pub fn Build.is_met(self, step: Int, succeeded: Set<Int>) -> Bool {
  if not @steps[step].is_cached { return succeeded.has(step) }
  @steps[step].needs.all(need => @is_met(need, succeeded))
}

// Whether `step` is in no pool, or fewer of these steps are in its pool than that has slots.
pub fn Build.has_slot_for(self, step: Int, others: [Int]) -> Bool {
  pool = @steps[step].pool else return true
  others.count(other => @steps[other].pool == pool) < @slots[pool]
}

pub fn Build.file(self) -> Text {
  var file = ""
  for number, slots in @slots { file.add("pool p{number} {slots}\n") }
  for number, step in @steps {
    file.add(if step.is_cached { "s{number} {number}ms cached" } else { "s{number} {step.cost}us" })
    if step.is_cached and number % 4 < @slots.size { file.add(" in p{number % 4}") }
    if step.will_fail { file.add(" fails") }
    if step.pool is some(pool) { file.add(" in p{pool}") }
    if not step.needs.is_empty() { file.add(" after") }
    for need in step.needs { file.add(" s{need}") }
    file.add("\n")
  }

  file
}

// Whether `step` needs `other`, directly or through other steps.
pub fn Build.depends_on(self, step: Int, other: Int) -> Bool {
  var needed = Set.of(@steps[step].needs)
  for _ in @steps {
    for need in needed.keys() { needed.extend(@steps[need].needs) }
  }

  needed.has(other)
}

pub fn Build.remaining_chain(self, step: Int) -> Int {
  var longest = 0
  for number, other in @steps {
    if other.needs.has(step) { longest = max(longest, @remaining_chain(number)) }
  }

  @steps[step].cost + longest
}

pub fn Build.is_skipped(self, step: Int) -> Bool {
  any other in 0..@steps.size { @steps[other].will_fail and @depends_on(step, other) }
}

// When each step starts if a free worker always takes the step with the longest remaining
// chain of those that can start, and the first in the file if there's a tie.
pub fn Build.start_times(self, workers: Int) -> List<Int?> {
  var starts = List<Int?>.filled(@steps.size, none), running = Map<Int, Int>()
  var succeeded = Set<Int>(), now = 0
  loop {
    for number, step in @steps {
      if step.is_cached and starts[number] is none and @is_met(number, succeeded) {
        starts[number] = now
      }
    }

    while running.size < workers {
      var best: Int? = none
      for number, step in @steps {
        if starts[number] is not none or not step.needs.all(need => @is_met(need, succeeded)) {
          continue
        }

        if not @has_slot_for(number, running.keys()) { continue }
        if best is some(rival) and @remaining_chain(rival) >= @remaining_chain(number) { continue }
        best = number
      }

      chosen = best else break
      starts[chosen] = now
      running[chosen] = now + @steps[chosen].cost
    }

    now = running.values().min() else return starts
    for number, end in running {
      if end == now and not @steps[number].will_fail { succeeded.add(number) }
    }

    running.retain((_, end) => end != now)
  }
}

// The model's view of a run in progress.
pub data Progress { taken: Set<Int> = Set(), running: List<Int> = [], succeeded: Set<Int> = Set() }

// The ready steps that aren't held back, with the best one first.
pub fn Progress.can_start(self, build: Build) -> List<Int> {
  ready = List
    .filled_by(build.steps.size, step => step)
    .filter(step => not @taken.has(step) and not build.steps[step].is_cached)
    .filter(step => build.steps[step].needs.all(need => build.is_met(need, @succeeded)))
  var found = List<Int>()
  for step in ready.sorted_by(step => (-build.remaining_chain(step), step)) {
    if build.has_slot_for(step, @running + found) { found.push(step) }
  }

  found
}

pub fn Progress.end(edit self, build: Build, steps: [Int]) {
  @running.retain(step => not steps.has(step))
  @succeeded.extend(steps.filter(step => not build.steps[step].will_fail))
}

// Whether `step` is the only dependent of `leader` and waits for nothing else, or is so of a cached
// step that follows `leader` in turn.
fn Progress.follows(self, build: Build, step: Int, leader: Int) -> Bool {
  [need] = build.steps[step].needs.filter(it => not build.is_met(it, @succeeded)) else return false
  build.steps.count(other => other.needs.has(need)) == 1
    and (need == leader or build.steps[need].is_cached and @follows(build, need, leader))
}

// Each step has to be the best that can start, or else follow the step before it.
pub fn Progress.expect_right_batch(edit self, build: Build, given: [Int], fuse_limit: Int) {
  expect given.first() == @can_start(build).first()
  expect given.size <= 1 or given.all(step => build.steps[step].pool is none)
  expect given.size <= 1 or given.sum(step => build.steps[step].cost) <= fuse_limit
  for at, step in given {
    expect @can_start(build).first() == step or @follows(build, step, given[at - 1])
    expect @taken.add(step) and not build.steps[step].is_cached
    @running.push(step)
  }
}
