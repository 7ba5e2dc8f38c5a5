// Puts the pieces of a file of build steps together, in flat arrays.
import bitset { BitSet }
import parallel
import ./edges { Edges }
import ./name_index { NameIndex, Repeat, Unknown, unresolved }
import ./names { Names }
import ./numbers { Numbers }
import ./pieces { Gap, Piece, PoolLine }
import ./pools { Membership, Pool, max_slots }

// A Graph holds 2^30 edges, and naming a prerequisite takes at least two bytes. This also keeps
// every index within a u32.
pub const max_file_bytes = 1 << 31

// This keeps a run's time within an Int, even when it's added up over all the workers.
const max_total_years = 500
const max_total_cost = max_total_years * 365 * 24 * 3600 * 1_000_000

pub type Micros = Int

// Stands for no step, in less space than an optional.
pub const no_step = u32.max_value()

// The steps in the file's order. A step's number is its index in each list.
pub data Steps {
  names: Names = Names.new(),
  costs: Numbers = Numbers.new(),
  total_cost: Micros = 0,
  failing: BitSet = BitSet.new(),
  // These cost nothing and are in no pool, whatever their lines say.
  cached: BitSet = BitSet.new(),
  // Each step's are in the file's order, and none is repeated.
  prerequisites: Edges = Edges {},
  // Whether every step comes after its prerequisites, as in most generated files.
  is_in_order: Bool = true,
  pools: List<Pool> = [],
  membership: Membership = Membership.new(),
}

pub inline fn Steps.count(self) -> Int { @prerequisites.node_count() }

pub data InvalidLine { line_number: Int, problem: Problem }

pub type Problem =
  | not_utf8
  | unprintable_name
  | missing_cost
  | invalid_cost(Text)
  | too_much_work
  | fails_and_cached
  | unexpected_word(Text)
  | missing_prerequisite
  | text_after_cr
  | defined_twice(name: Text, first_line: Int)
  | unknown_prerequisite(Text)
  | invalid_pool
  | unprintable_pool
  | missing_pool
  | declared_twice(name: Text, first_line: Int)
  | unknown_pool(Text)

pub fn InvalidLine.message(self) -> Text {
  reason: Text = match @problem {
    :not_utf8 => "it isn't UTF-8"
    :unprintable_name => "the step's name has a control character"
    :missing_cost => "expected a cost after the step's name, such as 20ms"
    :invalid_cost(word) => "'{word}' isn't a cost such as 50us, 20ms or 1.5s"
    :too_much_work => "the costs add up to more than {max_total_years} years"
    :fails_and_cached => "a step can't be marked both 'fails' and 'cached'"
    :unexpected_word(word) => {
      "expected [fails|cached] [in POOL] [after STEP...] after the cost, but found '{word}'"
    }
    :missing_prerequisite => "expected a step's name after 'after'"
    :text_after_cr => "a comment goes on after a CR, but only LF or CR LF ends a line"
    :defined_twice(name, first_line) => "'{name}' is already defined on line {first_line}"
    :unknown_prerequisite(name) => "no step is named '{name}'"
    :invalid_pool => "expected pool NAME SLOTS, with a whole number of slots from 1 to {max_slots}"
    :unprintable_pool => "the pool's name has a control character"
    :missing_pool => "expected a pool's name after 'in'"
    :declared_twice(name, first_line) =>
      "the pool '{name}' is already declared on line {first_line}"
    :unknown_pool(name) => "no pool is named '{name}'"
  }

  "line {@line_number}: {reason}"
}

// Returns the mistake that's higher in the file, or `first` if they share a line.
fn earlier(first: InvalidLine?, second: InvalidLine) -> InvalidLine {
  if first is some(mistake) and mistake.line_number <= second.line_number {
    mistake
  } else {
    second
  }
}

// Where a piece's steps begin, and the names of its unresolved prerequisites.
data Part { first_step: Int, first_wanted: Int }

// The steps that have been read so far. Some of their prerequisites are still `unresolved`.
pub type Loader {
  steps: Steps = Steps {},
  hashes: List<u32> = [],
  wanted: List<u8> = [],
  parts: List<Part> = [],
  pool_lines: List<PoolLine> = [],
  // The steps that are in a pool, and the name of each one's.
  pooled: List<u32> = [],
  wanted_pools: Names = Names.new(),
  gaps: List<Gap> = [],
  skipped_lines: u32 = 0,
  // The first mistake that could be seen without the index of names. Nothing after it is added.
  mistake: InvalidLine? = none,
}

pub fn Loader.new() -> Loader { Loader {} }

fn Loader.line_of(self, step: Int) -> Int {
  gaps_above = @gaps.partition_point(gap => gap.step <= step)
  1 + step + (@gaps[..gaps_above].last()?.skipped_lines else 0)
}

// Adds the file's next piece.
pub simd fn Loader.add(edit self, piece: Piece) {
  if @mistake is not none { return }

  first_step = u32(@hashes.size)
  @parts.push(Part { first_step, first_wanted: @wanted.size })
  @steps.names.append(piece.names)
  @steps.costs.extend(piece.costs)
  for step in piece.failing { @steps.failing.add(first_step + step) }
  for step in piece.cached { @steps.cached.add(first_step + step) }
  @hashes.extend(piece.hashes)
  @wanted.extend(piece.wanted)
  for step in piece.pooled { @pooled.push(first_step + step) }
  @wanted_pools.append(piece.wanted_pools)
  for line in piece.pool_lines {
    @pool_lines.push(PoolLine {
      ..line,
      line_number: line.line_number + first_step + @skipped_lines,
    })
  }

  edit needs = @steps.prerequisites
  first_edge = u32(needs.targets.size)
  for end in piece.prerequisites.starts[1..] { needs.starts.push(first_edge + end) }
  for target in piece.prerequisites.targets {
    needs.targets.push(target + if target < unresolved { first_step } else { 0 })
  }

  for gap in piece.gaps {
    @gaps.push(Gap {
      step: first_step + gap.step,
      skipped_lines: @skipped_lines + gap.skipped_lines,
    })
  }

  @skipped_lines += piece.skipped_lines
  for step, cost in piece.costs {
    @steps.total_cost += cost
    if @steps.total_cost > max_total_cost {
      @mistake = InvalidLine { line_number: @line_of(first_step + step), problem: :too_much_work }
      @hashes.truncate(first_step + step + 1)
      return
    }
  }

  if piece.problem is some(problem) {
    @mistake = InvalidLine { line_number: @line_of(@hashes.size), problem }
  }
}

// Returns each pool's number by its name. A pool that's declared twice is kept as a mistake.
fn Loader.number_pools(edit self) -> Map<Text, u32> {
  var numbers = Map<Text, u32>()
  for number, PoolLine { pool, line_number } in @pool_lines {
    if numbers.put(pool.name, u32(number)) is some(first) {
      problem = Problem.declared_twice(pool.name, @pool_lines[first].line_number)
      @mistake = earlier(@mistake, InvalidLine { line_number, problem })
      break
    }

    @steps.pools.push(pool)
  }

  numbers
}

// Puts the steps in their pools, up to the first whose pool isn't declared, and returns that
// mistake.
fn Loader.fill_pools(edit self, numbers: Map<Text, u32>) -> InvalidLine? {
  for at, step in @pooled {
    name = @wanted_pools.at(at)
    pool = numbers.get(name)
      else return InvalidLine { line_number: @line_of(step), problem: :unknown_pool(name) }
    if not @steps.cached.has(step) { @steps.membership.put(step, pool) }
  }

  none
}

// Turns the names of pools and prerequisites into numbers. Each step's prerequisites end up in the
// file's order, and without repeats.
pub fn Loader.finish(take self) -> Steps {
  pool_numbers = @number_pools()
  index = NameIndex.new(@steps.names, @hashes) catch Repeat { step, first } {
    problem = Problem.defined_twice(@steps.names.at(step), @line_of(first))
    repeat = InvalidLine { line_number: @line_of(step), problem }
    fail earlier(repeat, @mistake else repeat)
  }

  if @mistake is some(mistake) { fail mistake }
  @hashes = []
  unknown_pool = @fill_pools(pool_numbers)
  @parts.push(Part { first_step: @steps.count(), first_wanted: @wanted.size })
  var targets = @steps.prerequisites.targets.take()
  starts = @steps.prerequisites.starts[..]
  bounds = @parts.map(part => Int(starts[part.first_step]))
  tidied = parallel.map_parts(edit targets, bounds, (number, edit own) => {
    (part, next) = (@parts[number], @parts[number + 1])
    wanted = @wanted[part.first_wanted..next.first_wanted]
    index.resolve(@steps.names, edit own, wanted) catch Unknown { position, name } {
      step = starts.partition_point(start => start <= bounds[number] + position) - 1
      problem = Problem.unknown_prerequisite(name)
      fail earlier(unknown_pool, InvalidLine { line_number: @line_of(step), problem })
    }

    edges.tidy(edit own, starts[part.first_step..next.first_step + 1], part.first_step)
  })

  if unknown_pool is some(mistake) { fail mistake }
  var steps = take @steps
  steps.prerequisites.targets = targets
  steps.prerequisites.close_gaps(tidied)
  steps.is_in_order = tidied.all(part => part.leads_backward)
  steps
}
