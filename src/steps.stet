// Reads a file of build steps into flat arrays. Each line describes one step:
//
//     NAME COST [fails] [after PREREQUISITE...]
import parallel
import time
import ./edges { Edges }
import ./name_index { Hasher, NameIndex, Repeat, Unknown, unresolved }
import ./names { Names }
import ./numbers { Numbers }

// A Graph holds 2^30 edges, and naming a prerequisite takes at least two bytes.
pub const max_file_bytes = 1 << 31

// This keeps a run's time within an Int, even when it's added up over all the workers.
const max_total_years = 500
const max_total_cost = max_total_years * 365 * 24 * 3600 * 1_000_000

// How many steps one core looks up the prerequisites of at a time.
const steps_per_part = 4096

pub type Micros = Int

// The steps in the file's order. A step's number is its index in each list.
pub data Steps {
  names: Names,
  costs: Numbers,
  will_fail: List<Bool>,
  // Each step's are in the file's order, and none is repeated.
  prerequisites: Edges,
  // Whether every step comes after its prerequisites, as in most generated files.
  is_in_order: Bool = true,
}

pub inline fn Steps.count(self) -> Int { @prerequisites.node_count() }

pub data InvalidLine { line_number: Int, problem: Problem }

pub type Problem =
  | not_utf8
  | unprintable_name
  | missing_cost
  | invalid_cost(Text)
  | too_much_work
  | unexpected_word(Text)
  | missing_prerequisite
  | defined_twice(name: Text, first_line: Int)
  | unknown_prerequisite(Text)

pub fn InvalidLine.message(self) -> Text {
  reason: Text = match @problem {
    :not_utf8 => "it isn't UTF-8"
    :unprintable_name => "the step's name has a control character"
    :missing_cost => "expected a cost after the step's name, such as 20ms"
    :invalid_cost(word) => "'{word}' isn't a cost such as 50us, 20ms or 1.5s"
    :too_much_work => "the costs add up to more than {max_total_years} years"
    :unexpected_word(word) => "expected [fails] [after STEP...] after the cost, but found '{word}'"
    :missing_prerequisite => "expected a step's name after 'after'"
    :defined_twice(name, first_line) => "'{name}' is already defined on line {first_line}"
    :unknown_prerequisite(name) => "no step is named '{name}'"
  }

  "line {@line_number}: {reason}"
}

// A step whose prerequisites are still text, since they may be defined further down.
data Definition { name: Str, cost: Micros, will_fail: Bool, prerequisites: Str }

const blank = ascii_set(" \t\r")

// Removes the first word from `rest`, and returns it.
fn next_word(edit rest: Str) -> Str? {
  start = rest.skip(0, blank)
  if start == rest.size { return none }
  from_word = rest[start..]
  end = from_word.find_in(blank) else from_word.size
  rest = from_word[end..]
  from_word[..end]
}

// A comment starts at a # that begins a word, so a name may have one inside it.
fn without_comment(line: Str) -> Str {
  for at, byte in line.bytes {
    if byte == '#' and (at == 0 or blank.has(line[at - 1])) { return line[..at] }
  }

  line
}

fn parse_cost(word: Str) -> Micros {
  cost = time.parse_duration(word) else fail Problem.invalid_cost(word)
  if cost < 0s { fail Problem.invalid_cost(word) }
  cost.micros()
}

// Returns none for a line that's blank or only a comment.
fn parse_line(line: [u8]) -> Definition? {
  var rest = without_comment(line.utf8() else fail Problem.not_utf8)
  name = try next_word(edit rest)
  for char in name.chars {
    if char.is_unsafe_to_print() { fail Problem.unprintable_name }
  }

  cost = parse_cost(next_word(edit rest) else fail Problem.missing_cost)
  var keyword = next_word(edit rest)
  will_fail = keyword == "fails"
  if will_fail { keyword = next_word(edit rest) }
  if keyword is some(word) {
    if word != "after" { fail Problem.unexpected_word(word) }
    if rest.skip(0, blank) == rest.size { fail Problem.missing_prerequisite }
  }

  Definition { name, cost, will_fail, prerequisites: rest }
}

// A run of steps whose prerequisites are looked up together, and where their names begin.
data Part { first_step: Int, first_wanted: Int }

// The steps that have been read so far. Their prerequisites are still `unresolved`.
type Loader {
  steps: Steps = Steps {
    names: Names.new(),
    costs: Numbers.new(),
    will_fail: [],
    prerequisites: Edges {},
  },
  hashes: List<u32> = [],
  line_numbers: List<Int> = [],
  // The names of the unresolved prerequisites, each followed by a space.
  wanted: List<u8> = [],
  parts: List<Part> = [],
}

fn Loader.read(edit self, file: [u8], hasher: Hasher) {
  var line_number = 0, total_cost = 0, padded = List<u8>()
  for line in (file.strip_prefix("\u{feff}") else file).split('\n') {
    line_number += 1
    parsed = parse_line(line) catch problem { fail InvalidLine { line_number, problem } }
    step = parsed else continue
    if @hashes.size % steps_per_part == 0 {
      @parts.push(Part { first_step: @hashes.size, first_wanted: @wanted.size })
    }

    @steps.names.push(step.name)
    @steps.costs.extend([step.cost])
    @steps.will_fail.push(step.will_fail)
    @hashes.push(hash_word(step.name, hasher, edit padded))
    @line_numbers.push(line_number)
    var rest = step.prerequisites
    while next_word(edit rest) is some(name) {
      @steps.prerequisites.targets.push(hash_word(name, hasher, edit padded) | unresolved)
      @wanted.extend(name)
      @wanted.push(' ')
    }

    @steps.prerequisites.starts.push(u32(@steps.prerequisites.targets.size))
    total_cost += step.cost
    if total_cost > max_total_cost { fail InvalidLine { line_number, problem: :too_much_work } }
  }
}

fn hash_word(word: Str, hasher: Hasher, edit padded: List<u8>) -> u32 {
  padded.clear()
  padded.extend(word)
  padded.grow_by(name_index.hash_padding, 0)
  hasher.hash(padded, 0, word.size)
}

fn Loader.line_of(self, step: Int) -> Int { @line_numbers[step] }

// Turns the prerequisites' names into step numbers, in the file's order and without repeats.
fn Loader.finish(take self, stopped_by: InvalidLine?) -> Steps {
  // Nothing was read past a mistake, so a repeated name comes before it.
  index = NameIndex.new(@steps.names, @hashes) catch Repeat { step, first } {
    problem = Problem.defined_twice(@steps.names.at(step), @line_of(first))
    fail InvalidLine { line_number: @line_of(step), problem }
  }

  if stopped_by is some(mistake) { fail mistake }
  @hashes = []
  @parts.push(Part { first_step: @steps.count(), first_wanted: @wanted.size })
  var targets = @steps.prerequisites.targets.take()
  starts = @steps.prerequisites.starts[..]
  bounds = @parts.map(part => Int(starts[part.first_step]))
  tidied = parallel.map_parts(edit targets, bounds, (number, edit own) => {
    (part, next) = (@parts[number], @parts[number + 1])
    wanted = @wanted[part.first_wanted..next.first_wanted]
    index.resolve(@steps.names, edit own, wanted) catch Unknown { position, name } {
      step = starts.partition_point(start => start <= bounds[number] + position) - 1
      fail InvalidLine { line_number: @line_of(step), problem: :unknown_prerequisite(name) }
    }

    edges.tidy(edit own, starts[part.first_step..next.first_step + 1], part.first_step)
  })

  var steps = take @steps
  steps.prerequisites.targets = targets
  steps.prerequisites.close_gaps(tidied)
  steps.is_in_order = tidied.all(part => part.leads_backward)
  steps
}

// `key` should be random, unless the file is trusted.
pub fn parse(file: [u8], key: u64 = 0x2545_f491_4f6c_dd1d) -> Steps {
  require file.size <= max_file_bytes

  var loader = Loader {}, stopped_by: InvalidLine? = none
  loader.read(file, Hasher { key }) catch mistake { stopped_by = mistake }
  loader.finish(stopped_by)
}
