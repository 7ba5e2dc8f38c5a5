// The plain way to read a file of steps, a line at a time, which the fast one is compared with.
import time
import ./steps { InvalidLine, Micros, Problem }

pub data PlainStep { name: Text, cost: Micros, will_fail: Bool, needs: List<u32> }

const max_total_cost = 500 * 365 * 24 * 3600 * 1_000_000

// A step whose prerequisites are still text, since they may be defined further down.
data Definition { name: Str, cost: Micros, will_fail: Bool, prerequisites: Str }

const blank = ascii_set(" \t\r")

// Removes the first word from `rest`, and returns it.
fn next_word(edit rest: Str) -> Str? {
  start = rest.skip(0, blank)
  if start == rest.size { return none }
  from_word = rest[start..]
  end = from_word.find_in(blank) else from_word.size
  rest = from_word[end..]
  from_word[..end]
}

// A comment starts at a # that begins a word, so a name may have one inside it.
fn without_comment(line: Str) -> Str {
  for at, byte in line.bytes {
    if byte == '#' and (at == 0 or blank.has(line[at - 1])) { return line[..at] }
  }

  line
}

fn parse_cost(word: Str) -> Micros {
  cost = time.parse_duration(word) else fail Problem.invalid_cost(word)
  if cost < 0s { fail Problem.invalid_cost(word) }
  cost.micros()
}

fn parse_words(words: Str) -> Definition? {
  var rest = words
  name = try next_word(edit rest)
  for char in name.chars {
    if char.is_unsafe_to_print() { fail Problem.unprintable_name }
  }

  cost = parse_cost(next_word(edit rest) else fail Problem.missing_cost)
  var keyword = next_word(edit rest)
  will_fail = keyword == "fails"
  if will_fail { keyword = next_word(edit rest) }
  if keyword is some(word) {
    if word != "after" { fail Problem.unexpected_word(word) }
    if rest.skip(0, blank) == rest.size { fail Problem.missing_prerequisite }
  }

  Definition { name, cost, will_fail, prerequisites: rest }
}

// Returns none for a line that's blank or only a comment. Mistakes are found from left to right, so
// one in the comment comes after a wrong word, but before a missing one.
fn parse_line(bytes: [u8]) -> Definition? {
  line = bytes.utf8() else fail Problem.not_utf8
  words = without_comment(line)
  hides_text = line[words.size..].cut('\r') is (_, some(after))
    and after.bytes.any(byte => not byte.is_space())
  step = parse_words(words) catch problem {
    is_missing = problem is :missing_cost | :missing_prerequisite
    fail if hides_text and is_missing { Problem.text_after_cr } else { problem }
  }

  if hides_text { fail Problem.text_after_cr }
  step
}

pub fn parse(file: [u8]) -> List<PlainStep> {
  var numbers = Map<Str, u32>(), defined = List<(Int, Definition)>(), line_number = 0, total = 0
  for line in (file.strip_prefix("\u{feff}") else file).split('\n') {
    line_number += 1
    parsed = parse_line(line) catch problem { fail InvalidLine { line_number, problem } }
    step = parsed else continue
    if numbers.put(step.name, u32(defined.size)) is some(first) {
      fail InvalidLine { line_number, problem: :defined_twice(step.name, defined[first].0) }
    }

    total += step.cost
    if total > max_total_cost { fail InvalidLine { line_number, problem: :too_much_work } }
    defined.push((line_number, step))
  }

  defined.map(((line, step)) => {
    var needs = List<u32>(), rest = step.prerequisites
    while next_word(edit rest) is some(name) {
      needs.push_unique(numbers.get(name)
        else fail InvalidLine { line_number: line, problem: :unknown_prerequisite(name) })
    }

    PlainStep { name: step.name, cost: step.cost, will_fail: step.will_fail, needs: needs.sorted() }
  })
}
