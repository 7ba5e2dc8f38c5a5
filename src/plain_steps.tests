// The plain way to read a file of steps, a line at a time, which the fast one is compared with.
import time
import ./pools { Pool }
import ./steps { InvalidLine, Micros, Problem }

pub data PlainStep {
  name: Text,
  cost: Micros,
  will_fail: Bool,
  is_cached: Bool,
  pool: u32?,
  needs: List<u32>,
}

const max_total_cost = 500 * 365 * 24 * 3600 * 1_000_000

// A step whose pool and prerequisites are still text, since they may be defined further down.
data Definition {
  name: Str,
  cost: Micros,
  will_fail: Bool,
  is_cached: Bool,
  pool: Str?,
  prerequisites: Str,
}

type Line = step(Definition) | pool(Pool)

const blank = ascii_set(" \t\r")

// Removes the first word from `rest`, and returns it.
fn next_word(edit rest: Str) -> Str? {
  start = rest.skip(0, blank)
  if start == rest.size { return none }
  from_word = rest[start..]
  end = from_word.find_in(blank) else from_word.size
  rest = from_word[end..]
  from_word[..end]
}

// A comment starts at a # that begins a word, so a name may have one inside it.
fn without_comment(line: Str) -> Str {
  for at, byte in line.bytes {
    if byte == '#' and (at == 0 or blank.has(line[at - 1])) { return line[..at] }
  }

  line
}

fn parse_cost(word: Str) -> Micros {
  cost = time.parse_duration(word) else fail Problem.invalid_cost(word)
  if cost < 0s { fail Problem.invalid_cost(word) }
  cost.micros()
}

fn is_cost(word: Str) -> Bool { time.parse_duration(word) is some(cost) and cost >= 0s }

fn is_printable(name: Str) -> Bool { not name.char_list().any(char => char.is_unsafe_to_print()) }

// A mistake that only shows at the end of the line's words, as when another was needed.
data Missing { problem: Problem }

fn parse_pool(name: Str, edit rest: Str) -> Pool {
  if not is_printable(name) { fail Problem.unprintable_pool }
  word = next_word(edit rest) else fail Missing { problem: :invalid_pool }
  slots = word.to_int() else fail Problem.invalid_pool
  is_whole = word.bytes.all(byte => byte.is_digit())
  if not (is_whole and 1 <= slots <= 256) or next_word(edit rest) is not none {
    fail Problem.invalid_pool
  }

  Pool { name, slots }
}

fn parse_words(words: Str) -> Line? {
  var rest = words
  name = try next_word(edit rest)
  if not is_printable(name) { fail Problem.unprintable_name }
  second = next_word(edit rest)
    else fail Missing { problem: if name == "pool" { :invalid_pool } else { :missing_cost } }
  if name == "pool" and not is_cost(second) { return :pool(parse_pool(second, edit rest)) }

  cost = parse_cost(second)
  var keyword = next_word(edit rest), pool: Str? = none
  (will_fail, is_cached) = (keyword == "fails", keyword == "cached")
  if will_fail or is_cached { keyword = next_word(edit rest) }
  if will_fail and keyword == "cached" or is_cached and keyword == "fails" {
    if next_word(edit rest) is none { fail Missing { problem: :fails_and_cached } }
    fail Problem.fails_and_cached
  }

  if keyword == "in" {
    wanted = next_word(edit rest) else fail Missing { problem: :missing_pool }
    if not is_printable(wanted) { fail Problem.unprintable_pool }
    pool = wanted
    keyword = next_word(edit rest)
  }

  if keyword is some(word) {
    if word != "after" { fail Problem.unexpected_word(word) }
    if rest.skip(0, blank) == rest.size { fail Missing { problem: :missing_prerequisite } }
  }

  :step(Definition { name, cost, will_fail, is_cached, pool, prerequisites: rest })
}

// Returns none for a line that's blank or only a comment. Mistakes are found from left to right, so
// one in the comment comes after a wrong word, but before a missing one.
fn parse_line(bytes: [u8]) -> Line? {
  line = bytes.utf8() else fail Problem.not_utf8
  words = without_comment(line)
  hides_text = line[words.size..].cut('\r') is (_, some(after))
    and after.bytes.any(byte => not byte.is_space())
  parsed = parse_words(words) catch Missing { problem } {
    fail if hides_text { Problem.text_after_cr } else { problem }
  }

  if hides_text { fail Problem.text_after_cr }
  parsed
}

pub fn parse(file: [u8]) -> (List<PlainStep>, List<Pool>) {
  var numbers = Map<Str, u32>(), defined = List<(Int, Definition)>(), line_number = 0, total = 0
  var declared = List<(Int, Pool)>()
  for line in (file.strip_prefix("\u{feff}") else file).split('\n') {
    line_number += 1
    parsed = parse_line(line) catch problem { fail InvalidLine { line_number, problem } }
    if parsed is some(:pool(pool)) {
      if declared.first_where(((_, other)) => other.name == pool.name) is some((first_line, _)) {
        fail InvalidLine { line_number, problem: :declared_twice(pool.name, first_line) }
      }

      declared.push((line_number, pool))
    }

    some(:step(step)) = parsed else continue
    if numbers.put(step.name, u32(defined.size)) is some(first) {
      fail InvalidLine { line_number, problem: :defined_twice(step.name, defined[first].0) }
    }

    if not step.is_cached { total += step.cost }
    if total > max_total_cost { fail InvalidLine { line_number, problem: :too_much_work } }
    defined.push((line_number, step))
  }

  pools = declared.map(((_, pool)) => pool)
  steps = defined.map(((line, step)) => {
    pool = step.pool.map(name => u32(pools.find_where(it => it.name == name)
      else fail InvalidLine { line_number: line, problem: :unknown_pool(name) }))
    var needs = List<u32>(), rest = step.prerequisites
    while next_word(edit rest) is some(name) {
      needs.push_unique(numbers.get(name)
        else fail InvalidLine { line_number: line, problem: :unknown_prerequisite(name) })
    }

    PlainStep {
      name: step.name,
      cost: if step.is_cached { 0 } else { step.cost },
      will_fail: step.will_fail,
      is_cached: step.is_cached,
      pool: if step.is_cached { none } else { pool },
      needs: needs.sorted(),
    }
  })

  (steps, pools)
}
