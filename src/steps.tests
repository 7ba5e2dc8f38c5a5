import sim
import ./helpers { list_of, some_key, steps_of }
import ./plain_steps { PlainStep }

fn names_of(steps: Steps) -> List<Text> { List.filled_by(steps.count(), it => steps.names.at(it)) }

fn refusal(file: [u8], piece_bytes: Size = 4096, key: u64 = some_key) -> Text {
  _ = steps_of(file, piece_bytes, key) catch e { return e.message() }
  "accepted"
}

test "a step has a name, a cost, and perhaps a failure and prerequisites" {
  steps = steps_of("link 1.5s after b a\na 20ms\nb 50us fails after a\nall 0s after link")
  expect names_of(steps) == ["link", "a", "b", "all"]
  expect list_of(steps.costs) == [1_500_000, 20_000, 50, 0]
  expect steps.failing.list() == [2]
  expect steps.prerequisites.graph().to_lists() == [[1, 2], [], [1], [0]]
}

test "comments, blank lines, CR LF and a byte-order mark are ignored" {
  steps = steps_of("\u{feff}# a build\r\n\r\n  c#é\t1ms # first\r\nb 1ms after c#é #a\r\n")
  expect names_of(steps) == ["c#é", "b"]
  expect steps.prerequisites.graph().to_lists() == [[], [0]]
  expect steps_of("").count() == 0
}

test "a keyword can be a name, and a repeated prerequisite counts once" {
  steps = steps_of("after 1ms\nfails 1ms after after\nc 1ms after fails after fails")
  expect steps.failing.is_empty()
  expect steps.prerequisites.graph().to_lists() == [[], [0], [0, 1]]
}

test "a mistake is refused with its line" {
  expect refusal("a 1ms\n\nb") == "line 3: expected a cost after the step's name, such as 20ms"
  expect refusal("a 5") == "line 1: '5' isn't a cost such as 50us, 20ms or 1.5s"
  expect refusal("a -1s") == "line 1: '-1s' isn't a cost such as 50us, 20ms or 1.5s"
  expect refusal("a 1s b")
    == "line 1: expected [fails|cached] [in POOL] [after STEP...] after the cost, but found 'b'"
  expect refusal("a 1s after # b") == "line 1: expected a step's name after 'after'"
  expect refusal("#\na 1s\na 2s") == "line 3: 'a' is already defined on line 2"
  expect refusal("a 1s\n#\nb 1s after a c") == "line 3: no step is named 'c'"
  expect refusal("a\u{1b}[2J 1s") == "line 1: the step's name has a control character"
  expect refusal([0xff]) == "line 1: it isn't UTF-8"
  expect refusal("a 499y\nb 1y") == "accepted"
  expect refusal("a 499y\nb 1y\nc 1us") == "line 3: the costs add up to more than 500 years"
}

fn pools_of(steps: Steps) -> List<u32?> {
  List.filled_by(steps.count(), step => steps.membership.pool_of(step))
}

test "a pool may be declared anywhere, and a step may be in one" {
  steps = steps_of("pool db 256\na 1s in link\nb 1s\nc 1s fails in db after a\npool link 1 # late")
  expect steps.pools == [Pool { name: "db", slots: 256 }, Pool { name: "link", slots: 1 }]
  expect pools_of(steps) == [1, none, 0] and steps.failing.list() == [2]
  expect steps.prerequisites.graph().to_lists() == [[], [], [0]]
}

test "a step may be named pool or in, and a pool may have a step's name or a keyword's" {
  steps = steps_of("pool 1s in pool\nin 1s in after after pool\npool pool 1\npool after 2")
  expect names_of(steps) == ["pool", "in"] and pools_of(steps) == [0, 1]
  expect steps_of("in 1s\nx 1s\na 1s after in x").prerequisites.of(2) == [0, 1]
}

test "a malformed pool line is refused with its line" {
  rest = each("", "a", "2", "a 0", "a 257", "a -1", "a +1", "a 1.5", "a 1s", "a 1 b", "a # 1")
  expect refusal("a 1s\npool {rest}")
    == "line 2: expected pool NAME SLOTS, with a whole number of slots from 1 to 256"
}

test "so is any other mistake about a pool" {
  expect refusal("pool a 2\nb 1s in a\n\npool a 2")
    == "line 4: the pool 'a' is already declared on line 1"
  expect refusal("pool a 2\nb 1s in a\nc 1s in b after b") == "line 3: no pool is named 'b'"
  expect refusal("a 1s in a") == "line 1: no pool is named 'a'"
  expect refusal("a 1s in # b") == "line 1: expected a pool's name after 'in'"
  expect refusal("pool a\u{1b}[2J 1") == "line 1: the pool's name has a control character"
  expect refusal("pool a 1\nb 1s in a fails").ends_with("after the cost, but found 'fails'")
  expect refusal("pool 1s 2").ends_with("after the cost, but found '2'")
}

test "a cached step costs nothing, and is in no pool" {
  steps = steps_of("pool p 1\na 400y in p\nb 400y cached in p after a\nc 1s cached")
  expect steps.cached.list() == [1, 2] and pools_of(steps) == [0, none, none]
  expect list_of(steps.costs)[1..] == [0, 0] and steps.total_cost == steps.costs.at(0)
  expect steps.prerequisites.graph().to_lists() == [[], [0], []]
}

test "a step or a pool may be named cached" {
  steps = steps_of("pool cached 1\ncached 1s in cached\npool 1s cached after cached")
  expect names_of(steps) == ["cached", "pool"] and pools_of(steps) == [0, none]
  expect steps.cached.list() == [1]
}

test "a cached step's line still has to be right" {
  expect refusal("a 1s\nb 1s {each("fails cached", "cached fails")}{each("", " after a")}")
    == "line 2: a step can't be marked both 'fails' and 'cached'"
  expect refusal("a cached") == "line 1: 'cached' isn't a cost such as 50us, 20ms or 1.5s"
  expect refusal("a -1s cached") == "line 1: '-1s' isn't a cost such as 50us, 20ms or 1.5s"
  expect refusal("a 1s cached in p") == "line 1: no pool is named 'p'"
  expect refusal("a 1s cached after b") == "line 1: no step is named 'b'"
  expect refusal("a 1s {each("cached", "in p")} cached").ends_with("but found 'cached'")
}

// A reader sees each of these endings as a line break.
test "however its lines end, a file loses no step without a word" (count: u8) {
  var file = "", written = List<Text>()
  for line in 0..count % 8 {
    if Sim.below(3) > 0 {
      written.push("s{line}")
      file.add("s{line} 1us{sim.one_of(["", " fails", " after s0"])}")
    }

    file.add(sim.one_of(["", " #", " # note"]))
    file.add(sim.one_of(["\n", "\n", "\r\n", "\r", "\r\r\n", "\r\t"]))
  }

  steps = steps_of(file, sim.one_of([1, 7, 4096])) catch _ { return }
  expect names_of(steps) == written
}

test "a comment is refused, with its line, just when more than white space follows a CR in it" {
  before = each("", "b 1s ", "b 1s fails ", "b 1s after a ")
  tail = each("", " \t", "\r", "\u{c}", "c 1s", " \rx\r", "#", "é", "\0")
  file = "# steps\r\na\r1s\r\n\n{before}# note\r{tail}{each("", "\nz 1s\n")}"
  expect refusal(file, each(1, 4096))
    == if ["", " \t", "\r", "\u{c}"].has(tail) {
      "accepted"
    } else {
      "line 4: a comment goes on after a CR, but only LF or CR LF ends a line"
    }
}

test "prerequisites are found across the pieces that cores read" {
  count = 8193
  file = List.filled_by(count, step => "s{step} 1us after s{count - 1 - step}").join("\n")
  prerequisites = steps_of(file).prerequisites
  for step in 0..count { expect prerequisites.of(step) == [u32(count - 1 - step)] }
}

test "a damaged file is read or refused" (position: u8, new_byte: u8?) {
  var file = copy "a 1.5ms # é\nb 2s fails after a\r\n".bytes
  at = Int(position) % file.size
  if new_byte is some(byte) { file[at] = byte } else { file.truncate(at) }
  steps = steps_of(file) catch _ { return }
  expect steps.prerequisites.node_count() == steps.costs.size()
}

fn expect_same_as_plain(file: [u8]) {
  piece_bytes = sim.one_of([1, 7, 40, 4096])

  // With a key of 0, every name has the same hash.
  key = sim.one_of([0, some_key])
  (plain, declared) = plain_steps.parse(file) catch mistake {
    expect refusal(file, piece_bytes, key) == mistake.message()
    return
  }

  steps = steps_of(file, piece_bytes, key)
  expect declared == steps.pools
  expect plain == List.filled_by(steps.count(), step => PlainStep {
    name: steps.names.at(step),
    cost: steps.costs.at(step),
    will_fail: steps.failing.has(step),
    is_cached: steps.cached.has(step),
    pool: steps.membership.pool_of(step),
    needs: steps.prerequisites.of(step).list(),
  })

  expect steps.is_in_order
    == every step in 0..plain.size { plain[step].needs.all(need => need < step) }
}

const stems: List<Text> = ["s", "é#", "after", "//src/a/name/that/is/longer/than/a/block:file"]

const costs: List<Text> = [
  "0s", "3us", "007us", "25ms", "999999999ms", "1234567890us", "1.5us", "2µs", "1m", "1m1ms",
  "200y",
]

const blanks: List<Text> = [" ", " ", " ", "\t", " \r "]

const strays: List<Text> = [
  "\n",
  "\n\n",
  " ",
  "#",
  " # ",
  "\r",
  " #\r",
  "\u{feff}",
  "\u{7f}",
  "\0",
  "\u{b}",
  "\u{202e}",
  "us",
  "s",
  "-",
  "1",
  " fails",
  " cached",
  " after",
  " in",
  "pool ",
]

// Returns a file that's nearly always valid, in all the ways that one can be written.
fn any_file(count: Int) -> List<u8> {
  names = List.filled_by(count, step => "{sim.one_of(stems)}{step}")
  pool_names = names.first_items(Sim.below(4))
  var file: Text = sim.one_of(["", "\u{feff}", "# steps\n"])
  for number, name in names {
    // The pools are declared last to first, so some come after their steps.
    if pool_names.get(count - 1 - number) is some(pool) {
      file.add("pool{sim.one_of(blanks)}{pool}{sim.one_of(blanks)}{sim.one_of(["1", "07", "256"])}")
      file.add(sim.one_of(["\n", "\r\n", " # é\n"]))
    }

    file.add("{sim.one_of(["", " "])}{name}{sim.one_of(blanks)}{sim.one_of(costs)}")
    if Sim.below(2) == 0 {
      file.add("{sim.one_of(blanks)}{sim.one_of(["fails", "cached"])}")
    }

    if pool_names.get(Sim.below(4)) is some(pool) {
      file.add("{sim.one_of(blanks)}in{sim.one_of(blanks)}{pool}")
    }

    for at in 0..sim.one_of([0, 1, 2, 3, 12]) {
      if at == 0 { file.add("{sim.one_of(blanks)}after") }
      file.add("{sim.one_of(blanks)}{names[Sim.below(count)]}")
    }

    file.add(sim.one_of(["\n", "\n", "\r\n", " # é\n", " #\r \r\n", "\n\n#\n"]))
  }

  file.into_bytes()
}

const examples = embed "../examples/"

test "the examples are read as the plain parser reads them" {
  for (_, file) in examples { expect_same_as_plain(file) }
}

test "generated files are read as the plain parser reads them" (count: u8) {
  file = any_file(count % 16)
  expect_same_as_plain(file)
  expect_same_as_plain(file.trim_end())
}

test "the first of several mistakes is the one that the plain parser finds" (count: u8) {
  var file = any_file(count % 8 + 1)
  for _ in 0..=Sim.below(3) {
    at = Sim.below(file.size)
    match Sim.below(4) {
      0 => file[at] = u8(Sim.below(256))
      1 => _ = file.remove(at)
      2 => file.extend(copy file[..at])
      else => file.replace_range(at, at, copy sim.one_of(strays).bytes)
    }
  }

  expect_same_as_plain(file)
}

test "mistakes that compete for a line are ranked as the plain parser ranks them" {
  expect_same_as_plain(
    each(
      "a 300y\na 300y",
      "a 300y\nb 300y\na 1s",
      "a 1s after x\nb",
      "a 1s after x\na 1s",
      "a 1s\na 1s after",
      "a 1s\n\u{feff}a 1s",
      "a 1s after a\u{1b}",
      "a #\rb 1s",
      "a 5 #\rb 1s",
      "a 1s after #\rb 1s",
      "a 1s\rb 1s #\rc 1s",
      "a 1s\na 1s #\rb 1s",
      "pool p 1\npool p 1\na 1s\na 1s",
      "pool p 1\na 1s\na 1s\npool p 1",
      "pool p 1\npool p 1\na 300y\nb 300y",
      "pool p 1\na 300y\nb 300y\npool p 1",
      "a 1s in p\nb",
      "a 1s in p after x",
      "a 1s after x\nb 1s in p",
      "a 1s in p\nb 1s after x",
      "pool #\rb 1s",
      "pool p #\rb 1s",
      "pool p 0 #\rb 1s",
      "pool p 1 #\rb 1s",
      "a 1s in #\rb 1s",
      "a 1s fails cached #\rb 1s",
      "a 1s cached fails x #\rb 1s",
      "a 1s\na 1s cached fails",
    )
  )
}
