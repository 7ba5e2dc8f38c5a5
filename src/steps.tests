fn names_of(steps: Steps) -> List<Text> { List.filled_by(steps.count(), it => steps.names.at(it)) }

fn refusal(file: [u8]) -> Text {
  _ = parse(file) catch e { return e.message() }
  "accepted"
}

test "a step has a name, a cost, and perhaps a failure and prerequisites" {
  steps = parse("link 1.5s after b a\na 20ms\nb 50us fails after a\nall 0s after link")
  expect names_of(steps) == ["link", "a", "b", "all"]
  expect steps.costs.list() == [1_500_000, 20_000, 50, 0]
  expect steps.will_fail == [false, false, true, false]
  expect steps.prerequisites.graph().to_lists() == [[1, 2], [], [1], [0]]
}

test "comments, blank lines, CR LF and a byte-order mark are ignored" {
  steps = parse("\u{feff}# a build\r\n\r\n  c#é\t1ms # first\r\nb 1ms after c#é #a\r\n")
  expect names_of(steps) == ["c#é", "b"]
  expect steps.prerequisites.graph().to_lists() == [[], [0]]
  expect parse("").count() == 0
}

test "a keyword can be a name, and a repeated prerequisite counts once" {
  steps = parse("after 1ms\nfails 1ms after after\nc 1ms after fails after fails")
  expect steps.will_fail == [false, false, false]
  expect steps.prerequisites.graph().to_lists() == [[], [0], [0, 1]]
}

test "a mistake is refused with its line" {
  expect refusal("a 1ms\n\nb") == "line 3: expected a cost after the step's name, such as 20ms"
  expect refusal("a 5") == "line 1: '5' isn't a cost such as 50us, 20ms or 1.5s"
  expect refusal("a -1s") == "line 1: '-1s' isn't a cost such as 50us, 20ms or 1.5s"
  expect refusal("a 1s b")
    == "line 1: expected [fails] [after STEP...] after the cost, but found 'b'"
  expect refusal("a 1s after # b") == "line 1: expected a step's name after 'after'"
  expect refusal("#\na 1s\na 2s") == "line 3: 'a' is already defined on line 2"
  expect refusal("a 1s\n#\nb 1s after a c") == "line 3: no step is named 'c'"
  expect refusal("a\u{1b}[2J 1s") == "line 1: the step's name has a control character"
  expect refusal([0xff]) == "line 1: it isn't UTF-8"
  expect refusal("a 499y\nb 1y") == "accepted"
  expect refusal("a 499y\nb 1y\nc 1us") == "line 3: the costs add up to more than 500 years"
}

test "prerequisites are found across the parts that cores look up" {
  count = 2 * steps_per_part + 1
  file = List.filled_by(count, step => "s{step} 1us after s{count - 1 - step}").join("\n")
  prerequisites = parse(file).prerequisites
  for step in 0..count { expect prerequisites.of(step) == [u32(count - 1 - step)] }
}

test "a damaged file is read or refused" (position: u8, new_byte: u8?) {
  var file = copy "a 1.5ms # é\nb 2s fails after a\r\n".bytes
  at = Int(position) % file.size
  if new_byte is some(byte) { file[at] = byte } else { file.truncate(at) }
  steps = parse(file) catch _ { return }
  expect steps.prerequisites.node_count() == steps.names.size()
}
