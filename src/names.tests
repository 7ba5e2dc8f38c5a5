import sim

const paths: List<Text> = [
  "",
  "//src/team/package:",
  "//src/team/packagé:",
  "//src/team/packagè:",
  "x".repeat(300),
]

test "names come back whole, whatever they share" (files: List<u8>, cut: u8) {
  all = files.map(file => "{sim.one_of(paths)}{file}")
  var names = Names.new(), later = Names.new()
  for step, name in all {
    if step < cut { names.push(name) } else { later.push(name) }
  }

  names.append(later)
  for step, name in all {
    expect names.at(step) == name
    for other in all.first_items(8) {
      expect names.match_start(step, other)
        == if other.starts_with(name) { name.size } else { none }
    }
  }
}

test "a path that's shared by more names than a link can reach past is stored again" {
  all = List.filled_by(20_000, file => "//src/team/package:{file}")
  var names = Names.new()
  for name in all { names.push(name) }
  expect List.filled_by(all.size, step => names.at(step)) == all
  expect names.bytes.size < 10 * all.size
}
