import ./helpers { steps_of }
import ./model { Sketches }

type SmallBits = Int where 0 <= it <= 4

test "every edge is reversed and renumbered, with the lowest first" (
  sketches: Sketches,
  block_bits: SmallBits,
) {
  build = model.any_build(sketches)
  new_numbers = sketches.sorted_indexes((a, b) => a.depth < b.depth).map(number => u32(number))
  found = reversed(steps_of(build.file()).prerequisites, new_numbers, block_bits)
  expect found.node_count() == sketches.size
  for step, number in new_numbers {
    var expected = List<u32>()
    for other, dependent in build.steps {
      if dependent.needs.has(step) { expected.push(new_numbers[other]) }
    }

    expect found.of(number).sorted() == expected.sorted()
    expect found.of(number).first() == expected.min()
  }
}
