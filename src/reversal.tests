import ./helpers { steps_of }
import ./model { Sketches }

// With small blocks there are several, and with the largest, the parts are smaller than a block.
const sizes_in_bits: List<BlockBits> = [0, 1, 2, 3, 4, 30, 31]

test "every edge is reversed and renumbered, with the lowest first" (sketches: Sketches) {
  block_bits = each(sizes_in_bits)
  build = model.any_build(sketches)
  new_numbers = sketches.sorted_indexes((a, b) => a.depth < b.depth).map(number => u32(number))
  found = reversed(steps_of(build.file()).prerequisites, new_numbers, block_bits)
  expect found.node_count() == sketches.size
  for step, number in new_numbers {
    var expected = List<u32>()
    for other, dependent in build.steps {
      if dependent.needs.has(step) { expected.push(new_numbers[other]) }
    }

    expect found.of(number).sorted() == expected.sorted()
    expect found.of(number).first() == expected.min()
  }
}
