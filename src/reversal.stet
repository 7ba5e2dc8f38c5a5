// Reverses a graph's edges and renumbers its nodes, on all cores.
//
// Writing each edge straight to its place would miss the cache every time, and cores couldn't share
// the writes. So the edges are first sorted into blocks of nodes, each of which fits in a cache.
import parallel
import ./edges { Edges }

// A reversed edge, in the new numbers.
data Link { from: u32, to: u32 }

type BlockBits = Int where 0 <= it < 32

// Fills `links` with the edges of nodes `first..end`, in order of the block that they now come
// from. Returns where each block's links start, and then where they end.
simd fn sort_into_blocks(
  edit links: [Link],
  graph: Edges,
  new_numbers: [u32],
  first: Int,
  end: Int,
  block_bits: BlockBits,
) -> List<u32> {
  starts = graph.starts[first..end + 1]
  sources = graph.targets[starts[0]..starts[starts.size - 1]].map(target => new_numbers[target])
  var next = List.filled(new_numbers.size.ceil_div(1 << block_bits) + 1, u32(0))
  for source in sources { next[(source >> block_bits) + 1] += 1 }
  for block in 1..next.size { next[block] += next[block - 1] }
  bounds = copy next

  // Marking where each node's edges end, and counting the marks, avoids a loop for each node, whose
  // length couldn't be predicted.
  var marks = List.filled(sources.size + 1, u32(0)), node = first
  for start in starts[1..] { marks[start - starts[0]] += 1 }
  for at, source in sources {
    node += marks[at]
    edit place = next[source >> block_bits]
    links[place] = Link { from: source, to: new_numbers[node] }
    place += 1
  }

  bounds
}

// Returns the graph with an edge from `new_numbers[b]` to `new_numbers[a]` for each one from a to
// b. A node's lowest target comes first, and the rest are in no order.
pub fn reversed(graph: Edges, new_numbers: [u32], least_block_bits: BlockBits = 14) -> Edges {
  count = new_numbers.size
  block_bits: BlockBits = max(least_block_bits, u64(count).bit_width() - 10)
  block_size = 1 << block_bits
  blocks = count.ceil_div(block_size)

  // The old nodes are cut into parts of the same size as the blocks.
  part_starts = List.filled_by(blocks + 1, part => Int(graph.starts[min(part * block_size, count)]))
  var links = List.filled(graph.targets.size, Link { from: 0, to: 0 })
  bounds = parallel.map_parts(edit links, part_starts, (part, edit own) => {
    first = part * block_size
    sort_into_blocks(
      edit own,
      graph,
      new_numbers,
      first,
      min(first + block_size, count),
      block_bits,
    )
  })

  sorted = SortedLinks { links, part_starts, bounds }
  block_starts = List.filled_by(blocks + 1, block => bounds.sum(part => Int(part[block])))
  var starts = List.filled(count + 1, u32(0)), targets = List.filled(links.size, u32(0))
  starts[..count].parallel_chunks(block_size, (first, edit own) => {
    block = first >> block_bits
    sorted.each_in(block, link => { own[link.from - first] += 1 })
    var total = u32(block_starts[block])
    for edit start in own { (start, total) = (total, total + start) }
  })

  starts[count] = u32(links.size)
  parallel.parts(edit targets, block_starts, (block, edit own) => {
    first = block * block_size
    own_starts = starts[first..min(first + block_size, count)]
    var places = own_starts.map(start => (start - own_starts[0], start - own_starts[0]))
    own.fill(u32.max_value())
    sorted.each_in(block, link => {
      edit place = places[link.from - first]
      (front, next) = place
      lowest = own[front]
      own[next] = max(lowest, link.to)
      own[front] = min(lowest, link.to)
      place.1 = next + 1
    })
  })

  Edges { starts, targets }
}

// Each part of `links` is in order of block, and `bounds` has where in the part each block starts.
data SortedLinks { links: [Link], part_starts: [Int], bounds: [List<u32>] }

inline fn SortedLinks.each_in(self, block: Int, visit: fn(Link)) {
  for part, bounds in @bounds {
    for link in @links[@part_starts[part]..][bounds[block]..bounds[block + 1]] { visit(link) }
  }
}
