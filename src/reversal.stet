// Reverses a graph's edges and renumbers its nodes, on all cores.
//
// Writing each edge straight to its place would miss the cache every time, and cores couldn't share
// the writes. So the edges are first sorted into blocks of nodes, each of which fits in a cache.
import parallel
import ./edges { Edges }

// A reversed edge, in 32 bits. The high ones say which node of its part it leads to, in the old
// numbers, and the low ones which node of its block it comes from, in the new.
type Link = u32

type BlockBits = Int where 0 <= it < 32

// Fills `links` with the edges of nodes `first..end`, in order of the block that they now come
// from. Returns where each block's links start, and then where they end.
simd fn sort_into_blocks(
  edit links: [Link],
  graph: Edges,
  new_numbers: [u32],
  first: Int,
  end: Int,
  block_bits: BlockBits,
) -> List<u32> {
  starts = graph.starts[first..end + 1]
  sources = graph.targets[starts[0]..starts[starts.size - 1]].map(target => new_numbers[target])
  var next = List.filled(new_numbers.size.ceil_div(1 << block_bits) + 1, u32(0))
  for source in sources { next[(source >> block_bits) + 1] += 1 }
  for block in 1..next.size { next[block] += next[block - 1] }
  bounds = copy next

  // Marking where each node's edges end, and counting the marks, avoids a loop for each node, whose
  // length couldn't be predicted.
  var marks = List.filled(sources.size + 1, u32(0)), node: u32 = 0
  for start in starts[1..] { marks[start - starts[0]] += 1 }
  for at, source in sources {
    node += marks[at]
    edit place = next[source >> block_bits]
    links[place] = (node << block_bits) | (source & ((u32(1) << block_bits) - 1))
    place += 1
  }

  bounds
}

// Returns the graph with an edge from `new_numbers[b]` to `new_numbers[a]` for each one from a to
// b. A node's lowest target comes first, and the rest are in no order.
pub fn reversed(graph: Edges, new_numbers: [u32], least_block_bits: BlockBits = 14) -> Edges {
  count = new_numbers.size
  block_bits: BlockBits = max(least_block_bits, u64(count).bit_width() - 10)
  block_size = 1 << block_bits
  blocks = count.ceil_div(block_size)

  // The old nodes are cut into parts, for the cores to sort.
  part_size = 1 << min(block_bits, 32 - block_bits)
  part_starts = List.filled_by(count.ceil_div(part_size) + 1, part => {
    Int(graph.starts[min(part * part_size, count)])
  })

  var links = List.filled(graph.targets.size, Link(0))
  bounds = parallel.map_parts(edit links, part_starts, (part, edit own) => {
    first = part * part_size
    sort_into_blocks(edit own, graph, new_numbers, first, min(first + part_size, count), block_bits)
  })

  sorted = SortedLinks { links, part_starts, bounds, part_size, block_bits }
  block_starts = List.filled_by(blocks + 1, block => bounds.sum(part => Int(part[block])))
  var starts = List.filled(count + 1, u32(0)), targets = List.filled(links.size, u32(0))
  starts[..count].parallel_chunks(block_size, (first, edit own) => {
    block = first >> block_bits
    sorted.each_in(block, (from, _) => { own[from] += 1 })
    var total = u32(block_starts[block])
    for edit start in own { (start, total) = (total, total + start) }
  })

  starts[count] = u32(links.size)
  parallel.parts(edit targets, block_starts, (block, edit own) => {
    first = block * block_size
    own_starts = starts[first..min(first + block_size, count)]
    var places = own_starts.map(start => (start - own_starts[0], start - own_starts[0]))
    own.fill(u32.max_value())
    sorted.each_in(block, (from, old_target) => {
      target = new_numbers[old_target]
      edit place = places[from]
      (front, next) = place
      lowest = own[front]
      own[next] = max(lowest, target)
      own[front] = min(lowest, target)
      place.1 = next + 1
    })
  })

  Edges { starts, targets }
}

// Each part of `links` is in order of block, and `bounds` has where in the part each block starts.
data SortedLinks {
  links: [Link],
  part_starts: [Int],
  bounds: [List<u32>],
  part_size: Int,
  block_bits: BlockBits,
}

// Passes `visit` each link's place in the block, and the old number of the node that it leads to.
inline fn SortedLinks.each_in(self, block: Int, visit: fn(Int, Int)) {
  for part, bounds in @bounds {
    if @bounds.get(part + 2) is some(later) {
      @links.prefetch(@part_starts[part + 2] + later[block])
    }

    for link in @links[@part_starts[part]..][bounds[block]..bounds[block + 1]] {
      visit(link & ((u32(1) << @block_bits) - 1), part * @part_size + (link >> @block_bits))
    }
  }
}
