// A graph in two flat arrays. Node n's edges lead to `targets[starts[n]..starts[n + 1]]`.
//
// The library's Graph has the same layout, but can only be built a node at a time, on one core.
import graph { Graph }

pub data Edges { starts: List<u32> = [0], targets: List<u32> = [] }

// Each node's edges are within `targets`, and lead to nodes.
pub spec fn Edges.is_well_formed(self) -> Bool {
  1 <= @starts.size <= u32.max_value()
    and (every node in 0..@starts.size - 1 { @starts[node] <= @starts[node + 1] <= @targets.size })
    and every target in @targets { target < @starts.size - 1 }
}

pub inline fn Edges.node_count(self) -> Int { @starts.size - 1 }

// Whether there's an edge from `node` to `target`.
pub spec fn Edges.has(self, node: Int, target: Int) -> Bool {
  0 <= node < @starts.size - 1 and any edge in @starts[node]..@starts[node + 1] {
    edge < @targets.size and @targets[edge] == target
  }
}

pub inline fn Edges.of(self, node: Int) -> [u32] {
  claim every target: u32 { result.has(target) == @has(node, target) }

  @targets[@starts[node]..@starts[node + 1]]
}

pub fn Edges.leads_to(self, node: Int, target: u32) -> Bool {
  claim result == @has(node, target)

  @of(node).has(target)
}

pub inline fn Edges.count_of(self, node: Int) -> u32 { @starts[node + 1] - @starts[node] }

pub fn Edges.graph(self) -> Graph {
  Graph.filled_by(@node_count(), (edit edges, node) => {
    for target in @of(node) { edges.add(target) }
  })
}

// What `tidy` did to a run of nodes.
pub data Tidied {
  first_node: Int,
  // How many edges each node has left, as a running total.
  ends: List<u32>,
  // Whether every edge leads to an earlier node.
  leads_backward: Bool,
}

// Most steps have only a few prerequisites, in no order. This sorts them with no branch to guess.
inline fn sort_few(edit items: [u32]) {
  for end in 1..items.size {
    var item = items[end]
    for at in reverse 0..end {
      items[at + 1] = max(items[at], item)
      item = min(items[at], item)
    }

    items[0] = item
  }
}

// Sorts the edges of a run of nodes, and packs those that aren't repeats at the front of `targets`.
// `starts` is the run's part of the graph's own, with the entry after it.
pub simd fn tidy(edit targets: [u32], starts: [u32], first_node: Int) -> Tidied {
  var ends = List.filled(starts.size - 1, u32(0)), kept = 0, leads_backward = true
  for node in 0..ends.size {
    (from, to) = (Int(starts[node] - starts[0]), Int(starts[node + 1] - starts[0]))
    if to - from <= 8 {
      sort_few(edit targets[from..to])
    } else if not targets[from..to].is_sorted() {
      targets[from..to].sort()
    }

    var previous = -1
    for at in from..to {
      target = targets[at]
      targets[kept] = target
      kept += Int(target != previous)
      previous = target
    }

    if previous >= first_node + node { leads_backward = false }
    ends[node] = u32(kept)
  }

  Tidied { first_node, ends, leads_backward }
}

// Joins up the runs of nodes that `tidy` has packed, which have to cover the graph in order.
pub simd fn Edges.close_gaps(edit self, runs: [Tidied]) {
  var kept: u32 = 0
  for run in runs {
    size = run.ends.last() else continue
    from = @starts[run.first_node]
    if from != kept { @targets.copy_items(from, kept, size) }
    @starts[run.first_node] = kept
    edit later = @starts[run.first_node + 1..run.first_node + run.ends.size]
    for at, edit start in later { start = kept + run.ends[at] }
    kept += size
  }

  @starts[@starts.size - 1] = kept
  @targets.truncate(kept)
}
