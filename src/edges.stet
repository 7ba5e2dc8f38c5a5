// A graph in two flat arrays. Node n's edges lead to `targets[starts[n]..starts[n + 1]]`.
//
// The library's Graph has the same layout, but can only be built a node at a time, on one core.
import graph { Graph }

pub data Edges { starts: List<u32> = [0], targets: List<u32> = [] }

pub inline fn Edges.node_count(self) -> Int { @starts.size - 1 }

pub inline fn Edges.of(self, node: Int) -> [u32] { @targets[@starts[node]..@starts[node + 1]] }

pub inline fn Edges.count_of(self, node: Int) -> u32 { @starts[node + 1] - @starts[node] }

pub fn Edges.graph(self) -> Graph {
  Graph.filled_by(@node_count(), (edit edges, node) => {
    for target in @of(node) { edges.add(target) }
  })
}
