// Reads the matching and its duals out of a search whose clock has stopped.
part of search

pub data Optimum {
  // The `source` of each matched edge, in the order of their lower vertices.
  matched: List<Size>,
  // Each vertex and its dual, in the order that `odd_sets` refers to.
  duals: List<(Vertex, Int)>,
  odd_sets: List<OddSet>,
}

fn Search.into_optimum(edit self) -> Optimum {
  var optimum = Optimum { matched: [], duals: [], odd_sets: [] }
  var is_listed = List.filled(@vertices.size, false)
  for vertex in 0..@vertices.size {
    if is_listed[vertex] { continue }
    start = optimum.duals.size
    @unpack(@blossoms.top(vertex), edit optimum)
    for (member, _) in optimum.duals[start..] { is_listed[member] = true }
  }

  for vertex in 0..@vertices.size {
    if @nodes[vertex].mate is some(mate) and vertex < mate.to {
      optimum.matched.push(@graph.edges[mate.edge].source)
    }
  }

  optimum
}

// Opens a node all the way down, and lists its vertices and blossoms.
fn Search.unpack(edit self, top: Node, edit optimum: Optimum) {
  var stack: List<Node> = [top]
  while stack.pop() is some(node) {
    if @blossoms.is_vertex(node) {
      optimum.duals.push((node, @vertices[node].dual.at(@alarms.now)))
      continue
    }

    start = optimum.duals.size
    value = @nodes[node].dual.at(@alarms.now)
    if value != 0 {
      optimum.odd_sets.push(OddSet { start, end: start + @blossoms.size_of(node), value })
    }

    // Listing the smaller children first keeps the checker's climbs through nested sets short.
    children = @open(node).map(petal => petal.child)
    stack.append(children.sorted_by(child => -@blossoms.size_of(child)))
  }
}
