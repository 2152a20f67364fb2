// Why counting each vertex's edges leaves exactly enough room for its neighbors.
part of graph

// Whether `neighbors[start..end]` has all of a vertex's edges, and nothing else.
pub spec fn lists_neighbors(
  edges: [Edge],
  vertex: Int,
  neighbors: [Neighbor],
  start: Int,
  end: Int,
) -> Bool {
  0 <= start
    and end <= neighbors.size
    and (every at in start..end {
      neighbors[at].edge < edges.size
        and joins(edges[neighbors[at].edge], vertex, neighbors[at].vertex)
        and neighbors[at].score == edges[neighbors[at].edge].score
    })
    and every index, edge in edges {
      if edge.low == vertex or edge.high == vertex {
        any at in start..end { neighbors[at].edge == index }
      }
    }
}

spec fn degree(edges: [Edge], vertex: Int) -> Int {
  edges.count(edge => edge.low == vertex or edge.high == vertex)
}

spec fn ends_below(edges: [Edge], vertex: Int) -> Int {
  edges.count(edge => edge.low < vertex) + edges.count(edge => edge.high < vertex)
}

proof fn ends_add_up(edges: [Edge], a: Int, b: Int) {
  require a <= b
  claim ends_below(edges, a) <= ends_below(edges, b)
  claim ends_below(edges, a + 1) == ends_below(edges, a) + degree(edges, a)
}
