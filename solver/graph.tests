fn graph_of(vertex_count: Size, rows: [(Int, Int, Int)]) -> Graph {
  var edges = List<Edge>()
  for source, (low, high, score) in rows { edges.push(Edge { low, high, score, source }) }
  Graph.new(vertex_count, edges)
}

test "each vertex has its neighbors in order" {
  graph = graph_of(5, [(1, 3, 7), (0, 3, 8), (1, 2, 9), (0, 1, 6)])
  expect graph.neighbors_of(1).map(it => (it.vertex, it.score)) == [(0, 6), (2, 9), (3, 7)]
  expect graph.neighbors_of(3).map(it => graph.edges[it.edge].source) == [1, 0]
  expect graph.neighbors_of(4).is_empty()
}

test "only the first of the best edges between two vertices is kept" {
  graph = graph_of(3, [(0, 1, 2), (1, 2, 1), (0, 1, 5), (0, 1, 5), (0, 1, 3)])
  expect graph.edges.map(edge => edge.source) == [2, 1]
}
