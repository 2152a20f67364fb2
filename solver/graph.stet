// The graph that the solver works on. Its vertices are the numbers from 0 up.

// Every dual value stays within twice this, and every sum that the solver forms within six times.
pub const max_score = 1 << 60

pub type Vertex = Size
pub type Score = Int where 0 < it <= max_score

// `source` is the caller's own number for the edge.
pub data Edge { low: Vertex, high: Vertex, score: Score, source: Size } where low < high

// An edge with a direction. `edge` is its index in the graph's `edges`.
pub data Link { from: Vertex, to: Vertex, edge: Size }

pub fn Link.reversed(self) -> Link { Link { from: @to, to: @from, edge: @edge } }

// The score is repeated here so that a scan of a vertex's neighbors reads memory in order.
pub data Neighbor { vertex: Vertex, edge: Size, score: Score }

pub type Graph {
  pub readonly vertex_count: Size,
  pub readonly edges: List<Edge>,
  // A vertex's neighbors are those from its start up to the next vertex's.
  starts: List<Size>,
  neighbors: List<Neighbor>,
}

// Keeps only the best edge between two vertices. It sorts them too, so that the order in which they
// were given can't affect the answer.
pub fn Graph.new(vertex_count: Size, take edges: List<Edge>) -> Graph {
  edges.sort_by_int(edge => edge.high)
  edges.sort_by_int(edge => edge.low)
  keep_best_of_parallel(edit edges)

  var starts = List<Size>.filled(vertex_count + 1, 0)
  for edge in edges {
    starts[edge.low + 1] += 1
    starts[edge.high + 1] += 1
  }

  for vertex in 0..vertex_count { starts[vertex + 1] += starts[vertex] }

  var neighbors = List.filled(2 * edges.size, Neighbor { vertex: 0, edge: 0, score: 1 })
  var next = copy starts
  for index, edge in edges {
    for (from, to) in [(edge.low, edge.high), (edge.high, edge.low)] {
      neighbors[next[from]] = Neighbor { vertex: to, edge: index, score: edge.score }
      next[from] += 1
    }
  }

  Graph { vertex_count, edges, starts, neighbors }
}

pub fn Graph.neighbors_of(self, vertex: Vertex) -> [Neighbor] {
  @neighbors[@starts[vertex]..@starts[vertex + 1]]
}

// Edges with the same ends have to be next to each other. The first of equals is kept.
fn keep_best_of_parallel(edit edges: List<Edge>) {
  var kept = 0
  for index in 0..edges.size {
    edge = edges[index]
    if kept == 0 or edges[kept - 1].low != edge.low or edges[kept - 1].high != edge.high {
      edges[kept] = edge
      kept += 1
    } else if edge.score > edges[kept - 1].score {
      edges[kept - 1] = edge
    }
  }

  edges.truncate(kept)
}
