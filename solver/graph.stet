// The graph that the solver works on. Its vertices are the numbers from 0 up.
part proofs/graph

// Every dual value stays within twice this, and every sum that the solver forms within six times.
pub const max_score = 1 << 60

pub type Vertex = Size
pub type Score = Int where 0 < it <= max_score

// `source` is the caller's own number for the edge.
pub data Edge { low: Vertex, high: Vertex, score: Score, source: Size } where low < high

// An edge with a direction. `edge` is its index in the graph's `edges`.
pub data Link { from: Vertex, to: Vertex, edge: Size }

pub fn Link.reversed(self) -> Link { Link { from: @to, to: @from, edge: @edge } }

// The score is repeated here so that a scan of a vertex's neighbors reads memory in order.
pub data Neighbor { vertex: Vertex, edge: Size, score: Score }

pub type Graph {
  pub readonly vertex_count: Size,
  pub readonly edges: List<Edge>,
  // A vertex's neighbors are those from its start up to the next vertex's.
  starts: List<Size>,
  neighbors: List<Neighbor>,
}
  claim every edge in @edges { edge.high < @vertex_count }
  claim @vertex_count <= 1 << 48 and @starts.size == @vertex_count + 1
  claim every vertex in 0..@vertex_count {
    @starts[vertex] <= @starts[vertex + 1] <= @neighbors.size
      and lists_neighbors(@edges, vertex, @neighbors, @starts[vertex], @starts[vertex + 1])
  }

// Whether a link is one of the graph's edges, in either direction.
pub spec fn Graph.has(self, link: Link) -> Bool {
  link.edge < @edges.size and joins(@edges[link.edge], link.from, link.to)
}

pub spec fn joins(edge: Edge, a: Int, b: Int) -> Bool {
  (edge.low == a and edge.high == b) or (edge.low == b and edge.high == a)
}

// Whether `kept` has only edges that were given, and one as good as each of those.
pub spec fn are_best_of(kept: [Edge], given: [Edge]) -> Bool {
  (every edge in kept { given.has(edge) }) and every edge in given {
    any best in kept {
      best.low == edge.low and best.high == edge.high and best.score >= edge.score
    }
  }
}

// Keeps only the best edge between two vertices. It sorts them too, so that the order in which they
// were given can't affect the answer.
pub fn Graph.new(vertex_count: Size, take edges: List<Edge>) -> Graph {
  require vertex_count <= 1 << 48, edges.all(edge => edge.high < vertex_count)
  claim result.vertex_count == vertex_count and are_best_of(result.edges, old edges)

  edges.sort_by_int(edge => edge.high)
  edges.sort_by_int(edge => edge.low)
  keep_best_of_parallel(edit edges)

  var starts = List<Size>.filled(vertex_count + 1, 0)
  for done, edge in edges {
    invariant starts.size == vertex_count + 1 and starts[0] == 0
    invariant every vertex in 0..vertex_count {
      starts[vertex + 1] == degree(edges[..done], vertex)
    }

    starts[edge.low + 1] += 1
    starts[edge.high + 1] += 1
  }

  for vertex in 0..vertex_count {
    invariant starts.size == vertex_count + 1
    invariant every v in 0..vertex + 1 { starts[v] == ends_below(edges, v) }
    invariant every v in vertex..vertex_count { starts[v + 1] == degree(edges, v) }

    proof ends_add_up(edges, vertex, vertex + 1)
    starts[vertex + 1] += starts[vertex]
  }

  prove every a in 0..vertex_count {
    starts[a + 1] == starts[a] + degree(edges, a) <= 2 * edges.size
  } by {
    ends_add_up(edges, a, a + 1)
  }

  prove every a in 0..vertex_count {
    every b in a + 1..vertex_count { starts[a + 1] <= starts[b] }
  } by {
    ends_add_up(edges, a + 1, b)
  }

  var neighbors = List.filled(2 * edges.size, Neighbor { vertex: 0, edge: 0, score: 1 })
  var next = copy starts
  for index, edge in edges {
    invariant next.size == starts.size and neighbors.size == 2 * edges.size
    invariant every v in 0..vertex_count { next[v] == starts[v] + degree(edges[..index], v) }
    invariant every v in 0..vertex_count {
      lists_neighbors(edges[..index], v, neighbors, starts[v], next[v])
    }

    prove every v in 0..vertex_count { starts[v] + degree(edges[..index + 1], v) <= starts[v + 1] }
    for (from, to) in [(edge.low, edge.high), (edge.high, edge.low)] {
      neighbors[next[from]] = Neighbor { vertex: to, edge: index, score: edge.score }
      next[from] += 1
    }
  }

  Graph { vertex_count, edges, starts, neighbors }
}

pub fn Graph.neighbors_of(self, vertex: Vertex) -> [Neighbor] {
  require vertex < @vertex_count
  claim lists_neighbors(@edges, vertex, result, 0, result.size)

  @neighbors[@starts[vertex]..@starts[vertex + 1]]
}

// Edges with the same ends have to be next to each other. The first of equals is kept.
fn keep_best_of_parallel(edit edges: List<Edge>) {
  claim are_best_of(edges, old edges)

  var kept = 0
  for index in 0..edges.size {
    invariant 0 <= kept <= index and edges.size == old edges.size
    invariant every i in index..edges.size { edges[i] == (old edges)[i] }

    // What's kept so far is the best of what's been read.
    invariant are_best_of(edges[..kept], (old edges)[..index])

    edge = edges[index]
    if kept == 0 or edges[kept - 1].low != edge.low or edges[kept - 1].high != edge.high {
      edges[kept] = edge
      kept += 1
    } else if edge.score > edges[kept - 1].score {
      edges[kept - 1] = edge
    }
  }

  edges.truncate(kept)
}
