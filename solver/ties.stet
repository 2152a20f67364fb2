// Finds, among the best matchings, one that keeps the most earlier edges.
//
// Scaling the scores up to make room for a tie-break would overflow, so this searches twice. The
// first search's duals describe all the best matchings. They're those that use only tight edges,
// cover each vertex whose dual is positive, and have k edges inside each odd set of 2k + 1. Call
// each such vertex a duty, and each such set k duties. The second search has only the tight edges,
// and scores each by the duties that it does, plus a little if it's an earlier one. So its answer
// does every duty, and the first search's duals are a certificate for it too.
import ../certificate { OddSet }
import ../nests { Nests }
import ./graph { Edge, Graph, Vertex, max_score }
import ./search { Optimum, is_optimum_of }

// Each earlier edge is its lower vertex and then its higher one.
pub type Earlier = Set<(Vertex, Vertex)>

pub fn find_optimum_keeping(graph: Graph, earlier: Earlier) -> Optimum {
  claim is_optimum_of(graph, result)

  optimum = search.find_optimum(graph)
  if not graph.edges.any(edge => earlier.has((edge.low, edge.high))) { return optimum }

  settled = search.find_optimum(tight_graph(graph, optimum, earlier))
  Optimum {
    ..optimum,
    matched: settled.matched.map(index => graph.edges[index].source),
    edges: proof_only(settled.edges.map(edge => graph.edges.get(edge.source) else edge)),
  }
}

// The graph for the second search. An edge's `source` is its index in the first graph.
fn tight_graph(graph: Graph, optimum: Optimum, earlier: Earlier) -> Graph {
  proved require is_optimum_of(graph, optimum)

  duals = optimum.duals[..]
  position_of = positions_in(duals, graph.vertex_count)
  unit_sets = optimum.odd_sets.map(set => OddSet { ..set, value: 1 })
  (values, units) = (nests_in(optimum.odd_sets), nests_in(unit_sets))

  var edges = List<Edge>()
  for source, edge in graph.edges {
    (a, b) = (position_of[edge.low], position_of[edge.high])
    if values.value_with(a, b) + duals[a].1 + duals[b].1 != 2 * edge.score { continue }

    // One duty outweighs all the earlier edges that a matching could keep.
    duties = units.value_with(a, b) + duals[a].1.sign() + duals[b].1.sign()
    score = duties * (graph.vertex_count + 1) + Int(earlier.has((edge.low, edge.high)))
    if score > max_score { too_many_items(graph) }
    edges.push(Edge { ..edge, score: Int(score), source })
  }

  Graph.new(graph.vertex_count, edges)
}

// An edge does at most n + 2 duties, so its score always fits unless there are over a billion
// items. Those would take hundreds of gigabytes, so this is treated like running out of memory.
pub fn too_many_items(graph: Graph) -> never {
  panic("{graph.vertex_count} items are too many to settle this tie exactly")
}

// Where each vertex is among the duals.
fn positions_in(duals: [(Vertex, Int)], vertex_count: Size) -> List<Size> {
  var positions = List<Size>.filled(vertex_count, 0)
  for at, entry in duals { positions[entry.0] = at }

  positions
}

fn nests_in(sets: [OddSet]) -> Nests {
  Nests.new(sets) catch _ { panic("the search lists its odd sets in order") }
}
