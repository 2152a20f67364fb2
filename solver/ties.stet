// Finds, among the best matchings, one that keeps the most earlier edges.
//
// Scaling the scores up to make room for a tie-break would overflow, so this searches twice. The
// first search's duals describe all the best matchings. They're those that use only tight edges,
// cover each vertex whose dual is positive, and have k edges inside each odd set of 2k + 1. Call
// each such vertex a duty, and each such set k duties. The second search has only the tight edges,
// and scores each by the duties that it does, plus a little if it's an earlier one. So its answer
// does every duty, and the first search's duals are a certificate for it too.
part proofs/ties

import ../certificate { OddSet }
import ../conditions { are_in_order }
import ../nests { Nests }
import ../proofs/duality { are_apart, bound_of, bound_of_sets, only_signs_matter, value_of }
import ./graph { Edge, Graph, Vertex, max_score }
import ./proofs/covering { is_matching, link_of, score_of }
import ./search { Optimum, is_optimum_of }
import ./start as starts { Start }

// Each earlier edge is its lower vertex and then its higher one.
pub type Earlier = Set<(Vertex, Vertex)>

pub spec fn is_earlier(earlier: Earlier, edge: Edge) -> Bool { earlier.has((edge.low, edge.high)) }

pub spec fn count_kept(earlier: Earlier, edges: [Edge]) -> Int {
  edges.count(edge => is_earlier(earlier, edge))
}

// No matching that scores as much as `edges` keeps more.
pub spec fn keeps_most(graph: Graph, earlier: Earlier, edges: [Edge]) -> Bool {
  every rival: List<Edge> {
    if is_matching(graph, rival) and score_of(rival) >= score_of(edges) {
      count_kept(earlier, rival) <= count_kept(earlier, edges)
    }
  }
}

pub fn find_optimum_keeping(graph: Graph, start: Start, earlier: Earlier) -> Optimum {
  require start.covers(graph)
  claim is_optimum_of(graph, result) and keeps_most(graph, earlier, result.edges)

  optimum = search.find_optimum_from(graph, start)
  if not graph.edges.any(edge => earlier.has((edge.low, edge.high))) {
    proof nothing_is_kept(graph, earlier, optimum.edges)
    return optimum
  }

  tight = tight_graph(graph, optimum, earlier)
  settled = search.find_optimum(tight)
  spec chosen = settled.edges.map(edge => graph.edges.get(edge.source) else edge)
  proof settling_keeps_most(Tie { graph, optimum, earlier }, tight, settled, chosen)
  Optimum {
    ..optimum,
    matched: settled.matched.map(index => graph.edges[index].source),
    edges: proof_only(chosen),
  }
}

// The graph for the second search. An edge's `source` is its index in the first graph.
fn tight_graph(graph: Graph, optimum: Optimum, earlier: Earlier) -> Graph {
  spec tie = Tie { graph, optimum, earlier }
  proved require is_optimum_of(graph, optimum)
  claim tie.is_tight_graph(result)

  duals = optimum.duals[..]
  position_of = positions_in(duals, graph.vertex_count)
  unit_sets = optimum.odd_sets.map(set => OddSet { ..set, value: 1 })
  (values, units) = (nests_in(optimum.odd_sets), nests_in(unit_sets))

  var edges = List<Edge>()
  for source, edge in graph.edges {
    invariant tie.are_copies(edges, graph.edges[..source])

    (a, b) = (position_of[edge.low], position_of[edge.high])
    prove link_of(optimum, edge).low == min(a, b) and link_of(optimum, edge).high == max(a, b)
    if values.value_with(a, b) + duals[a].1 + duals[b].1 != 2 * edge.score { continue }

    // One duty outweighs all the earlier edges that a matching could keep.
    duties = units.value_with(a, b) + duals[a].1.sign() + duals[b].1.sign()
    score = duties * (graph.vertex_count + 1) + Int(earlier.has((edge.low, edge.high)))
    prove duties == duties_of(optimum, edge) and 1 <= duties <= graph.vertex_count + 2
    prove score == tie.score(edge)
    if score > max_score { too_many_items(graph) }
    edges.push(Edge { ..edge, score: Int(score), source })
  }

  Graph.new(graph.vertex_count, edges)
}

// An edge does at most n + 2 duties, so its score always fits unless there are over a billion
// items. Those would take hundreds of gigabytes, so this is treated like running out of memory.
internal fn too_many_items(graph: Graph) -> never {
  proved require graph.vertex_count > 1_000_000_000

  panic("{graph.vertex_count} items are too many to settle this tie exactly")
}

// Where each vertex is among the duals.
fn positions_in(duals: [(Vertex, Int)], vertex_count: Size) -> List<Size> {
  proved require every i, entry in duals {
    entry.0 < vertex_count and every j in 0..i { duals[j].0 != entry.0 }
  }

  claim result.size == vertex_count and every at, entry in duals { result[entry.0] == at }

  var positions = List<Size>.filled(vertex_count, 0)
  for at, entry in duals {
    invariant positions.size == vertex_count and every i in 0..at { positions[duals[i].0] == i }

    positions[entry.0] = at
  }

  positions
}

fn nests_in(sets: [OddSet]) -> Nests {
  proved require are_in_order(sets), every set in sets { set.value >= 0 and set.start < set.end }
  claim result.sets == sets

  Nests.new(sets) catch _ { panic("the search lists its odd sets in order") }
}
