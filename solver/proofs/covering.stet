// Why the best-scoring matching covers every required vertex, if any matching does. Nothing in this
// file is compiled.
import ../../proofs/duality { Link, are_apart, bound_of, is_covered, score_is_bounded }
import ../graph { Edge, Graph }
import ../search { Optimum, is_covered_at, is_optimum_of }

pub spec fn is_matching(graph: Graph, edges: [Edge]) -> Bool {
  every i, edge in edges {
    graph.edges.has(edge) and every j in 0..i {
      not has_end(edges[j], edge.low) and not has_end(edges[j], edge.high)
    }
  }
}

pub spec fn has_end(edge: Edge, vertex: Int) -> Bool { edge.low == vertex or edge.high == vertex }

pub spec fn touches(edges: [Edge], vertex: Int) -> Bool {
  any edge in edges { has_end(edge, vertex) }
}

pub spec fn covers(edges: [Edge], is_required: [Bool]) -> Bool {
  every vertex, it_is in is_required { not it_is or touches(edges, vertex) }
}

pub spec fn cannot_cover(graph: Graph, is_required: [Bool]) -> Bool {
  every edges: List<Edge> {
    not (is_matching(graph, edges) and covers(edges, is_required))
  }
}

// An edge scores `base`, give or take `spread`, plus `prize` for each required end.
pub spec data Scale { base: Int, spread: Int, prize: Int }

pub spec fn are_scored_by(graph: Graph, is_required: [Bool], scale: Scale) -> Bool {
  is_required.size == graph.vertex_count
    and scale.base >= 0
    and scale.spread >= 0
    and scale.prize > 2 * (graph.vertex_count + 1) * scale.spread
    and every edge in graph.edges { is_scored_by(edge, is_required, scale) }
}

pub spec fn is_scored_by(edge: Edge, is_required: [Bool], scale: Scale) -> Bool {
  prizes = prize_at(is_required, scale, edge.low) + prize_at(is_required, scale, edge.high)
  -scale.spread <= edge.score - prizes - scale.base <= scale.spread
}

spec fn prize_at(is_required: [Bool], scale: Scale, vertex: Int) -> Int {
  if is_required.get(vertex) == true { scale.prize } else { 0 }
}

pub proof fn optimum_covers_if_any_does(
  graph: Graph,
  is_required: [Bool],
  scale: Scale,
  optimum: Optimum,
  vertex: Int,
) {
  require is_optimum_of(graph, optimum), are_scored_by(graph, is_required, scale)
  require is_required.get(vertex) == true, not touches(optimum.edges, vertex)
  claim cannot_cover(graph, is_required)

  prove every cover: List<Edge> {
    if is_matching(graph, cover) { not covers(cover, is_required) }
  } by {
    if covers(cover, is_required) {
      covering_one_more_pays(
        graph, is_required, scale, optimum, cover, optimum.edges, vertex, graph.vertex_count,
      )
    }
  }
}

// A required vertex that's left out can take its partner in `cover`. That frees at most one other
// vertex, which does the same if it's required. No pair is lost, each swap costs at most twice the
// spread, and the last one wins a prize.
proof fn covering_one_more_pays(
  graph: Graph,
  is_required: [Bool],
  scale: Scale,
  optimum: Optimum,
  cover: [Edge],
  edges: [Edge],
  vertex: Int,
  swaps: Int,
) {
  require is_optimum_of(graph, optimum), are_scored_by(graph, is_required, scale)
  require is_matching(graph, cover), covers(cover, is_required), is_matching(graph, edges)
  require is_required.get(vertex) == true, not touches(edges, vertex)
  require edges.count(edge => not cover.has(edge)) <= swaps
  decreases swaps
  claim score_of(edges) + scale.prize - 2 * (swaps + 1) * scale.spread <= score_of(optimum.edges)

  if cover.first_where(edge => has_end(edge, vertex)) is some(taken) {
    prove is_scored_by(taken, is_required, scale)
    partner = if taken.low == vertex { taken.high } else { taken.low }
    if edges.find_where(edge => has_end(edge, partner)) is some(at) {
      dropped = edges[at]
      freed = if dropped.low == partner { dropped.high } else { dropped.low }
      swapped = edges.with_item_at(at, taken)
      prove is_scored_by(dropped, is_required, scale)

      // Each swap replaces an edge that isn't in `cover` with one that is, so they come to an end.
      prove not cover.has(dropped)
      if is_required[freed] {
        covering_one_more_pays(graph, is_required, scale, optimum, cover, swapped, freed, swaps - 1)
      } else {
        no_matching_scores_more(graph, optimum, swapped)
      }
    } else {
      no_matching_scores_more(graph, optimum, edges + [taken])
    }
  }
}

pub spec fn score_of(edges: [Edge]) -> Int { edges.sum(edge => edge.score) }

pub proof fn no_matching_scores_more(graph: Graph, optimum: Optimum, edges: [Edge]) {
  require is_optimum_of(graph, optimum), is_matching(graph, edges)
  claim score_of(edges) <= score_of(optimum.edges)

  values = optimum.duals.map(entry => entry.1)
  links = edges.map(edge => link_of(optimum, edge))

  score_is_bounded(values, optimum.odd_sets, links)
}

// An edge, by where its ends are among the duals.
pub spec fn link_of(optimum: Optimum, edge: Edge) -> Link {
  a = optimum.duals.find_where(entry => entry.0 == edge.low) else 0
  b = optimum.duals.find_where(entry => entry.0 == edge.high) else 0
  Link { low: min(a, b), high: max(a, b), score: edge.score }
}
