// The duals that a search starts from. Any that cover every edge lead to a best matching, but the
// search is only quick if edges become tight all over the graph at about the same time.
import ./graph { Edge, Graph, max_score }

// The duals are all even or all odd, which keeps every alarm's time whole.
pub type Start { pub readonly duals: List<Int>, pub readonly highest: Int }
  claim 0 <= @highest <= max_score
  claim every dual in @duals { 0 <= dual <= @highest and (dual - @highest) % 2 == 0 }

pub spec fn is_start_for(graph: Graph, start: Start) -> Bool {
  start.duals.size == graph.vertex_count and every edge in graph.edges {
    start.duals[edge.low] + start.duals[edge.high] >= 2 * edge.score
  }
}

// The search tests this at run time, though `Problem.new` is proved to make a start that passes.
// The search's entry points are `pub`, and a `proved require` on one would make every program that
// imports the package prove the solver again, which test/importer.sh forbids. That's also why
// `for_costs` has a plain `require`. Each costs one pass over the edges.
pub fn Start.covers(self, graph: Graph) -> Bool {
  claim result == is_start_for(graph, self)

  @duals.size == graph.vertex_count
    and graph.edges.all(edge => @duals[edge.low] + @duals[edge.high] >= 2 * edge.score)
}

// Every vertex has the highest score.
pub fn Start.level(graph: Graph) -> Start {
  claim is_start_for(graph, result)

  var highest = 0
  for edge in graph.edges { highest = max(highest, edge.score) }

  Start { duals: List.filled(graph.vertex_count, highest), highest }
}

// The largest cost that `for_costs` takes, ignoring its sign. No input has a larger one: with
// terms, a cost times (n + 1) is under a 16th of `max_score`, and n is at least 1. That limit also
// keeps every score within 15/16 of `max_score`, as `input.limit_with_terms` explains. So the last
// 16th is room for two of the largest cost, which is how far a vertex's dual may start above the
// scores.
pub const max_cost = max_score / 32

// Whether an edge's score, leaving aside any negative costs, has room for two of the largest cost.
pub spec fn leaves_room(costs: [Int], edge: Edge) -> Bool {
  edge.high < costs.size
    and edge.score - min(costs[edge.low], 0) - min(costs[edge.high], 0) <= max_score - 2 * max_cost
}

// This is for scores that include the costs of their two ends. Each vertex covers what its own cost
// adds to its edges, so the costs cancel out, and make no difference to the search until some
// vertex's dual runs out. From a level start, the costliest vertices would pair off first, and each
// of the rest would have to search through them. There's a weight for each edge.
pub fn Start.for_costs(graph: Graph, costs: [Int], weights: [Int]) -> Start {
  require costs.size == graph.vertex_count, costs.all(cost => -max_cost <= cost <= max_cost)
  require weights.size == graph.edges.size
  require graph.edges.all(
    edge => edge.score - min(costs[edge.low], 0) - min(costs[edge.high], 0)
      <= max_score - 2 * max_cost
  )
  claim is_start_for(graph, result)

  // A vertex's own part is what's left of its cost once the weights have taken back their share.
  // They count as taking back at least none of it, and at most all of it.
  share = share_taken_back(graph, costs, weights)
  own_parts =
    costs.map(cost => cost - (share * F64(cost)).to_int_clamped(min(cost, 0), max(cost, 0)))

  // The common part is the most that any edge scores beyond its ends' own parts. It starts below
  // what any edge could need.
  var common_part = -2 * max_cost
  for done, edge in graph.edges {
    invariant -2 * max_cost <= common_part <= max_score - 2 * max_cost
    invariant every i in 0..done {
      graph.edges[i].score
        <= common_part + own_parts[graph.edges[i].low] + own_parts[graph.edges[i].high]
    }

    common_part = max(common_part, edge.score - own_parts[edge.low] - own_parts[edge.high])
  }

  // A vertex covers its own part and half of the common one, and its dual is twice that. No dual
  // may be negative, so the lowest is 0 or 1, whichever keeps them all even or all odd.
  lowest = common_part.floor_mod(2)
  duals = own_parts.map(own_part => max(common_part + 2 * own_part, lowest))
  highest = duals.max() else 0
  Start { duals, highest }
}

// How much of each cost the weights take back, as they do when a weight is minus the price of a
// shared trip, and a cost is the price of going alone. Any two neighbors of a vertex suggest a
// share. Unless the middle half of those are within a factor of 2, the weights have nothing to do
// with the costs. This is only an estimate, and it can't affect how good the matching is.
fn share_taken_back(graph: Graph, costs: [Int], weights: [Int]) -> F64 {
  proved require costs.size == graph.vertex_count, weights.size == graph.edges.size

  var shares = List<F64>()
  for vertex in 0..graph.vertex_count {
    neighbors = graph.neighbors_of(vertex)
    for at in 1..neighbors.size by 2 {
      (a, b) = (neighbors[at - 1], neighbors[at])
      rise = F64(costs[b.vertex]) - F64(costs[a.vertex])
      if rise != 0.0 {
        shares.push((F64(weights[a.edge]) - F64(weights[b.edge])) / rise)
      }
    }
  }

  if shares.is_empty() { return 0.0 }
  shares.sort_by(share => share)
  (low, high) = (shares[shares.size / 4], shares[shares.size * 3 / 4])

  // A negative share would mean that the weights rise with the costs, so they take nothing back.
  if low <= 0.0 { return 0.0 }
  if high < 2.0 * low { shares[shares.size / 2] } else { 0.0 }
}
