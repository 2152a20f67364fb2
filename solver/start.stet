// The duals that a search starts from. Any that cover every edge lead to a best matching, but the
// search is only quick if edges become tight all over the graph at about the same time.
import ./graph { Edge, Graph, max_score }

// The duals are all even or all odd, which keeps every alarm's time whole.
pub type Start { pub readonly duals: List<Int>, pub readonly highest: Int }
  claim 0 <= @highest <= max_score
  claim every dual in @duals { 0 <= dual <= @highest and (dual - @highest) % 2 == 0 }

pub spec fn is_start_for(graph: Graph, start: Start) -> Bool {
  start.duals.size == graph.vertex_count and every edge in graph.edges {
    start.duals[edge.low] + start.duals[edge.high] >= 2 * edge.score
  }
}

pub fn Start.covers(self, graph: Graph) -> Bool {
  claim result == is_start_for(graph, self)

  @duals.size == graph.vertex_count
    and graph.edges.all(edge => @duals[edge.low] + @duals[edge.high] >= 2 * edge.score)
}

// Every vertex has the highest score.
pub fn Start.level(graph: Graph) -> Start {
  claim is_start_for(graph, result)

  var highest = 0
  for edge in graph.edges { highest = max(highest, edge.score) }

  Start { duals: List.filled(graph.vertex_count, highest), highest }
}

// The largest cost that `for_costs` takes, ignoring its sign.
pub const max_cost = max_score / 32

// Whether an edge's score, leaving aside any negative costs, has room for two of the largest cost.
pub spec fn leaves_room(costs: [Int], edge: Edge) -> Bool {
  edge.high < costs.size
    and edge.score - min(costs[edge.low], 0) - min(costs[edge.high], 0) <= max_score - 2 * max_cost
}

// This is for scores that include the costs of their two ends. Each vertex covers what its own cost
// adds to its edges, so the costs cancel out, and make no difference to the search until some
// vertex's dual runs out. From a level start, the costliest vertices would pair off first, and each
// of the rest would have to search through them. There's a weight for each edge.
pub fn Start.for_costs(graph: Graph, costs: [Int], weights: [Int]) -> Start {
  require costs.size == graph.vertex_count, costs.all(cost => -max_cost <= cost <= max_cost)
  require weights.size == graph.edges.size
  require graph.edges.all(
    edge => edge.score - min(costs[edge.low], 0) - min(costs[edge.high], 0)
      <= max_score - 2 * max_cost
  )
  claim is_start_for(graph, result)

  // The weights count as taking back at least none of a cost, and at most all of it.
  share = share_offset(graph, costs, weights)
  raises = costs.map(cost => cost - (share * F64(cost)).to_int_clamped(min(cost, 0), max(cost, 0)))
  prove every vertex, cost in costs { min(cost, 0) <= raises[vertex] <= max(cost, 0) }

  var base = -2 * max_cost
  for done, edge in graph.edges {
    invariant -2 * max_cost <= base <= max_score - 2 * max_cost
    invariant every i in 0..done {
      graph.edges[i].score <= base + raises[graph.edges[i].low] + raises[graph.edges[i].high]
    }

    base = max(base, edge.score - raises[edge.low] - raises[edge.high])
  }

  least = base.floor_mod(2)
  duals = raises.map(raise => max(base + 2 * raise, least))
  highest = duals.max() else 0
  Start { duals, highest }
}

// How much of each cost the weights take back, as they do when a weight is minus the price of a
// shared trip, and a cost is the price of going alone. Any two neighbors of a vertex suggest a
// share. Unless the middle half of those roughly agree, the weights have nothing to do with the
// costs. This is only an estimate, and it can't affect how good the matching is.
fn share_offset(graph: Graph, costs: [Int], weights: [Int]) -> F64 {
  proved require costs.size == graph.vertex_count, weights.size == graph.edges.size

  var shares = List<F64>()
  for vertex in 0..graph.vertex_count {
    neighbors = graph.neighbors_of(vertex)
    for at in 1..neighbors.size by 2 {
      (a, b) = (neighbors[at - 1], neighbors[at])
      rise = F64(costs[b.vertex]) - F64(costs[a.vertex])
      if rise != 0.0 {
        shares.push((F64(weights[a.edge]) - F64(weights[b.edge])) / rise)
      }
    }
  }

  if shares.is_empty() { return 0.0 }
  shares.sort_by(share => share)
  do_agree = shares[shares.size * 3 / 4] < 2.0 * shares[shares.size / 4]
  if do_agree { shares[shares.size / 2] } else { 0.0 }
}
