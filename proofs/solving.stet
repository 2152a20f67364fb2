// Why the solver's answer for the graph is a pairing of the caller's items, with a certificate.
part of pairings

spec fn is_answer<Item: Key>(
  items: [Item],
  allowed: [Pair<Item>],
  optimum: Optimum,
  pairs: [Pair<Item>],
  certificate: Certificate<Item>,
) -> Bool {
  pairs.size == optimum.edges.size
    and (every i, edge in optimum.edges { allowed.get(edge.source) == pairs[i] })
    and certificate.odd_sets == optimum.odd_sets
    and certificate.items.size == optimum.duals.size
    and every at, entry in certificate.items {
      items.get(optimum.duals[at].0) == entry.item and entry.value == optimum.duals[at].1
    }
}

proof fn answer_meets_conditions<Item: Key>(
  items: [Item],
  allowed: [Pair<Item>],
  goal: Goal,
  problem: Input,
  optimum: Optimum,
  pairs: [Pair<Item>],
  certificate: Certificate<Item>,
) {
  require input.is_acceptable(items, allowed, Terms<Item> {}),
    input.is_input_for(items, allowed, goal, Terms<Item> {}, problem)
  require search.is_optimum_of(problem.graph, optimum),
    is_answer(items, allowed, optimum, pairs, certificate)
  require certificate.pair_bonus == problem.pair_bonus
  claim meets_conditions(allowed, goal, Terms<Item> {}, pairs, certificate)

  prove is_pairing(allowed, pairs)
  prove every pair in allowed { has_enough_for(certificate, [], pair) } by {
    pair_has_enough(items, problem, optimum, certificate, pair)
  }

  scores_add_up(pairs, optimum.edges, problem.pair_bonus)
}

proof fn scores_add_up<Item: Key>(pairs: [Pair<Item>], edges: [Edge], bonus: Int) {
  require pairs.size == edges.size, every i, edge in edges { edge.score == pairs[i].weight + bonus }
  decreases pairs.size
  claim edges.sum(edge => edge.score) == weight_of(pairs) + bonus * pairs.size

  if pairs.size > 0 {
    scores_add_up(pairs[..pairs.size - 1], edges[..edges.size - 1], bonus)
  }
}

proof fn pair_has_enough<Item: Key>(
  items: [Item],
  problem: Input,
  optimum: Optimum,
  certificate: Certificate<Item>,
  pair: Pair<Item>,
) {
  spec duals = optimum.duals

  require search.are_duals_of(problem.graph, duals, certificate.odd_sets),
    problem.graph.vertex_count == items.size
  require lists_no_item_twice(certificate.items), certificate.items.size == duals.size
  require every at, entry in certificate.items {
    items.get(duals[at].0) == entry.item and entry.value == duals[at].1
  }

  require items.has(pair.first),
    items.has(pair.second),
    certificate.pair_bonus == problem.pair_bonus
  require input.has_edge_for(items, pair, problem.pair_bonus, problem.graph.edges)

  claim has_enough_for(certificate, [], pair)
}

// A pairing has no more pairs than items, so no sum of some of its weights overflows.
proof fn weights_fit<Item: Key>(items: [Item], allowed: [Pair<Item>], pairs: [Pair<Item>]) {
  spec limit = ((1 << 60) - 1) / (items.size + 1)

  require input.is_acceptable(items, allowed, Terms<Item> {}),
    is_pairing(allowed, pairs),
    pairs.size <= items.size

  claim every n in 0..=pairs.size { -(1 << 60) <= weight_of(pairs[..n]) <= 1 << 60 } by {
    sum_bounds(pairs[..n], pair => pair.weight, -limit, limit)
  }
}
