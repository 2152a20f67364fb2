// How the solver's numbers stand for a caller's input, in the words that claims use. Nothing in
// this file is compiled.
part of input

pub spec fn is_input_for<Item: Key>(
  items: [Item],
  allowed: [Pair<Item>],
  goal: Goal,
  terms: Terms<Item>,
  input: Input,
) -> Bool {
  input.graph.vertex_count == items.size
    and marks(input.is_required, items, terms.required)
    and bounds_gains(allowed, terms.costs, input.largest_gain)
    and input.pair_bonus
      == (if goal == :most_pairs { items.size * input.largest_gain + 1 } else { 0 })
    and input.required_bonus == 2 * (items.size + 1) * input.largest_gain + 1
    and input.required_bonus <= 2 * max_score
    and are_edges_for(items, allowed, scoring_of(terms, input), input.graph.edges)
}

spec fn marks<Item: Key>(is_marked: [Bool], items: [Item], marked: [Item]) -> Bool {
  is_marked.size == items.size
    and every vertex, item in items { is_marked[vertex] == marked.has(item) }
}

spec fn bounds_gains<Item: Key>(allowed: [Pair<Item>], costs: [Cost<Item>], largest: Int) -> Bool {
  largest >= 0 and every pair in allowed { -largest <= gain_of(costs, pair) <= largest }
}

// How a pair's score is worked out.
pub spec data Scoring<Item> { terms: Terms<Item>, pair_bonus: Int, required_bonus: Int }

pub spec fn scoring_of<Item: Key>(terms: Terms<Item>, input: Input) -> Scoring<Item> {
  Scoring { terms, pair_bonus: input.pair_bonus, required_bonus: input.required_bonus }
}

pub spec fn score_of<Item: Key>(scoring: Scoring<Item>, pair: Pair<Item>) -> Int {
  gain_of(scoring.terms.costs, pair)
    + scoring.pair_bonus
    + bonus_of(scoring, pair.first)
    + bonus_of(scoring, pair.second)
}

pub spec fn bonus_of<Item: Key>(scoring: Scoring<Item>, item: Item) -> Int {
  if scoring.terms.required.has(item) { scoring.required_bonus } else { 0 }
}

spec fn are_edges_for<Item: Key>(
  items: [Item],
  allowed: [Pair<Item>],
  scoring: Scoring<Item>,
  edges: [Edge],
) -> Bool {
  (every edge in edges {
    allowed.get(edge.source) is some(pair)
      and is_edge_for(items, pair, score_of(scoring, pair), edge)
  }) and every pair in allowed { has_edge_for(items, pair, score_of(scoring, pair), edges) }
}

pub spec fn is_edge_for<Item: Key>(
  items: [Item],
  pair: Pair<Item>,
  score: Int,
  edge: Edge,
) -> Bool {
  has_ends_of(items, pair, edge) and edge.score == score
}

pub spec fn has_edge_for<Item: Key>(
  items: [Item],
  pair: Pair<Item>,
  score: Int,
  edges: [Edge],
) -> Bool {
  score <= 0 or any edge in edges { has_ends_of(items, pair, edge) and edge.score >= score }
}

pub spec fn has_ends_of<Item: Key>(items: [Item], pair: Pair<Item>, edge: Edge) -> Bool {
  edge.high < items.size
    and ((items[edge.low] == pair.first and items[edge.high] == pair.second)
      or (items[edge.low] == pair.second and items[edge.high] == pair.first))
}

pub spec fn are_ends_of<Item: Key>(items: [Item], earlier: [Pair<Item>], ends: Earlier) -> Bool {
  every low in 0..items.size {
    every high in low + 1..items.size {
      ends.has((low, high))
        == is_among(earlier, Pair { first: items[low], second: items[high], weight: 0 })
    }
  }
}

spec fn is_numbering<Item: Key>(vertex_of: Map<Item, Size>, items: [Item]) -> Bool {
  (every vertex, item in items { vertex_of.get(item) == vertex })
    and every item, vertex in vertex_of { vertex < items.size and items[vertex] == item }
}

spec fn are_amounts_of<Item: Key>(amounts: [Int?], items: [Item], costs: [Cost<Item>]) -> Bool {
  amounts.size == items.size and every vertex, item in items {
    (amounts[vertex] else 0) == cost_of(costs, item)
      and (amounts[vertex] is not none) == any cost in costs { cost.item == item }
  }
}
