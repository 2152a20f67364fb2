// What the solver's graph has to be for a caller's input, in the words that claims use. Nothing in
// this file is compiled.
part of problem

pub spec fn is_problem_for<Item: Key>(
  items: [Item],
  allowed: [Pair<Item>],
  goal: Goal,
  terms: Terms<Item>,
  problem: Problem,
) -> Bool {
  problem.graph.vertex_count == items.size
    and input.marks(problem.is_required, items, terms.required)
    and bounds_gains(allowed, terms.costs, problem.bonuses.largest_gain)
    and are_bonuses_for(goal, items.size, problem.bonuses)
    and are_edges_for(items, allowed, scoring_of(terms, problem.bonuses), problem.graph.edges)
}

spec fn are_bonuses_for(goal: Goal, item_count: Int, bonuses: Bonuses) -> Bool {
  bonuses.pair == (if goal == :most_pairs { item_count * bonuses.largest_gain + 1 } else { 0 })
    and bonuses.required == 2 * (item_count + 1) * bonuses.largest_gain + 1
    and bonuses.required <= 2 * max_score
}

// No score can overflow. With terms, there's also the room that `Start.for_costs` needs.
spec fn do_scores_fit(has_terms: Bool, bonuses: Bonuses) -> Bool {
  most = bonuses.largest_gain + bonuses.pair
  bonuses.pair >= 0
    and 0 <= bonuses.required <= 2 * max_score
    and if has_terms {
      most + 2 * bonuses.required <= max_score - 2 * max_cost
    } else {
      most <= max_score
    }
}

spec fn bounds_gains<Item: Key>(allowed: [Pair<Item>], costs: [Cost<Item>], largest: Int) -> Bool {
  largest >= 0 and every pair in allowed { -largest <= gain_of(costs, pair) <= largest }
}

// How a pair's score is worked out.
pub spec data Scoring<Item> { terms: Terms<Item>, pair_bonus: Int, required_bonus: Int }

pub spec fn scoring_of<Item: Key>(terms: Terms<Item>, bonuses: Bonuses) -> Scoring<Item> {
  Scoring { terms, pair_bonus: bonuses.pair, required_bonus: bonuses.required }
}

pub spec fn score_of<Item: Key>(scoring: Scoring<Item>, pair: Pair<Item>) -> Int {
  gain_of(scoring.terms.costs, pair)
    + scoring.pair_bonus
    + bonus_of(scoring, pair.first)
    + bonus_of(scoring, pair.second)
}

pub spec fn bonus_of<Item: Key>(scoring: Scoring<Item>, item: Item) -> Int {
  if scoring.terms.required.has(item) { scoring.required_bonus } else { 0 }
}

spec fn are_edges_for<Item: Key>(
  items: [Item],
  allowed: [Pair<Item>],
  scoring: Scoring<Item>,
  edges: [Edge],
) -> Bool {
  (every edge in edges {
    allowed.get(edge.source) is some(pair)
      and is_edge_for(items, pair, score_of(scoring, pair), edge)
  }) and every pair in allowed { has_edge_for(items, pair, score_of(scoring, pair), edges) }
}

pub spec fn is_edge_for<Item: Key>(
  items: [Item],
  pair: Pair<Item>,
  score: Int,
  edge: Edge,
) -> Bool {
  has_ends_of(items, pair, edge) and edge.score == score
}

pub spec fn has_edge_for<Item: Key>(
  items: [Item],
  pair: Pair<Item>,
  score: Int,
  edges: [Edge],
) -> Bool {
  score <= 0 or any edge in edges { has_ends_of(items, pair, edge) and edge.score >= score }
}

pub spec fn has_ends_of<Item: Key>(items: [Item], pair: Pair<Item>, edge: Edge) -> Bool {
  edge.high < items.size
    and ((items[edge.low] == pair.first and items[edge.high] == pair.second)
      or (items[edge.low] == pair.second and items[edge.high] == pair.first))
}
