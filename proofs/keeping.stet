// Why the matching that keeps the most earlier edges is the pairing that keeps the most pairs.
part of pairings

proof fn answer_keeps_most<Item: Key>(
  reading: Reading<Item>,
  earlier: [Pair<Item>],
  optimum: Optimum,
  pairs: [Pair<Item>],
) {
  spec ends = reading.problem.earlier
  spec allowed = reading.allowed
  spec graph = reading.problem.graph

  require reading.is_right(), input.are_ends_of(reading.items, earlier, ends)
  require search.is_matching_of(graph, optimum.edges), ties.keeps_most(graph, ends, optimum.edges)
  require are_pairs_of(allowed, optimum, pairs),
    pairs.size <= 1 << 48,
    could_be_given(allowed, reading.goal, reading.terms, pairs)

  claim keeps_most(allowed, reading.goal, reading.terms, earlier, pairs)

  (items, goal, terms) = (reading.items, reading.goal, reading.terms)
  scoring = reading.scoring()
  answer_is_pairing(reading, optimum, pairs)
  kept_carries_over(items, earlier, ends, pairs, optimum.edges)
  prove covering.score_of(optimum.edges) == pairs.sum(pair => score_of(scoring, pair))
  prove every rival: List<Pair<Item>> {
    if could_be_given(allowed, goal, terms, rival) {
      count_kept(earlier, rival) <= count_kept(earlier, pairs)
    }
  } by {
    edges = edges_for(reading, rival)
    rival_is_in_graph(reading, rival, edges)
    best_score_alike(reading, pairs, rival)

    // The rival's edges score as much as the answer's, and keep as many as its pairs do.
    kept_carries_over(items, earlier, ends, rival, edges)
  }
}

spec fn stands_for<Item: Key>(reading: Reading<Item>, edge: Edge, pair: Pair<Item>) -> Bool {
  problems.has_ends_of(reading.items, pair, edge)
    and edge.score >= score_of(reading.scoring(), pair)
}

spec fn edges_for<Item: Key>(reading: Reading<Item>, pairs: [Pair<Item>]) -> [Edge] {
  pairs.map(
    pair => reading.problem.graph.edges.first_where(edge => stands_for(reading, edge, pair))
      else Edge { low: 0, high: 1, score: 1, source: 0 }
  )
}

spec fn have_ends_of<Item: Key>(items: [Item], pairs: [Pair<Item>], edges: [Edge]) -> Bool {
  pairs.size == edges.size
    and every i, edge in edges { problems.has_ends_of(items, pairs[i], edge) }
}

// A pair that's worth choosing scores more than 0, so the graph has an edge for it.
proof fn rival_is_in_graph<Item: Key>(reading: Reading<Item>, rival: [Pair<Item>], edges: [Edge]) {
  spec scoring = reading.scoring()

  require reading.is_right(), is_pairing(reading.allowed, rival), edges == edges_for(reading, rival)
  require every pair in rival { is_worth_choosing(reading.goal, reading.terms, pair) }

  claim have_ends_of(reading.items, rival, edges)
    and covering.is_matching(reading.problem.graph, edges)
  claim covering.score_of(edges) >= rival.sum(pair => score_of(scoring, pair))

  prove every i, pair in rival {
    reading.problem.graph.edges.has(edges[i]) and stands_for(reading, edges[i], pair)
  }
}

proof fn kept_carries_over<Item: Key>(
  items: [Item],
  earlier: [Pair<Item>],
  ends: Earlier,
  pairs: [Pair<Item>],
  edges: [Edge],
) {
  require input.are_ends_of(items, earlier, ends), have_ends_of(items, pairs, edges)
  decreases pairs.size
  claim ties.count_kept(ends, edges) == count_kept(earlier, pairs)

  if pairs.last() is some(last) {
    kept_carries_over(items, earlier, ends, pairs[..pairs.size - 1], edges[..edges.size - 1])
  }
}

proof fn best_score_alike<Item: Key>(reading: Reading<Item>, a: [Pair<Item>], b: [Pair<Item>]) {
  spec scoring = reading.scoring()

  require reading.is_right(), a.size <= 1 << 48, b.size <= 1 << 48
  require is_best(reading.allowed, reading.goal, reading.terms, a),
    is_best(reading.allowed, reading.goal, reading.terms, b)

  claim a.sum(pair => score_of(scoring, pair)) == b.sum(pair => score_of(scoring, pair))

  costs = reading.terms.costs
  rival_is_no_better(reading.allowed, reading.goal, reading.terms, a, b)
  rival_is_no_better(reading.allowed, reading.goal, reading.terms, b, a)
  checker.gains_follow_net(costs, a)
  checker.gains_follow_net(costs, b)
  score_has_parts(reading.items, scoring, a)
  score_has_parts(reading.items, scoring, b)
  prove bonuses_won(reading.items, scoring, a) == bonuses_won(reading.items, scoring, b)
}

// The rivals in `is_best` are the lists that code could hold.
proof fn rival_is_no_better<Item: Key>(
  allowed: [Pair<Item>],
  goal: Goal,
  terms: Terms<Item>,
  best: [Pair<Item>],
  rival: [Pair<Item>],
) {
  require is_best(allowed, goal, terms, best), rival.size <= 1 << 48
  require is_pairing(allowed, rival), pairs_all(rival, terms.required)
  claim not words.is_better(goal, terms.costs, rival, best)
}

spec fn bonuses_won<Item: Key>(items: [Item], scoring: Scoring<Item>, pairs: [Pair<Item>]) -> Int {
  items.sum(item => if is_paired(pairs, item) { bonus_of(scoring, item) } else { 0 })
}

proof fn score_has_parts<Item: Key>(items: [Item], scoring: Scoring<Item>, pairs: [Pair<Item>]) {
  require uses_no_item_twice(pairs), input.are_distinct(items)
  require every item in scoring.terms.required { items.has(item) }
  decreases pairs.size
  claim pairs.sum(pair => score_of(scoring, pair))
    == pairs.sum(pair => gain_of(scoring.terms.costs, pair))
      + scoring.pair_bonus * pairs.size
      + bonuses_won(items, scoring, pairs)

  if pairs.size > 0 {
    score_has_parts(items, scoring, pairs[..pairs.size - 1])
    last_pair_wins(items, scoring, pairs)
  }
}

proof fn last_pair_wins<Item: Key>(items: [Item], scoring: Scoring<Item>, pairs: [Pair<Item>]) {
  require uses_no_item_twice(pairs), input.are_distinct(items), pairs.size > 0
  decreases items.size

  spec last = pairs[pairs.size - 1]
  claim bonuses_won(items, scoring, pairs)
    == bonuses_won(items, scoring, pairs[..pairs.size - 1])
      + (if items.has(last.first) { bonus_of(scoring, last.first) } else { 0 })
      + if items.has(last.second) { bonus_of(scoring, last.second) } else { 0 }

  if items.size > 0 { last_pair_wins(items[..items.size - 1], scoring, pairs) }
}

// All of the earlier pairs can be kept, so they are. Any further pair would improve on them.
proof fn answer_repeats<Item: Key>(
  allowed: [Pair<Item>],
  goal: Goal,
  terms: Terms<Item>,
  earlier: [Pair<Item>],
  pairs: [Pair<Item>],
) {
  require could_be_given(allowed, goal, terms, pairs),
    keeps_most(allowed, goal, terms, earlier, pairs)
  require pairs.size <= 1 << 48, earlier.size <= 1 << 48
  claim if could_be_given(allowed, goal, terms, earlier) { are_same_pairs(earlier, pairs) }

  if could_be_given(allowed, goal, terms, earlier) {
    prove count_kept(earlier, earlier) == earlier.size
    prove every pair in earlier { is_among(pairs, pair) } by { all_are_kept(earlier, pairs, pair) }
    prove every pair in pairs { is_among(earlier, pair) } by {
      if not is_among(earlier, pair) { no_pair_can_be_added(allowed, goal, terms, earlier, pair) }
    }
  }
}

proof fn all_are_kept<Item: Key>(earlier: [Pair<Item>], pairs: [Pair<Item>], wanted: Pair<Item>) {
  require uses_no_item_twice(pairs), earlier.has(wanted)
  require count_kept(earlier, pairs) >= earlier.size
  claim is_among(pairs, wanted)

  kept_are_at_most_found(earlier, pairs)
}

// No two of the pairs can be the same earlier pair.
proof fn kept_are_at_most_found<Item: Key>(earlier: [Pair<Item>], pairs: [Pair<Item>]) {
  require uses_no_item_twice(pairs)
  decreases pairs.size
  claim count_kept(earlier, pairs) <= earlier.count(pair => is_among(pairs, pair))

  if pairs.last() is some(last) {
    rest = pairs[..pairs.size - 1]
    kept_are_at_most_found(earlier, rest)
  }
}

proof fn no_pair_can_be_added<Item: Key>(
  allowed: [Pair<Item>],
  goal: Goal,
  terms: Terms<Item>,
  pairs: [Pair<Item>],
  extra: Pair<Item>,
) {
  require is_best(allowed, goal, terms, pairs),
    is_worth_choosing(goal, terms, extra),
    pairs.size < 1 << 48
  require extra.first != extra.second, any other in allowed { words.is_same_pair(extra, other) }
  claim is_paired(pairs, extra.first) or is_paired(pairs, extra.second)

  if not is_paired(pairs, extra.first) and not is_paired(pairs, extra.second) {
    more = pairs + [extra]
    checker.gains_follow_net(terms.costs, more)

    // This can't be, since `pairs` is a best pairing.
    prove words.is_better(goal, terms.costs, more, pairs)
  }
}
