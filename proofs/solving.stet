// Why the solver's answer for the graph is a pairing of the caller's items with a certificate, or
// else a reason in those items.
part of pairings

// A call's input, and the problem that it was turned into. It's only for proofs, since an answer
// made from a real one would borrow its terms, which `solve` doesn't keep.
spec data Reading<Item> {
  items: List<Item>,
  allowed: List<Pair<Item>>,
  goal: Goal,
  terms: Terms<Item>,
  problem: Problem,
}

spec fn Reading.is_right<Item: Key>(self) -> Bool {
  input.is_acceptable(@items, @allowed, @terms)
    and problems.is_problem_for(@items, @allowed, @goal, @terms, @problem)
    and is_start_for(@problem.graph, @problem.start)
}

spec fn Reading.scoring<Item: Key>(self) -> Scoring<Item> { scoring_of(@terms, @problem.bonuses) }

// Either the pairing has a certificate, or it leaves out a required item, as every pairing has to.
spec fn Reading.scores_most<Item: Key>(self, solution: NetSolution<Item>) -> Bool {
  is_faithful(@items, @allowed, @goal, @terms, solution)
    and if pairs_all(solution.pairs, @terms.required) {
      meets_conditions(@allowed, @goal, @terms, solution.pairs, solution.certificate)
    } else {
      cannot_cover(@problem.graph, @problem.is_required)
    }
}

spec fn are_pairs_of<Item: Key>(
  allowed: [Pair<Item>],
  optimum: Optimum,
  pairs: [Pair<Item>],
) -> Bool {
  pairs.size == optimum.edges.size
    and every i, edge in optimum.edges { allowed.get(edge.source) == pairs[i] }
}

spec fn lists_duals<Item: Key>(
  items: [Item],
  scoring: Scoring<Item>,
  optimum: Optimum,
  certificate: Certificate<Item>,
) -> Bool {
  certificate.odd_sets == optimum.odd_sets
    and certificate.pair_bonus == scoring.pair_bonus
    and certificate.items.size == optimum.duals.size
    and every at, entry in certificate.items {
      items.get(optimum.duals[at].0) == entry.item
        and entry.value == optimum.duals[at].1 - 2 * bonus_of(scoring, entry.item)
    }
}

proof fn answer_is_pairing<Item: Key>(
  reading: Reading<Item>,
  optimum: Optimum,
  pairs: [Pair<Item>],
) {
  require reading.is_right()
  require search.is_matching_of(reading.problem.graph, optimum.edges),
    are_pairs_of(reading.allowed, optimum, pairs)
  claim every i, edge in optimum.edges {
    problems.is_edge_for(reading.items, pairs[i], score_of(reading.scoring(), pairs[i]), edge)
  }

  claim is_pairing(reading.allowed, pairs)
  claim are_ordered_by(reading.items, pairs)
}

proof fn certificate_lists_items<Item: Key>(
  reading: Reading<Item>,
  optimum: Optimum,
  certificate: Certificate<Item>,
) {
  spec items = reading.items

  require search.are_duals_of(reading.problem.graph, optimum.duals, optimum.odd_sets),
    reading.problem.graph.vertex_count == items.size
  require lists_duals(items, reading.scoring(), optimum, certificate)

  claim every item: Item {
    items.has(item) == any entry in certificate.items { entry.item == item }
  }
}

proof fn answer_meets_conditions<Item: Key>(
  reading: Reading<Item>,
  optimum: Optimum,
  pairs: [Pair<Item>],
  certificate: Certificate<Item>,
) {
  spec allowed = reading.allowed
  spec terms = reading.terms
  spec scoring = reading.scoring()

  require reading.is_right()
  require search.is_optimum_of(reading.problem.graph, optimum),
    lists_duals(reading.items, scoring, optimum, certificate)
  require pairs.size == optimum.edges.size,
    every i, edge in optimum.edges { edge.score == score_of(scoring, pairs[i]) }
  require is_pairing(allowed, pairs), pairs_all(pairs, terms.required)

  claim meets_conditions(allowed, reading.goal, terms, pairs, certificate)

  prove is_right_bonus(allowed, reading.goal, terms.costs, certificate)
  prove every pair in allowed { has_enough_for(certificate, terms.costs, pair) } by {
    pair_has_enough(reading, optimum, certificate, pair)
  }

  scores_add_up(scoring, pairs, optimum.edges)
  bonuses_count_once(scoring, certificate.items, pairs)
  values_add_up(scoring, certificate.items, optimum.duals)
}

spec fn bonuses_of<Item: Key>(scoring: Scoring<Item>, pairs: [Pair<Item>]) -> Int {
  pairs.sum(pair => bonus_of(scoring, pair.first) + bonus_of(scoring, pair.second))
}

proof fn scores_add_up<Item: Key>(scoring: Scoring<Item>, pairs: [Pair<Item>], edges: [Edge]) {
  require pairs.size == edges.size,
    every i, edge in edges { edge.score == score_of(scoring, pairs[i]) }
  decreases pairs.size
  claim edges.sum(edge => edge.score)
    == pairs.sum(pair => gain_of(scoring.terms.costs, pair))
      + scoring.pair_bonus * pairs.size
      + bonuses_of(scoring, pairs)

  if pairs.size > 0 {
    scores_add_up(scoring, pairs[..pairs.size - 1], edges[..edges.size - 1])
  }
}

proof fn values_add_up<Item: Key>(
  scoring: Scoring<Item>,
  entries: [ItemValue<Item>],
  duals: [(Size, Int)],
) {
  require entries.size == duals.size,
    every at, entry in entries {
      entry.value == duals[at].1 - 2 * bonus_of(scoring, entry.item)
    }

  decreases entries.size
  claim entries.sum(entry => entry.value)
    == duals.sum(dual => dual.1) - 2 * entries.sum(entry => bonus_of(scoring, entry.item))

  if entries.size > 0 {
    values_add_up(scoring, entries[..entries.size - 1], duals[..duals.size - 1])
  }
}

// What the pairs gained from the required items' bonuses came off those items' values.
proof fn bonuses_count_once<Item: Key>(
  scoring: Scoring<Item>,
  entries: [ItemValue<Item>],
  pairs: [Pair<Item>],
) {
  require uses_no_item_twice(pairs), scoring.required_bonus >= 0
  require every item in scoring.terms.required {
    any entry in entries { entry.item == item }
  }

  decreases pairs.size
  claim bonuses_of(scoring, pairs) <= entries.sum(entry => if is_paired(pairs, entry.item) {
    bonus_of(scoring, entry.item)
  } else {
    0
  })

  if pairs.last() is some(last) {
    rest = pairs[..pairs.size - 1]
    bonuses_count_once(scoring, entries, rest)
    prove entries.sum(entry => if is_paired(pairs, entry.item) {
      bonus_of(scoring, entry.item)
    } else {
      0
    })
      == entries.sum(entry => if is_paired(rest, entry.item) {
        bonus_of(scoring, entry.item)
      } else {
        0
      })
        + entries.sum(entry => if entry.item == last.first {
          bonus_of(scoring, entry.item)
        } else {
          0
        })
        + entries.sum(entry => if entry.item == last.second {
          bonus_of(scoring, entry.item)
        } else {
          0
        })

    bonus_is_listed(scoring, entries, last.first)
    bonus_is_listed(scoring, entries, last.second)
  }
}

proof fn bonus_is_listed<Item: Key>(
  scoring: Scoring<Item>,
  entries: [ItemValue<Item>],
  item: Item,
) {
  require scoring.required_bonus >= 0
  decreases entries.size
  claim entries.sum(entry => if entry.item == item { bonus_of(scoring, entry.item) } else { 0 })
    >= if any entry in entries { entry.item == item } { bonus_of(scoring, item) } else { 0 }

  if entries.size > 0 { bonus_is_listed(scoring, entries[..entries.size - 1], item) }
}

proof fn pair_has_enough<Item: Key>(
  reading: Reading<Item>,
  optimum: Optimum,
  certificate: Certificate<Item>,
  pair: Pair<Item>,
) {
  spec items = reading.items
  spec problem = reading.problem
  spec scoring = reading.scoring()

  require search.are_duals_of(problem.graph, optimum.duals, certificate.odd_sets),
    problem.graph.vertex_count == items.size
  require lists_no_item_twice(certificate.items), lists_duals(items, scoring, optimum, certificate)
  require items.has(pair.first), items.has(pair.second)
  require problems.has_edge_for(items, pair, score_of(scoring, pair), problem.graph.edges)

  claim has_enough_for(certificate, scoring.terms.costs, pair)
}

proof fn missed_counts_required<Item: Key>(
  items: [Item],
  required: [Item],
  solution: NetSolution<Item>,
  missed: Int,
) {
  require every item in required { items.has(item) }
  require solution.unpaired == items.filter(item => not is_paired(solution.pairs, item))
  require missed == solution.unpaired.count(item => required.has(item))
  claim missed >= 0 and (missed == 0) == pairs_all(solution.pairs, required)
}

// If the best-scoring pairing leaves out a required item, every matching does.
proof fn nothing_covers<Item: Key>(reading: Reading<Item>, optimum: Optimum, pairs: [Pair<Item>]) {
  spec problem = reading.problem

  require reading.is_right(), search.is_optimum_of(problem.graph, optimum)
  require pairs.size == optimum.edges.size,
    every i, edge in optimum.edges { problems.has_ends_of(reading.items, pairs[i], edge) }
  require not pairs_all(pairs, reading.terms.required)

  claim cannot_cover(problem.graph, problem.is_required)

  scale = Scale {
    base: problem.bonuses.pair,
    spread: problem.bonuses.largest_gain,
    prize: problem.bonuses.required,
  }

  if reading.items.find_where(
    item => reading.terms.required.has(item) and not is_paired(pairs, item)
  ) is some(vertex) {
    covering.optimum_covers_if_any_does(problem.graph, problem.is_required, scale, optimum, vertex)
  }
}

// A pair with a required item always scores more than 0, so the graph has all that a reason is
// about.
proof fn reason_carries_over<Item: Key>(
  reading: Reading<Item>,
  found: Reason<Size>,
  reason: Reason<Item>,
) {
  spec items = reading.items

  require reading.is_right()
  require shortage.is_reason_in(reading.problem.graph, reading.problem.is_required, found),
    found.groups.size > found.shared_partners.size
  require reason.groups.size == found.groups.size,
    every group, members in reason.groups { are_named(items, found.groups[group], members) }
  require are_named(items, found.shared_partners, reason.shared_partners)

  claim reasons.is_reason(reading.allowed, reading.terms.required, reason)

  prove every group, members in reason.groups {
    every vertex, item in items { members.has(item) == found.groups[group].has(vertex) }
  }

  prove every vertex, item in items {
    reason.shared_partners.has(item) == found.shared_partners.has(vertex)
  }
}

spec fn are_named<Item: Key>(items: [Item], vertices: [Size], names: [Item]) -> Bool {
  names.size == vertices.size and every i, vertex in vertices { items.get(vertex) == names[i] }
}

// A pairing has no more pairs than items, so no sum of some of its weights overflows.
proof fn weights_fit<Item: Key>(reading: Reading<Item>, pairs: [Pair<Item>]) {
  spec limit = ((1 << 60) - 1) / (reading.items.size + 1)

  require reading.is_right(), is_pairing(reading.allowed, pairs), pairs.size <= reading.items.size

  claim every n in 0..=pairs.size { -(1 << 60) <= weight_of(pairs[..n]) <= 1 << 60 } by {
    sum_bounds(pairs[..n], pair => pair.weight, -limit, limit)
  }
}

// Nor are there more costs than items.
proof fn costs_fit<Item: Key>(reading: Reading<Item>, pairs: [Pair<Item>]) {
  spec limit = ((1 << 56) - 1) / (reading.items.size + 1)
  spec costs = reading.terms.costs

  require reading.is_right()

  claim every n in 0..=costs.size { -(1 << 56) <= cost_paid(costs[..n], pairs) <= 1 << 56 } by {
    sum_bounds(
      costs[..n],
      cost => if is_paired(pairs, cost.item) { 0 } else { cost.amount },
      -limit,
      limit,
    )
  }

  pigeonhole(costs, cost => cost.item, reading.items)
}
