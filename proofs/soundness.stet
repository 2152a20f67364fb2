// What each of the checker's steps establishes, and why together they leave no better pairing.
part of checker

spec fn values_of<Item: Key>(certificate: Certificate<Item>) -> [Int] {
  certificate.items.map(entry => entry.value)
}

spec fn are_positions<Item: Key>(positions: Map<Item, Size>, items: [ItemValue<Item>]) -> Bool {
  every item, at in positions { at < items.size and items[at].item == item }
}

spec fn has_every_position<Item: Key>(
  positions: Map<Item, Size>,
  items: [ItemValue<Item>],
) -> Bool {
  every at, entry in items { positions.get(entry.item) == at }
}

spec fn link_of<Item: Key>(
  pair: Pair<Item>,
  positions: Map<Item, Size>,
  costs: [Cost<Item>],
  bonus: Int,
) -> Link {
  a = positions.get(pair.first) else 0
  b = positions.get(pair.second) else 0
  Link { low: min(a, b), high: max(a, b), score: gain_of(costs, pair) + bonus }
}

spec fn covers<Item: Key>(
  certificate: Certificate<Item>,
  positions: Map<Item, Size>,
  costs: [Cost<Item>],
  pair: Pair<Item>,
) -> Bool {
  positions.has(pair.first)
    and positions.has(pair.second)
    and is_covered(
      values_of(certificate),
      certificate.odd_sets,
      link_of(pair, positions, costs, certificate.pair_bonus),
    )
}

spec fn score_of<Item: Key>(costs: [Cost<Item>], pairs: [Pair<Item>], bonus: Int) -> Int {
  pairs.sum(pair => gain_of(costs, pair)) + bonus * pairs.size
}

proof fn pairing_is_bounded<Item: Key>(
  allowed: [Pair<Item>],
  terms: Terms<Item>,
  certificate: Certificate<Item>,
  positions: Map<Item, Size>,
  pairs: [Pair<Item>],
) {
  require is_pairing(allowed, pairs), pairs_all(pairs, terms.required)
  require are_positions(positions, certificate.items),
    has_every_position(positions, certificate.items)
  require has_odd_sets(certificate), has_no_negative_value(certificate, terms.required)
  require every pair in allowed { covers(certificate, positions, terms.costs, pair) }
  claim 2 * pairs.size <= certificate.items.size
  claim 2 * score_of(terms.costs, pairs, certificate.pair_bonus)
    <= bound_of(values_of(certificate), certificate.odd_sets)

  count = certificate.items.size
  links = pairs.map(pair => link_of(pair, positions, terms.costs, certificate.pair_bonus))

  // Different items have different positions, so the links share none.
  prove are_apart(links, count)
  half_fit_inside(links, count, 0, count)
  score_is_bounded(values_of(certificate), certificate.odd_sets, links)
  prove links.sum(link => link.score) == score_of(terms.costs, pairs, certificate.pair_bonus)
}

// A pairing has at most half as many pairs as items, so its gain is within half a bonus of 0.
proof fn gain_is_under_half_a_bonus<Item: Key>(
  allowed: [Pair<Item>],
  costs: [Cost<Item>],
  certificate: Certificate<Item>,
  pairs: [Pair<Item>],
) {
  require is_pairing(allowed, pairs), is_right_bonus(allowed, :most_pairs, costs, certificate)
  require 2 * pairs.size <= certificate.items.size, allowed.size > 0
  claim -certificate.pair_bonus
    < 2 * pairs.sum(pair => gain_of(costs, pair))
    < certificate.pair_bonus

  if pairs.size > 0 {
    count = certificate.items.size
    limit = (certificate.pair_bonus - 1) / count
    sum_bounds(pairs, pair => gain_of(costs, pair), -limit, limit)
  }
}

proof fn rival_is_no_better<Item: Key>(
  allowed: [Pair<Item>],
  goal: Goal,
  terms: Terms<Item>,
  certificate: Certificate<Item>,
  positions: Map<Item, Size>,
  pairs: [Pair<Item>],
  rival: [Pair<Item>],
) {
  require is_pairing(allowed, pairs), is_pairing(allowed, rival)
  require pairs_all(pairs, terms.required), pairs_all(rival, terms.required)
  require are_positions(positions, certificate.items),
    has_every_position(positions, certificate.items)
  require is_right_bonus(allowed, goal, terms.costs, certificate)
  require has_odd_sets(certificate), has_no_negative_value(certificate, terms.required)
  require every pair in allowed { covers(certificate, positions, terms.costs, pair) }
  require 2 * score_of(terms.costs, pairs, certificate.pair_bonus)
    >= bound_of(values_of(certificate), certificate.odd_sets)
  claim not is_better(goal, terms.costs, rival, pairs)

  pairing_is_bounded(allowed, terms, certificate, positions, rival)

  // Comparing two pairings' gains is the same as comparing their nets.
  gains_follow_net(terms.costs, pairs)
  gains_follow_net(terms.costs, rival)
  if goal == :most_pairs and rival.size > pairs.size {
    gain_is_under_half_a_bonus(allowed, terms.costs, certificate, pairs)
    gain_is_under_half_a_bonus(allowed, terms.costs, certificate, rival)

    // The rival's extra bonus is more than the gains can differ by, so it would beat the bound.
    prove certificate.pair_bonus * rival.size >= certificate.pair_bonus * (pairs.size + 1)
  }
}

// A pairing's gains add up to its net, plus a total that's the same for every pairing.
pub proof fn gains_follow_net<Item: Key>(costs: [Cost<Item>], pairs: [Pair<Item>]) {
  require uses_no_item_twice(pairs)
  decreases pairs.size
  claim pairs.sum(pair => gain_of(costs, pair))
    == weight_of(pairs) - cost_paid(costs, pairs) + costs.sum(cost => cost.amount)

  if pairs.last() is some(last) {
    rest = pairs[..pairs.size - 1]
    gains_follow_net(costs, rest)
  }
}
