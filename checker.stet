// Verifies a pairing against a certificate. It imports nothing from the solver, and trusts nothing
// about the certificate. Sums are in 128 bits, so a forger gains nothing from huge numbers.
part faults, proofs/soundness

import ./certificate { Certificate, ItemValue, OddSet }
import ./conditions {
  are_in_order, has_enough_for, has_no_negative_value, has_odd_sets, is_right_bonus,
  lists_every_cost, lists_no_item_twice, meets_conditions, reaches_bound, value_of_sets_with,
}
import ./nests { Nests, is_misplaced }
import ./pairs {
  Cost, Goal, Pair, Terms, cost_of, cost_paid, gain_of, has_item, has_no_repeated_cost, is_best,
  is_better, is_paired, is_pairing, is_repeated_cost, is_same_pair, pairs_all, uses_no_item_twice,
  weight_of,
}
import ./proofs/duality {
  Link, are_apart, are_valid, bound_of, bound_of_sets, half_fit_inside, is_covered,
  score_is_bounded, use_every_negative, value_around,
}

// Why a pairing or its certificate was rejected. Each number is an index into the list named there.
pub type Rejection =
  | item_used_twice(Size)      // pairs
  | pair_not_allowed(Size)     // pairs
  | repeated_item(Size)        // certificate.items
  | negative_item_value(Size)  // certificate.items
  | bad_odd_set(Size)          // certificate.odd_sets
  | wrong_bonus
  | item_has_no_value(Size)  // allowed
  | pair_not_covered(Size)   // allowed
  | bound_not_reached

Rejection is Shown {
  fn text(self) -> Text {
    match self {
      :item_used_twice(index) => "chosen pair {index} has an item that's already used"
      :pair_not_allowed(index) => "chosen pair {index} isn't among the allowed pairs"
      :repeated_item(index) => "item {index} of the certificate repeats an earlier one"
      :negative_item_value(index) => "item {index} of the certificate has a negative value"
      :bad_odd_set(index) => "odd set {index} is out of range or out of order, "
        + "overlaps an earlier one, isn't odd or has a negative value"
      :wrong_bonus => "the certificate's pair bonus doesn't suit the goal"
      :item_has_no_value(index) => "allowed pair {index} has an item that the certificate lacks"
      :pair_not_covered(index) => "the certificate's values don't cover allowed pair {index}"
      :bound_not_reached => "the pairing scores less than the certificate's bound"
    }
  }
}

// The rejections that only required items or costs can cause. They're a type of their own, so that
// a caller without terms doesn't have to handle them.
pub type TermsRejection =
  | required_item_left_out(Size)  // terms.required
  | repeated_cost(Size)           // terms.costs
  | cost_for_unlisted_item(Size)  // terms.costs

TermsRejection is Shown {
  fn text(self) -> Text {
    match self {
      :required_item_left_out(index) => "the pairing leaves out required item {index}"
      :repeated_cost(index) => "cost {index} is for an item that already has one"
      :cost_for_unlisted_item(index) =>
        "cost {index} is for an item that the certificate doesn't list"
    }
  }
}

// Succeeds only if `pairs` is a best pairing for the goal and the terms.
pub fn verify<Item: Key + Copy>(
  allowed: [Pair<Item>],
  goal: Goal,
  pairs: [Pair<Item>],
  certificate: Certificate<Item>,
  terms: Terms<Item> = Terms<Item> {},
) fails Rejection | TermsRejection {
  // No certificate gets an inferior pairing accepted, or makes the checker crash or hang.
  claim if succeeds { is_best(allowed, goal, terms, pairs) }
  claim never panics
  claim terminates

  // An honest certificate is never rejected, and a rejection tells the truth.
  claim succeeds == meets_conditions(allowed, goal, terms, pairs, certificate)
  claim if fails failure {
    match failure {
      Rejection(rejection) => is_real_fault(allowed, goal, terms, pairs, certificate, rejection)
      TermsRejection(rejection) => is_real_terms_fault(terms, pairs, certificate, rejection)
    }
  }

  // A misspelled cost is named before any other fault of the certificate, which it may have caused.
  claim (fails :cost_for_unlisted_item(_))
    == should_name_unlisted_cost(allowed, terms, pairs, certificate)

  check_pairing(allowed, pairs)
  check_required(terms.required, pairs)
  prices = Prices.new(terms.costs)
  check_listed(terms.costs, certificate)
  check_values(certificate, terms.required)
  check_bonus(allowed, goal, prices, certificate)
  positions = positions_of(certificate.items)
  check_covered(allowed, prices, certificate, positions)
  check_bound(prices, pairs, certificate)
  prove every rival: List<Pair<Item>> {
    if is_pairing(allowed, rival) and pairs_all(rival, terms.required) {
      not is_better(goal, terms.costs, rival, pairs)
    }
  } by {
    rival_is_no_better(allowed, goal, terms, certificate, positions, pairs, rival)
  }
}

// Checks that `pairs` has only allowed pairs, either way round, and uses no item twice.
fn check_pairing<Item: Key + Copy>(allowed: [Pair<Item>], pairs: [Pair<Item>]) fails Rejection {
  claim succeeds == is_pairing(allowed, pairs)
  claim if fails rejection {
    match rejection {
      :item_used_twice(index) => reuses_item(pairs, index)
      :pair_not_allowed(index) => is_not_allowed(allowed, pairs, index)
      else => false
    }
  }

  pair_of = index_by_item(pairs)
  var is_allowed = List.filled(pairs.size, false)
  for done, candidate in allowed {
    invariant every i, pair in pairs {
      is_allowed[i] == any j in 0..done { is_same_pair(pair, allowed[j]) }
    }

    index = pair_of.get(candidate.first) else continue
    pair = pairs[index]
    partner = if pair.first == candidate.first { pair.second } else { pair.first }
    if partner == candidate.second and pair.weight == candidate.weight { is_allowed[index] = true }
  }

  if is_allowed.find(false) is some(index) { fail :pair_not_allowed(index) }
}

// Returns the index of the one pair that each item is in.
fn index_by_item<Item: Key + Copy>(pairs: [Pair<Item>]) -> Map<Item, Size> fails Rejection {
  claim succeeds == uses_no_item_twice(pairs)
  claim if succeeds { is_index_of(result, pairs) }
  claim if fails rejection {
    rejection is :item_used_twice(index) and reuses_item(pairs, index)
  }

  var pair_of = Map<Item, Size>()
  for index, pair in pairs {
    invariant uses_no_item_twice(pairs[..index]) and is_index_of(pair_of, pairs[..index])

    if pair_of.put(pair.first, index) is not none or pair_of.put(pair.second, index) is not none {
      fail :item_used_twice(index)
    }
  }

  pair_of
}

fn check_required<Item: Key + Copy>(required: [Item], pairs: [Pair<Item>]) fails TermsRejection {
  claim succeeds == pairs_all(pairs, required)
  claim if fails rejection {
    rejection is :required_item_left_out(index) and is_left_out(required, pairs, index)
  }

  if required.is_empty() { return }
  var paired = Set<Item>()
  for done, pair in pairs {
    invariant every item: Item { paired.has(item) == is_paired(pairs[..done], item) }

    paired.add(pair.first)
    paired.add(pair.second)
  }

  if required.find_where(item => not paired.has(item)) is some(index) {
    fail :required_item_left_out(index)
  }
}

// The caller's costs, by item.
type Prices<Item: Key> { amounts: Map<Item, Int>, costs: ProofOnly<List<Cost<Item>>> }
  claim every item: Item { (@amounts.get(item) else 0) == cost_of(@costs, item) }

fn Prices.new<Item: Key + Copy>(costs: [Cost<Item>]) -> Prices<Item> fails TermsRejection {
  claim succeeds == has_no_repeated_cost(costs)
  claim if succeeds { result.costs == costs }
  claim if fails rejection {
    rejection is :repeated_cost(index) and is_repeated_cost(costs, index)
  }

  var amounts = Map<Item, Int>()
  for index, cost in costs {
    invariant every item: Item {
      amounts.has(item) == (any i in 0..index { costs[i].item == item })
        and (amounts.get(item) else 0) == cost_of(costs[..index], item)
    }

    if amounts.put(cost.item, cost.amount) is not none { fail :repeated_cost(index) }
  }

  Prices { amounts, costs: proof_only(costs) }
}

// Most calls have no costs, and this keeps them from paying for the lookups.
inline fn Prices.gain(self, pair: Pair<Item>) -> i128 {
  claim result == gain_of(@costs, pair)

  if @amounts.is_empty() { return pair.weight }
  i128(pair.weight) + (@amounts.get(pair.first) else 0) + (@amounts.get(pair.second) else 0)
}

// The checker isn't given the items, so the certificate's list of them stands in.
fn check_listed<Item: Key + Copy>(costs: [Cost<Item>], certificate: Certificate<Item>)
    fails TermsRejection {
  claim succeeds == lists_every_cost(certificate, costs)
  claim if fails rejection {
    rejection is :cost_for_unlisted_item(index) and is_first_unlisted(costs, certificate, index)
  }

  if costs.is_empty() { return }
  listed = Set.of(certificate.items.map(entry => entry.item))
  if costs.find_where(cost => not listed.has(cost.item)) is some(index) {
    fail :cost_for_unlisted_item(index)
  }
}

fn check_values<Item: Key + Copy>(certificate: Certificate<Item>, required: [Item])
    fails Rejection {
  claim succeeds == (has_no_negative_value(certificate, required) and has_odd_sets(certificate))
  claim if fails rejection {
    match rejection {
      :negative_item_value(index) => is_negative(certificate.items, required, index)
      :bad_odd_set(index) => is_malformed(certificate, index)
      else => false
    }
  }

  may_be_negative = Set.of(required)
  for index, entry in certificate.items {
    if entry.value < 0 and not may_be_negative.has(entry.item) { fail :negative_item_value(index) }
  }

  for index, set in certificate.odd_sets {
    is_in_range = set.start < set.end <= certificate.items.size
    if not is_in_range or (set.end - set.start) % 2 == 0 or set.value < 0 {
      fail :bad_odd_set(index)
    }
  }
}

fn check_bonus<Item: Key>(
  allowed: [Pair<Item>],
  goal: Goal,
  prices: Prices<Item>,
  certificate: Certificate<Item>,
) fails Rejection {
  claim if is_right_bonus(allowed, goal, prices.costs, certificate) {
    succeeds
  } else {
    fails :wrong_bonus
  }

  bonus = certificate.pair_bonus
  is_right = match goal {
    :most_weight => bonus == 0
    :most_pairs => allowed.all(pair => prices.gain(pair).abs() * certificate.items.size < bonus)
  }

  if not is_right { fail :wrong_bonus }
}

fn positions_of<Item: Key + Copy>(items: [ItemValue<Item>]) -> Map<Item, Size> fails Rejection {
  claim succeeds == lists_no_item_twice(items)
  claim if fails rejection {
    rejection is :repeated_item(index) and is_repeat(items, index)
  }

  claim if succeeds {
    are_positions(result, items) and has_every_position(result, items)
  }

  var positions = Map<Item, Size>()
  for position, entry in items {
    invariant are_positions(positions, items[..position])

    if positions.put(entry.item, position) is not none { fail :repeated_item(position) }
  }

  positions
}

fn check_covered<Item: Key>(
  allowed: [Pair<Item>],
  prices: Prices<Item>,
  certificate: Certificate<Item>,
  positions: Map<Item, Size>,
) fails Rejection {
  proved require are_positions(positions, certificate.items)
  proved require has_every_position(positions, certificate.items)
  proved require are_valid(certificate.odd_sets, certificate.items.size), has_odd_sets(certificate)
  claim if succeeds {
    every pair in allowed { covers(certificate, positions, prices.costs, pair) }
  }

  claim succeeds
    == (are_in_order(certificate.odd_sets)
      and every pair in allowed { has_enough_for(certificate, prices.costs, pair) })

  claim if fails rejection {
    match rejection {
      :bad_odd_set(index) => is_misplaced(certificate.odd_sets, index)
      :item_has_no_value(index) => lacks_item(allowed, certificate, index)
      :pair_not_covered(index) => is_uncovered(allowed, prices.costs, certificate, index)
      else => false
    }
  }

  nesting = Nests.new(certificate.odd_sets) catch misplaced { fail :bad_odd_set(misplaced.index) }
  for index, pair in allowed {
    invariant every i in 0..index { covers(certificate, positions, prices.costs, allowed[i]) }

    a = positions.get(pair.first) else fail :item_has_no_value(index)
    b = positions.get(pair.second) else fail :item_has_no_value(index)
    score = prices.gain(pair) + certificate.pair_bonus
    shortfall = 2 * score - certificate.items[a].value - certificate.items[b].value
    if shortfall <= 0 { continue }

    if nesting.value_with(a, b) < shortfall { fail :pair_not_covered(index) }
  }
}

fn check_bound<Item: Key>(prices: Prices<Item>, pairs: [Pair<Item>], certificate: Certificate<Item>)
    fails Rejection {
  proved require are_valid(certificate.odd_sets, certificate.items.size)
  claim if succeeds {
    2 * score_of(prices.costs, pairs, certificate.pair_bonus)
      >= bound_of(values_of(certificate), certificate.odd_sets)
  }

  claim if reaches_bound(prices.costs, pairs, certificate) {
    succeeds
  } else {
    fails :bound_not_reached
  }

  var left: i128 = 0
  for done, pair in pairs {
    invariant left == 2 * score_of(prices.costs, pairs[..done], certificate.pair_bonus)

    left += 2 * (prices.gain(pair) + certificate.pair_bonus)
  }

  for entry in certificate.items { left -= entry.value }

  for set in certificate.odd_sets {
    if left < 0 { fail :bound_not_reached }  // Stopping here keeps `left` from overflowing.
    left -= i128(set.value) * ((set.end - set.start) / 2)
  }

  if left < 0 { fail :bound_not_reached }
}

spec fn is_index_of<Item: Key>(pair_of: Map<Item, Size>, pairs: [Pair<Item>]) -> Bool {
  (every i, pair in pairs {
    pair_of.get(pair.first) == i and pair_of.get(pair.second) == i
  }) and every item, i in pair_of { i < pairs.size and has_item(pairs[i], item) }
}
