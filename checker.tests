fn pair(first: Int, second: Int, weight: Int) -> Pair<Int> { Pair { first, second, weight } }

fn path() -> List<Pair<Int>> { [pair(0, 1, 2), pair(1, 2, 5), pair(2, 3, 2)] }

test "a pairing may have its pairs in any order, and either way round" {
  check_pairing(path(), [])
  check_pairing(path(), [pair(3, 2, 2), pair(0, 1, 2)])
}

test "an item can't be used twice" {
  expect check_pairing(path(), [pair(0, 1, 2), pair(1, 2, 5)]) fails :item_used_twice(1)
  expect check_pairing([pair(0, 0, 1)], [pair(0, 0, 1)]) fails :item_used_twice(0)
}

test "a pair has to be allowed, with the weight that it claims" {
  expect check_pairing(path(), [pair(1, 2, 5), pair(0, 3, 2)]) fails :pair_not_allowed(1)
  expect check_pairing(path(), [pair(1, 2, 6)]) fails :pair_not_allowed(0)
}

// A certificate for the items 0, 1, 2 and so on.
fn certificate(values: [Int], odd_sets: [OddSet] = [], pair_bonus: Int = 0) -> Certificate<Int> {
  items = List.filled_by(values.size, item => ItemValue<Int> { item, value: values[item] })
  Certificate { items, odd_sets, pair_bonus }
}

fn set(start: Size, end: Size, value: Int) -> OddSet { OddSet { start, end, value } }

fn triangle() -> List<Pair<Int>> { [pair(0, 1, 3), pair(1, 2, 3), pair(2, 0, 3)] }

test "values on items certify the heaviest pairing of a path, and no other" {
  values = certificate([0, 5, 5, 0])
  verify(path(), :most_weight, [pair(1, 2, 5)], values)
  expect verify(
    path(),
    :most_weight,
    [pair(0, 1, 2), pair(2, 3, 2)],
    values,
  ) fails :bound_not_reached
}

test "a triangle needs an odd set" {
  chosen = [pair(0, 1, 3)]
  verify(triangle(), :most_weight, chosen, certificate([0, 0, 0], [set(0, 3, 6)]))
  expect verify(triangle(), :most_weight, chosen, certificate([3, 3, 3])) fails :bound_not_reached
  expect verify(triangle(), :most_weight, chosen, certificate([2, 2, 2])) fails :pair_not_covered(0)
}

test "nested sets add up, but only for the pairs inside them" {
  allowed = triangle() + [pair(2, 3, 1), pair(3, 4, 1), pair(4, 0, 1)]
  chosen = [pair(0, 1, 3), pair(3, 4, 1)]
  values = certificate([0, 0, 0, 0, 0], [set(0, 5, 2), set(0, 3, 4)])
  verify(allowed, :most_weight, chosen, values)
  expect verify(allowed + [pair(2, 3, 2)], :most_weight, chosen, values) fails :pair_not_covered(6)
}

test "a pair that spans two inner sets counts the outer one, and neither of those" {
  inner = triangle() + [pair(3, 4, 4), pair(4, 5, 4), pair(5, 3, 4)]
  chosen = [pair(0, 1, 3), pair(3, 4, 4), pair(5, 6, 1)]
  values = certificate([0, 0, 0, 0, 0, 0, 0], [set(0, 7, 2), set(0, 3, 4), set(3, 6, 6)])
  (first, second) = each((2, 3), (0, 5), (4, 6))
  verify(inner + [pair(5, 6, 1), pair(first, second, 1)], :most_weight, chosen, values)

  heavier = inner + [pair(5, 6, 1), pair(first, second, 2)]
  expect verify(heavier, :most_weight, chosen, values) fails :pair_not_covered(7)
}

test "the most pairs need a bonus that outweighs the weights" {
  two = [pair(0, 1, 2), pair(2, 3, 2)]
  verify(path(), :most_pairs, two, certificate([20, 26, 26, 20], pair_bonus: 21))
  expect verify(path(), :most_pairs, [pair(1, 2, 5)], certificate([0, 5, 5, 0])) fails :wrong_bonus
  expect verify(
    path(),
    :most_weight,
    two,
    certificate([20, 26, 26, 20], pair_bonus: 21),
  ) fails :wrong_bonus
}

test "a negative value can't buy a lower bound" {
  expect verify(triangle(), :most_weight, [], certificate([
    3, 3, 3, -9,
  ])) fails :negative_item_value(3)
  values = certificate([3, 3, 3, 0, 0, 0], [set(3, 6, -9)])
  expect verify(triangle(), :most_weight, [], values) fails :bad_odd_set(0)
}

test "a set has to be odd and in range" {
  bad = each(set(0, 2, 6), set(1, 1, 6), set(2, 1, 6), set(1, 4, 6))
  expect verify(triangle(), :most_weight, [], certificate([0, 0, 0], [bad])) fails :bad_odd_set(0)
}

test "a certificate lists each item once" {
  var values = certificate([0, 5, 5])
  expect verify(path(), :most_weight, [pair(1, 2, 5)], values) fails :item_has_no_value(2)
  expect verify([pair(3, 0, 1)], :most_weight, [], values) fails :item_has_no_value(0)
  values.items.push(values.items[0])
  expect verify(path(), :most_weight, [pair(1, 2, 5)], values) fails :repeated_item(3)
}

test "values that would add up to 0 in 64 bits don't certify an empty pairing" {
  huge = Int.max_value()
  expect verify(triangle(), :most_weight, [], certificate([huge, huge, 2])) fails :bound_not_reached
  values = certificate([0, 0, 0], [set(0, 3, huge), set(0, 3, huge), set(0, 3, 2)])
  expect verify(triangle(), :most_weight, [], values) fails :bound_not_reached
}

test "odd sets that are out of order or overlap are named, even if they cover every pair" {
  allowed = triangle() + [pair(3, 4, 3), pair(4, 5, 3), pair(5, 3, 3)]
  chosen = [pair(0, 1, 3), pair(3, 4, 3)]
  swapped = certificate([0; 6], [set(3, 6, 6), set(0, 3, 6)])
  expect verify(allowed, :most_weight, chosen, swapped) fails :bad_odd_set(1)

  overlapping = certificate([0; 6], [set(0, 3, 6), set(1, 4, 0), set(3, 6, 6)])
  expect verify(allowed, :most_weight, chosen, overlapping) fails :bad_odd_set(1)

  inner_first = certificate([0; 6], [set(0, 3, 6), set(0, 5, 0), set(3, 6, 6)])
  expect verify(allowed, :most_weight, chosen, inner_first) fails :bad_odd_set(1)
}

// If each pair climbed through the sets one at a time, this would pass the limit on a test's work.
test "a deeply nested certificate is checked quickly" {
  count = 200_001
  chosen = List.filled_by(count / 2, at => pair(2 * at + 1, 2 * at + 2, 1))
  spokes = List.filled_by(count - 1, at => pair(0, at + 1, 1))
  sets = List.filled_by(count / 2, at => set(0, count - 2 * at, if at == 0 { 2 } else { 0 }))
  values = certificate(List.filled(count, 0), sets)
  expect verify(chosen + spokes, :most_weight, chosen, values) succeeds
}

fn costs_of(amounts: [(Int, Int)]) -> Terms<Int> {
  Terms { costs: amounts.map(((item, amount)) => Cost<Int> { item, amount }) }
}

test "only a required item's value may be negative" {
  ends = [pair(0, 1, 2), pair(2, 3, 2)]
  values = certificate([-1, 5, 5, -1])
  verify(path(), :most_weight, ends, values, Terms { required: [3, 0, 3] })
  expect verify(path(), :most_weight, ends, values) fails :negative_item_value(0)
  expect verify(path(), :most_weight, ends, values, Terms {
    required: [0],
  }) fails :negative_item_value(3)
}

test "a required item that's left out is named, whatever the certificate holds" {
  values = each(certificate([0, 5, 5, 0]), certificate([]))
  terms = Terms<Int> { required: [1, each(0, 9)] }
  expect verify(path(), :most_weight, [pair(1, 2, 5)], values, terms) fails :required_item_left_out(
    1
  )
}

test "a pair's score includes the costs that it saves" {
  terms = costs_of([(0, 1), (3, 1)])
  values = certificate([1, 5, 5, 1])
  verify(path(), :most_weight, [pair(0, 1, 2), pair(2, 3, 2)], values, terms)
  expect verify(path(), :most_weight, [pair(1, 2, 5)], values, terms) fails :bound_not_reached
  without_costs = certificate([0, 5, 5, 0])
  expect verify(
    path(),
    :most_weight,
    [pair(1, 2, 5)],
    without_costs,
    terms,
  ) fails :pair_not_covered(0)
}

test "the bonus for the most pairs has to outweigh the costs too" {
  terms = costs_of([(0, -100)])
  values = certificate([0, 0], pair_bonus: 3)
  expect verify([pair(0, 1, 1)], :most_pairs, [], values, terms) fails :wrong_bonus
}

test "two costs for one item are rejected" {
  terms = costs_of([(0, 0), (3, 0), (0, 0)])
  expect verify(
    path(),
    :most_weight,
    [pair(1, 2, 5)],
    certificate([0, 5, 5, 0]),
    terms,
  ) fails :repeated_cost(2)
}

test "a cost for an unlisted item comes after bad pairs and terms, and before other faults" {
  (terms, chosen) = (costs_of([(0, 0), (9, 0), (8, 0)]), [pair(1, 2, 5)])
  values = each(
    certificate([0, 5, 5, 0]),
    certificate([-1, 5, 5, 0]),
    certificate([0, 5, 5, 0], [set(0, 2, 1)]),
    certificate([0, 5, 5, 0], pair_bonus: 1),
    certificate([0, 5, 5]),
    Certificate { ..certificate([]), items: certificate([0]).items + certificate([0]).items },
  )

  expect verify(path(), :most_weight, chosen, values, terms) fails :cost_for_unlisted_item(1)
  expect verify(path(), :most_weight, [pair(0, 3, 5)], values, terms) fails :pair_not_allowed(0)
  twice = costs_of([(9, 0), (0, 0), (0, 0)])
  expect verify(path(), :most_weight, chosen, values, twice) fails :repeated_cost(2)
}

test "costs that would add up to 0 in 64 bits don't certify an empty pairing" {
  terms = costs_of([(0, Int.max_value()), (1, Int.max_value())])
  expect verify(
    [pair(0, 1, 2)],
    :most_weight,
    [],
    certificate([0, 0]),
    terms,
  ) fails :pair_not_covered(0)
}
