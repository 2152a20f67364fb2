fn pair<Item>(take first: Item, take second: Item, weight: Int) -> Pair<Item> {
  Pair { first, second, weight }
}

fn path() -> List<Pair<Int>> { [pair(0, 1, 2), pair(1, 2, 5), pair(2, 3, 2)] }

test "the heaviest pairing needn't have the most pairs" {
  heaviest = solve([0, 1, 2, 3], path())
  expect heaviest.pairs == [pair(1, 2, 5)] and heaviest.unpaired == [0, 3]
  expect heaviest.total_weight == 5

  fullest = solve([0, 1, 2, 3], path(), :most_pairs)
  expect fullest.pairs == [pair(0, 1, 2), pair(2, 3, 2)] and fullest.unpaired == []
  expect fullest.total_weight == 4
}

test "with nothing to pair, every item is left over" {
  goal = each(Goal.all)
  expect solve<Int>([], [], goal).pairs == []
  expect solve([7, 5], [], goal).unpaired == [7, 5]
}

test "a pair that adds no weight is chosen only for the most pairs" {
  allowed = [pair(0, 1, each(0, -4))]
  expect solve([0, 1], allowed, :most_weight).pairs == []
  expect solve([0, 1], allowed, :most_pairs).pairs == allowed
}

test "if two items are allowed twice, the heavier pair counts" {
  allowed = [pair(0, 1, 3), pair(1, 0, 8), pair(0, 1, 5)]
  expect solve([0, 1], allowed, each(Goal.all)).pairs == [pair(1, 0, 8)]
}

test "of two equal entries for the same items, the earlier is copied" {
  allowed = [pair(1, 0, 5), pair(0, 1, 5), pair(2, 3, 1), pair(3, 2, 1)]
  expect solve([0, 1, 2, 3], allowed, each(Goal.all)).pairs == [pair(1, 0, 5), pair(2, 3, 1)]
}

test "the chosen pairs are ordered by their earlier item" {
  allowed = [pair(1, 2, 1), pair(0, 3, 1), pair(4, 5, 1)]
  expect solve([5, 3, 2, 1, 0, 4], allowed).pairs == [pair(4, 5, 1), pair(0, 3, 1), pair(1, 2, 1)]
}

data Player { club: Text, number: Int }

test "items can be records, which have no order" {
  players = List.filled_by(3, number => Player { club: "Otters", number })
  solution = solve(players, [pair(players[0], players[1], 1), pair(players[2], players[1], 2)])
  expect solution.unpaired == [players[0]]
}

test "items can be borrowed text" {
  names = "ann bo cy".words().list()
  expect solve(names, [pair(names[0], names[1], 1)]).unpaired == ["cy"]
}

test "mistakes in the input are refused" {
  expect solve([0, 1, 2, 1, 3], path()) fails :repeated_item(3)
  expect solve([0, 1, 2], path()) fails :unknown_item(2)
  expect solve([1, 2, 3], path()) fails :unknown_item(0)
  expect solve([0, 1, 2, 3], path() + [pair(2, 2, 1)]) fails :paired_with_itself(3)
}

test "a refusal names a repeated item first, then a weight, and then a bad pair" {
  goal = each(Goal.all)
  (with_itself, unknown, heavy) = (pair(1, 1, 1), pair(0, 9, 1), pair(0, 1, Int.max_value()))
  faults = [with_itself, unknown, heavy, heavy]
  expect solve([0, 1, 1, 0], faults, goal) fails :repeated_item(2)
  expect solve([0, 1], faults, goal) fails Refusal.weight_out_of_range(2, weight_limit(2))
  expect solve([0, 1], [with_itself, unknown], goal) fails :paired_with_itself(0)
  expect solve([0, 1], [unknown, with_itself], goal) fails :unknown_item(0)
  expect solve([0, 1], [pair(9, 9, 1)], goal) fails :unknown_item(0)
}

test "weights are exact up to the limit, and refused beyond it" {
  goal = each(Goal.all)
  limit = weight_limit(3)
  expect limit == (1 << 58) - 1
  allowed = [pair(0, 1, limit - 1), pair(1, 2, limit), pair(2, 0, -limit)]
  expect solve([0, 1, 2], allowed, goal).total_weight == limit

  weight = each(limit + 1, -limit - 1, Int.max_value(), Int.min_value())
  expect solve(
    [0, 1, 2],
    allowed[..] + [pair(0, 1, weight)],
    goal,
  ) fails Refusal.weight_out_of_range(3, limit)
}

// Users may have published a draw, so a change to the solver shouldn't alter one unnoticed.
test "the choice among equally good pairings follows the order of the items" {
  square = [pair(0, 1, 1), pair(1, 2, 1), pair(2, 3, 1), pair(3, 0, 1)]
  expect solve([0, 1, 2, 3], square).pairs == [pair(0, 1, 1), pair(2, 3, 1)]
  expect solve([0, 3, 2, 1], square).pairs == [pair(3, 0, 1), pair(1, 2, 1)]
}

test "a refused weight is reported with its limit" {
  refusal = Refusal.weight_out_of_range(3, 99)
  expect "{refusal}" == "allowed pair 3 risks overflow, since its weight isn't between -99 and 99"
}

fn cost(item: Int, amount: Int) -> Cost<Int> { Cost { item, amount } }

test "a required item is paired even at a loss, and naming it twice counts once" {
  solution = solve_with([0, 1, 2, 3], path(), :most_weight, Terms { required: each([0], [0, 0]) })
  expect solution.pairs == [pair(0, 1, 2), pair(2, 3, 2)] and solution.total_weight == 4
}

test "an unpaired item's cost is paid, and a required item may have one" {
  terms = Terms<Int> { required: [0], costs: [cost(0, -50), cost(2, 1), cost(3, -4)] }
  solution = solve_with([0, 1, 2, 3], path(), :most_weight, terms)
  expect solution.unpaired == [2, 3] and solution.total_weight == 2 and solution.total_cost == -3
}

test "an impossible demand fails with its reason" {
  _ = solve_with([0, 1, 2], path()[..2], each(Goal.all), Terms {
    required: [2, 0],
  }) catch Impossible(failure) {
    expect failure.reason == Reason<Int> { groups: [[0], [2]], shared_partners: [1] }
    expect "{failure}"
      == "the required items can't all be paired, since each of the groups [[0], [2]] "
        + "needs one of the shared partners [1]"
    return
  }

  expect false
}

// A good cost, one that's too large, and one for an unknown item.
fn second_cost(item: Int) -> Terms<Int> {
  Terms { costs: [cost(0, 1), cost(item, limit_with_terms(2) + 1), cost(9, 1)] }
}

test "a refusal names a repeated item, a required item, a cost, a weight and a pair, in that order" {
  (goal, limit) = (each(Goal.all), limit_with_terms(2))
  faults = [pair(1, 1, 1), pair(0, 1, limit + 1)]
  all_bad = Terms<Int> { required: [0, 8, 9], costs: [cost(9, 1)] }
  expect solve_with([0, 0], faults, goal, all_bad) fails Refusal.repeated_item(1)
  expect solve_with([0, 1], faults, goal, all_bad) fails TermsRefusal.unknown_required_item(1)

  expect solve_with([0, 1], faults, goal, second_cost(9)) fails TermsRefusal.cost_for_unknown_item(
    1
  )
  expect solve_with([0, 1], faults, goal, second_cost(0)) fails TermsRefusal.repeated_cost(1)
  expect solve_with([0, 1], faults, goal, second_cost(1)) fails TermsRefusal.cost_out_of_range(
    1,
    limit,
  )

  // These terms can't be met, but bad input comes first.
  good = Terms<Int> { required: [0] }
  expect solve_with([0, 1], faults, goal, good) fails Refusal.weight_out_of_range(1, limit)
  expect solve_with([0, 1], faults[..1], goal, good) fails Refusal.paired_with_itself(0)
}

test "the limit is lower only when there are terms" {
  expect limit_with_terms(3) == (1 << 54) - 1 and limit_with_terms(1_000_000) >= 10_000_000_000
  (goal, allowed) = (each(Goal.all), [pair(0, 1, weight_limit(2))])
  expect solve_with([0, 1], allowed, goal, Terms {}).pairs == allowed

  terms = each(Terms<Int> { required: [0] }, Terms<Int> { costs: [cost(0, 0)] })
  expect solve_with([0, 1], allowed, goal, terms) fails Refusal.weight_out_of_range(
    0,
    limit_with_terms(2),
  )
}

test "the most extreme costs are refused without overflow" {
  terms = Terms<Int> { costs: [cost(0, each(Int.min_value(), Int.max_value()))] }
  expect solve_with([0], [], :most_pairs, terms) fails TermsRefusal.cost_out_of_range(
    0,
    limit_with_terms(1),
  )
}
