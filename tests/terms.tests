// The owner's examples of required items and costs. It sees only what a user would.
import pairings { Cost, Goal, Impossible, NetSolution, Pair, Reason, Terms, TermsRefusal }

const four: List<Text> = ["Ada", "Ben", "Cyd", "Dov"]

fn pair(take first: Text, take second: Text, weight: Int) -> Pair<Text> {
  Pair { first, second, weight }
}

fn path() -> List<Pair<Text>> {
  [pair("Ada", "Ben", 2), pair("Ben", "Cyd", 5), pair("Cyd", "Dov", 2)]
}

fn terms(take required: List<Text>, costs: [(Text, Int)] = []) -> Terms<Text> {
  Terms { required, costs: costs.map(((item, amount)) => Cost<Text> { item, amount }) }
}

fn checked(
  items: [Text],
  allowed: [Pair<Text>],
  goal: Goal,
  given: Terms<Text>,
) -> NetSolution<Text> {
  solution = pairings.solve_with(items, allowed, goal, given)
  pairings.verify_with(allowed, goal, given, solution.pairs, solution.certificate)
  solution
}

// The pairs, their weight and the cost of the rest.
fn summary(items: [Text], allowed: [Pair<Text>], goal: Goal, given: Terms<Text>) -> Text {
  solution = checked(items, allowed, goal, given)
  names = solution.pairs.map(it => "{it.first}-{it.second}")
  "[{names.join(" ")}], weight {solution.total_weight}, cost {solution.total_cost}"
}

fn reason_for(
  items: [Text],
  allowed: [Pair<Text>],
  goal: Goal,
  given: Terms<Text>,
) -> Reason<Text>? {
  _ = pairings.solve_with(items, allowed, goal, given) catch Impossible(failure) {
    pairings.verify_reason(allowed, given.required, failure.reason)
    return failure.reason
  }

  none
}

test "requiring one end of the path pairs both ends" {
  ada = terms(["Ada"])
  expect summary(four, path(), :most_weight, ada) == "[Ada-Ben Cyd-Dov], weight 4, cost 0"

  NetSolution { pairs, certificate, .. } = checked(four, path(), :most_weight, ada)
  expect pairings.verify_with(
    path(),
    :most_weight,
    ada,
    [path()[1]],
    certificate,
  ) fails :required_item_left_out(0)
  expect pairings.verify_with(
    path(),
    :most_weight,
    terms([]),
    pairs,
    certificate,
  ) fails :negative_item_value(0)
  expect pairings.verify(path(), :most_weight, pairs, certificate) fails :negative_item_value(0)
}

test "costs on the path's ends change which pairs are worth it" {
  expect summary(four, path(), :most_weight, terms([], [("Ada", 1), ("Dov", 1)]))
    == "[Ada-Ben Cyd-Dov], weight 4, cost 0"
  uneven = terms([], [("Ada", 4), ("Dov", -3)])
  expect summary(four, path(), :most_weight, uneven) == "[Ada-Ben], weight 2, cost -3"
  expect checked(four, path(), :most_weight, uneven).unpaired == ["Cyd", "Dov"]
}

test "for the most pairs, the net breaks ties" {
  triangle = [pair("Ada", "Ben", 0), pair("Ada", "Cyd", -4), pair("Ben", "Cyd", -1)]
  costs: List<(Text, Int)> = [("Ada", 20), ("Ben", 10), ("Cyd", 3)]
  expect summary(four[..3], triangle, :most_pairs, terms([], costs))
    == "[Ada-Ben], weight 0, cost 3"
  expect summary(four[..3], triangle, :most_pairs, terms(["Cyd"], costs))
    == "[Ada-Cyd], weight -4, cost 10"
  expect checked(four[..3], triangle, :most_pairs, terms(["Cyd"], costs)).unpaired == ["Ben"]
}

test "for the most weight, a pair has to raise the net or hold a required item" {
  items: List<Text> = ["Ada", "Ben", "Eve"]
  allowed = [pair("Ada", "Ben", -5)]
  costs: List<(Text, Int)> = [("Ada", -100), ("Ben", -100), ("Eve", 7)]
  expect summary(items, allowed, :most_weight, terms([], costs)) == "[], weight 0, cost -193"
  expect summary(items, allowed, :most_pairs, terms([], costs)) == "[Ada-Ben], weight -5, cost 7"
  expect summary(items, allowed, :most_weight, terms(["Ada"], costs))
    == "[Ada-Ben], weight -5, cost 7"
  expect summary(items, allowed, :most_weight, terms([], [("Ada", 2), ("Ben", 3)]))
    == "[], weight 0, cost 5"
}

test "two required items can't share their only partner" {
  star = [pair("Hal", "Ada", 1), pair("Hal", "Ben", 1), pair("Hal", "Cyd", 1)]
  both = terms(["Ada", "Ben"])
  reason = Reason<Text> { groups: [["Ada"], ["Ben"]], shared_partners: ["Hal"] }
  expect reason_for(["Hal", "Ada", "Ben", "Cyd"], star, each(Goal.all), both) == reason

  expect pairings.verify_reason(
    star[..] + [pair("Ada", "Ben", 1)],
    both.required,
    reason,
  ) fails :pair_leaves_group(3)
  expect pairings.verify_reason(star, both.required[..1], reason) fails :member_not_required(1, 0)
  twice = Reason<Text> { ..reason, groups: [["Ada"], ["Ada"]] }
  expect pairings.verify_reason(star, both.required, twice) fails :repeated_member(1, 0)
}

test "a required triangle needs a way out" {
  six = four + ["Eve", "Fay"]
  triangles =
    [(0, 1), (1, 2), (0, 2), (3, 4), (4, 5), (3, 5)].map(((a, b)) => pair(six[a], six[b], 1))
  three = terms(["Ada", "Ben", "Cyd"])
  expect reason_for(six, triangles, each(Goal.all), three)
    == Reason<Text> { groups: [three.required], shared_partners: [] }
  expect summary(six, triangles + [pair("Cyd", "Dov", -9)], :most_weight, three)
    == "[Ada-Ben Cyd-Dov Eve-Fay], weight -7, cost 0"
}

test "bad terms are refused, before anything is called impossible" {
  goal = each(Goal.all)
  expect checked(four, path(), goal, terms(["Zed"])) fails :unknown_required_item(0)
  expect checked(
    four,
    path(),
    goal,
    terms([], [("Ada", 1), ("Ada", each(1, 2))]),
  ) fails TermsRefusal.repeated_cost(1)

  (five, limit, sign) = (four + ["Eve"], pairings.limit_with_terms(5), each(1, -1))
  eve = Reason<Text> { groups: [["Eve"]], shared_partners: [] }
  expect reason_for(five, path(), goal, terms(["Eve"], [("Ada", each(0, sign * limit))])) == eve
  expect reason_for(five, path(), goal, terms(["Eve"])) == eve
  beyond = terms(["Eve"], [("Ada", sign * (limit + 1))])
  expect checked(five, path(), goal, beyond) fails TermsRefusal.cost_out_of_range(0, limit)
}

fn short_path() -> List<Pair<Text>> { [pair("Ada", "Ben", 2), pair("Ben", "Cyd", 1)] }

// What the checker says of an answer for the short path.
fn verdict(answer: NetSolution<Text>, given: Terms<Text>) -> Text {
  pairings.verify_with(
    short_path(),
    :most_weight,
    given,
    answer.pairs,
    answer.certificate,
  ) catch e {
    return "{e}"
  }

  "accepted"
}

test "the checker rejects a cost for a misspelled item, even a cost of 0" {
  answer = checked(four[..3], short_path(), :most_weight, terms([]))
  expect answer.pairs == short_path()[..1]
  expect verdict(answer, terms([], [("Cid", each(5, 0))]))
    == "cost 0 is for an item that the certificate doesn't list"
  expect verdict(answer, terms([], [("Cyd", 5)]))
    == "the certificate's values don't cover allowed pair 1"
  expect verdict(answer, terms([], [("Cid", 5), ("Cid", 5)]))
    == "cost 1 is for an item that already has one"
}

test "an item in no allowed pair may have a cost, if the certificate lists it" {
  (items, given) = (four[..3] + ["Eve"], terms([], [("Eve", 7), ("Cyd", 5)]))
  expect summary(items, short_path(), :most_weight, given) == "[Ben-Cyd], weight 1, cost 7"

  var answer = checked(items, short_path(), :most_weight, given)
  expect verdict(answer, given) == "accepted"
  answer.certificate.items.retain(entry => entry.item != "Eve")
  expect verdict(answer, given) == "cost 0 is for an item that the certificate doesn't list"
}

test "the earliest misspelled cost is named before the bound, but after a required item" {
  answer =
    checked(four[..3] + ["Eve"], short_path(), :most_weight, terms([], [("Eve", 7), ("Cyd", 5)]))
  costs: List<(Text, Int)> = [("Eve", 7), ("Cid", 5), ("Zed", 1)]
  expect verdict(answer, terms([], costs))
    == "cost 1 is for an item that the certificate doesn't list"
  expect verdict(answer, terms(["Ada"], costs)) == "the pairing leaves out required item 0"
}

test "of 1,001 players, the cheapest who isn't required is left out" {
  players = List.filled_by(1001, player => player)
  var allowed = List<Pair<Int>>()
  for second in players {
    for first in 0..second {
      allowed.push(Pair { first, second, weight: -(second - first).pow(2) })
    }
  }

  given = Terms<Int> {
    required: players[..10],
    costs: players.map(item => Cost<Int> { item, amount: 10 * item }),
  }

  solution = pairings.solve_with(players, allowed, :most_pairs, given)
  expect solution.unpaired == [10] and solution.total_weight == -500 and solution.total_cost == 100
  pairings.verify_with(allowed, :most_pairs, given, solution.pairs, solution.certificate)
}
