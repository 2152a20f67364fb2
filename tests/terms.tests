// The owner's examples of required items and costs. It sees only what a user would.
import pairings { Cost, Goal, Impossible, NetSolution, Pair, Reason, Terms, TermsRefusal }
import ./examples { every_pair, four, pairs_of, summary, terms_of }

fn path() -> List<Pair<Text>> { pairs_of("Ada-Ben:2 Ben-Cyd:5 Cyd-Dov:2") }

fn checked(
  items: [Text],
  allowed: [Pair<Text>],
  goal: Goal,
  given: Terms<Text>,
) -> NetSolution<Text> {
  solution = pairings.solve_with(items, allowed, goal, given)
  pairings.verify_with(allowed, goal, given, solution.pairs, solution.certificate)
  solution
}

fn draw(items: [Text], allowed: [Pair<Text>], goal: Goal, given: Terms<Text>) -> Text {
  summary(checked(items, allowed, goal, given))
}

fn reason_for(
  items: [Text],
  allowed: [Pair<Text>],
  goal: Goal,
  given: Terms<Text>,
) -> Reason<Text>? {
  _ = pairings.solve_with(items, allowed, goal, given) catch Impossible(failure) {
    pairings.verify_reason(allowed, given.required, failure.reason)
    return failure.reason
  }

  none
}

test "requiring one end of the path pairs both ends" {
  ada = terms_of("Ada")
  expect draw(four, path(), :most_weight, ada) == "[Ada-Ben Cyd-Dov], weight 4, without [], cost 0"

  NetSolution { pairs, certificate, .. } = checked(four, path(), :most_weight, ada)
  expect pairings.verify_with(
    path(),
    :most_weight,
    ada,
    [path()[1]],
    certificate,
  ) fails :required_item_left_out(0)
  expect pairings.verify_with(
    path(),
    :most_weight,
    Terms {},
    pairs,
    certificate,
  ) fails :negative_item_value(0)
  expect pairings.verify(path(), :most_weight, pairs, certificate) fails :negative_item_value(0)
}

test "costs on the path's ends change which pairs are worth it" {
  expect draw(four, path(), :most_weight, terms_of(costs: "Ada:1 Dov:1"))
    == "[Ada-Ben Cyd-Dov], weight 4, without [], cost 0"
  uneven = terms_of(costs: "Ada:4 Dov:-3")
  expect draw(four, path(), :most_weight, uneven)
    == "[Ada-Ben], weight 2, without [Cyd Dov], cost -3"
}

test "for the most pairs, the net breaks ties" {
  triangle = pairs_of("Ada-Ben:0 Ada-Cyd:-4 Ben-Cyd:-1")
  costs = "Ada:20 Ben:10 Cyd:3"
  expect draw(four[..3], triangle, :most_pairs, terms_of("", costs))
    == "[Ada-Ben], weight 0, without [Cyd], cost 3"
  expect draw(four[..3], triangle, :most_pairs, terms_of("Cyd", costs))
    == "[Ada-Cyd], weight -4, without [Ben], cost 10"
}

test "for the most weight, a pair has to raise the net or hold a required item" {
  items: List<Text> = ["Ada", "Ben", "Eve"]
  allowed = pairs_of("Ada-Ben:-5")
  costs = "Ada:-100 Ben:-100 Eve:7"
  expect draw(items, allowed, :most_weight, terms_of("", costs))
    == "[], weight 0, without [Ada Ben Eve], cost -193"
  expect draw(items, allowed, :most_pairs, terms_of("", costs))
    == "[Ada-Ben], weight -5, without [Eve], cost 7"
  expect draw(items, allowed, :most_weight, terms_of("Ada", costs))
    == "[Ada-Ben], weight -5, without [Eve], cost 7"
  expect draw(items, allowed, :most_weight, terms_of(costs: "Ada:2 Ben:3"))
    == "[], weight 0, without [Ada Ben Eve], cost 5"
}

test "two required items can't share their only partner" {
  star = pairs_of("Hal-Ada Hal-Ben Hal-Cyd")
  both = terms_of("Ada Ben")
  reason = Reason<Text> { groups: [["Ada"], ["Ben"]], shared_partners: ["Hal"] }
  expect reason_for(["Hal", "Ada", "Ben", "Cyd"], star, each(Goal.all), both) == reason

  expect pairings.verify_reason(
    star + pairs_of("Ada-Ben"),
    both.required,
    reason,
  ) fails :pair_leaves_group(3)
  expect pairings.verify_reason(star, both.required[..1], reason) fails :member_not_required(1, 0)
  twice = Reason<Text> { ..reason, groups: [["Ada"], ["Ada"]] }
  expect pairings.verify_reason(star, both.required, twice) fails :repeated_member(1, 0)
}

test "a required triangle needs a way out" {
  six = four + ["Eve", "Fay"]
  triangles = pairs_of("Ada-Ben Ben-Cyd Ada-Cyd Dov-Eve Eve-Fay Dov-Fay")
  three = terms_of("Ada Ben Cyd")
  expect reason_for(six, triangles, each(Goal.all), three)
    == Reason<Text> { groups: [three.required], shared_partners: [] }
  expect draw(six, triangles + pairs_of("Cyd-Dov:-9"), :most_weight, three)
    == "[Ada-Ben Cyd-Dov Eve-Fay], weight -7, without [], cost 0"
}

test "bad terms are refused, before anything is called impossible" {
  goal = each(Goal.all)
  expect checked(four, path(), goal, terms_of("Zed")) fails :unknown_required_item(0)
  expect checked(
    four,
    path(),
    goal,
    terms_of(costs: "Ada:1 Ada:{each(1, 2)}"),
  ) fails TermsRefusal.repeated_cost(1)

  (five, limit, sign) = (four + ["Eve"], pairings.limit_with_terms(5), each(1, -1))
  eve = Reason<Text> { groups: [["Eve"]], shared_partners: [] }
  expect reason_for(five, path(), goal, terms_of("Eve", "Ada:{each(0, sign * limit)}")) == eve
  expect reason_for(five, path(), goal, terms_of("Eve")) == eve
  beyond = terms_of("Eve", "Ada:{sign * (limit + 1)}")
  expect checked(five, path(), goal, beyond) fails TermsRefusal.cost_out_of_range(0, limit)
}

fn short_path() -> List<Pair<Text>> { pairs_of("Ada-Ben:2 Ben-Cyd:1") }

// What the checker says of an answer for the short path.
fn verdict(answer: NetSolution<Text>, given: Terms<Text>) -> Text {
  pairings.verify_with(
    short_path(),
    :most_weight,
    given,
    answer.pairs,
    answer.certificate,
  ) catch e {
    return "{e}"
  }

  "accepted"
}

test "the checker rejects a cost for a misspelled item, even a cost of 0" {
  answer = checked(four[..3], short_path(), :most_weight, Terms {})
  expect answer.pairs == short_path()[..1]
  expect verdict(answer, terms_of(costs: "Cid:{each(5, 0)}"))
    == "cost 0 is for an item that the certificate doesn't list"
  expect verdict(answer, terms_of(costs: "Cyd:5"))
    == "the certificate's values don't cover allowed pair 1"
  expect verdict(answer, terms_of(costs: "Cid:5 Cid:5"))
    == "cost 1 is for an item that already has one"
}

test "an item in no allowed pair may have a cost, if the certificate lists it" {
  (items, given) = (four[..3] + ["Eve"], terms_of(costs: "Eve:7 Cyd:5"))
  expect draw(items, short_path(), :most_weight, given)
    == "[Ben-Cyd], weight 1, without [Ada Eve], cost 7"

  var answer = checked(items, short_path(), :most_weight, given)
  expect verdict(answer, given) == "accepted"
  answer.certificate.items.retain(entry => entry.item != "Eve")
  expect verdict(answer, given) == "cost 0 is for an item that the certificate doesn't list"
}

test "the earliest misspelled cost is named before the bound, but after a required item" {
  answer = checked(four[..3] + ["Eve"], short_path(), :most_weight, terms_of(costs: "Eve:7 Cyd:5"))
  costs = "Eve:7 Cid:5 Zed:1"
  expect verdict(answer, terms_of("", costs))
    == "cost 1 is for an item that the certificate doesn't list"
  expect verdict(answer, terms_of("Ada", costs)) == "the pairing leaves out required item 0"
}

test "of 1,001 players, the cheapest who isn't required is left out" {
  players = List.filled_by(1001, player => Int(player))
  var allowed = every_pair(players, 0)
  for edit pair in allowed { pair.weight = -(pair.second - pair.first).pow(2) }

  given = Terms<Int> {
    required: players[..10],
    costs: players.map(item => Cost<Int> { item, amount: 10 * item }),
  }

  solution = pairings.solve_with(players, allowed, :most_pairs, given)
  expect solution.unpaired == [10] and solution.total_weight == -500 and solution.total_cost == 100
  pairings.verify_with(allowed, :most_pairs, given, solution.pairs, solution.certificate)
}
