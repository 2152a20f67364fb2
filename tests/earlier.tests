// The owner's examples of earlier pairs. It sees only what a user would.
import pairings { Goal, Impossible, NetSolution, Pair, Reason, Solution, Terms }
import ./examples { every_pair, four, pairs_of, summary, terms_of }

fn square() -> List<Pair<Text>> { pairs_of("Ada-Ben Ben-Cyd Cyd-Dov Dov-Ada") }

// Both calls have to agree, and pass the checker.
fn redraw(items: [Text], allowed: [Pair<Text>], goal: Goal, earlier: [Pair<Text>]) -> Text {
  Solution { pairs, unpaired, total_weight, certificate } =
    pairings.solve_keeping(items, allowed, goal, earlier)
  pairings.verify(allowed, goal, pairs, certificate)

  solution = pairings.solve_keeping_with(items, allowed, goal, Terms {}, earlier)
  expect solution == NetSolution { pairs, unpaired, total_weight, total_cost: 0, certificate }
  summary(solution)
}

test "an earlier pair settles a tie, whatever its old weight and either way round" {
  (goal, weight) = (each(Goal.all), each(7, Int.min_value()))
  expect redraw(four, square(), goal, pairs_of("Ada-Ben"))
    == "[Ada-Ben Cyd-Dov], weight 2, without [], cost 0"
  expect redraw(four, square(), goal, pairs_of("Cyd-Ben", weight))
    == "[Dov-Ada Ben-Cyd], weight 2, without [], cost 0"
}

test "earlier pairs never outweigh a better pairing" {
  allowed = pairs_of("Ada-Ben:2") + square()[1..]
  expect redraw(four, allowed, each(Goal.all), pairs_of("Ben-Cyd Dov-Ada"))
    == "[Ada-Ben Cyd-Dov], weight 3, without [], cost 0"
}

test "an earlier pair counts once, and not at all if it isn't allowed" {
  earlier = pairs_of("Ada-Ben Ada-Ben Ben-Ada Ben-Cyd Dov-Ada Ada-Cyd")
  expect redraw(four, square(), each(Goal.all), earlier)
    == "[Dov-Ada Ben-Cyd], weight 2, without [], cost 0"
}

test "after a withdrawal, the other pairs stay" {
  five = four + ["Eve"]
  expect redraw(five, every_pair(five, 1), each(Goal.all), pairs_of("Ada-Fay Ben-Dov Cyd-Eve"))
    == "[Ben-Dov Cyd-Eve], weight 2, without [Ada], cost 0"
}

test "for the most weight, a tie may be between one pair and two" {
  path = pairs_of("Ada-Ben:2 Cyd-Dov:2 Ben-Cyd:4")
  both_ends = "[Ada-Ben Cyd-Dov], weight 4, without [], cost 0"
  expect redraw(four, path, :most_weight, pairs_of("Ben-Cyd"))
    == "[Ben-Cyd], weight 4, without [Ada Dov], cost 0"
  expect redraw(four, path, :most_pairs, pairs_of("Ben-Cyd")) == both_ends
  expect redraw(four, path, each(Goal.all), pairs_of("Cyd-Dov")) == both_ends
}

test "an earlier pair that adds no weight is kept only for the most pairs" {
  only = pairs_of("Ada-Ben:0")
  expect redraw(four[..2], only, :most_weight, only) == "[], weight 0, without [Ada Ben], cost 0"
  expect redraw(four[..2], only, :most_pairs, only) == "[Ada-Ben], weight 0, without [], cost 0"
}

test "required items and costs come before earlier pairs" {
  (goal, three, earlier) = (each(Goal.all), four[..3], pairs_of("Ada-Cyd"))
  allowed = every_pair(three, 1)
  var terms = terms_of("Ada")
  kept = pairings.solve_keeping_with(three, allowed, goal, terms, earlier)
  expect kept.pairs == earlier and kept.unpaired == ["Ben"]
  pairings.verify_with(allowed, goal, terms, kept.pairs, kept.certificate)

  terms = terms_of("Ada", "Ben:1")
  moved = pairings.solve_keeping_with(three, allowed, goal, terms, earlier)
  expect moved.pairs == pairs_of("Ada-Ben") and moved.total_weight == 1 and moved.total_cost == 0
  pairings.verify_with(allowed, goal, terms, moved.pairs, moved.certificate)

  terms.required = three
  _ = pairings.solve_keeping_with(three, allowed, goal, terms, earlier) catch Impossible(failure) {
    expect failure.reason == Reason<Text> { groups: [three], shared_partners: [] }
    return
  }

  expect false
}

test "when one of 1,000 players withdraws, only their opponent is affected" {
  players = List.filled_by(999, at => at + 1)
  allowed = every_pair(players, 0)
  earlier = List.filled_by(500, first => Pair<Int> { first, second: first + 500, weight: 0 })
  solution = pairings.solve_keeping(players, allowed, :most_pairs, earlier)
  expect solution.pairs == earlier[1..] and solution.unpaired == [500]
  pairings.verify(allowed, :most_pairs, solution.pairs, solution.certificate)
}

test "bad input is refused as it is without earlier pairs" {
  goal = each(Goal.all)
  expect pairings.solve_keeping(four + ["Ada"], square(), goal, square()) fails :repeated_item(4)
  expect pairings.solve_keeping(four[..3], square(), goal, square()) fails :unknown_item(2)
  terms = terms_of("Zed")
  expect pairings.solve_keeping_with(
    four,
    square(),
    goal,
    terms,
    square(),
  ) fails :unknown_required_item(0)
}

test "without terms, items can be borrowed text" {
  names = "ann bo cy".words().list()
  allowed = every_pair(names, 1)
  expect pairings.solve_keeping(names, allowed, :most_weight, allowed[2..]).unpaired == ["ann"]
}
