// Solves an input on the items from 0 up, and gives its pairs or its reason as one value.
import pairings { Goal, Impossible, Pair, Reason, Terms }
import ./generators { numbers }
import ./model { ends, paid }

pub type Outcome = paired(List<Pair<Int>>) | impossible(Reason<Int>)

pub fn outcome(count: Size, allowed: [Pair<Int>], goal: Goal, terms: Terms<Int>) -> Outcome {
  solution = pairings.solve_with(numbers(count), allowed, goal, terms) catch Impossible(failure) {
    return :impossible(failure.reason)
  }

  :paired(solution.pairs)
}

// This also checks the rest of the answer, and that `solve_keeping` agrees if there are no terms.
pub fn outcome_keeping(
  count: Size,
  allowed: [Pair<Int>],
  goal: Goal,
  terms: Terms<Int>,
  earlier: [Pair<Int>],
) -> Outcome {
  items = numbers(count)
  solution = pairings.solve_keeping_with(
    items, allowed, goal, terms, earlier,
  ) catch Impossible(it) {
    return :impossible(it.reason)
  }

  expect (ends(solution.pairs) + solution.unpaired).sorted() == items
  expect solution.total_weight == solution.pairs.sum(pair => pair.weight)
  expect solution.total_cost == paid(terms.costs, solution.pairs)
  if terms == Terms<Int> {} {
    expect pairings.solve_keeping(items, allowed, goal, earlier).pairs == solution.pairs
  }

  :paired(solution.pairs)
}
