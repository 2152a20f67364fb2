// The owner's large inputs whose costs are far greater than their weights. Each has to get its
// known answer in the time that the owner allows, with either goal, and again with earlier pairs.
import pairings { Cost, Goal, NetSolution, Pair, Terms }
import ../bench/shapes
import ../bench/timing { timed }

// The slowest call takes about a second.
const time_limit = 10s

data Case { items: List<Int>, allowed: List<Pair<Int>>, cost_of: fn(Int) -> Int, answer: Text }

fn main() -> u8 {
  var is_ok = true
  for index, case in cases() {
    for goal in Goal.all {
      if not case.passes("case {index + 1}, {goal}", goal) { is_ok = false }
    }
  }

  if is_ok { 0 } else { 1 }
}

fn cases() -> List<Case> {
  whole = Case {
    items: numbers(80_000),
    allowed: mesh(200),
    cost_of: scramble,
    answer: "40000 pairs, 0 unpaired, weight 40000, cost 0",
  }

  with_holes = Case {
    items: whole.items.filter(item => not is_hole(item)),
    allowed: whole.allowed.filter(pair => not is_hole(pair.first) and not is_hole(pair.second)),
    cost_of: scramble,
    answer: "38001 pairs, 18 unpaired, weight 38001, cost 8494592",
  }

  weighted = Case {
    ..whole,
    allowed: whole.allowed.map(pair => Pair {
      ..pair,
      weight: 1 + under_100(pair.first + pair.second),
    }),
    answer: "40000 pairs, 0 unpaired, weight 2584086, cost 0",
  }

  larger = Case {
    items: numbers(500_000),
    allowed: mesh(500),
    cost_of: under_100,
    answer: "250000 pairs, 0 unpaired, weight 250000, cost 0",
  }

  // Only player 998 costs 64.
  players = Case {
    items: numbers(2001),
    allowed: shapes.allowed_pairs(:complete, 2001, 1),
    cost_of: scramble,
    answer: "1000 pairs, 1 unpaired, weight 1000, cost 64",
  }

  [whole, with_holes, weighted, larger, players]
}

fn Case.passes(self, title: Str, goal: Goal) -> Bool {
  terms = Terms<Int> { costs: @items.map(item => Cost<Int> { item, amount: @cost_of(item) }) }
  (solution, first) = timed(() => pairings.solve_with(@items, @allowed, goal, terms))
  (redrawn, second) =
    timed(() => pairings.solve_keeping_with(@items, @allowed, goal, terms, solution.pairs))
  pairings.verify_with(@allowed, goal, terms, solution.pairs, solution.certificate)

  Console.print("{title}: {summary(solution)} in {first}, and again in {second}")
  summary(solution) == @answer
    and redrawn.pairs == solution.pairs
    and max(first, second) < time_limit
}

fn summary(solution: NetSolution<Int>) -> Text {
  "{solution.pairs.size} pairs, {solution.unpaired.size} unpaired, "
    + "weight {solution.total_weight}, cost {solution.total_cost}"
}

fn numbers(count: Size) -> List<Int> { List.filled_by(count, item => item) }

fn scramble(number: Int) -> Int { (number + 1000).pow(3) % 1_000_003 }

fn under_100(number: Int) -> Int { scramble(number) % 100 }

fn is_hole(triangle: Int) -> Bool { scramble(triangle) % 20 == 0 }

fn mesh(side: Size) -> List<Pair<Int>> {
  shapes.cut_squares(List.filled_by(side * side, square => scramble(square) % 2))
    .map(((first, second)) => Pair { first, second, weight: 1 })
}
