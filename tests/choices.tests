// The choice among equally good answers: what it ignores, and that it doesn't change. It sees only
// what a user would.
import pairings { Cost, Goal, Pair, Terms }
import random
import ./generators { numbers, random_earlier, random_pairs, random_terms, terms_or_none, turned }
import ./model { ends, kept }
import ./outcomes { outcome, outcome_keeping }

test "the choice among ties ignores the order of the allowed pairs" (seed: u64, goal: Goal) {
  var rng = random.new(seed)
  allowed = random_pairs(edit rng, 12, [1, 2])
  var shuffled = allowed.map(turned)
  rng.shuffle(edit shuffled)

  solution = pairings.solve(numbers(12), allowed, goal)
  other = pairings.solve(numbers(12), shuffled, goal)
  expect other.pairs.map(turned) == solution.pairs
  expect other.certificate == solution.certificate
  expect pairings.solve(numbers(12), allowed, goal) == solution
}

test "the pairs and the reason ignore the order of the terms and the allowed pairs" (
  seed: u64,
  goal: Goal,
) {
  var rng = random.new(seed)
  var allowed = random_pairs(edit rng, 40, [1, 2]).filter(_ => rng.below(8) == 0)
  var terms = random_terms(edit rng, 40, [-1, 0, 1])
  expected = outcome(40, allowed, goal, terms)

  terms.required = terms.required + terms.required.first_items(3)
  rng.shuffle(edit terms.required)
  rng.shuffle(edit terms.costs)
  rng.shuffle(edit allowed)
  expect outcome(40, allowed, goal, terms) == expected
}

test "a remaining tie ignores each list's order, and repeated or ignored earlier pairs" (
  seed: u64,
  goal: Goal,
) {
  var rng = random.new(seed)
  var allowed = random_pairs(edit rng, 40, [1, 2]).filter(_ => rng.below(5) == 0)
  terms = terms_or_none(edit rng, 40, [-1, 0, 1])
  earlier = allowed.filter(_ => rng.below(4) == 0)
  ignored = random_earlier(edit rng, 40).first_items(30).filter(pair => kept(allowed, [pair]) == 0)
  expected = outcome_keeping(40, allowed, goal, terms, earlier)

  var noisy = earlier.map(turned) + earlier.first_items(3) + ignored
  rng.shuffle(edit noisy)
  rng.shuffle(edit allowed)
  expect outcome_keeping(40, allowed, goal, terms, noisy) == expected

  plain = outcome(40, allowed, goal, terms)
  expect outcome_keeping(40, allowed, goal, terms, []) == plain
  expect outcome_keeping(40, allowed, goal, terms, ignored) == plain
  if expected is :impossible(_) { expect expected == plain }
}

// The lists are long, since a sort may treat a short one differently.
test "listing every pair twice changes only which copy is chosen" (seed: u64, goal: Goal) {
  var rng = random.new(seed)
  allowed = random_pairs(edit rng, 40, [1, 2])
  var twice = allowed + allowed.map(turned)
  rng.shuffle(edit twice)

  chosen = pairings.solve(numbers(40), allowed, goal).pairs
  earliest = chosen.map(pair => twice.filter(other => other == pair or other == turned(pair))[0])
  expect pairings.solve(numbers(40), twice, goal).pairs == earliest
}

test "with no terms, or only costs of 0, the answer is the one that solve gives" (
  seed: u64,
  goal: Goal,
) {
  var rng = random.new(seed)
  allowed = random_pairs(edit rng, 25, [0, 7, 8, 8, 9]).filter(_ => rng.below(4) == 0)
  plain = pairings.solve(numbers(25), allowed, goal)
  for costs in [[], numbers(25).map(item => Cost<Int> { item, amount: 0 })] {
    solution = pairings.solve_with(numbers(25), allowed, goal, Terms { costs })
    expect solution.pairs == plain.pairs and solution.certificate == plain.certificate
  }
}

test "an answer that's given back is repeated, down to which copy of each pair it has" (
  seed: u64,
  goal: Goal,
) {
  var rng = random.new(seed)
  once = random_pairs(edit rng, 40, [0, 1, 2]).filter(_ => rng.below(4) == 0)
  var allowed = once + once.map(turned)
  rng.shuffle(edit allowed)
  terms = terms_or_none(edit rng, 40, [-1, 0, 1])
  for earlier in [[], random_earlier(edit rng, 40)] {
    found = outcome_keeping(40, allowed, goal, terms, earlier)
    if found is :paired(pairs) {
      expect outcome_keeping(40, allowed, goal, terms, pairs) == found
    }
  }
}

// A number that changes if any of 200 answers does. `answer` draws an input that's full of ties and
// blossoms, on the given items, and solves it. Users may have published a draw or a redraw, so a
// change to the solver shouldn't alter one unnoticed.
fn fingerprint(answer: fn(edit random.Rng, Size, [Int]) -> List<Pair<Int>>) -> Int {
  var rng = random.new(7), print = 0
  for round in 0..200 {
    for item in ends(answer(edit rng, round, numbers(round / 4))) {
      print = (print * 53 + item) % 1_000_000_007
    }
  }

  print
}

test "the choice among ties stays the same on larger inputs" {
  (goal, expected) = each((Goal.most_weight, 670_515_144), (Goal.most_pairs, 632_536_633))
  print = fingerprint((edit rng, _, items) => {
    allowed = random_pairs(edit rng, items.size, [0, 7, 8, 8, 9]).filter(_ => rng.below(4) == 0)
    pairings.solve(items, allowed, goal).pairs
  })

  expect print == expected
}

test "the choice among ties stays the same with costs, whether or not the weights offset them" {
  print = fingerprint((edit rng, round, items) => {
    costs = items.map(item => Cost<Int> { item, amount: 2 * rng.below(9) - 2 })
    var allowed = random_pairs(edit rng, items.size, [7, 8, 8]).filter(_ => rng.below(4) == 0)
    for edit pair in allowed {
      pair.weight -= round % 3 * (costs[pair.first].amount + costs[pair.second].amount) / 2
    }

    pairings.solve_with(items, allowed, Goal.all[round % 2], Terms { costs }).pairs
  })

  expect print == 909_330_807
}

test "the choice among the ties that earlier pairs leave stays the same" {
  print = fingerprint((edit rng, round, items) => {
    allowed = random_pairs(edit rng, items.size, [0, 7, 8, 8]).filter(_ => rng.below(4) == 0)
    earlier = allowed.filter(_ => rng.below(6) == 0)
    pairings.solve_keeping(items, allowed, Goal.all[round % 2], earlier).pairs
  })

  expect print == 299_142_903
}
