// Compares the package's answers with the model's, or with another route to the same score. It sees
// only what a user would.
import pairings { Cost, Goal, Impossible, Pair, Terms }
import random
import ./generators {
  FewRows, Item, allowed_of, numbers, random_earlier, random_pairs, random_terms, terms_or_none,
}
import ./model {
  ends, every_pairing, is_reason, is_worth_choosing, kept, missed, paid, partners_of, rank,
}
import ./outcomes { outcome, outcome_keeping }

fn expect_best(count: Size, allowed: [Pair<Int>], goal: Goal) {
  solution = pairings.solve(numbers(count), allowed, goal)
  expect solution.pairs.all(pair => allowed.has(pair))
  expect (ends(solution.pairs) + solution.unpaired).sorted() == numbers(count)
  expect solution.total_weight == solution.pairs.sum(pair => pair.weight)
  expect every_pairing(allowed).map(pairs => rank(goal, pairs)).max() == rank(goal, solution.pairs)
}

fn expect_best_with(count: Size, allowed: [Pair<Int>], goal: Goal, terms: Terms<Int>) {
  all = every_pairing(allowed)
  solution = pairings.solve_with(numbers(count), allowed, goal, terms) catch Impossible(failure) {
    misses = all.map(pairs => missed(terms.required, pairs))
    fewest = misses.map(items => items.size).min()
    expect fewest != 0 and is_reason(allowed, terms.required, failure.reason)

    // The reason has nobody in it that it doesn't need.
    members = failure.reason.groups.flat_map(group => group)
    expect Set.of(members)
      == Set.of(misses.filter(items => items.size == fewest).flat_map(items => items))
    expect Set.of(failure.reason.shared_partners) == Set.of(partners_of(allowed, members))
    return
  }

  pairs = solution.pairs
  expect pairs.all(pair => allowed.has(pair)) and missed(terms.required, pairs).is_empty()
  expect (ends(pairs) + solution.unpaired).sorted() == numbers(count)
  expect pairs.map(pair => min(pair.first, pair.second)).is_sorted()
  expect solution.total_weight == pairs.sum(pair => pair.weight)
  expect solution.total_cost == paid(terms.costs, pairs)

  best = rank(goal, pairs, terms.costs)
  for rival in all {
    if not missed(terms.required, rival).is_empty() {
      expect pairings.verify_with(
        allowed, goal, terms, rival, solution.certificate,
      ) fails :required_item_left_out(_)
    } else if rank(goal, rival, terms.costs) == best {
      expect pairings.verify_with(allowed, goal, terms, rival, solution.certificate) succeeds

      // No pair can be dropped for nothing.
      expect not (rival.size < pairs.size and rival.all(pair => pairs.has(pair)))
    } else {
      expect rank(goal, rival, terms.costs) < best
      expect pairings.verify_with(
        allowed, goal, terms, rival, solution.certificate,
      ) fails :bound_not_reached
    }
  }
}

fn expect_most_kept(
  count: Size,
  allowed: [Pair<Int>],
  goal: Goal,
  terms: Terms<Int>,
  earlier: [Pair<Int>],
) {
  found = outcome_keeping(count, allowed, goal, terms, earlier)
  :paired(pairs) = found else {
    expect found == outcome(count, allowed, goal, terms)
    return
  }

  expect pairs.all(pair => allowed.has(pair) and is_worth_choosing(goal, terms, pair))
  expect pairs.map(pair => min(pair.first, pair.second)).is_sorted()
  expect missed(terms.required, pairs).is_empty()

  rivals = every_pairing(allowed.filter(pair => is_worth_choosing(goal, terms, pair)))
    .filter(rival => missed(terms.required, rival).is_empty())
  expect rivals.map(rival => (rank(goal, rival, terms.costs), kept(earlier, rival))).max()
    == (rank(goal, pairs, terms.costs), kept(earlier, pairs))
  expect outcome_keeping(count, allowed, goal, terms, pairs) == found
}

test "it scores as well as the best of every pairing" (rows: List<(Item, Item, i8)>, goal: Goal) {
  expect_best(8, allowed_of(rows), goal)
}

test "with terms, it does as well as every pairing" (
  rows: FewRows,
  required: List<Item>,
  amounts: [i8; 8],
  goal: Goal,
) {
  costs = List.filled_by(8, item => Cost<Int> { item, amount: amounts[item] })
  expect_best_with(8, allowed_of(rows), goal, Terms {
    required: required.map(item => Int(item)),
    costs,
  })
}

test "no best pairing keeps more earlier pairs" (seed: u64, goal: Goal) {
  var rng = random.new(seed)
  for weights in [[1, 1, 1], [-1, 0, 1], [1, 2, 3], [4, 5, 6]] {
    count = 4 + rng.below(6)
    allowed = random_pairs(edit rng, count, weights).filter(_ => rng.below(count) < 6)
    terms = terms_or_none(edit rng, count, [-1, 0, 1])
    expect_most_kept(count, allowed, goal, terms, random_earlier(edit rng, count))
  }
}

test "it's right on every graph of four items with weights of -1, 1 and 3" {
  goal = each(Goal.all)
  for code in 0..4096 {
    var allowed = List<Pair<Int>>()
    for at, (first, second) in [(0, 1), (0, 2), (0, 3), (1, 2), (1, 3), (2, 3)] {
      digit = (code >> (2 * at)) % 4
      if digit > 0 { allowed.push(Pair { first, second, weight: 2 * digit - 3 }) }
    }

    expect_best(4, allowed, goal)
  }
}

test "it's right on every graph of five items, with any number of them required" {
  (goal, required) = (each(Goal.all), numbers(each(1..=5)))
  possible = numbers(25)
    .filter(at => at / 5 < at % 5)
    .map(at => Pair<Int> { first: at / 5, second: at % 5, weight: at % 4 - 2 })
  for code in 0..1024 {
    allowed = numbers(10).filter(at => (code >> at) % 2 == 1).map(at => possible[at])
    expect_best_with(5, allowed, goal, Terms { required })
  }
}

test "it's right on dense graphs with many ties" (seed: u64, goal: Goal) {
  var rng = random.new(seed)
  count = 5 + rng.below(5)
  expect_best(count, random_pairs(edit rng, count, [7, 8, 9, 10]), goal)
}

test "with terms, it's right on sparse graphs, where they often can't be met" (
  seed: u64,
  goal: Goal,
) {
  var rng = random.new(seed)
  count = 6 + rng.below(7)
  allowed = random_pairs(edit rng, count, [-2, 0, 1, 2]).filter(_ => rng.below(count) < 3)
  expect_best_with(count, allowed, goal, random_terms(edit rng, count, [-2, 0, 1, 3]))
}

test "it's exact with weights at the limit" (seed: u64, goal: Goal) {
  var rng = random.new(seed)
  count = 2 + rng.below(7)
  limit = pairings.weight_limit(count)
  expect_best(count, random_pairs(edit rng, count, [limit, limit - 1, 1, 1 - limit, -limit]), goal)
}

test "it's exact with weights and costs at their limit" (seed: u64, goal: Goal) {
  var rng = random.new(seed)
  count = 2 + rng.below(7)
  limit = pairings.limit_with_terms(count)
  extremes = [limit, limit - 1, 1, 1 - limit, -limit]
  allowed = random_pairs(edit rng, count, extremes)
  expect_best_with(count, allowed, goal, random_terms(edit rng, count, extremes))
}

test "earlier pairs settle ties exactly with weights and costs at their limit" (
  seed: u64,
  goal: Goal,
) {
  var rng = random.new(seed)
  count = 2 + rng.below(7)
  lower = pairings.limit_with_terms(count)
  terms = terms_or_none(edit rng, count, [lower, -lower])
  limit = if terms == Terms<Int> {} { pairings.weight_limit(count) } else { lower }
  allowed = random_pairs(edit rng, count, [limit, limit, limit - 1, -limit])
  expect_most_kept(count, allowed, goal, terms, random_earlier(edit rng, count))
}

test "one required item can overturn every pair of a long path" {
  (goal, count) = (each(Goal.all), each(100, 101))
  limit = pairings.limit_with_terms(count)
  path = List.filled_by(count - 1, first => Pair<Int> {
    first,
    second: first + 1,
    weight: if first % 2 == 0 { -limit } else { limit },
  })

  costs = [Cost<Int> { item: 0, amount: -limit }, Cost<Int> { item: count - 1, amount: limit }]
  solution =
    pairings.solve_with(numbers(count), path, goal, Terms { required: numbers(100), costs })
  expect solution.pairs == path.filter(pair => pair.weight < 0)
}

// `solve` takes another route to the same net, which reaches inputs with deeper odd sets.
test "costs do as well as adding them to the weights would" (seed: u64, goal: Goal) {
  var rng = random.new(seed)
  count = 20 + rng.below(60)
  allowed = random_pairs(edit rng, count, [5, 6, 7, 8]).filter(_ => rng.below(count) < 5)
  scale = [1, 10, 100_000][rng.below(3)]
  costs = numbers(count).map(item => Cost<Int> { item, amount: rng.below(5 * scale) - scale })
  gains = allowed.map(pair => Pair {
    ..pair,
    weight: pair.weight + costs[pair.first].amount + costs[pair.second].amount,
  })

  solution = pairings.solve_with(numbers(count), allowed, goal, Terms { costs })
  expect solution.total_weight - solution.total_cost
    == pairings.solve(numbers(count), gains, goal).total_weight - paid(costs, [])
}

// Small weights leave room to settle ties another way, which reaches inputs with deeper odd sets.
test "it keeps as many as scaling the weights and adding 1 would" (seed: u64, goal: Goal) {
  var rng = random.new(seed)
  count = 20 + rng.below(60)
  allowed = random_pairs(edit rng, count, [5, 6, 7, 8]).filter(_ => rng.below(count) < 7)
  earlier = allowed.filter(_ => rng.below(3) == 0)
  scaled = allowed.map(pair => Pair { ..pair, weight: 100 * pair.weight + Int(earlier.has(pair)) })

  solution = pairings.solve_keeping(numbers(count), allowed, goal, earlier)
  expect 100 * solution.total_weight + solution.pairs.count(pair => earlier.has(pair))
    == pairings.solve(numbers(count), scaled, goal).total_weight
}
