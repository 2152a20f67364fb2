// Compares the package with a model that tries every pairing. It sees only what a user would.
import pairings { Cost, Goal, Impossible, Pair, Reason, Terms }
import random

type Item = Int where 0 <= it < 8

// How good a pairing is. A greater rank is better.
fn rank(goal: Goal, pairs: [Pair<Int>], costs: [Cost<Int>] = []) -> (Int, Int) {
  net = pairs.sum(pair => pair.weight) - paid(costs, pairs)
  (if goal == :most_pairs { pairs.size } else { 0 }, net)
}

fn paid(costs: [Cost<Int>], pairs: [Pair<Int>]) -> Int {
  used = ends(pairs)
  costs.filter(cost => not used.has(cost.item)).sum(cost => cost.amount)
}

fn ends(pairs: [Pair<Int>]) -> List<Int> {
  var items = List<Int>()
  for pair in pairs { items.extend([pair.first, pair.second]) }
  items
}

fn every_pairing(allowed: [Pair<Int>]) -> List<List<Pair<Int>>> {
  var found: List<List<Pair<Int>>> = [[]]
  for pair in allowed {
    for index in 0..found.size {
      used = ends(found[index])
      if not used.has(pair.first) and not used.has(pair.second) {
        found.push(found[index] + [pair])
      }
    }
  }

  found
}

fn numbers(count: Size) -> List<Int> { List.filled_by(count, item => item) }

fn expect_best(count: Size, allowed: [Pair<Int>], goal: Goal) {
  solution = pairings.solve(numbers(count), allowed, goal)
  expect solution.pairs.all(pair => allowed.has(pair))
  expect (ends(solution.pairs) + solution.unpaired).sorted() == numbers(count)
  expect solution.total_weight == solution.pairs.sum(pair => pair.weight)
  expect every_pairing(allowed).map(pairs => rank(goal, pairs)).max() == rank(goal, solution.pairs)
}

// Items aren't allowed with themselves, since that's refused.
fn allowed_of(rows: [(Item, Item, i8)]) -> List<Pair<Int>> {
  rows
    .filter(((a, b, _)) => a != b)
    .map(((first, second, weight)) => Pair<Int> { first, second, weight })
}

// Allows about two thirds of the possible pairs.
fn random_pairs(edit rng: random.Rng, count: Size, weights: [Int]) -> List<Pair<Int>> {
  var allowed = List<Pair<Int>>()
  for second in 0..count {
    for first in 0..second {
      if rng.below(3) > 0 {
        allowed.push(Pair { first, second, weight: weights[rng.below(weights.size)] })
      }
    }
  }

  allowed
}

test "it scores as well as the best of every pairing" (rows: List<(Item, Item, i8)>, goal: Goal) {
  expect_best(8, allowed_of(rows), goal)
}

test "it's right on every graph of four items with weights of -1, 1 and 3" {
  goal = each(Goal.all)
  for code in 0..4096 {
    var allowed = List<Pair<Int>>()
    for at, (first, second) in [(0, 1), (0, 2), (0, 3), (1, 2), (1, 3), (2, 3)] {
      digit = (code >> (2 * at)) % 4
      if digit > 0 { allowed.push(Pair { first, second, weight: 2 * digit - 3 }) }
    }

    expect_best(4, allowed, goal)
  }
}

test "it's right on dense graphs with many ties" (seed: u64, goal: Goal) {
  var rng = random.new(seed)
  count = 5 + rng.below(5)
  expect_best(count, random_pairs(edit rng, count, [7, 8, 9, 10]), goal)
}

test "it's exact with weights at the limit" (seed: u64, goal: Goal) {
  var rng = random.new(seed)
  count = 2 + rng.below(7)
  limit = pairings.weight_limit(count)
  expect_best(count, random_pairs(edit rng, count, [limit, limit - 1, 1, 1 - limit, -limit]), goal)
}

fn turned(pair: Pair<Int>) -> Pair<Int> { Pair { ..pair, first: pair.second, second: pair.first } }

test "the choice among ties ignores the order of the allowed pairs" (seed: u64, goal: Goal) {
  var rng = random.new(seed)
  allowed = random_pairs(edit rng, 12, [1, 2])
  var shuffled = allowed.map(turned)
  rng.shuffle(edit shuffled)

  solution = pairings.solve(numbers(12), allowed, goal)
  other = pairings.solve(numbers(12), shuffled, goal)
  expect other.pairs.map(turned) == solution.pairs
  expect other.certificate == solution.certificate
  expect pairings.solve(numbers(12), allowed, goal) == solution
}

// The lists are long, since a sort may treat a short one differently.
test "listing every pair twice changes only which copy is chosen" (seed: u64, goal: Goal) {
  var rng = random.new(seed)
  allowed = random_pairs(edit rng, 40, [1, 2])
  var twice = allowed + allowed.map(turned)
  rng.shuffle(edit twice)

  chosen = pairings.solve(numbers(40), allowed, goal).pairs
  earliest = chosen.map(pair => twice.filter(other => other == pair or other == turned(pair))[0])
  expect pairings.solve(numbers(40), twice, goal).pairs == earliest
}

// A number that changes if any of 200 answers does. Their inputs are full of ties and blossoms.
fn fingerprint(goal: Goal) -> Int {
  var rng = random.new(7), print = 0
  for count in 0..200 {
    allowed = random_pairs(edit rng, count / 4, [0, 7, 8, 8, 9]).filter(_ => rng.below(4) == 0)
    for item in ends(pairings.solve(numbers(count / 4), allowed, goal).pairs) {
      print = (print * 53 + item) % 1_000_000_007
    }
  }

  print
}

// Users may have published a draw, so a change to the solver shouldn't alter one unnoticed.
test "the choice among ties stays the same on larger inputs" {
  expect fingerprint(:most_weight) == 670_515_144
  expect fingerprint(:most_pairs) == 632_536_633
}

test "a certificate accepts all the best pairings, and no others" (seed: u64, goal: Goal) {
  var rng = random.new(seed)
  allowed = random_pairs(edit rng, 7, [-1, 0, 2, 3, 4])
  solution = pairings.solve(numbers(7), allowed, goal)
  for pairs in every_pairing(allowed) {
    if rank(goal, pairs) == rank(goal, solution.pairs) {
      expect pairings.verify(allowed, goal, pairs, solution.certificate) succeeds
    } else {
      expect pairings.verify(allowed, goal, pairs, solution.certificate) fails :bound_not_reached
    }
  }
}

// `verify` doesn't insist on this layout, but a user's own checker may.
test "a certificate has every item, and its odd sets in order" (seed: u64, goal: Goal) {
  var rng = random.new(seed)
  count = 5 + rng.below(36)
  allowed = random_pairs(edit rng, count, numbers(count).map(it => 1000 + it * it))
  certificate =
    pairings.solve(numbers(count), allowed.filter(_ => rng.below(count) < 6), goal).certificate
  expect certificate.items.map(entry => entry.item).sorted() == numbers(count)
  for index, later in certificate.odd_sets {
    for set in certificate.odd_sets[..index] {
      expect set.end <= later.start or (set.start <= later.start and later.end <= set.end)
    }
  }
}

// The required items that a pairing leaves out, each once and in order.
fn missed(required: [Int], pairs: [Pair<Int>]) -> List<Int> {
  used = ends(pairs)
  Set.of(required.filter(item => not used.has(item))).keys().sorted()
}

fn is_reason(allowed: [Pair<Int>], required: [Int], reason: Reason<Int>) -> Bool {
  everyone = reason.groups.flat_map(group => group) + reason.shared_partners
  reason.groups.all(group => group.size % 2 == 1 and group.all(item => required.has(item)))
    and reason.groups.all(
      group => partners_of(allowed, group).all(item => reason.shared_partners.has(item))
    )
    and Set.of(everyone).size == everyone.size
    and reason.groups.size > reason.shared_partners.size
}

// The items outside a group that its members may go with.
fn partners_of(allowed: [Pair<Int>], group: [Int]) -> List<Int> {
  ends(allowed.filter(pair => group.has(pair.first) or group.has(pair.second)))
    .filter(item => not group.has(item))
}

fn expect_best_with(count: Size, allowed: [Pair<Int>], goal: Goal, terms: Terms<Int>) {
  all = every_pairing(allowed)
  solution = pairings.solve_with(numbers(count), allowed, goal, terms) catch Impossible(failure) {
    misses = all.map(pairs => missed(terms.required, pairs))
    fewest = misses.map(items => items.size).min()
    expect fewest != 0 and is_reason(allowed, terms.required, failure.reason)

    // The reason has nobody in it that it doesn't need.
    members = failure.reason.groups.flat_map(group => group)
    expect Set.of(members)
      == Set.of(misses.filter(items => items.size == fewest).flat_map(items => items))
    expect Set.of(failure.reason.shared_partners) == Set.of(partners_of(allowed, members))
    return
  }

  pairs = solution.pairs
  expect pairs.all(pair => allowed.has(pair)) and missed(terms.required, pairs).is_empty()
  expect (ends(pairs) + solution.unpaired).sorted() == numbers(count)
  expect pairs.map(pair => min(pair.first, pair.second)).is_sorted()
  expect solution.total_weight == pairs.sum(pair => pair.weight)
  expect solution.total_cost == paid(terms.costs, pairs)

  best = rank(goal, pairs, terms.costs)
  for rival in all {
    if not missed(terms.required, rival).is_empty() {
      expect pairings.verify_with(
        allowed, goal, terms, rival, solution.certificate,
      ) fails :required_item_left_out(_)
    } else if rank(goal, rival, terms.costs) == best {
      expect pairings.verify_with(allowed, goal, terms, rival, solution.certificate) succeeds

      // No pair can be dropped for nothing.
      expect not (rival.size < pairs.size and rival.all(pair => pairs.has(pair)))
    } else {
      expect rank(goal, rival, terms.costs) < best
      expect pairings.verify_with(
        allowed, goal, terms, rival, solution.certificate,
      ) fails :bound_not_reached
    }
  }
}

// Anything from none to all of the items are required, and about two thirds have a cost.
fn random_terms(edit rng: random.Rng, count: Size, amounts: [Int]) -> Terms<Int> {
  share = rng.below(5)
  required = numbers(count).filter(_ => rng.below(4) < share)
  costly = numbers(count).filter(_ => rng.below(3) > 0)
  Terms {
    required,
    costs: costly.map(item => Cost<Int> { item, amount: amounts[rng.below(amounts.size)] }),
  }
}

// Every pairing goes to the checker, and repeated pairs multiply the pairings.
type FewRows = List<(Item, Item, i8)> where it.size <= 32

test "with terms, it does as well as every pairing" (
  rows: FewRows,
  required: List<Item>,
  amounts: [i8; 8],
  goal: Goal,
) {
  costs = List.filled_by(8, item => Cost<Int> { item, amount: amounts[item] })
  expect_best_with(8, allowed_of(rows), goal, Terms {
    required: required.map(item => Int(item)),
    costs,
  })
}

test "it's right on every graph of five items, with any number of them required" {
  (goal, required) = (each(Goal.all), numbers(each(1..=5)))
  possible = numbers(25)
    .filter(at => at / 5 < at % 5)
    .map(at => Pair<Int> { first: at / 5, second: at % 5, weight: at % 4 - 2 })
  for code in 0..1024 {
    allowed = numbers(10).filter(at => (code >> at) % 2 == 1).map(at => possible[at])
    expect_best_with(5, allowed, goal, Terms { required })
  }
}

test "with terms, it's right on sparse graphs, where they often can't be met" (
  seed: u64,
  goal: Goal,
) {
  var rng = random.new(seed)
  count = 6 + rng.below(7)
  allowed = random_pairs(edit rng, count, [-2, 0, 1, 2]).filter(_ => rng.below(count) < 3)
  expect_best_with(count, allowed, goal, random_terms(edit rng, count, [-2, 0, 1, 3]))
}

test "it's exact with weights and costs at their limit" (seed: u64, goal: Goal) {
  var rng = random.new(seed)
  count = 2 + rng.below(7)
  limit = pairings.limit_with_terms(count)
  extremes = [limit, limit - 1, 1, 1 - limit, -limit]
  allowed = random_pairs(edit rng, count, extremes)
  expect_best_with(count, allowed, goal, random_terms(edit rng, count, extremes))
}

// `solve` takes another route to the same net, which reaches inputs with deeper odd sets.
test "costs do as well as adding them to the weights would" (seed: u64, goal: Goal) {
  var rng = random.new(seed)
  count = 20 + rng.below(60)
  allowed = random_pairs(edit rng, count, [5, 6, 7, 8]).filter(_ => rng.below(count) < 5)
  scale = [1, 10, 100_000][rng.below(3)]
  costs = numbers(count).map(item => Cost<Int> { item, amount: rng.below(5 * scale) - scale })
  gains = allowed.map(pair => Pair {
    ..pair,
    weight: pair.weight + costs[pair.first].amount + costs[pair.second].amount,
  })

  solution = pairings.solve_with(numbers(count), allowed, goal, Terms { costs })
  expect solution.total_weight - solution.total_cost
    == pairings.solve(numbers(count), gains, goal).total_weight - paid(costs, [])
}

test "one required item can overturn every pair of a long path" {
  (goal, count) = (each(Goal.all), each(100, 101))
  limit = pairings.limit_with_terms(count)
  path = List.filled_by(count - 1, first => Pair<Int> {
    first,
    second: first + 1,
    weight: if first % 2 == 0 { -limit } else { limit },
  })

  costs = [Cost<Int> { item: 0, amount: -limit }, Cost<Int> { item: count - 1, amount: limit }]
  solution =
    pairings.solve_with(numbers(count), path, goal, Terms { required: numbers(100), costs })
  expect solution.pairs == path.filter(pair => pair.weight < 0)
}

test "with no terms, or only costs of 0, the answer is the one that solve gives" (
  seed: u64,
  goal: Goal,
) {
  var rng = random.new(seed)
  allowed = random_pairs(edit rng, 25, [0, 7, 8, 8, 9]).filter(_ => rng.below(4) == 0)
  plain = pairings.solve(numbers(25), allowed, goal)
  for costs in [[], numbers(25).map(item => Cost<Int> { item, amount: 0 })] {
    solution = pairings.solve_with(numbers(25), allowed, goal, Terms { costs })
    expect solution.pairs == plain.pairs and solution.certificate == plain.certificate
  }
}

type Outcome = paired(List<Pair<Int>>) | impossible(Reason<Int>)

fn outcome(count: Size, allowed: [Pair<Int>], goal: Goal, terms: Terms<Int>) -> Outcome {
  solution = pairings.solve_with(numbers(count), allowed, goal, terms) catch Impossible(failure) {
    return :impossible(failure.reason)
  }

  :paired(solution.pairs)
}

test "the pairs and the reason ignore the order of the terms and the allowed pairs" (
  seed: u64,
  goal: Goal,
) {
  var rng = random.new(seed)
  var allowed = random_pairs(edit rng, 40, [1, 2]).filter(_ => rng.below(8) == 0)
  var terms = random_terms(edit rng, 40, [-1, 0, 1])
  expected = outcome(40, allowed, goal, terms)

  terms.required = terms.required + terms.required.first_items(3)
  rng.shuffle(edit terms.required)
  rng.shuffle(edit terms.costs)
  rng.shuffle(edit allowed)
  expect outcome(40, allowed, goal, terms) == expected
}

test "the choice among ties stays the same with costs, whether or not the weights offset them" {
  var rng = random.new(7), print = 0
  for round in 0..200 {
    items = numbers(round / 4)
    costs = items.map(item => Cost<Int> { item, amount: 2 * rng.below(9) - 2 })
    var allowed = random_pairs(edit rng, items.size, [7, 8, 8]).filter(_ => rng.below(4) == 0)
    for edit pair in allowed {
      pair.weight -= round % 3 * (costs[pair.first].amount + costs[pair.second].amount) / 2
    }

    solution = pairings.solve_with(items, allowed, Goal.all[round % 2], Terms { costs })
    for item in ends(solution.pairs) { print = (print * 53 + item) % 1_000_000_007 }
  }

  expect print == 909_330_807
}

test "a made-up reason is accepted only if it meets the conditions, and is then true" (seed: u64) {
  var rng = random.new(seed)
  allowed = random_pairs(edit rng, 6, [1]).filter(_ => rng.below(3) == 0)
  required = numbers(6).filter(_ => rng.below(6) > 0)
  is_possible = every_pairing(allowed).any(pairs => missed(required, pairs).is_empty())
  for _ in 0..100 {
    groups = List.filled_by(
      rng.below(4),
      _ => List.filled_by([0, 1, 1, 1, 2, 3, 3][rng.below(7)], _ => rng.below(6)),
    )
    reason = Reason<Int> {
      groups,
      shared_partners: List.filled_by(rng.below(3), _ => rng.below(6)),
    }

    if is_reason(allowed, required, reason) {
      expect pairings.verify_reason(allowed, required, reason) succeeds
      expect not is_possible
    } else {
      expect pairings.verify_reason(allowed, required, reason) fails _
    }
  }
}

fn kept(earlier: [Pair<Int>], pairs: [Pair<Int>]) -> Int {
  pairs.count(pair => earlier.any(other => ends([other]).sorted() == ends([pair]).sorted()))
}

// For the most weight, a pair without a required item has to raise the net.
fn is_worth_choosing(goal: Goal, terms: Terms<Int>, pair: Pair<Int>) -> Bool {
  goal == :most_pairs
    or ends([pair]).any(item => terms.required.has(item))
    or rank(goal, [pair], terms.costs) > rank(goal, [], terms.costs)
}

fn outcome_keeping(
  count: Size,
  allowed: [Pair<Int>],
  goal: Goal,
  terms: Terms<Int>,
  earlier: [Pair<Int>],
) -> Outcome {
  items = numbers(count)
  solution = pairings.solve_keeping_with(
    items, allowed, goal, terms, earlier,
  ) catch Impossible(it) {
    return :impossible(it.reason)
  }

  expect (ends(solution.pairs) + solution.unpaired).sorted() == items
  expect solution.total_weight == solution.pairs.sum(pair => pair.weight)
  expect solution.total_cost == paid(terms.costs, solution.pairs)
  if terms == Terms<Int> {} {
    expect pairings.solve_keeping(items, allowed, goal, earlier).pairs == solution.pairs
  }

  :paired(solution.pairs)
}

fn expect_most_kept(
  count: Size,
  allowed: [Pair<Int>],
  goal: Goal,
  terms: Terms<Int>,
  earlier: [Pair<Int>],
) {
  found = outcome_keeping(count, allowed, goal, terms, earlier)
  :paired(pairs) = found else {
    expect found == outcome(count, allowed, goal, terms)
    return
  }

  expect pairs.all(pair => allowed.has(pair) and is_worth_choosing(goal, terms, pair))
  expect pairs.map(pair => min(pair.first, pair.second)).is_sorted()
  expect missed(terms.required, pairs).is_empty()

  rivals = every_pairing(allowed.filter(pair => is_worth_choosing(goal, terms, pair)))
    .filter(rival => missed(terms.required, rival).is_empty())
  expect rivals.map(rival => (rank(goal, rival, terms.costs), kept(earlier, rival))).max()
    == (rank(goal, pairs, terms.costs), kept(earlier, pairs))
  expect outcome_keeping(count, allowed, goal, terms, pairs) == found
}

// They may repeat, share items, have an item that has gone, or have the same item twice.
fn random_earlier(edit rng: random.Rng, count: Size) -> List<Pair<Int>> {
  List.filled_by(rng.below(count * count / 2 + 1), _ => Pair<Int> {
    first: rng.below(count + 1),
    second: rng.below(count + 1),
    weight: rng.below(9),
  })
}

fn terms_or_none(edit rng: random.Rng, count: Size, amounts: [Int]) -> Terms<Int> {
  if rng.below(2) == 0 { Terms {} } else { random_terms(edit rng, count, amounts) }
}

test "no best pairing keeps more earlier pairs" (seed: u64, goal: Goal) {
  var rng = random.new(seed)
  for weights in [[1, 1, 1], [-1, 0, 1], [1, 2, 3], [4, 5, 6]] {
    count = 4 + rng.below(6)
    allowed = random_pairs(edit rng, count, weights).filter(_ => rng.below(count) < 6)
    terms = terms_or_none(edit rng, count, [-1, 0, 1])
    expect_most_kept(count, allowed, goal, terms, random_earlier(edit rng, count))
  }
}

test "earlier pairs settle ties exactly with weights and costs at their limit" (
  seed: u64,
  goal: Goal,
) {
  var rng = random.new(seed)
  count = 2 + rng.below(7)
  lower = pairings.limit_with_terms(count)
  terms = terms_or_none(edit rng, count, [lower, -lower])
  limit = if terms == Terms<Int> {} { pairings.weight_limit(count) } else { lower }
  allowed = random_pairs(edit rng, count, [limit, limit, limit - 1, -limit])
  expect_most_kept(count, allowed, goal, terms, random_earlier(edit rng, count))
}

// Small weights leave room to settle ties another way, which reaches inputs with deeper odd sets.
test "it keeps as many as scaling the weights and adding 1 would" (seed: u64, goal: Goal) {
  var rng = random.new(seed)
  count = 20 + rng.below(60)
  allowed = random_pairs(edit rng, count, [5, 6, 7, 8]).filter(_ => rng.below(count) < 7)
  earlier = allowed.filter(_ => rng.below(3) == 0)
  scaled = allowed.map(pair => Pair { ..pair, weight: 100 * pair.weight + Int(earlier.has(pair)) })

  solution = pairings.solve_keeping(numbers(count), allowed, goal, earlier)
  expect 100 * solution.total_weight + solution.pairs.count(pair => earlier.has(pair))
    == pairings.solve(numbers(count), scaled, goal).total_weight
}

test "a remaining tie ignores each list's order, and repeated or ignored earlier pairs" (
  seed: u64,
  goal: Goal,
) {
  var rng = random.new(seed)
  var allowed = random_pairs(edit rng, 40, [1, 2]).filter(_ => rng.below(5) == 0)
  terms = terms_or_none(edit rng, 40, [-1, 0, 1])
  earlier = allowed.filter(_ => rng.below(4) == 0)
  ignored = random_earlier(edit rng, 40).first_items(30).filter(pair => kept(allowed, [pair]) == 0)
  expected = outcome_keeping(40, allowed, goal, terms, earlier)

  var noisy = earlier.map(turned) + earlier.first_items(3) + ignored
  rng.shuffle(edit noisy)
  rng.shuffle(edit allowed)
  expect outcome_keeping(40, allowed, goal, terms, noisy) == expected

  plain = outcome(40, allowed, goal, terms)
  expect outcome_keeping(40, allowed, goal, terms, []) == plain
  expect outcome_keeping(40, allowed, goal, terms, ignored) == plain
  if expected is :impossible(_) { expect expected == plain }
}

test "an answer that's given back is repeated, down to which copy of each pair it has" (
  seed: u64,
  goal: Goal,
) {
  var rng = random.new(seed)
  once = random_pairs(edit rng, 40, [0, 1, 2]).filter(_ => rng.below(4) == 0)
  var allowed = once + once.map(turned)
  rng.shuffle(edit allowed)
  terms = terms_or_none(edit rng, 40, [-1, 0, 1])
  for earlier in [[], random_earlier(edit rng, 40)] {
    found = outcome_keeping(40, allowed, goal, terms, earlier)
    if found is :paired(pairs) {
      expect outcome_keeping(40, allowed, goal, terms, pairs) == found
    }
  }
}

// Users may have published a redraw too.
test "the choice among the ties that earlier pairs leave stays the same" {
  var rng = random.new(7), print = 0
  for count in 0..200 {
    allowed = random_pairs(edit rng, count / 4, [0, 7, 8, 8]).filter(_ => rng.below(4) == 0)
    earlier = allowed.filter(_ => rng.below(6) == 0)
    redrawn = pairings.solve_keeping(numbers(count / 4), allowed, Goal.all[count % 2], earlier)
    for item in ends(redrawn.pairs) { print = (print * 53 + item) % 1_000_000_007 }
  }

  expect print == 299_142_903
}
