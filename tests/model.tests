// Compares the package with a model that tries every pairing. It sees only what a user would.
import pairings { Goal, Pair }
import random

type Item = Int where 0 <= it < 8

// How good a pairing is. A greater rank is better.
fn rank(goal: Goal, pairs: [Pair<Int>]) -> (Int, Int) {
  (if goal == :most_pairs { pairs.size } else { 0 }, pairs.sum(pair => pair.weight))
}

fn ends(pairs: [Pair<Int>]) -> List<Int> {
  var items = List<Int>()
  for pair in pairs { items.extend([pair.first, pair.second]) }
  items
}

fn every_pairing(allowed: [Pair<Int>]) -> List<List<Pair<Int>>> {
  var found: List<List<Pair<Int>>> = [[]]
  for pair in allowed {
    for index in 0..found.size {
      used = ends(found[index])
      if not used.has(pair.first) and not used.has(pair.second) {
        found.push(found[index] + [pair])
      }
    }
  }

  found
}

fn numbers(count: Size) -> List<Int> { List.filled_by(count, item => item) }

fn expect_best(count: Size, allowed: [Pair<Int>], goal: Goal) {
  solution = pairings.solve(numbers(count), allowed, goal)
  expect solution.pairs.all(pair => allowed.has(pair))
  expect (ends(solution.pairs) + solution.unpaired).sorted() == numbers(count)
  expect solution.total_weight == solution.pairs.sum(pair => pair.weight)
  expect every_pairing(allowed).map(pairs => rank(goal, pairs)).max() == rank(goal, solution.pairs)
}

// Items aren't allowed with themselves, since that's refused.
fn allowed_of(rows: [(Item, Item, i8)]) -> List<Pair<Int>> {
  rows
    .filter(((a, b, _)) => a != b)
    .map(((first, second, weight)) => Pair<Int> { first, second, weight })
}

// Allows about two thirds of the possible pairs.
fn random_pairs(edit rng: random.Rng, count: Size, weights: [Int]) -> List<Pair<Int>> {
  var allowed = List<Pair<Int>>()
  for second in 0..count {
    for first in 0..second {
      if rng.below(3) > 0 {
        allowed.push(Pair { first, second, weight: weights[rng.below(weights.size)] })
      }
    }
  }

  allowed
}

test "it scores as well as the best of every pairing" (rows: List<(Item, Item, i8)>, goal: Goal) {
  expect_best(8, allowed_of(rows), goal)
}

test "it's right on every graph of four items with weights of -1, 1 and 3" {
  goal = each(Goal.all)
  for code in 0..4096 {
    var allowed = List<Pair<Int>>()
    for at, (first, second) in [(0, 1), (0, 2), (0, 3), (1, 2), (1, 3), (2, 3)] {
      digit = (code >> (2 * at)) % 4
      if digit > 0 { allowed.push(Pair { first, second, weight: 2 * digit - 3 }) }
    }

    expect_best(4, allowed, goal)
  }
}

test "it's right on dense graphs with many ties" (seed: u64, goal: Goal) {
  var rng = random.new(seed)
  count = 5 + rng.below(5)
  expect_best(count, random_pairs(edit rng, count, [7, 8, 9, 10]), goal)
}

test "it's exact with weights at the limit" (seed: u64, goal: Goal) {
  var rng = random.new(seed)
  count = 2 + rng.below(7)
  limit = pairings.weight_limit(count)
  expect_best(count, random_pairs(edit rng, count, [limit, limit - 1, 1, 1 - limit, -limit]), goal)
}

fn turned(pair: Pair<Int>) -> Pair<Int> { Pair { ..pair, first: pair.second, second: pair.first } }

test "the choice among ties ignores the order of the allowed pairs" (seed: u64, goal: Goal) {
  var rng = random.new(seed)
  allowed = random_pairs(edit rng, 12, [1, 2])
  var shuffled = allowed.map(turned)
  rng.shuffle(edit shuffled)

  solution = pairings.solve(numbers(12), allowed, goal)
  other = pairings.solve(numbers(12), shuffled, goal)
  expect other.pairs.map(turned) == solution.pairs
  expect other.certificate == solution.certificate
  expect pairings.solve(numbers(12), allowed, goal) == solution
}

// The lists are long, since a sort may treat a short one differently.
test "listing every pair twice changes only which copy is chosen" (seed: u64, goal: Goal) {
  var rng = random.new(seed)
  allowed = random_pairs(edit rng, 40, [1, 2])
  var twice = allowed + allowed.map(turned)
  rng.shuffle(edit twice)

  chosen = pairings.solve(numbers(40), allowed, goal).pairs
  earliest = chosen.map(pair => twice.filter(other => other == pair or other == turned(pair))[0])
  expect pairings.solve(numbers(40), twice, goal).pairs == earliest
}

// A number that changes if any of 200 answers does. Their inputs are full of ties and blossoms.
fn fingerprint(goal: Goal) -> Int {
  var rng = random.new(7), print = 0
  for count in 0..200 {
    allowed = random_pairs(edit rng, count / 4, [0, 7, 8, 8, 9]).filter(_ => rng.below(4) == 0)
    for item in ends(pairings.solve(numbers(count / 4), allowed, goal).pairs) {
      print = (print * 53 + item) % 1_000_000_007
    }
  }

  print
}

// Users may have published a draw, so a change to the solver shouldn't alter one unnoticed.
test "the choice among ties stays the same on larger inputs" {
  expect fingerprint(:most_weight) == 670_515_144
  expect fingerprint(:most_pairs) == 632_536_633
}

test "a certificate accepts all the best pairings, and no others" (seed: u64, goal: Goal) {
  var rng = random.new(seed)
  allowed = random_pairs(edit rng, 7, [-1, 0, 2, 3, 4])
  solution = pairings.solve(numbers(7), allowed, goal)
  for pairs in every_pairing(allowed) {
    if rank(goal, pairs) == rank(goal, solution.pairs) {
      expect pairings.verify(allowed, goal, pairs, solution.certificate) succeeds
    } else {
      expect pairings.verify(allowed, goal, pairs, solution.certificate) fails :bound_not_reached
    }
  }
}

// `verify` doesn't insist on this layout, but a user's own checker may.
test "a certificate has every item, and its odd sets in order" (seed: u64, goal: Goal) {
  var rng = random.new(seed)
  count = 5 + rng.below(36)
  allowed = random_pairs(edit rng, count, numbers(count).map(it => 1000 + it * it))
  certificate =
    pairings.solve(numbers(count), allowed.filter(_ => rng.below(count) < 6), goal).certificate
  expect certificate.items.map(entry => entry.item).sorted() == numbers(count)
  for index, later in certificate.odd_sets {
    for set in certificate.odd_sets[..index] {
      expect set.end <= later.start or (set.start <= later.start and later.end <= set.end)
    }
  }
}
