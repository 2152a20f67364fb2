// Compares what the checker says of certificates and reasons with the model. It sees only what a
// user would.
import pairings { Goal, Reason }
import random
import ./generators { numbers, random_pairs }
import ./model { every_pairing, is_reason, missed, rank }

test "a certificate accepts all the best pairings, and no others" (seed: u64, goal: Goal) {
  var rng = random.new(seed)
  allowed = random_pairs(edit rng, 7, [-1, 0, 2, 3, 4])
  solution = pairings.solve(numbers(7), allowed, goal)
  for pairs in every_pairing(allowed) {
    if rank(goal, pairs) == rank(goal, solution.pairs) {
      expect pairings.verify(allowed, goal, pairs, solution.certificate) succeeds
    } else {
      expect pairings.verify(allowed, goal, pairs, solution.certificate) fails :bound_not_reached
    }
  }
}

// `verify` insists on the sets' order, but it isn't given the items, so it won't notice the loss of
// one that has no allowed pair and no cost. A user's own checker may rely on both.
test "a certificate has every item, and its odd sets in order" (seed: u64, goal: Goal) {
  var rng = random.new(seed)
  count = 5 + rng.below(36)
  allowed = random_pairs(edit rng, count, numbers(count).map(it => 1000 + it * it))
  certificate =
    pairings.solve(numbers(count), allowed.filter(_ => rng.below(count) < 6), goal).certificate
  expect certificate.items.map(entry => entry.item).sorted() == numbers(count)
  for index, later in certificate.odd_sets {
    for set in certificate.odd_sets[..index] {
      expect set.end <= later.start or (set.start <= later.start and later.end <= set.end)
    }
  }
}

test "a made-up reason is accepted only if it meets the conditions, and is then true" (seed: u64) {
  var rng = random.new(seed)
  allowed = random_pairs(edit rng, 6, [1]).filter(_ => rng.below(3) == 0)
  required = numbers(6).filter(_ => rng.below(6) > 0)
  is_possible = every_pairing(allowed).any(pairs => missed(required, pairs).is_empty())
  for _ in 0..100 {
    groups = List.filled_by(
      rng.below(4),
      _ => List.filled_by([0, 1, 1, 1, 2, 3, 3][rng.below(7)], _ => rng.below(6)),
    )
    reason = Reason<Int> {
      groups,
      shared_partners: List.filled_by(rng.below(3), _ => rng.below(6)),
    }

    if is_reason(allowed, required, reason) {
      expect pairings.verify_reason(allowed, required, reason) succeeds
      expect not is_possible
    } else {
      expect pairings.verify_reason(allowed, required, reason) fails _
    }
  }
}
