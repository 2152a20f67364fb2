// Pairs up items for the greatest total weight or the most pairs. Any item may go with any other,
// so they needn't divide into two sides. Each answer has a certificate, with which `verify`
// confirms that it's the best without solving again.

pub module

part proofs/solving

import ./certificate as layout
import ./checker
import ./conditions {
  has_enough_for, is_right_bonus, lists_no_item_twice, meets_conditions, reaches_bound,
  value_of_sets_with,
}
import ./input { Input }
import ./pairs as words { are_ordered_by, is_best, is_paired, is_pairing, weight_of }
import ./proofs/duality { value_around }
import ./reasons
import ./solver/graph { Edge }
import ./solver/search { Optimum }

pub type Pair<Item> = words.Pair<Item>
pub type Goal = words.Goal
pub type Terms<Item> = words.Terms<Item>
pub type Cost<Item> = words.Cost<Item>
pub type Certificate<Item> = layout.Certificate<Item>
pub type ItemValue<Item> = layout.ItemValue<Item>
pub type OddSet = layout.OddSet
pub type Refusal = input.Refusal
pub type Rejection = checker.Rejection
pub type TermsRejection = checker.TermsRejection
pub type Reason<Item> = reasons.Reason<Item>
pub type ReasonRejection = reasons.ReasonRejection

pub data Solution<Item> {
  // Copies of the chosen pairs, ordered by where their earlier item is among the items.
  pairs: List<Pair<Item>>,
  // The items that are in no pair, in the order they were given.
  unpaired: List<Item>,
  total_weight: Int,
  certificate: Certificate<Item>,
}

// Returns a best pairing, in at worst cubic time. If two items are allowed more than once, the
// heaviest of those pairs counts. The choice among equally good pairings is repeatable. It depends
// on the order of `items`, but not on the order of `allowed`.
pub fn solve<Item: Key + Copy>(
  items: [Item],
  allowed: [Pair<Item>],
  goal: Goal = :most_weight,
) -> Solution<Item> fails Refusal uses nothing {
  claim succeeds == input.is_acceptable(items, allowed)
  claim if fails refusal { input.is_first_fault(items, allowed, refusal) }
  claim never panics
  claim terminates

  claim if succeeds { is_best(allowed, goal, Terms<Item> {}, result.pairs) }
  claim if succeeds {
    meets_conditions(allowed, goal, Terms<Item> {}, result.pairs, result.certificate)
  }

  claim if succeeds {
    verify(allowed, goal, result.pairs, result.certificate) succeeds
  }

  claim if succeeds {
    every pair in result.pairs {
      allowed.has(pair) and (goal == :most_pairs or pair.weight > 0)
    }
  }

  claim if succeeds { result.total_weight == weight_of(result.pairs) }
  claim if succeeds {
    result.unpaired == items.filter(item => not is_paired(result.pairs, item))
  }

  claim if succeeds { are_ordered_by(items, result.pairs) }
  claim if succeeds {
    every item: Item {
      items.has(item) == any entry in result.certificate.items { entry.item == item }
    }
  }

  // This call protects the types of item that the proofs aren't checked for.
  claim if succeeds { verify returned _ }

  problem = input.read_input(items, allowed, goal)
  optimum = search.find_optimum(problem.graph)
  spec found = optimum
  pairs = optimum.matched.map(index => allowed[index])
  certificate = Certificate<Item> {
    items: optimum.duals.map(((vertex, value)) => ItemValue<Item> { item: items[vertex], value }),
    odd_sets: optimum.odd_sets,
    pair_bonus: problem.pair_bonus,
  }

  proof answer_meets_conditions(items, allowed, goal, problem, found, pairs, certificate)
  proof weights_fit(items, allowed, pairs)

  // This is proved to pass. It stays as a second line of defense, since it's cheap.
  verify(allowed, goal, pairs, certificate) catch rejection {
    panic("the solver has a bug: {rejection}")
  }

  Solution {
    pairs,
    unpaired: unpaired_of(items, pairs),
    total_weight: pairs.sum(pair => pair.weight),
    certificate,
  }
}

// Succeeds only if `pairs` is a best pairing for the goal. It shares no code with the solver, and
// the pairs and the certificate may come from anyone.
pub fn verify<Item: Key + Copy>(
  allowed: [Pair<Item>],
  goal: Goal,
  pairs: [Pair<Item>],
  certificate: Certificate<Item>,
) fails Rejection uses nothing {
  claim if succeeds { is_best(allowed, goal, Terms<Item> {}, pairs) }
  claim succeeds == meets_conditions(allowed, goal, Terms<Item> {}, pairs, certificate)
  claim if fails rejection {
    checker.is_real_fault(allowed, goal, Terms<Item> {}, pairs, certificate, rejection)
  }

  claim never panics
  claim terminates

  checker.verify(allowed, goal, pairs, certificate) catch checker.TermsRejection(_) {
    panic("there are no terms to break")
  }
}

// Succeeds only if `pairs` pairs every required item, and no other pairing that does so is better.
pub fn verify_with<Item: Key + Copy>(
  allowed: [Pair<Item>],
  goal: Goal,
  terms: Terms<Item>,
  pairs: [Pair<Item>],
  certificate: Certificate<Item>,
) fails Rejection | TermsRejection uses nothing {
  claim if succeeds { is_best(allowed, goal, terms, pairs) }
  claim succeeds == meets_conditions(allowed, goal, terms, pairs, certificate)
  claim if fails failure {
    match failure {
      Rejection(rejection) =>
        checker.is_real_fault(allowed, goal, terms, pairs, certificate, rejection)
      TermsRejection(rejection) => checker.is_real_terms_fault(terms, pairs, rejection)
    }
  }

  claim never panics
  claim terminates

  checker.verify(allowed, goal, pairs, certificate, terms)
}

// Succeeds only if no pairing pairs every required item. The reason may come from anyone.
pub fn verify_reason<Item: Key + Copy>(
  allowed: [Pair<Item>],
  required: [Item],
  reason: Reason<Item>,
) fails ReasonRejection uses nothing {
  claim if succeeds { reasons.is_impossible(allowed, required) }
  claim succeeds == reasons.is_reason(allowed, required, reason)
  claim if fails rejection { reasons.is_real_fault(allowed, required, reason, rejection) }
  claim never panics
  claim terminates

  reasons.verify(allowed, required, reason)
}

// With this many items, `solve` accepts weights from minus this number up to it.
pub fn weight_limit(item_count: Size) -> Int {
  claim every weight: Int {
    (-result <= weight <= result) == input.is_safe(weight, item_count)
  }

  input.weight_limit(item_count)
}

fn unpaired_of<Item: Key + Copy>(items: [Item], pairs: [Pair<Item>]) -> List<Item> {
  claim result == items.filter(item => not is_paired(pairs, item))

  var paired = Set<Item>()
  for done, pair in pairs {
    invariant every item: Item { paired.has(item) == is_paired(pairs[..done], item) }

    paired.add(pair.first)
    paired.add(pair.second)
  }

  items.filter(item => not paired.has(item))
}
