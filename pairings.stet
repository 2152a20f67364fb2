// Pairs up items for the greatest total weight or the most pairs. Any item may go with any other,
// so they needn't divide into two sides. Each answer has a certificate, with which `verify`
// confirms that it's the best without solving again.
//
// The four solving calls share their steps, which are in answers.stet, and what they promise, which
// is in promises.stet.

pub module

part promises, answers, proofs/keeping, proofs/solving

import ./certificate as layout
import ./checker
import ./conditions {
  has_enough_for, has_no_negative_value, is_right_bonus, lists_no_item_twice, meets_conditions,
  reaches_bound, value_of_sets_with,
}
import ./input
import ./pairs as words {
  are_ordered_by, are_same_pairs, cost_paid, could_be_given, count_kept, gain_of,
  has_no_repeated_cost, is_among, is_best, is_paired, is_pairing, is_worth_choosing, keeps_most,
  pairs_all, uses_no_item_twice, weight_of,
}
import ./problem as problems { Problem, Scoring, bonus_of, score_of, scoring_of }
import ./proofs/duality { value_around }
import ./reasons
import ./solver/graph { Edge }
import ./solver/proofs/covering { Scale, cannot_cover, touches }
import ./solver/search { Optimum }
import ./solver/shortage
import ./solver/start as starts { is_start_for }
import ./solver/ties { Earlier }

pub type Pair<Item> = words.Pair<Item>
pub type Goal = words.Goal
pub type Terms<Item> = words.Terms<Item>
pub type Cost<Item> = words.Cost<Item>
pub type Certificate<Item> = layout.Certificate<Item>
pub type ItemValue<Item> = layout.ItemValue<Item>
pub type OddSet = layout.OddSet
pub type Refusal = input.Refusal
pub type TermsRefusal = input.TermsRefusal
pub type Rejection = checker.Rejection
pub type TermsRejection = checker.TermsRejection
pub type Reason<Item> = reasons.Reason<Item>
pub type ReasonRejection = reasons.ReasonRejection

pub data Solution<Item> {
  // Copies of the chosen pairs, ordered by where their earlier item is among the items.
  pairs: List<Pair<Item>>,
  // The items that are in no pair, in the order they were given.
  unpaired: List<Item>,
  total_weight: Int,
  certificate: Certificate<Item>,
}

// A Solution, and the total of its unpaired items' costs. Its net is its weight minus that.
pub data NetSolution<Item> {
  pairs: List<Pair<Item>>,
  unpaired: List<Item>,
  total_weight: Int,
  total_cost: Int,
  certificate: Certificate<Item>,
}

// No pairing pairs every required item. `verify_reason` accepts the reason.
pub data Impossible<Item> { reason: Reason<Item> }

Impossible<Item: Shown> is Shown {
  fn text(self) -> Text {
    "the required items can't all be paired, since each of the groups {@reason.groups} "
      + "needs one of the shared partners {@reason.shared_partners}"
  }
}

// Returns a best pairing, in at worst cubic time. If two items are allowed more than once, the
// heaviest of those pairs counts. The choice among equally good pairings is repeatable. It depends
// on the order of `items`, but not on the order of `allowed`.
pub fn solve<Item: Key + Copy>(
  items: [Item],
  allowed: [Pair<Item>],
  goal: Goal = :most_weight,
) -> Solution<Item> fails Refusal uses nothing {
  spec terms = Terms<Item> {}
  claim succeeds == input.is_acceptable(items, allowed, terms)
  claim if fails refusal { input.is_first_fault(items, allowed, terms, refusal) }
  claim if succeeds { is_answer(items, allowed, goal, terms, with_no_cost(result)) }
  claim never panics
  claim terminates

  // This follows from `is_answer`, which has all that the checker asks for.
  claim if succeeds {
    verify(allowed, goal, result.pairs, result.certificate) succeeds
  }

  // In all four calls, the check protects the types of item that the proofs aren't checked for.
  claim if succeeds { verify returned _ }

  problem = problem_without_terms(items, allowed, goal, [])
  checked(allowed, goal, draw(items, allowed, goal, Terms {}, problem))
}

// Like `solve`, but the terms say who may be left out. If the input is good and no pairing pairs
// every required item, it fails with `Impossible`. The order within the terms makes no difference.
pub fn solve_with<Item: Key + Copy + Owned>(
  items: [Item],
  allowed: [Pair<Item>],
  goal: Goal,
  terms: Terms<Item>,
) -> NetSolution<Item> fails Refusal | TermsRefusal | Impossible<Item> uses nothing {
  claim succeeds == is_solvable(items, allowed, terms)
  claim if fails Refusal(refusal) { input.is_first_fault(items, allowed, terms, refusal) }
  claim if fails TermsRefusal(refusal) { input.is_first_terms_fault(items, terms, refusal) }
  claim if fails Impossible(it) { is_impossible_by(items, allowed, terms, it.reason) }
  claim if succeeds { is_answer(items, allowed, goal, terms, result) }
  claim never panics
  claim terminates
  claim if succeeds { verify_with returned _ }
  claim if fails Impossible(_) { verify_reason returned _ }

  problem = Problem.new(items, allowed, goal, terms, [])
  checked_with(items, allowed, goal, terms, problem, draw(items, allowed, goal, terms, problem))
}

// Like `solve`, but of the best pairings, it returns one that keeps the most earlier pairs. Only
// their items matter, and not their weights or their order. Any that aren't allowed are ignored.
pub fn solve_keeping<Item: Key + Copy>(
  items: [Item],
  allowed: [Pair<Item>],
  goal: Goal,
  earlier: [Pair<Item>],
) -> Solution<Item> fails Refusal uses nothing {
  spec terms = Terms<Item> {}
  claim succeeds == input.is_acceptable(items, allowed, terms)
  claim if fails refusal { input.is_first_fault(items, allowed, terms, refusal) }
  claim if succeeds { is_answer(items, allowed, goal, terms, with_no_cost(result)) }
  claim if succeeds { honors_earlier(allowed, goal, terms, earlier, result.pairs) }
  claim never panics except [ties.too_many_items]
  claim terminates
  claim if succeeds { verify returned _ }

  problem = problem_without_terms(items, allowed, goal, earlier)
  checked(allowed, goal, redraw(items, allowed, goal, Terms {}, problem, proof_only(earlier)))
}

// The same for `solve_with`.
pub fn solve_keeping_with<Item: Key + Copy + Owned>(
  items: [Item],
  allowed: [Pair<Item>],
  goal: Goal,
  terms: Terms<Item>,
  earlier: [Pair<Item>],
) -> NetSolution<Item> fails Refusal | TermsRefusal | Impossible<Item> uses nothing {
  claim succeeds == is_solvable(items, allowed, terms)
  claim if fails Refusal(refusal) { input.is_first_fault(items, allowed, terms, refusal) }
  claim if fails TermsRefusal(refusal) { input.is_first_terms_fault(items, terms, refusal) }
  claim if fails Impossible(it) { is_impossible_by(items, allowed, terms, it.reason) }
  claim if succeeds { is_answer(items, allowed, goal, terms, result) }
  claim if succeeds { honors_earlier(allowed, goal, terms, earlier, result.pairs) }
  claim never panics except [ties.too_many_items]
  claim terminates
  claim if succeeds { verify_with returned _ }
  claim if fails Impossible(_) { verify_reason returned _ }

  problem = Problem.new(items, allowed, goal, terms, earlier)
  solution = redraw(items, allowed, goal, terms, problem, proof_only(earlier))
  checked_with(items, allowed, goal, terms, problem, solution)
}

// Succeeds only if `pairs` is a best pairing for the goal. It shares no code with the search
// that makes a certificate, and the pairs and the certificate may come from anyone.
pub fn verify<Item: Key + Copy>(
  allowed: [Pair<Item>],
  goal: Goal,
  pairs: [Pair<Item>],
  certificate: Certificate<Item>,
) fails Rejection uses nothing {
  claim if succeeds { is_best(allowed, goal, Terms<Item> {}, pairs) }
  claim succeeds == meets_conditions(allowed, goal, Terms<Item> {}, pairs, certificate)
  claim if fails rejection {
    checker.is_real_fault(allowed, goal, Terms<Item> {}, pairs, certificate, rejection)
  }

  claim never panics
  claim terminates

  checker.verify(allowed, goal, pairs, certificate) catch checker.TermsRejection(_) {
    panic("there are no terms to break")
  }
}

// Succeeds only if `pairs` pairs every required item, and no other pairing that does so is better.
// It rejects a cost for an item that the certificate doesn't list, since that may be misspelled.
pub fn verify_with<Item: Key + Copy>(
  allowed: [Pair<Item>],
  goal: Goal,
  terms: Terms<Item>,
  pairs: [Pair<Item>],
  certificate: Certificate<Item>,
) fails Rejection | TermsRejection uses nothing {
  claim if succeeds { is_best(allowed, goal, terms, pairs) }
  claim succeeds == meets_conditions(allowed, goal, terms, pairs, certificate)
  claim if fails failure {
    match failure {
      Rejection(rejection) =>
        checker.is_real_fault(allowed, goal, terms, pairs, certificate, rejection)
      TermsRejection(rejection) => checker.is_real_terms_fault(terms, pairs, certificate, rejection)
    }
  }

  claim (fails :cost_for_unlisted_item(_))
    == checker.should_name_unlisted_cost(allowed, terms, pairs, certificate)

  claim never panics
  claim terminates

  checker.verify(allowed, goal, pairs, certificate, terms)
}

// Succeeds only if no pairing pairs every required item. The reason may come from anyone.
pub fn verify_reason<Item: Key + Copy>(
  allowed: [Pair<Item>],
  required: [Item],
  reason: Reason<Item>,
) fails ReasonRejection uses nothing {
  claim if succeeds { reasons.is_impossible(allowed, required) }
  claim succeeds == reasons.is_reason(allowed, required, reason)
  claim if fails rejection { reasons.is_real_fault(allowed, required, reason, rejection) }
  claim never panics
  claim terminates

  reasons.verify(allowed, required, reason)
}

// With this many items, `solve` accepts weights from minus this number up to it.
pub fn weight_limit(item_count: Size) -> Int {
  claim every weight: Int {
    (-result <= weight <= result) == input.is_safe(weight, item_count, false)
  }

  input.weight_limit(item_count)
}

// The same for both weights and costs, when `solve_with` is given any required items or costs.
pub fn limit_with_terms(item_count: Size) -> Int {
  claim every number: Int {
    (-result <= number <= result) == input.is_safe(number, item_count, true)
  }

  input.limit_with_terms(item_count)
}
