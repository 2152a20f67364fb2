// Pairs up items for the greatest total weight or the most pairs. Any item may go with any other,
// so they needn't divide into two sides. Each answer has a certificate, with which `verify`
// confirms that it's the best without solving again.

pub module

part proofs/keeping, proofs/solving

import ./certificate as layout
import ./checker
import ./conditions {
  has_enough_for, has_no_negative_value, is_right_bonus, lists_no_item_twice, meets_conditions,
  reaches_bound, value_of_sets_with,
}
import ./input
import ./problem as problems { Problem, Scoring, bonus_of, score_of, scoring_of }
import ./pairs as words {
  are_ordered_by, are_same_pairs, cost_paid, could_be_given, count_kept, gain_of,
  has_no_repeated_cost, is_among, is_best, is_paired, is_pairing, is_worth_choosing, keeps_most,
  pairs_all, uses_no_item_twice, weight_of,
}
import ./proofs/duality { value_around }
import ./reasons
import ./solver/graph { Edge }
import ./solver/proofs/covering { Scale, cannot_cover, touches }
import ./solver/search { Optimum }
import ./solver/shortage
import ./solver/ties { Earlier }

pub type Pair<Item> = words.Pair<Item>
pub type Goal = words.Goal
pub type Terms<Item> = words.Terms<Item>
pub type Cost<Item> = words.Cost<Item>
pub type Certificate<Item> = layout.Certificate<Item>
pub type ItemValue<Item> = layout.ItemValue<Item>
pub type OddSet = layout.OddSet
pub type Refusal = input.Refusal
pub type TermsRefusal = input.TermsRefusal
pub type Rejection = checker.Rejection
pub type TermsRejection = checker.TermsRejection
pub type Reason<Item> = reasons.Reason<Item>
pub type ReasonRejection = reasons.ReasonRejection

pub data Solution<Item> {
  // Copies of the chosen pairs, ordered by where their earlier item is among the items.
  pairs: List<Pair<Item>>,
  // The items that are in no pair, in the order they were given.
  unpaired: List<Item>,
  total_weight: Int,
  certificate: Certificate<Item>,
}

// A Solution, and the total of its unpaired items' costs. Its net is its weight minus that.
pub data NetSolution<Item> {
  pairs: List<Pair<Item>>,
  unpaired: List<Item>,
  total_weight: Int,
  total_cost: Int,
  certificate: Certificate<Item>,
}

// No pairing pairs every required item. `verify_reason` accepts the reason.
pub data Impossible<Item> { reason: Reason<Item> }

Impossible<Item: Shown> is Shown {
  fn text(self) -> Text {
    "the required items can't all be paired, since each of the groups {@reason.groups} "
      + "needs one of the shared partners {@reason.shared_partners}"
  }
}

// Returns a best pairing, in at worst cubic time. If two items are allowed more than once, the
// heaviest of those pairs counts. The choice among equally good pairings is repeatable. It depends
// on the order of `items`, but not on the order of `allowed`.
pub fn solve<Item: Key + Copy>(
  items: [Item],
  allowed: [Pair<Item>],
  goal: Goal = :most_weight,
) -> Solution<Item> fails Refusal uses nothing {
  claim succeeds == input.is_acceptable(items, allowed, Terms<Item> {})
  claim if fails refusal {
    input.is_first_fault(items, allowed, Terms<Item> {}, refusal)
  }

  claim never panics
  claim terminates

  claim if succeeds { is_best(allowed, goal, Terms<Item> {}, result.pairs) }
  claim if succeeds {
    meets_conditions(allowed, goal, Terms<Item> {}, result.pairs, result.certificate)
  }

  claim if succeeds {
    verify(allowed, goal, result.pairs, result.certificate) succeeds
  }

  claim if succeeds {
    every pair in result.pairs {
      allowed.has(pair) and (goal == :most_pairs or pair.weight > 0)
    }
  }

  claim if succeeds { result.total_weight == weight_of(result.pairs) }
  claim if succeeds {
    result.unpaired == items.filter(item => not is_paired(result.pairs, item))
  }

  claim if succeeds { are_ordered_by(items, result.pairs) }
  claim if succeeds {
    every item: Item {
      items.has(item) == any entry in result.certificate.items { entry.item == item }
    }
  }

  // This call protects the types of item that the proofs aren't checked for.
  claim if succeeds { verify returned _ }

  problem = Problem.new(items, allowed, goal, Terms<Item> {}, []) catch input.TermsRefusal(_) {
    panic("there are no terms to refuse")
  }

  checked(items, allowed, goal, problem, search.find_optimum_from(problem.graph, problem.start))
}

// Like `solve`, but the terms say who may be left out. If the input is good and no pairing pairs
// every required item, it fails with `Impossible`. The order within the terms makes no difference.
pub fn solve_with<Item: Key + Copy + Owned>(
  items: [Item],
  allowed: [Pair<Item>],
  goal: Goal,
  terms: Terms<Item>,
) -> NetSolution<Item> fails Refusal | TermsRefusal | Impossible<Item> uses nothing {
  claim succeeds
    == (input.is_acceptable(items, allowed, terms)
      and not reasons.is_impossible(allowed, terms.required))
  claim if fails failure {
    match failure {
      input.Refusal(refusal) => input.is_first_fault(items, allowed, terms, refusal)
      input.TermsRefusal(refusal) => input.is_first_terms_fault(items, terms, refusal)
      Impossible(it) => input.is_acceptable(items, allowed, terms)
        and reasons.is_impossible(allowed, terms.required)
        and reasons.is_reason(allowed, terms.required, it.reason)
    }
  }

  claim never panics
  claim terminates

  claim if succeeds { is_best(allowed, goal, terms, result.pairs) }
  claim if succeeds {
    meets_conditions(allowed, goal, terms, result.pairs, result.certificate)
  }

  claim if succeeds { is_faithful(items, allowed, goal, terms, result) }

  // These calls protect the types of item that the proofs aren't checked for.
  claim if succeeds { verify_with returned _ }
  claim if fails Impossible(_) { verify_reason returned _ }

  problem = Problem.new(items, allowed, goal, terms, [])
  checked_with(
    items,
    allowed,
    goal,
    terms,
    problem,
    search.find_optimum_from(problem.graph, problem.start),
  )
}

// Like `solve`, but of the best pairings, it returns one that keeps the most earlier pairs. Only
// their items matter, and not their weights or their order. Any that aren't allowed are ignored.
pub fn solve_keeping<Item: Key + Copy>(
  items: [Item],
  allowed: [Pair<Item>],
  goal: Goal,
  earlier: [Pair<Item>],
) -> Solution<Item> fails Refusal uses nothing {
  claim succeeds == input.is_acceptable(items, allowed, Terms<Item> {})
  claim if fails refusal {
    input.is_first_fault(items, allowed, Terms<Item> {}, refusal)
  }

  claim never panics except [ties.too_many_items]
  claim terminates

  claim if succeeds {
    is_answer(items, allowed, goal, Terms<Item> {}, with_no_cost(result))
  }

  claim if succeeds {
    keeps_most(allowed, goal, Terms<Item> {}, earlier, result.pairs)
  }

  claim if succeeds and could_be_given(allowed, goal, Terms<Item> {}, earlier) {
    are_same_pairs(earlier, result.pairs)
  }

  claim if succeeds { verify returned _ }

  terms = Terms<Item> {}
  problem = Problem.new(items, allowed, goal, terms, earlier) catch input.TermsRefusal(_) {
    panic("there are no terms to refuse")
  }

  optimum = ties.find_optimum_keeping(problem.graph, problem.start, problem.earlier)
  spec found = optimum
  solution = checked(items, allowed, goal, problem, optimum)
  spec reading = Reading<Item> { items, allowed, goal, terms, problem }
  proof answer_keeps_most(reading, earlier, found, solution.pairs)
  proof answer_repeats(allowed, goal, terms, earlier, solution.pairs)
  solution
}

// The same for `solve_with`.
pub fn solve_keeping_with<Item: Key + Copy + Owned>(
  items: [Item],
  allowed: [Pair<Item>],
  goal: Goal,
  terms: Terms<Item>,
  earlier: [Pair<Item>],
) -> NetSolution<Item> fails Refusal | TermsRefusal | Impossible<Item> uses nothing {
  claim succeeds
    == (input.is_acceptable(items, allowed, terms)
      and not reasons.is_impossible(allowed, terms.required))
  claim if fails failure {
    match failure {
      input.Refusal(refusal) => input.is_first_fault(items, allowed, terms, refusal)
      input.TermsRefusal(refusal) => input.is_first_terms_fault(items, terms, refusal)
      Impossible(it) => input.is_acceptable(items, allowed, terms)
        and reasons.is_impossible(allowed, terms.required)
        and reasons.is_reason(allowed, terms.required, it.reason)
    }
  }

  claim never panics except [ties.too_many_items]
  claim terminates

  claim if succeeds { is_answer(items, allowed, goal, terms, result) }
  claim if succeeds { keeps_most(allowed, goal, terms, earlier, result.pairs) }
  claim if succeeds and could_be_given(allowed, goal, terms, earlier) {
    are_same_pairs(earlier, result.pairs)
  }

  claim if succeeds { verify_with returned _ }
  claim if fails Impossible(_) { verify_reason returned _ }

  problem = Problem.new(items, allowed, goal, terms, earlier)
  optimum = ties.find_optimum_keeping(problem.graph, problem.start, problem.earlier)
  spec found = optimum
  solution = checked_with(items, allowed, goal, terms, problem, optimum)
  spec reading = Reading<Item> { items, allowed, goal, terms, problem }
  proof answer_keeps_most(reading, earlier, found, solution.pairs)
  proof answer_repeats(allowed, goal, terms, earlier, solution.pairs)
  solution
}

// All that `solve_with` claims of an answer.
pub spec fn is_answer<Item: Key>(
  items: [Item],
  allowed: [Pair<Item>],
  goal: Goal,
  terms: Terms<Item>,
  solution: NetSolution<Item>,
) -> Bool {
  is_best(allowed, goal, terms, solution.pairs)
    and meets_conditions(allowed, goal, terms, solution.pairs, solution.certificate)
    and is_faithful(items, allowed, goal, terms, solution)
}

pub spec fn with_no_cost<Item: Key>(solution: Solution<Item>) -> NetSolution<Item> {
  Solution { pairs, unpaired, total_weight, certificate } = solution
  NetSolution { pairs, unpaired, total_weight, total_cost: 0, certificate }
}

// What an answer promises, besides being the best.
pub spec fn is_faithful<Item: Key>(
  items: [Item],
  allowed: [Pair<Item>],
  goal: Goal,
  terms: Terms<Item>,
  solution: NetSolution<Item>,
) -> Bool {
  pairs = solution.pairs
  (every pair in pairs { allowed.has(pair) and is_worth_choosing(goal, terms, pair) })
    and are_ordered_by(items, pairs)
    and solution.unpaired == items.filter(item => not is_paired(pairs, item))
    and solution.total_weight == weight_of(pairs)
    and solution.total_cost == cost_paid(terms.costs, pairs)
    and every item: Item {
      items.has(item) == any entry in solution.certificate.items { entry.item == item }
    }
}

// Succeeds only if `pairs` is a best pairing for the goal. It shares no code with the search
// that makes a certificate, and the pairs and the certificate may come from anyone.
pub fn verify<Item: Key + Copy>(
  allowed: [Pair<Item>],
  goal: Goal,
  pairs: [Pair<Item>],
  certificate: Certificate<Item>,
) fails Rejection uses nothing {
  claim if succeeds { is_best(allowed, goal, Terms<Item> {}, pairs) }
  claim succeeds == meets_conditions(allowed, goal, Terms<Item> {}, pairs, certificate)
  claim if fails rejection {
    checker.is_real_fault(allowed, goal, Terms<Item> {}, pairs, certificate, rejection)
  }

  claim never panics
  claim terminates

  checker.verify(allowed, goal, pairs, certificate) catch checker.TermsRejection(_) {
    panic("there are no terms to break")
  }
}

// Succeeds only if `pairs` pairs every required item, and no other pairing that does so is better.
// It rejects a cost for an item that the certificate doesn't list, since that may be misspelled.
pub fn verify_with<Item: Key + Copy>(
  allowed: [Pair<Item>],
  goal: Goal,
  terms: Terms<Item>,
  pairs: [Pair<Item>],
  certificate: Certificate<Item>,
) fails Rejection | TermsRejection uses nothing {
  claim if succeeds { is_best(allowed, goal, terms, pairs) }
  claim succeeds == meets_conditions(allowed, goal, terms, pairs, certificate)
  claim if fails failure {
    match failure {
      Rejection(rejection) =>
        checker.is_real_fault(allowed, goal, terms, pairs, certificate, rejection)
      TermsRejection(rejection) => checker.is_real_terms_fault(terms, pairs, certificate, rejection)
    }
  }

  claim (fails :cost_for_unlisted_item(_))
    == checker.should_name_unlisted_cost(allowed, terms, pairs, certificate)

  claim never panics
  claim terminates

  checker.verify(allowed, goal, pairs, certificate, terms)
}

// Succeeds only if no pairing pairs every required item. The reason may come from anyone.
pub fn verify_reason<Item: Key + Copy>(
  allowed: [Pair<Item>],
  required: [Item],
  reason: Reason<Item>,
) fails ReasonRejection uses nothing {
  claim if succeeds { reasons.is_impossible(allowed, required) }
  claim succeeds == reasons.is_reason(allowed, required, reason)
  claim if fails rejection { reasons.is_real_fault(allowed, required, reason, rejection) }
  claim never panics
  claim terminates

  reasons.verify(allowed, required, reason)
}

// With this many items, `solve` accepts weights from minus this number up to it.
pub fn weight_limit(item_count: Size) -> Int {
  claim every weight: Int {
    (-result <= weight <= result) == input.is_safe(weight, item_count, false)
  }

  input.weight_limit(item_count)
}

// The same for both weights and costs, when `solve_with` is given any required items or costs.
pub fn limit_with_terms(item_count: Size) -> Int {
  claim every number: Int {
    (-result <= number <= result) == input.is_safe(number, item_count, true)
  }

  input.limit_with_terms(item_count)
}

// The answer when there are no terms, once it has passed the checker.
fn checked<Item: Key + Copy>(
  items: [Item],
  allowed: [Pair<Item>],
  goal: Goal,
  problem: Problem,
  take optimum: Optimum,
) -> Solution<Item> {
  spec reading = Reading<Item> { items, allowed, goal, terms: Terms {}, problem }
  proved require reading.is_right(), search.is_optimum_of(problem.graph, optimum)
  claim is_answer(items, allowed, goal, Terms<Item> {}, with_no_cost(result))
  claim are_pairs_of(allowed, old optimum, result.pairs)

  NetSolution { pairs, unpaired, total_weight, total_cost: _, certificate } =
    solution_of(items, allowed, goal, Terms<Item> {}, problem, optimum)

  // This is proved to pass. It stays as a second line of defense, since it's cheap.
  verify(allowed, goal, pairs, certificate) catch rejection {
    panic("the solver has a bug: {rejection}")
  }

  Solution { pairs, unpaired, total_weight, certificate }
}

// The same under terms, where it may be a reason that's checked.
fn checked_with<Item: Key + Copy + Owned>(
  items: [Item],
  allowed: [Pair<Item>],
  goal: Goal,
  terms: Terms<Item>,
  problem: Problem,
  take optimum: Optimum,
) -> NetSolution<Item> fails Impossible<Item> {
  spec reading = Reading<Item> { items, allowed, goal, terms, problem }
  proved require reading.is_right(), search.is_optimum_of(problem.graph, optimum)
  claim if fails failure {
    reasons.is_impossible(allowed, terms.required)
      and reasons.is_reason(allowed, terms.required, failure.reason)
  }

  claim if succeeds { not reasons.is_impossible(allowed, terms.required) }
  claim if succeeds {
    is_answer(items, allowed, goal, terms, result)
      and are_pairs_of(allowed, old optimum, result.pairs)
  }

  solution = solution_of(items, allowed, goal, terms, problem, optimum)
  required = Set.of(terms.required)
  missed = solution.unpaired.count(item => required.has(item))
  proof missed_counts_required(items, terms.required, solution, missed)
  if missed > 0 {
    prove cannot_cover(problem.graph, problem.is_required)
    found = shortage.find_reason(problem.graph, problem.is_required, missed)
    reason = Reason<Item> {
      groups: found.groups.map(group => group.map(vertex => items[vertex])),
      shared_partners: found.shared_partners.map(vertex => items[vertex]),
    }

    proof reason_carries_over(reading, found, reason)
    verify_reason(allowed, terms.required, reason) catch rejection {
      panic("the solver has a bug: {rejection}")
    }

    fail Impossible { reason }
  }

  verify_with(allowed, goal, terms, solution.pairs, solution.certificate) catch rejection {
    panic("the solver has a bug: {rejection}")
  }

  solution
}

// The pairing that scores the most. It leaves out a required item only if every pairing does.
fn solution_of<Item: Key + Copy>(
  items: [Item],
  allowed: [Pair<Item>],
  goal: Goal,
  terms: Terms<Item>,
  problem: Problem,
  take optimum: Optimum,
) -> NetSolution<Item> {
  spec reading = Reading<Item> { items, allowed, goal, terms, problem }
  proved require reading.is_right(), search.is_optimum_of(problem.graph, optimum)
  claim is_faithful(items, allowed, goal, terms, result)
  claim are_pairs_of(allowed, old optimum, result.pairs)
  claim if pairs_all(result.pairs, terms.required) {
    meets_conditions(allowed, goal, terms, result.pairs, result.certificate)
  } else {
    cannot_cover(problem.graph, problem.is_required)
  }

  spec found = optimum
  pairs = optimum.matched.map(index => allowed[index])

  // The certificate's scores don't have the bonus for a required item, so it comes off the value.
  certificate = Certificate<Item> {
    items: optimum.duals.map(((vertex, dual)) => ItemValue<Item> {
      item: items[vertex],
      value: if problem.is_required[vertex] { dual - 2 * problem.bonuses.required } else { dual },
    }),
    odd_sets: optimum.odd_sets,
    pair_bonus: problem.bonuses.pair,
  }

  proof answer_is_pairing(reading, found, pairs)
  proof {
    if pairs_all(pairs, terms.required) {
      answer_meets_conditions(reading, found, pairs, certificate)
    } else {
      nothing_covers(reading, found, pairs)
    }
  }

  proof weights_fit(reading, pairs)
  proof costs_fit(reading, pairs)
  paired = items_in(pairs)
  NetSolution {
    pairs,
    unpaired: items.filter(item => not paired.has(item)),
    total_weight: pairs.sum(pair => pair.weight),
    total_cost: terms.costs.sum(cost => if paired.has(cost.item) { 0 } else { cost.amount }),
    certificate,
  }
}

fn items_in<Item: Key + Copy>(pairs: [Pair<Item>]) -> Set<Item> {
  claim every item: Item { result.has(item) == is_paired(pairs, item) }

  var paired = Set<Item>()
  for pair in pairs {
    paired.add(pair.first)
    paired.add(pair.second)
  }

  paired
}
