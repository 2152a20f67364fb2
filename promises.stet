// What the four solving calls promise, in the words that claims use. The two without terms promise
// the same as the others would with empty ones. Nothing in this file is compiled.
part of pairings

// Whether a call should give an answer. If not, it fails, and refusals.stet or `is_impossible_by`
// says with what.
pub spec fn is_solvable<Item: Key>(
  items: [Item],
  allowed: [Pair<Item>],
  terms: Terms<Item>,
) -> Bool {
  input.is_acceptable(items, allowed, terms) and not reasons.is_impossible(allowed, terms.required)
}

// Whether a call should fail with `Impossible`, and may give this reason.
pub spec fn is_impossible_by<Item: Key>(
  items: [Item],
  allowed: [Pair<Item>],
  terms: Terms<Item>,
  reason: Reason<Item>,
) -> Bool {
  input.is_acceptable(items, allowed, terms)
    and reasons.is_impossible(allowed, terms.required)
    and reasons.is_reason(allowed, terms.required, reason)
}

// All that every answer promises.
pub spec fn is_answer<Item: Key>(
  items: [Item],
  allowed: [Pair<Item>],
  goal: Goal,
  terms: Terms<Item>,
  solution: NetSolution<Item>,
) -> Bool {
  is_best(allowed, goal, terms, solution.pairs)
    and meets_conditions(allowed, goal, terms, solution.pairs, solution.certificate)
    and is_faithful(items, allowed, goal, terms, solution)
}

// What an answer promises, besides being the best.
pub spec fn is_faithful<Item: Key>(
  items: [Item],
  allowed: [Pair<Item>],
  goal: Goal,
  terms: Terms<Item>,
  solution: NetSolution<Item>,
) -> Bool {
  pairs = solution.pairs
  (every pair in pairs { allowed.has(pair) and is_worth_choosing(goal, terms, pair) })
    and are_ordered_by(items, pairs)
    and solution.unpaired == items.filter(item => not is_paired(pairs, item))
    and solution.total_weight == weight_of(pairs)
    and solution.total_cost == cost_paid(terms.costs, pairs)
    and every item: Item {
      items.has(item) == any entry in solution.certificate.items { entry.item == item }
    }
}

// What an answer also promises if there are earlier pairs.
pub spec fn honors_earlier<Item: Key>(
  allowed: [Pair<Item>],
  goal: Goal,
  terms: Terms<Item>,
  earlier: [Pair<Item>],
  pairs: [Pair<Item>],
) -> Bool {
  keeps_most(allowed, goal, terms, earlier, pairs)
    and if could_be_given(allowed, goal, terms, earlier) { are_same_pairs(earlier, pairs) }
}

pub spec fn with_no_cost<Item: Key>(solution: Solution<Item>) -> NetSolution<Item> {
  Solution { pairs, unpaired, total_weight, certificate } = solution
  NetSolution { pairs, unpaired, total_weight, total_cost: 0, certificate }
}
