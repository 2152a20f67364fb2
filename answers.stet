// The steps of a solving call. It reads its input as a problem, draws a pairing, and then checks
// that pairing, or else the reason why there's none.
part of pairings

fn problem_without_terms<Item: Key + Copy>(
  items: [Item],
  allowed: [Pair<Item>],
  goal: Goal,
  earlier: [Pair<Item>],
) -> Problem fails Refusal {
  Problem.new(items, allowed, goal, Terms {}, earlier) catch TermsRefusal(_) {
    panic("there are no terms to refuse")
  }
}

// The pairing that scores the most. It leaves out a required item only if every pairing does.
fn draw<Item: Key + Copy>(
  items: [Item],
  allowed: [Pair<Item>],
  goal: Goal,
  terms: Terms<Item>,
  problem: Problem,
) -> NetSolution<Item> {
  spec reading = Reading<Item> { items, allowed, goal, terms, problem }
  proved require reading.is_right()
  claim reading.scores_most(result)

  optimum = search.find_optimum_from(problem.graph, problem.start)
  solution_of(items, allowed, goal, terms, problem, optimum)
}

// The same, but with ties settled by the problem's earlier pairs. Only this can panic on too many
// items, so the calls without earlier pairs don't use it.
fn redraw<Item: Key + Copy>(
  items: [Item],
  allowed: [Pair<Item>],
  goal: Goal,
  terms: Terms<Item>,
  problem: Problem,
  earlier: ProofOnly<List<Pair<Item>>>,
) -> NetSolution<Item> {
  spec reading = Reading<Item> { items, allowed, goal, terms, problem }
  proved require reading.is_right(), input.are_ends_of(items, earlier, problem.earlier)
  proved require earlier.size <= 1 << 48
  claim reading.scores_most(result)
  claim if could_be_given(allowed, goal, terms, result.pairs) {
    honors_earlier(allowed, goal, terms, earlier, result.pairs)
  }

  optimum = ties.find_optimum_keeping(problem.graph, problem.start, problem.earlier)
  spec found = optimum
  solution = solution_of(items, allowed, goal, terms, problem, optimum)
  proof {
    if could_be_given(allowed, goal, terms, solution.pairs) {
      answer_keeps_most(reading, earlier, found, solution.pairs)
      answer_repeats(allowed, goal, terms, earlier, solution.pairs)
    }
  }

  solution
}

// The answer when there are no terms, once it has passed the checker.
fn checked<Item: Key + Copy>(
  allowed: [Pair<Item>],
  goal: Goal,
  take solution: NetSolution<Item>,
) -> Solution<Item> {
  proved require meets_conditions(
    allowed,
    goal,
    Terms<Item> {},
    solution.pairs,
    solution.certificate,
  )
  proved require solution.total_cost == 0
  claim identical(with_no_cost(result), old solution)
  claim is_best(allowed, goal, Terms<Item> {}, result.pairs)

  NetSolution { pairs, unpaired, total_weight, total_cost: _, certificate } = take solution

  // This is proved to pass. It stays as a second line of defense, since it's cheap.
  verify(allowed, goal, pairs, certificate) catch rejection {
    panic("the solver has a bug: {rejection}")
  }

  Solution { pairs, unpaired, total_weight, certificate }
}

// The same under terms, where it may be a reason that's checked.
fn checked_with<Item: Key + Copy + Owned>(
  items: [Item],
  allowed: [Pair<Item>],
  goal: Goal,
  terms: Terms<Item>,
  problem: Problem,
  take solution: NetSolution<Item>,
) -> NetSolution<Item> fails Impossible<Item> {
  spec reading = Reading<Item> { items, allowed, goal, terms, problem }
  proved require reading.is_right(), reading.scores_most(solution)
  claim succeeds == is_solvable(items, allowed, terms)
  claim if fails failure { is_impossible_by(items, allowed, terms, failure.reason) }
  claim if succeeds {
    identical(result, old solution) and is_answer(items, allowed, goal, terms, result)
  }

  required = Set.of(terms.required)
  missed = solution.unpaired.count(item => required.has(item))
  proof missed_counts_required(items, terms.required, solution, missed)
  if missed > 0 {
    prove cannot_cover(problem.graph, problem.is_required)
    found = shortage.find_reason(problem.graph, problem.is_required, missed)
    reason = Reason<Item> {
      groups: found.groups.map(group => group.map(vertex => items[vertex])),
      shared_partners: found.shared_partners.map(vertex => items[vertex]),
    }

    proof reason_carries_over(reading, found, reason)
    verify_reason(allowed, terms.required, reason) catch rejection {
      panic("the solver has a bug: {rejection}")
    }

    fail Impossible { reason }
  }

  verify_with(allowed, goal, terms, solution.pairs, solution.certificate) catch rejection {
    panic("the solver has a bug: {rejection}")
  }

  solution
}

// Puts the solver's answer in the caller's items.
fn solution_of<Item: Key + Copy>(
  items: [Item],
  allowed: [Pair<Item>],
  goal: Goal,
  terms: Terms<Item>,
  problem: Problem,
  take optimum: Optimum,
) -> NetSolution<Item> {
  spec reading = Reading<Item> { items, allowed, goal, terms, problem }
  proved require reading.is_right(), search.is_optimum_of(problem.graph, optimum)
  claim reading.scores_most(result)
  claim are_pairs_of(allowed, old optimum, result.pairs)

  spec found = optimum
  pairs = optimum.matched.map(index => allowed[index])

  // The certificate's scores don't have the bonus for a required item, so it comes off the value.
  certificate = Certificate<Item> {
    items: optimum.duals.map(((vertex, dual)) => ItemValue<Item> {
      item: items[vertex],
      value: if problem.is_required[vertex] { dual - 2 * problem.bonuses.required } else { dual },
    }),
    odd_sets: optimum.odd_sets,
    pair_bonus: problem.bonuses.pair,
  }

  proof answer_is_pairing(reading, found, pairs)
  proof certificate_lists_items(reading, found, certificate)
  proof {
    if pairs_all(pairs, terms.required) {
      answer_meets_conditions(reading, found, pairs, certificate)
    } else {
      nothing_covers(reading, found, pairs)
    }
  }

  proof weights_fit(reading, pairs)
  proof costs_fit(reading, pairs)
  paired = items_in(pairs)
  NetSolution {
    pairs,
    unpaired: items.filter(item => not paired.has(item)),
    total_weight: pairs.sum(pair => pair.weight),
    total_cost: terms.costs.sum(cost => if paired.has(cost.item) { 0 } else { cost.amount }),
    certificate,
  }
}

fn items_in<Item: Key + Copy>(pairs: [Pair<Item>]) -> Set<Item> {
  claim every item: Item { result.has(item) == is_paired(pairs, item) }

  var paired = Set<Item>()
  for pair in pairs {
    paired.add(pair.first)
    paired.add(pair.second)
  }

  paired
}
