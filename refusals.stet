// Which inputs are refused and what each refusal means, in the words that claims use. Nothing in
// this file is compiled.
part of input

// The items all differ, and the terms are about them. Each allowed pair has two of them and a
// weight within the limit.
pub spec fn is_acceptable<Item: Key>(
  items: [Item],
  allowed: [Pair<Item>],
  terms: Terms<Item>,
) -> Bool {
  are_distinct(items) and are_terms_for(items, terms) and every pair in allowed {
    joins_two_of(items, pair) and is_safe(pair.weight, items.size, has_any(terms))
  }
}

pub spec fn has_any<Item: Key>(terms: Terms<Item>) -> Bool {
  terms.required.size + terms.costs.size > 0
}

spec fn are_terms_for<Item: Key>(items: [Item], terms: Terms<Item>) -> Bool {
  (every item in terms.required { items.has(item) })
    and every index in 0..terms.costs.size { is_good_cost(items, terms.costs, index) }
}

pub spec fn is_good_cost<Item: Key>(items: [Item], costs: [Cost<Item>], index: Int) -> Bool {
  cost = costs.get(index) else return false
  items.has(cost.item)
    and not is_repeated_cost(costs, index)
    and is_safe(cost.amount, items.size, true)
}

// Whether a refusal names a real fault, and the first one. A repeated item comes before the terms,
// those before any weight, and a weight before any bad pair. Within each kind, the earliest in its
// list comes first.
pub spec fn is_first_fault<Item: Key>(
  items: [Item],
  allowed: [Pair<Item>],
  terms: Terms<Item>,
  refusal: Refusal,
) -> Bool {
  match refusal {
    :repeated_item(index) => is_first_repeat(items, index)
    :weight_out_of_range(index, limit) => are_distinct(items)
      and are_terms_for(items, terms)
      and is_first_unsafe(allowed, items.size, has_any(terms), index)
      and is_limit(limit, items.size, has_any(terms))
    :unknown_item(_) | :paired_with_itself(_) => are_distinct(items)
      and are_terms_for(items, terms)
      and (every pair in allowed { is_safe(pair.weight, items.size, has_any(terms)) })
      and is_first_bad_pair(items, allowed, refusal)
  }
}

// The same for the terms, where the required items come before the costs.
pub spec fn is_first_terms_fault<Item: Key>(
  items: [Item],
  terms: Terms<Item>,
  refusal: TermsRefusal,
) -> Bool {
  are_distinct(items)
    and if refusal is :unknown_required_item(index) {
      terms.required.find_where(item => not items.has(item)) == index
    } else {
      (every item in terms.required { items.has(item) })
        and is_first_bad_cost(items, terms.costs, refusal)
    }
}

spec fn is_first_bad_cost<Item: Key>(
  items: [Item],
  costs: [Cost<Item>],
  refusal: TermsRefusal,
) -> Bool {
  match refusal {
    :unknown_required_item(_) => false
    :cost_for_unknown_item(index) =>
      follows_good_costs(items, costs, index) and not items.has(costs[index].item)
    :repeated_cost(index) =>
      follows_good_costs(items, costs, index) and is_repeated_cost(costs, index)
    :cost_out_of_range(index, limit) => follows_good_costs(items, costs, index)
      and items.has(costs[index].item)
      and not is_repeated_cost(costs, index)
      and not is_safe(costs[index].amount, items.size, true)
      and is_limit(limit, items.size, true)
  }
}

spec fn follows_good_costs<Item: Key>(items: [Item], costs: [Cost<Item>], index: Size) -> Bool {
  index < costs.size and every i in 0..index { is_good_cost(items, costs, i) }
}

spec fn is_first_repeat<Item: Key>(items: [Item], index: Size) -> Bool {
  index < items.size and are_distinct(items[..index]) and items[..index].has(items[index])
}

spec fn is_first_unsafe<Item: Key>(
  allowed: [Pair<Item>],
  item_count: Int,
  has_terms: Bool,
  index: Size,
) -> Bool {
  index < allowed.size
    and not is_safe(allowed[index].weight, item_count, has_terms)
    and every i in 0..index { is_safe(allowed[i].weight, item_count, has_terms) }
}

spec fn is_limit(limit: Int, item_count: Int, has_terms: Bool) -> Bool {
  is_safe(limit, item_count, has_terms) and not is_safe(limit + 1, item_count, has_terms)
}

spec fn is_first_bad_pair<Item: Key>(
  items: [Item],
  allowed: [Pair<Item>],
  refusal: Refusal,
) -> Bool {
  match refusal {
    :repeated_item(_) | :weight_out_of_range(_, _) => false
    :unknown_item(index) => follows_good_pairs(items, allowed, index)
      and not (items.has(allowed[index].first) and items.has(allowed[index].second))
    :paired_with_itself(index) => follows_good_pairs(items, allowed, index)
      and items.has(allowed[index].first)
      and allowed[index].first == allowed[index].second
  }
}

spec fn follows_good_pairs<Item: Key>(items: [Item], allowed: [Pair<Item>], index: Size) -> Bool {
  index < allowed.size and every i in 0..index { joins_two_of(items, allowed[i]) }
}

pub spec fn are_distinct<Item: Key>(items: [Item]) -> Bool {
  every i, item in items {
    every j in 0..i { items[j] != item }
  }
}

spec fn joins_two_of<Item: Key>(items: [Item], pair: Pair<Item>) -> Bool {
  items.has(pair.first) and items.has(pair.second) and pair.first != pair.second
}

pub spec fn is_safe(number: Int, item_count: Int, has_terms: Bool) -> Bool {
  max(number, -number) * (item_count + 1) < if has_terms { 1 << 56 } else { 1 << 60 }
}
