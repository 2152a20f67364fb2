// What each Rejection means, in the words that claims use. Nothing in this file is compiled.
part of checker

// Whether what a rejection says is true.
pub spec fn is_real_fault<Item: Key>(
  allowed: [Pair<Item>],
  goal: Goal,
  terms: Terms<Item>,
  pairs: [Pair<Item>],
  certificate: Certificate<Item>,
  rejection: Rejection,
) -> Bool {
  match rejection {
    :item_used_twice(index) => reuses_item(pairs, index)
    :pair_not_allowed(index) => is_not_allowed(allowed, pairs, index)
    :repeated_item(index) => is_repeat(certificate.items, index)
    :negative_item_value(index) => is_negative(certificate.items, terms.required, index)
    :bad_odd_set(index) =>
      is_malformed(certificate, index) or is_misplaced(certificate.odd_sets, index)
    :wrong_bonus => not is_right_bonus(allowed, goal, terms.costs, certificate)
    :item_has_no_value(index) => lacks_item(allowed, certificate, index)
    :pair_not_covered(index) => is_uncovered(allowed, terms.costs, certificate, index)
    :bound_not_reached => not reaches_bound(terms.costs, pairs, certificate)
  }
}

pub spec fn is_real_terms_fault<Item: Key>(
  terms: Terms<Item>,
  pairs: [Pair<Item>],
  certificate: Certificate<Item>,
  rejection: TermsRejection,
) -> Bool {
  match rejection {
    :required_item_left_out(index) => is_left_out(terms.required, pairs, index)
    :repeated_cost(index) => is_repeated_cost(terms.costs, index)
    :cost_for_unlisted_item(index) => is_first_unlisted(terms.costs, certificate, index)
  }
}

// Some cost's item isn't listed, and there's no fault that can be seen without the certificate.
pub spec fn should_name_unlisted_cost<Item: Key>(
  allowed: [Pair<Item>],
  terms: Terms<Item>,
  pairs: [Pair<Item>],
  certificate: Certificate<Item>,
) -> Bool {
  is_pairing(allowed, pairs)
    and pairs_all(pairs, terms.required)
    and has_no_repeated_cost(terms.costs)
    and not lists_every_cost(certificate, terms.costs)
}

spec fn is_first_unlisted<Item: Key>(
  costs: [Cost<Item>],
  certificate: Certificate<Item>,
  index: Size,
) -> Bool {
  index < costs.size
    and not lists(certificate.items, costs[index].item)
    and every i in 0..index { lists(certificate.items, costs[i].item) }
}

spec fn is_left_out<Item: Key>(required: [Item], pairs: [Pair<Item>], index: Size) -> Bool {
  index < required.size and not is_paired(pairs, required[index])
}

spec fn reuses_item<Item: Key>(pairs: [Pair<Item>], index: Size) -> Bool {
  pair = pairs.get(index) else return false
  pair.first == pair.second
    or is_paired(pairs[..index], pair.first)
    or is_paired(pairs[..index], pair.second)
}

spec fn is_not_allowed<Item: Key>(allowed: [Pair<Item>], pairs: [Pair<Item>], index: Size) -> Bool {
  index < pairs.size and every other in allowed { not is_same_pair(pairs[index], other) }
}

spec fn is_repeat<Item: Key>(items: [ItemValue<Item>], index: Size) -> Bool {
  index < items.size and lists(items[..index], items[index].item)
}

spec fn is_negative<Item: Key>(items: [ItemValue<Item>], required: [Item], index: Size) -> Bool {
  index < items.size and items[index].value < 0 and not required.has(items[index].item)
}

spec fn is_malformed<Item: Key>(certificate: Certificate<Item>, index: Size) -> Bool {
  set = certificate.odd_sets.get(index) else return false
  not set.start < set.end <= certificate.items.size
    or (set.end - set.start) % 2 == 0
    or set.value < 0
}

spec fn lacks_item<Item: Key>(
  allowed: [Pair<Item>],
  certificate: Certificate<Item>,
  index: Size,
) -> Bool {
  pair = allowed.get(index) else return false
  not lists(certificate.items, pair.first) or not lists(certificate.items, pair.second)
}

spec fn is_uncovered<Item: Key>(
  allowed: [Pair<Item>],
  costs: [Cost<Item>],
  certificate: Certificate<Item>,
  index: Size,
) -> Bool {
  index < allowed.size
    and not lacks_item(allowed, certificate, index)
    and not has_enough_for(certificate, costs, allowed[index])
}

spec fn lists<Item: Key>(items: [ItemValue<Item>], item: Item) -> Bool {
  any entry in items { entry.item == item }
}
