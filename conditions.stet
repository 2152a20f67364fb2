// What README.md asks of a certificate, in the words that claims use. The checker is proved to
// accept exactly the certificates that meet these conditions. Nothing in this file is compiled.
import ./certificate { Certificate, ItemValue, OddSet }
import ./pairs { Cost, Goal, Pair, Terms, gain_of, has_no_repeated_cost, is_pairing, pairs_all }

pub spec fn meets_conditions<Item: Key>(
  allowed: [Pair<Item>],
  goal: Goal,
  terms: Terms<Item>,
  pairs: [Pair<Item>],
  certificate: Certificate<Item>,
) -> Bool {
  is_pairing(allowed, pairs)
    and pairs_all(pairs, terms.required)
    and has_no_repeated_cost(terms.costs)
    and lists_every_cost(certificate, terms.costs)
    and lists_no_item_twice(certificate.items)
    and has_odd_sets(certificate)
    and are_in_order(certificate.odd_sets)
    and is_right_bonus(allowed, goal, terms.costs, certificate)
    and has_no_negative_value(certificate, terms.required)
    and (every pair in allowed { has_enough_for(certificate, terms.costs, pair) })
    and reaches_bound(terms.costs, pairs, certificate)
}

pub spec fn lists_every_cost<Item: Key>(
  certificate: Certificate<Item>,
  costs: [Cost<Item>],
) -> Bool {
  every cost in costs {
    any entry in certificate.items { entry.item == cost.item }
  }
}

pub spec fn lists_no_item_twice<Item: Key>(items: [ItemValue<Item>]) -> Bool {
  every i, entry in items {
    every j in 0..i { items[j].item != entry.item }
  }
}

pub spec fn has_odd_sets<Item: Key>(certificate: Certificate<Item>) -> Bool {
  every set in certificate.odd_sets {
    set.start < set.end <= certificate.items.size and (set.end - set.start) % 2 == 1
  }
}

// The sets are sorted by their starts, and a later one is either after an earlier one or inside it.
pub spec fn are_in_order(sets: [OddSet]) -> Bool {
  every i, later in sets {
    every j in 0..i {
      sets[j].start <= later.start and (sets[j].end <= later.start or later.end <= sets[j].end)
    }
  }
}

pub spec fn is_right_bonus<Item: Key>(
  allowed: [Pair<Item>],
  goal: Goal,
  costs: [Cost<Item>],
  certificate: Certificate<Item>,
) -> Bool {
  match goal {
    :most_weight => certificate.pair_bonus == 0
    :most_pairs => every pair in allowed {
      max(gain_of(costs, pair), -gain_of(costs, pair)) * certificate.items.size
        < certificate.pair_bonus
    }
  }
}

// A required item is let off.
pub spec fn has_no_negative_value<Item: Key>(
  certificate: Certificate<Item>,
  required: [Item],
) -> Bool {
  (every entry in certificate.items { entry.value >= 0 or required.has(entry.item) })
    and every set in certificate.odd_sets { set.value >= 0 }
}

// Both items are listed. Their values, and those of the sets that hold both, add up to at least
// twice the pair's score.
pub spec fn has_enough_for<Item: Key>(
  certificate: Certificate<Item>,
  costs: [Cost<Item>],
  pair: Pair<Item>,
) -> Bool {
  items = certificate.items
  a = items.find_where(entry => entry.item == pair.first) else return false
  b = items.find_where(entry => entry.item == pair.second) else return false
  items[a].value + items[b].value + value_of_sets_with(certificate.odd_sets, a, b)
    >= 2 * (gain_of(costs, pair) + certificate.pair_bonus)
}

pub spec fn value_of_sets_with(sets: [OddSet], a: Int, b: Int) -> Int {
  sets.sum(set => if set.start <= a < set.end and set.start <= b < set.end { set.value } else { 0 })
}

// A set of 2k + 1 items counts k times.
pub spec fn reaches_bound<Item: Key>(
  costs: [Cost<Item>],
  pairs: [Pair<Item>],
  certificate: Certificate<Item>,
) -> Bool {
  2 * (pairs.sum(pair => gain_of(costs, pair)) + certificate.pair_bonus * pairs.size)
    >= certificate.items.sum(entry => entry.value)
      + certificate.odd_sets.sum(set => set.value * ((set.end - set.start) / 2))
}
