// The words that the solver and the checker share, and what it means for a pairing to be the best.

// Two items that may go together. Which one comes first makes no difference.
pub data Pair<Item> { first: Item, second: Item, weight: Int }

// With `most_pairs`, the net only decides among the pairings that have as many pairs as possible.
pub type Goal = most_weight | most_pairs

// Who may be left out. A pairing counts only if it pairs every required item, and its net is its
// weight minus the costs of the items that it leaves unpaired.
pub data Terms<Item> { required: List<Item> = [], costs: List<Cost<Item>> = [] }

// What's paid if an item is left unpaired. It may be negative.
pub data Cost<Item> { item: Item, amount: Int }

// Whether `pairs` is a pairing that counts, and no other that counts is better.
pub spec fn is_best<Item: Key>(
  allowed: [Pair<Item>],
  goal: Goal,
  terms: Terms<Item>,
  pairs: [Pair<Item>],
) -> Bool {
  is_pairing(allowed, pairs)
    and pairs_all(pairs, terms.required)
    and every rival: List<Pair<Item>> {
      if is_pairing(allowed, rival) and pairs_all(rival, terms.required) {
        not is_better(goal, terms.costs, rival, pairs)
      }
    }
}

// Whether the solver might give this pairing, depending on how it settles ties.
pub spec fn could_be_given<Item: Key>(
  allowed: [Pair<Item>],
  goal: Goal,
  terms: Terms<Item>,
  pairs: [Pair<Item>],
) -> Bool {
  is_best(allowed, goal, terms, pairs)
    and every pair in pairs { is_worth_choosing(goal, terms, pair) }
}

pub spec fn is_worth_choosing<Item: Key>(goal: Goal, terms: Terms<Item>, pair: Pair<Item>) -> Bool {
  goal == :most_pairs
    or gain_of(terms.costs, pair) > 0
    or terms.required.has(pair.first)
    or terms.required.has(pair.second)
}

// Whether no pairing that could be given keeps more of the earlier pairs than `pairs` does.
pub spec fn keeps_most<Item: Key>(
  allowed: [Pair<Item>],
  goal: Goal,
  terms: Terms<Item>,
  earlier: [Pair<Item>],
  pairs: [Pair<Item>],
) -> Bool {
  every rival: List<Pair<Item>> {
    if could_be_given(allowed, goal, terms, rival) {
      count_kept(earlier, rival) <= count_kept(earlier, pairs)
    }
  }
}

pub spec fn count_kept<Item: Key>(earlier: [Pair<Item>], pairs: [Pair<Item>]) -> Int {
  pairs.count(pair => is_among(earlier, pair))
}

// Whether two lists put the same items together.
pub spec fn are_same_pairs<Item: Key>(a: [Pair<Item>], b: [Pair<Item>]) -> Bool {
  (every pair in a { is_among(b, pair) }) and every pair in b { is_among(a, pair) }
}

pub spec fn is_among<Item: Key>(pairs: [Pair<Item>], pair: Pair<Item>) -> Bool {
  any other in pairs { has_same_items(pair, other) }
}

pub spec fn pairs_all<Item: Key>(pairs: [Pair<Item>], required: [Item]) -> Bool {
  every item in required { is_paired(pairs, item) }
}

pub spec fn is_pairing<Item: Key>(allowed: [Pair<Item>], pairs: [Pair<Item>]) -> Bool {
  uses_no_item_twice(pairs) and every pair in pairs {
    any other in allowed { is_same_pair(pair, other) }
  }
}

pub spec fn uses_no_item_twice<Item: Key>(pairs: [Pair<Item>]) -> Bool {
  every i, pair in pairs {
    pair.first != pair.second and every j in 0..i {
      not has_item(pairs[j], pair.first) and not has_item(pairs[j], pair.second)
    }
  }
}

// Whether each pair has an item that comes before both items of every later pair.
pub spec fn are_ordered_by<Item: Key>(items: [Item], pairs: [Pair<Item>]) -> Bool {
  every i in 1..pairs.size { place_of(items, pairs[i - 1]) < place_of(items, pairs[i]) }
}

// Where a pair's earlier item is among the items.
pub spec fn place_of<Item: Key>(items: [Item], pair: Pair<Item>) -> Int {
  items.find_where(item => has_item(pair, item)) else items.size
}

pub spec fn is_better<Item: Key>(
  goal: Goal,
  costs: [Cost<Item>],
  a: [Pair<Item>],
  b: [Pair<Item>],
) -> Bool {
  if goal == :most_pairs and a.size != b.size {
    a.size > b.size
  } else {
    weight_of(a) - cost_paid(costs, a) > weight_of(b) - cost_paid(costs, b)
  }
}

pub spec fn weight_of<Item: Key>(pairs: [Pair<Item>]) -> Int { pairs.sum(pair => pair.weight) }

pub spec fn cost_paid<Item: Key>(costs: [Cost<Item>], pairs: [Pair<Item>]) -> Int {
  costs.sum(cost => if is_paired(pairs, cost.item) { 0 } else { cost.amount })
}

// What choosing a pair adds to the net: its weight, and the costs that it saves.
pub spec fn gain_of<Item: Key>(costs: [Cost<Item>], pair: Pair<Item>) -> Int {
  pair.weight + cost_of(costs, pair.first) + cost_of(costs, pair.second)
}

pub spec fn cost_of<Item: Key>(costs: [Cost<Item>], item: Item) -> Int {
  costs.sum(cost => if cost.item == item { cost.amount } else { 0 })
}

pub spec fn has_no_repeated_cost<Item: Key>(costs: [Cost<Item>]) -> Bool {
  every index in 0..costs.size { not is_repeated_cost(costs, index) }
}

pub spec fn is_repeated_cost<Item: Key>(costs: [Cost<Item>], index: Int) -> Bool {
  0 <= index < costs.size and any j in 0..index { costs[j].item == costs[index].item }
}

pub spec fn is_paired<Item: Key>(pairs: [Pair<Item>], item: Item) -> Bool {
  any pair in pairs { has_item(pair, item) }
}

pub spec fn has_item<Item: Key>(pair: Pair<Item>, item: Item) -> Bool {
  pair.first == item or pair.second == item
}

pub spec fn is_same_pair<Item: Key>(a: Pair<Item>, b: Pair<Item>) -> Bool {
  a.weight == b.weight and has_same_items(a, b)
}

pub spec fn has_same_items<Item: Key>(a: Pair<Item>, b: Pair<Item>) -> Bool {
  (a.first == b.first and a.second == b.second) or (a.first == b.second and a.second == b.first)
}
