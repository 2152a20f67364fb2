// How vertices stand for a caller's items, in the words that claims use. Nothing in this file is
// compiled.
part of input

pub spec fn is_numbered<Item: Key>(
  items: [Item],
  allowed: [Pair<Item>],
  terms: Terms<Item>,
  numbered: Numbered,
) -> Bool {
  (weight, cost) = (numbered.largest_weight, numbered.largest_cost)
  marks(numbered.is_required, items, terms.required)
    and are_amounts_of(numbered.costs, items, terms.costs)
    and are_vertices_of(numbered.ends, items, allowed)
    and weight >= 0
    and is_safe(weight, items.size, has_any(terms))
    and (every pair in allowed { -weight <= pair.weight <= weight })
    and cost >= 0
    and is_safe(cost, items.size, true)
    and (terms.costs.size > 0 or cost == 0)
    and every amount in numbered.costs { -cost <= amount <= cost }
}

spec fn is_numbering<Item: Key>(vertex_of: Map<Item, Size>, items: [Item]) -> Bool {
  (every vertex, item in items { vertex_of.get(item) == vertex })
    and every item, vertex in vertex_of { vertex < items.size and items[vertex] == item }
}

pub spec fn marks<Item: Key>(is_marked: [Bool], items: [Item], marked: [Item]) -> Bool {
  is_marked.size == items.size
    and every vertex, item in items { is_marked[vertex] == marked.has(item) }
}

spec fn are_amounts_of<Item: Key>(amounts: [Int], items: [Item], costs: [Cost<Item>]) -> Bool {
  amounts.size == items.size
    and every vertex, item in items { amounts[vertex] == cost_of(costs, item) }
}

spec fn are_vertices_of<Item: Key>(
  ends: [(Vertex, Vertex)],
  items: [Item],
  pairs: [Pair<Item>],
) -> Bool {
  ends.size == pairs.size and every i, pair in pairs {
    ends[i].0 != ends[i].1
      and items.get(ends[i].0) == pair.first
      and items.get(ends[i].1) == pair.second
  }
}

pub spec fn are_ends_of<Item: Key>(items: [Item], earlier: [Pair<Item>], ends: Earlier) -> Bool {
  every low in 0..items.size {
    every high in low + 1..items.size {
      ends.has((low, high))
        == is_among(earlier, Pair { first: items[low], second: items[high], weight: 0 })
    }
  }
}
