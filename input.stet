// Checks a caller's items and pairs, and turns them into the solver's graph.
import ./pairs { Goal, Pair }
import ./solver/graph { Edge, Graph, max_score }

// Why an input was refused. Each index is into the list named there.
pub type Refusal =
  | repeated_item(Size)             // items
  | unknown_item(Size)              // allowed
  | paired_with_itself(Size)        // allowed
  | weight_out_of_range(Size, Int)  // allowed, and then the limit

Refusal is Shown {
  fn text(self) -> Text {
    match self {
      :repeated_item(index) => "item {index} repeats an earlier one"
      :unknown_item(index) => "allowed pair {index} has an item that isn't among the items"
      :paired_with_itself(index) => "allowed pair {index} pairs an item with itself"
      :weight_out_of_range(index, limit) =>
        "allowed pair {index} risks overflow, since its weight isn't between -{limit} and {limit}"
    }
  }
}

// The largest weight that's safe, ignoring its sign. With the bonus for the most pairs, a score can
// be `item_count + 1` times the weight, plus 1.
pub fn weight_limit(item_count: Size) -> Int {
  claim every weight: Int { (-result <= weight <= result) == is_safe(weight, item_count) }

  (max_score - 1) / (item_count + 1)
}

// The items all differ, and each allowed pair has two of them and a weight within the limit.
pub spec fn is_acceptable<Item: Key>(items: [Item], allowed: [Pair<Item>]) -> Bool {
  are_distinct(items) and every pair in allowed {
    joins_two_of(items, pair) and is_safe(pair.weight, items.size)
  }
}

// Whether a refusal names a real fault, and the first one. A repeated item comes before any weight,
// and a weight before any bad pair. Within each kind, the earliest in its list comes first.
pub spec fn is_first_fault<Item: Key>(
  items: [Item],
  allowed: [Pair<Item>],
  refusal: Refusal,
) -> Bool {
  match refusal {
    :repeated_item(index) => is_first_repeat(items, index)
    :weight_out_of_range(index, limit) =>
      are_distinct(items) and is_first_unsafe(allowed, items.size, index, limit)
    :unknown_item(index) => is_first_bad_pair(items, allowed, index)
      and not (items.has(allowed[index].first) and items.has(allowed[index].second))
    :paired_with_itself(index) => is_first_bad_pair(items, allowed, index)
      and items.has(allowed[index].first)
      and allowed[index].first == allowed[index].second
  }
}

spec fn is_first_repeat<Item: Key>(items: [Item], index: Size) -> Bool {
  index < items.size and are_distinct(items[..index]) and items[..index].has(items[index])
}

spec fn is_first_unsafe<Item: Key>(
  allowed: [Pair<Item>],
  item_count: Int,
  index: Size,
  limit: Int,
) -> Bool {
  index < allowed.size
    and not is_safe(allowed[index].weight, item_count)
    and (every i in 0..index { is_safe(allowed[i].weight, item_count) })
    and is_safe(limit, item_count)
    and not is_safe(limit + 1, item_count)
}

spec fn is_first_bad_pair<Item: Key>(items: [Item], allowed: [Pair<Item>], index: Size) -> Bool {
  are_distinct(items)
    and (every pair in allowed { is_safe(pair.weight, items.size) })
    and index < allowed.size
    and not joins_two_of(items, allowed[index])
    and every i in 0..index { joins_two_of(items, allowed[i]) }
}

spec fn are_distinct<Item: Key>(items: [Item]) -> Bool {
  every i, item in items {
    every j in 0..i { items[j] != item }
  }
}

spec fn joins_two_of<Item: Key>(items: [Item], pair: Pair<Item>) -> Bool {
  items.has(pair.first) and items.has(pair.second) and pair.first != pair.second
}

pub spec fn is_safe(weight: Int, item_count: Int) -> Bool {
  max(weight, -weight) * (item_count + 1) < 1 << 60
}

// A vertex is an index into the items, and an edge's source is an index into the allowed pairs. An
// edge's score is its weight plus the bonus.
pub data Input { graph: Graph, pair_bonus: Int }

pub spec fn is_input_for<Item: Key>(
  items: [Item],
  allowed: [Pair<Item>],
  goal: Goal,
  input: Input,
) -> Bool {
  input.graph.vertex_count == items.size
    and is_bonus_for(allowed, goal, items.size, input.pair_bonus)
    and are_edges_for(items, allowed, input.pair_bonus, input.graph.edges)
}

spec fn is_bonus_for<Item: Key>(
  allowed: [Pair<Item>],
  goal: Goal,
  item_count: Int,
  bonus: Int,
) -> Bool {
  match goal {
    :most_weight => bonus == 0
    :most_pairs => every pair in allowed { max(pair.weight, -pair.weight) * item_count < bonus }
  }
}

spec fn are_edges_for<Item: Key>(
  items: [Item],
  allowed: [Pair<Item>],
  bonus: Int,
  edges: [Edge],
) -> Bool {
  (every edge in edges {
    allowed.get(edge.source) is some(pair) and is_edge_for(items, pair, bonus, edge)
  }) and every pair in allowed { has_edge_for(items, pair, bonus, edges) }
}

pub spec fn is_edge_for<Item: Key>(
  items: [Item],
  pair: Pair<Item>,
  bonus: Int,
  edge: Edge,
) -> Bool {
  has_ends_of(items, pair, edge) and edge.score == pair.weight + bonus
}

pub spec fn has_edge_for<Item: Key>(
  items: [Item],
  pair: Pair<Item>,
  bonus: Int,
  edges: [Edge],
) -> Bool {
  pair.weight + bonus <= 0 or any edge in edges {
    has_ends_of(items, pair, edge) and edge.score >= pair.weight + bonus
  }
}

spec fn has_ends_of<Item: Key>(items: [Item], pair: Pair<Item>, edge: Edge) -> Bool {
  edge.high < items.size
    and ((items[edge.low] == pair.first and items[edge.high] == pair.second)
      or (items[edge.low] == pair.second and items[edge.high] == pair.first))
}

pub fn read_input<Item: Key + Copy>(items: [Item], allowed: [Pair<Item>], goal: Goal) -> Input
    fails Refusal {
  claim succeeds == is_acceptable(items, allowed)
  claim if fails refusal { is_first_fault(items, allowed, refusal) }
  claim if succeeds { is_input_for(items, allowed, goal, result) }

  vertex_of = number_items(items)
  pair_bonus = bonus_for(allowed, goal, items.size)
  var edges = List<Edge>()
  for source, pair in allowed {
    invariant every i in 0..source { joins_two_of(items, allowed[i]) }
    invariant are_edges_for(items, allowed[..source], pair_bonus, edges)

    a = vertex_of.get(pair.first) else fail :unknown_item(source)
    b = vertex_of.get(pair.second) else fail :unknown_item(source)
    if a == b { fail :paired_with_itself(source) }

    // A pair that adds nothing to the score is never needed, and any certificate covers it.
    score = pair.weight + pair_bonus
    if score > 0 {
      edges.push(Edge { low: min(a, b), high: max(a, b), score, source })
    }
  }

  Input { graph: Graph.new(items.size, edges), pair_bonus }
}

fn number_items<Item: Key + Copy>(items: [Item]) -> Map<Item, Size> fails Refusal {
  claim succeeds == are_distinct(items)
  claim if succeeds { is_numbering(result, items) }
  claim if fails refusal {
    refusal is :repeated_item(index) and is_first_repeat(items, index)
  }

  var vertex_of = Map<Item, Size>()
  for vertex, item in items {
    invariant are_distinct(items[..vertex]) and is_numbering(vertex_of, items[..vertex])

    if vertex_of.put(item, vertex) is not none { fail :repeated_item(vertex) }
  }

  vertex_of
}

spec fn is_numbering<Item: Key>(vertex_of: Map<Item, Size>, items: [Item]) -> Bool {
  (every vertex, item in items { vertex_of.get(item) == vertex })
    and every item, vertex in vertex_of { vertex < items.size and items[vertex] == item }
}

fn bonus_for<Item: Key>(allowed: [Pair<Item>], goal: Goal, item_count: Size) -> Int fails Refusal {
  claim succeeds == every pair in allowed { is_safe(pair.weight, item_count) }
  claim if fails refusal {
    refusal is :weight_out_of_range(index, most)
      and is_first_unsafe(allowed, item_count, index, most)
  }

  claim if succeeds { is_bonus_for(allowed, goal, item_count, result) }
  claim if succeeds {
    0 <= result <= max_score and every pair in allowed { pair.weight + result <= max_score }
  }

  limit = weight_limit(item_count)
  var largest = 0
  for index, pair in allowed {
    invariant 0 <= largest <= limit
      and every i in 0..index { -largest <= allowed[i].weight <= largest }

    if not -limit <= pair.weight <= limit { fail :weight_out_of_range(index, limit) }
    largest = max(largest, pair.weight.abs())
  }

  match goal {
    :most_weight => 0
    :most_pairs => item_count * largest + 1
  }
}
