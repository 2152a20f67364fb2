// Checks a caller's items, pairs and terms, and turns them into the solver's graph.
part refusals, numbering, proofs/costs

import ./pairs {
  Cost, Goal, Pair, Terms, cost_of, gain_of, has_no_repeated_cost, is_among, is_repeated_cost,
}
import ./solver/graph { Edge, Graph, max_score }
import ./solver/start as starts { Start, is_start_for, leaves_room, max_cost }
import ./solver/ties { Earlier }

// Why an input was refused. Each index is into the list named there.
pub type Refusal =
  | repeated_item(Size)             // items
  | unknown_item(Size)              // allowed
  | paired_with_itself(Size)        // allowed
  | weight_out_of_range(Size, Int)  // allowed, and then the limit

Refusal is Shown {
  fn text(self) -> Text {
    match self {
      :repeated_item(index) => "item {index} repeats an earlier one"
      :unknown_item(index) => "allowed pair {index} has an item that isn't among the items"
      :paired_with_itself(index) => "allowed pair {index} pairs an item with itself"
      :weight_out_of_range(index, limit) =>
        "allowed pair {index} risks overflow, since its weight isn't between -{limit} and {limit}"
    }
  }
}

// The refusals that only required items or costs can cause. They're a type of their own, so that a
// caller without terms doesn't have to handle them.
pub type TermsRefusal =
  | unknown_required_item(Size)   // terms.required
  | cost_for_unknown_item(Size)   // terms.costs
  | repeated_cost(Size)           // terms.costs
  | cost_out_of_range(Size, Int)  // terms.costs, and then the limit

TermsRefusal is Shown {
  fn text(self) -> Text {
    match self {
      :unknown_required_item(index) => "required item {index} isn't among the items"
      :cost_for_unknown_item(index) => "cost {index} is for an item that isn't among the items"
      :repeated_cost(index) => "cost {index} is for an item that already has one"
      :cost_out_of_range(index, limit) =>
        "cost {index} risks overflow, since it isn't between -{limit} and {limit}"
    }
  }
}

// The largest weight that's safe, ignoring its sign. With the bonus for the most pairs, a score can
// be `item_count + 1` times the weight, plus 1.
pub fn weight_limit(item_count: Size) -> Int {
  claim every weight: Int {
    (-result <= weight <= result) == is_safe(weight, item_count, false)
  }

  (max_score - 1) / (item_count + 1)
}

// The same for weights and costs, when there are terms. A pair's gain can be 3 times this, and with
// the bonuses for a pair and two required items, its score can be `5 * (item_count + 1)` times
// that.
pub fn limit_with_terms(item_count: Size) -> Int {
  claim every number: Int {
    (-result <= number <= result) == is_safe(number, item_count, true)
  }

  (max_score / 16 - 1) / (item_count + 1)
}

// A vertex is an index into the items, and an edge's source is an index into the allowed pairs. An
// edge's score is its pair's gain, plus the bonus for a pair and one for each required end.
pub data Input {
  graph: Graph,
  start: Start,
  is_required: List<Bool>,
  pair_bonus: Int,
  required_bonus: Int,
  largest_gain: ProofOnly<Int>,
}

pub fn read_input<Item: Key + Copy>(
  items: [Item],
  allowed: [Pair<Item>],
  goal: Goal,
  terms: Terms<Item>,
) -> Input fails Refusal | TermsRefusal {
  claim succeeds == is_acceptable(items, allowed, terms)
  claim if fails failure {
    match failure {
      Refusal(refusal) => is_first_fault(items, allowed, terms, refusal)
      TermsRefusal(refusal) => is_first_terms_fault(items, terms, refusal)
    }
  }

  claim if succeeds { is_input_for(items, allowed, goal, terms, result) }
  claim if succeeds { is_start_for(result.graph, result.start) }

  vertex_of = number_items(items)
  is_required = mark_required(items, vertex_of, terms.required)
  costs = read_costs(items, vertex_of, terms.costs)
  has_terms = not terms.required.is_empty() or not terms.costs.is_empty()
  weight = largest_weight(allowed, items.size, has_terms)
  amount = largest_cost(terms.costs, items.size)
  prove every item: Item { -amount <= cost_of(terms.costs, item) <= amount } by {
    cost_is_bounded(terms.costs, item, amount)
  }

  // No pair's gain is larger than this, ignoring its sign.
  largest = weight + 2 * amount
  prove (items.size + 1) * largest < if has_terms { 3 << 56 } else { 1 << 60 }
  pair_bonus = if goal == :most_pairs { items.size * largest + 1 } else { 0 }

  // This only has to outweigh the gains, and not the bonus for a pair. If one more required item
  // can be paired, it can be without losing a pair.
  required_bonus = 2 * (items.size + 1) * largest + 1
  amounts = costs.map(cost => cost else 0)
  prizes = List.filled_by(
    items.size,
    vertex => amounts[vertex] + if is_required[vertex] { required_bonus } else { 0 },
  )

  spec scoring = Scoring<Item> { terms, pair_bonus, required_bonus }
  prove every vertex, item in items {
    prizes[vertex] == cost_of(terms.costs, item) + bonus_of(scoring, item)
  }

  prove every vertex in 0..items.size { -amount <= amounts[vertex] <= amount }
  prove items.size == 0 or amount <= max_cost
  prove not has_terms or largest + pair_bonus + 2 * required_bonus <= max_score - 2 * max_cost
  var edges = List<Edge>()
  for source, pair in allowed {
    invariant every i in 0..source { joins_two_of(items, allowed[i]) }
    invariant are_edges_for(items, allowed[..source], scoring, edges)
    invariant every edge in edges { not has_terms or leaves_room(amounts, edge) }

    a = vertex_of.get(pair.first) else fail Refusal.unknown_item(source)
    b = vertex_of.get(pair.second) else fail Refusal.unknown_item(source)
    if a == b { fail Refusal.paired_with_itself(source) }

    // A pair that adds nothing to the score is never needed, and any certificate covers it.
    score = pair.weight + pair_bonus + prizes[a] + prizes[b]
    if score > 0 {
      edges.push(Edge { low: min(a, b), high: max(a, b), score, source })
    }
  }

  whole = Graph.new(items.size, edges)
  start = if terms.costs.is_empty() {
    Start.level(whole)
  } else {
    Start.for_costs(whole, amounts, whole.edges.map(edge => allowed[edge.source].weight))
  }

  Input {
    graph: whole,
    start,
    is_required,
    pair_bonus,
    required_bonus,
    largest_gain: proof_only(largest),
  }
}

// The earlier pairs whose items are both still here.
pub fn read_earlier<Item: Key + Copy>(items: [Item], earlier: [Pair<Item>]) -> Earlier
    fails Refusal {
  claim succeeds == are_distinct(items)
  claim if succeeds { are_ends_of(items, earlier, result) }

  vertex_of = number_items(items)
  var ends = Earlier()
  for done, pair in earlier {
    invariant are_ends_of(items, earlier[..done], ends)

    a = vertex_of.get(pair.first) else continue
    b = vertex_of.get(pair.second) else continue
    ends.add((min(a, b), max(a, b)))
  }

  ends
}

fn number_items<Item: Key + Copy>(items: [Item]) -> Map<Item, Size> fails Refusal {
  claim succeeds == are_distinct(items)
  claim if succeeds { is_numbering(result, items) }
  claim if fails refusal {
    refusal is :repeated_item(index) and is_first_repeat(items, index)
  }

  var vertex_of = Map<Item, Size>()
  for vertex, item in items {
    invariant are_distinct(items[..vertex]) and is_numbering(vertex_of, items[..vertex])

    if vertex_of.put(item, vertex) is not none { fail :repeated_item(vertex) }
  }

  vertex_of
}

fn mark_required<Item: Key>(
  items: [Item],
  vertex_of: Map<Item, Size>,
  required: [Item],
) -> List<Bool> fails TermsRefusal {
  proved require is_numbering(vertex_of, items)
  claim succeeds == every item in required { items.has(item) }
  claim if succeeds { marks(result, items, required) }
  claim if fails refusal {
    refusal is :unknown_required_item(index)
      and required.find_where(item => not items.has(item)) == index
  }

  var is_required = List.filled(items.size, false)
  for index, item in required {
    vertex = vertex_of.get(item) else fail :unknown_required_item(index)
    is_required[vertex] = true
  }

  is_required
}

// Returns each vertex's cost, if it has one.
fn read_costs<Item: Key>(
  items: [Item],
  vertex_of: Map<Item, Size>,
  costs: [Cost<Item>],
) -> List<Int?> fails TermsRefusal {
  proved require is_numbering(vertex_of, items)
  claim succeeds == every index in 0..costs.size { is_good_cost(items, costs, index) }
  claim if succeeds { are_amounts_of(result, items, costs) }
  claim if fails refusal { is_first_bad_cost(items, costs, refusal) }

  limit = limit_with_terms(items.size)
  var amounts = List<Int?>.filled(items.size, none)
  for index, cost in costs {
    invariant every i in 0..index { is_good_cost(items, costs, i) }
    invariant are_amounts_of(amounts, items, costs[..index])

    vertex = vertex_of.get(cost.item) else fail :cost_for_unknown_item(index)
    if amounts[vertex] is not none { fail :repeated_cost(index) }
    if not -limit <= cost.amount <= limit { fail :cost_out_of_range(index, limit) }
    amounts[vertex] = cost.amount
  }

  amounts
}

// This ignores signs, and so does the next.
fn largest_weight<Item: Key>(allowed: [Pair<Item>], item_count: Size, has_terms: Bool) -> Int
    fails Refusal {
  claim succeeds == every pair in allowed { is_safe(pair.weight, item_count, has_terms) }
  claim if fails refusal {
    refusal is :weight_out_of_range(index, most)
      and is_first_unsafe(allowed, item_count, has_terms, index)
      and is_limit(most, item_count, has_terms)
  }

  claim if succeeds {
    result >= 0
      and is_safe(result, item_count, has_terms)
      and every pair in allowed { -result <= pair.weight <= result }
  }

  limit = if has_terms { limit_with_terms(item_count) } else { weight_limit(item_count) }
  var largest = 0
  for index, pair in allowed {
    if not -limit <= pair.weight <= limit { fail :weight_out_of_range(index, limit) }
    largest = max(largest, pair.weight.abs())
  }

  largest
}

fn largest_cost<Item: Key>(costs: [Cost<Item>], item_count: Size) -> Int {
  proved require every cost in costs { is_safe(cost.amount, item_count, true) }
  claim result >= 0 and is_safe(result, item_count, true) and (costs.size > 0 or result == 0)
  claim every cost in costs { -result <= cost.amount <= result }

  var largest = 0
  for cost in costs { largest = max(largest, cost.amount.abs()) }

  largest
}
