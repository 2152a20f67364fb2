// Checks a caller's items, pairs and terms, and numbers the items for the solver. Every refusal
// comes from here.
part refusals, numbering

import ./pairs { Cost, Pair, Terms, cost_of, is_among, is_repeated_cost }
import ./solver/graph { Vertex, max_score }
import ./solver/ties { Earlier }

// Why an input was refused. Each index is into the list named there.
pub type Refusal =
  | repeated_item(Size)             // items
  | unknown_item(Size)              // allowed
  | paired_with_itself(Size)        // allowed
  | weight_out_of_range(Size, Int)  // allowed, and then the limit

Refusal is Shown {
  fn text(self) -> Text {
    match self {
      :repeated_item(index) => "item {index} repeats an earlier one"
      :unknown_item(index) => "allowed pair {index} has an item that isn't among the items"
      :paired_with_itself(index) => "allowed pair {index} pairs an item with itself"
      :weight_out_of_range(index, limit) =>
        "allowed pair {index} risks overflow, since its weight isn't between -{limit} and {limit}"
    }
  }
}

// The refusals that only required items or costs can cause. They're a type of their own, so that a
// caller without terms doesn't have to handle them.
pub type TermsRefusal =
  | unknown_required_item(Size)   // terms.required
  | cost_for_unknown_item(Size)   // terms.costs
  | repeated_cost(Size)           // terms.costs
  | cost_out_of_range(Size, Int)  // terms.costs, and then the limit

TermsRefusal is Shown {
  fn text(self) -> Text {
    match self {
      :unknown_required_item(index) => "required item {index} isn't among the items"
      :cost_for_unknown_item(index) => "cost {index} is for an item that isn't among the items"
      :repeated_cost(index) => "cost {index} is for an item that already has one"
      :cost_out_of_range(index, limit) =>
        "cost {index} risks overflow, since it isn't between -{limit} and {limit}"
    }
  }
}

// The largest weight that's safe, ignoring its sign. With the bonus for the most pairs, a score can
// be `item_count + 1` times the weight, plus 1.
pub fn weight_limit(item_count: Size) -> Int {
  claim every weight: Int {
    (-result <= weight <= result) == is_safe(weight, item_count, false)
  }

  (max_score - 1) / (item_count + 1)
}

// The same for weights and costs, when there are terms. A pair's gain can be 3 times this, and with
// the bonuses for a pair and two required items, its score can be `5 * (item_count + 1)` times
// that. So scores take up to 15/16 of `max_score`, and the rest is for `max_cost` in
// solver/start.stet.
pub fn limit_with_terms(item_count: Size) -> Int {
  claim every number: Int {
    (-result <= number <= result) == is_safe(number, item_count, true)
  }

  (max_score / 16 - 1) / (item_count + 1)
}

// An input that has been accepted. A vertex is an index into the items.
pub data Numbered {
  is_required: List<Bool>,
  costs: List<Int>,              // Each vertex's cost, or 0.
  ends: List<(Vertex, Vertex)>,  // Each allowed pair's vertices.
  earlier: Earlier,
  // These two ignore signs.
  largest_weight: Int,
  largest_cost: Int,
}

// The order of these steps decides which fault a refusal names.
pub fn read_input<Item: Key + Copy>(
  items: [Item],
  allowed: [Pair<Item>],
  terms: Terms<Item>,
  earlier: [Pair<Item>],
) -> Numbered fails Refusal | TermsRefusal {
  claim succeeds == is_acceptable(items, allowed, terms)
  claim if fails Refusal(refusal) { is_first_fault(items, allowed, terms, refusal) }
  claim if fails TermsRefusal(refusal) { is_first_terms_fault(items, terms, refusal) }
  claim if succeeds { is_numbered(items, allowed, terms, result) }
  claim if succeeds { are_ends_of(items, earlier, result.earlier) }

  vertex_of = number_items(items)
  is_required = mark_required(items, vertex_of, terms.required)
  costs = read_costs(items, vertex_of, terms.costs)
  has_terms = not terms.required.is_empty() or not terms.costs.is_empty()
  weight = largest_weight(allowed, items.size, has_terms)
  ends = read_pairs(items, vertex_of, allowed)
  cost = largest_cost(terms.costs, items.size)
  prove every item: Item { -cost <= cost_of(terms.costs, item) <= cost }

  Numbered {
    is_required,
    costs,
    ends,
    earlier: read_earlier(items, vertex_of, earlier),
    largest_weight: weight,
    largest_cost: cost,
  }
}

fn number_items<Item: Key + Copy>(items: [Item]) -> Map<Item, Size> fails Refusal {
  claim succeeds == are_distinct(items)
  claim if succeeds { is_numbering(result, items) }
  claim if fails refusal {
    refusal is :repeated_item(index) and is_first_repeat(items, index)
  }

  var vertex_of = Map<Item, Size>()
  for vertex, item in items {
    invariant are_distinct(items[..vertex]) and is_numbering(vertex_of, items[..vertex])

    if vertex_of.put(item, vertex) is not none { fail :repeated_item(vertex) }
  }

  vertex_of
}

fn mark_required<Item: Key>(
  items: [Item],
  vertex_of: Map<Item, Size>,
  required: [Item],
) -> List<Bool> fails TermsRefusal {
  proved require is_numbering(vertex_of, items)
  claim succeeds == every item in required { items.has(item) }
  claim if succeeds { marks(result, items, required) }
  claim if fails refusal {
    refusal is :unknown_required_item(index)
      and required.find_where(item => not items.has(item)) == index
  }

  var is_required = List.filled(items.size, false)
  for index, item in required {
    vertex = vertex_of.get(item) else fail :unknown_required_item(index)
    is_required[vertex] = true
  }

  is_required
}

fn read_costs<Item: Key>(
  items: [Item],
  vertex_of: Map<Item, Size>,
  costs: [Cost<Item>],
) -> List<Int> fails TermsRefusal {
  proved require is_numbering(vertex_of, items)
  claim succeeds == every index in 0..costs.size { is_good_cost(items, costs, index) }
  claim if succeeds { are_amounts_of(result, items, costs) }
  claim if fails refusal { is_first_bad_cost(items, costs, refusal) }

  limit = limit_with_terms(items.size)
  var amounts = List.filled(items.size, 0), has_cost = List.filled(items.size, false)
  for index, cost in costs {
    invariant every i in 0..index { is_good_cost(items, costs, i) }
    invariant every vertex, item in items {
      has_cost[vertex] == any done in costs[..index] { done.item == item }
    }

    vertex = vertex_of.get(cost.item) else fail :cost_for_unknown_item(index)
    if has_cost[vertex] { fail :repeated_cost(index) }
    if not -limit <= cost.amount <= limit { fail :cost_out_of_range(index, limit) }
    has_cost[vertex] = true
    amounts[vertex] = cost.amount
  }

  amounts
}

fn read_pairs<Item: Key>(
  items: [Item],
  vertex_of: Map<Item, Size>,
  allowed: [Pair<Item>],
) -> List<(Vertex, Vertex)> fails Refusal {
  proved require is_numbering(vertex_of, items)
  claim succeeds == every pair in allowed { joins_two_of(items, pair) }
  claim if succeeds { are_vertices_of(result, items, allowed) }
  claim if fails refusal { is_first_bad_pair(items, allowed, refusal) }

  var ends = List<(Vertex, Vertex)>()
  ends.reserve(allowed.size)
  for index, pair in allowed {
    a = vertex_of.get(pair.first) else fail :unknown_item(index)
    b = vertex_of.get(pair.second) else fail :unknown_item(index)
    if a == b { fail :paired_with_itself(index) }
    ends.push((a, b))
  }

  ends
}

// The earlier pairs whose items are both still here.
fn read_earlier<Item: Key>(
  items: [Item],
  vertex_of: Map<Item, Size>,
  earlier: [Pair<Item>],
) -> Earlier {
  proved require is_numbering(vertex_of, items)
  claim are_ends_of(items, earlier, result)

  var ends = Earlier()
  for done, pair in earlier {
    invariant are_ends_of(items, earlier[..done], ends)

    a = vertex_of.get(pair.first) else continue
    b = vertex_of.get(pair.second) else continue
    ends.add((min(a, b), max(a, b)))
  }

  ends
}

// This ignores signs, and so does the next.
fn largest_weight<Item: Key>(allowed: [Pair<Item>], item_count: Size, has_terms: Bool) -> Int
    fails Refusal {
  claim succeeds == every pair in allowed { is_safe(pair.weight, item_count, has_terms) }
  claim if fails refusal {
    refusal is :weight_out_of_range(index, most)
      and is_first_unsafe(allowed, item_count, has_terms, index)
      and is_limit(most, item_count, has_terms)
  }

  claim if succeeds {
    result >= 0
      and is_safe(result, item_count, has_terms)
      and every pair in allowed { -result <= pair.weight <= result }
  }

  limit = if has_terms { limit_with_terms(item_count) } else { weight_limit(item_count) }
  var largest = 0
  for index, pair in allowed {
    if not -limit <= pair.weight <= limit { fail :weight_out_of_range(index, limit) }
    largest = max(largest, pair.weight.abs())
  }

  largest
}

fn largest_cost<Item: Key>(costs: [Cost<Item>], item_count: Size) -> Int {
  proved require every cost in costs { is_safe(cost.amount, item_count, true) }
  claim result >= 0 and is_safe(result, item_count, true) and (costs.size > 0 or result == 0)
  claim every cost in costs { -result <= cost.amount <= result }

  var largest = 0
  for cost in costs { largest = max(largest, cost.amount.abs()) }

  largest
}
