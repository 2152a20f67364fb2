// Checks a caller's items and pairs, and turns them into the solver's graph.
import ./pairs { Goal, Pair }
import ./solver/graph { Edge, Graph, max_score }

// Why an input was refused. Each index is into the list named there.
pub type Refusal =
  | repeated_item(Size)             // items
  | unknown_item(Size)              // allowed
  | paired_with_itself(Size)        // allowed
  | weight_out_of_range(Size, Int)  // allowed, and then the limit

Refusal is Shown {
  fn text(self) -> Text {
    match self {
      :repeated_item(index) => "item {index} repeats an earlier one"
      :unknown_item(index) => "allowed pair {index} has an item that isn't among the items"
      :paired_with_itself(index) => "allowed pair {index} pairs an item with itself"
      :weight_out_of_range(index, limit) =>
        "allowed pair {index} risks overflow, since its weight isn't between -{limit} and {limit}"
    }
  }
}

// The largest weight that's safe, ignoring its sign. With the bonus for the most pairs, a score can
// be `item_count + 1` times the weight, plus 1.
pub fn weight_limit(item_count: Size) -> Int { (max_score - 1) / (item_count + 1) }

// A vertex is an index into the items, and an edge's source is an index into the allowed pairs. An
// edge's score is its weight plus the bonus.
pub data Input { graph: Graph, pair_bonus: Int }

pub fn read_input<Item: Key + Copy>(items: [Item], allowed: [Pair<Item>], goal: Goal) -> Input
    fails Refusal {
  var vertex_of = Map<Item, Size>()
  for vertex, item in items {
    if vertex_of.put(item, vertex) is not none { fail :repeated_item(vertex) }
  }

  pair_bonus = bonus_for(allowed, goal, items.size)
  var edges = List<Edge>()
  for source, pair in allowed {
    a = vertex_of.get(pair.first) else fail :unknown_item(source)
    b = vertex_of.get(pair.second) else fail :unknown_item(source)
    if a == b { fail :paired_with_itself(source) }

    // A pair that adds nothing to the score is never needed, and any certificate covers it.
    score = pair.weight + pair_bonus
    if score > 0 {
      edges.push(Edge { low: min(a, b), high: max(a, b), score, source })
    }
  }

  Input { graph: Graph.new(items.size, edges), pair_bonus }
}

fn bonus_for<Item: Key>(allowed: [Pair<Item>], goal: Goal, item_count: Size) -> Int fails Refusal {
  limit = weight_limit(item_count)
  var largest = 0
  for index, pair in allowed {
    if not -limit <= pair.weight <= limit { fail :weight_out_of_range(index, limit) }
    largest = max(largest, pair.weight.abs())
  }

  match goal {
    :most_weight => 0
    :most_pairs => item_count * largest + 1
  }
}
