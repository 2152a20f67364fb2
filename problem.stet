// Turns a caller's input into a graph, whose best-scoring matching is the pairing that they want.
part scores

import ./input { Numbered, Refusal, TermsRefusal }
import ./pairs { Cost, Goal, Pair, Terms, gain_of }
import ./solver/graph { Edge, Graph, max_score }
import ./solver/start as starts { Start, is_start_for, leaves_room, max_cost }
import ./solver/ties { Earlier }

// A vertex is an index into the items, and an edge's source is an index into the allowed pairs.
pub data Problem {
  graph: Graph,
  start: Start,
  is_required: List<Bool>,
  earlier: Earlier,
  bonuses: Bonuses,
}

// An edge's score is its pair's gain, plus the bonus for a pair and one for each required end.
pub data Bonuses { pair: Int, required: Int, largest_gain: ProofOnly<Int> }

pub fn Problem.new<Item: Key + Copy>(
  items: [Item],
  allowed: [Pair<Item>],
  goal: Goal,
  terms: Terms<Item>,
  earlier: [Pair<Item>],
) -> Problem fails Refusal | TermsRefusal {
  claim succeeds == input.is_acceptable(items, allowed, terms)
  claim if fails Refusal(refusal) { input.is_first_fault(items, allowed, terms, refusal) }
  claim if fails TermsRefusal(refusal) { input.is_first_terms_fault(items, terms, refusal) }
  claim if succeeds { is_problem_for(items, allowed, goal, terms, result) }
  claim if succeeds { is_start_for(result.graph, result.start) }
  claim if succeeds { input.are_ends_of(items, earlier, result.earlier) }

  numbered = input.read_input(items, allowed, terms, earlier)
  largest_gain = numbered.largest_weight + 2 * numbered.largest_cost
  prove (items.size + 1) * largest_gain
    <= if input.has_any(terms) { 3 * ((1 << 56) - 1) } else { max_score - 1 }
  bonuses = bonuses_for(goal, items.size, largest_gain)
  graph = Graph.new(items.size, edges_for(items, allowed, terms, numbered, bonuses))
  start = if terms.costs.is_empty() {
    Start.level(graph)
  } else {
    Start.for_costs(graph, numbered.costs, graph.edges.map(edge => allowed[edge.source].weight))
  }

  Problem { graph, start, is_required: numbered.is_required, earlier: numbered.earlier, bonuses }
}

// No pair's gain is larger than `largest_gain`, ignoring its sign.
fn bonuses_for(goal: Goal, item_count: Size, largest_gain: Int) -> Bonuses {
  spec most_gained = (item_count + 1) * largest_gain
  proved require largest_gain >= 0, most_gained < max_score
  claim result.largest_gain == largest_gain and are_bonuses_for(goal, item_count, result)
  claim do_scores_fit(false, result)
    and (most_gained > 3 * ((1 << 56) - 1) or do_scores_fit(true, result))

  Bonuses {
    pair: if goal == :most_pairs { item_count * largest_gain + 1 } else { 0 },
    // This only has to outweigh the gains, and not the bonus for a pair. If one more required item
    // can be paired, it can be without losing a pair.
    required: 2 * (item_count + 1) * largest_gain + 1,
    largest_gain: proof_only(largest_gain),
  }
}

fn edges_for<Item: Key>(
  items: [Item],
  allowed: [Pair<Item>],
  terms: Terms<Item>,
  numbered: Numbered,
  bonuses: Bonuses,
) -> List<Edge> {
  spec scoring = scoring_of(terms, bonuses)
  spec has_terms = input.has_any(terms)
  proved require input.is_numbered(items, allowed, terms, numbered),
    do_scores_fit(has_terms, bonuses)
  proved require bonuses.largest_gain == numbered.largest_weight + 2 * numbered.largest_cost
  claim are_edges_for(items, allowed, scoring, result)
  claim every edge in result { not has_terms or leaves_room(numbered.costs, edge) }

  var edges = List<Edge>()
  edges.reserve(allowed.size)
  for source, (a, b) in numbered.ends {
    // The edges stand for the pairs so far.
    invariant are_edges_for(items, allowed[..source], scoring, edges)

    gain = allowed[source].weight + numbered.costs[a] + numbered.costs[b]
    required_ends = Int(numbered.is_required[a]) + Int(numbered.is_required[b])
    score = gain + bonuses.pair + required_ends * bonuses.required

    // A pair that adds nothing to the score is never needed, and any certificate covers it.
    if score > 0 {
      edges.push(Edge { low: min(a, b), high: max(a, b), score, source })
    }
  }

  edges
}
