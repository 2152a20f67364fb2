// Why the second search finds a best matching, and one that keeps the most earlier edges.
part of ties

spec fn values_in(optimum: Optimum) -> [Int] { optimum.duals.map(entry => entry.1) }

spec fn signs_in(optimum: Optimum) -> [Int] { optimum.duals.map(entry => min(entry.1, 1)) }

spec fn units_in(optimum: Optimum) -> [OddSet] {
  optimum.odd_sets.map(set => OddSet { ..set, value: 1 })
}

// What the duals leave over, once they've covered an edge.
spec fn slack_of(optimum: Optimum, edge: Edge) -> Int {
  value_of(values_in(optimum), optimum.odd_sets, link_of(optimum, edge)) - 2 * edge.score
}

spec fn duties_of(optimum: Optimum, edge: Edge) -> Int {
  value_of(signs_in(optimum), units_in(optimum), link_of(optimum, edge))
}

spec fn duties_done(optimum: Optimum, edges: [Edge]) -> Int {
  edges.sum(edge => duties_of(optimum, edge))
}

spec fn all_duties(optimum: Optimum) -> Int { bound_of(signs_in(optimum), units_in(optimum)) }

spec fn reaches_bound(optimum: Optimum, edges: [Edge]) -> Bool {
  optimum.duals.sum(entry => entry.1) + bound_of_sets(optimum.odd_sets) <= 2 * score_of(edges)
}

spec fn are_tight(optimum: Optimum, edges: [Edge]) -> Bool {
  every edge in edges { slack_of(optimum, edge) == 0 }
}

// What the second search is built from.
spec data Tie { graph: Graph, optimum: Optimum, earlier: Earlier }

spec fn Tie.score(self, edge: Edge) -> Int {
  opaque
  duties_of(@optimum, edge) * (@graph.vertex_count + 1) + Int(is_earlier(@earlier, edge))
}

spec fn have_same_ends(a: Edge, b: Edge) -> Bool { a.low == b.low and a.high == b.high }

spec fn Tie.is_copy(self, edge: Edge) -> Bool {
  @graph.edges.get(edge.source) is some(source)
    and have_same_ends(source, edge)
    and slack_of(@optimum, source) == 0
    and edge.score == @score(source)
}

spec fn Tie.stands_for(self, stand_in: Edge, edge: Edge) -> Bool {
  have_same_ends(stand_in, edge) and stand_in.score >= @score(edge)
}

// Whether `copies` has all the tight edges among `edges`, and only tight edges.
spec fn Tie.are_copies(self, copies: [Edge], edges: [Edge]) -> Bool {
  (every edge in copies { @is_copy(edge) }) and every edge in edges {
    slack_of(@optimum, edge) != 0 or any other in copies { @stands_for(other, edge) }
  }
}

spec fn Tie.is_tight_graph(self, tight: Graph) -> Bool {
  tight.vertex_count == @graph.vertex_count and @are_copies(tight.edges, @graph.edges)
}

// The best matchings are exactly those that are tight and do every duty.
proof fn best_does_every_duty(graph: Graph, optimum: Optimum, edges: [Edge]) {
  require is_optimum_of(graph, optimum), is_matching(graph, edges)
  claim duties_done(optimum, edges) <= all_duties(optimum)
  claim reaches_bound(optimum, edges)
    == (are_tight(optimum, edges) and duties_done(optimum, edges) == all_duties(optimum))

  (values, sets) = (values_in(optimum), optimum.odd_sets)
  links = edges.map(edge => link_of(optimum, edge))
  prove are_apart(links, values.size)
  prove every edge in edges { slack_of(optimum, edge) >= 0 }
  only_signs_matter(links, values, sets, signs_in(optimum), units_in(optimum))
  slacks_add_up(optimum, edges)
}

proof fn slacks_add_up(optimum: Optimum, edges: [Edge]) {
  spec links = edges.map(edge => link_of(optimum, edge))
  spec total = links.sum(link => value_of(values_in(optimum), optimum.odd_sets, link))

  require every edge in edges { slack_of(optimum, edge) >= 0 }
  decreases edges.size

  claim total >= 2 * score_of(edges) and (total == 2 * score_of(edges)) == are_tight(optimum, edges)
  claim links.sum(link => value_of(signs_in(optimum), units_in(optimum), link))
    == duties_done(optimum, edges)

  if edges.size > 0 { slacks_add_up(optimum, edges[..edges.size - 1]) }
}

spec fn Tie.total(self, edges: [Edge]) -> Int {
  duties_done(@optimum, edges) * (@graph.vertex_count + 1) + count_kept(@earlier, edges)
}

proof fn tie_scores_add_up(tie: Tie, edges: [Edge]) {
  decreases edges.size
  claim edges.sum(edge => tie.score(edge)) == tie.total(edges)

  if edges.last() is some(last) { tie_scores_add_up(tie, edges[..edges.size - 1]) }
}

// A tight matching has a copy in the second graph, so the second search does at least as well.
proof fn tight_scores_no_more(tie: Tie, tight: Graph, settled: Optimum, edges: [Edge]) {
  require tie.is_tight_graph(tight), is_optimum_of(tight, settled)
  require is_matching(tie.graph, edges), are_tight(tie.optimum, edges)
  claim tie.total(edges) <= score_of(settled.edges)

  copies = edges.map(edge => stand_in_for(tie, tight, edge))
  prove every i, edge in edges {
    tight.edges.has(copies[i]) and tie.stands_for(copies[i], edge)
  }

  covering.no_matching_scores_more(tight, settled, copies)
  tie_scores_add_up(tie, edges)
  prove edges.sum(edge => tie.score(edge)) <= score_of(copies)
}

spec fn stand_in_for(tie: Tie, tight: Graph, edge: Edge) -> Edge {
  tight.edges.first_where(other => tie.stands_for(other, edge)) else edge
}

proof fn settling_keeps_most(tie: Tie, tight: Graph, settled: Optimum, chosen: [Edge]) {
  require is_optimum_of(tie.graph, tie.optimum)
  require tie.is_tight_graph(tight), is_optimum_of(tight, settled)
  require chosen == settled.edges.map(edge => tie.graph.edges.get(edge.source) else edge)
  claim search.is_matching_of(tie.graph, chosen) and reaches_bound(tie.optimum, chosen)
  claim keeps_most(tie.graph, tie.earlier, chosen)

  (graph, optimum) = (tie.graph, tie.optimum)
  prove every i, edge in settled.edges {
    tie.is_copy(edge)
      and graph.edges.has(chosen[i])
      and have_same_ends(chosen[i], edge)
      and slack_of(optimum, chosen[i]) == 0
      and edge.score == tie.score(chosen[i])
  }

  tie_scores_add_up(tie, chosen)
  prove score_of(settled.edges) == chosen.sum(edge => tie.score(edge))
  best_does_every_duty(graph, optimum, chosen)

  // It does as many duties as the first answer, since what it keeps can't make up for one.
  best_does_every_duty(graph, optimum, optimum.edges)
  tight_scores_no_more(tie, tight, settled, optimum.edges)
  prove duties_done(optimum, chosen) == all_duties(optimum)

  prove every rival: List<Edge> {
    if is_matching(graph, rival) and score_of(rival) >= score_of(chosen) {
      count_kept(tie.earlier, rival) <= count_kept(tie.earlier, chosen)
    }
  } by {
    best_does_every_duty(graph, optimum, rival)
    tight_scores_no_more(tie, tight, settled, rival)
  }
}

proof fn nothing_is_kept(graph: Graph, earlier: Earlier, edges: [Edge]) {
  require every edge in graph.edges { not is_earlier(earlier, edge) }
  claim keeps_most(graph, earlier, edges)
}
