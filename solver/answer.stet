// Reads the matching and its duals out of a search whose clock has stopped.
part of search

pub data Optimum {
  // The `source` of each matched edge, in the order of their lower vertices.
  matched: List<Size>,
  // Each vertex and its dual, in the order that `odd_sets` refers to.
  duals: List<(Vertex, Int)>,
  odd_sets: List<OddSet>,
  // The matched edges themselves.
  edges: ProofOnly<List<Edge>> = proof_only([]),
}

// Whether the edges are a matching, and the duals are a certificate whose bound it reaches.
pub spec fn is_optimum_of(graph: Graph, optimum: Optimum) -> Bool {
  is_matching_of(graph, optimum.edges)
    and optimum.edges.size <= graph.vertex_count
    and optimum.matched == optimum.edges.map(edge => edge.source)
    and are_duals_of(graph, optimum.duals, optimum.odd_sets)
    and are_worth_two(optimum.odd_sets)
    and optimum.odd_sets.size <= optimum.duals.size
    and optimum.duals.sum(entry => entry.1) + bound_of_sets(optimum.odd_sets)
      <= 2 * optimum.edges.sum(edge => edge.score)
}

// A blossom's dual is even, and one of 0 isn't listed.
pub spec fn are_worth_two(sets: [OddSet]) -> Bool {
  every set in sets { set.value >= 2 }
}

pub spec fn is_matching_of(graph: Graph, edges: [Edge]) -> Bool {
  every i, edge in edges {
    graph.edges.has(edge) and every j in 0..i {
      edges[j].low < edge.low and edges[j].high != edge.low and edges[j].high != edge.high
    }
  }
}

pub spec fn are_duals_of(graph: Graph, duals: [(Vertex, Int)], sets: [OddSet]) -> Bool {
  duals.size <= graph.vertex_count
    and (every i, entry in duals {
      entry.0 < graph.vertex_count and entry.1 >= 0 and every j in 0..i { duals[j].0 != entry.0 }
    })
    and (every vertex in 0..graph.vertex_count {
      any entry in duals { entry.0 == vertex }
    })
    and are_in_order(sets)
    and (every set in sets {
      set.start < set.end <= duals.size and (set.end - set.start) % 2 == 1 and set.value >= 0
    })
    and every edge in graph.edges {
      any a in 0..duals.size {
        any b in 0..duals.size { is_covered_at(duals, sets, edge, a, b) }
      }
    }
}

// Whether an edge's ends are at these positions, and their duals cover it.
pub spec fn is_covered_at(
  duals: [(Vertex, Int)],
  sets: [OddSet],
  edge: Edge,
  a: Int,
  b: Int,
) -> Bool {
  duals.get(a) is some(low)
    and duals.get(b) is some(high)
    and low.0 == edge.low
    and high.0 == edge.high
    and 2 * edge.score <= low.1 + high.1 + value_around(sets, min(a, b), max(a, b) + 1)
}

fn Search.into_optimum(edit self) -> Optimum {
  proved require @is_sound(), @time_left() == 0
  claim is_optimum_of(@graph, result)

  var optimum = Optimum { matched: [], duals: [], odd_sets: [] }
  var ledger: ProofOnly<Ledger> = proof_only(@first_ledger())
  proof @listing_starts(optimum)
  var is_listed = List.filled(@vertices.size, false)
  for vertex in 0..@vertices.size {
    spec listing = @listing(ledger, optimum, [])

    invariant listing.is_sound() and is_listed.size == @vertices.size
    invariant optimum.odd_sets.size <= optimum.duals.size
    invariant every v, listed in is_listed {
      listed == listing.is_begun(v) and (listed or v >= vertex)
    }

    if is_listed[vertex] { continue }
    start = optimum.duals.size
    spec before = listing
    @unpack(@blossoms.top(vertex), edit optimum, edit ledger)
    proof before.describe_entries()
    proof @listing(ledger, optimum, []).describe_entries()
    spec was_listed = is_listed
    added = optimum.duals[start..]
    for done, entry in added {
      invariant every v, listed in is_listed {
        listed == (was_listed[v] or any i in 0..done { added[i].0 == v })
      }

      is_listed[entry.0] = true
    }
  }

  proof @listing(ledger, optimum, []).ends_with_duals()
  @add_matched(edit optimum, proof_only(ledger.credits))
  optimum
}

// Opens a node all the way down, and lists its vertices and blossoms.
fn Search.unpack(edit self, top: Node, edit optimum: Optimum, edit ledger: ProofOnly<Ledger>) {
  spec was = (old self).listing(old ledger, old optimum, [])
  proved require was.is_sound(), @blossoms.is_top(top), was.start(top) < 0
  claim if are_worth_two(old optimum.odd_sets) { are_worth_two(optimum.odd_sets) }
  claim optimum.odd_sets.size - old optimum.odd_sets.size
    <= optimum.duals.size - old optimum.duals.size
  claim @listing(ledger, optimum, []).is_sound() and (old optimum.duals).is_prefix_of(optimum.duals)
  claim every v in 0..@vertices.size {
    if was.forest.top(v) == top { @listing(ledger, optimum, []).is_begun(v) }
  }

  var stack: List<Node> = [top]
  ledger = proof_only(Ledger { ..ledger, starts: ledger.starts.set(top, optimum.duals.size) })
  proof stacking_keeps_listing(was, @listing(ledger, optimum, stack), top)
  loop {
    spec listing = @listing(ledger, optimum, stack)

    invariant if are_worth_two(old optimum.odd_sets) { are_worth_two(optimum.odd_sets) }
    invariant optimum.odd_sets.size - old optimum.odd_sets.size
      <= optimum.duals.size - old optimum.duals.size + stack.size
    invariant listing.is_sound() and (old optimum.duals).is_prefix_of(optimum.duals)
    invariant every v in 0..@vertices.size {
      if was.forest.top(v) == top { listing.is_begun(v) }
    }

    decreases (listing.limit() - optimum.duals.size, listing.end(stack.last() else 0))

    spec before = listing
    node = stack.pop() else return
    proof before.describe_next(node)
    if @blossoms.is_vertex(node) {
      optimum.duals.push((node, @vertices[node].dual.at(@alarms.now)))
      proof entry_keeps_listing(before, @listing(ledger, optimum, stack), node)
      continue
    }

    start = optimum.duals.size
    value = @nodes[node].dual.at(@alarms.now)
    if value != 0 {
      optimum.odd_sets.push(OddSet { start, end: start + @blossoms.size_of(node), value })
    }

    petals = @open(node)
    proof turning_keeps_children(before.forest.blossoms, node, petals)
    children = petals.map(petal => petal.child)
    stack.extend(children)
    ledger = proof_only(before.ledger_after(node, children))
    proof {
      after = @listing(ledger, optimum, stack)
      opening_keeps_balance(before, after, node, petals, children)
      opening_keeps_layout(before, after, node, petals, children)
      opening_keeps_cover(before, after, node, petals, children)
    }
  }
}

// Lists the matched edges, once every blossom is open.
fn Search.add_matched(self, edit optimum: Optimum, credits: ProofOnly<Numbers>) {
  spec forest = Forest { ..@forest(), duals: credits }
  proved require forest.pairs_vertices(), optimum.matched.size == 0, optimum.edges.size == 0
  claim is_matching_of(@graph, optimum.edges) and optimum.edges.size <= @vertices.size
  claim optimum.matched == optimum.edges.map(edge => edge.source)
  claim 2 * optimum.edges.sum(edge => edge.score) == credits.list.sum()

  spec var left = credits.list
  for vertex in 0..@vertices.size {
    // Each chosen edge is tight, so it uses up exactly the credits of its two ends.
    invariant forest.has_chosen(vertex, optimum.edges, left)

    proof forest.choosing_goes_on(vertex, optimum.edges, left)
    if @nodes[vertex].base is :matched(mate) and vertex < mate.to {
      optimum.matched.push(@graph.edges[mate.edge].source)
      optimum.edges = proof_only(optimum.edges + [@graph.edges[mate.edge]])
      spec left = forest.left_after(vertex, left)
    }
  }

  prove left.sum() == 0
}
