// Why the duals of the graph with a chain give a reason about the required vertices.
part of shortage

// The groups are odd, nobody is listed twice, and only a shared partner is next to a group. This is
// what's asked of a reason, apart from being required and the count.
spec fn is_barrier(graph: Graph, reason: Reason<Vertex>) -> Bool {
  are_groups(graph, reason.groups, reason.shared_partners)
    and every i, vertex in reason.shared_partners {
      vertex < graph.vertex_count and every j in 0..i { reason.shared_partners[j] != vertex }
    }
}

spec fn are_groups(graph: Graph, groups: [List<Vertex>], partners: [Vertex]) -> Bool {
  (every members in groups { is_group(graph, members, partners) }) and are_disjoint(groups)
}

pub spec fn are_disjoint(groups: [List<Vertex>]) -> Bool {
  every i, members in groups {
    every j in 0..i {
      every vertex in members { not groups[j].has(vertex) }
    }
  }
}

pub spec fn is_group(graph: Graph, members: [Vertex], partners: [Vertex]) -> Bool {
  members.size % 2 == 1
    and (every i, vertex in members {
      vertex < graph.vertex_count
        and not partners.has(vertex)
        and every j in 0..i { members[j] != vertex }
    })
    and every edge in graph.edges { keeps_in(members, partners, edge.low, edge.high) }
}

pub spec fn keeps_in(members: [Vertex], partners: [Vertex], a: Vertex, b: Vertex) -> Bool {
  members.has(a) == members.has(b) or partners.has(a) or partners.has(b)
}

pub spec fn is_reason_in(graph: Graph, is_required: [Bool], reason: Reason<Vertex>) -> Bool {
  is_barrier(graph, reason)
    and every members in reason.groups { are_required(members, is_required) }
}

spec fn are_required(members: [Vertex], is_required: [Bool]) -> Bool {
  every vertex in members { is_required.get(vertex) == true }
}

spec fn has_edge(edges: [Edge], low: Int, high: Int) -> Bool {
  any edge in edges { edge.low == low and edge.high == high }
}

// An edge of the chain has an end on the chain, and no required end. Any other is the graph's.
spec fn is_chained_edge(graph: Graph, is_required: [Bool], total: Int, edge: Edge) -> Bool {
  edge.score == 1
    and edge.high < total
    and if edge.high < graph.vertex_count {
      graph.edges.get(edge.source) is some(source)
        and source.low == edge.low
        and source.high == edge.high
    } else {
      is_required.get(edge.low) != true
    }
}

spec fn keeps_edges(given: [Edge], is_required: [Bool], edges: [Edge]) -> Bool {
  every edge in given {
    if is_required.get(edge.low) == true or is_required.get(edge.high) == true {
      has_edge(edges, edge.low, edge.high)
    }
  }
}

spec fn has_path(edges: [Edge], from: Int, to: Int) -> Bool {
  every joint in from..to { has_edge(edges, joint, joint + 1) }
}

spec fn has_hooks(edges: [Edge], is_required: [Bool], done: Int) -> Bool {
  every vertex in 0..done {
    is_required.get(vertex) == true
      or (has_edge(edges, vertex, is_required.size + vertex)
        and has_edge(edges, vertex, is_required.size + vertex + 1))
  }
}

spec fn is_chained(graph: Graph, is_required: [Bool], extended: Graph) -> Bool {
  is_required.size == graph.vertex_count
    and extended.vertex_count > 2 * graph.vertex_count
    and (every edge in extended.edges {
      is_chained_edge(graph, is_required, extended.vertex_count, edge)
    })
    and keeps_edges(graph.edges, is_required, extended.edges)
    and has_path(extended.edges, graph.vertex_count, extended.vertex_count - 1)
    and has_hooks(extended.edges, is_required, graph.vertex_count)
}

// If the required vertices can't be covered, nor can the graph with the chain.
proof fn some_vertex_is_left(graph: Graph, is_required: [Bool], extended: Graph, edges: [Edge]) {
  require is_chained(graph, is_required, extended), cannot_cover(graph, is_required)
  require is_matching(extended, edges), edges.size <= extended.vertex_count
  claim 2 * edges.size < extended.vertex_count

  inner = edges.filter(edge => edge.high < graph.vertex_count)
  prove is_matching(extended, inner) by {
    filter_keeps_matching(extended, edges, graph.vertex_count)
  }

  cover = inner.map(edge => graph.edges.get(edge.source) else edge)
  prove every i, edge in inner {
    cover[i].low == edge.low and cover[i].high == edge.high and graph.edges.has(cover[i])
  }

  prove not covers(cover, is_required)
  if range_list(0, is_required.size)
        .first_where(vertex => is_required[vertex] and not touches(cover, vertex))
      is some(left) {
    prove not touches(edges, left)
    ends = edges.map(edge => edge.low) + edges.map(edge => edge.high) + [left]
    pigeonhole_in_range(ends, vertex => vertex, 0, extended.vertex_count)
  }
}

proof fn filter_keeps_matching(graph: Graph, edges: [Edge], below: Int) {
  require is_matching(graph, edges)
  decreases edges.size
  claim is_matching(graph, edges.filter(edge => edge.high < below))

  if edges.size > 0 { filter_keeps_matching(graph, edges[..edges.size - 1], below) }
}

// What's left of a barrier without the chain is a reason, and its count is at most 1 worse.
proof fn dropping_chain_leaves_reason(
  graph: Graph,
  is_required: [Bool],
  extended: Graph,
  barrier: Reason<Vertex>,
  reason: Reason<Vertex>,
) {
  require is_chained(graph, is_required, extended), is_barrier(extended, barrier)
  require reason.groups == barrier.groups.filter(members => are_required(members, is_required))
  require reason.shared_partners
    == barrier.shared_partners.filter(vertex => vertex < graph.vertex_count)
  claim is_reason_in(graph, is_required, reason)
  claim reason.groups.size - reason.shared_partners.size
    >= barrier.groups.size - barrier.shared_partners.size - 1

  prove every members in reason.groups { is_group(graph, members, reason.shared_partners) } by {
    required_group_stays(graph, is_required, extended, members, barrier.shared_partners)
  }

  last = extended.vertex_count - 1
  few_groups_touch_chain(graph, is_required, extended, barrier, last)

  // The groups that are dropped are exactly those that touch the chain.
  prove barrier.groups.count(members => touches_chain(members, is_required, last))
      + reason.groups.size
    == barrier.groups.size
}

proof fn required_group_stays(
  graph: Graph,
  is_required: [Bool],
  extended: Graph,
  members: [Vertex],
  partners: [Vertex],
) {
  require is_chained(graph, is_required, extended),
    is_group(extended, members, partners),
    are_required(members, is_required)
  claim is_group(graph, members, partners.filter(vertex => vertex < graph.vertex_count))

  prove every edge in graph.edges { keeps_in(members, partners, edge.low, edge.high) }
}

// Whether a group has a vertex of the chain up to `joint`, or one that's hooked on to that part.
spec fn touches_chain(members: [Vertex], is_required: [Bool], joint: Int) -> Bool {
  count = is_required.size
  any vertex in members {
    if vertex < count {
      not is_required[vertex] and count + vertex < joint
    } else {
      vertex <= joint
    }
  }
}

// Along the chain, a new group can only begin just after a shared partner.
proof fn few_groups_touch_chain(
  graph: Graph,
  is_required: [Bool],
  extended: Graph,
  barrier: Reason<Vertex>,
  joint: Int,
) {
  require is_chained(graph, is_required, extended), is_barrier(extended, barrier)
  require graph.vertex_count <= joint < extended.vertex_count
  decreases joint
  claim barrier.groups.count(members => touches_chain(members, is_required, joint))
    <= 1 + barrier.shared_partners.count(vertex => graph.vertex_count <= vertex < joint)

  (groups, partners, count) = (barrier.groups, barrier.shared_partners, graph.vertex_count)
  if joint == count {
    one_group_has(groups, joint)
  } else {
    before = joint - 1
    few_groups_touch_chain(graph, is_required, extended, barrier, before)
    hooked = before - count
    newcomer = if partners.has(joint) and hooked < count { hooked } else { joint }
    prove every members in groups {
      if touches_chain(members, is_required, joint) {
        touches_chain(members, is_required, before)
          or (partners.has(before) and members.has(newcomer))
      }
    } by {
      next_link_adds_little(graph, is_required, extended, members, partners, joint)
    }

    if partners.has(before) {
      prove groups.count(members => touches_chain(members, is_required, joint))
        <= groups.count(members => touches_chain(members, is_required, before))
          + groups.count(members => members.has(newcomer))
    }
  }
}

proof fn next_link_adds_little(
  graph: Graph,
  is_required: [Bool],
  extended: Graph,
  members: [Vertex],
  partners: [Vertex],
  joint: Int,
) {
  spec hooked = joint - 1 - graph.vertex_count

  require is_chained(graph, is_required, extended), is_group(extended, members, partners)
  require graph.vertex_count < joint < extended.vertex_count
  require touches_chain(members, is_required, joint)

  claim touches_chain(members, is_required, joint - 1)
    or (partners.has(joint - 1)
      and members.has(
        if partners.has(joint) and hooked < graph.vertex_count { hooked } else { joint }
      ))
}

proof fn one_group_has(groups: [List<Vertex>], vertex: Vertex) {
  require are_disjoint(groups)
  decreases groups.size
  claim groups.count(members => members.has(vertex)) <= 1

  if groups.size > 0 { one_group_has(groups[..groups.size - 1], vertex) }
}

// No odd set crosses `at`, and those before it are the first `count`.
spec fn is_cut(sets: [OddSet], count: Int, at: Int) -> Bool {
  every i, set in sets {
    if i < count { set.end <= at } else { set.start >= at }
  }
}

spec fn is_unweighted_optimum(graph: Graph, optimum: Optimum) -> Bool {
  are_duals_of(graph, optimum.duals, optimum.odd_sets)
    and every edge in graph.edges { edge.score == 1 }
}

spec fn partners_in(duals: [(Vertex, Int)]) -> [Vertex] {
  duals.filter(entry => entry.1 >= 2).map(entry => entry.0)
}

// The total of the duals, less 1 for each shared partner.
spec fn excess_of(duals: [(Vertex, Int)]) -> Int {
  duals.sum(entry => if entry.1 >= 2 { entry.1 - 1 } else { entry.1 })
}

proof fn zero_duals_make_group(
  graph: Graph,
  optimum: Optimum,
  start: Int,
  end: Int,
  members: [Vertex],
) {
  spec duals = optimum.duals

  require is_unweighted_optimum(graph, optimum),
    0 <= start < end <= duals.size,
    (end - start) % 2 == 1
  require every set in optimum.odd_sets {
    set.end <= start or set.start >= end or (start <= set.start and set.end <= end)
  }

  require every at in start..end { duals[at].1 == 0 }
  require is_permutation(members, duals[start..end].map(entry => entry.0))

  claim is_group(graph, members, partners_in(duals))
  claim every vertex in members {
    any at in start..end { duals[at].0 == vertex }
  }

  prove every at, entry in duals { members.has(entry.0) == (start <= at < end) }
  prove every entry in duals { partners_in(duals).has(entry.0) == (entry.1 >= 2) }
}

proof fn duals_list_every_vertex(graph: Graph, optimum: Optimum) {
  require are_duals_of(graph, optimum.duals, optimum.odd_sets)
  claim optimum.duals.size == graph.vertex_count

  pigeonhole(
    range_list(0, graph.vertex_count),
    vertex => vertex,
    optimum.duals.map(entry => Int(entry.0)),
  )
}
