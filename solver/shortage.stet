// Finds a reason why no matching covers every required vertex.
//
// It turns that into a question about covering all the vertices, by adding a chain that can take up
// any of the others that are left over. The search then finds the most pairs in that graph, and its
// duals show why there aren't more. That's Tutte's theorem: a few vertices are the only way out of
// too many odd groups. At most one more group touches the chain than the chain has such vertices,
// so dropping all of those leaves a reason about the required vertices alone.
part proofs/shortage

import ../certificate { OddSet }
import ../proofs/duality { bound_of_sets, value_around }
import ../reasons { Reason }
import ./graph { Edge, Graph, Vertex }
import ./proofs/covering { cannot_cover, covers, is_matching, touches }
import ./search { Optimum, are_duals_of, is_covered_at, is_optimum_of }

// `missed` is how many required vertices have to be left out. It only affects how short the reason
// is.
pub fn find_reason(graph: Graph, is_required: [Bool], missed: Size) -> Reason<Vertex> {
  require is_required.size == graph.vertex_count
  claim is_reason_in(graph, is_required, result)
  claim if cannot_cover(graph, is_required) { result.groups.size > result.shared_partners.size }

  // If the chain's own vertices can't come out even, it competes for the shared partners, and the
  // reason may take in groups that aren't short of one. So its length follows `missed`. A reason
  // has been found every time, but it's only proved to be when the vertices are even in number.
  if missed % 2 == 1 {
    reason = reason_with_chain(graph, is_required, graph.vertex_count + 1)
    if reason.groups.size > reason.shared_partners.size { return reason }
  }

  reason_with_chain(graph, is_required, graph.vertex_count + 2)
}

fn reason_with_chain(graph: Graph, is_required: [Bool], length: Size) -> Reason<Vertex> {
  proved require is_required.size == graph.vertex_count < length
  claim is_reason_in(graph, is_required, result)
  claim if cannot_cover(graph, is_required) and (graph.vertex_count + length) % 2 == 0 {
    result.groups.size > result.shared_partners.size
  }

  is_member = is_required + List.filled(length, false)
  extended = with_chain(graph, is_required, is_member.size)
  optimum = search.find_optimum(extended)
  barrier = barrier_of(extended, optimum)
  reason = Reason<Vertex> {
    groups: barrier.groups.filter(group => group.all(vertex => is_member[vertex])),
    shared_partners: barrier.shared_partners.filter(vertex => vertex < graph.vertex_count),
  }

  proof {
    if cannot_cover(graph, is_required) {
      some_vertex_is_left(graph, is_required, extended, optimum.edges)
    }
  }

  proof dropping_chain_leaves_reason(graph, is_required, extended, barrier, reason)
  reason
}

// Keeps the edges that have a required end, and adds a path of new vertices up to `total`. Each
// vertex that isn't required is joined to both ends of a link of its own, so a path runs through
// the chain and any choice of those. Every edge scores 1.
fn with_chain(graph: Graph, is_required: [Bool], total: Size) -> Graph {
  proved require is_required.size == graph.vertex_count, 2 * graph.vertex_count < total <= 1 << 48
  claim result.vertex_count == total and is_chained(graph, is_required, result)

  count = graph.vertex_count
  var edges = List<Edge>()
  for source, edge in graph.edges {
    invariant every it in edges { is_chained_edge(graph, is_required, total, it) }
    invariant keeps_edges(graph.edges[..source], is_required, edges)

    if is_required[edge.low] or is_required[edge.high] {
      edges.push(Edge { ..edge, score: 1, source })
    }
  }

  for joint in count..total - 1 {
    invariant every it in edges { is_chained_edge(graph, is_required, total, it) }

    edges.push(Edge { low: joint, high: joint + 1, score: 1, source: 0 })
  }

  for vertex in 0..count {
    invariant every it in edges { is_chained_edge(graph, is_required, total, it) }
    invariant keeps_edges(graph.edges, is_required, edges) and has_path(edges, count, total - 1)
    invariant has_hooks(edges, is_required, vertex)

    if is_required[vertex] { continue }
    edges.push(Edge { low: vertex, high: count + vertex, score: 1, source: 0 })
    edges.push(Edge { low: vertex, high: count + vertex + 1, score: 1, source: 0 })
  }

  Graph.new(total, edges)
}

// When every edge scores 1, a group is an outermost odd set or a lone vertex whose duals are all 0.
// An edge that leaves it can only be covered by a dual of 2 at its other end, a shared partner.
fn barrier_of(graph: Graph, optimum: Optimum) -> Reason<Vertex> {
  proved require is_optimum_of(graph, optimum), every edge in graph.edges { edge.score == 1 }
  claim is_barrier(graph, result)
  claim result.groups.size - result.shared_partners.size
    >= graph.vertex_count - 2 * optimum.edges.size

  (duals, sets) = (optimum.duals[..], optimum.odd_sets[..])
  shared_partners = duals.filter(entry => entry.1 >= 2).map(entry => entry.0)
  var groups = List<List<Vertex>>(), start = 0, next = 0
  while start < duals.size {
    invariant 0 <= start <= duals.size and 0 <= next <= sets.size and is_cut(sets, next, start)
    invariant are_groups(graph, groups, partners_in(duals))
    invariant every members in groups {
      every at in start..duals.size { not members.has(duals[at].0) }
    }

    invariant groups.size + excess_of(duals[..start]) + bound_of_sets(sets[..next]) >= start
    decreases duals.size - start

    end = if sets.get(next) is some(set) and set.start == start { set.end } else { start + 1 }
    spec first = next
    prove every set in sets {
      set.end <= start or set.start >= end or (start <= set.start and set.end <= end)
    }

    while next < sets.size and sets[next].start < end {
      invariant first <= next <= sets.size and every i in 0..next { sets[i].end <= end }
      invariant bound_of_sets(sets[..next])
        >= bound_of_sets(sets[..first]) + if next > first { end - start - 1 } else { 0 }
      decreases sets.size - next

      next += 1
    }

    prove excess_of(duals[..end]) == excess_of(duals[..start]) + excess_of(duals[start..end])
    if duals[start..end].all(entry => entry.1 == 0) {
      members = duals[start..end].map(entry => entry.0).sorted()
      proof zero_duals_make_group(graph, optimum, start, end, members)
      groups.push(members)
    }

    start = end
  }

  proof duals_list_every_vertex(graph, optimum)
  prove optimum.edges.sum(edge => edge.score) == optimum.edges.size
  prove excess_of(duals) + shared_partners.size == duals.sum(entry => entry.1)
  Reason { groups, shared_partners }
}
