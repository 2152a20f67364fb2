// Finds a reason why no matching covers every required vertex.
//
// It turns that into a question about covering all the vertices, by adding a chain that can take up
// any of the others that are left over. The search then finds the most pairs in that graph, and its
// duals show why there aren't more. That's Tutte's theorem: a few vertices are the only way out of
// too many odd groups. At most one more group touches the chain than the chain has such vertices,
// so dropping all of those leaves a reason about the required vertices alone.
import ../reasons { Reason }
import ./graph { Edge, Graph, Vertex }
import ./search { Optimum }

// `missed` is how many required vertices have to be left out. It only affects how short the reason
// is.
pub fn find_reason(graph: Graph, is_required: [Bool], missed: Size) -> Reason<Vertex> {
  // If the chain's own vertices can't come out even, it competes for the shared partners, and the
  // reason may take in groups that aren't short of one. So its length follows `missed`. A reason
  // has been found every time, but it's only proved to be when the vertices are even in number.
  if missed % 2 == 1 {
    reason = reason_with_chain(graph, is_required, graph.vertex_count + 1)
    if reason.groups.size > reason.shared_partners.size { return reason }
  }

  reason_with_chain(graph, is_required, graph.vertex_count + 2)
}

fn reason_with_chain(graph: Graph, is_required: [Bool], length: Size) -> Reason<Vertex> {
  is_member = is_required + List.filled(length, false)
  extended = with_chain(graph, is_required, is_member.size)
  barrier = barrier_of(search.find_optimum(extended))
  Reason {
    groups: barrier.groups.filter(group => group.all(vertex => is_member[vertex])),
    shared_partners: barrier.shared_partners.filter(vertex => vertex < graph.vertex_count),
  }
}

// Keeps the edges that have a required end, and adds a path of new vertices up to `total`. Each
// vertex that isn't required is joined to both ends of a link of its own, so a path runs through
// the chain and any choice of those. Every edge scores 1.
fn with_chain(graph: Graph, is_required: [Bool], total: Size) -> Graph {
  count = graph.vertex_count
  var edges = List<Edge>()
  for source, edge in graph.edges {
    if is_required[edge.low] or is_required[edge.high] {
      edges.push(Edge { ..edge, score: 1, source })
    }
  }

  for joint in count..total - 1 {
    edges.push(Edge { low: joint, high: joint + 1, score: 1, source: 0 })
  }

  for vertex in 0..count {
    if is_required[vertex] { continue }
    edges.push(Edge { low: vertex, high: count + vertex, score: 1, source: 0 })
    edges.push(Edge { low: vertex, high: count + vertex + 1, score: 1, source: 0 })
  }

  Graph.new(total, edges)
}

// When every edge scores 1, a group is an outermost odd set or a lone vertex whose duals are all 0.
// An edge that leaves it can only be covered by a dual of 2 at its other end, a shared partner.
fn barrier_of(optimum: Optimum) -> Reason<Vertex> {
  (duals, sets) = (optimum.duals[..], optimum.odd_sets[..])
  shared_partners = duals.filter(entry => entry.1 >= 2).map(entry => entry.0)
  var groups = List<List<Vertex>>(), start = 0, next = 0
  while start < duals.size {
    end = if sets.get(next) is some(set) and set.start == start { set.end } else { start + 1 }
    while next < sets.size and sets[next].start < end { next += 1 }
    if duals[start..end].all(entry => entry.1 == 0) {
      groups.push(duals[start..end].map(entry => entry.0).sorted())
    }

    start = end
  }

  Reason { groups, shared_partners }
}
