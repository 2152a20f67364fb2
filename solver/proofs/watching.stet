// Why no alarm rings too late.
part of search

spec fn Search.label_of(self, vertex: Int) -> Label { @vertices.get(vertex)?.label else :odd }

spec fn Search.at_zero(self, vertex: Int) -> Int { @vertices.get(vertex)?.dual.at_zero else 0 }

spec fn Search.reach_of(self, even: Int, edge: Int) -> Int {
  @at_zero(even) - 2 * (@graph.edges.get(edge)?.score else 0)
}

spec fn Search.is_current(self, approach: Approach) -> Bool {
  @graph.has(approach.link)
    and @label_of(approach.link.to) == :even
    and approach.reach == @reach_of(approach.link.to, approach.link.edge)
}

// Whether all the vertices in this one's top-level node have this label.
spec fn Search.is_whole_node(self, vertex: Int, label: Label) -> Bool {
  0 <= vertex < @vertices.size and every other in 0..@vertices.size {
    if @blossoms.top_of(other) == @blossoms.top_of(vertex) { @label_of(other) == label }
  }
}

// Whether an alarm will ring by half of `doubled`, or is being handled.
spec fn Search.rings_by(self, id: Int, doubled: Int) -> Bool {
  (@rung is some(rung) and rung == id) or 2 * @alarms.time_of(id) <= doubled
}

// What `scan` sees to for a link from an even vertex.
spec fn Search.has_noticed(self, link: Link) -> Bool {
  reach = @reach_of(link.from, link.edge)
  other = @vertices.get(link.to) else return false
  (other.nearest is some(nearest) and nearest.reach <= reach)
    and (other.label != :even
      or @pending.of(link.to) == 1
      or @blossoms.top_of(link.from) == @blossoms.top_of(link.to)
      or @rings_by(@nodes.size + link.edge, reach + other.dual.at_zero))
}

spec fn Search.is_scanned(self, vertex: Int) -> Bool {
  @label_of(vertex) == :even and @pending.of(vertex) != 1
}

// Each edge that's getting tighter has an alarm, and so does each vertex whose dual is falling,
// unless it's waiting for `scan` or `watch`.
spec fn Search.is_alert(self) -> Bool {
  (every index, edge in @graph.edges {
    link = Link { from: edge.low, to: edge.high, edge: index }
    (if @is_scanned(edge.low) { @has_noticed(link) })
      and if @is_scanned(edge.high) { @has_noticed(link.reversed()) }
  })
    and (every vertex, state in @vertices {
      if @is_scanned(vertex) { @rings_by(vertex, 2 * state.dual.at_zero) }
    })
    and every vertex, state in @vertices {
      if state.label == :idle and @pending.of(vertex) != 1 and state.nearest is some(nearest) {
        @rings_by(vertex, 2 * (nearest.reach + state.dual.at_zero))
      }
    }
}

// No label has changed, the clock hasn't moved, and no alarm has been put off.
spec fn Search.has_only_set_alarms(self, was: Search) -> Bool {
  @alarms.is_no_later_than(was.alarms)
    and every vertex in 0..@vertices.size { @label_of(vertex) == was.label_of(vertex) }
}

spec fn Search.has_relabeled(self, was: Search, node: Int, label: Label) -> Bool {
  every vertex in 0..@vertices.size {
    @label_of(vertex) == if @blossoms.top_of(vertex) == node { label } else { was.label_of(vertex) }
  }
}

spec fn Search.has_cleared(self, was: Search, vertices: [Vertex]) -> Bool {
  every v in 0..@vertices.size {
    @pending.of(v) == if vertices.has(v) { 0 } else { was.pending.of(v) }
  }
}

// These vertices are idle, and no others are pending.
spec fn Search.awaits_watching(self, vertices: [Vertex]) -> Bool {
  (every v in vertices { v < @vertices.size and @label_of(v) == :idle })
    and every v in 0..@vertices.size { vertices.has(v) or @pending.of(v) == 0 }
}

// An odd blossom's alarm rings by the time that its dual reaches 0.
spec fn Search.watches(self, node: Int) -> Bool {
  node < @vertices.size
    or @forest().node(node).label != :odd
    or @rings_by(node, 2 * @alarms.now + @duals.of(node))
}

spec fn Search.watches_blossoms(self) -> Bool {
  every node in @vertices.size..@nodes.size { @watches(node) }
}
