// What's true inside a blossom. Its vertices' duals all move together, and its own makes up for
// that. So its edges stay as tight, or as slack, as they were when it was made.
part of search

spec data Cycles { graph: Graph, blossoms: Blossoms, duals: Numbers, births: List<Numbers> }

spec fn Search.cycles(self) -> Cycles {
  Cycles { graph: @graph, blossoms: @blossoms, duals: @duals, births: @births }
}

spec fn Cycles.birth(self, blossom: Int) -> Numbers {
  @births.get(blossom) else Numbers { list: [] }
}

// When the blossom was made, its cycle was tight, and the edges between its children were covered.
spec fn Cycles.was_sound_at_birth(self, blossom: Int) -> Bool {
  opaque
  petals = @blossoms.petals_of(blossom)
  birth = @birth(blossom)
  (every i, petal in petals {
    is_tight(@graph, birth, petal.link)
      and @blossoms.holds(petal.child, petal.link.from)
      and @blossoms.holds(child_or(petals, i + 1, petals[0].child), petal.link.to)
      and @makes_up_for(petal.child, birth)
  })
    and every edge in @graph.edges {
      if @blossoms.holds(blossom, edge.low) and @blossoms.holds(blossom, edge.high) {
        birth.of(edge.low) + birth.of(edge.high) >= 2 * edge.score or any petal in petals {
          @blossoms.holds(petal.child, edge.low) and @blossoms.holds(petal.child, edge.high)
        }
      }
    }
}

// A blossom's dual is twice what its vertices' duals have fallen by, from its birth to `later`.
spec fn Cycles.makes_up_for(self, node: Int, later: Numbers) -> Bool {
  node < @blossoms.vertex_count() or every v in 0..@blossoms.vertex_count() {
    if @blossoms.holds(node, v) { @duals.of(node) == 2 * (@birth(node).of(v) - later.of(v)) }
  }
}

spec fn Cycles.is_sound(self) -> Bool {
  @blossoms.is_valid()
    and @blossoms.vertex_count() == @graph.vertex_count
    and @births.size == @blossoms.node_count()
    and every blossom in @blossoms.vertex_count()..@blossoms.node_count() {
      (if @blossoms.is_used(blossom) { @was_sound_at_birth(blossom) })
        and if @blossoms.is_top(blossom) { @makes_up_for(blossom, @duals) }
    }
}

// Nothing changes inside a blossom.
proof fn inside_stays(was: Cycles, now: Cycles, blossom: Int) {
  require was.is_sound(), was.blossoms.is_used(blossom), blossom >= was.blossoms.vertex_count()
  require identical(now.graph, was.graph),
    now.blossoms.vertex_count() == was.blossoms.vertex_count()
  require now.blossoms.petals_of(blossom) == was.blossoms.petals_of(blossom)
  require now.blossoms.members_of(blossom) == was.blossoms.members_of(blossom),
    now.birth(blossom) == was.birth(blossom)
  require every node in 0..was.blossoms.node_count() {
    if was.blossoms.is_used(node) and not was.blossoms.is_top(node) {
      now.blossoms.members_of(node) == was.blossoms.members_of(node)
        and (node < was.blossoms.vertex_count()
          or (now.duals.of(node) == was.duals.of(node) and now.birth(node) == was.birth(node)))
    }
  }

  claim now.was_sound_at_birth(blossom)

  petals = was.blossoms.petals_of(blossom)
  was.blossoms.describe(blossom)

  prove every petal in petals {
    every v: Int {
      now.blossoms.holds(petal.child, v) == was.blossoms.holds(petal.child, v)
    }
  }

  prove every v: Int {
    now.blossoms.holds(blossom, v) == was.blossoms.holds(blossom, v)
  }

  unfold was.was_sound_at_birth(blossom)
}

proof fn shrinking_keeps_cycles(was: Cycles, now: Cycles, blossom: Node, petals: [Petal]) {
  require was.is_sound(), is_feasible(was.graph.edges, was.blossoms, was.duals)
  require is_shrunk(was.blossoms, now.blossoms, blossom, petals), identical(now.graph, was.graph)
  require now.duals == was.duals.set(blossom, 0),
    now.births == was.births.with_item_at(blossom, was.duals)
  require every i, petal in petals {
    was.blossoms.is_top(petal.child)
      and is_tight(was.graph, was.duals, petal.link)
      and was.blossoms.top_of(petal.link.from) == petal.child
      and was.blossoms.top_of(petal.link.to) == child_or(petals, i + 1, petals[0].child)
  }

  claim now.is_sound()

  count = was.blossoms.vertex_count()
  prove every node in 0..was.blossoms.node_count() {
    node == blossom or every v: Int { now.blossoms.holds(node, v) == was.blossoms.holds(node, v) }
  }

  prove every petal in petals { now.makes_up_for(petal.child, was.duals) }
  prove now.was_sound_at_birth(blossom) by { unfold now.was_sound_at_birth(blossom) }
  prove every other in count..was.blossoms.node_count() {
    if was.blossoms.is_used(other) { now.was_sound_at_birth(other) }
  } by {
    inside_stays(was, now, other)
  }
}
