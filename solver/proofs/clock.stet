// Why the search is sound at the start, and stays so while the clock runs up to the next alarm.
part of search

// Every vertex is even, and the first `count` have been made roots and scanned.
spec fn Search.is_starting(self, count: Int) -> Bool {
  @alarms.now == 0
    and @rung is none
    and @ranks.list.size == 0
    and @is_alert()
    and @is_feasible()
    and (every v in 0..@vertices.size {
      @label_of(v) == :even
        and @blossoms.top_of(v) == v
        and (@duals.of(v) - @time_left()) % 2 == 0
        and @pending.of(v) == if v < count { 0 } else { 1 }
    })
    and (every root in 0..min(count, @trees.size) { @trees[root].has(root) })
    and (every is_root in @roots { is_root })
    and every node, state in @nodes {
      @blossoms.is_used(node) == (node < @vertices.size)
        and state.base is :unmatched(_)
        and not state.is_marked
        and if node < count {
          state.label == :even and state.root == node and state.base == :unmatched(node)
        } else {
          state.label == :idle
        }
    }
}

proof fn Search.starts_sound(self) {
  require @is_starting(@vertices.size)
  claim @is_sound()
}

// The alarm that rang has been set again, or isn't needed any more.
spec fn Search.has_answered(self) -> Bool {
  id = @rung else return true
  doubled = 2 * @alarms.time_of(id)
  if @vertices.get(id) is some(state) {
    if state.label == :even { return doubled <= 2 * state.dual.at_zero }
    return state.label != :idle
      or state.nearest is not some(nearest)
      or doubled <= 2 * (nearest.reach + state.dual.at_zero)
  }

  if id < @nodes.size {
    return @nodes[id].label != :odd or doubled <= 2 * @alarms.now + @duals.of(id)
  }

  edge = @graph.edges.get(id - @nodes.size) else return true
  @label_of(edge.low) != :even
    or @label_of(edge.high) != :even
    or @blossoms.top_of(edge.low) == @blossoms.top_of(edge.high)
    or doubled <= @at_zero(edge.low) + @at_zero(edge.high) - 2 * edge.score
}

// How far a node's dual moves in a given time.
spec fn Search.drift(self, node: Int, time: Int) -> Int {
  if node < @vertices.size {
    match @label_of(node) {
      :even => -time
      :odd => time
      :idle => 0
    }
  } else {
    match @forest().node(node).label {
      :even => 2 * time
      :odd => -2 * time
      :idle => 0
    }
  }
}

spec fn Search.duals_after(self, time: Int) -> Numbers {
  opaque

  claim every node in 0..@nodes.size { result.of(node) == @duals.of(node) + @drift(node, time) }

  Numbers { list: range_list(0, @nodes.size).map(node => @duals.of(node) + @drift(node, time)) }
}

// No dual goes too far by a time that no alarm comes before.
proof fn Search.waiting_is_safe(self, until: Int) {
  spec later = @duals_after(until - @alarms.now)

  require @is_sound(), @has_answered(), @alarms.now <= until
  require every id in 0..@alarms.id_count() { until <= @alarms.time_of(id) }

  claim every vertex in 0..@vertices.size { later.of(vertex) >= 0 }
  claim every blossom in @vertices.size..@nodes.size { later.of(blossom) >= 0 }
  claim is_feasible(@graph.edges, @blossoms, later)

  prove every index, edge in @graph.edges {
    @blossoms.top_of(edge.low) == @blossoms.top_of(edge.high)
      or later.of(edge.low) + later.of(edge.high) >= 2 * edge.score
  } by {
    cases @label_of(edge.low), @label_of(edge.high)
    prove until <= @alarms.time_of(@nodes.size + index)
      and until <= @alarms.time_of(edge.low)
      and until <= @alarms.time_of(edge.high)
  }
}

proof fn waiting_keeps_search(was: Search, now: Search) {
  spec time = now.alarms.now - was.alarms.now

  require was.is_sound(),
    was.has_answered(),
    time >= 0,
    now.alarms.end == was.alarms.end,
    now.is_feasible()
  require identical(now.graph, was.graph),
    identical(now.blossoms, was.blossoms),
    now.duals == was.duals_after(time)
  require now.vertices == was.vertices,
    now.nodes == was.nodes,
    now.trees == was.trees,
    now.roots == was.roots
  require now.births == was.births, now.ranks == was.ranks, now.pending == was.pending
  require every id in 0..now.alarms.id_count() {
    now.rung == id or now.alarms.time_of(id) == was.alarms.time_of(id)
  }

  claim now.is_sound()

  prove every node in 0..was.nodes.size {
    if was.blossoms.is_top(node) {
      now.forest().has_sound_base(node) and now.forest().is_placed(node)
    }
  } by {
    unfold was.forest().has_sound_base(node)
    unfold was.forest().is_placed(node)
    unfold now.forest().has_sound_base(node)
    unfold now.forest().is_placed(node)
  }

  prove now.forest().is_sound()
  prove every node in was.vertices.size..was.nodes.size {
    was.blossoms.is_top(node) or now.duals.of(node) == was.duals.of(node)
  }

  prove every blossom in was.vertices.size..was.nodes.size {
    if was.blossoms.is_used(blossom) { now.cycles().was_sound_at_birth(blossom) }
  } by {
    inside_stays(was.cycles(), now.cycles(), blossom)
  }

  prove now.cycles().is_sound()
  prove now.has_even_gaps() by {
    unfold has_even_gaps(now.blossoms, now.duals)
    unfold has_even_gaps(was.blossoms, was.duals)
  }

  prove now.watches_blossoms()
  prove now.is_alert()
}
