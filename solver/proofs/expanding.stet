// Why opening a blossom leaves a matching, and why its children can take its place in the tree.
part of search

spec fn Forest.base_of(self, node: Int) -> Int { @node(node).base.vertex() }

spec fn is_turn_of(petals: [Petal], cycle: [Petal]) -> Bool {
  opaque
  any at in 0..cycle.size { petals == cycle[at..] + cycle[..at] }
}

proof fn turning_keeps_children(blossoms: Blossoms, blossom: Node, petals: [Petal]) {
  spec cycle = blossoms.petals_of(blossom)

  require blossoms.is_valid(),
    blossoms.is_used(blossom),
    blossom >= blossoms.vertex_count(),
    is_turn_of(petals, cycle)

  claim petals.size == cycle.size
    and petals.size >= 3
    and petals.size % 2 == 1
    and are_distinct(petals)
  claim every petal in petals {
    has_child(cycle, petal.child)
      and blossoms.is_used(petal.child)
      and not blossoms.is_top(petal.child)
  }

  claim every petal in cycle { has_child(petals, petal.child) }
  claim petals.sum(petal => blossoms.count_in(petal.child)) == blossoms.count_in(blossom)
  claim every i, petal in petals {
    any j in 0..cycle.size {
      petal == cycle[j]
        and child_or(petals, i + 1, petals[0].child) == child_or(cycle, j + 1, cycle[0].child)
    }
  }

  blossoms.describe(blossom)
}

spec fn is_opened(was: Blossoms, now: Blossoms, blossom: Node, petals: [Petal]) -> Bool {
  was.is_valid()
    and now.is_valid()
    and now.differs_only_at(was, blossom)
    and was.is_top(blossom)
    and not now.is_used(blossom)
    and is_turn_of(petals, was.petals_of(blossom))
    and (every v in 0..was.vertex_count() {
      if was.top_of(v) == blossom {
        has_child(petals, now.top_of(v))
      } else {
        now.top_of(v) == was.top_of(v)
      }
    })
    and every node in 0..was.node_count() {
      node == blossom or now.is_top(node) == (was.is_top(node) or has_child(petals, node))
    }
}

spec fn has_matched_children(
  was: [NodeState],
  now: [NodeState],
  blossom: Node,
  petals: [Petal],
) -> Bool {
  now.size == was.size
    and blossom < was.size
    and (every node, state in now {
      if has_child(petals, node) {
        state == NodeState { ..was[node], base: state.base }
      } else {
        state == was[node]
      }
    })
    and every i, petal in petals {
      petal.child < now.size
        and if i == 0 {
          now[petal.child].base == was[blossom].base
        } else {
          now[petal.child].base
            == :matched(if i % 2 == 1 { petal.link } else { petals[i - 1].link.reversed() })
        }
    }
}

// Each link is tight, and leads from its own child to the next.
spec fn is_ring(graph: Graph, blossoms: Blossoms, duals: Numbers, petals: [Petal]) -> Bool {
  petals.size >= 3 and petals.size % 2 == 1 and are_distinct(petals) and every i, petal in petals {
    blossoms.is_top(petal.child)
      and is_tight(graph, duals, petal.link)
      and blossoms.top_of(petal.link.from) == petal.child
      and blossoms.top_of(petal.link.to) == child_or(petals, i + 1, petals[0].child)
  }
}

// The children are sound, once the blossom's vertices have their duals from its birth again.
proof fn opening_keeps_cycles(was: Cycles, now: Cycles, blossom: Node, petals: [Petal]) {
  spec count = was.blossoms.vertex_count()
  spec birth = was.birth(blossom)

  require was.is_sound(), is_opened(was.blossoms, now.blossoms, blossom, petals)
  require identical(now.graph, was.graph), now.births == was.births
  require every x in 0..was.blossoms.node_count() {
    now.duals.of(x)
      == if x < count and was.blossoms.top_of(x) == blossom { birth.of(x) } else { was.duals.of(x) }
  }

  claim now.is_sound()
  claim is_ring(now.graph, now.blossoms, now.duals, petals)
  claim every edge in was.graph.edges {
    if was.blossoms.top_of(edge.low) == blossom and was.blossoms.top_of(edge.high) == blossom {
      now.blossoms.top_of(edge.low) == now.blossoms.top_of(edge.high)
        or birth.of(edge.low) + birth.of(edge.high) >= 2 * edge.score
    }
  }

  cycle = was.blossoms.petals_of(blossom)
  turning_keeps_children(was.blossoms, blossom, petals)
  prove every node in 0..was.blossoms.node_count() {
    node == blossom or every v: Int { now.blossoms.holds(node, v) == was.blossoms.holds(node, v) }
  }

  prove every petal in cycle { now.blossoms.is_top(petal.child) and petal.child != blossom }
  prove every v in 0..count {
    has_child(petals, now.blossoms.top_of(v)) == (was.blossoms.top_of(v) == blossom)
  }

  unfold was.was_sound_at_birth(blossom)
  prove is_ring(now.graph, now.blossoms, now.duals, cycle)
  prove is_ring(now.graph, now.blossoms, now.duals, petals)
  prove every other in count..was.blossoms.node_count() {
    if now.blossoms.is_used(other) { now.was_sound_at_birth(other) }
  } by {
    inside_stays(was, now, other)
  }

  prove every petal in cycle { now.makes_up_for(petal.child, now.duals) }
  prove every other in count..was.blossoms.node_count() {
    if now.blossoms.is_top(other) { now.makes_up_for(other, now.duals) }
  }
}

proof fn opening_keeps_matching(was: Forest, now: Forest, blossom: Node, petals: [Petal]) {
  spec base = was.base_of(blossom)

  require was.is_formed(), was.is_matching(), is_opened(was.blossoms, now.blossoms, blossom, petals)
  require identical(now.graph, was.graph), now.time_left == was.time_left
  require has_matched_children(was.nodes, now.nodes, blossom, petals),
    child_or(petals, 0, -1) == now.top(base)
  require every place in 1..petals.size {
    if place % 2 == 1 {
      link = petals[place].link
      now.is_tight(link)
        and now.top(link.from) == petals[place].child
        and now.top(link.to) == child_or(petals, place + 1, -1)
    }
  }

  require every v in 0..was.graph.vertex_count {
    if was.top(v) != blossom or v == base { now.duals.of(v) == was.duals.of(v) }
  }

  claim now.is_matching()

  turning_keeps_children(was.blossoms, blossom, petals)
  unfold was.has_sound_base(blossom)
  prove every i, petal in petals { now.has_sound_base(petal.child) } by {
    cases i == 0, i % 2 == 1
    unfold now.has_sound_base(petal.child)
  }

  prove every node in 0..was.nodes.size {
    if was.blossoms.is_top(node) and node != blossom { now.has_sound_base(node) }
  } by {
    unfold was.has_sound_base(node)
    unfold now.has_sound_base(node)
  }
}

// Leaves `room` unused ranks just above a node's.
spec fn Forest.ranks_with_room(self, node: Int, room: Int) -> Numbers {
  Numbers {
    list: range_list(0, @nodes.size)
      .map(x => @ranks.of(x) + if @ranks.of(x) > @ranks.of(node) { room } else { 0 }),
  }
}

// The children of an expanded blossom, which are to join a tree between `entry` and their mate.
spec fn Forest.has_gap(self, petals: [Petal], root: Vertex, entry: Link) -> Bool {
  @surrounds_gap(petals, root, entry, petals.size)
    and has_child(petals, @top(entry.from))
    and every petal in petals { @node(petal.child).label == :idle }
}

spec fn Forest.surrounds_gap(self, petals: [Petal], root: Vertex, parent: Link, room: Int) -> Bool {
  first = petals.first()?.child else return false
  below = @partner(first)
  @is_sound_except(first)
    and is_ring(@graph, @blossoms, @duals, petals)
    and (every i in 1..petals.size {
      @partner(petals[i].child) == child_or(petals, if i % 2 == 1 { i + 1 } else { i - 1 }, -2)
    })
    and @node(below).label == :even
    and @node(below).root == root
    and @partner(below) == first
    and @is_tight(parent)
    and @node_of(parent.to).label == :even
    and @node_of(parent.to).root == root
    and @ranks.of(@top(parent.to)) + room + 1 < @ranks.of(below)
}

// A vertex has its node's label, except that those of the idle children are still odd.
spec fn Search.has_odd_children(self, petals: [Petal]) -> Bool {
  every v in 0..@vertices.size {
    label = @forest().node_of(v).label
    @label_of(v)
      == if label == :idle and has_child(petals, @blossoms.top_of(v)) { Label.odd } else { label }
  }
}

spec fn Search.has_same_labels_outside(self, was: Search, petals: [Petal]) -> Bool {
  every v in 0..@vertices.size {
    has_child(petals, @blossoms.top_of(v)) or @label_of(v) == was.label_of(v)
  }
}

proof fn opening_keeps_forest(
  was: Forest,
  now: Forest,
  blossom: Node,
  petals: [Petal],
  parent: Link,
) {
  require was.is_sound(), was.node(blossom).label == :odd, was.node(blossom).parent == parent
  require is_opened(was.blossoms, now.blossoms, blossom, petals), now.is_matching()
  require is_ring(now.graph, now.blossoms, now.duals, petals), now.nodes.size == was.nodes.size
  require identical(now.graph, was.graph),
    now.duals == was.duals,
    now.ranks == was.ranks_with_room(blossom, petals.size)
  require now.node(blossom).label == :idle, not now.node(blossom).is_marked
  require now.node(petals[0].child).base == was.node(blossom).base
  require every i in 1..petals.size {
    now.partner(petals[i].child) == child_or(petals, if i % 2 == 1 { i + 1 } else { i - 1 }, -2)
  }

  require every node in 0..was.nodes.size {
    node == blossom
      or if has_child(petals, node) {
        now.node(node).label == :idle and not now.node(node).is_marked
      } else {
        now.node(node) == was.node(node)
      }
  }

  claim now.has_gap(petals, was.node(blossom).root, parent)

  first = petals[0].child
  below = was.partner(blossom)
  turning_keeps_children(was.blossoms, blossom, petals)
  unfold was.has_sound_base(blossom)
  unfold was.is_placed(blossom)
  unfold was.is_placed(below)
  unfold now.has_sound_base(first)
  prove now.partner(first) == below
    and now.node(below) == was.node(below)
    and now.partner(below) == first
  prove every i in 1..petals.size { now.is_placed(petals[i].child) } by {
    unfold now.is_placed(petals[i].child)
  }

  prove every node in 0..was.nodes.size {
    if was.blossoms.is_top(node) and node != blossom and node != below { now.is_placed(node) }
  } by {
    unfold was.has_sound_base(node)
    cases was.node(node).label
    unfold was.is_placed(node)
    unfold now.is_placed(node)
    prove now.node(node) == was.node(node)
    if was.node(node).parent is some(up) and was.node(node).label == :odd {
      prove was.blossoms.is_top(was.top(up.to)) and now.top(up.to) == was.top(up.to)
      prove now.node_of(up.to) == was.node_of(up.to)
      prove now.ranks.of(was.top(up.to)) < now.ranks.of(node)
    }
  }

  prove now.is_sound_except(first)
}

proof fn opening_keeps_search(
  was: Search,
  closed: [NodeState],
  now: Search,
  blossom: Node,
  petals: [Petal],
  parent: Link,
) {
  spec state = was.forest().node(blossom)

  require was.is_sound(),
    state.label == :odd,
    state.parent == parent,
    was.duals.of(blossom) == 0,
    closed.size == was.nodes.size
  require closed == was.nodes.with_item_at(blossom, NodeState {
    ..state,
    label: :idle,
    dual: closed[blossom].dual,
  })

  require is_opened(was.blossoms, now.blossoms, blossom, petals),
    has_matched_children(closed, now.nodes, blossom, petals)
  require child_or(petals, 0, -1) == now.blossoms.top_of(was.forest().base_of(blossom))
  require identical(now.graph, was.graph),
    identical(now.alarms, was.alarms),
    now.vertices == was.vertices,
    now.trees == was.trees
  require now.duals == was.duals,
    now.births == was.births,
    now.roots == was.roots,
    now.pending == was.pending,
    now.rung == was.rung
  require now.ranks == was.forest().ranks_with_room(blossom, petals.size)

  claim now.forest().has_gap(petals, state.root, parent)
  claim now.is_in_order() and now.has_odd_children(petals) and now.cycles().is_sound()
  claim every v in 0..now.vertices.size {
    has_child(petals, now.blossoms.top_of(v)) == (was.blossoms.top_of(v) == blossom)
  }

  turning_keeps_children(was.blossoms, blossom, petals)
  prove every v in 0..now.vertices.size {
    has_child(petals, now.blossoms.top_of(v)) == (was.blossoms.top_of(v) == blossom)
  }

  prove every v in 0..now.vertices.size {
    if was.blossoms.top_of(v) == blossom {
      was.cycles().birth(blossom).of(v) == was.duals.of(v) and was.label_of(v) == :odd
    }
  }

  opening_keeps_cycles(was.cycles(), now.cycles(), blossom, petals)
  unlabeled = Forest { ..was.forest(), nodes: closed }
  prove every node in 0..was.nodes.size {
    if was.blossoms.is_top(node) { unlabeled.has_sound_base(node) }
  } by {
    unfold was.forest().has_sound_base(node)
  }

  opening_keeps_matching(unlabeled, now.forest(), blossom, petals)
  opening_keeps_forest(was.forest(), now.forest(), blossom, petals, parent)
  prove every v in 0..now.vertices.size {
    if was.blossoms.top_of(v) != blossom { now.forest().node_of(v) == was.forest().node_of(v) }
  }

  prove every v in 0..now.vertices.size { now.label_of(v) == was.label_of(v) }
  prove every v in 0..now.vertices.size {
    if was.blossoms.top_of(v) == blossom {
      now.forest().node_of(v).label == :idle and now.label_of(v) == :odd
    }
  }

  prove every v in 0..now.vertices.size {
    if was.blossoms.top_of(v) != blossom { now.forest().node_of(v).label == now.label_of(v) }
  }

  prove now.lists_every_node()
  prove now.is_feasible()
  prove now.is_alert()
  prove now.watches_blossoms()
}

spec fn steps_left(petals: [Petal], place: Int, is_forward: Bool) -> Int {
  if is_forward and place != 0 { petals.size - place } else { place }
}

// The tree has got as far as `place`, and the children from there to the first are still idle.
spec fn Forest.is_passing(
  self,
  petals: [Petal],
  root: Vertex,
  parent: Link,
  place: Int,
  is_forward: Bool,
) -> Bool {
  opaque
  0 <= place < petals.size
    and (place == 0 or is_forward == (place % 2 == 1))
    and @surrounds_gap(petals, root, parent, steps_left(petals, place, is_forward))
    and @top(parent.from) == petals[place].child
    and every i, petal in petals {
      if i == 0 or (place != 0 and if is_forward { i >= place } else { i <= place }) {
        @node(petal.child).label == :idle
      }
    }
}

proof fn Forest.passing_starts(self, petals: [Petal], root: Vertex, entry: Link, place: Int) {
  require @has_gap(petals, root, entry),
    0 <= place < petals.size,
    petals[place].child == @top(entry.from)
  claim @is_passing(petals, root, entry, place, place % 2 == 1)
}

proof fn Forest.passing_can_grow(
  self,
  petals: [Petal],
  root: Vertex,
  parent: Link,
  place: Int,
  is_forward: Bool,
) {
  require @is_passing(petals, root, parent, place, is_forward)
  claim 0 <= place < petals.size
    and petals.size % 2 == 1
    and (place == 0 or is_forward == (place % 2 == 1))
  claim @blossoms.is_top(petals[place].child) and @node(petals[place].child).label == :idle
  claim @top(parent.from) == petals[place].child
    and @node_of(parent.to).label == :even
    and @node_of(parent.to).root == root
  claim place == 0
    or (@can_grow(parent, petals[0].child) and has_child(petals, @partner(petals[place].child)))
}

proof fn passing_goes_on(
  was: Forest,
  now: Forest,
  petals: [Petal],
  root: Vertex,
  parent: Link,
  place: Int,
  is_forward: Bool,
) {
  require was.is_passing(petals, root, parent, place, is_forward), place != 0
  require now.has_grown(was, parent), petals.size > 0, now.is_sound_except(petals[0].child)
  claim if is_forward {
    0 <= place
      and place + 1 < petals.size
      and now.is_passing(
        petals,
        root,
        petals[place + 1].link.reversed(),
        if place + 2 == petals.size { 0 } else { place + 2 },
        true,
      )
  } else {
    2 <= place < petals.size
      and now.is_passing(petals, root, petals[place - 2].link, place - 2, false)
  }

  unfold was.is_passing(petals, root, parent, place, is_forward)
  prove every node in 0..was.nodes.size { now.partner(node) == was.partner(node) }
  prove was.partner(petals[place].child)
    == petals[if is_forward { place + 1 } else { place - 1 }].child
  prove was.node(was.partner(petals[place].child)).label == :idle
  if is_forward {
    unfold now.is_passing(
      petals,
      root,
      petals[place + 1].link.reversed(),
      if place + 2 == petals.size { 0 } else { place + 2 },
      true,
    )
  } else {
    unfold now.is_passing(petals, root, petals[place - 2].link, place - 2, false)
  }
}

proof fn passing_ends(
  was: Forest,
  now: Forest,
  petals: [Petal],
  root: Vertex,
  parent: Link,
  is_forward: Bool,
) {
  require was.is_passing(petals, root, parent, 0, is_forward),
    petals.size > 0,
    now.has_same_bases(was)

  spec first = petals[0].child

  require now.node(first).label == :odd,
    now.node(first).root == root,
    now.node(first).parent == parent
  require now.ranks == was.ranks.set(first, was.ranks.of(was.top(parent.to)) + 1)
  require every node in 0..was.nodes.size { node == first or now.node(node) == was.node(node) }

  claim now.is_sound()

  below = was.partner(first)
  prove was.node(first).label == :idle and was.blossoms.is_top(first)
  prove every node in 0..was.nodes.size {
    if was.blossoms.is_top(node) { now.has_sound_base(node) }
  }

  prove every node in 0..was.nodes.size {
    if was.blossoms.is_top(node) and node != first and node != below { now.is_placed(node) }
  } by {
    unfold was.is_placed(node)
  }
}

spec fn Search.has_released(self, was: Search, petals: [Petal]) -> Bool {
  every v in 0..@vertices.size {
    is_released = @forest().node_of(v).label == :idle and has_child(petals, @blossoms.top_of(v))
    @label_of(v) == if is_released { Label.idle } else { was.label_of(v) }
  }
}

proof fn releasing_keeps_search(
  was: Search,
  opened: Search,
  passed: Search,
  now: Search,
  blossom: Node,
  petals: [Petal],
) {
  require was.is_sound(),
    was.forest().node(blossom).label == :odd,
    is_opened(was.blossoms, now.blossoms, blossom, petals)
  require opened.vertices == was.vertices,
    now.duals == was.duals,
    now.time_left() == was.time_left()
  require identical(passed.forest(), now.forest()),
    now.forest().is_sound(),
    now.cycles().is_sound(),
    now.is_in_order()
  require passed.has_odd_children(petals),
    passed.has_same_labels_outside(opened, petals),
    now.has_released(passed, petals)
  require every v in 0..now.vertices.size {
    has_child(petals, now.blossoms.top_of(v)) == (was.blossoms.top_of(v) == blossom)
  }

  claim now.is_sound() and now.keeps_even(was) and now.has_fewer_blossoms(was)

  prove now.labels_agree()
  prove every v in 0..now.vertices.size {
    if was.label_of(v) == :idle { now.label_of(v) == :idle }
  }

  prove now.has_even_gaps() by { unfold has_even_gaps(now.blossoms, now.duals) }
}
