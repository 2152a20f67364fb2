// Why two paths up a tree make an odd cycle, and why shrinking it leaves a tree.
part of search

spec fn Forest.closes_cycle(self, link: Link) -> Bool {
  @is_tight(link)
    and @top(link.from) != @top(link.to)
    and @node_of(link.from).label == :even
    and @node_of(link.to).label == :even
    and @node_of(link.from).root == @node_of(link.to).root
}

spec fn Forest.height_of(self, node: Node?) -> Int {
  if node is some(at) { max(@ranks.of(at), 0) + 1 } else { 0 }
}

// The nodes on one side are those from `start` up to just below `next`, or else up to the root.
spec fn Forest.is_trail(
  self,
  root: Int,
  sides: Numbers,
  side: Int,
  start: Node,
  next: Node?,
) -> Bool {
  (if next is some(node) {
    @is_in(root, node)
  } else {
    0 <= @top(root) < @nodes.size and sides.of(@top(root)) == side
  })
    and @is_in(root, start)
    and (next == start or sides.of(start) == side)
    and (every node in 0..@nodes.size {
      if sides.of(node) == side { @is_on_trail(root, sides, side, start, next, node) }
    })
}

spec fn Forest.is_on_trail(
  self,
  root: Int,
  sides: Numbers,
  side: Int,
  start: Node,
  next: Node?,
  node: Int,
) -> Bool {
  opaque
  above = @above(node)
  @is_in(root, node)
    and (above == (next else -1) or (@is_in(root, above) and sides.of(above) == side))
    and (if next is some(upper) { @ranks.of(upper) < @ranks.of(node) })
    and (node == start or @ranks.of(node) < @ranks.of(start))
    and every other in 0..@nodes.size {
      if sides.of(other) == side and @ranks.of(other) < @ranks.of(node) {
        other == above or @ranks.of(other) < @ranks.of(above)
      }
    }
}

proof fn Forest.trail_goes_on(self, root: Int, sides: Numbers, side: Int, start: Node, at: Node) {
  spec next = Size.of(@above(at))
  spec more = sides.set(at, side)

  require @has_tree(root), @is_trail(root, sides, side, start, at), sides.of(at) != side

  claim @is_trail(root, more, side, start, next)

  prove every node in 0..@nodes.size {
    if sides.of(node) == side { @ranks.of(at) < @ranks.of(node) }
  }
}

proof fn Forest.trail_stays(
  self,
  root: Int,
  sides: Numbers,
  side: Int,
  start: Node,
  next: Node?,
  at: Node,
) {
  spec more = sides.set(at, 3 - side)

  require @is_trail(root, sides, side, start, next), sides.of(at) != side

  claim @is_trail(root, more, side, start, next)
}

spec fn Forest.is_on_way(self, sides: Numbers, start: Node, apex: Node, node: Int) -> Bool {
  @is_in(@node(start).root, node)
    and sides.of(node) == sides.of(start)
    and @ranks.of(node) > @ranks.of(apex)
}

// Climbing from `start` reaches `apex`, and stays on one side until then.
spec fn Forest.leads_to(self, sides: Numbers, start: Node, apex: Node) -> Bool {
  start == apex
    or (@is_on_way(sides, start, apex, start) and every node in 0..@nodes.size {
      if @is_on_way(sides, start, apex, node) {
        @above(node) == apex or @is_on_way(sides, start, apex, @above(node))
      }
    })
}

proof fn Forest.trails_meet(
  self,
  root: Int,
  sides: Numbers,
  side: Int,
  start: Node,
  other: Node,
  apex: Node,
  next: Node?,
) {
  require @has_tree(root),
    @is_trail(root, sides, side, start, apex),
    @is_trail(root, sides, 3 - side, other, next)
  require sides.of(apex) == side or sides.of(apex) == 3 - side
  claim @leads_to(sides, start, apex) and @leads_to(sides, other, apex)
  claim start == apex or other == apex or sides.of(start) != sides.of(other)
}

// The path's nodes alternate between even and odd, from `start` up to just below `end`.
spec fn Forest.is_path(self, path: [Petal], start: Node, end: Node) -> Bool {
  root = @node(start).root
  @is_in(root, end)
    and (@node(end).label == :even) == (path.size % 2 == 0)
    and child_or(path, 0, end) == start
    and every i, petal in path {
      @is_in(root, petal.child)
        and (@node(petal.child).label == :even) == (i % 2 == 0)
        and @is_tight(petal.link)
        and @top(petal.link.from) == petal.child
        and @top(petal.link.to) == child_or(path, i + 1, end)
        and @above(petal.child) == @top(petal.link.to)
        and @ranks.of(petal.child) > @ranks.of(end)
        and every j in 0..i { @ranks.of(path[j].child) > @ranks.of(petal.child) }
    }
}

spec fn child_or(petals: [Petal], index: Int, other: Int) -> Int {
  petals.get(index)?.child else other
}

spec fn Forest.turned(self, petal: Petal) -> Petal {
  Petal { child: @top(petal.link.to), link: petal.link.reversed() }
}

// An odd cycle of tight edges in one tree, whose nodes are matched to each other but for the first.
spec fn Forest.is_cycle(self, petals: [Petal]) -> Bool {
  apex = child_or(petals, 0, 0)
  petals.size >= 3
    and petals.size % 2 == 1
    and are_distinct(petals)
    and @node(apex).label == :even
    and (any petal in petals { @node(petal.child).label == :odd })
    and every i, petal in petals {
      @blossoms.is_top(petal.child)
        and @is_in(@node(apex).root, petal.child)
        and @is_tight(petal.link)
        and @top(petal.link.from) == petal.child
        and @top(petal.link.to) == child_or(petals, i + 1, apex)
        and (i == 0
          or (@ranks.of(petal.child) > @ranks.of(apex)
            and @partner(petal.child)
              == child_or(petals, if i % 2 == 1 { i + 1 } else { i - 1 }, -2)))
    }
}

proof fn Forest.paths_make_cycle(
  self,
  link: Link,
  apex: Node,
  down: [Petal],
  up: [Petal],
  petals: [Petal],
) {
  spec first = @top(link.from)
  spec root = @node(first).root

  require @has_tree(root), @closes_cycle(link)
  require @is_path(down, first, apex), @is_path(up, @top(link.to), apex)
  require every a in down {
    every b in up { a.child != b.child }
  }

  require petals.size == down.size + 1 + up.size, petals[down.size] == Petal { child: first, link }
  require every i in 0..down.size { petals[i] == @turned(down[down.size - 1 - i]) }
  require every i, petal in up { petals[down.size + 1 + i] == petal }

  claim @is_cycle(petals) and has_child(petals, first) and has_child(petals, @top(link.to))

  // An odd node has only one child, so the paths meet at an even one.
  if down.size > 0 and up.size > 0 {
    @describe_in(root, down[down.size - 1].child)
    @describe_in(root, up[up.size - 1].child)
  }

  prove @node(apex).label == :even
  prove every i in 0..down.size + 1 { petals[i].child == child_or(down, down.size - i, apex) }
  prove every i in down.size + 1..petals.size { petals[i] == up[i - down.size - 1] }
  prove are_distinct(petals)
  prove @node(petals[if down.size > 0 { 1 } else { 2 }].child).label == :odd
  @path_is_matched(down, first, apex)
  @path_is_matched(up, @top(link.to), apex)
  prove every i in 1..petals.size {
    @partner(petals[i].child) == child_or(petals, if i % 2 == 1 { i + 1 } else { i - 1 }, -2)
  }

  prove every i, petal in petals { @top(petal.link.to) == child_or(petals, i + 1, apex) }
  prove petals[if up.size == 0 { 0 } else { down.size + 1 }].child == @top(link.to)
}

proof fn Forest.path_is_matched(self, path: [Petal], start: Node, end: Node) {
  require @has_tree(@node(start).root), @is_path(path, start, end)
  claim every i, petal in path {
    @partner(petal.child) == child_or(path, if i % 2 == 0 { i + 1 } else { i - 1 }, end)
  } by {
    @describe_in(@node(start).root, path[i - i % 2].child)
  }
}

spec fn Search.has_left_tree(self, was: Search, petals: [Petal], newly_even: [Vertex]) -> Bool {
  @nodes.size == was.nodes.size
    and (every node, state in @nodes {
      state
        == if has_child(petals, node) {
          NodeState { ..was.nodes[node], label: :idle, dual: state.dual }
        } else {
          was.nodes[node]
        }
    })
    and (every v in newly_even {
      v < @vertices.size and has_child(petals, @blossoms.top_of(v))
    })
    and every v in 0..@vertices.size {
      @label_of(v)
          == (if has_child(petals, @blossoms.top_of(v)) { Label.even } else { was.label_of(v) })
        and (@pending.of(v) == was.pending.of(v) or newly_even.has(v))
    }
}

spec fn is_shrunk(was: Blossoms, now: Blossoms, blossom: Node, petals: [Petal]) -> Bool {
  was.is_valid()
    and now.is_valid()
    and now.differs_only_at(was, blossom)
    and not was.is_used(blossom)
    and now.is_top(blossom)
    and now.petals_of(blossom) == petals
    and (every v in 0..was.vertex_count() {
      now.top_of(v) == if has_child(petals, was.top_of(v)) { blossom } else { was.top_of(v) }
    })
    and every node in 0..was.node_count() {
      node == blossom or now.is_top(node) == (was.is_top(node) and not has_child(petals, node))
    }
}

proof fn shrinking_keeps_forest(was: Forest, now: Forest, blossom: Node, petals: [Petal]) {
  spec apex = child_or(petals, 0, 0)

  require was.is_sound(),
    was.is_cycle(petals),
    is_shrunk(was.blossoms, now.blossoms, blossom, petals)
  require identical(now.graph, was.graph),
    now.time_left == was.time_left,
    now.nodes.size == was.nodes.size
  require now.duals == was.duals.set(blossom, 0),
    now.ranks == was.ranks.set(blossom, was.ranks.of(apex))
  require now.node(blossom).label == :even, not now.node(blossom).is_marked
  require now.node(blossom).base == was.node(apex).base,
    now.node(blossom).root == was.node(apex).root
  require every node in 0..was.nodes.size {
    node == blossom
      or if has_child(petals, node) {
        now.node(node).label == :idle and not now.node(node).is_marked
      } else {
        now.node(node) == was.node(node)
      }
  }

  claim now.is_sound()

  // Only the apex is matched to a node outside the cycle.
  prove every node in 0..was.nodes.size {
    if has_child(petals, node) {
      was.is_in(was.node(apex).root, node)
        and was.ranks.of(node) >= was.ranks.of(apex)
        and (node == apex or has_child(petals, was.partner(node)))
    }
  }

  unfold was.has_sound_base(apex)
  unfold was.is_placed(apex)
  prove was.blossoms.is_top(apex)
    and has_child(petals, apex)
    and not has_child(petals, was.partner(apex))
  prove now.has_sound_base(blossom) by { unfold now.has_sound_base(blossom) }
  prove now.is_placed(blossom) by { unfold now.is_placed(blossom) }
  prove every node in 0..was.nodes.size {
    if was.blossoms.is_top(node) and not has_child(petals, node) {
      now.has_sound_base(node) and now.is_placed(node)
    }
  } by {
    unfold was.has_sound_base(node)
    unfold was.is_placed(node)
    unfold now.has_sound_base(node)
    unfold now.is_placed(node)
  }
}

proof fn shrinking_keeps_search(
  was: Search,
  left: Search,
  now: Search,
  blossom: Node,
  petals: [Petal],
  newly_even: [Vertex],
) {
  spec apex = child_or(petals, 0, 0)
  spec root = was.forest().node(apex).root

  require was.is_sound(), was.forest().is_cycle(petals), left.has_left_tree(was, petals, newly_even)
  require identical(left.blossoms, was.blossoms),
    is_shrunk(was.blossoms, now.blossoms, blossom, petals)
  require identical(now.graph, was.graph), identical(now.alarms, was.alarms), now.rung == was.rung
  require now.vertices == left.vertices, now.pending == left.pending, now.is_alert()
  require now.duals == was.duals.set(blossom, 0),
    now.ranks == was.ranks.set(blossom, was.ranks.of(apex))
  require now.roots == was.roots, now.births == was.births.with_item_at(blossom, was.duals)
  require root < was.trees.size,
    now.trees == was.trees.with_item_at(root, was.trees[root] + [blossom])

  spec state = now.forest().node(blossom)

  require now.nodes == left.nodes.with_item_at(blossom, state),
    state.label == :even,
    state.root == root
  require state.base == was.forest().node(apex).base, not state.is_marked

  claim now.is_sound_but_for_scans() and now.has_more_even(was)
  claim every v in newly_even { now.is_whole_node(v, :even) }
  claim every v in 0..now.vertices.size { now.pending.of(v) == 0 or newly_even.has(v) }

  shrinking_keeps_forest(was.forest(), now.forest(), blossom, petals)
  shrinking_keeps_cycles(was.cycles(), now.cycles(), blossom, petals)
  prove every v in 0..was.vertices.size {
    was.blossoms.top_of(v) != blossom
      and now.duals.of(v) == was.duals.of(v)
      and if has_child(petals, was.blossoms.top_of(v)) {
        now.blossoms.top_of(v) == blossom and now.label_of(v) == :even and was.label_of(v) != :idle
      } else {
        now.blossoms.top_of(v) == was.blossoms.top_of(v)
          and now.label_of(v) == was.label_of(v)
          and now.forest().node_of(v) == was.forest().node_of(v)
      }
  }

  if petals.first_where(petal => was.forest().node(petal.child).label == :odd) is some(odd) {
    prove was.label_of(odd.link.from) == :odd and now.label_of(odd.link.from) == :even
  }

  prove now.labels_agree()
  prove now.has_even_gaps() by {
    unfold has_even_gaps(now.blossoms, now.duals)
    unfold has_even_gaps(was.blossoms, was.duals)
  }

  prove now.lists_every_node()
  prove now.watches_blossoms()
  prove now.is_feasible()
}
