// What the matching and the trees look like between steps, and why growing keeps them so.
part of search

// Everything that's true between two steps of the search.
spec fn Search.is_sound(self) -> Bool {
  @is_sound_but_for_scans() and every vertex in 0..@vertices.size { @pending.of(vertex) == 0 }
}

spec fn Search.is_sound_but_for_scans(self) -> Bool {
  @forest().is_sound()
    and @labels_agree()
    and @lists_every_node()
    and @cycles().is_sound()
    and @is_feasible()
    and @has_even_gaps()
    and @is_alert()
    and @watches_blossoms()
}

// The part of that which holds even halfway through `expand`.
spec fn Search.is_in_order(self) -> Bool {
  @lists_every_node()
    and @is_feasible()
    and @is_alert()
    and @watches_blossoms()
    and every vertex in 0..@vertices.size { @pending.of(vertex) == 0 }
}

spec fn Search.labels_agree(self) -> Bool {
  every vertex in 0..@vertices.size { @label_of(vertex) == @forest().node_of(vertex).label }
}

spec fn Search.lists_every_node(self) -> Bool {
  every node, state in @nodes {
    state.label == :idle
      or (state.root < @trees.size
        and @roots[state.root]
        and any other in @trees[state.root] { other == node })
  }
}

spec fn Search.has_joined(self, was: Search, node: Node, label: Label, root: Vertex) -> Bool {
  node < was.nodes.size
    and root < was.trees.size
    and @nodes.size == was.nodes.size
    and @nodes == was.nodes.with_item_at(node, @nodes[node])
    and @nodes[node].label == label
    and @nodes[node].root == root
    and @nodes[node].base == was.nodes[node].base
    and @nodes[node].is_marked == was.nodes[node].is_marked
    and @trees == was.trees.with_item_at(root, was.trees[root] + [node])
}

// The part of a search that the matching and the trees depend on.
spec data Forest {
  graph: Graph,
  blossoms: Blossoms,
  nodes: List<NodeState>,
  duals: Numbers,
  time_left: Int,
  ranks: Numbers,
}

spec fn Search.forest(self) -> Forest {
  Forest {
    graph: @graph,
    blossoms: @blossoms,
    nodes: @nodes,
    duals: @duals,
    time_left: @time_left(),
    ranks: @ranks,
  }
}

spec fn Forest.top(self, vertex: Int) -> Int { @blossoms.top_of(vertex) }
spec fn Forest.node(self, node: Int) -> NodeState { @nodes.get(node) else NodeState {} }
spec fn Forest.node_of(self, vertex: Int) -> NodeState { @node(@top(vertex)) }

// The node that this one is matched to, or else -1.
spec fn Forest.partner(self, node: Int) -> Int {
  if @node(node).base is :matched(mate) { @top(mate.to) } else { -1 }
}

// A node's parent in its tree, or else -1.
spec fn Forest.above(self, node: Int) -> Int {
  if @node(node).label != :odd { return @partner(node) }
  if @node(node).parent is some(parent) { @top(parent.to) } else { -1 }
}

spec fn Forest.is_in(self, root: Int, node: Int) -> Bool {
  @node(node).label != :idle and @node(node).root == root
}

spec fn Forest.is_tight(self, link: Link) -> Bool { is_tight(@graph, @duals, link) }

spec fn is_tight(graph: Graph, duals: Numbers, link: Link) -> Bool {
  graph.has(link) and duals.of(link.from) + duals.of(link.to) == 2 * graph.edges[link.edge].score
}

// A matched node and its mate are matched to each other by a tight edge. An unmatched one holds its
// base, whose dual will be 0 when the clock stops.
spec fn Forest.has_sound_base(self, node: Int) -> Bool {
  opaque
  match @node(node).base {
    :matched(mate) => @is_tight(mate)
      and @top(mate.from) == node
      and @top(mate.to) != node
      and @node_of(mate.to).base == :matched(mate.reversed())
    :unmatched(vertex) =>
      vertex < @graph.vertex_count and @top(vertex) == node and 0 <= @duals.of(vertex) <= @time_left
  }
}

// Idle nodes are matched to each other, or retired. In a tree, odd and even nodes alternate up to
// the root.
spec fn Forest.is_placed(self, node: Int) -> Bool {
  opaque
  state = @node(node)
  :matched(mate) = state.base
    else return (state.label == :even and state.root == state.base.vertex())
      or (state.label == :idle and @duals.of(state.base.vertex()) == 0)

  partner = @node_of(mate.to)
  match state.label {
    :idle => partner.label == :idle
    :even => partner.label == :odd
      and partner.root == state.root
      and @ranks.of(@top(mate.to)) < @ranks.of(node)
    :odd => partner.label == :even
      and partner.root == state.root
      and state.parent is some(parent)
      and @is_tight(parent)
      and @top(parent.from) == node
      and @node_of(parent.to).label == :even
      and @node_of(parent.to).root == state.root
      and @ranks.of(@top(parent.to)) < @ranks.of(node)
  }
}

spec fn Forest.is_formed(self) -> Bool {
  @blossoms.is_valid()
    and @blossoms.vertex_count() == @graph.vertex_count
    and @nodes.size == @blossoms.node_count()
    and every node in 0..@nodes.size { @ranks.of(node) >= 0 }
}

spec fn Forest.has_only_top_labels(self) -> Bool {
  every node, state in @nodes {
    not state.is_marked and (state.label == :idle or @blossoms.is_top(node))
  }
}

spec fn Forest.is_matching(self) -> Bool {
  every node in 0..@nodes.size {
    if @blossoms.is_top(node) { @has_sound_base(node) }
  }
}

// While a blossom is expanded, its first child and that child's mate are out of place.
spec fn Forest.is_sound_except(self, gap: Node?) -> Bool {
  @is_formed() and @has_only_top_labels() and @is_matching() and every node in 0..@nodes.size {
    if @blossoms.is_top(node) {
      @is_placed(node) or (gap is some(first) and (node == first or node == @partner(first)))
    }
  }
}

spec fn Forest.is_sound(self) -> Bool { @is_sound_except(none) }

// Spells out what's known of a node and its mate.
proof fn Forest.describe(self, node: Int) {
  require @is_sound(), @blossoms.is_top(node)
  claim @has_sound_base(node) and @is_placed(node)
  claim if @node(node).base is :matched(mate) {
    @is_tight(mate)
      and @top(mate.from) == node
      and @top(mate.to) != node
      and @node_of(mate.to).base == :matched(mate.reversed())
      and (@node(node).label == :idle) == (@node_of(mate.to).label == :idle)
  } else {
    @node(node).label != :odd
  }
}

spec fn Forest.has_same_ground(self, was: Forest) -> Bool {
  identical(@graph, was.graph)
    and identical(@blossoms, was.blossoms)
    and @duals == was.duals
    and @time_left == was.time_left
    and @nodes.size == was.nodes.size
}

// Only labels, parents and roots have changed.
spec fn Forest.has_same_bases(self, was: Forest) -> Bool {
  @has_same_ground(was) and every node, state in @nodes {
    state.base == was.nodes[node].base and state.is_marked == was.nodes[node].is_marked
  }
}

spec fn Forest.ranks_after_growing(self, link: Link) -> Numbers {
  rank = @ranks.of(@top(link.to))
  odd = @top(link.from)
  @ranks.set(odd, rank + 1).set(max(@partner(odd), 0), rank + 2)
}

spec fn Forest.can_grow(self, link: Link, gap: Node?) -> Bool {
  @is_sound_except(gap)
    and @is_tight(link)
    and @node_of(link.from).label == :idle
    and @node_of(link.from).base is :matched(_)
    and @node_of(link.to).label == :even
    and if gap is some(first) {
      @top(link.from) != first and @top(link.from) != @partner(first)
    }
}

spec fn Forest.has_grown(self, was: Forest, link: Link) -> Bool {
  odd = was.top(link.from)
  even = was.partner(odd)
  root = was.node_of(link.to).root
  @has_same_bases(was)
    and @ranks == was.ranks_after_growing(link)
    and @node(odd).label == :odd
    and @node(odd).root == root
    and @node(odd).parent == link
    and @node(even).label == :even
    and @node(even).root == root
    and every node in 0..was.nodes.size {
      node == odd or node == even or @node(node) == was.node(node)
    }
}

proof fn growing_keeps_forest(was: Forest, now: Forest, link: Link, gap: Node?) {
  require was.can_grow(link, gap), now.has_grown(was, link)
  claim now.is_sound_except(gap)

  odd = was.top(link.from)
  even = was.partner(odd)
  unfold was.has_sound_base(odd)
  unfold was.is_placed(odd)
  prove was.blossoms.is_top(even) and was.node(even).label == :idle and was.partner(even) == odd
  prove every node in 0..was.nodes.size {
    if was.blossoms.is_top(node) { now.has_sound_base(node) }
  } by {
    unfold was.has_sound_base(node)
    unfold now.has_sound_base(node)
  }

  prove now.is_placed(odd) by { unfold now.is_placed(odd) }
  prove now.is_placed(even) by { unfold now.is_placed(even) }
  prove every node in 0..was.nodes.size {
    if was.blossoms.is_top(node) and was.is_placed(node) and node != odd and node != even {
      now.is_placed(node)
    }
  } by {
    unfold was.has_sound_base(node)
    unfold was.is_placed(node)
    unfold now.is_placed(node)
  }
}
