// Why flipping the paths of two trees, and taking them down, leaves a matching.
part of search

// One tree is sound, whatever has happened to the others.
spec fn Forest.has_tree(self, root: Int) -> Bool {
  @is_formed() and every node in 0..@nodes.size {
    if @is_in(root, node) {
      @blossoms.is_top(node) and @has_sound_base(node) and @is_placed(node)
    }
  }
}

proof fn Forest.has_tree_of(self, vertex: Int) {
  require @is_sound()
  claim @has_tree(@node_of(vertex).root)
}

proof fn Forest.describe_in(self, root: Int, node: Int) {
  require @has_tree(root), @is_in(root, node)
  claim @blossoms.is_top(node) and @ranks.of(node) >= 0
  claim if @node(node).base is :matched(mate) {
    @is_tight(mate)
      and @top(mate.from) == node
      and @node_of(mate.to).base == :matched(mate.reversed())
      and @is_in(root, @top(mate.to))
      and @node_of(mate.to).label != @node(node).label
  } else {
    @node(node).label == :even and @top(root) == node and @above(node) == -1
  }

  claim if @node(node).base is :matched(_) {
    @is_in(root, @above(node))
      and @node(@above(node)).label != @node(node).label
      and @ranks.of(@above(node)) < @ranks.of(node)
  }

  claim if @node(node).label == :odd {
    @node(node).parent is some(parent) and @is_tight(parent) and @top(parent.from) == node
  }
}

// Only the bases in one tree have changed.
spec fn Forest.has_other_bases(self, was: Forest, root: Int) -> Bool {
  @has_same_ground(was) and @ranks == was.ranks and every node, state in @nodes {
    before = was.nodes[node]
    state
      == NodeState { ..before, base: if was.is_in(root, node) { state.base } else { before.base } }
  }
}

// A node's base, supposing that the one that holds `next` has been given it.
spec fn Forest.base_given(self, next: Base?, node: Int) -> Base {
  if next is some(base) and @top(base.vertex()) == node { base } else { @node(node).base }
}

// The node whose mate is out of date, when `next` is about to be given.
spec fn Forest.jilted_by(self, next: Base?) -> Int {
  if next is some(base) { @partner(@top(base.vertex())) } else { -1 }
}

// The node that holds `first` has it as its base, and the rest of the tree is matched within
// itself.
spec fn Forest.has_new_base(self, was: Forest, first: Base, next: Base?, node: Int) -> Bool {
  opaque
  root = was.node_of(first.vertex()).root
  if node == was.top(first.vertex()) { return @base_given(next, node) == first }
  :matched(mate) =
    @base_given(next, node) else return next is not none and was.node(node).base is :unmatched(_)
  other = was.top(mate.to)
  was.is_tight(mate)
    and was.top(mate.from) == node
    and other != node
    and was.is_in(root, other)
    and other != was.jilted_by(next)
    and other != was.top(first.vertex())
    and @base_given(next, other) == :matched(mate.reversed())
}

spec fn Forest.is_flipped(self, was: Forest, first: Base, next: Base?) -> Bool {
  every node in 0..was.nodes.size {
    if was.is_in(was.node_of(first.vertex()).root, node) and node != was.jilted_by(next) {
      @has_new_base(was, first, next, node)
    }
  }
}

// The path is flipped up to the node that holds `next`, and nothing above that has changed.
spec fn Forest.is_flipping(self, was: Forest, first: Base, next: Base) -> Bool {
  opaque
  root = was.node_of(first.vertex()).root
  at = was.top(next.vertex())
  was.has_tree(root)
    and was.node_of(first.vertex()).label == :even
    and @has_other_bases(was, root)
    and @is_flipped(was, first, next)
    and (next == first or next is :matched(_))
    and next.vertex() < was.graph.vertex_count
    and was.is_in(root, at)
    and was.node(at).label == :even
    and was.ranks.of(at) <= was.ranks.of(was.top(first.vertex()))
    and every node in 0..was.nodes.size {
      if was.ranks.of(node) <= was.ranks.of(at) { @node(node).base == was.node(node).base }
    }
}

proof fn flipping_starts(was: Forest, first: Base) {
  spec root = was.node_of(first.vertex()).root

  require first.vertex() < was.graph.vertex_count,
    was.has_tree(root),
    was.node_of(first.vertex()).label == :even

  claim was.is_flipping(was, first, first)
}

proof fn flipping_is_at(was: Forest, now: Forest, first: Base, next: Base) {
  spec at = was.top(next.vertex())

  require now.is_flipping(was, first, next)

  claim now.has_same_ground(was)
    and next.vertex() < was.graph.vertex_count
    and was.ranks.of(at) >= 0
    and now.node(at).base == was.node(at).base
  claim if was.node(at).base is :matched(mate) {
    was.is_tight(mate)
      and now.node_of(mate.to).parent is some(parent)
      and was.top(mate.to) != at
      and was.node_of(mate.to).parent == parent
      and 0 <= was.ranks.of(was.top(parent.to)) < was.ranks.of(at)
  }
}

spec fn with_base(nodes: [NodeState], node: Int, base: Base) -> [NodeState] {
  if 0 <= node < nodes.size {
    nodes.with_item_at(node, NodeState { ..nodes[node], base })
  } else {
    nodes
  }
}

proof fn flipping_ends(was: Forest, before: Forest, now: Forest, first: Base, next: Base) {
  spec root = was.node_of(first.vertex()).root
  spec at = was.top(next.vertex())

  require before.is_flipping(was, first, next), was.node(at).base is :unmatched(_)
  require identical(now, Forest { ..before, nodes: with_base(before.nodes, at, next) })

  claim now.has_other_bases(was, root) and now.is_flipped(was, first, none)
}

proof fn flipping_goes_on(was: Forest, before: Forest, now: Forest, first: Base, next: Base) {
  spec at = was.top(next.vertex())
  spec odd = was.partner(at)

  require before.is_flipping(was, first, next), odd >= 0
  require was.node(odd).parent is some(parent) and identical(now, Forest {
    ..before,
    nodes: with_base(with_base(before.nodes, at, next), odd, :matched(parent)),
  })

  claim was.node(odd).parent is some(parent)
    and now.is_flipping(was, first, :matched(parent.reversed()))

  root = was.node_of(first.vertex()).root
  unfold before.is_flipping(was, first, next)
  was.describe_in(root, at)
  was.describe_in(root, odd)
  if was.node(odd).parent is some(parent) {
    later = Base.matched(parent.reversed())
    upper = was.above(odd)
    was.describe_in(root, upper)
    prove before.node(upper).base == was.node(upper).base
    prove if was.partner(upper) >= 0 {
      before.node(was.partner(upper)).base == was.node(was.partner(upper)).base
    }

    prove every node in 0..was.nodes.size {
      if was.is_in(root, node) and node != was.jilted_by(later) {
        now.has_new_base(was, first, later, node)
      }
    } by {
      cases node == odd, node == upper
      unfold before.has_new_base(was, first, next, node)
      unfold now.has_new_base(was, first, later, node)
    }
  }
}

// Some of one tree's nodes have become idle, and nothing else has changed.
spec fn Forest.has_idled(self, was: Forest, root: Int) -> Bool {
  @has_same_bases(was) and @ranks == was.ranks and every node, state in @nodes {
    state == was.nodes[node] or (was.is_in(root, node) and state.label == :idle)
  }
}

spec fn Forest.has_taken_down(self, was: Forest, first: Base) -> Bool {
  root = was.node_of(first.vertex()).root
  @has_same_ground(was) and @ranks == was.ranks and every node, state in @nodes {
    if was.is_in(root, node) {
      state.label == :idle and not state.is_marked and @has_new_base(was, first, none, node)
    } else {
      state == was.nodes[node]
    }
  }
}

proof fn taking_down_pairs_all(was: Forest, flipped: Forest, now: Forest, first: Base) {
  spec root = was.node_of(first.vertex()).root

  require was.has_only_top_labels(),
    flipped.has_other_bases(was, root),
    flipped.is_flipped(was, first, none)
  require now.has_idled(flipped, root),
    every node in 0..now.nodes.size { not now.is_in(root, node) }

  claim now.has_taken_down(was, first)
}

proof fn other_tree_stays(was: Forest, now: Forest, link: Link) {
  spec root = was.node_of(link.to).root

  require was.is_sound(),
    now.has_taken_down(was, :matched(link)),
    was.node_of(link.from).root != root

  claim now.has_tree(root)
    and now.has_only_top_labels()
    and now.node_of(link.to) == was.node_of(link.to)

  was.has_tree_of(link.to)
  prove every node in 0..was.nodes.size {
    if was.is_in(root, node) { now.has_sound_base(node) and now.is_placed(node) }
  }
}

proof fn augmenting_keeps_forest(was: Forest, between: Forest, now: Forest, link: Link) {
  spec a = was.node_of(link.from).root
  spec b = was.node_of(link.to).root

  require was.is_sound(), was.is_tight(link), a != b
  require was.node_of(link.from).label == :even, was.node_of(link.to).label == :even
  require between.has_taken_down(was, :matched(link)),
    now.has_taken_down(between, :matched(link.reversed()))

  claim now.is_sound()

  prove between.node_of(link.to) == was.node_of(link.to)
  prove every node in 0..was.nodes.size { between.is_in(b, node) == was.is_in(b, node) }
  prove now.node_of(link.from).base == :matched(link) by {
    unfold between.has_new_base(was, :matched(link), none, was.top(link.from))
  }

  prove every node in 0..was.nodes.size {
    if was.is_in(a, node) { now.has_sound_base(node) and now.is_placed(node) }
  }

  prove every node in 0..was.nodes.size {
    if was.is_in(b, node) { now.has_sound_base(node) and now.is_placed(node) }
  }

  prove every node in 0..was.nodes.size {
    if was.blossoms.is_top(node) and not was.is_in(a, node) and not was.is_in(b, node) {
      now.has_sound_base(node) and now.is_placed(node)
    }
  } by {
    unfold was.has_sound_base(node)
  }
}
