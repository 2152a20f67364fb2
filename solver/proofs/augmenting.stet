// Why flipping the paths of two trees, and taking them down, leaves a matching.
part of search

// One tree is sound, whatever has happened to the others.
spec fn Forest.has_tree(self, root: Int) -> Bool {
  @is_formed() and every node in 0..@nodes.size {
    if @is_in(root, node) {
      @blossoms.is_top(node) and @is_paired(node) and @is_placed(node)
    }
  }
}

proof fn Forest.has_tree_of(self, vertex: Int) {
  require @is_sound()
  claim @has_tree(@node_of(vertex).root)
}

proof fn Forest.describe_in(self, root: Int, node: Int) {
  require @has_tree(root), @is_in(root, node)
  claim @blossoms.is_top(node) and @ranks.of(node) >= 0
  claim if @node(node).mate is some(mate) {
    @is_tight(mate)
      and @top(mate.from) == node
      and @node_of(mate.to).mate == mate.reversed()
      and @is_in(root, @top(mate.to))
      and @node_of(mate.to).label != @node(node).label
  } else {
    @node(node).label == :even and @top(root) == node and @above(node) == -1
  }

  claim if @node(node).mate is not none {
    @is_in(root, @above(node))
      and @node(@above(node)).label != @node(node).label
      and @ranks.of(@above(node)) < @ranks.of(node)
  }

  claim if @node(node).label == :odd {
    @node(node).parent is some(parent) and @is_tight(parent) and @top(parent.from) == node
  }
}

// Only the mates in one tree have changed.
spec fn Forest.has_other_mates(self, was: Forest, root: Int) -> Bool {
  @has_same_ground(was) and @ranks == was.ranks and every node, state in @nodes {
    before = was.nodes[node]
    state
      == NodeState { ..before, mate: if was.is_in(root, node) { state.mate } else { before.mate } }
  }
}

// A node's mate, supposing that the one that `next` leads from has been given it.
spec fn Forest.mate_given(self, next: Link?, node: Int) -> Link? {
  if next is some(link) and @top(link.from) == node { link } else { @node(node).mate }
}

// The node whose mate is out of date, when `next` is about to be matched.
spec fn Forest.jilted_by(self, next: Link?) -> Int {
  if next is some(link) { @partner(@top(link.from)) } else { -1 }
}

// The node that `first` leads from is matched by it, and the rest of the tree within itself.
spec fn Forest.has_new_mate(self, was: Forest, first: Link, next: Link?, node: Int) -> Bool {
  opaque
  root = was.node_of(first.from).root
  if node == was.top(first.from) { return @mate_given(next, node) == first }
  mate = @mate_given(next, node) else return next is not none and was.node(node).mate is none
  other = was.top(mate.to)
  was.is_tight(mate)
    and was.top(mate.from) == node
    and other != node
    and was.is_in(root, other)
    and other != was.jilted_by(next)
    and other != was.top(first.from)
    and @mate_given(next, other) == mate.reversed()
}

spec fn Forest.is_flipped(self, was: Forest, first: Link, next: Link?) -> Bool {
  every node in 0..was.nodes.size {
    if was.is_in(was.node_of(first.from).root, node) and node != was.jilted_by(next) {
      @has_new_mate(was, first, next, node)
    }
  }
}

// The path is flipped up to the node that `next` leads from, and nothing above that has changed.
spec fn Forest.is_flipping(self, was: Forest, first: Link, next: Link) -> Bool {
  opaque
  root = was.node_of(first.from).root
  at = was.top(next.from)
  was.has_tree(root)
    and was.node_of(first.from).label == :even
    and @has_other_mates(was, root)
    and @is_flipped(was, first, next)
    and next.from < was.graph.vertex_count
    and was.is_in(root, at)
    and was.node(at).label == :even
    and was.ranks.of(at) <= was.ranks.of(was.top(first.from))
    and every node in 0..was.nodes.size {
      if was.ranks.of(node) <= was.ranks.of(at) { @node(node).mate == was.node(node).mate }
    }
}

proof fn flipping_starts(was: Forest, first: Link) {
  spec root = was.node_of(first.from).root

  require first.from < was.graph.vertex_count,
    was.has_tree(root),
    was.node_of(first.from).label == :even

  claim was.is_flipping(was, first, first)
}

proof fn flipping_is_at(was: Forest, now: Forest, first: Link, next: Link) {
  spec at = was.top(next.from)

  require now.is_flipping(was, first, next)

  claim now.has_same_ground(was)
    and next.from < was.graph.vertex_count
    and was.ranks.of(at) >= 0
    and now.node(at).mate == was.node(at).mate
  claim if was.node(at).mate is some(mate) {
    was.is_tight(mate)
      and now.node_of(mate.to).parent is some(parent)
      and was.top(mate.to) != at
      and was.node_of(mate.to).parent == parent
      and 0 <= was.ranks.of(was.top(parent.to)) < was.ranks.of(at)
  }
}

spec fn with_mate(nodes: [NodeState], node: Int, mate: Link?) -> [NodeState] {
  if 0 <= node < nodes.size {
    nodes.with_item_at(node, NodeState { ..nodes[node], mate })
  } else {
    nodes
  }
}

proof fn flipping_ends(was: Forest, before: Forest, now: Forest, first: Link, next: Link) {
  spec root = was.node_of(first.from).root
  spec at = was.top(next.from)

  require before.is_flipping(was, first, next), was.node(at).mate is none
  require identical(now, Forest { ..before, nodes: with_mate(before.nodes, at, next) })

  claim now.has_other_mates(was, root) and now.is_flipped(was, first, none)
}

proof fn flipping_goes_on(was: Forest, before: Forest, now: Forest, first: Link, next: Link) {
  spec at = was.top(next.from)
  spec odd = was.partner(at)

  require before.is_flipping(was, first, next), odd >= 0
  require identical(now, Forest {
    ..before,
    nodes: with_mate(with_mate(before.nodes, at, next), odd, was.node(odd).parent),
  })

  claim was.node(odd).parent is some(parent) and now.is_flipping(was, first, parent.reversed())

  root = was.node_of(first.from).root
  unfold before.is_flipping(was, first, next)
  was.describe_in(root, at)
  was.describe_in(root, odd)
  if was.node(odd).parent is some(parent) {
    link = parent.reversed()
    upper = was.above(odd)
    was.describe_in(root, upper)
    prove before.node(upper).mate == was.node(upper).mate
    prove if was.partner(upper) >= 0 {
      before.node(was.partner(upper)).mate == was.node(was.partner(upper)).mate
    }

    prove every node in 0..was.nodes.size {
      if was.is_in(root, node) and node != was.jilted_by(link) {
        now.has_new_mate(was, first, link, node)
      }
    } by {
      cases node == odd, node == upper
      unfold before.has_new_mate(was, first, next, node)
      unfold now.has_new_mate(was, first, link, node)
    }
  }
}

// Some of one tree's nodes have become idle, and nothing else has changed.
spec fn Forest.has_idled(self, was: Forest, root: Int) -> Bool {
  @has_same_mates(was) and @ranks == was.ranks and every node, state in @nodes {
    state == was.nodes[node] or (was.is_in(root, node) and state.label == :idle)
  }
}

spec fn Forest.has_taken_down(self, was: Forest, first: Link) -> Bool {
  root = was.node_of(first.from).root
  @has_same_ground(was) and @ranks == was.ranks and every node, state in @nodes {
    if was.is_in(root, node) {
      state.label == :idle and not state.is_marked and @has_new_mate(was, first, none, node)
    } else {
      state == was.nodes[node]
    }
  }
}

proof fn taking_down_pairs_all(was: Forest, flipped: Forest, now: Forest, first: Link) {
  spec root = was.node_of(first.from).root

  require was.has_only_top_labels(),
    flipped.has_other_mates(was, root),
    flipped.is_flipped(was, first, none)
  require now.has_idled(flipped, root),
    every node in 0..now.nodes.size { not now.is_in(root, node) }

  claim now.has_taken_down(was, first)
}

proof fn other_tree_stays(was: Forest, now: Forest, link: Link) {
  spec root = was.node_of(link.to).root

  require was.is_sound(), now.has_taken_down(was, link), was.node_of(link.from).root != root

  claim now.has_tree(root)
    and now.has_only_top_labels()
    and now.node_of(link.to) == was.node_of(link.to)

  was.has_tree_of(link.to)
  prove every node in 0..was.nodes.size {
    if was.is_in(root, node) { now.is_paired(node) and now.is_placed(node) }
  }
}

proof fn augmenting_keeps_forest(was: Forest, between: Forest, now: Forest, link: Link) {
  spec a = was.node_of(link.from).root
  spec b = was.node_of(link.to).root

  require was.is_sound(), was.is_tight(link), a != b
  require was.node_of(link.from).label == :even, was.node_of(link.to).label == :even
  require between.has_taken_down(was, link), now.has_taken_down(between, link.reversed())

  claim now.is_sound()

  prove between.node_of(link.to) == was.node_of(link.to)
  prove every node in 0..was.nodes.size { between.is_in(b, node) == was.is_in(b, node) }
  prove now.node_of(link.from).mate == link by {
    unfold between.has_new_mate(was, link, none, was.top(link.from))
  }

  prove every node in 0..was.nodes.size {
    if was.is_in(a, node) { now.is_paired(node) and now.is_placed(node) }
  }

  prove every node in 0..was.nodes.size {
    if was.is_in(b, node) { now.is_paired(node) and now.is_placed(node) }
  }

  prove every node in 0..was.nodes.size {
    if was.blossoms.is_top(node) and not was.is_in(a, node) and not was.is_in(b, node) {
      now.is_paired(node) and now.is_placed(node)
    }
  } by {
    unfold was.is_paired(node)
  }
}
