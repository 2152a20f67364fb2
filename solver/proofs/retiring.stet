// Why a tree can be taken down by itself, leaving out one of its vertices or taking in a retired
// one.
part of search

spec fn Forest.has_changed_only(self, down: Forest, changed: Int) -> Bool {
  @has_same_ground(down)
    and @ranks == down.ranks
    and every node in 0..@nodes.size { node == changed or @nodes[node] == down.nodes[node] }
}

proof fn retiring_keeps_forest(was: Forest, now: Forest, vertex: Vertex) {
  spec top = was.top(vertex)
  spec root = was.node(top).root

  require was.is_sound(), vertex < was.graph.vertex_count, was.node(top).label == :even
  require was.duals.of(vertex) == 0, was.time_left >= 0
  require now.has_taken_down(was, :unmatched(vertex))

  claim now.is_sound()

  prove every node in 0..was.nodes.size {
    if was.is_in(root, node) and node != top { now.has_sound_base(node) and now.is_placed(node) }
  }

  prove every node in 0..was.nodes.size {
    if was.blossoms.is_top(node) and not was.is_in(root, node) {
      now.has_sound_base(node) and now.is_placed(node)
    }
  } by {
    unfold was.has_sound_base(node)
  }
}

proof fn recalling_keeps_forest(was: Forest, down: Forest, now: Forest, link: Link) {
  spec retired = was.top(link.from)
  spec root = was.node_of(link.to).root

  require was.is_sound(), was.is_tight(link), was.node_of(link.to).label == :even
  require was.node(retired).label == :idle, was.node(retired).base is :unmatched(_)
  require down.has_taken_down(was, :matched(link.reversed())), now.has_changed_only(down, retired)
  require now.node(retired) == NodeState { ..down.node(retired), base: :matched(link) }

  claim now.is_sound()

  prove now.has_sound_base(retired)
  prove now.is_placed(retired)
  prove every node in 0..was.nodes.size {
    if was.is_in(root, node) { now.has_sound_base(node) and now.is_placed(node) }
  }

  prove every node in 0..was.nodes.size {
    if was.blossoms.is_top(node) and not was.is_in(root, node) and node != retired {
      now.has_sound_base(node) and now.is_placed(node)
    }
  } by {
    unfold was.has_sound_base(node)
    unfold was.is_placed(node)
  }
}
