// Why a tree can be taken down by itself, leaving out one of its vertices or taking in a retired
// one.
part of search

spec fn Forest.has_changed_only(self, down: Forest, changed: Int) -> Bool {
  @has_same_ground(down)
    and @ranks == down.ranks
    and every node in 0..@nodes.size { node == changed or @nodes[node] == down.nodes[node] }
}

proof fn retiring_keeps_forest(was: Forest, down: Forest, now: Forest, first: Link) {
  spec top = was.top(first.from)
  spec root = was.node(top).root

  require was.is_sound(), first.from < was.graph.vertex_count, was.node(top).label == :even
  require was.duals.of(first.from) == 0, was.time_left >= 0
  require down.has_taken_down(was, first), now.has_changed_only(down, top)
  require now.node(top) == NodeState { ..down.node(top), mate: none, root: first.from }

  claim now.is_sound()

  prove now.is_paired(top)
  prove now.is_placed(top)
  prove every node in 0..was.nodes.size {
    if was.is_in(root, node) and node != top { now.is_paired(node) and now.is_placed(node) }
  }

  prove every node in 0..was.nodes.size {
    if was.blossoms.is_top(node) and not was.is_in(root, node) {
      now.is_paired(node) and now.is_placed(node)
    }
  } by {
    unfold was.is_paired(node)
  }
}

proof fn recalling_keeps_forest(was: Forest, down: Forest, now: Forest, link: Link) {
  spec retired = was.top(link.from)
  spec root = was.node_of(link.to).root

  require was.is_sound(), was.is_tight(link), was.node_of(link.to).label == :even
  require was.node(retired).label == :idle, was.node(retired).mate is none
  require down.has_taken_down(was, link.reversed()), now.has_changed_only(down, retired)
  require now.node(retired) == NodeState { ..down.node(retired), mate: link }

  claim now.is_sound()

  prove now.is_paired(retired) by { unfold now.is_paired(retired) }
  prove now.is_placed(retired) by { unfold now.is_placed(retired) }
  prove every node in 0..was.nodes.size {
    if was.is_in(root, node) { now.is_paired(node) and now.is_placed(node) }
  } by {
    unfold down.has_new_mate(was, link.reversed(), none, node)
    unfold now.is_paired(node)
    unfold now.is_placed(node)
  }

  prove every node in 0..was.nodes.size {
    if was.blossoms.is_top(node) and not was.is_in(root, node) and node != retired {
      now.is_paired(node) and now.is_placed(node)
    }
  } by {
    unfold was.is_paired(node)
    unfold was.is_placed(node)
    unfold now.is_paired(node)
    unfold now.is_placed(node)
  }
}
