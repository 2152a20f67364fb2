// The steps that change the alternating trees: grow, shrink, expand, augment, retire and recall.
part of search

// Adds a matched idle node and its mate to a tree. The link leads from that node to an even one.
fn Search.grow(edit self, link: Link) {
  proved require @is_sound(), @forest().is_tight(link)
  proved require @label_of(link.from) == :idle, @label_of(link.to) == :even
  proved require @forest().node_of(link.from).base is :matched(_)
  claim @is_sound() and @alarms.is_no_later_than(old @alarms) and @label_of(link.from) == :odd
  claim @has_more_even(old self)

  proof @forest().describe(@blossoms.top_of(link.from))
  _ = @label_vertices(@blossoms.top(link.from), :odd)
  @attach(link, proof_only(none))
  prove @has_even_gaps() by { unfold has_even_gaps(@blossoms, @duals) }
}

// The rest of `grow`, once the node's vertices are odd. `expand` takes this step too, while the
// tree has a gap.
fn Search.attach(edit self, link: Link, gap: ProofOnly<Node?>) {
  spec was = (old self).forest()
  proved require was.can_grow(link, gap), @is_in_order()
  claim @forest().has_grown(was, link) and @forest().is_sound_except(gap)
  claim @is_in_order() and @alarms.is_no_later_than(old @alarms)
  claim @has_relabeled(old self, was.partner(was.top(link.from)), :even)

  proof { unfold was.has_sound_base(was.top(link.from)) }

  node = @blossoms.top(link.from)
  root = @nodes[@blossoms.top(link.to)].root
  :matched(mate) = @nodes[node].base else panic("a tree only grows into a matched node")
  @join_as_odd(node, root, link)
  @join_as_even(@blossoms.top(mate.to), root)
  @ranks = proof_only(was.ranks_after_growing(link))
  proof growing_keeps_forest(was, @forest(), link, gap)
}

// Makes a blossom of the cycle that a link between two even nodes of one tree closes.
fn Search.shrink(edit self, link: Link) {
  proved require @is_sound(), @forest().closes_cycle(link)
  claim @is_sound() and @alarms.is_no_later_than(old @alarms)
  claim @blossoms.top_of(link.from) == @blossoms.top_of(link.to) and @has_more_even(old self)

  petals = @cycle_through(link)
  spec cycle = petals
  apex = petals[0].child
  (base, root) = (@nodes[apex].base, @nodes[apex].root)
  newly_even = @leave_tree(petals)

  spec unshrunk = self
  blossom = @blossoms.shrink(petals)
  @nodes[blossom] = NodeState { base }
  @births = proof_only(@births.with_item_at(blossom, @duals))
  @duals = proof_only(@duals.set(blossom, 0))
  @ranks = proof_only(@ranks.set(blossom, @ranks.of(apex)))
  @join(blossom, :even, root)
  proof shrinking_keeps_search(old self, unshrunk, self, blossom, cycle, newly_even)
  @scan_all(newly_even)
}

// The cycle goes down from its apex, which is nearest the root, across the link, and up again.
fn Search.cycle_through(edit self, link: Link) -> List<Petal> {
  spec was = (old self).forest()
  proved require was.is_sound(), was.closes_cycle(link)
  claim @nodes == old @nodes and was.is_cycle(result)
  claim has_child(result, was.top(link.from)) and has_child(result, was.top(link.to))

  (first, second) = (@blossoms.top(link.from), @blossoms.top(link.to))
  proof was.has_tree_of(link.from)
  var sides: ProofOnly<Numbers> = proof_only(Numbers { list: [] })
  apex = @common_ancestor(first, second, edit sides)
  (down, up) = (@path_up(first, apex, sides), @path_up(second, apex, sides))

  var petals = List<Petal>()
  for at, petal in reverse down {
    invariant petals.size == down.size - at
    invariant every i, done in petals { done == was.turned(down[down.size - 1 - i]) }

    petals.push(Petal { child: @blossoms.top(petal.link.to), link: petal.link.reversed() })
  }

  spec second_path = up
  petals.push(Petal { child: first, link })
  petals.append(up)
  proof was.paths_make_cycle(link, apex, down, second_path, petals)
  petals
}

// Takes the labels off a cycle's nodes, and makes their vertices even. Returns those that were odd.
fn Search.leave_tree(edit self, petals: [Petal]) -> List<Vertex> {
  spec was = (old self).forest()
  proved require @is_alert(), @labels_agree(), are_distinct(petals)
  proved require every petal in petals {
    @blossoms.is_top(petal.child) and was.node(petal.child).label != :idle
  }

  claim @is_alert() and @has_left_tree(old self, petals, result)

  var newly_even = List<Vertex>()
  for done, petal in petals {
    invariant @is_alert() and @has_left_tree(old self, petals[..done], newly_even)

    if @nodes[petal.child].label == :odd { newly_even.append(@label_vertices(petal.child, :even)) }
    @label_node(petal.child, :idle)
  }

  newly_even
}

// Breaks up an odd blossom whose dual is 0. The children on the even way round, from its parent to
// its mate, stay in the tree. The rest become idle.
fn Search.expand(edit self, blossom: Node) {
  spec was = (old self).forest()
  proved require @is_sound(),
    blossom >= @vertices.size,
    was.node(blossom).label == :odd,
    @duals.of(blossom) == 0
  claim @is_sound() and @alarms.is_no_later_than(old @alarms) and not @blossoms.is_used(blossom)
  claim @keeps_even(old self) and @has_fewer_blossoms(old self)

  proof { unfold was.has_sound_base(blossom) }

  root = @nodes[blossom].root
  parent = @nodes[blossom].parent else panic("an odd node has a parent")
  @label_node(blossom, :idle)
  spec closed = @nodes
  petals = @open(blossom)
  @ranks = proof_only(was.ranks_with_room(blossom, petals.size))
  proof opening_keeps_search(old self, closed, self, blossom, petals, parent)
  spec opened = self
  @pass_through(petals, root, parent)
  spec passed = self
  @release(petals)
  proof releasing_keeps_search(old self, opened, passed, self, blossom, petals)
}

// Joins the children on the even way round, from the one that `entry` leads from to the first.
fn Search.pass_through(edit self, petals: [Petal], root: Vertex, entry: Link) {
  spec was = (old self).forest()
  proved require was.has_gap(petals, root, entry), @is_in_order(), @has_odd_children(petals)
  claim @forest().is_sound() and @is_in_order() and @alarms.is_no_later_than(old @alarms)
  claim @has_odd_children(petals) and @has_same_labels_outside(old self, petals)

  // An odd place is matched to the one after it, and an even place to the one before.
  var parent = entry, place = @blossoms.place_in(petals, entry.from)
  is_forward = place % 2 == 1
  proof was.passing_starts(petals, root, entry, place)
  while place != 0 {
    invariant @forest().is_passing(petals, root, parent, place, is_forward)
    invariant @is_in_order() and @alarms.is_no_later_than(old @alarms)
    invariant @has_odd_children(petals) and @has_same_labels_outside(old self, petals)
    decreases steps_left(petals, place, is_forward)

    spec before = @forest()
    proof before.passing_can_grow(petals, root, parent, place, is_forward)
    @attach(parent, proof_only(petals[0].child))
    proof passing_goes_on(before, @forest(), petals, root, parent, place, is_forward)
    if is_forward {
      (parent, place) = (petals[place + 1].link.reversed(), (place + 2) % petals.size)
    } else {
      (parent, place) = (petals[place - 2].link, place - 2)
    }
  }

  spec before = @forest()
  proof before.passing_can_grow(petals, root, parent, 0, is_forward)
  @join_as_odd(petals[0].child, root, parent)
  @ranks = proof_only(@ranks.set(petals[0].child, @ranks.of(before.top(parent.to)) + 1))
  proof passing_ends(before, @forest(), petals, root, parent, is_forward)
}

// Makes the vertices of the children that stayed out of the tree idle.
fn Search.release(edit self, petals: [Petal]) {
  proved require @is_in_order(), every petal in petals { @blossoms.is_top(petal.child) }
  claim @is_in_order() and @alarms.is_no_later_than(old @alarms) and @has_released(old self, petals)

  for petal in petals {
    if @nodes[petal.child].label == :idle { @watch_all(@label_vertices(petal.child, :idle)) }
  }
}

// Matches the roots of two trees, along the path through a link between them. Then takes both down.
fn Search.augment(edit self, link: Link) {
  proved require @is_sound(), @forest().is_tight(link)
  proved require @label_of(link.from) == :even, @label_of(link.to) == :even
  proved require @forest().node_of(link.from).root != @forest().node_of(link.to).root
  claim @is_sound() and @alarms.is_no_later_than(old @alarms) and @label_of(link.from) == :idle
  claim count_of(@roots) < count_of(old @roots)

  spec before = @forest()
  var newly_idle = List<Vertex>()
  @take_down(:matched(link), edit newly_idle)
  spec between = @forest()
  proof other_tree_stays(before, between, link)
  @take_down(:matched(link.reversed()), edit newly_idle)
  proof augmenting_keeps_forest(before, between, @forest(), link)
  @watch_all(newly_idle)
}

// Leaves out an even vertex whose dual is 0, and matches its root instead.
fn Search.retire(edit self, vertex: Vertex) {
  proved require @is_sound(), @label_of(vertex) == :even, @duals.of(vertex) == 0, @rung == vertex
  claim @is_sound() and @alarms.is_no_later_than(old @alarms) and @rung is none
  claim count_of(@roots) < count_of(old @roots)

  spec before = @forest()
  var newly_idle = List<Vertex>()
  @take_down(:unmatched(vertex), edit newly_idle)
  proof retiring_keeps_forest(before, @forest(), vertex)
  @watch_all(newly_idle)
  @watch_again(vertex)
}

// Matches a retired vertex and a root. The link leads from the first's node to the second's tree.
fn Search.recall(edit self, link: Link) {
  proved require @is_sound(), @forest().is_tight(link), @rung == link.from
  proved require @label_of(link.from) == :idle, @label_of(link.to) == :even
  proved require @forest().node_of(link.from).base is :unmatched(_)
  claim @is_sound() and @alarms.is_no_later_than(old @alarms) and @rung is none
  claim count_of(@roots) < count_of(old @roots)

  spec before = @forest()
  var newly_idle = List<Vertex>()
  @take_down(:matched(link.reversed()), edit newly_idle)
  spec down = @forest()
  @nodes[@blossoms.top(link.from)].base = :matched(link)
  proof recalling_keeps_forest(before, down, @forest(), link)
  prove @labels_agree() and @lists_every_node()
  @watch_all(newly_idle)
  @watch_again(link.from)
}

// Gives an even node a new base, makes its whole tree idle, and lists the tree's vertices.
fn Search.take_down(edit self, base: Base, edit newly_idle: List<Vertex>) {
  spec was = (old self).forest()
  spec tree = was.node_of(base.vertex()).root
  proved require base.vertex() < @vertices.size,
    was.has_tree(tree),
    was.node_of(base.vertex()).label == :even
  proved require @is_alert(), @labels_agree(), @lists_every_node(), was.has_only_top_labels()
  proved require @awaits_watching(newly_idle)
  claim @forest().has_taken_down(was, base) and count_of(@roots) < count_of(old @roots)
  claim @is_alert() and @labels_agree() and @lists_every_node() and @awaits_watching(newly_idle)

  root = @nodes[@blossoms.top(base.vertex())].root
  proof was.describe_in(root, was.top(base.vertex()))
  @flip_path(base)
  spec flipped = @forest()
  members = replace(edit @trees[root], [])
  for done, node in members {
    invariant @is_alert() and @labels_agree() and @awaits_watching(newly_idle)
    invariant @forest().has_idled(flipped, root)
    invariant every i in 0..done { not @forest().is_in(root, members[i]) }

    if @nodes[node].label == :idle or @nodes[node].root != root { continue }
    @label_node(node, :idle)
    newly_idle.append(@label_vertices(node, :idle))
  }

  @roots = proof_only(@roots.with_item_at(root, false))
  proof taking_down_pairs_all(was, flipped, @forest(), base)
}

// Gives an even node a new base, and swaps the matched and unmatched edges from there to its root.
fn Search.flip_path(edit self, first: Base) {
  spec was = (old self).forest()
  spec root = was.node_of(first.vertex()).root
  proved require first.vertex() < @vertices.size,
    was.has_tree(root),
    was.node_of(first.vertex()).label == :even
  claim @forest().has_other_bases(was, root) and @forest().is_flipped(was, first, none)

  var next = first
  proof flipping_starts(was, first)
  loop {
    invariant @forest().is_flipping(was, first, next)
    decreases was.ranks.of(was.top(next.vertex()))

    spec before = @forest()
    proof flipping_is_at(was, before, first, next)
    :matched(old_mate) = replace(edit @nodes[@blossoms.top(next.vertex())].base, next) else {
      proof flipping_ends(was, before, @forest(), first, next)
      return
    }

    edit odd = @nodes[@blossoms.top(old_mate.to)]
    parent = odd.parent else panic("an odd node has a parent")
    odd.base = :matched(parent)
    proof flipping_goes_on(was, before, @forest(), first, next)
    next = :matched(parent.reversed())
  }
}

// Replaces a blossom with its children, and matches them. The first of them gets the blossom's
// base.
fn Search.open(edit self, blossom: Node) -> List<Petal> {
  spec was = (old self).forest()
  proved require @blossoms.is_top(blossom),
    blossom >= @vertices.size,
    @blossoms.holds(blossom, was.base_of(blossom))
  claim is_opened(old @blossoms, @blossoms, blossom, result)
  claim child_or(result, 0, -1) == @blossoms.top_of(was.base_of(blossom))
  claim has_matched_children(old @nodes, @nodes, blossom, result)

  base = @nodes[blossom].base
  petals = @blossoms.expand(blossom, base.vertex())
  proof turning_keeps_children(old @blossoms, blossom, petals)
  @nodes[petals[0].child].base = base
  for place in 1..petals.size by 2 {
    invariant place < petals.size and place % 2 == 1
    invariant has_matched_children(old @nodes, @nodes, blossom, petals[..place])

    @nodes[petals[place].child].base = :matched(petals[place].link)
    @nodes[petals[place + 1].child].base = :matched(petals[place].link.reversed())
  }

  petals
}

// Climbs from both nodes in turn, so that the work is in proportion to the cycle and not the tree.
fn Search.common_ancestor(
  edit self,
  first: Node,
  second: Node,
  edit sides: ProofOnly<Numbers>,
) -> Node {
  spec was = (old self).forest()
  spec root = was.node(first).root
  proved require was.has_tree(root),
    was.has_only_top_labels(),
    was.is_in(root, first),
    was.is_in(root, second)
  proved require sides.list.size == 0
  claim @nodes == old @nodes
    and was.leads_to(sides, first, result)
    and was.leads_to(sides, second, result)
  claim first == result or second == result or sides.of(first) != sides.of(second)

  var climber: Node? = first, waiting: Node? = second, marked = List<Node>()
  spec var side = 1
  loop {
    invariant (side == 1 or side == 2) and @nodes.size == old @nodes.size
    invariant every node, state in @nodes {
      state == NodeState { ..was.nodes[node], is_marked: sides.of(node) != 0 }
    }

    invariant every node in 0..@nodes.size {
      0 <= sides.of(node) <= 2 and (sides.of(node) == 0 or marked.has(node))
    }

    invariant every node in marked { node < @nodes.size }
    invariant was.is_trail(root, sides, side, if side == 1 { first } else { second }, climber)
    invariant was.is_trail(root, sides, 3 - side, if side == 1 { second } else { first }, waiting)
    decreases (was.height_of(climber) + was.height_of(waiting), if climber is none { 1 } else { 0 })

    if climber is some(node) {
      proof was.describe_in(root, node)
      if @nodes[node].is_marked {
        for done, other in marked {
          invariant @nodes.size == old @nodes.size
          invariant every x, state in @nodes {
            state == NodeState { ..was.nodes[x], is_marked: state.is_marked }
          }

          invariant every x, state in @nodes {
            if state.is_marked {
              any i in done..marked.size { marked[i] == x }
            }
          }

          @nodes[other].is_marked = false
        }

        proof was.trails_meet(
          root,
          sides,
          side,
          if side == 1 { first } else { second },
          if side == 1 { second } else { first },
          node,
          waiting,
        )
        return node
      }

      proof was.trail_goes_on(root, sides, side, if side == 1 { first } else { second }, node)
      proof was.trail_stays(
        root,
        sides,
        3 - side,
        if side == 1 { second } else { first },
        waiting,
        node,
      )
      @nodes[node].is_marked = true
      sides = proof_only(sides.set(node, side))
      marked.push(node)
      climber = @link_up(node).map(link => @blossoms.top(link.to))
    } else if waiting is none {
      panic("the nodes are in one tree")
    }

    swap(edit climber, edit waiting)
    spec side = 3 - side
  }
}

// The nodes from `start` up to just below an ancestor, each with the link to its parent.
fn Search.path_up(self, start: Node, ancestor: Node, sides: ProofOnly<Numbers>) -> List<Petal> {
  spec forest = @forest()
  spec root = forest.node(start).root
  proved require forest.has_tree(root),
    forest.node(start).label == :even,
    forest.leads_to(sides, start, ancestor)
  claim forest.is_path(result, start, ancestor)
  claim every petal in result {
    start != ancestor and sides.of(petal.child) == sides.of(start)
  }

  var path = List<Petal>(), child = start
  while child != ancestor {
    invariant forest.is_path(path, start, child)
    invariant child == ancestor
      or (start != ancestor and forest.is_on_way(sides, start, ancestor, child))
    invariant every petal in path {
      start != ancestor and sides.of(petal.child) == sides.of(start)
    }

    decreases forest.ranks.of(child)

    proof forest.describe_in(root, child)
    link = @link_up(child) else panic("a node below another has a parent")
    proof forest.describe_in(root, forest.above(child))
    path.push(Petal { child, link })
    child = @blossoms.top(link.to)
  }

  path
}

fn Search.link_up(self, node: Node) -> Link? {
  proved require node < @nodes.size

  if @nodes[node].label == :odd { return @nodes[node].parent }
  if @nodes[node].base is :matched(mate) { mate } else { none }
}

fn Search.join_as_even(edit self, node: Node, root: Vertex) {
  proved require @blossoms.is_top(node), root < @trees.size, @is_alert(), @is_feasible()
  claim @has_joined(old self, node, :even, root)
    and @nodes[node].parent == (old @nodes)[node].parent
  claim @is_alert()
    and @alarms.is_no_later_than(old @alarms)
    and @has_relabeled(old self, node, :even)
  claim every v in 0..@vertices.size {
    @pending.of(v) == if @blossoms.top_of(v) == node { 0 } else { (old @pending).of(v) }
  }

  @join(node, :even, root)
  @scan_all(@label_vertices(node, :even))
}

fn Search.scan_all(edit self, vertices: [Vertex]) {
  proved require @is_alert(), @is_feasible(), every v in vertices { @is_whole_node(v, :even) }
  claim @is_alert() and @has_only_set_alarms(old self) and @has_cleared(old self, vertices)

  for vertex in vertices { @scan(vertex) }
}

fn Search.watch_all(edit self, vertices: [Vertex]) {
  proved require @is_alert(), @is_feasible(), every v in vertices { @is_whole_node(v, :idle) }
  claim @is_alert() and @has_only_set_alarms(old self) and @has_cleared(old self, vertices)

  for vertex in vertices { @watch(vertex) }
}

// The node's vertices have to be odd already, as they are when a blossom around it was.
fn Search.join_as_odd(edit self, node: Node, root: Vertex, parent: Link) {
  proved require @blossoms.is_top(node), root < @trees.size, @is_alert()
  claim @has_joined(old self, node, :odd, root) and @nodes[node].parent == parent
  claim @is_alert() and @alarms.is_no_later_than(old @alarms) and @watches(node)

  @join(node, :odd, root)
  @nodes[node].parent = parent
  if not @blossoms.is_vertex(node) { @alarms.ring_by(node, @nodes[node].dual.at_zero / 2) }
}

fn Search.join(edit self, node: Node, label: Label, root: Vertex) {
  proved require node < @nodes.size, root < @trees.size
  claim @has_joined(old self, node, label, root)
    and @nodes[node].parent == (old @nodes)[node].parent

  @label_node(node, label)
  @nodes[node].root = root
  @trees[root].push(node)
}

fn Search.label_node(edit self, node: Node, label: Label) {
  proved require node < @nodes.size
  claim @nodes == (old @nodes).with_item_at(node, NodeState {
    ..(old @nodes)[node],
    label,
    dual: @nodes[node].dual,
  })

  @nodes[node].label = label
  if not @blossoms.is_vertex(node) { @nodes[node].dual.set_rate(label.blossom_rate, @alarms.now) }
}

// Labels a node's vertices, and returns them.
fn Search.label_vertices(edit self, node: Node, label: Label) -> List<Vertex> {
  proved require @blossoms.is_top(node), @is_alert()
  claim @is_alert() and @has_relabeled(old self, node, label)
  claim every vertex in result { vertex < @vertices.size and @blossoms.top_of(vertex) == node }
  claim every vertex in 0..@vertices.size {
    if @blossoms.top_of(vertex) == node { result.has(vertex) }
  }

  claim every vertex in 0..@vertices.size {
    @pending.of(vertex)
      == if @blossoms.top_of(vertex) != node {
        (old @pending).of(vertex)
      } else if label == :odd {
        0
      } else {
        1
      }
  }

  var vertices = List<Vertex>()
  @blossoms.add_vertices(node, edit vertices)
  for done, vertex in vertices {
    invariant every i in 0..done {
      @label_of(vertices[i]) == label
        and @pending.of(vertices[i]) == if label == :odd { 0 } else { 1 }
    }

    invariant every v in 0..@vertices.size {
      @blossoms.top_of(v) == node
        or (@label_of(v) == (old self).label_of(v) and @pending.of(v) == (old @pending).of(v))
    }

    @pending = proof_only(@pending.set(vertex, if label == :odd { 0 } else { 1 }))
    @vertices[vertex].label = label
    @vertices[vertex].dual.set_rate(label.vertex_rate, @alarms.now)
  }

  vertices
}
