// Why opening every blossom, once the clock has stopped, gives a certificate.
//
// When a blossom is opened, its dual becomes an odd set's value. The proof also shares that value
// out among the blossom's vertices in two ways, so that the search's own facts go on holding.
part of search

spec data Ledger {
  // Each vertex's dual, plus half the value of each odd set around it.
  lifted: Numbers,
  // The same, but without the sets that it's the base of. These add up to the certificate's bound.
  credits: Numbers,
  // Where each node's vertices will start in the certificate, or -1 if that isn't known yet.
  starts: Numbers,
}

spec data Listing {
  cycles: Cycles,
  forest: Forest,
  duals: Numbers,
  starts: Numbers,
  entries: List<(Vertex, Int)>,
  sets: List<OddSet>,
  stack: List<Node>,
}

spec fn Search.listing(self, ledger: Ledger, optimum: Optimum, stack: [Node]) -> Listing {
  Listing {
    cycles: Cycles { ..@cycles(), duals: ledger.lifted },
    forest: Forest { ..@forest(), duals: ledger.credits },
    duals: @duals,
    starts: ledger.starts,
    entries: optimum.duals,
    sets: optimum.odd_sets,
    stack,
  }
}

spec fn Numbers.first(self, count: Int) -> Numbers {
  Numbers { list: range_list(0, count).map(i => @of(i)) }
}

spec fn Search.first_ledger(self) -> Ledger {
  Ledger {
    lifted: @duals,
    credits: @duals.first(@vertices.size),
    starts: Numbers.filled(@nodes.size, -1),
  }
}

spec fn Listing.count(self) -> Int { @forest.graph.vertex_count }
spec fn Listing.start(self, node: Int) -> Int { @starts.of(node) }
spec fn Listing.end(self, node: Int) -> Int { @starts.of(node) + @forest.blossoms.count_in(node) }

spec fn Listing.limit(self) -> Int {
  if @stack.first() is some(node) { @end(node) } else { @entries.size }
}

spec fn Listing.is_begun(self, vertex: Int) -> Bool { @start(@forest.top(vertex)) >= 0 }

// The value of the odd sets so far that will hold both vertices.
spec fn Listing.value_with(self, a: Int, b: Int) -> Int {
  (x, y) = (@forest.top(a), @forest.top(b))
  value_around(@sets, min(@start(x), @start(y)), max(@end(x), @end(y)))
}

spec fn Listing.is_sound(self) -> Bool { @is_balanced() and @is_laid_out() and @covers_edges() }

spec fn Listing.is_balanced(self) -> Bool {
  opaque
  identical(@cycles.graph, @forest.graph)
    and identical(@cycles.blossoms, @forest.blossoms)
    and @cycles.is_sound()
    and @forest.is_formed()
    and @forest.is_matching()
    and @forest.time_left == 0
    and (every node in 0..@forest.nodes.size {
      @duals.of(node) >= 0 and (node < @count() or @cycles.duals.of(node) == @duals.of(node))
    })
    and (every v in 0..@count() {
      v == @forest.base_of(@forest.top(v)) or @forest.duals.of(v) == @cycles.duals.of(v)
    })
    and @forest.duals.list.size == @count()
    and @forest.duals.list.sum() == @duals.first(@count()).list.sum() + bound_of_sets(@sets)
}

// The nodes on the stack fill the positions after the entries, with the last node first.
spec fn Listing.is_laid_out(self) -> Bool {
  opaque
  blossoms = @forest.blossoms
  blossoms.is_valid()
    and blossoms.vertex_count() == @count()
    and (every at, entry in @entries {
      entry.0 < @count()
        and blossoms.is_top(entry.0)
        and @start(entry.0) == at
        and entry.1 == @duals.of(entry.0)
    })
    and (every node in 0..blossoms.node_count() {
      if blossoms.is_top(node) {
        @start(node) == -1
          or @stack.has(node)
          or (@entries.get(@start(node)) is some(entry) and entry.0 == node)
      }
    })
    and is_stacked(blossoms, @starts, @stack, @entries.size)
    and (every node in @stack { blossoms.is_top(node) })
    and are_in_order(@sets)
    and every set in @sets {
      set.start < set.end <= @limit()
        and (set.end - set.start) % 2 == 1
        and set.value >= 0
        and set.start <= @entries.size
        and every node in @stack { set.end <= @start(node) or @end(node) <= set.end }
    }
}

spec fn is_stacked(blossoms: Blossoms, starts: Numbers, nodes: [Node], start: Int) -> Bool {
  every i, node in nodes {
    blossoms.count_in(node) > 0
      and starts.of(node) >= start
      and starts.of(node)
        == (if nodes.get(i + 1) is some(next) {
          starts.of(next) + blossoms.count_in(next)
        } else {
          start
        })
      and every j in 0..i {
        starts.of(node) + blossoms.count_in(node) <= starts.of(nodes[j])
      }
  }
}

spec fn Listing.covers(self, edge: Edge) -> Bool {
  opaque
  @forest.top(edge.low) == @forest.top(edge.high)
    or 2 * edge.score
      <= @duals.of(edge.low) + @duals.of(edge.high) + @value_with(edge.low, edge.high)
}

spec fn Listing.pays_for(self, vertex: Int) -> Bool {
  opaque
  2 * @cycles.duals.of(vertex) <= 2 * @duals.of(vertex) + @value_with(vertex, vertex)
}

spec fn Listing.covers_edges(self) -> Bool {
  (every edge in @forest.graph.edges { @covers(edge) }) and every v in 0..@count() { @pays_for(v) }
}

proof fn Search.listing_starts(self, optimum: Optimum) {
  spec listing = @listing(@first_ledger(), optimum, [])

  require @is_sound(), @time_left() == 0, optimum.duals.size == 0, optimum.odd_sets.size == 0

  claim listing.is_sound() and every v in 0..@vertices.size { not listing.is_begun(v) }

  prove every node in 0..@nodes.size {
    if @blossoms.is_top(node) { listing.forest.has_sound_base(node) }
  } by {
    unfold @forest().has_sound_base(node)
    unfold listing.forest.has_sound_base(node)
  }

  prove listing.is_balanced()
  prove listing.is_laid_out() by { unfold listing.is_laid_out() }
}

// Whether `now` has the same matching and duals, with other things listed or stacked.
spec fn Listing.has_same_search(self, was: Listing) -> Bool {
  identical(@cycles, was.cycles)
    and identical(@forest, was.forest)
    and @duals == was.duals
    and @sets == was.sets
}

proof fn stacking_keeps_listing(was: Listing, now: Listing, top: Node) {
  require was.is_sound(), was.stack.size == 0, was.forest.blossoms.is_top(top), was.start(top) < 0
  require now.has_same_search(was), now.entries == was.entries, now.stack == [top]
  require now.starts == was.starts.set(top, was.entries.size)
  claim now.is_sound()

  prove every a in 0..was.count() {
    every b in 0..was.count() { was.value_with(a, b) <= now.value_with(a, b) }
  }

  prove every v in 0..was.count() { now.pays_for(v) }
}

spec fn Listing.has_narrowed(self, was: Listing, vertex: Int) -> Bool {
  (before, after) = (was.forest.top(vertex), @forest.top(vertex))
  was.start(before) < 0 or (was.start(before) <= @start(after) and @end(after) <= was.end(before))
}

// What the sets that were there already are worth now.
spec fn Listing.old_value_with(self, was: Listing, a: Int, b: Int) -> Int {
  Listing { ..self, sets: was.sets }.value_with(a, b)
}

proof fn values_grow(was: Listing, now: Listing, a: Int, b: Int) {
  require now.has_narrowed(was, a),
    now.has_narrowed(was, b),
    every set in was.sets { set.value >= 0 }
  claim was.value_with(a, b) <= now.old_value_with(was, a, b)
}

proof fn Listing.describe_next(self, node: Node) {
  require @is_sound(), @stack.last() == node
  claim @forest.blossoms.is_top(node) and @forest.blossoms.holds(node, @forest.base_of(node))
  claim @start(node) == @entries.size and @entries.size < @end(node) <= @limit()
  claim 0 < @forest.blossoms.count_in(node) <= @count()

  unfold @forest.has_sound_base(node)
  @forest.blossoms.describe(node)
}

proof fn entry_keeps_listing(was: Listing, now: Listing, vertex: Vertex) {
  require was.is_sound(), was.stack == now.stack + [vertex], vertex < was.count()
  require now.has_same_search(was), now.starts == was.starts
  require now.entries.size == was.entries.size + 1, now.entries[..was.entries.size] == was.entries
  require now.entries[was.entries.size].0 == vertex,
    now.entries[was.entries.size].1 == was.duals.of(vertex)
  claim now.is_sound() and now.limit() == was.limit()

  prove was.stack[now.stack.size] == vertex and every i, node in now.stack { node == was.stack[i] }

  was.forest.blossoms.describe(vertex)
  prove now.is_balanced()

  prove is_stacked(now.forest.blossoms, now.starts, now.stack, now.entries.size)
  prove now.is_laid_out()
  prove every edge in was.forest.graph.edges { now.covers(edge) }

  prove every v in 0..was.count() { now.pays_for(v) }
}

spec fn stacked(blossoms: Blossoms, starts: Numbers, nodes: [Node], start: Int) -> Numbers {
  last = nodes.last() else return starts
  stacked(blossoms, starts, nodes[..nodes.size - 1], start + blossoms.count_in(last))
    .set(last, start)
}

proof fn stacking_fills_range(blossoms: Blossoms, starts: Numbers, nodes: [Node], start: Int) {
  spec now = stacked(blossoms, starts, nodes, start)

  require every i, node in nodes {
    blossoms.count_in(node) > 0 and every j in 0..i { nodes[j] != node }
  }

  decreases nodes.size

  claim is_stacked(blossoms, now, nodes, start)
  claim every node: Size { nodes.has(node) or now.of(node) == starts.of(node) }
  claim if nodes.first() is some(node) {
    now.of(node) + blossoms.count_in(node) == start + nodes.sum(it => blossoms.count_in(it))
  }

  if nodes.last() is some(last) {
    rest = nodes[..nodes.size - 1]
    next = start + blossoms.count_in(last)
    stacking_fills_range(blossoms, starts, rest, next)
  }
}

// The ledger once a blossom is open, and its children are stacked in this order.
spec fn Listing.ledger_after(self, blossom: Node, children: [Node]) -> Ledger {
  birth = @cycles.birth(blossom)
  base = @forest.base_of(blossom)
  Ledger {
    lifted: Numbers {
      list: range_list(0, @forest.nodes.size)
        .map(x => if x < @count() and @forest.top(x) == blossom {
          birth.of(x)
        } else {
          @cycles.duals.of(x)
        }),
    },
    credits: Numbers {
      list: range_list(0, @count()).map(v => if @forest.top(v) == blossom and v != base {
        birth.of(v)
      } else {
        @forest.duals.of(v)
      }),
    },
    starts: stacked(@forest.blossoms, @starts, children, @entries.size),
  }
}

spec fn Listing.is_opened_from(
  self,
  was: Listing,
  blossom: Node,
  petals: [Petal],
  children: [Node],
) -> Bool {
  ledger = was.ledger_after(blossom, children)
  value = was.duals.of(blossom)
  was.is_sound()
    and was.stack.last() == blossom
    and is_opened(was.forest.blossoms, @forest.blossoms, blossom, petals)
    and has_matched_children(was.forest.nodes, @forest.nodes, blossom, petals)
    and child_or(petals, 0, -1) == @forest.top(was.forest.base_of(blossom))
    and is_permutation(children, petals.map(petal => petal.child))
    and identical(@forest, Forest {
      ..was.forest,
      blossoms: @forest.blossoms,
      nodes: @forest.nodes,
      duals: ledger.credits,
    })
    and identical(@cycles, Cycles {
      ..was.cycles,
      blossoms: @forest.blossoms,
      duals: ledger.lifted,
    })
    and @duals == was.duals
    and @starts == ledger.starts
    and @entries == was.entries
    and @stack == was.stack[..was.stack.size - 1] + children
    and if value == 0 {
      @sets == was.sets
    } else {
      @sets.last() is some(set)
        and @sets == was.sets + [set]
        and set.start == was.start(blossom)
        and set.end == was.end(blossom)
        and set.value == value
    }
}

proof fn shares_add_up(was: [Int], now: [Int], marks: [Bool], share: Int) {
  require was.size == marks.size, now.size == marks.size
  require every i, mark in marks {
    now[i] == was[i] + if mark { share } else { 0 }
  }

  decreases marks.size
  claim now.sum() == was.sum() + share * marks.count(it => it)

  if marks.size > 0 {
    shares_add_up(was[..was.size - 1], now[..now.size - 1], marks[..marks.size - 1], share)
  }
}

proof fn opening_keeps_balance(
  was: Listing,
  now: Listing,
  blossom: Node,
  petals: [Petal],
  children: [Node],
) {
  require now.is_opened_from(was, blossom, petals, children)
  claim now.is_balanced()

  unfold was.is_balanced()
  was.describe_next(blossom)
  blossoms = was.forest.blossoms
  base = was.forest.base_of(blossom)
  blossoms.describe(blossom)
  opening_keeps_cycles(was.cycles, now.cycles, blossom, petals)
  turning_keeps_children(blossoms, blossom, petals)
  prove every v in 0..was.count() {
    has_child(petals, now.forest.top(v)) == (was.forest.top(v) == blossom)
  }

  prove every v in 0..was.count() {
    if was.forest.top(v) == blossom and v != base {
      now.forest.duals.of(v) == now.cycles.duals.of(v)
    }
  }

  opening_keeps_matching(was.forest, now.forest, blossom, petals)
  prove now.forest.base_of(now.forest.top(base)) == base
  prove every v in 0..was.count() {
    v == now.forest.base_of(now.forest.top(v)) or now.forest.duals.of(v) == now.cycles.duals.of(v)
  }

  // All but the base get half of the value, so a set of 2k + 1 vertices counts k times.
  share = was.cycles.birth(blossom).of(base) - was.cycles.duals.of(base)
  prove was.duals.of(blossom) == 2 * share
  marks = blossoms.members_of(blossom).with_item_at(base, false)
  prove every v, mark in marks { mark == (was.forest.top(v) == blossom and v != base) }
  shares_add_up(was.forest.duals.list, now.forest.duals.list, marks, share)
  half = blossoms.count_in(blossom) / 2
  prove marks.count(it => it) == 2 * half
  prove bound_of_sets(now.sets) == bound_of_sets(was.sets) + 2 * share * half
  prove now.forest.duals.list.sum() == was.forest.duals.list.sum() + 2 * share * half
  unfold now.is_balanced()
}

proof fn children_fill_blossom(
  was: Listing,
  now: Listing,
  blossom: Node,
  petals: [Petal],
  children: [Node],
) {
  spec blossoms = was.forest.blossoms

  require now.is_opened_from(was, blossom, petals, children)

  claim children.size >= 3
    and is_stacked(now.forest.blossoms, now.starts, children, was.entries.size)
  claim every node in 0..blossoms.node_count() { children.has(node) == has_child(petals, node) }
  claim every node in children {
    now.forest.blossoms.is_top(node)
      and not blossoms.is_top(node)
      and now.end(node) <= was.end(blossom)
  }

  claim now.end(children[0]) == was.end(blossom)
  claim every node in 0..blossoms.node_count() {
    if blossoms.is_top(node) and node != blossom {
      now.start(node) == was.start(node) and now.end(node) == was.end(node)
    }
  }

  was.describe_next(blossom)
  turning_keeps_children(blossoms, blossom, petals)
  listed = petals.map(petal => petal.child)
  prove every node in children { has_child(petals, node) }
  prove every node in children { blossoms.count_in(node) > 0 } by { blossoms.describe(node) }

  stacking_fills_range(blossoms, was.starts, children, was.entries.size)
  permutation_sum(children, listed, it => blossoms.count_in(it))
  prove children.sum(it => blossoms.count_in(it)) == blossoms.count_in(blossom)
  prove every node in children {
    now.forest.blossoms.count_in(node) == blossoms.count_in(node)
  }
}

proof fn opening_keeps_layout(
  was: Listing,
  now: Listing,
  blossom: Node,
  petals: [Petal],
  children: [Node],
) {
  require now.is_opened_from(was, blossom, petals, children)
  claim now.is_laid_out() and now.limit() == was.limit()
  claim now.stack.last() is some(next) and now.end(next) < was.end(blossom)

  children_fill_blossom(was, now, blossom, petals, children)
  was.describe_next(blossom)
  was.forest.blossoms.describe(blossom)
  prove was.duals.of(blossom) >= 0
  kept = was.stack.size - 1
  prove every i in 0..kept {
    was.start(was.stack[i]) >= was.end(blossom) and was.stack[i] != blossom
  }

  prove every i, node in now.stack {
    if i < kept {
      node == was.stack[i] and now.start(node) == was.start(node) and now.end(node) == was.end(node)
    } else {
      node == children[i - kept]
    }
  }

  prove is_stacked(now.forest.blossoms, now.starts, now.stack, now.entries.size)

  prove every node in 0..now.forest.blossoms.node_count() {
    if now.forest.blossoms.is_top(node) {
      now.start(node) == -1
        or now.stack.has(node)
        or (now.entries.get(now.start(node)) is some(entry) and entry.0 == node)
    }
  }
}

proof fn opening_keeps_cover(
  was: Listing,
  now: Listing,
  blossom: Node,
  petals: [Petal],
  children: [Node],
) {
  require now.is_opened_from(was, blossom, petals, children)
  claim now.covers_edges()
  claim every v in 0..was.count() {
    if was.is_begun(v) { now.is_begun(v) }
  }

  children_fill_blossom(was, now, blossom, petals, children)
  was.describe_next(blossom)
  value = was.duals.of(blossom)
  unfold was.is_balanced()
  opening_keeps_cycles(was.cycles, now.cycles, blossom, petals)
  prove every v in 0..was.count() { now.has_narrowed(was, v) } by {
    if was.forest.top(v) == blossom {
      prove children.has(now.forest.top(v))
    } else {
      prove now.forest.top(v) == was.forest.top(v) and was.forest.blossoms.is_top(was.forest.top(v))
    }
  }

  prove every v in 0..was.count() {
    2 * now.cycles.duals.of(v)
      == 2 * was.cycles.duals.of(v) + if was.forest.top(v) == blossom { value } else { 0 }
  }

  prove every v in 0..was.count() { now.pays_for(v) } by {
    values_grow(was, now, v, v)
    new_set_counts(was, now, blossom, v, v)
  }

  prove every edge in was.forest.graph.edges { now.covers(edge) } by {
    values_grow(was, now, edge.low, edge.high)
    new_set_counts(was, now, blossom, edge.low, edge.high)
    unfold was.pays_for(edge.low)
    unfold was.pays_for(edge.high)
  }
}

proof fn new_set_counts(was: Listing, now: Listing, blossom: Node, a: Int, b: Int) {
  spec value = was.duals.of(blossom)

  require now.has_narrowed(was, a), now.has_narrowed(was, b), was.start(blossom) >= 0, value >= 0
  require if value == 0 {
    now.sets == was.sets
  } else {
    now.sets.last() is some(set)
      and now.sets == was.sets + [set]
      and set.start == was.start(blossom)
      and set.end == was.end(blossom)
      and set.value == value
  }

  claim now.value_with(a, b)
    >= now.old_value_with(was, a, b)
      + if was.forest.top(a) == blossom and was.forest.top(b) == blossom { value } else { 0 }
}

// With nothing on the stack, a vertex whose start is known has been listed there.
proof fn Listing.describe_entries(self) {
  require @is_sound(), @stack.size == 0
  claim every entry in @entries { entry.0 < @count() and @is_begun(entry.0) }
  claim every v in 0..@count() {
    if @is_begun(v) {
      @forest.top(v) == v and @entries.get(@start(v)) is some(entry) and entry.0 == v
    }
  }
}

// Listing no vertex twice counts no dual twice.
proof fn entries_count_once(values: [Int], entries: [(Vertex, Int)]) {
  require every value in values { value >= 0 }
  require every i, entry in entries {
    values.get(entry.0) == entry.1 and every j in 0..i { entries[j].0 != entry.0 }
  }

  decreases entries.size
  claim entries.sum(entry => entry.1) <= values.sum()

  if entries.last() is some(last) {
    entries_count_once(values.with_item_at(last.0, 0), entries[..entries.size - 1])
  }
}

proof fn Listing.ends_with_duals(self) {
  require @is_sound(), @stack.size == 0, every v in 0..@count() { @is_begun(v) }
  claim are_duals_of(@forest.graph, @entries, @sets)
  claim @entries.sum(entry => entry.1) + bound_of_sets(@sets) <= @forest.duals.list.sum()
  claim @forest.pairs_vertices()

  @describe_entries()
  entries_count_once(@duals.first(@count()).list, @entries)
  pigeonhole_in_range(@entries, entry => entry.0, 0, @count())
  prove every v in 0..@count() { @end(v) == @start(v) + 1 }
  prove every edge in @forest.graph.edges {
    is_covered_at(@entries, @sets, edge, @start(edge.low), @start(edge.high))
  }
}

// No blossom is left, so the vertices are matched to each other.
spec fn Forest.pairs_vertices(self) -> Bool {
  @time_left == 0
    and @duals.list.size == @graph.vertex_count
    and every v in 0..@graph.vertex_count { @top(v) == v and @has_sound_base(v) }
}

spec fn Forest.is_counted(self, vertex: Int, count: Int) -> Bool {
  vertex < count or (@node(vertex).base is :matched(mate) and mate.to < count)
}

// The chosen edges are those of the first `count` vertices, and have used up their ends' credits.
spec fn Forest.has_chosen(self, count: Int, chosen: [Edge], left: [Int]) -> Bool {
  opaque
  left.size == @graph.vertex_count
    and (every v, credit in left {
      credit == if @is_counted(v, count) { 0 } else { @duals.of(v) }
    })
    and left.sum() + 2 * chosen.sum(edge => edge.score) == @duals.list.sum()
    and chosen.size <= count
    and is_matching_of(@graph, chosen)
    and every edge in chosen {
      edge.low < count and @partner(edge.low) == edge.high and @partner(edge.high) == edge.low
    }
}

spec fn Forest.left_after(self, vertex: Int, left: [Int]) -> [Int] {
  if @node(vertex).base is :matched(mate) and 0 <= vertex < mate.to < left.size {
    left.with_item_at(vertex, 0).with_item_at(mate.to, 0)
  } else {
    left
  }
}

proof fn Forest.choosing_goes_on(self, vertex: Vertex, chosen: [Edge], left: [Int]) {
  require @pairs_vertices(), vertex < @graph.vertex_count, @has_chosen(vertex, chosen, left)
  claim if @node(vertex).base is :matched(mate) and vertex < mate.to {
    @graph.has(mate)
      and @has_chosen(vertex + 1, chosen + [@graph.edges[mate.edge]], @left_after(vertex, left))
  } else {
    @has_chosen(vertex + 1, chosen, left)
  }

  unfold @has_sound_base(vertex)
  prove every v in 0..@graph.vertex_count {
    if @node(v).base is :matched(mate) and mate.to == vertex { @partner(vertex) == v }
  }
}
