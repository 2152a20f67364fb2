// What the blossoms are to a proof, and how their lists agree with that.
part of blossoms

pub spec fn Blossoms.vertex_count(self) -> Int { @leader_of.size }

pub spec fn Blossoms.holds(self, node: Int, vertex: Int) -> Bool {
  0 <= node < @members.size and 0 <= vertex < @members[node].size and @members[node][vertex]
}

// Whether a node is a vertex, or a blossom that hasn't been expanded.
pub spec fn Blossoms.is_used(self, node: Int) -> Bool {
  0 <= node < @parents.size and @parents[node] != :unused
}

pub spec fn Blossoms.is_top(self, node: Int) -> Bool {
  0 <= node < @parents.size and @parents[node] == :top
}

pub spec fn Blossoms.top_of(self, vertex: Int) -> Int {
  leader = @leader_of.get(vertex) else return 0
  @top_by_leader.get(leader) else 0
}

pub spec fn Blossoms.petals_of(self, node: Int) -> [Petal] {
  if 0 <= node < @shapes.size { @shapes[node].petals } else { [] }
}

pub spec fn Blossoms.members_of(self, node: Int) -> [Bool] {
  if 0 <= node < @members.size { @members[node] } else { [] }
}

pub spec fn Blossoms.count_in(self, node: Int) -> Int {
  if 0 <= node < @shapes.size { @shapes[node].size } else { 0 }
}

pub spec fn has_child(petals: [Petal], node: Int) -> Bool {
  any petal in petals { petal.child == node }
}

pub spec fn are_distinct(petals: [Petal]) -> Bool {
  every i, petal in petals {
    every j in 0..i { petals[j].child != petal.child }
  }
}

pub spec fn Blossoms.differs_only_at(self, was: Blossoms, blossom: Int) -> Bool {
  @vertex_count() == was.vertex_count()
    and @node_count() == was.node_count()
    and @vertex_count() <= blossom < @node_count()
    and every node in 0..@node_count() {
      node == blossom
        or (@is_used(node) == was.is_used(node)
          and @members_of(node) == was.members_of(node)
          and @count_in(node) == was.count_in(node)
          and @petals_of(node) == was.petals_of(node))
    }
}

pub spec fn Blossoms.is_valid(self) -> Bool {
  opaque

  claim if result { @is_partition() }

  @is_nested() and @has_parents() and @has_tops() and @has_numbers()
}

// What the search usually needs to know: each vertex is in exactly one top-level node.
pub spec fn Blossoms.is_partition(self) -> Bool {
  count = @vertex_count()
  @shapes.size == count + count / 2
    and @parents.size == @shapes.size
    and (every v in 0..count {
      @is_used(v) and @is_top(@top_of(v)) and @holds(@top_of(v), v)
    })
    and every node in 0..@shapes.size {
      every v: Int {
        if @is_top(node) and @holds(node, v) { v < count and @top_of(v) == node }
      }
    }
}

pub proof fn Blossoms.describe(self, node: Int) {
  require @is_valid(), @is_used(node)
  claim @members_of(node).size == @vertex_count() and @count_in(node) % 2 == 1
  claim @count_in(node) == @members_of(node).count(it => it)
  claim any v in 0..@vertex_count() { @holds(node, v) }
  claim if node < @vertex_count() {
    @count_in(node) == 1 and every v in 0..@vertex_count() { @holds(node, v) == (v == node) }
  } else {
    @is_made_of(node, @petals_of(node))
      and every petal in @petals_of(node) { not @is_top(petal.child) }
  }
}

// A vertex has only itself, and a blossom has what its children do.
spec fn Blossoms.is_nested(self) -> Bool {
  count = @leader_of.size
  @shapes.size == count + count / 2
    and @members.size == @shapes.size
    and @parents.size == @shapes.size
    and (every marks in @members { marks.size == count })
    and every node, shape in @shapes {
      (if @is_used(node) {
        @holds(node, shape.leader)
          and shape.size == @members[node].count(it => it)
          and shape.size % 2 == 1
      } else {
        node >= count and shape.petals.size == 0
      })
        and if node < count {
          shape.petals.size == 0
            and shape.size == 1
            and every v in 0..count { @holds(node, v) == (v == node) }
        } else {
          not @is_used(node) or @is_made_of(node, shape.petals)
        }
    }
}

pub spec fn Blossoms.is_made_of(self, blossom: Int, petals: [Petal]) -> Bool {
  opaque
  petals.size >= 3
    and petals.size % 2 == 1
    and are_distinct(petals)
    and @count_in(blossom) == petals.sum(petal => @count_in(petal.child))
    and (every petal in petals { @is_used(petal.child) })
    and (every v in 0..@vertex_count() {
      @holds(blossom, v) == any petal in petals { @holds(petal.child, v) }
    })
    and every i, petal in petals {
      every j in 0..i {
        every v in 0..@vertex_count() {
          not (@holds(petal.child, v) and @holds(petals[j].child, v))
        }
      }
    }
}

spec fn Blossoms.has_parents(self) -> Bool {
  opaque
  every node, shape in @shapes {
    every petal in shape.petals {
      petal.child < @parents.size and @parents[petal.child] is :blossom(parent) and parent == node
    }
  }
}

// Each vertex is in one top-level node, and points to that node's leader.
spec fn Blossoms.has_tops(self) -> Bool {
  @top_by_leader.size == @leader_of.size
    and (every v in 0..@leader_of.size { @is_top(@top_of(v)) and @holds(@top_of(v), v) })
    and every node in 0..@shapes.size {
      if @is_top(node) { @is_led(node) }
    }
}

spec fn Blossoms.is_led(self, node: Int) -> Bool {
  shape = @shapes.get(node) else return false
  shape.leader < @top_by_leader.size
    and @top_by_leader[shape.leader] == node
    and every v in 0..@leader_of.size {
      if @holds(node, v) { @leader_of[v] == shape.leader }
    }
}

// A blossom of k children takes one number, and leaves k - 1 fewer nodes at the top.
spec fn Blossoms.has_numbers(self) -> Bool {
  opaque
  (every i, node in @unused {
    node < @shapes.size and not @is_used(node) and every j in 0..i { @unused[j] != node }
  })
    and @parents.count_of(:top) + @shapes.sum(shape => max(shape.petals.size - 3, 0))
      == @leader_of.size % 2 + 2 * @unused.size
}

spec fn only(node: Int, vertex_count: Int) -> [Bool] {
  claim result.size == max(vertex_count, 0) and every v, mark in result { mark == (v == node) }
  claim result.count(it => it) == if 0 <= node < vertex_count { 1 } else { 0 }

  if vertex_count <= 0 { [] } else { only(node, vertex_count - 1) + [vertex_count - 1 == node] }
}

spec fn adopted(parents: [Parent], petals: [Petal], parent: Parent) -> [Parent] {
  claim result.size == parents.size
  claim every node, now in result {
    now == if has_child(petals, node) { parent } else { parents[node] }
  }

  last = petals.last() else return parents
  rest = adopted(parents, petals[..petals.size - 1], parent)
  if last.child < rest.size { rest.with_item_at(last.child, parent) } else { rest }
}

proof fn adopting_counts(parents: [Parent], petals: [Petal], from: Parent, to: Parent) {
  require are_distinct(petals), from != to
  require every petal in petals { petal.child < parents.size and parents[petal.child] == from }
  decreases petals.size
  claim adopted(parents, petals, to).count_of(from) == parents.count_of(from) - petals.size
  claim adopted(parents, petals, to).count_of(to) == parents.count_of(to) + petals.size

  if petals.size > 0 {
    adopting_counts(parents, petals[..petals.size - 1], from, to)
  }
}

proof fn Blossoms.has_a_number_for(self, petals: [Petal]) {
  require @is_valid(), petals.size >= 3, are_distinct(petals)
  require every petal in petals { @is_top(petal.child) }
  claim @unused.size > 0

  adopting_counts(@parents, petals, :top, :unused)
}

spec fn Blossoms.union_of(self, petals: [Petal]) -> [Bool] {
  claim result.size == @vertex_count()
  claim every v, mark in result {
    mark == any petal in petals { @holds(petal.child, v) }
  }

  range_list(0, @vertex_count()).map(v => petals.any(petal => @holds(petal.child, v)))
}

proof fn Blossoms.sizes_add_up(self, petals: [Petal]) {
  require @is_valid(), are_distinct(petals), every petal in petals { @is_top(petal.child) }
  decreases petals.size
  claim @union_of(petals).count(it => it) == petals.sum(petal => @count_in(petal.child))
  claim petals.sum(petal => @count_in(petal.child)) % 2 == petals.size % 2

  if petals.last() is some(last) {
    rest = petals[..petals.size - 1]
    @sizes_add_up(rest)
    counts_add_up(@union_of(rest), @members_of(last.child), @union_of(petals))
  }
}

proof fn counts_add_up(a: [Bool], b: [Bool], both: [Bool]) {
  require a.size == both.size, b.size == both.size
  require every i, mark in both { mark == (a[i] or b[i]) and not (a[i] and b[i]) }
  decreases both.size
  claim both.count(it => it) == a.count(it => it) + b.count(it => it)

  if both.size > 0 {
    counts_add_up(a[..a.size - 1], b[..b.size - 1], both[..both.size - 1])
  }
}

// Whether the nodes from `start` on have the same vertices as `whole`.
spec fn Blossoms.make_up(self, nodes: [Node], start: Int, whole: Int) -> Bool {
  0 <= start
    and (every i in start..nodes.size { @is_used(nodes[i]) })
    and every v in 0..@vertex_count() {
      @holds(whole, v) == any i in start..nodes.size { @holds(nodes[i], v) }
    }
}

// A node weighs more than its children together, so splitting nodes comes to an end.
pub spec fn Blossoms.weight_of(self, node: Int) -> Int { max(2 * @count_in(node) - 1, 0) }

proof fn Blossoms.split_keeps_members(
  self,
  before: [Node],
  after: [Node],
  start: Int,
  at: Int,
  whole: Int,
) {
  require @is_nested(),
    @make_up(before, start, whole),
    start <= at < before.size,
    before[at] >= @vertex_count()

  spec petals = @petals_of(before[at])

  require after == before.swap_removed(at) + petals.map(it => it.child)

  claim @make_up(after, start, whole)
  claim after[at..].sum(part => @weight_of(part)) < before[at..].sum(part => @weight_of(part))

  prove every i, petal in petals { after[before.size - 1 + i] == petal.child }
  prove every i in start..before.size {
    i == at or after[if i == before.size - 1 { at } else { i }] == before[i]
  }

  prove petals.sum(it => @weight_of(it.child)) == 2 * @count_in(before[at]) - petals.size
  prove after[at..] == before[at..].swap_removed(0) + petals.map(it => it.child)
}

spec fn first_parents(vertex_count: Int, node_count: Int) -> [Parent] {
  range_list(0, node_count)
    .map(node => if node < vertex_count { Parent.top } else { Parent.unused })
}

proof fn only_vertices_are_tops(vertex_count: Int, node_count: Int) {
  require 0 <= vertex_count, 0 <= node_count
  decreases node_count
  claim first_parents(vertex_count, node_count).count_of(:top) == min(vertex_count, node_count)

  if node_count > 0 { only_vertices_are_tops(vertex_count, node_count - 1) }
}

// A change to a top-level or unused node doesn't touch any other blossom's children.
proof fn stays_made_of(was: Blossoms, now: Blossoms, changed: Int, node: Int) {
  require was.is_nested(), was.has_parents(), now.differs_only_at(was, changed)
  require was.is_top(changed) or not was.is_used(changed)
  require node != changed, node >= was.vertex_count(), was.is_used(node)
  claim now.is_made_of(node, now.petals_of(node))

  petals = was.petals_of(node)
  unfold was.is_made_of(node, petals)
  prove every petal in petals { petal.child != changed and was.is_used(petal.child) }
  prove every petal in petals { now.members_of(petal.child) == was.members_of(petal.child) }
  prove now.members_of(node) == was.members_of(node)
  sum_same(petals, petal => was.count_in(petal.child), petal => now.count_in(petal.child))
  unfold now.is_made_of(node, petals)
}

spec fn Blossoms.is_shrunk_from(self, was: Blossoms, blossom: Node, petals: [Petal]) -> Bool {
  was.is_valid()
    and petals.size >= 3
    and petals.size % 2 == 1
    and are_distinct(petals)
    and (every petal in petals { was.is_top(petal.child) })
    and was.vertex_count() <= blossom < was.node_count()
    and not was.is_used(blossom)
    and @leader_of.size == was.leader_of.size
    and @members == was.members.with_item_at(blossom, was.union_of(petals))
    and @parents == adopted(was.parents, petals, :blossom(blossom)).with_item_at(blossom, :top)
    and @shapes.size == was.shapes.size
    and @shapes == was.shapes.with_item_at(blossom, @shapes[blossom])
    and @shapes[blossom].petals == petals
    and @shapes[blossom].size == petals.sum(petal => was.count_in(petal.child))
    and any petal in petals { was.shapes[petal.child].leader == @shapes[blossom].leader }
}

proof fn shrinking_keeps_nesting(was: Blossoms, now: Blossoms, blossom: Node, petals: [Petal]) {
  require now.is_shrunk_from(was, blossom, petals)
  claim now.differs_only_at(was, blossom)
  claim now.has_parents()
  claim now.is_nested()

  prove now.differs_only_at(was, blossom)

  was.sizes_add_up(petals)
  sum_same(petals, petal => was.count_in(petal.child), petal => now.count_in(petal.child))
  prove now.is_made_of(blossom, petals)
  prove every node in was.vertex_count()..was.node_count() {
    if node != blossom and was.is_used(node) { now.is_made_of(node, now.petals_of(node)) }
  } by {
    stays_made_of(was, now, blossom, node)
  }
}

proof fn shrinking_keeps_tops(was: Blossoms, now: Blossoms, blossom: Node, petals: [Petal]) {
  require now.is_shrunk_from(was, blossom, petals)

  spec leader = now.shapes[blossom].leader

  require leader < was.top_by_leader.size
  require now.top_by_leader == was.top_by_leader.with_item_at(leader, blossom)
  require every v in 0..was.vertex_count() {
    now.leader_of[v] == if has_child(petals, was.top_of(v)) { leader } else { was.leader_of[v] }
  }

  claim now.has_tops()
  claim every v in 0..was.vertex_count() {
    now.top_of(v) == if has_child(petals, was.top_of(v)) { blossom } else { was.top_of(v) }
  }

  prove has_child(petals, was.top_by_leader[leader])
  prove every v in 0..was.vertex_count() {
    now.holds(blossom, v) == has_child(petals, was.top_of(v))
  }

  prove every v in 0..was.vertex_count() {
    now.top_of(v) == if has_child(petals, was.top_of(v)) { blossom } else { was.top_of(v) }
  }
}

proof fn shrinking_keeps_numbers(was: Blossoms, now: Blossoms, blossom: Node, petals: [Petal]) {
  require now.is_shrunk_from(was, blossom, petals), was.unused == now.unused + [blossom]
  claim now.has_numbers()

  adopting_counts(was.parents, petals, :top, :blossom(blossom))
  prove now.parents.count_of(:top) == was.parents.count_of(:top) - petals.size + 1
}

spec fn Blossoms.is_expanded_from(self, was: Blossoms, blossom: Node) -> Bool {
  was.is_valid()
    and was.is_top(blossom)
    and blossom >= was.vertex_count()
    and @leader_of.size == was.leader_of.size
    and @top_by_leader.size == was.leader_of.size
    and @members == was.members
    and @parents
      == adopted(was.parents, was.petals_of(blossom), :top).with_item_at(blossom, :unused)
    and @shapes == was.shapes.with_item_at(blossom, Shape { ..was.shapes[blossom], petals: [] })
}

proof fn expanding_keeps_nesting(was: Blossoms, now: Blossoms, blossom: Node) {
  require now.is_expanded_from(was, blossom)
  claim now.differs_only_at(was, blossom)
  claim now.has_parents()
  claim now.is_nested()
  claim every petal in was.petals_of(blossom) {
    now.is_top(petal.child) and not was.is_top(petal.child)
  }

  prove every node in was.vertex_count()..was.node_count() {
    if node != blossom and was.is_used(node) { now.is_made_of(node, now.petals_of(node)) }
  } by {
    stays_made_of(was, now, blossom, node)
  }
}

// The first `count` children lead their own vertices, and nothing else has changed.
spec fn Blossoms.has_freed(self, was: Blossoms, blossom: Node, count: Int) -> Bool {
  petals = was.petals_of(blossom)
  count <= petals.size
    and @leader_of.size == was.leader_of.size
    and (every i in 0..count { @is_led(petals[i].child) })
    and (every node in 0..@shapes.size {
      if node != blossom and was.is_top(node) { @is_led(node) }
    })
    and every i in max(count, 0)..petals.size {
      every v in 0..@leader_of.size {
        if was.holds(petals[i].child, v) { @leader_of[v] == was.leader_of[v] }
      }
    }
}

proof fn one_more_is_freed(
  was: Blossoms,
  before: Blossoms,
  now: Blossoms,
  blossom: Node,
  done: Int,
) {
  require before.is_expanded_from(was, blossom), now.is_expanded_from(was, blossom)
  require 0 <= done < was.petals_of(blossom).size, before.has_freed(was, blossom, done)

  spec child = was.petals_of(blossom)[done].child

  require child < was.shapes.size

  spec leader = was.shapes[child].leader

  require leader < before.top_by_leader.size
  require now.top_by_leader == before.top_by_leader.with_item_at(leader, child)
  require every v in 0..was.vertex_count() {
    now.leader_of[v]
      == if was.holds(child, v) and leader != was.shapes[blossom].leader {
        leader
      } else {
        before.leader_of[v]
      }
  }

  claim now.has_freed(was, blossom, done + 1)

  petals = was.petals_of(blossom)
  unfold was.is_made_of(blossom, petals)
  prove every v in 0..was.vertex_count() {
    if was.holds(child, v) { was.holds(blossom, v) and was.top_of(v) == blossom }
  }

  prove was.holds(child, leader)
  prove now.is_led(child)
  prove every i in 0..done { now.is_led(petals[i].child) } by {
    prove before.is_led(petals[i].child) and was.is_used(petals[i].child)
  }

  prove every node in 0..was.shapes.size {
    if node != blossom and was.is_top(node) { now.is_led(node) }
  }
}

proof fn expanding_keeps_tops(was: Blossoms, now: Blossoms, blossom: Node) {
  spec petals = was.petals_of(blossom)

  require now.is_expanded_from(was, blossom), now.has_freed(was, blossom, petals.size)

  claim now.has_tops()
  claim every v in 0..was.vertex_count() {
    if was.top_of(v) == blossom {
      has_child(petals, now.top_of(v))
    } else {
      now.top_of(v) == was.top_of(v)
    }
  }

  unfold was.is_made_of(blossom, petals)

  prove every v in 0..was.vertex_count() {
    if was.top_of(v) == blossom {
      has_child(petals, now.top_of(v)) and now.holds(now.top_of(v), v)
    } else {
      now.top_of(v) == was.top_of(v)
    }
  }
}

proof fn expanding_keeps_numbers(was: Blossoms, now: Blossoms, blossom: Node) {
  require now.is_expanded_from(was, blossom), now.unused == was.unused + [blossom]
  claim now.has_numbers()

  petals = was.petals_of(blossom)
  prove petals.size >= 3 and are_distinct(petals) by { unfold was.is_made_of(blossom, petals) }
  prove every petal in petals {
    petal.child < was.parents.size and was.parents[petal.child] == :blossom(blossom)
  } by {
    unfold was.has_parents()
  }

  adopting_counts(was.parents, petals, :blossom(blossom), :top)
  unfold was.has_numbers()
  unfold now.has_numbers()
  prove now.parents.count_of(:top) == was.parents.count_of(:top) + petals.size - 1
}
