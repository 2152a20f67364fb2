// Keeps track of which vertices have been shrunk into which blossoms.
//
// A blossom is an odd cycle of vertices or smaller blossoms. Nothing here recurses, since blossoms
// can nest half as deep as there are vertices.
part proofs/blossoms

import ./graph { Link, Vertex }

// A vertex, or from the number of vertices up, a blossom. An expanded blossom's number is reused.
pub type Node = Size

// One child of a blossom, and the link from it to the next child around the cycle.
pub data Petal { child: Node, link: Link }

// All the vertices of a top-level node point to one of them, the leader. A blossom has the leader
// of its largest child, so shrinking or expanding it never has to visit that child's vertices.
type Shape { petals: List<Petal>, size: Size, leader: Vertex }

pub type Blossoms {
  shapes: List<Shape>,
  leader_of: List<Vertex>,
  top_by_leader: List<Node>,
  unused: List<Node>,
  // For each node, which vertices it has, and the blossom that it's a child of.
  members: ProofOnly<List<List<Bool>>>,
  parents: ProofOnly<List<Parent>>,
}

type Parent = blossom(Node) | top | unused

internal fn Blossoms.new(vertex_count: Size) -> Blossoms {
  proved require vertex_count <= 1 << 48
  claim result.is_valid() and result.vertex_count() == vertex_count
  claim every node in 0..result.node_count() { result.is_used(node) == (node < vertex_count) }
  claim every vertex in 0..vertex_count { result.top_of(vertex) == vertex }

  // Each blossom has at least three children, so it leaves two fewer nodes at the top.
  most_blossoms = vertex_count / 2
  proof only_vertices_are_tops(vertex_count, vertex_count + most_blossoms)
  Blossoms {
    shapes: List.filled_by(vertex_count + most_blossoms, node => Shape {
      petals: [],
      size: 1,
      leader: node,
    }),
    leader_of: List.filled_by(vertex_count, vertex => vertex),
    top_by_leader: List.filled_by(vertex_count, vertex => vertex),
    unused: List.filled_by(most_blossoms, index => vertex_count + index),
    members: proof_only(
      range_list(0, vertex_count + most_blossoms).map(node => only(node, vertex_count))
    ),
    parents: proof_only(first_parents(vertex_count, vertex_count + most_blossoms)),
  }
}

internal fn Blossoms.node_count(self) -> Size { @shapes.size }

internal fn Blossoms.is_vertex(self, node: Node) -> Bool { node < @leader_of.size }

// The number of vertices in a node.
internal fn Blossoms.size_of(self, node: Node) -> Size {
  require node < @node_count()

  @shapes[node].size
}

// The outermost blossom around a vertex, or else the vertex itself.
internal fn Blossoms.top(self, vertex: Vertex) -> Node {
  proved require @is_valid(), vertex < @vertex_count()
  claim result == @top_of(vertex) and @is_top(result)

  @top_by_leader[@leader_of[vertex]]
}

// Adds a node's vertices to the end of a list.
internal fn Blossoms.add_vertices(self, node: Node, edit vertices: List<Vertex>) {
  proved require @is_nested(), @is_used(node)
  claim vertices.size >= old vertices.size and vertices[..old vertices.size] == old vertices
  claim every i in old vertices.size..vertices.size { @holds(node, vertices[i]) }
  claim every vertex in 0..@vertex_count() {
    if @holds(node, vertex) {
      any i in old vertices.size..vertices.size { vertices[i] == vertex }
    }
  }

  claim terminates

  // The part of the list from `at` on is also the work that's left.
  var at = vertices.size
  vertices.push(node)
  while at < vertices.size {
    invariant old vertices.size <= at <= vertices.size
      and vertices[..old vertices.size] == old vertices
    invariant every i in old vertices.size..at { @is_vertex(vertices[i]) }
    invariant @make_up(vertices, old vertices.size, node)
    decreases vertices[at..].sum(part => @weight_of(part))

    if @is_vertex(vertices[at]) {
      at += 1
    } else {
      spec before = vertices
      petals = @shapes[vertices.swap_remove(at)].petals
      spec rest = vertices
      for done, petal in petals {
        invariant vertices == rest + petals[..done].map(it => it.child)

        vertices.push(petal.child)
      }

      proof @split_keeps_members(before, vertices, old vertices.size, at, node)
    }
  }
}

// Makes a blossom from a cycle of top-level nodes.
internal fn Blossoms.shrink(edit self, take petals: List<Petal>) -> Node {
  require petals.size >= 3 and petals.size % 2 == 1
  proved require @is_valid(), are_distinct(petals), every petal in petals { @is_top(petal.child) }
  claim @is_valid() and @differs_only_at(old self, result)
  claim not (old self).is_used(result) and @is_top(result) and @petals_of(result) == old petals
  claim every vertex in 0..@vertex_count() {
    was = (old self).top_of(vertex)
    @top_of(vertex) == if has_child(old petals, was) { result } else { was }
  }

  claim every node in 0..@node_count() {
    node == result or @is_top(node) == ((old self).is_top(node) and not has_child(old petals, node))
  }

  proof @has_a_number_for(petals)
  blossom = @unused.pop() else panic("there's a number for every blossom that can exist")
  var largest = petals[0].child
  for petal in petals {
    invariant has_child(petals, largest)

    if @size_of(petal.child) > @size_of(largest) { largest = petal.child }
  }

  leader = @shapes[largest].leader
  for done, petal in petals {
    invariant @leader_of.size == old @leader_of.size
    invariant every vertex in 0..@leader_of.size {
      @leader_of[vertex]
        == if has_child(petals[..done], (old self).top_of(vertex)) {
          leader
        } else {
          (old @leader_of)[vertex]
        }
    }

    if petal.child != largest { @set_leader(petal.child, leader) }
  }

  proof { (old self).sizes_add_up(petals) }
  prove petals.sum(petal => @count_in(petal.child)) <= @vertex_count()
  var size = 0
  for done, petal in petals {
    invariant size == petals[..done].sum(it => @count_in(it.child))

    size += @size_of(petal.child)
  }

  @members = proof_only(@members.with_item_at(blossom, (old self).union_of(petals)))
  @parents = proof_only(adopted(@parents, petals, :blossom(blossom)).with_item_at(blossom, :top))
  spec cycle = petals
  @shapes[blossom] = Shape { petals, size, leader }
  @top_by_leader[leader] = blossom
  proof shrinking_keeps_nesting(old self, self, blossom, cycle)
  proof shrinking_keeps_tops(old self, self, blossom, cycle)
  proof shrinking_keeps_numbers(old self, self, blossom, cycle)
  blossom
}

// Breaks up a top-level blossom. Returns its cycle, starting with the child that holds `first`.
internal fn Blossoms.expand(edit self, blossom: Node, first: Vertex) -> List<Petal> {
  spec cycle = (old self).petals_of(blossom)
  proved require @is_valid(), @is_top(blossom), @holds(blossom, first), not @is_vertex(blossom)
  claim @is_valid() and @differs_only_at(old self, blossom) and not @is_used(blossom)
  claim any at in 0..cycle.size { result == cycle[at..] + cycle[..at] }
  claim result.size > 0 and result[0].child == @top_of(first)
  claim every vertex in 0..@vertex_count() {
    was = (old self).top_of(vertex)
    if was == blossom { has_child(cycle, @top_of(vertex)) } else { @top_of(vertex) == was }
  }

  claim every node in 0..@node_count() {
    node == blossom or @is_top(node) == ((old self).is_top(node) or has_child(cycle, node))
  }

  petals = replace(edit @shapes[blossom].petals, [])
  @parents = proof_only(adopted(@parents, petals, :top).with_item_at(blossom, :unused))
  proof expanding_keeps_nesting(old self, self, blossom)
  for done, petal in petals {
    invariant @leader_of.size == old @leader_of.size and @top_by_leader.size == @leader_of.size
    invariant @has_freed(old self, blossom, done)

    spec before = self
    leader = @shapes[petal.child].leader
    if leader != @shapes[blossom].leader { @set_leader(petal.child, leader) }
    @top_by_leader[leader] = petal.child
    proof one_more_is_freed(old self, before, self, blossom, done)
  }

  @unused.push(blossom)
  proof expanding_keeps_tops(old self, self, blossom)
  proof expanding_keeps_numbers(old self, self, blossom)
  at = @place_in(petals, first)
  petals[at..] + petals[..at]
}

// Where a vertex is in the cycle of a blossom that has just been expanded.
internal fn Blossoms.place_in(self, petals: [Petal], vertex: Vertex) -> Size {
  proved require @is_valid(), vertex < @vertex_count(), has_child(petals, @top_of(vertex))
  claim result < petals.size and petals[result].child == @top_of(vertex)

  child = @top(vertex)
  petals.find_where(petal => petal.child == child) else panic("the vertex was in the blossom")
}

fn Blossoms.set_leader(edit self, node: Node, leader: Vertex) {
  proved require @is_nested(), @is_used(node)
  claim @leader_of.size == old @leader_of.size and every vertex in 0..@leader_of.size {
    @leader_of[vertex] == if @holds(node, vertex) { leader } else { (old @leader_of)[vertex] }
  }

  var vertices = List<Vertex>()
  @add_vertices(node, edit vertices)
  for vertex in vertices {
    invariant every v in 0..@leader_of.size {
      @holds(node, v) or @leader_of[v] == (old @leader_of)[v]
    }

    @leader_of[vertex] = leader
  }
}
