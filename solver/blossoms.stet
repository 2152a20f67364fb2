// Keeps track of which vertices have been shrunk into which blossoms.
//
// A blossom is an odd cycle of vertices or smaller blossoms. Nothing here recurses, since blossoms
// can nest half as deep as there are vertices.
import ./graph { Link, Vertex }

// A vertex, or from the number of vertices up, a blossom. An expanded blossom's number is reused.
pub type Node = Size

// One child of a blossom, and the link from it to the next child around the cycle.
pub data Petal { child: Node, link: Link }

// All the vertices of a top-level node point to one of them, the leader. A blossom has the leader
// of its largest child, so shrinking or expanding it never has to visit that child's vertices.
type Shape { petals: List<Petal>, size: Size, leader: Vertex }

pub type Blossoms {
  shapes: List<Shape>,
  leader_of: List<Vertex>,
  top_by_leader: List<Node>,
  unused: List<Node>,
}

pub fn Blossoms.new(vertex_count: Size) -> Blossoms {
  // Each blossom has at least three children, so it leaves two fewer nodes at the top.
  most_blossoms = vertex_count / 2
  Blossoms {
    shapes: List.filled_by(vertex_count + most_blossoms, node => Shape {
      petals: [],
      size: 1,
      leader: node,
    }),
    leader_of: List.filled_by(vertex_count, vertex => vertex),
    top_by_leader: List.filled_by(vertex_count, vertex => vertex),
    unused: List.filled_by(most_blossoms, index => vertex_count + index),
  }
}

pub fn Blossoms.node_count(self) -> Size { @shapes.size }

pub fn Blossoms.is_vertex(self, node: Node) -> Bool { node < @leader_of.size }

// The number of vertices in a node.
pub fn Blossoms.size_of(self, node: Node) -> Size { @shapes[node].size }

// The outermost blossom around a vertex, or else the vertex itself.
pub fn Blossoms.top(self, vertex: Vertex) -> Node { @top_by_leader[@leader_of[vertex]] }

// Adds a node's vertices to the end of a list.
pub fn Blossoms.add_vertices(self, node: Node, edit vertices: List<Vertex>) {
  // The part of the list from `at` on is also the work that's left.
  var at = vertices.size
  vertices.push(node)
  while at < vertices.size {
    if @is_vertex(vertices[at]) {
      at += 1
    } else {
      for petal in @shapes[vertices.swap_remove(at)].petals { vertices.push(petal.child) }
    }
  }
}

// Makes a blossom from a cycle of top-level nodes.
pub fn Blossoms.shrink(edit self, take petals: List<Petal>) -> Node {
  require petals.size >= 3 and petals.size % 2 == 1

  blossom = @unused.pop() else panic("there's a number for every blossom that can exist")
  var largest = petals[0].child
  for petal in petals {
    if @size_of(petal.child) > @size_of(largest) { largest = petal.child }
  }

  leader = @shapes[largest].leader
  for petal in petals {
    if petal.child != largest { @set_leader(petal.child, leader) }
  }

  size = petals.sum(petal => @size_of(petal.child))
  @shapes[blossom] = Shape { petals, size, leader }
  @top_by_leader[leader] = blossom
  blossom
}

// Breaks up a top-level blossom. Returns its cycle, starting with the child that holds `first`.
pub fn Blossoms.expand(edit self, blossom: Node, first: Vertex) -> List<Petal> {
  require @top(first) == blossom and not @is_vertex(blossom)

  petals = replace(edit @shapes[blossom].petals, [])
  for petal in petals {
    leader = @shapes[petal.child].leader
    if leader != @shapes[blossom].leader { @set_leader(petal.child, leader) }
    @top_by_leader[leader] = petal.child
  }

  @unused.push(blossom)
  at = @place_in(petals, first)
  petals[at..] + petals[..at]
}

// Where a vertex is in the cycle of a blossom that has just been expanded.
pub fn Blossoms.place_in(self, petals: [Petal], vertex: Vertex) -> Size {
  child = @top(vertex)
  petals.find_where(petal => petal.child == child) else panic("the vertex was in the blossom")
}

fn Blossoms.set_leader(edit self, node: Node, leader: Vertex) {
  var vertices = List<Vertex>()
  @add_vertices(node, edit vertices)
  for vertex in vertices { @leader_of[vertex] = leader }
}
