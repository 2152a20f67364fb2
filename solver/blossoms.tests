// The links play no part in nesting, so they're all the same.
fn cycle(children: [Node]) -> List<Petal> {
  children.map(child => Petal { child, link: Link { from: 0, to: 0, edge: 0 } })
}

fn Blossoms.tops(self) -> List<Node> { List.filled_by(@leader_of.size, vertex => @top(vertex)) }

test "expanding undoes shrinking, one level at a time" {
  var blossoms = Blossoms.new(10)
  small = blossoms.shrink(cycle([0, 1, 2]))
  large = blossoms.shrink(cycle([3, 4, 5, 6, 7]))
  outer = blossoms.shrink(cycle([small, 8, large]))
  expect blossoms.tops() == List.filled(9, outer) + [9] and blossoms.size_of(outer) == 9

  expect blossoms.expand(outer, 6).map(petal => petal.child) == [large, small, 8]
  expect blossoms.tops() == List.filled(3, small) + List.filled(5, large) + [8, 9]
  expect blossoms.expand(small, 1).map(petal => petal.child) == [1, 2, 0]
  expect blossoms.tops()[..3] == [0, 1, 2]
}

test "blossoms can nest as deep as the vertices allow" {
  count = 20_001
  var blossoms = Blossoms.new(count), top: Node = 0, vertices = List<Vertex>()
  for vertex in 1..count by 2 { top = blossoms.shrink(cycle([vertex, top, vertex + 1])) }

  blossoms.add_vertices(top, edit vertices)
  expect vertices.sorted() == List.filled_by(count, vertex => vertex)
  while blossoms.top(0) != 0 { _ = blossoms.expand(blossoms.top(0), 0) }
  expect blossoms.tops() == vertices.sorted()
}
