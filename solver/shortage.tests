fn graph_of(count: Size, ends: [(Int, Int)]) -> Graph {
  Graph.new(count, ends.map(((low, high)) => Edge { low, high, score: 7, source: 0 }))
}

fn reason_for(count: Size, ends: [(Int, Int)], required: [Int], missed: Size) -> Reason<Vertex> {
  find_reason(graph_of(count, ends), List.filled_by(count, vertex => required.has(vertex)), missed)
}

test "vertices that have only the same neighbor are groups that share it" {
  star = [(0, 3), (1, 3), (2, 3)]
  expect reason_for(4, star, [0, 1], 1)
    == Reason<Vertex> { groups: [[0], [1]], shared_partners: [3] }
  expect reason_for(4, star, [0, 1, 2, 3], 2)
    == Reason<Vertex> { groups: [[0], [1], [2]], shared_partners: [3] }
}

test "nested odd sets make one group" {
  bow_tie = [(0, 1), (1, 2), (0, 2), (2, 3), (3, 4), (2, 4), (5, 6)]
  expect reason_for(7, bow_tie, [0, 1, 2, 3, 4], 1)
    == Reason<Vertex> { groups: [[0, 1, 2, 3, 4]], shared_partners: [] }
}

test "a vertex that has just enough partners is no part of the reason" {
  expect reason_for(3, [(0, 1)], [0, 2], 1) == Reason<Vertex> { groups: [[2]], shared_partners: [] }
}

test "with a chain of the other length, the reason is longer but still holds" {
  expect reason_for(3, [(0, 1)], [0, 2], 0)
    == Reason<Vertex> { groups: [[0], [2]], shared_partners: [1] }
}
