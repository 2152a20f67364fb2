// The rows that are chosen, when those in `earlier` were chosen before.
fn chosen(count: Size, rows: [(Int, Int, Int)], earlier: [Int]) -> List<Size> {
  var edges = List<Edge>()
  for source, (low, high, score) in rows { edges.push(Edge { low, high, score, source }) }

  ends = earlier.map(index => (edges[index].low, edges[index].high))
  whole = Graph.new(count, edges)
  find_optimum_keeping(whole, Start.level(whole), Set.of(ends)).matched
}

test "an earlier edge settles a tie, even at the highest score" {
  score = each(1, max_score)
  square = [(0, 1, score), (1, 2, score), (2, 3, score), (0, 3, score)]
  expect chosen(4, square, [2]) == [0, 2]
  expect chosen(4, square, [1]) == [3, 1]
}

test "an earlier edge that isn't tight is given up" {
  expect chosen(3, [(0, 1, 2), (1, 2, 1)], [1]) == [0]
}

test "a vertex with a positive dual stays covered, however many earlier edges that costs" {
  path = List.filled_by(99, low => (Int(low), low + 1, 1))
  expect chosen(100, path, List.filled_by(49, at => 2 * at + 1)) == List.filled_by(50, at => 2 * at)
}

// Every edge is tight, and the earlier ones would cover every vertex.
test "an odd set stays full" {
  triangle = [(0, 1, 4), (1, 2, 4), (0, 2, 4)]
  spokes = [(0, 3, 1), (1, 4, 1), (2, 5, 1)]
  expect chosen(6, triangle[..] + spokes, [3, 4, 5]).count(row => row < 3) == 1
  expect chosen(6, triangle[..] + spokes, [4]) == [2, 4]
}
