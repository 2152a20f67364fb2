import random
import ../certificate { Certificate, ItemValue }
import ../checker
import ../pairs { Pair }
import ./graph { Edge }

// Solves a graph, and has the checker confirm that the answer is the best.
fn checked_optimum(vertex_count: Size, rows: [(Int, Int, Int)]) -> Optimum {
  var edges = List<Edge>()
  for source, (a, b, score) in rows {
    edges.push(Edge { low: min(a, b), high: max(a, b), score, source })
  }

  optimum = find_optimum(Graph.new(vertex_count, edges))

  allowed = rows.map(((first, second, weight)) => Pair { first, second, weight })
  items = optimum.duals.map(((item, value)) => ItemValue<Int> { item, value })
  certificate = Certificate { items, odd_sets: optimum.odd_sets, pair_bonus: 0 }
  chosen = optimum.matched.map(index => allowed[index])
  expect checker.verify(allowed, :most_weight, chosen, certificate) succeeds
  optimum
}

test "a path is augmented only if that adds weight" {
  expect checked_optimum(4, [(0, 1, 3), (1, 2, 5), (2, 3, 3)]).matched == [0, 2]
  expect checked_optimum(4, [(0, 1, 2), (1, 2, 5), (2, 3, 2)]).matched == [1]
}

test "a triangle becomes an odd set" {
  optimum = checked_optimum(3, [(0, 1, 3), (1, 2, 3), (2, 0, 3)])
  expect optimum.odd_sets == [OddSet { start: 0, end: 3, value: 6 }]
}

test "a blossom is left by whichever vertex has the way out" {
  exit = each(0..5)
  ring = List.filled_by(5, at => (Int(at), (at + 1) % 5, 10))
  optimum = checked_optimum(6, ring + [(exit, 5, 1)])
  expect optimum.matched.size == 3 and optimum.matched.has(5)
}

// Narrow ranges of scores make ties, and high ones make the search go on until blossoms nest.
test "random graphs get answers that the checker accepts" {
  (lowest, spread) = each((1, 1), (1, 4), (1, 1000), (1000, 8), (100_000, 1000))
  var rng = random.new(u64(spread))
  for _ in 0..150 {
    count = 2 + rng.below(60)
    var rows = List<(Int, Int, Int)>()
    for _ in 0..rng.below(5 * count) {
      a = rng.below(count)
      rows.push((a, (a + 1 + rng.below(count - 1)) % count, lowest + rng.below(spread)))
    }

    _ = checked_optimum(count, rows)
  }
}
