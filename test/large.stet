// Solves inputs of a realistic size. Each answer goes through the checker inside `solve`.
import pairings { Goal }
import ../bench/shapes { Shape }

// The slowest case takes about two seconds, so only a far worse rate of growth would reach this.
const time_limit = 60s

fn main() -> u8 {
  for shape in Shape.all {
    count = if shape.is_dense() { 801 } else { 100_001 }
    items = List.filled_by(count, item => item)

    // The widest spread leaves room for the fixed part of a weight.
    for spread in [1, 3, pairings.weight_limit(count) - count * count] {
      allowed = shapes.allowed_pairs(shape, count, spread)
      for goal in Goal.all {
        start = Clock.monotonic()
        solution = pairings.solve(items, allowed, goal)
        elapsed = Clock.monotonic() - start
        Console.print("{shape}, spread {spread}, {goal}: {solution.pairs.size} pairs in {elapsed}")
        if elapsed > time_limit { return 1 }
      }
    }
  }

  0
}
