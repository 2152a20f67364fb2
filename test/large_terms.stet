// Solves inputs of a realistic size under each kind of terms, with weights and costs near their
// limit. Each answer or reason goes through its check inside `solve_with`.
import pairings { Goal }
import ../bench/demands { Demand }
import ../bench/shapes { Shape }

// The slowest case takes about a second, so only a far worse rate of growth would reach this.
const time_limit = 60s

fn main() -> u8 {
  for shape in Shape.all {
    count = if shape.is_dense() { 401 } else { 40_001 }
    spread = pairings.limit_with_terms(count + 1) - count * count
    allowed = shapes.allowed_pairs(shape, count, spread)
    for demand in Demand.all {
      for goal in Goal.all {
        start = Clock.monotonic()
        outcome = demands.solve_under(demand, count, allowed, goal, spread)
        elapsed = Clock.monotonic() - start
        Console.print("{shape}, {demand}, {goal}: {outcome} in {elapsed}")
        if elapsed > time_limit { return 1 }
      }
    }
  }

  0
}
