// Redraws inputs of a realistic size, with many ties and with weights near their limit. Each answer
// goes through the checker inside `solve_keeping`.
import pairings { Goal }
import ../bench/redraws { History, Redraw }
import ../bench/shapes { Shape }

// The slowest case takes about a second, so only a far worse rate of growth would reach this.
const time_limit = 60s

fn main() -> u8 {
  for shape in Shape.all {
    count = if shape.is_dense() { 301 } else { 20_001 }
    for spread in [1, 3, pairings.weight_limit(count) - count * count] {
      allowed = shapes.allowed_pairs(shape, count, spread)
      for history in History.all {
        for goal in Goal.all {
          start = Clock.monotonic()
          redraw = redraws.redraw_after(history, count, allowed, goal)
          pairs = redraw.solve(goal)
          elapsed = Clock.monotonic() - start
          Console.print(
            "{shape}, spread {spread}, {history}, {goal}: {redraw.count_new(pairs)} new pairs in {elapsed}"
          )
          if elapsed > time_limit { return 1 }
          if (Redraw { ..redraw, earlier: pairs }).solve(goal) != pairs {
            panic("the answer changed when it was given back")
          }
        }
      }
    }
  }

  0
}
