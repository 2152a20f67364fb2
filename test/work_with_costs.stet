// Checks that large costs don't make an easy input hard, whatever its shape or their pattern.
import pairings { Goal }
import ../bench/terms { Charge }
import ../bench/shapes { Shape }
import ../bench/work

// Large costs ask for nearly the most pairs with either goal. So they may take this many times the
// work of the harder goal without them.
const most_slowdown = 3

fn main() -> u8 {
  var is_ok = true
  for shape in Shape.all {
    count = if shape.is_dense() { 201 } else { 6001 }
    for (spread, has_holes) in [(1, false), (1, true), (100, true)] {
      line = "goal = each(Goal.all); "
        + "charged(Sample(:{shape}, {count}, {spread}), each(Charge.all), {has_holes}).solve(goal)"
      works = work.count("bench/terms.stet", line, Goal.all.size * Charge.all.size)
      without_costs = max(works[0], works[Charge.all.size])
      is_quick = works.all(it => it <= most_slowdown * without_costs)
      verdict = if is_quick { "ok" } else { "TOO SLOW" }
      Console.print("{verdict}: {works.map(it => 100 * it / without_costs)} percent for {line}")
      if not is_quick { is_ok = false }
    }
  }

  if is_ok { 0 } else { 1 }
}
