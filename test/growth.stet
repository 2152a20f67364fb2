// Checks how the work of `solve`, `solve_with`, `solve_keeping` and `verify` grows with their
// input.
import pairings { Goal }
import ../bench/nestings { Nesting }
import ../bench/shapes { Shape }
import ../bench/work

// When every pair is allowed, twice the items may take this many times the work, which is the cubic
// bound. A sparse input gets the same for four times the items, or a million would be out of reach.
// So does a certificate.
const most_growth = 8

fn main() -> u8 {
  var is_ok = true
  for shape in Shape.all {
    counts = if shape.is_dense() { [129, 257, 513] } else { [2001, 8001, 32_001] }
    for spread in [1, 1000] {
      for goal in Goal.all {
        line = "count = each({counts}); allowed = allowed_pairs(:{shape}, count, {spread}); "
          + "pairings.solve(List.filled_by(count, it => it), allowed, :{goal}).total_weight"
        if not grows_slowly("bench/shapes.stet", line) { is_ok = false }
      }

      redraw = "redraw_after(Sample(:{shape}, each({counts}), {spread}), :scattered, :most_pairs)"
        + ".solve(:most_pairs).size"
      if not grows_slowly("bench/redraws.stet", redraw) { is_ok = false }
    }

    // This solves with required items and costs, and then searches again for a reason.
    line = "demanding(Sample(:{shape}, each({counts}), 1000), :impossible).solve(:most_pairs)"
    if not grows_slowly("bench/terms.stet", line) { is_ok = false }
  }

  for nesting in Nesting.all {
    line = "verify_nested(:{nesting}, each(1000, 4000, 16_000))"
    if not grows_slowly("bench/nestings.stet", line) { is_ok = false }
  }

  if is_ok { 0 } else { 1 }
}

// Runs a line that has three sizes of input, and prints the verdict.
fn grows_slowly(file: Str, line: Str) -> Bool {
  works = work.count(file, line, 3)
  is_ok = works[1] <= most_growth * works[0] and works[2] <= most_growth * works[1]
  verdict = if is_ok { "ok" } else { "GROWS TOO FAST" }
  Console.print("{verdict}: {works} for {line}")
  is_ok
}
