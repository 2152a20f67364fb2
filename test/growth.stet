// Checks how the solver's work grows with the number of items. `stet eval --cost` counts all the
// work that a call does, and gives the same count on any machine, however busy it is.
import exec { any_argument }
import json
import pairings { Goal }
import ../bench/shapes { Shape }

// When every pair is allowed, twice the items may take this many times the work, which is the cubic
// bound. A sparse input gets the same for four times the items, or a million would be out of reach.
const most_growth = 8

fn main() -> u8 {
  var is_ok = true
  for shape in Shape.all {
    counts = if shape.is_dense() { [129, 257, 513] } else { [2001, 8001, 32_001] }
    for spread in [1, 1000] {
      for goal in Goal.all {
        works = work_of(shape, counts, spread, goal)
        grows_slowly = works[1] <= most_growth * works[0] and works[2] <= most_growth * works[1]
        verdict = if grows_slowly { "ok" } else { "GROWS TOO FAST" }
        Console.print("{shape}, spread {spread}, {goal}: {works} for {counts} items, {verdict}")
        if not grows_slowly { is_ok = false }
      }
    }
  }

  if is_ok { 0 } else { 1 }
}

// The work of making and solving an input of each size.
fn work_of(shape: Shape, counts: [Int], spread: Int, goal: Goal) -> List<Int> {
  line = "count = each({counts}); allowed = allowed_pairs(:{shape}, count, {spread}); "
    + "pairings.solve(List.filled_by(count, it => it), allowed, :{goal}).total_weight"
  report = json.parse(
    exec.output("stet eval bench/shapes.stet --cost --json --for 5m {any_argument(line)}")
  )

  cases = report.at("lines").item(0).at("cases")
  var works = List<Int>()
  for index in 0..counts.size {
    if cases.item(index).at("ending").text() != "finished" { panic("{line} didn't finish") }
    works.push(cases.item(index).at("work").int())
  }

  works
}
