// Solves inputs of a realistic size under each kind of terms, with weights and costs near their
// limit. Each answer or reason goes through its check inside `solve_with`.
import pairings
import ../bench/terms { Demand, demanding }
import ../bench/timing { Counts, try_every_shape, widest_spread }

fn main() {
  for demand in Demand.all {
    try_every_shape(Counts { dense: 401, sparse: 40_001 }, near_limit, (sample, goal) => {
      "{demand}, {demanding(sample, demand).solve(goal)}"
    })
  }
}

// A demand adds one item.
fn near_limit(count: Size) -> List<Int> {
  [widest_spread(pairings.limit_with_terms(count + 1), count)]
}
