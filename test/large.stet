// Solves inputs of a realistic size. Each answer goes through the checker inside `solve`.
import pairings
import ../bench/timing { Counts, try_every_shape, usual_spreads }

fn main() {
  try_every_shape(Counts { dense: 801, sparse: 100_001 }, usual_spreads, (sample, goal) => {
    "{pairings.solve(sample.items(), sample.allowed, goal).pairs.size} pairs"
  })
}
