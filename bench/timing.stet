// Times calls on large inputs.
import pairings { Goal }
import ./shapes { Sample, Shape }

// The slowest trial takes about two seconds, so only a far worse rate of growth would reach this.
const time_limit = 60s

pub data Counts { dense: Size, sparse: Size }

pub fn timed<T, E>(call: fn() -> T fails E) -> (T, Duration) fails E {
  start = Clock.monotonic()
  value = call()
  (value, Clock.monotonic() - start)
}

// Runs a trial on every shape, with each spread and each goal, and prints what it says of its
// answer. It panics if one is too slow.
pub fn try_every_shape<E>(
  counts: Counts,
  spreads_for: fn(Size) -> List<Int>,
  trial: fn(Sample, Goal) -> Text fails E,
) fails E {
  for shape in Shape.all {
    count = if shape.is_dense() { counts.dense } else { counts.sparse }
    for spread in spreads_for(count) {
      sample = Sample(shape, count, spread)
      for goal in Goal.all {
        (outcome, elapsed) = timed(() => trial(sample, goal))
        Console.print("{shape}, spread {spread}, {goal}: {outcome} in {elapsed}")
        if elapsed > time_limit { panic("that took over {time_limit}") }
      }
    }
  }
}

// Two spreads that make many ties, and the widest one that `solve` accepts.
pub fn usual_spreads(count: Size) -> List<Int> {
  [1, 3, widest_spread(pairings.weight_limit(count), count)]
}

// This leaves room for the fixed part of a weight.
pub fn widest_spread(limit: Int, count: Size) -> Int { limit - count * count }
