// Terms for the large inputs of shapes.stet.
import pairings { Cost, Goal, Impossible, Pair, Terms }
import random
import ./shapes { Shape }

// Every item has a random cost, up to the spread either way.
pub type Demand =
  | costs       // Nobody is required.
  | required    // About half of the items of a greedy pairing are, so it can be done.
  | impossible  // Nine items in ten are, and one more that has no allowed pair.

// Solves an input under a demand, and says how it came out.
pub fn solve_under(
  demand: Demand,
  count: Size,
  allowed: [Pair<Int>],
  goal: Goal,
  spread: Int,
) -> Text {
  var rng = random.new(2)
  items = List.filled_by(count + 1, item => item)
  costs = items.map(item => Cost<Int> { item, amount: rng.below(2 * spread + 1) - spread })
  required = match demand {
    :costs => []
    :required => greedily_paired(allowed).filter(_ => rng.below(2) == 0)
    :impossible => items.filter(item => item == count or rng.below(10) > 0)
  }

  solution = pairings.solve_with(items, allowed, goal, Terms {
    required,
    costs,
  }) catch Impossible(failure) {
    if demand != :impossible { panic("these terms can be met") }
    return "{failure.reason.groups.size} groups and {failure.reason.shared_partners.size} shared partners"
  }

  "{solution.pairs.size} pairs"
}

// This is for test/growth.stet.
pub fn solve_shape(shape: Shape, demand: Demand, count: Size) -> Text {
  solve_under(demand, count, shapes.allowed_pairs(shape, count, 1000), :most_pairs, 1000)
}

fn greedily_paired(allowed: [Pair<Int>]) -> List<Int> {
  var paired = Set<Int>()
  for pair in allowed {
    if not paired.has(pair.first) and not paired.has(pair.second) {
      paired.extend([pair.first, pair.second])
    }
  }

  paired.keys()
}
