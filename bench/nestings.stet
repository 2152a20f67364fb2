// Valid certificates whose odd sets nest deeply, as one from another solver or a stranger may.
import pairings { Certificate, ItemValue, OddSet, Pair }
import random

// Where each set lies in the one before it.
pub type Nesting =
  | left
  | right
  | middle
  | drifting  // Any of those three, at random.
  | comb      // On the left, and the two items that it leaves out are sets too.
  | repeated  // It's the first item alone, again and again.

// Verifies a certificate for `2 * depth + 1` items, whose allowed pairs cross many of its sets.
pub fn verify_nested(nesting: Nesting, depth: Size) {
  var rng = random.new(1)
  count = 2 * depth + 1
  chosen = List.filled_by(depth, at => Pair<Int> { first: 2 * at, second: 2 * at + 1, weight: 1 })
  others = List.filled_by(count, first => Pair<Int> { first, second: rng.below(count), weight: 1 })
  certificate = Certificate<Int> {
    items: List.filled_by(count, item => ItemValue<Int> { item, value: 0 }),
    odd_sets: odd_sets(nesting, depth, edit rng),
    pair_bonus: 0,
  }

  pairings.verify(chosen + others, :most_weight, chosen, certificate)
}

// Only the outermost set has a value.
fn odd_sets(nesting: Nesting, depth: Size, edit rng: random.Rng) -> List<OddSet> {
  count = 2 * depth + 1
  var sets: List<OddSet> = [OddSet { start: 0, end: count, value: 2 }]
  for level in 1..depth {
    (from_left, from_right) = match nesting {
      :left | :comb => (0, 2)
      :right => (2, 0)
      :middle => (1, 1)
      :drifting => [(0, 2), (2, 0), (1, 1)][rng.below(3)]
      :repeated => (0, if level == 1 { count - 1 } else { 0 })
    }

    outer = sets[level - 1]
    sets.push(OddSet { start: outer.start + from_left, end: outer.end - from_right, value: 0 })
  }

  if nesting == :comb {
    for start in 3..count { sets.push(OddSet { start, end: start + 1, value: 0 }) }
  }

  sets
}
