// Costs that are far greater than the weights, for the large inputs of shapes.stet.
import pairings { Cost, Goal, Pair, Terms }
import random
import ./shapes { Shape }

const largest = 1_000_000

pub type Charge =
  | free      // Every cost is 0.
  | positive  // They're random.
  | signed    // The same, but half are negative.
  | rising    // They follow the items' order.
  | falling
  | halved         // Half are the largest, and the rest are 0.
  | offset         // They're random, and each weight is lowered by its items' costs.
  | partly_offset  // The same, but by half of them.

pub data Charged { items: List<Int>, allowed: List<Pair<Int>>, terms: Terms<Int> }

// With holes, one item in twenty is taken away, so that some others have to be left out.
pub fn charged(charge: Charge, count: Size, all: [Pair<Int>], has_holes: Bool) -> Charged {
  var rng = random.new(4)
  is_kept = List.filled_by(count, _ => not has_holes or rng.below(20) > 0)
  amounts = List.filled_by(count, item => match charge {
    :free => 0
    :positive | :offset => rng.below(largest)
    :partly_offset => 2 * rng.below(largest / 2)
    :signed => rng.below(2 * largest) - largest
    :rising => largest * item / count
    :falling => largest - largest * item / count
    :halved => largest * rng.below(2)
  })

  items = List.filled_by(count, item => Int(item)).filter(item => is_kept[item])
  var allowed = all.filter(pair => is_kept[pair.first] and is_kept[pair.second])
  for edit pair in allowed {
    both = amounts[pair.first] + amounts[pair.second]
    if charge == :offset { pair.weight -= both }
    if charge == :partly_offset { pair.weight -= both / 2 }
  }

  costs = items.map(item => Cost<Int> { item, amount: amounts[item] })
  Charged { items, allowed, terms: Terms { costs } }
}

// Returns the number of pairs.
pub fn Charged.solve(self, goal: Goal) -> Size {
  pairings.solve_with(@items, @allowed, goal, @terms).pairs.size
}

// This is for test/work_with_costs.stet.
pub fn solve_shape(shape: Shape, spread: Int, has_holes: Bool, goal: Goal, charge: Charge) -> Size {
  count = if shape.is_dense() { 201 } else { 6001 }
  charged(charge, count, shapes.allowed_pairs(shape, count, spread), has_holes).solve(goal)
}
