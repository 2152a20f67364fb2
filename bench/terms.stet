// Costs and required items for the large inputs of shapes.stet.
import pairings { Cost, Goal, Impossible, Pair, Terms }
import random
import ./shapes { Sample }

// A pattern of costs.
pub type Charge =
  | free      // Every cost is 0.
  | positive  // They're random.
  | signed    // The same, but half are negative.
  | rising    // They follow the items' order.
  | falling
  | halved         // Half are the largest, and the rest are 0.
  | offset         // They're random, and each weight is lowered by its items' costs.
  | partly_offset  // The same, but by half of them.

// Who is required.
pub type Demand =
  | costs       // Nobody is required.
  | required    // About half of the items of a greedy pairing are, so it can be done.
  | impossible  // Nine items in ten are, and so is the one with no allowed pair.

pub data Case {
  items: List<Int>,
  allowed: List<Pair<Int>>,
  terms: Terms<Int>,
  demand: Demand = :costs,
}

// The costs are far greater than the weights. With holes, one item in twenty is taken away, so that
// some others have to be left out.
pub fn charged(sample: Sample, charge: Charge, has_holes: Bool) -> Case {
  var rng = random.new(4)
  is_kept = List.filled_by(sample.count, _ => not has_holes or rng.below(20) > 0)
  costs = costs_for(charge, sample.count, 1_000_000, edit rng)

  var allowed = sample.allowed.filter(pair => is_kept[pair.first] and is_kept[pair.second])
  for edit pair in allowed {
    both = costs[pair.first].amount + costs[pair.second].amount
    if charge == :offset { pair.weight -= both }
    if charge == :partly_offset { pair.weight -= both / 2 }
  }

  Case {
    items: sample.items().filter(item => is_kept[item]),
    allowed,
    terms: Terms { costs: costs.filter(cost => is_kept[cost.item]) },
  }
}

// The costs are random, up to the spread either way. There's one more item, with no allowed pair.
pub fn demanding(sample: Sample, demand: Demand) -> Case {
  var rng = random.new(2)
  items = sample.items() + [sample.count]
  costs = costs_for(:signed, items.size, sample.spread, edit rng)
  required = match demand {
    :costs => []
    :required => greedily_paired(sample.allowed).filter(_ => rng.below(2) == 0)
    :impossible => items.filter(item => item == sample.count or rng.below(10) > 0)
  }

  Case { items, allowed: sample.allowed, terms: Terms { required, costs }, demand }
}

// Says how it came out.
pub fn Case.solve(self, goal: Goal) -> Text {
  solution = pairings.solve_with(@items, @allowed, goal, @terms) catch Impossible(failure) {
    if @demand != :impossible { panic("these terms can be met") }
    return "{failure.reason.groups.size} groups and {failure.reason.shared_partners.size} shared partners"
  }

  "{solution.pairs.size} pairs"
}

// A cost for each of the items from 0 up.
fn costs_for(charge: Charge, count: Size, largest: Int, edit rng: random.Rng) -> List<Cost<Int>> {
  List.filled_by(count, item => Cost<Int> {
    item,
    amount: match charge {
      :free => 0
      :positive | :offset => rng.below(largest)
      :partly_offset => 2 * rng.below(largest / 2)
      :signed => rng.below(2 * largest + 1) - largest
      :rising => largest * item / count
      :falling => largest - largest * item / count
      :halved => largest * rng.below(2)
    },
  })
}

fn greedily_paired(allowed: [Pair<Int>]) -> List<Int> {
  var paired = Set<Int>()
  for pair in allowed {
    if not paired.has(pair.first) and not paired.has(pair.second) {
      paired.extend([pair.first, pair.second])
    }
  }

  paired.keys()
}
