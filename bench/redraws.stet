// Earlier pairs for the large inputs of shapes.stet.
import pairings { Goal, Pair }
import random
import ./shapes { Sample }

pub type History =
  | withdrawal  // They're the answer from before the first item withdrew.
  | scattered   // They're a random third of the allowed pairs.

// The items from 1 up are to be paired again.
pub data Redraw { items: List<Int>, allowed: List<Pair<Int>>, earlier: List<Pair<Int>> }

pub fn redraw_after(sample: Sample, history: History, goal: Goal) -> Redraw {
  var rng = random.new(3)
  (items, allowed) = (sample.items(), sample.allowed[..])
  Redraw {
    items: items[1..],
    allowed: allowed.filter(pair => pair.first != 0 and pair.second != 0),
    earlier: match history {
      :withdrawal => pairings.solve(items, allowed, goal).pairs
      :scattered => allowed.filter(_ => rng.below(3) == 0)
    },
  }
}

pub fn Redraw.solve(self, goal: Goal) -> List<Pair<Int>> {
  pairings.solve_keeping(@items, @allowed, goal, @earlier).pairs
}

pub fn Redraw.count_new(self, pairs: [Pair<Int>]) -> Int {
  known = Set.of(@earlier.map(pair => (pair.first, pair.second)))
  pairs.count(pair => not known.has((pair.first, pair.second)))
}
