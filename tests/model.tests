// A slow model that tries every pairing. It's written from README.md, and calls none of the
// package's code. The tests that use it are in best.tests and checks.tests.
import pairings { Cost, Goal, Pair, Reason, Terms }

pub fn every_pairing(allowed: [Pair<Int>]) -> List<List<Pair<Int>>> {
  var found: List<List<Pair<Int>>> = [[]]
  for pair in allowed {
    for index in 0..found.size {
      used = ends(found[index])
      if not used.has(pair.first) and not used.has(pair.second) {
        found.push(found[index] + [pair])
      }
    }
  }

  found
}

// How good a pairing is. A greater rank is better.
pub fn rank(goal: Goal, pairs: [Pair<Int>], costs: [Cost<Int>] = []) -> (Int, Int) {
  net = pairs.sum(pair => pair.weight) - paid(costs, pairs)
  (if goal == :most_pairs { pairs.size } else { 0 }, net)
}

pub fn paid(costs: [Cost<Int>], pairs: [Pair<Int>]) -> Int {
  used = ends(pairs)
  costs.filter(cost => not used.has(cost.item)).sum(cost => cost.amount)
}

pub fn ends(pairs: [Pair<Int>]) -> List<Int> {
  var items = List<Int>()
  for pair in pairs { items.extend([pair.first, pair.second]) }
  items
}

// The required items that a pairing leaves out, each once and in order.
pub fn missed(required: [Int], pairs: [Pair<Int>]) -> List<Int> {
  used = ends(pairs)
  Set.of(required.filter(item => not used.has(item))).keys().sorted()
}

pub fn kept(earlier: [Pair<Int>], pairs: [Pair<Int>]) -> Int {
  pairs.count(pair => earlier.any(other => ends([other]).sorted() == ends([pair]).sorted()))
}

// For the most weight, a pair without a required item has to raise the net.
pub fn is_worth_choosing(goal: Goal, terms: Terms<Int>, pair: Pair<Int>) -> Bool {
  goal == :most_pairs
    or ends([pair]).any(item => terms.required.has(item))
    or rank(goal, [pair], terms.costs) > rank(goal, [], terms.costs)
}

pub fn is_reason(allowed: [Pair<Int>], required: [Int], reason: Reason<Int>) -> Bool {
  everyone = reason.groups.flat_map(group => group) + reason.shared_partners
  reason.groups.all(group => group.size % 2 == 1 and group.all(item => required.has(item)))
    and reason.groups.all(
      group => partners_of(allowed, group).all(item => reason.shared_partners.has(item))
    )
    and Set.of(everyone).size == everyone.size
    and reason.groups.size > reason.shared_partners.size
}

// The items outside a group that its members may go with.
pub fn partners_of(allowed: [Pair<Int>], group: [Int]) -> List<Int> {
  ends(allowed.filter(pair => group.has(pair.first) or group.has(pair.second)))
    .filter(item => not group.has(item))
}
