// Inputs for the tests to try, on the items from 0 up.
import pairings { Cost, Pair, Terms }
import random

pub type Item = Int where 0 <= it < 8

// Every pairing goes to the checker, and repeated pairs multiply the pairings.
pub type FewRows = List<(Item, Item, i8)> where it.size <= 32

pub fn numbers(count: Size) -> List<Int> { List.filled_by(count, item => item) }

// Items aren't allowed with themselves, since that's refused.
pub fn allowed_of(rows: [(Item, Item, i8)]) -> List<Pair<Int>> {
  rows
    .filter(((a, b, _)) => a != b)
    .map(((first, second, weight)) => Pair<Int> { first, second, weight })
}

pub fn turned(pair: Pair<Int>) -> Pair<Int> {
  Pair { ..pair, first: pair.second, second: pair.first }
}

// Allows about two thirds of the possible pairs.
pub fn random_pairs(edit rng: random.Rng, count: Size, weights: [Int]) -> List<Pair<Int>> {
  var allowed = List<Pair<Int>>()
  for second in 0..count {
    for first in 0..second {
      if rng.below(3) > 0 {
        allowed.push(Pair { first, second, weight: weights[rng.below(weights.size)] })
      }
    }
  }

  allowed
}

// Anything from none to all of the items are required, and about two thirds have a cost.
pub fn random_terms(edit rng: random.Rng, count: Size, amounts: [Int]) -> Terms<Int> {
  share = rng.below(5)
  required = numbers(count).filter(_ => rng.below(4) < share)
  costly = numbers(count).filter(_ => rng.below(3) > 0)
  Terms {
    required,
    costs: costly.map(item => Cost<Int> { item, amount: amounts[rng.below(amounts.size)] }),
  }
}

pub fn terms_or_none(edit rng: random.Rng, count: Size, amounts: [Int]) -> Terms<Int> {
  if rng.below(2) == 0 { Terms {} } else { random_terms(edit rng, count, amounts) }
}

// They may repeat, share items, have an item that has gone, or have the same item twice.
pub fn random_earlier(edit rng: random.Rng, count: Size) -> List<Pair<Int>> {
  List.filled_by(rng.below(count * count / 2 + 1), _ => Pair<Int> {
    first: rng.below(count + 1),
    second: rng.below(count + 1),
    weight: rng.below(9),
  })
}
