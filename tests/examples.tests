// Helpers for writing the owner's examples in the owner's words.
import pairings { Cost, NetSolution, Pair, Terms }

pub const four: List<Text> = ["Ada", "Ben", "Cyd", "Dov"]

// Reads pairs such as "Ada-Ben:2 Ben-Cyd". Those that don't give a weight have `weight`.
pub fn pairs_of(words: Str, weight: Int = 1) -> List<Pair<Text>> {
  words.words().map(word => {
    (names, digits) = word.cut(':')
    (first, second) = names.cut('-')
    Pair<Text> {
      first,
      second: second else panic("a pair has two names"),
      weight: if digits is some(given) { number(given) } else { weight },
    }
  })
}

// Reads required items such as "Ada Ben", and costs such as "Ada:4 Dov:-3".
pub fn terms_of(required: Str = "", costs: Str = "") -> Terms<Text> {
  Terms {
    required: required.words().map(name => "{name}"),
    costs: costs.words().map(word => {
      (item, digits) = word.cut(':')
      Cost<Text> { item, amount: number(digits else panic("a cost has an amount")) }
    }),
  }
}

fn number(digits: Str) -> Int { digits.to_int() else panic("{digits} isn't a number") }

pub fn every_pair<Item: Copy>(items: [Item], weight: Int) -> List<Pair<Item>> {
  var allowed = List<Pair<Item>>()
  for index, second in items {
    for first in items[..index] { allowed.push(Pair { first, second, weight }) }
  }

  allowed
}

// The pairs, their weight, who is left out and what that costs.
pub fn summary(solution: NetSolution<Text>) -> Text {
  names = solution.pairs.map(pair => "{pair.first}-{pair.second}")
  "[{names.join(" ")}], weight {solution.total_weight}, "
    + "without [{solution.unpaired.join(" ")}], cost {solution.total_cost}"
}
