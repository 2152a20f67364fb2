# pairings

Picks the best set of pairs from any collection, with no need to divide it into two sides. It uses
Edmonds' weighted blossom algorithm, in at worst cubic time. Each answer comes with a certificate,
with which a separate checker confirms that no pairing is better.

Add it to a Stet program with `stet add PATH/TO/THIS/FOLDER local/pairings`.

```stet
import local/pairings { Pair }

fn main() {
  players: List<Text> = ["Ada", "Ben", "Cyd", "Dov"]
  allowed: List<Pair<Text>> = [
    Pair { first: "Ada", second: "Ben", weight: 2 },
    Pair { first: "Ben", second: "Cyd", weight: 5 },
    Pair { first: "Cyd", second: "Dov", weight: 2 },
  ]

  heaviest = pairings.solve(players, allowed, :most_weight)
  Console.print("{heaviest.total_weight}, without {heaviest.unpaired.join(" and ")}")

  fullest = pairings.solve(players, allowed, :most_pairs)
  for pair in fullest.pairs { Console.print("{pair.first} with {pair.second}") }

  // This fails unless the pairs are a best pairing.
  pairings.verify(allowed, :most_pairs, fullest.pairs, fullest.certificate)
}
```
```text
5, without Ada and Dov
Ada with Ben
Cyd with Dov
```
demo/main.stet is a longer example, which draws a round of a tournament.

## Calls

| Call | What it does |
|-|-|
| `solve(items, allowed, goal)` | Returns the `pairs`, the `unpaired` items, the `total_weight` and a `certificate`. It fails with a `Refusal` if the input is bad. |
| `verify(allowed, goal, pairs, certificate)` | Succeeds only if `pairs` is a best pairing. Otherwise it fails with a `Rejection` that says why. |
| `weight_limit(item_count)` | Returns the largest weight that `solve` accepts, ignoring its sign. |

- **Items** can be of any type that a Map's keys can: integers, text, tuples, records or variants.
- **The goal** is `:most_weight`, which is the default, or `:most_pairs`, where weight breaks ties.
- **Weights** may be negative, so negate costs to minimize them. `:most_weight` never chooses a pair
  whose weight is 0 or less.
- **A pair** means the same either way round. If it's listed twice, the heavier one counts.
- **It refuses** a repeated item, a pair with an unknown item or the same item twice, and a weight
  that risks overflow. With n items, |weight| × (n + 1) has to be less than 2^60, which allows about
  10^12 for a million items.
- **Among equally good pairings,** the choice is repeatable. It depends on the order of the items,
  but not on the order of the allowed pairs.

## The certificate

| Field | What it has |
|-|-|
| `items` | Each `item` with its `value`, ordered so that every odd set's members are together. |
| `odd_sets` | Each set's `value`, and its members as the range `start..end` of `items`. Sets are nested or disjoint, and sorted by `start` with outer ones first. |
| `pair_bonus` | What's added to a pair's weight to give its score. It's 0 for `:most_weight`. For `:most_pairs` it's more than n × any \|weight\|, so that an extra pair always wins. |

No item is listed twice, both items of each allowed pair are listed, and each set has an odd number
of members. In the bonus, n is the number of items that are listed.

Values are doubled, to keep them whole. Besides the pairing and the bonus, the checker tests that:
1. No value is negative.
2. For each allowed pair, the values of its items and of the sets that hold both add up to at least
   twice its score.
3. Twice the chosen pairs' score reaches the sum of the items' values, plus k times the value of each
   set of 2k + 1 items.

The first two make that sum a bound on every pairing, and the third says that this one meets it.

## Speed

These are times for `solve`, including its check, on one core. A slower machine took twice as long.
bench/ has the inputs.

| Input | Items | Allowed pairs | Time | Memory |
|-|-:|-:|-:|-:|
| Triangle mesh, random weights | 1,000,001 | 1.5 million | 0.5 to 4 s | 600 MB |
| Jittered mesh, `:most_weight` | 999,698 | 1.5 million | 1 to 3 s | 600 MB |
| Jittered mesh, `:most_pairs` | 999,698 | 1.5 million | 30 to 40 s | 600 MB |
| Random sparse graph | 1,000,001 | 3 million | 4 to 14 s | 860 MB |
| Every pair, random weights | 2,001 | 2 million | under 1 s | 290 MB |
| Every pair, the hardest weights tried | 2,001 | 2 million | 13 to 18 s | 350 MB |

The jittered mesh is a grid of equilateral triangles with their corners moved a little, and each
weight says how square a quadrilateral would be. With `:most_pairs` its time grows almost with the
square of its size: about 1 s for 125,000 triangles, and 13 s for 500,000. So the time depends on the
weights as well as the size, and these rows aren't a limit. If a few triangles may be left over (1%
here), `:most_weight` is much faster.

A sparse input can take quadratic time with either goal. A chain of triangles that share corners,
each lighter than the one before, takes 1.5 s for 10,001 items and 6 s for 20,001.

`verify` took at most 1.5 s on these. However deeply a certificate's sets nest, each pair and each
set costs it only logarithmic time.

## What's proved

For every input, as long as memory doesn't run out:
- `solve` always ends, and never panics or overflows.
- It refuses exactly the inputs listed above. A refusal names a real fault, and the first one in the
  order that NOTES.md gives. `weight_limit` returns exactly the limit on weights.
- Otherwise its pairs are copies of allowed ones, no item is used twice, and no other pairing is
  better. With `:most_weight`, each of them weighs more than 0.
- Its `total_weight` is the exact sum of its pairs' weights, and `unpaired` has exactly the other items.
- Its pairs are ordered by where their earlier item is among the items.
- Its certificate lists exactly the items, and meets the conditions above, and `verify` accepts it.
- If `verify` succeeds, the pairs are allowed, no item is used twice, and no other pairing is better,
  whatever the certificate holds. It never panics or overflows, and it always ends.
- `verify` accepts exactly the pairings whose certificate meets the conditions above, and a
  `Rejection` names a real fault.

**Where the proofs stop.** They're checked for items that are Ints, Texts, and one type each of tuple,
record and variant (proved.stet). They assume that Stet's own library does what it claims. For any
type of item, `solve` also passes its answer to `verify` on every call, and would panic rather than
return a wrong one.

A program that calls `solve` can say `must only panic explicitly`, or put `claim never panics` on its
own function. It can't be released with `must not panic`, which doesn't accept `solve`'s claim.

**Only tested:**
- The cubic bound, which is argued in solver/search.stet. test/growth.stet counts the work on four
  dense shapes of up to 513 items, one of them built as a worst case, and fails if twice the items
  take over 8 times the work. It also limits the growth on five sparse shapes.
- The choice among ties: that it repeats, ignores the order of the allowed pairs, and doesn't change
  from one version to the next.
- Which of two equal entries is copied.
- The speed of `verify`. test/growth.stet counts its work on six kinds of deeply nested certificate.

The tests also compare `solve` with trying every pairing on up to 9 items, and solve inputs of up to
100,001. The times under Speed were measured by hand.

The proofs' words are defined in pairs.stet, input.stet, conditions.stet and faults.stet. Their
reasoning is in proofs/ and solver/proofs/, and the top of solver/search.stet says where to start.
