# pairings

Picks the best set of pairs from any collection, with no need to divide it into two sides. It uses
Edmonds' weighted blossom algorithm, in at worst cubic time. Each answer comes with a certificate,
with which a separate checker confirms that no pairing is better.

Add it to a Stet program with `stet add PATH/TO/THIS/FOLDER local/pairings`.

```stet
import local/pairings { Pair }

fn main() {
  players: List<Text> = ["Ada", "Ben", "Cyd", "Dov"]
  allowed: List<Pair<Text>> = [
    Pair { first: "Ada", second: "Ben", weight: 2 },
    Pair { first: "Ben", second: "Cyd", weight: 5 },
    Pair { first: "Cyd", second: "Dov", weight: 2 },
  ]

  heaviest = pairings.solve(players, allowed, :most_weight)
  Console.print("{heaviest.total_weight}, without {heaviest.unpaired.join(" and ")}")

  fullest = pairings.solve(players, allowed, :most_pairs)
  for pair in fullest.pairs { Console.print("{pair.first} with {pair.second}") }

  // This fails unless the pairs are a best pairing.
  pairings.verify(allowed, :most_pairs, fullest.pairs, fullest.certificate)
}
```
```text
5, without Ada and Dov
Ada with Ben
Cyd with Dov
```
demo/main.stet is a longer example, which draws a round of a tournament and chooses who has the bye.

## Calls

| Call | What it does |
|-|-|
| `solve(items, allowed, goal)` | Returns the `pairs`, the `unpaired` items, the `total_weight` and a `certificate`. It fails with a `Refusal` if the input is bad. |
| `verify(allowed, goal, pairs, certificate)` | Succeeds only if `pairs` is a best pairing. Otherwise it fails with a `Rejection` that says why. |
| `weight_limit(item_count)` | Returns the largest weight that `solve` accepts, ignoring its sign. |
| `solve_with(items, allowed, goal, terms)` | The same as `solve`, with required items and costs. Its answer also has the `total_cost`. It fails with a `Refusal` or a `TermsRefusal` if the input is bad, and with `Impossible` if the required items can't all be paired. |
| `solve_keeping(items, allowed, goal, earlier)` | The same as `solve`, but among the best pairings it gives one that keeps the most earlier pairs. |
| `solve_keeping_with(items, allowed, goal, terms, earlier)` | The same for `solve_with`. |
| `verify_with(allowed, goal, terms, pairs, certificate)` | Succeeds only if `pairs` is a best pairing under the terms. Otherwise it fails with a `Rejection` or a `TermsRejection`. |
| `verify_reason(allowed, required, reason)` | Succeeds only if the reason shows that the required items can't all be paired. Otherwise it fails with a `ReasonRejection`. |
| `limit_with_terms(item_count)` | Returns the largest weight or cost that `solve_with` accepts when it's given any required items or costs. |

A refusal or a rejection names an entry by its index in the list that you passed.

- **Items** can be of any type that a Map's keys can: integers, text, tuples, records or variants.
- **The goal** is `:most_weight`, which is the default, or `:most_pairs`, where weight breaks ties.
- **Weights** may be negative, so negate costs to minimize them. `:most_weight` never chooses a pair
  whose weight is 0 or less.
- **A pair** means the same either way round. If it's listed twice, the heavier one counts.
- **It refuses** a repeated item, a pair with an unknown item or the same item twice, and a weight
  that risks overflow. With n items, |weight| × (n + 1) has to be less than 2^60, which allows about
  10^12 for a million items.
- **Among equally good pairings,** the choice is repeatable. It depends on the order of the items,
  but not on the order of the allowed pairs.

## Saying who may be left out

```stet
import local/pairings { Cost, Impossible, Pair, Terms }

fn draw(players: [Text], allowed: [Pair<Text>]) {
  terms = Terms<Text> { required: ["Ada"], costs: [Cost { item: "Dov", amount: -3 }] }
  round = pairings.solve_with(players, allowed, :most_weight, terms) catch Impossible(failure) {
    reason = failure.reason
    Console.print("Each of {reason.groups} needs one of {reason.shared_partners}.")
    return
  }

  Console.print("weight {round.total_weight}, cost {round.total_cost}")
}
```

- **Required items** have to be paired. Naming one twice counts once.
- **A cost** is paid if its item is left unpaired. It's 0 unless given, and may be negative. A
  required item may have one.
- **What's best.** Only pairings that pair every required item count. A pairing's *net* is its
  `total_weight` minus its `total_cost`. `:most_weight` gives the greatest net, and chooses a pair
  without a required item only if it raises the net. For `:most_pairs`, the net breaks ties.
- **It also refuses** a required item or a cost for an unknown item, two costs for one item, and a
  cost that risks overflow. With any required items or costs, each weight and each cost times
  (n + 1) has to be less than 2^56, ignoring its sign. That allows about 7 × 10^10 for a million
  items. Bad input is refused before anything is called impossible.
- **The order** of the required items and of the costs makes no difference. With neither, the pairs
  and the limit are those of `solve`.
- **Items have to own their data,** as `Text` does and `Str` doesn't, since a failure carries them.

If the required items can't all be paired, the `reason` has some `groups` and some
`shared_partners`, perhaps none. `verify_reason` accepts it exactly when:
1. Each group is an odd number of required items.
2. A group's members have allowed pairs only within that group or with shared partners.
3. No item appears twice in the reason.
4. There are more groups than shared partners.

Each group needs a shared partner, so there aren't enough.

## Drawing again after a withdrawal

```stet
import local/pairings { Pair }

fn games_among(players: [Text]) -> List<Pair<Text>> {
  var games = List<Pair<Text>>()
  for index, first in players {
    for second in players[index + 1..] { games.push(Pair { first, second, weight: 1 }) }
  }

  games
}

fn show(title: Str, games: [Pair<Text>]) {
  Console.print("{title}: {games.map(game => "{game.first}-{game.second}").join(", ")}")
}

fn main() {
  players: List<Text> = ["Ada", "Ben", "Cyd", "Dov", "Eve", "Fay", "Gus"]
  posted = pairings.solve(players, games_among(players), :most_pairs)
  show("Posted", posted.pairs)

  // Ada withdraws. Her opponent plays whoever had the bye, and nobody else moves.
  remaining = players.filter(player => player != "Ada")
  allowed = games_among(remaining)
  redrawn = pairings.solve_keeping(remaining, allowed, :most_pairs, posted.pairs)
  show("Redrawn", redrawn.pairs)

  // The checker isn't told the earlier pairs.
  pairings.verify(allowed, :most_pairs, redrawn.pairs, redrawn.certificate)
}
```
```text
Posted: Ada-Ben, Cyd-Dov, Eve-Fay
Redrawn: Ben-Gus, Cyd-Dov, Eve-Fay
```

- **Earlier pairs only settle ties.** You still get a best pairing, with the same form, limits,
  refusals and reasons. `:most_weight` still passes over a pair that doesn't raise the net, unless
  it has a required item.
- **An earlier pair is kept** if its two items are paired together. Its weight doesn't matter, it
  means the same either way round, and naming it twice counts once. Earlier pairs may share items.
- **One that's no longer allowed,** or whose item has gone, is ignored. With no others, you get the
  pairs that `solve` or `solve_with` would give.
- **Any tie that remains** is settled repeatably, whatever the order of the earlier pairs or of the
  allowed ones. If you give an answer's pairs back, and nothing else has changed, you get them again.
- **The certificate** shows that the pairing is a best one, but not that it keeps the most.

## The certificate

| Field | What it has |
|-|-|
| `items` | Each `item` with its `value`, ordered so that every odd set's members are together. |
| `odd_sets` | Each set's `value`, and its members as the range `start..end` of `items`. Sets are nested or disjoint, and sorted by `start` with outer ones first. |
| `pair_bonus` | What's added to a pair's gain to give its score. It's 0 for `:most_weight`. For `:most_pairs` it's more than n × \|gain\| for every allowed pair, so that an extra pair always wins. |

A pair's *gain* is its weight plus the costs of its two items, which is what choosing it adds to the
net. Without costs, it's just the weight.

No item is listed twice, both items of each allowed pair are listed, and each set has an odd number
of members. In the bonus, n is the number of items that are listed.

The chosen pairs have to be allowed ones, either way round and with the same weight. They use no
item twice, and pair every required item. No item may have two costs.

Each cost's item has to be listed, even if the cost is 0, so that a misspelled one isn't ignored.
An item in no allowed pair may still have a cost. The checker isn't given the items, so a
certificate that lists the misspelling hides it.

Values are doubled, to keep them whole. Besides all of the above, the checker tests that:
1. No set's value is negative, and nor is an item's, unless that item is required.
2. For each allowed pair, the values of its items and of the sets that hold both add up to at least
   twice its score.
3. Twice the chosen pairs' score reaches the sum of the items' values, plus k times the value of
   each set of 2k + 1 items.

The first two make that sum a bound on every pairing that pairs the required items, and the third
says that this one meets it. The required items and the costs always come from the checker's caller.

## Speed

These are times for `solve`, including its check, on one core. A slower machine took twice as long.
bench/ has the inputs.

| Input | Items | Allowed pairs | Time | Memory |
|-|-:|-:|-:|-:|
| Triangle mesh, random weights | 1,000,001 | 1.5 million | 0.5 to 4 s | 600 MB |
| Jittered mesh, `:most_weight` | 999,698 | 1.5 million | 1 to 3 s | 600 MB |
| Jittered mesh, `:most_pairs` | 999,698 | 1.5 million | 30 to 40 s | 600 MB |
| Random sparse graph | 1,000,001 | 3 million | 4 to 14 s | 860 MB |
| Every pair, random weights | 2,001 | 2 million | under 1 s | 290 MB |
| Every pair, the hardest weights tried | 2,001 | 2 million | 13 to 18 s | 350 MB |

The jittered mesh is a grid of equilateral triangles with their corners moved a little, and each
weight says how square a quadrilateral would be. With `:most_pairs` its time grows almost with the
square of its size: about 1 s for 125,000 triangles, and 13 s for 500,000. With those weights
`:most_weight` is much faster, and leaves 1% of the triangles over.

But these rows aren't a limit, and neither goal is always quick. The items' order and any holes
matter too. These are for the jittered mesh of 999,698 with equal weights and `:most_weight`.

| The triangles are | Time |
|-|-:|
| In order, row by row | under 2 s |
| Shuffled | 67 to 87 s |
| Sorted by height alone, which parts each from its neighbors | 86 s |
| In order, with a random 1% removed | 16 to 29 s |

**A mesh tool should list its triangles so that neighbors are next to each other,** as they are row
by row with the two halves of each cell together. A Z-order curve over the cells did as well, and so
did a breadth-first walk from one triangle, which needs no grid. Holes are slow even in order.

A sparse input can take quadratic time with either goal. A chain of triangles that share corners,
each lighter than the one before, takes 1.5 s for 10,001 items and 6 s for 20,001.

These are for `solve_with`, with either goal, on the slower machine. Every item has a random cost.
Finding a reason takes a second search, on twice as many items.

| Input | Costs | Required | Time | Memory |
|-|-|-|-:|-:|
| Triangle mesh of 1,000,000, equal weights | Up to a million | None | under 2 s | 600 MB |
| The same, with a random 5% removed | Up to a million | None | 4 s | 600 MB |
| Triangle mesh of 1,000,000, weights up to 100 | Up to a million | None | 6 s | 650 MB |
| Triangle mesh of 1,000,001, random weights | As large as the weights | About half | 5 to 7 s | 680 MB |
| The same | The same | Nine in ten, which is impossible | 14 to 18 s | 1.2 GB |
| Every pair of 2,001, equal weights | Up to a million | None | under 1 s | 270 MB |
| Every pair of 2,001, random weights | As large as the weights | About half, or nine in ten | 2 s | 400 MB |

The size of the costs matters little in itself. But large ones ask for nearly the most pairs, so
with either goal they usually take one to three times as long as `:most_pairs` does without them.
That goal is slow on the jittered mesh of 999,698, weighted by squareness. There, costs of up to a
million turn 3 s for `:most_weight` into 11 to 91 s, depending on their pattern. Costs can also add
more where many items compete for the same partners: 1,334 who may each go with any of 667 others
take up to 4 s, and 0.2 s without costs.

Earlier pairs take a second search, among just the pairs that a best pairing might use. These are
for `solve_keeping`, on the slower machine.

| Input | Earlier pairs | Time | With `solve` |
|-|-|-:|-:|
| Triangle mesh of 1,000,000, random weights | From before one withdrew | 5 to 10 s | About the same |
| The same, equal weights | From before one withdrew | 6 s | 3 s |
| Every pair of 2,000, equal weights | From before one withdrew | under 2 s | 1 s |
| Chain of triangles of 1,000,000, weights 1 to 3, `:most_pairs` | From before one withdrew | 41 s | 10 s |
| Jittered mesh, equal weights | A random third of the allowed pairs | 70 s | 2 s |

The last is the slowest that was tried. With equal weights, its second search is as hard as
`:most_pairs` on a weighted mesh.

Earlier pairs can multiply the time even when nothing has changed. For `:most_pairs`, a chain of
triangles with 1,000,001 items and random weights up to 1,000 takes 8 s, and 60 s when its own
answer is given back. With 160,000 triangles that all share one item, and weights up to a million,
giving back a random half of the answer turns 2 s into 22 s.

`verify` took at most 1.5 s on the first table's inputs. However deeply a certificate's sets nest,
each pair and each set costs it only logarithmic time.

## What's proved

For every input, as long as memory doesn't run out:
- `solve` and `solve_with` always end, and never panic or overflow.
- They refuse exactly the inputs listed above. A refusal names a real fault, and the first one in
  the order that NOTES.md gives. `weight_limit` and `limit_with_terms` return exactly the limits.
- `solve_with` fails with `Impossible` exactly when the input is good and no pairing pairs every
  required item. Its reason then meets the four conditions.
- Otherwise the pairs are copies of allowed ones, no item is used twice, every required item is
  paired, and no other pairing that pairs them all is better. With `:most_weight`, each pair has a
  required item or a gain of more than 0.
- `total_weight` is the exact sum of the pairs' weights, `unpaired` has exactly the other items, and
  `total_cost` is the exact sum of their costs.
- The pairs are in the order of your items, going by whichever of a pair's two you listed first.
- The certificate lists exactly the items, and meets the conditions above, so the checker accepts
  it.
- All of that holds for `solve_keeping` and `solve_keeping_with` too, except that they may panic on
  over a billion items.
- With either goal, those two keep as many earlier pairs as any best pairing does. For
  `:most_weight`, that leaves aside pairings with a pair that has no required item and a gain of 0.
- If you give an answer's pairs back as the earlier pairs, and nothing else has changed, the same
  items are paired together again.
- If `verify` or `verify_with` succeeds, the pairs are allowed, no item is used twice, every
  required item is paired, and no other such pairing is better, whatever the certificate holds.
- They accept exactly the pairings whose certificate meets the conditions above, and so never a cost
  for an item that it doesn't list. The earliest such cost is named, unless the chosen pairs have a
  fault, a required item is left out or an item has two costs.
- `verify_reason` accepts exactly the reasons that meet the four conditions, and never one when the
  required items can all be paired.
- All three checks always end, and never panic or overflow. A rejection names a real fault.

**Where the proofs stop.** They're checked for items that are Ints, Texts, and one type each of
tuple, record and variant (proved.stet). They assume that Stet's own library does what it claims.
For any type of item, all four solving calls also check on every call that the pairing is a best one
or that the reason holds, and panic if not. That check doesn't cover the totals, `unpaired`, the
pairs' order or how many earlier pairs are kept.

Settling ties by earlier pairs is proved not to overflow for up to a billion items, which would take
hundreds of gigabytes. Beyond that, `solve_keeping` and `solve_keeping_with` panic if it would.

A program that calls `solve` can say `must only panic explicitly`, or put `claim never panics` on
its own function. It can't be released with `must not panic`, which doesn't accept `solve`'s claim.
A function that passes earlier pairs can't claim that it never panics, because of that limit.

**Only tested:**
- The cubic bound, which is argued in solver/search.stet. test/growth.stet counts the work on four
  dense shapes of up to 513 items, one of them built as a worst case, and fails if twice the items
  take over 8 times the work. It also limits the growth on six sparse shapes, and does the same for
  `solve_with` and `solve_keeping` on all ten, with inputs that make them search twice.
- That large costs don't make an easy input hard. On those ten shapes, with up to 6,001 items,
  test/work_with_costs.stet fails if any of seven patterns of costs takes over 3 times the work of
  the harder goal without them. test/large_costs.stet allows 10 s for each of five large inputs.
- The choice among ties: that it repeats, ignores the order of the allowed pairs and of the terms,
  and stays the same on fixed samples, with and without costs. Empty terms give `solve`'s choice.
- The same for the ties that earlier pairs leave, and that their order and any repeated or ignored
  ones make no difference. With none, the choice is that of `solve` or `solve_with`.
- The choice of reason: that it repeats, ignores those orders, and names only the items that
  NOTES.md says. Earlier pairs don't change it.
- Which of two equal entries is copied, and so that an answer that's given back has the same copies.
- The speed of `verify`. test/growth.stet counts its work on six kinds of deeply nested certificate.

The tests also compare `solve` with trying every pairing on up to 9 items, `solve_with` on up to 12,
and the calls with earlier pairs on up to 9. They solve inputs of up to 100,001 items without terms,
40,002 with required items, and 500,000 with costs and earlier pairs. The times under Speed were
measured by hand.

The proofs' words are defined in pairs.stet, input.stet, conditions.stet, faults.stet and
reasons.stet. Their reasoning is in proofs/ and solver/proofs/, and the tops of solver/search.stet,
solver/shortage.stet and solver/ties.stet say where to start.
