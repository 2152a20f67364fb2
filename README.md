# pairings

This Stet package picks the best set of pairs from a collection in which any item might go with any
other. A tournament organizer can use it to draw a round, a mesh tool to merge neighboring triangles
into quadrilaterals, and a ride service to choose who shares a trip.

You list the items and the pairs that are allowed, and give each pair a weight that says how good it
is. You get back the pairing with the greatest total weight, or the one with the most pairs. It
comes with a certificate, with which a separate checker confirms that no pairing is better.

## Finding the best pairs

Add the package to your program with `stet add PATH/TO/THIS/FOLDER local/pairings`. Then put this in
src/main.stet, and run it with `stet run`.

```stet
import local/pairings { Pair }

fn main() {
  players: List<Text> = ["Ada", "Ben", "Cyd", "Dov"]
  allowed: List<Pair<Text>> = [
    Pair { first: "Ada", second: "Ben", weight: 2 },
    Pair { first: "Ben", second: "Cyd", weight: 5 },
    Pair { first: "Cyd", second: "Dov", weight: 2 },
  ]

  heaviest = pairings.solve(players, allowed, :most_weight)
  Console.print("{heaviest.total_weight}, without {heaviest.unpaired.join(" and ")}")

  fullest = pairings.solve(players, allowed, :most_pairs)
  for pair in fullest.pairs { Console.print("{pair.first} with {pair.second}") }

  // This fails unless the pairs are a best pairing.
  pairings.verify(allowed, :most_pairs, fullest.pairs, fullest.certificate)
}
```
```text
5, without Ada and Dov
Ada with Ben
Cyd with Dov
```
For a longer example, `stet run demo/main.stet` in this folder draws a round of a tournament.

`solve(items, allowed, goal)` returns the `pairs`, the `unpaired` items, the `total_weight` and a
`certificate`. If `verify` doesn't accept a pairing, it fails with a `Rejection` that says why.

- **Items** can be of any type that a Map's keys can: integers, text, tuples, records or variants.
- **The goal** is `:most_weight`, which is the default, or `:most_pairs`, where weight breaks ties.
- **Weights** are integers, and may be negative. `:most_weight` never chooses a pair whose weight is
  0 or less.
- **A pair** means the same either way round. If it's listed twice, the heavier one counts.
- **Among equally good pairings,** the choice is repeatable. It depends on the order of the items,
  but not on the order of the allowed pairs.
- **`solve` fails with a `Refusal`** for a repeated item, a pair with an unknown item or the same
  item twice, or a weight that risks overflow. With n items, |weight| × (n + 1) has to be less than
  2^60. `weight_limit(n)` returns the largest such weight, which is about 10^12 for a million items.

A refusal or a rejection names an entry by its index in the list that you passed.

## What's proved and what's only tested

These things are proved of the four solving calls and the three checks on this page, for every
input, as long as memory doesn't run out. The next two sections explain required items, a pairing's
net and earlier pairs.
- **The answer is a best one.** Its pairs are copies of allowed ones, no item is used twice, every
  required item is paired, and no other such pairing is better. With `:most_weight`, each pair has a
  required item or raises the net.
- **The rest of the answer is right.** The totals are exact, `unpaired` has exactly the other items,
  and the pairs are in the order of your items, going by whichever of a pair's two you listed first.
  The certificate lists exactly the items, and the checker accepts it.
- **A call fails only when it should.** It refuses exactly the inputs that this page lists, and
  names the first fault in the order that NOTES.md gives. The two limit functions are exact. It
  fails with `Impossible` exactly when the input is good and the required items can't all be paired,
  and the checker accepts its reason.
- **Earlier pairs are kept** as far as in any best pairing. For `:most_weight`, that leaves aside
  pairings with a pair that neither has a required item nor raises the net. If you give an answer's
  pairs back, and nothing else has changed, the same items are paired together again.
- **The checker can't be fooled** into accepting an inferior pairing, or a reason when the required
  items can all be paired. It accepts exactly what meets the conditions at the end of this page, and
  a rejection names a real fault. It names the earliest cost for an unlisted item, unless the chosen
  pairs have a fault, a required item is left out or an item has two costs.
- **Every call ends, and never panics or overflows.** The one exception is that the two calls with
  earlier pairs may panic on over a billion items, which would take hundreds of gigabytes.

The proofs are checked for items that are Ints, Texts, and one type each of tuple, record and
variant, and they assume that Stet's own library does what it claims. For any type of item, every
solving call also checks that its pairing is a best one or that its reason holds, and panics if not.
That check doesn't cover the totals, `unpaired`, the pairs' order or how many earlier pairs are
kept.

These things are only tested.
- **Speed.** The tests count how the work of solving and of `verify` grows, check that large costs
  don't multiply it, and solve inputs of up to 500,000 items. The cubic bound is argued in
  solver/search.stet, and the times below were measured by hand.
- **The choice among equally good answers.** The tests check that it repeats, that it ignores the
  order of every list but the items, and that empty terms or ignored earlier pairs don't change it.
  They also check which of two equal entries is copied.
- **The choice of reason.** The tests check that it repeats, that it ignores those orders and any
  earlier pairs, and that it names only the items that NOTES.md says.

The tests also compare the answers on up to 12 items with trying every pairing.

## Saying who may be left out

`solve_with` takes terms, which say who has to be paired and what it costs to leave someone out. Its
answer also has the `total_cost`.

```stet
import local/pairings { Cost, Impossible, Pair, Terms }

fn draw(take required: List<Text>) {
  players: List<Text> = ["Ada", "Ben", "Cyd", "Dov"]
  allowed: List<Pair<Text>> = [
    Pair { first: "Ada", second: "Ben", weight: 2 },
    Pair { first: "Ben", second: "Cyd", weight: 5 },
  ]

  terms = Terms<Text> { required, costs: [Cost { item: "Cyd", amount: 1 }] }
  round = pairings.solve_with(players, allowed, :most_weight, terms) catch Impossible(failure) {
    (groups, partners) = (failure.reason.groups, failure.reason.shared_partners)
    Console.print("Too few partners for {groups}: {groups.size} needed, {partners.size} to be had")
    return
  }

  pairings.verify_with(allowed, :most_weight, terms, round.pairs, round.certificate)
  Console.print("Weight {round.total_weight}, cost {round.total_cost}, without {round.unpaired}")
}

fn main() {
  draw(["Ada"])
  draw(["Ada", "Cyd"])
  draw(["Dov"])
}
```
```text
Weight 2, cost 1, without ["Cyd", "Dov"]
Too few partners for [["Ada"], ["Cyd"]]: 2 needed, 1 to be had
Too few partners for [["Dov"]]: 1 needed, 0 to be had
```

- **Required items** have to be paired, and naming one twice counts once. If they can't all be, the
  call fails with `Impossible`, whose `reason` you can check with `verify_reason`.
- **A cost** is paid if its item is left unpaired. It's 0 unless given, and may be negative. A
  required item may have one.
- **A pairing's net** is its `total_weight` minus its `total_cost`, and takes the place of the
  weight in both goals. `:most_weight` chooses a pair without a required item only if it raises the
  net.
- **It fails with a `TermsRefusal`** for a required item or a cost that isn't among the items, two
  costs for one item, or a cost that risks overflow. Bad input is refused before anything is called
  impossible.
- **The limit is lower** if there are any terms. Each weight and each cost times (n + 1) has to be
  less than 2^56, ignoring its sign. `limit_with_terms(n)` returns the largest such number, which is
  about 7 × 10^10 for a million items. With empty terms, the pairs and the limit are those of
  `solve`.
- **Items have to own their data,** as `Text` does and `Str` doesn't, since a failure carries them.
- **`verify_with` catches a misspelled cost only up to a point.** It fails with a `TermsRejection`
  if the certificate doesn't list a cost's item, even for a cost of 0. But it isn't given the items,
  so a certificate that lists the misspelling hides it.

## Drawing again after a withdrawal

`solve_keeping` takes the pairs that you've already announced, and of the best pairings it gives one
that keeps the most. `solve_keeping_with(items, allowed, goal, terms, earlier)` does so under terms.

```stet
import local/pairings { Pair }

fn games_among(players: [Text]) -> List<Pair<Text>> {
  var games = List<Pair<Text>>()
  for index, first in players {
    for second in players[index + 1..] { games.push(Pair { first, second, weight: 1 }) }
  }

  games
}

fn show(title: Str, games: [Pair<Text>]) {
  Console.print("{title}: {games.map(game => "{game.first}-{game.second}").join(", ")}")
}

fn main() {
  players: List<Text> = ["Ada", "Ben", "Cyd", "Dov", "Eve", "Fay", "Gus"]
  posted = pairings.solve(players, games_among(players), :most_pairs)
  show("Posted", posted.pairs)

  // Ada withdraws. Her opponent plays whoever had the bye, and nobody else moves.
  remaining = players.filter(player => player != "Ada")
  allowed = games_among(remaining)
  redrawn = pairings.solve_keeping(remaining, allowed, :most_pairs, posted.pairs)
  show("Redrawn", redrawn.pairs)

  // The checker isn't told the earlier pairs.
  pairings.verify(allowed, :most_pairs, redrawn.pairs, redrawn.certificate)
}
```
```text
Posted: Ada-Ben, Cyd-Dov, Eve-Fay
Redrawn: Ben-Gus, Cyd-Dov, Eve-Fay
```

- **Earlier pairs only settle ties.** You still get a best pairing, with the same form, limits,
  refusals and reasons. The certificate doesn't show that it keeps the most.
- **An earlier pair is kept** if its two items are paired together. Its weight doesn't matter, it
  means the same either way round, and naming it twice counts once. Earlier pairs may share items.
- **One that's no longer allowed,** or whose item has gone, is ignored. With no others, you get the
  pairs that `solve` or `solve_with` would give.

## Speed

The package uses Edmonds' blossom algorithm, which takes at worst cubic time in the number of items.
These times are for `solve` on one core, including its check, and a slower machine took twice as
long. `verify` alone took at most 1.5 s. The inputs are in bench/.

| Input | Items | Allowed pairs | Time | Memory |
|-|-:|-:|-:|-:|
| Triangle mesh, random weights | 1,000,001 | 1.5 million | 0.5 to 4 s | 600 MB |
| Uneven mesh weighted by squareness, `:most_weight` | 999,698 | 1.5 million | 1 to 3 s | 600 MB |
| The same, `:most_pairs` | 999,698 | 1.5 million | 30 to 40 s | 600 MB |
| Random sparse graph | 1,000,001 | 3 million | 4 to 14 s | 860 MB |
| Every pair, random weights | 2,001 | 2 million | under 1 s | 290 MB |
| Every pair, the hardest weights tried | 2,001 | 2 million | 13 to 18 s | 350 MB |

Those aren't limits, since even a sparse input can take quadratic time with either goal. Four things
can make a large input much slower.
- **The items' order matters.** A mesh tool should list its triangles so that neighbors are next to
  each other: row by row with the two halves of each cell together, along a Z-order curve, or by a
  breadth-first walk. With equal weights, a million triangles take under 2 s that way, but 67 to
  87 s if they're shuffled or sorted by height alone.
- **Holes are slow even in order.** That mesh takes 16 to 29 s with a random 1% of it removed.
- **Large costs ask for nearly the most pairs.** With either goal, they usually take one to three
  times as long as `:most_pairs` does without them. So they turn the uneven mesh's 3 s into 11 to
  91 s. They can add more where many items compete for the same partners. Finding a reason takes a
  second search, and about twice the memory.
- **Earlier pairs take a second search.** After one withdrawal, a mesh takes up to twice as long.
  But a random third of its allowed pairs turned 2 s into 70 s. They can multiply the time even when
  nothing has changed: a chain of a million items took 8 s, and 60 s when its answer was given back.

## What the checker checks

You need this only to write a checker or a certificate of your own. A certificate has three fields.

| Field | What it has |
|-|-|
| `items` | Each `item` with its `value`, ordered so that every odd set's members are together. |
| `odd_sets` | Each set's `value`, and its members as the range `start..end` of `items`. Sets are nested or disjoint, and sorted by `start` with outer ones first. |
| `pair_bonus` | What's added to a pair's gain to give its score. It's 0 for `:most_weight`. For `:most_pairs` it's more than n × \|gain\| for every allowed pair, where n items are listed. |

A pair's *gain* is its weight plus the costs of its two items. Values are doubled, to keep them
whole. `verify` and `verify_with` accept a pairing exactly when the fields are as above, and:
1. The chosen pairs are allowed ones, either way round and with the same weight. They use no item
   twice, and pair every required item. No item has two costs.
2. No item is listed twice. Both items of each allowed pair are listed, and so is each cost's item,
   which needn't be in any allowed pair. Each set has an odd number of members.
3. No set's value is negative, and nor is an item's, unless that item is required.
4. For each allowed pair, the values of its items and of the sets that hold both add up to at least
   twice its score.
5. Twice the chosen pairs' score reaches the sum of the items' values, plus k times the value of
   each set of 2k + 1 items. That sum is a bound on every pairing that pairs the required items.

A reason has some `groups`, each of which needs an outside partner, and the `shared_partners` that
they could have, perhaps none. `verify_reason(allowed, required, reason)` fails with a
`ReasonRejection` unless:
1. Each group is an odd number of required items.
2. A group's members have allowed pairs only within that group or with shared partners.
3. No item appears twice in the reason.
4. There are more groups than shared partners.

## For programmers

A program that calls `solve` can say `must only panic explicitly`, or put `claim never panics` on
its own function, unless that passes earlier pairs. It can't be released with `must not panic`,
which doesn't accept `solve`'s claim.

To check this package, run `stet prove --thorough` and then `stet test --thorough --scripts`. The
calls and their claims are in pairings.stet. The claims' words are defined in promises.stet,
pairs.stet, refusals.stet, conditions.stet, faults.stet and reasons.stet, and proved.stet chooses
the types of item. The tops of solver/search.stet, solver/shortage.stet and solver/ties.stet explain
the solver.
