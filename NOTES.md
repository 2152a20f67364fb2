# Notes

## Open questions about the spec
- Is it enough that large costs take about as long as the most pairs do without them? I've assumed
  so, since costs that are all large ask for the most pairs. The jittered mesh of a million
  triangles, weighted by squareness, is slow for that goal. So large costs still turn its 3 s for
  the most weight into as much as 91 s. Doing better needs a faster search for the most pairs.

## Rules that must always hold
1. Nobody is paired twice, only pairs that I allowed are used, and every required item is paired.
2. No other pairing that pairs every required item is better than the one I get: none has a greater
   net, or, if I asked for the most pairs, none has more pairs, and none with as many has a greater
   net. A pairing's net is its weight minus its unpaired items' costs.
3. I'm told that the required items can't all be paired only when they can't, and always with a
   reason that passes the check.
4. The checker never accepts an inferior pairing, whatever certificate comes with it. No reason is
   accepted when the required items can all be paired.
5. The checker accepts every answer that the solver gives.
6. My weights and costs are either refused or handled exactly. Nothing overflows or is rounded.
7. The same input always gives the same answer, or the same reason. The order of the required items,
   of the costs and of the earlier pairs makes no difference.
8. Solving takes at worst cubic time in the number of items.
9. Earlier pairs only settle ties. Of the pairings that I could be given, none keeps more of them
   than the one I get.
10. If an answer's pairs are given back as the earlier pairs, and nothing else has changed, I get
    the same pairs again.
11. The checker never accepts a cost for an item that the certificate doesn't list.
12. Making an ordinary mesh's costs large doesn't turn seconds into minutes.

## Other rules
- Floats can't be items. Both goals share one limit, and sparse inputs need only the cubic bound.
- Chosen pairs are copies of the allowed ones, written the same way round. Of two equal entries for
  the same items, the earlier is the one that's copied.
- A refusal names one fault. It looks for a repeated item first, then for an unknown required item,
  then for a bad cost, then for a weight that's out of range, and then for a bad pair. Of each kind
  it names the earliest. A cost counts as unknown before repeated, and as repeated before out of
  range. An unknown item that's paired with itself counts as unknown.
- A weight or a cost beyond the limit is refused even if it could never count. The lower limit
  applies as soon as there's one required item or one cost, even a cost of 0.
- `verify` accepts any best pairing with the certificate of another. It has no limit on weights or
  costs, except that for `:most_pairs` the bonus has to fit in an Int.
- `verify` rejects odd sets that overlap or are out of order as a `bad_odd_set`, even if the
  certificate's sums hold.
- The checker looks for a fault in the chosen pairs first, then for a required item that's left
  out, then for two costs for one item, and then for the earliest cost whose item the certificate
  doesn't list. Any other fault of the certificate comes after those.
- A reason's groups hold just the required items that could be the ones to miss out, when as many
  of them as possible are paired. Its shared partners are just the items that those could go with.
- Earlier pairs are never refused, and don't lower the limit on weights or costs. One that pairs an
  item with itself is ignored. Adding or removing an ignored one doesn't change the answer.
- With earlier pairs and over a billion items, a call may panic, as it would if memory ran out. It
  does that only if settling the tie exactly would overflow.
