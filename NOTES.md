# Notes

## Rules that must always hold
1. Nobody is paired twice, only pairs that I allowed are used, and every required item is paired.
2. No other pairing that pairs every required item is better than the one I get: none has a greater
   net, or, if I asked for the most pairs, none has more pairs, and none with as many has a greater
   net. A pairing's net is its weight minus its unpaired items' costs.
3. I'm told that the required items can't all be paired only when they can't.
4. The checker accepts every answer and every reason that the solver gives. Whatever certificate or
   reason it's shown, it never accepts an inferior pairing, a cost for an item that the certificate
   doesn't list, or a reason when the required items can all be paired.
5. My weights and costs are either refused or handled exactly. Nothing overflows or is rounded.
6. The same input always gives the same answer, or the same reason. The order of the required items,
   of the costs and of the earlier pairs makes no difference.
7. Earlier pairs only settle ties. Of the pairings that I could be given, none keeps more of them
   than the one I get. If I give an answer's pairs back as the earlier pairs, and nothing else has
   changed, I get the same pairs again.
8. Solving takes at worst cubic time in the number of items, and sparse inputs need no better bound.
9. With large costs, an ordinary mesh takes about as long as the most pairs do without them.

## Other rules
- Floats can't be items.
- A chosen pair is written the same way round as the allowed one. Of two equal entries for the same
  items, the earlier is the one that's copied.
- A refusal names one fault. It looks for a repeated item first, then for an unknown required item,
  then for a bad cost, then for a weight that's out of range, and then for a bad pair. Of each kind
  it names the earliest. A cost counts as unknown before repeated, and as repeated before out of
  range. An unknown item that's paired with itself counts as unknown.
- A weight or a cost beyond the limit is refused even if it could never count. The lower limit
  applies as soon as there's one required item or one cost, even a cost of 0.
- The checker accepts any best pairing with the certificate of another. It has no limit on weights
  or costs, except that for `:most_pairs` the bonus has to fit in an Int.
- A rejection names a fault in the chosen pairs first, then a required item that's left out, then
  two costs for one item, and then the earliest cost whose item the certificate doesn't list. Any
  other fault of the certificate comes after those. Odd sets that overlap or are out of order are a
  `bad_odd_set`, even if the certificate's sums hold.
- A reason's groups hold just the required items that could be the ones to miss out, when as many
  of them as possible are paired. Its shared partners are just the items that those could go with.
- An earlier pair of an item with itself is ignored. Adding or removing an ignored earlier pair
  doesn't change the answer.
