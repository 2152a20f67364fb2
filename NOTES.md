# Notes

## Open questions about the spec
- "Any comparable type" is taken to mean any type that can be a Map's key: numbers, text, tuples,
  and records or variants of them. Items need no order. Floats can't be items.
- The spec doesn't say which weights "risk overflow". The limit here shrinks as the number of items
  grows, and is the same for both goals, so that changing the goal never gets an input refused.
- The spec asks only for cubic time. Do large sparse inputs have to be faster than quadratic? Some
  aren't (README.md, under Speed). That would take a redesign of the search, which might change the
  choice among ties.

## Rules that must always hold
1. Nobody is paired twice, and only pairs that I allowed are used.
2. No other pairing is better than the one I get: none weighs more, or, if I asked for the most
   pairs, none has more pairs, and none with as many weighs more.
3. The checker never accepts an inferior pairing, whatever certificate comes with it.
4. The checker accepts every answer that the solver gives.
5. My weights are either refused or handled exactly. Nothing overflows or is rounded.
6. The same input always gives the same answer.
7. Solving takes at worst cubic time in the number of items.

## Other rules
- Chosen pairs are copies of the allowed ones, written the same way round. Of two equal entries for
  the same items, the earlier is the one that's copied.
- A refusal names one fault. It looks for a repeated item first, then for a weight that's out of
  range, and then for a bad pair. Of each kind it names the earliest, and an unknown item that's
  paired with itself counts as unknown.
- A weight beyond the limit is refused even if its pair could never be chosen.
- `verify` accepts any best pairing with the certificate of another. It has no limit on weights,
  except that for `:most_pairs` the bonus has to fit in an Int.
- `verify` rejects odd sets that overlap or are out of order as a `bad_odd_set`, even if the
  certificate's sums hold.
