# Notes

## Open questions about the spec
- "Any comparable type" is taken to mean any type that can be a Map's key: numbers, text, tuples,
  and records or variants of them. Items need no order. Floats can't be items.
- The spec doesn't say which weights "risk overflow". The limit here shrinks as the number of items
  grows, and is the same for both goals, so that changing the goal never gets an input refused.

## Rules that must always hold
1. Nobody is paired twice, and only pairs that I allowed are used.
2. No other pairing is better than the one I get: none weighs more, or, if I asked for the most
   pairs, none has more pairs, and none with as many weighs more.
3. The checker never accepts an inferior pairing, whatever certificate comes with it.
4. The checker accepts every answer that the solver gives.
5. My weights are either refused or handled exactly. Nothing overflows or is rounded.
6. The same input always gives the same answer.
7. Solving takes at worst cubic time in the number of items.
