// A certificate shows that no pairing can score more than some bound. It's a solution to the dual
// of Edmonds' linear program, with each value doubled to keep it whole.
//
// A pair's gain is its weight plus its items' costs, and its score adds `pair_bonus`. The values
// cover a pair if those of its two items, and of the odd sets that hold both, add up to at least
// twice its score. A pairing uses each item at most once, and has at most k pairs inside a set of
// 2k + 1 items. So if every allowed pair is covered, then twice a pairing's score is at most the
// sum of the items' values, plus k times the value of each set. A pairing that reaches that bound
// is the best.
//
// An item's value can't be negative, since a pairing could leave it out and beat the bound. A
// required item's can, since every pairing that counts uses it exactly once.

pub data Certificate<Item> {
  // Every item, in an order that puts the members of each odd set next to each other.
  items: List<ItemValue<Item>>,
  // Any two sets are either disjoint or nested. They're sorted by `start`, and a set comes before
  // those inside it.
  odd_sets: List<OddSet>,
  // This is 0 for `most_weight`. For `most_pairs`, it's so large that one more pair outscores any
  // difference in net: more than the number of items times any gain, ignoring its sign.
  pair_bonus: Int,
}

pub data ItemValue<Item> { item: Item, value: Int }

// The members are the certificate's `items[start..end]`.
pub data OddSet { start: Size, end: Size, value: Int }
