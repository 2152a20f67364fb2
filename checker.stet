// Verifies a pairing against a certificate. It imports nothing from the solver.
import ./pairs { Pair, has_item, is_pairing, is_same_pair, uses_no_item_twice }

// Why a pairing or its certificate was rejected. Each number is an index into the named list.
pub type Rejection =
  | item_used_twice(Size)   // pairs
  | pair_not_allowed(Size)  // pairs

// Checks that `pairs` has only allowed pairs, either way round, and uses no item twice.
pub fn check_pairing<Item: Key + Copy + Owned>(allowed: [Pair<Item>], pairs: [Pair<Item>])
    fails Rejection {
  claim succeeds == is_pairing(allowed, pairs)

  pair_of = index_by_item(pairs)
  var is_allowed = List.filled(pairs.size, false)
  for done, candidate in allowed {
    invariant is_allowed.size == pairs.size
    invariant every i, pair in pairs {
      is_allowed[i] == any j in 0..done { is_same_pair(pair, allowed[j]) }
    }

    index = pair_of.get(candidate.first) else continue
    pair = pairs[index]
    partner = if pair.first == candidate.first { pair.second } else { pair.first }
    if partner == candidate.second and pair.weight == candidate.weight { is_allowed[index] = true }
  }

  if is_allowed.find(false) is some(index) { fail :pair_not_allowed(index) }
}

// Returns the index of the one pair that each item is in.
fn index_by_item<Item: Key + Copy + Owned>(pairs: [Pair<Item>]) -> Map<Item, Size> fails Rejection {
  claim succeeds == uses_no_item_twice(pairs)
  claim if succeeds { is_index_of(result, pairs) }

  var pair_of = Map<Item, Size>()
  for index, pair in pairs {
    invariant uses_no_item_twice(pairs[..index]) and is_index_of(pair_of, pairs[..index])

    if pair_of.put(pair.first, index) is not none or pair_of.put(pair.second, index) is not none {
      fail :item_used_twice(index)
    }
  }

  pair_of
}

spec fn is_index_of<Item: Key + Owned>(pair_of: Map<Item, Size>, pairs: [Pair<Item>]) -> Bool {
  (every i, pair in pairs {
    pair_of.get(pair.first) == i and pair_of.get(pair.second) == i
  }) and every item, i in pair_of { i < pairs.size and has_item(pairs[i], item) }
}
