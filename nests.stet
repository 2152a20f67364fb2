// Adds up the values of the odd sets that hold two positions, in logarithmic time.
part proofs/nests

import ./certificate { OddSet }
import ./conditions { are_in_order }
import ./proofs/duality { value_around }

pub type Nests { pub readonly sets: [OddSet], nests: List<Nest> }
  claim are_in_order(@sets) and @nests.size == @sets.size and are_nests(@nests, @sets)

// An odd set's parent is the smallest set around it, and its total adds the values of all the sets
// around it to its own. They save adding up every set for every pair. Its shortcut is another set
// around it, and its depth is how many are around it.
type Nest { parent: Size?, shortcut: Size?, depth: Size, total: i128 }

pub data Misplaced { index: Size }

// Whether a set is the first that's out of order, or that overlaps an earlier one.
pub spec fn is_misplaced(sets: [OddSet], index: Size) -> Bool {
  index < sets.size and are_in_order(sets[..index]) and not are_in_order(sets[..index + 1])
}

// Fails unless the sets are sorted, and any two of them are nested or disjoint.
internal fn Nests.new(sets: [OddSet]) -> Nests fails Misplaced {
  proved require every set in sets { set.value >= 0 and set.start < set.end }
  claim succeeds == are_in_order(sets)
  claim if succeeds { result.sets == sets }
  claim if fails misplaced { is_misplaced(sets, misplaced.index) }

  Nests { sets, nests: nests_of(sets) }
}

pub fn Nests.value_with(self, a: Size, b: Size) -> i128 {
  claim result == value_around(@sets, min(a, b), max(a, b) + 1)
  claim 0 <= result <= @sets.size * Int.max_value()

  around = innermost(@sets, @nests, min(a, b), max(a, b) + 1)
  proof total_is_around(@sets, around, min(a, b), max(a, b) + 1)
  total_of(@nests, around)
}

fn nests_of(sets: [OddSet]) -> List<Nest> fails Misplaced {
  proved require every set in sets { set.value >= 0 and set.start < set.end }
  claim succeeds == are_in_order(sets)
  claim if succeeds { result.size == sets.size and are_nests(result, sets) }
  claim if fails misplaced { is_misplaced(sets, misplaced.index) }

  var nests = List<Nest>()
  for index, set in sets {
    invariant nests.size == index and are_in_order(sets[..index]) and are_nests(nests, sets)

    if index > 0 and set.start < sets[index - 1].start { fail Misplaced { index } }

    // An earlier set that holds its first item has to hold all of it.
    parent = innermost(sets[..index], nests, set.start, set.start + 1)
    if parent is some(outer) and sets[outer].end < set.end { fail Misplaced { index } }
    proof total_is_around(sets[..index], parent, set.start, set.end)
    nests.push(Nest {
      parent,
      shortcut: parent.map(outer => shortcut_under(nests, outer)),
      depth: if parent is some(outer) { nests[outer].depth + 1 } else { 0 },
      total: total_of(nests, parent) + set.value,
    })
  }

  nests
}

// The shortcut for a child of `parent`. Where two shortcuts of the same length follow each other,
// it spans both. So the lengths are 1, 3, 7, 15 and so on, and a climb takes logarithmic time.
fn shortcut_under(nests: [Nest], parent: Size) -> Size {
  middle = nests[parent].shortcut else return parent
  top = nests[middle].shortcut else return parent
  lower = nests[parent].depth - nests[middle].depth
  upper = nests[middle].depth - nests[top].depth
  if lower == upper { top } else { parent }
}

// Finds the smallest set that holds the items from `start` up to `end`.
fn innermost(sets: [OddSet], nests: [Nest], start: Int, end: Int) -> Size? {
  proved require nests.size == sets.size, are_in_order(sets), are_linked(nests, sets), start < end
  claim if result is some(i) { i < sets.size and holds(sets[i], start, end) }
  claim is_last_around(sets, sets.size, result, start, end)

  var index = try Size.of(sets.partition_point(set => set.start <= start) - 1)
  while sets[index].end < end {
    // No set that has been passed over holds the items.
    invariant sets[index].start <= start and is_last_around(sets, sets.size, index, start, end)
    decreases index

    nest = nests[index]
    index = if nest.shortcut is some(outer) and sets[outer].end < end {
      outer
    } else {
      try nest.parent
    }
  }

  index
}

fn total_of(nests: [Nest], set: Size?) -> i128 {
  proved require if set is some(index) { index < nests.size }

  if set is some(index) { nests[index].total } else { 0 }
}
