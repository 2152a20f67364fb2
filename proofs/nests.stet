// Why the shortcuts give exactly the sum of the sets that hold two positions.
part of nests

spec fn holds(set: OddSet, start: Int, end: Int) -> Bool { set.start <= start and end <= set.end }

// Of the first `count` sets, none after `found` holds the range. If nothing was found, none does.
spec fn is_last_around(sets: [OddSet], count: Int, found: Size?, start: Int, end: Int) -> Bool {
  count <= sets.size and every j in (found else -1) + 1..count { not holds(sets[j], start, end) }
}

spec fn are_linked(nests: [Nest], sets: [OddSet]) -> Bool {
  nests.size <= sets.size and every i, nest in nests {
    (if nest.parent is some(parent) { parent < i })
      and (if nest.shortcut is some(outer) {
        outer < i and holds(sets[outer], sets[i].start, sets[i].end)
      })
      and nest.depth <= i
      and sets[i].start < sets[i].end
      and is_last_around(sets, i, nest.parent, sets[i].start, sets[i].end)
  }
}

spec fn are_nests(nests: [Nest], sets: [OddSet]) -> Bool {
  are_linked(nests, sets) and every i, nest in nests {
    0 <= nest.total <= (i + 1) * Int.max_value()
      and nest.total == value_around(sets[..i + 1], sets[i].start, sets[i].end)
  }
}

// The sets around a range are the last of them, and those around that one.
proof fn total_is_around(sets: [OddSet], found: Size?, start: Int, end: Int) {
  require are_in_order(sets), start < end, is_last_around(sets, sets.size, found, start, end)
  require if found is some(i) { i < sets.size and holds(sets[i], start, end) }
  claim value_around(sets, start, end)
    == if found is some(i) { value_around(sets[..i + 1], sets[i].start, sets[i].end) } else { 0 }
}
