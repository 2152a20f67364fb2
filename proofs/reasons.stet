// Why a reason that meets the four conditions leaves no way to pair every required item.
part of reasons

proof fn reason_rules_out<Item: Key>(
  allowed: [Pair<Item>],
  required: [Item],
  reason: Reason<Item>,
  pairs: [Pair<Item>],
) {
  require is_reason(allowed, required, reason), is_pairing(allowed, pairs)
  claim not pairs_all(pairs, required)

  if pairs_all(pairs, required) {
    (groups, partners) = (reason.groups, reason.shared_partners)
    prove every group in 0..groups.size { taken_by(reason, pairs, group) >= 0 } by {
      group_takes_a_partner(reason, pairs, group)
    }

    prove every group in 0..groups.size {
      every other in 0..group {
        taken_by(reason, pairs, other) != taken_by(reason, pairs, group)
      }
    } by {
      groups_take_different_partners(reason, pairs, other, group)
    }

    pigeonhole_in_range(
      range_list(0, groups.size),
      group => taken_by(reason, pairs, group),
      0,
      partners.size,
    )
  }
}

// The index of a shared partner that's paired with one of a group's members, or -1.
spec fn taken_by<Item: Key>(reason: Reason<Item>, pairs: [Pair<Item>], group: Int) -> Int {
  members = reason.groups.get(group) else return -1
  reason.shared_partners.find_where(partner => goes_with(pairs, partner, members)) else -1
}

spec fn goes_with<Item: Key>(pairs: [Pair<Item>], item: Item, members: [Item]) -> Bool {
  any pair in pairs {
    (pair.first == item and members.has(pair.second))
      or (pair.second == item and members.has(pair.first))
  }
}

proof fn group_takes_a_partner<Item: Key>(reason: Reason<Item>, pairs: [Pair<Item>], group: Int) {
  require 0 <= group < reason.groups.size, has_no_item_twice(reason), uses_no_item_twice(pairs)
  require reason.groups[group].size % 2 == 1, pairs_all(pairs, reason.groups[group])
  require every pair in pairs { not leaves_group(reason, pair) }
  claim taken_by(reason, pairs, group) >= 0

  members = reason.groups[group]

  // Some pair leaves the group, or its members would be even in number.
  if pairs.all(pair => members.has(pair.first) == members.has(pair.second)) {
    paired_members_are_even(members, pairs)
    prove members.count(item => is_paired(pairs, item)) == members.size
  }
}

proof fn groups_take_different_partners<Item: Key>(
  reason: Reason<Item>,
  pairs: [Pair<Item>],
  a: Int,
  b: Int,
) {
  require 0 <= a < b < reason.groups.size, has_no_item_twice(reason), uses_no_item_twice(pairs)
  require taken_by(reason, pairs, a) >= 0
  claim taken_by(reason, pairs, a) != taken_by(reason, pairs, b)
}

// If no pair leaves a group, its members are paired two at a time.
proof fn paired_members_are_even<Item: Key>(members: [Item], pairs: [Pair<Item>]) {
  require uses_no_item_twice(pairs), every i, item in members { not members[..i].has(item) }
  require every pair in pairs { members.has(pair.first) == members.has(pair.second) }
  decreases pairs.size
  claim members.count(item => is_paired(pairs, item)) % 2 == 0

  if pairs.last() is some(last) {
    rest = pairs[..pairs.size - 1]
    paired_members_are_even(members, rest)
    prove members.count(item => is_paired(pairs, item))
      == members.count(item => is_paired(rest, item))
        + members.count(item => item == last.first)
        + members.count(item => item == last.second)
    appears_at_most_once(members, last.first)
    appears_at_most_once(members, last.second)
  }
}

proof fn appears_at_most_once<Item: Key>(members: [Item], wanted: Item) {
  require every i, item in members { not members[..i].has(item) }
  decreases members.size
  claim members.count(item => item == wanted) == if members.has(wanted) { 1 } else { 0 }

  if members.size > 0 { appears_at_most_once(members[..members.size - 1], wanted) }
}

// Whether `group_of` has just the members of the groups before `group`, and that one's first few.
spec fn is_index_up_to<Item: Key>(
  group_of: Map<Item, Size>,
  groups: [List<Item>],
  group: Int,
  members: [Item],
) -> Bool {
  group <= groups.size
    and (every g in 0..group {
      every item in groups[g] { group_of.get(item) == g }
    })
    and (every item in members { group_of.get(item) == group })
    and every item, g in group_of {
      (g < group and groups[g].has(item)) or (g == group and members.has(item))
    }
}

spec fn has_no_member_twice<Item: Key>(reason: Reason<Item>, group_count: Int) -> Bool {
  group_count <= reason.groups.size and every group in 0..group_count {
    every index in 0..reason.groups[group].size { not repeats_member(reason, group, index) }
  }
}
