// A reason why the required items can't all be paired, and its check. Like the checker, it imports
// nothing from the solver, and trusts nothing about what it's given.
part proofs/reasons

import ./pairs { Pair, is_paired, is_pairing, pairs_all, uses_no_item_twice }

// A group has an odd number of members, so one of them needs a partner from outside. Only a shared
// partner will do, and there are fewer of those than groups.
pub data Reason<Item> { groups: List<List<Item>>, shared_partners: List<Item> }

// Why a reason was rejected. A member is named by its group's index, and then its own in the group.
pub type ReasonRejection =
  | even_group(Size)  // groups
  | member_not_required(Size, Size)
  | repeated_member(Size, Size)
  | repeated_partner(Size)   // shared_partners
  | pair_leaves_group(Size)  // allowed
  | too_few_groups

ReasonRejection is Shown {
  fn text(self) -> Text {
    match self {
      :even_group(group) => "group {group} has an even number of members"
      :member_not_required(group, index) => "member {index} of group {group} isn't required"
      :repeated_member(group, index) => "member {index} of group {group} is already in the reason"
      :repeated_partner(index) => "shared partner {index} is already in the reason"
      :pair_leaves_group(index) =>
        "allowed pair {index} joins a group to an outsider that isn't a shared partner"
      :too_few_groups => "there are no more groups than shared partners"
    }
  }
}

// The four conditions in README.md.
pub spec fn is_reason<Item: Key>(
  allowed: [Pair<Item>],
  required: [Item],
  reason: Reason<Item>,
) -> Bool {
  are_odd_and_required(reason.groups, required)
    and (every pair in allowed { not leaves_group(reason, pair) })
    and has_no_item_twice(reason)
    and reason.groups.size > reason.shared_partners.size
}

pub spec fn is_impossible<Item: Key>(allowed: [Pair<Item>], required: [Item]) -> Bool {
  every pairs: List<Pair<Item>> {
    not (is_pairing(allowed, pairs) and pairs_all(pairs, required))
  }
}

pub spec fn are_odd_and_required<Item: Key>(groups: [List<Item>], required: [Item]) -> Bool {
  every members in groups {
    members.size % 2 == 1 and every item in members { required.has(item) }
  }
}

pub spec fn leaves_group<Item: Key>(reason: Reason<Item>, pair: Pair<Item>) -> Bool {
  any members in reason.groups {
    (members.has(pair.first)
        and not members.has(pair.second)
        and not reason.shared_partners.has(pair.second))
      or (members.has(pair.second)
        and not members.has(pair.first)
        and not reason.shared_partners.has(pair.first))
  }
}

pub spec fn has_no_item_twice<Item: Key>(reason: Reason<Item>) -> Bool {
  (every group, members in reason.groups {
    every index in 0..members.size { not repeats_member(reason, group, index) }
  }) and every index in 0..reason.shared_partners.size { not repeats_partner(reason, index) }
}

// The groups count as coming before the shared partners.
spec fn repeats_member<Item: Key>(reason: Reason<Item>, group: Int, index: Int) -> Bool {
  members = reason.groups.get(group) else return false
  item = members.get(index) else return false
  members[..index].has(item) or any earlier in 0..group { reason.groups[earlier].has(item) }
}

spec fn repeats_partner<Item: Key>(reason: Reason<Item>, index: Int) -> Bool {
  item = reason.shared_partners.get(index) else return false
  reason.shared_partners[..index].has(item) or any members in reason.groups { members.has(item) }
}

// Whether what a rejection says is true.
pub spec fn is_real_fault<Item: Key>(
  allowed: [Pair<Item>],
  required: [Item],
  reason: Reason<Item>,
  rejection: ReasonRejection,
) -> Bool {
  match rejection {
    :even_group(group) => is_even(reason.groups, group)
    :member_not_required(group, index) => is_not_required(reason.groups, required, group, index)
    :repeated_member(group, index) => repeats_member(reason, group, index)
    :repeated_partner(index) => repeats_partner(reason, index)
    :pair_leaves_group(index) => index < allowed.size and leaves_group(reason, allowed[index])
    :too_few_groups => reason.groups.size <= reason.shared_partners.size
  }
}

spec fn is_even<Item: Key>(groups: [List<Item>], group: Size) -> Bool {
  group < groups.size and groups[group].size % 2 == 0
}

spec fn is_not_required<Item: Key>(
  groups: [List<Item>],
  required: [Item],
  group: Size,
  index: Size,
) -> Bool {
  group < groups.size and index < groups[group].size and not required.has(groups[group][index])
}

// Succeeds only if no pairing pairs every required item.
pub fn verify<Item: Key + Copy>(allowed: [Pair<Item>], required: [Item], reason: Reason<Item>)
    fails ReasonRejection {
  claim if succeeds { is_impossible(allowed, required) }
  claim succeeds == is_reason(allowed, required, reason)
  claim if fails rejection { is_real_fault(allowed, required, reason, rejection) }
  claim never panics
  claim terminates

  check_groups(reason.groups, required)
  group_of = index_by_member(reason)
  partners = partners_of(reason, group_of)
  for index, pair in allowed {
    invariant every i in 0..index { not leaves_group(reason, allowed[i]) }

    (a, b) = (group_of.get(pair.first), group_of.get(pair.second))
    if a != b and not partners.has(pair.first) and not partners.has(pair.second) {
      fail :pair_leaves_group(index)
    }
  }

  if reason.groups.size <= reason.shared_partners.size { fail :too_few_groups }
  prove every pairs: List<Pair<Item>> {
    if is_pairing(allowed, pairs) { not pairs_all(pairs, required) }
  } by {
    reason_rules_out(allowed, required, reason, pairs)
  }
}

fn check_groups<Item: Key + Copy>(groups: [List<Item>], required: [Item]) fails ReasonRejection {
  claim succeeds == are_odd_and_required(groups, required)
  claim if fails rejection {
    match rejection {
      :even_group(group) => is_even(groups, group)
      :member_not_required(group, index) => is_not_required(groups, required, group, index)
      else => false
    }
  }

  is_required = Set.of(required)
  for group, members in groups {
    if members.size % 2 == 0 { fail :even_group(group) }
    if members.find_where(item => not is_required.has(item)) is some(index) {
      fail :member_not_required(group, index)
    }
  }
}

// Returns the index of the one group that each member is in.
fn index_by_member<Item: Key + Copy>(reason: Reason<Item>) -> Map<Item, Size>
    fails ReasonRejection {
  claim succeeds == has_no_member_twice(reason, reason.groups.size)
  claim if succeeds {
    is_index_up_to(result, reason.groups, reason.groups.size, [])
  }

  claim if fails rejection {
    rejection is :repeated_member(group, index) and repeats_member(reason, group, index)
  }

  var group_of = Map<Item, Size>()
  for group, members in reason.groups {
    for index, item in members {
      invariant every i in 0..index { not repeats_member(reason, group, i) }
      invariant is_index_up_to(group_of, reason.groups, group, members[..index])

      if group_of.put(item, group) is not none { fail :repeated_member(group, index) }
    }
  }

  group_of
}

fn partners_of<Item: Key + Copy>(reason: Reason<Item>, group_of: Map<Item, Size>) -> Set<Item>
    fails ReasonRejection {
  proved require is_index_up_to(group_of, reason.groups, reason.groups.size, [])
  claim succeeds
    == every index in 0..reason.shared_partners.size { not repeats_partner(reason, index) }
  claim if succeeds {
    every item: Item { result.has(item) == reason.shared_partners.has(item) }
  }

  claim if succeeds {
    every item in reason.shared_partners { not group_of.has(item) }
  }

  claim if fails rejection {
    rejection is :repeated_partner(index) and repeats_partner(reason, index)
  }

  var partners = Set<Item>()
  for index, item in reason.shared_partners {
    invariant every i in 0..index { not repeats_partner(reason, i) }
    invariant every other: Item {
      partners.has(other) == reason.shared_partners[..index].has(other)
    }

    if group_of.has(item) or partners.has(item) { fail :repeated_partner(index) }
    partners.add(item)
  }

  partners
}
