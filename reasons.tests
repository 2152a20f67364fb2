fn pair(take first: Text, take second: Text) -> Pair<Text> { Pair { first, second, weight: 1 } }

fn star() -> List<Pair<Text>> { [pair("Hal", "Ada"), pair("Hal", "Ben"), pair("Cyd", "Hal")] }

fn reason(take groups: List<List<Text>>, take shared_partners: List<Text>) -> Reason<Text> {
  Reason { groups, shared_partners }
}

const both: List<Text> = ["Ada", "Ben"]
const three: List<Text> = ["Ada", "Ben", "Cyd"]

test "two items that share their only partner can't both be paired" {
  verify(star(), both, reason([["Ada"], ["Ben"]], ["Hal"]))
}

test "a group may have pairs inside it, and needs no shared partners" {
  triangle = [pair("Ada", "Ben"), pair("Ben", "Cyd"), pair("Cyd", "Ada"), pair("Dov", "Eve")]
  verify(triangle, three, reason([three], []))
}

test "a group is an odd number of required items" {
  expect verify(star(), three, reason([["Cyd"], each(both, [])], ["Hal"])) fails :even_group(1)
  expect verify(star(), ["Ada"], reason([["Ada"], ["Ben"]], ["Hal"])) fails :member_not_required(
    1,
    0,
  )
}

test "a member can't have a pair with another group or an outsider" {
  way_out = each(pair("Ada", "Ben"), pair("Ada", "Cyd"), pair("Cyd", "Ben"))
  expect verify(
    star() + [way_out],
    both,
    reason([["Ada"], ["Ben"]], ["Hal"]),
  ) fails :pair_leaves_group(3)
}

test "no item appears twice" {
  expect verify(star(), both, reason([["Ada"], ["Ada"]], ["Hal"])) fails :repeated_member(1, 0)
  expect verify(
    [pair("Ada", "Ben")],
    both,
    reason([["Ada", "Ben", "Ada"]], []),
  ) fails :repeated_member(0, 2)
  again = each<Text>("Hal", "Ada")
  expect verify(
    star(),
    three,
    reason([["Ada"], ["Ben"], ["Cyd"]], ["Hal", again]),
  ) fails :repeated_partner(1)
}

test "there have to be more groups than shared partners" {
  expect verify(star(), both, reason([["Ada"]], ["Hal"])) fails :too_few_groups
  expect verify(star(), both, reason([], [])) fails :too_few_groups
}
