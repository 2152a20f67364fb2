// The owner's examples of corner cases, and of the words of each failure. It sees only what a user
// would.
import pairings { Certificate, Goal, ItemValue, Reason, Terms }
import ./examples { four, pairs_of, summary, terms_of }

test "a trip is shared if that's cheaper than going alone" {
  trips = pairs_of("Ada-Ben:-12 Ben-Cyd:-11 Cyd-Dov:-19 Ada-Dov:-15")
  alone = terms_of(costs: "Ada:10 Ben:8 Cyd:9 Dov:6")
  expect summary(pairings.solve_with(four, trips, each(Goal.all), alone))
    == "[Ada-Dov Ben-Cyd], weight -26, without [], cost 0"
}

test "an earlier pair whose cost cancels its weight is kept only if something else calls for it" {
  allowed = pairs_of("Ada-Ben:2 Cyd-Dov:2")
  terms = terms_of(costs: "Ada:-2")
  expect summary(pairings.solve_keeping_with(four, allowed, :most_weight, terms, allowed))
    == "[Cyd-Dov], weight 2, without [Ada Ben], cost -2"

  (goal, required) = each((Goal.most_pairs, ""), (Goal.most_weight, "Ben"))
  demanding = terms_of(required, "Ada:-2")
  expect summary(pairings.solve_keeping_with(four, allowed, goal, demanding, allowed))
    == "[Ada-Ben Cyd-Dov], weight 4, without [], cost 0"
}

test "with no allowed pairs, an earlier pair is ignored and every cost is paid" {
  expect pairings.solve_keeping<Text>([], [], each(Goal.all), pairs_of("Ada-Ben")).pairs == []
  expect summary(pairings.solve_with(four[..2], [], :most_pairs, terms_of(costs: "Ada:3 Ben:-5")))
    == "[], weight 0, without [Ada Ben], cost -2"
}

fn refusal(items: [Text], terms: Terms<Text>) -> Text {
  _ = pairings.solve_with(items, pairs_of("Ada-Ben"), :most_weight, terms) catch e { return "{e}" }
  "accepted"
}

test "a refusal says which entry is at fault, and why" {
  two = four[..2]
  expect refusal(two + ["Ada"], Terms {}) == "item 2 repeats an earlier one"
  expect refusal(two, terms_of("Zed")) == "required item 0 isn't among the items"
  expect refusal(two, terms_of(costs: "Zed:1"))
    == "cost 0 is for an item that isn't among the items"
  expect refusal(two, terms_of(costs: "Ada:1 Ada:2"))
    == "cost 1 is for an item that already has one"
  expect refusal(two, terms_of(costs: "Ada:{1 << 56}"))
    == "cost 0 risks overflow, since it isn't between -24019198012642645 and 24019198012642645"
}

fn verdict_on_reason(
  required: Str,
  take groups: List<List<Text>>,
  take shared: List<Text>,
) -> Text {
  reason = Reason<Text> { groups, shared_partners: shared }
  allowed = pairs_of("Eve-Ada Eve-Ben")
  pairings.verify_reason(allowed, terms_of(required).required, reason) catch e { return "{e}" }
  "accepted"
}

test "a rejected reason says which condition it breaks" {
  expect verdict_on_reason("Ada Ben", [["Ada", "Ben"]], ["Eve"])
    == "group 0 has an even number of members"
  expect verdict_on_reason("Ada Ben", [["Ada"]], ["Eve"])
    == "there are no more groups than shared partners"
  expect verdict_on_reason("Ada Ben", [["Ada"], ["Ben"]], [])
    == "allowed pair 0 joins a group to an outsider that isn't a shared partner"
  expect verdict_on_reason("Ada", [["Ada"], ["Ben"]], ["Eve"])
    == "member 0 of group 1 isn't required"
}

// Reads values such as "Ada:2 Ben:0", for a certificate with no sets and no bonus.
fn certificate_of(values: Str) -> Certificate<Text> {
  items =
    terms_of(costs: values).costs.map(it => ItemValue<Text> { item: it.item, value: it.amount })
  Certificate { items, odd_sets: [], pair_bonus: 0 }
}

test "the checker takes a weight that's too large to solve" {
  huge = (1 << 62) - 1
  only = pairs_of("Ada-Ben", huge)
  expect pairings.solve(four[..2], only) fails :weight_out_of_range(0, _)

  (enough, short) =
    (certificate_of("Ada:{huge} Ben:{huge}"), certificate_of("Ada:{huge} Ben:{huge - 1}"))
  expect pairings.verify(only, :most_weight, only, enough) succeeds
  expect pairings.verify(only, :most_weight, only, short) fails :pair_not_covered(0)
}

test "a certificate that lists a misspelled item hides its cost" {
  (allowed, terms) = (pairs_of("Ada-Ben:2 Ben-Cyd:1"), terms_of(costs: "Cid:5"))
  honest = certificate_of("Ada:2 Ben:2 Cyd:0")
  padded = certificate_of("Ada:2 Ben:2 Cyd:0 Cid:0")
  expect pairings.verify_with(
    allowed,
    :most_weight,
    terms,
    allowed[..1],
    honest,
  ) fails :cost_for_unlisted_item(0)
  expect pairings.verify_with(allowed, :most_weight, terms, allowed[..1], padded) succeeds
}
