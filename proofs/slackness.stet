// When a pairing uses up all of a certificate's bound, known as complementary slackness. That
// depends only on which values are positive, and not on how large they are.
part of duality

pub spec fn value_of(values: [Int], sets: [OddSet], link: Link) -> Int {
  value_at_ends(values, link) + value_around(sets, link.low, link.high + 1)
}

// How much of the bound the links leave unused.
pub spec fn unused_by(links: [Link], values: [Int], sets: [OddSet]) -> Int {
  bound_of(values, sets) - links.sum(link => value_of(values, sets, link))
}

pub spec fn are_signs_of(signs: [Int], values: [Int]) -> Bool {
  signs.size == values.size
    and every at, value in values { value >= 0 and signs[at] == min(value, 1) }
}

pub spec fn are_units_of(units: [OddSet], sets: [OddSet]) -> Bool {
  units.size == sets.size and every i, set in sets {
    set.value > 0
      and units[i].start == set.start
      and units[i].end == set.end
      and units[i].value == 1
  }
}

pub proof fn only_signs_matter(
  links: [Link],
  values: [Int],
  sets: [OddSet],
  signs: [Int],
  units: [OddSet],
) {
  require are_apart(links, values.size), are_valid(sets, values.size)
  require are_signs_of(signs, values), are_units_of(units, sets)
  claim unused_by(links, values, sets) >= 0 and unused_by(links, signs, units) >= 0
  claim (unused_by(links, values, sets) == 0) == (unused_by(links, signs, units) == 0)

  items_fill_alike(links, values, signs)
  sets_fill_alike(links, sets, units, values.size)
  prove unused_by(links, values, sets) == unused_items(links, values) + unused_sets(links, sets)
  prove unused_by(links, signs, units) == unused_items(links, signs) + unused_sets(links, units)
}

spec fn unused_items(links: [Link], values: [Int]) -> Int {
  values.sum() - links.sum(link => value_at_ends(values, link))
}

spec fn unused_sets(links: [Link], sets: [OddSet]) -> Int {
  bound_of_sets(sets) - links.sum(link => value_around(sets, link.low, link.high + 1))
}

// Neither is negative, and they're either both 0 or both positive.
spec fn have_same_sign(a: Int, b: Int) -> Bool { a >= 0 and b >= 0 and (a == 0) == (b == 0) }

proof fn items_fill_alike(links: [Link], values: [Int], signs: [Int]) {
  require are_apart(links, values.size), are_signs_of(signs, values)
  decreases links.size
  claim have_same_sign(unused_items(links, values), unused_items(links, signs))

  if links.last() is some(last) {
    rest = links[..links.size - 1]
    other_values = values.with_item_at(last.low, 0).with_item_at(last.high, 0)
    other_signs = signs.with_item_at(last.low, 0).with_item_at(last.high, 0)
    items_fill_alike(rest, other_values, other_signs)
    prove unused_items(links, values) == unused_items(rest, other_values)
  }
}

proof fn sets_fill_alike(links: [Link], sets: [OddSet], units: [OddSet], count: Int) {
  require are_apart(links, count), are_valid(sets, count), are_units_of(units, sets)
  decreases sets.size
  claim have_same_sign(unused_sets(links, sets), unused_sets(links, units))

  if sets.last() is some(last) {
    (other_sets, other_units) = (sets[..sets.size - 1], units[..units.size - 1])
    sets_fill_alike(links, other_sets, other_units, count)
    half_fit_inside(links, count, last.start, last.end)
    one_more_set(units, links)
    room = (last.end - last.start) / 2
      - links.count(link => last.start <= link.low and link.high < last.end)

    // The last set adds its value to one total and 1 to the other, for each link that it lacks.
    prove unused_sets(links, sets) == unused_sets(links, other_sets) + last.value * room
    prove unused_sets(links, units) == unused_sets(links, other_units) + room
    prove have_same_sign(last.value * room, room)
  }
}
