// The arithmetic behind a certificate, known as weak duality. Items are just positions here, and
// nothing in this file is compiled.
part slackness

import ../certificate { OddSet }

// A pair, by the positions of its items.
pub spec data Link { low: Int, high: Int, score: Int }

// Whether the links join positions below `count`, and use none twice.
pub spec fn are_apart(links: [Link], count: Int) -> Bool {
  every i, link in links {
    0 <= link.low < link.high < count and every j in 0..i {
      links[j].low != link.low
        and links[j].low != link.high
        and links[j].high != link.low
        and links[j].high != link.high
    }
  }
}

pub spec fn are_valid(sets: [OddSet], count: Int) -> Bool {
  every set in sets { set.start <= set.end <= count and set.value >= 0 }
}

pub spec fn use_every_negative(links: [Link], values: [Int]) -> Bool {
  every at, value in values {
    value >= 0 or any link in links { link.low == at or link.high == at }
  }
}

pub spec fn is_covered(values: [Int], sets: [OddSet], link: Link) -> Bool {
  2 * link.score <= value_at_ends(values, link) + value_around(sets, link.low, link.high + 1)
}

pub spec fn bound_of(values: [Int], sets: [OddSet]) -> Int { values.sum() + bound_of_sets(sets) }

pub spec fn bound_of_sets(sets: [OddSet]) -> Int {
  sets.sum(set => set.value * ((set.end - set.start) / 2))
}

pub spec fn value_at_ends(values: [Int], link: Link) -> Int {
  (values.get(link.low) else 0) + (values.get(link.high) else 0)
}

// The total value of the sets that hold all the positions from `start` up to `end`.
pub spec fn value_around(sets: [OddSet], start: Int, end: Int) -> Int {
  sets.sum(set => if set.start <= start and end <= set.end { set.value } else { 0 })
}

// No pairing of covered links scores more than the bound.
pub proof fn score_is_bounded(values: [Int], sets: [OddSet], links: [Link]) {
  require are_valid(sets, values.size),
    are_apart(links, values.size),
    use_every_negative(links, values)
  require every link in links { is_covered(values, sets, link) }
  claim 2 * links.sum(link => link.score) <= bound_of(values, sets)

  items_count_once(values, links)
  sets_count_by_halves(sets, links, values.size)
}

// Each item's value is counted by at most one link, and a negative one by exactly one.
proof fn items_count_once(values: [Int], links: [Link]) {
  require are_apart(links, values.size), use_every_negative(links, values)
  decreases links.size
  claim links.sum(link => value_at_ends(values, link)) <= values.sum()

  if links.last() is some(last) {
    rest = links[..links.size - 1]
    unused = values.with_item_at(last.low, 0).with_item_at(last.high, 0)
    items_count_once(unused, rest)
  }
}

// At most half as many links as there are positions in a range can lie inside it.
pub proof fn half_fit_inside(links: [Link], count: Int, start: Int, end: Int) {
  require are_apart(links, count), 0 <= start <= end <= count
  claim 2 * links.count(link => start <= link.low and link.high < end) <= end - start

  marks = range_list(0, count).map(at => if start <= at < end { 1 } else { 0 })
  prove marks[..start].sum() == 0
    and marks[start..end].sum() == end - start
    and marks[end..].sum() == 0
  items_count_once(marks, links)
}

// Each set's value is counted by at most half as many links as it has members.
proof fn sets_count_by_halves(sets: [OddSet], links: [Link], count: Int) {
  require are_apart(links, count)
  require every set in sets { set.start <= set.end <= count and set.value >= 0 }
  decreases sets.size
  claim links.sum(link => value_around(sets, link.low, link.high + 1)) <= bound_of_sets(sets)

  if sets.last() is some(last) {
    rest = sets[..sets.size - 1]
    sets_count_by_halves(rest, links, count)
    half_fit_inside(links, count, last.start, last.end)
    one_more_set(sets, links)
  }
}

proof fn one_more_set(sets: [OddSet], links: [Link]) {
  require sets.size > 0
  decreases links.size

  spec last = sets[sets.size - 1]
  claim links.sum(link => value_around(sets, link.low, link.high + 1))
    == links.sum(link => value_around(sets[..sets.size - 1], link.low, link.high + 1))
      + last.value * links.count(link => last.start <= link.low and link.high < last.end)

  if links.size > 0 { one_more_set(sets, links[..links.size - 1]) }
}
