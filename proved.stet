// A generic function is proved only for the types that it's given, so this file gives it some.
import ./pairings { Goal, NetSolution, Pair, Solution, Terms }

pub data Record { name: Text, number: Int }
pub type Variant = numbered(Int) | named(Text)

pub fn solve_ints(items: [Int], allowed: [Pair<Int>], goal: Goal) -> Solution<Int> {
  pairings.solve(items, allowed, goal)
}

pub fn solve_texts(items: [Text], allowed: [Pair<Text>], goal: Goal) -> Solution<Text> {
  pairings.solve(items, allowed, goal)
}

pub fn solve_records(items: [Record], allowed: [Pair<Record>], goal: Goal) -> Solution<Record> {
  pairings.solve(items, allowed, goal)
}

pub fn solve_tuples(
  items: [(Int, Int)],
  allowed: [Pair<(Int, Int)>],
  goal: Goal,
) -> Solution<(Int, Int)> {
  pairings.solve(items, allowed, goal)
}

pub fn solve_variants(items: [Variant], allowed: [Pair<Variant>], goal: Goal) -> Solution<Variant> {
  pairings.solve(items, allowed, goal)
}

pub fn solve_ints_with(
  items: [Int],
  allowed: [Pair<Int>],
  goal: Goal,
  terms: Terms<Int>,
) -> NetSolution<Int> {
  pairings.solve_with(items, allowed, goal, terms)
}

pub fn solve_texts_with(
  items: [Text],
  allowed: [Pair<Text>],
  goal: Goal,
  terms: Terms<Text>,
) -> NetSolution<Text> {
  pairings.solve_with(items, allowed, goal, terms)
}

pub fn solve_records_with(
  items: [Record],
  allowed: [Pair<Record>],
  goal: Goal,
  terms: Terms<Record>,
) -> NetSolution<Record> {
  pairings.solve_with(items, allowed, goal, terms)
}

pub fn solve_tuples_with(
  items: [(Int, Int)],
  allowed: [Pair<(Int, Int)>],
  goal: Goal,
  terms: Terms<(Int, Int)>,
) -> NetSolution<(Int, Int)> {
  pairings.solve_with(items, allowed, goal, terms)
}

pub fn solve_variants_with(
  items: [Variant],
  allowed: [Pair<Variant>],
  goal: Goal,
  terms: Terms<Variant>,
) -> NetSolution<Variant> {
  pairings.solve_with(items, allowed, goal, terms)
}

pub fn keep_ints(
  items: [Int],
  allowed: [Pair<Int>],
  goal: Goal,
  earlier: [Pair<Int>],
) -> Solution<Int> {
  pairings.solve_keeping(items, allowed, goal, earlier)
}

pub fn keep_ints_with(
  items: [Int],
  allowed: [Pair<Int>],
  goal: Goal,
  terms: Terms<Int>,
  earlier: [Pair<Int>],
) -> NetSolution<Int> {
  pairings.solve_keeping_with(items, allowed, goal, terms, earlier)
}

pub fn keep_texts(
  items: [Text],
  allowed: [Pair<Text>],
  goal: Goal,
  earlier: [Pair<Text>],
) -> Solution<Text> {
  pairings.solve_keeping(items, allowed, goal, earlier)
}

pub fn keep_texts_with(
  items: [Text],
  allowed: [Pair<Text>],
  goal: Goal,
  terms: Terms<Text>,
  earlier: [Pair<Text>],
) -> NetSolution<Text> {
  pairings.solve_keeping_with(items, allowed, goal, terms, earlier)
}

pub fn keep_records(
  items: [Record],
  allowed: [Pair<Record>],
  goal: Goal,
  earlier: [Pair<Record>],
) -> Solution<Record> {
  pairings.solve_keeping(items, allowed, goal, earlier)
}

pub fn keep_records_with(
  items: [Record],
  allowed: [Pair<Record>],
  goal: Goal,
  terms: Terms<Record>,
  earlier: [Pair<Record>],
) -> NetSolution<Record> {
  pairings.solve_keeping_with(items, allowed, goal, terms, earlier)
}

pub fn keep_tuples(
  items: [(Int, Int)],
  allowed: [Pair<(Int, Int)>],
  goal: Goal,
  earlier: [Pair<(Int, Int)>],
) -> Solution<(Int, Int)> {
  pairings.solve_keeping(items, allowed, goal, earlier)
}

pub fn keep_tuples_with(
  items: [(Int, Int)],
  allowed: [Pair<(Int, Int)>],
  goal: Goal,
  terms: Terms<(Int, Int)>,
  earlier: [Pair<(Int, Int)>],
) -> NetSolution<(Int, Int)> {
  pairings.solve_keeping_with(items, allowed, goal, terms, earlier)
}

pub fn keep_variants(
  items: [Variant],
  allowed: [Pair<Variant>],
  goal: Goal,
  earlier: [Pair<Variant>],
) -> Solution<Variant> {
  pairings.solve_keeping(items, allowed, goal, earlier)
}

pub fn keep_variants_with(
  items: [Variant],
  allowed: [Pair<Variant>],
  goal: Goal,
  terms: Terms<Variant>,
  earlier: [Pair<Variant>],
) -> NetSolution<Variant> {
  pairings.solve_keeping_with(items, allowed, goal, terms, earlier)
}
