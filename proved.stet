// A generic function is proved only for the types that it's given, so this file gives it some.
import ./pairings { Goal, Pair, Solution }

pub data Record { name: Text, number: Int }
pub type Variant = numbered(Int) | named(Text)

pub fn solve_ints(items: [Int], allowed: [Pair<Int>], goal: Goal) -> Solution<Int> {
  pairings.solve(items, allowed, goal)
}

pub fn solve_texts(items: [Text], allowed: [Pair<Text>], goal: Goal) -> Solution<Text> {
  pairings.solve(items, allowed, goal)
}

pub fn solve_records(items: [Record], allowed: [Pair<Record>], goal: Goal) -> Solution<Record> {
  pairings.solve(items, allowed, goal)
}

pub fn solve_tuples(
  items: [(Int, Int)],
  allowed: [Pair<(Int, Int)>],
  goal: Goal,
) -> Solution<(Int, Int)> {
  pairings.solve(items, allowed, goal)
}

pub fn solve_variants(items: [Variant], allowed: [Pair<Variant>], goal: Goal) -> Solution<Variant> {
  pairings.solve(items, allowed, goal)
}
