// Times one large input. Its arguments are a shape, a number of items, a spread of weights and
// perhaps a demand or a history.
import pairings { Goal, Pair }
import ./demands { Demand }
import ./redraws { History }
import ./shapes { Shape }

fn main() -> u8 {
  args = Env.args()
  [name, count_text, spread_text, ..] = args else return usage()
  shape = Shape.from_name(name.utf8_lossy()) else return usage()
  count = count_text.to_int() else return usage()
  spread = spread_text.to_int() else return usage()
  if count < 2 or spread < 1 { return usage() }

  items = List.filled_by(count, item => item)
  allowed = shapes.allowed_pairs(shape, count, spread)
  for goal in Goal.all {
    if args.get(3) is some(word) and History.from_name(word.utf8_lossy()) is some(history) {
      time_redraw(history, count, allowed, goal)
      continue
    }

    start = Clock.monotonic()
    if args.get(3) is some(word) {
      demand = Demand.from_name(word.utf8_lossy()) else return usage()
      outcome = demands.solve_under(demand, count, allowed, goal, spread)
      Console.print("{goal}: {outcome} in {Clock.monotonic() - start}")
      continue
    }

    solution = pairings.solve(items, allowed, goal)
    solved = Clock.monotonic()
    pairings.verify(allowed, goal, solution.pairs, solution.certificate)
    Console.print(
      "{goal}: {solution.pairs.size} pairs of {allowed.size}, {solution.certificate.odd_sets.size} odd sets, solved in {solved - start}, verified in {Clock.monotonic() - solved}"
    )
  }

  0
}

fn time_redraw(history: History, count: Size, allowed: [Pair<Int>], goal: Goal) {
  redraw = redraws.redraw_after(history, count, allowed, goal)
  start = Clock.monotonic()
  afresh = pairings.solve(redraw.items, redraw.allowed, goal).pairs
  solved = Clock.monotonic()
  pairs = redraw.solve(goal)
  elapsed = Clock.monotonic() - solved
  Console.print(
    "{goal}: {redraw.count_new(pairs)} new pairs in {elapsed}, or {redraw.count_new(afresh)} in {solved - start} by solve"
  )
}

fn usage() -> u8 {
  Log.line(
    "usage: bench SHAPE ITEMS SPREAD [DEMAND | HISTORY], where SHAPE is one of {Shape.all}, DEMAND of {Demand.all} and HISTORY of {History.all}"
  )
  2
}
