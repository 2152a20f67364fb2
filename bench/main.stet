// Times one large input. Its arguments are a shape, a number of items, a spread of weights and
// perhaps a demand or a history.
import pairings { Goal }
import ./redraws { History, redraw_after }
import ./shapes { Sample, Shape }
import ./terms { Demand, demanding }
import ./timing { timed }

type Job = plain | under(Demand) | after(History)

fn main() -> u8 {
  args = Env.args()
  [name, count_text, spread_text, ..] = args else return usage()
  shape = Shape.from_name(name.utf8_lossy()) else return usage()
  count = count_text.to_int() else return usage()
  spread = spread_text.to_int() else return usage()
  job = if args.get(3) is some(word) {
    job_named(word.utf8_lossy()) else return usage()
  } else {
    Job.plain
  }

  if count < 2 or spread < 1 { return usage() }

  sample = Sample(shape, count, spread)
  for goal in Goal.all {
    report = match job {
      :plain => time_plain(sample, goal)
      :under(demand) => time_demand(sample, demand, goal)
      :after(history) => time_redraw(sample, history, goal)
    }

    Console.print("{goal}: {report}")
  }

  0
}

fn job_named(name: Str) -> Job? {
  if Demand.from_name(name) is some(demand) { return :under(demand) }
  :after(try History.from_name(name))
}

fn time_plain(sample: Sample, goal: Goal) -> Text {
  (items, allowed) = (sample.items(), sample.allowed[..])
  (solution, solving) = timed(() => pairings.solve(items, allowed, goal))
  (_, verifying) = timed(() => pairings.verify(allowed, goal, solution.pairs, solution.certificate))
  "{solution.pairs.size} pairs of {allowed.size}, {solution.certificate.odd_sets.size} odd sets, "
    + "solved in {solving}, verified in {verifying}"
}

fn time_demand(sample: Sample, demand: Demand, goal: Goal) -> Text {
  case = demanding(sample, demand)
  (outcome, elapsed) = timed(() => case.solve(goal))
  "{outcome} in {elapsed}"
}

fn time_redraw(sample: Sample, history: History, goal: Goal) -> Text {
  redraw = redraw_after(sample, history, goal)
  (afresh, solving) = timed(() => pairings.solve(redraw.items, redraw.allowed, goal).pairs)
  (pairs, keeping) = timed(() => redraw.solve(goal))
  "{redraw.count_new(pairs)} new pairs in {keeping}, or {redraw.count_new(afresh)} in {solving} by solve"
}

fn usage() -> u8 {
  Log.line(
    "usage: bench SHAPE ITEMS SPREAD [DEMAND | HISTORY], where SHAPE is one of {Shape.all}, DEMAND of {Demand.all} and HISTORY of {History.all}"
  )
  2
}
