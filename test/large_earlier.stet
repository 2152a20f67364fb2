// Redraws inputs of a realistic size, with many ties and with weights near their limit. Each answer
// goes through the checker inside `solve_keeping`.
import ../bench/redraws { History, Redraw, redraw_after }
import ../bench/timing { Counts, try_every_shape, usual_spreads }

fn main() {
  for history in History.all {
    try_every_shape(Counts { dense: 301, sparse: 20_001 }, usual_spreads, (sample, goal) => {
      redraw = redraw_after(sample, history, goal)
      pairs = redraw.solve(goal)
      if (Redraw { ..redraw, earlier: pairs }).solve(goal) != pairs {
        panic("the answer changed when it was given back")
      }

      "{history}, {redraw.count_new(pairs)} new pairs"
    })
  }
}
