// Why an item's cost is no larger than the largest in the list.
part of input

proof fn cost_is_bounded<Item: Key>(costs: [Cost<Item>], item: Item, largest: Int) {
  require has_no_repeated_cost(costs),
    largest >= 0,
    every cost in costs { -largest <= cost.amount <= largest }
  decreases costs.size
  claim -largest <= cost_of(costs, item) <= largest

  if costs.last() is some(last) {
    rest = costs[..costs.size - 1]
    cost_is_bounded(rest, item, largest)
  }
}
