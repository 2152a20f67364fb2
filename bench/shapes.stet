// Large inputs, on the items from 0 up.
import pairings { Pair }
import random

pub type Shape =
  | mesh      // Triangles that share a side.
  | lattice   // Points that have six neighbors each.
  | sparse    // Three random partners for each item.
  | strip     // A chain of triangles, in which blossoms nest very deeply.
  | complete  // Every pair.
  | ranked    // Every pair, preferring close ranks as a Swiss tournament does.
  | product   // Every pair, with weights that make each new pair upset the earlier ones.
  | onion     // Every pair, with weights that make deep blossoms form and peel again and again.

pub fn Shape.is_dense(self) -> Bool { self is :complete | :ranked | :product | :onion }

// Each weight has a random part, from 1 to `spread`.
pub fn allowed_pairs(shape: Shape, count: Size, spread: Int) -> List<Pair<Int>> {
  var rng = random.new(1)
  neighbors = match shape {
    :mesh => mesh(count, edit rng)
    :lattice => lattice(count)
    :sparse => sparse(count, edit rng)
    :strip => band(count, 2)
    :complete | :ranked | :product | :onion => band(count, count)
  }

  heavy = if shape == :onion { onion(count) } else { Map() }

  neighbors.map(((first, second)) => {
    fixed = match shape {
      :ranked => -(first - second).pow(2)
      :product => first * (count - second)
      :onion => heavy.get((first, second)) else 0
      else => 0
    }

    Pair { first, second, weight: fixed + 1 + rng.below(spread) }
  })
}

// Joins each item to the `width` items before it.
fn band(count: Size, width: Size) -> List<(Int, Int)> {
  var found = List<(Int, Int)>()
  for item in 0..count {
    for other in max(item - width, 0)..item { found.push((other, item)) }
  }

  found
}

fn sparse(count: Size, edit rng: random.Rng) -> List<(Int, Int)> {
  drawn = List.filled_by(3 * count, at => (at / 3, rng.below(count)))
  drawn.filter(((item, other)) => item != other)
}

fn lattice(count: Size) -> List<(Int, Int)> {
  width = count.isqrt()
  var found = List<(Int, Int)>()
  for item in 0..count {
    if item % width > 0 { found.push((item - 1, item)) }
    if item >= width { found.push((item - width, item)) }
    if item >= width and item % width > 0 { found.push((item - width - 1, item)) }
  }

  found
}

// The neighboring triangles in a grid of squares, each cut along a random diagonal. Square s has
// the triangles 2s, with its top side, and 2s + 1, with its bottom side.
fn mesh(count: Size, edit rng: random.Rng) -> List<(Int, Int)> {
  squares = count / 2
  width = squares.isqrt()
  left_half = List.filled_by(squares, _ => rng.below(2))
  var found = List<(Int, Int)>()
  for square in 0..squares {
    found.push((2 * square, 2 * square + 1))
    if square >= width { found.push((2 * (square - width) + 1, 2 * square)) }
    if square % width > 0 {
      found.push((2 * square - 1 - left_half[square - 1], 2 * square + left_half[square]))
    }
  }

  found
}

// The worst case that the solver's cubic argument has to cover, when `spread` is 1. Half of the
// items are a chain of triangles, joined at the even items. The rest come in fours, and the weights
// are timed so that each four in turn shrinks the chain into nested blossoms from one end, and then
// expands them one at a time from the other. Each expansion leaves all the inner items idle, so a
// solver that reread their edges then would take quartic time. That also depends on the order in
// which tied alarms ring, so if the solver's order changes, check that this still catches it.
fn onion(count: Size) -> Map<(Int, Int), Int> {
  (last, top) = (count / 4 * 2, 8 * count)
  var weights = Map<(Int, Int), Int>()
  for item in 0..last {
    weights[(item, item + 1)] = top
    if item % 2 == 0 { weights[(item, item + 2)] = top - 1 }
  }

  weights[(0, last + 1)] = top
  for round in 1..=(count - last - 2) / 4 {
    builder = last + 4 * round - 2
    (peeler, stopper, exit) = (builder + 1, builder + 2, builder + 3)
    weights[(builder - 1, builder)] = top - 8 * round + if round == 1 { 5 } else { 4 }
    weights[(round % 2 * last, exit)] = top - 4 * round - 1
    for joint in 0..=last by 2 { weights[(joint, peeler)] = top - 4 * round - 2 }
    weights[(peeler, stopper)] = top - 8 * round - 4
  }

  weights
}
