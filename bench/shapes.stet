// Large inputs, on the items from 0 up.
import math { pi }
import pairings { Pair }
import random

pub type Shape =
  | mesh      // Triangles that share a side.
  | jittered  // The same for a slightly uneven grid, weighted by how square their quadrilateral is.
  | lattice   // Points that have six neighbors each.
  | sparse    // Three random partners for each item.
  | strip     // A chain of triangles, in which blossoms nest very deeply.
  | hubs      // Three items, which are the only partners of all the rest.
  | complete  // Every pair.
  | ranked    // Every pair, preferring close ranks as a Swiss tournament does.
  | product   // Every pair, with weights that make each new pair upset the earlier ones.
  | onion     // Every pair, with weights that make deep blossoms form and peel again and again.

pub fn Shape.is_dense(self) -> Bool { self is :complete | :ranked | :product | :onion }

// A shape at one size, with weights that vary by one spread.
pub data Sample { count: Size, spread: Int, allowed: List<Pair<Int>> }

pub fn Sample.new(shape: Shape, count: Size, spread: Int) -> Sample {
  Sample { count, spread, allowed: allowed_pairs(shape, count, spread) }
}

pub fn Sample.items(self) -> List<Int> { List.filled_by(@count, item => item) }

// Each weight has a part that varies from 1 to `spread`. It's random, except in a jittered mesh.
pub fn allowed_pairs(shape: Shape, count: Size, spread: Int) -> List<Pair<Int>> {
  var rng = random.new(1)
  neighbors = match shape {
    :jittered => return jittered(count, spread, edit rng)
    :mesh => cut_squares(List.filled_by(count / 2, _ => rng.below(2)))
    :lattice => lattice(count)
    :sparse => sparse(count, edit rng)
    :strip => band(count, 2)
    :hubs => List.filled_by(3 * max(count - 3, 0), at => (at % 3, 3 + at / 3))
    :complete | :ranked | :product | :onion => band(count, count)
  }

  heavy = if shape == :onion { onion(count) } else { Map() }

  neighbors.map(((first, second)) => {
    fixed = match shape {
      :ranked => -(first - second).pow(2)
      :product => first * (count - second)
      :onion => heavy.get((first, second)) else 0
      else => 0
    }

    Pair { first, second, weight: fixed + 1 + rng.below(spread) }
  })
}

// Joins each item to the `width` items before it.
fn band(count: Size, width: Size) -> List<(Int, Int)> {
  var found = List<(Int, Int)>()
  for item in 0..count {
    for other in max(item - width, 0)..item { found.push((other, item)) }
  }

  found
}

fn sparse(count: Size, edit rng: random.Rng) -> List<(Int, Int)> {
  drawn = List.filled_by(3 * count, at => (at / 3, rng.below(count)))
  drawn.filter(((item, other)) => item != other)
}

fn lattice(count: Size) -> List<(Int, Int)> {
  width = count.isqrt()
  var found = List<(Int, Int)>()
  for item in 0..count {
    if item % width > 0 { found.push((item - 1, item)) }
    if item >= width { found.push((item - width, item)) }
    if item >= width and item % width > 0 { found.push((item - width - 1, item)) }
  }

  found
}

// The neighboring triangles in a grid of squares, each cut along a diagonal. Square s has the
// triangles 2s, with its top side, and 2s + 1, with its bottom side. Its left side belongs to
// triangle 2s + left_half[s].
pub fn cut_squares(left_half: [Int]) -> List<(Int, Int)> {
  squares = left_half.size
  width = squares.isqrt()
  var found = List<(Int, Int)>()
  for square in 0..squares {
    found.push((2 * square, 2 * square + 1))
    if square >= width { found.push((2 * (square - width) + 1, 2 * square)) }
    if square % width > 0 {
      found.push((2 * square - 1 - left_half[square - 1], 2 * square + left_half[square]))
    }
  }

  found
}

// The worst case that the solver's cubic argument has to cover, when `spread` is 1. Half of the
// items are a chain of triangles, joined at the even items. The rest come in fours, and the weights
// are timed so that each four in turn shrinks the chain into nested blossoms from one end, and then
// expands them one at a time from the other. Each expansion leaves all the inner items idle, so a
// solver that reread their edges then would take quartic time. That also depends on the order in
// which tied alarms ring, so if the solver's order changes, check that this still catches it.
fn onion(count: Size) -> Map<(Int, Int), Int> {
  (last, top) = (count / 4 * 2, 8 * count)
  var weights = Map<(Int, Int), Int>()
  for item in 0..last {
    weights[(item, item + 1)] = top
    if item % 2 == 0 { weights[(item, item + 2)] = top - 1 }
  }

  weights[(0, last + 1)] = top
  for round in 1..=(count - last - 2) / 4 {
    builder = last + 4 * round - 2
    (peeler, stopper, exit) = (builder + 1, builder + 2, builder + 3)
    weights[(builder - 1, builder)] = top - 8 * round + if round == 1 { 5 } else { 4 }
    weights[(round % 2 * last, exit)] = top - 4 * round - 1
    for joint in 0..=last by 2 { weights[(joint, peeler)] = top - 4 * round - 2 }
    weights[(peeler, stopper)] = top - 8 * round - 4
  }

  weights
}

data Point { x: F64, y: F64 }

// A grid of rhombuses, each cut into two equilateral triangles, whose corners are then moved by up
// to a fifth of a side in x and in y. Rhombus r has the triangles 2r and 2r + 1.
fn jittered(count: Size, spread: Int, edit rng: random.Rng) -> List<Pair<Int>> {
  width = (count / 2).isqrt()
  stride = width + 1
  points = List.filled_by(stride * stride, at => Point {
    x: F64(at % stride) + F64(at / stride) / 2.0 + (rng.float() - 0.5) * 0.4,
    y: F64(at / stride) * F64(3).sqrt() / 2.0 + (rng.float() - 0.5) * 0.4,
  })

  var allowed = List<Pair<Int>>()
  for rhombus in 0..width * width {
    (row, column) = (rhombus / width, rhombus % width)
    a = row * stride + column
    (b, c, d) = (a + 1, a + stride + 1, a + stride)
    var neighbors: List<(Int, [Int; 4])> = [(2 * rhombus + 1, [a, b, c, d])]
    if row > 0 {
      neighbors.push((2 * (rhombus - width) + 1, [a, b - stride, b, d]))
    }

    if column > 0 { neighbors.push((2 * rhombus - 1, [a, b, d, d - 1])) }
    for (second, corners) in neighbors {
      quality = squareness(corners.map(at => points[at])) * F64(spread)
      allowed.push(Pair { first: 2 * rhombus, second, weight: quality.to_int_clamped(1, spread) })
    }
  }

  allowed
}

// This is 1 for a rectangle, and falls to 0 as its worst corner closes up or flattens out.
fn squareness(corners: [Point]) -> F64 {
  var worst = 0.0
  for at, corner in corners {
    (before, after) = (corners[(at + 3) % 4], corners[(at + 1) % 4])
    (ax, ay) = (before.x - corner.x, before.y - corner.y)
    (bx, by) = (after.x - corner.x, after.y - corner.y)
    angle = (ax * by - ay * bx).abs().atan2(ax * bx + ay * by)
    worst = max(worst, (angle / (pi / 2.0) - 1.0).abs())
  }

  1.0 - worst
}
