// What the duals have to satisfy, whatever the trees look like.
part of search

// A number for each vertex or node. Those that the list lacks are 0.
spec data Numbers { list: List<Int> }

spec fn Numbers.of(self, index: Int) -> Int { @list.get(index) else 0 }

spec fn Numbers.filled(count: Int, number: Int) -> Numbers {
  Numbers { list: range_list(0, count).map(_ => number) }
}

spec fn Numbers.set(self, index: Size, number: Int) -> Numbers {
  opaque

  claim every i: Int {
    result.of(i) == if i == index { number } else { @of(i) }
  }

  Numbers {
    list: range_list(0, max(@list.size, index + 1))
      .map(i => if i == index { number } else { @of(i) }),
  }
}

spec fn Dual.is_at(self, value: Int, rate: Int, now: Int) -> Bool {
  @rate == rate
    and @at_zero
      == value - match rate {
        -2 => -2 * now
        -1 => -now
        1 => now
        2 => 2 * now
        else => 0
      }
}

// The duals cover every edge between two top-level nodes.
spec fn is_feasible(edges: [Edge], blossoms: Blossoms, duals: Numbers) -> Bool {
  every edge in edges {
    blossoms.top_of(edge.low) == blossoms.top_of(edge.high)
      or duals.of(edge.low) + duals.of(edge.high) >= 2 * edge.score
  }
}

spec fn Search.is_feasible(self) -> Bool { is_feasible(@graph.edges, @blossoms, @duals) }
