// What the duals have to satisfy, whatever the trees look like.
part of search

// A number for each vertex or node. Those that the list lacks are 0.
spec data Numbers { list: List<Int> }

spec fn Numbers.of(self, index: Int) -> Int { @list.get(index) else 0 }

spec fn Numbers.filled(count: Int, number: Int) -> Numbers {
  Numbers { list: range_list(0, count).map(_ => number) }
}

spec fn Numbers.set(self, index: Size, number: Int) -> Numbers {
  opaque

  claim every i: Int {
    result.of(i) == if i == index { number } else { @of(i) }
  }

  Numbers {
    list: range_list(0, max(@list.size, index + 1))
      .map(i => if i == index { number } else { @of(i) }),
  }
}

spec fn Dual.is_small(self) -> Bool {
  -2 <= @rate <= 2 and -4 * max_score <= @at_zero <= 4 * max_score
}

spec fn Dual.is_at(self, value: Int, rate: Int, now: Int) -> Bool {
  @rate == rate
    and @at_zero
      == value - match rate {
        -2 => -2 * now
        -1 => -now
        1 => now
        2 => 2 * now
        else => 0
      }
}

// The duals cover every edge between two top-level nodes.
spec fn is_feasible(edges: [Edge], blossoms: Blossoms, duals: Numbers) -> Bool {
  every edge in edges {
    blossoms.top_of(edge.low) == blossoms.top_of(edge.high)
      or duals.of(edge.low) + duals.of(edge.high) >= 2 * edge.score
  }
}

spec fn Search.is_feasible(self) -> Bool { is_feasible(@graph.edges, @blossoms, @duals) }

// The duals of the vertices in one top-level node are all even numbers, or all odd.
spec fn has_even_gaps(blossoms: Blossoms, duals: Numbers) -> Bool {
  opaque
  every a in 0..blossoms.vertex_count() {
    every b in 0..blossoms.vertex_count() {
      if blossoms.top_of(a) == blossoms.top_of(b) { (duals.of(a) - duals.of(b)) % 2 == 0 }
    }
  }
}

// So are those of all the vertices in trees, which is why an edge's alarm is at a whole time.
spec fn Search.has_even_gaps(self) -> Bool {
  has_even_gaps(@blossoms, @duals) and every vertex in 0..@vertices.size {
    @label_of(vertex) == :idle or (@duals.of(vertex) - @time_left()) % 2 == 0
  }
}

spec fn Search.time_left(self) -> Int { @alarms.end - @alarms.now }
