// Why the search ends. Each alarm does one of these, and undoes none that come before it: it moves
// the clock, takes down a tree, makes a vertex even, expands a blossom, or leaves fewer alarms due.
part of search

spec fn Search.not_even(self) -> [Bool] {
  range_list(0, @vertices.size).map(v => @label_of(v) != :even)
}

spec fn Search.used(self) -> [Bool] {
  range_list(0, @nodes.size).map(node => @blossoms.is_used(node))
}

spec fn Search.due(self) -> [Bool] {
  range_list(0, @alarms.id_count()).map(id => @alarms.time_of(id) <= @alarms.now)
}

spec fn count_of(marks: [Bool]) -> Int { marks.count(it => it) }

spec fn Search.keeps_even(self, was: Search) -> Bool {
  every v in 0..@vertices.size {
    if was.label_of(v) == :even { @label_of(v) == :even }
  }
}

spec fn Search.has_more_even(self, was: Search) -> Bool {
  @keeps_even(was)
    and any v in 0..@vertices.size { was.label_of(v) != :even and @label_of(v) == :even }
}

spec fn Search.has_fewer_blossoms(self, was: Search) -> Bool {
  (every node in 0..@nodes.size {
    if @blossoms.is_used(node) { was.blossoms.is_used(node) }
  }) and any node in 0..@nodes.size { was.blossoms.is_used(node) and not @blossoms.is_used(node) }
}

// Handling an alarm has taken a step, or else has at most set the alarm again for later.
spec fn Search.has_moved_on(self, was: Search) -> Bool {
  opaque
  @time_left() == was.time_left()
    and (count_of(@roots) < count_of(was.roots)
      or (@roots == was.roots
        and @keeps_even(was)
        and (@has_more_even(was)
          or @has_fewer_blossoms(was)
          or (identical(@blossoms, was.blossoms) and @has_no_more_due(was)))))
}

spec fn Search.has_no_more_due(self, was: Search) -> Bool {
  every id in 0..@alarms.id_count() {
    if @alarms.time_of(id) <= @alarms.now { was.alarms.time_of(id) <= was.alarms.now }
  }
}

spec fn Search.has_rung(self, was: Search, id: Size) -> Bool {
  @time_left() < was.time_left()
    or (@time_left() == was.time_left()
      and @has_no_more_due(was)
      and was.alarms.time_of(id) <= was.alarms.now
      and @alarms.time_of(id) > @alarms.now)
}

proof fn fewer_marks(was: [Bool], now: [Bool]) {
  require was.size == now.size,
    every i, mark in now {
      if mark { was[i] }
    }

  decreases now.size
  claim count_of(now) <= count_of(was)
  claim every i, mark in now {
    if was[i] and not mark { count_of(now) < count_of(was) }
  }

  if now.size > 0 { fewer_marks(was[..was.size - 1], now[..now.size - 1]) }
}

proof fn alarm_makes_progress(was: Search, rung: Search, now: Search, id: Size) {
  require rung.has_rung(was, id), id < was.alarms.id_count(), now.has_moved_on(rung)
  require identical(rung.graph, was.graph),
    identical(now.graph, was.graph),
    identical(rung.blossoms, was.blossoms)
  require rung.vertices == was.vertices, rung.roots == was.roots
  claim now.time_left() <= was.time_left()
    and if now.time_left() == was.time_left() {
      count_of(now.roots) <= count_of(was.roots)
        and if count_of(now.roots) == count_of(was.roots) {
          count_of(now.not_even()) <= count_of(was.not_even())
            and if count_of(now.not_even()) == count_of(was.not_even()) {
              count_of(now.used()) <= count_of(was.used())
                and if count_of(now.used()) == count_of(was.used()) {
                  count_of(now.due()) < count_of(was.due())
                }
            }
        }
    }

  unfold now.has_moved_on(rung)
  if now.time_left() == was.time_left() and count_of(now.roots) >= count_of(was.roots) {
    fewer_marks(was.not_even(), now.not_even())
    if now.has_more_even(rung) {
      prove every v in 0..now.vertices.size {
        was.not_even()[v] == (rung.label_of(v) != :even)
          and now.not_even()[v] == (now.label_of(v) != :even)
      }
    } else {
      fewer_marks(was.used(), now.used())
      if now.has_fewer_blossoms(rung) {
        prove every node in 0..now.nodes.size {
          was.used()[node] == rung.blossoms.is_used(node)
            and now.used()[node] == now.blossoms.is_used(node)
        }
      } else {
        fewer_marks(was.due(), now.due())
        prove was.due()[id] and not now.due()[id]
      }
    }
  }
}
