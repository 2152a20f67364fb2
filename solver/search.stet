// Edmonds' primal-dual blossom algorithm, for a matching with the greatest total score.
//
// Every vertex starts as the root of an alternating tree, whose nodes are even or odd by their
// distance from it. As a clock runs, the duals of even vertices fall and those of odd ones rise.
// An alarm rings when an edge becomes tight, or the dual of an odd blossom or an even vertex
// reaches 0. That vertex then retires: it's left unmatched in place of its root, until another tree
// reaches it. When the clock stops, every unmatched vertex's dual is 0, and so the duals prove that
// the matching is the best. All duals are doubled, which keeps every alarm's time whole.
//
// An augmentation takes down only the two trees that it joins, so on a sparse graph most steps are
// local. An alarm may ring too early or for nothing, but never too late.
//
// Why it's cubic: `augment`, `retire` and `recall` each take down a tree, and no new one is ever
// started. So there are at most n of those steps, and between two of them
// - an even vertex stays even, so `scan` reads each vertex's edges at most once;
// - for the same reason, `watch` has to reread a vertex's edges at most once;
// - a new blossom is even and so isn't expanded, which leaves O(n) calls of `grow`, `shrink` and
//   `expand`, at O(n) each apart from those reads;
// - an alarm takes constant time, and only those steps can make one necessary or early.
//
// Why it's right: `Search.is_sound`, in proofs/forest.stet, says what's true between steps. Each
// step is proved to keep that, by the lemmas in a file of its own, and proofs/listing.stet turns it
// into a certificate. `stet doc FILE --code` prints a file without its proofs.
part trees, answer
part proofs/augmenting
part proofs/clock
part proofs/cycles
part proofs/duals
part proofs/expanding
part proofs/forest
part proofs/listing
part proofs/progress
part proofs/retiring
part proofs/shrinking
part proofs/watching

import ../certificate { OddSet }
import ../conditions { are_in_order }
import ../proofs/duality { bound_of_sets, value_around }
import ./alarms { Alarms }
import ./blossoms { Blossoms, Node, Petal, are_distinct, has_child }
import ./graph { Edge, Graph, Link, Vertex, joins, max_score }
import ./start as starts { Start, is_start_for }

// An idle node isn't in any tree. It's matched, unless it holds a retired vertex.
table Label | vertex_rate: Int | blossom_rate: Int {
  even      | -1               | 2
  odd       | 1                | -2
  idle      | 0                | 0
}

// A value that changes steadily with the clock.
type Dual { at_zero: Int = 0, rate: Int = 0 }

fn Dual.at(self, time: Int) -> Int {
  proved require @is_small(), 0 <= time <= max_score

  @at_zero + @rate * time
}

fn Dual.set_rate(edit self, rate: Int, now: Int) {
  proved require @is_small(), 0 <= now <= max_score, -2 <= rate <= 2
  proved require 0 <= @at_zero + @rate * now <= 2 * max_score

  self = Dual { at_zero: @at(now) - rate * now, rate }
}

// An edge to an even vertex. It's tight when the clock reads `reach` plus the dual of its other
// end.
type Approach { link: Link, reach: Int }

type VertexState {
  label: Label = :idle,  // This is the label of its top-level node.
  dual: Dual,
  // No even neighbor is nearer than this. If its tree has been taken down, they may all be further.
  nearest: Approach? = none,
}

// A node's base is its one vertex that isn't matched inside it. Either a link leads from there to
// the node's mate, or it's unmatched. Then it's the root of the node's tree, or else it has
// retired.
type Base = matched(Link) | unmatched(Vertex)

fn Base.vertex(self) -> Vertex {
  match self {
    :matched(link) => link.from
    :unmatched(vertex) => vertex
  }
}

// Only a top-level node has a label or a base. The mates inside a blossom are worked out when it's
// opened, so an augmentation never has to look inside one.
type NodeState {
  label: Label = :idle,
  base: Base = :unmatched(0),
  parent: Link? = none,  // This leads out of an odd node. An even one's parent is its mate.
  root: Vertex = 0,      // This is for a node in a tree.
  dual: Dual = Dual {},  // This is for a blossom.
  is_marked: Bool = false,
}

type Search {
  graph: read Graph,
  blossoms: Blossoms,
  vertices: List<VertexState>,
  nodes: List<NodeState>,
  // For each root, the nodes that have joined its tree. Some may since have left.
  trees: List<List<Node>>,
  // The ids are the nodes, followed by the edges. An idle vertex's alarm is for its nearest even
  // neighbor, an even vertex's or a blossom's is for its dual, and an edge's is for when both of
  // its ends are even.
  alarms: Alarms,
  // The rest is only for proofs. These are the nodes' duals at this moment.
  duals: ProofOnly<Numbers>,
  // For each blossom, the duals as they were when it was made.
  births: ProofOnly<List<Numbers>>,
  // A node in a tree ranks higher than its parent, so following parents comes to an end.
  ranks: ProofOnly<Numbers>,
  // Which vertices still have a tree.
  roots: ProofOnly<List<Bool>>,
  // This is 1 for a vertex that has a new label, and hasn't yet been scanned or watched.
  pending: ProofOnly<Numbers>,
  // The alarm that rang last.
  rung: ProofOnly<Size?>,
}
  claim @blossoms.is_valid() and @blossoms.vertex_count() == @graph.vertex_count
  claim @vertices.size == @graph.vertex_count and @trees.size == @graph.vertex_count
  claim @roots.size == @graph.vertex_count
  claim @nodes.size == @blossoms.node_count() and @births.size == @nodes.size
  claim every tree in @trees {
    every node in tree { node < @nodes.size }
  }
  claim @alarms.is_valid() and @alarms.id_count() == @nodes.size + @graph.edges.size

  // These limits are why no sum of duals and scores overflows.
  claim @alarms.now <= @alarms.end <= max_score
  claim every edge in @graph.edges { edge.score <= @alarms.end }
  claim every vertex, state in @vertices {
    state.dual.is_at(@duals.of(vertex), state.label.vertex_rate, @alarms.now)
      and 0 <= @duals.of(vertex) <= @alarms.end + @alarms.now
  }
  claim every blossom in @vertices.size..@nodes.size {
    @nodes[blossom].dual.is_at(@duals.of(blossom), @nodes[blossom].label.blossom_rate, @alarms.now)
      and 0 <= @duals.of(blossom) <= 2 * @alarms.now
      and @duals.of(blossom) % 2 == 0
  }
  claim every vertex, state in @vertices {
    if state.nearest is some(nearest) { nearest.link.from == vertex and @graph.has(nearest.link) }
  }

pub fn find_optimum(graph: Graph) -> Optimum {
  claim is_optimum_of(graph, result)

  find_optimum_from(graph, Start.level(graph))
}

pub fn find_optimum_from(graph: Graph, start: Start) -> Optimum {
  require start.covers(graph)
  claim is_optimum_of(graph, result)

  var search = Search.new(graph, start)
  search.plant_trees()
  search.run()
  search.into_optimum()
}

fn Search.new(graph: Graph, start: Start) -> Search {
  proved require is_start_for(graph, start)
  claim result.is_starting(0) and identical(result.graph, graph)

  blossoms = Blossoms.new(graph.vertex_count)
  node_count = blossoms.node_count()
  Search {
    graph,
    blossoms,
    vertices: start.duals.map(at_zero => VertexState {
      label: :even,
      dual: Dual { at_zero, rate: -1 },
    }),
    nodes: List.filled(node_count, NodeState {}),
    trees: List.filled(graph.vertex_count, List<Node>()),
    alarms: Alarms.new(node_count + graph.edges.size, start.highest),
    duals: proof_only(Numbers { list: start.duals }),
    births: proof_only(range_list(0, node_count).map(_ => Numbers { list: [] })),
    ranks: proof_only(Numbers { list: [] }),
    roots: proof_only(range_list(0, graph.vertex_count).map(_ => true)),
    pending: proof_only(Numbers.filled(graph.vertex_count, 1)),
    rung: proof_only(none),
  }
}

// Makes every vertex the root of a tree of its own.
fn Search.plant_trees(edit self) {
  proved require @is_starting(0)
  claim @is_sound() and @has_answered()

  for root in 0..@graph.vertex_count {
    @nodes[root].base = :unmatched(root)
    @join_as_even(root, root)
  }

  proof @starts_sound()
}

fn Search.run(edit self) {
  proved require @is_sound(), @has_answered()
  claim @is_sound() and @time_left() == 0

  loop {
    // Every step starts and ends with this, so it's where to begin reading the proof.
    invariant @is_sound() and @has_answered()
    decreases (
      @time_left(),
      count_of(@roots),
      count_of(@not_even()),
      count_of(@used()),
      count_of(@due()),
    )

    spec before = self
    id = @next_alarm() else return
    spec rung = self
    if @blossoms.is_vertex(id) {
      @on_vertex_alarm(id)
    } else if id < @nodes.size {
      @on_blossom_alarm(id)
    } else {
      @on_edge_alarm(id - @nodes.size)
    }

    proof alarm_makes_progress(before, rung, self, id)
  }
}

fn Search.next_alarm(edit self) -> Size? {
  proved require @is_sound(), @has_answered()
  claim @is_sound() and @rung == result
  claim if result is some(id) {
    id < @alarms.id_count() and @has_rung(old self, id)
  } else {
    @time_left() == 0
  }

  id = @alarms.next()
  @rung = proof_only(id)
  @duals = proof_only((old self).duals_after(@alarms.now - old @alarms.now))
  proof { (old self).waiting_is_safe(@alarms.now) }
  proof waiting_keeps_search(old self, self)
  id
}

fn Search.on_vertex_alarm(edit self, vertex: Vertex) {
  proved require @is_sound(), vertex < @vertices.size, @rung == vertex
  claim @is_sound() and @has_answered() and @has_moved_on(old self)

  match @vertices[vertex].label {
    :even => @on_even_alarm(vertex)
    :idle => @on_idle_alarm(vertex)
    :odd => {}
  }
}

fn Search.on_even_alarm(edit self, vertex: Vertex) {
  proved require @is_sound(), @label_of(vertex) == :even, @rung == vertex
  claim @is_sound() and @has_answered() and @has_moved_on(old self)

  time = @vertices[vertex].dual.at_zero
  if time == @alarms.now { @retire(vertex) } else { @alarms.ring_by(vertex, time) }
}

fn Search.on_idle_alarm(edit self, vertex: Vertex) {
  proved require @is_sound(), @label_of(vertex) == :idle, @rung == vertex
  claim @is_sound() and @has_answered() and @has_moved_on(old self)

  nearest = @nearest_even(vertex) else return
  time = nearest.reach + @vertices[vertex].dual.at_zero
  if time != @alarms.now {
    @alarms.ring_by(vertex, time)
  } else if @nodes[@blossoms.top(vertex)].base is :unmatched(_) {
    @recall(nearest.link)
  } else {
    @grow(nearest.link)
  }
}

fn Search.on_blossom_alarm(edit self, blossom: Node) {
  proved require @is_sound(), @vertices.size <= blossom < @nodes.size, @rung == blossom
  claim @is_sound() and @has_answered() and @has_moved_on(old self)

  if @nodes[blossom].label != :odd { return }
  time = @nodes[blossom].dual.at_zero / 2
  if time == @alarms.now { @expand(blossom) } else { @alarms.ring_by(blossom, time) }
}

fn Search.on_edge_alarm(edit self, index: Size) {
  proved require @is_sound(), index < @graph.edges.size, @rung == @nodes.size + index
  claim @is_sound() and @has_answered() and @has_moved_on(old self)

  edge = @graph.edges[index]
  if @vertices[edge.low].label != :even or @vertices[edge.high].label != :even { return }
  (low, high) = (@blossoms.top(edge.low), @blossoms.top(edge.high))
  if low == high { return }

  link = Link { from: edge.low, to: edge.high, edge: index }
  time = (@reach(edge.low, edge.score) + @vertices[edge.high].dual.at_zero) / 2
  if time != @alarms.now {
    @alarms.ring_by(@nodes.size + index, time)
  } else if @nodes[low].root == @nodes[high].root {
    @shrink(link)
  } else {
    @augment(link)
  }
}

// Sets the alarms for the dual and the edges of a vertex that has just become even.
fn Search.scan(edit self, vertex: Vertex) {
  proved require @is_alert(), @is_feasible(), @is_whole_node(vertex, :even)
  claim @is_alert() and @has_only_set_alarms(old self)
  claim @pending == (old @pending).set(vertex, 0)

  top = @blossoms.top(vertex)
  graph = @graph
  neighbors = graph.neighbors_of(vertex)
  for done, neighbor in neighbors {
    invariant @is_alert() and @has_only_set_alarms(old self)
    invariant every i in 0..done {
      @has_noticed(Link { from: vertex, to: neighbors[i].vertex, edge: neighbors[i].edge })
    }

    reach = @reach(vertex, neighbor.score)
    edit other = @vertices[neighbor.vertex]
    if other.nearest is not some(nearest) or reach < nearest.reach {
      link = Link { from: neighbor.vertex, to: vertex, edge: neighbor.edge }
      other.nearest = Approach { link, reach }
      if other.label == :idle { @alarms.ring_by(neighbor.vertex, reach + other.dual.at_zero) }
    }

    if other.label == :even and @blossoms.top(neighbor.vertex) != top {
      @alarms.ring_by(@nodes.size + neighbor.edge, (reach + other.dual.at_zero) / 2)
    }
  }

  @alarms.ring_by(vertex, @vertices[vertex].dual.at_zero)
  @pending = proof_only(@pending.set(vertex, 0))
}

// Sets the alarm of a vertex that has just become idle.
fn Search.watch(edit self, vertex: Vertex) {
  proved require @is_alert(), @is_feasible(), @is_whole_node(vertex, :idle)
  claim @is_alert() and @has_only_set_alarms(old self)
  claim @pending == (old @pending).set(vertex, 0)

  // Until its alarm is set, the vertex may remember a neighbor that the alarm would be too late
  // for.
  @pending = proof_only(@pending.set(vertex, 1))
  if @nearest_even(vertex) is some(nearest) {
    @alarms.ring_by(vertex, nearest.reach + @vertices[vertex].dual.at_zero)
  }

  @pending = proof_only((old @pending).set(vertex, 0))
}

// Sets the alarm that has just rung, for a vertex that's idle after its step.
fn Search.watch_again(edit self, vertex: Vertex) {
  proved require @is_sound(), @label_of(vertex) == :idle, @rung == vertex
  claim @is_sound() and @alarms.is_no_later_than(old @alarms) and @rung is none

  @pending = proof_only(@pending.set(vertex, 1))
  @rung = proof_only(none)
  @watch(vertex)
}

// Rereads the vertex's edges only if the neighbor that it remembers is out of date.
fn Search.nearest_even(edit self, vertex: Vertex) -> Approach? {
  proved require @is_alert(), vertex < @vertices.size, @pending.of(vertex) == 1 or @rung == vertex
  claim @is_alert() and @has_only_set_alarms(old self)
  claim result == @vertices[vertex].nearest
  claim if result is some(nearest) { @is_current(nearest) }

  known = try @vertices[vertex].nearest
  score = @graph.edges[known.link.edge].score
  if @vertices[known.link.to].label == :even and @reach(known.link.to, score) == known.reach {
    return known
  }

  var best: Approach? = none
  neighbors = @graph.neighbors_of(vertex)
  for done, neighbor in neighbors {
    invariant if best is some(nearest) { nearest.link.from == vertex and @is_current(nearest) }
    invariant every i in 0..done {
      if @label_of(neighbors[i].vertex) == :even {
        best is some(nearest) and nearest.reach <= @reach_of(neighbors[i].vertex, neighbors[i].edge)
      }
    }

    if @vertices[neighbor.vertex].label != :even { continue }
    reach = @reach(neighbor.vertex, neighbor.score)

    // A vertex that kept choosing the next neighbor to retire would reread its edges for each one.
    if best is not some(nearest)
        or reach < nearest.reach
        or (reach == nearest.reach and @outlasts(neighbor.vertex, nearest.link.to)) {
      best = Approach {
        link: Link { from: vertex, to: neighbor.vertex, edge: neighbor.edge },
        reach,
      }
    }
  }

  @vertices[vertex].nearest = best
  best
}

// Whether one even vertex will still be even when another retires, if nothing else happens.
fn Search.outlasts(self, even: Vertex, other: Vertex) -> Bool {
  proved require even < @vertices.size, other < @vertices.size

  @vertices[other].dual.at_zero < min(@vertices[even].dual.at_zero, @alarms.end)
}

fn Search.reach(self, even: Vertex, score: Int) -> Int {
  proved require even < @vertices.size, 0 <= score <= max_score

  @vertices[even].dual.at_zero - 2 * score
}
