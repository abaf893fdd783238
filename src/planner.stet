// Decides which formulas a node should send to another, by asking how many messages the recent
// reports would have taken if those formulas had already been there.
import graph
import ./directory { NodeId }
import ./model { CellId }

// One cell's recent reports, as this node saw them. If the cell is on another node, this node
// doesn't know where else they went, so a prediction assumes that the destination doesn't get them
// yet.
pub data Flow {
  source: CellId,
  source_node: NodeId,
  reports: u32,
  readers_here: List<CellId>,
  other_nodes: Set<NodeId> = Set(),  // with readers
}

pub data Survey {
  here: NodeId,
  node_count: Size,
  flows: List<Flow>,
  movable: Map<CellId, u32>,    // each with its price
  pinned: Set<CellId> = Set(),  // those that would otherwise be movable
}

// Only `plan` can make one, so a function that takes a Move can't be asked for an unchecked one.
pub check Move { pub to: NodeId, pub cluster: Set<CellId> }

// Returns a move that's predicted to save more than it costs, and fits in the room.
pub fn Survey.plan(self, to: NodeId, room: Size) -> Move? {
  require to != @here
  claim if result is some(move) { @justifies(move) }
  claim if result is some(move) {
    move.to == to and move.cluster.size <= room and @saving(to, move.cluster) > @price(move.cluster)
  }

  // Whatever the price is set to, a move is never predicted to add messages.
  claim if result is some(move) { @saving(to, move.cluster) > 0 }

  cluster = @propose(to, room)
  if cluster.size <= room and @pays(to, cluster) { Move { to, cluster } } else { none }
}

// Returns whether the move would have saved more messages than its price. This and `receivers`
// restate the rule for the claims, and call none of the planner's code.
pub spec fn Survey.justifies(self, move: Move) -> Bool {
  saved = @flows.sum(flow => flow.reports * flow.receivers(@here, move.to, Set()))
    - @flows.sum(flow => flow.reports * flow.receivers(@here, move.to, move.cluster))

  // Each node hears of a move once, except that the destination hears twice.
  price = @node_count + 1 + move.cluster.keys().sum(cell => Int(@movable.get(cell) else 0))
  move.to != @here and (every cell in move.cluster { @movable.has(cell) }) and saved > price
}

// Returns how many nodes each report goes to, with the cluster at `to`.
spec fn Flow.receivers(self, here: NodeId, to: NodeId, cluster: Set<CellId>) -> Int {
  sender = if cluster.has(@source) { to } else { @source_node }
  is_read_here = @other_nodes.has(here) or any reader in @readers_here { not cluster.has(reader) }
  is_read_there = @other_nodes.has(to) or any reader in @readers_here { cluster.has(reader) }
  (if is_read_here and sender != here { 1 } else { 0 })
    + (if is_read_there and sender != to { 1 } else { 0 })
    + @other_nodes.keys().count(node => node != here and node != to and node != sender)
}

// A move takes a request, a grant and the handoff, and then word to each node but those two.
const messages_before_arrival = 3

const saved_values_per_message = 4

// Returns what it's worth, in messages, to leave a formula where it is. A wide sum is bulky to
// carry, and its quiet inputs would all have to cross the network if they woke up.
pub fn price_of_formula(input_count: Size) -> u32 {
  claim result == (input_count + 3) / 4

  u32(input_count.ceil_div(saved_values_per_message))
}

fn Survey.pays(self, to: NodeId, cluster: Set<CellId>) -> Bool {
  @saving(to, cluster) > @price(cluster)
}

fn Survey.price(self, cluster: Set<CellId>) -> Int {
  messages_before_arrival + (@node_count - 2) + cluster.keys().sum(cell => Int(@movable[cell]))
}

fn Survey.saving(self, to: NodeId, cluster: Set<CellId>) -> Int {
  @messages(to, Set()) - @messages(to, cluster)
}

// Each report takes one message to each node that has a reader, apart from its own.
fn Survey.messages(self, to: NodeId, cluster: Set<CellId>) -> Int {
  claim if to != @here {
    result == @flows.sum(flow => flow.reports * flow.receivers(@here, to, cluster))
  }

  @flows.sum(flow => Int(flow.reports) * flow.messages_per_report(@here, to, cluster))
}

fn Flow.messages_per_report(self, here: NodeId, to: NodeId, cluster: Set<CellId>) -> Int {
  claim if to != here { result == @receivers(here, to, cluster) }

  var nodes = copy @other_nodes
  if @readers_here.any(reader => cluster.has(reader)) { nodes.add(to) }
  if @readers_here.any(reader => not cluster.has(reader)) { nodes.add(here) }
  sender = if cluster.has(@source) { to } else { @source_node }
  nodes.swap_remove(sender)
  prove nodes.keys().count(node => node != here and node != to and node != sender)
    == @other_nodes.keys().count(node => node != here and node != to and node != sender)
  proof size_by_parts(nodes, here, to, sender)
  nodes.size
}

proof fn size_by_parts(nodes: Set<NodeId>, a: NodeId, b: NodeId, absent: NodeId) {
  claim if a != b and not nodes.has(absent) {
    nodes.size
      == Int(nodes.has(a))
        + Int(nodes.has(b))
        + nodes.keys().count(node => node != a and node != b and node != absent)
  }

  prove nodes.keys().count(node => node == a) == Int(nodes.has(a))
  prove nodes.keys().count(node => node == b) == Int(nodes.has(b))
}

// Returns the best cluster if that fits. If not, it settles for the best of that cluster's busiest
// formulas, or if those don't pay, for some of its separate parts.
fn Survey.propose(self, to: NodeId, room: Size) -> Set<CellId> {
  if room == 0 { return Set() }

  candidates = @fed_by_busiest_first(to)
  best = @best_cluster(to, Set.of(candidates))
  if best.size <= room { return best }

  busiest_first = candidates.filter(cell => best.has(cell))
  busiest = @best_cluster(to, Set.of(busiest_first.first_items(room)))
  if @pays(to, busiest) { busiest } else { @parts_that_fit(to, busiest_first, room) }
}

// Gives each separate part of a cluster its own chance, so that none is crowded out by a larger
// one.
fn Survey.parts_that_fit(self, to: NodeId, busiest_first: [CellId], room: Size) -> Set<CellId> {
  trimmed = @best_cluster(to, @busiest_of_each_part(to, busiest_first, room))

  // A part that lost formulas has a new gain, and may have fallen into smaller parts that can go
  // separately. So what's left is split afresh.
  parts = @parts_of(to, trimmed)
  pack(parts.sorted_by(part => -part.gain), room, overhead: @price(Set()))
}

// Cuts each of a cluster's parts down to as many formulas as would fit.
fn Survey.busiest_of_each_part(
  self,
  to: NodeId,
  busiest_first: [CellId],
  room: Size,
) -> Set<CellId> {
  parts = @parts_of(to, Set.of(busiest_first))
  Set.of(parts.flat_map(part => copy part.formulas.first_items(room)))
}

// Some of a cluster's formulas, which share no flow with the rest. `gain` is what moving them would
// save, less their own prices, and is the same whichever other parts go too.
type Part { formulas: List<CellId> = [], gain: Int = 0 }

// Splits a cluster as finely as that allows. Each part has its formulas in the order given.
fn Survey.parts_of(self, to: NodeId, cluster: Set<CellId>) -> List<Part> {
  var joined = graph.UnionFind.new()
  for flow in @flows {
    ends = flow.ends_in(cluster)
    for end in ends { _ = joined.union(ends[0], end) }
  }

  var parts = Map<Size, Part>()
  for at, cell in cluster.keys() {
    edit part = parts.get_or_insert(joined.find(at), Part {})
    part.formulas.push(cell)
    part.gain -= @movable[cell]
  }

  for flow in @flows {
    end = flow.ends_in(cluster).first() else continue
    saved =
      flow.messages_per_report(@here, to, Set()) - flow.messages_per_report(@here, to, cluster)
    parts[joined.find(end)].gain += Int(flow.reports) * saved
  }

  parts.values()
}

// Returns the positions of the cluster's formulas that make or read these reports.
fn Flow.ends_in(self, cluster: Set<CellId>) -> List<Size> {
  (@readers_here + [@source]).filter_map(cell => cluster.position(cell))
}

// Returns whole parts that fit in the room and together gain more than the overhead of a move, or
// nothing if no choice of them does. It favors those that come first.
fn pack(parts: [Part], room: Size, overhead: Int) -> Set<CellId> {
  // For each gain that doesn't pay yet, the fewest formulas that reach it from the parts so far.
  var fewest = Map.of_pairs([(0, List<CellId>())])
  for at, part in parts {
    for gain in reverse 0..=overhead {
      others = fewest.get(gain) else continue
      (size, together) = (others.size + part.formulas.size, gain + part.gain)
      if size > room { continue }
      if together > overhead {
        return topped_up(others + part.formulas, parts[at + 1..], room)
      }

      if fewest.get(together) is some(rival) and rival.size <= size { continue }
      fewest[together] = others + part.formulas
    }
  }

  Set()
}

fn topped_up(take formulas: List<CellId>, parts: [Part], room: Size) -> Set<CellId> {
  for part in parts {
    if formulas.size + part.formulas.size <= room { formulas.extend(part.formulas) }
  }

  Set.of(formulas)
}

// Returns the movable formulas that depend on that node's reports, starting with the busiest
// report's. No others are considered, so formulas only move toward their inputs. The search goes on
// through a pinned formula, since it may pay for its readers to move without it.
fn Survey.fed_by_busiest_first(self, node: NodeId) -> List<CellId> {
  flow_of = Map.of(@flows, flow => (flow.source, flow))
  var found = Set<CellId>()
  for first in @flows
      .filter(flow => flow.source_node == node)
      .sorted_by(flow => -Int(flow.reports)) {
    var pending = copy first.readers_here
    while pending.pop() is some(cell) {
      if not @movable.has(cell) and not @pinned.has(cell) { continue }
      if found.add(cell) and flow_of.get(cell) is some(flow) { pending.extend(flow.readers_here) }
    }
  }

  found.into_list().filter(cell => not @pinned.has(cell))
}

// The vertices of the cut. The candidates come next, and then two for each flow.
const there_vertex = 0
const here_vertex = 1
const first_candidate_vertex = 2

// Returns the candidates whose move gains most after their price, in the order given.
//
// Apart from a constant, a flow costs its reports if its ends are split between the two nodes, and
// nothing if they aren't. So the best cluster is a minimum cut. Each flow is one edge of that
// weight, which all of its ends lead into and out of.
fn Survey.best_cluster(self, to: NodeId, candidates: Set<CellId>) -> Set<CellId> {
  var edges = List<(Int, Int)>(), weights = List<u32>()
  for cell in candidates {
    edges.push((vertex_of(cell, candidates), here_vertex))
    weights.push(@movable[cell])
  }

  var vertex_count = first_candidate_vertex + candidates.size
  for flow in @flows {
    var ends = flow.readers_here.map(reader => vertex_of(reader, candidates))
    if flow.source_node == @here { ends.push(vertex_of(flow.source, candidates)) }
    if flow.source_node == to or flow.other_nodes.has(to) { ends.push(there_vertex) }
    if ends.all(end => end < first_candidate_vertex) { continue }

    (entry, exit) = (vertex_count, vertex_count + 1)
    vertex_count += 2
    edges.push((entry, exit))
    weights.push(flow.reports)
    for end in ends { edges.extend([(end, entry), (exit, end)]) }
    weights.grow_to(edges.size, u32.max_value())
  }

  network =
    graph.Network.from_edges(vertex_count, edges) else panic("every edge joins two vertices")
  is_moved = network.max_flow(there_vertex, here_vertex, weights).is_source_side
  candidates.filter(cell => is_moved[vertex_of(cell, candidates)])
}

// A cell that isn't a candidate stays here.
fn vertex_of(cell: CellId, candidates: Set<CellId>) -> Int {
  if candidates.position(cell) is some(at) { first_candidate_vertex + at } else { here_vertex }
}
