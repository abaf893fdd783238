// Where each cell is, and whether it's pinned, as far as one machine knows. A cell's home is its
// department's node, wherever the cell is now.
import ./model { Cell, CellId, EditRound, Model, ids_from }

pub type NodeId = distinct Int

// `moves` counts the cell's moves so far, so that news of an old move can't undo a newer one.
pub data Location { cell: CellId, node: NodeId, moves: Int }

pub type Directory {
  pub readonly node_count: Size,
  homes: Frozen<List<NodeId>>,
  departments: Frozen<Set<Text>>,  // Only the desk hears of new ones.
  pub readonly pinned_departments: Frozen<Set<Text>>,
  pub readonly pinned: Frozen<Set<CellId>>,  // their cells
  moved: Map<CellId, Location> = Map(),
}

// Each cell starts on its department's node. Departments are dealt to the nodes in turn.
pub fn Directory.new(model: Model, node_count: Size, pins: Set<Text> = Set()) -> Directory {
  require node_count >= 1
  claim result.knows_no_moves() and result.cell_count() == model.cells.size
  claim result.pinned_departments.value == pins
  claim every id: CellId { result.is_pinned(id) == belongs_to(id, model.cells, 0, pins) }

  departments = model.departments()
  homes = Frozen.of(model.cells.map(cell => dealt_to(cell, departments, node_count)))
  Directory {
    node_count,
    homes,
    departments: Frozen.of(departments),
    pinned_departments: Frozen.of(pins),
    pinned: Frozen.of(Set.of(in_departments(model.cells, 0, pins))),
  }
}

// Returns whether it's one of these cells, whose ids start at `first`, and is in one of these
// departments.
pub spec fn belongs_to(id: CellId, cells: [Cell], first: Int, departments: Set<Text>) -> Bool {
  opaque
  cells.get(Int(id) - first) is some(cell) and departments.has(cell.name.cut('.').0)
}

fn in_departments(cells: [Cell], first: Size, departments: Set<Text>) -> List<CellId> {
  claim every id: CellId { result.has(id) == belongs_to(id, cells, first, departments) }

  if departments.is_empty() { return [] }
  ids_from(first, cells.size).filter(id => departments.has(cells[Int(id) - first].department()))
}

fn dealt_to(cell: Cell, departments: Set<Text>, node_count: Size) -> NodeId {
  position = departments.position(cell.department()) else panic("every department is listed")
  NodeId(position % node_count)
}

// Adds a round's new cells, and returns where they start.
pub fn Directory.deal(edit self, added: [Cell]) -> List<Location> {
  claim @knows_no_moves() == (old self).knows_no_moves() and @node_count == old @node_count
  claim @cell_count() == (old self).cell_count() + added.size
  claim every location in result {
    (old self).cell_count() <= Int(location.cell) < @cell_count()
      and @starts_on(location.cell, location.node)
  }

  claim identical(@pinned_departments, old @pinned_departments)
  claim every id: CellId {
    is_added = belongs_to(id, added, (old self).cell_count(), @pinned_departments)
    @is_pinned(id) == ((old self).is_pinned(id) or is_added)
      and if is_added {
        any location in result { location.cell == id }
      }
  }

  for cell in added {
    _ = @departments.edit_value(names => names.add(cell.department()))
  }

  locations = List.filled_by(added.size, at => Location {
    cell: CellId(@homes.size + at),
    node: dealt_to(added[at], @departments, @node_count),
    moves: 0,
  })

  @add(locations, in_departments(added, @homes.size, @pinned_departments))
  locations
}

// Adds a round's new cells, which have the next ids.
pub fn Directory.add(edit self, locations: [Location], pinned: [CellId]) {
  claim every id: CellId {
    @is_pinned(id) == ((old self).is_pinned(id) or pinned.has(id))
  }

  if not pinned.is_empty() { @pinned.edit_value(known => known.extend(pinned)) }
  if locations.is_empty() { return }
  @homes.edit_value(known => known.append(locations.map(location => location.node)))
}

// Returns whether these are the first of the cells that `whole` has, and none has moved.
pub spec fn Directory.is_start_of(self, whole: Directory) -> Bool {
  @knows_no_moves() and @homes.is_prefix_of(whole.homes)
}

pub spec fn Directory.starts_on(self, cell: CellId, node: NodeId) -> Bool {
  @homes.get(Int(cell)) == node
}

pub spec fn Directory.place_of(self, cell: CellId) -> NodeId? {
  if @moved.get(cell) is some(location) { location.node } else { @homes.get(Int(cell)) }
}

pub spec fn Directory.places(self, cell: CellId, node: NodeId) -> Bool { @place_of(cell) == node }

pub spec fn Directory.knows_no_moves(self) -> Bool { @moved.is_empty() }

pub fn Directory.nodes(self) -> List<NodeId> { List.filled_by(@node_count, at => NodeId(at)) }

// Returns where a cell is now.
pub fn Directory.node_of(self, cell: CellId) -> NodeId { @location(cell).node }

// Returns the node of a cell's department.
pub fn Directory.home(self, cell: CellId) -> NodeId { @homes[Int(cell)] }

pub fn Directory.is_pinned(self, cell: CellId) -> Bool { @pinned.has(cell) }

pub fn Directory.pinned_among(self, locations: [Location]) -> List<CellId> {
  claim every id: CellId {
    result.has(id) == (@is_pinned(id) and any location in locations { location.cell == id })
  }

  locations.map(location => location.cell).filter(cell => @is_pinned(cell))
}

pub fn Directory.without_pins(self) -> Directory {
  Directory { ..self, pinned_departments: Frozen.of(Set<Text>()), pinned: Frozen.of(Set<CellId>()) }
}

pub spec fn Directory.cell_count(self) -> Int { @homes.size }

// Returns how many formulas each node holds.
pub fn Directory.loads(self, model: Model) -> List<Size> {
  var loads = List<Size>.filled(@node_count, 0)
  for cell in model.ids() {
    if model.cell(cell).definition is :formula(_) { loads[Int(@node_of(cell))] += 1 }
  }

  loads
}

// Returns the most formulas that any node would hold, at first or after any of these rounds, if
// nothing moved.
pub fn Directory.peak_load(self, model: Model, rounds: [EditRound] = []) -> Size {
  var loads = @loads(model), is_formula = model.cells.map(cell => cell.definition is :formula(_))
  var peak = loads.max() else panic("there's at least one node")
  var dealer = copy self
  for round in rounds {
    for cell, definition in round.redefined {
      if definition is :dropped and is_formula[Int(cell)] { loads[Int(dealer.node_of(cell))] -= 1 }
    }

    for at, location in dealer.deal(round.added) {
      takes_room = round.added[at].definition is :formula(_)
      is_formula.push(takes_room)
      if takes_room { loads[Int(location.node)] += 1 }
      peak = max(peak, loads[Int(location.node)])
    }
  }

  peak
}

pub fn Directory.location(self, cell: CellId) -> Location {
  @moved.get(cell) else Location { cell, node: @homes[Int(cell)], moves: 0 }
}

// Only the node that holds a cell may move it, since only that one is sure of its count.
pub fn Directory.move(edit self, cell: CellId, to: NodeId) -> Location {
  location = Location { cell, node: to, moves: @location(cell).moves + 1 }
  @learn(location)
  location
}

pub fn Directory.learn(edit self, location: Location) {
  // Newer news is believed, and older news changes nothing.
  claim if location.moves > (old self).location(location.cell).moves {
    @places(location.cell, location.node)
  } else {
    identical(self, old self)
  }

  claim every cell: CellId, node: NodeId {
    cell == location.cell or @places(cell, node) == (old self).places(cell, node)
  }

  if location.moves > @location(location.cell).moves { @moved[location.cell] = location }
}
