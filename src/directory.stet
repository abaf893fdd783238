// Where each cell lives.
import ./model { CellId, Model }

pub type NodeId = distinct Int

pub type Directory { pub readonly node_count: Size, first_homes: Frozen<List<NodeId>> }

// Each cell starts on its department's node. Departments are dealt to the nodes in turn.
pub fn Directory.new(model: Model, node_count: Size) -> Directory {
  require node_count >= 1

  departments = model.departments()
  first_homes = model.cells.map(cell => {
    position = departments.position(cell.department()) else panic("every department is listed")
    NodeId(position % node_count)
  })

  Directory { node_count, first_homes: Frozen.of(first_homes) }
}

pub fn Directory.nodes(self) -> List<NodeId> { List.filled_by(@node_count, at => NodeId(at)) }

pub fn Directory.home(self, cell: CellId) -> NodeId { @first_homes[Int(cell)] }
