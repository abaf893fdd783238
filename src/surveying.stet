// What a node tells its meter of each revision, and the survey of its traffic that it plans by.
part of node

// Returns the cells whose reports this node makes or awaits. Each touched cell reports once, so
// that's a revision's whole traffic here, however long it takes to come.
fn Node.reporting(self, touched: Set<CellId>) -> Set<CellId> {
  claim every cell: CellId { result.has(cell) == @sees_report(cell, touched) }

  var cells = Set<CellId>()
  for cell in touched {
    invariant every each: CellId {
      cells.has(each)
        == (touched.has(each)
          and any id in touched { not _rest.has(id) and @makes_or_reads(id, each) })
    }

    if @assumptions.has(cell) { cells.add(cell) }
    if @room.formula(cell) is some(formula) {
      cells.add(cell)
      cells.extend(formula.reads.filter(input => touched.has(input)))
    }
  }

  cells
}

// Reports are counted by their source. So a new link could otherwise take the credit for traffic
// that went over a removed one.
fn note_new_links(edit meter: Meter, notice: Notice) {
  claim every _, effect in notice.effects.value { are_unmeasured(meter, effect.gained) }
  claim identical(meter.current.seen, old meter.current.seen)

  for _, effect in notice.effects.value {
    spec before = meter
    for at, subscriber in effect.gained {
      invariant are_unmeasured(meter, effect.gained[..at])
      invariant every id in before.current.unmeasured { meter.current.unmeasured.has(id) }

      if subscriber is :formula(reader) { meter.mark_unmeasured(reader) }
    }
  }
}

fn Node.survey(self) -> Survey {
  claim @is_surveyed_by(result)

  recent = @meter.recent()
  var readers_here = Map<CellId, List<CellId>>(), movable = Map<CellId, u32>()
  var pinned = Set<CellId>()
  for id, formula in @room.formulas {
    invariant every each, price in movable { @may_move(each, price) }
    invariant every each: CellId, input: CellId {
      (readers_here.get(input) is some(readers) and readers.has(each))
        == (recent.has(input) and @has_reader(each, input) and not _rest.has(each))
    }

    spec before = readers_here
    for at, input in formula.reads {
      invariant every each, price in movable { @may_move(each, price) }
      invariant every each: CellId, cell: CellId {
        (readers_here.get(cell) is some(readers) and readers.has(each))
          == ((before.get(cell) is some(earlier) and earlier.has(each))
            or (each == id and recent.has(cell) and formula.reads[..at].has(cell)))
      }

      if not recent.has(input) { continue }
      readers_here.get_or_insert(input, []).push(id)
      if not @meter.has_measured(id) { continue }
      if @directory.is_pinned(id) {
        pinned.add(id)
      } else {
        movable[id] = planner.price_of_formula(formula.reads.size)
      }
    }
  }

  flows = recent.map((source, reports) => Flow {
    source,
    source_node: @directory.node_of(source),
    reports,
    readers_here: readers_here.get(source) else [],
    other_nodes: @other_nodes_reading(source),
  })

  Survey { here: @id, node_count: @directory.node_count, flows, movable, pinned }
}

// Only a cell's own node knows its subscribers. Leaving one out can only lower a saving.
fn Node.other_nodes_reading(self, cell: CellId) -> Set<NodeId> {
  claim every node: NodeId { result.has(node) == @sends_to(node, cell) }

  output = @assumptions.get(cell) else @room.formula(cell)?.output else return Set()
  var nodes = Set<NodeId>()
  for at, subscriber in output.subscribers {
    invariant every node: NodeId {
      nodes.has(node) == any each in output.subscribers[..at] {
        each is :formula(reader) and @is_measured(reader) and @directory.places(reader, node)
      }
    }

    if subscriber is :formula(reader) and @meter.has_measured(reader) {
      nodes.add(@directory.node_of(reader))
    }
  }

  nodes.swap_remove(@id)
  nodes
}
