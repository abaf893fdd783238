// The formulas that a node holds. Space is promised before a move and kept until it ends, so that
// two senders can't both count on the last place.
import ./cells { Formula }
import ./directory { NodeId }
import ./model { CellId }

pub type Room {
  pub readonly capacity: Size,
  pub readonly formulas: Map<CellId, Formula>,
  pub readonly promised: Map<NodeId, Size> = Map(),
}
  // No node is overfull, or will be when every move that it has granted arrives.
  claim @formulas.size + @promised.values().sum() <= @capacity
  claim every id, formula in @formulas { formula.id == id }
  claim every method except [formula] { @capacity == old @capacity }

pub fn Room.new(capacity: Size, take formulas: Map<CellId, Formula>) -> Room {
  require formulas.size <= capacity
  proved require every id, formula in formulas { formula.id == id }

  Room { capacity, formulas }
}

pub fn Room.formula(self, cell: CellId) -> edit Formula? { @formulas.get(cell) }

// Returns how many places are neither taken nor promised.
pub fn Room.free(self) -> Int { @capacity - @formulas.size - @promised.values().sum() }

// Gives a new formula a free place.
pub fn Room.place(edit self, take formula: Formula) {
  proved require @free() > 0
  claim identical(@formulas.get((old formula).id), some(old formula))
  claim not (old @formulas).has((old formula).id)
  claim every other: CellId {
    other == (old formula).id or identical(@formulas.get(other), (old @formulas).get(other))
  }

  if @formulas.put(formula.id, formula) is not none { panic("a formula is in one place") }
}

// Returns how many of the wanted places are now kept for that node.
pub fn Room.promise(edit self, sender: NodeId, wanted: Size) -> Size {
  claim result == min(wanted, @capacity - @formulas.size - (old @promised).values().sum())

  if @promised.has(sender) {
    panic("a node asks again only after its last move has ended")
  }

  granted = min(wanted, @free())
  if granted > 0 { @promised[sender] = granted }
  granted
}

// Ends the sender's move, and frees any places that it didn't use.
pub fn Room.move_in(edit self, sender: NodeId, take arrivals: List<Formula>) {
  // Each formula arrives whole, and none that was here is disturbed.
  claim every formula in old arrivals { identical(@formulas.get(formula.id), some(formula)) }
  claim every id, formula in old @formulas { identical(@formulas.get(id), some(formula)) }
  claim every id: CellId {
    (if @formulas.has(id) { 1 } else { 0 })
      == (if (old @formulas).has(id) { 1 } else { 0 })
        + (old arrivals).count(formula => formula.id == id)
  }

  claim every formula in old arrivals { not (old @formulas).has(formula.id) }
  claim every id, _ in @formulas {
    (old @formulas).has(id) or any formula in old arrivals { formula.id == id }
  }

  granted = @promised.swap_remove(sender) else panic("a move is granted first")
  if arrivals.size > granted { panic("a move keeps within its grant") }
  for formula in take arrivals {
    if @formulas.put(formula.id, formula) is not none { panic("a formula is in one place") }
  }
}

pub fn Room.move_out(edit self, cell: CellId) -> Formula {
  claim identical((old @formulas).get(cell), some(result)) and not @formulas.has(cell)
  claim every other: CellId {
    other == cell or identical(@formulas.get(other), (old @formulas).get(other))
  }

  @formulas.swap_remove(cell) else panic("only a node's own formulas leave it")
}
