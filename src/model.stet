// A budget model, and what one machine makes of it. A cell is either an assumption, which analysts
// edit, or a formula over other cells.
import graph
import ./money { Money, Percent }
import ./truth { Sheet, cents_of, is_in_range, is_read_by, signed_cents, value_in, worked_out }

// A cell's position in its model.
pub type CellId = distinct Int

// Revision 0 is the opening budget, and each round of edits makes the next one.
pub type Revision = Int

// As in a spreadsheet, an amount that's too large spoils every formula that reads it.
pub type Value = amount(Money) | percent(Percent) | overflow

pub type Rate = whole | fixed(Percent) | cell(CellId)

// A share of a cell's amount, which a formula adds or subtracts.
pub data Term { base: CellId, rate: Rate = :whole, is_subtracted: Bool = false }

pub type Definition = assumption(Value) | formula(List<Term>)
pub data Cell { name: Text, definition: Definition, is_marked_total: Bool = false }
pub data Edit { cell: CellId, value: Value }

// Each of these formulas reads the next, and the last reads the first.
pub data Circular { names: List<Text> }

pub type Model {
  pub readonly cells: List<Cell>,
  pub readonly totals: List<CellId>,
  readers: List<List<CellId>>,
  inputs_first: List<CellId>,
}

pub fn Model.new(take cells: List<Cell>) -> Model {
  inputs = cells.map(cell => cell.inputs().map(input => Int(input)))
  order = graph.Graph.of_lists(inputs).reverse_toposort() catch cycle {
    fail Circular { names: cycle.nodes.map(at => cells[at].name) }
  }

  var readers = List.filled(cells.size, List<CellId>())
  for at, cell in cells {
    for input in cell.inputs() { readers[Int(input)].push(CellId(at)) }
  }

  var model = Model { cells, totals: [], readers, inputs_first: order.map(at => CellId(Int(at))) }
  model.totals = model.ids().filter(id => model.is_total(id))
  model
}

pub fn Model.ids(self) -> List<CellId> { List.filled_by(@cells.size, at => CellId(at)) }

// A formula that nothing reads is a total even if it isn't marked, so every formula feeds a total.
pub fn Model.is_total(self, id: CellId) -> Bool {
  cell = @cell(id)
  cell.definition is :formula(_) and (cell.is_marked_total or @readers_of(id).is_empty())
}

pub fn Model.cell(self, id: CellId) -> read Cell { @cells[Int(id)] }

// Returns the formulas that read this cell.
pub fn Model.readers_of(self, cell: CellId) -> [CellId] { @readers[Int(cell)] }

// Returns the edited cells, and every formula that depends on one of them.
pub fn Model.touched_by(self, edits: [Edit]) -> Set<CellId> {
  graph.reachable(edits.map(change => change.cell), cell => copy @readers_of(cell))
}

// In the order that they first appear.
pub fn Model.departments(self) -> Set<Text> { Set.of(@cells.map(cell => Text(cell.department()))) }

// Returns the edits that make revision 0, which set every assumption.
pub fn Model.opening_edits(self) -> List<Edit> {
  var edits = List<Edit>()
  for at, cell in @cells {
    if cell.definition is :assumption(value) { edits.push(Edit { cell: CellId(at), value }) }
  }

  edits
}

// The single-machine calculation. It works out every formula afresh after each round of edits, and
// returns each revision's totals.
pub fn Model.calculate(self, rounds: [List<Edit>]) -> List<List<Value>> {
  var values = List<Value?>.filled(@cells.size, none), revisions = List<List<Value>>()
  for edits in rounds {
    for change in edits { values[Int(change.cell)] = change.value }
    for id in @inputs_first {
      if @cell(id).definition is :formula(terms) {
        values[Int(id)] = evaluate(terms, input => known(values, input))
      }
    }

    revisions.push(@totals.map(total => known(values, total)))
  }

  revisions
}

fn known(values: [Value?], cell: CellId) -> Value {
  values[Int(cell)] else panic("the first round sets every assumption, and inputs come first")
}

pub fn Cell.department(self) -> Str { @name.cut('.').0 }

// Returns the cells that this one reads, each once.
pub fn Cell.inputs(self) -> List<CellId> {
  :formula(terms) = @definition else return []
  var inputs = Set<CellId>()
  for term in terms {
    inputs.add(term.base)
    if term.rate is :cell(rate) { inputs.add(rate) }
  }

  inputs.into_list()
}

// The sum is exact, so the order of the terms never decides whether it overflows.
pub fn evaluate(terms: [Term], value_of: fn(CellId) -> Value) -> Value {
  claim every sheet: Sheet {
    if takes_from(sheet, terms, value_of) { result == worked_out(terms, sheet) }
  }

  var cents = i128(0)
  for at, term in terms {
    invariant every sheet: Sheet {
      if takes_from(sheet, terms, value_of) {
        cents == terms[..at].sum(each => signed_cents(each, sheet))
          and terms[..at].all(each => is_in_range(each, sheet))
      }
    }

    part = term.amount(value_of) else return :overflow
    if term.is_subtracted { cents -= part.units } else { cents += part.units }
  }

  :amount(Money.units(Int.of(cents) else return :overflow))
}

spec fn takes_from(sheet: [Value?], terms: [Term], value_of: fn(CellId) -> Value) -> Bool {
  every cell: CellId {
    if is_read_by(cell, terms) { value_in(sheet, cell) == value_of(cell) }
  }
}

// Returns none on overflow.
fn Term.amount(self, value_of: fn(CellId) -> Value) -> Money? {
  base = match value_of(@base) {
    :amount(amount) => amount
    :overflow => return none
    :percent(_) => panic("a term's base is an amount")
  }

  match @rate {
    :whole => base
    :fixed(rate) => money.share(base, rate)
    :cell(cell) => {
      :percent(rate) = value_of(cell) else panic("a term's rate is a percentage")
      money.share(base, rate)
    }
  }
}
