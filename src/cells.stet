// The live state of the cells that a node holds.
import ./inputs { Inputs, News, Report }
import ./model { CellId, Model, Revision, Term, Value, evaluate }

pub type Subscriber = formula(CellId) | desk

// A cell's latest value, and who has to hear about the next.
pub type Output { pub readonly subscribers: List<Subscriber>, latest: Value? = none }

pub fn Output.new(model: Model, cell: CellId) -> Output {
  var subscribers = model.readers_of(cell).map(reader => Subscriber.formula(reader))
  if model.is_total(cell) { subscribers.push(:desk) }
  Output { subscribers }
}

pub fn Output.update(edit self, value: Value) -> News {
  if @latest == value { return :unchanged }
  @latest = value
  :changed(value)
}

// This is all that there is to a formula, so moving the value moves its subscriptions, its saved
// values and its half-finished recalculations together.
pub type Formula {
  pub readonly id: CellId,
  pub readonly reads: List<CellId>,
  pub readonly output: Output,
  pub readonly inputs: Inputs = Inputs.new(),
  terms: List<Term>,
}

pub fn Formula.new(model: Model, id: CellId) -> Formula {
  cell = model.cell(id)
  :formula(terms) = cell.definition else panic("the cell is a formula")
  Formula { id, reads: cell.inputs(), output: Output.new(model, id), terms }
}

// `touched` has every cell that the revision's edits can reach, which confirms that the rest are
// unchanged.
pub fn Formula.open(edit self, revision: Revision, touched: Set<CellId>) {
  @inputs.open(revision, @reads.filter(input => touched.has(input)))
}

pub fn Formula.hear(edit self, report: Report) { @inputs.hear(report) }

// Works out the oldest unfinished revision, unless it still awaits an input.
pub fn Formula.recalculate(edit self) -> Report? {
  revision = try @inputs.finish_round()
  value = evaluate(@terms, input => @inputs.value_of(input))
  Report { cell: @id, revision, news: @output.update(value) }
}
