// The live state of the cells that a node holds.
import ./inputs { History, Inputs, News, Report }
import ./model { CellId, Model, Revision, Term, Value, evaluate }

pub type Subscriber = formula(CellId) | desk

// A cell's latest value, and who has to hear about the next.
pub type Output { pub readonly subscribers: List<Subscriber>, latest: Value? = none }

pub fn Output.new(model: Model, cell: CellId) -> Output {
  var subscribers = model.readers_of(cell).map(reader => Subscriber.formula(reader))
  if model.is_total(cell) { subscribers.push(:desk) }
  Output { subscribers }
}

pub fn Output.update(edit self, value: Value) -> News {
  claim @latest == value and @subscribers == old @subscribers
  claim result == if old @latest == value { News.unchanged } else { News.changed(value) }

  if @latest == value { return :unchanged }
  @latest = value
  :changed(value)
}

// This is all that there is to a formula, so moving the value moves its subscriptions, its saved
// values and its half-finished recalculations together.
pub type Formula {
  pub readonly id: CellId,
  pub readonly reads: List<CellId>,
  pub readonly output: Output,
  pub readonly inputs: Inputs = Inputs.new(),
  terms: List<Term>,
}

pub fn Formula.new(model: Model, id: CellId) -> Formula {
  cell = model.cell(id)
  :formula(terms) = cell.definition else panic("the cell is a formula")
  Formula { id, reads: cell.inputs(), output: Output.new(model, id), terms }
}

// `touched` has every cell that the revision's edits can reach, which confirms that the rest are
// unchanged.
pub fn Formula.open(edit self, revision: Revision, touched: Set<CellId>) {
  claim every cell: CellId, history: History {
    unchanged_until = if touched.has(cell) { revision - 1 } else { revision }
    if @reads.has(cell)
        and (old @inputs).follows(cell, history)
        and (old @inputs).newest(cell, history) == history.get(unchanged_until) {
      @inputs.follows(cell, history) and @inputs.newest(cell, history) == history.get(revision)
    }
  }

  @inputs.open(revision, @reads.filter(input => touched.has(input)))
}

pub fn Formula.hear(edit self, report: Report) { @inputs.hear(report) }

// Works out the oldest unfinished revision, unless it still awaits an input.
pub fn Formula.recalculate(edit self) -> Report? {
  // What it reports is worked out from the saved values, and those are all of the report's
  // revision.
  claim if result is some(report) {
    value = value_from(@terms, @inputs)
    match report.news {
      :changed(reported) => reported == value
      :unchanged => old @output.latest == value
    }
  }

  claim every cell: CellId, history: History {
    if (old @inputs).follows(cell, history) {
      @inputs.follows(cell, history)
        and @inputs.newest(cell, history) == (old @inputs).newest(cell, history)
        and if result is some(report) { @inputs.saved.get(cell) == history.get(report.revision) }
    }
  }

  revision = try @inputs.finish_round()
  value = value_from(@terms, @inputs)
  Report { cell: @id, revision, news: @output.update(value) }
}

fn value_from(terms: [Term], inputs: Inputs) -> Value {
  evaluate(terms, input => inputs.value_of(input))
}
