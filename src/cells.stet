// The live state of the cells that a node holds.
import ./inputs { Inputs, News, Report }
import ./model { CellId, Model, Revision, Term, Value, evaluate, inputs_of }
import ./truth { History, is_read_by, terms_of }

pub type Subscriber = formula(CellId) | desk

// A cell's latest value, and who has to hear about the next.
pub type Output { pub readonly subscribers: List<Subscriber>, pub readonly latest: Value? = none }

pub fn Output.new(model: Model, cell: CellId) -> Output {
  claim result.latest is none and result.subscribers.has(:desk) == truth.is_total(model.cells, cell)
  claim every reader: CellId {
    result.subscribers.has(:formula(reader)) == truth.reads(model.cells, reader, cell)
  }

  var subscribers = model.readers_of(cell).map(reader => Subscriber.formula(reader))
  if model.is_total(cell) { subscribers.push(:desk) }
  Output { subscribers }
}

pub fn Output.update(edit self, value: Value) -> News {
  claim @latest == value and @subscribers == old @subscribers
  claim result == if old @latest == value { News.unchanged } else { News.changed(value) }

  if @latest == value { return :unchanged }
  @latest = value
  :changed(value)
}

// This is all that there is to a formula, so moving the value moves its subscriptions, its saved
// values and its half-finished recalculations together.
pub type Formula {
  pub readonly id: CellId,
  pub readonly reads: List<CellId>,
  pub readonly output: Output,
  pub readonly inputs: Inputs = Inputs.new(),
  terms: List<Term>,
}
  claim every cell: CellId { @reads.has(cell) == is_read_by(cell, @terms) }
  claim every method { @is_same_formula(old self) }

pub spec fn Formula.is_same_formula(self, other: Formula) -> Bool {
  @id == other.id
    and @reads == other.reads
    and @terms == other.terms
    and @output.subscribers == other.output.subscribers
}

// Returns whether all that it holds is true, and it has a round for each revision up to `as_of` in
// which it may have changed and hasn't yet reported.
pub spec fn Formula.follows(self, history: History, as_of: Revision) -> Bool {
  history.is_real()
    and terms_of(history.cells, @id) == @terms
    and (every cell in @reads {
      @inputs.follows(cell, history) and @inputs.newest(cell, history) == history.at(as_of, cell)
    })
    and (every at, round in @inputs.rounds {
      0 <= round.revision < history.rounds.size
        and @value_after(at, history) == history.at(round.revision - 1, @id)
    })
    and @value_after(@inputs.rounds.size, history) == history.at(as_of, @id)
}

// Returns its own value once this many of the open rounds have finished.
spec fn Formula.value_after(self, rounds: Int, history: History) -> Value? {
  if 0 < rounds <= @inputs.rounds.size {
    history.at(@inputs.rounds[rounds - 1].revision, @id)
  } else {
    @output.latest
  }
}

// A formula can ignore a revision that doesn't touch it.
pub proof fn Formula.may_skip(self, history: History, revision: Revision, touched: Set<CellId>) {
  require @follows(history, revision - 1)
    and history.confirms(revision, touched)
    and not touched.has(@id)

  claim @follows(history, revision)
}

pub fn Formula.new(model: Model, id: CellId) -> Formula {
  claim result.id == id and result.output == Output.new(model, id)
  claim every history: History {
    if history.is_real() and history.cells == model.cells { result.follows(history, -1) }
  }

  :formula(terms) = model.cell(id).definition else panic("the cell is a formula")
  Formula { id, reads: inputs_of(terms), output: Output.new(model, id), terms }
}

// `touched` has every cell that the revision's edits can reach, which confirms that the rest are
// unchanged.
pub fn Formula.open(edit self, revision: Revision, touched: Set<CellId>) {
  claim every cell: CellId, history: History {
    unchanged_until = if touched.has(cell) { revision - 1 } else { revision }
    if @reads.has(cell)
        and (old @inputs).follows(cell, history)
        and (old @inputs).newest(cell, history) == history.at(unchanged_until, cell) {
      @inputs.follows(cell, history) and @inputs.newest(cell, history) == history.at(revision, cell)
    }
  }

  claim every history: History {
    if (old self).follows(history, revision - 1) and history.confirms(revision, touched) {
      @follows(history, revision)
    }
  }

  // It awaits the touched inputs and no others, and its earlier work is left alone.
  claim @has_opened(old self, revision, touched)
  claim @inputs.revisions() == (old @inputs).revisions() + [revision]

  @inputs.open(revision, @reads.filter(input => touched.has(input)))
}

// Returns whether this is that formula, with its subscribers, its saved values and its unfinished
// work all as they were. It may have opened more rounds since.
pub spec fn Formula.continues(self, before: Formula) -> Bool {
  @is_same_formula(before)
    and @output == before.output
    and identical(@inputs.saved, before.inputs.saved)
    and @inputs.rounds.size >= before.inputs.rounds.size
    and every at, round in before.inputs.rounds { identical(@inputs.rounds[at], round) }
}

spec fn Formula.has_opened(
  self,
  before: Formula,
  revision: Revision,
  touched: Set<CellId>,
) -> Bool {
  earlier = before.inputs.rounds
  @continues(before)
    and @inputs.rounds.size == earlier.size + 1
    and @inputs.rounds[earlier.size].revision == revision
    and every cell: CellId {
      @inputs.rounds[earlier.size].awaited.has(cell) == (@reads.has(cell) and touched.has(cell))
    }
}

pub fn Formula.hear(edit self, report: Report) {
  claim @inputs.has_heard(old @inputs, report)
  claim every history: History, as_of: Revision {
    if (old self).follows(history, as_of) and report.is_true(history) { @follows(history, as_of) }
  }

  @inputs.hear(report)
}

// Works out the oldest unfinished revision, unless it still awaits an input.
pub fn Formula.recalculate(edit self) -> Report? {
  // It reports as soon as it has heard from every input that it awaited, and never before.
  claim (result is not none) == (old @inputs).is_ready()
  claim match result {
    some(report) => report.cell == @id
      and report.revision == (old @inputs.rounds)[0].revision
      and identical(@inputs.rounds.items(), (old @inputs.rounds).items()[1..])
    none => identical(self, old self)
  }

  // A formula that has been told the truth reports the truth.
  claim every history: History, as_of: Revision {
    if (old self).follows(history, as_of) {
      @follows(history, as_of) and if result is some(report) { report.is_true(history) }
    }
  }

  // What it reports is worked out from the saved values, and those are all of the report's
  // revision.
  claim if result is some(report) {
    value = value_from(@terms, @inputs)
    match report.news {
      :changed(reported) => reported == value
      :unchanged => old @output.latest == value
    }
  }

  claim every cell: CellId, history: History {
    if (old @inputs).follows(cell, history) {
      @inputs.follows(cell, history)
        and @inputs.newest(cell, history) == (old @inputs).newest(cell, history)
        and if result is some(report) {
          @inputs.saved.get(cell) == history.at(report.revision, cell)
        }
    }
  }

  revision = try @inputs.finish_round()
  value = value_from(@terms, @inputs)
  prove every history: History, as_of: Revision {
    if (old self).follows(history, as_of) { value == history.at(revision, @id) }
  } by {
    prove value == truth.worked_out(@terms, history.sheet(revision))
    prove truth.is_settled(history.cells, history.sheet(revision))
  }

  Report { cell: @id, revision, news: @output.update(value) }
}

fn value_from(terms: [Term], inputs: Inputs) -> Value {
  claim every history: History, revision: Revision {
    if every cell: CellId {
      if is_read_by(cell, terms) { inputs.saved.get(cell) == history.at(revision, cell) }
    } {
      result == truth.worked_out(terms, history.sheet(revision))
    }
  }

  evaluate(terms, input => inputs.value_of(input))
}
