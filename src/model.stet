// A budget model, and what one machine makes of it. A cell is either an assumption, which analysts
// edit, or a formula over other cells.
import graph
import ./money { Money, Percent }
import ./truth { History, Sheet, is_read_by, reads, terms_of, value_in, worked_out }

// A cell's position in its model.
pub type CellId = distinct Int

// Revision 0 is the opening budget, and each round of edits makes the next one.
pub type Revision = Int

// As in a spreadsheet, an amount that's too large spoils every formula that reads it.
pub type Value = amount(Money) | percent(Percent) | overflow

pub type Rate = whole | fixed(Percent) | cell(CellId)

// A share of a cell's amount, which a formula adds or subtracts.
pub data Term { base: CellId, rate: Rate = :whole, is_subtracted: Bool = false }

pub type Terms = List<Term> where it.size > 0
pub type Definition = assumption(Value) | formula(Terms)
pub data Cell { name: Text, definition: Definition, is_marked_total: Bool = false }
pub data Edit { cell: CellId, value: Value }
pub data EditRound { edits: List<Edit> = [] }
pub data Total { cell: CellId, value: Value }

// One revision's totals, in the order of their cells.
pub type Row = List<Total>

// Each of these formulas reads the next, and the last reads the first.
pub data Circular { names: List<Text> }

pub type Model {
  pub readonly cells: List<Cell>,
  pub readonly totals: List<CellId>,
  readers: List<List<CellId>>,
  inputs_first: List<CellId>,
  ranks: ProofOnly<List<Int>>,  // each cell's place in that order
}
  claim is_inputs_first(@cells, @inputs_first, @ranks)
  claim lists_readers(@cells, @readers)

spec fn lists_readers(cells: [Cell], readers: [List<CellId>]) -> Bool {
  readers.size == cells.size and every at, each in readers {
    every formula: CellId { each.has(formula) == reads(cells, formula, CellId(at)) }
  }
}

// Returns whether the order has each cell once, after all of its inputs.
spec fn is_inputs_first(cells: [Cell], order: [CellId], ranks: [Int]) -> Bool {
  order.size == cells.size
    and ranks.size == cells.size
    and (every rank, cell in order { 0 <= Int(cell) < cells.size and ranks[Int(cell)] == rank })
    and (every at, rank in ranks { 0 <= rank < order.size and Int(order[rank]) == at })
    and every formula: CellId, input: CellId {
      if reads(cells, formula, input) {
        0 <= Int(input) < cells.size and ranks[Int(input)] < ranks[Int(formula)]
      }
    }
}

pub fn Model.new(take cells: List<Cell>) -> Model {
  claim if succeeds {
    result.cells == old cells
      and every id: CellId { result.totals.has(id) == truth.is_total(result.cells, id) }
  }

  inputs = cells.map(cell => cell.inputs().map(input => Int(input)))
  order = graph.Graph.of_lists(inputs).reverse_toposort() catch cycle {
    fail Circular { names: cycle.nodes.map(at => cells[at].name) }
  }

  readers = readers_in(cells)
  inputs_first = order.map(at => CellId(Int(at)))
  ranks = checked_ranks(cells, inputs_first)
  var model = Model { cells, totals: [], readers, inputs_first, ranks: proof_only(ranks) }
  model.totals = model.ids().filter(id => model.is_total(id))
  model
}

fn readers_in(cells: [Cell]) -> List<List<CellId>> {
  claim lists_readers(cells, result)

  var readers = List.filled(cells.size, List<CellId>())
  for at, cell in cells {
    invariant readers.size == cells.size and every input, each in readers {
      every formula: CellId {
        each.has(formula) == (Int(formula) < at and reads(cells, formula, CellId(input)))
      }
    }

    inputs = cell.inputs()
    spec before = readers
    for done, input in inputs {
      invariant readers.size == cells.size and every other, each in readers {
        every formula: CellId {
          each.has(formula)
            == (before[other].has(formula)
              or (Int(formula) == at and inputs[..done].has(CellId(other))))
        }
      }

      readers[Int(input)].push(CellId(at))
    }
  }

  readers
}

// The graph library doesn't claim that a graph has the edges that it was given, so its order is
// checked here.
fn checked_ranks(cells: [Cell], order: [CellId]) -> List<Int> {
  claim is_inputs_first(cells, order, result)

  var ranks = List.filled(cells.size, -1)
  for rank, cell in order {
    invariant every at, each in ranks {
      each == -1 or (0 <= each < rank and Int(order[each]) == at)
    }

    invariant every formula: CellId, input: CellId {
      if reads(cells, formula, input) and ranks[Int(formula)] >= 0 {
        0 <= Int(input) < cells.size and 0 <= ranks[Int(input)] < ranks[Int(formula)]
      }
    }

    if ranks[Int(cell)] >= 0 or cells[Int(cell)].inputs().any(input => ranks[Int(input)] < 0) {
      panic("each cell comes once, after its inputs")
    }

    ranks[Int(cell)] = rank
  }

  if order.size != cells.size or ranks.has(-1) { panic("the order has every cell") }
  ranks
}

pub fn Model.ids(self) -> List<CellId> { List.filled_by(@cells.size, at => CellId(at)) }

// A formula that nothing reads is a total even if it isn't marked, so every formula feeds a total.
pub fn Model.is_total(self, id: CellId) -> Bool {
  claim result == truth.is_total(@cells, id)

  cell = @cell(id)
  cell.definition is :formula(_) and (cell.is_marked_total or @readers_of(id).is_empty())
}

pub fn Model.cell(self, id: CellId) -> read Cell { @cells[Int(id)] }

// Returns the formulas that read this cell.
pub fn Model.readers_of(self, cell: CellId) -> [CellId] { @readers[Int(cell)] }

// Returns the edited cells, and every formula that depends on one of them.
pub fn Model.touched_by(self, round: EditRound) -> Set<CellId> {
  claim every change in round.edits { result.has(change.cell) }
  claim truth.has_all_readers(@cells, result)

  // No cell that's left out can have changed.
  claim every history: History, revision: Revision, cell: CellId {
    if history.is_real()
        and history.cells == @cells
        and identical(history.rounds.get(revision), some(round))
        and not result.has(cell) {
      history.is_unchanged(revision, cell)
    }
  } by {
    untouched_is_unchanged(self, result, history, revision, cell)
  }

  graph.reachable(round.edits.map(change => change.cell), cell => copy @readers_of(cell))
}

// By induction along the order in which inputs come first. Revision 0 touches every cell.
proof fn untouched_is_unchanged(
  model: Model,
  touched: Set<CellId>,
  history: History,
  revision: Revision,
  cell: CellId,
) {
  require history.is_real() and history.cells == model.cells and 0 <= revision < history.rounds.size
  require every change in history.rounds[revision].edits { touched.has(change.cell) }
  require truth.has_all_readers(model.cells, touched) and not touched.has(cell)
  decreases model.ranks.get(Int(cell)) else 0

  claim history.is_unchanged(revision, cell)
  claim if 0 <= Int(cell) < model.cells.size { revision > 0 }

  if terms_of(model.cells, cell) is some(terms) {
    untouched_is_unchanged(model, touched, history, revision, terms[0].base)
    prove every input: CellId {
      if reads(model.cells, cell, input) { history.is_unchanged(revision, input) }
    } by {
      untouched_is_unchanged(model, touched, history, revision, input)
    }

    truth.same_inputs_same_value(terms, history.sheet(revision), history.sheet(revision - 1))
  }
}

// In the order that they first appear.
pub fn Model.departments(self) -> Set<Text> { Set.of(@cells.map(cell => Text(cell.department()))) }

// Returns the round that makes revision 0, which sets every assumption.
pub fn Model.opening_round(self) -> EditRound {
  claim truth.is_round_for(@cells, result)
  claim every at, cell in @cells {
    if cell.definition is :assumption(value) { result.edits.has(Edit { cell: CellId(at), value }) }
  }

  var edits = List<Edit>()
  for at, cell in @cells {
    invariant truth.are_edits_for(@cells, edits) and every change in edits { Int(change.cell) < at }

    if cell.definition is :assumption(value) { edits.push(Edit { cell: CellId(at), value }) }
  }

  EditRound { edits }
}

// The single-machine calculation. It works out every formula afresh after each round of edits, and
// returns each revision's totals.
pub fn calculate(model: Frozen<Model>, rounds: [EditRound]) -> List<Row> {
  // Each row has the totals of a sheet on which every formula agrees with its inputs, after exactly
  // that revision's edits.
  claim if truth.are_rounds_for(model.cells, rounds) {
    any history: History {
      history.cells == model.cells
        and identical(history.rounds, rounds)
        and history.is_real()
        and result.size == rounds.size
        and history.has_totals(result)
    }
  }

  var values = List<Value?>.filled(model.cells.size, none), revisions = List<Row>()
  spec var history = History { cells: model.cells, rounds, sheets: [] }
  for revision, round in rounds {
    invariant history.cells == model.cells and identical(history.rounds, rounds)
    invariant revisions.size == revision
      and history.sheets.size == revision
      and values.size == model.cells.size
    invariant every cell: CellId { value_in(values, cell) == history.at(revision - 1, cell) }
    invariant history.has_totals(revisions)
    invariant if truth.are_rounds_for(model.cells, rounds) { history.is_real_before(revision) }

    apply(edit values, round.edits)
    model.settle(edit values)
    spec history = History { ..history, sheets: history.sheets + [values] }
    revisions.push(model.totals.map(cell => Total { cell, value: known(values, cell) }))
  }

  revisions
}

fn apply(edit values: Sheet, edits: [Edit]) {
  claim values.size == old values.size
  claim if truth.sets_none_twice(edits) {
    every change in edits { value_in(values, change.cell) == change.value }
  }

  claim every cell: CellId {
    truth.sets(edits, cell) or value_in(values, cell) == value_in(old values, cell)
  }

  for change in edits { values[Int(change.cell)] = change.value }
}

// Works out every formula, and leaves the assumptions alone.
fn Model.settle(self, edit values: Sheet) {
  claim values.size == old values.size and truth.is_settled(@cells, values)
  claim every cell: CellId {
    if terms_of(@cells, cell) is none { value_in(values, cell) == value_in(old values, cell) }
  }

  for rank, id in @inputs_first {
    invariant every cell: CellId {
      match terms_of(@cells, cell) {
        some(terms) =>
          @ranks[Int(cell)] >= rank or value_in(values, cell) == worked_out(terms, values)
        none => value_in(values, cell) == value_in(old values, cell)
      }
    }

    if @cell(id).definition is :formula(terms) {
      spec before = values
      values[Int(id)] = evaluate(terms, input => known(values, input))
      proof truth.others_keep_their_value(@cells, id, before, values)
    }
  }
}

fn known(values: [Value?], cell: CellId) -> Value {
  values[Int(cell)] else panic("the first round sets every assumption, and inputs come first")
}

pub fn Cell.department(self) -> Str { @name.cut('.').0 }

// Returns the cells that this one reads, each once.
pub fn Cell.inputs(self) -> List<CellId> {
  claim every cell: CellId {
    result.has(cell) == (@definition is :formula(terms) and is_read_by(cell, terms))
  }

  :formula(terms) = @definition else return []
  var inputs = Set<CellId>()
  for at, term in terms {
    invariant every cell: CellId { inputs.has(cell) == is_read_by(cell, terms[..at]) }

    inputs.add(term.base)
    if term.rate is :cell(rate) { inputs.add(rate) }
  }

  inputs.into_list()
}

// The sum is exact, so the order of the terms never decides whether it overflows.
pub fn evaluate(terms: [Term], value_of: fn(CellId) -> Value) -> Value {
  claim every sheet: Sheet {
    if takes_from(sheet, terms, value_of) { result == worked_out(terms, sheet) }
  }

  var cents = i128(0)
  for at, term in terms {
    invariant every sheet: Sheet {
      if takes_from(sheet, terms, value_of) {
        cents == terms[..at].sum(each => truth.signed_cents(each, sheet))
          and terms[..at].all(each => truth.is_in_range(each, sheet))
      }
    }

    part = term.amount(value_of) else return :overflow
    if term.is_subtracted { cents -= part.units } else { cents += part.units }
  }

  :amount(Money.units(Int.of(cents) else return :overflow))
}

spec fn takes_from(sheet: [Value?], terms: [Term], value_of: fn(CellId) -> Value) -> Bool {
  every cell: CellId {
    if is_read_by(cell, terms) and value_of(cell) returns value { value_in(sheet, cell) == value }
  }
}

// Returns none on overflow.
fn Term.amount(self, value_of: fn(CellId) -> Value) -> Money? {
  base = match value_of(@base) {
    :amount(amount) => amount
    :overflow => return none
    :percent(_) => panic("a term's base is an amount")
  }

  match @rate {
    :whole => base
    :fixed(rate) => money.share(base, rate)
    :cell(cell) => {
      :percent(rate) = value_of(cell) else panic("a term's rate is a percentage")
      money.share(base, rate)
    }
  }
}
