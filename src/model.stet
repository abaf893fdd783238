// A budget model, and what one machine makes of it. A cell is either an assumption, which analysts
// edit, or a formula over other cells.
import graph
import ./money { Money, Percent }
import ./truth { History, Sheet, is_read_by, reads, terms_of, value_in, worked_out }

// A cell's position in its model. A name that's dropped and added again gets a new one.
pub type CellId = distinct Int

// Revision 0 is the opening budget, and each round of edits makes the next one.
pub type Revision = Int

// As in a spreadsheet, an amount that's too large spoils every formula that reads it.
pub type Value = amount(Money) | percent(Percent) | overflow

pub type Rate = whole | fixed(Percent) | cell(CellId)

// A share of a cell's amount, which a formula adds or subtracts.
pub data Term { base: CellId, rate: Rate = :whole, is_subtracted: Bool = false }

pub type Terms = List<Term> where it.size > 0
pub type Definition = assumption(Value) | formula(Terms) | dropped
pub data Cell { name: Text, definition: Definition, is_marked_total: Bool = false }
pub data Edit { cell: CellId, value: Value }

// One `edit` line, which is taken whole.
pub data EditRound {
  edits: List<Edit> = [],                      // These also give new assumptions their values.
  added: List<Cell> = [],                      // These take the next ids.
  redefined: Map<CellId, Definition> = Map(),  // what's rewritten or dropped
}

pub fn EditRound.has_amendments(self) -> Bool { not @added.is_empty() or not @redefined.is_empty() }

pub data Total { cell: CellId, value: Value }

// One revision's totals, in the order of their cells.
pub type Row = Frozen<List<Total>>

// Each of these formulas reads the next, and the last reads the first.
pub data Circular { names: List<Text> }

pub type Model {
  pub readonly cells: List<Cell>,
  pub readonly totals: Frozen<List<CellId>>,
  readers: List<List<CellId>>,
  ranks: List<Size>,  // A cell is worked out after those with lower ranks.
  next_rank: Size,
}
  claim is_inputs_first(@cells, @ranks)
  claim lists_readers(@cells, @readers)
  claim truth.are_totals(@cells, @totals)

spec fn lists_readers(cells: [Cell], readers: [List<CellId>]) -> Bool {
  readers.size == cells.size and every at, each in readers {
    every formula: CellId { each.has(formula) == reads(cells, formula, CellId(at)) }
  }
}

spec fn is_inputs_first(cells: [Cell], ranks: [Size]) -> Bool {
  ranks.size == cells.size and every formula: CellId, input: CellId {
    if reads(cells, formula, input) { is_below(ranks, input, formula) }
  }
}

spec fn is_below(ranks: [Size], input: CellId, formula: CellId) -> Bool {
  0 <= Int(input) < ranks.size
    and 0 <= Int(formula) < ranks.size
    and ranks[Int(input)] < ranks[Int(formula)]
}

pub fn Model.new(take cells: List<Cell>) -> Model {
  claim if succeeds { result.cells == old cells }

  inputs = cells.map(cell => cell.definition.inputs().map(input => Int(input)))
  order = graph.Graph.of_lists(inputs).reverse_toposort() catch cycle {
    fail Circular { names: cycle.nodes.map(at => cells[at].name) }
  }

  var readers = List.filled(cells.size, List<CellId>()), ranks = List<Size>.filled(cells.size, 0)
  ids = ids_from(0, cells.size)
  link(edit readers, cells, ids)
  for rank, at in order { ranks[Int(at)] = rank }
  check_ranks(cells, ranks, ids)
  totals = Frozen.of(totals_among(ids, cells, readers))
  Model { cells, totals, readers, ranks, next_rank: order.size }
}

// Takes a round's amendments together. The work depends on what they change and reach, and on the
// number of totals.
pub fn Model.amend(edit self, round: EditRound) {
  claim if succeeds {
    @cells == truth.amended(old @cells, round)
  } else {
    identical(self, old self)
  }

  amended = round.redefined.keys() + ids_from(@cells.size, round.added.size)
  reached = graph.reachable(amended, cell => copy (@readers.get(Int(cell)) else []))
  order = @order_after(round, reached)

  prove every formula: CellId, input: CellId {
    if reads(@cells, formula, input) and reached.has(input) { reached.has(formula) }
  }

  former_inputs = unlink(edit @readers, @cells, round.redefined)
  redefine(edit @cells, round)
  @readers.grow_to(@cells.size, [])
  link(edit @readers, @cells, amended)
  prove lists_readers(@cells, @readers)

  // Nothing else reads the cells that were reached, so they can go after all the rest.
  rank_last(edit @ranks, @next_rank, @cells, reached, order)
  @next_rank += order.size
  prove every id: CellId {
    if truth.is_total(@cells, id) and not amended.has(id) and not former_inputs.has(id) {
      truth.is_total(old @cells, id)
    }
  } by {
    prove every other: CellId {
      if reads(old @cells, other, id) { reads(@cells, other, id) }
    }
  }

  candidates = former_inputs.union(Set.of(amended)).union(Set.of(@totals)).into_list()
  prove every id: CellId {
    if truth.is_total(@cells, id) { candidates.has(id) }
  }

  @totals = Frozen.of(totals_among(candidates, @cells, @readers))
}

fn totals_among(ids: [CellId], cells: [Cell], readers: [List<CellId>]) -> List<CellId> {
  proved require lists_readers(cells, readers)
  claim every id: CellId {
    result.has(id) == (ids.has(id) and truth.is_total(cells, id))
  }

  ids.filter(id => is_total(cells, readers, id)).sorted()
}

// `order` has positions in `moved`.
fn rank_last(edit ranks: List<Size>, first: Size, cells: [Cell], moved: Set<CellId>, order: [u32]) {
  claim if old ranks.size <= cells.size and every formula: CellId, input: CellId {
    if reads(cells, formula, input) and not moved.has(formula) {
      is_below(old ranks, input, formula) and not moved.has(input)
    }
  } {
    is_inputs_first(cells, ranks)
  }

  ranks.grow_to(cells.size, 0)
  spec before = ranks
  for rank, at in order {
    invariant ranks.size == before.size
      and every each, was in before { moved.has(CellId(each)) or ranks[each] == was }

    ranks[Int(moved.key_at(Int(at)))] = first + rank
  }

  check_ranks(cells, ranks, moved.keys())
}

// Returns the positions of these cells, with each after those that it will read.
fn Model.order_after(self, round: EditRound, cells: Set<CellId>) -> List<u32> {
  inputs = cells.map(id => {
    definition = round.redefined.get(id) else @cell_or_added(id, round).definition
    definition.inputs().filter_map(input => cells.position(input))
  })

  graph.Graph.of_lists(inputs).reverse_toposort() catch cycle {
    names = cycle.nodes.map(at => @cell_or_added(cells.key_at(Int(at)), round).name)
    fail Circular { names }
  }
}

fn Model.cell_or_added(self, id: CellId, round: EditRound) -> read Cell {
  if Int(id) < @cells.size { @cell(id) } else { round.added[Int(id) - @cells.size] }
}

fn redefine(edit cells: List<Cell>, round: EditRound) {
  claim cells == truth.amended(old cells, round)
  claim cells.size == old cells.size + round.added.size
  claim every id: CellId {
    if not round.redefined.has(id) and not (old cells.size <= Int(id) < cells.size) {
      terms_of(cells, id) == terms_of(old cells, id)
    }
  }

  for id, definition in round.redefined { cells[Int(id)].definition = definition }
  cells.extend(round.added)
}

// Takes these cells off their inputs' lists of readers, and returns those inputs.
fn unlink(
  edit readers: List<List<CellId>>,
  cells: [Cell],
  redefined: Map<CellId, Definition>,
) -> Set<CellId> {
  proved require lists_readers(cells, readers)
  claim readers.size == cells.size and every at, each in readers {
    every formula: CellId {
      each.has(formula) == (reads(cells, formula, CellId(at)) and not redefined.has(formula))
    }
  }

  claim every formula: CellId, input: CellId {
    if redefined.has(formula) and reads(cells, formula, input) { result.has(input) }
  }

  inputs = Set.of(redefined.keys().flat_map(id => cells[Int(id)].definition.inputs()))
  prove every formula: CellId, input: CellId {
    if redefined.has(formula) and reads(cells, formula, input) { inputs.has(input) }
  }

  for input in inputs {
    invariant readers.size == cells.size and every at, each in readers {
      is_done = inputs.has(CellId(at)) and not _rest.has(CellId(at))
      every formula: CellId {
        each.has(formula)
          == (reads(cells, formula, CellId(at)) and not (is_done and redefined.has(formula)))
      }
    }

    readers[Int(input)].retain(reader => not redefined.has(reader))
  }

  inputs
}

// Puts these cells on their inputs' lists of readers.
fn link(edit readers: List<List<CellId>>, cells: [Cell], ids: [CellId]) {
  claim readers.size == old readers.size and every input, each in readers {
    every formula: CellId {
      each.has(formula)
        == ((old readers)[input].has(formula)
          or (ids.has(formula) and reads(cells, formula, CellId(input))))
    }
  }

  for id in ids {
    inputs = cells[Int(id)].definition.inputs()
    spec before = readers
    for done, input in inputs {
      invariant readers.size == before.size and every other, each in readers {
        every formula: CellId {
          each.has(formula)
            == (before[other].has(formula) or (formula == id and inputs[..done].has(CellId(other))))
        }
      }

      readers[Int(input)].push(id)
    }
  }
}

// The graph library doesn't claim that a graph has the edges that it was given, so its order is
// checked here.
fn check_ranks(cells: [Cell], ranks: [Size], ids: [CellId]) {
  claim every formula: CellId, input: CellId {
    if ids.has(formula) and reads(cells, formula, input) { is_below(ranks, input, formula) }
  }

  for id in ids {
    if cells[Int(id)].definition.inputs().any(input => ranks[Int(input)] >= ranks[Int(id)]) {
      panic("each cell comes after its inputs")
    }
  }
}

pub fn ids_from(first: Size, count: Size) -> List<CellId> {
  claim every id: CellId { result.has(id) == (first <= Int(id) < first + count) }

  List.filled_by(count, at => CellId(first + at))
}

pub fn Model.ids(self) -> List<CellId> { List.filled_by(@cells.size, at => CellId(at)) }

pub fn Model.is_total(self, id: CellId) -> Bool {
  claim result == truth.is_total(@cells, id)

  is_total(@cells, @readers, id)
}

// A formula that nothing reads is a total even if it isn't marked, so every formula feeds a total.
fn is_total(cells: [Cell], readers: [List<CellId>], id: CellId) -> Bool {
  claim if lists_readers(cells, readers) { result == truth.is_total(cells, id) }

  cell = cells[Int(id)]
  cell.definition is :formula(_) and (cell.is_marked_total or readers[Int(id)].is_empty())
}

pub fn Model.cell(self, id: CellId) -> read Cell { @cells[Int(id)] }

// Returns the formulas that read this cell.
pub fn Model.readers_of(self, cell: CellId) -> [CellId] { @readers[Int(cell)] }

// Returns the cells that a round sets, adds or rewrites, and every formula that depends on one of
// them. The model has to have taken that round's amendments.
pub fn Model.touched_by(self, round: EditRound) -> Set<CellId> {
  claim every change in round.edits { result.has(change.cell) }
  claim truth.has_all_readers(@cells, result) and has_definitions(result, round, @cells)

  // No cell that's left out can have changed.
  claim every history: History, revision: Revision, cell: CellId {
    if history.is_real()
        and history.cells_in(revision) == @cells
        and identical(history.rounds.get(revision), some(round))
        and not result.has(cell) {
      history.is_unchanged(revision, cell)
    }
  } by {
    untouched_is_unchanged(self, result, history, revision, cell)
  }

  starts = round.edits.map(change => change.cell)
    + round.redefined.keys().filter(id => @cell(id).definition is :formula(_))
    + ids_from(@cells.size - round.added.size, round.added.size)

  graph.reachable(starts, cell => copy @readers_of(cell))
}

// Returns whether the set has every formula that the round added or rewrote.
spec fn has_definitions(set: Set<CellId>, round: EditRound, cells: [Cell]) -> Bool {
  every id: CellId {
    if terms_of(cells, id) is not none
        and (round.redefined.has(id) or Int(id) >= cells.size - round.added.size) {
      set.has(id)
    }
  }
}

// By induction along the order in which inputs come first. Revision 0 touches every cell.
proof fn untouched_is_unchanged(
  model: Model,
  touched: Set<CellId>,
  history: History,
  revision: Revision,
  cell: CellId,
) {
  require history.is_real() and 0 <= revision < history.rounds.size
  require history.cells_in(revision) == model.cells
  require every change in history.rounds[revision].edits { touched.has(change.cell) }
  require has_definitions(touched, history.rounds[revision], model.cells)
  require truth.has_all_readers(model.cells, touched) and not touched.has(cell)
  decreases model.ranks.get(Int(cell)) else 0

  claim history.is_unchanged(revision, cell)
  claim if 0 <= Int(cell) < model.cells.size { revision > 0 }

  if terms_of(model.cells, cell) is some(terms) {
    untouched_is_unchanged(model, touched, history, revision, terms[0].base)
    prove every input: CellId {
      if reads(model.cells, cell, input) { history.is_unchanged(revision, input) }
    } by {
      untouched_is_unchanged(model, touched, history, revision, input)
    }

    truth.same_inputs_same_value(terms, history.sheet(revision), history.sheet(revision - 1))
  }
}

// In the order that they first appear.
pub fn Model.departments(self) -> Set<Text> { Set.of(@cells.map(cell => Text(cell.department()))) }

// Returns the round that makes revision 0, which sets every assumption.
pub fn Model.opening_round(self) -> EditRound {
  claim truth.is_round_for(@cells, result)
    and result.added.is_empty()
    and result.redefined.is_empty()
  claim every at, cell in @cells {
    if cell.definition is :assumption(value) { result.edits.has(Edit { cell: CellId(at), value }) }
  }

  var edits = List<Edit>()
  for at, cell in @cells {
    invariant truth.are_edits_for(@cells, edits) and every change in edits { Int(change.cell) < at }

    if cell.definition is :assumption(value) { edits.push(Edit { cell: CellId(at), value }) }
  }

  EditRound { edits }
}

// The single-machine calculation. It works out every formula afresh after each round of edits, and
// returns each revision's totals.
pub fn calculate(opening: Frozen<Model>, rounds: [EditRound]) -> List<Row> {
  // Each row has the totals of a sheet on which every formula agrees with its inputs, after exactly
  // that revision's edits and amendments.
  claim if truth.are_rounds_for(opening.cells, rounds) {
    any history: History {
      history.cells == opening.cells
        and identical(history.rounds, rounds)
        and history.is_real()
        and result.size == rounds.size
        and history.has_totals(result)
    }
  }

  var model = copy opening, order = opening.in_order(opening.ids())
  var values = List<Value?>.filled(opening.cells.size, none), revisions = List<Row>()
  spec var history = History { cells: opening.cells, rounds, versions: [], sheets: [] }
  for revision, round in rounds {
    invariant history.cells == opening.cells and identical(history.rounds, rounds)
    invariant revisions.size == revision
      and history.sheets.size == revision
      and history.versions.size == revision
      and values.size == model.cells.size
    invariant model.cells == history.cells_in(revision - 1)
    invariant model.cells == truth.cells_after(opening.cells, rounds[..revision])
    invariant if truth.are_rounds_for(opening.cells, rounds) { model.is_order(order) }
    invariant every cell: CellId { value_in(values, cell) == history.at(revision - 1, cell) }
    invariant history.has_totals(revisions)
    invariant if truth.are_rounds_for(opening.cells, rounds) { history.is_real_before(revision) }

    if round.has_amendments() {
      order.append(ids_from(model.cells.size, round.added.size))
      take_amendments(edit model, round)
      order = model.in_order(order)
      values.grow_to(model.cells.size, none)
    }

    apply(edit values, round.edits)
    model.settle(order, edit values)
    spec history = History {
      ..history,
      versions: history.versions + [model.cells],
      sheets: history.sheets + [values],
    }

    revisions.push(Frozen.of(model.totals.map(cell => Total { cell, value: known(values, cell) })))
  }

  revisions
}

// This is for a round that was checked when it was read. A shared model is copied first.
pub fn take_amendments(edit model: Frozen<Model>, round: EditRound) {
  claim model.cells == truth.amended(old model.cells, round)

  model.edit_value(own => own.amend(round)) catch _ { panic("a round leaves no circle") }
}

// Returns the formulas among these cells, each after its inputs.
fn Model.in_order(self, ids: [CellId]) -> List<CellId> {
  claim if every id: CellId { terms_of(@cells, id) is none or ids.has(id) } { @is_order(result) }

  var formulas = ids.filter(id => @cell(id).definition is :formula(_))
  formulas.sort_by_int(id => @ranks[Int(id)])
  formulas
}

spec fn Model.is_order(self, order: [CellId]) -> Bool {
  (every id: CellId { order.has(id) == (terms_of(@cells, id) is not none) })
    and every j in 0..order.size {
      every i in 0..j { not is_below(@ranks, order[j], order[i]) }
    }
}

fn apply(edit values: Sheet, edits: [Edit]) {
  claim values.size == old values.size
  claim if truth.sets_none_twice(edits) {
    every change in edits { value_in(values, change.cell) == change.value }
  }

  claim every cell: CellId {
    truth.sets(edits, cell) or value_in(values, cell) == value_in(old values, cell)
  }

  for change in edits { values[Int(change.cell)] = change.value }
}

// Works out every formula, and leaves the assumptions alone.
fn Model.settle(self, order: [CellId], edit values: Sheet) {
  claim values.size == old values.size
  claim if @is_order(order) { truth.is_settled(@cells, values) }
  claim every cell: CellId {
    if terms_of(@cells, cell) is none { value_in(values, cell) == value_in(old values, cell) }
  }

  for at, id in order {
    invariant if @is_order(order) {
      every i in 0..at { truth.agrees_with_inputs(@cells, values, order[i]) }
    }

    if @cell(id).definition is :formula(terms) {
      prove if @is_order(order) {
        not is_read_by(id, terms) and every i in 0..at { not reads(@cells, order[i], id) }
      }

      value = evaluate(terms, input => known(values, input))
      prove value == worked_out(terms, values)
      spec before = values
      values[Int(id)] = value

      // The formulas that are already settled don't read this one.
      proof truth.others_keep_their_value(@cells, id, before, values)
    }
  }
}

fn known(values: [Value?], cell: CellId) -> Value {
  values[Int(cell)] else panic("the first round sets every assumption, and inputs come first")
}

pub fn Cell.department(self) -> Str { @name.cut('.').0 }

pub fn Definition.inputs(self) -> List<CellId> {
  claim every cell: CellId {
    result.has(cell) == (self is :formula(terms) and is_read_by(cell, terms))
  }

  if self is :formula(terms) { inputs_of(terms) } else { [] }
}

// Returns the cells that these terms read, each once.
pub fn inputs_of(terms: [Term]) -> List<CellId> {
  claim every cell: CellId { result.has(cell) == is_read_by(cell, terms) }

  var inputs = Set<CellId>()
  for at, term in terms {
    invariant every cell: CellId { inputs.has(cell) == is_read_by(cell, terms[..at]) }

    inputs.add(term.base)
    if term.rate is :cell(rate) { inputs.add(rate) }
  }

  inputs.into_list()
}

// The sum is exact, so the order of the terms never decides whether it overflows.
pub fn evaluate(terms: [Term], value_of: fn(CellId) -> Value) -> Value {
  claim every sheet: Sheet {
    if takes_from(sheet, terms, value_of) { result == worked_out(terms, sheet) }
  }

  var cents = i128(0)
  for at, term in terms {
    invariant every sheet: Sheet {
      if takes_from(sheet, terms, value_of) {
        cents == terms[..at].sum(each => truth.signed_cents(each, sheet))
          and terms[..at].all(each => truth.is_in_range(each, sheet))
      }
    }

    part = term.amount(value_of) else return :overflow
    if term.is_subtracted { cents -= part.units } else { cents += part.units }
  }

  :amount(Money.units(Int.of(cents) else return :overflow))
}

spec fn takes_from(sheet: [Value?], terms: [Term], value_of: fn(CellId) -> Value) -> Bool {
  every cell: CellId {
    if is_read_by(cell, terms) and value_of(cell) returns value { value_in(sheet, cell) == value }
  }
}

// Returns none on overflow.
fn Term.amount(self, value_of: fn(CellId) -> Value) -> Money? {
  base = match value_of(@base) {
    :amount(amount) => amount
    :overflow => return none
    :percent(_) => panic("a term's base is an amount")
  }

  match @rate {
    :whole => base
    :fixed(rate) => money.share(base, rate)
    :cell(cell) => {
      :percent(rate) = value_of(cell) else panic("a term's rate is a percentage")
      money.share(base, rate)
    }
  }
}
