// What the right answers are. Only claims use these definitions, and they call none of the code
// that they judge, so a slip in that code can't change them too.
import ./cells { Subscriber }
import ./model { Cell, CellId, Edit, EditRound, Revision, Row, Term, Value }
import ./money { Money }

// Each cell's value, by its position in the model.
pub type Sheet = List<Value?>

pub spec fn value_in(sheet: [Value?], cell: CellId) -> Value? {
  if 0 <= Int(cell) < sheet.size { sheet[Int(cell)] } else { none }
}

// A budget with its opening cells, and for each revision its cells as amended and its sheet.
pub data History {
  cells: List<Cell>,
  rounds: List<EditRound>,
  versions: List<List<Cell>>,
  sheets: List<Sheet>,
}

pub spec fn History.cells_in(self, revision: Revision) -> [Cell] {
  if 0 <= revision < @versions.size { @versions[revision] } else { @cells }
}

// No cell has a value before revision 0.
pub spec fn History.sheet(self, revision: Revision) -> [Value?] {
  if 0 <= revision < @sheets.size { @sheets[revision] } else { [] }
}

pub spec fn History.at(self, revision: Revision, cell: CellId) -> Value? {
  value_in(@sheet(revision), cell)
}

pub spec fn History.is_unchanged(self, revision: Revision, cell: CellId) -> Bool {
  @at(revision, cell) == @at(revision - 1, cell)
}

// Returns a cell's value as that subscriber should have it, which is none unless it listens.
pub spec fn History.heard(
  self,
  subscriber: Subscriber,
  revision: Revision,
  cell: CellId,
) -> Value? {
  if listens(@cells_in(revision), subscriber, cell) { @at(revision, cell) } else { none }
}

pub spec fn History.are_listening(
  self,
  subscribers: [Subscriber],
  revision: Revision,
  cell: CellId,
) -> Bool {
  every subscriber in subscribers { listens(@cells_in(revision), subscriber, cell) }
}

pub spec fn History.leaves_alone(self, revision: Revision, cell: CellId) -> Bool {
  is_unamended(cell, @cells_in(revision - 1), @cells_in(revision))
}

// Returns whether that revision adds the cell.
pub spec fn History.is_new(self, revision: Revision, cell: CellId) -> Bool {
  @cells_in(revision - 1).size <= Int(cell) < @cells_in(revision).size
    and every subscriber: Subscriber { not listens(@cells_in(revision - 1), subscriber, cell) }
}

// Returns whether it's safe to take every cell outside `touched` as unchanged in that revision.
pub spec fn History.confirms(self, revision: Revision, touched: Set<CellId>) -> Bool {
  0 <= revision < @rounds.size
    and has_all_readers(@cells_in(revision), touched)
    and every cell: CellId { touched.has(cell) or @is_unchanged(revision, cell) }
}

// A cell that isn't a formula never becomes one, and one that's added had no value before.
pub proof fn History.cells_only_grow(self, revision: Revision) {
  require @is_real() and 0 <= revision < @rounds.size

  claim every cell: CellId {
    if is_given(@cells_in(revision - 1), cell) { is_given(@cells_in(revision), cell) }
  }

  claim every cell: CellId {
    if @is_new(revision, cell) { @at(revision - 1, cell) is none }
  }
}

// Returns whether the sheets have the values that the cells really take, round by round.
pub spec fn History.is_real(self) -> Bool {
  opens_with(@cells, @rounds)
    and @versions.size == @rounds.size
    and @sheets.size == @rounds.size
    and @is_real_before(@rounds.size)
}

pub spec fn History.is_real_before(self, end: Revision) -> Bool {
  every revision, round in @rounds {
    if revision < end {
      cells = @cells_in(revision)
      cells == amended(@cells_in(revision - 1), round)
        and is_round_for(@cells_in(revision - 1), round)
        and @sheet(revision).size == cells.size
        and is_edited(cells, @sheet(revision - 1), round.edits, @sheet(revision))
        and is_settled(cells, @sheet(revision))
    }
  }
}

// Returns whether each row has the totals of the revision with the same number.
pub spec fn History.has_totals(self, rows: [Row]) -> Bool {
  every revision, row in rows { @is_row(revision, row) }
}

// Returns whether the row has all of that revision's totals, and nothing else.
pub spec fn History.is_row(self, revision: Revision, row: Row) -> Bool {
  (every total in row {
    is_total(@cells_in(revision), total.cell) and @at(revision, total.cell) == total.value
  })
    and every cell: CellId {
      if is_total(@cells_in(revision), cell) {
        any total in row { total.cell == cell }
      }
    }
}

// Each edit has taken effect, and every other cell that isn't a formula is as it was.
pub spec fn is_edited(cells: [Cell], before: [Value?], edits: [Edit], after: [Value?]) -> Bool {
  (every change in edits { value_in(after, change.cell) == change.value }) and every cell: CellId {
    if terms_of(cells, cell) is none and not sets(edits, cell) {
      value_in(after, cell) == value_in(before, cell)
    }
  }
}

// Every formula agrees with its inputs on the same sheet.
pub spec fn is_settled(cells: [Cell], sheet: [Value?]) -> Bool {
  every cell: CellId { agrees_with_inputs(cells, sheet, cell) }
}

pub spec fn agrees_with_inputs(cells: [Cell], sheet: [Value?], cell: CellId) -> Bool {
  if terms_of(cells, cell) is some(terms) { value_in(sheet, cell) == worked_out(terms, sheet) }
}

// Returns the cells that a round leaves. One that's redefined keeps its name and its mark.
pub spec fn amended(cells: [Cell], round: EditRound) -> [Cell] {
  range_list(0, cells.size).map(at => Cell {
    ..cells[at],
    definition: round.redefined.get(CellId(at)) else cells[at].definition,
  }) + round.added
}

// It's empty if they're too many for any list that the program could hold.
pub spec fn cells_after(cells: [Cell], rounds: [EditRound]) -> [Cell] {
  claim result.size <= Size.max_items()

  after = match rounds.last() {
    some(last) => amended(cells_after(cells, rounds[..rounds.size - 1]), last)
    none => cells
  }

  if after.size <= Size.max_items() { after } else { [] }
}

// Each round suits the cells that those before it left.
pub spec fn are_rounds_for(cells: [Cell], rounds: [EditRound]) -> Bool {
  opens_with(cells, rounds)
    and every at, round in rounds { is_round_for(cells_after(cells, rounds[..at]), round) }
}

// The first round amends nothing, and sets every cell that isn't a formula.
pub spec fn opens_with(cells: [Cell], rounds: [EditRound]) -> Bool {
  if rounds.first() is some(first) {
    first.added.is_empty() and first.redefined.is_empty() and every cell: CellId {
      if is_given(cells, cell) { sets(first.edits, cell) }
    }
  }
}

// A round may drop any cell, but it only rewrites formulas, and they stay formulas.
pub spec fn is_round_for(cells: [Cell], round: EditRound) -> Bool {
  are_edits_for(amended(cells, round), round.edits) and every id, definition in round.redefined {
    0 <= Int(id) < cells.size
      and (definition is :dropped
        or (definition is :formula(_) and terms_of(cells, id) is not none))
  }
}

// A round sets only assumptions, and none twice.
pub spec fn are_edits_for(cells: [Cell], edits: [Edit]) -> Bool {
  (every change in edits { is_assumption(cells, change.cell) }) and sets_none_twice(edits)
}

pub spec fn sets_none_twice(edits: [Edit]) -> Bool {
  every j in 0..edits.size {
    every i in 0..j { edits[i].cell != edits[j].cell }
  }
}

pub spec fn sets(edits: [Edit], cell: CellId) -> Bool {
  any change in edits { change.cell == cell }
}

pub spec fn is_assumption(cells: [Cell], cell: CellId) -> Bool {
  0 <= Int(cell) < cells.size and cells[Int(cell)].definition is :assumption(_)
}

// Returns whether a cell is an assumption, or has been dropped.
pub spec fn is_given(cells: [Cell], cell: CellId) -> Bool {
  0 <= Int(cell) < cells.size and terms_of(cells, cell) is none
}

// Returns none unless the cell is a formula.
pub spec fn terms_of(cells: [Cell], cell: CellId) -> [Term]? {
  if 0 <= Int(cell) < cells.size and cells[Int(cell)].definition is :formula(terms) {
    terms
  } else {
    none
  }
}

pub spec fn reads(cells: [Cell], formula: CellId, input: CellId) -> Bool {
  terms_of(cells, formula) is some(terms) and is_read_by(input, terms)
}

// The totals are the formulas that are marked, and those that nothing reads.
pub spec fn is_total(cells: [Cell], cell: CellId) -> Bool {
  terms_of(cells, cell) is not none
    and (cells[Int(cell)].is_marked_total or every other: CellId { not reads(cells, other, cell) })
}

pub spec fn are_totals(cells: [Cell], ids: [CellId]) -> Bool {
  every cell: CellId { ids.has(cell) == is_total(cells, cell) }
}

// A formula listens to its inputs, and the desk to the totals.
pub spec fn listens(cells: [Cell], subscriber: Subscriber, cell: CellId) -> Bool {
  match subscriber {
    :formula(reader) => reads(cells, reader, cell)
    :desk => is_total(cells, cell)
  }
}

// Returns whether a cell has the same terms, if any, and the same listeners.
pub spec fn is_unamended(cell: CellId, before: [Cell], after: [Cell]) -> Bool {
  terms_of(after, cell) == terms_of(before, cell) and every subscriber: Subscriber {
    listens(after, subscriber, cell) == listens(before, subscriber, cell)
  }
}

pub spec fn has_all_readers(cells: [Cell], set: Set<CellId>) -> Bool {
  every formula: CellId, input: CellId {
    if reads(cells, formula, input) and set.has(input) { set.has(formula) }
  }
}

pub spec fn is_read_by(cell: CellId, terms: [Term]) -> Bool {
  any term in terms {
    term.base == cell or (term.rate is :cell(rate) and rate == cell)
  }
}

// Returns a formula's value, given its inputs'. Each term is rounded to the cent, and the terms are
// added exactly. It overflows if an input has, or if a term or the sum is too large to be Money.
pub spec fn worked_out(terms: [Term], sheet: [Value?]) -> Value {
  if not terms.all(term => is_in_range(term, sheet)) { return :overflow }
  cents = terms.sum(term => signed_cents(term, sheet))
  if fits(cents) { :amount(Money.units(cents)) } else { :overflow }
}

// A formula's value depends on nothing but its inputs.
pub proof fn same_inputs_same_value(terms: [Term], a: [Value?], b: [Value?]) {
  require every cell: CellId {
    if is_read_by(cell, terms) { value_in(a, cell) == value_in(b, cell) }
  }

  claim worked_out(terms, a) == worked_out(terms, b)
}

pub proof fn others_keep_their_value(cells: [Cell], changed: CellId, a: [Value?], b: [Value?]) {
  require every cell: CellId { cell == changed or value_in(a, cell) == value_in(b, cell) }

  claim every cell: CellId {
    if terms_of(cells, cell) is some(terms) and not is_read_by(changed, terms) {
      worked_out(terms, a) == worked_out(terms, b)
    }
  }
}

pub spec fn is_in_range(term: Term, sheet: [Value?]) -> Bool {
  value_in(sheet, term.base) is some(:amount(_)) and fits(cents_of(term, sheet))
}

pub spec fn signed_cents(term: Term, sheet: [Value?]) -> Int {
  if term.is_subtracted { -cents_of(term, sheet) } else { cents_of(term, sheet) }
}

// A percentage's units are millionths of the whole.
pub spec fn cents_of(term: Term, sheet: [Value?]) -> Int {
  some(:amount(base)) = value_in(sheet, term.base) else return 0
  match term.rate {
    :whole => base.units
    :fixed(rate) => nearest_cent(base.units * rate.units)
    :cell(cell) => {
      some(:percent(rate)) = value_in(sheet, cell) else return 0
      nearest_cent(base.units * rate.units)
    }
  }
}

// A half cent goes away from zero.
pub spec fn nearest_cent(millionths: Int) -> Int {
  (if millionths < 0 { millionths - 500_000 } else { millionths + 500_000 }) / 1_000_000
}

pub spec fn fits(cents: Int) -> Bool { Int.min_value() <= cents <= Int.max_value() }
