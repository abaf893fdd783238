// The names that are defined at one point in a budget file, with the kind of each. They turn what a
// line says into cells.
import ./grammar { Declaration, Invalid, Written, WrittenTerm }
import ./model { Cell, CellId, Definition, Rate, Term }

pub table Kind | phrase: Str {
  amount       | "an amount"
  percentage   | "a percentage"
  formula      | "a formula"
}

pub fn kind_of(definition: Definition) -> Kind {
  match definition {
    :assumption(:percent(_)) => :percentage
    :assumption(_) => :amount
    :formula(_) => :formula
    :dropped => panic("a dropped cell has no name")
  }
}

pub fn check_kind(name: Str, kind: Kind, wanted: Kind) {
  if kind != wanted {
    fail Invalid { message: "{name} is {kind.phrase}, not {wanted.phrase}" }
  }
}

// `count` includes the cells that were dropped.
pub type Names { cells: Map<Text, (CellId, Kind)> = Map(), count: Size = 0 }

pub fn Names.new() -> Names { Names {} }

// Gives a new name the next id.
pub fn Names.declare(edit self, declaration: Declaration) {
  name = declaration.name
  if @cells.has(name) { fail Invalid { message: "{name} is defined twice" } }
  kind: Kind = match declaration.written {
    :assumption(value) => kind_of(:assumption(value))
    :formula(_) => :formula
  }

  @cells[name] = (CellId(@count), kind)
  @count += 1
}

pub fn Names.forget(edit self, name: Str) { @cells.swap_remove(name) }

pub fn Names.id_of(self, name: Str) -> CellId { @entry(name).0 }

fn Names.entry(self, name: Str) -> (CellId, Kind) {
  @cells.get(name) else fail Invalid { message: "{name} isn't defined" }
}

// Returns a cell that a formula reads. Another formula's value is an amount.
fn Names.find(self, name: Str, wanted: Kind) -> CellId {
  (id, kind) = @entry(name)
  check_kind(name, if kind is :formula { :amount } else { kind }, wanted)
  id
}

pub fn Names.cell_from(self, declaration: Declaration, is_in_round: Bool) -> Cell {
  claim if succeeds { result.definition is not :dropped }

  Declaration { name, is_marked_total, written } = declaration
  if is_marked_total and written is :assumption(_) {
    // An `edit` line may have many names, so there the message says which is at fault.
    culprit = if is_in_round { "{name} is an assumption, and " } else { "" }
    fail Invalid { message: "{culprit}only a formula can be a total" }
  }

  Cell { name, definition: @definition_from(written), is_marked_total }
}

pub fn Names.definition_from(self, written: Written) -> Definition {
  match written {
    :formula(terms) => :formula(terms.map(term => @term_from(term)))
    :assumption(value) => :assumption(value)
  }
}

fn Names.term_from(self, written: WrittenTerm) -> Term {
  rate: Rate = match written.rate {
    :whole => :whole
    :fixed(percent) => :fixed(percent)
    :cell(name) => :cell(@find(name, :percentage))
  }

  Term { base: @find(written.base, :amount), rate, is_subtracted: written.is_subtracted }
}
