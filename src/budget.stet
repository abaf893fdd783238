// Reads a budget file, which holds a model and the analysts' edits to it. README.md has the format.
import scan
import ./model as models {
  Cell, CellId, Circular, Definition, Edit, EditRound, Model, Rate, Row, Term, Value,
}
import ./money { Money, Percent }
import ./truth { History, are_rounds_for, is_round_for }

// `rounds[r]` makes revision r.
pub data Budget { model: Frozen<Model>, rounds: List<EditRound> }

// Returns whether there's a row for each revision, in order, with that revision's real totals.
pub spec fn Budget.has_totals(self, rows: [Row]) -> Bool {
  rows.size == @rounds.size and any history: History {
    history.is_real()
      and history.cells == @model.cells
      and identical(history.rounds, @rounds)
      and history.has_totals(rows)
  }
}

pub fn Budget.calculate(self) -> List<Row> { models.calculate(@model, @rounds) }

// Returns each cell's name, by its id.
pub fn Budget.names(self) -> List<Str> {
  var names = @model.cells.map(cell => cell.name[..])
  for round in @rounds { names.append(round.added.map(cell => cell.name[..])) }
  names
}

// Returns the departments that appear in any revision.
pub fn Budget.departments(self) -> Set<Text> {
  var departments = @model.departments()
  for round in @rounds {
    departments.extend(round.added.map(cell => Text(cell.department())))
  }

  departments
}

pub data Invalid { message: Text }

const name_characters = ascii_set_where(c => c.is_letter() or c.is_digit() or c == '_' or c == '.')
const number_characters = ascii_set("0123456789.")

// A cell's line. Its names are looked up once every line is read, since a cell may come later.
type Declaration { line_number: Int, name: Str, is_marked_total: Bool, written: Written }
type Written = assumption(Value) | formula(List<WrittenTerm>)
type WrittenTerm { base: Str, rate: WrittenRate, is_subtracted: Bool }
type WrittenRate = whole | fixed(Percent) | cell(Str)

// One of the parts of an `edit` line.
type Item = add(Declaration) | set(Str, Written) | drop(Str)

table Kind   | phrase: Str {
  amount     | "an amount"
  percentage | "a percentage"
  formula    | "a formula"
}

// `count` includes the cells that were dropped.
type Names { cells: Map<Text, (CellId, Kind)> = Map(), count: Size = 0 }

// An editor may start a new line after any CR, so nothing but an LF may follow one.
pub spec fn hides_no_line(text: Str) -> Bool {
  every at in 1..text.size { text[at - 1] != '\r' or text[at] == '\n' }
}

pub fn parse(text: Str) -> Budget {
  claim if succeeds { are_rounds_for(result.model.cells, result.rounds) }
  claim if succeeds { hides_no_line(text) }

  check_line_endings(text)

  var declarations = List<Declaration>(), edit_lines = List<(Int, Str)>(), names = Names {}
  for index, line in text.lines() {
    var input = scan.new(line.cut('#').0)
    if input.skip_to_token() is none { continue }
    if input.eat_keyword("edit", name_characters) {
      edit_lines.push((index + 1, input.rest))
      continue
    }

    declarations.push(on_line(index + 1, () => {
      declaration = parse_declaration(input.rest, index + 1)
      names.declare(declaration.name, declaration.written.kind())
      declaration
    }))
  }

  cells = cells_of(declarations, names)
  opening = Frozen.of(Model.new(cells) catch Circular(circle) { fail in_a_circle(circle) })
  check_has_formulas(opening)

  var model = copy opening, rounds: List<EditRound> = [opening.opening_round()]
  prove every cell in opening.cells { cell.definition is not :dropped }
  prove truth.opens_with(opening.cells, rounds)
  for (line_number, rest) in edit_lines {
    // Each round so far suits the budget that the ones before it left.
    invariant are_rounds_for(opening.cells, rounds) and rounds.size > 0
    invariant model.cells == truth.cells_after(opening.cells, rounds)

    rounds.push(on_line(line_number, () => take_round(rest, line_number, edit names, edit model)))
  }

  Budget { model: opening, rounds }
}

fn check_line_endings(text: Str) {
  claim succeeds == hides_no_line(text)

  for at in 1..text.size {
    if text[at - 1] == '\r' and text[at] != '\n' {
      line_number = text.bytes[..at].count(byte => byte == '\n') + 1
      fail Invalid { message: "line {line_number}: a carriage return has no line feed after it" }
    }
  }
}

fn cells_of(declarations: [Declaration], names: Names) -> List<Cell> {
  claim if succeeds {
    every cell in result { cell.definition is not :dropped }
  }

  var cells = List<Cell>()
  for each in declarations {
    cells.push(on_line(each.line_number, () => each.cell(names, is_in_round: false)))
  }

  cells
}

fn in_a_circle(circle: Circular) -> Invalid {
  Invalid { message: "these formulas read each other in a circle: {circle.names.join(", ")}" }
}

fn check_has_formulas(model: Model) {
  if model.totals.is_empty() { fail Invalid { message: "the model has no formulas" } }
}

fn on_line<T>(line_number: Int, read_line: fn() -> T fails Invalid | scan.ParseError) -> T {
  read_line() catch e {
    message = match e {
      Invalid(problem) => problem.message
      scan.ParseError(problem) => problem.message
    }

    fail Invalid { message: "line {line_number}: {message}" }
  }
}

fn Written.kind(self) -> Kind {
  if self is :assumption(value) { kind_of(:assumption(value)) } else { :formula }
}

fn parse_name(edit input: scan.Scanner) -> Str {
  name = input.eat_word(name_characters)
  is_well_formed = name.get(0) is some(first)
    and first.is_letter()
    and name.has('.')
    and name.split('.').all(part => not part.is_empty())
  if not is_well_formed {
    fail Invalid { message: "expected a name such as parks.wages" }
  }

  name
}

fn Names.declare(edit self, name: Str, kind: Kind) {
  if @cells.has(name) { fail Invalid { message: "{name} is defined twice" } }
  @cells[name] = (CellId(@count), kind)
  @count += 1
}

fn Names.entry(self, name: Str) -> (CellId, Kind) {
  @cells.get(name) else fail Invalid { message: "{name} isn't defined" }
}

// Returns a cell that a formula reads. Another formula's value is an amount.
fn Names.find(self, name: Str, wanted: Kind) -> CellId {
  (id, kind) = @entry(name)
  check_kind(name, if kind is :formula { :amount } else { kind }, wanted)
  id
}

fn Declaration.cell(self, names: Names, is_in_round: Bool) -> Cell {
  claim if succeeds { result.definition is not :dropped }

  if @is_marked_total and @written is :assumption(_) {
    // An `edit` line may have many names, so there the message says which is at fault.
    culprit = if is_in_round { "{@name} is an assumption, and " } else { "" }
    fail Invalid { message: "{culprit}only a formula can be a total" }
  }

  Cell { name: @name, definition: @written.look_up(names), is_marked_total: @is_marked_total }
}

fn Written.look_up(self, names: Names) -> Definition {
  match self {
    :formula(terms) => :formula(terms.map(term => term.look_up(names)))
    :assumption(value) => :assumption(value)
  }
}

fn WrittenTerm.look_up(self, names: Names) -> Term {
  rate: Rate = match @rate {
    :whole => :whole
    :fixed(percent) => :fixed(percent)
    :cell(name) => :cell(names.find(name, :percentage))
  }

  Term { base: names.find(@base, :amount), rate, is_subtracted: @is_subtracted }
}

fn parse_declaration(text: Str, line_number: Int) -> Declaration {
  var input = scan.new(text)
  is_marked_total = input.eat_keyword("total", name_characters)
  name = parse_name(edit input)
  input.expect_token("=")
  Declaration { line_number, name, is_marked_total, written: parse_definition(input.rest) }
}

fn parse_definition(text: Str) -> Written {
  var input = scan.new(text)
  written: Written = if text.bytes.any(c => c.is_letter()) {
    :formula(parse_terms(edit input))
  } else {
    :assumption(parse_value(edit input))
  }

  input.expect_end()
  written
}

fn parse_terms(edit input: scan.Scanner) -> List<WrittenTerm> {
  var terms = List<WrittenTerm>(), is_subtracted = input.eat_token("-")
  loop {
    terms.push(parse_term(edit input, is_subtracted))
    is_subtracted = input.eat_token("-")
    if not is_subtracted and not input.eat_token("+") { return terms }
  }
}

fn parse_term(edit input: scan.Scanner, is_subtracted: Bool) -> WrittenTerm {
  var rate = WrittenRate.whole
  if input.skip_to_token() is some(first) and number_characters.has(first) {
    :percent(fixed) = parse_value(edit input)
      else fail Invalid { message: "an amount in a formula needs a name and a line of its own" }

    if not input.eat_keyword("of", name_characters) { fail Invalid { message: "expected `of`" } }
    rate = :fixed(fixed)
  }

  var base = parse_name(edit input)
  if rate is :whole and input.eat_keyword("of", name_characters) {
    rate = :cell(base)
    base = parse_name(edit input)
  }

  WrittenTerm { base, rate, is_subtracted }
}

fn parse_value(edit input: scan.Scanner) -> Value {
  sign = if input.eat_token("-") { "-" } else { "" }
  number = sign + input.eat_word(number_characters)
  if input.eat_token("%") {
    return :percent(Percent.read(number) else fail Invalid {
      message: "expected a percentage in range, with at most 4 decimal places",
    })
  }

  :amount(Money.read(number)
    else fail Invalid { message: "expected an amount in range, with at most 2 decimal places" })
}

fn parse_item(text: Str, line_number: Int) -> Item {
  // After a missing comma, the next item would otherwise be read as part of a formula.
  if text.count("=") > 1 { fail Invalid { message: "expected the end" } }

  var input = scan.new(text)
  if input.eat_keyword("add", name_characters) {
    return :add(parse_declaration(input.rest, line_number))
  }

  is_drop = input.eat_keyword("drop", name_characters)
  name = parse_name(edit input)
  if is_drop {
    input.expect_end()
    return :drop(name)
  }

  input.expect_token("=")
  :set(name, parse_definition(input.rest))
}

// Reads an `edit` line, and leaves the names and the model as that round does.
fn take_round(
  text: Str,
  line_number: Int,
  edit names: Names,
  edit model: Frozen<Model>,
) -> EditRound {
  claim if succeeds {
    is_round_for(old model.cells, result) and model.cells == truth.amended(old model.cells, result)
  }

  // Any item may read a name that another adds.
  items = text.split(',').map(item => parse_item(item, line_number))
  for item in items {
    if item is :add(declaration) { names.declare(declaration.name, declaration.written.kind()) }
  }

  round = round_of(items, names, model)
  if not round.has_amendments() { return round }

  model.edit_value(own => own.amend(round)) catch Circular(circle) { fail in_a_circle(circle) }
  for item in items {
    :drop(name) = item else continue
    if model.readers_of(names.entry(name).0).first() is some(reader) {
      fail Invalid { message: "{name} is dropped, but {model.cell(reader).name} reads it" }
    }

    names.cells.swap_remove(name)
  }

  check_has_formulas(model)
  round
}

fn round_of(items: [Item], names: Names, model: Model) -> EditRound {
  claim if succeeds { is_round_for(model.cells, result) }

  var edits = Map<CellId, Edit>(), added = List<Cell>(), redefined = Map<CellId, Definition>()
  for item in items {
    invariant every cell, change in edits {
      change.cell == cell
        and not redefined.has(cell)
        and truth.is_assumption(model.cells + added, cell)
    }

    invariant every id, definition in redefined {
      0 <= Int(id) < model.cells.size
        and (definition is :dropped
          or (definition is :formula(_) and truth.terms_of(model.cells, id) is not none))
    }

    (name, definition) = match item {
      :add(declaration) => {
        cell = CellId(model.cells.size + added.size)
        added.push(declaration.cell(names, is_in_round: true))
        if declaration.written is :assumption(value) { edits[cell] = Edit { cell, value } }
        continue
      }
      :set(name, written) => (name, written.look_up(names))
      :drop(name) => (name, Definition.dropped)
    }

    (cell, _) = names.entry(name)
    if Int(cell) >= model.cells.size or edits.has(cell) or redefined.has(cell) {
      fail Invalid { message: "{name} is edited twice in one revision" }
    }

    kind = kind_of(model.cell(cell).definition)
    if definition is not :dropped { check_kind(name, kind, kind_of(definition)) }
    match definition {
      :assumption(value) => edits[cell] = Edit { cell, value }
      :formula(_) | :dropped => redefined[cell] = definition
    }
  }

  EditRound { edits: edits.values(), added, redefined }
}

fn check_kind(name: Str, kind: Kind, wanted: Kind) {
  if kind != wanted {
    fail Invalid { message: "{name} is {kind.phrase}, not {wanted.phrase}" }
  }
}

fn kind_of(definition: Definition) -> Kind {
  match definition {
    :assumption(:percent(_)) => :percentage
    :assumption(_) => :amount
    :formula(_) => :formula
    :dropped => panic("a dropped cell has no name")
  }
}
