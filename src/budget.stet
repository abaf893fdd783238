// Reads a budget file, which holds a model and the analysts' edits to it. README.md has the format.
import scan
import ./model as models {
  Cell, CellId, Circular, Definition, Edit, EditRound, Model, Rate, Row, Term, Value,
}
import ./money { Money, Percent }
import ./truth { History, are_rounds_for, is_round_for }

// `rounds[r]` makes revision r.
pub data Budget { model: Frozen<Model>, rounds: List<EditRound> }

// Returns whether there's a row for each revision, in order, with that revision's real totals.
pub spec fn Budget.has_totals(self, rows: [Row]) -> Bool {
  rows.size == @rounds.size and any history: History {
    history.is_real()
      and history.cells == @model.cells
      and identical(history.rounds, @rounds)
      and history.has_totals(rows)
  }
}

pub fn Budget.calculate(self) -> List<Row> { models.calculate(@model, @rounds) }

// Returns each cell's name, by its id.
pub fn Budget.names(self) -> List<Str> { @model.cells.map(cell => cell.name[..]) }

pub data Invalid { message: Text }

const name_characters = ascii_set_where(c => c.is_letter() or c.is_digit() or c == '_' or c == '.')
const number_characters = ascii_set("0123456789.")

// A cell's line. Its names are looked up once every line is read, since a cell may come later.
type Declaration { line_number: Int, name: Str, is_marked_total: Bool, written: Written }
type Written = assumption(Value) | formula(List<WrittenTerm>)
type WrittenTerm { base: Str, rate: WrittenRate, is_subtracted: Bool }
type WrittenRate = whole | fixed(Percent) | cell(Str)

type Kind = amount | percentage
type Names { cells: Map<Text, (CellId, Kind)> = Map() }

pub fn parse(text: Str) -> Budget {
  claim if succeeds { are_rounds_for(result.model.cells, result.rounds) }

  var declarations = List<Declaration>(), edit_lines = List<(Int, Str)>(), names = Names {}
  for index, line in text.lines() {
    var input = scan.new(line.cut('#').0)
    if input.skip_to_token() is none { continue }
    if input.eat_keyword("edit", name_characters) {
      edit_lines.push((index + 1, input.rest))
      continue
    }

    is_marked_total = input.eat_keyword("total", name_characters)
    declarations.push(on_line(index + 1, () => {
      name = parse_name(edit input)
      input.expect_token("=")
      written = parse_definition(input.rest)
      names.declare(name, written.kind())
      Declaration { line_number: index + 1, name, is_marked_total, written }
    }))
  }

  cells = declarations.map(each => on_line(each.line_number, () => each.cell(names)))
  model = Model.new(cells) catch Circular { names: circle } {
    fail Invalid { message: "these formulas read each other in a circle: {circle.join(", ")}" }
  }

  if model.totals.is_empty() { fail Invalid { message: "the model has no formulas" } }

  var rounds: List<EditRound> = [model.opening_round()]
  for (line_number, rest) in edit_lines {
    rounds.push(on_line(line_number, () => parse_round(rest, names, model)))
  }

  Budget { model: Frozen.of(model), rounds }
}

fn on_line<T>(line_number: Int, read_line: fn() -> T fails Invalid | scan.ParseError) -> T {
  read_line() catch e {
    message = match e {
      Invalid(problem) => problem.message
      scan.ParseError(problem) => problem.message
    }

    fail Invalid { message: "line {line_number}: {message}" }
  }
}

fn Written.kind(self) -> Kind {
  if self is :assumption(:percent(_)) { :percentage } else { :amount }
}

fn parse_name(edit input: scan.Scanner) -> Str {
  name = input.eat_word(name_characters)
  is_well_formed = name.get(0) is some(first)
    and first.is_letter()
    and name.has('.')
    and name.split('.').all(part => not part.is_empty())
  if not is_well_formed {
    fail Invalid { message: "expected a name such as parks.wages" }
  }

  name
}

fn Names.declare(edit self, name: Str, kind: Kind) {
  if @cells.has(name) { fail Invalid { message: "{name} is defined twice" } }
  @cells[name] = (CellId(@cells.size), kind)
}

fn Names.find(self, name: Str, wanted: Kind) -> CellId {
  (id, kind) = @cells.get(name) else fail Invalid { message: "{name} isn't defined" }
  if kind == wanted { return id }
  fail Invalid {
    message: match kind {
      :amount => "{name} is an amount, not a percentage"
      :percentage => "{name} is a percentage, not an amount"
    },
  }
}

fn Declaration.cell(self, names: Names) -> Cell {
  definition: Definition = match @written {
    :formula(terms) => :formula(terms.map(term => term.look_up(names)))
    :assumption(_) if @is_marked_total => fail Invalid { message: "only a formula can be a total" }
    :assumption(value) => :assumption(value)
  }

  Cell { name: @name, definition, is_marked_total: @is_marked_total }
}

fn WrittenTerm.look_up(self, names: Names) -> Term {
  rate: Rate = match @rate {
    :whole => :whole
    :fixed(percent) => :fixed(percent)
    :cell(name) => :cell(names.find(name, :percentage))
  }

  Term { base: names.find(@base, :amount), rate, is_subtracted: @is_subtracted }
}

fn parse_definition(text: Str) -> Written {
  var input = scan.new(text)
  written: Written = if text.bytes.any(c => c.is_letter()) {
    :formula(parse_terms(edit input))
  } else {
    :assumption(parse_value(edit input))
  }

  input.expect_end()
  written
}

fn parse_terms(edit input: scan.Scanner) -> List<WrittenTerm> {
  var terms = List<WrittenTerm>(), is_subtracted = input.eat_token("-")
  loop {
    terms.push(parse_term(edit input, is_subtracted))
    is_subtracted = input.eat_token("-")
    if not is_subtracted and not input.eat_token("+") { return terms }
  }
}

fn parse_term(edit input: scan.Scanner, is_subtracted: Bool) -> WrittenTerm {
  var rate = WrittenRate.whole
  if input.skip_to_token() is some(first) and number_characters.has(first) {
    :percent(fixed) = parse_value(edit input)
      else fail Invalid { message: "an amount in a formula needs a name and a line of its own" }

    if not input.eat_keyword("of", name_characters) { fail Invalid { message: "expected `of`" } }
    rate = :fixed(fixed)
  }

  var base = parse_name(edit input)
  if rate is :whole and input.eat_keyword("of", name_characters) {
    rate = :cell(base)
    base = parse_name(edit input)
  }

  WrittenTerm { base, rate, is_subtracted }
}

fn parse_value(edit input: scan.Scanner) -> Value {
  sign = if input.eat_token("-") { "-" } else { "" }
  number = sign + input.eat_word(number_characters)
  if input.eat_token("%") {
    return :percent(Percent.read(number) else fail Invalid {
      message: "expected a percentage in range, with at most 4 decimal places",
    })
  }

  :amount(Money.read(number)
    else fail Invalid { message: "expected an amount in range, with at most 2 decimal places" })
}

fn parse_round(text: Str, names: Names, model: Model) -> EditRound {
  claim if succeeds { is_round_for(model.cells, result) }

  var input = scan.new(text), edits = Map<CellId, Edit>()
  loop {
    invariant every cell, change in edits {
      change.cell == cell and truth.is_assumption(model.cells, cell)
    }

    name = parse_name(edit input)
    input.expect_token("=")
    value = parse_value(edit input)
    cell = names.find(name, if value is :percent(_) { :percentage } else { :amount })
    if model.cell(cell).definition is :formula(_) {
      fail Invalid { message: "{name} is a formula, and only assumptions can be edited" }
    }

    if edits.has(cell) {
      fail Invalid { message: "{name} is edited twice in one revision" }
    }

    edits[cell] = Edit { cell, value }
    if not input.eat_token(",") { break }
  }

  input.expect_end()
  EditRound { edits: edits.values() }
}
