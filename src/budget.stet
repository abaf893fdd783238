// Reads a budget file, which holds a model and the analysts' edits to it. README.md has the format.
import scan
import ./model { Cell, CellId, Circular, Definition, Edit, Model, Rate, Term, Value }
import ./money { Money, Percent }
import ./truth { History, are_rounds_for, is_round_for }

// `rounds[r]` has the edits that make revision r.
pub data Budget { model: Model, rounds: List<List<Edit>> }

// Returns whether there's a row for each revision, in order, with that revision's real totals.
pub spec fn Budget.has_totals(self, rows: [List<Value>]) -> Bool {
  rows.size == @rounds.size and any history: History {
    history.is_real()
      and history.cells == @model.cells
      and history.rounds == @rounds
      and history.has_totals(@model.totals, rows)
  }
}

pub data Invalid { message: Text }

const name_characters = ascii_set_where(c => c.is_letter() or c.is_digit() or c == '_' or c == '.')
const number_characters = ascii_set("0123456789.")

// A cell's line. It's read in two passes, since a formula may name a cell that comes later.
type Declaration { line_number: Int, name: Str, is_marked_total: Bool, rest: Str }

type Kind = amount | percentage
type Names { cells: Map<Text, (CellId, Kind)> = Map() }

pub fn parse(text: Str) -> Budget {
  claim if succeeds { are_rounds_for(result.model.cells, result.rounds) }

  var declarations = List<Declaration>(), edit_lines = List<(Int, Str)>(), names = Names {}
  for index, line in text.lines() {
    var input = scan.new(line.cut('#').0)
    if input.skip_to_token() is none { continue }
    if input.eat_keyword("edit", name_characters) {
      edit_lines.push((index + 1, input.rest))
      continue
    }

    is_marked_total = input.eat_keyword("total", name_characters)
    name = input.eat_word(name_characters)
    on_line(index + 1, () => {
      names.declare(name, kind_of(input.rest))
      input.expect_token("=")
    })

    declarations.push(Declaration {
      line_number: index + 1,
      name,
      is_marked_total,
      rest: input.rest,
    })
  }

  cells = declarations.map(each => on_line(each.line_number, () => parse_cell(each, names)))
  model = Model.new(cells) catch Circular { names: circle } {
    fail Invalid { message: "these formulas read each other in a circle: {circle.join(", ")}" }
  }

  if model.totals.is_empty() { fail Invalid { message: "the model has no formulas" } }

  var rounds: List<List<Edit>> = [model.opening_edits()]
  for (line_number, rest) in edit_lines {
    rounds.push(on_line(line_number, () => parse_edits(rest, names, model)))
  }

  Budget { model, rounds }
}

fn on_line<T>(line_number: Int, read_line: fn() -> T fails Invalid | scan.ParseError) -> T {
  read_line() catch e {
    message = match e {
      Invalid(problem) => problem.message
      scan.ParseError(problem) => problem.message
    }

    fail Invalid { message: "line {line_number}: {message}" }
  }
}

// No formula ends with a percent sign, since a rate is always followed by `of`.
fn kind_of(definition: Str) -> Kind {
  if definition.trim().ends_with("%") { :percentage } else { :amount }
}

fn Names.declare(edit self, name: Str, kind: Kind) {
  is_well_formed = name.get(0) is some(first)
    and first.is_letter()
    and name.has('.')
    and name.split('.').all(part => not part.is_empty())
  if not is_well_formed {
    fail Invalid { message: "expected a name such as parks.wages" }
  }

  if @cells.has(name) { fail Invalid { message: "{name} is defined twice" } }
  @cells[name] = (CellId(@cells.size), kind)
}

fn Names.find(self, name: Str, wanted: Kind) -> CellId {
  if name.is_empty() {
    fail Invalid { message: "expected a name such as parks.wages" }
  }

  (id, kind) = @cells.get(name) else fail Invalid { message: "{name} isn't defined" }
  if kind == wanted { return id }
  fail Invalid {
    message: match kind {
      :amount => "{name} is an amount, not a percentage"
      :percentage => "{name} is a percentage, not an amount"
    },
  }
}

fn parse_cell(declaration: Declaration, names: Names) -> Cell {
  var input = scan.new(declaration.rest)
  is_formula = declaration.rest.bytes.any(c => c.is_letter())
  definition: Definition = if is_formula {
    :formula(parse_terms(edit input, names))
  } else {
    :assumption(parse_value(edit input))
  }

  input.expect_end()
  if declaration.is_marked_total and not is_formula {
    fail Invalid { message: "only a formula can be a total" }
  }

  Cell { name: declaration.name, definition, is_marked_total: declaration.is_marked_total }
}

fn parse_terms(edit input: scan.Scanner, names: Names) -> List<Term> {
  var terms = List<Term>(), is_subtracted = input.eat_token("-")
  loop {
    terms.push(parse_term(edit input, names, is_subtracted))
    is_subtracted = input.eat_token("-")
    if not is_subtracted and not input.eat_token("+") { return terms }
  }
}

fn parse_term(edit input: scan.Scanner, names: Names, is_subtracted: Bool) -> Term {
  var rate = Rate.whole
  if input.skip_to_token() is some(first) and number_characters.has(first) {
    :percent(fixed) = parse_value(edit input)
      else fail Invalid { message: "an amount in a formula needs a name and a line of its own" }

    if not input.eat_keyword("of", name_characters) { fail Invalid { message: "expected `of`" } }
    rate = :fixed(fixed)
  }

  var base = input.eat_word(name_characters)
  if rate is :whole and input.eat_keyword("of", name_characters) {
    rate = :cell(names.find(base, :percentage))
    base = input.eat_word(name_characters)
  }

  Term { base: names.find(base, :amount), rate, is_subtracted }
}

fn parse_value(edit input: scan.Scanner) -> Value {
  sign = if input.eat_token("-") { "-" } else { "" }
  number = sign + input.eat_word(number_characters)
  if input.eat_token("%") {
    return :percent(Percent.read(number) else fail Invalid {
      message: "expected a percentage in range, with at most 4 decimal places",
    })
  }

  :amount(Money.read(number)
    else fail Invalid { message: "expected an amount in range, with at most 2 decimal places" })
}

fn parse_edits(text: Str, names: Names, model: Model) -> List<Edit> {
  claim if succeeds { is_round_for(model.cells, result) }

  var input = scan.new(text), edits = Map<CellId, Edit>()
  loop {
    invariant every cell, change in edits {
      change.cell == cell and truth.is_assumption(model.cells, cell)
    }

    name = input.eat_word(name_characters)
    input.expect_token("=")
    value = parse_value(edit input)
    cell = names.find(name, if value is :percent(_) { :percentage } else { :amount })
    if model.cell(cell).definition is :formula(_) {
      fail Invalid { message: "{name} is a formula, and only assumptions can be edited" }
    }

    if edits.has(cell) {
      fail Invalid { message: "{name} is edited twice in one revision" }
    }

    edits[cell] = Edit { cell, value }
    if not input.eat_token(",") { break }
  }

  input.expect_end()
  edits.values()
}
