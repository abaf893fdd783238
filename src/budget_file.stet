// Reads a budget file, and says which line any mistake is on. README.md has the format.
import scan
import ./budget { Budget }
import ./edit_lines { check_has_formulas, in_a_circle, take_round }
import ./grammar { Declaration, Invalid, parse_items, parse_line }
import ./model { Cell, Circular, EditRound, Model }
import ./names { Names }
import ./truth { are_rounds_for }

// An editor may start a new line after any CR, so nothing but an LF may follow one.
pub spec fn hides_no_line(text: Str) -> Bool {
  every at in 1..text.size { text[at - 1] != '\r' or text[at] == '\n' }
}

pub fn parse(text: Str) -> Budget {
  claim if succeeds { are_rounds_for(result.model.cells, result.rounds) }
  claim if succeeds { hides_no_line(text) }

  check_line_endings(text)

  // Names are looked up once every line is read, since a cell may come later.
  var declarations = List<(Int, Declaration)>(), edit_lines = List<(Int, Str)>()
  var names = Names.new()
  for index, line in text.lines() {
    line_number = index + 1
    on_line(line_number, () => match parse_line(line) {
      :blank => {}
      :round(items) => edit_lines.push((line_number, items))
      :cell(declaration) => {
        names.declare(declaration)
        declarations.push((line_number, declaration))
      }
    })
  }

  cells = cells_of(declarations, names)
  opening = Frozen.of(Model.new(cells) catch Circular(circle) { fail in_a_circle(circle) })
  check_has_formulas(opening)

  var model = copy opening, rounds: List<EditRound> = [opening.opening_round()]
  prove truth.opens_with(opening.cells, rounds)
  for (line_number, items) in edit_lines {
    // Each round so far suits the budget that the ones before it left.
    invariant are_rounds_for(opening.cells, rounds) and rounds.size > 0
    invariant model.cells == truth.cells_after(opening.cells, rounds)

    rounds.push(on_line(line_number, () => take_round(parse_items(items), edit names, edit model)))
  }

  Budget { model: opening, rounds }
}

fn check_line_endings(text: Str) {
  claim succeeds == hides_no_line(text)

  for at in 1..text.size {
    if text[at - 1] == '\r' and text[at] != '\n' {
      line_number = text.bytes[..at].count(byte => byte == '\n') + 1
      fail Invalid { message: "line {line_number}: a carriage return has no line feed after it" }
    }
  }
}

fn cells_of(declarations: [(Int, Declaration)], names: Names) -> List<Cell> {
  claim if succeeds {
    every cell in result { cell.definition is not :dropped }
  }

  var cells = List<Cell>()
  for (line_number, declaration) in declarations {
    cells.push(on_line(line_number, () => names.cell_from(declaration, is_in_round: false)))
  }

  cells
}

fn on_line<T>(line_number: Int, read_line: fn() -> T fails Invalid | scan.ParseError) -> T {
  read_line() catch e {
    message = match e {
      Invalid(problem) => problem.message
      scan.ParseError(problem) => problem.message
    }

    fail Invalid { message: "line {line_number}: {message}" }
  }
}
