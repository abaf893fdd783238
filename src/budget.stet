// A model, and the analysts' edits to it. src/budget_file.stet reads one from a file.
import ./model as models { EditRound, Model, Row }
import ./truth { History }

// `rounds[r]` makes revision r.
pub data Budget { model: Frozen<Model>, rounds: List<EditRound> }

// Returns whether there's a row for each revision, in order, with that revision's real totals.
pub spec fn Budget.has_totals(self, rows: [Row]) -> Bool {
  rows.size == @rounds.size and any history: History {
    history.is_real()
      and history.cells == @model.cells
      and identical(history.rounds, @rounds)
      and history.has_totals(rows)
  }
}

pub fn Budget.calculate(self) -> List<Row> { models.calculate(@model, @rounds) }

// Returns each cell's name, by its id.
pub fn Budget.names(self) -> List<Str> {
  var names = @model.cells.map(cell => cell.name[..])
  for round in @rounds { names.append(round.added.map(cell => cell.name[..])) }
  names
}

// Returns the departments that appear in any revision.
pub fn Budget.departments(self) -> Set<Text> {
  var departments = @model.departments()
  for round in @rounds {
    departments.extend(round.added.map(cell => Text(cell.department())))
  }

  departments
}
