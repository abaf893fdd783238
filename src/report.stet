// Lays out what the commands print.
import unicode
import ./model { Model, Value }

// Returns a table with a row for each revision, and a column for each total.
pub fn totals(model: Model, revisions: [List<Value>]) -> Text {
  var rows: List<List<Text>> = [heading(model)]
  for revision, values in revisions { rows.push(row(revision, values)) }
  right_aligned(rows)
}

fn heading(model: Model) -> List<Text> {
  ["revision"] + model.totals.map(total => model.cell(total).name)
}

fn row(revision: Int, values: [Value]) -> List<Text> { ["{revision}"] + values.map(shown) }

fn shown(value: Value) -> Text {
  match value {
    :amount(amount) => amount.text().with_commas()
    :percent(rate) => "{rate}%"
    :overflow => "overflow"
  }
}

fn right_aligned(rows: [List<Text>]) -> Text {
  unicode.format_table(rows, List.filled(rows[0].size, unicode.Align.right))
}
