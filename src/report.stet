// Lays out what the commands print.
import unicode
import ./model { Model, Value }
import ./simulation { Outcome }

// Returns a table with a row for each revision, and a column for each total.
pub fn totals(model: Model, revisions: [List<Value>]) -> Text {
  var rows: List<List<Text>> = [heading(model)]
  for revision, values in revisions { rows.push(row(revision, values)) }
  right_aligned(rows)
}

// Returns the same table with what each revision cost.
pub fn run(model: Model, outcome: Outcome) -> Text {
  var rows: List<List<Text>> = [heading(model) + ["messages"]]
  for revision, published in outcome.revisions {
    activity = outcome.activity[revision]
    rows.push(row(revision, published.totals) + [activity.messages.with_commas()])
  }

  right_aligned(rows)
}

fn heading(model: Model) -> List<Text> {
  ["revision"] + model.totals.map(total => model.cell(total).name)
}

fn row(revision: Int, values: [Value]) -> List<Text> { ["{revision}"] + values.map(shown) }

fn shown(value: Value) -> Text {
  match value {
    :amount(amount) => amount.text().with_commas()
    :percent(rate) => "{rate}%"
    :overflow => "overflow"
  }
}

fn right_aligned(rows: [List<Text>]) -> Text {
  unicode.format_table(rows, List.filled(rows[0].size, unicode.Align.right))
}
