// Lays out what the commands print.
import unicode { Align }
import ./comparison { Comparison }
import ./letters { Address }
import ./model { Model, Value }
import ./simulation { Outcome }
import ./tally

// Returns a table with a row for each revision, and a column for each total.
pub fn totals(model: Model, revisions: [List<Value>]) -> Text {
  var rows: List<List<Text>> = [heading(model)]
  for revision, values in revisions { rows.push(row(revision, values)) }
  right_aligned(rows)
}

// Returns that table with what each revision moved and saved, and then a summary.
pub fn run(model: Model, runs: Comparison) -> Text {
  var rows: List<List<Text>> = [heading(model) + ["moved", "messages", "saved"]]
  for revision, values in runs.moving.totals() {
    activity = runs.moving.activity[revision]
    saved = runs.still.activity[revision].messages - activity.messages
    rows.push(
      row(revision, values) + numbers([activity.formulas_moved(), activity.messages, saved])
    )
  }

  [right_aligned(rows), loads(model, runs), savings(runs), summary(runs)].join("\n")
}

// Returns each move, with the names of its formulas.
pub fn moves(model: Model, outcome: Outcome) -> Text {
  var text = ""
  for revision, activity in outcome.activity {
    for handoff in activity.handoffs {
      text.add("\nIn revision {revision}, from {named(handoff.from)} to {named(handoff.to)}:\n")
      for formula in handoff.formulas { text.add("  {model.cell(formula).name}\n") }
    }
  }

  text
}

fn loads(model: Model, runs: Comparison) -> Text {
  var rows: List<List<Text>> = [["node", "formulas at first", "at the end", "capacity"]]
  for node, at_first in runs.scenario.directory.loads(model) {
    rows.push(numbers([node, at_first, runs.moving.loads[node], runs.scenario.policy.capacity]))
  }

  right_aligned(rows)
}

fn savings(runs: Comparison) -> Text {
  rows: List<List<Text>> = [
    ["", "without moves", "with moves", "saved"],
    saving("messages", runs, outcome => outcome.activity.sum(activity => activity.messages)),
    saving("packets", runs, outcome => outcome.packets_sent),
    saving(
      "mean wait in ms",
      runs,
      outcome => outcome.revisions.sum(each => each.wait) / outcome.revisions.size,
    ),
  ]

  unicode.format_table(rows, [:left, :right, :right, :right])
}

fn saving(label: Str, runs: Comparison, measure: fn(Outcome) -> Int) -> List<Text> {
  without = measure(runs.still)
  with_moves = measure(runs.moving)
  [Text(label)] + numbers([without, with_moves, without - with_moves])
}

fn summary(runs: Comparison) -> Text {
  all = tally.combined(runs.moving.activity)
  moved = all.formulas_moved().with_noun("formula", "formulas")
  move_count = all.handoffs.size.with_noun("move", "moves")
  unfinished = all.handoffs.sum(handoff => handoff.unfinished).with_commas()
  crashes = runs.moving.crashes.with_noun("crash", "crashes")
  lost = runs.moving.packets_lost.with_noun("lost packet", "lost packets")
  """
    {moved} moved in {move_count}, and {unfinished} carried a half-finished recalculation.
    After {crashes} and {lost}, every total equals the single-machine calculation.

    """
}

fn named(address: Address) -> Text {
  match address {
    :desk => "the desk"
    :node(id) => "node {id}"
  }
}

fn heading(model: Model) -> List<Text> {
  ["revision"] + model.totals.map(total => model.cell(total).name)
}

fn row(revision: Int, values: [Value]) -> List<Text> { ["{revision}"] + values.map(shown) }

fn numbers(counts: [Int]) -> List<Text> { counts.map(count => count.with_commas()) }

fn shown(value: Value) -> Text {
  match value {
    :amount(amount) => amount.text().with_commas()
    :percent(rate) => "{rate}%"
    :overflow => "overflow"
  }
}

fn right_aligned(rows: [List<Text>]) -> Text {
  unicode.format_table(rows, List.filled(rows[0].size, Align.right))
}
