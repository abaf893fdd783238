// Lays out what the commands print.
import unicode { Align }
import ./budget { Budget }
import ./comparison { Comparison }
import ./letters { Address }
import ./model { CellId, Model, Row, Value }
import ./simulation { Outcome }
import ./tally

// Returns a table with a row for each revision, and a column for each name that's ever a total.
pub fn totals(given: Budget, revisions: [Row]) -> Text { right_aligned(grid(given, revisions)) }

// Returns that table with what each revision moved and saved, then a summary, and then any pinned
// formulas that didn't start at home.
pub fn run(given: Budget, runs: Comparison) -> Text {
  var rows = grid(given, runs.moving.totals())
  rows[0].append(["moved", "messages", "saved"])
  for revision, activity in runs.moving.activity {
    saved = runs.still.activity[revision].messages - activity.messages
    rows[revision + 1].append(numbers([activity.formulas_moved(), activity.messages, saved]))
  }

  [right_aligned(rows), loads(given.model, runs), savings(runs), summary(runs)].join("\n")
    + strays(given, runs.moving)
}

// Returns each move, with the names of its formulas.
pub fn moves(given: Budget, outcome: Outcome) -> Text {
  names = given.names()
  var text = ""
  for revision, activity in outcome.activity {
    for handoff in activity.handoffs {
      text.add("\nIn revision {revision}, from {named(handoff.from)} to {named(handoff.to)}:\n")
      for formula in handoff.formulas { text.add("  {names[Int(formula)]}\n") }
    }
  }

  text
}

fn loads(model: Model, runs: Comparison) -> Text {
  var rows: List<List<Text>> = [["node", "formulas at first", "at the end", "capacity"]]
  for node, at_first in runs.scenario.directory.loads(model) {
    rows.push(numbers([node, at_first, runs.moving.loads[node], runs.scenario.policy.capacity]))
  }

  right_aligned(rows)
}

fn savings(runs: Comparison) -> Text {
  rows: List<List<Text>> = [
    ["", "without moves", "with moves", "saved"],
    saving("messages", runs, outcome => outcome.activity.sum(activity => activity.messages)),
    saving("packets", runs, outcome => outcome.packets_sent),
    saving(
      "mean wait in ms",
      runs,
      outcome => outcome.revisions.sum(each => each.wait) / outcome.revisions.size,
    ),
  ]

  unicode.format_table(rows, [:left, :right, :right, :right])
}

fn saving(label: Str, runs: Comparison, measure: fn(Outcome) -> Int) -> List<Text> {
  without = measure(runs.still)
  with_moves = measure(runs.moving)
  [Text(label)] + numbers([without, with_moves, without - with_moves])
}

fn summary(runs: Comparison) -> Text {
  all = tally.combined(runs.moving.activity)
  moved = all.formulas_moved().with_noun("formula", "formulas")
  move_count = all.handoffs.size.with_noun("move", "moves")
  unfinished = all.handoffs.sum(handoff => handoff.unfinished).with_commas()
  crashes = runs.moving.crashes.with_noun("crash", "crashes")
  lost = runs.moving.packets_lost.with_noun("lost packet", "lost packets")
  """
    {moved} moved in {move_count}, and {unfinished} carried a half-finished recalculation.
    After {crashes} and {lost}, every total equals the single-machine calculation.

    """
}

fn strays(given: Budget, outcome: Outcome) -> Text {
  names = given.names()
  var text = ""
  for stray in outcome.strays.sorted_by(each => (each.revision, names[Int(each.cell)])) {
    name = names[Int(stray.cell)]
    text.add("In revision {stray.revision}, {name} started on node {stray.node}, ")
    text.add("though it is pinned to node {stray.home}.\n")
  }

  text
}

fn named(address: Address) -> Text {
  match address {
    :desk => "the desk"
    :node(id) => "node {id}"
  }
}

// A name that's dropped and added again has several cells, which share its column.
fn grid(given: Budget, revisions: [Row]) -> List<List<Text>> {
  names = given.names()
  var cells = Set<CellId>()
  for row in revisions {
    for total in row { cells.add(total.cell) }
  }

  total_names = Set.of(cells.map(cell => Text(names[Int(cell)])))
  columns = Set.of(names.filter(name => total_names.has(name)).map(name => Text(name)))
  column_of = Map.of(cells.keys(), cell => {
    (cell, columns.position(names[Int(cell)]) else panic("every total's name has a column"))
  })

  var rows: List<List<Text>> = [["revision"] + columns.keys()]
  for revision, row in revisions {
    var values = List<Value?>.filled(columns.size, none)
    for total in row { values[column_of[total.cell]] = total.value }
    rows.push(["{revision}"] + values.map(shown))
  }

  rows
}

fn numbers(counts: [Int]) -> List<Text> { counts.map(count => count.with_commas()) }

fn shown(value: Value?) -> Text {
  total = value else return "-"
  match total {
    :amount(amount) => amount.text().with_commas()
    :percent(rate) => "{rate}%"
    :overflow => "overflow"
  }
}

fn right_aligned(rows: [List<Text>]) -> Text {
  unicode.format_table(rows, List.filled(rows[0].size, Align.right))
}
