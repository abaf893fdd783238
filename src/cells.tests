import ./budget_file
import ./model { Definition }
import ./money { Money }

const a = CellId(0)
const b = CellId(1)
const sum = CellId(2)

fn changed(cell: CellId, revision: Revision, amount: Money) -> Report {
  Report { cell, revision, news: :changed(:amount(amount)) }
}

fn unchanged(cell: CellId, revision: Revision) -> Report {
  Report { cell, revision, news: :unchanged }
}

fn Formula.next_report(edit self) -> Report? { (try @recalculate()).0 }

// Returns a + b, after revision 0 has made it 1 + 2.
fn settled_sum() -> Formula {
  var formula = Formula.new(budget_file.parse("x.a = 1\nx.b = 2\nx.sum = x.a + x.b").model, sum)
  formula.open(0, Set.of([a, b]))
  formula.hear(changed(a, 0, 1))
  formula.hear(changed(b, 0, 2))
  expect formula.next_report() == changed(sum, 0, 3)
  formula
}

test "a formula waits until each touched input has changed or been confirmed unchanged" {
  var formula = settled_sum()
  formula.open(1, Set.of([a, b]))
  formula.hear(changed(a, 1, 10))
  expect formula.recalculate() is none
  formula.hear(unchanged(b, 1))
  expect formula.next_report() == changed(sum, 1, 12)
  expect formula.recalculate() is none
}

test "a later revision that's complete waits for an earlier one, and isn't mixed into it" {
  var formula = settled_sum()
  formula.open(1, Set.of([a]))
  formula.open(4, Set.of([b]))
  formula.hear(changed(b, 4, 200))
  expect formula.recalculate() is none
  formula.hear(changed(a, 1, 10))
  expect formula.next_report() == changed(sum, 1, 12)
  expect formula.next_report() == changed(sum, 4, 210)
}

test "changes that cancel out are reported as unchanged" {
  var formula = settled_sum()
  formula.open(1, Set.of([a, b]))
  formula.hear(changed(a, 1, 2))
  formula.hear(changed(b, 1, 1))
  expect formula.next_report() == unchanged(sum, 1)
}

const c = CellId(3)
const reader = Subscriber.formula(4)

test "an earlier revision finishes by the old terms, for the old subscribers" {
  var formula = settled_sum()
  formula.open(1, Set.of([a, sum]))
  rewrite = Effect {
    definition: :formula([Term { base: b }, Term { base: c }]),
    gained: [reader],
    lost: Set.of([Subscriber.desk]),
  }

  formula.amend(2, Set.of([sum]), rewrite)
  formula.hear(changed(c, 2, 100))
  expect formula.recalculate() is none
  formula.hear(changed(a, 1, 10))
  expect formula.recalculate() == (changed(sum, 1, 12), [Subscriber.desk])
  expect formula.recalculate() == (changed(sum, 2, 102), [reader])
  expect formula.inputs.saved.keys().sorted() == [b, c]
}

test "an untouched formula gives its value to a new subscriber, and to no other" {
  var formula = settled_sum()
  formula.amend(1, Set(), Effect { gained: [reader] })
  expect formula.recalculate() == (changed(sum, 1, 3), [reader])
  expect formula.output.subscribers == [:desk, reader]
}

test "a dropped formula is spent once its earlier revisions are done" {
  var formula = settled_sum()
  formula.open(1, Set.of([a, sum]))
  formula.amend(2, Set(), Effect { definition: :dropped, lost: Set.of([Subscriber.desk]) })
  expect formula.is_dropped() and not formula.is_spent()
  formula.hear(changed(a, 1, 10))
  expect formula.recalculate() == (changed(sum, 1, 12), [Subscriber.desk])
  expect formula.is_spent()
}

test "a new formula waits for the value of every input" {
  definition = Definition.formula([Term { base: a }, Term { base: b }])
  var formula = Formula.added(sum, 7, Effect { definition, gained: [:desk] })
  formula.hear(changed(a, 7, 1))
  expect formula.recalculate() is none
  formula.hear(changed(b, 7, 2))
  expect formula.recalculate() == (changed(sum, 7, 3), [Subscriber.desk])
}
