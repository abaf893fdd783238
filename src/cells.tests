import ./budget
import ./money { Money }

const a = CellId(0)
const b = CellId(1)
const sum = CellId(2)

fn changed(cell: CellId, revision: Revision, amount: Money) -> Report {
  Report { cell, revision, news: :changed(:amount(amount)) }
}

fn unchanged(cell: CellId, revision: Revision) -> Report {
  Report { cell, revision, news: :unchanged }
}

// Returns a + b, after revision 0 has made it 1 + 2.
fn settled_sum() -> Formula {
  var formula = Formula.new(budget.parse("x.a = 1\nx.b = 2\nx.sum = x.a + x.b").model, sum)
  formula.open(0, Set.of([a, b]))
  formula.hear(changed(a, 0, 1))
  formula.hear(changed(b, 0, 2))
  expect formula.recalculate() == changed(sum, 0, 3)
  formula
}

test "a formula waits until each touched input has changed or been confirmed unchanged" {
  var formula = settled_sum()
  formula.open(1, Set.of([a, b]))
  formula.hear(changed(a, 1, 10))
  expect formula.recalculate() is none
  formula.hear(unchanged(b, 1))
  expect formula.recalculate() == changed(sum, 1, 12)
  expect formula.recalculate() is none
}

test "a later revision that's complete waits for an earlier one, and isn't mixed into it" {
  var formula = settled_sum()
  formula.open(1, Set.of([a]))
  formula.open(4, Set.of([b]))
  formula.hear(changed(b, 4, 200))
  expect formula.recalculate() is none
  formula.hear(changed(a, 1, 10))
  expect formula.recalculate() == changed(sum, 1, 12)
  expect formula.recalculate() == changed(sum, 4, 210)
}

test "changes that cancel out are reported as unchanged" {
  var formula = settled_sum()
  formula.open(1, Set.of([a, b]))
  formula.hear(changed(a, 1, 2))
  formula.hear(changed(b, 1, 1))
  expect formula.recalculate() == unchanged(sum, 1)
}
