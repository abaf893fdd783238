import ./budget_file
import ./inputs { Report }
import ./money { Money }
import ./samples

fn total(cell: CellId, revision: Revision, amount: Money) -> Letter {
  report = Report { cell, revision, news: :changed(:amount(amount)) }
  Letter { from: :node(0), to: :desk, as_of: revision, message: :report(report, [:desk]) }
}

test "a revision waits for all of its totals, and for the revisions before it" {
  given = budget_file.parse("""
    a.x = 1
    a.y = 2
    a.unread = 0
    a.p = a.x
    a.q = a.y
    edit a.x = 10
    edit a.unread = 5
    """)

  var desk = Desk.new(given.model, Directory.new(given.model, 1))
  for edits in given.rounds { _ = desk.submit(edits) }
  desk.receive(total(3, 1, 10))
  desk.receive(total(3, 0, 1))
  expect desk.published == []

  desk.receive(total(4, 0, 2))
  expect samples.values_in(desk.published)
    == [[:amount(1), :amount(2)], [:amount(10), :amount(2)], [:amount(10), :amount(2)]]
}
