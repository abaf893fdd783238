import ./budget_file
import ./model { Total }

test "columns are in the order of their names, with a dash where a name isn't a total" {
  given = budget_file.parse("a.x = 1\na.p = a.x\na.never = a.x\na.q = a.x")
  p = Total { cell: 1, value: :amount(1) }
  q = Total { cell: 3, value: :amount(2) }
  rows: List<List<Total>> = [[q], [p, q], [p]]
  expect totals(given, rows.map(row => Frozen.of(row))) == """
    revision   a.p   a.q
           0     -  2.00
           1  1.00  2.00
           2  1.00     -

    """
}
