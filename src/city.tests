import ./budget_file

test "a city is a valid budget of the size that was asked for" (seed: Int) {
  plan = Plan { departments: each(1, 11), programs: each(1, 3), revisions: 12, seed }
  given = budget_file.parse(generate(plan))
  expect given.rounds.size == 13 and given.model.totals.size == 3
  expect given.model.cells.size == 8 + plan.departments * (3 + 14 * plan.programs)
}
