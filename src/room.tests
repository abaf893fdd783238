import ./budget_file

test "two senders can't be promised the same place, and unused places come back" {
  model = budget_file.parse("a.x = 1\na.p = a.x\na.q = a.x").model
  var room = Room.new(4, Map.of_pairs([(CellId(1), Formula.new(model, 1))]))
  expect room.promise(1, 2) == 2 and room.promise(2, 2) == 1 and room.promise(3, 2) == 0

  room.move_in(1, [Formula.new(model, 2)])
  expect room.formulas.size == 2 and room.promise(3, 2) == 1

  expect room.move_out(1).id == 1 and room.promise(1, 9) == 1
}
