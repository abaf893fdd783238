import ./budget

fn two_nodes() -> Directory {
  Directory.new(budget.parse("a.x = 1\nb.x = a.x\nc.x = a.x\nb.y = a.x").model, 2)
}

expect [0, 1, 2, 3].map(at => two_nodes().home(CellId(at))) == [0, 1, 0, 1]

test "news of moves can come in any order" {
  var mover = two_nodes(), listener = two_nodes()
  away = mover.move(1, 0)
  back = mover.move(1, 1)
  listener.learn(back)
  listener.learn(away)
  expect listener.home(1) == 1
}
