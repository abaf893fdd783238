import ./budget_file

fn two_nodes() -> Directory {
  Directory.new(budget_file.parse("a.x = 1\nb.x = a.x\nc.x = a.x\nb.y = a.x").model, 2)
}

expect [0, 1, 2, 3].map(at => two_nodes().node_of(CellId(at))) == [0, 1, 0, 1]

test "news of moves can come in any order" {
  var mover = two_nodes(), listener = two_nodes()
  away = mover.move(1, 0)
  back = mover.move(1, 1)
  listener.learn(back)
  listener.learn(away)
  expect listener.node_of(1) == 1
}

test "a pin covers its department's cells, old and new, and goes by the start of a name" {
  given = budget_file.parse(
    "a.x = 1\nb.p = a.x\na.b.p = a.x\nbb.p = a.x\nedit add a.q = a.x, add c.q = a.x"
  )
  var directory = Directory.new(given.model, 2, Set.of([Text("b"), "c"]))
  _ = directory.deal(given.rounds[1].added)
  expect directory.pinned.keys() == [1, 5]
}
