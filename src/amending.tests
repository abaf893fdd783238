// Tests of amending and dropping cells. The shared helpers are in src/node.tests.
import ./budget_file

test "whichever letters are held up, amendments apply once, and every revision is shown exactly" (
  seed: Int,
  order: Int,
  spare: LittleSpare,
  window: ShortWindow,
) {
  play_amended(seed, order, spare, window, _ => {})
}

test "amendments apply once while formulas are on their way, are passed on, or wait for room" {
  var amended_on_the_way = Set<Int>(), passed_on = Set<Int>(), kept_waiting = Set<Int>()
  for seed in 0..400 {
    play_amended(seed, seed, seed % 3 / 2, 6 + seed % 5, now => {
      for letter in now.letters() {
        if letter.message is :newcomers(_, _) { passed_on.add(seed) }
        :node(to) = letter.to else continue
        missed = now.nodes[Int(to)].unpublished.filter(notice => notice.revision > letter.as_of)
        if carried(letter).any(formula => missed.any(notice => notice.effects.has(formula.id))) {
          amended_on_the_way.add(seed)
        }
      }

      if now.nodes.any(node => not node.lobby.waiting.is_empty()) { kept_waiting.add(seed) }
    })
  }

  // Otherwise the runs above would show nothing.
  expect amended_on_the_way.size >= 20 and passed_on.size >= 15 and kept_waiting.size >= 15
}

test "a dropped formula keeps its place until its earlier revisions are done" {
  given = budget_file.parse("a.x = 1\na.p = a.x\nb.q = a.x\nedit a.x = 2\nedit drop b.q")
  var office = Office.new(given.model, 2)
  office.enter(given.rounds, blocked: (:node(0), :node(1)))
  expect office.nodes[1].room.formulas.size == 1
  office.settle()
  expect office.nodes[1].room.formulas.is_empty() and office.desk.published == given.calculate()
}
