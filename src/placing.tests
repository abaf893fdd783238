// Tests of where a new formula starts. The shared helpers are in src/node.tests.
import ./amended_samples { amended }
import ./budget { Budget }
import ./budget_file
import ./samples

// --- Any new formula ---

test "if nothing moves, every formula starts on its department's node" (seed: Int, order: Int) {
  play_amended(seed, order, 0, none, now => {
    for node in now.nodes {
      expect node.room.formulas.all((id, _) => node.directory.home(id) == node.id)
    }
  })
}

test "a new formula starts on another node if its own is full, and nothing is evicted" {
  var (given, office) = with_sum_on_node_0("edit add a.new = a.x, add b.new = a.new\nedit a.x = 2")
  office.enter(given.rounds[13..])
  expect office.loads() == [[1, 2], [3, 4]] and office.desk.published == given.calculate()
  expect office.nodes[0].directory.node_of(3) == 1
}

// Node 1 has two places, and hears of `b.p` and `b.q` before `a.new` gets there. If they took both,
// `b.sum` would wait for `a.new`, and `a.new` for the place of `b.sum`.
test "later formulas can't take the place that an earlier one needs" {
  var (given, office) = with_sum_on_node_0("""
    edit add a.new = a.x, b.sum = a.new
    edit drop a.new, drop b.sum, a.all = a.x, add b.p = a.x, add b.q = a.x
    """)

  office.enter(
    given.rounds[13..],
    blocked: each((Address.desk, Address.node(0)), (:node(0), :node(1))),
  )
  office.settle()
  expect office.desk.published == given.calculate() and office.formulas().size == 3
}

test "a new formula waits for the place of a dropped one, and no round waits for that" {
  given = budget_file.parse(
    "a.x = 1\nb.p = a.x\nedit drop b.p, add b.q = a.x\nedit a.x = 2\nedit drop b.q, add b.p = -a.x"
  )

  var office = Office.new(given.model, 2)
  office.enter(given.rounds, blocked: (:node(0), :node(1)))
  expect office.loads() == [[], [1]] and office.nodes[1].latest == 3
  office.settle()
  expect office.loads() == [[], [3]] and office.desk.published == given.calculate()
}

// --- A pinned one ---

// It would pay for `a.new` to go back to its input once `b.sum` has gone.
test "a new pinned formula starts elsewhere if moves have filled its node, and stays there" {
  later = "edit add a.new = a.x\nedit drop b.sum, a.all = a.new\n" + "edit a.x = 2\n".repeat(40)
  var (given, office) = with_sum_on_node_0(later, pins: ["a"])
  office.enter(given.rounds[13..])
  expect office.loads() == [[2], [3]] and office.desk.published == given.calculate()
}

// Department `c` is on node 0 too.
test "a pinned formula gets the last place, ahead of another that its round adds" {
  later = "edit add c.x = 1\nedit add c.new = a.x, add a.new = a.x"
  var (given, office) = with_sum_on_node_0(later, pins: ["a"], free: 1)
  office.enter(given.rounds[13..14])
  expect office.loads() == [[1, 2], []]
  office.enter(given.rounds[14..])
  expect office.loads() == [[1, 2, 5], [4]] and office.desk.published == given.calculate()
}

// `a.new` is over the quota until `a.away`, which had to start on node 1, is retired there.
test "a place that a pinned formula is waiting for isn't promised for a move" {
  var (given, office) = with_sum_on_node_0(
    """
      edit add a.away = a.x
      edit drop b.sum, a.all = a.x
      edit drop a.away, add a.new = a.x
      """,
    pins: ["a"],
  )

  office.enter(given.rounds[13..15])
  office.enter(given.rounds[15..], blocked: (:node(1), :node(0)))
  expect office.loads() == [[2], []]
  request = Letter { from: :node(1), to: :node(0), as_of: 15, message: :request_room(1) }
  expect office.nodes[0].receive(request).map(letter => letter.message) == [:grant_room(0)]
  office.settle()
  expect office.loads() == [[2, 4], []] and office.desk.published == given.calculate()
}

// `a.away` still fills node 1 when `b.new` is added, so that's passed on to node 0.
test "a place that a pinned formula is waiting for isn't given to another node's new formula" {
  later = """
    edit add a.away = a.x, add b.stays = a.x
    edit drop b.sum, a.all = a.x
    edit a.x = 2
    edit drop a.away, add a.new = a.x, add b.new = a.x
    """
  var (given, office) = with_sum_on_node_0(later, pins: ["a"])
  office.enter(given.rounds[13..15])
  office.enter(given.rounds[15..], blocked: (:node(0), :node(1)))
  expect office.nodes[0].lobby.waiting.keys() == [5, 6]
  office.settle()
  expect office.loads() == [[2, 5], [4, 6]] and office.desk.published == given.calculate()
}

// `b.sum` has an earlier revision to finish, for which it needs `b.own` from node 1.
test "a pinned formula waits for the place of one that's dropped, unless that one waits for it" {
  is_needed = each(false, true)
  between = if is_needed { ", b.sum = b.own + a.new\nedit" } else { "," }
  later = "edit add b.own = 1, b.sum = b.own\nedit add a.new = a.x{between} drop b.sum, a.all = a.x"
  var (given, office) = with_sum_on_node_0(later, pins: ["a"])

  office.enter(given.rounds[13..], blocked: (:node(1), :node(0)))
  office.settle()
  expect office.loads() == if is_needed { [[2], [4]] } else { [[2, 4], []] }
  expect office.desk.published == given.calculate()
}

// Returns whether a formula that's on a node could have given its place to one that `revision`
// adds.
fn could_make_way(
  formula: Formula,
  revision: Revision,
  given: Budget,
  pinned: Set<CellId>,
) -> Bool {
  cells_before = given.model.cells.size + given.rounds[..revision].sum(round => round.added.size)
  is_dropped =
    given.rounds[..=revision].any(round => round.redefined.get(formula.id) is some(:dropped))
  is_dropped or (Int(formula.id) >= cells_before and not pinned.has(formula.id))
}

test "a pinned formula is passed on only by a node that's full of formulas with a prior claim" {
  var passed_on = 0, waited = Set<Int>()
  for seed in 0..600 {
    given = budget_file.parse(amended(seed).text)
    pinned = samples.cells_of(given.names(), samples.pins(seed))
    var seen = Set<CellId>()
    play_amended(seed, seed, seed % 3 / 2, 6 + seed % 5, now => {
      for letter in now.letters() {
        :newcomers(newcomers, _) = letter.message else continue
        room = now.nodes[Int(node_at(letter.from))].room
        for each in newcomers.filter(each => pinned.has(each.cell)) {
          if not seen.add(each.cell) { continue }
          expect room.formulas.size == room.capacity
          expect not room.formulas.any(
            (_, formula) => could_make_way(formula, each.revision, given, pinned)
          )
        }
      }

      for node in now.nodes {
        if node.lobby.has_admitted() and node.room.promised.is_empty() { waited.add(seed) }
      }
    }, samples.pins(seed))

    passed_on += seen.size
  }

  // Otherwise the runs above would show nothing.
  expect passed_on >= 10 and waited.size >= 2
}
