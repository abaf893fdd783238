// Tests of the traffic that a node plans by. The shared helpers are in src/node.tests.
import ./amended_samples { amended }
import ./budget { Budget }
import ./budget_file
import ./model { EditRound }
import ./samples

// --- What a survey counts ---

fn last_round(given: Budget) -> read EditRound { given.rounds[given.rounds.size - 1] }

const steady_window = 8

// After a sample's own edits, its last ones are repeated until they fill every node's last window.
fn steady_office(given: Budget, node_count: Size) -> Office {
  var office = Office.new(given.model, node_count, spare: 24, window: steady_window)
  office.withdraws_requests = true
  office.enter(given.rounds + List.filled(2 * steady_window + 1, last_round(given)))
  office.withdraws_requests = false
  office
}

// Returns the revision in which that node's last whole window ended.
fn Office.last_review(self, node: Node, window: WindowLength) -> Revision {
  turn = Int(node.id) * window / @nodes.size
  node.latest - (node.latest - turn).floor_mod(window)
}

test "a survey has the reports that its node saw in one window, and no older ones" (seed: Int) {
  sample = samples.sample(seed)
  given = budget_file.parse(sample.text)
  model = given.model
  touched = model.touched_by(last_round(given))
  homes = Directory.new(model, sample.departments)
  for node in steady_office(given, sample.departments).nodes {
    seen = touched.keys().filter(cell => {
      homes.node_of(cell) == node.id
        or model.readers_of(cell).any(reader => homes.node_of(reader) == node.id)
    })

    expect node.survey().flows.map(flow => (flow.source, Int(flow.reports))).sorted()
      == seen.map(cell => (cell, steady_window)).sorted()
  }
}

test "whichever letters are held up, a formula is judged by one window's real reports" (
  seed: Int,
  order: Int,
  window: ShortWindow,
) {
  sample = samples.sample(seed)
  given = budget_file.parse(sample.text)
  touched = given.rounds.map(edits => given.model.touched_by(edits))
  var office = Office.new(given.model, sample.departments, spare: 8, window)
  office.play(given, order, now => {
    for node in now.nodes {
      last = now.last_review(node, window)
      survey = node.survey()
      counted = Map.of(survey.flows, flow => (flow.source, Int(flow.reports)))
      for formula, _ in survey.movable {
        recent = touched[max(1, last + 1 - window)..=last]
        for cell in given.model.cell(formula).definition.inputs() + [formula] {
          expect (counted.get(cell) else 0) == recent.count(cells => cells.has(cell))
        }
      }
    }
  })
}

// --- What it predicts ---

test "if the edits go on as they were, each planned move really saves more than it takes" {
  var moves = 0
  for seed in 0..40 {
    sample = samples.sample(seed)
    given = budget_file.parse(sample.text)
    edits = last_round(given)
    before = steady_office(given, sample.departments)
    for node in before.nodes {
      for to in node.directory.nodes().filter(other => other != node.id) {
        move = node.survey().plan(to, 24) else continue
        var after = copy before
        request = Letter {
          from: :node(node.id),
          to: :node(to),
          as_of: node.latest,
          message: :request_room(24),
        }

        after.post([request])
        after.settle()
        cost = after.between_nodes - before.between_nodes
        expect move.cluster.all(cell => after.nodes[Int(to)].room.formulas.has(cell))
        expect (before.traffic(edits) - after.traffic(edits)) * steady_window > cost
        moves += 1
      }
    }
  }

  // Otherwise the runs above would show nothing.
  expect moves >= 20
}

// Every formula here is best left where it is. `b.near` only looks better off beside `a.x` to a
// node that overlooks `c.z`, and all that waits for it.
test "a slow input doesn't make a formula move to where it takes more messages" {
  model = "a.x = 0\nb.w = 0\nc.z = 0\nb.near = a.x + c.z\nb.all = b.near + b.w + c.z\n"
  given = budget_file.parse(model + "edit a.x = 1, b.w = 1, c.z = 1\n".repeat(24))
  var office = Office.new(given.model, 3, spare: 2, window: 8)
  at_first = office.traffic(given.rounds[0])
  office.enter(given.rounds, blocked: (:node(2), :node(1)))
  office.settle()
  expect office.traffic(given.rounds[1]) == at_first
}

test "a report that's also forwarded doesn't make a move look twice as good" {
  model = "a.x = 0\nb.moves = a.x + c.y + c.z\nc.y = 0\nc.z = 0\nc.stays = a.x\n"
  given =
    budget_file.parse(model + "edit c.y = 1, c.z = 1\n".repeat(8) + "edit a.x = 1\n".repeat(16))
  var office = Office.new(given.model, 3, spare: 2, window: 4)

  // Node 0 doesn't hear that `b.moves` has gone to node 2, so `a.x` gets there by two routes.
  office.enter(given.rounds, blocked: (:node(2), :node(0)))
  expect office.nodes[2].room.formulas.size == 2

  // Moving both to node 0 would save 4 messages in a window, and its price is 6.
  office.settle()
  expect office.nodes[2].room.formulas.size == 2
}

// --- Formulas and links that are too new to measure, or gone ---

test "a formula that has just arrived can't move on until it's been measured" {
  given = round_trip(twelve_edits(revision => "a.x = {revision}"))
  var office = Office.new(given.model, 2, spare: 1, window: 8)
  office.enter(given.rounds[..9])
  node = office.nodes[0]
  expect node.room.formulas.has(sum) and node.survey().movable.keys() == [4]
}

test "a formula that's added or given a new input can move once it's been measured" {
  amendment = each("b.p = a.x", "drop b.p, add b.q = a.x")
  given = budget_file.parse(
    "a.x = 0\nb.own = 0\nb.p = b.own\nedit {amendment}\n" + "edit a.x = 1\n".repeat(11)
  )
  var office = Office.new(given.model, 2, window: 8)
  office.enter(given.rounds[..12])
  expect office.loads()[0] == []
  office.enter(given.rounds[12..])
  expect office.loads()[1] == []
}

// Node 1 looks at its traffic in revisions 4 and 12. Returns the formulas that then are on node 0.
fn moved_after(model: Str, amendment: Str, revision: Revision) -> List<CellId> {
  edit_line = "edit a.x = 1\n"
  given = budget_file.parse(
    model
      + "edit a.quiet = 1\n".repeat(4)
      + edit_line.repeat(revision - 5)
      + "edit {amendment}\n"
      + edit_line.repeat(13 - revision)
  )

  var office = Office.new(given.model, 2, spare: 3, window: 8)
  office.enter(given.rounds[..12])

  // Any request for room is answered only after the last round is entered.
  office.enter(given.rounds[12..], blocked: (:node(0), :node(1)))
  office.settle()
  expect office.desk.published == given.calculate()
  office.loads()[0].filter(id => office.nodes[0].directory.home(id) == 1)
}

test "traffic over a removed link predicts no saving, even if room was already asked for" {
  model = "a.x = 0\na.quiet = 0\nb.own = 0\nb.p = a.x\nb.q = b.own\n"
  revision = each(11, 12, 13)
  expect moved_after(model, "b.p = 50% of a.x", revision) == [3]
  expect moved_after(model, "b.p = b.own", revision) == []
  expect moved_after(model, "drop b.p", revision) == []

  // A new link from the same input doesn't inherit it.
  expect moved_after(model, "b.p = b.own, b.q = a.x", revision) == []
}

test "only links that have lasted since the start of the last window can favor a move" (
  seed: Int,
  order: Int,
  window: ShortWindow,
) {
  sample = amended(seed)
  play_amended(
    seed,
    order,
    2,
    window,
    now => for node in now.nodes {
      if node.latest < 0 { continue }
      last = now.last_review(node, window)
      links = sample.links[node.latest]
      since = sample.links[max(0, last - window)..=node.latest]
      survey = node.survey()
      for flow in survey.flows {
        lasting = links.filter(link => link.0 == flow.source and since.all(each => each.has(link)))
        for reader in flow.readers_here {
          expect (if survey.movable.has(reader) { lasting } else { links }).has(
            (flow.source, reader)
          )
        }

        expect flow.other_nodes.all(
          other => lasting.any(link => node.directory.node_of(link.1) == other)
        )
      }
    },
  )
}
