// Tests of moving formulas. The shared helpers are in src/node.tests.
import ./budget_file
import ./money { Money }
import ./samples

// --- What a move carries ---

type Spare = Int where 0 <= it <= 8

fn subscriptions_in(office: Office) -> Map<CellId, List<Subscriber>> {
  Map.of(office.formulas(), formula => (formula.id, formula.output.subscribers))
}

test "while formulas move, none is lost or doubled, no node is overfull, and totals are exact" (
  seed: Int,
  order: Int,
  spare: Spare,
  window: ShortWindow,
) {
  sample = samples.sample(seed)
  given = budget_file.parse(sample.text)
  model = given.model
  var office = Office.new(model, sample.departments, spare, window)
  capacity = office.nodes.map(node => node.room.formulas.size + spare).max()
  subscriptions = subscriptions_in(office)
  office.play(given, order, now => {
    expect subscriptions_in(now) == subscriptions and now.formulas().size == subscriptions.size
    expect now.nodes.all(node => capacity is some(most) and node.room.formulas.size <= most)
  })

  expect office.desk.published == sample.totals
  office.expect_at_rest()
}

test "a formula moves with a half-finished revision, and catches up on those that it missed" {
  given = round_trip(twelve_edits(revision => {
    "a.x = {revision}, a.y = {revision * 100}{if revision == 6 { ", b.own = 5000" } else { "" }}"
  }))

  var office = Office.new(given.model, 2, spare: 1, window: 8)
  there = (Address.node(0), Address.node(1))
  back = (Address.node(1), Address.node(0))

  // Node 1 asks for room in revision 4. Until the grant comes, it hears only its own part of
  // revision 6.
  office.enter(given.rounds[..4])
  office.enter(given.rounds[4..6], blocked: back)
  office.settle(blocked: there)
  office.enter(given.rounds[6..7], blocked: there)
  office.settle(blocked: back)
  office.enter(given.rounds[7..], blocked: back)

  [moving] = office.queues[back].map(carried).join([]) else panic("one formula is on its way")
  expect moving.inputs.is_waiting() and moving.inputs.saved.get(0) == :amount(5)
  expect office.desk.published.size == 6

  office.settle()
  expect office.desk.published.size == 13
  for revision, totals in samples.values_in(office.desk.published) {
    expect totals == [:amount(Money(revision * 101 + if revision >= 6 { 5000 } else { 0 }))]
  }
}

// --- When a formula moves ---

test "a formula moves to its inputs only if they're busy and there's room" {
  edited = each("a.x", "a.other")
  spare = each(0, 1)
  given = round_trip(twelve_edits(revision => "{edited} = {revision}"))
  var office = Office.new(given.model, 2, spare, window: 8)
  office.enter(given.rounds)
  expect office.nodes[0].room.formulas.has(sum) == (edited == "a.x" and spare == 1)
}

// --- Requests for room ---

test "a node that was refused room waits four windows before it asks again" {
  given = round_trip(twelve_edits(revision => "a.x = {revision}, a.y = {revision}"))
  var office = Office.new(given.model, 2, spare: 0, window: 2)
  var asked_in = List<Revision>()
  for edits in given.rounds {
    office.post(office.desk.submit(edits))
    office.settle(blocked: (:node(1), :node(0)))
    for letter in office.letters() {
      if letter.message is :request_room(_) { asked_in.push(letter.as_of) }
    }

    office.settle()
  }

  expect asked_in == [3, 11]
}

// Returns whether two nodes each have such a letter from the other still to read.
fn Office.has_crossing(self, is_wanted: fn(Message) -> Bool) -> Bool {
  var routes = Set<Route>()
  for route, queue in @queues {
    if queue.any(letter => is_wanted(letter.message)) { routes.add(route) }
  }

  for node in @nodes {
    for letter in node.early {
      if is_wanted(letter.message) { routes.add((letter.from, letter.to)) }
    }
  }

  routes.any(((from, to)) => routes.has((to, from)))
}

// A move is planned as if the destination's formulas will stay there.
test "formulas are never on their way in both directions between two nodes" {
  var crossed_requests = 0
  for seed in 0..200 {
    sample = samples.sample(seed)
    given = budget_file.parse(sample.text)
    var office = Office.new(given.model, sample.departments, spare: 8, window: 4 + seed % 5)
    office.play(given, seed, now => {
      expect not now.has_crossing(message => message is :handoff(_, _))
      if now.has_crossing(message => message is :request_room(_)) { crossed_requests += 1 }
    })
  }

  // Otherwise the runs above would show nothing.
  expect crossed_requests >= 100
}

// The two formulas are best off together, on either node.
test "two nodes that ask each other for room at once don't just swap formulas" {
  model = "a.x = 0\nb.y = 0\na.p = a.x + b.y\nb.q = a.p + a.x + b.y\n"
  given = budget_file.parse(model + "edit a.x = 1, b.y = 1\n".repeat(16))
  var office = Office.new(given.model, 2, spare: 1, window: 8)
  at_first = office.traffic(given.rounds[0])

  // Both have asked by the time that any letter passes between them.
  for edits in given.rounds {
    office.post(office.desk.submit(edits))
    for id in 0..2 { office.pass_on((:desk, :node(NodeId(id)))) }
  }

  office.settle()
  expect office.traffic(given.rounds[1]) < at_first
}

// --- Pins ---

test "whichever letters are held up, no move carries a pinned formula, and totals are exact" (
  seed: Int,
  order: Int,
  spare: LittleSpare,
  window: ShortWindow,
) {
  play_amended(seed, order, spare, window, _ => {}, samples.pins(order))
}

test "no message is spent on a formula that's pinned, whether it's opening, rewritten or added" {
  model = each(
    "b.p = a.x\nedit a.x = 1",
    "b.p = b.own\nedit b.p = a.x",
    "b.p = b.own\nedit drop b.p, add b.q = a.x",
  )

  given = budget_file.parse("a.x = 0\nb.own = 0\n{model}\n" + "edit a.x = 1\n".repeat(24))
  pin = each("a", "b")
  var office = Office.new(given.model, 2, window: 8, pins: [Text(pin)]), has_asked = false
  office.play(given, 1, now => {
    if now.letters().any(letter => letter.message is :request_room(_)) { has_asked = true }
  })

  expect has_asked == (pin == "a") and office.loads()[1].is_empty() == (pin == "a")
}

test "a pinned formula's readers move without it, into just enough room" {
  model = "a.x = 0\nb.base = a.x\na.all = d.p + d.q + d.r\nc.x = 0\n"
  readers = "d.p = b.base\nd.q = b.base\nd.r = b.base\n"
  given = budget_file.parse(model + readers + "edit a.x = 1\n".repeat(12))
  var office = Office.new(given.model, 2, window: 8, pins: ["b"])
  expect office.loads() == [[2], [1, 4, 5, 6]]
  office.enter(given.rounds)
  expect office.loads() == [[2, 4, 5, 6], [1]] and office.desk.published == given.calculate()
}
