import random
import ./amended_samples { Amended, amended }
import ./budget { Budget }
import ./budget_file
import ./desk { Desk }
import ./model { EditRound }
import ./money { Money }
import ./requests { are_all_closed }
import ./samples

type Route = (Address, Address)

// The desk and the nodes, with a queue of letters from each machine to each other. A test chooses
// which queue moves next, so any letter can be held up for as long as it likes.
type Office {
  desk: Desk,
  nodes: List<Node>,
  queues: Map<Route, Deque<Letter>> = Map(),
  between_nodes: Int = 0,  // how many letters have been passed on from one node to another
  withdraws_requests: Bool = false,  // for room, so that nothing moves
}

fn Office.new(
  model: Frozen<Model>,
  node_count: Size,
  spare: Size = 0,
  window: WindowLength? = none,
  pins: [Text] = [],
) -> Office {
  directory = Directory.new(model, node_count, Set.of(pins))
  policy = Policy { capacity: directory.peak_load(model) + spare, window }
  Office {
    desk: Desk.new(model, directory),
    nodes: directory.nodes().map(id => Node.new(id, model, directory, policy)),
  }
}

fn Office.post(edit self, letters: [Letter]) {
  for letter in letters {
    @queues.get_or_insert((letter.from, letter.to), Deque()).push_back(letter)
  }
}

fn Office.pass_on(edit self, route: Route) {
  letter = @queues[route].pop_front() else panic("an empty queue is removed")
  if @queues[route].is_empty() { @queues.swap_remove(route) }
  if route is (:node(from), :node(to)) {
    if @withdraws_requests and letter.message is :request_room(_) {
      return @nodes[Int(from)].requests.close(to)
    }

    @between_nodes += 1
  }

  match letter.to {
    :desk => @desk.receive(letter)
    :node(id) => @post(@nodes[Int(id)].receive(letter))
  }
}

// Passes on letters until each queue is empty, or is waiting behind one that's held up.
fn Office.settle_up_to(edit self, is_held_up: fn(Letter) -> Bool) {
  while @queues.keys().first_where(each => not is_held_up(@queues[each][0])) is some(route) {
    @pass_on(route)
  }
}

// Submits every round and passes on every letter, in a random order that starves one queue at a
// time. A handoff is held up until `handoff_delay` more rounds have been entered, or all have.
fn Office.play(
  edit self,
  given: Budget,
  seed: Int,
  after_each_step: fn(Office),
  handoff_delay: Int = 0,
) {
  var rng = random.new(seed), starved: Route? = none
  patience = rng.between(1, 60)
  loop {
    if rng.below(40) == 0 { starved = rng.choice(@queues.keys()) }
    edits = given.rounds.get(@desk.latest + 1)
    open = @queues.keys().filter(each => {
      next = @queues[each][0]
      edits is none or carried(next).is_empty() or next.as_of + handoff_delay <= @desk.latest
    })

    route = rng.choice(open.filter(each => starved != each or open.size == 1))
    if edits is some(next) and (route is none or rng.below(patience) == 0) {
      @post(@desk.submit(next))
    } else {
      @pass_on(route else return)
    }

    after_each_step(self)
  }
}

test "the single-machine calculation agrees with plain arithmetic" (seed: Int) {
  sample = samples.sample(seed)
  given = budget_file.parse(sample.text)
  expect given.calculate() == sample.totals
}

test "whichever letters are held up, each revision's totals are exact" (seed: Int, order: Int) {
  sample = samples.sample(seed)
  given = budget_file.parse(sample.text)
  var office = Office.new(given.model, sample.departments)
  office.play(given, order, _ => {})
  expect office.desk.published == sample.totals
}

test "a node gets one report for all of its readers, and none from an untouched cell" {
  given = budget_file.parse("a.x = 1\na.y = 2\nb.p = a.x + a.y\nb.q = a.x\nedit a.x = 5")
  var office = Office.new(given.model, 2)
  _ = office.nodes[0].receive(office.desk.submit(given.rounds[0])[0])
  sent = office.nodes[0].receive(office.desk.submit(given.rounds[1])[0])
  report = Report { cell: 0, revision: 1, news: :changed(:amount(5)) }
  expect sent.map(letter => letter.message) == [:report(report, [:formula(2), :formula(3)])]
}

// Returns each formula that's on a node or in a letter.
fn Office.formulas(self) -> List<Formula> {
  @nodes.flat_map(node => node.room.formulas.values() + node.early.flat_map(carried))
    + @letters().flat_map(carried)
}

// Checks that nothing is left half done, and that every node knows where each formula is.
fn Office.expect_at_rest(self) {
  for node in @nodes {
    expect node.room.promised.is_empty() and are_all_closed(node.requests)
    expect node.early.is_empty() and node.lobby.waiting.is_empty() and node.leaving.is_empty()
    expect node.room.formulas.all((_, formula) => not formula.inputs.is_waiting())
    expect @nodes.all(
      other => node.room.formulas.all((id, _) => other.directory.node_of(id) == node.id)
    )
  }
}

fn carried(letter: Letter) -> List<Formula> {
  if letter.message is :handoff(formulas, _) { formulas } else { [] }
}

type Spare = Int where 0 <= it <= 8
type ShortWindow = Int where 1 <= it <= 8

test "while formulas move, none is lost or doubled, no node is overfull, and totals are exact" (
  seed: Int,
  order: Int,
  spare: Spare,
  window: ShortWindow,
) {
  sample = samples.sample(seed)
  given = budget_file.parse(sample.text)
  model = given.model
  var office = Office.new(model, sample.departments, spare, window)
  capacity = office.nodes.map(node => node.room.formulas.size + spare).max()
  subscriptions = subscriptions_in(office)
  office.play(given, order, now => {
    expect subscriptions_in(now) == subscriptions and now.formulas().size == subscriptions.size
    expect now.nodes.all(node => capacity is some(most) and node.room.formulas.size <= most)
  })

  expect office.desk.published == sample.totals
  office.expect_at_rest()
}

// The claim on `Node.receive` takes this for granted. `play` seldom delays a handoff for long
// enough to try it, so here each one is held up through several revisions.
test "no revision that touches a formula is published while it's on its way" {
  var overtaken = 0
  for seed in 0..100 {
    sample = samples.sample(seed)
    given = budget_file.parse(sample.text)
    var office = Office.new(given.model, sample.departments, spare: 8, window: 4)
    for revision, edits in given.rounds {
      office.post(office.desk.submit(edits))
      office.settle_up_to(letter => letter.message is :handoff(_, _))
      for letter in office.letters() {
        for published in (letter.as_of + 1)..office.desk.published.size {
          touched = given.model.touched_by(given.rounds[published])
          expect carried(letter).all(formula => not touched.has(formula.id))
          overtaken += carried(letter).size
        }
      }

      if revision % 6 == 0 { office.settle() }
    }

    office.settle()
    expect office.desk.published == sample.totals
  }

  // Otherwise the runs above would show nothing.
  expect overtaken >= 10
}

// A move is planned as if the destination's formulas will stay there.
test "formulas are never on their way in both directions between two nodes" {
  var crossed_requests = 0
  for seed in 0..200 {
    sample = samples.sample(seed)
    given = budget_file.parse(sample.text)
    var office = Office.new(given.model, sample.departments, spare: 8, window: 4 + seed % 5)
    office.play(given, seed, now => {
      expect not now.has_crossing(message => message is :handoff(_, _))
      if now.has_crossing(message => message is :request_room(_)) { crossed_requests += 1 }
    })
  }

  // Otherwise the runs above would show nothing.
  expect crossed_requests >= 100
}

// Returns whether two nodes each have such a letter from the other still to read.
fn Office.has_crossing(self, is_wanted: fn(Message) -> Bool) -> Bool {
  var routes = Set<Route>()
  for route, queue in @queues {
    if queue.any(letter => is_wanted(letter.message)) { routes.add(route) }
  }

  for node in @nodes {
    for letter in node.early {
      if is_wanted(letter.message) { routes.add((letter.from, letter.to)) }
    }
  }

  routes.any(((from, to)) => routes.has((to, from)))
}

fn subscriptions_in(office: Office) -> Map<CellId, List<Subscriber>> {
  Map.of(office.formulas(), formula => (formula.id, formula.output.subscribers))
}

// Node 1 has a formula that reads node 0's assumptions, and reports back to a total there.
fn round_trip(edits: Str) -> Budget {
  model =
    "a.x = 0\na.y = 0\na.other = 0\nb.sum = a.x + a.y + b.own\na.all = b.sum + a.other\nb.own = 0\n"
  budget_file.parse(model + edits)
}

// Returns the lines for revisions 1 to 12.
fn twelve_edits(items: fn(Revision) -> Text) -> Text {
  List.filled_by(12, at => "edit {items(at + 1)}\n").join("")
}

const sum = CellId(3)

// Passes on letters until none are left, apart from those on the route that's blocked.
fn Office.settle(edit self, blocked: Route? = none) {
  @settle_up_to(letter => blocked == (letter.from, letter.to))
}

fn Office.enter(edit self, rounds: [EditRound], blocked: Route? = none) {
  for edits in rounds {
    @post(@desk.submit(edits))
    @settle(blocked)
  }
}

test "a formula moves to its inputs only if they're busy and there's room" {
  edited = each("a.x", "a.other")
  spare = each(0, 1)
  given = round_trip(twelve_edits(revision => "{edited} = {revision}"))
  var office = Office.new(given.model, 2, spare, window: 8)
  office.enter(given.rounds)
  expect office.nodes[0].room.formulas.has(sum) == (edited == "a.x" and spare == 1)
}

test "a formula moves with a half-finished revision, and catches up on those that it missed" {
  given = round_trip(twelve_edits(revision => {
    "a.x = {revision}, a.y = {revision * 100}{if revision == 6 { ", b.own = 5000" } else { "" }}"
  }))

  var office = Office.new(given.model, 2, spare: 1, window: 8)
  there = (Address.node(0), Address.node(1))
  back = (Address.node(1), Address.node(0))

  // Node 1 asks for room in revision 4. Until the grant comes, it hears only its own part of
  // revision 6.
  office.enter(given.rounds[..4])
  office.enter(given.rounds[4..6], blocked: back)
  office.settle(blocked: there)
  office.enter(given.rounds[6..7], blocked: there)
  office.settle(blocked: back)
  office.enter(given.rounds[7..], blocked: back)

  [moving] = office.queues[back].map(carried).join([]) else panic("one formula is on its way")
  expect moving.inputs.is_waiting() and moving.inputs.saved.get(0) == :amount(5)
  expect office.desk.published.size == 6

  office.settle()
  expect office.desk.published.size == 13
  for revision, totals in samples.values_in(office.desk.published) {
    expect totals == [:amount(Money(revision * 101 + if revision >= 6 { 5000 } else { 0 }))]
  }
}

test "a formula catches up though its new node has forgotten revisions that didn't touch it" {
  given = round_trip(twelve_edits(revision => {
    if 4 <= revision <= 9 { "a.other = {revision}" } else { "a.x = {revision}, a.y = {revision}" }
  }))

  var office = with_sum_on_its_way(given)
  expect office.nodes[0].unpublished.map(notice => notice.revision) == [10, 11, 12]

  office.settle()
  expect samples.values_in(office.desk.published[9..])
    == [[:amount(15)], [:amount(29)], [:amount(31)], [:amount(33)]]
}

test "a node that was refused room waits four windows before it asks again" {
  given = round_trip(twelve_edits(revision => "a.x = {revision}, a.y = {revision}"))
  var office = Office.new(given.model, 2, spare: 0, window: 2)
  var asked_in = List<Revision>()
  for edits in given.rounds {
    office.post(office.desk.submit(edits))
    office.settle(blocked: (:node(1), :node(0)))
    for letter in office.letters() {
      if letter.message is :request_room(_) { asked_in.push(letter.as_of) }
    }

    office.settle()
  }

  expect asked_in == [3, 11]
}

test "a formula that has just arrived can't move on until it's been measured" {
  given = round_trip(twelve_edits(revision => "a.x = {revision}"))
  var office = Office.new(given.model, 2, spare: 1, window: 8)
  office.enter(given.rounds[..9])
  node = office.nodes[0]
  expect node.room.formulas.has(sum) and node.survey().movable.keys() == [4]
}

// Returns how many letters go from one node to another in a revision with these edits.
fn Office.traffic(take self, edits: EditRound) -> Int {
  for edit node in @nodes { node.policy.window = none }
  @between_nodes = 0
  @enter([edits])
  @between_nodes
}

fn last_round(given: Budget) -> read EditRound { given.rounds[given.rounds.size - 1] }

const steady_window = 8

// After a sample's own edits, its last ones are repeated until they fill every node's last window.
fn steady_office(given: Budget, node_count: Size) -> Office {
  var office = Office.new(given.model, node_count, spare: 24, window: steady_window)
  office.withdraws_requests = true
  office.enter(given.rounds + List.filled(2 * steady_window + 1, last_round(given)))
  office.withdraws_requests = false
  office
}

// Returns the revision in which that node's last whole window ended.
fn Office.last_review(self, node: Node, window: WindowLength) -> Revision {
  turn = Int(node.id) * window / @nodes.size
  node.latest - (node.latest - turn).floor_mod(window)
}

test "a survey has the reports that its node saw in one window, and no older ones" (seed: Int) {
  sample = samples.sample(seed)
  given = budget_file.parse(sample.text)
  model = given.model
  touched = model.touched_by(last_round(given))
  homes = Directory.new(model, sample.departments)
  for node in steady_office(given, sample.departments).nodes {
    seen = touched.keys().filter(cell => {
      homes.node_of(cell) == node.id
        or model.readers_of(cell).any(reader => homes.node_of(reader) == node.id)
    })

    expect node.survey().flows.map(flow => (flow.source, Int(flow.reports))).sorted()
      == seen.map(cell => (cell, steady_window)).sorted()
  }
}

test "whichever letters are held up, a formula is judged by one window's real reports" (
  seed: Int,
  order: Int,
  window: ShortWindow,
) {
  sample = samples.sample(seed)
  given = budget_file.parse(sample.text)
  touched = given.rounds.map(edits => given.model.touched_by(edits))
  var office = Office.new(given.model, sample.departments, spare: 8, window)
  office.play(given, order, now => {
    for node in now.nodes {
      last = now.last_review(node, window)
      survey = node.survey()
      counted = Map.of(survey.flows, flow => (flow.source, Int(flow.reports)))
      for formula, _ in survey.movable {
        recent = touched[max(1, last + 1 - window)..=last]
        for cell in given.model.cell(formula).definition.inputs() + [formula] {
          expect (counted.get(cell) else 0) == recent.count(cells => cells.has(cell))
        }
      }
    }
  })
}

test "if the edits go on as they were, each planned move really saves more than it takes" {
  var moves = 0
  for seed in 0..40 {
    sample = samples.sample(seed)
    given = budget_file.parse(sample.text)
    edits = last_round(given)
    before = steady_office(given, sample.departments)
    for node in before.nodes {
      for to in node.directory.nodes().filter(other => other != node.id) {
        move = node.survey().plan(to, 24) else continue
        var after = copy before
        request = Letter {
          from: :node(node.id),
          to: :node(to),
          as_of: node.latest,
          message: :request_room(24),
        }

        after.post([request])
        after.settle()
        cost = after.between_nodes - before.between_nodes
        expect move.cluster.all(cell => after.nodes[Int(to)].room.formulas.has(cell))
        expect (before.traffic(edits) - after.traffic(edits)) * steady_window > cost
        moves += 1
      }
    }
  }

  // Otherwise the runs above would show nothing.
  expect moves >= 20
}

// Every formula here is best left where it is. `b.near` only looks better off beside `a.x` to a
// node that overlooks `c.z`, and all that waits for it.
test "a slow input doesn't make a formula move to where it takes more messages" {
  model = "a.x = 0\nb.w = 0\nc.z = 0\nb.near = a.x + c.z\nb.all = b.near + b.w + c.z\n"
  given = budget_file.parse(model + "edit a.x = 1, b.w = 1, c.z = 1\n".repeat(24))
  var office = Office.new(given.model, 3, spare: 2, window: 8)
  at_first = office.traffic(given.rounds[0])
  office.enter(given.rounds, blocked: (:node(2), :node(1)))
  office.settle()
  expect office.traffic(given.rounds[1]) == at_first
}

test "a report that's also forwarded doesn't make a move look twice as good" {
  model = "a.x = 0\nb.moves = a.x + c.y + c.z\nc.y = 0\nc.z = 0\nc.stays = a.x\n"
  given =
    budget_file.parse(model + "edit c.y = 1, c.z = 1\n".repeat(8) + "edit a.x = 1\n".repeat(16))
  var office = Office.new(given.model, 3, spare: 2, window: 4)

  // Node 0 doesn't hear that `b.moves` has gone to node 2, so `a.x` gets there by two routes.
  office.enter(given.rounds, blocked: (:node(2), :node(0)))
  expect office.nodes[2].room.formulas.size == 2

  // Moving both to node 0 would save 4 messages in a window, and its price is 6.
  office.settle()
  expect office.nodes[2].room.formulas.size == 2
}

// The two formulas are best off together, on either node.
test "two nodes that ask each other for room at once don't just swap formulas" {
  model = "a.x = 0\nb.y = 0\na.p = a.x + b.y\nb.q = a.p + a.x + b.y\n"
  given = budget_file.parse(model + "edit a.x = 1, b.y = 1\n".repeat(16))
  var office = Office.new(given.model, 2, spare: 1, window: 8)
  at_first = office.traffic(given.rounds[0])

  // Both have asked by the time that any letter passes between them.
  for edits in given.rounds {
    office.post(office.desk.submit(edits))
    for id in 0..2 { office.pass_on((:desk, :node(NodeId(id)))) }
  }

  office.settle()
  expect office.traffic(given.rounds[1]) < at_first
}

// Plays a `round_trip`. Node 1 hands `b.sum` to node 0 in revision 4, and that letter is held up
// for the later rounds.
fn with_sum_on_its_way(given: Budget) -> Office {
  var office = Office.new(given.model, 2, spare: 1, window: 8)
  office.enter(given.rounds[..4])
  office.enter(given.rounds[4..5], blocked: (:node(0), :node(1)))
  office.enter(given.rounds[5..], blocked: (:node(1), :node(0)))
  expect office.nodes.all(node => not node.room.formulas.has(sum))
  office
}

// The later rounds start in revision 5.
fn amended_on_its_way(later: Str) -> (Budget, Office) {
  earlier = "edit a.x = 1, a.y = 20\n".repeat(3) + "edit a.other = 7\n"
  given = round_trip(earlier + later + "\nedit a.other = 300".repeat(3))
  (given, with_sum_on_its_way(given))
}

test "an amendment takes effect on a formula that's on its way" {
  var (given, office) = amended_on_its_way(
    each(
      "edit b.sum = a.x - a.y",
      "edit a.x = 5\nedit b.sum = a.other + b.new, add b.new = 4000, drop b.own\nedit b.new = 5000",
      "edit a.all = a.other\nedit a.all = b.sum",
    )
  )

  office.settle()
  expect office.desk.published == given.calculate() and office.nodes[0].room.formulas.has(sum)
}

test "a formula is dropped on its way, though the revision that drops it was published long ago" {
  var (given, office) = amended_on_its_way("edit drop b.sum, a.all = a.other")
  expect office.desk.published == given.calculate()
  office.settle()
  expect office.formulas().map(formula => formula.id) == [4]
}

test "a dropped formula keeps its place until its earlier revisions are done" {
  given = budget_file.parse("a.x = 1\na.p = a.x\nb.q = a.x\nedit a.x = 2\nedit drop b.q")
  var office = Office.new(given.model, 2)
  office.enter(given.rounds, blocked: (:node(0), :node(1)))
  expect office.nodes[1].room.formulas.size == 1
  office.settle()
  expect office.nodes[1].room.formulas.is_empty() and office.desk.published == given.calculate()
}

// `b.sum` has moved to node 0, which then has `free` places left, and node 1 is empty. The later
// rounds, from revision 13, aren't entered.
fn with_sum_on_node_0(later: Str, pins: [Text] = [], free: Size = 0) -> (Budget, Office) {
  given =
    budget_file.parse("a.x = 0\nb.sum = a.x\na.all = b.sum\n" + "edit a.x = 1\n".repeat(12) + later)

  var office = Office.new(given.model, 2, spare: 1 + free, window: 8, pins)
  office.enter(given.rounds[..13])
  expect office.loads() == [[1, 2], []]
  (given, office)
}

fn Office.loads(self) -> List<List<CellId>> {
  @nodes.map(node => node.room.formulas.keys().sorted())
}

test "a new formula starts on another node if its own is full, and nothing is evicted" {
  var (given, office) = with_sum_on_node_0("edit add a.new = a.x, add b.new = a.new\nedit a.x = 2")
  office.enter(given.rounds[13..])
  expect office.loads() == [[1, 2], [3, 4]] and office.desk.published == given.calculate()
  expect office.nodes[0].directory.node_of(3) == 1
}

// Node 1 has two places, and hears of `b.p` and `b.q` before `a.new` gets there. If they took both,
// `b.sum` would wait for `a.new`, and `a.new` for the place of `b.sum`.
test "later formulas can't take the place that an earlier one needs" {
  var (given, office) = with_sum_on_node_0("""
    edit add a.new = a.x, b.sum = a.new
    edit drop a.new, drop b.sum, a.all = a.x, add b.p = a.x, add b.q = a.x
    """)

  office.enter(
    given.rounds[13..],
    blocked: each((Address.desk, Address.node(0)), (:node(0), :node(1))),
  )
  office.settle()
  expect office.desk.published == given.calculate() and office.formulas().size == 3
}

test "a new formula waits for the place of a dropped one, and no round waits for that" {
  given = budget_file.parse(
    "a.x = 1\nb.p = a.x\nedit drop b.p, add b.q = a.x\nedit a.x = 2\nedit drop b.q, add b.p = -a.x"
  )

  var office = Office.new(given.model, 2)
  office.enter(given.rounds, blocked: (:node(0), :node(1)))
  expect office.loads() == [[], [1]] and office.nodes[1].latest == 3
  office.settle()
  expect office.loads() == [[], [3]] and office.desk.published == given.calculate()
}

// With no spare room, the fullest node just fits in the fullest revision.
fn amended_office(
  sample: Amended,
  given: Budget,
  spare: Size,
  window: WindowLength?,
  pins: [Text],
) -> Office {
  directory = Directory.new(given.model, sample.departments)
  expect directory.peak_load(given.model, given.rounds) == sample.fullest
  Office.new(
    given.model,
    sample.departments,
    sample.fullest + spare - directory.peak_load(given.model),
    window,
    pins,
  )
}

fn Amended.listens(self, subscriber: Subscriber, revision: Revision, cell: CellId) -> Bool {
  match subscriber {
    :formula(reader) => @links[revision].has((cell, reader))
    :desk => @totals[revision].any(total => total.cell == cell)
  }
}

fn Office.letters(self) -> List<Letter> {
  @queues.values().flat_map(queue => Deque.into_list(queue))
}

// Plays an amended budget, and checks the rules that must always hold.
fn play_amended(
  seed: Int,
  order: Int,
  spare: Size,
  window: WindowLength?,
  look: fn(Office),
  pins: [Text] = [],
) {
  sample = amended(seed)
  given = budget_file.parse(sample.text)
  var office = amended_office(sample, given, spare, window, pins)
  pinned = samples.cells_of(given.names(), pins)
  office.play(given, order, now => {
    expect now.nodes.all(node => node.room.formulas.size <= sample.fullest + spare)
    for _, queue in now.queues {
      expect queue.all(letter => carried(letter).all(formula => not pinned.has(formula.id)))
      some(:report(report, subscribers)) = queue.last()?.message else continue
      expect subscribers.all(each => sample.listens(each, report.revision, report.cell))
    }

    look(now)
  }, handoff_delay: order.floor_mod(8))

  expect office.desk.published == sample.totals
  expect office.formulas().map(formula => formula.id).sorted() == sample.formulas
  office.expect_at_rest()

  // Every link that's left has one subscription, and there are no others.
  var links = List<(CellId, CellId)>()
  for node in office.nodes {
    outputs = node.assumptions.map((id, output) => (id, output))
      + node.room.formulas.map((id, formula) => (id, formula.output))
    for (id, output) in outputs {
      links.extend(output.subscribers.filter_map(each => if each is :formula(reader) {
        (id, reader)
      } else {
        none
      }))
    }

    expect node.lobby.quota_left
      == sample.fullest + spare - sample.formulas.count(id => node.directory.home(id) == node.id)
  }

  expect links.sorted() == sample.links[sample.links.size - 1].keys().sorted()
}

type LittleSpare = Int where 0 <= it <= 2

test "whichever letters are held up, amendments apply once, and every revision is shown exactly" (
  seed: Int,
  order: Int,
  spare: LittleSpare,
  window: ShortWindow,
) {
  play_amended(seed, order, spare, window, _ => {})
}

test "amendments apply once while formulas are on their way, are passed on, or wait for room" {
  var amended_on_the_way = Set<Int>(), passed_on = Set<Int>(), kept_waiting = Set<Int>()
  for seed in 0..400 {
    play_amended(seed, seed, seed % 3 / 2, 6 + seed % 5, now => {
      for letter in now.letters() {
        if letter.message is :newcomers(_, _) { passed_on.add(seed) }
        :node(to) = letter.to else continue
        missed = now.nodes[Int(to)].unpublished.filter(notice => notice.revision > letter.as_of)
        if carried(letter).any(formula => missed.any(notice => notice.effects.has(formula.id))) {
          amended_on_the_way.add(seed)
        }
      }

      if now.nodes.any(node => not node.lobby.waiting.is_empty()) { kept_waiting.add(seed) }
    })
  }

  // Otherwise the runs above would show nothing.
  expect amended_on_the_way.size >= 20 and passed_on.size >= 15 and kept_waiting.size >= 15
}

test "if nothing moves, every formula starts on its department's node" (seed: Int, order: Int) {
  play_amended(seed, order, 0, none, now => {
    for node in now.nodes {
      expect node.room.formulas.all((id, _) => node.directory.home(id) == node.id)
    }
  })
}

// Node 1 looks at its traffic in revisions 4 and 12. Returns the formulas that then are on node 0.
fn moved_after(model: Str, amendment: Str, revision: Revision) -> List<CellId> {
  edit_line = "edit a.x = 1\n"
  given = budget_file.parse(
    model
      + "edit a.quiet = 1\n".repeat(4)
      + edit_line.repeat(revision - 5)
      + "edit {amendment}\n"
      + edit_line.repeat(13 - revision)
  )

  var office = Office.new(given.model, 2, spare: 3, window: 8)
  office.enter(given.rounds[..12])

  // Any request for room is answered only after the last round is entered.
  office.enter(given.rounds[12..], blocked: (:node(0), :node(1)))
  office.settle()
  expect office.desk.published == given.calculate()
  office.loads()[0].filter(id => office.nodes[0].directory.home(id) == 1)
}

test "traffic over a removed link predicts no saving, even if room was already asked for" {
  model = "a.x = 0\na.quiet = 0\nb.own = 0\nb.p = a.x\nb.q = b.own\n"
  revision = each(11, 12, 13)
  expect moved_after(model, "b.p = 50% of a.x", revision) == [3]
  expect moved_after(model, "b.p = b.own", revision) == []
  expect moved_after(model, "drop b.p", revision) == []

  // A new link from the same input doesn't inherit it.
  expect moved_after(model, "b.p = b.own, b.q = a.x", revision) == []
}

test "a formula that's added or given a new input can move once it's been measured" {
  amendment = each("b.p = a.x", "drop b.p, add b.q = a.x")
  given = budget_file.parse(
    "a.x = 0\nb.own = 0\nb.p = b.own\nedit {amendment}\n" + "edit a.x = 1\n".repeat(11)
  )
  var office = Office.new(given.model, 2, window: 8)
  office.enter(given.rounds[..12])
  expect office.loads()[0] == []
  office.enter(given.rounds[12..])
  expect office.loads()[1] == []
}

test "only links that have lasted since the start of the last window can favor a move" (
  seed: Int,
  order: Int,
  window: ShortWindow,
) {
  sample = amended(seed)
  play_amended(
    seed,
    order,
    2,
    window,
    now => for node in now.nodes {
      if node.latest < 0 { continue }
      last = now.last_review(node, window)
      links = sample.links[node.latest]
      since = sample.links[max(0, last - window)..=node.latest]
      survey = node.survey()
      for flow in survey.flows {
        lasting = links.filter(link => link.0 == flow.source and since.all(each => each.has(link)))
        for reader in flow.readers_here {
          expect (if survey.movable.has(reader) { lasting } else { links }).has(
            (flow.source, reader)
          )
        }

        expect flow.other_nodes.all(
          other => lasting.any(link => node.directory.node_of(link.1) == other)
        )
      }
    },
  )
}

test "whichever letters are held up, no move carries a pinned formula, and totals are exact" (
  seed: Int,
  order: Int,
  spare: LittleSpare,
  window: ShortWindow,
) {
  play_amended(seed, order, spare, window, _ => {}, samples.pins(order))
}

test "no message is spent on a formula that's pinned, whether it's opening, rewritten or added" {
  model = each(
    "b.p = a.x\nedit a.x = 1",
    "b.p = b.own\nedit b.p = a.x",
    "b.p = b.own\nedit drop b.p, add b.q = a.x",
  )

  given = budget_file.parse("a.x = 0\nb.own = 0\n{model}\n" + "edit a.x = 1\n".repeat(24))
  pin = each("a", "b")
  var office = Office.new(given.model, 2, window: 8, pins: [Text(pin)]), has_asked = false
  office.play(given, 1, now => {
    if now.letters().any(letter => letter.message is :request_room(_)) { has_asked = true }
  })

  expect has_asked == (pin == "a") and office.loads()[1].is_empty() == (pin == "a")
}

test "a pinned formula's readers move without it, into just enough room" {
  model = "a.x = 0\nb.base = a.x\na.all = d.p + d.q + d.r\nc.x = 0\n"
  readers = "d.p = b.base\nd.q = b.base\nd.r = b.base\n"
  given = budget_file.parse(model + readers + "edit a.x = 1\n".repeat(12))
  var office = Office.new(given.model, 2, window: 8, pins: ["b"])
  expect office.loads() == [[2], [1, 4, 5, 6]]
  office.enter(given.rounds)
  expect office.loads() == [[2, 4, 5, 6], [1]] and office.desk.published == given.calculate()
}

// It would pay for `a.new` to go back to its input once `b.sum` has gone.
test "a new pinned formula starts elsewhere if moves have filled its node, and stays there" {
  later = "edit add a.new = a.x\nedit drop b.sum, a.all = a.new\n" + "edit a.x = 2\n".repeat(40)
  var (given, office) = with_sum_on_node_0(later, pins: ["a"])
  office.enter(given.rounds[13..])
  expect office.loads() == [[2], [3]] and office.desk.published == given.calculate()
}

// Department `c` is on node 0 too.
test "a pinned formula gets the last place, ahead of another that its round adds" {
  later = "edit add c.x = 1\nedit add c.new = a.x, add a.new = a.x"
  var (given, office) = with_sum_on_node_0(later, pins: ["a"], free: 1)
  office.enter(given.rounds[13..14])
  expect office.loads() == [[1, 2], []]
  office.enter(given.rounds[14..])
  expect office.loads() == [[1, 2, 5], [4]] and office.desk.published == given.calculate()
}

// `a.new` is over the quota until `a.away`, which had to start on node 1, is retired there.
test "a place that a pinned formula is waiting for isn't promised for a move" {
  var (given, office) = with_sum_on_node_0(
    """
      edit add a.away = a.x
      edit drop b.sum, a.all = a.x
      edit drop a.away, add a.new = a.x
      """,
    pins: ["a"],
  )

  office.enter(given.rounds[13..15])
  office.enter(given.rounds[15..], blocked: (:node(1), :node(0)))
  expect office.loads() == [[2], []]
  request = Letter { from: :node(1), to: :node(0), as_of: 15, message: :request_room(1) }
  expect office.nodes[0].receive(request).map(letter => letter.message) == [:grant_room(0)]
  office.settle()
  expect office.loads() == [[2, 4], []] and office.desk.published == given.calculate()
}

// `a.away` still fills node 1 when `b.new` is added, so that's passed on to node 0.
test "a place that a pinned formula is waiting for isn't given to another node's new formula" {
  later = """
    edit add a.away = a.x, add b.stays = a.x
    edit drop b.sum, a.all = a.x
    edit a.x = 2
    edit drop a.away, add a.new = a.x, add b.new = a.x
    """
  var (given, office) = with_sum_on_node_0(later, pins: ["a"])
  office.enter(given.rounds[13..15])
  office.enter(given.rounds[15..], blocked: (:node(0), :node(1)))
  expect office.nodes[0].lobby.waiting.keys() == [5, 6]
  office.settle()
  expect office.loads() == [[2, 5], [4, 6]] and office.desk.published == given.calculate()
}

// `b.sum` has an earlier revision to finish, for which it needs `b.own` from node 1.
test "a pinned formula waits for the place of one that's dropped, unless that one waits for it" {
  is_needed = each(false, true)
  between = if is_needed { ", b.sum = b.own + a.new\nedit" } else { "," }
  later = "edit add b.own = 1, b.sum = b.own\nedit add a.new = a.x{between} drop b.sum, a.all = a.x"
  var (given, office) = with_sum_on_node_0(later, pins: ["a"])

  office.enter(given.rounds[13..], blocked: (:node(1), :node(0)))
  office.settle()
  expect office.loads() == if is_needed { [[2], [4]] } else { [[2, 4], []] }
  expect office.desk.published == given.calculate()
}

// Returns whether a formula that's on a node could have given its place to one that `revision`
// adds.
fn could_make_way(
  formula: Formula,
  revision: Revision,
  given: Budget,
  pinned: Set<CellId>,
) -> Bool {
  cells_before = given.model.cells.size + given.rounds[..revision].sum(round => round.added.size)
  is_dropped =
    given.rounds[..=revision].any(round => round.redefined.get(formula.id) is some(:dropped))
  is_dropped or (Int(formula.id) >= cells_before and not pinned.has(formula.id))
}

test "a pinned formula is passed on only by a node that's full of formulas with a prior claim" {
  var passed_on = 0, waited = Set<Int>()
  for seed in 0..600 {
    given = budget_file.parse(amended(seed).text)
    pinned = samples.cells_of(given.names(), samples.pins(seed))
    var seen = Set<CellId>()
    play_amended(seed, seed, seed % 3 / 2, 6 + seed % 5, now => {
      for letter in now.letters() {
        :newcomers(newcomers, _) = letter.message else continue
        room = now.nodes[Int(node_at(letter.from))].room
        for each in newcomers.filter(each => pinned.has(each.cell)) {
          if not seen.add(each.cell) { continue }
          expect room.formulas.size == room.capacity
          expect not room.formulas.any(
            (_, formula) => could_make_way(formula, each.revision, given, pinned)
          )
        }
      }

      for node in now.nodes {
        if node.lobby.has_admitted() and node.room.promised.is_empty() { waited.add(seed) }
      }
    }, samples.pins(seed))

    passed_on += seen.size
  }

  // Otherwise the runs above would show nothing.
  expect passed_on >= 10 and waited.size >= 2
}
