// The office that a node's tests run in, the budgets that several subjects share, and the tests of
// recalculation. The other subjects are in the .tests files of this module's parts.
import random
import ./amended_samples { Amended, amended }
import ./budget { Budget }
import ./budget_file
import ./desk { Desk }
import ./model { EditRound }
import ./requests { are_all_closed }
import ./samples

// --- Running an office ---

type Route = (Address, Address)

// The desk and the nodes, with a queue of letters from each machine to each other. A test chooses
// which queue moves next, so any letter can be held up for as long as it likes.
type Office {
  desk: Desk,
  nodes: List<Node>,
  queues: Map<Route, Deque<Letter>> = Map(),
  between_nodes: Int = 0,  // how many letters have been passed on from one node to another
  withdraws_requests: Bool = false,  // for room, so that nothing moves
}

fn Office.new(
  model: Frozen<Model>,
  node_count: Size,
  spare: Size = 0,
  window: WindowLength? = none,
  pins: [Text] = [],
) -> Office {
  directory = Directory.new(model, node_count, Set.of(pins))
  policy = Policy { capacity: directory.peak_load(model) + spare, window }
  Office {
    desk: Desk.new(model, directory),
    nodes: directory.nodes().map(id => Node.new(id, model, directory, policy)),
  }
}

fn Office.post(edit self, letters: [Letter]) {
  for letter in letters {
    @queues.get_or_insert((letter.from, letter.to), Deque()).push_back(letter)
  }
}

fn Office.pass_on(edit self, route: Route) {
  letter = @queues[route].pop_front() else panic("an empty queue is removed")
  if @queues[route].is_empty() { @queues.swap_remove(route) }
  if route is (:node(from), :node(to)) {
    if @withdraws_requests and letter.message is :request_room(_) {
      return @nodes[Int(from)].requests.close(to)
    }

    @between_nodes += 1
  }

  match letter.to {
    :desk => @desk.receive(letter)
    :node(id) => @post(@nodes[Int(id)].receive(letter))
  }
}

// Passes on letters until each queue is empty, or is waiting behind one that's held up.
fn Office.settle_up_to(edit self, is_held_up: fn(Letter) -> Bool) {
  while @queues.keys().first_where(each => not is_held_up(@queues[each][0])) is some(route) {
    @pass_on(route)
  }
}

// Passes on letters until none are left, apart from those on the route that's blocked.
fn Office.settle(edit self, blocked: Route? = none) {
  @settle_up_to(letter => blocked == (letter.from, letter.to))
}

fn Office.enter(edit self, rounds: [EditRound], blocked: Route? = none) {
  for edits in rounds {
    @post(@desk.submit(edits))
    @settle(blocked)
  }
}

// Submits every round and passes on every letter, in a random order that starves one queue at a
// time. A handoff is held up until `handoff_delay` more rounds have been entered, or all have.
fn Office.play(
  edit self,
  given: Budget,
  seed: Int,
  after_each_step: fn(Office),
  handoff_delay: Int = 0,
) {
  var rng = random.new(seed), starved: Route? = none
  patience = rng.between(1, 60)
  loop {
    if rng.below(40) == 0 { starved = rng.choice(@queues.keys()) }
    edits = given.rounds.get(@desk.latest + 1)
    open = @queues.keys().filter(each => {
      next = @queues[each][0]
      edits is none or carried(next).is_empty() or next.as_of + handoff_delay <= @desk.latest
    })

    route = rng.choice(open.filter(each => starved != each or open.size == 1))
    if edits is some(next) and (route is none or rng.below(patience) == 0) {
      @post(@desk.submit(next))
    } else {
      @pass_on(route else return)
    }

    after_each_step(self)
  }
}

// --- Looking at an office ---

fn carried(letter: Letter) -> List<Formula> {
  if letter.message is :handoff(formulas, _) { formulas } else { [] }
}

fn Office.letters(self) -> List<Letter> {
  @queues.values().flat_map(queue => Deque.into_list(queue))
}

// Returns each formula that's on a node or in a letter.
fn Office.formulas(self) -> List<Formula> {
  @nodes.flat_map(node => node.room.formulas.values() + node.early.flat_map(carried))
    + @letters().flat_map(carried)
}

fn Office.loads(self) -> List<List<CellId>> {
  @nodes.map(node => node.room.formulas.keys().sorted())
}

// Returns how many letters go from one node to another in a revision with these edits.
fn Office.traffic(take self, edits: EditRound) -> Int {
  for edit node in @nodes { node.policy.window = none }
  @between_nodes = 0
  @enter([edits])
  @between_nodes
}

// Checks that nothing is left half done, and that every node knows where each formula is.
fn Office.expect_at_rest(self) {
  for node in @nodes {
    expect node.room.promised.is_empty() and are_all_closed(node.requests)
    expect node.early.is_empty() and node.lobby.waiting.is_empty() and node.leaving.is_empty()
    expect node.room.formulas.all((_, formula) => not formula.inputs.is_waiting())
    expect @nodes.all(
      other => node.room.formulas.all((id, _) => other.directory.node_of(id) == node.id)
    )
  }
}

// --- Budgets that are written by hand ---

// Node 1 has a formula that reads node 0's assumptions, and reports back to a total there.
fn round_trip(edits: Str) -> Budget {
  model =
    "a.x = 0\na.y = 0\na.other = 0\nb.sum = a.x + a.y + b.own\na.all = b.sum + a.other\nb.own = 0\n"
  budget_file.parse(model + edits)
}

// Returns the lines for revisions 1 to 12.
fn twelve_edits(items: fn(Revision) -> Text) -> Text {
  List.filled_by(12, at => "edit {items(at + 1)}\n").join("")
}

const sum = CellId(3)

// Plays a `round_trip`. Node 1 hands `b.sum` to node 0 in revision 4, and that letter is held up
// for the later rounds.
fn with_sum_on_its_way(given: Budget) -> Office {
  var office = Office.new(given.model, 2, spare: 1, window: 8)
  office.enter(given.rounds[..4])
  office.enter(given.rounds[4..5], blocked: (:node(0), :node(1)))
  office.enter(given.rounds[5..], blocked: (:node(1), :node(0)))
  expect office.nodes.all(node => not node.room.formulas.has(sum))
  office
}

// `b.sum` has moved to node 0, which then has `free` places left, and node 1 is empty. The later
// rounds, from revision 13, aren't entered.
fn with_sum_on_node_0(later: Str, pins: [Text] = [], free: Size = 0) -> (Budget, Office) {
  given =
    budget_file.parse("a.x = 0\nb.sum = a.x\na.all = b.sum\n" + "edit a.x = 1\n".repeat(12) + later)

  var office = Office.new(given.model, 2, spare: 1 + free, window: 8, pins)
  office.enter(given.rounds[..13])
  expect office.loads() == [[1, 2], []]
  (given, office)
}

// --- Random budgets ---

type ShortWindow = Int where 1 <= it <= 8
type LittleSpare = Int where 0 <= it <= 2

// With no spare room, the fullest node just fits in the fullest revision.
fn amended_office(
  sample: Amended,
  given: Budget,
  spare: Size,
  window: WindowLength?,
  pins: [Text],
) -> Office {
  directory = Directory.new(given.model, sample.departments)
  expect directory.peak_load(given.model, given.rounds) == sample.fullest
  Office.new(
    given.model,
    sample.departments,
    sample.fullest + spare - directory.peak_load(given.model),
    window,
    pins,
  )
}

fn Amended.listens(self, subscriber: Subscriber, revision: Revision, cell: CellId) -> Bool {
  match subscriber {
    :formula(reader) => @links[revision].has((cell, reader))
    :desk => @totals[revision].any(total => total.cell == cell)
  }
}

// Plays an amended budget, and checks the rules that must always hold.
fn play_amended(
  seed: Int,
  order: Int,
  spare: Size,
  window: WindowLength?,
  look: fn(Office),
  pins: [Text] = [],
) {
  sample = amended(seed)
  given = budget_file.parse(sample.text)
  var office = amended_office(sample, given, spare, window, pins)
  pinned = samples.cells_of(given.names(), pins)
  office.play(given, order, now => {
    expect now.nodes.all(node => node.room.formulas.size <= sample.fullest + spare)
    for _, queue in now.queues {
      expect queue.all(letter => carried(letter).all(formula => not pinned.has(formula.id)))
      some(:report(report, subscribers)) = queue.last()?.message else continue
      expect subscribers.all(each => sample.listens(each, report.revision, report.cell))
    }

    look(now)
  }, handoff_delay: order.floor_mod(8))

  expect office.desk.published == sample.totals
  expect office.formulas().map(formula => formula.id).sorted() == sample.formulas
  office.expect_at_rest()

  // Every link that's left has one subscription, and there are no others.
  var links = List<(CellId, CellId)>()
  for node in office.nodes {
    outputs = node.assumptions.map((id, output) => (id, output))
      + node.room.formulas.map((id, formula) => (id, formula.output))
    for (id, output) in outputs {
      links.extend(output.subscribers.filter_map(each => if each is :formula(reader) {
        (id, reader)
      } else {
        none
      }))
    }

    expect node.lobby.quota_left
      == sample.fullest + spare - sample.formulas.count(id => node.directory.home(id) == node.id)
  }

  expect links.sorted() == sample.links[sample.links.size - 1].keys().sorted()
}

// --- Recalculation ---

test "the single-machine calculation agrees with plain arithmetic" (seed: Int) {
  sample = samples.sample(seed)
  given = budget_file.parse(sample.text)
  expect given.calculate() == sample.totals
}

test "whichever letters are held up, each revision's totals are exact" (seed: Int, order: Int) {
  sample = samples.sample(seed)
  given = budget_file.parse(sample.text)
  var office = Office.new(given.model, sample.departments)
  office.play(given, order, _ => {})
  expect office.desk.published == sample.totals
}

test "a node gets one report for all of its readers, and none from an untouched cell" {
  given = budget_file.parse("a.x = 1\na.y = 2\nb.p = a.x + a.y\nb.q = a.x\nedit a.x = 5")
  var office = Office.new(given.model, 2)
  _ = office.nodes[0].receive(office.desk.submit(given.rounds[0])[0])
  sent = office.nodes[0].receive(office.desk.submit(given.rounds[1])[0])
  report = Report { cell: 0, revision: 1, news: :changed(:amount(5)) }
  expect sent.map(letter => letter.message) == [:report(report, [:formula(2), :formula(3)])]
}
