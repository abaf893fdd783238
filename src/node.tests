import random
import ./budget { Budget }
import ./desk { Desk }
import ./samples

// The desk and the nodes, with a queue of letters from each machine to each other. A test chooses
// which queue moves next, so any letter can be held up for as long as it likes.
type Office {
  desk: Desk,
  nodes: List<Node>,
  queues: Map<(Address, Address), Deque<Letter>> = Map(),
}

fn Office.new(model: Model, node_count: Size) -> Office {
  directory = Directory.new(model, node_count)
  Office {
    desk: Desk.new(Frozen.of(model), directory),
    nodes: directory.nodes().map(id => Node.new(id, model, directory)),
  }
}

fn Office.post(edit self, letters: [Letter]) {
  for letter in letters {
    @queues.get_or_insert((letter.from, letter.to), Deque()).push_back(letter)
  }
}

fn Office.pass_on(edit self, route: (Address, Address)) {
  letter = @queues[route].pop_front() else panic("an empty queue is removed")
  if @queues[route].is_empty() { @queues.swap_remove(route) }
  match letter.to {
    :desk => @desk.receive(letter)
    :node(id) => @post(@nodes[Int(id)].receive(letter))
  }
}

// Submits every round and passes on every letter, in a random order that starves one queue at a
// time.
fn Office.play(edit self, given: Budget, seed: Int, after_each_step: fn(Office)) {
  var rng = random.new(seed), starved: (Address, Address)? = none
  patience = rng.between(1, 60)
  loop {
    if rng.below(40) == 0 { starved = rng.choice(@queues.keys()) }
    route = rng.choice(@queues.keys().filter(each => starved != each or @queues.size == 1))
    edits = given.rounds.get(@desk.latest + 1)
    if edits is some(next) and (route is none or rng.below(patience) == 0) {
      @post(@desk.submit(next))
    } else {
      @pass_on(route else return)
    }

    after_each_step(self)
  }
}

test "the single-machine calculation agrees with plain arithmetic" (seed: Int) {
  sample = samples.sample(seed)
  given = budget.parse(sample.text)
  expect given.model.calculate(given.rounds) == sample.totals
}

test "whichever letters are held up, each revision's totals are exact" (seed: Int, order: Int) {
  sample = samples.sample(seed)
  given = budget.parse(sample.text)
  var office = Office.new(given.model, sample.departments)
  office.play(given, order, _ => {})
  expect office.desk.published == sample.totals
}

test "a node gets one report for all of its readers, and none from an untouched cell" {
  given = budget.parse("a.x = 1\na.y = 2\nb.p = a.x + a.y\nb.q = a.x\nedit a.x = 5")
  var office = Office.new(given.model, 2)
  _ = office.nodes[0].receive(office.desk.submit(given.rounds[0])[0])
  sent = office.nodes[0].receive(office.desk.submit(given.rounds[1])[0])
  report = Report { cell: 0, revision: 1, news: :changed(:amount(5)) }
  expect sent.map(letter => letter.message) == [:report(report, [:formula(2), :formula(3)])]
}
