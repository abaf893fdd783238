import ./amended_samples { amended }
import ./budget_file
import ./city
import ./comparison
import ./directory { NodeId }
import ./model { CellId }
import ./node { WindowLength }
import ./report
import ./samples { Sample }

// These keep a run short. The hand-written cases below go to the ends of the real ranges.
type SomeChance = Int where 0 <= it <= 50
type ShortTime = Int where 1 <= it <= 12
type SomeCrashes = Int where 0 <= it <= 60

// `spare` is the room beyond what the fullest node would ever need if nothing moved.
fn scenario_for(
  given: Budget,
  node_count: Size,
  faults: Faults,
  crashes: CrashCount,
  pace: Pace,
  seed: Int,
  spare: Size = 0,
  window: WindowLength? = 6,
  pins: [Text] = [],
) -> Scenario {
  directory = Directory.new(given.model, node_count, Set.of(pins))
  policy = Policy { capacity: directory.peak_load(given.model, given.rounds) + spare, window }
  Scenario { directory, policy, faults, crashes, pace, seed }
}

fn small_city(seed: Int) -> Budget {
  budget_file.parse(city.generate(city.Plan { departments: 3, programs: 3, revisions: 50, seed }))
}

fn stormy(given: Budget, spare: Size, seed: Int) -> Scenario {
  faults = Faults { loss: 15, repeats: 15, max_delay: 8 }
  scenario_for(given, 5, faults, crashes: 40, pace: 25, seed, spare)
}

// --- Crashes and network faults ---

fn totals_shown(
  sample: Sample,
  faults: Faults,
  crashes: CrashCount,
  pace: Pace,
  seed: Int,
) -> List<Row> {
  given = budget_file.parse(sample.text)
  scenario = scenario_for(given, sample.departments, faults, crashes, pace, seed, spare: 4)
  run(given, scenario).totals()
}

test "through crashes and network faults, every revision is shown once, exactly and in order" (
  seed: Int,
  loss: SomeChance,
  repeats: SomeChance,
  max_delay: ShortTime,
  pace: ShortTime,
  crashes: SomeCrashes,
) {
  sample = samples.sample(seed)
  expect totals_shown(sample, Faults { loss, repeats, max_delay }, crashes, pace, seed)
    == sample.totals
}

test "the harshest settings still give exact totals" {
  sample = samples.sample(each(1, 2))
  faults = Faults { loss: each(0, 90), repeats: 90, max_delay: each(1, 100) }
  expect totals_shown(sample, faults, each(0, 2000), each(0, 100), 1) == sample.totals
}

test "the summary counts the times that a machine went down, and each is back within 50 ms" (
  seed: Int,
  crashes: SomeCrashes,
  pace: ShortTime,
) {
  given = budget_file.parse(samples.sample(seed).text)
  node_count = min(2, given.model.departments().size)
  faults = Faults { loss: 5, repeats: 5, max_delay: 3 }
  scenario = scenario_for(given, node_count, faults, crashes, pace, seed)

  var world = World.new(given, scenario), last_up = List.filled(world.machines.size, 0), seen = 0
  while not world.is_quiet(given) {
    world.restart_machines()  // A step could otherwise restart a machine and crash it unseen.
    were_up = world.machines.map(machine => machine.role() is not none)
    world.step(given, pace)
    for at, was_up in were_up {
      if was_up { last_up[at] = world.now }
      if was_up and world.machines[at].role() is none { seen += 1 }
      expect world.now - last_up[at] < 50
    }
  }

  expect (seen > 0) == (crashes > 0) and seen <= crashes
  expect report.run(given, comparison.compare(given, scenario)).contains("After {seen} crash")
}

test "a seed repeats its run" {
  given = small_city(1)
  expect run(given, stormy(given, 5, 1)) == run(given, stormy(given, 5, 1))
}

// --- Moves ---

// Returns whether a crash is about to hit a node that has promised room for a move.
fn World.is_crash_due_in_move(self) -> Bool {
  crash = @crashes.last() else return false
  crash.at == @now
    and @machines[crash.machine].role() is some(:node(node))
    and not node.room.promised.is_empty()
}

test "crashes in the middle of moves lose no formula, overfill no node and change no total" {
  var crashes_in_moves = 0, unfinished_moved = 0
  for seed in 0..30 {
    given = small_city(seed)
    scenario = stormy(given, seed % 3, seed)
    var world = World.new(given, scenario)
    while not world.is_quiet(given) {
      if world.is_crash_due_in_move() { crashes_in_moves += 1 }
      world.step(given, scenario.pace)
      expect world.nodes().all(node => node.room.formulas.size <= scenario.policy.capacity)
    }

    expect world.shown.map(shown => shown.totals) == given.calculate()
    expect world.nodes().flat_map(node => node.room.formulas.keys()).sorted()
      == given.model.ids().filter(id => given.model.cell(id).definition is :formula(_))
    expect world.nodes().all(node => node.room.promised.is_empty())
    unfinished_moved += world.activity(given)
      .flat_map(each => each.handoffs)
      .sum(each => each.unfinished)
  }

  // Otherwise the runs above would show nothing.
  expect crashes_in_moves >= 10 and unfinished_moved >= 100
}

test "when the same cells are edited again and again, formulas settle and messages drop" {
  var given = small_city(each(0..5))
  given.rounds = [given.rounds[0]] + List.filled(120, given.rounds[1])
  activity = run(given, stormy(given, 20, 1)).activity
  expect activity[80..].all(each => each.handoffs.is_empty())
  expect activity[120].messages < activity[1].messages
}

type Rivals = Int where 1 <= it <= 3
type Turn = Int where 0 <= it <= 3
type Jitter = Int where 1 <= it <= 3
type QuickPace = Int where 1 <= it <= 2
type PayingWindow = Int where 4 <= it <= 12

// Node 0 has two free places. One department's formula would save on it, and the others each have
// five that only pay together. All of them read only node 0's assumptions.
fn rivalry(rivals: Rivals, turn: Turn) -> Budget {
  var text = "a.z = 0\n" + List.filled_by(6, at => "a.k{at} = a.z\n").join("")
  var edits = List<Text>()
  for at in 0..=rivals {
    inputs = List.filled_by(3, input => "a.x{at}_{input}")
    for input in inputs { text.add("{input} = 0\n") }
    edits.extend(inputs.map(input => "{input} = 1"))
    size = if at == turn % (rivals + 1) { 1 } else { 5 }
    for formula in 0..size { text.add("d{at}.f{formula} = {inputs.join(" + ")}\n") }
  }

  budget_file.parse(text + "edit {edits.join(", ")}\n".repeat(120))
}

test "however requests for room fall together, a formula that pays and fits soon moves" (
  rivals: Rivals,
  turn: Turn,
  window: PayingWindow,
  max_delay: Jitter,
  pace: QuickPace,
  seed: Int,
) {
  given = rivalry(rivals, turn)
  faults = Faults { loss: 0, repeats: 0, max_delay }
  outcome =
    run(given, scenario_for(given, rivals + 2, faults, crashes: 0, pace, seed, spare: 2, window))
  expect outcome.loads[0] == 7 and outcome.loads[1 + turn % (rivals + 1)] == 0
}

// --- Amendments ---

test "through crashes and network faults, an amended budget is exact, with no room to spare" (
  seed: Int,
  loss: SomeChance,
  repeats: SomeChance,
  max_delay: ShortTime,
  pace: ShortTime,
  crashes: SomeCrashes,
) {
  sample = amended(seed)
  given = budget_file.parse(sample.text)
  faults = Faults { loss, repeats, max_delay }
  scenario = scenario_for(given, sample.departments, faults, crashes, pace, seed)
  expect scenario.policy.capacity == sample.fullest

  outcome = run(given, scenario)
  expect outcome.totals() == sample.totals and outcome.loads.sum() == sample.formulas.size
}

// Returns each revision's messages, after a budget in which one formula has `size` inputs, and one
// assumption and one formula have that many readers.
fn messages_by_revision(size: Size, edits: Str) -> List<Int> {
  names = List.filled_by(size, at => "d{at % 3}.f{at}")
  given = budget_file.parse(
    "d0.rate = 5%\nd1.x = 100\nd2.base = d1.x\n"
      + names.map(name => "{name} = d0.rate of d2.base\n").join("")
      + "d0.all = {names.join(" + ")}\n"
      + edits.replace("PARTS", names.join(" + "))
  )

  faults = Faults { loss: 10, repeats: 10, max_delay: 5 }
  outcome = run(given, scenario_for(given, 3, faults, crashes: 3, pace: 2, seed: 1, window: none))
  expect outcome.totals() == given.calculate()
  outcome.activity[1..].map(activity => activity.messages)
}

// Each revision takes three notices, and a report for each new link or changed total.
test "an amendment's messages don't grow with the budget, and a removed link is silent" {
  edits = """
    edit add d1.new = d0.rate of d2.base + d2.y, add d2.y = 1
    edit d0.all = PARTS + d1.new
    edit d2.y = 2
    edit d1.new = d0.rate of d2.base
    edit d2.y = 3
    edit d0.all = PARTS, drop d1.new
    """
  expect messages_by_revision(each(6, 600), edits) == [7, 5, 6, 5, 3, 4]
}

// --- Pins ---

test "through crashes and network faults, pins hold, and change no amount and no run without moves" (
  seed: Int,
  loss: SomeChance,
  repeats: SomeChance,
  max_delay: ShortTime,
  pace: ShortTime,
  crashes: SomeCrashes,
) {
  sample = amended(seed)
  given = budget_file.parse(sample.text)
  pins = samples.pins(seed)
  spare = seed.floor_mod(2)
  faults = Faults { loss, repeats, max_delay }
  var scenario =
    scenario_for(given, sample.departments, faults, crashes, pace, seed, spare, pins: pins)
  expect scenario.policy.capacity == sample.fullest + spare

  runs = comparison.compare(given, scenario)
  expect runs.moving.totals() == sample.totals and runs.moving.loads.sum() == sample.formulas.size

  moved = tally.combined(runs.moving.activity).handoffs.flat_map(handoff => handoff.formulas)
  expect not Set.of(moved).has_any(samples.cells_of(given.names(), pins))

  scenario.directory = Directory.new(given.model, sample.departments)
  expect runs.still == comparison.compare(given, scenario).still
}

// Formulas of `b` and `c` are drawn to `a.x`. Meanwhile others come and go under a few names, in
// those departments and in a new one.
fn crowding(seed: Int) -> Budget {
  var rng = random.new(seed), added = Set<Text>()
  var text = "a.x = 0\na.y = 0\n"
  for name in ["b.f", "b.g", "b.h", "c.f", "c.g"] { text.add("{name} = a.x + a.y\n") }
  for revision in 1..40 {
    text.add("edit a.x = {revision}, a.y = 1")
    names = ["a.n", "a.N", "a.n2", "a.n10", "b.n", "c.n", "d.n", "d.m"]
    for name in rng.sample(names, if revision > 6 { rng.below(3) } else { 0 }) {
      if added.add(name) {
        text.add(", add {name} = a.x")
      } else {
        added.swap_remove(name)
        text.add(", drop {name}")
      }
    }

    text.add("\n")
  }

  budget_file.parse(text)
}

// Returns the line that's owed for each pinned formula that was ever away from home. It watches the
// nodes at every step. One that comes and goes within a step is where they last heard that it was.
fn lines_owed(given: Budget, scenario: Scenario, pins: [Text]) -> List<Text> {
  pinned = samples.cells_of(given.names(), pins)
  var world = World.new(given, scenario), seen = Set<(CellId, NodeId)>()
  while not world.is_quiet(given) {
    world.step(given, scenario.pace)
    for node in world.nodes() {
      seen.extend(node.room.formulas.map((id, _) => (id, node.id)))
    }
  }

  revisions = given.model.cells.map(_ => 0)
    + List.filled_by(given.rounds.size, at => given.rounds[at].added.map(_ => at)).join([])
  var owed = List<(Int, Text, Text)>()
  for cell in pinned {
    heard = world.nodes().map(node => node.directory.location(cell))
    place = heard.max_by(location => location.moves)?.node else panic("there's a node")
    expect seen.all(((id, node)) => id != cell or node == place)

    (revision, name) = (revisions[Int(cell)], given.names()[Int(cell)])
    home = (given.departments().position(name.cut('.').0) else panic("it's listed")) % heard.size
    if Int(place) == home { continue }
    line =
      "In revision {revision}, {name} started on node {place}, though it is pinned to node {home}."
    owed.push((revision, Text(name), line))
  }

  owed.sorted().map(each => each.2)
}

test "through crashes and network faults, a pinned formula is at home, or is named once" {
  var named = 0, runs_without = 0
  for seed in 0..120 {
    given = crowding(seed)
    pins: List<Text> = if seed % 2 == 0 { ["a"] } else { ["a", "c", "d"] }
    faults = Faults { loss: 20, repeats: 20, max_delay: 1 + seed % 9 }
    pace = 5 + seed % 7 * 5
    scenario =
      scenario_for(given, 3, faults, crashes: seed % 5 * 10, pace, seed, window: 4, pins: pins)

    owed = lines_owed(given, scenario, pins)
    output = report.run(given, comparison.compare(given, scenario))
    expect output.cut_text("single-machine calculation.\n").1?.lines() == owed.map(line => line[..])
    if owed.is_empty() { runs_without += 1 } else { named += owed.size }
  }

  // Otherwise the runs above would show nothing.
  expect named >= 100 and runs_without >= 5
}
