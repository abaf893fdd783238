// Plays a budget's edits against the desk and the nodes, a millisecond at a time. The same seed
// always gives the same run.
import random
import ./budget { Budget }
import ./desk { Desk }
import ./directory { Directory }
import ./letters { Address }
import ./machine { Machine, Time }
import ./model { Row }
import ./network { Faults, Network }
import ./node { Node, Policy, Stray }
import ./tally { Activity }

pub type Pace = Int where 0 <= it <= 1000
pub type CrashCount = Int where 0 <= it <= 100_000

pub data Scenario {
  directory: Directory,
  policy: Policy,
  faults: Faults,
  crashes: CrashCount,
  pace: Pace,  // the time from one round of edits to the next
  seed: Int,
}

// A revision as the analysts saw it. `wait` is how long after their edits that was.
pub data Shown { totals: Row, wait: Time }

pub data Outcome {
  revisions: List<Shown>,
  activity: List<Activity>,  // for each revision
  loads: List<Size>,         // how many formulas each node ended with
  strays: List<Stray>,       // pinned formulas that started on another department's node
  crashes: Int,              // how many times a machine went down
  packets_sent: Int,
  packets_lost: Int,
}

pub fn Outcome.totals(self) -> List<Row> { @revisions.map(shown => shown.totals) }

type Crash { at: Time, machine: Size, downtime: Time }

const max_downtime: Time = 50

type World {
  machines: List<Machine>,  // the desk, and then the nodes
  network: Network,
  now: Time = 0,
  crashes: List<Crash>,  // those still to come, with the next one last
  times_crashed: Int = 0,
  restarts: Map<Size, Time> = Map(),  // for the machines that are down
  disk_luck: random.Rng,
  shown: List<Shown> = [],
}

pub fn run(budget: Budget, scenario: Scenario) -> Outcome {
  var world = World.new(budget, scenario)
  while not world.is_quiet(budget) { world.step(budget, scenario.pace) }
  if world.shown.size != budget.rounds.size { panic("the nodes never stall") }

  Outcome {
    revisions: world.shown,
    activity: world.activity(budget),
    loads: world.nodes().map(node => node.room.formulas.size),
    strays: world.nodes().flat_map(node => node.strays),
    crashes: world.times_crashed,
    packets_sent: world.network.sent,
    packets_lost: world.network.lost,
  }
}

fn World.new(budget: Budget, scenario: Scenario) -> World {
  resend_after = 2 * scenario.faults.max_delay
  directory = scenario.directory
  var machines: List<Machine> = [
    Machine.new(:desk(Desk.new(budget.model, directory)), resend_after),
  ]
  for id in directory.nodes() {
    machines.push(
      Machine.new(:node(Node.new(id, budget.model, directory, scenario.policy)), resend_after)
    )
  }

  World {
    machines,
    network: Network.new(scenario.faults, random.stream(scenario.seed, 0)),
    crashes: plan_crashes(budget, scenario),
    disk_luck: random.stream(scenario.seed, 1),
  }
}

// Crashes are spread over the time that the analysts work, and the last revision's first few hops.
fn plan_crashes(budget: Budget, scenario: Scenario) -> List<Crash> {
  var rng = random.stream(scenario.seed, 2)
  span = (budget.rounds.size - 1) * scenario.pace + 4 * scenario.faults.max_delay
  crashes = List.filled_by(scenario.crashes, _ => Crash {
    at: rng.below(span),
    machine: rng.below(scenario.directory.node_count + 1),
    downtime: rng.between(1, max_downtime),
  })

  crashes.sorted_by(crash => -crash.at)
}

fn machine_of(address: Address) -> Int {
  match address {
    :desk => 0
    :node(id) => Int(id) + 1
  }
}

// Returns none while the desk is down.
fn World.desk(self) -> read Desk? {
  :desk(desk) = try @machines[0].role() else panic("the first machine is the desk")
  desk
}

// Returns the nodes that are up.
fn World.nodes(self) -> List<read Node> {
  @machines.filter_map(machine => if machine.role() is some(:node(node)) { node } else { none })
}

fn World.activity(self, budget: Budget) -> List<Activity> {
  tallies = @machines.map(machine => machine.tally() else panic("every machine is up at the end"))
  List.filled_by(budget.rounds.size, revision => {
    tally.combined(tallies.map(each => each.of_revision(revision)))
  })
}

// Returns whether nothing more can happen.
fn World.is_quiet(self, budget: Budget) -> Bool {
  @desk()?.latest == budget.rounds.size - 1
    and @crashes.is_empty()
    and @machines.all(machine => machine.is_idle())
}

// Crashes strike after the machines have taken in their events and before they've synced, where
// there's most to lose.
fn World.step(edit self, budget: Budget, pace: Pace) {
  @restart_machines()
  for packet in @network.take_arrivals(@now) {
    @machines[machine_of(packet.to)].handle(:arrived(packet))
  }

  @submit_edits(budget, pace)
  @crash_machines()
  for edit machine in @machines {
    for packet in machine.flush(@now) { @network.send(@now, packet) }
  }

  @show_totals(pace)
  @now += 1
}

fn World.restart_machines(edit self) {
  for machine, at in @restarts {
    if at <= @now { @machines[machine].restart() }
  }

  @restarts.retain((_, at) => at > @now)
}

// The analysts never wait for totals. They enter a round again if the desk lost it in a crash.
fn World.submit_edits(edit self, budget: Budget, pace: Pace) {
  next = (@desk()?.latest else return) + 1
  if next < budget.rounds.size and next * pace <= @now {
    @machines[0].handle(:submitted(Frozen.of(budget.rounds[next])))
  }
}

fn World.crash_machines(edit self) {
  while @crashes.last() is some(crash) and crash.at <= @now {
    if not @restarts.has(crash.machine) {
      @machines[crash.machine].crash(unsynced => @disk_luck.between(0, unsynced))
      @restarts[crash.machine] = @now + crash.downtime
      @times_crashed += 1
    }

    @crashes.pop()
  }
}

// This comes after the desk's sync, so that no crash can take back what was shown.
fn World.show_totals(edit self, pace: Pace) {
  proved require every machine in @machines { machine.is_synced() }

  // What was shown stays, and the desk's newer rows follow it in order.
  claim (old @shown).is_prefix_of(@shown)
  claim if @desk() is some(desk) {
    @shown.size == desk.published.size
      and every at in (old @shown.size)..@shown.size { @shown[at].totals == desk.published[at] }
  }

  desk = @desk() else return
  @shown.append(List.filled_by(desk.published.size - @shown.size, at => {
    revision = @shown.size + at
    Shown { totals: desk.published[revision], wait: @now - revision * pace }
  }))
}
