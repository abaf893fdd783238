import random
import ./amended_samples { amended }
import ./budget_file
import ./directory { Directory }
import ./node { Policy }

const resend_after: Time = 10

// Returns a node's machine, and the desk's packet that gives it revision 0 to work out.
fn node_and_notice() -> (Machine, Packet) {
  given = budget_file.parse("a.x = 1\na.y = a.x")
  directory = Directory.new(given.model, 1)
  var desk = Machine.new(:desk(Desk.new(given.model, directory)), resend_after)
  desk.handle(:submitted(Frozen.of(given.rounds[0])))
  policy = Policy { capacity: 1, window: none }
  (Machine.new(:node(Node.new(0, given.model, directory, policy)), resend_after), desk.flush(0)[0])
}

fn letters_in(packets: [Packet]) -> List<Packet> {
  packets.filter(packet => packet.contents is :letter(_, _))
}

test "a letter is sent again until it's acknowledged" {
  var (machine, notice) = node_and_notice()
  machine.handle(:arrived(notice))
  report = letters_in(machine.flush(0))
  expect report.size == 1 and machine.flush(9) == [] and machine.flush(10) == report
  machine.handle(:arrived(Packet { ..notice, contents: :acknowledged([0]) }))
  expect machine.flush(20) == [] and machine.is_idle()
}

test "after a crash the same letters are sent, and a repeated letter is only acknowledged" {
  var (machine, notice) = node_and_notice()
  machine.handle(:arrived(notice))
  sent = machine.flush(0)
  machine.crash(_ => 0)
  expect machine.role() is none and machine.flush(50) == []
  machine.restart()
  machine.handle(:arrived(notice))
  expect machine.flush(51) == sent
}

test "an event that a crash catches unsynced counts only if it reached the disk" {
  written = each(0, 1)
  var (machine, notice) = node_and_notice()
  machine.handle(:arrived(notice))
  machine.crash(_ => written)
  machine.restart()
  packets = machine.flush(0)
  expect packets.size == written and packets == letters_in(packets)
}

// The model loses all of its state in a crash, and works it out again from the start of the run.
test "however long a run is, a restart replays one sync's events, and is as if it replayed them all" (
  seed: Int,
) {
  given = budget_file.parse(amended(seed).text)
  directory = Directory.new(given.model, 1)
  policy = Policy { capacity: directory.peak_load(given.model, given.rounds), window: none }
  roles: List<Role> = [
    :desk(Desk.new(given.model, directory)),
    :node(Node.new(0, given.model, directory, policy)),
  ]

  var rng = random.new(seed), machines = roles.map(role => Machine.new(role, resend_after))
  var kept: List<List<Event>> = [[], []], events = copy kept
  for now in 0..given.rounds.size {
    some(:desk(desk)) = machines[0].role() else panic("the desk is up")
    events[0].push(:submitted(Frozen.of(given.rounds[desk.latest + 1])))
    for at, edit machine in machines {
      var arrived = replace(edit events[at], [])
      for event in arrived { machine.handle(event) }
      if rng.below(4) == 0 {
        arrived.truncate(rng.between(0, arrived.size))
        machine.crash(_ => arrived.size)
        expect machine.disk.journal == arrived
        machine.restart()

        var model = State { role: roles[at] }
        for event in kept[at] + arrived { _ = model.apply(event) }
        state = machine.disk.state
        expect state.senders == model.senders and state.receivers == model.receivers
        expect state.tally == model.tally
      }

      kept[at].append(arrived)
      events[1 - at].append(machine.flush(now).map(packet => Event.arrived(packet)))
    }
  }
}
