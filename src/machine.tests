import ./budget
import ./directory { Directory }
import ./node { Policy }

// Returns a node's machine, and the desk's packet that gives it revision 0 to work out.
fn node_and_notice(events_per_checkpoint: Int) -> (Machine, Packet) {
  given = budget.parse("a.x = 1\na.y = a.x")
  directory = Directory.new(given.model, 1)
  settings = Settings { resend_after: 10, events_per_checkpoint }
  var desk = Machine.new(:desk(Desk.new(Frozen.of(given.model), directory)), settings)
  desk.handle(:submitted(given.rounds[0]))
  policy = Policy { capacity: 1, window: none }
  (Machine.new(:node(Node.new(0, given.model, directory, policy)), settings), desk.flush(0)[0])
}

fn letters_in(packets: [Packet]) -> List<Packet> {
  packets.filter(packet => packet.contents is :letter(_, _))
}

test "a letter is sent again until it's acknowledged" {
  var (machine, notice) = node_and_notice(100)
  machine.handle(:arrived(notice))
  report = letters_in(machine.flush(0))
  expect report.size == 1 and machine.flush(9) == [] and machine.flush(10) == report
  machine.handle(:arrived(Packet { ..notice, contents: :acknowledged([0]) }))
  expect machine.flush(20) == [] and machine.is_idle()
}

test "after a crash the same letters are sent, and a repeated letter is only acknowledged" {
  var (machine, notice) = node_and_notice(each(1, 100))
  machine.handle(:arrived(notice))
  sent = machine.flush(0)
  machine.crash(_ => 0)
  expect machine.role() is none and machine.flush(50) == []
  machine.restart()
  machine.handle(:arrived(notice))
  expect machine.flush(51) == sent
}

test "an event that a crash catches unsynced counts only if it reached the disk" {
  written = each(0, 1)
  var (machine, notice) = node_and_notice(100)
  machine.handle(:arrived(notice))
  machine.crash(_ => written)
  machine.restart()
  packets = machine.flush(0)
  expect packets.size == written and packets == letters_in(packets)
}
