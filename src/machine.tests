import ./budget
import ./directory { Directory }
import ./node { Policy }

// Returns a node's machine, and the desk's packet that gives it revision 0 to work out.
fn node_and_notice(events_per_checkpoint: Int) -> (Machine, Packet) {
  given = budget.parse("a.x = 1\na.y = a.x")
  directory = Directory.new(given.model, 1)
  settings = Settings { resend_after: 10, events_per_checkpoint }
  var desk = Machine.new(:desk(Desk.new(given.model, directory)), settings)
  desk.handle(:submitted(Frozen.of(given.rounds[0])))
  policy = Policy { capacity: 1, window: none }
  (Machine.new(:node(Node.new(0, given.model, directory, policy)), settings), desk.flush(0)[0])
}

fn letters_in(packets: [Packet]) -> List<Packet> {
  packets.filter(packet => packet.contents is :letter(_, _))
}

test "a letter is sent again until it's acknowledged" {
  var (machine, notice) = node_and_notice(100)
  machine.handle(:arrived(notice))
  report = letters_in(machine.flush(0))
  expect report.size == 1 and machine.flush(9) == [] and machine.flush(10) == report
  machine.handle(:arrived(Packet { ..notice, contents: :acknowledged([0]) }))
  expect machine.flush(20) == [] and machine.is_idle()
}

test "after a crash the same letters are sent, and a repeated letter is only acknowledged" {
  var (machine, notice) = node_and_notice(each(1, 100))
  machine.handle(:arrived(notice))
  sent = machine.flush(0)
  machine.crash(_ => 0)
  expect machine.role() is none and machine.flush(50) == []
  machine.restart()
  machine.handle(:arrived(notice))
  expect machine.flush(51) == sent
}

test "an event that a crash catches unsynced counts only if it reached the disk" {
  written = each(0, 1)
  var (machine, notice) = node_and_notice(100)
  machine.handle(:arrived(notice))
  machine.crash(_ => written)
  machine.restart()
  packets = machine.flush(0)
  expect packets.size == written and packets == letters_in(packets)
}

// Runs a desk and a node on a network without faults. Each revision touches every cell.
fn after_each_revision(formulas: Size, revisions: Size, look: fn([Machine])) {
  model = "a.x = 0\n" + List.filled_by(formulas, at => "a.f{at} = a.x\n").join("")
  sum = "a.sum = {List.filled_by(formulas, at => "a.f{at}").join(" + ")}\n"
  given = budget.parse(model + sum + "edit a.x = 1\n".repeat(revisions))
  directory = Directory.new(given.model, 1)
  settings = Settings { resend_after: 10, events_per_checkpoint: given.model.cells.size }
  policy = Policy { capacity: formulas + 1, window: none }
  var machines = [
    Machine.new(:desk(Desk.new(given.model, directory)), settings),
    Machine.new(:node(Node.new(0, given.model, directory, policy)), settings),
  ]

  for now, edits in given.rounds {
    machines[0].handle(:submitted(Frozen.of(edits)))
    for from in [0, 1, 0] {
      for packet in machines[from].flush(now) { machines[1 - from].handle(:arrived(packet)) }
    }

    look(machines)
  }
}

fn Event.touched_cells(self) -> Int {
  :arrived(Packet { contents: :letter(_, letter), .. }) = self else return 0
  if letter.message is :notice(notice) { notice.touched.size } else { 0 }
}

test "however long a run is, checkpoints cost the same for each revision, and journals stay small" {
  formulas = each(1, 30, 300)
  revisions = each(300, 3000)
  var copied_rows = 0, saved_rows = 0
  after_each_revision(formulas, revisions, machines => {
    :desk(desk) = machines[0].disk.checkpoint.role else panic("the first machine is the desk")
    if desk.published.size != saved_rows {
      saved_rows = desk.published.size
      copied_rows += saved_rows
    }

    expect machines[1].disk.journal.sum(event => event.touched_cells())
      <= 20 * (formulas + revisions)
  })

  // Copying a revision's share may cost as much as working it out.
  expect saved_rows > revisions / 2 and copied_rows <= (30 + formulas) * revisions
}

test "a budget that grows by an amendment is copied as seldom as one that starts large" {
  additions = List.filled_by(300, at => "add a.f{at} = a.y").join(", ")
  given =
    budget.parse("a.x = 0\na.y = 0\na.p = a.x\nedit {additions}\n" + "edit a.x = 1\n".repeat(50))
  directory = Directory.new(given.model, 1)
  settings = Settings { resend_after: 10, events_per_checkpoint: given.model.cells.size }
  var desk = Desk.new(given.model, directory), checkpoints = Set<Int>()
  policy = Policy { capacity: 301, window: none }
  var machine = Machine.new(:node(Node.new(0, given.model, directory, policy)), settings)
  for number, round in given.rounds {
    contents = Contents.letter(number, Frozen.of(desk.submit(round)[0]))
    machine.handle(:arrived(Packet { from: :desk, to: :node(0), contents }))
    _ = machine.flush(0)
    if number > 0 { checkpoints.add(machine.disk.next_checkpoint_at) }
  }

  expect checkpoints.size == 1
}
