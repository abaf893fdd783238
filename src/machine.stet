// A machine that runs the desk or a node, and survives crashes. It writes each event to a journal,
// and lets nothing out until the journal is synced. After a crash it replays the journal over its
// last checkpoint, which rebuilds the same state and the same letters under the same numbers.
import ./desk { Desk }
import ./letters { Address, Letter }
import ./link { Receiver, Sender }
import ./model { Edit }
import ./node { Node }
import ./tally { Tally }

// Simulated time, in milliseconds.
pub type Time = Int

pub type Role = desk(Desk) | node(Node)
pub type Contents = letter(number: Int, Frozen<Letter>) | acknowledged(List<Int>)
pub data Packet { from: Address, to: Address, contents: Contents }
pub type Event = arrived(Packet) | submitted(List<Edit>)

// All that has to survive a crash.
type State {
  role: Role,
  tally: Tally = Tally.new(),
  senders: Map<Address, Sender<Frozen<Letter>>> = Map(),
  receivers: Map<Address, Receiver<Frozen<Letter>>> = Map(),
}

type LetterId { to: Address, number: Int }

// Returns the letters that the event caused.
fn State.apply(edit self, event: Event) -> List<LetterId> {
  var written = List<Letter>()
  match event {
    :submitted(edits) => {
      :desk(desk) = edit @role else panic("edits are submitted at the desk")
      written = desk.submit(edits)
    }
    :arrived(packet) => match packet.contents {
      :acknowledged(numbers) => @senders[packet.from].acknowledge(numbers)
      :letter(number, letter) => {
        edit receiver = @receivers.get_or_insert_by(packet.from, () => Receiver.new())
        for ready in receiver.accept(number, letter) { written.append(@role.receive(ready)) }
      }
    }
  }

  var ids = List<LetterId>()
  for letter in take written {
    @tally.count(letter)
    to = letter.to
    number = @senders.get_or_insert_by(to, () => Sender.new()).add(Frozen.of(letter))
    ids.push(LetterId { to, number })
  }

  ids
}

fn Role.receive(edit self, letter: Letter) -> List<Letter> {
  match edit self {
    :node(node) => node.receive(letter)
    :desk(desk) => {
      desk.receive(letter)
      []
    }
  }
}

type Disk { checkpoint: State, journal: List<Event> = [] }

// What a crash destroys.
type Memory {
  state: State,
  unsynced: List<Event> = [],
  unsent: List<LetterId> = [],
  resends: Deque<(Time, LetterId)> = Deque(),
}

pub data Settings { resend_after: Time, events_per_checkpoint: Int }

pub type Machine { address: Address, settings: Settings, disk: Disk, memory: Memory? }

pub fn Machine.new(take role: Role, settings: Settings) -> Machine {
  address: Address = if role is :node(node) { :node(node.id) } else { :desk }
  state = State { role }
  Machine { address, settings, disk: Disk { checkpoint: state }, memory: Memory { state } }
}

// Returns none while the machine is down.
pub fn Machine.role(self) -> read Role? { (try @memory).state.role }

pub fn Machine.tally(self) -> read Tally? { (try @memory).state.tally }

// Returns whether it's up, and every letter that it wrote has been acknowledged.
pub fn Machine.is_idle(self) -> Bool {
  @memory is some(memory)
    and memory.state.senders.all((_, sender) => sender.unacknowledged.is_empty())
}

// A machine that's down misses the event.
pub fn Machine.handle(edit self, take event: Event) {
  edit memory = @memory else return
  memory.unsent.append(memory.state.apply(event))
  memory.unsynced.push(event)
}

// Syncs the journal, and returns the packets to send. This is the only way out of a machine.
pub fn Machine.flush(edit self, now: Time) -> List<Packet> {
  edit memory = @memory else return []
  var packets = acknowledgments(memory.unsynced)
  @disk.journal.append(replace(edit memory.unsynced, []))
  if @disk.journal.size >= @settings.events_per_checkpoint {
    @disk = Disk { checkpoint: memory.state }
  }

  while memory.resends.first() is some((due, id)) and due <= now {
    memory.unsent.push(id)
    memory.resends.pop_front()
  }

  for id in replace(edit memory.unsent, []) {
    letter = memory.state.senders[id.to].unacknowledged.get(id.number) else continue
    packets.push(Packet { from: @address, to: id.to, contents: :letter(id.number, letter) })
    memory.resends.push_back((now + @settings.resend_after, id))
  }

  packets
}

// A repeated letter is acknowledged again, since the first acknowledgment may have been lost.
fn acknowledgments(events: [Event]) -> List<Packet> {
  var numbers = Map<(Address, Address), List<Int>>()
  for event in events {
    if event is :arrived(packet) and packet.contents is :letter(number, _) {
      numbers.get_or_insert((packet.to, packet.from), []).push(number)
    }
  }

  numbers.map((route, each) => Packet { from: route.0, to: route.1, contents: :acknowledged(each) })
}

// The power fails during a sync. Given the number of unsynced events, `written` says how many of
// the first ones reached the disk.
pub fn Machine.crash(edit self, written: fn(Size) -> Size) {
  memory = @memory.take() else return
  @disk.journal.extend(memory.unsynced[..written(memory.unsynced.size)])
}

pub fn Machine.restart(edit self) {
  var memory = Memory { state: @disk.checkpoint }
  for event in @disk.journal { _ = memory.state.apply(event) }
  for to, sender in memory.state.senders {
    for number, _ in sender.unacknowledged { memory.unsent.push(LetterId { to, number }) }
  }

  @memory = memory
}
