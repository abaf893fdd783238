// A machine that runs the desk or a node, and survives crashes. It writes each event to a journal,
// and acts on it only once that's synced, by bringing the state on its disk up to date in place. So
// a crash leaves nothing to undo, and a restart only replays the events of the sync that it cut
// short. Neither copies the state, which grows with the run.
import ./desk { Desk }
import ./letters { Address, Letter }
import ./link { Receiver, Sender }
import ./model { EditRound }
import ./node { Node }
import ./tally { Tally }

// Simulated time, in milliseconds.
pub type Time = Int

pub type Role = desk(Desk) | node(Node)
pub type Contents = letter(number: Int, Frozen<Letter>) | acknowledged(List<Int>)
pub data Packet { from: Address, to: Address, contents: Contents }
pub type Event = arrived(Packet) | submitted(Frozen<EditRound>)

// All that has to survive a crash.
type State {
  role: Role,
  tally: Tally = Tally.new(),
  senders: Map<Address, Sender<Frozen<Letter>>> = Map(),
  receivers: Map<Address, Receiver<Frozen<Letter>>> = Map(),
}

type LetterId { to: Address, number: Int }

// Returns the letter, unless it hasn't been written or has been acknowledged.
spec fn State.kept(self, id: LetterId) -> Frozen<Letter>? {
  (try @senders.get(id.to)).unacknowledged.get(id.number)
}

spec fn State.has_letter_in(self, packet: Packet, from: Address) -> Bool {
  packet.from == from
    and packet.contents is :letter(number, letter)
    and identical(@kept(LetterId { to: packet.to, number }), some(letter))
}

spec fn State.has_accepted(self, from: Address, number: Int) -> Bool {
  @receivers.get(from) is some(receiver) and receiver.has_accepted(number)
}

// Returns whether it has accepted the letter that the event brings, if any.
spec fn State.has_taken(self, event: Event) -> Bool {
  if event is :arrived(packet) and packet.contents is :letter(number, _) {
    @has_accepted(packet.from, number)
  }
}

spec fn Event.acknowledges(self, id: LetterId) -> Bool {
  self is :arrived(packet)
    and packet.from == id.to
    and packet.contents is :acknowledged(numbers)
    and numbers.has(id.number)
}

spec fn Event.brings(self, from: Address, number: Int) -> Bool {
  self is :arrived(packet)
    and packet.from == from
    and packet.contents is :letter(brought, _)
    and brought == number
}

// Returns the letters that the event caused.
fn State.apply(edit self, event: Event) -> List<LetterId> {
  // A letter is kept as it was written until its own receiver acknowledges it.
  claim every id: LetterId {
    if (old self).kept(id) is some(letter) and not event.acknowledges(id) {
      identical(@kept(id), some(letter))
    }
  }

  claim every id: LetterId {
    if @kept(id) is not none { (old self).kept(id) is not none or result.has(id) }
  }

  claim every from: Address, number: Int {
    if (old self).has_accepted(from, number) or event.brings(from, number) {
      @has_accepted(from, number)
    }
  }

  var written = List<Letter>()
  match event {
    :submitted(round) => {
      :desk(desk) = edit @role else panic("edits are submitted at the desk")
      written = desk.submit(round)
    }
    :arrived(packet) => match packet.contents {
      :acknowledged(numbers) => @senders[packet.from].acknowledge(numbers)
      :letter(number, letter) => {
        edit receiver = @receivers.get_or_insert_by(packet.from, () => Receiver.new())
        for ready in receiver.accept(number, letter) { written.append(@role.receive(ready)) }
      }
    }
  }

  @post(written)
}

fn State.post(edit self, take letters: List<Letter>) -> List<LetterId> {
  // Each letter is kept for its own receiver, and numbered after those before it.
  claim result.size == old letters.size and every at, id in result {
    id.to == (old letters)[at].to
      and @kept(id) is some(letter)
      and identical(letter.value, (old letters)[at])
  }

  claim every j in 0..result.size {
    every i in 0..j {
      result[i].to != result[j].to or result[i].number < result[j].number
    }
  }

  claim every id: LetterId {
    if result.has(id) {
      (old self).kept(id) is none
    } else {
      identical(@kept(id), (old self).kept(id))
    }
  }

  var ids = List<LetterId>()
  for letter in take letters {
    @tally.count(letter)
    to = letter.to
    number = @senders.get_or_insert_by(to, () => Sender.new()).add(Frozen.of(letter))
    ids.push(LetterId { to, number })
  }

  ids
}

fn Role.receive(edit self, letter: Letter) -> List<Letter> {
  match edit self {
    :node(node) => node.receive(letter)
    :desk(desk) => {
      desk.receive(letter)
      []
    }
  }
}

// `state` is the machine's only copy, and is updated in place. The journal has the events that are
// on disk, but that it doesn't reflect yet.
type Disk { state: State, journal: List<Event> = [] }

// Returns the state that a restart would rebuild.
spec fn Disk.rebuilt(self) -> State? { replayed(@state, @journal) }

// Applies the journal to the state, and returns the letters that its events caused.
fn Disk.replay(edit self) -> List<LetterId> {
  claim @journal.is_empty() and identical(some(@state), (old self).rebuilt())
  claim every id: LetterId {
    if @state.kept(id) is not none { (old @state).kept(id) is not none or result.has(id) }
  }

  claim every event in old @journal { @state.has_taken(event) }

  var ids = List<LetterId>()
  events = replace(edit @journal, [])
  for at, event in events {
    invariant identical(replayed(old @state, events[..at]), some(@state))

    ids.append(@state.apply(event))
  }

  ids
}

spec fn replayed(start: State, events: [Event]) -> State? {
  last = events.last() else return start
  (try replayed(start, events[..events.size - 1])).after(last)
}

// This is for claims, which can't call `apply`. To them it's none if that would panic.
fn State.after(self, event: Event) -> State? {
  var next = copy self
  _ = next.apply(event)
  next
}

// What a crash destroys.
type Memory {
  unsynced: List<Event> = [],
  unsent: List<LetterId> = [],
  resends: Deque<(Time, LetterId)> = Deque(),
}

spec fn Memory.will_send(self, id: LetterId) -> Bool {
  @unsent.has(id) or any entry in @resends { entry.1 == id }
}

// Resends wait in a queue, so one is due when its time and that of all before it has come.
spec fn Memory.is_due(self, id: LetterId, now: Time) -> Bool {
  @unsent.has(id) or any at, entry in @resends {
    entry.1 == id and every i in 0..=at { @resends[i].0 <= now }
  }
}

pub type Machine { address: Address, resend_after: Time, disk: Disk, memory: Memory? }
  // While it's up, the state reflects every event that was synced.
  claim if @memory is not none { @disk.journal.is_empty() }

  // No letter that awaits an acknowledgment is forgotten, even after a crash.
  claim if @memory is some(memory) {
    every id: LetterId {
      if @disk.state.kept(id) is not none { memory.will_send(id) }
    }
  }

// Returns whether a crash now would lose nothing.
pub spec fn Machine.is_synced(self) -> Bool {
  if @memory is some(memory) {
    memory.unsynced.is_empty() and identical(@disk.rebuilt(), some(@disk.state))
  }
}

spec fn is_sent(packets: [Packet], id: LetterId) -> Bool {
  any packet in packets {
    packet.to == id.to and packet.contents is :letter(number, _) and number == id.number
  }
}

pub fn Machine.new(take role: Role, resend_after: Time) -> Machine {
  address: Address = if role is :node(node) { :node(node.id) } else { :desk }
  Machine { address, resend_after, disk: Disk { state: State { role } }, memory: Memory {} }
}

// Returns its state as of the last sync, or none while it's down.
fn Machine.state_if_up(self) -> read State? {
  if @memory is none { none } else { @disk.state }
}

pub fn Machine.role(self) -> read Role? { (try @state_if_up()).role }

pub fn Machine.tally(self) -> read Tally? { (try @state_if_up()).tally }

// Returns whether it's up, and every letter that it wrote has been acknowledged.
pub fn Machine.is_idle(self) -> Bool {
  @state_if_up() is some(state)
    and state.senders.all((_, sender) => sender.unacknowledged.is_empty())
}

// The event takes effect at the next flush. A machine that's down misses it.
pub fn Machine.handle(edit self, take event: Event) {
  claim identical(@disk, old @disk)
  claim match old @memory {
    some(before) => @memory is some(memory)
      and identical(memory, Memory { ..before, unsynced: memory.unsynced })
      and identical(memory.unsynced, before.unsynced + [old event])
    none => @memory is none
  }

  edit memory = @memory else return
  memory.unsynced.push(event)
}

// Syncs the journal, acts on it, and returns the packets to send. This is the only way out of a
// machine.
pub fn Machine.flush(edit self, now: Time) -> List<Packet> {
  // Nothing leaves until its cause is on disk. A restart would rebuild the state that keeps each
  // letter that's sent, and has accepted each one that's acknowledged.
  claim @is_synced()
  claim match old @memory {
    some(before) => @memory is not none
      and identical(some(@disk.state), replayed(old @disk.state, before.unsynced))
    none => result.is_empty() and identical(self, old self)
  }

  // It sends each letter that's new or overdue, and only those that it keeps.
  claim if (old @memory) is some(before) {
    every id: LetterId {
      is_new = (old @disk.state).kept(id) is none
      if (is_new or before.is_due(id, now)) and @disk.state.kept(id) is not none {
        is_sent(result, id)
      }
    }
  }

  claim every packet in result {
    @disk.rebuilt() is some(saved) and match packet.contents {
      :letter(_, _) => saved.has_letter_in(packet, @address)
      :acknowledged(numbers) => every number in numbers { saved.has_accepted(packet.to, number) }
    }
  }

  edit memory = @memory else return []
  var packets = acknowledgments(memory.unsynced)
  @disk.journal = replace(edit memory.unsynced, [])
  memory.unsent.append(@disk.replay())

  memory.take_due_resends(now)
  packets.append(memory.send_letters(@disk.state, @address, now + @resend_after))
  packets
}

fn Memory.take_due_resends(edit self, now: Time) {
  claim identical(self, Memory { ..old self, unsent: @unsent, resends: @resends })
  claim every id: LetterId {
    if (old self).will_send(id) { @will_send(id) }
  }

  claim every id: LetterId {
    if (old self).is_due(id, now) { @unsent.has(id) }
  }

  while @resends.first() is some((due, id)) and due <= now {
    @unsent.push(id)
    @resends.pop_front()
  }

  prove @resends.is_empty() or (old @resends)[old @resends.size - @resends.size].0 > now
}

fn Memory.send_letters(edit self, state: State, from: Address, resend_at: Time) -> List<Packet> {
  claim identical(self, Memory { ..old self, unsent: @unsent, resends: @resends })
  claim every id: LetterId {
    if (old self).will_send(id) and state.kept(id) is not none { @will_send(id) }
  }

  claim every id in old @unsent { state.kept(id) is none or is_sent(result, id) }
  claim every packet in result { state.has_letter_in(packet, from) }

  var packets = List<Packet>()
  ids = replace(edit @unsent, [])
  for id in ids {
    letter = state.senders[id.to].unacknowledged.get(id.number) else continue
    packets.push(Packet { from, to: id.to, contents: :letter(id.number, letter) })
    @resends.push_back((resend_at, id))
  }

  packets
}

// A repeated letter is acknowledged again, since the first acknowledgment may have been lost.
fn acknowledgments(events: [Event]) -> List<Packet> {
  claim every packet in result {
    packet.contents is :acknowledged(each) and every number in each {
      any event in events { event.brings(packet.to, number) }
    }
  }

  var numbers = Map<(Address, Address), List<Int>>()
  for event in events {
    if event is :arrived(packet) and packet.contents is :letter(number, _) {
      numbers.get_or_insert((packet.to, packet.from), []).push(number)
    }
  }

  numbers.map((route, each) => Packet { from: route.0, to: route.1, contents: :acknowledged(each) })
}

// The power fails during a sync. Given the number of unsynced events, `written` says how many of
// the first ones reached the disk.
pub fn Machine.crash(edit self, written: fn(Size) -> Size) {
  // Nothing that was synced is lost, and nothing is made up.
  claim @memory is none and identical(@disk.state, old @disk.state)
  claim match old @memory {
    some(before) => any count in 0..=before.unsynced.size {
      identical(@disk.journal, old @disk.journal + before.unsynced[..count])
    }
    none => identical(@disk, old @disk)
  }

  memory = @memory.take() else return
  @disk.journal.extend(memory.unsynced[..written(memory.unsynced.size)])
}

pub fn Machine.restart(edit self) {
  claim identical(some(@disk.state), (old @disk).rebuilt())
  claim @memory is not none and @is_synced()

  _ = @disk.replay()
  @memory = Memory { unsent: @disk.state.kept_ids() }
}

fn State.kept_ids(self) -> List<LetterId> {
  claim every id: LetterId {
    if @kept(id) is not none { result.has(id) }
  }

  @senders.keys()
    .flat_map(to => @senders[to].unacknowledged.keys().map(number => LetterId { to, number }))
}
