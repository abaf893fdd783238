// The rules that each node follows. A node only reacts to letters, and the same letters in the same
// order always get the same replies.
part amending, moves, node_terms, notices, placing, surveying

import ./cells { Formula, Output, Subscriber }
import ./directory { Directory, Location, NodeId }
import ./inputs { Report }
import ./letters { Address, Letter, Message, Notice, before_revisions }
import ./lobby { Lobby, Newcomer }
import ./meter { Meter }
import ./model { CellId, Model, Revision }
import ./planner { Flow, Move, Survey }
import ./requests { Occasion, Requests }
import ./room { Room }
import ./truth { History }

pub type WindowLength = Int where 1 <= it <= 100_000

pub data Policy {
  capacity: Size,         // the most formulas that a node may hold
  window: WindowLength?,  // how many revisions count as recent. With none, formulas never move.
}

pub type Node {
  pub readonly id: NodeId,
  pub readonly room: Room,
  pub readonly strays: List<Stray> = [],  // all that ever started here
  lobby: Lobby,
  leaving: Heap<(Revision, CellId)> = Heap(),  // dropped formulas, by their last open revisions
  assumptions: Map<CellId, Output>,
  pub readonly directory: Directory,
  latest: Revision = before_revisions,
  early: List<Letter> = [],  // from senders who had heard of a later revision

  policy: Policy,
  meter: Meter = Meter.new(),
  requests: Requests,

  // For formulas that were on their way here. Every formula feeds a total, so a revision that
  // touches one can't be published until it has arrived. One that only amends it can.
  unpublished: Deque<Notice> = Deque(),

  // These two are empty between letters.
  due: Deque<(CellId, Report?)> = Deque(),  // its formulas that have a report, or may need none
  outgoing: List<Letter> = [],

  started: ProofOnly<List<CellId>> = proof_only([]),
  retired: ProofOnly<List<CellId>> = proof_only([]),
}
  // The notices that it keeps are the latest ones, with none missed out.
  claim every at, notice in @unpublished { notice.revision == @latest - @unpublished.size + 1 + at }

pub fn Node.new(id: NodeId, model: Model, directory: Directory, policy: Policy) -> Node {
  claim result.room.capacity == policy.capacity and identical(result.directory, directory)
  claim every cell, output in result.assumptions { output == Output.new(model, cell) }
  claim every cell, formula in result.room.formulas { formula.output == Output.new(model, cell) }
  claim every cell: CellId {
    result.room.formulas.has(cell)
      == (truth.terms_of(model.cells, cell) is not none and directory.places(cell, id))
  }

  claim every history: History, homes: Directory {
    if history.is_real() and history.cells == model.cells and directory.is_start_of(homes) {
      result.follows(history, homes)
    }
  }

  var formulas = Map<CellId, Formula>(), assumptions = Map<CellId, Output>()
  for at, cell in model.ids() {
    invariant every each: CellId {
      formulas.has(each)
        == (Int(each) < at
          and truth.terms_of(model.cells, each) is not none
          and directory.places(each, id))
    }

    invariant every each, formula in formulas {
      formula.id == each and every history: History {
        if history.is_real() and history.cells == model.cells {
          formula.follows(history, before_revisions)
        }
      }
    }

    invariant every each, formula in formulas { formula.output == Output.new(model, each) }
    invariant every each, output in assumptions { output == Output.new(model, each) }
    invariant every each, output in assumptions {
      truth.is_assumption(model.cells, each)
        and directory.places(each, id)
        and output.latest is none
    }

    if directory.node_of(cell) != id { continue }
    match model.cell(cell).definition {
      :assumption(_) => assumptions[cell] = Output.new(model, cell)
      :formula(_) => formulas[cell] = Formula.new(model, cell)
      :dropped => {}
    }
  }

  room = Room.new(policy.capacity, formulas)
  lobby = Lobby.new(room.free())
  Node { id, room, lobby, assumptions, directory, policy, requests: Requests.new(id) }
}

// Returns the letters to send.
pub fn Node.receive(edit self, take letter: Letter) -> List<Letter> {
  // A node that has been told the truth tells only the truth, whichever letters overtook which.
  claim every history: History, homes: Directory {
    if (old self).follows(history, homes) and (old self).may_believe(old letter, history, homes) {
      @follows(history, homes) and are_true(result, history, homes)
    }
  }

  // Each formula that was here or came in the letter is still here, leaves in one reply, or is
  // retired.
  claim @outgoing.is_empty() and every id: CellId {
    @copies_of(id) + copies_in(result, id) == (old self).copies_of(id) + (old letter).copies_of(id)
  }

  // Only the desk's word that a revision is published makes it forget that revision's notice.
  claim if every held in old @early { held.message is not :notice(_) } {
    @has_forgotten_only_by(old letter, old self)
  }

  // It learns a notice's pins, and never forgets one. `send` lets no handoff carry such a formula.
  claim @keeps_pins(old self)
  claim if (old letter).message is :notice(notice) and (old letter).as_of <= old @latest {
    @knows_pins_of(notice)
  }

  // The meter counts, and its window is looked at, once for each revision. So no letter can change
  // the counts by coming late or by two routes.
  claim never uses Meter.count except [Node.open_revision]
  claim never uses Meter.end_window except [Node.review_if_due]
  claim Node.review_if_due.calls.size == if @latest == old @latest { 0 } else { 1 }

  // Every move is held to `hand_off`'s rule about savings.
  claim never uses Room.move_out except [Node.hand_off, Node.retire]

  was_latest = @latest
  @read_or_hold(letter)

  // A sender's `as_of` never goes down, so holding letters back keeps each sender's in order.
  if @latest != was_latest {
    waiting = replace(edit @early, [])
    spec opened = self
    for at, held in waiting {
      invariant @latest > was_latest
      invariant @keeps_pins(opened)
      invariant if every each in old @early { each.message is not :notice(_) } {
        @has_forgotten_only_by(old letter, old self)
      }

      invariant every id: CellId {
        @copies_of(id) + copies_in(waiting[at..], id)
          == (old self).copies_of(id) + (old letter).copies_of(id)
      }

      invariant every history: History, homes: Directory {
        if (old self).follows(history, homes)
            and (old self).may_believe(old letter, history, homes) {
          @follows(history, homes) and @latest == was_latest + 1
        }
      }

      @read_or_hold(held)
    }

    @review_if_due()
  }

  replace(edit @outgoing, [])
}

fn Node.read_or_hold(edit self, take letter: Letter) {
  claim every id: CellId {
    @copies_of(id) == (old self).copies_of(id) + (old letter).copies_of(id)
  }

  claim @keeps_pins(old self)
  claim if (old letter).message is :notice(notice) and (old letter).as_of <= old @latest {
    @knows_pins_of(notice)
  }

  claim @has_forgotten_only_by(old letter, old self)
  claim @id == old @id
  claim @latest
    == old @latest
      + if (old letter).message is :notice(_) and (old letter).as_of <= old @latest { 1 } else { 0 }
  claim identical(
    @early,
    if (old letter).as_of > old @latest { old @early + [old letter] } else { old @early },
  )
  claim every history: History, homes: Directory {
    if (old self).holds_truth(history, homes)
        and (old self).may_believe(old letter, history, homes) {
      @holds_truth(history, homes)
    }
  }

  if letter.as_of > @latest { return @early.push(letter) }

  match take letter.message {
    :notice(notice) => @open_revision(notice)
    :report(report, subscribers) => @deliver(report, subscribers)
    :request_room(wanted) => @answer_requests(:asked(node_at(letter.from), wanted))
    :grant_room(granted) => @use_grant(node_at(letter.from), granted)
    :release_room => @room.move_in(node_at(letter.from), [])
    :handoff(formulas, locations) =>
      @take_over(node_at(letter.from), letter.as_of, formulas, locations)
    :moved(locations) => for location in locations { @directory.learn(location) }
    :newcomers(newcomers, locations) => @receive_newcomers(newcomers, locations)
    :retired => @lobby.refund()
  }

  @recalculate()
  @place_newcomers()
  if @requests.has_waiting() { @answer_requests(:letter_read) }
}

fn node_at(address: Address) -> NodeId {
  :node(id) = address else panic("the desk takes no part in moves")
  id
}

fn Node.open_revision(edit self, notice: Notice) {
  claim @forgotten() <= max((old self).forgotten(), notice.first_unpublished - 1)
  claim @keeps_pins(old self) and @knows_pins_of(notice)

  // Each report that the revision takes here is counted once.
  claim every cell: CellId {
    is_measured = notice.revision > 0 and @policy.window is not none
    @meter.current.times_seen(cell)
      == (old @meter.current).times_seen(cell)
        + Int(is_measured and @sees_report(cell, notice.touched))
  }

  // A formula that gains an input isn't measured until it has had that input for a whole window.
  claim if notice.revision > 0 and @policy.window is not none {
    every _, effect in notice.effects.value { are_unmeasured(@meter, effect.gained) }
  }

  claim @has_same_formulas(old self)
  claim @id == old @id and @latest == old @latest + 1 and identical(@early, old @early)
  claim every history: History, homes: Directory {
    if (old self).holds_truth(history, homes) and notice.is_true(@id, history, homes) {
      @holds_truth(history, homes)
    }
  }

  if notice.revision != @latest + 1 { panic("notices come in order") }

  @latest = notice.revision
  @unpublished.push_back(notice)
  while @unpublished.first() is some(oldest) and oldest.revision < notice.first_unpublished {
    // A handoff is never older than its grant, so only a promised formula can have missed this.
    if not oldest.effects.is_empty() and not @room.promised.is_empty() { break }
    @unpublished.pop_front()
  }

  prove every history: History, homes: Directory {
    if (old self).holds_truth(history, homes) and notice.is_true(@id, history, homes) {
      are_latest(@unpublished, @latest, history)
        and @has_assumptions_before(notice.revision, notice.revision - 1, history, homes)
    }
  } by {
    history.cells_only_grow(notice.revision)
  }

  @add_cells(notice)
  prove every history: History, homes: Directory {
    if (old self).holds_truth(history, homes) and notice.is_true(@id, history, homes) {
      @has_true_mail(history, homes) and all_follow(@room, history, notice.revision - 1)
    }
  }

  @open_formulas(notice)
  @amend_assumptions(notice)
  prove every history: History, homes: Directory {
    if (old self).holds_truth(history, homes) and notice.is_true(@id, history, homes) {
      @has_true_mail(history, homes)
        and @has_assumptions_before(notice.revision, notice.revision, history, homes)
    }
  }

  @apply_edits(notice)
  prove every history: History, homes: Directory {
    if (old self).holds_truth(history, homes) and notice.is_true(@id, history, homes) {
      @holds_truth(history, homes)
    }
  }

  // Revision 0 sets every cell once, and predicts nothing.
  if notice.revision > 0 and @policy.window is not none {
    @meter.count(@reporting(notice.touched))
    note_new_links(edit @meter, notice)
  }
}

fn Node.apply_edits(edit self, notice: Notice) {
  claim @has_same_formulas(old self)
  claim identical(self, Node {
    ..old self,
    assumptions: @assumptions,
    lobby: @lobby,
    due: @due,
    outgoing: @outgoing,
  })

  claim every history: History, homes: Directory {
    if (old self).has_assumptions_before(notice.revision, notice.revision, history, homes)
        and (old self).has_true_mail(history, homes)
        and notice.is_true(@id, history, homes) {
      @has_assumptions_of(notice.revision, history, homes) and @has_true_mail(history, homes)
    }
  }

  for at, change in notice.edits {
    invariant every history: History, homes: Directory {
      if (old self).has_assumptions_before(notice.revision, notice.revision, history, homes)
          and (old self).has_true_mail(history, homes)
          and notice.is_true(@id, history, homes) {
        @has_true_mail(history, homes) and every cell, output in @assumptions {
          is_edited = truth.sets(notice.edits[..at], cell)
          as_of = if is_edited { notice.revision } else { notice.revision - 1 }
          (old @assumptions).has(cell)
            and output.latest == history.at(as_of, cell)
            and output.serves(cell, history.cells_in(notice.revision))
        }
      }
    }

    edit output = @assumptions[change.cell]
    news = output.update(change.value, notice.effects.has(change.cell))
    @deliver(Report { cell: change.cell, revision: notice.revision, news }, output.subscribers)
  }
}

// Has `recalculate` look at a formula that has just come here or been amended. Its new revision may
// need no report, or may have dropped it.
fn Node.queue_without_report(edit self, cell: CellId) {
  claim identical(self, Node { ..old self, due: @due })
  claim every history: History, homes: Directory {
    if (old self).has_true_mail(history, homes) { @has_true_mail(history, homes) }
  }

  @due.push_back((cell, none))
}

// Works out all that can be worked out on this node.
fn Node.recalculate(edit self) {
  claim @keeps_truth(old self) and @has_same_formulas(old self) and @due.is_empty()

  while @due.pop_front() is some((cell, heard)) {
    invariant @keeps_truth(old self) and @has_same_formulas(old self)

    if heard is some(report) { @formula(cell).hear(report) }
    while @formula(cell).recalculate() is some((report, audience)) { @deliver(report, audience) }

    if @formula(cell).is_spent() {
      @retire(cell)
    } else if heard is none and @formula(cell).is_dropped() {
      @note_leaving(cell)
    }
  }
}

fn Node.formula(self, cell: CellId) -> edit Formula {
  @room.formula(cell) else panic("no formula leaves while a report is due to it")
}

// Another machine gets one letter, however many of the subscribers it has. This also forwards a
// report for a formula that has left. Each node on the way knows of a later move, so it catches up.
fn Node.deliver(edit self, report: Report, subscribers: [Subscriber]) {
  // No subscriber is left out.
  claim every subscriber in subscribers {
    @is_due_to(subscriber, report, old @due.size)
      or @is_held_for(subscriber, report)
      or any at in (old @outgoing.size)..@outgoing.size {
        @is_report_for(@outgoing[at], subscriber, report)
      }
  }

  claim @has_same_formulas(old self)
  claim identical(self, Node { ..old self, lobby: @lobby, due: @due, outgoing: @outgoing })
  claim every history: History, homes: Directory {
    if (old self).has_true_mail(history, homes)
        and report.is_true(history)
        and history.are_listening(subscribers, report.revision, report.cell) {
      @has_true_mail(history, homes)
    }
  }

  var elsewhere = Map<Address, List<Subscriber>>()
  for at, subscriber in subscribers {
    invariant @due.size >= old @due.size
    invariant every each in subscribers[..at] {
      @is_due_to(each, report, old @due.size)
        or @is_held_for(each, report)
        or (address_of(each, @directory) is some(to)
          and elsewhere.get(to) is some(there)
          and there.has(each))
    }

    invariant every _, there in elsewhere {
      every each in there { subscribers.has(each) }
    }

    invariant every each in (elsewhere.get(:desk) else []) { each is :desk }

    match subscriber {
      :formula(cell) if @room.formulas.has(cell) => @due.push_back((cell, report))
      :formula(cell) if @lobby.waiting.has(cell) => @lobby.hold(cell, report)
      :formula(cell) =>
        elsewhere.get_or_insert(:node(@directory.node_of(cell)), []).push(subscriber)
      :desk => elsewhere[:desk] = [subscriber]
    }
  }

  spec first = @outgoing.size
  spec groups = elsewhere
  for at, (to, there) in elsewhere.into_list() {
    invariant @outgoing.size == first + at and every i in 0..at {
      @outgoing[first + i].to == groups.key_at(i)
        and @outgoing[first + i].message is :report(sent, named)
        and sent == report
        and named == groups.value_at(i)
    }

    @send(to, :report(report, there))
  }

  prove every subscriber in subscribers {
    if address_of(subscriber, @directory) is some(to)
        and groups.position(to) is some(i)
        and groups[to].has(subscriber) {
      @is_report_for(@outgoing[first + i], subscriber, report)
    }
  }
}

fn Node.send(edit self, to: Address, take message: Message) {
  // No move carries a pinned formula.
  proved require if message is :handoff(formulas, _) {
    every formula in formulas { not @directory.is_pinned(formula.id) }
  }

  @outgoing.push(Letter { from: :node(@id), to, as_of: @latest, message })
}
