// The rules that each node follows. A node only reacts to letters, and the same letters in the same
// order always get the same replies.
import ./cells { Formula, Output, Subscriber }
import ./directory { Directory, NodeId }
import ./inputs { Report }
import ./letters { Address, Letter, Message, Notice, before_revisions }
import ./model { CellId, Model, Revision }

pub type Node {
  pub readonly id: NodeId,
  pub readonly formulas: Map<CellId, Formula>,
  assumptions: Map<CellId, Output>,
  directory: Directory,
  latest: Revision = before_revisions,
  early: List<Letter> = [],  // from senders who had heard of a later revision

  // These two are empty between letters.
  due: Deque<(CellId, Report)> = Deque(),  // reports for this node's own formulas
  outgoing: List<Letter> = [],
}

pub fn Node.new(id: NodeId, model: Model, directory: Directory) -> Node {
  var formulas = Map<CellId, Formula>(), assumptions = Map<CellId, Output>()
  for cell in model.ids().filter(each => directory.home(each) == id) {
    match model.cell(cell).definition {
      :assumption(_) => assumptions[cell] = Output.new(model, cell)
      :formula(_) => formulas[cell] = Formula.new(model, cell)
    }
  }

  Node { id, formulas, assumptions, directory }
}

// Returns the letters to send.
pub fn Node.receive(edit self, take letter: Letter) -> List<Letter> {
  was_latest = @latest
  @read_or_hold(letter)

  // A sender's `as_of` never goes down, so holding letters back keeps each sender's in order.
  if @latest != was_latest {
    for held in replace(edit @early, []) { @read_or_hold(held) }
  }

  replace(edit @outgoing, [])
}

fn Node.read_or_hold(edit self, take letter: Letter) {
  if letter.as_of > @latest { return @early.push(letter) }

  match take letter.message {
    :notice(notice) => @open_revision(notice)
    :report(report, subscribers) => @deliver(report, subscribers)
  }

  @recalculate()
}

fn Node.open_revision(edit self, notice: Notice) {
  @latest = notice.revision
  for cell in notice.touched.value {
    if edit @formulas.get(cell) is some(formula) { formula.open(notice.revision, notice.touched) }
  }

  for change in notice.edits {
    edit output = @assumptions[change.cell]
    news = output.update(change.value)
    @deliver(Report { cell: change.cell, revision: notice.revision, news }, output.subscribers)
  }
}

// Works out all that can be worked out on this node.
fn Node.recalculate(edit self) {
  while @due.pop_front() is some((cell, heard)) {
    @formulas[cell].hear(heard)
    while @formulas[cell].recalculate() is some(report) {
      @deliver(report, @formulas[cell].output.subscribers)
    }
  }
}

// Another machine gets one letter, however many of the subscribers it has.
fn Node.deliver(edit self, report: Report, subscribers: [Subscriber]) {
  var elsewhere = Map<Address, List<Subscriber>>()
  for subscriber in subscribers {
    match subscriber {
      :formula(cell) if @formulas.has(cell) => @due.push_back((cell, report))
      :formula(cell) => elsewhere.get_or_insert(:node(@directory.home(cell)), []).push(subscriber)
      :desk => elsewhere[:desk] = [subscriber]
    }
  }

  for (to, there) in elsewhere.into_list() { @send(to, :report(report, there)) }
}

fn Node.send(edit self, to: Address, take message: Message) {
  @outgoing.push(Letter { from: :node(@id), to, as_of: @latest, message })
}
