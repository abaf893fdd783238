// What the desk and the nodes say to each other. Their rules take for granted that the letters from
// one machine to another arrive once each, and in order. Different senders' letters can overtake.
import ./amendments { Effect }
import ./cells { Formula, Subscriber }
import ./directory { Directory, Location, NodeId }
import ./inputs { Report }
import ./lobby { Newcomer }
import ./model { CellId, Edit, Revision }
import ./truth { History }

pub type Address = desk | node(NodeId)

// The desk's announcement of a revision. It confirms that every cell outside `touched` is
// unchanged, so those cells send nothing, except to a new subscriber. The desk doesn't know where
// formulas are, so every node hears of every amendment.
pub data Notice {
  revision: Revision,
  touched: Frozen<Set<CellId>>,
  edits: List<Edit>,  // only those to the receiver's own assumptions
  effects: Frozen<Map<CellId, Effect>>,
  added: List<Location>,  // on their departments' nodes
  pinned: List<CellId>,   // of those that are added
  first_unpublished: Revision,
}

// Returns whether the revision touches or amends that cell.
pub fn Notice.reaches(self, cell: CellId) -> Bool { @touched.has(cell) or @effects.has(cell) }

pub type Message =
  | notice(Notice)
  | report(Report, List<Subscriber>)
  | request_room(Size)
  | grant_room(Size)
  | release_room  // in place of a handoff
  | handoff(List<Formula>, List<Location>)
  | moved(List<Location>)
  | newcomers(List<Newcomer>, List<Location>)  // that the sender has no room for
  | retired                                    // a formula of one of the receiver's departments

// `as_of` is the last revision that the sender had heard of. A node reads a letter only once it has
// heard of that revision too.
pub data Letter { from: Address, to: Address, as_of: Revision, message: Message }

pub const before_revisions: Revision = -1

// Returns whether all that the letter says about values and links is true. `homes` says where the
// assumptions are. The desk and the nodes each claim that if they read only true letters, they
// write only those.
pub spec fn Letter.is_true(self, history: History, homes: Directory) -> Bool {
  match @message {
    :notice(notice) => @to is :node(node) and notice.is_true(node, history, homes)
    :report(report, subscribers) =>
      report.is_true(history) and history.are_listening(subscribers, report.revision, report.cell)
    :handoff(formulas, _) => every formula in formulas { formula.follows(history, @as_of) }
    :newcomers(newcomers, _) => every newcomer in newcomers { newcomer.is_true(history) }
    :request_room(_) | :grant_room(_) | :release_room | :moved(_) | :retired => true
  }
}

// Returns whether it touches every cell that may have changed, and has just that revision's
// amendments.
pub spec fn Notice.is_news_of(self, history: History) -> Bool {
  history.is_real()
    and history.confirms(@revision, @touched)
    and amendments.describe(@effects, history.cells_in(@revision - 1), history.cells_in(@revision))
}

// A true notice also has all the edits to that node's assumptions, and adds only new cells.
pub spec fn Notice.is_true(self, node: NodeId, history: History, homes: Directory) -> Bool {
  @is_news_of(history)
    and (every location in @added {
      history.is_new(@revision, location.cell)
        and homes.starts_on(location.cell, location.node)
        and @effects.get(location.cell) is some(effect)
        and effect.definition is not none
    })
    and truth.sets_none_twice(@edits)
    and (every change in @edits { history.at(@revision, change.cell) == change.value })
    and every cell: CellId {
      if truth.is_given(history.cells_in(@revision), cell) and homes.starts_on(cell, node) {
        truth.sets(@edits, cell) or history.is_unchanged(@revision, cell)
      }
    }
}

pub spec fn Letter.copies_of(self, id: CellId) -> Int {
  if @message is :handoff(formulas, _) { formulas.count(formula => formula.id == id) } else { 0 }
}
