// What the desk and the nodes say to each other. Their rules take for granted that the letters from
// one machine to another arrive once each, and in order. Different senders' letters can overtake.
import ./cells { Formula, Subscriber }
import ./directory { Location, NodeId }
import ./inputs { Report }
import ./model { CellId, Edit, Revision }

pub type Address = desk | node(NodeId)

// The desk's announcement of a revision. It confirms that every cell outside `touched` is
// unchanged, so those cells send nothing.
pub data Notice {
  revision: Revision,
  touched: Frozen<Set<CellId>>,
  edits: List<Edit>,  // only those to the receiver's own assumptions
  first_unpublished: Revision,
}

pub type Message =
  | notice(Notice)
  | report(Report, List<Subscriber>)
  | request_room(Size)
  | grant_room(Size)
  | release_room  // in place of a handoff
  | handoff(List<Formula>, List<Location>)
  | moved(List<Location>)

// `as_of` is the last revision that the sender had heard of. A node reads a letter only once it has
// heard of that revision too.
pub data Letter { from: Address, to: Address, as_of: Revision, message: Message }

pub const before_revisions: Revision = -1
