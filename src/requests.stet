// When a node may ask another for room, and when it answers another's request.
//
// A request is judged when it arrives, and is answered then unless `reason_to_wait` gives a reason.
// One that waits is judged afresh on each later `Occasion` that concerns it.
import ./directory { NodeId }
import ./model { Revision }
import ./room { Room }

// One of this node's own requests, which is still open or led to nothing.
type Attempt = open | failed(retry_from: Revision)

pub type Requests {
  here: NodeId,
  attempts: Map<NodeId, Attempt> = Map(),  // by the node that was asked

  // How many places each node wants. They take turns in one line, whatever they began to wait for.
  waiting: Map<NodeId, Size> = Map(),

  // The nodes whose last grant was cut short by promised places, with no move here since.
  crowded_out: Set<NodeId> = Set(),
}

pub fn Requests.new(here: NodeId) -> Requests { Requests { here } }

pub fn Requests.may_ask(self, other: NodeId, now: Revision) -> Bool {
  match @attempts.get(other) {
    none => other != @here
    some(:open) => false
    some(:failed(retry_from)) => now >= retry_from
  }
}

pub fn Requests.open(edit self, to: NodeId) { @attempts[to] = :open }

pub fn Requests.close(edit self, to: NodeId) { @attempts.swap_remove(to) }

// So that a full node isn't asked at every review.
const windows_between_retries = 4

pub fn Requests.close_as_failed(edit self, to: NodeId, now: Revision, window: Size) {
  @attempts[to] = :failed(now + windows_between_retries * window)
}

pub fn Requests.has_waiting(self) -> Bool { not @waiting.is_empty() }

// These are the only times that a request is judged.
pub type Occasion =
  // It has just arrived.
  | asked(by: NodeId, wanted: Size)

  // This node has closed its own request to that node, so theirs no longer crosses it.
  | closed(to: NodeId)

  // This node has finished with a letter. If no places are promised now, all that wait are judged.
  | letter_read

// Removes the requests that are to be judged on this occasion, and returns them in turn.
fn Requests.take_due(edit self, occasion: Occasion, room: Room) -> List<(NodeId, Size)> {
  match occasion {
    :asked(from, wanted) => [(from, wanted)]
    :closed(other) => [(other, @waiting.swap_remove(other) else return [])]
    :letter_read if room.promised.is_empty() => replace(edit @waiting, Map()).into_list()
    :letter_read => []
  }
}

type Reason =
  // Two nodes that moved formulas toward each other at once might only swap them. So the one with
  // the lower number goes first, and the other plans afresh when it has seen that move.
  | own_move_goes_first

  // Promised places may go unused, if the cluster is too large for them. So that they can't shut
  // the same node out each time that it asks, its next request waits to see.
  | promise_may_go_unused

fn Requests.reason_to_wait(self, from: NodeId, is_crowded: Bool) -> Reason? {
  if @attempts.get(from) is some(:open) and @here < from { return :own_move_goes_first }
  if is_crowded and @crowded_out.has(from) { :promise_may_go_unused } else { none }
}

// An answer to a request. It may be for no places.
pub data Grant { to: NodeId, places: Size }

// Promises room to each request that's due and needn't wait, but keeps back `reserved` places.
pub fn Requests.answer(
  edit self,
  occasion: Occasion,
  edit room: Room,
  reserved: Int,
) -> List<Grant> {
  claim identical(room.formulas, old room.formulas)

  var grants = List<Grant>()
  for (from, wanted) in @take_due(occasion, room) {
    spare = max(room.free() - reserved, 0)
    is_crowded = spare < wanted and not room.promised.is_empty()
    if @reason_to_wait(from, is_crowded) is not none {
      @waiting[from] = wanted
      continue
    }

    if is_crowded { @crowded_out.add(from) } else { @crowded_out.swap_remove(from) }
    grants.push(Grant { to: from, places: room.promise(from, min(wanted, spare)) })
  }

  grants
}

// A move has arrived in promised places, so they shut nobody out in vain.
pub fn Requests.note_promise_used(edit self) { @crowded_out.clear() }
