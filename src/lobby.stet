// The new formulas that wait on a node for a place. Each is only a name and its unread reports, and
// nothing is worked out for it until it's placed.
//
// A later revision's formula mustn't take the last place that an earlier one needs, or both could
// wait for ever. So a node's departments have a quota of one node's capacity, wherever their
// formulas are, and use it in order. The quotas add up to all the room that there is, so a formula
// that's within its quota has a place somewhere. One that isn't only waits for earlier revisions.
//
// A pinned formula should start on this node, so it goes ahead of any other wherever that can't
// hold up an earlier revision.
import ./inputs { Report }
import ./model { CellId, Revision }
import ./truth { History }

// `revision` is the one that added it.
pub data Newcomer { cell: CellId, revision: Revision, reports: List<Report> = [] }

pub spec fn Newcomer.is_true(self, history: History) -> Bool {
  history.is_new(@revision, @cell) and every report in @reports { report.is_true(history) }
}

// Formulas in the order that they joined, with the pinned ones of this node's departments apart.
// One that another node passed on is among the others, even if it's pinned.
type Queue { pinned: Deque<CellId> = Deque(), others: Deque<CellId> = Deque() }

fn Queue.push(edit self, cell: CellId, is_pinned: Bool) {
  if is_pinned { @pinned.push_back(cell) } else { @others.push_back(cell) }
}

fn Queue.is_empty(self) -> Bool { @pinned.is_empty() and @others.is_empty() }

pub type Lobby {
  pub readonly quota_left: Size,
  pub readonly waiting: Map<CellId, Newcomer> = Map(),

  // Each formula that's waiting is in just one of these.
  over_quota: Queue = Queue {},   // its own departments', until one of theirs is retired
  giving_way: List<CellId> = [],  // other nodes', until a pinned one here is within the quota
  admitted: Queue = Queue {},     // those that only need a place
}
  // No formula is kept back while there's quota for it.
  claim @quota_left == 0 or @over_quota.is_empty()

pub spec fn Lobby.is_true(self, history: History) -> Bool {
  every _, newcomer in @waiting { newcomer.is_true(history) }
}

pub fn Lobby.new(quota_left: Size) -> Lobby { Lobby { quota_left } }

// Takes in a formula of one of this node's own departments. A round's pinned ones come first.
pub fn Lobby.add(edit self, cell: CellId, revision: Revision, is_pinned: Bool) {
  claim every history: History {
    if (old self).is_true(history) and history.is_new(revision, cell) { @is_true(history) }
  }

  @waiting[cell] = Newcomer { cell, revision }
  if @quota_left == 0 { return @over_quota.push(cell, is_pinned) }
  @quota_left -= 1
  @admitted.push(cell, is_pinned)
}

// Takes in a formula that another node admitted, but had no room for.
pub fn Lobby.receive(edit self, take newcomer: Newcomer) {
  claim every history: History {
    if (old self).is_true(history) and (old newcomer).is_true(history) { @is_true(history) }
  }

  cell = newcomer.cell
  @waiting[cell] = newcomer
  @admit_or_give_way(cell)
}

fn Lobby.admit_or_give_way(edit self, cell: CellId) {
  if @has_pinned_by(@over_quota, @revision_of(cell)) {
    @giving_way.push(cell)
  } else {
    @admitted.others.push_back(cell)
  }
}

fn Lobby.revision_of(self, cell: CellId) -> Revision { @waiting[cell].revision }

// Returns whether the queue has a pinned formula that was added in that revision or before.
fn Lobby.has_pinned_by(self, queue: Queue, revision: Revision) -> Bool {
  queue.pinned.first() is some(cell) and @revision_of(cell) <= revision
}

// One of its own departments' formulas has been retired, here or on another node. Its share of the
// quota goes to the earliest revision that needs it, and there to a pinned formula first.
pub fn Lobby.refund(edit self) {
  if @over_quota.others.first() is some(cell)
      and not @has_pinned_by(@over_quota, @revision_of(cell)) {
    @over_quota.others.pop_front()
    @admitted.others.push_back(cell)
  } else if @over_quota.pinned.pop_front() is some(cell) {
    @admitted.pinned.push_back(cell)

    // Until its round's last pinned formula is admitted, they would all give way again.
    if @has_pinned_by(@over_quota, @revision_of(cell)) { return }
    for other in replace(edit @giving_way, []) { @admit_or_give_way(other) }
  } else {
    @quota_left += 1
  }
}

pub fn Lobby.hold(edit self, cell: CellId, report: Report) {
  claim every history: History {
    if (old self).is_true(history) and report.is_true(history) { @is_true(history) }
  }

  @waiting[cell].reports.push(report)
}

pub fn Lobby.has_admitted(self) -> Bool { not @admitted.is_empty() }

// Returns how many of its own departments' pinned formulas are waiting.
pub fn Lobby.pinned_count(self) -> Int { @over_quota.pinned.size + @admitted.pinned.size }

// Removes the formula that gets the next free place here.
pub fn Lobby.take_to_place(edit self) -> Newcomer? {
  claim every history: History {
    if (old self).is_true(history) {
      @is_true(history) and if result is some(newcomer) { newcomer.is_true(history) }
    }
  }

  @remove(@admitted.pinned.pop_front() else try @admitted.others.pop_front())
}

// Removes the formulas that go on to the next node, since this one is full. If a place here will
// come free once revision `free_after` is done, the pinned ones of later revisions stay for it.
pub fn Lobby.take_to_pass_on(edit self, free_after: Revision?) -> List<Newcomer> {
  claim every history: History {
    if (old self).is_true(history) {
      @is_true(history) and every newcomer in result { newcomer.is_true(history) }
    }
  }

  var cells = List<CellId>()
  while @admitted.pinned.first() is some(cell) {
    if free_after is some(revision) and revision < @revision_of(cell) { break }
    @admitted.pinned.pop_front()
    cells.push(cell)
  }

  while @admitted.others.pop_front() is some(cell) { cells.push(cell) }
  cells.map(cell => @remove(cell))
}

fn Lobby.remove(edit self, cell: CellId) -> Newcomer {
  @waiting.swap_remove(cell) else panic("an admitted formula is waiting")
}

test "formulas over the quota are admitted in order, and don't hold up another node's" {
  var lobby = Lobby.new(1)
  for at in 0..3 { lobby.add(CellId(at), at, is_pinned: false) }
  lobby.receive(Newcomer { cell: 9, revision: 5 })
  expect lobby.take_to_place()?.cell == 0 and lobby.take_to_place()?.cell == 9
  expect lobby.take_to_place() is none
  lobby.refund()
  expect lobby.take_to_place()?.cell == 1 and lobby.take_to_place() is none
}

test "a pinned formula goes first, but one that's over the quota holds up no earlier revision" {
  var lobby = Lobby.new(2)
  for at in 0..4 { lobby.add(CellId(at), at, is_pinned: at > 0) }
  for at in 1..4 {
    lobby.receive(Newcomer { cell: CellId(10 + at), revision: at })
  }

  turns: List<List<CellId>> = [[1, 0, 11], [2, 12], [3, 13]]
  for expected in turns {
    for cell in expected { expect lobby.take_to_place()?.cell == cell }
    expect lobby.take_to_place() is none
    lobby.refund()
  }
}

test "the quota goes by revision, and then to a pinned formula" {
  var lobby = Lobby.new(0)
  for at, is_pinned in [false, true, false, true] { lobby.add(CellId(at), (at + 1) / 2, is_pinned) }
  for at in 0..4 {
    lobby.refund()
    expect lobby.take_to_place()?.cell == CellId(at)
  }
}

test "a pinned formula isn't passed on if an earlier revision will free a place for it" {
  var lobby = Lobby.new(4)
  for at in 0..4 { lobby.add(CellId(at), at, is_pinned: at < 3) }
  expect lobby.take_to_pass_on(free_after: 1).map(newcomer => newcomer.cell) == [0, 1, 3]
  expect lobby.take_to_pass_on(free_after: none).map(newcomer => newcomer.cell) == [2]
}
