// The new formulas that wait on a node for a place. Each is only a name and its unread reports, and
// nothing is worked out for it until it's placed.
//
// A later revision's formula mustn't take the last place that an earlier one needs, or both could
// wait for ever. So a node's departments have a quota of one node's capacity, wherever their
// formulas are, and use it in order. The quotas add up to all the room that there is, so a formula
// that's within its quota has a place somewhere. One that isn't only waits for earlier revisions.
//
// A pinned formula should start on this node, so it goes ahead of any other wherever that can't
// hold up an earlier revision.
import ./inputs { Report }
import ./model { CellId, Revision }
import ./truth { History }

// `revision` is the one that added it.
pub data Newcomer { cell: CellId, revision: Revision, reports: List<Report> = [] }

pub spec fn Newcomer.is_true(self, history: History) -> Bool {
  history.is_new(@revision, @cell) and every report in @reports { report.is_true(history) }
}

pub type Lobby {
  pub readonly quota_left: Size,
  pub readonly waiting: Map<CellId, Newcomer> = Map(),
  over_quota: Deque<CellId> = Deque(),
  admitted: Deque<CellId> = Deque(),

  // Its own departments' pinned formulas, oldest first.
  pinned_over_quota: Deque<CellId> = Deque(),  // These are in `over_quota` too.
  pinned_admitted: Deque<CellId> = Deque(),    // These aren't in `admitted`.
  giving_way: List<CellId> = [],               // other nodes' formulas, which wait for one of those
}
  // No formula is kept back while there's quota for it.
  claim @quota_left == 0 or @over_quota.is_empty()

pub spec fn Lobby.is_true(self, history: History) -> Bool {
  every _, newcomer in @waiting { newcomer.is_true(history) }
}

pub fn Lobby.new(quota_left: Size) -> Lobby { Lobby { quota_left } }

// Takes in a formula of one of this node's own departments.
pub fn Lobby.add(edit self, cell: CellId, revision: Revision, is_pinned: Bool) {
  claim every history: History {
    if (old self).is_true(history) and history.is_new(revision, cell) { @is_true(history) }
  }

  @waiting[cell] = Newcomer { cell, revision }
  if is_pinned { @pinned_over_quota.push_back(cell) }
  if @quota_left == 0 { return @over_quota.push_back(cell) }
  @quota_left -= 1
  @admit(cell)
}

fn Lobby.admit(edit self, cell: CellId) {
  if @pinned_over_quota.first() != cell { return @admitted.push_back(cell) }

  @pinned_over_quota.pop_front()
  @pinned_admitted.push_back(cell)
  if not @is_pinned_over_quota_by(@waiting[cell].revision) {
    for other in replace(edit @giving_way, []) { @queue(other) }
  }
}

// Returns whether a pinned formula that was added in that revision or before is over the quota.
fn Lobby.is_pinned_over_quota_by(self, revision: Revision) -> Bool {
  @pinned_over_quota.first() is some(cell) and @waiting[cell].revision <= revision
}

// Takes in a formula that another node admitted, but had no room for.
pub fn Lobby.receive(edit self, take newcomer: Newcomer) {
  claim every history: History {
    if (old self).is_true(history) and (old newcomer).is_true(history) { @is_true(history) }
  }

  cell = newcomer.cell
  @waiting[cell] = newcomer
  @queue(cell)
}

fn Lobby.queue(edit self, cell: CellId) {
  if @is_pinned_over_quota_by(@waiting[cell].revision) {
    @giving_way.push(cell)
  } else {
    @admitted.push_back(cell)
  }
}

// One of its own departments' formulas has been retired, here or on another node.
pub fn Lobby.refund(edit self) {
  if @over_quota.pop_front() is some(cell) { @admit(cell) } else { @quota_left += 1 }
}

pub fn Lobby.hold(edit self, cell: CellId, report: Report) {
  claim every history: History {
    if (old self).is_true(history) and report.is_true(history) { @is_true(history) }
  }

  @waiting[cell].reports.push(report)
}

pub fn Lobby.has_admitted(self) -> Bool {
  not @admitted.is_empty() or not @pinned_admitted.is_empty()
}

// Returns how many of its own departments' pinned formulas are waiting.
pub fn Lobby.pinned_count(self) -> Int { @pinned_over_quota.size + @pinned_admitted.size }

// Removes the next formula that may take a place. If a place will come free once revision
// `free_after` is done, this leaves the pinned formulas of later revisions to wait for it.
pub fn Lobby.take_next(edit self, free_after: Revision? = none) -> Newcomer? {
  claim every history: History {
    if (old self).is_true(history) {
      @is_true(history) and if result is some(newcomer) { newcomer.is_true(history) }
    }
  }

  is_pinned_next = @pinned_admitted.first() is some(first)
    and not (free_after is some(revision) and revision < @waiting[first].revision)
  cell = try if is_pinned_next { @pinned_admitted.pop_front() } else { @admitted.pop_front() }
  @waiting.swap_remove(cell) else panic("an admitted formula is waiting")
}

test "formulas over the quota are admitted in order, and don't hold up another node's" {
  var lobby = Lobby.new(1)
  for at in 0..3 { lobby.add(CellId(at), at, is_pinned: false) }
  lobby.receive(Newcomer { cell: 9, revision: 5 })
  expect lobby.take_next()?.cell == 0 and lobby.take_next()?.cell == 9
  expect lobby.take_next() is none
  lobby.refund()
  expect lobby.take_next()?.cell == 1 and lobby.take_next() is none
}

test "a pinned formula goes first, but one that's over the quota holds up no earlier revision" {
  var lobby = Lobby.new(2)
  for at in 0..4 { lobby.add(CellId(at), at, is_pinned: at > 0) }
  for at in 1..4 {
    lobby.receive(Newcomer { cell: CellId(10 + at), revision: at })
  }

  turns: List<List<CellId>> = [[1, 0, 11], [2, 12], [3, 13]]
  for expected in turns {
    for cell in expected { expect lobby.take_next()?.cell == cell }
    expect lobby.take_next() is none
    lobby.refund()
  }
}
