// The new formulas that wait on a node for a place. Each is only a name and its unread reports, and
// nothing is worked out for it until it's placed.
//
// A later revision's formula mustn't take the last place that an earlier one needs, or both could
// wait for ever. So a node's departments have a quota of one node's capacity, wherever their
// formulas are, and use it in order. The quotas add up to all the room that there is, so a formula
// that's within its quota has a place somewhere. One that isn't only waits for earlier revisions.
import ./inputs { Report }
import ./model { CellId, Revision }
import ./truth { History }

// `revision` is the one that added it.
pub data Newcomer { cell: CellId, revision: Revision, reports: List<Report> = [] }

pub spec fn Newcomer.is_true(self, history: History) -> Bool {
  history.is_new(@revision, @cell) and every report in @reports { report.is_true(history) }
}

pub type Lobby {
  pub readonly quota_left: Size,
  pub readonly waiting: Map<CellId, Newcomer> = Map(),
  over_quota: Deque<CellId> = Deque(),
  admitted: Deque<CellId> = Deque(),
}
  // No formula is kept back while there's quota for it.
  claim @quota_left == 0 or @over_quota.is_empty()

pub spec fn Lobby.is_true(self, history: History) -> Bool {
  every _, newcomer in @waiting { newcomer.is_true(history) }
}

pub fn Lobby.new(quota_left: Size) -> Lobby { Lobby { quota_left } }

// Takes in a formula of one of this node's own departments.
pub fn Lobby.add(edit self, cell: CellId, revision: Revision) {
  claim every history: History {
    if (old self).is_true(history) and history.is_new(revision, cell) { @is_true(history) }
  }

  @waiting[cell] = Newcomer { cell, revision }
  if @quota_left == 0 { return @over_quota.push_back(cell) }
  @quota_left -= 1
  @admitted.push_back(cell)
}

// Takes in a formula that another node admitted, but had no room for.
pub fn Lobby.receive(edit self, take newcomer: Newcomer) {
  claim every history: History {
    if (old self).is_true(history) and (old newcomer).is_true(history) { @is_true(history) }
  }

  @admitted.push_back(newcomer.cell)
  @waiting[newcomer.cell] = newcomer
}

// One of its own departments' formulas has been retired, here or on another node.
pub fn Lobby.refund(edit self) {
  if @over_quota.pop_front() is some(cell) { @admitted.push_back(cell) } else { @quota_left += 1 }
}

pub fn Lobby.hold(edit self, cell: CellId, report: Report) {
  claim every history: History {
    if (old self).is_true(history) and report.is_true(history) { @is_true(history) }
  }

  @waiting[cell].reports.push(report)
}

pub fn Lobby.has_admitted(self) -> Bool { not @admitted.is_empty() }

// Removes the next formula that may take a place.
pub fn Lobby.take_next(edit self) -> Newcomer? {
  claim every history: History {
    if (old self).is_true(history) {
      @is_true(history) and if result is some(newcomer) { newcomer.is_true(history) }
    }
  }

  @waiting.swap_remove(try @admitted.pop_front()) else panic("an admitted formula is waiting")
}

test "formulas over the quota are admitted in order, and don't hold up another node's" {
  var lobby = Lobby.new(1)
  for at in 0..3 { lobby.add(CellId(at), at) }
  lobby.receive(Newcomer { cell: 9, revision: 5 })
  expect lobby.take_next()?.cell == 0 and lobby.take_next()?.cell == 9
  expect lobby.take_next() is none
  lobby.refund()
  expect lobby.take_next()?.cell == 1 and lobby.take_next() is none
}
