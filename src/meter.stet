// Measures a node's traffic, a window of revisions at a time.
import ./model { CellId }

// What a node saw in one window.
pub type Traffic {
  pub readonly seen: ProofOnly<List<Set<CellId>>> = proof_only([]),  // a set for each revision
  pub readonly reports: Map<CellId, u32> = Map(),
  // formulas with traffic that this misses, since they came here or gained an input anywhere
  pub readonly unmeasured: Set<CellId> = Set(),
}
  // A cell counts once for each of this window's revisions in which it reports.
  claim every cell: CellId { (@reports.get(cell) else 0) == @times_seen(cell) }
  claim every _, count in @reports { count > 0 }

pub spec fn Traffic.times_seen(self, cell: CellId) -> Int { @seen.count(cells => cells.has(cell)) }

pub type Meter {
  pub readonly current: Traffic = Traffic {},
  pub readonly last: Traffic = Traffic {},
}

pub fn Meter.new() -> Meter { Meter {} }

// Counts one revision's reports.
pub fn Meter.count(edit self, reporting: Set<CellId>) {
  claim every cell: CellId {
    @current.times_seen(cell) == (old @current).times_seen(cell) + Int(reporting.has(cell))
  }

  claim identical(@last, old @last) and identical(@current.unmeasured, old @current.unmeasured)

  @current.seen = proof_only(@current.seen + [reporting])
  for cell in reporting {
    invariant every _, count in @current.reports { count > 0 }
    invariant every each: CellId {
      (@current.reports.get(each) else 0)
        == (old @current).times_seen(each) + Int(reporting.has(each) and not _rest.has(each))
    }

    @current.reports.get_or_insert(cell, 0) += 1
  }
}

pub fn Meter.mark_unmeasured(edit self, formula: CellId) { @current.unmeasured.add(formula) }

pub fn Meter.end_window(edit self) {
  claim identical(@last, old @current)
    and @current.seen.is_empty()
    and @current.unmeasured.is_empty()

  @last = replace(edit @current, Traffic {})
}

// Returns how often each cell reported in the last whole window.
pub fn Meter.recent(self) -> read Map<CellId, u32> { @last.reports }

// Returns whether a formula has had all of its inputs since that window began, and if it's here,
// has been here since. Any other has traffic that nobody counted, so it has to stay. This also
// keeps formulas from bouncing between nodes.
pub fn Meter.has_measured(self, formula: CellId) -> Bool {
  not @current.unmeasured.has(formula) and not @last.unmeasured.has(formula)
}

test "only the last whole window is recent, and a newcomer isn't measured until it's had one" {
  var meter = Meter.new()
  for _ in 0..2 { meter.count(Set.of([CellId(7)])) }
  meter.mark_unmeasured(7)
  expect meter.recent().is_empty() and not meter.has_measured(7)
  meter.end_window()
  expect meter.recent().get(7) == 2 and not meter.has_measured(7)
  meter.end_window()
  expect meter.recent().is_empty() and meter.has_measured(7)
}
