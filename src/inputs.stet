// How a formula, or the desk that publishes totals, keeps revisions apart. Reports arrive in any
// order, and each is held in its revision's round until that round is complete and is the oldest.
import ./model { CellId, Revision, Value }

// Unchanged means the same as in the revision before.
pub type News = changed(Value) | unchanged

pub data Report { cell: CellId, revision: Revision, news: News }

// A half-finished recalculation.
type Round { revision: Revision, awaited: Set<CellId>, changes: Map<CellId, Value> = Map() }

pub type Inputs {
  pub readonly saved: Map<CellId, Value> = Map(),  // as of the last round that finished
  rounds: List<Round> = [],                        // oldest first
}

pub fn Inputs.new() -> Inputs { Inputs {} }

pub fn Inputs.is_waiting(self) -> Bool { not @rounds.is_empty() }

// Starts to wait for a report from each awaited input. The caller confirms that the other inputs
// are unchanged, and that none changed in any revision that it skipped.
pub fn Inputs.open(edit self, revision: Revision, awaited: [CellId]) {
  if @rounds.last() is some(last) and last.revision >= revision { panic("rounds open in order") }
  @rounds.push(Round { revision, awaited: Set.of(awaited) })
}

pub fn Inputs.hear(edit self, report: Report) {
  at = @rounds.partition_point(round => round.revision < report.revision)
  edit round = @rounds.get(at) else panic("a report's round is open")
  if round.revision != report.revision or not round.awaited.swap_remove(report.cell) {
    panic("a report is awaited, and comes once")
  }

  if report.news is :changed(value) { round.changes[report.cell] = value }
}

// If the oldest round awaits nothing more, brings the saved values up to its revision, and returns
// that revision.
pub fn Inputs.finish_round(edit self) -> Revision? {
  if not (try @rounds.first()).awaited.is_empty() { return none }
  round = @rounds.remove(0)
  for cell, value in round.changes { @saved[cell] = value }
  round.revision
}

pub fn Inputs.value_of(self, cell: CellId) -> Value {
  @saved.get(cell) else panic("every input reports a value in revision 0")
}
