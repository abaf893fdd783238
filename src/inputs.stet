// How a formula, or the desk that publishes totals, keeps revisions apart. Reports arrive in any
// order, and each is held in its revision's round until that round is complete and is the oldest.
import ./model { CellId, Revision, Value }
import ./truth { History }

// Unchanged means the same as in the revision before.
pub type News = changed(Value) | unchanged

pub data Report { cell: CellId, revision: Revision, news: News }

// A half-finished recalculation.
pub data Round { revision: Revision, awaited: Set<CellId>, changes: Map<CellId, Value> = Map() }

pub type Inputs {
  pub readonly saved: Map<CellId, Value> = Map(),  // as of the last round that finished
  pub readonly rounds: Deque<Round> = Deque(),     // oldest first
}
  claim every j in 0..@rounds.size {
    every i in 0..j { @rounds[i].revision < @rounds[j].revision }
  }

// The claims below show that revisions never mix. Take any input, and any history of its true
// values. If all that's said about it is true, then each finished round leaves its saved value at
// exactly that round's revision, in whatever order the reports came.

pub spec fn Report.is_true(self, history: History) -> Bool {
  match @news {
    :changed(value) => history.at(@revision, @cell) == value
    :unchanged => history.at(@revision, @cell) == history.at(@revision - 1, @cell)
  }
}

// Returns the input's value once this many of the open rounds have finished.
pub spec fn Inputs.value_after(self, rounds: Int, cell: CellId, history: History) -> Value? {
  if 0 < rounds <= @rounds.size {
    history.at(@rounds[rounds - 1].revision, cell)
  } else {
    @saved.get(cell)
  }
}

pub spec fn Inputs.newest(self, cell: CellId, history: History) -> Value? {
  @value_after(@rounds.size, cell, history)
}

// Returns whether all that's held about an input agrees with its history.
pub spec fn Inputs.follows(self, cell: CellId, history: History) -> Bool {
  every at, round in @rounds {
    before = @value_after(at, cell, history)
    if round.awaited.has(cell) {
      not round.changes.has(cell) and history.at(round.revision - 1, cell) == before
    } else {
      history.at(round.revision, cell) == (round.changes.get(cell) else before)
    }
  }
}

// Returns whether these are the rounds that were open before, with that report no longer awaited.
pub spec fn Inputs.has_heard(self, before: Inputs, report: Report) -> Bool {
  @rounds.size == before.rounds.size and every at, round in @rounds {
    was = before.rounds[at]
    round.revision == was.revision and every cell: CellId {
      round.awaited.has(cell)
        == (was.awaited.has(cell)
          and not (cell == report.cell and round.revision == report.revision))
    }
  }
}

pub spec fn Inputs.revisions(self) -> [Revision] { @rounds.map(round => round.revision) }

pub spec fn Inputs.awaits(self, revision: Revision, cell: CellId) -> Bool {
  any round in @rounds { round.revision == revision and round.awaited.has(cell) }
}

// Returns whether the oldest round has heard from every input that it awaited.
pub spec fn Inputs.is_ready(self) -> Bool {
  @rounds.first() is some(oldest) and oldest.awaited.is_empty()
}

pub fn Inputs.new() -> Inputs {
  claim every cell: CellId, history: History {
    result.follows(cell, history) and result.newest(cell, history) is none
  }

  Inputs {}
}

pub fn Inputs.is_waiting(self) -> Bool { not @rounds.is_empty() }

// Starts to wait for a report from each awaited input. The caller confirms that the other inputs
// are unchanged, and that none changed in any revision that it skipped.
pub fn Inputs.open(edit self, revision: Revision, awaited: [CellId]) {
  claim every cell: CellId, history: History {
    unchanged_until = if awaited.has(cell) { revision - 1 } else { revision }
    if (old self).follows(cell, history)
        and (old self).newest(cell, history) == history.at(unchanged_until, cell) {
      @follows(cell, history) and @newest(cell, history) == history.at(revision, cell)
    }
  }

  if @rounds.last() is some(last) and last.revision >= revision { panic("rounds open in order") }
  @rounds.push_back(Round { revision, awaited: Set.of(awaited) })
}

pub fn Inputs.hear(edit self, report: Report) {
  claim @has_heard(old self, report) and identical(@saved, old @saved)
  claim every cell: CellId, history: History {
    if (old self).follows(cell, history) and (cell != report.cell or report.is_true(history)) {
      @follows(cell, history) and @newest(cell, history) == (old self).newest(cell, history)
    }
  }

  at = @rounds.size.partition_point(each => @rounds[each].revision < report.revision)
  edit round = @rounds.get(at) else panic("a report's round is open")
  if round.revision != report.revision or not round.awaited.swap_remove(report.cell) {
    panic("a report is awaited, and comes once")
  }

  if report.news is :changed(value) { round.changes[report.cell] = value }
}

// If the oldest round awaits nothing more, brings the saved values up to its revision, and returns
// that revision.
pub fn Inputs.finish_round(edit self) -> Revision? {
  // A round finishes exactly when it's the oldest and has heard from every input that it awaited.
  claim (result is not none) == (old self).is_ready()
  claim match result {
    some(revision) => revision == (old @rounds)[0].revision
      and identical(@rounds.items(), (old @rounds).items()[1..])
    none => identical(self, old self)
  }

  claim every cell: CellId, history: History {
    if (old self).follows(cell, history) {
      @follows(cell, history)
        and @newest(cell, history) == (old self).newest(cell, history)
        and if result is some(revision) { @saved.get(cell) == history.at(revision, cell) }
    }
  }

  if not (try @rounds.first()).awaited.is_empty() { return none }
  round = @rounds.remove(0)
  prove every at in 0..@rounds.size { @rounds[at].revision == (old @rounds)[at + 1].revision }

  overwrite(edit @saved, round.changes)
  round.revision
}

fn overwrite(edit saved: Map<CellId, Value>, changes: Map<CellId, Value>) {
  claim every cell: CellId {
    saved.get(cell) == (changes.get(cell) else (old saved).get(cell))
  }

  for cell, value in changes { saved[cell] = value }
}

pub fn Inputs.value_of(self, cell: CellId) -> Value {
  @saved.get(cell) else panic("every input reports a value in revision 0")
}
