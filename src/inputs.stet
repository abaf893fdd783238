// How a formula, or the desk that publishes totals, keeps revisions apart. Reports arrive in any
// order, and each is held in its revision's round until that round is complete and is the oldest.
import ./cells { Subscriber }
import ./model { CellId, Revision, Value }
import ./truth { History, listens }

// Unchanged means the same as in the revision before.
pub type News = changed(Value) | unchanged

pub data Report { cell: CellId, revision: Revision, news: News }

// A half-finished recalculation. `task` has what it needs of its own revision's definitions, which
// may have been amended since. In `changes`, none stands for a link that has just come or gone.
pub data Round<T> {
  revision: Revision,
  task: T,
  awaited: Set<CellId>,
  changes: Map<CellId, Value?>,
}

pub type Inputs<T> {
  pub readonly saved: Map<CellId, Value> = Map(),  // as of the last round that finished
  pub readonly rounds: Deque<Round<T>> = Deque(),  // oldest first
}
  claim every j in 0..@rounds.size {
    every i in 0..j { @rounds[i].revision < @rounds[j].revision }
  }

// The claims below show that revisions never mix. Take any input, and any history of its true
// values. If all that's said about it is true, then each finished round leaves its saved value at
// exactly that round's revision, in whatever order the reports came. `owner` is the formula or the
// desk that these inputs belong to, which holds no value for a cell that it doesn't listen to.

pub spec fn Report.is_true(self, history: History) -> Bool {
  match @news {
    :changed(value) => history.at(@revision, @cell) == value
    :unchanged => history.at(@revision, @cell) == history.at(@revision - 1, @cell)
  }
}

// Returns the input's value once this many of the open rounds have finished.
pub spec fn Inputs.value_after(
  self,
  rounds: Int,
  cell: CellId,
  owner: Subscriber,
  history: History,
) -> Value? {
  if 0 < rounds <= @rounds.size {
    history.heard(owner, @rounds[rounds - 1].revision, cell)
  } else {
    @saved.get(cell)
  }
}

pub spec fn Inputs.newest(self, cell: CellId, owner: Subscriber, history: History) -> Value? {
  @value_after(@rounds.size, cell, owner, history)
}

// Returns whether all that's held about an input agrees with its history.
pub spec fn Inputs.follows(self, cell: CellId, owner: Subscriber, history: History) -> Bool {
  every at, round in @rounds {
    before = @value_after(at, cell, owner, history)
    if round.awaited.has(cell) {
      history.heard(owner, round.revision, cell) == history.at(round.revision, cell)
        and (round.changes.has(cell) or history.at(round.revision - 1, cell) == before)
    } else {
      history.heard(owner, round.revision, cell) == (round.changes.get(cell) else before)
    }
  }
}

// Returns whether that's so of every cell, and no revision up to `as_of` that matters was skipped.
pub spec fn Inputs.is_in_step(self, owner: Subscriber, history: History, as_of: Revision) -> Bool {
  every cell: CellId {
    @follows(cell, owner, history)
      and @newest(cell, owner, history) == history.heard(owner, as_of, cell)
  }
}

// Returns whether these are the rounds that were open before, with that report no longer awaited.
pub spec fn Inputs.has_heard(self, before: Inputs<T>, report: Report) -> Bool {
  @rounds.size == before.rounds.size and every at, round in @rounds {
    was = before.rounds[at]
    round.revision == was.revision and identical(round.task, was.task) and every cell: CellId {
      round.awaited.has(cell)
        == (was.awaited.has(cell)
          and not (cell == report.cell and round.revision == report.revision))
    }
  }
}

pub spec fn Inputs.revisions(self) -> [Revision] { @rounds.map(round => round.revision) }

pub spec fn Inputs.awaits(self, revision: Revision, cell: CellId) -> Bool {
  any round in @rounds { round.revision == revision and round.awaited.has(cell) }
}

// Returns whether the oldest round has heard from every input that it awaited.
pub spec fn Inputs.is_ready(self) -> Bool {
  @rounds.first() is some(oldest) and oldest.awaited.is_empty()
}

pub fn Inputs.new<T>() -> Inputs<T> {
  claim result.rounds.is_empty()
  claim every cell: CellId, owner: Subscriber, history: History {
    result.follows(cell, owner, history) and result.newest(cell, owner, history) is none
  }

  Inputs {}
}

pub fn Inputs.is_waiting(self) -> Bool { not @rounds.is_empty() }

// Returns whether these are just the links that come or go, and all the inputs that have news.
pub spec fn is_enough(
  awaited: [CellId],
  relinked: [CellId],
  owner: Subscriber,
  revision: Revision,
  history: History,
) -> Bool {
  every cell: CellId {
    was = listens(history.cells_in(revision - 1), owner, cell)
    now = listens(history.cells_in(revision), owner, cell)
    relinked.has(cell) == (was != now)
      and if awaited.has(cell) {
        now
      } else {
        not now or (was and history.is_unchanged(revision, cell))
      }
  }
}

// Returns the inputs that will report: those that are touched, and those that are new.
pub fn to_await(inputs: [CellId], touched: Set<CellId>, relinked: [CellId]) -> List<CellId> {
  claim every cell: CellId {
    result.has(cell) == (inputs.has(cell) and (touched.has(cell) or relinked.has(cell)))
  }

  is_relinked = Set.of(relinked)
  inputs.filter(input => touched.has(input) or is_relinked.has(input))
}

// Starts to wait for a report from each awaited input. The caller confirms that the other inputs
// are unchanged, and that none changed in any revision that it skipped. `relinked` has the inputs
// that this revision adds, which are awaited too, and those that it removes.
pub fn Inputs.open(
  edit self,
  revision: Revision,
  take task: T,
  awaited: [CellId],
  relinked: [CellId],
) {
  claim every cell: CellId, owner: Subscriber, history: History {
    heard = history.heard(owner, revision, cell)
    before = (old self).newest(cell, owner, history)
    fits = if awaited.has(cell) {
      heard == history.at(revision, cell)
        and (relinked.has(cell) or before == history.at(revision - 1, cell))
    } else {
      heard == if relinked.has(cell) { none } else { before }
    }

    if (old self).follows(cell, owner, history) and fits {
      @follows(cell, owner, history) and @newest(cell, owner, history) == heard
    }
  }

  claim every owner: Subscriber, history: History {
    if (old self).is_in_step(owner, history, revision - 1)
        and is_enough(awaited, relinked, owner, revision, history) {
      @is_in_step(owner, history, revision)
    }
  }

  // The earlier rounds are left alone.
  claim identical(@saved, old @saved) and @rounds.size == old @rounds.size + 1
  claim every at, round in old @rounds { identical(@rounds[at], round) }
  claim @rounds.last() is some(round)
    and round.revision == revision
    and identical(round.task, old task)
    and every cell: CellId { round.awaited.has(cell) == awaited.has(cell) }

  if @rounds.last() is some(last) and last.revision >= revision { panic("rounds open in order") }
  var changes = Map<CellId, Value?>()
  for at, cell in relinked {
    invariant every each: CellId { changes.has(each) == relinked[..at].has(each) }
    invariant every _, change in changes { change is none }

    changes[cell] = none
  }

  @rounds.push_back(Round { revision, task, awaited: Set.of(awaited), changes })
}

// Gives the rounds from `first` on another task.
pub fn Inputs.set_tasks<T: Copy>(edit self, first: Size, task: T) {
  from task

  claim identical(@saved, old @saved) and @rounds.size == old @rounds.size
  claim every at, round in @rounds {
    was = (old @rounds)[at]
    identical(round, if at >= first { Round { ..was, task } } else { was })
  }

  claim every cell: CellId, owner: Subscriber, history: History {
    if (old self).follows(cell, owner, history) {
      @follows(cell, owner, history)
        and @newest(cell, owner, history) == (old self).newest(cell, owner, history)
    }
  }

  for at in first..@rounds.size {
    invariant @rounds.size == old @rounds.size and every i, round in @rounds {
      was = (old @rounds)[i]
      identical(round, if first <= i < at { Round { ..was, task } } else { was })
    }

    @rounds[at].task = task
  }
}

pub fn Inputs.hear(edit self, report: Report) {
  claim @has_heard(old self, report) and identical(@saved, old @saved)
  claim every cell: CellId, owner: Subscriber, history: History {
    if (old self).follows(cell, owner, history)
        and (cell != report.cell or report.is_true(history)) {
      @follows(cell, owner, history)
        and @newest(cell, owner, history) == (old self).newest(cell, owner, history)
    }
  }

  at = @rounds.size.partition_point(each => @rounds[each].revision < report.revision)
  edit round = @rounds.get(at) else panic("a report's round is open")
  if round.revision != report.revision or not round.awaited.swap_remove(report.cell) {
    panic("a report is awaited, and comes once")
  }

  match report.news {
    :changed(value) => round.changes[report.cell] = value
    :unchanged => if round.changes.has(report.cell) { panic("a new input reports its value") }
  }
}

// If the oldest round awaits nothing more, brings the saved values up to its revision, and returns
// that round.
pub fn Inputs.finish_round(edit self) -> Round<T>? {
  // A round finishes exactly when it's the oldest and has heard from every input that it awaited.
  claim (result is not none) == (old self).is_ready()
  claim match result {
    some(round) =>
      identical(round, (old @rounds)[0]) and identical(@rounds.items(), (old @rounds).items()[1..])
    none => identical(self, old self)
  }

  claim every cell: CellId, owner: Subscriber, history: History {
    if (old self).follows(cell, owner, history) {
      @follows(cell, owner, history)
        and @newest(cell, owner, history) == (old self).newest(cell, owner, history)
        and if result is some(round) {
          @saved.get(cell) == history.heard(owner, round.revision, cell)
        }
    }
  }

  if not (try @rounds.first()).awaited.is_empty() { return none }
  round = @rounds.remove(0)
  prove every at in 0..@rounds.size { @rounds[at].revision == (old @rounds)[at + 1].revision }

  overwrite(edit @saved, round.changes)
  round
}

fn overwrite(edit saved: Map<CellId, Value>, changes: Map<CellId, Value?>) {
  claim every cell: CellId {
    saved.get(cell) == (changes.get(cell) else (old saved).get(cell))
  }

  for cell, change in changes {
    if change is some(value) { saved[cell] = value } else { saved.swap_remove(cell) }
  }
}

pub fn Inputs.value_of(self, cell: CellId) -> Value {
  @saved.get(cell) else panic("every input reports a value when it's first read")
}
