// The live state of the cells that a node holds.
import ./amendments { Effect }
import ./inputs { Inputs, News, Report, Round, is_enough, to_await }
import ./model { Cell, CellId, Model, Revision, Term, Value, evaluate, inputs_of }
import ./truth { History, is_read_by, listens, terms_of }

pub type Subscriber = formula(CellId) | desk

// A cell's latest value, and who has to hear about the newest revision.
pub type Output { pub readonly subscribers: List<Subscriber>, pub readonly latest: Value? = none }

pub fn Output.new(model: Model, cell: CellId) -> Output {
  claim result.latest is none and result.serves(cell, model.cells)

  var subscribers = model.readers_of(cell).map(reader => Subscriber.formula(reader))
  if model.is_total(cell) { subscribers.push(:desk) }
  Output { subscribers }
}

// For a cell that an amendment adds.
pub fn Output.empty() -> Output { Output { subscribers: [] } }

// Returns whether its subscribers are just the cell's readers, and the desk if it's a total.
pub spec fn Output.serves(self, cell: CellId, cells: [Cell]) -> Bool {
  every subscriber: Subscriber {
    @subscribers.has(subscriber) == listens(cells, subscriber, cell)
  }
}

pub fn Output.resubscribe(edit self, effect: Effect) {
  claim @latest == old @latest and every subscriber: Subscriber {
    @subscribers.has(subscriber)
      == (effect.gained.has(subscriber)
        or ((old @subscribers).has(subscriber) and not effect.lost.has(subscriber)))
  }

  if not effect.lost.is_empty() { @subscribers.retain(each => not effect.lost.has(each)) }
  @subscribers.extend(effect.gained)
}

// A cell that's amended gives its value even if that's unchanged, since a new subscriber has none.
pub fn Output.update(edit self, value: Value, is_amended: Bool) -> News {
  claim @latest == value and @subscribers == old @subscribers
  claim result
    == if old @latest == value and not is_amended { News.unchanged } else { News.changed(value) }

  if @latest == value and not is_amended { return :unchanged }
  @latest = value
  :changed(value)
}

// A formula as one revision has it, and who awaits its report of that revision.
pub data Task { terms: List<Term>, audience: List<Subscriber>, is_amended: Bool }

// A round has no task of its own until an amendment comes, and goes by the formula's definition.
type Work = Inputs<Frozen<Task>?>

// This is all that there is to a formula, so moving the value moves its subscriptions, its saved
// values and its half-finished recalculations together. Its terms and subscribers are those of the
// newest revision that it has heard of.
pub type Formula {
  pub readonly id: CellId,
  pub readonly reads: List<CellId>,
  pub readonly output: Output,
  pub readonly inputs: Work,
  terms: List<Term>?,  // none once it's dropped
}
  claim every cell: CellId {
    @reads.has(cell) == (@terms is some(terms) and is_read_by(cell, terms))
  }
  claim every j in 0..@inputs.rounds.size {
    if @inputs.rounds[j].task is none {
      @terms is not none
    } else {
      every i in 0..j { @inputs.rounds[i].task is not none }
    }
  }

  claim every method { @id == old @id }
  claim every method except [amend] { @is_same_formula(old self) }

pub spec fn Formula.is_same_formula(self, other: Formula) -> Bool {
  @id == other.id
    and @reads == other.reads
    and @terms == other.terms
    and @output.subscribers == other.output.subscribers
}

pub fn Formula.is_dropped(self) -> Bool { @terms is none }

// Returns whether it's dropped, and has finished its earlier revisions.
pub fn Formula.is_spent(self) -> Bool {
  claim result == (@terms is none and @inputs.rounds.size == 0)

  @is_dropped() and not @inputs.is_waiting()
}

// Returns whether all that it holds is true. Unless it's dropped, it has the terms and subscribers
// of revision `as_of`, and a round for each revision up to then that it hasn't yet reported and has
// to.
pub spec fn Formula.follows(self, history: History, as_of: Revision) -> Bool {
  history.is_real()
    and (every cell: CellId { @inputs.follows(cell, :formula(@id), history) })
    and (every at, round in @inputs.rounds {
      @task_of(round).is_for(@id, round.revision, history)
        and (@task_of(round).is_amended
          or @value_after(at, history) == history.at(round.revision - 1, @id))
    })
    and if @terms is some(terms) {
      terms_of(history.cells_in(as_of), @id) == terms
        and @output.serves(@id, history.cells_in(as_of))
        and @inputs.is_in_step(:formula(@id), history, as_of)
        and @value_after(@inputs.rounds.size, history) == history.at(as_of, @id)
    }
}

spec fn Formula.task_of(self, round: Round<Frozen<Task>?>) -> Task {
  if round.task is some(task) { return task.value }
  Task { terms: @terms else [], audience: @output.subscribers, is_amended: false }
}

// Returns whether it has that revision's terms, and is only for that revision's listeners.
spec fn Task.is_for(self, cell: CellId, revision: Revision, history: History) -> Bool {
  0 <= revision < history.rounds.size
    and terms_of(history.cells_in(revision), cell) == @terms
    and history.are_listening(@audience, revision, cell)
}

// Returns its own value once this many of the open rounds have finished.
spec fn Formula.value_after(self, rounds: Int, history: History) -> Value? {
  if 0 < rounds <= @inputs.rounds.size {
    history.at(@inputs.rounds[rounds - 1].revision, @id)
  } else {
    @output.latest
  }
}

// A formula can ignore a revision that neither touches nor amends it.
pub proof fn Formula.may_skip(self, history: History, revision: Revision, touched: Set<CellId>) {
  require @follows(history, revision - 1)
    and history.confirms(revision, touched)
    and history.leaves_alone(revision, @id)
    and not touched.has(@id)

  claim @follows(history, revision)
}

pub fn Formula.new(model: Model, id: CellId) -> Formula {
  claim result.id == id and result.output == Output.new(model, id)
  claim every history: History {
    if history.is_real() and history.cells == model.cells { result.follows(history, -1) }
  }

  :formula(terms) = model.cell(id).definition else panic("the cell is a formula")
  Formula {
    id,
    reads: inputs_of(terms),
    output: Output.new(model, id),
    inputs: Inputs.new(),
    terms,
  }
}

// Returns a formula that this revision adds, with that revision open.
pub fn Formula.added(id: CellId, revision: Revision, effect: Effect) -> Formula {
  claim result.id == id and result.inputs.revisions() == [revision]
  claim every cell: CellId {
    result.inputs.awaits(revision, cell) == result.reads.has(cell)
  }

  claim every history: History {
    if history.is_real()
        and history.is_new(revision, id)
        and effect.describes(id, history.cells_in(revision - 1), history.cells_in(revision)) {
      result.follows(history, revision)
    }
  }

  some(:formula(terms)) = effect.definition else panic("the new cell is a formula")
  reads = inputs_of(terms)
  var output = Output.empty(), inputs: Work = Inputs.new()
  output.resubscribe(effect)
  task = Frozen.of(Task { terms, audience: effect.gained, is_amended: true })
  inputs.open(revision, task, reads, reads)
  Formula { id, reads, output, inputs, terms }
}

// `touched` has every cell that the revision's edits can reach, which confirms that the rest are
// unchanged.
pub fn Formula.open(edit self, revision: Revision, touched: Set<CellId>) {
  claim every cell: CellId, history: History {
    unchanged_until = if touched.has(cell) { revision - 1 } else { revision }
    if @reads.has(cell)
        and listens(history.cells_in(revision), :formula(@id), cell)
        and (old @inputs).follows(cell, :formula(@id), history)
        and (old @inputs).newest(cell, :formula(@id), history)
          == history.at(unchanged_until, cell) {
      @inputs.follows(cell, :formula(@id), history)
        and @inputs.newest(cell, :formula(@id), history) == history.at(revision, cell)
    }
  }

  claim every history: History {
    if (old self).follows(history, revision - 1)
        and history.confirms(revision, touched)
        and history.leaves_alone(revision, @id) {
      @follows(history, revision)
    }
  }

  // It awaits the touched inputs and no others, and its earlier work is left alone.
  claim @has_opened(old self, revision, touched)
  claim @inputs.revisions() == (old @inputs).revisions() + [revision]

  if @is_dropped() { panic("no revision touches a dropped formula") }
  @inputs.open(revision, none, @reads.filter(input => touched.has(input)), [])
}

// This takes the place of `open` in a revision that rewrites or drops it, or changes its
// subscribers.
pub fn Formula.amend(edit self, revision: Revision, touched: Set<CellId>, effect: Effect) {
  claim every history: History {
    if (old self).follows(history, revision - 1)
        and history.confirms(revision, touched)
        and effect.describes(@id, history.cells_in(revision - 1), history.cells_in(revision)) {
      @follows(history, revision)
    }
  }

  // It also awaits its new inputs. Earlier revisions finish by the old definition.
  claim if @is_dropped() {
    @continues(old self) and @inputs.rounds.size == old @inputs.rounds.size
  } else {
    @has_opened(old self, revision, touched)
  }

  claim @inputs.revisions()
    == (old @inputs).revisions() + if @is_dropped() { [] } else { [revision] }
  claim @is_dropped() == (effect.definition is some(:dropped))

  if @is_dropped() { panic("no revision amends a dropped formula") }
  @keep_definition_for_open_rounds()
  spec unamended = self
  @output.resubscribe(effect)
  var relinked = List<CellId>()
  match effect.definition {
    none => {}
    some(:assumption(_)) => panic("a formula stays a formula")
    some(:dropped) => {
      @terms = none
      @reads = []
      return
    }
    some(:formula(terms)) => {
      reads = inputs_of(terms)
      relinked = in_only_one(reads, @reads)
      @terms = terms
      @reads = reads
    }
  }

  // The notice has told its other subscribers that an untouched cell is unchanged.
  audience = if touched.has(@id) { @output.subscribers } else { effect.gained }
  task = Task { terms: @current_terms(), audience, is_amended: true }
  awaited = to_await(@reads, touched, relinked)
  prove every history: History {
    if unamended.follows(history, revision - 1)
        and history.confirms(revision, touched)
        and effect.describes(@id, history.cells_in(revision - 1), history.cells_in(revision)) {
      is_enough(awaited, relinked, :formula(@id), revision, history)
        and @output.serves(@id, history.cells_in(revision))
        and task.is_for(@id, revision, history)
    }
  }

  @inputs.open(revision, Frozen.of(task), awaited, relinked)
  prove every at, round in unamended.inputs.rounds {
    @task_of(@inputs.rounds[at]) == unamended.task_of(round)
  }
}

fn in_only_one(a: [CellId], b: [CellId]) -> List<CellId> {
  claim every cell: CellId { result.has(cell) == (a.has(cell) != b.has(cell)) }

  (in_a, in_b) = (Set.of(a), Set.of(b))
  a.filter(cell => not in_b.has(cell)) + b.filter(cell => not in_a.has(cell))
}

fn Formula.current_terms(self) -> [Term] { @terms else panic("a dropped formula has no new work") }

// Gives its present definition to the open rounds that have none, which are the last ones.
fn Formula.keep_definition_for_open_rounds(edit self) {
  claim @continues(old self) and @inputs.rounds.size == old @inputs.rounds.size
  claim @inputs.revisions() == (old @inputs).revisions()
  claim every round in @inputs.rounds { round.task is not none }
  claim every history: History, as_of: Revision {
    if (old self).follows(history, as_of) { @follows(history, as_of) }
  }

  first = @inputs.rounds.size.partition_point(at => @inputs.rounds[at].task is not none)
  if first == @inputs.rounds.size { return }
  task =
    Frozen.of(Task { terms: @current_terms(), audience: @output.subscribers, is_amended: false })
  @inputs.set_tasks(first, task)
}

// Returns whether this is that formula, with its saved values and its unfinished work all as they
// were, including who that work is for. It may have opened more rounds since.
pub spec fn Formula.continues(self, before: Formula) -> Bool {
  @id == before.id
    and @output.latest == before.output.latest
    and identical(@inputs.saved, before.inputs.saved)
    and @inputs.rounds.size >= before.inputs.rounds.size
    and every at, round in before.inputs.rounds {
      now = @inputs.rounds[at]
      identical(now, Round { ..round, task: now.task }) and @task_of(now) == before.task_of(round)
    }
}

spec fn Formula.has_opened(
  self,
  before: Formula,
  revision: Revision,
  touched: Set<CellId>,
) -> Bool {
  earlier = before.inputs.rounds
  @continues(before)
    and @inputs.rounds.size == earlier.size + 1
    and @inputs.rounds[earlier.size].revision == revision
    and every cell: CellId {
      @inputs.rounds[earlier.size].awaited.has(cell)
        == (@reads.has(cell) and (touched.has(cell) or not before.reads.has(cell)))
    }
}

pub fn Formula.hear(edit self, report: Report) {
  claim @inputs.has_heard(old @inputs, report)
  claim every history: History, as_of: Revision {
    if (old self).follows(history, as_of) and report.is_true(history) { @follows(history, as_of) }
  }

  @inputs.hear(report)
}

// Works out the oldest unfinished revision, unless it still awaits an input.
pub fn Formula.recalculate(edit self) -> (Report, List<Subscriber>)? {
  // It reports as soon as it has heard from every input that it awaited, and never before.
  claim (result is not none) == (old @inputs).is_ready()
  claim match result {
    some((report, audience)) => report.cell == @id
      and report.revision == (old @inputs.rounds)[0].revision
      and audience == (old self).task_of((old @inputs.rounds)[0]).audience
      and identical(@inputs.rounds.items(), (old @inputs.rounds).items()[1..])
    none => identical(self, old self)
  }

  // A formula that has been told the truth reports the truth, to that revision's listeners.
  claim every history: History, as_of: Revision {
    if (old self).follows(history, as_of) {
      @follows(history, as_of)
        and if result is some((report, audience)) {
          report.is_true(history) and history.are_listening(audience, report.revision, @id)
        }
    }
  }

  // What it reports is worked out from that revision's terms and the saved values, and those are
  // all of the report's revision.
  claim if result is some((report, _)) {
    value = value_from((old self).task_of((old @inputs.rounds)[0]).terms, @inputs)
    match report.news {
      :changed(reported) => reported == value
      :unchanged => old @output.latest == value
    }
  }

  claim every cell: CellId, history: History {
    if (old @inputs).follows(cell, :formula(@id), history) {
      @inputs.follows(cell, :formula(@id), history)
        and @inputs.newest(cell, :formula(@id), history)
          == (old @inputs).newest(cell, :formula(@id), history)
        and if result is some((report, _)) {
          @inputs.saved.get(cell) == history.heard(:formula(@id), report.revision, cell)
        }
    }
  }

  Round { revision, task, .. } = try @inputs.finish_round()
  terms = if task is some(own) { own.terms[..] } else { @current_terms() }
  value = value_from(terms, @inputs)
  prove every history: History, as_of: Revision {
    if (old self).follows(history, as_of) { value == history.at(revision, @id) }
  } by {
    prove terms == (old self).task_of((old @inputs.rounds)[0]).terms
    prove terms_of(history.cells_in(revision), @id) == terms
    prove every cell: CellId {
      if is_read_by(cell, terms) { @inputs.saved.get(cell) == history.at(revision, cell) }
    }

    prove value == truth.worked_out(terms, history.sheet(revision))
    prove truth.agrees_with_inputs(history.cells_in(revision), history.sheet(revision), @id)
  }

  prove every at, round in @inputs.rounds {
    @task_of(round) == (old self).task_of((old @inputs.rounds)[at + 1])
  }

  news = @output.update(value, task is some(own) and own.is_amended)
  (Report { cell: @id, revision, news }, task?.audience else @output.subscribers)
}

fn value_from(terms: [Term], inputs: Work) -> Value {
  claim every history: History, revision: Revision {
    if every cell: CellId {
      if is_read_by(cell, terms) { inputs.saved.get(cell) == history.at(revision, cell) }
    } {
      result == truth.worked_out(terms, history.sheet(revision))
    }
  }

  evaluate(terms, input => inputs.value_of(input))
}
