// The analysts' desk. It numbers each round of edits, announces it to the nodes, and publishes a
// revision's totals together once they're all in. It never works out a formula itself.
import ./amendments { Effect }
import ./directory { Directory, NodeId, belongs_to }
import ./inputs { Inputs, is_enough, to_await }
import ./letters { Letter, Notice, before_revisions }
import ./model { CellId, Edit, EditRound, Model, Revision, Row, Total }
import ./truth { History }

// Each open revision has its own list of totals.
type Totals = Inputs<Frozen<List<CellId>>>

pub type Desk {
  pub readonly latest: Revision = before_revisions,
  pub readonly published: List<Row> = [],
  model: Frozen<Model>,  // as of the latest revision

  // It deals new cells to the nodes, with their pins, and says where each edit goes. The desk hears
  // of no moves, so this has every cell at home, which is sure to be right only for assumptions.
  pub readonly directory: Directory,

  totals: Totals = Inputs.new(),
}
  // The revisions so far are published or open, in order and with none missed out.
  claim @published.size + @totals.rounds.size == @latest + 1
  claim every at, round in @totals.rounds { round.revision == @published.size + at }

  // A revision is published as soon as its totals are in, and is never taken back.
  claim not @totals.is_ready()
  claim every method { (old @published).is_prefix_of(@published) }

// Returns whether each published row has its own revision's real totals, and all that's held for
// the open revisions is true. `homes` has every cell that the run will add, which the desk hasn't.
pub spec fn Desk.follows(self, history: History, homes: Directory) -> Bool {
  history.is_real()
    and history.cells_in(@latest) == @model.cells
    and @directory.is_start_of(homes)
    and @directory.cell_count() == @model.cells.size
    and history.has_totals(@published)
    and gathers(@totals, history, @latest)
}

spec fn gathers(inputs: Totals, history: History, as_of: Revision) -> Bool {
  inputs.is_in_step(:desk, history, as_of) and every round in inputs.rounds {
    truth.are_totals(history.cells_in(round.revision), round.task)
  }
}

pub fn Desk.new(model: Frozen<Model>, directory: Directory) -> Desk {
  claim every history: History, homes: Directory {
    if history.is_real()
        and history.cells == model.cells
        and directory.is_start_of(homes)
        and directory.cell_count() == model.cells.size {
      result.follows(history, homes)
    }
  }

  Desk { model, directory }
}

// Opens the next revision, without waiting for the earlier ones to finish.
pub fn Desk.submit(edit self, round: EditRound) -> List<Letter> {
  // Every node is told of the revision.
  claim @latest == old @latest + 1 and result.size == @directory.node_count
  claim every at, letter in result {
    letter.to == :node(NodeId(at))
      and letter.as_of == old @latest
      and letter.message is :notice(notice)
      and notice.revision == @latest
      and notice.first_unpublished == @published.size
  }

  // Every node is told of each cell that's added to a pinned department.
  claim identical(@directory.pinned_departments, old @directory.pinned_departments)
  claim every letter in result {
    letter.message is :notice(notice) and every id: CellId {
      if belongs_to(id, round.added, (old @directory).cell_count(), @directory.pinned_departments) {
        notice.pinned.has(id)
      }
    }
  }

  claim every history: History, homes: Directory {
    if (old self).follows(history, homes)
        and identical(history.rounds.get(@latest), some(round))
        and @directory.is_start_of(homes) {
      @follows(history, homes) and every letter in result { letter.is_true(history, homes) }
    }
  }

  as_of = @latest
  @latest += 1
  effects =
    Frozen.of(if round.has_amendments() { amendments.amend(edit @model, round) } else { Map() })
  added = @directory.deal(round.added)
  pinned = @directory.pinned_among(added)
  touched = Frozen.of(@model.touched_by(round))
  prove every history: History, homes: Directory {
    if (old self).follows(history, homes) and identical(history.rounds.get(@latest), some(round)) {
      history.cells_in(@latest) == @model.cells
        and @directory.cell_count() == @model.cells.size
        and history.confirms(@latest, touched)
        and amendments.describe(effects, history.cells_in(as_of), history.cells_in(@latest))
    }
  }

  await_totals(edit @totals, @latest, @model.totals, touched, effects)
  publish_finished(edit @totals, edit @published)

  @directory.nodes().map(node => {
    own_edits = edits_for(node, round.edits, @directory)
    notice = Notice {
      revision: @latest,
      touched,
      edits: own_edits,
      effects,
      added,
      pinned,
      first_unpublished: @published.size,
    }

    Letter { from: :desk, to: :node(node), as_of, message: :notice(notice) }
  })
}

// A formula that has just become a total reports its value, even if it's untouched.
fn await_totals(
  edit inputs: Totals,
  revision: Revision,
  totals: Frozen<List<CellId>>,
  touched: Set<CellId>,
  effects: Map<CellId, Effect>,
) {
  claim inputs.revisions() == (old inputs).revisions() + [revision]
  claim every history: History {
    if gathers(old inputs, history, revision - 1)
        and history.confirms(revision, touched)
        and amendments.describe(effects, history.cells_in(revision - 1), history.cells_in(revision))
        and truth.are_totals(history.cells_in(revision), totals) {
      gathers(inputs, history, revision)
    }
  }

  relinked =
    effects.keys().filter(cell => effects[cell].gained.has(:desk) or effects[cell].lost.has(:desk))
  awaited = to_await(totals, touched, relinked)
  prove every history: History {
    if history.confirms(revision, touched)
        and amendments.describe(effects, history.cells_in(revision - 1), history.cells_in(revision))
        and truth.are_totals(history.cells_in(revision), totals) {
      is_enough(awaited, relinked, :desk, revision, history)
    }
  }

  inputs.open(revision, totals, awaited, relinked)
}

fn edits_for(node: NodeId, edits: [Edit], directory: Directory) -> List<Edit> {
  claim if truth.sets_none_twice(edits) { truth.sets_none_twice(result) }
  claim every change in result { edits.has(change) }
  claim every cell: CellId {
    if directory.knows_no_moves() and directory.starts_on(cell, node) and truth.sets(edits, cell) {
      truth.sets(result, cell)
    }
  }

  edits.filter(change => directory.node_of(change.cell) == node)
}

pub fn Desk.receive(edit self, letter: Letter) {
  // It awaits one total fewer.
  claim @latest == old @latest
    and letter.message is :report(report, _)
    and every revision: Revision, cell: CellId {
      @totals.awaits(revision, cell)
        == ((old @totals).awaits(revision, cell)
          and not (revision == report.revision and cell == report.cell))
    }

  claim every history: History, homes: Directory {
    if (old self).follows(history, homes) and letter.is_true(history, homes) {
      @follows(history, homes)
    }
  }

  :report(report, _) = letter.message else panic("the desk is only sent reports")
  @totals.hear(report)
  publish_finished(edit @totals, edit @published)
}

fn publish_finished(edit inputs: Totals, edit published: List<Row>) {
  proved require every at, round in inputs.rounds { round.revision == published.size + at }
  claim every revision: Revision, cell: CellId {
    inputs.awaits(revision, cell) == (old inputs).awaits(revision, cell)
  }

  claim not inputs.is_ready() and (old published).is_prefix_of(published)
  claim published.size + inputs.rounds.size == old published.size + old inputs.rounds.size
  claim every at, round in inputs.rounds { round.revision == published.size + at }
  claim every history: History, as_of: Revision {
    if gathers(old inputs, history, as_of) and history.has_totals(old published) {
      gathers(inputs, history, as_of) and history.has_totals(published)
    }
  }

  while inputs.finish_round() is some(round) {
    invariant every at, each in inputs.rounds { each.revision == published.size + at }
    invariant every history: History, as_of: Revision {
      if gathers(old inputs, history, as_of) and history.has_totals(old published) {
        gathers(inputs, history, as_of) and history.has_totals(published)
      }
    }

    published.push(row_of(round.task, inputs))
  }
}

fn row_of(totals: [CellId], inputs: Totals) -> Row {
  claim every history: History, revision: Revision {
    if truth.are_totals(history.cells_in(revision), totals) and every cell: CellId {
      inputs.saved.get(cell) == history.heard(:desk, revision, cell)
    } {
      history.is_row(revision, result)
    }
  }

  Frozen.of(totals.map(cell => Total { cell, value: inputs.value_of(cell) }))
}
