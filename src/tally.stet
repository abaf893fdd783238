// Counts what a machine sends, by the revision that it belongs to. It's part of the state that a
// restart rebuilds, so a letter counts once however often it's replayed or sent again.
import ./letters { Address, Letter }
import ./model { CellId, Revision }

// `unfinished` is how many of the formulas were in the middle of a recalculation.
pub data Handoff { from: Address, to: Address, formulas: List<CellId>, unfinished: Int }

pub data Activity { messages: Int = 0, handoffs: List<Handoff> = [] }

pub fn Activity.formulas_moved(self) -> Int { @handoffs.sum(handoff => handoff.formulas.size) }

pub type Tally { by_revision: Map<Revision, Activity> = Map() }

pub fn Tally.new() -> Tally { Tally {} }

pub fn Tally.count(edit self, letter: Letter) {
  revision = match letter.message {
    :notice(notice) => notice.revision
    :report(report, _) => report.revision
    :request_room(_) | :grant_room(_) | :release_room | :handoff(_, _) | :moved(_) => letter.as_of
    :newcomers(_, _) | :retired => letter.as_of
  }

  edit activity = @by_revision.get_or_insert(revision, Activity {})
  activity.messages += 1
  if letter.message is :handoff(formulas, _) {
    activity.handoffs.push(Handoff {
      from: letter.from,
      to: letter.to,
      formulas: formulas.map(formula => formula.id).sorted(),
      unfinished: formulas.count(formula => formula.inputs.is_waiting()),
    })
  }
}

pub fn Tally.of_revision(self, revision: Revision) -> Activity {
  @by_revision.get(revision) else Activity {}
}

pub fn combined(parts: [Activity]) -> Activity {
  Activity {
    messages: parts.sum(part => part.messages),
    handoffs: parts.flat_map(part => part.handoffs),
  }
}
