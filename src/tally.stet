// Counts what a machine sends, by the revision that it belongs to. It's part of the state that a
// restart rebuilds, so a letter counts once however often it's replayed or sent again.
import ./letters { Letter }
import ./model { Revision }

pub data Activity { messages: Int = 0 }

pub type Tally { by_revision: Map<Revision, Activity> = Map() }

pub fn Tally.new() -> Tally { Tally {} }

pub fn Tally.count(edit self, letter: Letter) {
  revision = match letter.message {
    :notice(notice) => notice.revision
    :report(report, _) => report.revision
    :request_room(_) | :grant_room(_) | :release_room | :handoff(_, _) | :moved(_) => letter.as_of
  }

  edit activity = @by_revision.get_or_insert(revision, Activity {})
  activity.messages += 1
}

pub fn Tally.of_revision(self, revision: Revision) -> Activity {
  @by_revision.get(revision) else Activity {}
}

pub fn combined(parts: [Activity]) -> Activity {
  Activity { messages: parts.sum(part => part.messages) }
}
