// The analysts' desk. It numbers each round of edits, announces it to the nodes, and publishes a
// revision's totals together once they're all in. It never works out a formula itself.
import ./directory { Directory }
import ./inputs { Inputs }
import ./letters { Letter, Notice, before_revisions }
import ./model { Edit, Model, Revision, Value }

pub type Desk {
  pub readonly latest: Revision = before_revisions,
  pub readonly published: List<List<Value>> = [],  // each revision's totals
  model: Frozen<Model>,
  directory: Directory,  // This is only asked about assumptions, which never move.
  totals: Inputs = Inputs.new(),
}

pub fn Desk.new(model: Frozen<Model>, directory: Directory) -> Desk { Desk { model, directory } }

// Opens the next revision, without waiting for the earlier ones to finish.
pub fn Desk.submit(edit self, edits: [Edit]) -> List<Letter> {
  as_of = @latest
  @latest += 1
  touched = Frozen.of(@model.touched_by(edits))
  @totals.open(@latest, @model.totals.filter(total => touched.has(total)))
  @publish_finished()

  @directory.nodes().map(node => {
    own_edits = edits.filter(change => @directory.home(change.cell) == node)
    notice = Notice {
      revision: @latest,
      touched,
      edits: own_edits,
      first_unpublished: @published.size,
    }

    Letter { from: :desk, to: :node(node), as_of, message: :notice(notice) }
  })
}

pub fn Desk.receive(edit self, letter: Letter) {
  :report(report, _) = letter.message else panic("the desk is only sent reports")
  @totals.hear(report)
  @publish_finished()
}

fn Desk.publish_finished(edit self) {
  while @totals.finish_round() is not none {
    @published.push(@model.totals.map(total => @totals.value_of(total)))
  }
}
