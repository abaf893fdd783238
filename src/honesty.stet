// What it means for a node to hold only the truth. These definitions are for the claims on its
// rules.
part of node

// Returns whether all that the node holds is true, including the letters that it hasn't read yet.
pub spec fn Node.follows(self, history: History, homes: Directory) -> Bool {
  @holds_truth(history, homes) and every letter in @early {
    letter.is_true(history, homes) and letter.as_of > @latest and letter.message is not :notice(_)
  }
}

// Returns whether a letter is true, and the node is in a position to use it.
pub spec fn Node.may_believe(self, letter: Letter, history: History, homes: Directory) -> Bool {
  letter.is_true(history, homes) and match letter.message {
    :notice(_) => letter.to == :node(@id) and letter.as_of <= @latest

    // No revision that changed a formula's inputs was published while it was on its way. That's up
    // to all the machines together, so no one node can prove it.
    :handoff(formulas, _) => letter.as_of >= @forgotten()
      or every formula in formulas { formula.follows(history, @forgotten()) }
    else => true
  }
}

spec fn Node.holds_truth(self, history: History, homes: Directory) -> Bool {
  all_follow(@room, history, @latest)
    and @has_assumptions_of(@latest, history, homes)
    and are_latest(@unpublished, @latest, history)
    and @has_true_mail(history, homes)
}

// Returns whether a step within one revision has left nothing untrue.
spec fn Node.keeps_truth(self, before: Node) -> Bool {
  @id == before.id
    and @latest == before.latest
    and identical(@early, before.early)
    and every history: History, homes: Directory {
      if before.holds_truth(history, homes) { @holds_truth(history, homes) }
    }
}

spec fn all_follow(room: Room, history: History, as_of: Revision) -> Bool {
  every _, formula in room.formulas { formula.follows(history, as_of) }
}

spec fn Node.has_assumptions_of(
  self,
  revision: Revision,
  history: History,
  homes: Directory,
) -> Bool {
  every cell, output in @assumptions {
    truth.is_assumption(history.cells, cell)
      and homes.starts_on(cell, @id)
      and output.latest == history.at(revision, cell)
  }
}

spec fn are_latest(notices: Deque<Notice>, latest: Revision, history: History) -> Bool {
  every at, notice in notices {
    notice.revision == latest - notices.size + 1 + at
      and history.confirms(notice.revision, notice.touched)
  }
}

spec fn Node.has_true_mail(self, history: History, homes: Directory) -> Bool {
  are_true(@outgoing, history, homes) and every entry in @due { entry.1.is_true(history) }
}

pub spec fn are_true(letters: [Letter], history: History, homes: Directory) -> Bool {
  every letter in letters { letter.is_true(history, homes) }
}
