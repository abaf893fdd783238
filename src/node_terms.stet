// The terms that a node's claims use: what it means to hold only the truth, to keep every formula,
// to reach a subscriber and to survey real traffic. None of this runs.
part of node

// Returns whether all that the node holds is true, including the letters that it hasn't read yet.
pub spec fn Node.follows(self, history: History, homes: Directory) -> Bool {
  @holds_truth(history, homes) and every letter in @early {
    letter.is_true(history, homes) and letter.as_of > @latest and letter.message is not :notice(_)
  }
}

// Returns whether a letter is true, and the node is in a position to use it.
pub spec fn Node.may_believe(self, letter: Letter, history: History, homes: Directory) -> Bool {
  letter.is_true(history, homes) and match letter.message {
    :notice(_) => letter.to == :node(@id) and letter.as_of <= @latest

    // The revisions that were forgotten while a formula was on its way didn't touch or amend it.
    // That's up to all the machines together, so no one node can prove it. notices.tests tries it.
    :handoff(formulas, _) => letter.as_of >= @forgotten()
      or every formula in formulas { formula.follows(history, @forgotten()) }
    else => true
  }
}

// Returns the last revision whose notice it no longer keeps.
spec fn Node.forgotten(self) -> Revision { @latest - @unpublished.size }

pub spec fn Node.has_forgotten_only_by(self, letter: Letter, before: Node) -> Bool {
  @forgotten() <= before.forgotten()
    or (letter.message is :notice(notice) and @forgotten() < notice.first_unpublished)
}

spec fn Node.holds_truth(self, history: History, homes: Directory) -> Bool {
  all_follow(@room, history, @latest)
    and @has_assumptions_of(@latest, history, homes)
    and are_latest(@unpublished, @latest, history)
    and @has_true_mail(history, homes)
}

// Returns whether a step within one revision has left nothing untrue.
spec fn Node.keeps_truth(self, before: Node) -> Bool {
  @id == before.id
    and @latest == before.latest
    and identical(@early, before.early)
    and identical(@unpublished, before.unpublished)
    and identical(@directory.pinned, before.directory.pinned)
    and every history: History, homes: Directory {
      if before.holds_truth(history, homes) { @holds_truth(history, homes) }
    }
}

spec fn all_follow(room: Room, history: History, as_of: Revision) -> Bool {
  every _, formula in room.formulas { formula.follows(history, as_of) }
}

spec fn Node.has_assumptions_of(
  self,
  revision: Revision,
  history: History,
  homes: Directory,
) -> Bool {
  every cell, output in @assumptions {
    truth.is_given(history.cells_in(revision), cell)
      and homes.starts_on(cell, @id)
      and output.latest == history.at(revision, cell)
      and output.serves(cell, history.cells_in(revision))
  }
}

// The same while it takes that revision's notice, before the edits. `linked` is the revision whose
// subscribers they have.
spec fn Node.has_assumptions_before(
  self,
  revision: Revision,
  linked: Revision,
  history: History,
  homes: Directory,
) -> Bool {
  every cell, output in @assumptions {
    truth.is_given(history.cells_in(revision), cell)
      and homes.starts_on(cell, @id)
      and output.latest == history.at(revision - 1, cell)
      and output.serves(cell, history.cells_in(linked))
  }
}

spec fn are_latest(notices: Deque<Notice>, latest: Revision, history: History) -> Bool {
  every at, notice in notices {
    notice.revision == latest - notices.size + 1 + at and notice.is_news_of(history)
  }
}

spec fn Node.has_true_mail(self, history: History, homes: Directory) -> Bool {
  are_true(@outgoing, history, homes) and @lobby.is_true(history) and every entry in @due {
    if entry.1 is some(report) { report.is_true(history) }
  }
}

pub spec fn are_true(letters: [Letter], history: History, homes: Directory) -> Bool {
  every letter in letters { letter.is_true(history, homes) }
}

// Returns how many times a formula is in this node's room or in the letters that it holds, or has
// been retired here, less the times that it has been started here.
pub spec fn Node.copies_of(self, id: CellId) -> Int {
  (if @room.formulas.has(id) { 1 } else { 0 })
    + copies_in(@early, id)
    + copies_in(@outgoing, id)
    + @retired.count_of(id)
    - @started.count_of(id)
}

pub spec fn copies_in(letters: [Letter], id: CellId) -> Int {
  letters.sum(letter => letter.copies_of(id))
}

spec fn Node.has_same_formulas(self, before: Node) -> Bool {
  every id: CellId { @copies_of(id) == before.copies_of(id) }
}

spec fn Node.is_due_to(self, subscriber: Subscriber, report: Report, first: Size) -> Bool {
  subscriber is :formula(cell) and any at in first..@due.size { @due[at] == (cell, some(report)) }
}

spec fn Node.is_held_for(self, subscriber: Subscriber, report: Report) -> Bool {
  subscriber is :formula(cell)
    and @lobby.waiting.get(cell) is some(newcomer)
    and newcomer.reports.has(report)
}

spec fn Node.is_report_for(self, letter: Letter, subscriber: Subscriber, report: Report) -> Bool {
  letter.message is :report(sent, there)
    and sent == report
    and there.has(subscriber)
    and address_of(subscriber, @directory) == letter.to
}

spec fn address_of(subscriber: Subscriber, directory: Directory) -> Address? {
  match subscriber {
    :formula(cell) => if directory.place_of(cell) is some(node) { Address.node(node) } else { none }
    :desk => Address.desk
  }
}

// Returns whether a revision makes that cell report on this node, or to a formula here.
spec fn Node.sees_report(self, cell: CellId, touched: Set<CellId>) -> Bool {
  touched.has(cell) and any id in touched { @makes_or_reads(id, cell) }
}

spec fn Node.makes_or_reads(self, id: CellId, cell: CellId) -> Bool {
  (id == cell and (@assumptions.has(id) or @room.formulas.has(id))) or @has_reader(id, cell)
}

// Returns whether a survey has this node's traffic in its last whole window, and nothing else.
spec fn Node.is_surveyed_by(self, survey: Survey) -> Bool {
  survey.here == @id
    and survey.node_count == @directory.node_count
    and survey.flows.map(flow => flow.source) == @meter.last.reports.keys()
    and (every flow in survey.flows { @has_flow(flow) })
    and every id, price in survey.movable { @may_move(id, price) }
}

spec fn Node.has_flow(self, flow: Flow) -> Bool {
  flow.reports == @meter.last.times_seen(flow.source)
    and @directory.places(flow.source, flow.source_node)
    and (every id: CellId { flow.readers_here.has(id) == @has_reader(id, flow.source) })
    and every node: NodeId { flow.other_nodes.has(node) == @sends_to(node, flow.source) }
}

spec fn Node.has_reader(self, id: CellId, input: CellId) -> Bool {
  @room.formulas.get(id) is some(formula) and formula.reads.has(input)
}

spec fn Node.sends_to(self, node: NodeId, cell: CellId) -> Bool {
  node != @id
    and (@assumptions.get(cell) else @room.formulas.get(cell)?.output) is some(output)
    and any subscriber in output.subscribers {
      subscriber is :formula(reader) and @is_measured(reader) and @directory.places(reader, node)
    }
}

// A formula may move only if it isn't pinned, and was here, with all of its inputs, for all of that
// window.
spec fn Node.may_move(self, id: CellId, price: u32) -> Bool {
  @room.formulas.get(id) is some(formula)
    and price == (formula.reads.size + 3) / 4
    and @is_measured(id)
    and not @directory.is_pinned(id)
}

// Returns whether every cell that was pinned still is.
pub spec fn Node.keeps_pins(self, before: Node) -> Bool {
  every id: CellId {
    if before.directory.is_pinned(id) { @directory.is_pinned(id) }
  }
}

spec fn Node.knows_pins_of(self, notice: Notice) -> Bool {
  every id in notice.pinned { @directory.is_pinned(id) }
}

spec fn Node.is_measured(self, id: CellId) -> Bool {
  not @meter.last.unmeasured.has(id) and not @meter.current.unmeasured.has(id)
}

spec fn are_unmeasured(meter: Meter, subscribers: [Subscriber]) -> Bool {
  every subscriber in subscribers {
    if subscriber is :formula(reader) { meter.current.unmeasured.has(reader) }
  }
}
