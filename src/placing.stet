// How a new formula finds a place. It starts on its department's node if that has room, and is
// otherwise passed from node to node until one has. Reports follow it as they follow a move.
part of node

// A pinned formula that started on `node`, though its department is on `home`. It stays there.
// `revision` is the one that added it.
pub data Stray { cell: CellId, revision: Revision, node: NodeId, home: NodeId }

fn Node.add_cells(edit self, notice: Notice) {
  claim @keeps_pins(old self) and @knows_pins_of(notice)
  claim identical(self, Node {
    ..old self,
    directory: @directory,
    lobby: @lobby,
    assumptions: @assumptions,
  })

  claim every history: History, homes: Directory {
    if (old self).has_assumptions_before(notice.revision, notice.revision - 1, history, homes)
        and (old @lobby).is_true(history)
        and notice.is_true(@id, history, homes) {
      @has_assumptions_before(notice.revision, notice.revision - 1, history, homes)
        and @lobby.is_true(history)
    }
  }

  @directory.add(notice.added, notice.pinned)
  own = notice.added.filter(location => location.node == @id)
  for location in own.sorted_by(each => not @directory.is_pinned(each.cell)) {
    if notice.effects[location.cell].definition is some(:formula(_)) {
      @lobby.add(location.cell, notice.revision, @directory.is_pinned(location.cell))
    } else {
      @assumptions[location.cell] = Output.empty()
    }
  }
}

fn Node.place_newcomers(edit self) {
  claim @keeps_truth(old self) and @has_same_formulas(old self)

  if not @lobby.has_admitted() { return }

  var guests = List<Location>()
  while @room.free() > 0 and @lobby.take_to_place() is some(newcomer) {
    invariant @keeps_truth(old self) and @has_same_formulas(old self)

    location = @directory.location(newcomer.cell)
    if location.moves > 0 { guests.push(location) }
    @start(newcomer)
    @recalculate()
  }

  if not guests.is_empty() { @announce(guests, @id) }

  // A promised place may yet come free. If they went on without waiting to see, they could circle
  // until it did.
  if @lobby.has_admitted() and @room.promised.is_empty() { @pass_on_newcomers() }
}

// The revision that added it can't be published yet, so every node still has the notices since.
fn Node.start(edit self, newcomer: Newcomer) {
  proved require @room.free() > 0
  claim @meter.current.unmeasured.has(newcomer.cell)
  claim @has_same_formulas(old self)
  claim @id == old @id and @latest == old @latest and identical(@early, old @early)
  claim identical(@unpublished, old @unpublished) and identical(@directory, old @directory)
  claim every history: History, homes: Directory {
    if (old self).holds_truth(history, homes) and newcomer.is_true(history) {
      @holds_truth(history, homes)
    }
  }

  Newcomer { cell, revision, reports } = newcomer
  notice = @unpublished[@unpublished.size - 1 - (@latest - revision)]
  var formula = Formula.added(cell, revision, notice.effects[cell])
  prove every history: History, homes: Directory {
    if @holds_truth(history, homes) and newcomer.is_true(history) {
      notice.revision == revision
        and notice.is_news_of(history)
        and formula.follows(history, revision)
    }
  }

  catch_up(edit formula, revision, @unpublished)
  prove every history: History, homes: Directory {
    if @holds_truth(history, homes) and newcomer.is_true(history) {
      formula.follows(history, @latest)
    }
  }

  @room.place(formula)
  @started = proof_only(@started + [cell])
  home = @directory.home(cell)
  if @directory.is_pinned(cell) and home != @id {
    @strays.push(Stray { cell, revision, node: @id, home })
  }

  @meter.mark_unmeasured(cell)
  @queue_without_report(cell)
  for report in reports {
    invariant every history: History, homes: Directory {
      if (old self).holds_truth(history, homes) and newcomer.is_true(history) {
        @has_true_mail(history, homes)
      }
    }

    @due.push_back((cell, report))
  }
}

fn Node.pass_on_newcomers(edit self) {
  claim @keeps_truth(old self) and @has_same_formulas(old self)

  newcomers = @lobby.take_to_pass_on(free_after: @leaving.peek()?.0)
  if newcomers.is_empty() { return }

  next = NodeId((Int(@id) + 1) % @directory.node_count)
  locations = newcomers.map(newcomer => @directory.move(newcomer.cell, next))
  @send(:node(next), :newcomers(newcomers, locations))
}

fn Node.receive_newcomers(edit self, take newcomers: List<Newcomer>, locations: [Location]) {
  claim identical(self, Node { ..old self, lobby: @lobby, directory: @directory })
  claim @keeps_pins(old self)
  claim every history: History {
    if (old @lobby).is_true(history)
        and every newcomer in old newcomers { newcomer.is_true(history) } {
      @lobby.is_true(history)
    }
  }

  for newcomer in take newcomers { @lobby.receive(newcomer) }
  for location in locations { @directory.learn(location) }
}
