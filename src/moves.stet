// How a cluster of formulas moves. The sender asks for room, and its formulas keep working until
// that's granted. It then hands them over in one letter, and forwards any reports that still come
// for them. The receiver tells every other node where they now live.
//
// src/requests.stet says when a node may ask, and when it's answered.
part of node

// Nodes take turns through the window, so that their moves seldom overlap.
fn Node.review_if_due(edit self) {
  // The window ends once in every `window` revisions, and what was seen in it becomes recent.
  claim if @policy.window is some(window)
      and @directory.node_count > 0
      and @latest % window == Int(@id) * window / @directory.node_count {
    identical(@meter.last, old @meter.current) and @meter.current.seen.is_empty()
  } else {
    identical(self, old self)
  }

  claim @keeps_truth(old self) and @has_same_formulas(old self)

  window = @policy.window else return
  if @latest % window != Int(@id) * window / @directory.node_count { return }

  @meter.end_window()
  survey = @survey()
  for to in @directory.nodes().filter(other => @requests.may_ask(other, @latest)) {
    move = survey.plan(to, @policy.capacity) else continue
    @requests.open(to)
    @send(:node(to), :request_room(move.cluster.size))
  }
}

// Places that the lobby's pinned formulas are waiting for aren't promised for a move.
fn Node.answer_requests(edit self, occasion: Occasion) {
  claim @keeps_truth(old self) and @has_same_formulas(old self)

  for grant in @requests.answer(occasion, edit @room, reserved: @lobby.pinned_count()) {
    @send(:node(grant.to), :grant_room(grant.places))
  }
}

// The traffic may have changed since the request, and cells may have moved, so this plans afresh.
fn Node.use_grant(edit self, from: NodeId, granted: Size) {
  claim @keeps_truth(old self) and @has_same_formulas(old self)

  if @survey().plan(from, granted) is some(move) {
    @requests.close(from)
    @hand_off(move)
  } else {
    window = @policy.window else panic("only a node that reviews its traffic asks for room")
    @requests.close_as_failed(from, @latest, window)
    if granted > 0 { @send(:node(from), :release_room) }
  }

  @answer_requests(:closed(from))
}

fn Node.hand_off(edit self, move: Move) {
  // No formula leaves unless the last window's traffic shows that it pays.
  proved require any survey: Survey { @is_surveyed_by(survey) and survey.justifies(move) }

  // One letter takes exactly the cluster's formulas, unaltered, and the rest stay as they were.
  claim @outgoing.size == old @outgoing.size + 1
    and identical(@outgoing[..@outgoing.size - 1], old @outgoing)
  claim @outgoing.last() is some(letter)
    and letter.to == :node(move.to)
    and letter.as_of == @latest
    and letter.message is :handoff(sent, _)
    and sent.size == move.cluster.size
    and every at, cell in move.cluster.keys() {
      identical((old @room.formulas).get(cell), some(sent[at]))
    }

  claim every cell: CellId {
    if move.cluster.has(cell) {
      not @room.formulas.has(cell)
    } else {
      identical(@room.formulas.get(cell), (old @room.formulas).get(cell))
    }
  }

  claim @keeps_truth(old self) and @has_same_formulas(old self)

  formulas = move.cluster.map(cell => @room.move_out(cell))
  locations = move.cluster.map(cell => @directory.move(cell, move.to))
  @send(:node(move.to), :handoff(formulas, locations))
}

fn Node.take_over(
  edit self,
  from: NodeId,
  as_of: Revision,
  take formulas: List<Formula>,
  locations: [Location],
) {
  // Each formula arrives whole, and none that was here is disturbed.
  claim every sent in old formulas {
    not (old @room.formulas).has(sent.id)
      and @room.formulas.get(sent.id) is some(here)
      and here.continues(sent)
      and (here.is_same_formula(sent) or is_amended_in(sent.id, as_of, @unpublished))
  }

  claim every id, formula in old @room.formulas { identical(@room.formulas.get(id), some(formula)) }
  claim every sent in old formulas { @meter.current.unmeasured.has(sent.id) }
  claim every id: CellId {
    @copies_of(id) == (old self).copies_of(id) + (old formulas).count(formula => formula.id == id)
  }

  claim @id == old @id and @latest == old @latest and identical(@early, old @early)
  claim @keeps_pins(old self)
  claim every history: History, homes: Directory {
    if (old self).holds_truth(history, homes)
        and as_of <= @latest
        and every formula in old formulas {
          formula.follows(history, max(as_of, (old self).forgotten()))
        } {
      @holds_truth(history, homes)
    }
  }

  for edit formula in formulas { catch_up(edit formula, as_of, @unpublished) }
  prove every history: History, homes: Directory {
    if (old self).holds_truth(history, homes)
        and as_of <= @latest
        and every formula in old formulas {
          formula.follows(history, max(as_of, (old self).forgotten()))
        } {
      every formula in formulas { formula.follows(history, @latest) }
    }
  }

  for at, formula in formulas {
    invariant every each in formulas[..at] { @meter.current.unmeasured.has(each.id) }

    @meter.mark_unmeasured(formula.id)
    @queue_without_report(formula.id)
  }

  spec caught_up = formulas
  @room.move_in(from, formulas)
  @requests.note_promise_used()
  prove every history: History {
    if all_follow(old @room, history, @latest)
        and every formula in caught_up { formula.follows(history, @latest) } {
      all_follow(@room, history, @latest)
    }
  }

  for location in locations { @directory.learn(location) }
  @announce(locations, from)
}

fn Node.announce(edit self, locations: [Location], except_to: NodeId) {
  claim @keeps_truth(old self) and @has_same_formulas(old self)
  claim identical(self, Node { ..old self, outgoing: @outgoing })

  for other in @directory.nodes() {
    if other != @id and other != except_to { @send(:node(other), :moved(copy locations)) }
  }
}
