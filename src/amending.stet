// How a node amends its assumptions, and retires a formula that's dropped. A formula is amended as
// it takes a notice, in src/notices.stet.
part of node

// An assumption has no unfinished revisions, so its amendments take effect at once.
fn Node.amend_assumptions(edit self, notice: Notice) {
  claim @has_same_formulas(old self)
  claim identical(self, Node {
    ..old self,
    assumptions: @assumptions,
    lobby: @lobby,
    due: @due,
    outgoing: @outgoing,
  })

  claim every history: History, homes: Directory {
    if (old self).has_assumptions_before(notice.revision, notice.revision - 1, history, homes)
        and (old self).has_true_mail(history, homes)
        and notice.is_news_of(history) {
      @has_assumptions_before(notice.revision, notice.revision, history, homes)
        and @has_true_mail(history, homes)
    }
  }

  for cell, effect in notice.effects.value {
    invariant every history: History, homes: Directory {
      if (old self).has_assumptions_before(notice.revision, notice.revision - 1, history, homes)
          and (old self).has_true_mail(history, homes)
          and notice.is_news_of(history) {
        @has_true_mail(history, homes) and every each, output in @assumptions {
          (old @assumptions).has(each)
            and output.latest == history.at(notice.revision - 1, each)
            and output.serves(each, history.cells_in(notice.revision - Int(_rest.has(each))))
        }
      }
    }

    if effect.definition is some(:dropped) { @assumptions.swap_remove(cell) }
    edit output = @assumptions.get(cell) else continue
    output.resubscribe(effect)

    // One that's edited too reports to all of its subscribers together.
    if notice.touched.has(cell) { continue }
    value = output.latest else panic("an assumption is set in the revision that adds it")
    @deliver(Report { cell, revision: notice.revision, news: :changed(value) }, effect.gained)
  }
}

// A pinned formula of any later revision can safely wait for this dropped one's place.
fn Node.note_leaving(edit self, cell: CellId) {
  last = @formula(cell).inputs.rounds.last() else panic("a spent formula is retired at once")
  @leaving.push((last.revision, cell), (a, b) => a < b)
}

// Frees the place of a dropped formula that has finished its earlier revisions.
fn Node.retire(edit self, cell: CellId) {
  proved require @room.formulas.get(cell) is some(formula) and formula.is_spent()
  claim @keeps_truth(old self) and @has_same_formulas(old self)

  _ = @room.move_out(cell)
  while @leaving.peek() is some((_, first)) and not @room.formulas.has(first) {
    @leaving.pop((a, b) => a < b)
  }

  @retired = proof_only(@retired + [cell])
  home = @directory.home(cell)
  if home == @id { @lobby.refund() } else { @send(:node(home), :retired) }
}
