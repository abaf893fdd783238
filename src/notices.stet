// How a formula takes each revision's notice. One that's on a node takes it as it comes, and any
// other catches up when it gets there, from the notices that the node has kept.
part of node

fn take_notice(edit formula: Formula, notice: Notice) {
  proved require notice.reaches(formula.id)
  claim formula.continues(old formula)
  claim formula.is_same_formula(old formula) or notice.effects.has(formula.id)
  claim formula.inputs.revisions()
    == (old formula).inputs.revisions() + if formula.is_dropped() { [] } else { [notice.revision] }

  claim every history: History {
    if (old formula).follows(history, notice.revision - 1) and notice.is_news_of(history) {
      formula.follows(history, notice.revision)
    }
  }

  if notice.effects.get(formula.id) is some(effect) {
    formula.amend(notice.revision, notice.touched, effect)
  } else {
    formula.open(notice.revision, notice.touched)
  }
}

// Gives a notice to each formula here that it touches or amends, once.
fn Node.open_formulas(edit self, notice: Notice) {
  claim @has_same_formulas(old self)
  claim identical(self, Node { ..old self, room: @room, due: @due })
  claim every history: History, homes: Directory {
    if all_follow(old @room, history, notice.revision - 1)
        and (old self).has_true_mail(history, homes)
        and notice.is_news_of(history) {
      all_follow(@room, history, notice.revision) and @has_true_mail(history, homes)
    }
  }

  for cell in notice.touched.value {
    invariant every history: History {
      if all_follow(old @room, history, notice.revision - 1) and notice.is_news_of(history) {
        every id, formula in @room.formulas {
          has_taken = notice.touched.has(id) and not _rest.has(id)
          formula.follows(history, if has_taken { notice.revision } else { notice.revision - 1 })
        }
      }
    }

    if edit @room.formula(cell) is some(formula) { take_notice(edit formula, notice) }
  }

  prove every history: History, id: CellId {
    if @room.formulas.get(id) is some(formula)
        and formula.follows(history, notice.revision - 1)
        and notice.is_news_of(history)
        and not notice.effects.has(formula.id)
        and not notice.touched.has(formula.id) {
      formula.follows(history, notice.revision)
    }
  } by {
    @room.formulas[id].may_skip(history, notice.revision, notice.touched)
  }

  for cell, _ in notice.effects.value {
    invariant every history: History, homes: Directory {
      if all_follow(old @room, history, notice.revision - 1)
          and (old self).has_true_mail(history, homes)
          and notice.is_news_of(history) {
        @has_true_mail(history, homes) and every id, formula in @room.formulas {
          formula.follows(
            history,
            notice.revision - Int(_rest.has(id) and not notice.touched.has(id)),
          )
        }
      }
    }

    edit formula = @room.formula(cell) else continue
    if not notice.touched.has(cell) { take_notice(edit formula, notice) }
    @queue_without_report(cell)
  }
}

// A formula that was moving, or waiting for a place, has missed any notices after `as_of`.
fn catch_up(edit formula: Formula, as_of: Revision, notices: Deque<Notice>) {
  proved require every at, notice in notices { notice.revision == notices[0].revision + at }
  claim formula.continues(old formula)
  claim formula.is_same_formula(old formula) or is_amended_in(formula.id, as_of, notices)

  // It opens a round for each missed revision that touched or amended it, in order, and no others.
  // One that's dropped stops there.
  spec all = (old formula).inputs.revisions() + missed((old formula).id, as_of, notices.items())
  claim if formula.is_dropped() {
    formula.inputs.revisions().is_prefix_of(all)
  } else {
    formula.inputs.revisions() == all
  }

  claim every history: History, latest: Revision {
    if are_latest(notices, latest, history)
        and as_of <= latest
        and (old formula).follows(history, max(as_of, latest - notices.size)) {
      formula.follows(history, latest)
    }
  }

  first = notices.size.partition_point(at => notices[at].revision <= as_of)
  prove every at, notice in notices { (notice.revision > as_of) == (at >= first) }
  for at in first..notices.size {
    invariant every history: History, latest: Revision {
      if are_latest(notices, latest, history)
          and as_of <= latest
          and (old formula).follows(history, max(as_of, latest - notices.size)) {
        formula.follows(history, max(as_of, latest - notices.size + at))
      }
    }

    // Its work is kept, and only a missed amendment changes its definition.
    invariant formula.continues(old formula)
    invariant formula.is_same_formula(old formula) or is_amended_in(formula.id, as_of, notices)
    invariant if formula.is_dropped() {
      formula.inputs.revisions().is_prefix_of(all)
    } else {
      formula.inputs.revisions()
        == (old formula).inputs.revisions() + missed(formula.id, as_of, notices.items()[..at])
    }

    if formula.is_dropped() { break }
    if notices[at].reaches(formula.id) { take_notice(edit formula, notices[at]) }
  }
}

spec fn missed(formula: CellId, as_of: Revision, notices: [Notice]) -> [Revision] {
  notices
    .filter(
      notice => notice.revision > as_of
        and (notice.touched.has(formula) or notice.effects.has(formula))
    )
    .map(notice => notice.revision)
}

spec fn is_amended_in(formula: CellId, as_of: Revision, notices: Deque<Notice>) -> Bool {
  any notice in notices { notice.revision > as_of and notice.effects.has(formula) }
}
