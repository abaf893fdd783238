// What a round's amendments do to each cell. The desk works this out from its model, so that
// whichever node has a cell can apply it without asking anyone.
import ./cells { Subscriber }
import ./model { Cell, CellId, Definition, EditRound, Model, ids_from, take_amendments }
import ./truth { listens, terms_of }

pub data Effect {
  definition: Definition? = none,  // if it's added, rewritten or dropped
  gained: List<Subscriber> = [],
  lost: Set<Subscriber> = Set(),
}

// Returns whether this is just what happened to that cell.
pub spec fn Effect.describes(self, cell: CellId, before: [Cell], after: [Cell]) -> Bool {
  (match @definition {
    some(:formula(terms)) => terms_of(after, cell) == terms
    some(_) => terms_of(after, cell) is none
    none => terms_of(after, cell) == terms_of(before, cell)
  })
    and every subscriber: Subscriber {
      (was, now) = (listens(before, subscriber, cell), listens(after, subscriber, cell))
      @gained.has(subscriber) == (now and not was) and @lost.has(subscriber) == (was and not now)
    }
}

// Returns whether every change to a formula's terms or to a cell's subscribers is among the
// effects.
pub spec fn describe(effects: Map<CellId, Effect>, before: [Cell], after: [Cell]) -> Bool {
  every cell: CellId {
    match effects.get(cell) {
      some(effect) => effect.describes(cell, before, after)
      none => truth.is_unamended(cell, before, after)
    }
  }
}

// Amends the model, and returns the effect on each cell that's defined, or gains or loses a
// subscriber. A link that a rewritten formula keeps has none.
pub fn amend(edit model: Frozen<Model>, round: EditRound) -> Map<CellId, Effect> {
  claim model.cells == truth.amended(old model.cells, round)
  claim describe(result, old model.cells, model.cells)
  claim every id: CellId {
    if old model.cells.size <= Int(id) < model.cells.size {
      result.get(id) is some(effect) and effect.definition is not none
    }
  }

  spec before = model.cells
  ids = round.redefined.keys() + ids_from(model.cells.size, round.added.size)
  former_inputs = ids.map(id => inputs_in(model, id))
  were_totals = Set.of(model.totals)
  take_amendments(edit model, round)
  prove every id: CellId {
    ids.has(id) or terms_of(model.cells, id) == terms_of(before, id)
  }

  var effects = Map<CellId, Effect>()
  relink(edit effects, :desk, were_totals, Set.of(model.totals))
  for at, id in ids {
    invariant every cell: CellId {
      effect_on(cell, effects).definition
        == if ids[..at].has(cell) { model.cells.get(Int(cell))?.definition } else { none }
    }

    invariant every cell: CellId, subscriber: Subscriber {
      is_done = if subscriber is :formula(reader) { ids[..at].has(reader) }
      was = listens(before, subscriber, cell)
      now = listens(model.cells, subscriber, cell)
      effect_on(cell, effects).gained.has(subscriber) == (is_done and now and not was)
        and effect_on(cell, effects).lost.has(subscriber) == (is_done and was and not now)
    }

    define(edit effects, id, model.cell(id).definition)
    relink(edit effects, :formula(id), former_inputs[at], inputs_in(model, id))
  }

  prove every cell: CellId {
    effect_on(cell, effects).describes(cell, before, model.cells)
  }

  effects
}

spec fn effect_on(cell: CellId, effects: Map<CellId, Effect>) -> Effect {
  effects.get(cell) else Effect {}
}

// A cell that's yet to be added has none.
fn inputs_in(model: Model, id: CellId) -> Set<CellId> {
  claim every cell: CellId { result.has(cell) == truth.reads(model.cells, id, cell) }

  Set.of((model.cells.get(Int(id)) else return Set()).definition.inputs())
}

fn define(edit effects: Map<CellId, Effect>, id: CellId, definition: Definition) {
  claim every cell: CellId {
    had = effect_on(cell, old effects)
    identical(effect_on(cell, effects), if cell == id { Effect { ..had, definition } } else { had })
  }

  effects.get_or_insert(id, Effect {}).definition = definition
}

// Notes that a subscriber listened to the cells in `was`, and now listens to those in `now`.
fn relink(
  edit effects: Map<CellId, Effect>,
  subscriber: Subscriber,
  was: Set<CellId>,
  now: Set<CellId>,
) {
  claim every cell: CellId {
    (gains, loses) = (now.has(cell) and not was.has(cell), was.has(cell) and not now.has(cell))
    effect_on(cell, effects).extends(effect_on(cell, old effects), subscriber, gains, loses)
  }

  (gained, lost) = (now.difference(was), was.difference(now))
  for cell in gained {
    invariant every each: CellId {
      gains = gained.has(each) and not _rest.has(each)
      effect_on(each, effects).extends(effect_on(each, old effects), subscriber, gains, false)
    }

    effects.get_or_insert(cell, Effect {}).gained.push(subscriber)
  }

  for cell in lost {
    invariant every each: CellId {
      loses = lost.has(each) and not _rest.has(each)
      effect_on(each, effects)
        .extends(effect_on(each, old effects), subscriber, gained.has(each), loses)
    }

    effects.get_or_insert(cell, Effect {}).lost.add(subscriber)
  }
}

spec fn Effect.extends(
  self,
  had: Effect,
  subscriber: Subscriber,
  gains: Bool,
  loses: Bool,
) -> Bool {
  @definition == had.definition and every each: Subscriber {
    @gained.has(each) == (had.gained.has(each) or (gains and each == subscriber))
      and @lost.has(each) == (had.lost.has(each) or (loses and each == subscriber))
  }
}
