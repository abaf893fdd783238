// What a round's amendments do to each cell. The desk works this out from its model, so that
// whichever node has a cell can apply it without asking anyone.
import ./cells { Subscriber }
import ./model { Cell, CellId, Definition, EditRound, Model, ids_from, take_amendments }
import ./truth { listens, terms_of }

pub data Effect {
  definition: Definition? = none,  // if it's added, rewritten or dropped
  gained: List<Subscriber> = [],
  lost: Set<Subscriber> = Set(),
}

// Returns whether this is just what happened to that cell.
pub spec fn Effect.describes(self, cell: CellId, before: [Cell], after: [Cell]) -> Bool {
  (match @definition {
    some(:formula(terms)) => terms_of(after, cell) == terms
    some(_) => terms_of(after, cell) is none
    none => terms_of(after, cell) == terms_of(before, cell)
  })
    and every subscriber: Subscriber {
      (was, now) = (listens(before, subscriber, cell), listens(after, subscriber, cell))
      @gained.has(subscriber) == (now and not was) and @lost.has(subscriber) == (was and not now)
    }
}

// Returns whether every change to a formula's terms or to a cell's subscribers is among the
// effects.
pub spec fn describe(effects: Map<CellId, Effect>, before: [Cell], after: [Cell]) -> Bool {
  every cell: CellId {
    match effects.get(cell) {
      some(effect) => effect.describes(cell, before, after)
      none => truth.is_unamended(cell, before, after)
    }
  }
}

// Amends the model, and returns the effect on each cell that's defined, or gains or loses a
// subscriber. A link that a rewritten formula keeps has none.
pub fn amend(edit model: Frozen<Model>, round: EditRound) -> Map<CellId, Effect> {
  claim model.cells == truth.amended(old model.cells, round)
  claim describe(result, old model.cells, model.cells)
  claim every id: CellId {
    if old model.cells.size <= Int(id) < model.cells.size {
      result.get(id) is some(effect) and effect.definition is not none
    }
  }

  var effects = Map<CellId, Effect>()
  for id, definition in round.redefined {
    define(edit effects, id, model.cell(id).definition, definition)
  }

  for at, id in ids_from(model.cells.size, round.added.size) {
    define(edit effects, id, :dropped, round.added[at].definition)
  }

  were_totals = Set.of(model.totals)
  take_amendments(edit model, round)
  relink(edit effects, :desk, were_totals, Set.of(model.totals))
  effects
}

fn define(edit effects: Map<CellId, Effect>, id: CellId, was: Definition, now: Definition) {
  effects.get_or_insert(id, Effect {}).definition = now
  relink(edit effects, :formula(id), Set.of(was.inputs()), Set.of(now.inputs()))
}

fn relink(
  edit effects: Map<CellId, Effect>,
  subscriber: Subscriber,
  was: Set<CellId>,
  now: Set<CellId>,
) {
  for cell in now.difference(was) {
    effects.get_or_insert(cell, Effect {}).gained.push(subscriber)
  }

  for cell in was.difference(now) { effects.get_or_insert(cell, Effect {}).lost.add(subscriber) }
}
