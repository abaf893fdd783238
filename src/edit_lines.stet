// Turns an `edit` line's items into a round, and checks that the budget can take it.
import ./grammar { Invalid, Item }
import ./model { Cell, CellId, Circular, Definition, Edit, EditRound, Model }
import ./names { Names, check_kind, kind_of }
import ./truth { is_round_for }

// Returns the round, and leaves the names and the model as it does.
pub fn take_round(items: [Item], edit names: Names, edit model: Frozen<Model>) -> EditRound {
  claim if succeeds {
    is_round_for(old model.cells, result) and model.cells == truth.amended(old model.cells, result)
  }

  // Any item may read a name that another adds.
  for item in items {
    if item is :add(declaration) { names.declare(declaration) }
  }

  round = round_of(items, names, model)
  if not round.has_amendments() { return round }

  model.edit_value(own => own.amend(round)) catch Circular(circle) { fail in_a_circle(circle) }
  for item in items {
    :drop(name) = item else continue
    if model.readers_of(names.id_of(name)).first() is some(reader) {
      fail Invalid { message: "{name} is dropped, but {model.cell(reader).name} reads it" }
    }

    names.forget(name)
  }

  check_has_formulas(model)
  round
}

fn round_of(items: [Item], names: Names, model: Model) -> EditRound {
  claim if succeeds { is_round_for(model.cells, result) }

  var edits = Map<CellId, Edit>(), added = List<Cell>(), redefined = Map<CellId, Definition>()
  for item in items {
    invariant every cell, change in edits {
      change.cell == cell
        and not redefined.has(cell)
        and truth.is_assumption(model.cells + added, cell)
    }

    invariant every id, definition in redefined {
      0 <= Int(id) < model.cells.size
        and (definition is :dropped
          or (definition is :formula(_) and truth.terms_of(model.cells, id) is not none))
    }

    (name, definition) = match item {
      :add(declaration) => {
        cell = CellId(model.cells.size + added.size)
        added.push(names.cell_from(declaration, is_in_round: true))
        if declaration.written is :assumption(value) { edits[cell] = Edit { cell, value } }
        continue
      }
      :set(name, written) => (name, names.definition_from(written))
      :drop(name) => (name, Definition.dropped)
    }

    cell = names.id_of(name)
    if Int(cell) >= model.cells.size or edits.has(cell) or redefined.has(cell) {
      fail Invalid { message: "{name} is edited twice in one revision" }
    }

    kind = kind_of(model.cell(cell).definition)
    if definition is not :dropped { check_kind(name, kind, kind_of(definition)) }
    match definition {
      :assumption(value) => edits[cell] = Edit { cell, value }
      :formula(_) | :dropped => redefined[cell] = definition
    }
  }

  EditRound { edits: edits.values(), added, redefined }
}

// The opening budget is held to these two rules as well.
pub fn in_a_circle(circle: Circular) -> Invalid {
  Invalid { message: "these formulas read each other in a circle: {circle.names.join(", ")}" }
}

pub fn check_has_formulas(model: Model) {
  if model.totals.is_empty() { fail Invalid { message: "the model has no formulas" } }
}
