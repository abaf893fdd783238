import ./samples

fn amount(name: Str, value: Money) -> Cell {
  Cell { name, definition: :assumption(:amount(value)) }
}

fn formula(name: Str, terms: List<Term>) -> Cell { Cell { name, definition: :formula(terms) } }

const largest = Money.units(Int.max_value())

test "formulas are worked out after their inputs, for each revision" {
  model = Model.new([
    formula("cost", [Term { base: 2 }, Term { base: 1 }]),
    formula("pension", [Term { base: 2, rate: :cell(3) }]),
    amount("wages", 1000),
    Cell { name: "rate", definition: :assumption(:percent(12.5)) },
  ])
  rounds = [model.opening_round(), EditRound { edits: [Edit { cell: 2, value: :amount(0.04) }] }]
  expect model.totals.value == [0] and model.readers_of(2) == [0, 1]
  expect samples.values_in(calculate(Frozen.of(model), rounds))
    == [[:amount(1125)], [:amount(0.05)]]
}

test "each percentage is rounded before it's added" {
  half = Term { base: 0, rate: :fixed(50) }
  expect evaluate([half, half], _ => :amount(0.01)) == :amount(0.02)
}

test "only a result that's too large overflows, and it spreads" {
  plus = Term { base: 0 }
  minus = Term { base: 0, is_subtracted: true }
  expect evaluate([plus, plus, minus], _ => :amount(largest)) == :amount(largest)
  expect evaluate([plus, plus], _ => :amount(largest)) == :overflow
  expect evaluate([plus, minus], _ => :overflow) == :overflow
}

test "the range is one cent wider below zero, for a sum and for a term" {
  smallest = Money.units(Int.min_value())
  expect evaluate([Term { base: 0 }], _ => :amount(smallest)) == :amount(smallest)
  expect evaluate([Term { base: 0, is_subtracted: true }], _ => :amount(smallest)) == :overflow

  doubled = Term { base: 0, rate: :fixed(200) }
  expect evaluate([doubled, Term { ..doubled, is_subtracted: true }], _ => :amount(largest))
    == :overflow
}

test "formulas can't read each other in a circle" {
  cells = [formula("a", [Term { base: 1 }]), formula("b", [Term { base: 0 }])]
  expect Model.new(cells) fails Circular { .. }
}

fn copy_of(base: CellId) -> Definition { :formula([Term { base }]) }

// Cell 2 reads cell 1, which reads cell 0.
fn chain() -> Model {
  Model.new([amount("x", 5), formula("p", [Term { base: 0 }]), formula("q", [Term { base: 1 }])])
}

test "a round can turn a link around, and change which formulas are totals" {
  model = Frozen.of(chain())
  turn = EditRound {
    redefined: Map.of_pairs([(CellId(1), copy_of(2)), (2, copy_of(3))]),
    added: [amount("y", 7)],
    edits: [Edit { cell: 3, value: :amount(7) }],
  }

  drop = EditRound { redefined: Map.of_pairs([(CellId(1), Definition.dropped)]) }
  expect calculate(model, [model.opening_round(), turn, drop]).map(row => copy row.value) == [
    [Total { cell: 2, value: :amount(5) }],
    [Total { cell: 1, value: :amount(7) }],
    [Total { cell: 2, value: :amount(7) }],
  ]
}

test "a round that would make a circle changes nothing" {
  var model = chain()
  circle = EditRound { redefined: Map.of_pairs([(CellId(1), copy_of(2))]) }
  expect model.amend(circle) fails Circular { names: ["p", "q"] }
  expect model == chain()
}

test "a new formula doesn't touch the other readers of its input" {
  var model = chain()
  round = EditRound { added: [formula("r", [Term { base: 0 }])] }
  model.amend(round)
  expect model.touched_by(round).keys() == [3] and model.readers_of(0) == [1, 3]
}
