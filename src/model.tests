import ./samples

fn amount(name: Str, value: Money) -> Cell {
  Cell { name, definition: :assumption(:amount(value)) }
}

fn formula(name: Str, terms: List<Term>) -> Cell { Cell { name, definition: :formula(terms) } }

const largest = Money.units(Int.max_value())

test "formulas are worked out after their inputs, for each revision" {
  model = Model.new([
    formula("cost", [Term { base: 2 }, Term { base: 1 }]),
    formula("pension", [Term { base: 2, rate: :cell(3) }]),
    amount("wages", 1000),
    Cell { name: "rate", definition: :assumption(:percent(12.5)) },
  ])
  rounds = [model.opening_round(), EditRound { edits: [Edit { cell: 2, value: :amount(0.04) }] }]
  expect model.totals == [0] and model.readers_of(2) == [0, 1]
  expect samples.values_in(calculate(Frozen.of(model), rounds))
    == [[:amount(1125)], [:amount(0.05)]]
}

test "each percentage is rounded before it's added" {
  half = Term { base: 0, rate: :fixed(50) }
  expect evaluate([half, half], _ => :amount(0.01)) == :amount(0.02)
}

test "only a result that's too large overflows, and it spreads" {
  plus = Term { base: 0 }
  minus = Term { base: 0, is_subtracted: true }
  expect evaluate([plus, plus, minus], _ => :amount(largest)) == :amount(largest)
  expect evaluate([plus, plus], _ => :amount(largest)) == :overflow
  expect evaluate([plus, minus], _ => :overflow) == :overflow
}

test "the range is one cent wider below zero, for a sum and for a term" {
  smallest = Money.units(Int.min_value())
  expect evaluate([Term { base: 0 }], _ => :amount(smallest)) == :amount(smallest)
  expect evaluate([Term { base: 0, is_subtracted: true }], _ => :amount(smallest)) == :overflow

  doubled = Term { base: 0, rate: :fixed(200) }
  expect evaluate([doubled, Term { ..doubled, is_subtracted: true }], _ => :amount(largest))
    == :overflow
}

test "formulas can't read each other in a circle" {
  cells = [formula("a", [Term { base: 1 }]), formula("b", [Term { base: 0 }])]
  expect Model.new(cells) fails Circular { .. }
}
