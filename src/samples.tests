// Random budgets for tests, with totals from plain arithmetic that shares no code with the program.
import random
import ./model { CellId, Row, Total, Value }
import ./money { Money, Percent }

pub data Sample { text: Text, departments: Size, totals: List<Row> }

type Share = all | fixed(Int) | by_rate(Int)
type Part { sign: Int, share: Share, base: Int }

const rate_count = 2

// Few amounts are used, so that edits often cancel out, change nothing or land on a half cent.
const amounts = [0, 1, -1, 3, 250, -250, 99_999, 1_234_567_891]
pub const rates = [0, 1, 125_000, 500_000, -500_000, 1_000_000, 2_500_000]

pub fn pick<T: Copy>(edit rng: random.Rng, choices: [T]) -> T { choices[rng.below(choices.size)] }

pub fn pick_amount(edit rng: random.Rng) -> Int {
  if rng.below(200) == 0 { Int.max_value() } else { pick(edit rng, amounts) }
}

pub fn fits(cents: i128) -> i128? {
  if Int.of(cents) is none { none } else { cents }
}

pub fn share_of(cents: i128, millionths: i128) -> i128? {
  exact = cents * millionths
  fits((if exact < 0 { exact - 500_000 } else { exact + 500_000 }) / 1_000_000)
}

fn sum_of(parts: [Part], values: [i128?]) -> i128? {
  var sum = i128(0)
  for part in parts {
    millionths: i128 = match part.share {
      :all => 1_000_000
      :fixed(rate) => i128(rate)
      :by_rate(cell) => try values[cell]
    }

    sum += part.sign * (try share_of(try values[part.base], millionths))
  }

  fits(sum)
}

// The cells are numbered with the rates first, then the amounts, and then the formulas.
pub fn sample(seed: Int) -> Sample {
  var rng = random.new(seed)
  departments = rng.between(1, 5)
  first_formula = rate_count + rng.between(3, 8)
  size = first_formula + rng.between(1, 24)
  names = List.filled_by(
    size,
    at => "d{if at < 5 { at % departments } else { rng.below(departments) }}.c{at}",
  )

  var text = "", values = List<i128?>.filled(size, none)
  for cell in 0..first_formula { text.add("{assign(edit rng, cell, names, edit values)}\n") }

  var formulas = List<List<Part>>(), is_marked = List.filled(size, false), is_read = copy is_marked
  for cell in first_formula..size {
    parts = List.filled_by(rng.between(1, 3), _ => random_part(edit rng, cell))
    for part in parts { is_read[part.base] = true }
    is_marked[cell] = rng.below(6) == 0
    written = parts.map(part => part_text(part, names)).join(" ").trim_prefix("+ ")
    text.add("{if is_marked[cell] { "total " } else { "" }}{names[cell]} = {written}\n")
    formulas.push(parts)
  }

  var totals = List<Row>(), focus = 0
  for revision in 0..rng.between(1, 60) {
    if revision > 0 {
      if rng.below(12) == 0 { focus = rng.below(first_formula) }
      edited = Set.of([focus, rng.below(first_formula)]).into_list()
      text.add("edit {edited.map(cell => assign(edit rng, cell, names, edit values)).join(", ")}\n")
    }

    var shown = List<Total>()
    for at, parts in formulas {
      cell = first_formula + at
      values[cell] = sum_of(parts, values)
      if is_marked[cell] or not is_read[cell] {
        shown.push(Total { cell: CellId(cell), value: as_value(values[cell]) })
      }
    }

    totals.push(Frozen.of(shown))
  }

  Sample { text, departments, totals }
}

pub fn as_value(cents: i128?) -> Value { :amount(Money.units(Int(cents else return :overflow))) }

// Returns the rows without saying which cell each value is of.
pub fn values_in(rows: [Row]) -> List<List<Value>> {
  rows.map(row => row.map(total => total.value))
}

fn assign(edit rng: random.Rng, cell: Int, names: [Text], edit values: [i128?]) -> Text {
  units = if cell < rate_count { pick(edit rng, rates) } else { pick_amount(edit rng) }
  values[cell] = i128(units)
  "{names[cell]} = {if cell < rate_count { "{Percent.units(units)}%" } else { "{Money.units(units)}" }}"
}

fn random_part(edit rng: random.Rng, before: Int) -> Part {
  share: Share = match rng.below(4) {
    0 => :fixed(pick(edit rng, rates).abs())
    1 => :by_rate(rng.below(rate_count))
    else => :all
  }

  Part { sign: pick(edit rng, [1, 1, -1]), share, base: rng.between(rate_count, before - 1) }
}

fn part_text(part: Part, names: [Text]) -> Text {
  share = match part.share {
    :all => ""
    :fixed(rate) => "{Percent.units(rate)}% of "
    :by_rate(cell) => "{names[cell]} of "
  }

  "{if part.sign < 0 { "-" } else { "+" }} {share}{names[part.base]}"
}

// Returns some of the departments that samples can have.
pub fn pins(seed: Int) -> List<Text> {
  var rng = random.new(seed)
  rng.sample(List.filled_by(7, at => "d{at}"), rng.between(1, 5))
}

// Returns the cells of those departments, given every cell's name.
pub fn cells_of(names: [Str], departments: [Text]) -> Set<CellId> {
  ids = List.filled_by(names.size, at => CellId(at))
  Set.of(ids.filter(id => departments.any(each => names[Int(id)].starts_with("{each}."))))
}
