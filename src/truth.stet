// What the right answers are. Only claims use these definitions, and they call none of the code
// that they judge, so a slip in that code can't change them too.
import ./model { CellId, Term, Value }
import ./money { Money }

// Each cell's value, by its position in the model.
pub type Sheet = List<Value?>

pub spec fn value_in(sheet: [Value?], cell: CellId) -> Value? {
  if 0 <= Int(cell) < sheet.size { sheet[Int(cell)] } else { none }
}

pub spec fn is_read_by(cell: CellId, terms: [Term]) -> Bool {
  any term in terms {
    term.base == cell or (term.rate is :cell(rate) and rate == cell)
  }
}

// Returns a formula's value, given its inputs'. Each term is rounded to the cent, and the terms are
// added exactly. It overflows if an input has, or if a term or the sum is too large to be Money.
pub spec fn worked_out(terms: [Term], sheet: [Value?]) -> Value {
  if not terms.all(term => is_in_range(term, sheet)) { return :overflow }
  cents = terms.sum(term => signed_cents(term, sheet))
  if fits(cents) { :amount(Money.units(cents)) } else { :overflow }
}

pub spec fn is_in_range(term: Term, sheet: [Value?]) -> Bool {
  value_in(sheet, term.base) is some(:amount(_)) and fits(cents_of(term, sheet))
}

pub spec fn signed_cents(term: Term, sheet: [Value?]) -> Int {
  if term.is_subtracted { -cents_of(term, sheet) } else { cents_of(term, sheet) }
}

// A percentage's units are millionths of the whole.
pub spec fn cents_of(term: Term, sheet: [Value?]) -> Int {
  some(:amount(base)) = value_in(sheet, term.base) else return 0
  match term.rate {
    :whole => base.units
    :fixed(rate) => nearest_cent(base.units * rate.units)
    :cell(cell) => {
      some(:percent(rate)) = value_in(sheet, cell) else return 0
      nearest_cent(base.units * rate.units)
    }
  }
}

// A half cent goes away from zero.
pub spec fn nearest_cent(millionths: Int) -> Int {
  (if millionths < 0 { millionths - 500_000 } else { millionths + 500_000 }) / 1_000_000
}

pub spec fn fits(cents: Int) -> Bool { Int.min_value() <= cents <= Int.max_value() }
