// The grammar of one line of a budget file. Names are left as they're written, since a cell may be
// defined on a later line.
import scan
import ./model { Value }
import ./money { Money, Percent }

// A mistake in a budget file.
pub data Invalid { message: Text }

const name_characters = ascii_set_where(c => c.is_letter() or c.is_digit() or c == '_' or c == '.')
const number_characters = ascii_set("0123456789.")

// An `edit` line's items are read later, so that mistakes in the opening budget come first.
pub type Line = blank | cell(Declaration) | round(items: Str)

pub data Declaration { name: Str, is_marked_total: Bool, written: Written }
pub type Written = assumption(Value) | formula(List<WrittenTerm>)
pub data WrittenTerm { base: Str, rate: WrittenRate, is_subtracted: Bool }
pub type WrittenRate = whole | fixed(Percent) | cell(Str)

// One of the parts of an `edit` line.
pub type Item = add(Declaration) | set(Str, Written) | drop(Str)

pub fn parse_line(line: Str) -> Line {
  var input = scan.new(line.cut('#').0)
  if input.skip_to_token() is none { return :blank }
  if input.eat_keyword("edit", name_characters) { return :round(input.rest) }
  :cell(parse_declaration(input.rest))
}

pub fn parse_items(text: Str) -> List<Item> { text.split(',').map(item => parse_item(item)) }

fn parse_item(text: Str) -> Item {
  // After a missing comma, the next item would otherwise be read as part of a formula.
  if text.count("=") > 1 { fail Invalid { message: "expected the end" } }

  var input = scan.new(text)
  if input.eat_keyword("add", name_characters) { return :add(parse_declaration(input.rest)) }

  is_drop = input.eat_keyword("drop", name_characters)
  name = parse_name(edit input)
  if is_drop {
    input.expect_end()
    return :drop(name)
  }

  input.expect_token("=")
  :set(name, parse_definition(input.rest))
}

fn parse_declaration(text: Str) -> Declaration {
  var input = scan.new(text)
  is_marked_total = input.eat_keyword("total", name_characters)
  name = parse_name(edit input)
  input.expect_token("=")
  Declaration { name, is_marked_total, written: parse_definition(input.rest) }
}

fn parse_definition(text: Str) -> Written {
  var input = scan.new(text)
  written: Written = if text.bytes.any(c => c.is_letter()) {
    :formula(parse_terms(edit input))
  } else {
    :assumption(parse_value(edit input))
  }

  input.expect_end()
  written
}

fn parse_terms(edit input: scan.Scanner) -> List<WrittenTerm> {
  var terms = List<WrittenTerm>(), is_subtracted = input.eat_token("-")
  loop {
    terms.push(parse_term(edit input, is_subtracted))
    is_subtracted = input.eat_token("-")
    if not is_subtracted and not input.eat_token("+") { return terms }
  }
}

fn parse_term(edit input: scan.Scanner, is_subtracted: Bool) -> WrittenTerm {
  var rate = WrittenRate.whole
  if input.skip_to_token() is some(first) and number_characters.has(first) {
    :percent(fixed) = parse_value(edit input)
      else fail Invalid { message: "an amount in a formula needs a name and a line of its own" }

    if not input.eat_keyword("of", name_characters) { fail Invalid { message: "expected `of`" } }
    rate = :fixed(fixed)
  }

  var base = parse_name(edit input)
  if rate is :whole and input.eat_keyword("of", name_characters) {
    rate = :cell(base)
    base = parse_name(edit input)
  }

  WrittenTerm { base, rate, is_subtracted }
}

fn parse_value(edit input: scan.Scanner) -> Value {
  sign = if input.eat_token("-") { "-" } else { "" }
  number = sign + input.eat_word(number_characters)
  if input.eat_token("%") {
    return :percent(Percent.read(number) else fail Invalid {
      message: "expected a percentage in range, with at most 4 decimal places",
    })
  }

  :amount(Money.read(number)
    else fail Invalid { message: "expected an amount in range, with at most 2 decimal places" })
}

fn parse_name(edit input: scan.Scanner) -> Str {
  name = input.eat_word(name_characters)
  is_well_formed = name.get(0) is some(first)
    and first.is_letter()
    and name.has('.')
    and name.split('.').all(part => not part.is_empty())
  if not is_well_formed {
    fail Invalid { message: "expected a name such as parks.wages" }
  }

  name
}
