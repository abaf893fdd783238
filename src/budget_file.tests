import random
import ./amended_samples { amended }
import ./samples

const sample = """
  # A formula may come before its inputs.
  total parks.cost = parks.wages + payroll.pension - 2% of parks.fees
  city.surplus = -parks.cost
  payroll.pension = payroll.rate of parks.wages
  payroll.rate = 12.5%  # of wages
  parks.wages = 1000
  parks.fees = -50.25

  edit parks.wages = 2000.08, payroll.rate = 10%
  """

const amendment =
  "\nedit add total a.b = 5% of parks.wages, drop parks.fees, parks.cost = a.b + payroll.pension"

fn problem(text: Str) -> Text {
  _ = parse(text) catch e { return e.message }
  "none"
}

test "a file gives a model and a round of edits for each revision" {
  budget = parse(sample)
  expect samples.values_in(budget.calculate())
    == [[:amount(1126.01), :amount(-1126.01)], [:amount(2201.10), :amount(-2201.10)]]
}

test "a mistake is reported with its line" {
  start = "a.x = 1\na.rate = 5%\na.sum = a.x\n"
  for (line, message) in [
    ("wages = 1", "expected a name such as parks.wages"),
    ("a.x = 2", "a.x is defined twice"),
    ("a.y = a.z", "a.z isn't defined"),
    ("a.y = a.x +", "expected a name such as parks.wages"),
    ("a.y = a.rate", "a.rate is a percentage, not an amount"),
    ("a.y = a.x of a.x", "a.x is an amount, not a percentage"),
    ("a.y = a.sum of a.x", "a.sum is an amount, not a percentage"),
    ("a.y = 5% a.x", "expected `of`"),
    ("a.y = a.x + 5", "an amount in a formula needs a name and a line of its own"),
    ("a.y = 0.001", "expected an amount in range, with at most 2 decimal places"),
    ("a.y = 92233720368547758.08", "expected an amount in range, with at most 2 decimal places"),
    ("a.y = 0.00001%", "expected a percentage in range, with at most 4 decimal places"),
    ("total a.y = 1", "only a formula can be a total"),
    ("edit a.sum = 1", "a.sum is a formula, not an amount"),
    ("edit a.x = 1%", "a.x is an amount, not a percentage"),
    ("edit a.x = 1, a.x = 2", "a.x is edited twice in one revision"),
    ("edit a.x = 2 a.rate = 6%", "expected the end"),
    ("edit a.x = a.sum", "a.x is an amount, not a formula"),
    ("edit a.rate = 5", "a.rate is a percentage, not an amount"),
    ("edit a.y = 1", "a.y isn't defined"),
    ("edit drop a.y", "a.y isn't defined"),
    ("edit add a.y = a.z", "a.z isn't defined"),
    ("edit add a.x = 1", "a.x is defined twice"),
    ("edit add a.y = 1, add a.y = 1", "a.y is defined twice"),
    ("edit drop a.rate, add a.rate = 1%", "a.rate is defined twice"),
    ("edit add a.y = 1, a.y = 2", "a.y is edited twice in one revision"),
    ("edit drop a.y, add a.y = 1", "a.y is edited twice in one revision"),
    ("edit a.rate = 1%, drop a.rate", "a.rate is edited twice in one revision"),
    ("edit drop a.rate, drop a.rate", "a.rate is edited twice in one revision"),
    ("edit a.sum = a.x, a.sum = -a.x", "a.sum is edited twice in one revision"),
    ("edit add total a.y = 1", "a.y is an assumption, and only a formula can be a total"),
    ("edit total a.sum = a.x", "expected a name such as parks.wages"),
    ("edit drop a.rate = 1%", "expected the end"),
    ("edit a.sum = a.rate", "a.rate is a percentage, not an amount"),
    ("edit a.sum = a.y of a.x, add a.y = 1", "a.y is an amount, not a percentage"),
    ("edit drop a.x", "a.x is dropped, but a.sum reads it"),
    ("edit add a.y = a.rate of a.x, drop a.rate", "a.rate is dropped, but a.y reads it"),
    ("edit drop a.sum", "the model has no formulas"),
    ("edit a.sum = a.sum", "these formulas read each other in a circle: a.sum"),
    ("edit add a.y = a.sum, a.sum = a.y", "these formulas read each other in a circle: a.sum, a.y"),
  ] {
    expect problem(start + line) == "line 4: {message}"
  }
}

test "a name is known only from the round that adds it to the one that drops it" {
  start = "a.x = 1\na.sum = a.x\n"
  expect problem(start + "edit a.sum = a.y\nedit add a.y = 1") == "line 3: a.y isn't defined"
  expect problem(start + "edit add a.y = 1\na.z = a.y") == "line 4: a.y isn't defined"
  expect problem(start + "a.y = 1\nedit drop a.y\nedit a.y = 2") == "line 5: a.y isn't defined"
}

expect problem("add.x = 1\ndrop.y = add.x\nedit add.x = 2, drop.y = -add.x, add total.z = 1")
  == "none"

test "a mistake isn't blamed on an earlier line that reads its cell" {
  expect problem("a.z = a.y\na.x = 100\na.y = a.x + 5%") == "line 3: expected `of`"
  expect problem("a.z = a.rate of a.x\na.x = 100\na.rate = 5%,") == "line 3: expected the end"
  expect problem("a.z = a.rate of a.x\na.x = 100\na.rate = 5% of").starts_with("line 3: ")
}

test "whatever order the lines are in, a malformed one is the one that's named" (seed: Int) {
  var rng = random.new(seed), lines = samples.sample(seed).text.lines().map(line => Text(line))
  rng.shuffle(edit lines)
  for ending in [" +", " + 5%", "%%", ",", " of", " x"] {
    at = rng.below(lines.size)
    var damaged = copy lines
    damaged[at].add(ending)
    expect problem(damaged.join("\n")).starts_with("line {at + 1}: ")
  }
}

expect problem("") == "the model has no formulas"
expect problem("a.x = a.y\na.y = a.x") == "these formulas read each other in a circle: a.x, a.y"

test "a damaged file is refused or calculated, without a panic" (position: u16, new_byte: u8?) {
  var damaged = concat([sample, amendment])
  index = Int(position) % damaged.size
  if new_byte is some(byte) { damaged[index] = byte } else { damaged.truncate(index) }
  budget = parse(damaged.utf8_lossy()) catch _ { return }
  expect budget.calculate().size == budget.rounds.size
}

test "amendments are taken or refused, and calculated, as a slow model does" (seed: Int) {
  given = amended(seed)
  expect parse(given.text).calculate() == given.totals
  for file in given.mistakes {
    expect problem(file).starts_with("line {file.lines().size}: ")
  }
}

table Ending | text: Str {
  lf         | "\n"
  cr_lf      | "\r\n"
  cr         | "\r"
  cr_cr_lf   | "\r\r\n"
  lf_cr      | "\n\r"
}

table Line       | text: Str {
  blank          | ""
  comment        | "# é"
  edits          | "edit a.x = 2"
  edits_and_note | "edit a.x = 3 # note"
  mistaken       | "a.z = +"
}

test "whatever ends its lines, a file means what an editor shows, or is refused for that" (
  lines: List<(Line, Ending)>,
) {
  start = "a.x = 1\na.y = a.x\n"
  file = start + lines.map(((line, ending)) => line.text + ending.text).join("")
  shown = file.replace("\r\n", "\n").trim_suffix("\r")
  if shown.cut('\r') is (before, some(_)) {
    expect problem(file)
      == "line {before.count("\n") + 1}: a carriage return has no line feed after it"
  } else if lines.any(((line, _)) => line is :mistaken) {
    expect problem(file) == problem(shown) and problem(file) != "none"
  } else {
    expect parse(file).calculate() == parse(shown).calculate()
    expect parse(file).rounds.size == 1 + file.count("edit")
  }
}
