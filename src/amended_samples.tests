// Random budgets with amendments, and a slow model of them that's written from the rules. It goes
// by names, checks each revision afresh, and shares no code with the program.
import random
import ./model { CellId, Row, Total }
import ./money { Money, Percent }
import ./samples { as_value, fits, pick, pick_amount, rates, share_of }

pub data Amended {
  text: Text,
  departments: Size,  // in the opening budget
  totals: List<Row>,
  links: List<Set<(CellId, CellId)>>,  // each revision's inputs and readers
  formulas: List<CellId>,              // in the last revision
  fullest: Size,                       // with a node for each opening department, and no moves
  mistakes: List<Text>,                // files whose last line has to be refused
}

type Share = all | fixed(Int) | by_rate(Text)
type Part { sign: Int, share: Share, base: Text }
type Content = amount(Int) | rate(Int) | formula(List<Part>)
type Kind = amount | rate | formula
type Line { id: CellId, content: Content, is_marked: Bool }
type Change = add(Content, Bool) | set(Content) | drop
type Item { name: Text, change: Change }
type Book { lines: Map<Text, Line> = Map(), count: Int = 0, departments: Set<Text> = Set() }

fn Content.kind(self) -> Kind {
  match self {
    :amount(_) => :amount
    :rate(_) => :rate
    :formula(_) => :formula
  }
}

fn Content.reads(self) -> List<Text> {
  :formula(parts) = self else return []
  parts.map(part => part.base)
    + parts.filter_map(part => if part.share is :by_rate(name) { Text(name) } else { none })
}

fn Content.text(self) -> Text {
  match self {
    :amount(cents) => "{Money.units(cents)}"
    :rate(units) => "{Percent.units(units)}%"
    :formula(parts) => parts.map(part => part.text()).join(" ").trim_prefix("+ ")
  }
}

fn Part.text(self) -> Text {
  share = match @share {
    :all => ""
    :fixed(rate) => "{Percent.units(rate)}% of "
    :by_rate(name) => "{name} of "
  }

  "{if @sign < 0 { "-" } else { "+" }} {share}{@base}"
}

fn Item.text(self) -> Text {
  match @change {
    :add(content, is_marked) =>
      "add {if is_marked { "total " } else { "" }}{@name} = {content.text()}"
    :set(content) => "{@name} = {content.text()}"
    :drop => "drop {@name}"
  }
}

// Returns none if the round has to be refused.
fn Book.after(take self, items: [Item]) -> Book? {
  if Set.of(items.map(item => item.name)).size < items.size { return none }
  for item in items {
    match (item.change, @lines.get(item.name)) {
      (:add(content, is_marked), none) => {
        @lines[item.name] = Line { id: CellId(@count), content, is_marked }
        @count += 1
        @departments.add(item.name.cut('.').0)
      }
      (:set(content), some(line)) if content.kind() == line.content.kind() =>
        @lines[item.name].content = content
      (:drop, some(_)) => @lines.retain((name, _) => name != item.name)
      else => return none
    }
  }

  if @formulas().is_empty() or @values() is none { none } else { self }
}

fn Book.formulas(self) -> List<Text> { @named(content => content is :formula(_)) }

fn Book.named(self, is_wanted: fn(Content) -> Bool) -> List<Text> {
  @lines.keys().filter(name => is_wanted(@lines[name].content))
}

fn Book.readers(self, name: Str) -> List<Text> { @named(content => content.reads().has(name)) }

// Returns none if a name is undefined or of the wrong kind, or there's a circle.
fn Book.values(self) -> Map<Text, i128?>? {
  var values = Map<Text, i128?>()
  while values.size < @lines.size {
    known = values.size
    for name, line in @lines {
      if values.has(name) or not line.content.reads().all(input => values.has(input)) { continue }
      values[name] = match line.content {
        :amount(units) | :rate(units) => i128(units)
        :formula(parts) => {
          if not parts.all(part => @has_right_kinds(part)) { return none }
          sum_of(parts, values)
        }
      }
    }

    if values.size == known { return none }
  }

  values
}

fn Book.has_right_kinds(self, part: Part) -> Bool {
  if part.share is :by_rate(name) and @lines[name].content is not :rate(_) { return false }
  @lines[part.base].content is not :rate(_)
}

fn sum_of(parts: [Part], values: Map<Text, i128?>) -> i128? {
  var sum = i128(0)
  for part in parts {
    millionths: i128 = match part.share {
      :all => 1_000_000
      :fixed(rate) => i128(rate)
      :by_rate(name) => try values[name]
    }

    sum += part.sign * (try share_of(try values[part.base], millionths))
  }

  fits(sum)
}

fn Book.fullest(self, node_count: Size) -> Size {
  var loads = List<Size>.filled(node_count, 0)
  for name in @formulas() {
    turn = @departments.position(name.cut('.').0) else panic("every department is listed")
    loads[turn % node_count] += 1
  }

  loads.max() else panic("there's a node")
}

fn Amended.record(edit self, book: Book) {
  values = book.values() else panic("the round was accepted")
  formulas = book.formulas()
  var links = Set<(CellId, CellId)>()
  for name in formulas {
    line = book.lines[name]
    links.extend(line.content.reads().map(input => (book.lines[input].id, line.id)))
  }

  shown = formulas.filter(name => {
    book.lines[name].is_marked or not links.any(((input, _)) => input == book.lines[name].id)
  })

  row = shown.map(name => Total { cell: book.lines[name].id, value: as_value(values[name]) })
  @totals.push(Frozen.of(row))
  @links.push(links)
  @fullest = max(@fullest, book.fullest(@departments))
  @formulas = formulas.map(name => book.lines[name].id)
}

// Few names are used, so that dropped ones come back.
fn random_name(edit rng: random.Rng) -> Text { "d{rng.below(7)}.c{rng.below(6)}" }

fn one_of(edit rng: random.Rng, names: [Text]) -> Text {
  if rng.below(40) == 0 or names.is_empty() {
    random_name(edit rng)
  } else {
    names[rng.below(names.size)]
  }
}

// It's usually one that this budget could take.
fn Book.random_content(self, edit rng: random.Rng, kind: Kind) -> Content {
  match kind {
    :amount => :amount(pick_amount(edit rng))
    :rate => :rate(pick(edit rng, rates))
    :formula => :formula(List.filled_by(rng.between(1, 3), _ => @random_part(edit rng)))
  }
}

fn Book.random_part(self, edit rng: random.Rng) -> Part {
  share: Share = match rng.below(6) {
    0 => :fixed(pick(edit rng, rates).abs())
    1 => :by_rate(one_of(edit rng, @named(content => content is :rate(_))))
    else => :all
  }

  base = one_of(edit rng, @named(content => content is not :rate(_)))
  Part { sign: pick(edit rng, [1, 1, -1]), share, base }
}

fn Book.random_edit(self, edit rng: random.Rng, name: Str) -> Item {
  kind = if @lines.get(name) is some(line) and rng.below(40) > 0 {
    line.content.kind()
  } else {
    pick(edit rng, Kind.all)
  }

  Item { name, change: :set(@random_content(edit rng, kind)) }
}

fn Book.random_addition(self, edit rng: random.Rng, name: Str, kind: Kind) -> Item {
  Item {
    name,
    change: :add(@random_content(edit rng, kind), kind is :formula and rng.below(6) == 0),
  }
}

fn Book.random_drop(self, edit rng: random.Rng, name: Str) -> List<Item> {
  [Item { name, change: :drop }] + @readers(name).map(reader => @random_edit(edit rng, reader))
}

const added_kinds = [Kind.amount, :rate, :formula, :formula, :formula]

fn Book.random_amendment(self, edit rng: random.Rng) -> List<Item> {
  match rng.below(9) {
    0 | 1 => [@random_edit(edit rng, one_of(edit rng, @formulas()))]
    2 | 3 | 4 => {
      addition = @random_addition(edit rng, random_name(edit rng), pick(edit rng, added_kinds))
      grown = @after([addition]) else return [addition]
      [addition]
        + rng.sample(@formulas(), rng.below(2)).map(name => grown.random_edit(edit rng, name))
    }
    5 | 6 => {
      name = one_of(edit rng, @formulas())
      successor = "{name.cut('.').0}.c{rng.below(12)}"
      @random_drop(edit rng, name) + [@random_addition(edit rng, successor, :formula)]
    }
    else => @random_drop(edit rng, one_of(edit rng, @lines.keys()))
  }
}

pub fn amended(seed: Int) -> Amended {
  var rng = random.new(seed), book = Book {}, text = ""
  departments = rng.between(1, 5)
  assumptions = rng.between(3, 7)
  size = assumptions + rng.between(1, 12)
  while book.lines.size < size {
    at = book.lines.size
    kind: Kind = if at == 0 { :rate } else if at < assumptions { :amount } else { :formula }
    item = book.random_addition(edit rng, "d{rng.below(departments)}.c{at}", kind)
    :add(content, is_marked) = item.change else panic("it's an addition")
    if kind is :formula and book.after([item]) is none { continue }
    book.lines[item.name] = Line { id: CellId(at), content, is_marked }
    book.count += 1
    book.departments.add(item.name.cut('.').0)
    text.add("{item.text().trim_prefix("add ")}\n")
  }

  var sample = Amended {
    text,
    departments: book.departments.size,
    totals: [],
    links: [],
    formulas: [],
    fullest: 0,
    mistakes: [],
  }

  var focus = Text(book.lines.key_at(1))
  sample.record(book)
  rounds_per_amendment = pick(edit rng, [1, 3, 8])
  may_grow = rng.below(3) == 0  // Otherwise the nodes fill up to the fullest, and stay that way.
  for _ in 0..rng.between(1, 100) {
    if rng.below(12) == 0 or not book.lines.has(focus) {
      focus = one_of(edit rng, book.named(content => content is :amount(_)))
    }

    var items: List<Item> = [book.random_edit(edit rng, focus)]
    if rng.below(rounds_per_amendment) == 0 {
      if rng.below(4) == 0 { items.clear() }
      for _ in 0..rng.between(1, 2) { items.append(book.random_amendment(edit rng)) }
    }

    rng.shuffle(edit items)
    line = "edit {items.map(item => item.text()).join(", ")}\n"
    if book.after(items) is some(next) {
      if not may_grow and next.fullest(sample.departments) > sample.fullest { continue }
      book = next
      sample.text.add(line)
      sample.record(book)
    } else {
      sample.mistakes.push(sample.text + line)
    }
  }

  sample
}
