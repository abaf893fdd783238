// Makes up a city's budget file. Each department's programs hold the assumptions, while the
// payroll, purchasing and finance offices hold many of the formulas about them. Analysts work on a
// few programs for a while, and then turn to others.
import cli
import random
import ./money { Money, Percent }

pub type Departments = Int where 1 <= it <= 100
pub type Programs = Int where 1 <= it <= 1000
pub type Revisions = Int where 0 <= it <= 100_000

pub data Plan {
  departments: Departments = 10,
  programs: Programs = 40,     // programs in each department
  revisions: Revisions = 100,  // rounds of edits
  seed: Int = 1,
}

Plan is cli.Cli

const department_names: List<Text> = [
  "police", "fire", "parks", "libraries", "transit", "streets", "water", "housing", "health",
  "schools",
]

table Line  | typical_dollars: Int {
  salaries  | 900_000
  overtime  | 80_000
  supplies  | 150_000
  contracts | 400_000
  fees      | 200_000
}

table CityRate | cell: Str                | opening: Percent {
  pension      | "payroll.pension_rate"   | 14.25
  insurance    | "payroll.insurance_rate" | 18.5
  sales_tax    | "purchasing.sales_tax"   | 8.875
  overhead     | "finance.overhead_rate"  | 6
}

const analysts = 3
const programs_per_analyst = 4
const typical_revisions_per_topic = 60
const typical_revisions_per_rate_change = 30

type Writer { plan: Plan, rng: random.Rng, amounts: Map<Text, Money> = Map(), text: Text = "" }

pub fn generate(plan: Plan) -> Text {
  var writer = Writer { plan, rng: random.new(plan.seed) }
  writer.write_model()
  writer.write_edits()
  writer.text
}

fn department_name(department: Int) -> Text {
  name = department_names[department % department_names.size]
  if department < department_names.size {
    name
  } else {
    "{name}{department / department_names.size + 1}"
  }
}

fn program_name(department: Int, program: Int) -> Text {
  "{department_name(department)}.p{program + 1}"
}

fn Writer.line(edit self, line: Str) { @text.add("{line}\n") }

fn Writer.write_sum(edit self, name: Str, parts: [Text], term: fn(Str) -> Text) {
  @line("{name} = {parts.map(part => term(part)).join(" + ")}")
}

fn Writer.write_model(edit self) {
  for rate in CityRate.all { @line("{rate.cell} = {rate.opening}%") }

  departments = List.filled_by(@plan.departments, department_name)
  for department, name in departments {
    programs = List.filled_by(@plan.programs, program => program_name(department, program))
    for program in programs { @write_program(program) }
    @line("")
    @write_sum("payroll.{name}.benefits", programs, program => "payroll.{program}.benefits")
    @write_sum("{name}.spending", programs, program => "{program}.cost")
    @write_sum("{name}.fees", programs, program => "{program}.fees")
  }

  @line("")
  @write_sum("total city.benefits", departments, name => "payroll.{name}.benefits")
  @write_sum("total city.spending", departments, name => "{name}.spending")
  @write_sum("city.fees", departments, name => "{name}.fees")
  @line("total city.tax_levy = city.spending - city.fees\n")
}

fn Writer.write_program(edit self, name: Str) {
  @line("")
  for line in Line.all {
    cents = @rng.between(line.typical_dollars * 50, line.typical_dollars * 150)
    @line(@assign("{name}.{line.name}", Money.units(cents)))
  }

  // Some programs pay for a share of another's staff.
  borrowed = if @rng.below(8) == 0 { " + 5% of {@pick_programs(1)[0]}.pay" } else { "" }
  @line("""
    {name}.pay = {name}.salaries + {name}.overtime
    payroll.{name}.pension = payroll.pension_rate of {name}.pay
    payroll.{name}.insurance = payroll.insurance_rate of {name}.salaries
    payroll.{name}.benefits = payroll.{name}.pension + payroll.{name}.insurance + 7.65% of {name}.pay
    purchasing.{name}.orders = {name}.supplies + {name}.contracts
    purchasing.{name}.billed = purchasing.{name}.orders + purchasing.sales_tax of {name}.supplies
    {name}.direct = {name}.pay + payroll.{name}.benefits + purchasing.{name}.billed{borrowed}
    finance.{name}.overhead = finance.overhead_rate of {name}.direct
    {name}.cost = {name}.direct + finance.{name}.overhead
    """)
}

fn Writer.assign(edit self, cell: Str, amount: Money) -> Text {
  @amounts[cell] = amount
  "{cell} = {amount}"
}

// They're all in one department, and may repeat.
fn Writer.pick_programs(edit self, count: Size) -> List<Text> {
  department = @rng.below(@plan.departments)
  List.filled_by(count, _ => program_name(department, @rng.below(@plan.programs)))
}

fn Writer.write_edits(edit self) {
  var topics = List.filled_by(analysts, _ => @pick_programs(programs_per_analyst))
  for _ in 0..@plan.revisions {
    var programs = Set<Text>()
    for edit topic in topics {
      if @rng.below(typical_revisions_per_topic) == 0 {
        topic = @pick_programs(programs_per_analyst)
      }

      programs.extend(@rng.sample(topic, 2))
    }

    var edits = programs.map(program => @edit_program(program))
    if @rng.below(typical_revisions_per_rate_change) == 0 {
      rate = CityRate.all[@rng.below(CityRate.all.size)]
      edits.push("{rate.cell} = {rate.opening + Percent.units(@rng.between(-20, 20) * 500)}%")
    }

    @line("edit {edits.join(", ")}")
  }
}

// A transfer between two lines leaves their sum as it was, so that its readers hear "unchanged".
fn Writer.edit_program(edit self, name: Str) -> Text {
  if @rng.below(5) == 0 {
    transfer = @small_change("{name}.overtime")
    return "{@adjust("{name}.overtime", transfer)}, {@adjust("{name}.salaries", -transfer)}"
  }

  cell = "{name}.{Line.all[@rng.below(Line.all.size)].name}"
  @adjust(cell, @small_change(cell))
}

// It's at most 5% of the cell's amount, either way.
fn Writer.small_change(edit self, cell: Str) -> Money {
  limit = @amounts[cell].units.abs() / 20
  Money.units(@rng.between(-limit, limit))
}

fn Writer.adjust(edit self, cell: Str, change: Money) -> Text {
  @assign(cell, @amounts[cell] + change)
}
