import cli
import io
import system
import ./budget { Budget }
import ./budget_file
import ./city
import ./comparison
import ./directory { Directory }
import ./network { Chance, Delay, Faults }
import ./node { Policy, WindowLength }
import ./report
import ./simulation { CrashCount, Pace, Scenario }

// Recalculates a budget model on simulated nodes, which move formulas toward their inputs.
type Command =
  | run(file: cli.FileOrDash, Options)  // show each revision's totals, worked out on the nodes
  | calculate(file: cli.FileOrDash)     // show each revision's totals, worked out on one machine
  | city(city.Plan)                     // print a made-up city's budget file

Command is cli.Cli

const usual_node_count = 6

type NodeCount = Int where it >= 1

data Options {
  // at most one for each opening department (6 by default, if there are that many)
  nodes: NodeCount?,
  // formulas that a node can hold (by default, a quarter more than the fullest would ever have)
  capacity: Size?,
  // departments, with commas, whose formulas stay on their node (or where a new one finds room)
  pin: List<Text>,
  window: WindowLength = 16,  // how many revisions' traffic a move is based on
  loss: Chance = 5,           // percent of packets that are lost
  repeats: Chance = 2,        // percent of packets that arrive twice
  delay: Delay = 10,          // the most milliseconds that a packet takes
  crashes: CrashCount = 10,   // crashes to try (one is skipped if its machine is down)
  pace: Pace = 20,            // milliseconds between rounds of edits
  seed: Int = 1,              // chooses the faults
  list_moves: Bool,           // name the formulas in each move
}

Options is cli.Cli { pin as "--pin NAMES" }

type Failure { exit_code: u8, message: Text }

fn refusal(message: Str) -> Failure { Failure { exit_code: 2, message } }

fn read_budget(file: cli.FileOrDash) -> Budget {
  bytes = io.reader_or_stdin(file.path()).read_all() catch e { fail refusal("{e}") }
  text = bytes.utf8() else fail refusal("the budget isn't UTF-8")
  budget_file.parse(text) catch e { fail refusal(e.message) }
}

fn pins_for(given: Budget, lists: [Text]) -> Set<Text> {
  pins = Set.of(lists.flat_map(list => list.split(',').map(name => Text(name))))
  if pins.has("") { fail refusal("--pin has an empty name") }
  if pins.is_empty() { return pins }

  departments = given.departments()
  if pins.keys().first_where(name => not departments.has(name)) is some(name) {
    fail refusal("--pin names {name}, which isn't a department")
  }

  pins
}

fn scenario_for(given: Budget, options: Options) -> Scenario {
  model = given.model
  departments = model.departments().size
  node_count = options.nodes else min(usual_node_count, departments)
  if node_count > departments {
    fail refusal("--nodes can't be above {departments}, the number of departments")
  }

  directory = Directory.new(model, node_count, pins_for(given, options.pin))
  fullest = directory.peak_load(model, given.rounds)
  capacity = options.capacity else (fullest + fullest.ceil_div(4))
  if capacity < fullest {
    when = if fullest == directory.peak_load(model) { "starts with" } else { "is amended to have" }
    fail refusal("--capacity can't be below {fullest}, the number of formulas that a node {when}")
  }

  Scenario {
    directory,
    policy: Policy { capacity, window: options.window },
    faults: Faults { loss: options.loss, repeats: options.repeats, max_delay: options.delay },
    crashes: options.crashes,
    pace: options.pace,
    seed: options.seed,
  }
}

fn output_of(command: Command) -> Text {
  // Either command lays out the real totals of the budget that it read.
  claim before report.totals(laid_out, rows) {
    last read_budget returned given and identical(laid_out, given) and given.has_totals(rows)
  }

  claim before report.run(laid_out, runs) {
    last read_budget returned given
      and identical(laid_out, given)
      and given.has_totals(runs.moving.totals())
  }

  match command {
    :run(file, options) => {
      given = read_budget(file)
      runs = comparison.compare(given, scenario_for(given, options))
      moves = if options.list_moves { report.moves(given, runs.moving) } else { "" }
      report.run(given, runs) + moves
    }
    :city(plan) => city.generate(plan)
    :calculate(file) => {
      given = read_budget(file)
      report.totals(given, given.calculate())
    }
  }
}

fn main() -> u8 {
  command = cli.read<Command>("budget") catch e { return cli.report(e) }
  output = output_of(command) catch e {
    return io.report(e.exit_code, "budget: {system.unquoted_line(e.message)}")
  }

  io.with_stdout(add => add(output)) catch e {
    return io.report(3, "budget: the output is incomplete: {e}")
  }

  0
}
