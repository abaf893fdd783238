import cli
import io
import system
import ./budget { Budget }
import ./city
import ./report

// Recalculates a budget model on simulated nodes, which move formulas toward their inputs.
type Command =
  | calculate(file: cli.FileOrDash)  // show each revision's totals, worked out on one machine
  | city(city.Plan)                  // print a made-up city's budget file

Command is cli.Cli

type Failure { exit_code: u8, message: Text }

fn refusal(message: Str) -> Failure { Failure { exit_code: 2, message } }

fn read_budget(file: cli.FileOrDash) -> Budget {
  bytes = io.reader_or_stdin(file.path()).read_all() catch e { fail refusal("{e}") }
  text = bytes.utf8() else fail refusal("the budget isn't UTF-8")
  budget.parse(text) catch e { fail refusal(e.message) }
}

fn output_of(command: Command) -> Text {
  match command {
    :city(plan) => city.generate(plan)
    :calculate(file) => {
      Budget { model, rounds } = read_budget(file)
      report.totals(model, model.calculate(rounds))
    }
  }
}

fn main() -> u8 {
  command = cli.read<Command>("budget") catch e { return cli.report(e) }
  output = output_of(command) catch e {
    return io.report(e.exit_code, "budget: {system.unquoted_line(e.message)}")
  }

  io.with_stdout(add => add(output)) catch e {
    return io.report(3, "budget: the output is incomplete: {e}")
  }

  0
}
