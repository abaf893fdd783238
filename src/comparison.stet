// Runs a scenario with moves and without, to see what they save.
import ./budget { Budget }
import ./simulation { Outcome, Scenario }

pub data Comparison { scenario: Scenario, moving: Outcome, still: Outcome }

// Only a bug in the nodes' rules can make the check fail, and then no totals are shown.
pub fn compare(budget: Budget, scenario: Scenario) -> Comparison {
  claim result.moving.totals() == budget.calculate()

  var without_moves = copy scenario
  without_moves.policy.window = none
  without_moves.directory = scenario.directory.without_pins()
  moving = simulation.run(budget, scenario)
  still = simulation.run(budget, without_moves)

  expected = budget.calculate()
  if moving.totals() != expected or still.totals() != expected {
    panic("the nodes' totals equal the single-machine calculation")
  }

  Comparison { scenario, moving, still }
}
