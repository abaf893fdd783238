// These tests run the real main on a simulated machine.
import server/scenarios { CommandResult, run_command }

const small = """
  parks.wages = 1000
  payroll.rate = 12.5%
  payroll.pension = payroll.rate of parks.wages
  parks.cost = parks.wages + payroll.pension
  edit parks.wages = 2000
  edit parks.wages = 92233720368547758.07
  """

fn with_tool(scene: fn()) {
  scenarios.run(main, autostart: false, files: [("small", small)], scene)
}

fn refused(message: Str) -> CommandResult {
  CommandResult { exit_code: 2, stderr: "budget: {message}\n" }
}

test "calculate shows each revision's totals" with scenarios {
  expected = """
    revision  parks.cost
           0    1,125.00
           1    2,250.00
           2    overflow

    """
  with_tool(() => {
    expect run_command("calculate small") == CommandResult { stdout: expected }
    expect run_command("calculate -", input: small) == CommandResult { stdout: expected }
  })
}

test "a missing or mistaken file is refused" with scenarios {
  with_tool(() => {
    expect run_command("calculate x") == refused("\"x\": no such file or folder")
    expect run_command("calculate -", input: "a.b = a.c") == refused("line 1: a.c isn't defined")
  })
}

test "city prints a budget that the other commands read" with scenarios {
  with_tool(() => {
    file = run_command("city --departments 2 --programs 2 --revisions 3").stdout
    expect run_command("calculate -", input: file).stdout.lines().size == 5
  })
}

// There's a notice to each node, and the wages, the pension and the total each cross the network.
test "run shows the same totals, and counts a message once whatever the faults" with scenarios {
  expected = """
    revision  parks.cost  messages
           0    1,125.00         5
           1    2,250.00         5
           2    overflow         5

    """
  faults = each("--loss 0 --crashes 0", "--loss 60 --repeats 60 --crashes 40")
  with_tool(() => {
    expect run_command("run small {faults}") == CommandResult { stdout: expected }
  })
}

test "impossible options are refused" with scenarios {
  with_tool(() => {
    expect run_command("run small --nodes 3")
      == refused("--nodes can't be above 2, the number of departments")
    expect run_command("run small --capacity 0")
      == refused("--capacity can't be below 1, the number of formulas that a node starts with")
    expect run_command("run small --nodes 0").exit_code == 2
    expect run_command("run small --loss 100").exit_code == 2
  })
}
