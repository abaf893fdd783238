// These tests run the real main on a simulated machine.
import server/scenarios { CommandResult, run_command }

const small = """
  parks.wages = 1000
  payroll.rate = 12.5%
  payroll.pension = payroll.rate of parks.wages
  parks.cost = parks.wages + payroll.pension
  edit parks.wages = 2000
  edit parks.wages = 92233720368547758.07
  """

fn with_tool(scene: fn()) {
  scenarios.run(main, autostart: false, files: [("small", small)], scene)
}

fn refused(message: Str) -> CommandResult {
  CommandResult { exit_code: 2, stderr: "budget: {message}\n" }
}

test "calculate shows each revision's totals" with scenarios {
  expected = """
    revision  parks.cost
           0    1,125.00
           1    2,250.00
           2    overflow

    """
  with_tool(() => {
    expect run_command("calculate small") == CommandResult { stdout: expected }
    expect run_command("calculate -", input: small) == CommandResult { stdout: expected }
  })
}

test "a missing or mistaken file is refused" with scenarios {
  with_tool(() => {
    expect run_command("calculate x") == refused("\"x\": no such file or folder")
    expect run_command("calculate -", input: "a.b = a.c") == refused("line 1: a.c isn't defined")
  })
}

test "city prints a budget that the other commands read" with scenarios {
  with_tool(() => {
    file = run_command("city --departments 2 --programs 2 --revisions 3").stdout
    expect run_command("calculate -", input: file).stdout.lines().size == 5
  })
}

// There's a notice to each node, and the wages, the pension and the total each cross the network.
test "run shows the same totals, and counts a message once whatever the faults" with scenarios {
  expected = """
    revision  parks.cost  moved  messages  saved
           0    1,125.00      0         5      0
           1    2,250.00      0         5      0
           2    overflow      0         5      0

    """
  faults = each("--loss 0 --crashes 0", "--loss 60 --repeats 60 --crashes 40")
  with_tool(() => {
    result = run_command("run small {faults}")
    expect result.exit_code == 0 and result.stdout.starts_with(expected + "\n")
  })
}

// The move takes three messages, and then the wages and the pension stay on one node. The rate is
// never edited, so it sends nothing. Each packet is acknowledged, and takes 1 ms.
test "run shows the formulas that moved and the messages that they saved" with scenarios {
  file =
    small.cut_text("edit").0 + List.filled_by(9, at => "edit parks.wages = {at + 2}000\n").join("")
  expected = """
    revision  parks.cost  moved  messages  saved
           0    1,125.00      0         5      0
           1    2,250.00      0         5      0
           2    3,375.00      0         5      0
           3    4,500.00      0         5      0
           4    5,625.00      0         5      0
           5    6,750.00      0         5      0
           6    7,875.00      1         8     -3
           7    9,000.00      0         3      2
           8   10,125.00      0         3      2
           9   11,250.00      0         3      2

    node  formulas at first  at the end  capacity
       0                  1           2         2
       1                  1           0         2

                     without moves  with moves  saved
    messages                    50          47      3
    packets                    100          94      6
    mean wait in ms              4           3      1

    1 formula moved in 1 move, and 0 carried a half-finished recalculation.
    After 0 crashes and 0 lost packets, every total equals the single-machine calculation.

    In revision 6, from node 1 to node 0:
      payroll.pension

    """
  options = "--window 4 --loss 0 --repeats 0 --delay 1 --crashes 0 --list-moves"
  with_tool(() => {
    expect run_command("run - {options}", input: file) == CommandResult { stdout: expected }
  })
}

test "impossible options are refused" with scenarios {
  with_tool(() => {
    expect run_command("run small --nodes 3")
      == refused("--nodes can't be above 2, the number of departments")
    expect run_command("run small --capacity 0")
      == refused("--capacity can't be below 1, the number of formulas that a node starts with")
    expect run_command("run small --nodes 0").exit_code == 2
    expect run_command("run small --loss 100").exit_code == 2
  })
}

// The crashes all fall in the first 4 ms, and each of the three machines can crash once in each.
test "the summary claims no more crashes than there was time for" with scenarios {
  with_tool(() => {
    stdout = run_command("run small --crashes 900 --pace 0 --delay 1").stdout
    some(summary) = stdout.cut_text("After ").1 else panic("there's a summary")
    expect summary.cut(' ').0.to_int() is some(crashes) and 3 <= crashes <= 12
  })
}
