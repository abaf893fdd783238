// These tests run the real main on a simulated machine.
import server/scenarios { CommandResult, run_command }

const small = """
  parks.wages = 1000
  payroll.rate = 12.5%
  payroll.pension = payroll.rate of parks.wages
  parks.cost = parks.wages + payroll.pension
  edit parks.wages = 2000
  edit parks.wages = 92233720368547758.07
  """

fn with_tool(scene: fn()) {
  scenarios.run(main, autostart: false, files: [("small", small)], scene)
}

fn refused(message: Str) -> CommandResult {
  CommandResult { exit_code: 2, stderr: "budget: {message}\n" }
}

test "calculate shows each revision's totals" with scenarios {
  expected = """
    revision  parks.cost
           0    1,125.00
           1    2,250.00
           2    overflow

    """
  with_tool(() => {
    expect run_command("calculate small") == CommandResult { stdout: expected }
    expect run_command("calculate -", input: small) == CommandResult { stdout: expected }
  })
}

test "a missing or mistaken file is refused" with scenarios {
  with_tool(() => {
    expect run_command("calculate x") == refused("\"x\": no such file or folder")
    expect run_command("calculate -", input: "a.b = a.c") == refused("line 1: a.c isn't defined")
  })
}

test "city prints a budget that the other commands read" with scenarios {
  with_tool(() => {
    file = run_command("city --departments 2 --programs 2 --revisions 3").stdout
    expect run_command("calculate -", input: file).stdout.lines().size == 5
  })
}

// There's a notice to each node, and the wages, the pension and the total each cross the network.
test "run shows the same totals, and counts a message once whatever the faults" with scenarios {
  expected = """
    revision  parks.cost  moved  messages  saved
           0    1,125.00      0         5      0
           1    2,250.00      0         5      0
           2    overflow      0         5      0

    """
  faults = each("--loss 0 --crashes 0", "--loss 60 --repeats 60 --crashes 40")
  with_tool(() => {
    result = run_command("run small {faults}")
    expect result.exit_code == 0 and result.stdout.starts_with(expected + "\n")
  })
}

// The move takes three messages, and then the wages and the pension stay on one node. The rate is
// never edited, so it sends nothing. Each packet is acknowledged, and takes 1 ms.
test "run shows the formulas that moved and the messages that they saved" with scenarios {
  file =
    small.cut_text("edit").0 + List.filled_by(9, at => "edit parks.wages = {at + 2}000\n").join("")
  expected = """
    revision  parks.cost  moved  messages  saved
           0    1,125.00      0         5      0
           1    2,250.00      0         5      0
           2    3,375.00      0         5      0
           3    4,500.00      0         5      0
           4    5,625.00      0         5      0
           5    6,750.00      0         5      0
           6    7,875.00      1         8     -3
           7    9,000.00      0         3      2
           8   10,125.00      0         3      2
           9   11,250.00      0         3      2

    node  formulas at first  at the end  capacity
       0                  1           2         2
       1                  1           0         2

                     without moves  with moves  saved
    messages                    50          47      3
    packets                    100          94      6
    mean wait in ms              4           3      1

    1 formula moved in 1 move, and 0 carried a half-finished recalculation.
    After 0 crashes and 0 lost packets, every total equals the single-machine calculation.

    In revision 6, from node 1 to node 0:
      payroll.pension

    """
  options = "--window 4 --loss 0 --repeats 0 --delay 1 --crashes 0 --list-moves"
  with_tool(() => {
    expect run_command("run - {options}", input: file) == CommandResult { stdout: expected }
  })
}

test "README.md's first run prints what it shows" with scenarios {
  file = """
    parks.wages = 1000
    payroll.rate = 12.5%
    payroll.pension = payroll.rate of parks.wages
    parks.cost = parks.wages + payroll.pension
    edit parks.wages = 1200
    edit parks.wages = 1400
    edit parks.wages = 1600
    edit parks.wages = 1800
    edit parks.wages = 2000
    edit parks.wages = 2200
    edit parks.wages = 2400
    edit parks.wages = 2600
    """
  expected = """
    revision  parks.cost  moved  messages  saved
           0    1,125.00      0         5      0
           1    1,350.00      0         5      0
           2    1,575.00      0         5      0
           3    1,800.00      0         5      0
           4    2,025.00      1         8     -3
           5    2,250.00      0         3      2
           6    2,475.00      0         3      2
           7    2,700.00      0         3      2
           8    2,925.00      0         3      2

    node  formulas at first  at the end  capacity
       0                  1           2         2
       1                  1           0         2

                     without moves  with moves  saved
    messages                    45          40      5
    packets                    103          91     12
    mean wait in ms             37          30      7

    1 formula moved in 1 move, and 0 carried a half-finished recalculation.
    After 10 crashes and 3 lost packets, every total equals the single-machine calculation.

    In revision 4, from node 1 to node 0:
      payroll.pension

    """
  with_tool(() => {
    expect run_command("run - --window 3 --pace 100 --list-moves", input: file)
      == CommandResult { stdout: expected }
  })
}

test "impossible options are refused" with scenarios {
  with_tool(() => {
    expect run_command("run small --nodes 3")
      == refused("--nodes can't be above 2, the number of departments")
    expect run_command("run small --capacity 0")
      == refused("--capacity can't be below 1, the number of formulas that a node starts with")
    expect run_command("run small --nodes 0").exit_code == 2
    expect run_command("run small --loss 100").exit_code == 2
  })
}

// The crashes all fall in the first 4 ms, and each of the three machines can crash once in each.
test "the summary claims no more crashes than there was time for" with scenarios {
  with_tool(() => {
    stdout = run_command("run small --crashes 900 --pace 0 --delay 1").stdout
    some(summary) = stdout.cut_text("After ").1 else panic("there's a summary")
    expect summary.cut(' ').0.to_int() is some(crashes) and 3 <= crashes <= 12
  })
}

// Checks that both commands show these totals.
fn expect_totals(file: Str, table: Str) {
  with_tool(() => {
    expect run_command("calculate -", input: file) == CommandResult { stdout: table }
    result = run_command("run - {each("", "--pace 0 --loss 50 --window 1")}", input: file)
    expect result.exit_code == 0
    for at, line in table.lines() { expect result.stdout.lines()[at].starts_with("{line}  ") }
  })
}

test "each percentage is rounded before it's added, with a half cent going away from zero"
    with scenarios {
  file = """
    parks.fees = 0.05
    parks.halves = 50% of parks.fees + 50% of parks.fees
    parks.refund = -10% of parks.fees
    edit parks.fees = -0.05
    edit parks.fees = 0.04
    """
  expected = """
    revision  parks.halves  parks.refund
           0          0.06         -0.01
           1         -0.06          0.01
           2          0.04          0.00

    """
  expect_totals(file, expected)
}

test "an overflow spoils the formulas that read it, but a sum may pass the limit on its way"
    with scenarios {
  file = """
    city.debt = 92233720368547758.07
    city.fee = 0
    total city.owed = city.debt + city.fee
    city.interest = 0% of city.owed
    city.net = city.debt + city.fee - city.debt
    edit city.fee = 0.01
    edit city.debt = 100
    """
  expected = """
    revision                  city.owed  city.interest  city.net
           0  92,233,720,368,547,758.07           0.00      0.00
           1                   overflow       overflow      0.01
           2                     100.01           0.00      0.01

    """
  expect_totals(file, expected)
}

test "a round can add, rewrite and drop cells together" with scenarios {
  file = """
    parks.wages = 1000
    parks.rink = 200
    payroll.rate = 10%
    payroll.pension = payroll.rate of parks.wages
    parks.cost = parks.wages + payroll.pension + parks.rink
    edit parks.wages = 1100
    edit parks.cost = parks.wages + payroll.pension + parks.pool, drop parks.rink, add parks.pool = 500
    edit parks.pool = 650.50
    edit payroll.pension = payroll.rate of parks.wages + 2.5% of parks.pool, payroll.rate = 12%
    """
  expected = """
    revision  parks.cost
           0    1,300.00
           1    1,410.00
           2    1,710.00
           3    1,860.50
           4    1,898.76

    """
  expect_totals(file, expected)
}

test "a column shows a dash in a revision where its name isn't a total" with scenarios {
  file = """
    a.x = 10
    a.top = a.x
    edit add b.sum = a.top + a.kept, add total b.half = 50% of a.top
    edit a.kept = 25% of a.x, b.sum = b.half + a.kept
    edit drop b.sum
    edit drop b.half, a.x = 20
    total a.kept = 50% of a.x
    """
  expected = """
    revision  a.top  a.kept  b.sum  b.half
           0  10.00    5.00      -       -
           1      -    5.00  15.00    5.00
           2      -    2.50   7.50    5.00
           3      -    2.50      -    5.00
           4  20.00    5.00      -       -

    """
  expect_totals(file, expected)
}

test "a dropped name can come back as any kind, without its mark" with scenarios {
  file = """
    a.x = 100
    total a.p = a.x
    total b.q = 50% of a.p
    total b.r = b.q
    edit a.p = 10% of b.q, b.q = a.x + a.x
    edit drop b.r
    edit add b.r = 5%, a.p = b.r of b.q
    edit drop b.r, a.p = b.q
    edit add b.r = a.x - a.p
    edit add c.s = b.r + b.r
    """
  expected = """
    revision     a.p     b.q      b.r      c.s
           0  100.00   50.00    50.00        -
           1   20.00  200.00   200.00        -
           2   20.00  200.00        -        -
           3   10.00  200.00        -        -
           4  200.00  200.00        -        -
           5  200.00  200.00  -100.00        -
           6  200.00  200.00        -  -200.00

    """
  expect_totals(file, expected)
}

test "a column is placed by where its name was first defined, even as an assumption"
    with scenarios {
  file = "a.x = 1\na.y = 2\na.p = a.x\nedit drop a.y, add a.r = a.x\nedit add a.y = a.x"
  expected = """
    revision   a.y   a.p   a.r
           0     -  1.00     -
           1     -  1.00  1.00
           2  1.00  1.00  1.00

    """
  expect_totals(file, expected)
}

const parks = """
  parks.wages = 1000
  parks.rink = 200
  payroll.rate = 10%
  payroll.pension = payroll.rate of parks.wages
  parks.cost = parks.wages + payroll.pension + parks.rink

  """

test "both commands refuse a mistaken round, even if a later one would mend it" with scenarios {
  command = each("run", "calculate")
  with_tool(
    () => for (edits, message) in [
      (
        "edit parks.wages = 1100\nedit drop parks.rink",
        "line 7: parks.rink is dropped, but parks.cost reads it",
      ),
      (
        "edit payroll.pension = payroll.rate of parks.cost\n"
          + "edit payroll.pension = payroll.rate of parks.wages",
        "line 6: these formulas read each other in a circle: payroll.pension, parks.cost",
      ),
      ("edit payroll.pension = 100", "line 6: payroll.pension is a formula, not an amount"),
      (
        "edit add parks.pool = 500\nedit add parks.pool = 600",
        "line 7: parks.pool is defined twice",
      ),
      (
        "edit parks.wages = 1100, add total parks.pool = 500",
        "line 6: parks.pool is an assumption, and only a formula can be a total",
      ),
      ("edit parks.wages = 1100 payroll.rate = 12%", "line 6: expected the end"),
    ] {
      expect run_command("{command} -", input: parks + edits) == refused(message)
    }
  )
}

test "the capacity goes by the fullest revision, and the nodes by the opening budget"
    with scenarios {
  file =
    parks + "edit add parks.net = parks.cost - parks.rink\nedit drop parks.net\nedit add new.x = 1"
  with_tool(() => {
    expect run_command("run - --capacity 1", input: file) == refused(
      "--capacity can't be below 2, the number of formulas that a node is amended to have"
    )
    expect run_command("run - --nodes 3", input: file)
      == refused("--nodes can't be above 2, the number of departments")
    expect run_command("run - --capacity 2", input: file).exit_code == 0
  })
}

// The departments are dealt in the order written, and `b` keeps its node while it has no cells.
test "a new department goes to the next node in turn, and being placed isn't a move"
    with scenarios {
  file = """
    a.x = 1
    b.p = a.x
    edit add z.p = a.x, add y.x = 1, add c.p = a.x, add c.q = a.x, drop b.p
    edit add b.q = a.x
    """
  expected = """
    node  formulas at first  at the end  capacity
       0                  0           3         4
       1                  1           1         4
    """
  with_tool(() => {
    stdout = run_command("run - --list-moves", input: file).stdout
    expect stdout.contains(expected) and stdout.contains("\n0 formulas moved in 0 moves")
  })
}

test "a new formula takes a dropped one's place through faults, with no room to spare"
    with scenarios {
  file = """
    parks.wages = 1000
    payroll.pension = 10% of parks.wages
    parks.cost = parks.wages + payroll.pension
    edit parks.wages = 1100
    edit drop payroll.pension, add payroll.plan = 12% of parks.wages, parks.cost = parks.wages + payroll.plan
    edit parks.wages = 1200
    """
  expected = """
    revision  parks.cost  moved  messages  saved
           0    1,100.00      0         5      0
           1    1,210.00      0         5      0
           2    1,232.00      0         5      0
           3    1,344.00      0         5      0

    node  formulas at first  at the end  capacity
       0                  1           1         1
       1                  1           1         1

                     without moves  with moves  saved
    messages                    20          20      0
    packets                    106         106      0
    mean wait in ms            172         172      0

    0 formulas moved in 0 moves, and 0 carried a half-finished recalculation.
    After 5 crashes and 44 lost packets, every total equals the single-machine calculation.

    """
  options = "--capacity 1 --loss 40 --repeats 20 --crashes 5 --seed 7"
  with_tool(() => {
    expect run_command("run - {options}", input: file) == CommandResult { stdout: expected }
  })
}

const calm = "--loss 0 --repeats 0 --crashes 0 --delay 1"

fn expect_calm_run(file: Str, options: Str, stdout: Str, window: Int = 4) {
  command = "run - {options} {calm} --window {window} --list-moves"
  with_tool(() => {
    expect run_command(command, input: file) == CommandResult { stdout }
  })
}

fn raises(count: Size, also: fn(Int) -> Text) -> Text {
  lines = List.filled_by(count, at => {
    "edit parks.wages = {1010 + 10 * at}, parks.overtime = {101 + at}{also(at)}\n"
  })

  lines.join("")
}

const pension = """
  parks.wages = 1000
  parks.overtime = 100
  payroll.pension = 10% of parks.wages + 5% of parks.overtime
  parks.cost = parks.wages + parks.overtime + payroll.pension

  """

test "a pinned department's formula stays, though moving it would pay" with scenarios {
  expected = """
    revision  parks.cost  moved  messages  saved
           0    1,205.00      0         6      0
           1    1,217.05      0         6      0
           2    1,229.10      0         6      0
           3    1,241.15      0         6      0
           4    1,253.20      0         6      0
           5    1,265.25      0         6      0
           6    1,277.30      0         6      0
           7    1,289.35      0         6      0
           8    1,301.40      0         6      0
           9    1,313.45      0         6      0

    node  formulas at first  at the end  capacity
       0                  1           1         2
       1                  1           1         2

                     without moves  with moves  saved
    messages                    60          60      0
    packets                    110         110      0
    mean wait in ms              4           4      0

    0 formulas moved in 0 moves, and 0 carried a half-finished recalculation.
    After 0 crashes and 0 lost packets, every total equals the single-machine calculation.

    """
  expect_calm_run(pension + raises(9, _ => ""), "--pin payroll", expected)
}

test "another formula can move to a pinned department's node" with scenarios {
  expected = """
    revision  parks.cost  moved  messages  saved
           0    1,205.00      0         6      0
           1    1,217.05      0         6      0
           2    1,229.10      1         9     -3
           3    1,241.15      0         3      3
           4    1,253.20      0         3      3
           5    1,265.25      0         3      3
           6    1,277.30      0         3      3
           7    1,289.35      0         3      3
           8    1,301.40      0         3      3
           9    1,313.45      0         3      3

    node  formulas at first  at the end  capacity
       0                  1           2         2
       1                  1           0         2

                     without moves  with moves  saved
    messages                    60          42     18
    packets                    110          81     29
    mean wait in ms              4           2      2

    1 formula moved in 1 move, and 0 carried a half-finished recalculation.
    After 0 crashes and 0 lost packets, every total equals the single-machine calculation.

    In revision 2, from node 1 to node 0:
      payroll.pension

    """
  expect_calm_run(pension + raises(9, _ => ""), "--pin parks", expected)
}

fn pension_and_fee() -> Text {
  model = """
    parks.wages = 1000
    parks.overtime = 100
    payroll.pension = 10% of parks.wages + 5% of parks.overtime
    parks.supplies = 50
    parks.fuel = 20
    fire.wages = 2000
    finance.payroll.fee = 2% of parks.supplies + 2% of parks.fuel
    city.reserve = 5
    parks.cost = parks.wages + parks.overtime + payroll.pension + finance.payroll.fee

    """
  model + raises(9, at => ", parks.supplies = {51 + at}, parks.fuel = {21 + at}")
}

test "a formula leaves a pinned one behind, and its department is the start of its name"
    with scenarios {
  expected = """
    revision  parks.cost  moved  messages  saved
           0    1,206.40      0         9      0
           1    1,218.49      0         9      0
           2    1,230.58      1        12     -3
           3    1,242.67      0         6      3
           4    1,254.76      0         6      3
           5    1,266.85      0         6      3
           6    1,278.94      0         6      3
           7    1,291.03      0         6      3
           8    1,303.12      0         6      3
           9    1,315.21      0         6      3

    node  formulas at first  at the end  capacity
       0                  1           2         3
       1                  2           1         3

                     without moves  with moves  saved
    messages                    90          72     18
    packets                    140         125     15
    mean wait in ms              4           4      0

    1 formula moved in 1 move, and 0 carried a half-finished recalculation.
    After 0 crashes and 0 lost packets, every total equals the single-machine calculation.

    In revision 2, from node 1 to node 0:
      finance.payroll.fee

    """
  expect_calm_run(pension_and_fee(), "--pin payroll --nodes 2 --capacity 3", expected)
}

test "several departments can be pinned, in any order, twice or with no formulas" with scenarios {
  expected = """
    revision  parks.cost  moved  messages  saved
           0    1,206.40      0         9      0
           1    1,218.49      0         9      0
           2    1,230.58      0         9      0
           3    1,242.67      0         9      0
           4    1,254.76      1        12     -3
           5    1,266.85      0         7      2
           6    1,278.94      0         7      2
           7    1,291.03      0         7      2
           8    1,303.12      0         7      2
           9    1,315.21      0         7      2

    node  formulas at first  at the end  capacity
       0                  1           0         3
       1                  2           3         3

                     without moves  with moves  saved
    messages                    90          83      7
    packets                    140         129     11
    mean wait in ms              4           3      1

    1 formula moved in 1 move, and 0 carried a half-finished recalculation.
    After 0 crashes and 0 lost packets, every total equals the single-machine calculation.

    In revision 4, from node 0 to node 1:
      parks.cost

    """
  pins = each("finance,fire,payroll,finance", "payroll,finance", "finance --pin payroll")
  expect_calm_run(pension_and_fee(), "--pin {pins} --nodes 2 --capacity 3", expected)
}

test "a department that only comes with an amendment can be pinned" with scenarios {
  model = """
    parks.wages = 1000
    parks.overtime = 100
    fire.wages = 2000
    parks.cost = parks.wages + parks.overtime
    edit add audit.rate = 1%, add grants.match = 10% of parks.wages + 5% of parks.overtime, parks.cost = parks.wages + parks.overtime - grants.match

    """
  expected = """
    revision  parks.cost  moved  messages  saved
           0    1,100.00      0         3      0
           1      995.00      0         6      0
           2    1,004.95      0         6      0
           3    1,014.90      0         6      0
           4    1,024.85      0         6      0
           5    1,034.80      0         6      0
           6    1,044.75      0         6      0
           7    1,054.70      0         6      0
           8    1,064.65      0         6      0
           9    1,074.60      0         6      0
          10    1,084.55      0         6      0
          11    1,094.50      0         6      0
          12    1,104.45      0         6      0
          13    1,114.40      0         6      0
          14    1,124.35      0         6      0

    node  formulas at first  at the end  capacity
       0                  1           1         2
       1                  0           1         2

                     without moves  with moves  saved
    messages                    87          87      0
    packets                    160         160      0
    mean wait in ms              3           3      0

    0 formulas moved in 0 moves, and 0 carried a half-finished recalculation.
    After 0 crashes and 0 lost packets, every total equals the single-machine calculation.

    """
  expect_calm_run(model + raises(13, _ => ""), "--pin grants", expected)
}

test "only run takes --pin, and only with departments" with scenarios {
  with_tool(() => {
    expect run_command("run - --pin payroll,library", input: pension)
      == refused("--pin names library, which isn't a department")
    expect run_command("run - --pin payroll.pension", input: pension)
      == refused("--pin names payroll.pension, which isn't a department")
    for option in ["--pin payroll,", "--pin ,payroll", "--pin parks,,payroll", "--pin="] {
      expect run_command("run - {option}", input: pension) == refused("--pin has an empty name")
    }

    expect run_command("calculate small --pin parks").exit_code == 2
    expect run_command("city --pin parks").exit_code == 2
    expect run_command("run --help").stdout.contains("--pin NAMES")
  })
}

// The two formulas of `payroll` move to the node of `parks` in revision 2, which then holds three.
fn crowded_parks(later: Str) -> Text {
  model = """
    parks.wages = 1000
    parks.overtime = 100
    payroll.pension = 10% of parks.wages
    payroll.tax = 5% of parks.overtime
    total parks.cost = payroll.pension + payroll.tax

    """
  model + raises(8, _ => "") + later
}

test "run names a pinned formula that starts on another node, ahead of the moves" with scenarios {
  expected = """
    revision  parks.cost  parks.reserve  moved  messages  saved
           0      105.00              -      0         7      0
           1      106.05              -      0         7      0
           2      107.10              -      2        10     -3
           3      108.15              -      0         3      4
           4      109.20              -      0         3      4
           5      110.25              -      0         3      4
           6      111.30              -      0         3      4
           7      112.35              -      0         3      4
           8      113.40              -      0         3      4
           9      113.40          56.70      0         5     -2

    node  formulas at first  at the end  capacity
       0                  1           3         3
       1                  2           1         3

                     without moves  with moves  saved
    messages                    66          47     19
    packets                    114          88     26
    mean wait in ms              3           2      1

    2 formulas moved in 1 move, and 0 carried a half-finished recalculation.
    After 0 crashes and 0 lost packets, every total equals the single-machine calculation.
    In revision 9, parks.reserve started on node 1, though it is pinned to node 0.

    In revision 2, from node 1 to node 0:
      payroll.pension
      payroll.tax

    """
  file = crowded_parks("edit add parks.reserve = 50% of parks.cost")
  expect_calm_run(file, "--pin parks", expected)
}

// Checks what a run without faults prints after its summary.
fn expect_after_summary(file: Str, options: Str, expected: Str) {
  with_tool(() => {
    result = run_command("run - {options} {calm}", input: file)
    expect result.exit_code == 0
    expect result.stdout.cut_text("single-machine calculation.\n").1 == expected
  })
}

test "such formulas are named in order, even if they're dropped, and again if they come back"
    with scenarios {
  file = crowded_parks("""
    edit add parks.tools = 2% of parks.cost, add parks.reserve = 50% of parks.cost
    edit drop parks.tools
    edit add parks.tools = 3% of parks.cost, add parks.Vans = parks.cost, drop parks.reserve
    """)
  expected = """
    In revision 9, parks.reserve started on node 1, though it is pinned to node 0.
    In revision 9, parks.tools started on node 1, though it is pinned to node 0.
    In revision 11, parks.Vans started on node 1, though it is pinned to node 0.
    In revision 11, parks.tools started on node 1, though it is pinned to node 0.

    """
  expect_after_summary(file, "--pin parks --window 4 --capacity 3", expected)
}

test "a formula isn't named if it has room at home, or isn't pinned" with scenarios {
  file = crowded_parks("edit add parks.reserve = 50% of parks.cost")
  expect_after_summary(file, "--window 4 {each("--pin parks --capacity 4", "--capacity 3")}", "")
}

test "a carriage return inside a line is refused, even in a comment" with scenarios {
  command = each("run", "calculate")
  problem = "a carriage return has no line feed after it"
  hidden =
    "parks.wages = 1000\nparks.cost = parks.wages\n# the new contract\redit parks.wages = 1100\n"
  all_hidden = "# Parks\rparks.wages = 1000\rparks.cost = parks.wages\r"
  with_tool(() => {
    expect run_command("{command} -", input: hidden) == refused("line 3: {problem}")
    expect run_command("{command} -", input: all_hidden) == refused("line 1: {problem}")
  })
}

test "a carriage return may come before a line feed, or last" with scenarios {
  file = "parks.wages = 1000\r\nparks.cost = parks.wages # all of it\r\n"
    + "# the new contract\r\nedit parks.wages = 1100\r"
  expect_totals(file, "revision  parks.cost\n       0    1,000.00\n       1    1,100.00\n")
}

test "no other character ends a comment, and the last line needs no line end" with scenarios {
  others = ["\u{b}", "\u{c}", "\u{85}", "\u{2028}", "\u{2029}"]
  comments = others.map(other => "# pasted{other}edit parks.wages = 1\n").join("")
  file = "parks.wages = 1000\nparks.cost = parks.wages\n{comments}edit parks.wages = 12"
  expect_totals(file, "revision  parks.cost\n       0    1,000.00\n       1       12.00\n")
}

// Node 1 has two free places, and the three formulas of `finance` only pay if they all go there.
const levies = """
  finance.f1 = 1% of parks.wages
  finance.f2 = 2% of parks.wages
  finance.f3 = 3% of parks.wages
  parks.wages = 1000
  parks.fuel = 100
  parks.land = 500
  parks.k1 = parks.land
  parks.k2 = parks.k1
  parks.k3 = parks.k2
  audit.levy = 10% of parks.fuel

  """

test "a formula moves though a cluster beside it is too large, whichever is written first"
    with scenarios {
  is_fuel_first = each(false, true)
  edits = List.filled_by(11, at => {
    (wages, fuel) = ("parks.wages = {1100 + 100 * at}", "parks.fuel = {101 + at}")
    if is_fuel_first { "edit {fuel}, {wages}\n" } else { "edit {wages}, {fuel}\n" }
  })

  expected = """
    revision  finance.f1  finance.f2  finance.f3  parks.k3  audit.levy  moved  messages  saved
           0       10.00       20.00       30.00    500.00       10.00      0         9      0
           1       11.00       22.00       33.00    500.00       10.10      0         8      0
           2       12.00       24.00       36.00    500.00       10.20      0         8      0
           3       13.00       26.00       39.00    500.00       10.30      0         8      0
           4       14.00       28.00       42.00    500.00       10.40      0         8      0
           5       15.00       30.00       45.00    500.00       10.50      0         8      0
           6       16.00       32.00       48.00    500.00       10.60      0         8      0
           7       17.00       34.00       51.00    500.00       10.70      0         8      0
           8       18.00       36.00       54.00    500.00       10.80      1        11     -3
           9       19.00       38.00       57.00    500.00       10.90      0         7      1
          10       20.00       40.00       60.00    500.00       11.00      0         7      1
          11       21.00       42.00       63.00    500.00       11.10      0         7      1

    node  formulas at first  at the end  capacity
       0                  4           3         5
       1                  3           4         5

                     without moves  with moves  saved
    messages                    97          97      0
    packets                    146         152     -6
    mean wait in ms              3           3      0

    1 formula moved in 1 move, and 0 carried a half-finished recalculation.
    After 0 crashes and 0 lost packets, every total equals the single-machine calculation.

    In revision 8, from node 0 to node 1:
      audit.levy

    """
  expect_calm_run(levies + edits.join(""), "--nodes 2 --capacity 5", expected, window: 8)
}

test "two formulas move together though the cluster that's too large is busier" with scenarios {
  edits = List.filled_by(11, at => {
    fuel = if at == 2 { "" } else { "parks.fuel = {101 + at}, " }
    "edit {fuel}parks.wages = {1100 + 100 * at}\n"
  })

  expected = """
    revision  finance.f1  finance.f2  finance.f3  parks.k3  audit.levy  audit.duty  moved  messages  saved
           0       10.00       20.00       30.00    500.00       10.00       20.00      0        10      0
           1       11.00       22.00       33.00    500.00       10.10       20.20      0         9      0
           2       12.00       24.00       36.00    500.00       10.20       20.40      0         9      0
           3       13.00       26.00       39.00    500.00       10.20       20.40      0         6      0
           4       14.00       28.00       42.00    500.00       10.40       20.80      0         9      0
           5       15.00       30.00       45.00    500.00       10.50       21.00      0         9      0
           6       16.00       32.00       48.00    500.00       10.60       21.20      0         9      0
           7       17.00       34.00       51.00    500.00       10.70       21.40      0         9      0
           8       18.00       36.00       54.00    500.00       10.80       21.60      2        12     -3
           9       19.00       38.00       57.00    500.00       10.90       21.80      0         8      1
          10       20.00       40.00       60.00    500.00       11.00       22.00      0         8      1
          11       21.00       42.00       63.00    500.00       11.10       22.20      0         8      1

    node  formulas at first  at the end  capacity
       0                  5           3         5
       1                  3           5         5

                     without moves  with moves  saved
    messages                   106         106      0
    packets                    155         161     -6
    mean wait in ms              3           3      0

    2 formulas moved in 1 move, and 0 carried a half-finished recalculation.
    After 0 crashes and 0 lost packets, every total equals the single-machine calculation.

    In revision 8, from node 0 to node 1:
      audit.levy
      audit.duty

    """
  file = levies + "audit.duty = 20% of parks.fuel\n" + edits.join("")
  expect_calm_run(file, "--nodes 2 --capacity 5", expected, window: 8)
}

// Node 0 has two free places, and node 1's five formulas only pay if they all go there. Node 2 asks
// a millisecond after node 1, while those places are promised, and both wait as long to ask again.
test "a formula moves though another node keeps asking for the room in vain" with scenarios {
  own = List.filled_by(6, at => "a.k{at} = a.z\n").join("")
  large = List.filled_by(5, at => "b.f{at} = a.u + a.v + a.w\n").join("")
  model = "a.u = 1\na.v = 1\na.w = 1\na.x = 1\na.y = 1\na.z = 1\n{own}{large}c.g = a.x + a.y\n"
  file = model + "edit a.u = 2, a.v = 2, a.w = 2, a.x = 2, a.y = 2\n".repeat(200)
  with_tool(() => {
    stdout = run_command("run - {calm} --pace 0 --window 4 --list-moves", input: file).stdout
    expect stdout.ends_with(", from node 2 to node 0:\n  c.g\n")
  })
}

// The one free place on node 0 is promised to node 1, which can't use it, whenever node 2 asks.
test "a request that was shut out once waits the next time, and gets the place" with scenarios {
  model = """
    parks.u = 1
    parks.v = 1
    parks.w = 1
    parks.x = 1
    parks.y = 1
    parks.z = 1
    parks.k1 = parks.z
    parks.k2 = parks.k1
    parks.k3 = parks.k2
    finance.f1 = parks.u + parks.v + parks.w
    finance.f2 = parks.u + parks.v - parks.w
    audit.levy = parks.x + parks.y

    """
  edits = List.filled_by(30, at => {
    items = ["u", "v", "w", "x", "y"].map(name => "parks.{name} = {at + 2}")
    "edit {items.join(", ")}\n"
  })

  expected = """
    revision  parks.k3  finance.f1  finance.f2  audit.levy  moved  messages  saved
           0      1.00        3.00        1.00        2.00      0        12      0
           1      1.00        6.00        2.00        4.00      0        11      0
           2      1.00        9.00        3.00        6.00      0        11      0
           3      1.00       12.00        4.00        8.00      0        11      0
           4      1.00       15.00        5.00       10.00      0        11      0
           5      1.00       18.00        6.00       12.00      0        13     -2
           6      1.00       21.00        7.00       14.00      0        12     -1
           7      1.00       24.00        8.00       16.00      0        13     -2
           8      1.00       27.00        9.00       18.00      0        11      0
           9      1.00       30.00       10.00       20.00      0        11      0
          10      1.00       33.00       11.00       22.00      0        11      0
          11      1.00       36.00       12.00       24.00      0        11      0
          12      1.00       39.00       13.00       26.00      0        11      0
          13      1.00       42.00       14.00       28.00      0        11      0
          14      1.00       45.00       15.00       30.00      0        11      0
          15      1.00       48.00       16.00       32.00      0        11      0
          16      1.00       51.00       17.00       34.00      0        11      0
          17      1.00       54.00       18.00       36.00      0        11      0
          18      1.00       57.00       19.00       38.00      0        11      0
          19      1.00       60.00       20.00       40.00      0        11      0
          20      1.00       63.00       21.00       42.00      0        11      0
          21      1.00       66.00       22.00       44.00      0        11      0
          22      1.00       69.00       23.00       46.00      0        11      0
          23      1.00       72.00       24.00       48.00      0        11      0
          24      1.00       75.00       25.00       50.00      0        11      0
          25      1.00       78.00       26.00       52.00      0        13     -2
          26      1.00       81.00       27.00       54.00      0        13     -2
          27      1.00       84.00       28.00       56.00      0        11      0
          28      1.00       87.00       29.00       58.00      0        12     -1
          29      1.00       90.00       30.00       60.00      1        14     -3
          30      1.00       93.00       31.00       62.00      0        14     -3

    node  formulas at first  at the end  capacity
       0                  3           4         4
       1                  2           2         4
       2                  1           0         4

                     without moves  with moves  saved
    messages                   342         358    -16
    packets                    560         585    -25
    mean wait in ms             18          18      0

    1 formula moved in 1 move, and 1 carried a half-finished recalculation.
    After 0 crashes and 0 lost packets, every total equals the single-machine calculation.

    In revision 29, from node 2 to node 0:
      audit.levy

    """
  expect_calm_run(model + edits.join(""), "--capacity 4 --pace 0", expected)
}
