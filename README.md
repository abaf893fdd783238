# Budget Formulas on the Move

Simulated nodes share a city's budget model, and recalculate it while analysts keep editing. They
measure their traffic and move clusters of formulas toward their inputs, through crashes and lost,
repeated and reordered packets. No total ever mixes two rounds of edits.

## Running it

    stet build -o tmp/budget
    tmp/budget city > tmp/city.budget       # make up a city with about 3,600 formulas
    tmp/budget run tmp/city.budget          # recalculate it on the nodes
    tmp/budget run tmp/city.budget --nodes 10 --loss 30 --crashes 50 --list-moves
    tmp/budget calculate tmp/city.budget    # the same totals, from one machine

`run` prints a row for each revision, with its totals, the formulas that moved, the messages that it
took and the messages that it saved. The first `run` above ends like this:

                     without moves  with moves  saved
    messages                 9,250       6,691  2,559
    packets                 15,767      11,329  4,438
    mean wait in ms             93          70     23

    447 formulas moved in 19 moves, and 20 carried a half-finished recalculation.
    After 10 crashes and 568 lost packets, every total equals the single-machine calculation.

A message counts once, while packets include resends and acknowledgments. The wait is from a round of
edits to its totals. `tmp/budget run --help` lists the options, and the same options always give the
same run. The exit code is 2 for a mistake in the options or the file, and 3 if output was lost.

## Budget files

    # An assumption is an amount or a percentage. Every name starts with its department.
    parks.wages = 120000.00
    parks.fees = 8000
    payroll.rate = 12.5%

    # A formula adds and subtracts amounts, or percentages of them. The lines can be in any order.
    payroll.pension = payroll.rate of parks.wages
    total parks.cost = parks.wages + payroll.pension - 98% of parks.fees

    # Each edit line is the next revision. Revision 0 is the budget as written above.
    edit parks.wages = 125000
    edit payroll.rate = 13%, parks.fees = 9000

A formula is shown if it's marked `total`, or if nothing reads it. A file name of `-` reads standard
input.

## How it works

- **Revisions** (src/desk.stet, src/inputs.stet). The desk numbers each round of edits, and tells the
  nodes which cells it can reach. That confirms the rest as unchanged. Each cell that it reaches
  reports "changed" or "unchanged" to its subscribers, and a formula holds those reports apart by
  revision until the oldest revision is complete. The desk gathers the totals in the same way.
- **Planning** (src/meter.stet, src/planner.stet). A node counts reports over a window of revisions,
  and finds by a minimum cut the cluster that would have saved the most on another node.
- **Moving** (src/moves.stet, src/room.stet). The destination reserves room, and then one letter
  carries the formulas with their subscribers, saved values and unfinished revisions. Reports that
  still come to the old node are forwarded.
- **Faults** (src/machine.stet, src/link.stet). Each machine syncs a journal before it sends anything,
  and replays it after a crash. Letters are numbered, and sent again until they're acknowledged.

src/node.stet has a node's rules, and src/simulation.stet has the clock, the crashes and the analysts.

## What's proved, checked and tested

Proved, for every input, of calls that return:
- A formula finishes a revision only when it has heard from every input that it awaited. If the reports
  and confirmations that it was given are true, then every value that it calculates from belongs to
  that one revision, in whatever order they came. The desk gathers totals with the same code.
- A node's formulas, together with the places that it has promised, never exceed its capacity.
- A formula is taken out of one node's room, and put into another's, unaltered. The trip between them
  is only tested.
- A link's receiving end hands on letters in the order of their numbers, once each, and drops none.
- A percentage is rounded to the nearest cent, with a half cent going away from zero.

Checked on every run, by checks that are proved to be made:
- Every total equals the single-machine calculation of its revision. Otherwise `run` panics, and prints
  no totals.
- A planned move fits the room that it's given, and its predicted saving exceeds its price. Measuring
  the traffic and predicting from it are only tested.

Only tested:
- That the parts add up: the nodes send true reports, every revision comes out once and in order, and
  moves and crashes lose nothing. The tests run random budgets under random faults, against arithmetic
  that shares no code with the program.
- Reading files, adding up a formula's terms, finding the best cluster, and the counts in the output.

With the default options, 900,000 formulas and 100 revisions take about 20 seconds and 2 GB. The
default city with 100,000 revisions takes 30 to 40 seconds.
