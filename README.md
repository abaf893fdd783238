# Budget Formulas on the Move

A city's budget links thousands of sums and percentages across its departments, and it's slow to
recalculate when formulas that depend on each other sit on different machines. This program simulates
such machines, called *nodes*. They recalculate a budget while analysts keep editing it, and move
formulas toward their inputs to save messages, through crashes and lost, repeated and reordered packets.
It shows the totals after each round of edits, which formulas moved, and how many messages that saved.
It never shows a total that mixes two rounds.

## A first run

A budget file has *assumptions*, which analysts edit, and *formulas*, which are worked out from other
lines. This one has two of each, and then eight rounds of edits. Run these commands in the project's
folder:

    stet build -o tmp/budget
    tmp/budget run - --window 3 --pace 100 --list-moves <<END
    parks.wages = 1000
    payroll.rate = 12.5%
    payroll.pension = payroll.rate of parks.wages
    parks.cost = parks.wages + payroll.pension
    edit parks.wages = 1200
    edit parks.wages = 1400
    edit parks.wages = 1600
    edit parks.wages = 1800
    edit parks.wages = 2000
    edit parks.wages = 2200
    edit parks.wages = 2400
    edit parks.wages = 2600
    END

The `-` reads the budget from standard input, and you can give a file's name instead. `--window 3` has
the nodes judge their traffic over three revisions, since this run is too short for the usual 16.
`--pace 100` leaves 100 simulated milliseconds between rounds. It prints:

    revision  parks.cost  moved  messages  saved
           0    1,125.00      0         5      0
           1    1,350.00      0         5      0
           2    1,575.00      0         5      0
           3    1,800.00      0         5      0
           4    2,025.00      1         8     -3
           5    2,250.00      0         3      2
           6    2,475.00      0         3      2
           7    2,700.00      0         3      2
           8    2,925.00      0         3      2

    node  formulas at first  at the end  capacity
       0                  1           2         2
       1                  1           0         2

                     without moves  with moves  saved
    messages                    45          40      5
    packets                    103          91     12
    mean wait in ms             37          30      7

    1 formula moved in 1 move, and 0 carried a half-finished recalculation.
    After 10 crashes and 3 lost packets, every total equals the single-machine calculation.

    In revision 4, from node 1 to node 0:
      payroll.pension

The first table has a row for each *revision*. Revision 0 is the budget as written, and each `edit` line
makes the next. `parks.cost` has a column because it's a *total*, a formula that no other reads.

Each department's lines start on one node, so `parks` is on node 0 and `payroll` is on node 1. At first,
every edit sends the wages to node 1 and the pension back. In revision 4 the pension's formula moves to
node 0. That costs three messages, and then saves two in every revision.

A message counts once, while packets include resends and acknowledgments. The wait is from a round of
edits to its totals.

## The commands

    tmp/budget city > tmp/city.budget       # make up a city with about 3,600 formulas
    tmp/budget run tmp/city.budget          # recalculate it on the nodes
    tmp/budget run tmp/city.budget --nodes 10 --loss 30 --crashes 50
    tmp/budget calculate tmp/city.budget    # show just the totals, from one machine

With no options, that city's run moves 441 formulas, and saves 2,682 of 9,250 messages.
`tmp/budget run --help` lists the options, and the same options always give the same run. The exit code
is 2 for a mistake in the options or the file, and 3 if output was lost.

With the default options, 900,000 formulas and 100 revisions take 10 to 20 seconds and 1.6 GB. The
default city with 100,000 revisions takes about 15 seconds, even with as many crashes. An amendment in
every round adds about a quarter to either time.

## Budget files

This file shows each form that a line can take:

    # An assumption is an amount or a percentage. Every name starts with its department.
    parks.wages = 120000.00
    parks.fees = 8000
    payroll.rate = 12.5%

    # A formula adds and subtracts amounts, or percentages of them. The lines can be in any order.
    payroll.pension = payroll.rate of parks.wages
    total parks.cost = parks.wages + payroll.pension - 98% of parks.fees

    # Each edit line is the next revision. Revision 0 is the budget as written above.
    edit parks.wages = 125000
    edit payroll.rate = 13%, parks.fees = 9000

    # A round can also add cells, rewrite formulas and drop cells. It's taken whole.
    edit add parks.pool = 5000, parks.cost = parks.wages + payroll.pension + parks.pool, drop parks.fees
    edit add total parks.reserve = 5% of parks.cost

A *cell* is an assumption or a formula, and to add, rewrite or drop one is an *amendment*. Every round has
to leave a budget that would pass as a file. It can't change a cell's kind, which is amount, percentage or
formula.

A formula is shown in a revision if it's marked `total`, or if nothing reads it then. In other revisions
its column has `-`.

A line ends with LF or CR LF. A file with any other CR is refused, even in a comment, unless that's its
last byte. The message has the first one's line, counted by LF, and comes ahead of other lines' mistakes.

Nothing else ends a line. A form feed, a vertical tab, U+0085, U+2028 or U+2029 in a comment is part of
that comment, and so is what follows it, even if your editor shows that on a new line.

The last line needs no line end, so a file that's cut short inside a number is taken as whole. If
`edit parks.wages = 1250` is cut to `edit parks.wages = 12`, the totals use 12.00.

## Moves

A node counts its traffic over a *window* of revisions. It moves a cluster of formulas only if that would
have saved more messages in the last window than the move's price, and the other node has room.
`--capacity` says how many formulas a node can hold.

"Saved" is measured against the same run without moves, and it can be negative. A move costs messages at
once, for sending the formulas and for forwarding what still comes for them, and only earns them back in
later revisions. So a run that ends soon after a large move can show a loss. A saving is also only
predicted from recent traffic, and may never come if the analysts turn to something else.

### When room is short

A node asks for room for the cluster that would save most. If it's granted less, it sends the best of
that cluster's busiest formulas, if those pay. Otherwise it splits the cluster into parts that share no
traffic, where two formulas share traffic if one reads the other, or both read the same cell, and what's
read has had recent traffic. If any of those parts fit and pay, alone or together, a move is made. It
favors the parts that gain most, and of a part that's too large it tries only the busiest formulas.

So the move needn't be the best one that fits. And formulas that would pay by themselves can still stay
where they are, if they share traffic with a cluster that's too large.

### Pinning

`--pin finance,payroll` keeps those departments' formulas on their own nodes, including any that are
added or rewritten later. A formula's department is the part of its name before the first dot, and a
department can be pinned if it appears in any revision. An unknown or empty name is refused. Other
formulas still move when that pays, even to or from a pinned department's node, and even if they
read the other node's values only through a pinned formula that stays behind.

A pin has one exception. If other formulas have filled a node by the time that a round adds a pinned one,
and none of them has been dropped, the new one starts on the next node with room, and stays there.
Nothing is evicted for it. With enough `--capacity`, that never happens. `run` names each such formula
straight after its summary, in order of the revision that added it and then of name, by ASCII:

    In revision 41, a.new started on node 1, though it is pinned to node 0.

A formula that's dropped later keeps its line, and a name that's added again may get another. These
lines cost no messages, and the exit code is still 0.

To see what a pin costs, compare "saved" with and without it, over a run that goes on well past its
large moves, which the "moved" column shows. A shorter run can make a pin look like a gain. These are the
messages saved for `city --departments 100 --programs 1000`, whose 100 revisions end just after one:

    revisions    no pins  --pin finance,payroll
          100    -13,646                -11,449
          400  1,149,612                662,694

## What's proved, checked and tested

The proofs cover one machine at a time. That the machines work together is only tested, though `run`
also checks every total before it prints any.

### Proved

These hold for every input, unless the program panics or stalls. No proof rules that out.

- `calculate` gets every total right to the cent, from that revision's formulas and assumptions alone.
  The totals are just the formulas that are marked, and those that nothing reads in that revision.
  Reading the file and laying out the table are only tested.
- A formula is the exact sum of its terms, with their signs. Each percentage is first rounded to the
  nearest cent, with a half cent going away from zero. The result is `overflow` just when an input is,
  or a term or the sum is out of range.
- No file is accepted in which a CR is followed by anything but an LF.
- A node never holds more formulas than its capacity, even when all the moves that it has agreed to
  arrive. A new formula that's still waiting for a place isn't counted.
- A node never loses or doubles a formula that it holds or is handed, and a move keeps the formula's
  saved values and unfinished work. That the move reaches the other node is only tested.
- A node never moves a formula that it knows to be pinned. That it knows in time is only tested, and so
  is where a pinned formula starts.
- A crash loses nothing that a machine has put on its disk, and no total is shown before it's there.

"The proofs in detail", below, says what else is proved of each machine.

### Checked on every run

It's proved that these checks are made, and that passing them means what's said here.
- `run` compares every total with the single-machine calculation, so the totals that go into its table
  are the real ones. If one differs it panics, and prints none.
- No formula moves unless that would have saved more messages in the last window than the move's price.
  The node judges that by where it last heard that the other formulas are, so it's only a prediction.
- One machine works out each formula after its inputs. That order comes from a library, and is checked
  at first and after each amendment.

### Only tested

The tests run random budgets under random faults, against arithmetic that shares no code with the
program. They check these things, which no proof covers:

- The machines work together. No proof follows a message from one machine, over the network, to another,
  or shows that each round of edits is entered once.
- A run ends without a panic, and shows every revision. That needs each value to be sent and to find its
  formulas, and each lost packet to be sent again and acknowledged.
- The opening formulas start on their departments' nodes. Each new one is placed once, on its
  department's node if that has room. A dropped one's place is freed, and a lack of room never holds a
  revision up for good.
- `--pin` is read rightly, and a node hears of a pin before it holds the formula. A pinned formula is on
  its department's node, or the output names it, once. No message is spent on moving one, and its
  readers can move without it.
- An amendment's messages don't grow with the budget, and traffic over a removed link predicts no saving.
- Formulas do move when it pays, and the best cluster is found. One that's too large for the room doesn't
  block a separate one.
- A predicted saving comes true if the edits go on as they were, and no other move interferes.
- Two nodes never send each other formulas at the same time.
- Crashes don't cost more as a run goes on.
- A budget means what its file says, and a mistake is refused with the right line. The least
  `--capacity`, the layout of the output, and its counts of moves, messages and crashes are right.

## How it works

The rest of this page is for programmers. The *desk* is the machine where the analysts enter their edits
and read the totals.

A cell's *subscribers* are the formulas that read it, and the desk if it's a total. Machines send each
other *letters*, which the output counts as messages. A *notice* announces a revision and the cells that
it *touches*, which are those that it may change. A *report* gives a cell's value in a revision, or says
that it's unchanged. A *handoff* carries formulas to another node.

- **Reading** (src/budget_file.stet, src/grammar.stet, src/names.stet, src/edit_lines.stet). Each line is
  parsed, its names are looked up, and each round is checked against the budget that comes before it.
- **Revisions** (src/desk.stet, src/inputs.stet). The desk numbers each round of edits, and tells the
  nodes which cells it can reach. That confirms the rest as unchanged. Each cell that it reaches
  reports "changed" or "unchanged" to its subscribers, and a formula holds those reports apart by
  revision until the oldest revision is complete. The desk gathers the totals in the same way.
- **Amendments** (src/amendments.stet, src/notices.stet, src/amending.stet). The desk's notice also says
  which cells are defined or dropped, and which gain or lose subscribers. Whichever node has the cell
  applies that, and a formula that's on its way catches up when it arrives. Its unfinished revisions keep
  their old definition. A new subscriber is sent the cell's value.
- **Placing** (src/lobby.stet, src/placing.stet). A new formula starts on its department's node, or is
  passed on until a node has room. A quota for each node's departments keeps a later formula from
  taking the last place that an earlier one needs. Within that, a pinned formula goes first.
- **Planning** (src/meter.stet, src/surveying.stet, src/planner.stet). A node counts the reports that a
  window of revisions takes, and finds by a minimum cut the cluster that would have saved the most on
  another node. It leaves pinned formulas out of the cut, but still considers their readers.
- **Moving** (src/requests.stet, src/moves.stet, src/room.stet). The destination reserves room, and then
  one letter carries the formulas with their subscribers, saved values and unfinished revisions. Reports
  that still come to the old node are forwarded.
- **Faults** (src/machine.stet, src/link.stet). Each machine syncs its events to a journal, and only
  then applies them to the state on its disk and sends anything. A crash loses the events that weren't
  synced and the resend timers, and a restart replays just what's left in the journal. Letters are
  numbered, and sent again until they're acknowledged.

src/node.stet has a node's rules, and src/simulation.stet has the clock, the crashes and the analysts.
To read a file without its claims and proofs, run `stet doc src/node.stet --code`.

A file's tests are at its end, or in the .tests file of the same name. src/node.tests has the helpers
that a node's tests share, and src/main.tests and src/simulation.tests try whole runs. Run `stet prove`
for the proofs, and `stet test --scripts` for the tests. NOTES.md has the rules that must always hold,
and the smaller ones that this page leaves out.

## The proofs in detail

These also hold for every input, unless the program panics or stalls. A letter is *true* if it agrees with
the real definitions and values, which src/truth.stet states apart from the program's code.

**Revisions and amendments**
- A cell that a notice doesn't touch can't have changed. The notice has every change that its round
  makes to a formula's terms or a cell's subscribers, and no other.
- A formula waits for the inputs that a revision touches or newly gives it, and no others. It finishes
  its revisions in order, each only after it has heard from all of those inputs.
- A cell starts with the right subscribers. A node that passes a report on leaves out none of those
  that it's addressed to.
- The desk publishes revisions in order, once each, as soon as their totals are in, and never takes one
  back. If it's given the edits in order and only true reports, its notices are true, and it publishes
  the real totals.

The next three hold for a node that has read only true letters, whichever overtook which. They take two
things for granted, which are only tested: that its notices come in order, and that it still has every
notice that affects a formula on its way there.
- It writes only true letters, even while formulas come and go.
- Its cells have the terms and subscribers of the latest revision that it has heard of, unless they're
  dropped. An unfinished revision keeps its own terms.
- It addresses a report only to that revision's subscribers.

**Moves**
- A formula that a node holds or is handed stays, leaves in exactly one handoff, or has been dropped
  and has finished its work.
- A formula arrives with the saved values and unfinished work that it left with. Its terms and
  subscribers are the same too, unless it missed an amendment. It then catches up on the revisions that
  it missed, from the notices that the node has kept.
- A node forgets a notice only once the desk says that its revision is published.
- A node plans by its last window's traffic alone, and by the formulas that read those cells now. In
  each revision after the first, it counts one report for each touched cell that it holds or waits for.
- A formula that arrived or gained an input, during that window or since, can't be chosen to move.

**Pins**
- No node hands off a formula that it knows to be pinned, and no node forgets a pin.
- The opening budget's cells are pinned just if their departments are. A notice names every cell that
  its round adds to a pinned department, and a node that reads it learns those pins.
- What's proved or checked about totals holds with any pins.

**Crashes and the network**
- A restart rebuilds exactly the state that was synced, along with any later events that reached the
  disk before the crash.
- No letter or acknowledgment leaves a machine, and no total is shown, until its cause is on disk.
- A letter is kept as it was written until its own receiver acknowledges it. Until then it's always
  waiting to be sent, even after a crash, and goes out when its turn is due.
- A link's receiving end hands on letters in the order of their numbers, once each, and drops none.
