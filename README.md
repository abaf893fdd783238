# Budget Formulas on the Move

Simulated nodes share a city's budget model, and recalculate it while analysts keep editing. They
measure their traffic and move clusters of formulas toward their inputs, through crashes and lost,
repeated and reordered packets. No total ever mixes two rounds of edits.

## Running it

    stet build -o tmp/budget
    tmp/budget city > tmp/city.budget       # make up a city with about 3,600 formulas
    tmp/budget run tmp/city.budget          # recalculate it on the nodes
    tmp/budget run tmp/city.budget --nodes 10 --loss 30 --crashes 50 --list-moves
    tmp/budget run tmp/city.budget --pin finance,payroll
    tmp/budget calculate tmp/city.budget    # the same totals, from one machine

`run` prints a row for each revision, with its totals, the formulas that moved, the messages that it
took and the messages that it saved. The first `run` above ends like this:

                     without moves  with moves  saved
    messages                 9,250       6,568  2,682
    packets                 15,767      10,924  4,843
    mean wait in ms             93          74     19

    441 formulas moved in 19 moves, and 15 carried a half-finished recalculation.
    After 10 crashes and 532 lost packets, every total equals the single-machine calculation.

A message counts once, while packets include resends and acknowledgments. The wait is from a round of
edits to its totals. `tmp/budget run --help` lists the options, and the same options always give the
same run. The exit code is 2 for a mistake in the options or the file, and 3 if output was lost.

"Saved" is measured against the same run without moves, and it can be negative. A move costs messages at
once, for the handoff and for the reports that have to be forwarded, and only earns them back in later
revisions. So a run that ends soon after a large move can show a loss. A saving is also only predicted
from recent traffic, and may never come if the analysts turn to something else.

### When room is short

A node asks for room for the cluster that would save most. If it's granted less, it sends the best of
that cluster's busiest formulas, if those pay. Otherwise it splits the cluster into parts that share no
traffic, where two formulas share traffic if one reads the other's recent reports, or both read the same
cell's. If any of those parts fit and pay, alone or together, a move is made. It favors the parts that
gain most, and of a part that's too large it tries only the busiest formulas.

So the move needn't be the best one that fits. And formulas that would pay by themselves can still stay
where they are, if they share traffic with a cluster that's too large.

### Pinning

`--pin finance,payroll` keeps those departments' formulas on their own nodes, including any that are
added or rewritten later. A formula's department is the part of its name before the first dot, and a
department can be pinned if it appears in any revision. An unknown or empty name is refused. Other
formulas still move when that pays, even to or from a pinned department's node.

To see what a pin costs, compare "saved" with and without it, over a run that goes on well past its
large moves, which the "moved" column shows. A shorter run can make a pin look like a gain. These are the
messages saved for `city --departments 100 --programs 1000`, whose 100 revisions end just after one:

    revisions    no pins  --pin finance,payroll
          100    -13,646                -11,449
          400  1,149,612                662,694

There's one exception. If other formulas have filled a node by the time that a round adds a pinned one,
and none of them has been dropped, the new one starts on the next node with room, and stays there.
Nothing is evicted for it. With enough `--capacity`, that never happens. `run` names each such formula
straight after its summary, in order of the revision that added it and then of name, by ASCII:

    In revision 41, a.new started on node 1, though it is pinned to node 0.

A formula that's dropped later keeps its line, and a name that's added again may get another. These
lines cost no messages, and the exit code is still 0.

## Budget files

    # An assumption is an amount or a percentage. Every name starts with its department.
    parks.wages = 120000.00
    parks.fees = 8000
    payroll.rate = 12.5%

    # A formula adds and subtracts amounts, or percentages of them. The lines can be in any order.
    payroll.pension = payroll.rate of parks.wages
    total parks.cost = parks.wages + payroll.pension - 98% of parks.fees

    # Each edit line is the next revision. Revision 0 is the budget as written above.
    edit parks.wages = 125000
    edit payroll.rate = 13%, parks.fees = 9000

    # A round can also add cells, rewrite formulas and drop cells. It's taken whole.
    edit add parks.pool = 5000, parks.cost = parks.wages + payroll.pension + parks.pool, drop parks.fees
    edit add total parks.reserve = 5% of parks.cost

A formula is shown in a revision if it's marked `total`, or if nothing reads it then. In other revisions
its column has `-`. Every round has to leave a budget that would pass as a file, and can't change a
line's kind. A file name of `-` reads standard input.

A line ends with LF or CR LF. A file with any other CR is refused, even in a comment, unless that's its
last byte. The message has the first one's line, counted by LF, and comes ahead of other lines' mistakes.

Nothing else ends a line. A form feed, a vertical tab, U+0085, U+2028 or U+2029 in a comment is part of
that comment, and so is what follows it, even if your editor shows that on a new line.

The last line needs no line end, so a file that's cut short inside a number is taken as whole. If
`edit parks.wages = 1250` is cut to `edit parks.wages = 12`, the totals use 12.00.

## How it works

- **Revisions** (src/desk.stet, src/inputs.stet). The desk numbers each round of edits, and tells the
  nodes which cells it can reach. That confirms the rest as unchanged. Each cell that it reaches
  reports "changed" or "unchanged" to its subscribers, and a formula holds those reports apart by
  revision until the oldest revision is complete. The desk gathers the totals in the same way.
- **Amendments** (src/amendments.stet, src/amending.stet). The desk's notice also says which cells are
  defined or dropped, and which gain or lose subscribers. Whichever node has the cell applies that, and
  its unfinished revisions keep their old definition. A new subscriber is sent the cell's value.
- **Placing** (src/lobby.stet, src/placing.stet). A new formula starts on its department's node, or is
  passed on until a node has room. A quota for each node's departments keeps a later formula from
  taking the last place that an earlier one needs. Within that, a pinned formula goes first.
- **Planning** (src/meter.stet, src/planner.stet). A node counts the reports that a window of
  revisions takes, and finds by a minimum cut the cluster that would have saved the most on another
  node. It leaves pinned formulas out of the cut, but still considers their readers.
- **Moving** (src/moves.stet, src/room.stet). The destination reserves room, and then one letter
  carries the formulas with their subscribers, saved values and unfinished revisions. Reports that
  still come to the old node are forwarded.
- **Faults** (src/machine.stet, src/link.stet). Each machine syncs its events to a journal, and only
  then applies them to the state on its disk and sends anything. A crash loses the events that weren't
  synced and the resend timers, and a restart replays just what's left in the journal. Letters are
  numbered, and sent again until they're acknowledged.

src/node.stet has a node's rules, and src/simulation.stet has the clock, the crashes and the analysts.
To read a file without its claims and proofs, run `stet doc src/node.stet --code`.

## What's proved, checked and tested

The proofs cover one machine at a time. That the machines work together is only tested, though `run`
also checks every total before it prints any.

A *cell* is an assumption or a formula, and its *subscribers* are the formulas that read it, and the
desk if it's a total. Machines send each other *letters*. A *notice* announces a revision and the cells
that it *touches*, which are those that it may change. A *report* gives a cell's value in a revision, or
says that it's unchanged. A *handoff* carries formulas to another node. A letter is *true* if it agrees
with the real definitions and values, which src/truth.stet states apart from the program's code.

### Proved

These hold for every input, unless the program panics or stalls. No proof rules that out.

**One machine**
- No file is accepted in which a CR is followed by anything but an LF.
- A formula is the exact sum of its terms, with their signs. Each percentage is first rounded to the
  nearest cent, with a half cent going away from zero. It shows `overflow` just when an input does, or
  a term or the sum is out of range.
- `calculate` works out each revision's real totals, from that revision's own formulas and assumptions.
  The totals are the formulas that are marked, and those that nothing reads in that revision.

**Revisions and amendments**
- A cell that a notice doesn't touch can't have changed. The notice has every change that its round
  makes to a formula's terms or a cell's subscribers, and no other.
- A formula waits for the inputs that a revision touches or newly gives it, and no others. It finishes
  its revisions in order, each only after it has heard from all of those inputs.
- A cell starts with the right subscribers. A node that passes a report on leaves out none of those
  that it's addressed to.
- The desk publishes revisions in order, once each, as soon as their totals are in, and never takes one
  back. If it's given the edits in order and only true reports, its notices are true, and it publishes
  the real totals.

The next three hold for a node that has read only true letters, whichever overtook which. They take two
things for granted, which are only tested: that its notices come in order, and that it still has every
notice that affects a formula on its way there.
- It writes only true letters, even while formulas come and go.
- Its cells have the terms and subscribers of the latest revision that it has heard of, unless they're
  dropped. An unfinished revision keeps its own terms.
- It addresses a report only to that revision's subscribers.

**Moves**
- A node never loses or doubles a formula that it holds or is handed. The formula stays, leaves in
  exactly one handoff, or has been dropped and has finished its work.
- A formula arrives with the saved values and unfinished work that it left with. Its terms and
  subscribers are the same too, unless it missed an amendment. It then catches up on the revisions that
  it missed, from the notices that the node has kept.
- A node forgets a notice only once the desk says that its revision is published.
- A node's formulas, together with the places that it has promised, never exceed its capacity. A new
  formula that's still waiting for a place isn't counted.
- A node plans by its last window's traffic alone, and by the formulas that read those cells now. In
  each revision after the first, it counts one report for each touched cell that it holds or waits for.
- A formula that arrived or gained an input, during that window or since, can't be chosen to move.

**Pins**
- No node hands off a formula that it knows to be pinned, and no node forgets a pin.
- The opening budget's cells are pinned just if their departments are. A notice names every cell that
  its round adds to a pinned department, and a node that reads it learns those pins.
- What's proved or checked about totals holds with any pins.

It isn't proved that a pinned formula is on its department's node. A new one can start elsewhere, as
"Pinning" says. Where it starts is only tested, and so is that the output then names it, once.

**Crashes and the network**
- A restart rebuilds exactly the state that was synced, along with any later events that reached the
  disk before the crash.
- No letter or acknowledgment leaves a machine, and no total is shown, until its cause is on disk.
- A letter is kept as it was written until its own receiver acknowledges it. Until then it's always
  waiting to be sent, even after a crash, and goes out when its turn is due.
- A link's receiving end hands on letters in the order of their numbers, once each, and drops none.

### Checked on every run

It's proved that these checks are made, and that passing them means what's said here.
- `run` compares every total with the single-machine calculation, so the totals that go into its table
  are the real ones. If one differs it panics, and prints none.
- No formula moves unless that would have saved more messages in the last window than the move's price.
  The node judges that by where it last heard that the other formulas are, so it's only a prediction.
- One machine works out each formula after its inputs. That order comes from a library, and is checked
  at first and after each amendment.

### Only tested

- That the parts add up. No proof follows a letter from one machine's rules, over the link, to
  another's, or shows that each round of edits is entered once. The tests run random budgets under
  random faults, against arithmetic that shares no code with the program.
- That a run ends, with every revision published: that each report is sent and finds its formulas,
  resends come due, letters are acknowledged, and nothing panics.
- That the opening formulas start on their departments' nodes. That each new one is placed once, on its
  department's node if that has room, that a dropped one's place is freed, and that a lack of room never
  holds a revision up for good.
- That `--pin` is read rightly, and that a node hears of a pin before it holds the formula. That no
  message is spent on moving a pinned formula, and that its readers can move without it.
- That an amendment's messages don't grow with the budget, and that traffic over a removed link
  predicts no saving.
- That formulas do move when it pays, that the best cluster is found, and that one that's too large for
  the room doesn't block a separate one.
- That a predicted saving comes true if the edits go on as they were, and no other move interferes. The
  tests compare it with the letters that pass between the nodes.
- That two nodes never send each other formulas at the same time.
- That crashes don't cost more as a run goes on.
- That a budget means what its file says, which other files and rounds are refused and which line is
  blamed, the least `--capacity`, the layout of the output, and its counts of moves, messages and crashes.

With the default options, 900,000 formulas and 100 revisions take 10 to 20 seconds and 1.6 GB. The
default city with 100,000 revisions takes about 15 seconds, even with as many crashes. An amendment in
every round adds about a quarter to either time.
