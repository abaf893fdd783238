# Notes

## Rules that must always hold
1. Every total that I'm shown equals, to the cent, what one machine works out for that revision. It
   comes from that revision's formulas and assumptions alone, whatever moves, crashes or arrives late.
2. Every revision is shown once, in order, whatever crashes and whatever the network does.
3. A formula isn't worked out until each of its inputs has changed or been confirmed unchanged.
4. A move never loses or doubles a formula, its subscribers, its saved values or its unfinished work.
5. A formula moves only when recent traffic predicts a saving.
6. No node ever holds more formulas than it has room for, and a lack of room never keeps a revision
   from being shown.
7. No amendment is lost or applied twice, and a removed link leaves no lasting traffic.
8. No move ever carries a pinned department's formula, whatever crashes or arrives late.
9. Pinning changes no amount.
10. Every pinned formula is on its department's node, or the output says where it is, once, whatever
    crashes or arrives late.
11. No edit is hidden by a line ending. Only LF and CR LF end a line.
12. A cluster that's too large for the room never blocks a separate one that pays and fits.

## Other rules
These are the ones that neither SPEC.md nor README.md gives.

### Files and tables
- An amount has two decimal places and is within about 92 quadrillion either way. A percentage has four.
- A file is refused if any revision has an undefined name, a percentage used as an amount or the
  reverse, a circle or no formula. So is a round that has two items for one name, adds a name that
  exists, or edits or drops one that doesn't. The message for a round has the edit's line. A file that
  isn't UTF-8 is refused for that, ahead of any other mistake.
- The order of a round's items changes no amount. A rewritten formula keeps its mark. A name that was
  dropped may be added in a later round, as any kind and with no mark carried over.
- A name has one column if it's ever a total, placed by where the name is first defined, even as an
  assumption.
- `--pin` may be given more than once. Names are matched exactly, with no spaces trimmed.

### Entering rounds
- Neither the desk nor a node knows of an amendment before its round is entered, and no round waits
  for earlier revisions or for moves.
- The desk enters at most one round of edits in a millisecond, even with `--pace 0` or after a crash.
  The time that a round spends in that queue is part of its wait.

### Where formulas start
- Departments are dealt to the nodes in turn as they first appear, and one that's emptied keeps its
  node. There can't be more nodes than the opening budget has departments. Assumptions never move, and
  take no room.
- `--capacity` can't be below the most formulas that any node would hold in any revision if nothing
  moved. The default is a quarter more than that, rounded up.
- A new formula that finds its department's node full tries the other nodes in turn. Being placed isn't
  a move, and no formula is evicted for a new one or for a move. A dropped formula frees its place once
  its earlier revisions are done. A new formula waits, and doesn't go on to the next node:
  - while its node's departments have as many formulas as a node can hold, counting dropped ones that
    still have a place. These wait in the order added, with a round's pinned ones first.
  - on a full node, to see whether places that were promised for a move are used.
  - if it's pinned, for the place of a formula on its node that was dropped in its round or before.
- A new pinned formula has first call on its node's places, ahead of moves that haven't been promised
  room, and of unpinned formulas that its own round or a later one adds. No places are held empty for
  it in advance.

### When formulas move
- A move's price is the messages that it takes, plus one for every four inputs of each formula, rounded
  up.
- A report counts as traffic once, in its own revision's window, however late or often it comes.
  Revision 0 isn't measured, and nor is the first value that an untouched cell sends over a new link.
- Once a node has heard of an amendment, traffic over links that it removed counts toward no saving.
- A formula that has moved or gained an input stays where it is for at least one whole window. In that
  time, one that gained an input draws no other formula to its node, so that a new link can't inherit
  a removed one's traffic.
- A node whose request for room came to nothing waits four windows before it asks the same node again.
  If two nodes ask each other at once, the one with the lower number moves first.
- A request for room is cut short by places that are promised to another node. If no move comes of those,
  the same node's next request isn't cut short that way, and waits to see whether they're used.
- If a packet takes several windows to arrive, three or more nodes can chase each other's formulas on
  old news, and save less than nothing.

### Counts and faults
- A handoff counts as one message, however many formulas it carries. The messages for a move, or for
  finding a new formula a place, count toward the latest revision that their sender had heard of.
- An amendment's messages, which include the first value over each new link, grow with what it changes
  and reaches. They count in the run without moves too.
- The run without moves has no pins. It has the same crashes and the same chances of faults, but loses
  different packets.
- A crash hits the desk or a node at random. Its disk survives, and it's back within 50 ms. If that
  machine is already down, the crash is skipped and isn't counted.
- So that every run ends, at most 90% of packets can be lost.
