# Notes

## Open questions
**Should a comment be refused if it holds one of Unicode's other line breaks?** The ticket refuses a lone
CR, and says that no line ending may hide an edit (rule 11). Some editors also start a new line at a form
feed, a vertical tab, U+0085, U+2028 or U+2029. The ticket doesn't name those, so they aren't line
endings here: they're part of a comment, along with whatever follows them on the line.

## Rules that must always hold
1. Every total that I'm shown equals, to the cent, what one machine works out for that revision. It
   comes from that revision's formulas and assumptions alone, whatever moves, crashes or arrives late.
2. Every revision is shown once, in order, whatever crashes and whatever the network does.
3. A formula isn't worked out until each of its inputs has changed or been confirmed unchanged.
4. A move never loses or doubles a formula, its subscribers, its saved values or its unfinished work.
5. A formula moves only when recent traffic predicts a saving.
6. No node ever holds more formulas than it has room for, and a lack of room never keeps a revision
   from being shown.
7. No amendment is lost or applied twice, and a removed link leaves no lasting traffic.
8. No move ever carries a pinned department's formula, whatever crashes or arrives late.
9. Pinning changes no amount.
10. Every pinned formula is on its department's node, or the output says where it is, once, whatever
    crashes or arrives late.
11. No edit is hidden by a line ending.
12. A cluster that's too large for the room never blocks a separate one that pays and fits.

## Other rules
- An amount has two decimal places and is within about 92 quadrillion either way. A percentage has
  four. A formula or a term beyond that range shows as `overflow`, and so does all that depends on it.
- Each percentage is rounded to the cent before it's added to anything, with a half cent going away
  from zero.
- A round may add, rewrite and drop cells. It's taken whole, so the order of its items changes no
  amount. A rewritten formula keeps its mark. A name that was dropped may be added in a later round, as
  any kind and with no mark carried over.
- A file is refused if any revision has an undefined name, a percentage used as an amount or the
  reverse, a circle or no formula. So is a round that has two items for one name, adds a name that
  exists, edits or drops one that doesn't, or changes a line's kind. The message has the edit's line.
- A name has one column if it's ever a total, placed by where the name is first defined, even as an
  assumption. The column shows `-` in a revision where it isn't a total.
- Neither the desk nor a node knows of an amendment before its round is entered, and no round waits
  for earlier revisions or for moves. An amendment takes effect wherever its formula is, even on its
  way to another node. Earlier revisions still finish by the old definition.
- An amendment's messages count in both runs. They grow with what it changes and reaches, and not with
  the budget's size.
- The desk enters at most one round of edits in a millisecond, even with `--pace 0` or after a crash.
  The time that a round spends in that queue is part of its wait.
- A file that isn't UTF-8 is refused for that, even if it also has a lone CR.
- Departments are dealt to the nodes in turn as they first appear, and one that's emptied keeps its
  node. There can't be more nodes than the opening budget has departments. Assumptions never move, and
  take no room.
- `--capacity` can't be below the most formulas that any node would hold in any revision if nothing
  moved. The default is a quarter more than that, rounded up.
- A new formula starts on its department's node if that has room, and otherwise on the next node in
  turn that has. Being placed isn't a move, and evicts nothing.
- A new pinned formula has first call on its node's places, ahead of moves that haven't been promised
  room, and of unpinned formulas that its own round or a later one adds. It waits for the place of a
  formula there that was dropped in its round or before. Only if there's none does it start elsewhere,
  on the next node in turn that has room, and it stays there. No places are held empty for it in advance.
- A formula that depends on another node's reports only through a pinned one can still move there, if
  that pays with the pinned one left behind. No room is asked for a pinned formula.
- `--pin` may be given more than once. Names are matched exactly, with no spaces trimmed.
- A dropped formula frees its place once its earlier revisions are done. While a node's departments
  have as many formulas as a node can hold, counting those, their new ones wait in the order added, with a
  round's pinned ones first. A new formula also waits on a full node to see whether places that it
  promised for a move are used.
- A move's price is the messages that it takes, plus one for every four inputs of each formula, rounded
  up. The last window's traffic has to show a larger saving than that. Revision 0 isn't measured.
- A report counts as traffic once, in its own revision's window, however late or often it comes. A node
  counts it on the desk's notice, which says what will report. The first value that an untouched cell
  sends over a new link isn't traffic to plan by, though it counts as a message.
- Once a node has heard of an amendment, traffic over links that it removed counts toward no predicted
  saving. So that a new link can't inherit that traffic, a formula that gains an input stays where it
  is for a whole window, and draws no other formula to its node in that time.
- `--pin` doesn't change the run without moves that "saved" is measured against. If a packet takes
  several windows to arrive, three or more nodes can chase each other's formulas on old news, and save
  less than nothing.
- A formula that has moved stays for at least one whole window. No formula is evicted to make room, and
  a node whose request came to nothing waits four windows before it asks the same node again.
- A request for room is cut short by places that are promised to another node. If no move comes of those,
  the same node's next request isn't cut short that way, and waits to see whether they're used.
- If two nodes ask each other for room at once, the one with the lower number moves first.
- A handoff counts as one message, however many formulas it carries. The messages for a move, or for
  finding a new formula a place, count toward the latest revision that their sender had heard of.
- A crashed machine loses its memory and whatever it hadn't synced. Its disk survives, and it always
  comes back.
- With as many crashes as revisions, a run's time grows about in proportion to its length.
- A crash hits the desk or a node at random, and lasts up to 50 ms. If that machine is already down,
  the crash is skipped and isn't counted. The run without moves has the same crashes and the same
  chances of faults, but loses different packets.
- So that every run ends, at most 90% of packets can be lost. `--help` gives each option's range.
