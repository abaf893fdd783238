# Notes

## Open questions
- SPEC.md asks only that a saving be predicted. If a packet takes several windows to arrive, as with
  `--pace 1 --delay 100`, three or more nodes can chase each other's formulas on old news, and a whole
  run can take more messages than it would without moves. That's allowed for now. The alternative is
  one move at a time across all the nodes, which would make moves wait for each other.
- SPEC.md doesn't say how a percentage rounds. Each one is rounded to the cent before it's added to
  anything, with a half cent going away from zero.
- It doesn't say what "messages saved" is measured against. It's the same run with moves turned off.
- It doesn't say what a crash destroys. A machine loses its memory and whatever it hadn't synced. Its
  disk survives, and it always comes back.

## Rules that must always hold
1. Every total that I'm shown equals, to the cent, what one machine works out for that revision. It
   never mixes two rounds of edits.
2. Every revision is shown once, in order, whatever crashes and whatever the network does.
3. A formula isn't worked out until each of its inputs has changed or been confirmed unchanged.
4. A move never loses or doubles a formula, its subscribers, its saved values or its unfinished work.
5. A formula moves only when recent traffic predicts a saving.
6. No node ever holds more formulas than it has room for.

## Other rules
- An amount has two decimal places and is within about 92 quadrillion either way. A percentage has
  four. A formula or a term beyond that range shows as `overflow`, and so does all that depends on it.
- Analysts edit assumptions only. Formulas and the links between them are fixed for a run.
- A file is refused if its formulas form a circle, it has no formula, or one revision edits a cell twice.
- The desk enters at most one round of edits in a millisecond, even with `--pace 0` or after a crash.
  The time that a round spends in that queue is part of its wait.
- A line ends with LF or CR LF. A CR alone doesn't end a line, or a comment.
- Departments are dealt to the nodes in the order that they first appear, so there can't be more nodes
  than departments. Assumptions never move, and take no room.
- A move's price is the messages that it takes, plus one for every four inputs of each formula, rounded
  up. The last window's traffic has to show a larger saving than that. Revision 0 isn't measured.
- A report counts as traffic once, in its own revision's window, however late or often it comes. A node
  counts it on the desk's notice, which says what will report.
- A saving is only predicted, so "saved" can be negative, as when a run ends soon after a move.
- A formula that has moved stays for at least one whole window. No formula is evicted to make room, and
  a node whose request came to nothing waits four windows before it asks the same node again.
- If two nodes ask each other for room at once, the one with the lower number moves first.
- A handoff counts as one message, however many formulas it carries. A move's messages count toward the
  latest revision that their sender had heard of.
- A crash hits the desk or a node at random, and lasts up to 50 ms. If that machine is already down,
  the crash is skipped and isn't counted. The run without moves has the same crashes and the same
  chances of faults, but loses different packets.
- So that every run ends, at most 90% of packets can be lost. `--help` gives each option's range.
