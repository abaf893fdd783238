# Reviews

## 2027-01-09, of c13f9ad (after `--pin`)

**No bug found.** There are three known gaps for the owner to decide, below.

### Tried
- 12,000 random budgets with amendments, pins, no spare room, up to 90% loss and up to 1,000 crashes,
  against separate arithmetic. Every run ended with the right totals and columns. No pinned formula
  moved, no node ended overfull, and no formula moved twice within a window.
- 24,000 more, on a scratch copy that logs where pinned formulas start. In 496 one started elsewhere,
  and always as NOTES.md allows: its node was full, and held no dropped formula or later newcomer.
- 15,000 runs that end in steady edits. The moves always settled. In the 4,340 where I counted the last
  revision's messages separately, "messages" and "saved" were exact.
- 3,000 runs without `--pin`, which print the same bytes as the build before that ticket.
- Odd files (a byte order mark, the least amount, `1,000`, departments named `edit` or `total`, rounds
  that add and drop one name), odd `--pin` values, a full disk, and the program piped into itself.
- Options at their limits, chains and sums of 50,000 formulas, 900,000 formulas, and 100,000 revisions.
  The slowest took about a minute. I didn't try 900,000 formulas and 100,000 revisions together.

### For the owner to decide
1. **A pinned formula can start on another department's node, and nothing says so.** This is the open
   question in NOTES.md, and it takes no unusual option:

       printf 'a.x = 1\na.y = 1\nb.f = a.x\nb.g = a.y\na.sum = b.f + b.g\n' > p.budget
       for i in $(seq 2 41); do echo "edit a.x = $i, a.y = $i"; done >> p.budget
       echo 'edit add a.new = a.sum' >> p.budget
       budget run p.budget --pin a --list-moves

   The ticket has `a.new` start on node 0 and stay there. But `b.f` and `b.g` have moved there and
   filled it, so `a.new` starts on node 1. The run exits with 0, and the list of moves doesn't have it.
   The only trace is that the nodes end with 3 and 1 formulas. With `--capacity 4` they end with 4 and 0.
   So a department could be told that its pin held when it didn't. Should the output at least say so?
2. **"Saved" can mislead about what a pin costs.** `city --departments 100 --programs 1000` saves
   −13,646 messages with the default options, and −11,449 with `--pin finance,payroll`, so pinning
   looks like a gain. In the pinned run, 33,035 formulas move in the last revision, a third of them
   half-finished, and revision 95 takes 11,738 more messages than without moves. NOTES.md allows a negative
   saving, but README.md offers "saved" as the cost of a pin. More rarely (3 of those 4,340 runs), moves
   that paid once leave every later revision dearer than with no moves, and aren't undone.
3. **A CR alone doesn't end a comment.** In `a.x = 1\na.y = a.x\n# note\redit a.x = 9\n`, the edit is
   skipped without a word, though an editor may show it on a line of its own.
