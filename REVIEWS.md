# Reviews

## 2027-01-09, of c13f9ad (after `--pin`)

**No bug found.** There are three known gaps for the owner to decide, below.

### Tried
- 12,000 random budgets with amendments, pins, no spare room, up to 90% loss and up to 1,000 crashes,
  against separate arithmetic. Every run ended with the right totals and columns. No pinned formula
  moved, no node ended overfull, and no formula moved twice within a window.
- 24,000 more, on a scratch copy that logs where pinned formulas start. In 496 one started elsewhere,
  and always as NOTES.md allows: its node was full, and held no dropped formula or later newcomer.
- 15,000 runs that end in steady edits. The moves always settled. In the 4,340 where I counted the last
  revision's messages separately, "messages" and "saved" were exact.
- 3,000 runs without `--pin`, which print the same bytes as the build before that ticket.
- Odd files (a byte order mark, the least amount, `1,000`, departments named `edit` or `total`, rounds
  that add and drop one name), odd `--pin` values, a full disk, and the program piped into itself.
- Options at their limits, chains and sums of 50,000 formulas, 900,000 formulas, and 100,000 revisions.
  The slowest took about a minute. I didn't try 900,000 formulas and 100,000 revisions together.

### For the owner to decide
1. **A pinned formula can start on another department's node, and nothing says so.** This is the open
   question in NOTES.md, and it takes no unusual option:

       printf 'a.x = 1\na.y = 1\nb.f = a.x\nb.g = a.y\na.sum = b.f + b.g\n' > p.budget
       for i in $(seq 2 41); do echo "edit a.x = $i, a.y = $i"; done >> p.budget
       echo 'edit add a.new = a.sum' >> p.budget
       budget run p.budget --pin a --list-moves

   The ticket has `a.new` start on node 0 and stay there. But `b.f` and `b.g` have moved there and
   filled it, so `a.new` starts on node 1. The run exits with 0, and the list of moves doesn't have it.
   The only trace is that the nodes end with 3 and 1 formulas. With `--capacity 4` they end with 4 and 0.
   So a department could be told that its pin held when it didn't. Should the output at least say so?
2. **"Saved" can mislead about what a pin costs.** `city --departments 100 --programs 1000` saves
   −13,646 messages with the default options, and −11,449 with `--pin finance,payroll`, so pinning
   looks like a gain. In the pinned run, 33,035 formulas move in the last revision, a third of them
   half-finished, and revision 95 takes 11,738 more messages than without moves. NOTES.md allows a negative
   saving, but README.md offers "saved" as the cost of a pin. More rarely (3 of those 4,340 runs), moves
   that paid once leave every later revision dearer than with no moves, and aren't undone.
3. **A CR alone doesn't end a comment.** In `a.x = 1\na.y = a.x\n# note\redit a.x = 9\n`, the edit is
   skipped without a word, though an editor may show it on a line of its own.

## 2027-01-09, of 1be3976 (the same code, where the review above didn't look)

**Two bugs found.** Neither changes an amount.

### Bugs
1. **A move that pays and fits is never made, if a cluster beside it is too large for the room.**

       for i in 1 2 3 4 5; do echo "b.f$i = a.x"; done > m.budget
       echo 'b.g = a.y' >> m.budget
       for i in 1 2 3 4 5 6; do echo "a.k$i = a.z"; done >> m.budget
       printf 'a.x = 1\na.y = 1\na.z = 1\n' >> m.budget
       for i in $(seq 1000); do echo "edit a.x = $i, a.y = $i"; done >> m.budget
       budget run m.budget --pin a --list-moves

   `b.g` should move to `a`'s node. That has two free places, and the move saves 16 messages in each
   window for a price of 4. The ticket and README.md both say that unpinned formulas "still move when
   that pays", even to a pinned department's node. (SPEC.md alone says just "only when".)

   Nothing moves in 1,000 revisions, and "saved" is −48. It's the same without `--pin`, on each of 20
   seeds. Write the same edits as `edit a.y = $i, a.x = $i`, and `b.g` moves in revision 16 and saves
   936. So the order of the items on a line decides whether the run saves anything.
2. **Crashes take minutes in a long run, even of a three-line budget.**

       printf 'a.x = 1\nb.y = 12%% of a.x\na.z = a.x + b.y\n' > l.budget
       seq 100000 | sed 's/^/edit a.x = /' >> l.budget
       budget run l.budget --crashes 100000

   This should take seconds. Both counts are within the program's own limits, it takes 1.3 s with the
   default crashes, and the crashes add only about 40% to the packets.

   It takes 237 s on an idle machine, and then prints its totals. The time grows at least with the
   square of the run's length. On a busy machine, with as many crashes as revisions, 12,500 took 3.5 s,
   25,000 took 18 s, 50,000 took 88 s and 100,000 took 380 s. There the default city with 100,000
   revisions went from 55 s to 195 s with `--crashes 10000`.

### Tried
The times from here on were taken on a busy machine.
- 20,000 random files against a separate reader and arithmetic, with amounts at the ends of the range
  and keywords as names. Half were cut short or had a character changed. About 9,300 were refused, and
  a bad round was blamed on its own line. The rest had the right totals and `overflow`s, and the least
  `--capacity` was exact. The program also takes `5.`, `.50%`, extra zero decimals and a last CR.
- 400 generated cities on random numbers of nodes. Replaying `--list-moves` gave each node's final load
  and the "moved" column, and the summary agreed with the rows. README.md's sample figures are right.
- Chains, running balances, fans and grids of 2,000 to 32,000 formulas, whose times grow about in
  proportion. A city with 10,000 revisions and a deep backlog, 90% loss or a window of 1, and one on
  104 nodes. None took over 25 s.
- A file through a link or a pipe, a broken link, a folder, closed input and output, the same content
  twice, UTF-16, CR-only lines, and names that aren't UTF-8. Each was read rightly or refused.

### For the owner to decide
The three gaps above are still open. Also:
1. **The largest city that `city` makes would take hours.** With 900,000 formulas, 1,000 revisions take
   157 s and 3.4 GB in `run`, and 36 s in `calculate`. At that rate 100,000 would take about four hours
   and one hour, which I didn't run. With 100 revisions, `--crashes 200` takes it from 32 s to 130 s.
2. **A file that's cut short inside a number is taken as whole.** If `edit a.x = 1250` is cut to
   `edit a.x = 12`, the totals use 12.00. Only the missing line end shows it, and a file typed by hand
   may lack that too.
