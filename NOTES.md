# Notes

## Open questions
- SPEC.md doesn't say how a percentage rounds. Each one is rounded to the cent before it's added to
  anything, with a half cent going away from zero.
- It doesn't say what "messages saved" is measured against. It's the same run with moves turned off.
- It doesn't say what a crash destroys. A machine loses its memory and whatever it hadn't synced. Its
  disk survives, and it always comes back.

## Rules that must always hold
1. Every total that I'm shown equals, to the cent, what one machine works out for that revision. It
   never mixes two rounds of edits.
2. Every revision is shown once, in order, whatever crashes and whatever the network does.
3. A formula isn't worked out until each of its inputs has changed or been confirmed unchanged.
4. A move never loses or doubles a formula, its subscribers, its saved values or its unfinished work.
5. A formula moves only when recent traffic predicts a saving.
6. No node ever holds more formulas than it has room for.
