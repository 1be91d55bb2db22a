# Notes

## Open questions about the spec
None.

## Rules that must always hold
1. A strip gets darker only by its own finished soaking and then its own finished airing, and it
   never gets lighter.
2. Strips that are folded together always hang at the same depth, and unfolding puts every strip back
   in its original place, with its own shade.
3. Every order can be dyed exactly, and the whole pile can be finished before sunset.
4. A customer pays once: the full price for the exact bands, and nothing for undyed cloth.
5. The pit never holds more than it has room for, and nothing is dyed after sunset.
6. The shades can be told apart: by color if the terminal has any, and always by number.
7. With 256 colors, a strip is green exactly while it holds green, and otherwise has the color of
   its own shade, wherever it's shown. It's never gray, violet or teal.
8. A move that's taken back leaves the cloth hanging exactly as it did before that move. `z` never
   changes the other cloth, the purse or the clock.
9. The afternoon waits on the instructions, while a customer looks at a cloth, and while the terminal
   is too small or stalled. At the pit it otherwise runs, even over a crease, a hint, advice or a
   question. No cloth is moved, dyed or sold in a terminal that's too small, a stall never runs the
   afternoon more than two seconds past a key, and lost time is never made up.
10. A single `q` never ends an afternoon that the player hadn't paused, and Ctrl-C ends the game at
    once, whatever the terminal's size.
11. The purse is 20, plus payments, less purchases, and is never negative.
12. Following the advice makes a cloth exact in the dips that it said, and can finish every day of a
    week before sunset.
13. In a week, no way is shown that hasn't been paid for. Only `h` buys one, once for each order.
14. Stopping and reopening a week changes nothing that a pause wouldn't. SIGTERM or a hangup saves
    it, even while the terminal is stalled, and even a killed game reopens at its last save.
15. A file is left untouched if it's refused, or if something else put it in the week's place and it
    isn't an exact copy of the last save. Two games never have the same week open.
16. Without `--week`, nothing is bought and nothing is saved.

## Other rules
These are the ones that neither SPEC.md nor README.md gives.

### Dyeing and handling
- A soaking or an airing may finish up to a tick early.
- A move, or a `z`, interrupts only the strips that it takes into or out of the dye. Green stays on a
  strip until it has aired, so a second short dip before then is wasted.
- Unfolding also turns a cloth the right way up.
- A move is a change of depth, a fold, a reverse or an unfold. The lift when `f` offers a crease is a
  move of its own. Reversing a bundle that's one row long and clear of the dye isn't one, since no
  strip changes its place.
- `z` says nothing when it works. If the other cloth has taken the room, it's refused as a dip would
  be, and the move is kept. On an empty rope it's refused as `r` is. With no last move, as in a week
  that was saved before the game had `z`, it says, "There's no move to take back."

### Orders and customers
- A pile has two patterns from each of five grades, easiest first, at 20 to 60 cowries. Without
  `--week`, `n` uses the next pile number, and pile 0 follows pile 4294967295.
- Each later day D of a week has five orders that take D dips at the fewest, and then five that take
  D + 1. It begins at the pit. Its patterns are none of the twenty, and never come twice in a week.
  Each has at least four shades in all, so that white cloth is never a near miss (rule 4).
- No order asks for a shade above 4.
- When a sale leaves a rope empty, the player takes hold of the other.
- A cloth that's green at sunset is shown and paid by its finished shades alone.
- After a pause in front of a customer, their cloth is unfolded again.
- After a perfect day in a week, the master says, "I couldn't have dyed them better myself." Only
  without `--week` does he promise a pit.

### Questions, refusals and purchases
- Any command but `y` withdraws a question, even if it's then refused, and does what it usually does.
  So a second Enter only asks about the sale again. Without `--week`, `x` is no command at all.
- The reason for a refusal stays until the next command, or until it's no longer so. So does what `h`
  says for nothing, which it says even if the purse is empty.
- Advice counts green as aired, and an unfinished soaking as nothing. Of all the dips that begin a
  shortest way, it gives one that takes the fewest moves. It doesn't look at the room that the other
  cloth takes.
- Each order's advice is shown or hidden by itself. Once it's paid for, `h` only does that.
- A cloth with no blue or green is too white to be replaced, even if it has begun to soak.

### Saving
- The week is also saved when it begins, at Ctrl-Z, and when the ledger is first shown. A terminal
  that becomes too small doesn't count as a pause.
- Like a pause, stopping withdraws a question, a refusal or a crease that's being chosen.
- After a save fails, even a small terminal says so. It's tried again when the next is due. If the
  save on quitting fails, for any reason, the status is 1, even after Ctrl-C.
- If the file is removed during play, the next save puts the week back there. An exact copy of the
  last save is replaced, unless another game has that open. A file that's named by a link is saved
  where the link leads.

### The terminal
- Under its message, a terminal that's too small says "Press q twice to quit." or "Press q to quit.",
  whichever is true, as far as there's room.
- A stall is noticed at the first frame that the terminal doesn't take, and keys are obeyed until
  then.
- After a signal such as SIGTERM or a hangup, the game ends by that signal, and keys that are still
  waiting are dropped. If the terminal stays stalled, the save is still made at once, but the game
  takes about ten seconds more to end.
- With 256 colors the shades are white and five plain blues: colors 231, 153, 75, 26, 19 and 17. A
  strip's green is 113, or 28 if it's steeped. Nothing changes gradually, and neither the dye nor a
  fold casts a shadow.
- With 16 colors the shades are white, bright cyan, cyan, bright blue, blue, and blue stippled with
  black. A strip is then plain green from the end of its soaking to the end of its airing, and both
  cards are black, with the held one's heading in yellow.
