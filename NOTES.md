# Notes

## Open questions about the spec
None.

## Rules that must always hold
1. A strip gets darker only by its own finished soaking and then its own finished airing.
2. No strip ever gets lighter.
3. Strips that are folded together always hang at the same depth.
4. Unfolding puts every strip back in its original place, with its own shade.
5. Every order can be dyed exactly, and the whole pile can be finished before sunset.
6. A customer pays once: the full price for the exact bands, and nothing for undyed cloth.
7. The pit never holds more than it has room for, and nothing is dyed after sunset.
8. The shades can be told apart: by color if the terminal has any, and always by number.
9. With 256 colors, a strip is green exactly while it holds green, and otherwise has the color of
   its own shade, wherever it's shown. It's never gray, violet or teal.
10. A single `q` never ends an afternoon that the player hadn't paused, whatever the terminal's size.
11. While the terminal is too small, no time passes and no cloth is moved, dyed or sold.
12. The purse is 20, plus payments, less purchases, and is never negative.
13. Following the advice makes a cloth exact in the dips that it said, and can finish every day of a
    week before sunset.
14. In a week, no way is shown that hasn't been paid for. Only `h` buys one, once for each order.
15. Stopping and reopening a week changes nothing. Even a killed game reopens at its last save.
16. A file that's refused is left untouched, and two games never have the same week open.
17. Without `--week`, nothing is bought and nothing is saved.
18. A move that's taken back leaves the cloth hanging exactly as it did before that move.
19. `z` never changes the other cloth, the purse or the clock.
20. SIGTERM or a hangup saves the week, even while the terminal is stalled.
21. A stall never runs the afternoon more than two seconds past a key. Lost time is never made up.
22. A save leaves alone a file that something else put in the week's place.

## Other rules
- The pit has room for eight strips, from both cloths together.
- One long soak gives two shades at most.
- A soaking or an airing that's interrupted, however briefly, starts again from nothing. A move
  interrupts only the strips that it takes into or out of the dye. Green stays on a strip until it
  has aired, so a second short dip before then is wasted.
- Time passes in ticks of a tenth of a second, so a soaking or an airing may finish up to that much
  early.
- Shades run from 0 to 5, and orders ask for 4 at most.
- With 256 colors the shades are white and five plain blues: colors 231, 153, 75, 26, 19 and 17. A
  strip is green (113) from the end of its soaking to the end of its airing, or a darker green (28)
  if it's steeped. Nothing changes gradually, and neither the dye nor a fold casts a shadow.
- With 16 colors the shades are white, bright cyan, cyan, bright blue, blue, and blue stippled with
  black. A strip is then plain green from the end of its soaking to the end of its airing, and both
  cards are black, with the held one's heading in yellow.
- Folding, reversing and unfolding lift the cloth clear and take no time. Unfolding also turns it
  the right way up.
- A green cloth can't be handed over before sunset. One that isn't exact needs a `y` as well, which
  is also the way to give up on an order. Any other command but Enter withdraws the question. If the
  held cloth turns green, the question is withdrawn at once, and the usual refusal is shown.
- When a sale leaves a rope empty, the player takes hold of the other.
- The reason for a refusal stays until the next command, or until a cloth that was green has aired.
- At sunset, the cloths on the ropes go to their customers as they are. One that's green is shown
  and paid by its finished shades alone.
- The afternoon waits on the instructions, while a customer looks at a cloth, and while the terminal
  is too small or stalled. It runs while the player chooses a crease or reads a hint, advice or a
  question.
- A stall is noticed at the first frame that the terminal doesn't take, and keys are obeyed until
  then. Keys that are still waiting when a signal ends the game are dropped.
- After a pause in front of a customer, their cloth is unfolded again.
- At the pit or before a customer, `q` pauses and a second `q` quits. On the instructions, while
  paused, in the evening or on the ledger, one `q` quits. Ctrl-C ends the game at once.
- While the terminal is too small, `q` and Ctrl-C do the same, and the game's other keys do nothing.
  Under its message, the screen says "Press q twice to quit." or "Press q to quit.", whichever is
  true, as far as there's room.
- A pile has two patterns from each of five grades, easiest first, at 20 to 60 cowries.
- Without `--week`, hints are free, `x` means nothing, and `n` uses the next pile number.
- After a perfect day in a week, the master says, "I couldn't have dyed them better myself." Only
  without `--week` does he promise a pit.

### Taking a move back
- At the pit, `z` returns the held cloth to the folding, way up and depth that it had before its last
  move. It's free, takes no time, and says nothing when it works. Away from the pit it does nothing.
- If the other cloth has since taken the room, `z` is refused as a dip would be, and the move is kept.
- A move is a change of depth, a fold, a reverse or an unfold. The lift when `f` offers a crease is a
  move of its own. A command that's refused, or leaves the cloth hanging as it was, isn't one. Nor is
  reversing a bundle that's one row long and clear of the dye, since no strip changes its place.
- Each cloth remembers its own last move, however long ago that was, and a saved week keeps it. `z`
  uses it up, unless that `z` is refused.
- A new order's cloth has no last move. Nor has a fresh one, or one in a week that was saved before
  the game had `z`. With none, `z` is refused: "There's no move to take back." On an empty rope it's
  refused as `r` is.
- Only how the cloth hangs goes back. Dye, sales and purchases stand, and a soaking or an airing that
  the move interrupted is still lost. `z` interrupts the strips that it takes into or out of the dye.
- `z` withdraws a question or an offered crease, even if it's then refused.

### A week
- Day 1 is pile N. Each later day D has five orders that take D dips at the fewest, and then five
  that take D + 1, at 20 cowries a dip.
- Those patterns are none of the twenty, never come twice in a week, and have no shade above 4. Each
  has at least four shades in all, so that white cloth is never a near miss (rule 6).
- `n` begins the next day at the pit. After day 5 it shows the ledger, where a purse of 3000 wins a
  pit, and one of 1800 a place as journeyman.
- Advice costs a fifth of the order's price. It counts green as aired, and an unfinished soaking as
  nothing. Of all the dips that begin a shortest way, it gives one that takes the fewest moves. It
  doesn't look at the room that the other cloth takes.
- Each order's advice is shown or hidden by itself. Once it's paid for, `h` only does that.
- Before then, if the cloth needs no more dips, or can't be made exact by dips that are each aired,
  `h` says which and buys nothing, even with an empty purse. That stays until the next command, or
  until it's no longer so.
- `x` and then `y` buys a fresh cloth for 10. A cloth with no blue or green is refused, even if it
  has begun to soak. Any other command withdraws the question, and then does what it usually does.
- The week is saved when it begins, at each sale, purchase, pause, new day and exit, at Ctrl-Z,
  and when the ledger is first shown. A terminal that becomes too small doesn't count as a pause.
- Stopping is like pausing, so it withdraws a question, a refusal or a crease that's being chosen.
- After a save fails, every screen says so, even a small one. It's tried again when the next is due.
- If the save on quitting fails, the status is 1, even after Ctrl-C. A signal such as SIGTERM or a
  hangup saves the week too, and the game then ends by that signal. If the terminal stays stalled,
  the save is still made at once, but the game takes about ten seconds more to end.
- If the file is removed during play, the next save puts the week back there. It also replaces an
  exact copy of the last save, unless another game has that open. A file that's named by a link is
  saved where the link leads.
