# Notes

## Open questions about the spec
None.

## Rules that must always hold
1. A strip gets darker only by its own finished soaking and then its own finished airing.
2. No strip ever gets lighter.
3. Strips that are folded together always hang at the same depth.
4. Unfolding puts every strip back in its original place, with its own shade.
5. Every order can be dyed exactly, and the whole pile can be finished before sunset.
6. A customer pays once: the full price for the exact bands, and nothing for undyed cloth.
7. The pit never holds more than it has room for, and nothing is dyed after sunset.
8. The shades can be told apart: by color if the terminal has any, and always by number.
9. With 256 colors, a strip is green exactly while it holds green, and otherwise has the color of
   its own shade, wherever it's shown. It's never gray, violet or teal.
10. A single `q` never ends an afternoon that the player hadn't paused, whatever the terminal's size.
11. While the terminal is too small, no time passes and no cloth is moved, dyed or sold.

## Other rules
- The pit has room for eight strips, from both cloths together.
- One long soak gives two shades at most.
- A soaking or an airing that's interrupted, however briefly, starts again from nothing. A move
  interrupts only the strips that it takes into or out of the dye. Green stays on a strip until it
  has aired, so a second short dip before then is wasted.
- Time passes in ticks of a tenth of a second, so a soaking or an airing may finish up to that much
  early.
- Shades run from 0 to 5, and orders ask for 4 at most.
- With 256 colors the shades are white and five plain blues: colors 231, 153, 75, 26, 19 and 17. A
  strip is green (113) from the end of its soaking to the end of its airing, or a darker green (28)
  if it's steeped. Nothing changes gradually, and neither the dye nor a fold casts a shadow.
- With 16 colors the shades are white, bright cyan, cyan, bright blue, blue, and blue stippled with
  black. A strip is then plain green from the end of its soaking to the end of its airing, and both
  cards are black, with the held one's heading in yellow.
- Folding, reversing and unfolding lift the cloth clear and take no time. Unfolding also turns it
  the right way up.
- A green cloth can't be handed over before sunset. One that isn't exact needs a `y` as well, which
  is also the way to give up on an order. Any other command but Enter withdraws the question. If the
  cloth turns green during the question, `y` is refused.
- When a sale leaves a rope empty, the player takes hold of the other.
- The reason for a refusal stays until the next command, or until a cloth that was green has aired.
- At sunset, the cloths on the ropes go to their customers as they are. One that's green is shown
  and paid by its finished shades alone.
- The afternoon waits on the instructions, while a customer looks at a cloth, and while the terminal
  is too small. It runs while the player chooses a crease or reads a hint, and hints are free.
- After a pause in front of a customer, their cloth is unfolded again.
- At the pit or before a customer, `q` pauses and a second `q` quits. On the instructions, while
  paused or in the evening, one `q` quits. Ctrl-C ends the game at once.
- While the terminal is too small, `q` and Ctrl-C do the same, and the game's other keys do nothing.
  Under its message, the screen says "Press q twice to quit." or "Press q to quit.", whichever is
  true, as far as there's room.
- A pile has two patterns from each of five grades, easiest first, at 20 to 60 cowries.
- Another afternoon, by `n`, uses the next pile number. Nothing is saved between runs.
