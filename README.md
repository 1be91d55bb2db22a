# Bands of Indigo

A terminal game set at the dye pits of Kano. You have ten orders, two ropes and five minutes until
sunset. Dip, air, fold and reverse each cloth until its eight strips match the bands of blue that
its customer wants.

    stet build
    tmp/main             # a new pile of orders
    tmp/main --seed 7    # the same pile each time

It needs a terminal of 80 by 24, and looks best in true color. Every shade also has a number, so it
can be played with no color at all.

## How to play
A strip turns green after 3 seconds in the dye, and one shade bluer after 5 seconds in the air. Dip
it again to go darker. Left in for 15 seconds it takes up two shades, which is slower than two dips.
The pit has room for eight strips at once, so soak one cloth while the other airs.

| Key | What it does |
|-|-|
| ← → or Tab | Choose a rope |
| ↑ ↓ or 1 to 8 | Set how deep its cloth hangs |
| Space | Lift it clear |
| f | Fold it. Choose the crease with ↑ ↓ and press f again, or type how many rows to fold up |
| r, u | Reverse it, or unfold it completely |
| Enter | Hand it over |
| h | Show the master's method for this order |
| p, q | Pause. A second q quits |

For example, "River" is `0 0 2 2 2 2 0 0`. Press `f` `f` to fold the cloth in half, so that its
middle hangs lowest. Press `2`, and Space when the card says "lift". Once it's blue, dip it the same
way again, let it air, and press Enter.

An exact cloth earns its full price. One that's 1, 2 or 3 shades off in all earns 60%, 40% or 20%,
and anything worse earns nothing. Every pile is worth 400 cowries.

## What's proved
- A strip darkens only when it finishes an airing after a finished soaking of its own. No other
  strip affects it, on its own cloth or the other one.
- No strip ever gets lighter, and folding, reversing or lowering a cloth changes no strip's shade.
- A fold brings together just the strips that mirror each other across the crease. They then hang at
  the same depth until the cloth is unfolded.
- Unfolding restores the original order, and a customer gets their own cloth in that order.
- Handing a cloth over records one sale, and takes its order off the rope. It earns the full price
  only if it's exact, never more, and nothing if it's undyed.
- The pit never holds more than eight strips, and no cloth is moved or dyed after sunset.

## What's only tested
- Every pattern can be dyed exactly, and the slowest pile can be finished before sunset.
- What a near miss earns, how the pile is dealt, and adding up the takings.
- The keys, the drawing and the real clock, including that the screen shows the cloth as it is.

Arithmetic and indexes that the compiler couldn't prove safe are checked as the game runs.
