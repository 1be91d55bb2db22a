# Bands of Indigo

A terminal game set at the dye pits of Kano. You have ten orders, two ropes and five minutes until
sunset. Dip, air, fold and reverse each cloth until its eight strips match the bands of blue that
its customer wants.

    stet build
    tmp/main                   # a new pile of orders
    tmp/main --seed 7          # the same pile each time
    tmp/main --week my.week    # five afternoons, kept in that file

It needs a terminal of 80 by 24, and looks best in true color. Every shade also has a number, so it
can be played with no color at all. In a smaller terminal the afternoon waits, and `q` works as
usual.

If the terminal stops taking output, as over a bad ssh link, the afternoon waits until it recovers.
Keys that you pressed meanwhile, even Ctrl-C, are then obeyed in order. The lost time is never made
up. SIGTERM or a hangup still saves a week and ends the game.

A slow link slows the clock in the same way, so a soaking then takes more than its 3 real seconds.
True color sends about 90 KB a second during a full dip, and 256 colors about a tenth of that. To
play in 256 colors:

    COLORTERM= TERM=xterm-256color tmp/main

## How to play
A strip turns green after 3 seconds in the dye, and one shade bluer after 5 seconds in the air. Dip
it again to go darker. Left in for 15 seconds it takes up two shades, which is slower than two dips.
The pit has room for eight strips at once, so soak one cloth while the other airs.

| Key | What it does |
|-|-|
| ← → or Tab | Choose a rope |
| ↑ ↓ or 1 to 8 | Set how deep its cloth hangs |
| Space | Lift it clear |
| f | Fold it. Choose the crease with ↑ ↓ and press f again, or type how many rows to fold up |
| r, u | Reverse it, or unfold it completely |
| z | Take back its last move |
| Enter | Hand it over |
| h | Show the master's method for this order. In a week, buy advice |
| x | In a week, buy a fresh cloth |
| p, q | Pause. A second q quits |

For example, "River" is `0 0 2 2 2 2 0 0`. Press `f` `f` to fold the cloth in half, so that its
middle hangs lowest. Press `2`, and Space when the card says "lift". Once it's blue, dip it the same
way again, let it air, and press Enter.

If your hand slips, `z` hangs the held cloth as it was before its last move. It's free, goes back
only one move, and takes no dye out. To go back into the dye, the cloth needs room as usual.

An exact cloth earns its full price. One that's 1, 2 or 3 shades off in all earns 60%, 40% or 20%,
and anything worse earns nothing. Every pile is worth 400 cowries.

## A week
`--week FILE` plays five afternoons. If the file doesn't exist, a week begins, from `--seed N` or a
random number. Day 1 is pile N. Later days have new patterns, from 2 dips up to 6, at 20 cowries a
dip. By then you'll need both ropes to beat the sun.

Your purse starts at 20, gains every payment and carries over. End the week with 1800 to become a
journeyman, or 3000 for a pit of your own. The orders are worth 3600 in all.

- `h` buys advice on the held order, once, for a fifth of its price. It follows the cloth as it
  stands, with the fewest dips left and the next one. It assumes that you air each dip before the
  next. If the cloth needs no more dips, or no such dips can make it exact, `h` says so for nothing.
  Two soakings with one airing may still save it.
- `x` and then `y` throws the held cloth away, and hangs a fresh one for 10.

The week is saved at each sale, purchase, pause, new day and exit. A file that's damaged, holds
another `--seed` or is open in another game is refused and left alone. If a save fails, play goes on,
and the screen says so until one succeeds.

A save replaces only a file that holds just what this game read or saved last. Anything else, even
an older copy of the week, is left alone. The save then fails, and quitting gives status 1. Move that
file away, and the next save puts your week back. The game looks at the file just before it replaces
it, so a change in the instant between the two can't be noticed, and is lost.

## What's proved
These rules name each command by its key. That the key gives that command is proved for Enter, `y`,
`h`, `x` and `q`, and only tested for `z` and the rest. Time passes in ticks of a tenth of a second.

**Dyeing**
- Every cloth starts white. A strip darkens when, and only when, it finishes an airing after a
  finished soaking of its own, until it's as dark as it can be. No other strip affects it.
- Soaking, airing and steeping take 3, 5 and 15 seconds of ticks.
- A soaking or an airing that's interrupted starts again from nothing, however short the break.
- No strip ever gets lighter, and folding, reversing or lowering a cloth changes no strip's shade.

**Handling**
- A cloth hangs at the depth that's asked for, folds at the crease that's asked for, and turns right
  over when it's reversed. Folding, reversing and unfolding lift it clear of the dye.
- A fold brings together just the strips that mirror each other across the crease. They then hang at
  the same depth until the fold is taken back or the cloth is unfolded. Unfolding restores the
  original order.
- A command makes just its own move, with just the held cloth. In daylight, that's refused only if
  the bundle is too short for it or the pit has no room.
- A digit folds the cloth only while a crease is being chosen, after `f`. Otherwise it dips it.
- The pit never holds more than eight strips, counting every layer.

**Taking a move back**
- `z` returns the held cloth to exactly the folding, way up and depth that it had before its last
  move. At the pit, that's refused only if there's no such move or no room, and nothing then moves.
- A cloth keeps its last move through any wait, and any command that's refused or leaves it hanging
  as it was. `z` uses it up, and a new order's cloth or a fresh one has none.
- `z` takes no dye out, and doesn't give back a soaking or an airing that the move interrupted.
- `z` never changes the other cloth, the sales, the purse or the clock. It withdraws a question or a
  crease, and does nothing away from the pit.

**Selling**
- In daylight, only the held cloth is sold, and never while any strip is green. Enter sells an exact
  one. For any other it asks, and the cloth goes only if the next command is `y`, for the sale that
  was offered. If that cloth turns green first, the question is withdrawn, and it's refused as usual.
- While the question about a sale or a fresh cloth is up, `y` gets just what it offers.
- A customer gets their own cloth in its original order. No order is lost or sold twice, and in
  daylight none waits in the pile while a rope is empty.
- A refusal because a cloth is green is withdrawn once that cloth has aired.
- An exact cloth earns its full price, a near miss 60%, 40% or 20% of it, and anything worse or
  undyed earns nothing. The takings are the sum of those payments.

**A week**
- The purse is 20, plus payments, less purchases. It carries over whole, and is never negative.
- Only `h` buys advice, for a fifth of the price, and only if the order has none yet. Until it's
  bought, the game gives no advice or hint on how to dye that order.
- Only `y`, straight after `x`, buys a fresh cloth, for 10, and never in place of a white one. The
  order, its advice and the other cloth stay as they were.
- The advised moves and dip can be made once the pit has room, and take one off the count of dips
  left. That the count is right is only tested, as is the answer that no dips can make a cloth exact,
  if each is aired before the next.
- A saved week reads back with the same number, day, clock, cloths, last moves, held rope, purse,
  advice and waiting customer. Getting it to the disk and back is only tested.
- Without a week, nothing is bought.

**Time**
- The afternoon waits on the instructions, while a customer looks at a cloth, and while the terminal
  is too small or found to be stalled. Noticing a stall is only tested. At the pit it otherwise runs
  for both cloths, one tick for each beat of a 100 ms timer. Commands take no time.
- The game can be paused at the pit or in front of a customer, who is still there afterward.
- The sun sets after five minutes of ticks. No cloth is moved or dyed after that, and those on the
  ropes go to their customers as they are.

**Quitting, and a small terminal**
- At any size, `q` quits on the instructions, in the evening and on the ledger, and anywhere else it
  only pauses. None of the game's other keys quits, and time alone never brings up the instructions.
- While the terminal is too small, no time passes and no cloth is moved, dyed or sold. Of the game's
  keys, only `q` does anything.

**Color**
- With 256 colors, the color that's chosen for a strip is green exactly while it holds green, and
  is otherwise its own shade's. That the shades are blue, and reach the screen so, is only tested.

No command or tick can crash the game, though that isn't proved of the drawing or saving after it.
The proofs take the keys, the timer and the terminal's size as the terminal library reports them.
Apart from that choice of color, they say nothing about what's drawn.

## What's only tested
- Every pattern can be dyed exactly, and the slowest pile can be finished before sunset.
- How the pile is dealt, how `n` starts another afternoon, the hints, and which crease `f` and the
  arrows offer.
- The fewest dips, for every pattern with no shade above 4, against a search that handles a real
  cloth. That the advice takes the fewest moves, and that following it makes a cloth exact and
  finishes every day before sunset.
- That a week's later patterns are new and take the dips that they say, and the ledger's figures.
- When a week is saved, which files are refused, and the lock. These run on a simulated machine, with
  kills, power cuts, a failing disk and several games at once.
- That a save leaves alone a file that something else has put in the week's place.
- That a signal saves the week during a stall, and that the afternoon never runs two seconds past a
  key. These run on a simulated terminal that stalls at any byte, and on a real one.
- That a week saved before the game had `z` still opens.
- What the master says after a perfect day, and the words that refuse a `z`.
- The drawing, including that the screen shows both cloths as they are, the advice on the cards, and
  what a small terminal says about `q`.
- That the six shades look different and get darker, that soaked cloth looks green, and that the
  lettering can be read, in true color, 256 colors and 16. The tests use xterm's usual colors, and a
  theme may change those.
- That with 256 colors the shades are white and plain blues, the same wherever they're shown, and
  that a steeped strip is a darker green.
- Taking over the terminal and putting it back, Ctrl-C, and the real clock.

## What's checked as it runs
Some arithmetic and indexes in the drawing aren't proved safe, and are checked as the game runs.
So is that the advice finds a next dip whenever some are left.
