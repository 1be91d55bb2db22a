# Bands of Indigo

Bands of Indigo is a terminal game about dyeing cloth at the pits of Kano, in Nigeria. You're an
apprentice with ten orders, two ropes and five minutes until sunset. Each customer wants a cloth
whose eight strips have certain shades of blue, and pays you in cowries for how near you come. The
puzzle is to fold and dip the cloth so that the dye reaches just the right strips.

## Your first order
In a terminal of at least 80 columns by 24 rows, build the game and start pile 7:

    stet build
    tmp/main --seed 7

1. Press Enter to leave the instructions. You're holding the left rope. Its card shows that Jummai
   wants "First rain", whose shades from top to bottom are `0 0 0 1 1 1 2 2`.
2. Press `5` to lower five strips into the dye. After 3 seconds the card says "lift", so press Space.
3. Wait 5 seconds while the green turns blue. The cloth is now `0 0 0 1 1 1 1 1`.
4. Press `2`, press Space when the card says "lift", and wait 5 seconds again. Every strip on the
   card now has a ✓.
5. Press Enter to hand the cloth over. It's let down beside the order, and the screen says:

       "Madalla! Just what I asked for."  Jummai pays 20 of 20 cowries.

Press Enter to go on to the next order, or `q` twice to quit.

## Playing an afternoon
`tmp/main` deals a new pile of orders, and `--seed N` deals the same pile each time.

A strip turns green after 3 seconds in the dye, and one shade bluer after 5 seconds in the air. Dip
it again to go darker. Shades run from 0, which is white, to 5, and a strip never gets lighter. If
you leave it in for 15 seconds it takes up two shades and no more, which is slower than two dips.
The pit has room for eight strips at once, so soak one cloth while the other airs.

| Key | What it does |
|-|-|
| ← → or Tab | Choose a rope. |
| ↑ ↓ or 1 to 8 | Set how deep its cloth hangs. |
| Space | Lift it clear. |
| f | Fold it. Choose the crease with ↑ ↓ and press f again, or type how many rows to fold up. |
| r, u | Reverse it, or unfold it completely. |
| z | Take back its last move. |
| Enter | Hand it over. |
| h | Show the master's method for this order, for free. In a week, buy advice. |
| x | In a week, buy a fresh cloth. |
| p, q | Pause. A second q quits. |

The dye reaches the lowest strips first, so reverse a cloth to dye its top, and fold it to dye its
middle. For example, `f` `f` folds a white cloth in half, and a dip at `2` then makes it
`0 0 1 1 1 1 0 0`.

If your hand slips, `z` hangs the held cloth as it was before its last move. It's free, goes back
only one move, and takes no dye out. To go back into the dye, the cloth needs room as usual.

An exact cloth earns its full price. One that's 1, 2 or 3 shades off in all earns 60%, 40% or 20%,
and anything worse earns nothing. The game asks before it sells a cloth that isn't exact, and `y`
agrees, which is also how you give up an order. A cloth that's still green has to air first.

The afternoon ends when the pile is done or the sun sets. At sunset, the cloths on the ropes go to
their customers as they are. Every pile is worth 400 cowries, and in the evening `n` deals the next.

## Playing a week
A week is five afternoons, which are kept in a file so that you can stop and come back:

    tmp/main --week my.week

If the file doesn't exist, a week begins, from `--seed N` or a random number. Day 1 is pile N, and
`n` begins each next day. Later days have new patterns, from 2 dips up to 6, at 20 cowries a dip. By
then you'll need both ropes to beat the sun.

Your purse starts at 20, gains every payment and carries over. After day 5, `n` shows the week's
ledger. You need 1800 there to become a journeyman, or 3000 for a pit of your own, and the orders
are worth 3600 in all. There are two things to buy:

- `h` buys advice on the held order, once, for a fifth of its price. It follows the cloth as it
  stands, with the fewest dips left and the next one. It assumes that you air each dip before the
  next. If the cloth needs no more dips, or no such dips can make it exact, `h` says so for nothing.
  Two soakings with one airing may still save it.
- `x` and then `y` throws the held cloth away, and hangs a fresh one for 10.

### Saving
The week is saved at each sale, purchase, pause, new day and exit. A file that's damaged, holds
another `--seed` or is open in another game is refused and left alone. If a save fails, play goes on,
and the screen says so until one succeeds.

A save replaces only a file that holds just what this game read or saved last. Anything else, even
an older copy of the week, is left alone. The save then fails, and quitting gives status 1. Move that
file away, and the next save puts your week back. The game looks at the file just before it replaces
it, so a change in the instant between the two can't be noticed, and is lost.

## Terminals and slow links
The game looks best in true color. Every shade also has a number, so it can be played with no color
at all. In a terminal that's smaller than 80 by 24, the afternoon waits, and `q` works as usual.

If the terminal stops taking output, as over a bad ssh link, the afternoon waits until it recovers.
Keys that you pressed meanwhile, even Ctrl-C, are then obeyed in order. The lost time is never made
up. SIGTERM or a hangup still saves a week and ends the game.

A slow link slows the clock in the same way, so a soaking then takes more than its 3 real seconds.
True color sends about 90 KB a second during a full dip, and 256 colors about a tenth of that. To
play in 256 colors:

    COLORTERM= TERM=xterm-256color tmp/main

## What's proved
`stet prove` shows that the rules below hold for every game. They name each command by its key, but
that the key gives that command is proved just for Enter, `y`, `h`, `x` and `q`. Time passes in
ticks of a tenth of a second.

**Dyeing**
- Every cloth starts white. A strip darkens when, and only when, it finishes an airing after a
  finished soaking of its own, until it's as dark as it can be. No other strip affects it.
- Soaking, airing and steeping take 3, 5 and 15 seconds of ticks.
- A soaking or an airing that's interrupted starts again from nothing, however short the break.
- No strip ever gets lighter, and folding, reversing or lowering a cloth changes no strip's shade.

**Handling**
- A cloth hangs at the depth that's asked for, folds at the crease that's asked for, and turns right
  over when it's reversed. Folding, reversing and unfolding lift it clear of the dye.
- A fold brings together just the strips that mirror each other across the crease. They then hang at
  the same depth until the fold is taken back or the cloth is unfolded. Unfolding restores the
  original order.
- A command makes just its own move, with just the held cloth. In daylight, that's refused only if
  the bundle is too short for it or the pit has no room.
- A digit folds the cloth only while a crease is being chosen, after `f`. Otherwise it dips it.
- The pit never holds more than eight strips, counting every layer.

**Taking a move back**
- `z` returns the held cloth to exactly the folding, way up and depth that it had before its last
  move. At the pit, that's refused only if there's no such move or no room, and nothing then moves.
- A cloth keeps its last move through any wait, and any command that's refused or leaves it hanging
  as it was. `z` uses it up, and a new order's cloth or a fresh one has none.
- `z` takes no dye out, and doesn't give back a soaking or an airing that the move interrupted.
- `z` never changes the other cloth, the sales, the purse or the clock. It withdraws a question or a
  crease, and does nothing away from the pit.

**Selling**
- In daylight, only the held cloth is sold, and never while any strip is green. Enter sells an exact
  one. For any other it asks, and the cloth goes only if the next command is `y`, for the sale that
  was offered. If that cloth turns green first, the question is withdrawn, and it's refused as usual.
- While the question about a sale or a fresh cloth is up, `y` gets just what it offers.
- A customer gets their own cloth in its original order. No order is lost or sold twice, and in
  daylight none waits in the pile while a rope is empty.
- A refusal because a cloth is green is withdrawn once that cloth has aired.
- An exact cloth earns its full price, a near miss 60%, 40% or 20% of it, and anything worse or
  undyed earns nothing. The takings are the sum of those payments.

**A week**
- The purse is 20, plus payments, less purchases. It carries over whole, and is never negative.
- Only `h` buys advice, for a fifth of the price, and only if the order has none yet. Until it's
  bought, the game gives no advice or hint on how to dye that order.
- Only `y`, straight after `x`, buys a fresh cloth, for 10, and never in place of a white one. The
  order, its advice and the other cloth stay as they were.
- The advised moves and dip can be made once the pit has room, and take one off the game's own
  count of dips left.
- The bytes that a week is saved as read back with the same number, day, clock, cloths, last moves,
  held rope, purse, advice and waiting customer.
- Without a week, nothing is bought.

**Time**
- The afternoon waits on the instructions, while a customer looks at a cloth, and while the terminal
  is too small or found to be stalled. At the pit it otherwise runs for both cloths, one tick for
  each beat of a 100 ms timer. Commands take no time.
- The game can be paused at the pit or in front of a customer, who is still there afterward.
- The sun sets after five minutes of ticks. No cloth is moved or dyed after that, and those on the
  ropes go to their customers as they are.

**Quitting, and a small terminal**
- At any size, `q` quits on the instructions, in the evening and on the ledger, and anywhere else it
  only pauses. None of the game's other keys quits, and time alone never brings up the instructions.
- While the terminal is too small, no time passes and no cloth is moved, dyed or sold. Of the game's
  keys, only `q` does anything.

**Color**
- With 256 colors, the color that's chosen for a strip is green exactly while it holds green, and
  is otherwise its own shade's.

No command or tick can crash the game, though that isn't proved of the drawing or saving after it.
The proofs take the keys, the timer and the terminal's size as the terminal library reports them.
Apart from that choice of color, they say nothing about what's drawn.

## What's only tested
`stet test --scripts` tries these on examples and on generated play, which can miss a fault.

**Playing**
- The keys other than Enter, `y`, `h`, `x` and `q`, such as `z`, give their commands.
- Every pattern can be dyed exactly, and the slowest pile can be finished before sunset.
- The pile is dealt as it should be, `n` starts another afternoon, the hints work, and `f` and the
  arrows offer the right crease.
- The advice's count of dips is the fewest, and it's right when it says that no dips can make a
  cloth exact if each is aired before the next. Both are compared with a search that handles a real
  cloth, for every pattern with no shade above 4.
- The advice takes the fewest moves, and following it makes a cloth exact and finishes every day
  before sunset.
- A week's later patterns are new and take the dips that they say, and the ledger's figures add up.

**Saving and the terminal**
- A week gets to the disk and back, it's saved when it should be, the right files are refused, and
  the lock keeps other games out. These tests run on a simulated machine, with kills, power cuts, a
  failing disk and several games at once.
- A save leaves alone a file that something else has put in the week's place.
- A week that was saved before the game had `z` still opens.
- A stall is noticed, a signal saves the week during one, and the afternoon never runs two seconds
  past a key. These tests run on a simulated terminal that stalls at any byte, and on a real one.
- The game takes over the terminal and puts it back, obeys Ctrl-C, and runs by the real clock.

**What's on the screen**
- The screen shows both cloths as they are, the cards say what each strip needs, and a small
  terminal says how to quit.
- The customers and the master say the right words, and so does the refusal of a `z`.
- The six shades look different and get darker, soaked cloth looks green, and the lettering can be
  read, in true color, 256 colors and 16. The tests use xterm's usual colors, and a theme may change
  those.
- With 256 colors, the shades reach the screen as white and plain blues, the same wherever they're
  shown, and a steeped strip is a darker green.

## What's checked as it runs
Some arithmetic and indexes in the drawing aren't proved safe, so they're checked as the game runs.
The game also checks that the advice finds a next dip whenever some are left.
