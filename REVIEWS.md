# Reviews

## 2027-01-08, at b698d35
Two bugs were found. Both need a terminal that has stopped taking output, as over a stalled ssh
link. The earlier review's six cases are still open.

### Bugs, worst first
Each begins at the pit in a new week, with `--seed 7 --week my.week`.

1. **While the terminal is stalled, SIGTERM or SIGHUP ends the game without saving the week.**
   - Input: in tmux, press `5`, wait 3 seconds, press Space and wait 5. Stop the tmux server with
     `kill -STOP`, wait a minute, and `kill` the game. Reopen the week. A player might do this after
     losing a connection, since the old game still holds the file.
   - Right answer: the left cloth is `0 0 0 1 1 1 1 1`. NOTES.md says, "A signal such as SIGTERM or
     a hangup saves the week too". It's saved if tmux isn't stopped.
   - Seen: the game ends by the signal 12 seconds later, and the week reopens at 1:00 pm with a white
     cloth. All play since the last sale, purchase, pause or new day is lost, with no warning. On a
     bare pty that nobody reads, 30 seconds of stall were enough. Closing that pty does save the week.
2. **While the terminal is stalled, the clock runs but keys wait, so a cloth that's lifted on time is
   spoiled.**
   - Input: press `5`, and half a second later stop the terminal's output with `tcflow(fd, TCOOFF)`.
     Press Space 3 seconds later. After 15 more, start the output again, and let the cloth air.
   - Right answer: `0 0 0 1 1 1 1 1`, since it was lifted after 3.5 seconds. No rule lets the
     afternoon run on past a key. NOTES.md also says that `q` pauses, that a pause is saved, and that
     Ctrl-C ends the game at once.
   - Seen: the cloth steeps to `0 0 0 2 2 2 2 2`, and can't be made exact. It's the same on a pty that
     simply isn't read. In other runs, `p`, `q` `q` and Ctrl-C at 1:11 pm each did nothing and saved
     nothing until the output started again, 30 seconds later. The week was then saved at 1:41 pm.

### For the owner to decide
- **A slow link slows the game's clock, most of all in true color.** Dipping all eight strips sends
  about 87 KB a second in true color, and 8 KB with 256 colors. At 40 KB a second in true color, 46
  real seconds moved the clock by 30. Four dips of 4.5 seconds, each aired for 7, then added no
  shade at all. The rules count ticks, but the instructions promise seconds. Is that acceptable?

### What was tried
All of this was on the built game, by the real clock, and showed nothing else wrong.
- Twelve whole weeks with random folds, some wrong dips and 35 fresh cloths, against a separate
  solver. All 6,413 pieces of advice had the right count, and any next dip took the fewest moves. The
  prices, 600 payments, evenings and ledgers matched too.
- The colors that reach the terminal, with 256 and 16, through soaking, steeping, folding, a sale and
  the evening. The banner under 15 settings of TERM, COLORTERM, NO_COLOR and the like.
- About 50 odd inputs: function and keypad keys, Alt, mouse reports, a paste, a terminal's replies,
  other scripts' digits and invalid UTF-8.
- Piped, redirected and closed standard streams, the game piped into itself, /dev/fd and dotted paths,
  a linked folder, and a file's mode across saves.
- Saves that fail for file size or open files, and recovery after 300 failures. 150 kills during rapid
  saves, 30 races of six games for a new file, and 300 tries to open a week that was being saved.

A file or folder that the player may not write wasn't tried, since the review ran as root.

## 2027-01-08, at 41d51ae
No bug was found. The cases below follow a ticket or NOTES.md, but could hurt a player.

### For the owner to decide, worst first
Each begins at the pit, with `--seed 7 --week my.week`. To dip is to press the digit, wait 3 seconds,
press Space and wait 5.

1. **A file that replaces the week during play is overwritten without warning.** Move a saved week 9
   onto my.week, and press `q` twice. The status is 0, the file holds week 7, and week 9 is lost. So
   is a week that's copied there, or a text file. NOTES.md chooses this, though that command would
   refuse the same files at the start. Should such a save fail instead?
2. **"No dips can make this cloth exact" is said of cloths that can still be made exact.** Dip at 2
   twice, and `h` says so. Press `f` `4` `1`, wait 3 seconds, press `u` `f` `3` `1`, wait 3 more,
   press Space and wait 5. The cloth is exact, and Jummai pays 20 of 20. Two soakings shared one
   airing, so strip e was in both and gained one shade. The week's ticket gives each dip its own
   airing, but a player will take the words to mean "buy a fresh cloth". By a separate search, 42 first
   dips spoil one of the twenty patterns, and 14 of them leave a cloth that overlapping soakings
   could finish. Should the advice count those, or its words be softer?
3. **After a refused key, `z` takes back the good move before it.** Press Tab `7` Tab `f` `4`, and
   then `1`, which is refused for room. `z` now undoes the fold, with no message, and `1` soaks h
   instead of d and e. The ticket asks for this. Should `z` say what it took back?
4. **`z` doesn't give back the time that a slip cost.** Press `5`, wait 3 seconds, press Space, wait
   4.5, and press `5` `z` at once. The airing starts again from nothing, as NOTES.md says.
5. **`z` and the advice can both meet a full pit.** After `5` Space Tab `8` Tab, `z` is refused, which
   is the open question in NOTES.md. After Tab `8` Tab `h`, so is the dip that was advised. The screen
   says why, and nothing is lost.
6. **The build before `z` calls a newer save damaged.** Press `r`, and quit. That build says "the file
   isn't a whole saved week", which might lead a player to delete a good one.

### What was tried
All of this was on the built game in tmux, by the real clock.
- 4,000 random handling keys, with `z` and `Z`, against a separate model of both cloths. Half were in
  a week that was reopened every hundred keys. The screen matched after each key.
- All of week 4294967295 by its advice, killed and reopened before 18 customers. Each day ended before
  sunset with the master's new words, and the ledger showed 3600, 720 and a purse of 2900.
- Sunset during the question about a fresh cloth, with a steeped cloth in the dye, and a kill before
  each of the last two customers.
- SIGTERM, SIGHUP, SIGINT, SIGQUIT, SIGKILL, SIGSTOP, Ctrl-Z and a closed terminal.
- As the week's file: an empty one, a folder, a pipe, a device, long and odd names, a hard link,
  chained, dangling and looping links, one that's open in another game, and one saved before `z`.
  The file, its link and its folder were also removed during play.
- Terminals from 1 by 1 to 200 by 60, `z` in a small one, 20 seconds of rapid keys against the clock,
  and seeds at and past their limits.

The colors weren't tried again.
