# Reviews

## 2027-01-08, at 41d51ae
No bug was found. The cases below follow a ticket or NOTES.md, but could hurt a player.

### For the owner to decide, worst first
Each begins at the pit, with `--seed 7 --week my.week`. To dip is to press the digit, wait 3 seconds,
press Space and wait 5.

1. **A file that replaces the week during play is overwritten without warning.** Move a saved week 9
   onto my.week, and press `q` twice. The status is 0, the file holds week 7, and week 9 is lost. So
   is a week that's copied there, or a text file. NOTES.md chooses this, though that command would
   refuse the same files at the start. Should such a save fail instead?
2. **"No dips can make this cloth exact" is said of cloths that can still be made exact.** Dip at 2
   twice, and `h` says so. Press `f` `4` `1`, wait 3 seconds, press `u` `f` `3` `1`, wait 3 more,
   press Space and wait 5. The cloth is exact, and Jummai pays 20 of 20. Two soakings shared one
   airing, so strip e was in both and gained one shade. The week's ticket gives each dip its own
   airing, but a player will take the words to mean "buy a fresh cloth". By a separate search, 42 first
   dips spoil one of the twenty patterns, and 14 of them leave a cloth that overlapping soakings
   could finish. Should the advice count those, or its words be softer?
3. **After a refused key, `z` takes back the good move before it.** Press Tab `7` Tab `f` `4`, and
   then `1`, which is refused for room. `z` now undoes the fold, with no message, and `1` soaks h
   instead of d and e. The ticket asks for this. Should `z` say what it took back?
4. **`z` doesn't give back the time that a slip cost.** Press `5`, wait 3 seconds, press Space, wait
   4.5, and press `5` `z` at once. The airing starts again from nothing, as NOTES.md says.
5. **`z` and the advice can both meet a full pit.** After `5` Space Tab `8` Tab, `z` is refused, which
   is the open question in NOTES.md. After Tab `8` Tab `h`, so is the dip that was advised. The screen
   says why, and nothing is lost.
6. **The build before `z` calls a newer save damaged.** Press `r`, and quit. That build says "the file
   isn't a whole saved week", which might lead a player to delete a good one.

### What was tried
All of this was on the built game in tmux, by the real clock.
- 4,000 random handling keys, with `z` and `Z`, against a separate model of both cloths. Half were in
  a week that was reopened every hundred keys. The screen matched after each key.
- All of week 4294967295 by its advice, killed and reopened before 18 customers. Each day ended before
  sunset with the master's new words, and the ledger showed 3600, 720 and a purse of 2900.
- Sunset during the question about a fresh cloth, with a steeped cloth in the dye, and a kill before
  each of the last two customers.
- SIGTERM, SIGHUP, SIGINT, SIGQUIT, SIGKILL, SIGSTOP, Ctrl-Z and a closed terminal.
- As the week's file: an empty one, a folder, a pipe, a device, long and odd names, a hard link,
  chained, dangling and looping links, one that's open in another game, and one saved before `z`.
  The file, its link and its folder were also removed during play.
- Terminals from 1 by 1 to 200 by 60, `z` in a small one, 20 seconds of rapid keys against the clock,
  and seeds at and past their limits.

The colors weren't tried again.
