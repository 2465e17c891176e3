# Reviews

## 2027-01-08, at 3110aab: no bug found

### What I tried
- **On a real terminal:** pausing, Ctrl-Z and `fg`, Ctrl-C, a 20 by 3 window, a flood of keys during
  play, and `w` twice in a row. Also seeds and ceremonies that are out of range, and no terminal at all.
- **Every opening:** 576 scripted games, from each seat but a dignitary's, at all three ceremonies, in
  the four highest halls. At each of their 19,724 laughs, the closing screen's lines were whole at 80 by
  24, and `w` opened in the guest whom it named, with no score and every dignitary's three ♦. At a
  dignitary's laugh it did nothing (see 1 below).
- **Random keys:** 45,000 of them, with waits and resizing, in single games and on tour. Nothing
  panicked, and each of the 170 offers of `w` that were taken opened with one laugh, in the named guest.
- **Doing it twice:** in hall 5's tour, winning each ceremony, pressing `w`, winning it again, and
  pressing Enter twice. The total was still 32,413.
- **Slips in a scratch copy:** forgetting what's banked on the way to the next ceremony, replaying
  without the dignitaries, an usher who never gets to the front, and a gaffe that pays 1. The proofs pass
  with all four, and a test fails for each. README.md now says that these are only tested.

### For the owner to decide
These are all deliberate, and the program does what README.md and NOTES.md say.

1. **`w` does nothing on a dignitary's laugh, and the screen doesn't say why.** Win the awards of
   `--seed 5 --tour 1` and select the Mayor's `★`: the offer just disappears. The ticket makes no
   exception, but rule 9 needs one. This is the open question in NOTES.md.
2. **One key ends a tour for good.** Bank those awards (10,845), lose the wedding, and press `q` at
   "w start from Dot". The program quits without asking, and nothing is saved. `q` is next to `w`.
3. **One key gives up a win that isn't banked yet.** Win those awards and press `w`, `r` or `n` instead
   of Enter. The 10,845 points are gone without a warning, and the ceremony has to be won again. The
   ticket's case 6 asks for this, but `w` tempts a winner who is only exploring the tree.

## 2027-01-08, at 7b58469: one small bug

### The bug
**A nudge or a stifle wipes out news that's still true.** It costs no points, but a player can miss a crack
or a glare. Times are seconds from the start of play.

- **Input:** `--seed 5 --tour 1` and Space. Then up at 1.0 and 2.0, right at 3.0, Space at 8.5, down at 9.0,
  right at 10.0 and Space at 12.5. At 12.6 the news is "You've cracked the Mayor! +1,000". Press `s` at 12.7.
- **The right answer:** the line stays until 15.1, as it does without the `s`. NOTES.md says "A line of news
  stays for 2.5 seconds, or until it's no longer true." This one is still true, and no other news has come.
- **What the program did:** the line went blank at the `s`, after a tenth of a second.
- **The same with a glare:** in that hall, right at 1.0 and 3.0, up at 4.0, right at 6.0, up at 7.0, right at
  8.0 and 9.0, and down at 10.0, 11.0 and 12.0. "The usher glares along row 1, and it turns to stone." appears
  at 12.3 and should stay until 14.8. Space at 12.5 blanks it.

### What I tried
- **A whole tour in real time,** on the built program, with hall 5's winning keys. It totaled 32,413, and each
  ceremony ended within 0.02 seconds of its last beat's time. So it did again with another key repeating
  throughout and the window being resized. Enter three times in a row banked once.
- **Wins in other halls,** which the last review didn't reach. A player that looks ahead won six tours through
  the screen, one of them across halls 4294967294, 4294967295 and 0, with pauses, losses, abandoned wins and
  wins begun by `w`. Each total was the sum of the three banked scores, Enter was offered just after a win, and
  the arrows could reach every laugh of every tree.
- **Odd keys:** other terminals' codes for the arrows, an arrow that arrives in two pieces, function keys,
  Ctrl-S, mouse reports, bad UTF-8 and a pasted "quips". None quit the game, spent a breath or jammed the keys.
- **Odd terminals:** sizes of 0 by 0 and 500 by 150, `TERM=dumb`, `NO_COLOR`, a piped input or output, and
  repeated, empty or padded options. Closing the terminal ends the program, and SIGINT, SIGQUIT and SIGHUP
  put the terminal back. After 15 seconds of SIGSTOP the game carries on from where it was.

### For the owner to decide
The last review's three questions still stand.

1. **A frozen terminal doesn't pause the game.** With its output held up for 15 seconds, as a stalled
   connection might do, the ceremony went on unseen and the giggle died out. It does wait while the window is
   too small.
2. **"Friends catch it!" is said of guests who have no friends.** In the bug's first game, press up at 13.0 and
   Space at 13.2 in place of the `s`: "The Mayor is laughing out loud. Friends catch it!" A dignitary has none,
   so nobody does. It reads as a promise, though it may be meant as a reminder of the rule.
