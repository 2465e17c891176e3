# Reviews

## 2027-01-08, at 3110aab: no bug found

### What I tried
- **On a real terminal:** pausing, Ctrl-Z and `fg`, Ctrl-C, a 20 by 3 window, a flood of keys during
  play, and `w` twice in a row. Also seeds and ceremonies that are out of range, and no terminal at all.
- **Every opening:** 576 scripted games, from each seat but a dignitary's, at all three ceremonies, in
  the four highest halls. At each of their 19,724 laughs, the closing screen's lines were whole at 80 by
  24, and `w` opened in the guest whom it named, with no score and every dignitary's three ♦. At a
  dignitary's laugh it did nothing (see 1 below).
- **Random keys:** 45,000 of them, with waits and resizing, in single games and on tour. Nothing
  panicked, and each of the 170 offers of `w` that were taken opened with one laugh, in the named guest.
- **Doing it twice:** in hall 5's tour, winning each ceremony, pressing `w`, winning it again, and
  pressing Enter twice. The total was still 32,413.
- **Slips in a scratch copy:** forgetting what's banked on the way to the next ceremony, replaying
  without the dignitaries, an usher who never gets to the front, and a gaffe that pays 1. The proofs pass
  with all four, and a test fails for each. README.md now says that these are only tested.

### For the owner to decide
These are all deliberate, and the program does what README.md and NOTES.md say.

1. **`w` does nothing on a dignitary's laugh, and the screen doesn't say why.** Win the awards of
   `--seed 5 --tour 1` and select the Mayor's `★`: the offer just disappears. The ticket makes no
   exception, but rule 9 needs one. This is the open question in NOTES.md.
2. **One key ends a tour for good.** Bank those awards (10,845), lose the wedding, and press `q` at
   "w start from Dot". The program quits without asking, and nothing is saved. `q` is next to `w`.
3. **One key gives up a win that isn't banked yet.** Win those awards and press `w`, `r` or `n` instead
   of Enter. The 10,845 points are gone without a warning, and the ceremony has to be won again. The
   ticket's case 6 asks for this, but `w` tempts a winner who is only exploring the tree.
