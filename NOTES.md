# Notes

## Open questions
- Should "Perfect timing! +200, and you have all your breath back." outlast a nudge or a stifle? It goes
  when a breath is spent, since its second half is then untrue. To keep it, reword it as an event.
- Should "Hop to pass it on!" be left out when no neighbor can catch it, as "Friends catch it!" is? It's
  said of every titter.

## Rules that must always hold
These hold in a single game and on tour.

1. Every new giggle has exactly one recorded source, a neighbor who was already giggling. Only the
   giggle that opens the game has none.
2. A guest who is still recovering can't catch it.
3. The usher comes only when the summed noise exceeds what this part of the ceremony covers.
4. While the game goes on I'm in a guest who is giggling, and I'm never told that the giggle died
   out while somebody still has it.
5. The family tree shows every laugh once, joined to the laugh that caused it.
6. Every laugh is either on the map or in its count of those out of view, at any window size and
   whichever laugh is selected.
7. The close-up never shows part of a name, and the strip never shows part of a word or a number.
8. The same seed, the same first guest and the same moves at the same beats give the same game and
   score, from one version to the next too.
9. A dignitary never giggles before losing all their composure, and pays only once in a ceremony.
10. The tour moves on only from a win, and its total counts each ceremony once.
11. A game begun by `w` opens with just one laugh, in the guest whom the screen named. Every other game
    opens in row 3, seat 5.
12. `w` banks nothing, and loses nothing that's banked.
13. News stays until it's 2.5 seconds old, replaced or no longer true, whatever keys are pressed, and
    never comes back by itself.
14. No pattern of pausing gains or loses more than a tenth of a second of play.

## Other rules
- Time moves in beats of a tenth of a second. It stands still during a pause, after Ctrl-Z and while the
  window is too small, and then goes on from the same point in the beat. A new game starts from nothing.
- If the program is stopped from outside, as by SIGSTOP, it can't tell when. It finishes that beat when it
  resumes, and skips any that it missed, so each such stop can gain up to a beat.
- Only the seating plan is random.
- When their guest turns stony, the player carries on in the nearest giggler, however far away.
- A party has at most four guests, and only those of them who sit next to each other are friends.
- If several friends burst at once, or several bursts crack a dignitary, the source is the first of left,
  right, in front and behind.
- "Friends catch it!" is said of a burst only while the guest has a friend who isn't stony, even if that
  friend is giggling already.
- A quiver or a wheeze makes 1 noise, a titter 2, a burst 4 and a snort 6. A snort doesn't set off friends.
- A wheeze can't be stifled. No giggle lasts over 13.4 seconds.
- The player has four breaths, and gets one back every two seconds. A trick that does nothing is free.
- News of a catch, a glare or a crack stays true. The rest says how things stand, and goes when they change.
- A stony guest opens one eye for the last four seconds of their recovery.
- A guest who is holding it in still counts as giggling, and so scores.
- Noise over the cover scores nothing, even while the usher glares.
- Each gaffe pays 200 points, multiplied like the rest of the score, once, in the two seconds after it
  has been said. The screen says "Nudge now!" if a nudge would earn that, and otherwise "A gaffe!".
- The usher walks faster the further the noise is over the cover, and backs off when it's at or under it.
- In the aisle he's red and angry while the noise is over the cover or he glares. Otherwise he has a
  milder face, which isn't red and isn't his face at the door.
- Only his third visit ends the game.
- His glare turns the row's calm guests stony too, for the full twenty seconds, and doesn't restart a
  recovery that has begun. A guest who recovers during it can catch the giggle. If rows tie, he picks the
  one nearest the front. He hears nothing for the two seconds that he glares.
- A label on the strip is whole where it fits. Where stars, the next part or the strip's end leave too
  little room, it's the bar and the cover (`|22`), or else just the bar. A star takes the bar's place,
  and that part then has no label.
- The closing screen uses the whole window, less a column on each side. The map and the close-up have at
  least seven lines each. Extra lines go to the map until it holds the whole tree, and the rest to the
  close-up. Resizing keeps the selected laugh selected and in view.
- The close-up's heading has an arrow for each side beyond which there are more laughs, in the order
  ← → ↑ ↓. A name that an edge would cut is beyond that edge, and one past a corner is beyond both.
- A dignitary is never a honker, and the rest of the party that they displace stay as they were.
- A burst takes a ♦ only on its first beat of setting off friends, so one that began while the dignitary
  was stony takes none, and one that's already under way is never the source of a crack.
- If a ♦ goes on the very beat when all three would return, they don't, and the ten seconds start again.
- A crack's news names all who cracked on that beat, and takes the place of any other news of that beat.
- A hop to a dignitary who hasn't cracked is refused for their dignity, even while they're stony.
- On the map, a `★` takes the place of its laugh's dot or fork. A dignitary's later laughs have none.
- A survivor who missed some dignitaries still sees "THE GIGGLE LIVES!", and is told who kept a straight face.
- Each ceremony of the tour opens on a card, and only Space begins it. A replay by `r`, `n` or `w` begins
  at once, without the card.
- At the total, `t` starts a fresh tour in the funeral's hall, and `r`, `n` and `w` do nothing. `t` does
  nothing elsewhere on tour.
- The offer of `w` ends the heading over the selected laugh's caption, since the line of keys can be full.
- The hall after 4294967295 is 0.
- Nothing is saved when the program ends.
