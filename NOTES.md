# Notes

## Rules that must always hold
These hold in a single game and on tour.

1. Every new giggle has exactly one recorded source, a neighbor who was already giggling. Only the
   giggle that opens the game has none.
2. A guest who is still recovering can't catch it.
3. The usher comes only when the summed noise exceeds what this part of the ceremony covers.
4. While the game goes on, the player is in a guest who is giggling. They're never told that the giggle
   died out while somebody still has it.
5. The family tree has every laugh once, joined to the laugh that caused it. Each is on the map or in its
   count of those out of view, at any window size and whichever laugh is selected.
6. The close-up never shows part of a name, and the strip never shows part of a word or a number.
7. Only the seating plan is random. The same seed, the same first guest and the same moves at the same
   beats give the same game and score, from one version to the next too.
8. A dignitary never giggles before losing all their composure, and pays only once in a ceremony.
9. The tour moves on only from a win, and its total counts each ceremony once. No replay, even by `w`,
   banks anything or loses anything that's banked.
10. A game begun by `w` opens with just one laugh, in the guest whom the screen named. Every other game
    opens in row 3, seat 5.
11. News stays until it's 2.5 seconds old, replaced or no longer true, whatever keys are pressed, and
    never comes back by itself.
12. No pattern of pausing gains or loses more than a tenth of a second of play.

## Other rules
These are the ones that neither SPEC.md nor README.md gives.

### Time and keys
- Play resumes from the same point in its beat, and a new game begins with a whole beat. The program can't
  tell when it's stopped from outside, as by SIGSTOP. It then finishes that beat and skips any that it
  missed, so each such stop can gain up to a beat.
- Space, Enter and `p` all leave the title screen or a pause, and none of them also nudges.
- The hall stays on the screen for 2.5 seconds after the end, and no key but `q` has any effect then.
- Every screen but the closing one is 80 by 24, in the middle of the window. A smaller window has only a
  request for more room, and only `q` works there.

### Guests
- A party has at most four guests, and only those of them who sit next to each other are friends.
- If several friends burst at once, or several bursts crack a dignitary, the source is the first of left,
  right, in front and behind.
- The player carries on in the nearest giggler however far away that is. A tie goes to the row nearest
  the front, and then to the seat furthest left.
- A wheeze can't be stifled, and a hop off the edge of the hall does nothing.
- A stony guest opens one eye for the last four seconds of their recovery.

### The score and the usher
- A guest who is holding it in still counts as giggling, and so scores.
- Each gaffe pays 200 points, multiplied like the rest of the score, in the two seconds after it has been
  said. The screen says "Nudge now!" if a nudge would earn that, and otherwise "A gaffe!".
- The usher walks faster the further the noise is over the cover. If rows tie, he glares at the one
  nearest the front.
- He hears nothing for the two seconds that he glares, though noise over the cover still scores nothing.
- His glare doesn't restart a recovery that has begun, and a guest who recovers during it can catch the
  giggle.

### Dignitaries
- A dignitary replaces the one guest who had their seat, and is never a honker.
- A burst that began while the dignitary was stony takes no ♦, even if it outlasts their recovery.
- If a ♦ goes on the very beat when all three would return, they don't, and the ten seconds start again.
- A hop to a dignitary who hasn't cracked is refused for their dignity, even while they're stony.

### News and advice
- News of a catch, a glare or a crack stays true. The rest says how things stand, and goes when they
  change, as "Perfect timing!" does when a breath is spent.
- When one beat has several pieces of news, a crack comes before a glare, and a glare before "You live on".
  A crack's news names all who cracked on that beat.
- "Hop to pass it on!" is said of every titter. "Friends catch it!" is said of a burst only while the guest
  has a friend who isn't stony, even if that friend is giggling already.
- A label on the strip is whole where it fits. Where stars, the next part or the strip's end leave too
  little room, it's the bar and the cover (`|22`), or else just the bar. A star takes the bar's place,
  and that part then has no label.

### The closing screen
- It leaves a column free on each side. Resizing keeps the selected laugh selected and in view.
- The close-up's heading has its arrows in the order ← → ↑ ↓. A name that an edge would cut is beyond
  that edge, and one past a corner is beyond both.
- On the map, a `★` takes the place of its laugh's dot or fork. A dignitary's later laughs have none.
- The offer of `w` ends the heading over the selected laugh's caption, since the line of keys can be full.
- A survivor who missed some dignitaries still sees "THE GIGGLE LIVES!", and is told who kept a straight face.

### The tour
- Each ceremony opens on a card, and only Space begins it. A replay begins at once, without the card.
- At the total, `t` starts a fresh tour in the funeral's hall, and `r`, `n` and `w` do nothing. `t` does
  nothing elsewhere on tour.
- The hall after 4294967295 is 0.
