# Notes

## Open questions
- What becomes of the player when their guest turns stony while others are still giggling? For now
  they carry on in the nearest giggler, even one across the hall. That starts no new giggle, but it
  softens the spec's "nowhere to return to". The game could instead end unless a neighbor is giggling.
- Does the usher's coming end the game? For now it does only on his third arrival.
- Should his glare restart a recovery that has begun? For now it doesn't, so a guest can turn calm, and
  catch it, in a row that he is still glaring at.
- Should noise over the cover score while he glares, and can't hear it? For now it doesn't.
- Must the closing screen show the whole tree at once? For now its map holds 7 lines and 78
  generations. Busy games outgrow that, and the rest appears only as the arrows lead there. The map
  could instead grow with the window, or say how many laughs are out of view.

## Rules that must always hold
1. Every new giggle has exactly one recorded source, a neighbor who was already giggling. Only the
   giggle that opens the game has none.
2. A guest who is still recovering can't catch it.
3. The usher comes only when the summed noise exceeds what this part of the ceremony covers.
4. While the game goes on I'm in a guest who is giggling, and I'm never told that the giggle died
   out while somebody still has it.
5. The family tree shows every laugh once, joined to the laugh that caused it.

## Other rules
- Time moves in beats of a tenth of a second. It stands still while the window is too small.
- Only the seating plan is random. The same seed and the same moves at the same beats give the same game.
- A party has at most four guests, and only those of them who sit next to each other are friends.
- If several friends burst at once, the source is the first of left, right, in front and behind.
- A quiver or a wheeze makes 1 noise, a titter 2, a burst 4 and a snort 6. A snort doesn't set off friends.
- A wheeze can't be stifled. No giggle lasts over 13.4 seconds.
- The player has four breaths, and gets one back every two seconds. A trick that does nothing is free.
- A line of news stays for 2.5 seconds, or until it's no longer true.
- A stony guest opens one eye for the last four seconds of their recovery.
- A guest who is holding it in still counts as giggling, and so scores.
- Each gaffe pays 200 points, multiplied like the rest of the score, once, in the two seconds after it
  has been said. The screen says "Nudge now!" if a nudge would earn that, and otherwise "A gaffe!".
- The usher walks faster the further the noise is over the cover, and backs off when it's at or under it.
- His glare turns the row's calm guests stony too, for the full twenty seconds, and doesn't lengthen a
  recovery that has begun. If rows tie, he picks the one nearest the front. He hears nothing for the two
  seconds that he glares.
- Nothing is saved between games.
