# Notes

## Open questions
- What becomes of the player when their guest turns stony while others are still giggling? For now
  they carry on in the nearest giggler, even one who isn't a neighbor. That starts no new giggle.
- Does the usher's coming end the game? For now it does only on his third arrival.
- Should his glare hold a guest whose recovery is just ending? For now it doesn't, so one guest can be
  calm in a row that he has just hushed.

## Rules that must always hold
1. Every new giggle has exactly one recorded source, a neighbor who was already giggling. Only the
   giggle that opens the game has none.
2. A guest who is still recovering can't catch it.
3. The usher comes only when the summed noise exceeds what this part of the ceremony covers.
4. While the game goes on I'm in a guest who is giggling, and I'm never told that the giggle died
   out while somebody still has it.
5. The family tree shows every laugh once, joined to the laugh that caused it.

## Other rules
- Time moves in beats of a tenth of a second. It stands still while the window is too small.
- Only the seating plan is random. The same seed and the same moves at the same beats give the same game.
- A party has at most four guests, and only those of them who sit next to each other are friends.
- If several friends burst at once, the source is the first of left, right, in front and behind.
- A quiver or a wheeze makes 1 noise, a titter 2, a burst 4 and a snort 6. A snort doesn't set off friends.
- A wheeze can't be stifled. No giggle lasts over 13.4 seconds.
- The player has four breaths, and gets one back every two seconds. A trick that does nothing is free.
- A line of news stays for 2.5 seconds, or until it's no longer true.
- Each gaffe pays its bonus once, in the two seconds after it has been said. The screen says "Nudge
  now!" if a nudge would earn it, and "A gaffe!" if the player first needs breath or another guest.
- The usher walks faster the further the noise is over the cover, and backs off when it's at or under it.
- His glare turns the row's calm guests stony too, for the full twenty seconds, and doesn't lengthen a
  recovery that has begun. If rows tie, he picks the one nearest the front. He hears nothing for the two
  seconds that he glares.
- Nothing is saved between games.
