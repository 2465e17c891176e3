# Notes

## Open questions
- What becomes of the player when their guest turns stony while others are still giggling? For now
  they carry on in the nearest giggler, even one who isn't a neighbor. That starts no new giggle.
- Does the usher's coming end the game? For now it does only on his third arrival.

## Rules that must always hold
1. Every new giggle has exactly one recorded source, a neighbor who was already giggling. Only the
   giggle that opens the game has none.
2. A guest who is still recovering can't catch it.
3. The usher comes only when the summed noise exceeds what this part of the ceremony covers.
4. While the game goes on I'm in a guest who is giggling, and I'm never told that the giggle died
   out while somebody still has it.
5. The family tree shows every laugh once, joined to the laugh that caused it.
