# Notes

## Rules that must always hold
1. A basket counts at most once toward a combination, however its items are ordered or repeated.
2. An oversized basket is refused whole and changes no counts, and no other basket is refused.
3. A combination's true count lies within its bounds, even if it has been forgotten. They're never further apart than the error setting's share of the baskets.
4. Every combination above the share that I ask for is returned as frequent, if that share exceeds the error setting.
5. A true reliability or lift lies within the range that I'm given, whatever has been forgotten.
6. A reliability's range, and the limit on the items that aren't suggested, are no vaguer than what was forgotten makes them.
7. The companions that I'm suggested are exactly the other items whose pair with mine has survived and may be above the share. Suggestions for two items keep every promise that those for one make, with their pair in place of the item, and triples in place of pairs.
8. An association is listed exactly when it meets all four tests with each range at its most favorable end, and is certain exactly when it also meets them at the least favorable. So every one that truly passes is listed, and every certain one truly passes.
9. No answer is listed twice, and the strongest come first. For associations, that's the highest lower end of lift.
10. A change of setting never alters the number of baskets, the basket limit, or a count that's still held. One that fails, or names the current setting, leaves the counter as it was, and only a lowering can fail.
11. Raising the setting takes effect at once, and when it returns I have back the memory of what it dropped. It takes about as long as one sweep, however far the setting moves.
12. What's too rare to matter is dropped, so a long stream of one-off items doesn't fill my memory. On any stream, the counts and items that are held stay within the limit in README.md, which grows only with the logarithm of the stream's length. Once a burst has been dropped, I get its memory back.
13. A long item doesn't cost me its length again for every other item that's held, and the time to find associations doesn't grow with the square of what's held.
14. A program that uses the package as README.md describes can be released, with no edit to the package and no extra step.

## Other rules
- An empty basket, or one with a single item, still counts toward the total that shares are taken of. A refused one doesn't.
- A lowering puts off the next sweep. To keep rule 12, it's refused if any sweep so far came more than one new interval before the new setting would have made it.
- The memory that a burst took is freed at the first sweep that finds under a quarter as many counts.
- A companion that only might be above the share is suggested, however wide its range is. Suggestions are never refused.
- Answers that tie, the items in a combination, and an association's two given items come in no promised order.
- A counter isn't saved, and lasts as long as its program. Answers have no JSON form.
- The error setting is more than 0 and less than 1, and the basket limit is at least 2. A lift is an exact decimal of 0 or more, with up to nine places.
