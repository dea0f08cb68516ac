# Notes

## Open questions about the spec
None.

## Rules that must always hold
1. A basket counts at most once toward a combination, however its items are ordered or repeated.
2. A combination's true count lies within its bounds, even if it has been forgotten.
3. The bounds are never further apart than the error setting's share of the baskets.
4. Every combination above the share that I ask for is returned as frequent, if that share exceeds the error setting.
5. An oversized basket is refused whole and changes no counts, and no other basket is refused.
6. How reliably one item really accompanies another lies within the range that I'm given.
7. What's too rare to matter is dropped, so a long stream of one-off items doesn't fill my memory. On any stream, the counts and items that are held stay within the limit in README.md, which grows only with the logarithm of the stream's length. Once a burst has been dropped, I get its memory back.
8. A reliability's range, and the limit on the items that aren't suggested, are no vaguer than what was forgotten makes them.
9. The companions that I'm suggested are exactly those whose pair has survived and may be above the share.
10. No answer is listed twice, and the strongest come first. For associations, that's the highest lower end of lift.
11. A long item doesn't cost me its length again for every other item that's held.
12. Suggestions for two items keep every promise that those for one item make, with their pair in place of the item, and triples in place of pairs. Neither given item is suggested.
13. Every association that truly passes is listed, and every one marked certain truly passes.
14. An association's true reliability and true lift lie within the ranges that I'm given, whatever has been forgotten.
15. An association is listed exactly when it meets all four tests with each range at its most favorable end, and is certain exactly when it also meets them at the least favorable ends.
16. The time that it takes to find associations doesn't grow with the square of what's held.
17. A change of setting never alters the number of baskets, the basket limit, or a count that's still held.
18. A change that fails leaves the counter as it was.
19. Raising the setting always succeeds, and takes effect at once. It takes about as long as one sweep, however far the setting moves. Naming the current setting succeeds, and changes nothing.
20. Being able to change the setting makes no difference to the answers or the speed of a counter that keeps its own.
21. A program that uses the package as README.md describes can be released, with no edit to the package and no extra step.
22. When a raise returns, I have back the memory of what it dropped, without adding another basket.

## Other rules
- The *interval* is 1 divided by the current setting, rounded up. Rare counts are dropped whenever the number of baskets reaches a multiple of it, counting from the start of the stream, and when the setting is raised. A count is rare if its upper bound is no more than the baskets divided by the interval, rounded down. Whatever isn't held then has a count from 0 to that number.
- That upper bound never falls, since rule 2 would break. So just after the setting has been lowered, it can be one more than that number, even if the setting is raised again.
- Lowering the setting drops nothing. It's refused if that upper bound is more than the new setting's share of the baskets (rules 3 and 4), even if no count was really dropped.
- Lowering puts off the next sweep, so it's also refused if any sweep so far came more than one new interval before the new setting would have made it (rule 7).
- The default lift is 1.1, since at 1 an unrelated item can pad a real finding by luck.
- A share that doesn't exceed the error setting is refused, for frequent combinations and for associations, since the answer could lack some and look complete.
- A basket is oversized if it has more different items than a setting allows, which is 20 by default. Repeats of an item don't count toward it.
- A tie isn't "above". A combination that's known to be in exactly the requested share isn't returned.
- "Usually" means in more than half of the given item's baskets, unless the caller names another share.
- A companion that only might be usual is suggested, with its range, however wide that is.
- Suggestions are never refused. A rare item's constant companion may have been dropped, and then only `others_at_most` says so.
- Asking for suggestions with the same item twice means that item alone.
- A counter isn't saved, and lasts as long as its program. Answers have no JSON form.
- An answer has its own copies of its items, however large they are.
- An empty basket, or one with a single item, still counts toward the total that shares are taken of. A refused one doesn't.
- Associations are tested and put in order by exact values, however long the stream. Only the reported ranges of reliability and lift are rounded, outward to nine places.
- The error setting is more than 0 and less than 1, and the basket limit is at least 2.
- Answers that tie, the items in a combination, and an association's two given items come in no promised order.
