# Notes

## Open questions about the spec
- **What if the requested share doesn't exceed the error setting?** The spec promises nothing. The query is refused, since its answer could lack combinations and look complete.
- **How large is an oversized basket?** The spec gives no size. It's a setting, 20 different items by default. Repeats of an item don't count toward it.
- **Does "above" include a tie?** No. A combination that's known to be in exactly the requested share isn't returned.
- **How often is "usually"?** In more than half of the given item's baskets, unless the caller names another share. That share of its baskets is also what "association strength" is taken to mean.
- **Should a companion be suggested if it only might be usual?** It is, with its range. At an error of 0.001, for an item in 1,500 of a million baskets, something that has just come with it once is listed at 0.07% to 67%. Listing only the certain ones would leave out some that really are usual.
- **Does "every combination above the share is returned" cover suggestions?** It's taken to be about frequent combinations alone. A rare item's constant companion may have been dropped, and then only `others_at_most` says so. The other way is to refuse such a query.
- **Should a counter be saved, or an answer be sent as JSON?** The spec asks for neither. A counter lasts as long as its program, and a caller has to copy a `Count`'s two numbers into a record of their own to encode them.

## Rules that must always hold
1. A basket counts at most once toward a combination, however its items are ordered or repeated.
2. A combination's true count lies within its bounds, even if it has been forgotten.
3. The bounds are never further apart than the error setting's share of the baskets.
4. Every combination above the share that I ask for is returned, if that share exceeds the error setting.
5. An oversized basket is refused whole and changes no counts, and no other basket is refused.
6. How reliably one item really accompanies another lies within the range that I'm given.
7. What's too rare to matter is dropped, so a long stream of one-off items doesn't fill my memory. On any stream, the counts and items that are held stay within the limit in README.md, which grows only with the logarithm of the stream's length. Once a burst has been dropped, I get its memory back.
8. A reliability's range, and the limit on the items that aren't suggested, are no vaguer than what was forgotten makes them.
9. The companions that I'm suggested are exactly those whose pair has survived and may be above the share.
10. No answer is listed twice, and the strongest come first.
11. A long item doesn't cost me its length again for every other item that's held.

## Other rules
- An empty basket, or one with a single item, still counts toward the total that shares are taken of. A refused one doesn't.
- A reliability's range is rounded outward to nine places.
- The error setting is more than 0 and less than 1, and the basket limit is at least 2.
- Answers that tie, and the items in a combination, come in no promised order.
