# Reviews

## 2027-01-08, after `set_error` was added
I found no bug in the program.

### What I tried
All of it was through projects that import the package.
- About 560,000 random calls on 2,000 counters, against a separate model with exact fractions, and against the true counts. They had repeated items, empty and oversized baskets, ties, shares at and just above the setting, and settings from 0.000000001 to 0.999999999. Of 40,000 calls of `set_error`, 4,500 lowered the setting after a sweep. Every answer agreed.
- The ticket's case 6 with six types of item: whole numbers that differ only in their high bits, long texts with one prefix, `Frozen` texts, lists, tuples and optionals. Each took under a second, queries included.
- A million baskets with one planted cause, and a raise partway through. Just the three real associations were listed.
- A raise that dropped 6 million counts of texts. It took 0.15 seconds, and the counter held under 100 KB after the next sweep.
- A basket of 400 different items, one of 5 million repeats, 2 million changes of setting in a row, and the README's three examples.

### A slip in the documents
README.md and NOTES.md both say that after a thousand sweeps, the setting can go down by about a thousandth at most. That's true of the interval, and not of the setting. After 34,000 baskets at 0.03, it took 0.0295, and after 4,000 at 0.3, it took 0.25. The program is right, since the interval stays the same. This review corrects README.md, and leaves NOTES.md.

### For the owner to decide
These are all documented, and look deliberate. I saw each of them.
1. **A setting that's too coarse still can't be cured once the counter has swept,** which was half of the ticket's reason. At 0.01, after 100 baskets of {a, b}, even 0.009 is refused, though no count was ever dropped. At 0.1, after 209 of them, 0.096 is refused just to protect the limit on memory, though the bounds would allow it.
2. **A raise can't be undone, even at once, and even if it dropped nothing.** At 0.001, add 10 baskets of {a, b}, and raise it to 0.1. All 3 counts are still held, but anything under 0.1 is refused. So one mistyped setting costs a long-running counter its precision for good.
3. **A raise doesn't free most of its memory during the call.** In the raise above, the process went from 656 MB to 590 MB, and to 100 MB only once more baskets had come. A caller who pauses the stream because memory is high gets little relief until it's resumed.
4. **A raise can leave a fluke as a rare item's only suggestion.** At 0.0001, add 5 baskets of {rare, friend} and 995 empty ones, raise it to 0.01, and add {rare, fluke}. `suggest(rare)` lists just fluke, at 0.09 to 1. Friend, in 5 of the 6, shows only in an `others_at_most` of 0.91.
5. **A raise just after a lowering departs from the ticket's formula by one.** At 0.1, add 25 empty baskets, and set 0.08 and then 0.081. An unseen item has 0 to 2, where the ticket gives 0 to 1. On another stream, the narrower bound would be false.
6. **Memory can be large within the limits.** At 0.001 and the default basket limit, a million baskets that were made to fill it took 700 MB. After one basket of 20 texts of 100 KB, the answer of `frequent` took 390 MB.
