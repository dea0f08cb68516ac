# Reviews

## 2027-01-08, after `set_error` was added
I found no bug in the program.

### What I tried
All of it was through projects that import the package.
- About 560,000 random calls on 2,000 counters, against a separate model with exact fractions, and against the true counts. They had repeated items, empty and oversized baskets, ties, shares at and just above the setting, and settings from 0.000000001 to 0.999999999. Of 40,000 calls of `set_error`, 4,500 lowered the setting after a sweep. Every answer agreed.
- The ticket's case 6 with six types of item: whole numbers that differ only in their high bits, long texts with one prefix, `Frozen` texts, lists, tuples and optionals. Each took under a second, queries included.
- A million baskets with one planted cause, and a raise partway through. Just the three real associations were listed.
- A raise that dropped 6 million counts of texts. It took 0.15 seconds, and the counter held under 100 KB after the next sweep.
- A basket of 400 different items, one of 5 million repeats, 2 million changes of setting in a row, and the README's three examples.

### A slip in the documents
README.md and NOTES.md both say that after a thousand sweeps, the setting can go down by about a thousandth at most. That's true of the interval, and not of the setting. After 34,000 baskets at 0.03, it took 0.0295, and after 4,000 at 0.3, it took 0.25. The program is right, since the interval stays the same. This review corrects README.md, and leaves NOTES.md.

### For the owner to decide
These are all documented, and look deliberate. I saw each of them.
1. **A setting that's too coarse still can't be cured once the counter has swept,** which was half of the ticket's reason. At 0.01, after 100 baskets of {a, b}, even 0.009 is refused, though no count was ever dropped. At 0.1, after 209 of them, 0.096 is refused just to protect the limit on memory, though the bounds would allow it.
2. **A raise can't be undone, even at once, and even if it dropped nothing.** At 0.001, add 10 baskets of {a, b}, and raise it to 0.1. All 3 counts are still held, but anything under 0.1 is refused. So one mistyped setting costs a long-running counter its precision for good.
3. **A raise doesn't free most of its memory during the call.** In the raise above, the process went from 656 MB to 590 MB, and to 100 MB only once more baskets had come. A caller who pauses the stream because memory is high gets little relief until it's resumed.
4. **A raise can leave a fluke as a rare item's only suggestion.** At 0.0001, add 5 baskets of {rare, friend} and 995 empty ones, raise it to 0.01, and add {rare, fluke}. `suggest(rare)` lists just fluke, at 0.09 to 1. Friend, in 5 of the 6, shows only in an `others_at_most` of 0.91.
5. **A raise just after a lowering departs from the ticket's formula by one.** At 0.1, add 25 empty baskets, and set 0.08 and then 0.081. An unseen item has 0 to 2, where the ticket gives 0 to 1. On another stream, the narrower bound would be false.
6. **Memory can be large within the limits.** At 0.001 and the default basket limit, a million baskets that were made to fill it took 700 MB. After one basket of 20 texts of 100 KB, the answer of `frequent` took 390 MB.

## 2027-01-08, a second look, at what the first left out
I found one bug, and no wrong answer.

### Bug: a program that imports the package and queries it can't be released
**Input.** Run `stet new user tool empty`, and in that folder `stet add PATH/TO/THIS/FOLDER local/together`. Put any of the README's three examples in src/main.stet, commit, and run `stet release`.

**The right answer** is a released out/main. SPEC.md asks for "a package that other programs import", these are the README's own steps, and a release is how a Stet program ships.

**What it did.** It exits with 1 and builds nothing. The three examples get 9, 5 and 3 errors, all inside the package. The first is:

> deps/local.together/src/combinations.stet:238:20: error: unproved: This index may be out of range, and `must only panic explicitly` covers it. This is in package `local/together`. Its author needs to fix it.

One call on a `Counter<Int>` is enough. A program that only adds baskets and reads counts does release.

| Call | Lines that are rejected |
|-|-|
| `frequent` | src/combinations.stet:238 to 240 |
| `suggest`, `suggest_for_pair` | suggestions.stet:208, 221 and 237 |
| `associations` | associations.stet:210, 211 and 213 |
| `set_error` | error_setting.stet:78, 81 and 82 |

- No earlier step fails. The first example passes `stet check`, `stet build`, `stet prove --thorough` and `stet prove deps`, and prints the right answer. Its release still fails after those, and with `--fresh --thorough` or `--no-tests`.
- The package's own `stet release` passes, and so does the demo's. The programs in test/importer.sh and test/importer_claims.sh can't be released, but those scripts only prove and run them.
- With the package as it was before the last ticket (183da4e), the first example releases, and the second already fails. The first releases up to 11a10d8, and at no commit since.
- All of this was with stet 20270105-b000e3838. I didn't work out whether the package or the toolchain is at fault.

### What else I tried
It was all through projects that import the package, apart from the benchmark, and nothing went wrong.
- Fourteen types of item, each run and proved by its importer. Among them were Bool, Char, i128, a Decimal, an array, an empty record, a recursive variant and a nested optional.
- Four callers on separate cores, which added 2 million baskets to one locked counter while they queried it and raised its setting. The counts came out exact. A copy of a counter isn't affected by a raise of the original.
- Rule 20, against the package before the last ticket. On 200 drifting streams, all 213,000 lines of answers were the same, and a JavaScript build gave them too. The benchmark ran 0.4% more instructions.
- A stream of 4.4 billion baskets, with lifts of up to 880 million, and then a raise from the finest setting to the coarsest.
- Many ties. With 16 times the baskets, the queries took 13 times as long, which was under 2 seconds for 6.4 million answers.
- An empty counter, shares of 0 and 1, the largest lift and basket limit, shares read from text, empty and look-alike texts as items, and the three failures' messages.

### For the owner to decide
Both follow from the documented rules, and I saw each of them.
1. **The default lift hides any companion that's in 91% of the baskets or more,** however perfect the link. After 910 baskets of {driver, crash} and 90 empty ones, at an error of 0.0001, `associations(0.1)` lists nothing. So one cause that floods the reports can go unlisted.
2. **A share just above the setting lists one-offs.** At 0.001, add a million empty baskets and one of {x, y}. At share 0.001000001, that pair is frequent, with a count of 1 to 1001. It's also an uncertain association, with a lift of 0.998 to 1,000,001.

The slip in NOTES.md that the first review found is still there.
