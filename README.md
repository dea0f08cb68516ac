# together
This Stet package finds the items that occur together, such as the tags on articles or the symptoms in crash reports. You feed it a stream of small sets of items, called baskets, and it counts their pairs and triples. It saves memory by dropping the rare ones, a method known as lossy counting, and each answer has bounds on what was forgotten.

## Getting started
Make a project, and add the package to it:

```sh
stet new user tool empty
cd user
stet add PATH/TO/THIS/FOLDER local/together
```

Put this in src/main.stet, and run it with `stet run`. It asks which combinations are in more than half of the baskets, and what usually comes with "baking".

```stet
import local/together { Counter }

fn main() {
  // A count may be uncertain by up to 0.1% of the baskets.
  var tags = Counter<Text>.new(error: 0.001)
  tags.add(["bread", "baking", "yeast"])
  tags.add(["baking", "bread"])
  tags.add(["baking", "bread", "rye"])
  tags.add(["baking", "cake"])

  // Prints: baking + bread: 3
  for found in tags.frequent(0.5) {
    Console.print("{found.items.sorted().join(" + ")}: {found.count}")
  }

  // Prints: bread: 0.75 to 0.75
  for companion in tags.suggest("baking").companions {
    range = companion.reliability
    Console.print("{companion.item}: {F64(range.at_least)} to {F64(range.at_most)}")
  }
}
```

An item can be of any type that a Map could keep as its key, including your own records and variants. demo/main.stet has a longer stream, in which things are forgotten. Run it in this folder with `stet run demo/main.stet`.

## How a counter forgets
The `error` setting is the share of the baskets by which a count may be uncertain. A *share* is an exact decimal from 0 to 1, with up to nine places. Four terms follow from the setting:
- The *margin* is `error` times the number of baskets. No count is more uncertain than that.
- The *interval* is 1 / `error`, rounded up.
- The *cutoff* is the number of baskets divided by the interval, rounded down, except that it never falls. Whatever isn't held has a count from 0 to the cutoff.
- A *sweep* drops each count that can't be above the cutoff. One comes whenever the cutoff goes up.

So at an error of 0.001, there's a sweep after every 1,000 baskets. After a million baskets, the cutoff and the margin are both 1,000.

## Calls
| Call | What it does |
|-|-|
| `Counter<Item>.new(error, max_basket_size)` | Makes an empty counter. The size is 20 by default. |
| `add(basket)` | Counts a list of items, ignoring their order and repeats. It fails with `Oversized` if there are more than `max_basket_size` different ones. |
| `frequent(share)` | Lists the pairs and triples that may be in more than that share of the baskets, most seen first. It fails with `ShareTooSmall` unless the share exceeds `error`. |
| `suggest(item, share)` | Lists the surviving `companions` that may be in more than that share of the item's baskets, most reliable first. The share is 0.5 by default. |
| `suggest_for_pair(a, b, share)` | Does the same for the baskets that had both items. The same item twice means that item alone. |
| `associations(share, reliability, lift)` | Lists the associations that may pass the four tests below, highest lower end of lift first. The last two are 0.5 and 1.1 by default. It fails as `frequent` does. |
| `item_count(a)`, `pair_count(a, b)`, `triple_count(a, b, c)` | Return the `Count` of any items, even ones that were dropped or never seen. |
| `set_error(error)` | Changes the setting. It fails with `ErrorTooSmall` if that's too fine for what may have been forgotten. |
| `error`, `baskets`, `survivor_count()` | Give the current setting, the number of accepted baskets, and the number of counts that are held. |

A `Count` has the appearances that were `seen`, and how many earlier ones were `maybe_missed`. The true count is from `seen` to `at_most()`, which is their sum.

A companion's `reliability` is the share of the given items' baskets that had the companion too. It's a range, from `at_least` to `at_most`. Suggestions also come with `others_at_most`: no item that was left out is more reliable than that.

A share, a lift or a setting that's out of range causes a panic. For a number from outside, use `Share.of`, `Lift.of`, `ErrorShare.of` or `BasketLimit.of`, which return none instead.

## Associations
Items that are in nearly every basket are frequent with everything, and drown the real findings. To see past them, ask for the associations that beat chance:

```stet
import local/together { Counter }

fn main() {
  var crashes = Counter<Text>.new(error: 0.01)
  for _ in 0..4 {
    crashes.add(["hdr", "nvidia", "black", "x64"])
    crashes.add(["hdr", "x64"])
    crashes.add(["nvidia", "x64"])
    crashes.add(["x64"])
    crashes.add(["x64"])
  }

  // Prints: hdr + nvidia -> black: lift 5 to 5, certain
  // Then come black -> hdr and black -> nvidia, with lift 2.5. Nothing has x64 in it.
  for found in crashes.associations(0.1) {
    items = "{found.given.sorted().join(" + ")} -> {found.companion}"
    mark = if found.is_certain { "certain" } else { "possible" }
    Console.print("{items}: lift {F64(found.lift.at_least)} to {F64(found.lift.at_most)}, {mark}")
  }
}
```

An `Association` has one or two `given` items, a different `companion`, the `count` of the baskets that had them all, and a `reliability`. Its `lift` is that reliability divided by the companion's share of all baskets, so 1 is no better than chance. It has to pass four tests, in which a tie isn't above:
1. Its combination is in more than `share` of all baskets.
2. Its reliability is above the one that you asked for.
3. Its lift is above the one that you asked for.
4. With two given items, its reliability is above the asked lift times the reliability of each of them alone.

Lift is a range too. An association is listed if it passes with each range at its most favorable end, and `is_certain` if it also passes at the least favorable ends.

## Choosing the error setting
Choose an error well under the smallest share that you'll ask for. A finer one takes more memory, and so do larger baskets. These were measured by hand, at an error of 0.001:
- bench/main.stet counted 20 million baskets of 5 tags in about 20 seconds and 13 MB.
- It counted 100,000 baskets of 20 tags in about 8 seconds and 80 MB.
- A million baskets that were made to fill memory took about 17 MB with 5 items each, and 700 MB with 20. So lower `max_basket_size` if strangers choose the baskets.

If you haven't seen the stream yet, start with a setting that's too fine, and raise it when memory runs high. A raise makes any sweep that's then due, and frees the spare memory before it returns.

```stet
import local/together { Counter }

fn main() {
  var tags = Counter<Text>.new(error: 0.01)
  for _ in 0..8 { tags.add(["bread", "baking"]) }
  tags.add(["bread", "rye"])
  tags.add(["cake"])

  // Prints: 3 counts, bread: 9, rye: 0 to 2
  tags.set_error(0.2)
  counts = "bread: {tags.item_count("bread")}, rye: {tags.item_count("rye")}"
  Console.print("{tags.survivor_count()} counts, {counts}")

  // What's been dropped can't be brought back. Prints: can't go below 0.2
  tags.set_error(0.01) catch refusal { Console.print("can't go below {F64(refusal.at_least)}") }
}
```

A lower setting is refused if its margin would be under the cutoff, or if it would put off sweeps too far for the limit on memory below. The refusal's `at_least` is the finest setting that would do.

## Limits that can mislead you
- **A share just above the error setting can list a combination that was seen only once.** At an error of 0.001, a pair that first appears after a million baskets has a count of 1 to 1,001, so it's listed at a share of 0.001000001. Ask for a higher share, or look at `seen`.
- **Suggestions say little about an item that's in fewer baskets than the margin.** A fluke may be listed, and a constant companion left out. Look at the ranges, and at `others_at_most`.
- **The default lift hides a companion that's in 10 of every 11 baskets or more,** since its true lift can't be above 1.1. To see a cause that floods your reports, name a lower lift, or use `frequent`.
- **`is_certain` doesn't rule out luck.** It's only about the baskets that you added. At a lift of 1, an unrelated item can pad a real finding.
- **A raise usually can't be undone,** even at once, and even if it dropped nothing.
- **The higher the cutoff, the less the setting can be lowered.** Any setting is taken before the first sweep. While the cutoff is 1, the setting can keep falling as baskets are added, to 1 divided by their number. At a cutoff of 1,000, the interval can only grow by about a thousandth.
- **A call can need more memory than the counter holds.** A raise that keeps nearly every count briefly takes about a third more. An answer has its own copies of its items, so make large items `Frozen`, which shares them.

## What's proved
These hold for every stream of baskets, however the setting is changed along the way.

**Counting**
- A basket adds exactly one to each of its combinations, and nothing to any other. It's refused exactly when it's oversized, and then nothing changes.
- After a basket or a change of setting, a count has been dropped exactly if its upper bound is no more than the cutoff.
- A true count lies within its bounds, even if it was dropped. The bounds are at most the margin apart.

**Answers**
- `frequent` and `associations` answer whenever the share exceeds `error`. No query lists anything twice, and each keeps the order given above.
- `frequent` returns every pair and triple that's truly above the share. Whatever it returns has an upper bound above the share, and is truly above the share less `error`.
- The suggestions for one or two items are exactly the other items whose combination with them is still held, and whose range reaches above the share. Each has truly been in a basket with them, and falls short of the share by fewer baskets than the margin, if at all.
- No other item that's left out is more reliable than `others_at_most`. That limit is the share that you asked for, or the most that a dropped combination could reach, if that's higher.
- An association is listed, and marked certain, exactly as described above, by the ends of its ranges before they're rounded. Every one that truly passes is listed, and every certain one truly passes.
- A true reliability or lift lies within its range, which is rounded outward. A reliability's range is the combination's bounds divided by the given items' upper bound. A lift's runs from the lower reliability over the companion's highest possible share, to the upper over its lowest.

**Changing the setting**
- A change succeeds if it doesn't lower the setting, or comes before the first sweep.
- It never alters the number of baskets, the basket limit or a count that's still held, and a lowering drops nothing. A change that fails, or names the current setting, changes nothing.

**Memory**
- A counter holds at most G × interval × (1 + D) counts, and no more items than counts. G is the number of counts that the largest accepted basket updates, which is 25 for 5 items and 1,350 for 20. D is the number of binary digits in `baskets` / interval, rounded down, so it goes up by one whenever the stream doubles.
- At most G × interval of those counts have a `seen` of 1, or twice that many if the setting was ever lowered after the first sweep.

The proofs cover items of Text, Int, a record and two variants (proved.stet), and other types run the same code. They're about calls that return, and don't limit a call's time. The limit on memory is of counts and items between calls, and not of bytes. A counter panics rather than overflow, which would take about 2^56 baskets or 2^63 new items.

## What's only tested
- After the first sweep, a lower setting is refused only for the two reasons above, and `at_least` is the finest that isn't (tests/model.tests).
- Memory is freed once a burst has passed, and before a raise returns. Some streams reach over a third of the proved limit, so it isn't far too high (tests/memory.tests).
- A change of setting takes about as long as one sweep, a long item is only read a few times in a call, and the time to find associations grows little faster than the counts that are held (tests/time.tests).
- The defaults are as given above, and the three failures have the right fields and messages.
- Your own `stet prove` and `stet release` pass, though they prove part of the package again for your type of item. The scripts in test/ release the examples above, every call with whole numbers, and some calls with other types. Those in slow/ try more types, and are run by hand.
