# together
A Stet package that finds the items that occur together, such as the tags on articles or the symptoms in crash reports. You feed it a stream of small baskets, and it counts their pairs and triples by lossy counting: every so often it drops those that are too rare to matter, and each answer has bounds on what was forgotten.

Add it to your project with `stet add PATH/TO/THIS/FOLDER local/together`, and then:

```stet
import local/together { Counter }

fn main() {
  // A count may be uncertain by up to 0.1% of the baskets.
  var tags = Counter<Text>.new(error: 0.001)
  tags.add(["bread", "baking", "yeast"])
  tags.add(["baking", "bread"])
  tags.add(["baking", "bread", "rye"])
  tags.add(["baking", "cake"])

  // Prints: baking + bread: 3
  for found in tags.frequent(0.5) {
    Console.print("{found.items.sorted().join(" + ")}: {found.count}")
  }

  // Prints: bread: 0.75 to 0.75
  for companion in tags.suggest("baking").companions {
    range = companion.reliability
    Console.print("{companion.item}: {F64(range.at_least)} to {F64(range.at_most)}")
  }
}
```

Items that are in nearly every basket are frequent with everything, and drown the real findings. To see past them, ask for the associations that beat chance:

```stet
import local/together { Counter }

fn main() {
  var crashes = Counter<Text>.new(error: 0.01)
  for _ in 0..4 {
    crashes.add(["hdr", "nvidia", "black", "x64"])
    crashes.add(["hdr", "x64"])
    crashes.add(["nvidia", "x64"])
    crashes.add(["x64"])
    crashes.add(["x64"])
  }

  // Prints: hdr + nvidia -> black: lift 5 to 5, certain
  // Then come black -> hdr and black -> nvidia, with lift 2.5. Nothing has x64 in it.
  for found in crashes.associations(0.1) {
    items = "{found.given.sorted().join(" + ")} -> {found.companion}"
    mark = if found.is_certain { "certain" } else { "possible" }
    Console.print("{items}: lift {F64(found.lift.at_least)} to {F64(found.lift.at_most)}, {mark}")
  }
}
```

demo/main.stet has a longer stream, in which things are forgotten. Build it with `stet build demo/main.stet -o tmp/demo`, and run `tmp/demo`.

## Calls
An item can be of any type that a Map could keep as its key: text, whole numbers, or your own records and variants. It needs no order. A share is an exact decimal from 0 to 1, with up to nine places.

| Call | What it does |
|-|-|
| `Counter<Item>.new(error, max_basket_size)` | Makes an empty counter. The size may be left out, and is then 20. |
| `add(basket)` | Counts a list of items, ignoring their order and repeats. It fails with `Oversized` if there are more than `max_basket_size` different ones. |
| `set_error(error)` | Changes the error setting. Raising it always succeeds. Lowering it fails with `ErrorTooSmall` if too much has been forgotten already. |
| `frequent(share)` | Lists the pairs and triples that may be in more than that share of the baskets, most seen first. It fails with `ShareTooSmall` unless the share exceeds `error`. |
| `suggest(item, share)` | Lists the surviving `companions` that may be in more than that share of the item's baskets, most reliable first. The share may be left out, and is then 0.5. |
| `suggest_for_pair(a, b, share)` | The same, for the baskets that had both items. Neither of them is suggested, and the same item twice means that item alone. |
| `associations(share, reliability, lift)` | Lists the associations that may pass the four tests below, highest lower end of lift first. The last two may be left out, and are then 0.5 and 1.1. It fails with `ShareTooSmall` unless the share exceeds `error`. |
| `item_count(a)`, `pair_count(a, b)`, `triple_count(a, b, c)` | Returns the `Count` of any items, even ones that were dropped or never seen. |
| `error`, `baskets`, `survivor_count()` | The current setting, how many baskets were accepted, and how many counts are held in memory. |

A `Count` has the appearances that were `seen`, and how many earlier ones were `maybe_missed`. The true count is from `seen` to `at_most()`, which is their sum.

**A share just above the error setting can list a combination that was seen only once** in a long stream, since it may have been missed many times. At an error of 0.001, a pair that first appears after a million baskets has a count of 1 to 1,001, so `frequent` and `associations` both list it at a share of 0.001000001. Ask for a share well above the setting, or look at `seen`.

A companion's `reliability` is the share of the given item's baskets that had the companion too, from `at_least` to `at_most`. A rare item gets wide ranges, and its companions may have been dropped, so `suggest` also returns `others_at_most`: no item that it left out is more reliable than that.

## Associations
An `Association` has one or two `given` items and a `companion`, all different, and the `count` of the baskets that had them all. Its `reliability` is the share of the given items' baskets that had the companion too. Its `lift` is that divided by the companion's share of all baskets, so 1 is no better than chance. It passes if:
1. Its combination is in more than `share` of all baskets.
2. Its reliability is above the one that you asked for.
3. Its lift is above the one that you asked for, which is an exact decimal of 0 or more, with up to nine places.
4. With two given items, its reliability is above the asked lift times the reliability of each of them alone.

Reliability and lift are ranges, from `at_least` to `at_most`. An association is listed if it passes with each range at its most favorable end, and `is_certain` if it also passes at the least favorable ends. A tie isn't above.

`is_certain` is about the baskets that you added, and doesn't rule out luck. If you name a lift of 1, any edge passes, so an unrelated item can pad a real finding. In 300,000 made-up crash reports with one real cause, a lift of 1 listed 120 associations, with that cause first, and the default of 1.1 listed 5.

**The default lift hides a companion that's in 10 of every 11 baskets or more,** however perfect the link, since its true lift can't be above 1.1. So one cause that floods your reports can go unlisted. To see it, name a lower lift, or ask for the `frequent` combinations.

## Changing the error setting
If you haven't seen the stream yet, start with a setting that's too fine, and raise it when memory runs high:

```stet
import local/together { Counter }

fn main() {
  var tags = Counter<Text>.new(error: 0.01)
  for _ in 0..8 { tags.add(["bread", "baking"]) }
  tags.add(["bread", "rye"])
  tags.add(["cake"])

  // Prints: 3 counts, bread: 9, rye: 0 to 2
  tags.set_error(0.2)
  counts = "bread: {tags.item_count("bread")}, rye: {tags.item_count("rye")}"
  Console.print("{tags.survivor_count()} counts, {counts}")

  // What's been dropped can't be brought back. Prints: can't go below 0.2
  tags.set_error(0.01) catch refusal { Console.print("can't go below {F64(refusal.at_least)}") }
}
```

The *interval* is 1 / `error`, rounded up. A *sweep* of rare counts comes whenever the number of baskets reaches a multiple of it, counting from the start of the stream. It drops each count whose upper bound is no more than the baskets divided by the interval, rounded down, and whatever isn't held then has a count from 0 to that number. A change never alters the number of baskets, the basket limit or a count that's still held, and one that fails changes nothing.

**Raising the setting** makes the sweeps that are then due at once, in one pass. By the time it returns, it has freed the memory of what it dropped, and of what earlier sweeps did. Dropping 6 million counts of texts took about 0.2 seconds, as an ordinary sweep of them did, and the process fell from 900 MB to 14 MB. The counts that are left move to a smaller space, so for a moment a raise that keeps nearly all of them can take about a third more memory.

**Lowering it** drops nothing. Any setting can be had before the first sweep, but there's little room afterward: after a thousand sweeps, the interval can grow by at most about a thousandth. The sweeps that a raise makes count too, so a raise usually can't be undone. `ErrorTooSmall` has the finest that would do, as `at_least`. A setting is refused if either:
- The upper bound of what isn't held is more than its share of the baskets. `frequent` could then leave out a combination that's above the share.
- A past sweep came more than one new interval before it would have under that setting. Each lowering puts off the next sweep, and a series of them could otherwise pass the limit on memory below.

The upper bound of what isn't held never falls. So just after a lowering, it can be one more than the baskets divided by the interval, even if you raise the setting again.

## Time and memory
A basket of 5 items updates 25 counts, and one of 20 updates 1,350. Rare counts are dropped after every 1 / `error` baskets, so a smaller error takes more memory. With an error of 0.001, bench/main.stet counted 20 million baskets of 5 tags in about 20 seconds and 13 MB, and 100,000 baskets of 20 tags in about 8 seconds and 80 MB.

No stream can make a counter hold more than G × W × (1 + D) counts, where:
- G is the number of counts that the largest accepted basket updates, which `max_basket_size` limits.
- W is the interval between sweeps: 1 / `error`, rounded up, for the current setting.
- D is the number of binary digits in `baskets` / W, rounded down, so it goes up by one whenever the stream doubles.

For a million baskets of 5 tags at an error of 0.001, that's 25 × 1,000 × 11, or 275,000. A stream that was made to fill memory reached 187,025 counts and about 17 MB, while the benchmark's is left with about 1,200 after a sweep. With baskets of 20, such a stream reached 10 million counts and about 700 MB, so lower `max_basket_size` if strangers choose the baskets. The memory that a burst took is freed at the first sweep that finds under a quarter as many counts.

`frequent` goes through all the counts that are held, and `suggest` through all the items, at about 2.5 ms for 200,000. `associations` goes through all the counts once, and sorts what it lists. With 1.3 million counts, all above the share, it took 0.4 seconds to list nothing. Listing 3 to 4 million associations took 2 to 5 seconds and about 1 GB. An answer has its own copies of its items, and one item can be in many combinations, so make large items `Frozen`, which shares them.

## What's proved
These hold for every stream of baskets, however the setting is changed along the way. They use two terms:
- The *margin* is the current `error` × `baskets`.
- The *cutoff* is the upper bound of whatever isn't held. It's `baskets` divided by the interval, rounded down, except that it never falls when the setting is lowered.

**Counting**
- A basket adds exactly one to each of its combinations, and nothing to any other. A count is then dropped exactly if its upper bound is no more than the cutoff. So if the setting has never changed, the counts are those of plain lossy counting.
- A true count lies within its bounds, even if it was dropped. The bounds are at most the margin apart.
- A basket is refused exactly when it's oversized, and then nothing changes.

**Changing the setting**
- `set_error` succeeds if it doesn't lower the setting, or comes before the first sweep. Which other changes succeed is only tested.
- After a change, the counter has the new setting, and has dropped exactly the counts whose upper bound is no more than the cutoff. Lowering the setting drops none.
- A change never alters the number of baskets, the basket limit or a count that's still held. One that fails, or names the current setting, changes nothing.

**Frequent combinations**
- `frequent` answers whenever the share exceeds `error`, and returns every pair and triple that's truly above the share. Whatever it returns has an upper bound above the share, and is truly above the share less `error`.
- None is listed twice, and the most seen comes first.

**Suggestions**
- `suggest` lists exactly the items whose pair with the given one is still held, and whose range reaches above the share. Each has truly been in a basket with it, and falls short of the share by fewer baskets than the margin, if at all.
- A companion's true reliability lies within its range. The range is the pair's bounds divided by the given item's upper bound, and rounded outward. Apart from that rounding, it's no wider than the margin divided by the item's true count.
- No item that's left out is more reliable than `others_at_most`. That limit is the share that you asked for, or the most that a dropped pair could reach, if that's higher. Apart from rounding, a dropped pair can't reach more than the margin divided by the given item's true count.
- None is listed twice, and the highest `at_least` comes first.
- All of this holds for `suggest_for_pair`, with the given pair in place of the item, and triples in place of pairs. Neither given item is listed, and the same item twice gives just what `suggest` does.

For an item that's in fewer baskets than the margin, those promise little: a fluke may be listed, and a constant companion left out.

**Associations**
- `associations` answers whenever the share exceeds `error`. It lists every association that truly passes, and every one that it marks certain truly passes.
- An association's true reliability and true lift lie within its ranges. Its reliability is its combination's bounds divided by the given items' upper bound. Its lift runs from the lower reliability over the companion's highest possible share, to the upper over its lowest. Both are rounded outward.
- An association is listed exactly when it passes at the most favorable ends, and is certain exactly when it also passes at the least favorable. Those tests use the ends before they're rounded.
- None is listed twice, and the highest lower end of lift comes first, both before and after rounding.

**Memory,** with G, W and D as under "Time and memory"
- A counter holds at most G × W × (1 + D) counts, and no more items than counts.
- At most G × W of those counts have a `seen` of 1, or twice that many if the setting was ever lowered after the first sweep.

**Where the proofs stop**
- They cover items of Text, Int, a record and two variants (proved.stet). Other types run the same code.
- The limit on memory is of counts and items between calls, and not of bytes. It leaves out an item's own size, a call's working space and answer, and the spare room in a Map.
- They're about calls that return, and don't limit a call's time.

## What's only tested
- That the limit on memory isn't far too high: some streams reach over a third of it (tests/memory.tests).
- That memory is freed after a burst: with whole numbers as items, a counter holds no more than 20 KB, plus 1 KB for each count that it has had since the sweep before last (tests/memory.tests).
- That a raise frees memory before it returns: with whole numbers as items, a counter then holds no more than 20 KB, plus 1 KB for each count that's left (tests/memory.tests).
- That a change of setting takes about as long as one sweep (tests/time.tests).
- That after the first sweep, a lower setting is refused only for the two reasons above, and that `at_least` is the finest that isn't (tests/model.tests).
- That a long item is only read a few times in a call, however much else is held (tests/time.tests).
- That the time to find associations grows little faster than the counts that are held (tests/time.tests).
- The default share, reliability, lift and basket limit, and what the three failures hold and say.
- That your own `stet prove` and `stet release` pass, since they prove part of the package again for your item type. The scripts in test/ release the examples above, every call with whole numbers, and some calls with a record, a variant, a tuple and an optional. Those in slow/ release every call with eight more types, and aren't part of the gate.

The seconds and megabytes above were measured by hand.

## What's checked at run time
The ranges of a share, of a lift and of the two settings are checked at run time, unless the compiler can prove them. For a number from outside, `Share.of`, `Lift.of`, `ErrorShare.of` and `BasketLimit.of` return none if it's out of range. A counter panics rather than overflow, which would take about 2^56 baskets or 2^63 new items.
