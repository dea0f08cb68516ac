fn exactly(seen: Size) -> Count { Count { seen, maybe_missed: 0 } }

fn Counter.add_times(edit self, times: Int, basket: [Item]) {
  for _ in 0..times { @add(basket) }
}

test "a combination counts once in a basket, whatever the order and the repeats" {
  var tags = Counter<Text>.new(0.01)
  tags.add(["tea", "milk", "tea", "jam", "milk"])
  tags.add(["milk", "tea"])
  expect tags.item_count("tea") == exactly(2)
  expect tags.pair_count("tea", "milk") == exactly(2)
  expect tags.pair_count("milk", "tea") == exactly(2)
  expect tags.triple_count("jam", "tea", "milk") == exactly(1)
  expect tags.pair_count("tea", "soap") == exactly(0)
}

test "an oversized basket changes nothing, even when a sweep is due" {
  var counter = Counter<Int>.new(0.5, max_basket_size: 3)
  counter.add([1, 2, 3])
  before = counter
  expect counter.add([1, 2, 3, 4]) fails Oversized { max_basket_size: 3 }
  expect counter.baskets == before.baskets and counter.combinations == before.combinations
}

test "repeats don't make a basket oversized" {
  var counter = Counter<Int>.new(0.01, max_basket_size: 2)
  counter.add([1, 2, 1, 2, 2])
  expect counter.pair_count(1, 2) == exactly(1)
}

test "a basket may have 20 items by default" {
  var counter = Counter<Int>.new(0.01)
  counter.add(List.filled_by(20, i => i))
  expect counter.add(List.filled_by(21, i => i)) fails Oversized { max_basket_size: 20 }
  expect counter.survivor_count() == 20 + 190 + 1140
}

test "a huge basket is judged by its different items, even if the last one decides" {
  var counter = Counter<Int>.new(0.01, max_basket_size: 3)
  repeats = List.filled_by(100_000, i => i % 3)
  expect counter.add(repeats + [3]) fails Oversized { max_basket_size: 3 }
  expect counter.survivor_count() == 0 and counter.combinations.ids.items.is_empty()
  counter.add(repeats)
  expect counter.triple_count(0, 1, 2) == exactly(1)
}

test "settings and shares from outside are refused just past their ranges" {
  expect ErrorShare.of(0) is none and ErrorShare.of(1) is none
  expect ErrorShare.of(0.000000001) is not none and ErrorShare.of(0.999999999) is not none
  expect Share.of(-0.000000001) is none and Share.of(1.000000001) is none
  expect Share.of(0) is not none and Share.of(1) is not none
  expect Lift.of(-0.000000001) is none and Lift.of(0) is not none
  expect BasketLimit.of(1) is none and BasketLimit.of(2) is not none
}

test "a refusal's message names the setting behind it" {
  expect "{Oversized { max_basket_size: 3 }}"
    == "the basket has more different items than max_basket_size, which is 3"
  expect "{ShareTooSmall { share: 0.05, error: 0.1 }}"
    == "the share 0.050000000 doesn't exceed the error setting, 0.100000000"
  expect "{ErrorTooSmall { error: 0.05, at_least: 0.08 }}"
    == "an error of 0.050000000 is too fine for what may have been dropped, so use 0.080000000 or more"
}

test "an empty basket is still a basket" {
  var counter = Counter<Int>.new(0.01)
  counter.add([])
  expect counter.baskets == 1
}

test "a rare pair is dropped, and records what it may have missed when it comes back" {
  var counter = Counter<Int>.new(0.1)
  counter.add_times(2, [1, 2])
  counter.add_times(17, [1])
  expect counter.pair_count(1, 2) == exactly(2)
  counter.add([1])
  expect counter.pair_count(1, 2) == Count { seen: 0, maybe_missed: 2 }
  counter.add([2, 1])
  expect counter.pair_count(1, 2) == Count { seen: 1, maybe_missed: 2 }
}

test "a long stream of one-off items doesn't fill memory" {
  var counter = Counter<Int>.new(0.1)
  for n in 0..5000 {
    counter.add([-1, -2, n])

    // Three groups stay, and each of up to nine baskets since the last sweep adds four.
    expect counter.survivor_count() <= 3 + 9 * 4
    numbering = counter.combinations.ids
    expect numbering.by_item.size <= 2 + 9 and numbering.items.size <= 2 + 9
  }

  expect counter.pair_count(-1, -2) == exactly(5000)
}

test "an item is stored only while it has a count" (stream: List<List<u8>>) {
  var counter = Counter<u8>.new(0.3, max_basket_size: 4)
  for basket in stream {
    counter.add(basket) catch Oversized { .. } {}
    numbering = counter.combinations.ids
    expect numbering.by_item.all((item, _) => counter.item_count(item).seen > 0)
    expect numbering.items.size == numbering.by_item.size
  }
}

type Symptom = hang | signal(Int) | in_module(Text)

test "items needn't have an order" {
  var crashes = Counter<Symptom>.new(0.01)
  crashes.add([:signal(11), :in_module("gpu")])
  crashes.add([:in_module("gpu"), :hang, :signal(11)])
  expect crashes.pair_count(:in_module("gpu"), :signal(11)) == exactly(2)
}

test "frequent pairs and triples come most seen first" {
  var counter = Counter<Int>.new(0.01)
  counter.add_times(3, [1, 2, 3])
  counter.add_times(5, [3, 2])
  counter.add_times(2, [4, 5])  // This is exactly the share, and so isn't above it.
  expect counter.frequent(0.2).map(found => "{found.items}: {found.count}")
    == ["[2, 3]: 8", "[1, 2]: 3", "[1, 2, 3]: 3", "[1, 3]: 3"]
}

test "a pair is frequent even if it takes its forgotten appearances to pass the share" {
  var counter = Counter<Int>.new(0.1)
  for _ in 0..9 {
    counter.add([1, 2])
    counter.add_times(9, [])
  }

  counter.add_times(2, [1, 2])
  counter.add_times(8, [])
  expect counter.frequent(0.109)
    == [Combination { items: [1, 2], count: Count { seen: 2, maybe_missed: 9 } }]
}

test "a share has to exceed the error setting" {
  counter = Counter<Int>.new(0.1)
  expect counter.frequent(0) fails ShareTooSmall { share: 0, error: 0.1 }
  expect counter.frequent(0.1) fails ShareTooSmall { share: 0.1, error: 0.1 }
  expect counter.frequent(0.100000001).is_empty()
}

test "a share just above the error setting can list a pair that was seen once" {
  var counter = Counter<Text>.new(0.001)
  counter.add_times(1_000_000, [])
  counter.add(["x", "y"])
  expect counter.frequent(0.001000001).map(found => "{found.count}") == ["1 to 1001"]
  expect counter.associations(0.001000001).map(found => found.is_certain) == [false, false]
  expect counter.frequent(0.002).is_empty()
}

test "suggestions are what's in more than half of an item's baskets, most reliable first" {
  var counter = Counter<Text>.new(0.001)
  counter.add_times(2, ["tea", "jam", "sugar", "milk"])
  counter.add(["tea", "sugar", "milk"])
  counter.add(["tea", "milk"])
  counter.add_times(6, ["milk"])
  suggestions = counter.suggest("tea")
  expect suggestions.companions.map(companion => companion.item) == ["milk", "sugar"]
  expect suggestions.companions[1].reliability == Reliability { at_least: 0.75, at_most: 0.75 }
  expect suggestions.others_at_most == 0.5

  // Milk always comes with tea, but tea doesn't usually come with milk.
  expect counter.suggest("milk").companions.is_empty()
  expect counter.suggest("milk", 0.3).companions.map(companion => companion.item) == ["tea"]
}

test "what was forgotten widens a reliability's range" {
  var counter = Counter<Int>.new(0.1)
  counter.add_times(20, [])
  counter.add_times(6, [1, 2])
  counter.add_times(2, [1])

  // Item 1 may have been in two earlier baskets, with or without item 2.
  expect counter.suggest(1).companions[0].reliability == Reliability { at_least: 0.6, at_most: 0.8 }
}

test "a pair that's newer than its item has a range only as wide as what it may have missed" {
  var counter = Counter<Int>.new(0.1)
  counter.add_times(20, [1])
  counter.add_times(30, [1, 2])
  expect counter.suggest(1).companions.map(companion => companion.reliability)
    == [Reliability { at_least: 0.6, at_most: 0.64 }]
}

test "a dropped pair isn't suggested, and raises the limit on others only as far as it could reach" {
  var counter = Counter<Int>.new(0.1)
  counter.add([1, 2])
  counter.add_times(2, [1])
  counter.add_times(17, [2])

  // Both items have survived, and their pair may have been in two of item 1's three baskets.
  expect counter.pair_count(1, 2) == Count { seen: 0, maybe_missed: 2 }
  expect counter.suggest(1) == Suggestions { companions: [], others_at_most: 0.666666667 }
  expect counter.suggest(1, 0.7).others_at_most == 0.7
}

test "an item that was dropped may have had any companion" {
  var counter = Counter<Int>.new(0.1)
  counter.add([1, 2])
  counter.add_times(9, [3])
  expect counter.suggest(1) == Suggestions { companions: [], others_at_most: 1 }
}

test "an empty counter has no suggestions" {
  expect Counter<Int>.new(0.1).suggest(1) == Suggestions { companions: [], others_at_most: 0.5 }
}

// Every report has x64, and hdr with nvidia always gives black.
fn crash_reports() -> Counter<Text> {
  var crashes = Counter<Text>.new(0.01)
  crashes.add_times(4, ["hdr", "nvidia", "black", "x64"])
  crashes.add_times(4, ["hdr", "x64"])
  crashes.add_times(4, ["nvidia", "x64"])
  crashes.add_times(8, ["x64"])
  crashes
}

fn constant_companion(item: Str, seen: Size) -> Companion<Text> {
  Companion { item, count: exactly(seen), reliability: Reliability { at_least: 1, at_most: 1 } }
}

test "suggestions for two items are the same in either order, and have neither of them" {
  (a, b) = each(("hdr", "nvidia"), ("nvidia", "hdr"))
  suggestions = crash_reports().suggest_for_pair(a, b)
  expect suggestions.companions.sorted_by(companion => companion.item[..])
    == [constant_companion("black", 4), constant_companion("x64", 4)]
  expect suggestions.others_at_most == 0.5
}

test "the same item twice means that item alone" {
  crashes = crash_reports()
  expect crashes.suggest_for_pair("hdr", "hdr") == crashes.suggest("hdr")
  expect crashes.suggest("hdr").companions == [constant_companion("x64", 8)]
}

test "suggestions for two items allow for a triple that was forgotten" {
  var counter = Counter<Text>.new(0.2)
  counter.add_times(2, ["a", "b"])
  counter.add_times(3, [])
  counter.add_times(3, ["a", "b", "c"])
  companions: List<Companion<Text>> = [
    Companion {
      item: "c",
      count: Count { seen: 3, maybe_missed: 1 },
      reliability: Reliability { at_least: 0.6, at_most: 0.8 },
    },
  ]

  expect counter.suggest_for_pair("a", "b") == Suggestions { companions, others_at_most: 0.5 }
  expect counter.suggest_for_pair("a", "b", 0.1) == Suggestions { companions, others_at_most: 0.2 }
  expect counter.suggest_for_pair("a", "z") == Suggestions { companions: [], others_at_most: 1 }
}

fn range_text(at_least: Fraction, at_most: Fraction) -> Text {
  low = at_least.text().without_trailing_zeros()
  if at_least == at_most { low } else { "{low} to {at_most.text().without_trailing_zeros()}" }
}

// One line for each association, in alphabetical order, since ties may come in any.
fn lines(associations: [Association<Text>]) -> List<Text> {
  expect associations.map(found => -found.lift.at_least.units).is_sorted()
  associations
    .map(found => {
      items = "{found.given.sorted().join(", ")} -> {found.companion}"
      reliability = range_text(found.reliability.at_least, found.reliability.at_most)
      lift = range_text(found.lift.at_least, found.lift.at_most)
      mark = if found.is_certain { "certain" } else { "maybe" }
      "{items}: count {found.count}, reliability {reliability}, lift {lift}, {mark}"
    })
    .sorted()
}

const crash_findings: List<Text> = [
  "black -> hdr: count 4, reliability 1, lift 2.5, certain",
  "black -> nvidia: count 4, reliability 1, lift 2.5, certain",
  "hdr, nvidia -> black: count 4, reliability 1, lift 5, certain",
]

test "an item that's in every basket doesn't drown the real associations" {
  found = crash_reports().associations(0.1)
  expect lines(found) == crash_findings and found[0].companion == "black"
}

test "the lift that's asked for has to be beaten, against chance and against each given item" {
  crashes = crash_reports()
  expect lines(crashes.associations(0.1, lift: 1.999999999)) == crash_findings
  expect lines(crashes.associations(0.1, lift: 2)) == crash_findings[..2]
  expect crashes.associations(0.1, lift: 2.5).is_empty()
}

test "the lift to beat is 1.1, unless another is named" {
  var counter = Counter<Text>.new(0.01)
  counter.add_times(10, ["a", "b"])
  counter.add([])
  expect counter.associations(0.1).is_empty()
  expect frequent_items(counter, 0.1) == [["a", "b"]]
  expect lines(counter.associations(0.1, lift: each(1, 1.099999999))) == [
    "a -> b: count 10, reliability 1, lift 1.1, certain",
    "b -> a: count 10, reliability 1, lift 1.1, certain",
  ]

  counter.add([])
  expect lines(counter.associations(0.1)) == [
    "a -> b: count 10, reliability 1, lift 1.2, certain",
    "b -> a: count 10, reliability 1, lift 1.2, certain",
  ]
}

test "a lift that's just over 1.1 passes by default" {
  var counter = Counter<Text>.new(0.0001)
  counter.add_times(999, ["a", "b"])
  counter.add_times(100, [])
  expect counter.associations(0.1).size == 2
}

test "a pair makes two associations, and a triple makes three" {
  found = crash_reports().associations(0.1, reliability: 0, lift: 0)
  expect found.size == 24 and found.count(association => association.given.size == 1) == 12
  expect Set.of(lines(found)).size == 24
}

test "an association has to be above a share that exceeds the error setting" {
  expect crash_reports().associations(0.2).is_empty()
  expect crash_reports().associations(0.01) fails ShareTooSmall { share: 0.01, error: 0.01 }
  empty = Counter<Text>.new(0.01)
  expect empty.associations(0.1).is_empty()
  expect empty.associations(0.01) fails ShareTooSmall { share: 0.01, error: 0.01 }
}

test "empty baskets count toward a lift, and repeats and refused baskets don't" {
  var counter = Counter<Text>.new(0.01, max_basket_size: 3)
  counter.add_times(2, ["a", "b", "b"])
  counter.add(["b"])
  expect counter.add(["a", "b", "c", "d"]) fails Oversized { .. }
  counter.add_times(4, [])
  lift = "lift 2.333333333 to 2.333333334"
  expect lines(counter.associations(0.1)) == [
    "a -> b: count 2, reliability 1, {lift}, certain",
    "b -> a: count 2, reliability 0.666666666 to 0.666666667, {lift}, certain",
  ]
}

test "what was forgotten widens an association's ranges, and can leave it uncertain" {
  var counter = Counter<Text>.new(0.2)
  counter.add(["a"])
  counter.add(["b"])
  counter.add_times(3, [])
  counter.add_times(3, ["a", "b"])
  counter.add(["a"])
  a_b = "a -> b: count 3 to 4, reliability 0.6 to 0.8, lift 1.35 to 2.4"
  b_a = "b -> a: count 3 to 4, reliability 0.75 to 1, lift 1.35 to 2.25"
  expect lines(counter.associations(0.25)) == ["{a_b}, certain", "{b_a}, certain"]
  expect lines(counter.associations(0.4)) == ["{a_b}, maybe", "{b_a}, maybe"]
  expect lines(counter.associations(0.25, reliability: 0.7)) == ["{a_b}, maybe", "{b_a}, certain"]
  expect lines(counter.associations(0.25, reliability: 0.8)) == ["{b_a}, maybe"]
}

test "a lift is exact after three million baskets" {
  set_time_limit(120s)
  var counter = Counter<Text>.new(0.001)
  for _ in 0..1_000_000 {
    counter.add(["a", "b"])
    counter.add(["a"])
    counter.add([])
  }

  expect lines(counter.associations(0.1, lift: 1.499999999))
    == ["b -> a: count 1000000, reliability 1, lift 1.5, certain"]
  expect counter.associations(0.1, lift: 1.5).is_empty()
}

fn forgotten(maybe_missed: Size) -> Count { Count { seen: 0, maybe_missed } }

fn ten_baskets() -> Counter<Text> {
  var counter = Counter<Text>.new(0.01)
  counter.add_times(6, ["a", "b"])
  counter.add_times(2, ["a", "c"])
  counter.add(["d"])
  counter.add([])
  counter
}

fn frequent_items(counter: Counter<Text>, share: Share) -> List<List<Text>> {
  counter.frequent(share).map(found => found.items.sorted())
}

test "raising the setting drops rare counts at once" {
  var counter = ten_baskets()
  expect counter.survivor_count() == 6
  counter.set_error(0.2)
  expect counter.error == 0.2 and counter.baskets == 10 and counter.survivor_count() == 3
  expect counter.item_count("a") == exactly(8) and counter.item_count("b") == exactly(6)
  expect counter.pair_count("a", "b") == exactly(6)
  expect counter.pair_count("a", "c") == forgotten(2)
  for item in ["c", "d", "z"] { expect counter.item_count(item) == forgotten(2) }
}

test "queries go by the new setting" {
  var counter = ten_baskets()
  expect frequent_items(counter, 0.1) == [["a", "b"], ["a", "c"]]
  counter.set_error(0.2)
  share: Share = each(0.1, 0.2)
  expect counter.frequent(share) fails ShareTooSmall { share, error: 0.2 }
  expect counter.associations(share) fails ShareTooSmall { share, error: 0.2 }
  expect frequent_items(counter, 0.25) == [["a", "b"]]

  reliability = Reliability { at_least: 0.75, at_most: 0.75 }
  companions: List<Companion<Text>> = [Companion { item: "b", count: exactly(6), reliability }]
  expect counter.suggest("a", 0.1) == Suggestions { companions, others_at_most: 0.25 }
}

test "sweeps come at multiples of the new interval, counted from the start of the stream" {
  var counter = Counter<Text>.new(0.01)
  counter.add_times(5, ["a"])
  counter.set_error(0.3)
  expect counter.item_count("a") == exactly(5)
  for basket in [["b"], List<Text>()] {
    counter.add(basket)
    expect counter.item_count("b") == Count { seen: 1, maybe_missed: 1 }
    expect counter.item_count("a") == exactly(5)
  }

  counter.add([])
  expect counter.item_count("b") == forgotten(2) and counter.item_count("a") == exactly(5)
}

test "a setting that's lowered before the first sweep keeps rarer counts" {
  var counter = Counter<Text>.new(0.1, max_basket_size: 2)
  counter.add_times(3, ["a", "b"])
  counter.add(["c"])
  counter.set_error(0.01)
  expect counter.add(["a", "b", "c"]) fails Oversized { max_basket_size: 2 }
  counter.add_times(46, [])
  expect counter.item_count("c") == exactly(1)
  expect counter.frequent(0.05) == [Combination { items: ["a", "b"], count: exactly(3) }]
  counter.add_times(50, [])
  expect counter.item_count("c") == forgotten(1) and counter.pair_count("a", "b") == exactly(3)
}

test "naming the current setting changes nothing" {
  var counter = Counter<Text>.new(0.2)
  counter.add(["a"])
  counter.add_times(4, [])
  counter.add(["b"])
  before = counter
  counter.set_error(0.2)
  expect counter.error == 0.2 and counter.combinations == before.combinations
  expect counter.item_count("a") == forgotten(1) and counter.survivor_count() == 1
  expect counter.item_count("b") == Count { seen: 1, maybe_missed: 1 }
}

test "a new counter takes any setting" {
  var counter = Counter<Text>.new(0.5)
  counter.set_error(0.000000001)
  expect counter.error == 0.000000001
  counter.set_error(0.999999999)
  expect counter.error == 0.999999999
}

test "a setting is refused if a forgotten pair could be above it, and nothing changes" {
  var counter = Counter<Text>.new(0.2)
  counter.add(["a", "b"])
  counter.add_times(9, ["c"])
  before = counter

  // The pair is in a tenth of the baskets, and could never be listed at a share of 0.05.
  error: ErrorShare = each(0.01, 0.199999999)
  expect counter.set_error(error) fails ErrorTooSmall { error, at_least: 0.2 }
  expect counter.error == 0.2 and counter.baskets == 10
  expect counter.combinations == before.combinations
  expect counter.longest_interval == before.longest_interval
}

test "a raise that dropped counts can't be undone" {
  var counter = ten_baskets()
  counter.set_error(0.2)
  expect counter.set_error(0.01) fails ErrorTooSmall { error: 0.01, at_least: 0.2 }
}

test "after a sweep, the setting can be lowered as far as what was forgotten allows" {
  var counter = Counter<Text>.new(0.1)
  counter.add_times(24, [])
  counter.add(["a"])
  expect counter.set_error(0.079999999) fails ErrorTooSmall { error: 0.079999999, at_least: 0.08 }
  counter.set_error(0.08)

  // The interval is 13, so the second sweep would only be due now, and the third is at 39.
  counter.add_times(13, [])
  expect counter.item_count("a") == Count { seen: 1, maybe_missed: 2 }
  counter.add([])
  expect counter.item_count("a") == forgotten(3)
}

test "a raise doesn't narrow the bounds of what was forgotten" {
  var counter = Counter<Text>.new(0.1)
  counter.add_times(2, ["a"])
  counter.add_times(23, [])
  counter.set_error(0.08)
  counter.set_error(0.081)

  // 25 baskets make just one interval of 13, but the item was in two of them.
  expect counter.item_count("a") == forgotten(2)
}

test "a setting is refused if a past sweep would be more than an interval early for it" {
  var counter = Counter<Text>.new(0.1)
  counter.add_times(29, [])
  counter.set_error(0.07)
  counter.add_times(15, [])

  // The second sweep came at 20 baskets, so the interval can't be more than 20.
  expect counter.set_error(0.049999999) fails ErrorTooSmall { error: 0.049999999, at_least: 0.05 }
  counter.set_error(0.05)
}
