fn ten_baskets() -> Counter<Text> {
  var counter = Counter<Text>.new(0.01)
  counter.add_times(6, ["a", "b"])
  counter.add_times(2, ["a", "c"])
  counter.add(["d"])
  counter.add([])
  counter
}

test "a new counter takes any setting" {
  var counter = Counter<Text>.new(0.5)
  counter.set_error(0.000000001)
  expect counter.error == 0.000000001
  counter.set_error(0.999999999)
  expect counter.error == 0.999999999
}

test "naming the current setting changes nothing" {
  var counter = Counter<Text>.new(0.2)
  counter.add(["a"])
  counter.add_times(4, [])
  counter.add(["b"])
  before = counter
  counter.set_error(0.2)
  expect counter.error == 0.2 and counter.combinations == before.combinations
  expect counter.item_count("a") == forgotten(1) and counter.survivor_count() == 1
  expect counter.item_count("b") == Count { seen: 1, maybe_missed: 1 }
}

test "raising the setting drops rare counts at once" {
  var counter = ten_baskets()
  expect counter.survivor_count() == 6
  counter.set_error(0.2)
  expect counter.error == 0.2 and counter.baskets == 10 and counter.survivor_count() == 3
  expect counter.item_count("a") == exactly(8) and counter.item_count("b") == exactly(6)
  expect counter.pair_count("a", "b") == exactly(6)
  expect counter.pair_count("a", "c") == forgotten(2)
  for item in ["c", "d", "z"] { expect counter.item_count(item) == forgotten(2) }
}

test "queries go by the new setting" {
  var counter = ten_baskets()
  expect frequent_items(counter, 0.1) == [["a", "b"], ["a", "c"]]
  counter.set_error(0.2)
  share: Share = each(0.1, 0.2)
  expect counter.frequent(share) fails ShareTooSmall { share, error: 0.2 }
  expect counter.associations(share) fails ShareTooSmall { share, error: 0.2 }
  expect frequent_items(counter, 0.25) == [["a", "b"]]

  reliability = Reliability { at_least: 0.75, at_most: 0.75 }
  companions: List<Companion<Text>> = [Companion { item: "b", count: exactly(6), reliability }]
  expect counter.suggest("a", 0.1) == Suggestions { companions, others_at_most: 0.25 }
}

test "suggestions for two items, and associations, follow a raise" {
  var counter = Counter<Text>.new(0.01)
  counter.add(["a", "b", "c"])
  counter.add_times(5, ["a", "b"])
  counter.add_times(4, [])
  reliability = Reliability { at_least: 0.166666666, at_most: 0.166666667 }
  companions: List<Companion<Text>> = [Companion { item: "c", count: exactly(1), reliability }]
  expect counter.suggest_for_pair("a", "b", 0.1) == Suggestions { companions, others_at_most: 0.1 }

  counter.set_error(0.2)
  expect counter.suggest_for_pair("a", "b", 0.1)
    == Suggestions { companions: [], others_at_most: 0.333333334 }
  expect lines(counter.associations(0.25)) == [
    "a -> b: count 6, reliability 1, lift 1.666666666 to 1.666666667, certain",
    "b -> a: count 6, reliability 1, lift 1.666666666 to 1.666666667, certain",
  ]
}

test "a raise can leave a fluke as the only suggestion" {
  var counter = Counter<Text>.new(0.0001)
  counter.add_times(5, ["rare", "friend"])
  counter.add_times(995, [])
  counter.set_error(0.01)
  counter.add(["rare", "fluke"])
  fluke = Companion<Text> {
    item: "fluke",
    count: Count { seen: 1, maybe_missed: 10 },
    reliability: Reliability { at_least: 0.090909090, at_most: 1 },
  }

  expect counter.suggest("rare") == Suggestions { companions: [fluke], others_at_most: 0.909090910 }
}

test "sweeps come at multiples of the new interval, counted from the start of the stream" {
  var counter = Counter<Text>.new(0.01)
  counter.add_times(5, ["a"])
  counter.set_error(0.3)
  expect counter.item_count("a") == exactly(5)
  for basket in [["b"], List<Text>()] {
    counter.add(basket)
    expect counter.item_count("b") == Count { seen: 1, maybe_missed: 1 }
    expect counter.item_count("a") == exactly(5)
  }

  counter.add([])
  expect counter.item_count("b") == forgotten(2) and counter.item_count("a") == exactly(5)
}

test "a raise doesn't narrow the bounds of what was forgotten" {
  var counter = Counter<Text>.new(0.1)
  counter.add_times(2, ["a"])
  counter.add_times(23, [])
  counter.set_error(0.08)
  counter.set_error(0.081)

  // 25 baskets make just one interval of 13, but the item was in two of them.
  expect counter.item_count("a") == forgotten(2)
}

test "a raise that dropped counts can't be undone" {
  var counter = ten_baskets()
  counter.set_error(0.2)
  expect counter.set_error(0.01) fails ErrorTooSmall { error: 0.01, at_least: 0.2 }
}

test "a raise that dropped nothing still can't be undone" {
  var counter = Counter<Text>.new(0.001)
  counter.add_times(10, ["a", "b"])
  counter.set_error(0.1)
  expect counter.survivor_count() == 3 and counter.pair_count("a", "b") == exactly(10)
  expect counter.item_count("z") == forgotten(1)
  expect counter.set_error(0.001) fails ErrorTooSmall { error: 0.001, at_least: 0.1 }
}

test "a setting that's lowered before the first sweep keeps rarer counts" {
  var counter = Counter<Text>.new(0.1, max_basket_size: 2)
  counter.add_times(3, ["a", "b"])
  counter.add(["c"])
  counter.set_error(0.01)
  expect counter.add(["a", "b", "c"]) fails Oversized { max_basket_size: 2 }
  counter.add_times(46, [])
  expect counter.item_count("c") == exactly(1)
  expect counter.frequent(0.05) == [Combination { items: ["a", "b"], count: exactly(3) }]
  counter.add_times(50, [])
  expect counter.item_count("c") == forgotten(1) and counter.pair_count("a", "b") == exactly(3)
}

test "a setting is refused if a forgotten pair could be above it, and nothing changes" {
  var counter = Counter<Text>.new(0.2)
  counter.add(["a", "b"])
  counter.add_times(9, ["c"])
  before = counter

  // The pair is in a tenth of the baskets, and could never be listed at a share of 0.05.
  error: ErrorShare = each(0.01, 0.199999999)
  expect counter.set_error(error) fails ErrorTooSmall { error, at_least: 0.2 }
  expect counter.error == 0.2 and counter.baskets == 10
  expect counter.combinations == before.combinations
  expect counter.longest_interval == before.longest_interval
}

test "after a sweep, the setting can be lowered as far as what was forgotten allows" {
  var counter = Counter<Text>.new(0.1)
  counter.add_times(24, [])
  counter.add(["a"])
  expect counter.set_error(0.079999999) fails ErrorTooSmall { error: 0.079999999, at_least: 0.08 }
  counter.set_error(0.08)

  // The interval is 13, so the second sweep would only be due now, and the third is at 39.
  counter.add_times(13, [])
  expect counter.item_count("a") == Count { seen: 1, maybe_missed: 2 }
  counter.add([])
  expect counter.item_count("a") == forgotten(3)
}

test "after just one sweep, the setting can be lowered again and again" {
  var counter = Counter<Text>.new(0.1)
  counter.add_times(19, [])
  counter.set_error(0.055)
  counter.add_times(18, [])
  counter.set_error(0.028)
  counter.add_times(34, [])
  expect counter.baskets == 71 and counter.item_count("z") == forgotten(1)
  counter.add([])
  expect counter.item_count("z") == forgotten(2)
}

test "a lowering that keeps the interval is taken after many sweeps" {
  var counter = Counter<Text>.new(0.3)
  counter.add_times(4000, ["a", "b"])
  expect counter.set_error(0.249999999) fails ErrorTooSmall { error: 0.249999999, at_least: 0.25 }
  counter.set_error(0.25)
  counter.add(["c"])
  counter.add_times(2, [])
  expect counter.item_count("c") == Count { seen: 1, maybe_missed: 1000 }
  counter.add([])
  expect counter.item_count("c") == forgotten(1001)
}

test "a setting is refused if a past sweep would be more than an interval early for it" {
  var counter = Counter<Text>.new(0.1)
  counter.add_times(29, [])
  counter.set_error(0.07)
  counter.add_times(15, [])

  // The second sweep came at 20 baskets, so the interval can't be more than 20.
  expect counter.set_error(0.049999999) fails ErrorTooSmall { error: 0.049999999, at_least: 0.05 }
  counter.set_error(0.05)
}
