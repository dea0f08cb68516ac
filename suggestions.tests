fn constant_companion(item: Str, seen: Size) -> Companion<Text> {
  Companion { item, count: exactly(seen), reliability: Reliability { at_least: 1, at_most: 1 } }
}

test "suggestions are what's in more than half of an item's baskets, most reliable first" {
  var counter = Counter<Text>.new(0.001)
  counter.add_times(2, ["tea", "jam", "sugar", "milk"])
  counter.add(["tea", "sugar", "milk"])
  counter.add(["tea", "milk"])
  counter.add_times(6, ["milk"])
  suggestions = counter.suggest("tea")
  expect suggestions.companions.map(companion => companion.item) == ["milk", "sugar"]
  expect suggestions.companions[1].reliability == Reliability { at_least: 0.75, at_most: 0.75 }
  expect suggestions.others_at_most == 0.5

  // Milk always comes with tea, but tea doesn't usually come with milk.
  expect counter.suggest("milk").companions.is_empty()
  expect counter.suggest("milk", 0.3).companions.map(companion => companion.item) == ["tea"]
}

test "what was forgotten widens a reliability's range" {
  var counter = Counter<Int>.new(0.1)
  counter.add_times(20, [])
  counter.add_times(6, [1, 2])
  counter.add_times(2, [1])

  // Item 1 may have been in two earlier baskets, with or without item 2.
  expect counter.suggest(1).companions[0].reliability == Reliability { at_least: 0.6, at_most: 0.8 }
}

test "a pair that's newer than its item has a range only as wide as what it may have missed" {
  var counter = Counter<Int>.new(0.1)
  counter.add_times(20, [1])
  counter.add_times(30, [1, 2])
  expect counter.suggest(1).companions.map(companion => companion.reliability)
    == [Reliability { at_least: 0.6, at_most: 0.64 }]
}

test "a dropped pair isn't suggested, and raises the limit on others only as far as it could reach" {
  var counter = Counter<Int>.new(0.1)
  counter.add([1, 2])
  counter.add_times(2, [1])
  counter.add_times(17, [2])

  // Both items have survived, and their pair may have been in two of item 1's three baskets.
  expect counter.pair_count(1, 2) == Count { seen: 0, maybe_missed: 2 }
  expect counter.suggest(1) == Suggestions { companions: [], others_at_most: 0.666666667 }
  expect counter.suggest(1, 0.7).others_at_most == 0.7
}

test "an item that was dropped may have had any companion" {
  var counter = Counter<Int>.new(0.1)
  counter.add([1, 2])
  counter.add_times(9, [3])
  expect counter.suggest(1) == Suggestions { companions: [], others_at_most: 1 }
}

test "an empty counter has no suggestions" {
  expect Counter<Int>.new(0.1).suggest(1) == Suggestions { companions: [], others_at_most: 0.5 }
}

test "suggestions for two items are the same in either order, and have neither of them" {
  (a, b) = each(("hdr", "nvidia"), ("nvidia", "hdr"))
  suggestions = crash_reports().suggest_for_pair(a, b)
  expect suggestions.companions.sorted_by(companion => companion.item[..])
    == [constant_companion("black", 4), constant_companion("x64", 4)]
  expect suggestions.others_at_most == 0.5
}

test "the same item twice means that item alone" {
  crashes = crash_reports()
  expect crashes.suggest_for_pair("hdr", "hdr") == crashes.suggest("hdr")
  expect crashes.suggest("hdr").companions == [constant_companion("x64", 8)]
}

test "suggestions for two items allow for a triple that was forgotten" {
  var counter = Counter<Text>.new(0.2)
  counter.add_times(2, ["a", "b"])
  counter.add_times(3, [])
  counter.add_times(3, ["a", "b", "c"])
  companions: List<Companion<Text>> = [
    Companion {
      item: "c",
      count: Count { seen: 3, maybe_missed: 1 },
      reliability: Reliability { at_least: 0.6, at_most: 0.8 },
    },
  ]

  expect counter.suggest_for_pair("a", "b") == Suggestions { companions, others_at_most: 0.5 }
  expect counter.suggest_for_pair("a", "b", 0.1) == Suggestions { companions, others_at_most: 0.2 }
  expect counter.suggest_for_pair("a", "z") == Suggestions { companions: [], others_at_most: 1 }
}
