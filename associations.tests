const crash_findings: List<Text> = [
  "black -> hdr: count 4, reliability 1, lift 2.5, certain",
  "black -> nvidia: count 4, reliability 1, lift 2.5, certain",
  "hdr, nvidia -> black: count 4, reliability 1, lift 5, certain",
]

test "an item that's in every basket doesn't drown the real associations" {
  found = crash_reports().associations(0.1)
  expect lines(found) == crash_findings and found[0].companion == "black"
}

test "the lift that's asked for has to be beaten, against chance and against each given item" {
  crashes = crash_reports()
  expect lines(crashes.associations(0.1, lift: 1.999999999)) == crash_findings
  expect lines(crashes.associations(0.1, lift: 2)) == crash_findings[..2]
  expect crashes.associations(0.1, lift: 2.5).is_empty()
}

test "the lift to beat is 1.1, unless another is named" {
  var counter = Counter<Text>.new(0.01)
  counter.add_times(10, ["a", "b"])
  counter.add([])
  expect counter.associations(0.1).is_empty()
  expect frequent_items(counter, 0.1) == [["a", "b"]]
  expect lines(counter.associations(0.1, lift: each(1, 1.099999999))) == [
    "a -> b: count 10, reliability 1, lift 1.1, certain",
    "b -> a: count 10, reliability 1, lift 1.1, certain",
  ]

  counter.add([])
  expect lines(counter.associations(0.1)) == [
    "a -> b: count 10, reliability 1, lift 1.2, certain",
    "b -> a: count 10, reliability 1, lift 1.2, certain",
  ]
}

test "a lift that's just over 1.1 passes by default" {
  var counter = Counter<Text>.new(0.0001)
  counter.add_times(999, ["a", "b"])
  counter.add_times(100, [])
  expect counter.associations(0.1).size == 2
}

test "a pair makes two associations, and a triple makes three" {
  found = crash_reports().associations(0.1, reliability: 0, lift: 0)
  expect found.size == 24 and found.count(association => association.given.size == 1) == 12
  expect Set.of(lines(found)).size == 24
}

test "an association has to be above a share that exceeds the error setting" {
  expect crash_reports().associations(0.2).is_empty()
  expect crash_reports().associations(0.01) fails ShareTooSmall { share: 0.01, error: 0.01 }
  empty = Counter<Text>.new(0.01)
  expect empty.associations(0.1).is_empty()
  expect empty.associations(0.01) fails ShareTooSmall { share: 0.01, error: 0.01 }
}

test "a pair that's in every basket isn't above a share, a reliability or a lift of 1" {
  var counter = Counter<Text>.new(0.01)
  counter.add_times(3, ["a", "b"])
  under: Share = 0.999999999
  expect lines(counter.associations(under, reliability: under, lift: under)) == [
    "a -> b: count 3, reliability 1, lift 1, certain",
    "b -> a: count 3, reliability 1, lift 1, certain",
  ]

  expect counter.associations(1, reliability: under, lift: under).is_empty()
  expect counter.associations(under, reliability: 1, lift: under).is_empty()
  expect counter.associations(under, reliability: under, lift: 1).is_empty()
}

test "empty baskets count toward a lift, and repeats and refused baskets don't" {
  var counter = Counter<Text>.new(0.01, max_basket_size: 3)
  counter.add_times(2, ["a", "b", "b"])
  counter.add(["b"])
  expect counter.add(["a", "b", "c", "d"]) fails Oversized { .. }
  counter.add_times(4, [])
  lift = "lift 2.333333333 to 2.333333334"
  expect lines(counter.associations(0.1)) == [
    "a -> b: count 2, reliability 1, {lift}, certain",
    "b -> a: count 2, reliability 0.666666666 to 0.666666667, {lift}, certain",
  ]
}

test "what was forgotten widens an association's ranges, and can leave it uncertain" {
  var counter = Counter<Text>.new(0.2)
  counter.add(["a"])
  counter.add(["b"])
  counter.add_times(3, [])
  counter.add_times(3, ["a", "b"])
  counter.add(["a"])
  a_b = "a -> b: count 3 to 4, reliability 0.6 to 0.8, lift 1.35 to 2.4"
  b_a = "b -> a: count 3 to 4, reliability 0.75 to 1, lift 1.35 to 2.25"
  expect lines(counter.associations(0.25)) == ["{a_b}, certain", "{b_a}, certain"]
  expect lines(counter.associations(0.4)) == ["{a_b}, maybe", "{b_a}, maybe"]
  expect lines(counter.associations(0.25, reliability: 0.7)) == ["{a_b}, maybe", "{b_a}, certain"]
  expect lines(counter.associations(0.25, reliability: 0.8)) == ["{b_a}, maybe"]
}

test "a lift is exact after three million baskets" {
  set_time_limit(120s)
  var counter = Counter<Text>.new(0.001)
  for _ in 0..1_000_000 {
    counter.add(["a", "b"])
    counter.add(["a"])
    counter.add([])
  }

  expect lines(counter.associations(0.1, lift: 1.499999999))
    == ["b -> a: count 1000000, reliability 1, lift 1.5, certain"]
  expect counter.associations(0.1, lift: 1.5).is_empty()
}
