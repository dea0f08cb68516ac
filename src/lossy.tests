test "a sweep drops a key that appeared once, and keeps one that appeared twice" {
  var counts = LossyCounts<Int>.new()
  for key in [1, 2, 2] { counts.record(key) }
  counts.sweep()
  expect counts.survivors.keys() == [2]
  expect counts.count(1) == Count { seen: 0, maybe_missed: 1 }
  expect counts.count(2) == Count { seen: 2, maybe_missed: 0 }
}

test "a key that comes back records what it may have missed" {
  var counts = LossyCounts<Int>.new()
  for _ in 0..3 {
    counts.record(1)
    counts.sweep()
  }

  counts.record(1)
  expect counts.count(1) == Count { seen: 1, maybe_missed: 3 }
}

expect "{Count { seen: 4, maybe_missed: 0 }}" == "4"
expect "{Count { seen: 4, maybe_missed: 2 }}" == "4 to 6"
