test "a sweep drops a key that appeared once, and keeps one that appeared twice" {
  var counts = LossyCounts<Int>.new()
  for key in [1, 2, 2] { counts.record(key) }
  counts.sweep_to(1)
  expect counts.survivors.keys() == [2]
  expect counts.count(1) == Count { seen: 0, maybe_missed: 1 }
  expect counts.count(2) == Count { seen: 2, maybe_missed: 0 }
}

test "a key that comes back records what it may have missed" {
  var counts = LossyCounts<Int>.new()
  for cutoff in 1..=3 {
    counts.record(1)
    counts.sweep_to(cutoff)
  }

  counts.record(1)
  expect counts.count(1) == Count { seen: 1, maybe_missed: 3 }
}

test "one sweep to a cutoff leaves what a sweep for each step would" (keys: List<u8>) {
  var at_once = LossyCounts<u8>.new()
  for key in keys { at_once.record(key % 4) }
  var in_turn = copy at_once
  for cutoff in 1..=3 { in_turn.sweep_to(cutoff) }
  at_once.sweep_to(3)
  expect at_once == in_turn
}

expect "{Count { seen: 4, maybe_missed: 0 }}" == "4"
expect "{Count { seen: 4, maybe_missed: 2 }}" == "4 to 6"
