test "a group is the different ids, in rising order" {
  ids = [each(0..3), each(0..3), each(0..3)]
  members: List<Id> = match Group.of(ids[0], ids[1], ids[2]) {
    :single(a) => [a]
    :pair(a, b) => [a, b]
    :triple(a, b, c) => [a, b, c]
  }

  expect members == Set.of(ids).keys().sorted()
}

test "a basket of five has five singles, ten pairs and ten triples, each counted once" {
  var counts = LossyCounts<Group>.new()
  record_groups(edit counts, [1, 3, 4, 7, 9])
  expect counts.survivors.size == 25
  expect counts.survivors.all((_, count) => count.seen == 1)
  expect counts.survivors.has(Group.of(9, 1, 4))
}
