test "an item keeps its id" {
  var ids = Ids<Text>.new()
  tea = ids.assign("tea")
  expect ids.assign("milk") != tea
  expect ids.assign("tea") == tea
  expect ids.items[tea] == "tea"
}

test "a dropped item's id isn't given out again" {
  var ids = Ids<Text>.new()
  tea = ids.assign("tea")
  milk = ids.assign("milk")
  ids.retain(id => id == tea)
  expect ids.by_item.keys() == ["tea"] and ids.items.keys() == [tea]
  expect ids.assign("jam") > milk
}
