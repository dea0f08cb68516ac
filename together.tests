// Counting baskets, and finding the frequent combinations. The tests of each part are beside it,
// and share these helpers.

fn exactly(seen: Size) -> Count { Count { seen, maybe_missed: 0 } }

fn forgotten(maybe_missed: Size) -> Count { Count { seen: 0, maybe_missed } }

fn Counter.add_times(edit self, times: Int, basket: [Item]) {
  for _ in 0..times { @add(basket) }
}

fn frequent_items(counter: Counter<Text>, share: Share) -> List<List<Text>> {
  counter.frequent(share).map(found => found.items.sorted())
}

fn range_text(at_least: Fraction, at_most: Fraction) -> Text {
  low = at_least.text().without_trailing_zeros()
  if at_least == at_most { low } else { "{low} to {at_most.text().without_trailing_zeros()}" }
}

// One line for each association, in alphabetical order, since ties may come in any.
fn lines(associations: [Association<Text>]) -> List<Text> {
  expect associations.map(found => -found.lift.at_least.units).is_sorted()
  associations
    .map(found => {
      items = "{found.given.sorted().join(", ")} -> {found.companion}"
      reliability = range_text(found.reliability.at_least, found.reliability.at_most)
      lift = range_text(found.lift.at_least, found.lift.at_most)
      mark = if found.is_certain { "certain" } else { "maybe" }
      "{items}: count {found.count}, reliability {reliability}, lift {lift}, {mark}"
    })
    .sorted()
}

// Every report has x64, and hdr with nvidia always gives black.
fn crash_reports() -> Counter<Text> {
  var crashes = Counter<Text>.new(0.01)
  crashes.add_times(4, ["hdr", "nvidia", "black", "x64"])
  crashes.add_times(4, ["hdr", "x64"])
  crashes.add_times(4, ["nvidia", "x64"])
  crashes.add_times(8, ["x64"])
  crashes
}

type Symptom = hang | signal(Int) | in_module(Text)

test "a combination counts once in a basket, whatever the order and the repeats" {
  var tags = Counter<Text>.new(0.01)
  tags.add(["tea", "milk", "tea", "jam", "milk"])
  tags.add(["milk", "tea"])
  expect tags.item_count("tea") == exactly(2)
  expect tags.pair_count("tea", "milk") == exactly(2)
  expect tags.pair_count("milk", "tea") == exactly(2)
  expect tags.triple_count("jam", "tea", "milk") == exactly(1)
  expect tags.pair_count("tea", "soap") == exactly(0)
}

test "an empty basket is still a basket" {
  var counter = Counter<Int>.new(0.01)
  counter.add([])
  expect counter.baskets == 1
}

test "items needn't have an order" {
  var crashes = Counter<Symptom>.new(0.01)
  crashes.add([:signal(11), :in_module("gpu")])
  crashes.add([:in_module("gpu"), :hang, :signal(11)])
  expect crashes.pair_count(:in_module("gpu"), :signal(11)) == exactly(2)
}

test "an oversized basket changes nothing, even when a sweep is due" {
  var counter = Counter<Int>.new(0.5, max_basket_size: 3)
  counter.add([1, 2, 3])
  before = counter
  expect counter.add([1, 2, 3, 4]) fails Oversized { max_basket_size: 3 }
  expect counter.baskets == before.baskets and counter.combinations == before.combinations
}

test "repeats don't make a basket oversized" {
  var counter = Counter<Int>.new(0.01, max_basket_size: 2)
  counter.add([1, 2, 1, 2, 2])
  expect counter.pair_count(1, 2) == exactly(1)
}

test "a basket may have 20 items by default" {
  var counter = Counter<Int>.new(0.01)
  counter.add(List.filled_by(20, i => i))
  expect counter.add(List.filled_by(21, i => i)) fails Oversized { max_basket_size: 20 }
  expect counter.survivor_count() == 20 + 190 + 1140
}

test "a huge basket is judged by its different items, even if the last one decides" {
  var counter = Counter<Int>.new(0.01, max_basket_size: 3)
  repeats = List.filled_by(100_000, i => i % 3)
  expect counter.add(repeats + [3]) fails Oversized { max_basket_size: 3 }
  expect counter.survivor_count() == 0 and counter.combinations.ids.items.is_empty()
  counter.add(repeats)
  expect counter.triple_count(0, 1, 2) == exactly(1)
}

test "a rare pair is dropped, and records what it may have missed when it comes back" {
  var counter = Counter<Int>.new(0.1)
  counter.add_times(2, [1, 2])
  counter.add_times(17, [1])
  expect counter.pair_count(1, 2) == exactly(2)
  counter.add([1])
  expect counter.pair_count(1, 2) == Count { seen: 0, maybe_missed: 2 }
  counter.add([2, 1])
  expect counter.pair_count(1, 2) == Count { seen: 1, maybe_missed: 2 }
}

test "a long stream of one-off items doesn't fill memory" {
  var counter = Counter<Int>.new(0.1)
  for n in 0..5000 {
    counter.add([-1, -2, n])

    // Three groups stay, and each of up to nine baskets since the last sweep adds four.
    expect counter.survivor_count() <= 3 + 9 * 4
    numbering = counter.combinations.ids
    expect numbering.by_item.size <= 2 + 9 and numbering.items.size <= 2 + 9
  }

  expect counter.pair_count(-1, -2) == exactly(5000)
}

test "an item is stored only while it has a count" (stream: List<List<u8>>) {
  var counter = Counter<u8>.new(0.3, max_basket_size: 4)
  for basket in stream {
    counter.add(basket) catch Oversized { .. } {}
    numbering = counter.combinations.ids
    expect numbering.by_item.all((item, _) => counter.item_count(item).seen > 0)
    expect numbering.items.size == numbering.by_item.size
  }
}

test "frequent pairs and triples come most seen first" {
  var counter = Counter<Int>.new(0.01)
  counter.add_times(3, [1, 2, 3])
  counter.add_times(5, [3, 2])
  counter.add_times(2, [4, 5])  // This is exactly the share, and so isn't above it.
  expect counter.frequent(0.2).map(found => "{found.items}: {found.count}")
    == ["[2, 3]: 8", "[1, 2]: 3", "[1, 2, 3]: 3", "[1, 3]: 3"]
}

test "a pair is frequent even if it takes its forgotten appearances to pass the share" {
  var counter = Counter<Int>.new(0.1)
  for _ in 0..9 {
    counter.add([1, 2])
    counter.add_times(9, [])
  }

  counter.add_times(2, [1, 2])
  counter.add_times(8, [])
  expect counter.frequent(0.109)
    == [Combination { items: [1, 2], count: Count { seen: 2, maybe_missed: 9 } }]
}

test "a share has to exceed the error setting" {
  counter = Counter<Int>.new(0.1)
  expect counter.frequent(0) fails ShareTooSmall { share: 0, error: 0.1 }
  expect counter.frequent(0.1) fails ShareTooSmall { share: 0.1, error: 0.1 }
  expect counter.frequent(0.100000001).is_empty()
}

test "no combination is above a share of 1" {
  var counter = Counter<Text>.new(0.01)
  counter.add_times(3, ["a", "b"])
  expect frequent_items(counter, 0.999999999) == [["a", "b"]]
  expect counter.frequent(1).is_empty()
}

test "a share just above the error setting can list a pair that was seen once" {
  var counter = Counter<Text>.new(0.001)
  counter.add_times(1_000_000, [])
  counter.add(["x", "y"])
  expect counter.frequent(0.001000001).map(found => "{found.count}") == ["1 to 1001"]
  expect counter.associations(0.001000001).map(found => found.is_certain) == [false, false]
  expect counter.frequent(0.002).is_empty()
}

test "settings and shares from outside are refused just past their ranges" {
  expect ErrorShare.of(0) is none and ErrorShare.of(1) is none
  expect ErrorShare.of(0.000000001) is not none and ErrorShare.of(0.999999999) is not none
  expect Share.of(-0.000000001) is none and Share.of(1.000000001) is none
  expect Share.of(0) is not none and Share.of(1) is not none
  expect Lift.of(-0.000000001) is none and Lift.of(0) is not none
  expect BasketLimit.of(1) is none and BasketLimit.of(2) is not none
}

test "a refusal's message names the setting behind it" {
  expect "{Oversized { max_basket_size: 3 }}"
    == "the basket has more different items than max_basket_size, which is 3"
  expect "{ShareTooSmall { share: 0.05, error: 0.1 }}"
    == "the share 0.050000000 doesn't exceed the error setting, 0.100000000"
  expect "{ErrorTooSmall { error: 0.05, at_least: 0.08 }}"
    == "an error of 0.050000000 is too fine for what may have been dropped, so use 0.080000000 or more"
}
