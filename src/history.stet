// The whole stream, which a counter doesn't store, and which its answers are proved against.

import ./evidence { Thresholds }
import ./measures { Measures, Portion }
import ./shares { Share }

pub spec data History<Item> { baskets: List<List<Item>> }

pub spec fn count_different<Item: Exact + Equal>(items: [Item]) -> Int {
  last = items.last() else return 0
  earlier = items[..items.size - 1]
  count_different(earlier) + if earlier.has(last) { 0 } else { 1 }
}

// The most different items that any basket has had.
pub spec fn History.largest_basket<Item: Key>(self) -> Int { most_different(@baskets) }

spec fn most_different<Item: Exact + Equal>(baskets: [List<Item>]) -> Int {
  claim result >= 0

  last = baskets.last() else return 0
  max(most_different(baskets[..baskets.size - 1]), count_different(last))
}

// The number of baskets that have all of these items. Repeating one gives a pair's count.
pub spec fn History.true_count<Item: Key>(self, a: Item, b: Item, c: Item) -> Int {
  @baskets.count(basket => basket.has(a) and basket.has(b) and basket.has(c))
}

// Whether `other` is in at least this share of the baskets that have both `a` and `b`.
pub spec fn History.accompanies_at_least<Item: Key>(
  self,
  a: Item,
  b: Item,
  other: Item,
  share: Share,
) -> Bool {
  @true_count(a, b, other) * shares.whole >= share.units * @true_count(a, b, b)
}

// Whether `other` is in at most this share of the baskets that have both `a` and `b`.
pub spec fn History.accompanies_at_most<Item: Key>(
  self,
  a: Item,
  b: Item,
  other: Item,
  share: Share,
) -> Bool {
  @true_count(a, b, other) * shares.whole <= share.units * @true_count(a, b, b)
}

// The share of the baskets with both `a` and `b` that had `c` too.
pub spec fn History.reliability<Item: Key>(self, a: Item, b: Item, c: Item) -> Portion {
  Portion { part: @true_count(a, b, c), total: @true_count(a, b, b) }
}

// The true measures of the association with `c` as its companion. If `a` and `b` are the same, it
// has one given item.
pub spec fn History.measures<Item: Key>(self, a: Item, b: Item, c: Item) -> Measures {
  Measures {
    frequency: Portion { part: @true_count(a, b, c), total: @baskets.size },
    reliability: @reliability(a, b, c),
    chance: Portion { part: @true_count(c, c, c), total: @baskets.size },
    alone: if a == b { none } else { (@reliability(a, a, c), @reliability(b, b, c)) },
  }
}

// Whether that is an association, and truly passes.
pub spec fn History.passes<Item: Key>(self, a: Item, b: Item, c: Item, asked: Thresholds) -> Bool {
  opaque
  c != a and c != b and @measures(a, b, c).passes(asked)
}
