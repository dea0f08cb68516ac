// Counts the pairs and triples of items that occur together in a stream of baskets. Rare ones are
// dropped as the stream goes on, so each answer comes with bounds on what was forgotten.

pub module

import ./src/combinations { Combinations }
import ./src/lossy
import ./src/shares

pub type Fraction = shares.Fraction

pub type Combination<Item: Owned> = combinations.Combination<Item>
pub type Count = lossy.Count
pub type Share = shares.Share
pub type ErrorShare = shares.ErrorShare

// A smaller limit would refuse every basket that has a pair.
pub type BasketLimit = Int where it >= 2

// A basket had more different items than the counter allows.
pub data Oversized { max_basket_size: Int }

pub Oversized is Shown {
  fn text(self) -> LogLine {
    "the basket has more different items than max_basket_size, which is {@max_basket_size}"
  }
}

// A share was asked for that doesn't exceed the error setting. A combination above it may have been
// dropped, so an answer could look complete when it wasn't.
pub data ShareTooSmall { share: Share, error: ErrorShare }

pub ShareTooSmall is Shown {
  fn text(self) -> LogLine {
    "the share {@share} doesn't exceed the error setting, {@error}"
  }
}

// Bounds on the share of one item's baskets that also had another. Association rules call that
// share the confidence.
pub data Reliability { at_least: Share, at_most: Share }

// An item that accompanies a given one. `count` is of the baskets that had both.
pub data Companion<Item: Owned> { item: Item, count: Count, reliability: Reliability }

pub data Suggestions<Item: Owned> {
  companions: List<Companion<Item>>,
  // No other item is more reliable than this. It's the share that was asked for, unless the given
  // item is so rare that a more reliable companion may have been dropped.
  others_at_most: Share,
}

// An item can be of any type that a Map could keep as its key.
pub type Counter<Item: Key + Copy + Owned> {
  pub readonly error: ErrorShare,
  pub readonly max_basket_size: BasketLimit,
  pub readonly baskets: Size,  // How many have been accepted.
  combinations: Combinations<Item>,
  accepted: ProofOnly<History<Item>>,
}
  claim @baskets == @accepted.baskets.size
  claim @combinations.counts.sweeps == @baskets / shares.baskets_per_miss(@error)
  claim @combinations.counts.sweeps * shares.whole <= @error.units * @baskets
  // Every true count lies within its bounds, even if it has been dropped.
  claim every a: Item, b: Item, c: Item {
    count = @combinations.count(a, b, c)
    count.seen <= @accepted.true_count(a, b, c) <= count.at_most()
  }
  // A pair's upper bound overstates at least as much as that of either of its items.
  claim every a: Item, b: Item {
    @combinations.count(a, b, b).at_most() - @accepted.true_count(a, b, b)
      >= @combinations.count(a, a, a).at_most() - @accepted.true_count(a, a, a)
  }

// The whole stream, which the counter doesn't store, and which its answers are proved against.
spec data History<Item> { baskets: List<List<Item>> }

// The number of baskets that have all of these items. Repeating one gives a pair's count.
spec fn History.true_count<Item: Key>(self, a: Item, b: Item, c: Item) -> Int {
  @baskets.count(basket => basket.has(a) and basket.has(b) and basket.has(c))
}

// Whether `other` is in at least this share of the baskets that have `given`.
spec fn History.accompanies_at_least<Item: Key>(
  self,
  given: Item,
  other: Item,
  share: Share,
) -> Bool {
  @true_count(given, other, other) * shares.whole >= share.units * @true_count(given, given, given)
}

// Whether `other` is in at most this share of the baskets that have `given`.
spec fn History.accompanies_at_most<Item: Key>(
  self,
  given: Item,
  other: Item,
  share: Share,
) -> Bool {
  @true_count(given, other, other) * shares.whole <= share.units * @true_count(given, given, given)
}

// A count's bounds are never further apart than `error` times the number of baskets. Memory grows
// with 1 / error, and both time and memory grow with the cube of a basket's size.
pub fn Counter.new(error: ErrorShare, max_basket_size: BasketLimit = 20) -> Counter<Item> {
  claim result.baskets == 0 and result.error == error and result.max_basket_size == max_basket_size

  Counter {
    error,
    max_basket_size,
    baskets: 0,
    combinations: Combinations.new(),
    accepted: proof_only(History { baskets: [] }),
  }
}

// Counts each combination in the basket once, whatever the order of its items and their repeats.
// A basket that's refused changes nothing.
pub fn Counter.add(edit self, basket: [Item]) fails Oversized {
  claim fails == (count_different(basket) > @max_basket_size)
  claim if fails { identical(self, old self) }
  claim if succeeds { @accepted.baskets == old @accepted.baskets + [basket] }
  claim @error == old @error and @max_basket_size == old @max_basket_size

  @combinations.record(different_items(basket, @max_basket_size))
  @baskets += 1
  @accepted = proof_only(History { baskets: @accepted.baskets + [basket] })
  if @baskets % shares.baskets_per_miss(@error) == 0 { @combinations.sweep() }
}

spec fn count_different<Item: Exact + Equal>(items: [Item]) -> Int {
  last = items.last() else return 0
  earlier = items[..items.size - 1]
  count_different(earlier) + if earlier.has(last) { 0 } else { 1 }
}

// It stops at the first item too many, so that a huge basket takes no more memory than a full one.
fn different_items<Item: Key + Copy>(basket: [Item], limit: BasketLimit) -> Set<Item> {
  claim fails == (count_different(basket) > limit)
  claim if succeeds {
    every item: Item { result.has(item) == basket.has(item) }
  }

  prove every n in 0..=basket.size { count_different(basket[..n]) <= count_different(basket) }
  var items = Set<Item>()
  for at, item in basket {
    invariant items.size == count_different(basket[..at]) and items.size <= limit
    invariant every other: Item { items.has(other) == basket[..at].has(other) }

    items.add(item)
    if items.size > limit { fail Oversized { max_basket_size: limit } }
  }

  items
}

// Bounds on the number of baskets that had the item.
pub fn Counter.item_count(self, item: Item) -> Count {
  claim result.seen <= @accepted.true_count(item, item, item) <= result.at_most()

  @triple_count(item, item, item)
}

// Bounds on the number of baskets that had both items.
pub fn Counter.pair_count(self, a: Item, b: Item) -> Count {
  claim result.seen <= @accepted.true_count(a, b, b) <= result.at_most()

  @triple_count(a, b, b)
}

// Bounds on the number of baskets that had all three items, which needn't be different.
pub fn Counter.triple_count(self, a: Item, b: Item, c: Item) -> Count {
  claim result.seen <= @accepted.true_count(a, b, c) <= result.at_most()
  claim result.maybe_missed * shares.whole <= @error.units * @baskets

  @combinations.count(a, b, c)
}

// Returns every pair and triple that may be in more than this share of the baskets, most seen
// first. Each of them is certainly in more than that share less the error setting.
pub fn Counter.frequent(self, share: Share) -> List<Combination<Item>> fails ShareTooSmall {
  claim fails == (share <= @error)

  // No pair or triple that's truly above the share is left out.
  claim if succeeds {
    every a: Item, b: Item, c: Item {
      if a != b and @accepted.true_count(a, b, c) * shares.whole > share.units * @baskets {
        any found in result { found.is_of(a, b, c) }
      }
    }
  }

  // Nothing is made up, or is rarer than the error setting allows.
  claim if succeeds {
    every found in result {
      items = found.items
      @combinations.agrees_with(found)
        and @accepted.true_count(items[0], items[1], items[items.size - 1]) * shares.whole
          > (share.units - @error.units) * @baskets
    }
  }

  if share <= @error { fail ShareTooSmall { share, error: @error } }

  threshold = shares.part_of(@baskets, share)
  prove @error.units * @baskets <= share.units * @baskets

  // Whatever was dropped is at or under the threshold.
  prove @combinations.counts.sweeps <= threshold
  prove (threshold + 1 - @combinations.counts.sweeps) * shares.whole
    > (share.units - @error.units) * @baskets
  var found = @combinations.above(threshold)
  prove every one in found {
    items = one.items
    @accepted.true_count(items[0], items[1], items[items.size - 1])
      > threshold - @combinations.counts.sweeps
  }

  found.sort_by(combination => -combination.count.seen)
  found
}

// Suggests the items that may be in more than this share of the baskets that had the given one,
// unless their pair with it has been dropped. The highest `reliability.at_least` comes first.
pub fn Counter.suggest(self, given: Item, share: Share = 0.5) -> Suggestions<Item> {
  claim every found in result.companions { @is_true_companion(given, found) }

  // Nothing more reliable than `others_at_most` is left out.
  claim every other: Item {
    other == given
      or (any found in result.companions { found.item == other })
      or @accepted.accompanies_at_most(given, other, result.others_at_most)
  }

  claim if @is_beyond_error(given, share) { result.others_at_most == share }

  var companions = @companions(given, share)
  companions.sort_by(companion => -companion.count.seen)
  Suggestions { companions, others_at_most: @others_at_most(given, share) }
}

// Whether the companion is another item, whose true reliability is within its range.
spec fn Counter.is_true_companion(self, given: Item, companion: Companion<Item>) -> Bool {
  opaque
  companion.item != given
    and companion.count == @combinations.count(given, companion.item, companion.item)
    and @accepted.accompanies_at_least(given, companion.item, companion.reliability.at_least)
    and @accepted.accompanies_at_most(given, companion.item, companion.reliability.at_most)
}

// Whether this share of the item's baskets is at least the error setting's share of all baskets.
spec fn Counter.is_beyond_error(self, given: Item, share: Share) -> Bool {
  share.units * @accepted.true_count(given, given, given) >= @error.units * @baskets
}

// Whether `suggest` may leave out this item: it's the given one, was dropped, or is too unreliable.
spec fn Counter.may_omit(self, given: Item, other: Item, share: Share) -> Bool {
  opaque
  other == given
    or @combinations.count(given, other, other).seen == 0
    or @accepted.accompanies_at_most(given, other, share)
}

fn Counter.companions(self, given: Item, share: Share) -> List<Companion<Item>> {
  claim every found in result { @is_true_companion(given, found) }
  claim every other: Item {
    @may_omit(given, other, share) or any found in result { found.item == other }
  }

  var companions = List<Companion<Item>>()
  for item, _ in @combinations.ids.by_item {
    invariant every found in companions { @is_true_companion(given, found) }
    invariant every other: Item {
      _rest.has(other)
        or @may_omit(given, other, share)
        or any found in companions { found.item == other }
    }

    if @companion(given, item, share) is some(companion) { companions.push(companion) }
  }

  companions
}

fn Counter.companion(self, given: Item, item: Item, share: Share) -> Companion<Item>? {
  claim if result is some(found) { found.item == item and @is_true_companion(given, found) }
  claim if result is none { @may_omit(given, item, share) }

  count = @pair_count(given, item)
  if item == given or count.seen == 0 { return none }
  reliability = Reliability.of(count, @item_count(given).at_most())
  if reliability.at_most <= share { return none }
  Companion { item, count, reliability }
}

fn Counter.others_at_most(self, given: Item, share: Share) -> Share {
  claim every other: Item {
    if other != given and @may_omit(given, other, share) {
      @accepted.accompanies_at_most(given, other, result)
    }
  }

  claim if @is_beyond_error(given, share) { result == share }

  given_at_most = @item_count(given).at_most()
  if given_at_most == 0 { return share }
  prove share.units * @accepted.true_count(given, given, given) <= share.units * given_at_most
  max(share, Reliability.of(@combinations.counts.forgotten(), given_at_most).at_most)
}

// Both ends divide by the item's upper bound. That's right for the upper end too, because whatever
// the item's bound overstates, the pair's bound overstates as well.
fn Reliability.of(pair: Count, given_at_most: Int) -> Reliability {
  claim every share: Share {
    (result.at_most <= share) == (pair.at_most() * shares.whole <= share.units * given_at_most)
  }

  claim every both: Size, given: Size {
    if pair.seen <= both and 0 <= given_at_most - given <= pair.at_most() - both {
      result.at_least.units * given <= both * shares.whole <= result.at_most.units * given
    }
  }

  Reliability {
    at_least: shares.rounded_down(pair.seen, given_at_most),
    at_most: shares.rounded_up(pair.at_most(), given_at_most),
  }
}

// The number of items, pairs and triples that are held in memory.
pub fn Counter.survivor_count(self) -> Size { @combinations.counts.survivors.size }
