// What usually accompanies an item, and how reliably.

part of together

// Bounds on the share of one item's baskets that also had another. Association rules call that
// share the confidence.
pub data Reliability { at_least: Share, at_most: Share }

// An item that accompanies a given one. `count` is of the baskets that had both.
pub data Companion<Item: Owned> { item: Item, count: Count, reliability: Reliability }

pub data Suggestions<Item: Owned> {
  companions: List<Companion<Item>>,
  // No other item is more reliable than this. It's the share that was asked for, unless the given
  // item is so rare that a more reliable companion may have been dropped.
  others_at_most: Share,
}

// Suggests the items that may be in more than this share of the baskets that had the given one,
// unless their pair with it has been dropped. The highest `reliability.at_least` comes first.
pub fn Counter.suggest(self, given: Item, share: Share = 0.5) -> Suggestions<Item> {
  claim every found in result.companions { @is_true_companion(given, found) }
  claim every found in result.companions { @has_narrow_range(given, found) }

  // It lists just the items that qualify, and none of those is made up or far too unreliable.
  claim every found in result.companions { @qualifies(given, found.item, share) }
  claim every found in result.companions { @is_plausible(given, found.item, share) }
  claim every other: Item {
    if @qualifies(given, other, share) {
      any found in result.companions { found.item == other }
    }
  }

  // Nothing more reliable than `others_at_most` is left out.
  claim every other: Item {
    other == given
      or (any found in result.companions { found.item == other })
      or @accepted.accompanies_at_most(given, other, result.others_at_most)
  }

  claim if @is_beyond_error(given, share) { result.others_at_most == share }
  claim @is_tight_limit(given, share, result.others_at_most)

  // None is listed twice, and the most reliable come first.
  claim result.companions.all_distinct(found => found.item)
  claim every i in 1..result.companions.size {
    result.companions[i - 1].reliability.at_least >= result.companions[i].reliability.at_least
  }

  var companions = @companions(given, share)
  companions.sort_by(companion => -companion.count.seen)

  // All the ranges have one divisor, so the most seen are the most reliable.
  prove every i in 1..companions.size {
    companions[i - 1].reliability.at_least >= companions[i].reliability.at_least
  } by {
    shares.rounding_keeps_order(
      companions[i].count.seen,
      companions[i - 1].count.seen,
      @combinations.count(given, given, given).at_most(),
    )
  }

  Suggestions { companions, others_at_most: @others_at_most(given, share) }
}

// Whether the companion is another item, whose true reliability is within its range.
spec fn Counter.is_true_companion(self, given: Item, companion: Companion<Item>) -> Bool {
  opaque
  companion.item != given
    and companion.count == @combinations.count(given, companion.item, companion.item)
    and @accepted.accompanies_at_least(given, companion.item, companion.reliability.at_least)
    and @accepted.accompanies_at_most(given, companion.item, companion.reliability.at_most)
}

// Whether the range is the pair's bounds over the item's upper bound, rounded outward. Apart from
// that rounding, it then spans no more baskets than the error setting allows.
spec fn Counter.has_narrow_range(self, given: Item, companion: Companion<Item>) -> Bool {
  opaque
  range = companion.reliability
  given_at_most = @combinations.count(given, given, given).at_most()
  shares.is_rounded_down(range.at_least, companion.count.seen, given_at_most)
    and shares.is_rounded_up(range.at_most, companion.count.at_most(), given_at_most)
    and range.inner_width() * @accepted.true_count(given, given, given) <= @error.units * @baskets
}

// The range's width in a share's units, less the one that rounding may have added at each end.
spec fn Reliability.inner_width(self) -> Int { @at_most.units - @at_least.units - 2 }

// Whether this share of the item's baskets is at least the error setting's share of all baskets.
spec fn Counter.is_beyond_error(self, given: Item, share: Share) -> Bool {
  share.units * @accepted.true_count(given, given, given) >= @error.units * @baskets
}

// Whether the limit is the share, or has been raised only as far as a dropped pair could reach.
// Apart from rounding, that's no more baskets than the error setting allows.
spec fn Counter.is_tight_limit(self, given: Item, share: Share, limit: Share) -> Bool {
  opaque
  given_at_most = @combinations.count(given, given, given).at_most()
  if limit <= share { return limit == share }
  shares.is_rounded_up(limit, @combinations.counts.sweeps, given_at_most)
    and (limit.units - 1) * @accepted.true_count(given, given, given) <= @error.units * @baskets
}

// Whether it's another item, whose pair with the given one has survived and may be above the share.
spec fn Counter.qualifies(self, given: Item, other: Item, share: Share) -> Bool {
  opaque
  pair = @combinations.count(given, other, other)
  given_at_most = @combinations.count(given, given, given).at_most()
  other != given and pair.seen > 0 and pair.at_most() * shares.whole > share.units * given_at_most
}

// Whether the two have truly been together, and fall short of the share by fewer baskets than the
// error setting allows, if at all.
spec fn Counter.is_plausible(self, given: Item, other: Item, share: Share) -> Bool {
  opaque
  both = @accepted.true_count(given, other, other)
  shortfall = share.units * @accepted.true_count(given, given, given) - both * shares.whole
  both > 0 and shortfall < @error.units * @baskets
}

// Whether `suggest` may leave out this item: it's the given one, was dropped, or is too unreliable.
spec fn Counter.may_omit(self, given: Item, other: Item, share: Share) -> Bool {
  opaque
  other == given
    or @combinations.count(given, other, other).seen == 0
    or @accepted.accompanies_at_most(given, other, share)
}

fn Counter.companions(self, given: Item, share: Share) -> List<Companion<Item>> {
  claim every found in result { @is_true_companion(given, found) }
  claim every found in result { @has_narrow_range(given, found) }
  claim every found in result { @qualifies(given, found.item, share) }
  claim every found in result { @is_plausible(given, found.item, share) }
  claim result.all_distinct(found => found.item)
  claim every other: Item {
    @may_omit(given, other, share) or any found in result { found.item == other }
  }

  claim every other: Item {
    if @qualifies(given, other, share) {
      any found in result { found.item == other }
    }
  }

  // Looking an item up takes as long as reading it, so that's done once, and the rest goes by ids.
  given_id = @combinations.ids.by_item.get(given) else return []

  var companions = List<Companion<Item>>()
  for _, id in @combinations.ids.by_item {
    invariant companions.all_distinct(found => found.item)
    invariant every found in companions { not _rest.has(found.item) }
    invariant every other: Item {
      _rest.has(other)
        or @may_omit(given, other, share)
        or any found in companions { found.item == other }
    }

    invariant every other: Item {
      if @qualifies(given, other, share) {
        _rest.has(other) or any found in companions { found.item == other }
      }
    }

    if @companion(given_id, id, share) is some(companion) { companions.push(companion) }
  }

  companions
}

fn Counter.companion(self, given_id: Id, id: Id, share: Share) -> Companion<Item>? {
  proved require @combinations.ids.items.has(given_id) and @combinations.ids.items.has(id)

  spec given = @combinations.ids.items[given_id]
  spec item = @combinations.ids.items[id]

  claim if result is some(found) { found.item == item and @is_true_companion(given, found) }
  claim if result is some(found) { @has_narrow_range(given, found) }
  claim if result is none {
    @may_omit(given, item, share)
  } else {
    @is_plausible(given, item, share)
  }

  claim (result is not none) == @qualifies(given, item, share)

  count = @combinations.count_by_ids(given_id, id)
  if id == given_id or count.seen == 0 { return none }
  given_at_most = @combinations.count_by_ids(given_id, given_id).at_most()

  // An item outlasts its pairs, so the range can't go past 1.
  proof combinations.items_outlast_pairs(@combinations)
  reliability = Reliability.of(count, given_at_most)

  // The range holds for the true counts, and so does any higher limit.
  proof {
    with_given = @accepted.true_count(given, given, given)
    range_holds(count, given_at_most, @accepted.true_count(given, item, item), with_given)
    range_is_narrow(count, given_at_most, with_given)
    prove if reliability.at_most <= share {
      reliability.at_most.units * with_given <= share.units * with_given
    }
  }

  if reliability.at_most <= share { return none }
  Companion { item: @combinations.ids.items[id], count, reliability }
}

fn Counter.others_at_most(self, given: Item, share: Share) -> Share {
  claim every other: Item {
    if other != given and @may_omit(given, other, share) {
      @accepted.accompanies_at_most(given, other, result)
    }
  }

  claim if @is_beyond_error(given, share) { result == share }
  claim @is_tight_limit(given, share, result)

  given_at_most = @item_count(given).at_most()
  if given_at_most == 0 { return share }
  forgotten = @combinations.counts.forgotten()
  dropped = Reliability.of(forgotten, given_at_most)

  // The range of a forgotten count holds for every pair that was dropped.
  proof {
    with_given = @accepted.true_count(given, given, given)
    prove share.units * with_given <= share.units * given_at_most
    prove every other: Item {
      if @combinations.count(given, other, other).seen == 0 {
        @accepted.accompanies_at_most(given, other, dropped.at_most)
      }
    } by {
      range_holds(forgotten, given_at_most, @accepted.true_count(given, other, other), with_given)
    }
  }

  max(share, dropped.at_most)
}

// Both ends divide by the item's upper bound. That's right for the upper end too, because whatever
// the item's bound overstates, the pair's bound overstates as well.
fn Reliability.of(pair: Count, given_at_most: Int) -> Reliability {
  require pair.at_most() <= given_at_most, given_at_most > 0

  claim every share: Share {
    (result.at_most <= share) == (pair.at_most() * shares.whole <= share.units * given_at_most)
  }

  Reliability {
    at_least: shares.rounded_down(pair.seen, given_at_most),
    at_most: shares.rounded_up(pair.at_most(), given_at_most),
  }
}

// The range covers both / given, for any true counts of a pair and its item that fit their bounds.
proof fn range_holds(pair: Count, given_at_most: Int, both: Int, given: Int) {
  require pair.at_most() <= given_at_most, 0 < given_at_most <= Int.max_value()
  require pair.seen <= both, 0 <= given_at_most - given <= pair.at_most() - both

  spec range = Reliability.of(pair, given_at_most)
  claim range.at_least.units * given <= both * shares.whole <= range.at_most.units * given
}

// The range spans no more of the item's baskets than the pair may have missed.
proof fn range_is_narrow(pair: Count, given_at_most: Int, given: Int) {
  require pair.at_most() <= given_at_most, 0 < given_at_most <= Int.max_value()
  require 0 <= given <= given_at_most

  spec width = Reliability.of(pair, given_at_most).inner_width()
  claim width * given <= pair.maybe_missed * shares.whole
}
