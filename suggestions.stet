// What usually accompanies one or two given items, and how reliably. Below, those are `a` and `b`,
// which are the same if there's only one.

part of together

// An item that accompanies the given ones. `count` is of the baskets that had them all.
pub data Companion<Item: Owned> { item: Item, count: Count, reliability: Reliability }

pub data Suggestions<Item: Owned> {
  companions: List<Companion<Item>>,
  // No other item is more reliable than this. It's the share that was asked for, unless what was
  // given is so rare that a more reliable companion may have been dropped.
  others_at_most: Share,
}

// Suggests the items that may be in more than this share of the baskets that had the given one,
// unless their pair with it has been dropped. The highest `reliability.at_least` comes first.
pub fn Counter.suggest(self, given: Item, share: Share = 0.5) -> Suggestions<Item> {
  claim identical(result, @suggest_for_pair(given, given, share))

  @suggest_for_pair(given, given, share)
}

// The same for the baskets that had both items, unless a companion's triple with them has been
// dropped. The same item twice means that item alone.
pub fn Counter.suggest_for_pair(self, a: Item, b: Item, share: Share = 0.5) -> Suggestions<Item> {
  claim every found in result.companions { @is_true_companion(a, b, found) }
  claim every found in result.companions { @has_narrow_range(a, b, found) }

  // It lists just the items that qualify, and none of those is made up or far too unreliable.
  claim every found in result.companions { @qualifies(a, b, found.item, share) }
  claim every found in result.companions { @is_plausible(a, b, found.item, share) }
  claim every other: Item {
    if @qualifies(a, b, other, share) {
      any found in result.companions { found.item == other }
    }
  }

  // Nothing more reliable than `others_at_most` is left out.
  claim every other: Item {
    other == a
      or other == b
      or (any found in result.companions { found.item == other })
      or @accepted.accompanies_at_most(a, b, other, result.others_at_most)
  }

  claim if @is_beyond_error(a, b, share) { result.others_at_most == share }
  claim @is_tight_limit(a, b, share, result.others_at_most)

  // None is listed twice, and the most reliable come first.
  claim result.companions.all_distinct(found => found.item)
  claim every i in 1..result.companions.size {
    result.companions[i - 1].reliability.at_least >= result.companions[i].reliability.at_least
  }

  var companions = @companions(a, b, share)
  companions.sort_by(companion => -companion.count.seen)

  // All the ranges have one divisor, so the most seen are the most reliable.
  prove every i in 1..companions.size {
    companions[i - 1].reliability.at_least >= companions[i].reliability.at_least
  } by {
    shares.rounding_keeps_order(
      companions[i].count.seen,
      companions[i - 1].count.seen,
      @combinations.count(a, b, b).at_most(),
    )
  }

  Suggestions { companions, others_at_most: @others_at_most(a, b, share) }
}

// Whether the companion is another item, whose true reliability is within its range.
spec fn Counter.is_true_companion(self, a: Item, b: Item, companion: Companion<Item>) -> Bool {
  opaque
  companion.item != a
    and companion.item != b
    and companion.count == @combinations.count(a, b, companion.item)
    and @accepted.accompanies_at_least(a, b, companion.item, companion.reliability.at_least)
    and @accepted.accompanies_at_most(a, b, companion.item, companion.reliability.at_most)
}

// Whether the range is the combination's bounds over the given items' upper bound, rounded outward.
// Apart from that rounding, it then spans no more baskets than the error setting allows.
spec fn Counter.has_narrow_range(self, a: Item, b: Item, companion: Companion<Item>) -> Bool {
  opaque
  range = companion.reliability
  given_at_most = @combinations.count(a, b, b).at_most()
  shares.is_rounded_down(range.at_least, companion.count.seen, given_at_most)
    and shares.is_rounded_up(range.at_most, companion.count.at_most(), given_at_most)
    and range.inner_width() * @accepted.true_count(a, b, b) <= @error.units * @baskets
}

// Whether this share of the given items' baskets is at least the error setting's share of them all.
spec fn Counter.is_beyond_error(self, a: Item, b: Item, share: Share) -> Bool {
  share.units * @accepted.true_count(a, b, b) >= @error.units * @baskets
}

// Whether the limit is the share, or has been raised only as far as a dropped combination could
// reach. Apart from rounding, that's no more baskets than the error setting allows.
spec fn Counter.is_tight_limit(self, a: Item, b: Item, share: Share, limit: Share) -> Bool {
  opaque
  given_at_most = @combinations.count(a, b, b).at_most()
  if limit <= share { return limit == share }
  shares.is_rounded_up(limit, @combinations.counts.cutoff, given_at_most)
    and (limit.units - 1) * @accepted.true_count(a, b, b) <= @error.units * @baskets
}

// Whether it's another item, whose combination with the given ones has survived and may be above
// the share.
spec fn Counter.qualifies(self, a: Item, b: Item, other: Item, share: Share) -> Bool {
  opaque
  count = @combinations.count(a, b, other)
  given_at_most = @combinations.count(a, b, b).at_most()
  other != a
    and other != b
    and count.seen > 0
    and count.at_most() * shares.whole > share.units * given_at_most
}

// Whether they have all truly been together, and fall short of the share by fewer baskets than the
// error setting allows, if at all.
spec fn Counter.is_plausible(self, a: Item, b: Item, other: Item, share: Share) -> Bool {
  opaque
  both = @accepted.true_count(a, b, other)
  shortfall = share.units * @accepted.true_count(a, b, b) - both * shares.whole
  both > 0 and shortfall < @error.units * @baskets
}

fn Counter.companions(self, a: Item, b: Item, share: Share) -> List<Companion<Item>> {
  claim every found in result { @is_true_companion(a, b, found) }
  claim every found in result { @has_narrow_range(a, b, found) }
  claim every found in result { @qualifies(a, b, found.item, share) }
  claim every found in result { @is_plausible(a, b, found.item, share) }
  claim result.all_distinct(found => found.item)
  claim every other: Item {
    if @qualifies(a, b, other, share) {
      any found in result { found.item == other }
    }
  }

  // Looking an item up takes as long as reading it, so that's done once, and the rest goes by ids.
  a_id = @combinations.ids.by_item.get(a) else return []
  b_id = if b == a { a_id } else { @combinations.ids.by_item.get(b) else return [] }

  var companions = List<Companion<Item>>()
  for _, id in @combinations.ids.by_item {
    invariant companions.all_distinct(found => found.item)
    invariant every found in companions { not _rest.has(found.item) }
    invariant every other: Item {
      if @qualifies(a, b, other, share) {
        _rest.has(other) or any found in companions { found.item == other }
      }
    }

    if @companion(a_id, b_id, id, share) is some(companion) { companions.push(companion) }
  }

  companions
}

fn Counter.companion(self, a_id: Id, b_id: Id, id: Id, share: Share) -> Companion<Item>? {
  proved require @combinations.ids.items.has(a_id) and @combinations.ids.items.has(b_id)
  proved require @combinations.ids.items.has(id)

  spec a = @combinations.ids.items[a_id]
  spec b = @combinations.ids.items[b_id]
  spec item = @combinations.ids.items[id]

  claim if result is some(found) { found.item == item and @is_true_companion(a, b, found) }
  claim if result is some(found) { @has_narrow_range(a, b, found) }
  claim if result is not none { @is_plausible(a, b, item, share) }
  claim (result is not none) == @qualifies(a, b, item, share)

  count = @combinations.count_by_ids(a_id, b_id, id)
  if id == a_id or id == b_id or count.seen == 0 { return none }
  given_at_most = @combinations.count_by_ids(a_id, b_id, b_id).at_most()

  // The given items outlast their combinations, so the range can't go past 1.
  proof combinations.parts_outlast_combinations(@combinations)
  reliability = Reliability.of(count, given_at_most)

  // The range holds for the true counts, and is no wider than what was forgotten makes it.
  proof {
    with_given = @accepted.true_count(a, b, b)
    range_holds(count, given_at_most, @accepted.true_count(a, b, item), with_given)
    range_is_narrow(count, given_at_most, with_given)
  }

  if reliability.at_most <= share { return none }
  Companion { item: @combinations.ids.items[id], count, reliability }
}

fn Counter.others_at_most(self, a: Item, b: Item, share: Share) -> Share {
  claim every other: Item {
    if other != a and other != b and not @qualifies(a, b, other, share) {
      @accepted.accompanies_at_most(a, b, other, result)
    }
  }

  claim if @is_beyond_error(a, b, share) { result == share }
  claim @is_tight_limit(a, b, share, result)

  given_at_most = @pair_count(a, b).at_most()
  if given_at_most == 0 { return share }
  dropped = Reliability.of(@combinations.counts.forgotten(), given_at_most)

  // Whatever doesn't qualify was dropped, or else is within the share.
  proof {
    prove share.units * @accepted.true_count(a, b, b) <= share.units * given_at_most
    prove every other: Item {
      if other != a and other != b and not @qualifies(a, b, other, share) {
        @accepted.accompanies_at_most(a, b, other, max(share, dropped.at_most))
      }
    } by {
      higher_limit_holds(self, a, b, other, max(share, dropped.at_most))
    }
  }

  max(share, dropped.at_most)
}
